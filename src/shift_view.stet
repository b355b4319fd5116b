// Draws a shift in progress: the clock, the tower, the tables, the counter, the menu and a line of
// news or advice.
import extra/tui { Frame, Style }
import ./basket { Basket }
import ./day { Day }
import ./dining { Room, Table }
import ./dining_view
import ./forecast
import ./kitchen { Kitchen, News }
import ./paint { bold, ink }
import ./shift { Shift }
import ./tower { Tower, lift_ticks }
import ./tower_view

pub const width = 80

// The rows below the tower.
const footer_height = 5
const menu_item_width = 13
const news_ticks = 25

pub fn draw(game: Shift, height: Size) -> Frame {
  var frame = paint.blank(width, height)
  footer = height - footer_height
  tower = game.kitchen.tower
  prospects = forecast.prospects(tower.baskets, tower.wok_output, game.room, game.now, tower.marker)
  draw_header(edit frame, game)
  frame.put_frame(0, 1, tower_view.draw(tower, prospects, game.now, footer - 1))
  tables = dining_view.draw(game.room, prospects, game.now)
  frame.put_frame(tower_view.width, footer - 1 - tables.rows, tables)
  draw_counter(edit frame, footer - 1, game.kitchen.counter)
  draw_menu(edit frame, footer, game)
  (message, style) = status(game)
  paint.put_centered(edit frame, footer + 3, message, style)
  draw_key_help(edit frame, footer + 4, game.day)
  frame
}

fn draw_key_help(edit frame: Frame, y: Int, day: Day) {
  digits = "1-{day.dish_count}"
  letters = paint.table_keys(day)
  keys: List<(Str, Str)> = [
    ("↑↓", "height"),
    (digits[..], "slip in"),
    ("Enter", "slip out"),
    (letters[..], "serve"),
    ("Space", "lift/set back"),
    ("p", "pause"),
  ]

  // With the usual gap, they wouldn't fit.
  paint.put_keys(edit frame, y, keys, gap: 2)
}

fn draw_header(edit frame: Frame, game: Shift) {
  frame.put(0, 0, " THE STEAMER TOWER".pad_end(width), bold(paint.gold, paint.lacquer))
  frame.put(20, 0, game.day.title(), bold(paint.white, paint.lacquer))
  left = paint.seconds(shift.closing_time(game.day) - game.now)
  doors = if game.is_closed() {
    "Doors closed: feed the last tables"
  } else {
    "Doors close in {left / 60}:{(left % 60).zero_pad(2)}"
  }

  frame.put(32, 0, doors, ink(paint.white, paint.lacquer))
  if game.queue_size() > 0 {
    queue = "{game.queue_size().with_noun("party", "parties")} in line"
    frame.put(53, 0, queue, ink(paint.white, paint.lacquer))
  }

  frame.put(width - 8, 0, "${game.room.takings()}".pad_start(7), bold(paint.gold, paint.lacquer))
}

fn draw_counter(edit frame: Frame, y: Int, counter: Basket?) {
  frame.put(tower_view.width, y, "Counter", ink(paint.gray))
  if counter is some(basket) {
    tower_view.draw_basket(edit frame, tower_view.width + 8, y, basket)
  } else {
    frame.put(tower_view.width + 9, y, "empty", ink(paint.gray))
  }
}

fn draw_menu(edit frame: Frame, y: Int, game: Shift) {
  tower = game.kitchen.tower
  frame.put(0, y, "─".repeat(width), ink(paint.slate))
  frame.put(1, y, " Time to cook if it goes in just above ▶ ", ink(paint.gray))
  for index, dish in game.day.menu() {
    x = 1 + index * menu_item_width
    needed = forecast.shortfall(dish, tower.baskets, game.room)
    color = if needed > 0 { paint.white } else { paint.gray }
    frame.put(x, y + 1, "{paint.digit(dish)}", bold(paint.gold))
    frame.put(x + 2, y + 1, dish.title, Style { ..ink(color), bold: needed > 0 })
    time = forecast.ready_time_if_added(tower.baskets, tower.wok_output, tower.marker, dish)
    frame.put(x + 2, y + 2, paint.countdown(time), ink(color))
    if needed > 0 { frame.put(x + 6, y + 2, "need {needed}", ink(paint.flame)) }
  }
}

// Fresh news, or else advice on what to do next.
fn status(game: Shift) -> (Text, Style) {
  tower = game.kitchen.tower
  is_holding = tower.is_lifted and tower.busy_ticks == 0
  is_warning = next_serving(tower, game.room) is some((basket, _)) and basket.is_spoiled()

  // A table's dishes are served in quick succession, so a warning can't wait for the news of one.
  if game.kitchen.news is some((news, at))
      and game.now - at < news_ticks
      and is_still_true(news, game.kitchen, game.room)
      and not (is_warning and news is :served(_, _)) {
    if not (is_holding and game.now - at >= news_ticks / 2) { return describe(news) }
  }

  if is_holding and not is_warning {
    return ("They're cooling! Space sets them back.", bold(paint.frost))
  }

  (advice(game.kitchen, game.room), if is_warning { bold(paint.flame) } else { ink(paint.gray) })
}

// The basket that the advice offers to serve, and the table that would get it. Under a lifted
// section, that's only one that calls for a warning.
fn next_serving(tower: Tower, room: Room) -> (Basket, Table)? {
  marked = try tower.marked()
  if tower.is_lifted and not marked.is_spoiled() { return none }
  (marked, try room.table_for(marked))
}

fn is_still_true(news: News, kitchen: Kitchen, room: Room) -> Bool {
  match news {
    :served(_, _) | :binned(_) | :left_during_lift(_) | :off_the_menu(_) => true
    :put_on_counter(basket) => kitchen.counter is not none and room.table_for(basket) is none
    :counter_is_full => kitchen.counter is not none
    :counter_is_empty => kitchen.counter is none
    :nothing_marked => kitchen.tower.marked() is none
    :nothing_to_lift => kitchen.tower.marker == kitchen.tower.baskets.size
    :nothing_to_serve(table) =>
      kitchen.pick_for(table, room) is none and kitchen.holdups(table, room).is_empty()
    :held_up(holdup) => kitchen.pick_for(holdup.table, room) is none
      and kitchen.holdups(holdup.table, room).has(holdup)
  }
}

fn advice(kitchen: Kitchen, room: Room) -> Text {
  tower = kitchen.tower
  above = tower.baskets.size - tower.marker
  if next_serving(tower, room) is some((basket, table)) {
    warning = if flaw(basket) is some(word) { " It's {word}, so there will be no tip." } else { "" }
    return "Enter serves this {basket.dish.title} to table {table.letter}.{warning}"
  }

  if tower.is_lifted { return "Holding up {above.with_noun("basket", "baskets")}…" }
  if kitchen.counter is not none {
    return "c slips the counter's basket back in, and x bins it."
  }

  if tower.baskets.is_empty() { return "Press a dish's number to put a basket on the wok." }
  if above == 0 { return "The top needs no lift, but gets the least steam." }
  time = 1s * lift_ticks(above) / shift.ticks_per_second
  "Lifting {above.with_noun("basket", "baskets")} takes {time.float_seconds().to_fixed(1)}s."
}

fn flaw(basket: Basket) -> Str? {
  if basket.is_soggy() { "soggy" } else if basket.is_cold() { "cold" } else { none }
}

fn describe(news: News) -> (Text, Style) {
  match news {
    :served(basket, table) => {
      remark = if flaw(basket) is some(word) { ", {word}" } else { "" }
      text = "{basket.dish.title} to table {table.letter}{remark}: ${dining.price(basket)}"
      (text, bold(if basket.is_spoiled() { paint.flame } else { paint.jade }))
    }
    :put_on_counter(basket) => {
      reason = if basket.is_finished() { "Nobody wants it" } else { "It isn't finished" }
      ("{reason}, so it's on the counter. c puts it back, x bins it.", bold(paint.flame))
    }
    :binned(basket) => ("{basket.dish.title} goes in the bin.", ink(paint.white))
    :counter_is_full => ("The counter is full. c puts its basket back, x bins it.", bold(paint.red))
    :counter_is_empty => ("There's nothing on the counter.", bold(paint.red))
    :nothing_marked => ("There's no basket at ▶.", bold(paint.red))
    :nothing_to_lift => ("There's nothing above ▶ to lift.", ink(paint.white))
    :nothing_to_serve(table) | :left_during_lift(table) =>
      ("Nothing to serve to table {table.letter}.", bold(paint.red))
    :held_up(holdup) => {
      (first, dish) = (holdup.first.letter, holdup.dish.title)
      ("Table {first} has waited longer for {dish}, so serve {first} first.", bold(paint.red))
    }
    :off_the_menu(dish) => ("Dish {paint.digit(dish)} is off the menu today.", bold(paint.red))
  }
}
