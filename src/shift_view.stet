// Draws a shift in progress: the clock, the tower, the tables, the counter, the menu and the
// status line.
import extra/tui { Frame, Style }
import ./basket { Basket }
import ./day { Day }
import ./dining_view
import ./forecast
import ./paint { bold, ink, stage_width }
import ./shift { Shift }
import ./status_line
import ./tower_view

// The rows below the tower.
const footer_height = 5
const menu_item_width = 13

pub fn draw(game: Shift, height: Size) -> Frame {
  var frame = paint.blank(stage_width, height)
  footer = height - footer_height
  tower = game.kitchen.tower
  prospects = forecast.prospects(tower.baskets, tower.wok_output, game.room, game.now, tower.marker)
  draw_header(edit frame, game)
  frame.put_frame(0, 1, tower_view.draw(tower, prospects, game.now, footer - 1))
  tables = dining_view.draw(game.room, prospects, game.now)
  frame.put_frame(tower_view.width, footer - 1 - tables.rows, tables)
  draw_counter(edit frame, footer - 1, game.kitchen.counter)
  draw_menu(edit frame, footer, game)
  (message, style) = status_line.message(game)
  paint.put_centered(edit frame, footer + 3, message, style)
  draw_key_help(edit frame, footer + 4, game.day)
  frame
}

fn draw_key_help(edit frame: Frame, y: Int, day: Day) {
  digits = "1-{day.dish_count}"
  letters = paint.table_keys(day)
  keys: List<(Str, Str)> = [
    ("↑↓", "height"),
    (digits[..], "slip in"),
    ("Enter", "slip out"),
    (letters[..], "serve"),
    ("Space", "lift/set back"),
    ("p", "pause"),
  ]

  // With the usual gap, they wouldn't fit.
  paint.put_keys(edit frame, y, keys, gap: 2)
}

fn draw_header(edit frame: Frame, game: Shift) {
  frame.put(0, 0, " THE STEAMER TOWER".pad_end(stage_width), bold(paint.gold, paint.lacquer))
  frame.put(20, 0, game.day.title(), bold(paint.white, paint.lacquer))
  left = paint.seconds(shift.closing_time(game.day) - game.now)
  doors = if game.is_closed() {
    "Doors closed: feed the last tables"
  } else {
    "Doors close in {left / 60}:{(left % 60).zero_pad(2)}"
  }

  frame.put(32, 0, doors, ink(paint.white, paint.lacquer))
  if game.queue_size() > 0 {
    queue = "{game.queue_size().with_noun("party", "parties")} in line"
    frame.put(53, 0, queue, ink(paint.white, paint.lacquer))
  }

  frame.put(
    stage_width - 8,
    0,
    "${game.room.takings()}".pad_start(7),
    bold(paint.gold, paint.lacquer),
  )
}

fn draw_counter(edit frame: Frame, y: Int, counter: Basket?) {
  frame.put(tower_view.width, y, "Counter", ink(paint.gray))
  if counter is some(basket) {
    tower_view.draw_basket(edit frame, tower_view.width + 8, y, basket)
  } else {
    frame.put(tower_view.width + 9, y, "empty", ink(paint.gray))
  }
}

fn draw_menu(edit frame: Frame, y: Int, game: Shift) {
  tower = game.kitchen.tower
  frame.put(0, y, "─".repeat(stage_width), ink(paint.slate))
  frame.put(1, y, " Time to cook if it goes in just above ▶ ", ink(paint.gray))
  for index, dish in game.day.menu() {
    x = 1 + index * menu_item_width
    needed = forecast.shortfall(dish, tower.baskets, game.room)
    color = if needed > 0 { paint.white } else { paint.gray }
    frame.put(x, y + 1, "{paint.digit(dish)}", bold(paint.gold))
    frame.put(x + 2, y + 1, dish.title, Style { ..ink(color), bold: needed > 0 })
    time = forecast.ready_time_if_added(tower.baskets, tower.wok_output, tower.marker, dish)
    frame.put(x + 2, y + 2, paint.countdown(time), ink(color))
    if needed > 0 { frame.put(x + 6, y + 2, "need {needed}", ink(paint.flame)) }
  }
}
