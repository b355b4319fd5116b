// What the line under the menu says: news, a warning, a reminder or advice.
import extra/tui { Style }
import ./basket { Basket }
import ./dining { Room }
import ./kitchen { Kitchen, News }
import ./paint { bold, ink }
import ./shift { Shift }
import ./tower { lift_ticks }

// How long news is shown.
const news_ticks = 25

// Baskets that are held up are cooling, so news makes way for that reminder after half the time.
const news_ticks_while_holding = news_ticks / 2

// The first of these that applies wins the line.
pub fn message(game: Shift) -> (Text, Style) {
  (kitchen, room) = (game.kitchen, game.room)
  news = current_news(game)
  if news is some(latest) and latest is not :served(_, _) { return describe(latest) }

  // A table's dishes are served in quick succession, so this can't wait for the news of one.
  if warning_of_no_tip(kitchen, room) is some(warning) { return (warning, bold(paint.flame)) }
  if news is some(serving) { return describe(serving) }
  if is_holding(kitchen) {
    return ("They're cooling! Space sets them back.", bold(paint.frost))
  }

  (advice(kitchen, room), ink(paint.gray))
}

// Whether a section is up, and the cook is doing nothing else.
fn is_holding(kitchen: Kitchen) -> Bool {
  kitchen.tower.is_lifted and kitchen.tower.busy_ticks == 0
}

// The latest news, while it's fresh and true.
fn current_news(game: Shift) -> News? {
  (news, at) = try game.kitchen.news
  lifetime = if is_holding(game.kitchen) { news_ticks_while_holding } else { news_ticks }
  if game.now - at < lifetime and is_still_true(news, game.kitchen, game.room) {
    news
  } else {
    none
  }
}

fn is_still_true(news: News, kitchen: Kitchen, room: Room) -> Bool {
  match news {
    :served(_, _) | :binned(_) | :left_during_lift(_) | :off_the_menu(_) => true
    :put_on_counter(basket) => kitchen.counter is not none and room.table_for(basket) is none
    :counter_is_full => kitchen.counter is not none
    :counter_is_empty => kitchen.counter is none
    :nothing_marked => kitchen.tower.marked() is none
    :nothing_to_lift => kitchen.tower.marker == kitchen.tower.baskets.size
    :nothing_to_serve(table) =>
      kitchen.pick_for(table, room) is none and kitchen.holdups(table, room).is_empty()
    :held_up(holdup) => kitchen.pick_for(holdup.table, room) is none
      and kitchen.holdups(holdup.table, room).has(holdup)
  }
}

fn warning_of_no_tip(kitchen: Kitchen, room: Room) -> Text? {
  marked = try kitchen.tower.marked()
  word = try flaw(marked)
  "{try offer_to_serve(marked, room)} It's {word}, so there will be no tip."
}

// This is none unless a table would get the basket.
fn offer_to_serve(basket: Basket, room: Room) -> Text? {
  table = try room.table_for(basket)
  "Enter serves this {basket.dish.title} to table {table.letter}."
}

// What to do next. Here too, the first that applies wins.
fn advice(kitchen: Kitchen, room: Room) -> Text {
  tower = kitchen.tower
  above = tower.baskets.size - tower.marker
  if tower.is_lifted { return "Holding up {above.with_noun("basket", "baskets")}…" }
  if tower.marked() is some(marked) and offer_to_serve(marked, room) is some(offer) { return offer }
  if kitchen.counter is not none {
    return "c slips the counter's basket back in, and x bins it."
  }

  if tower.baskets.is_empty() { return "Press a dish's number to put a basket on the wok." }
  if above == 0 { return "The top needs no lift, but gets the least steam." }
  time = 1s * lift_ticks(above) / shift.ticks_per_second
  "Lifting {above.with_noun("basket", "baskets")} takes {time.float_seconds().to_fixed(1)}s."
}

fn describe(news: News) -> (Text, Style) {
  match news {
    :served(basket, table) => {
      remark = if flaw(basket) is some(word) { ", {word}" } else { "" }
      text = "{basket.dish.title} to table {table.letter}{remark}: ${dining.price(basket)}"
      (text, bold(if basket.is_spoiled() { paint.flame } else { paint.jade }))
    }
    :put_on_counter(basket) => {
      reason = if basket.is_finished() { "Nobody wants it" } else { "It isn't finished" }
      ("{reason}, so it's on the counter. c puts it back, x bins it.", bold(paint.flame))
    }
    :binned(basket) => ("{basket.dish.title} goes in the bin.", ink(paint.white))
    :counter_is_full => ("The counter is full. c puts its basket back, x bins it.", bold(paint.red))
    :counter_is_empty => ("There's nothing on the counter.", bold(paint.red))
    :nothing_marked => ("There's no basket at ▶.", bold(paint.red))
    :nothing_to_lift => ("There's nothing above ▶ to lift.", ink(paint.white))
    :nothing_to_serve(table) | :left_during_lift(table) =>
      ("Nothing to serve to table {table.letter}.", bold(paint.red))
    :held_up(holdup) => {
      (first, dish) = (holdup.first.letter, holdup.dish.title)
      ("Table {first} has waited longer for {dish}, so serve {first} first.", bold(paint.red))
    }
    :off_the_menu(dish) => ("Dish {paint.digit(dish)} is off the menu today.", bold(paint.red))
  }
}

fn flaw(basket: Basket) -> Str? {
  if basket.is_soggy() { "soggy" } else if basket.is_cold() { "cold" } else { none }
}
