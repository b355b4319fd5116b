// The screens around a shift: the week, how to play, and how it went.
import extra/tui { Frame }
import ./app { App }
import ./day { Day }
import ./dining { Outcome }
import ./paint { bold, ink, min_stage_height, put_centered, stage_width }
import ./shift { Shift }
import ./week { Week }

const keys_row = min_stage_height - 1

const rules = [
  "One wok steams the whole tower, and every basket steals steam from those",
  "above it. Cold, dense dishes steal the most. A tall section is slow to",
  "lift, and it cools until you set it back.",
  "",
  "A finished dish goes to the table that has waited longest for it. If",
  "a table's dishes all come within {paint.seconds(dining.together_ticks)} seconds of each other, it tips double.",
  "A soggy or cold dish is half price, and its table leaves no tip at all.",
  "Pick heights that make the countdowns match. A countdown with ! is late:",
  "at that pace, its table will walk out before the dish is finished.",
]

table summary(day: Day) -> Str {
  :monday    => "Two tables, three dishes, 90 seconds"
  :tuesday   => "Three tables, five dishes, two minutes"
  :wednesday => "The usual rush: all tables and dishes"
  :thursday  => "A fierce wok: 150 steam instead of 100"
  :friday    => "Every third party is in a hurry: 45s, 4× tip"
  :saturday  => "Orders are two of one dish, one of another"
}

fn controls(day: Day) -> List<(Text, Text)> {
  [
    ("↑ ↓", "move the marker ▶ up and down the tower (or k and j)"),
    ("1 - {day.dish_count}", "lift what's above ▶, and slip that dish in"),
    ("Enter", "lift what's above ▶, and slip the marked basket out"),
    (paint.table_keys(day), "in capitals: serve that table a finished dish, good ones first"),
    ("Space", "set the lifted baskets back, or just lift them"),
    ("c  x", "put the counter's basket back in, or bin it"),
    ("Backspace", "cancel the keys that you typed ahead"),
    ("p", "pause"),
  ]
}

// The title that goes with each number of stars, from none to five.
const ranks = [
  "The tea was nice",
  "Basket washer",
  "Apprentice",
  "Steamer cook",
  "Dim sum chef",
  "Master of the tower",
]

fn page(title: Str) -> Frame {
  var frame = paint.blank(stage_width, min_stage_height)
  trim = "══╪═══╪═══╪═══╪═══╪═══╪═══╪═══╪═══╪═══╪══"
  put_centered(edit frame, 0, "( ) ' ( ) ( ' )", ink(paint.gray))
  put_centered(edit frame, 1, trim, ink(paint.brown, paint.dark_bamboo))
  put_centered(edit frame, 2, " ".repeat(trim.char_count() - 2), ink(paint.night, paint.bamboo))
  put_centered(edit frame, 2, title, bold(paint.lacquer, paint.bamboo))
  put_centered(edit frame, 3, trim, ink(paint.brown, paint.dark_bamboo))
  frame
}

pub fn week_page(progress: Week, marked: Day, is_unsaved: Bool) -> Frame {
  var frame = page("A WEEK AT THE TEAHOUSE")
  for index, day in Day.all {
    y = 6 + 2 * index
    is_open = progress.is_open(day)
    if day == marked { frame.put(1, y, "▶", bold(paint.gold)) }
    frame.put(3, y, day.title(), if is_open { bold(paint.white) } else { ink(paint.gray) })
    frame.put(14, y, summary(day), ink(paint.gray))
    if is_open {
      best = progress.best(day)
      frame.put(59, y, "${best}".pad_start(7), ink(paint.white))
      frame.put(69, y, star_row(day.stars(best)), ink(paint.gold))
    } else {
      frame.put(69, y, "locked", ink(paint.gray))
    }
  }

  put_centered(edit frame, 19, "Two stars open the next day.", ink(paint.gray))
  if is_unsaved { put_centered(edit frame, 21, "Not saved", bold(paint.red)) }
  paint.put_keys(edit frame, keys_row, [("↑↓", "choose a day"), ("Enter", "play"), ("q", "quit")])
  frame
}

pub fn instructions(title: Str, day: Day, keys: [(Str, Str)]) -> Frame {
  var frame = page(title)
  put_centered(edit frame, 4, "{day.title()} · {summary(day)}", bold(paint.gold))
  for row, line in rules { frame.put(4, 5 + row, line, ink(paint.white)) }
  top = 6 + rules.size
  for row, (key, action) in controls(day) {
    frame.put(6, top + row, key.pad_start(9), bold(paint.gold))
    frame.put(17, top + row, action, ink(paint.gray))
  }

  paint.put_keys(edit frame, keys_row, keys)
  frame
}

pub fn results(app: App, exits: [(Str, Str)]) -> Frame {
  var frame = page("THE SHIFT IS OVER")
  game = app.shift
  (room, kitchen) = (game.room, game.kitchen)
  stars = game.day.stars(room.takings())
  put_centered(edit frame, 5, "${room.takings()}", bold(paint.gold))
  put_centered(edit frame, 6, star_row(stars), ink(paint.gold))
  put_centered(edit frame, 7, ranks[stars], bold(paint.white))
  put_centered(edit frame, 8, progress_note(game, app.opened_day), ink(paint.white))
  lines: List<(Text, Text)> = [
    ("Dishes sold", "${room.sales()}"),
    ("Tips", "${room.tips()}"),
    ("Best {game.day.title()} so far", "${app.week.best(game.day)}"),
    ("", ""),
    ("Tables served together", "{parties_that_left(game, :together)}"),
    ("Tables served bit by bit", "{parties_that_left(game, :apart)}"),
    ("Tables served soggy or cold", "{parties_that_left(game, :spoiled)}"),
    ("Tables that walked out", "{parties_that_left(game, :walked_out)}"),
    ("", ""),
    ("Steam from the wok", kitchen.steam_made.with_commas()),
    ("  soaked up", kitchen.steam_soaked().with_commas()),
    ("  escaped", kitchen.steam_escaped.with_commas()),
  ]

  for row, (label, value) in lines {
    frame.put(21, 10 + row, label, ink(paint.gray))
    frame.put(50, 10 + row, value.pad_start(9), ink(paint.white))
  }

  if app.is_unsaved { frame.put(61, 12, "Not saved", bold(paint.red)) }  // Beside the best.
  again = "play rush {game.seed} again"
  paint.put_keys(edit frame, keys_row, [("n", "new rush"), ("r", again[..])] + exits)
  frame
}

fn progress_note(game: Shift, opened: Day?) -> Text {
  var sentences = List<Text>()
  if opened is some(day) { sentences.push("{day.title()} has opened!") }
  if game.day.missing_for_next_star(game.room.takings()) is some(missing) {
    sentences.push("${missing} was missing for the next star.")
  }

  sentences.join(" ")
}

fn star_row(stars: Size) -> Text { "{"★ ".repeat(stars)}{"☆ ".repeat(5 - stars)}".trim() }

fn parties_that_left(game: Shift, outcome: Outcome) -> Int {
  game.room.parties.count(party => party.departure?.outcome == outcome)
}
