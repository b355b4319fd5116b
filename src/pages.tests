// The screens around a shift, as the player sees them.
import system { FakeDisk }
import ./cooks { Cook }
import ./finished_shifts
import ./layout
import ./player { Player, down, up }

with Fs, Disk, FileInfo, FileControl = FakeDisk.new()

// **The week page.**

test "the week page lists what's different about each day, and its best or that it's locked" {
  var player = Player.with_bests([270, 200])
  expect Day.all.map(day => player.standing(day))
    == ["$270 ★ ★ ★ ★ ★", "$200 ★ ★ ☆ ☆ ☆", "$0 ☆ ☆ ☆ ☆ ☆", "locked", "locked", "locked"]
  for index, words in ["Two tables", "Three tables", "usual", "150 steam", "hurry", "two of one"] {
    expect player.row_with(Day.all[index].title()).contains(words)
  }
}

test "the marker starts on the last open day, and moves only among the open ones" {
  (earlier, later) = each((up, down), ("k", "j"))
  var player = Player.with_bests([270, 0, 600])
  expect player.row_with("▶").contains("Thursday")
  moves = [
    (later, "Thursday"),
    (earlier, "Tuesday"),
    (earlier, "Monday"),
    (earlier, "Monday"),
    (later, "Tuesday"),
    (later, "Thursday"),
  ]
  for (key, title) in moves {
    player.press(key)
    expect player.row_with("▶").contains(title)
  }
}

test "Enter shows the marked day's rules, and Enter again opens its doors" {
  var player = Player.with_bests([900; 5])
  player.press("k\r")
  expect player.row_with("Friday").contains("in a hurry") and player.screen().contains("w the week")
  player.press("\r")
  expect player.row_with("Doors close in 3:00").contains("Friday")
  player.press("pw")
  expect player.row_with("▶").contains("Saturday")
}

test "two stars open the next day, and a worse or unfinished shift changes nothing" {
  var player = Player.from_save()
  expect player.screen().count("locked") == 5 and player.row_with("▶").contains("Monday")
  player.press("\r\r")
  player.finish_with(107)
  expect player.row_with("missing").trim() == "$1 was missing for the next star."
  player.press("w")
  expect player.standing(:monday) == "$107 ★ ☆ ☆ ☆ ☆" and player.standing(:tuesday) == "locked"

  player.press("\r\r")
  player.finish_with(108)
  expect player.row_with("missing").trim()
    == "Tuesday has opened! $54 was missing for the next star."
  player.press("n")
  player.finish_with(60)
  expect player.figure("Best Monday so far") == "$108"
  expect player.row_with("missing").trim() == "$48 was missing for the next star."

  // The pause comes before the tick that would end this shift.
  player.press("r")
  player.app.shift = finished_shifts.shift_that_took(:monday, 200)
  expect player.score() == "$200"
  player.press("pw")
  player.wait(5)
  expect player.standing(:monday) == "$108 ★ ★ ☆ ☆ ☆" and player.row_with("▶").contains("Tuesday")
  player = Player.from_save()
  expect player.standing(:monday) == "$108 ★ ★ ☆ ☆ ☆" and player.row_with("▶").contains("Tuesday")
}

// **The rules.**

test "the rules page says what a soggy or cold dish costs, and what the late mark means" {
  var player = Player {}
  expect player.screen().contains("A countdown with ! is late:")
  expect player.row_with("soggy or cold")
    .contains("half price, and its table leaves no tip at all.")
}

test "the rules and the line of keys name the day's tables, and still show every other key" {
  (day, dishes, letters) =
    each((Day.monday, 3, "A-B"), (Day.tuesday, 5, "A-C"), (Day.friday, 6, "A-D"))
  var player = Player { app: App.practice(day, 1) }
  rules = player.screen().lines()[layout.controls_row..].map(row => Text() + row.trim())
  expect rules == [
    "↑ ↓  move the marker ▶ up and down the tower (or k and j)",
    "1 - {dishes}  lift what's above ▶, and slip that dish in",
    "Enter  lift what's above ▶, and slip the marked basket out",
    "{letters}  in capitals: serve that table a finished dish, good ones first",
    "Space  set the lifted baskets back, or just lift them",
    "c  x  put the counter's basket back in, or bin it",
    "Backspace  cancel the keys that you typed ahead",
    "p  pause",
    "Enter open the doors   q quit",
  ]
  player.press("\r")
  expect player.row(layout.keys_row).trim()
    == "↑↓ height  1-{dishes} slip in  Enter slip out  {letters} serve  Space lift/set back  p pause"
}

// **The results.**

test "the results stay up until the player chooses another shift" {
  var player = Player.at_work()
  dish = player.app.shift.room.parties[0].ordered[0]
  player.press("{paint.digit(dish)}")
  player.skip_until_marked_is_finished()
  player.press("\r")
  player.skip_to_results()
  player.press("\r 1")
  expect player.row_with("Dishes sold").contains("${dish.price}")
  expect player.row_with("Best Wednesday").contains("${dish.price}")
  expect player.screen().contains("play rush 1 again")

  player.press("r")
  expect player.screen().contains("Doors close in 3:00")
  expect player.app.shift.seed == 1 and player.app.shift.room.takings() == 0
  player.skip_to_results()
  expect player.row_with("Best Wednesday").contains("${dish.price}")
  player.press("n")
  expect player.app.phase is :playing and player.app.shift.now == 0
  expect player.app.shift.seed != 1
}

test "each figure in the results is the one that its label names" {
  var player = Player.at_work()
  player.app.shift = finished_shifts.middling_shift()
  player.wait(1)
  parties = player.app.shift.room.parties
  departures = parties.filter_map(party => party.departure)
  (sales, tips) = (parties.sum(party => party.bill), departures.sum(it => it.tip))
  counts = dining.Outcome.all.map(outcome => departures.count(it => it.outcome == outcome))

  // The figures differ, so one in another's place would show.
  expect 0 < tips < sales < 240 <= sales + tips < 360 and Set.of(counts).size == 4
  expect player.figure("Dishes sold") == "${sales}" and player.figure("Tips") == "${tips}"
  expect player.row_with("$").trim() == "${sales + tips}"
  expect player.figure("Best Wednesday so far") == "${sales + tips}"
  expect player.row_with("★").trim() == "★ ★ ☆ ☆ ☆"
  expect player.row_with("missing").trim() == "${360 - sales - tips} was missing for the next star."
  expect player.figure("Tables served together") == "{counts[0]}"
  expect player.figure("Tables served bit by bit") == "{counts[1]}"
  expect player.figure("Tables served soggy or cold") == "{counts[2]}"
  expect player.figure("Tables that walked out") == "{counts[3]}"
}

test "the results count as soaked up just the heat that the baskets gained" {
  var player = Player.at_work()
  player.press("16")
  player.skip_to_results()

  // Neither basket has left the steam, so they still hold all that they took.
  game = player.app.shift
  soaked = game.kitchen.tower.baskets.sum(basket => basket.dish.warming + basket.cooked)
  made = 100 * game.now
  expect 0 < soaked < made
  expect player.figure("Steam from the wok") == made.with_commas()
  expect player.figure("soaked up") == soaked.with_commas()
  expect player.figure("escaped") == (made - soaked).with_commas()
}

test "with five stars, nothing is missing" {
  var player = Player.at_work()
  player.app.shift = cooks.play(Cook { placement: :to_finish_together }, :wednesday, 1)
  player.wait(1)
  expect player.row_with("★").trim() == "★ ★ ★ ★ ★" and not player.screen().contains("missing")
}

test "a Monday that's left alone earns nothing, and its tables walk out" {
  var player = Player.at_work(:monday)
  player.skip_to_results()
  expect player.row_with("$").trim() == "$0" and player.screen().contains("The tea was nice")
  expect player.row_with("missing").trim() == "$45 was missing for the next star."
  expect player.figure("Tables that walked out") == "4"
}

test "each number of stars has its title" {
  (takings, stars, title) = each(
    (60, 1, "Basket washer"),
    (108, 2, "Apprentice"),
    (200, 3, "Steamer cook"),
    (268, 4, "Dim sum chef"),
    (280, 5, "Master of the tower"),
  )
  var player = Player.at_work(:monday)
  player.finish_with(takings)
  expect player.screen().count("★") == stars and player.row_with(title).trim() == title
}
