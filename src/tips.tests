// What a table pays, from the keys that serve it to the score and the results. dining.tests has the
// rules by themselves.
import ./dining
import ./paint
import ./player { Player }

// Table A's whole order on seed 1: spareribs on the wok, and a pork bun above them.
fn Player.cooking_for_a() -> Player {
  var player = Player.at_work()
  player.press("5")
  player.press_at(400ms, "4")
  player
}

test "README.md's first game earns the full tip" {
  var player = Player.at_work(:monday)
  player.press("3")
  player.press_at(7s, "1")
  player.skip_to(16s)
  expect player.screen().count("READY  A") == 2 and player.header().contains("1 party in line")
  player.press("AA")
  player.skip_to(17s)
  expect player.table(:a).heading.contains("All together! $10 + $20 tip")
    and player.score() == "$30"
}

test "serving a table's whole order at once earns its bill and the full tip" {
  var player = Player.at_work()

  // The slower dish goes on the wok, so that the other isn't soggy by the time that it's ready.
  order = player.app.shift.room.parties[0].ordered.reversed()
  for dish in order { player.press("{paint.digit(dish)}") }
  player.wait(5)
  while not player.app.shift.kitchen.tower.baskets.all(basket => basket.is_finished()) {
    player.wait(1)
  }

  expect player.screen().contains("Enter serves this {order[1].title} to table A.")
  bill = player.app.shift.kitchen.tower.baskets.sum(basket => dining.price(basket))
  player.press("\r\r")
  player.wait(5)
  expect player.screen().contains("All together!")
  expect player.header().contains("${3 * bill}")
}

test "dishes that come together and in time earn the full tip" {
  var player = Player.cooking_for_a()
  player.press_at(24s, "\r")
  expect player.screen().contains("Pork bun to table A: $6")
  player.press_at(25s, "\r")
  expect player.table(:a).heading.contains("All together! $14 + $28 tip")
    and player.score() == "$42"
}

test "a soggy dish costs the tip, even if the table's dishes come together" {
  var player = Player.cooking_for_a()
  player.press_at(28s, "\r")
  for _ in 0..10 {
    expect player.table(:a).heading.contains("full tip")
    expect player.row_with("Enter serves").trim()
      == "Enter serves this Spareribs to table A. It's soggy, so there will be no tip."
    player.wait(1)
  }

  player.press_at(29s, "\r")
  expect player.table(:a).heading.contains("Soggy or cold: $10, no tip") and player.score() == "$10"
  player.skip_to_results()
  expect player.figure("Tips") == "$0" and player.figure("Tables served soggy or cold") == "1"
  expect player.figure("Tables served together") == "0"
  expect player.figure("Tables served bit by bit") == "0"
}

test "a table shows no tip from its soggy dish on, and if it walks out, it's only a walkout" {
  var player = Player.at_work()
  player.press("4")
  player.press_at(25s, "\r")
  expect player.score() == "$3" and player.table(:a).heading.contains("no tip")
  expect player.app.shift.room.parties[0].awaits(:spareribs)
  player.skip_to(75s)
  expect player.table(:a).heading.contains("Walked out!")
  player.skip_to_results()
  expect player.figure("Tables served soggy or cold") == "0"
  expect player.figure("Tables that walked out") == "{player.app.shift.room.parties.size}"
}

test "a cold dish costs the tip, unless it has warmed up again" {
  (time, score, tip) = each((28300ms, "$3", "no tip"), (30s, "$6", "full tip"))
  var player = Player.at_work()
  player.press("4")
  player.press_at(17s, "j ")
  player.press_at(28s, "k")
  player.skip_to(time)
  expect player.row_with("Enter serves").contains("It's cold, so there will be no tip.")
    == (tip == "no tip")
  player.press("\r")
  expect player.score() == score and player.table(:a).heading.contains(tip)
}

test "a party in a hurry tips four times its bill, and less if its dishes come apart" {
  (first, last, farewell) =
    each((54s, 55s, "All together! $16 + $64 tip"), (52s, 59s, "Bit by bit: $16 + $45 tip"))
  var player = Player.at_work(:friday)
  player.press_at(15s, "3")
  player.press_at(30s, "\r")
  expect player.screen().contains("Siu mai to table B")
  player.press_at(31s, "6")
  player.press_at(31400ms, "3")
  player.press_at(first, "\r")
  player.press_at(last, "\r")
  expect player.table(:c).heading.contains(farewell)
}
