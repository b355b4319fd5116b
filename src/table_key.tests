// A table's key: which basket it takes, its lift, and what it says when it serves nothing.
// shift.tests compares it with the plain model, and with the arrows and Enter, and
// status_line.tests checks what it says all through whole shifts.
import ./layout
import ./player { Player }
import ./shift { Seed }

// Table A's pork bun on the wok, under two har gow.
fn Player.with_buried_bun() -> Player {
  var player = Player.at_work()
  player.press("4")
  player.press_at(1s, "2")
  player.press_at(2s, "2")
  player
}

// Two rice rolls for Monday's table A, of which the upper one went in first.
fn Player.with_two_rolls() -> Player {
  var player = Player.at_work(:monday)
  player.press("1")
  player.press_at(5s, "j1 ")
  player
}

// Monday's tables A and B each want one of these.
fn Player.with_two_siu_mai() -> Player {
  var player = Player.at_work(:monday)
  player.press("3")
  player.press_at(1s, "3")
  player
}

// **Serving.**

test "a table's key jumps to its dish, lifts what's above and serves it" {
  var player = Player.with_buried_bun()
  player.press_at(17s, "A")
  expect player.row_with("▶").contains("Pork bun") and player.marker_and_lifted() == (1, 2)
  player.expect_sale_at(17600ms, "Pork bun to table A: $6")
  expect player.marker_and_lifted() == (0, 2) and player.dishes() == [:har_gow, :har_gow]
}

test "a table's key sets back what's lifted if it moves the marker" {
  var player = Player.with_buried_bun()
  player.press_at(16s, "j")
  player.press_at(16500ms, " ")
  player.skip_to(17500ms)
  expect player.marker_and_lifted() == (2, 1)
  player.press("A")
  expect player.marker_and_lifted() == (1, 2)
  player.expect_sale_at(18100ms, "Pork bun to table A: $6")
}

test "a table's key, pressed twice, serves two neighboring dishes with one lift" {
  var player = Player.at_work()
  player.press("5")
  player.press_at(1s, "4")
  player.press_at(2s, "2")
  player.press_at(24s, "AA")
  player.expect_sale_at(24400ms, "Pork bun to table A: $6")
  player.expect_sale_at(24700ms, "Spareribs to table A: $8")
  expect player.table(:a).heading.contains("All together! $14 + $28 tip")
}

test "a table's key serves a soggy dish, and leaves a full counter alone" {
  var player = Player.at_work()
  player.press("4")
  player.press_at(1s, "2")
  player.press_at(2s, "\r")
  player.press_at(25s, "A")
  expect player.status() == "Pork bun to table A, soggy: $3" and player.score() == "$3"
  expect player.table(:a).heading.contains("no tip")
    and player.row_with("Counter").contains("Har gow")
}

test "only a capital letter serves its table" {
  var player = Player.at_work()
  player.press_at(23s, "1")
  player.skip_to(31s)
  before = player.app
  player.press("d")
  expect player.app == before
  player.press_at(31500ms, "D")
  expect player.status() == "Rice roll to table D: $4" and player.score() == "$4"
}

test "a table's key reaches the bottom of a tower of hundreds of baskets" {
  var player = Player.at_work()
  player.press("3")
  player.skip_piling_up(:har_gow)
  player.press("\x7fABCD")
  player.wait(10)
  expect player.dishes().size == 667 and player.marker_and_lifted().1 > 600
  expect player.row_with("▶").contains("soggy")
}

// **Which basket it takes.**

test "a table's key lifts a soggy dish to get at a good one" {
  var player = Player.with_two_rolls()
  player.skip_to(13s)
  expect player.row_with("▶").contains("READY  A") and player.screen().contains("soggy  -")
  player.press("A")
  expect player.marker_and_lifted() == (1, 1)
  player.expect_sale_at(13400ms, "Rice roll to table A: $4")
  expect player.table(:a).heading.contains("full tip")
}

test "if all of its dishes are soggy, a table's key takes the highest" {
  var player = Player.with_two_rolls()
  player.press_at(20s, "A")
  expect player.score() == "$2" and player.table(:a).heading.contains("no tip")
  expect player.marker_and_lifted() == (1, 0)
}

test "a table's key, pressed twice, serves the good dish and then the soggy one above it" {
  var player = Player.at_work()
  player.press("4")
  player.press_at(10s, "j5 ")
  player.press_at(32s, "AA")
  player.skip_to(32300ms)
  expect player.score() == "$0"
  player.skip_to(32400ms)
  expect player.score() == "$8" and player.dishes() == [:pork_bun]
  player.expect_sale_at(32700ms, "Pork bun to table A, soggy: $3")
  expect player.table(:a).heading.contains("Soggy or cold: $11, no tip")
}

// **During its lift.**

test "if the party walks out during the lift, its basket stays in and the section stays up" {
  var player = Player.with_buried_bun()
  player.press_at(74500ms, "A")
  player.skip_to(75s)
  expect player.table(:a).heading.contains("Walked out!")
  player.skip_to(75100ms)
  expect player.status() == "Nothing to serve to table A." and player.score() == "$0"
  expect player.dishes() == [:pork_bun, :har_gow, :har_gow] and player.marker_and_lifted() == (1, 2)
  expect player.row_with("Counter").contains("empty")
}

test "a party that sits down during a long lift doesn't get the basket of the one that left" {
  // The next party at table A sits down at 78 seconds, and is the only one to want a pork bun.
  var player = Player.at_work()
  player.press("4")
  for _ in 0..20 {
    player.wait(3)
    player.press("2")
  }

  player.press_at(74900ms, "A")
  player.skip_to(79100ms)
  game = player.app.shift
  expect game.kitchen.pick_for(:a, game.room) is some((0, chosen))
    and game.room.parties[chosen].seated_at == 780
  expect player.status() == "Nothing to serve to table A." and player.score() == "$0"
  expect player.marker_and_lifted() == (1, 20) and player.row_with("Counter").contains("empty")
}

test "Backspace cancels a table's key during its lift, and the section stays up" {
  var player = Player.with_buried_bun()
  player.press_at(17s, "A")
  player.press_at(17200ms, "\x7f")
  player.skip_to(20s)
  expect player.score() == "$0" and player.dishes() == [:pork_bun, :har_gow, :har_gow]
  expect player.marker_and_lifted() == (1, 2)
}

// **When it serves nothing.**

test "a table's key says so if its dish isn't finished, and moves nothing" {
  var player = Player.with_buried_bun()
  player.press_at(9500ms, "j")
  player.press_at(10s, " ")
  player.press_at(11s, "A")
  expect player.status() == "Nothing to serve to table A."
  expect player.marker_and_lifted() == (2, 1)
}

test "on Monday, C has no table to serve, and c is still the counter's key" {
  var player = Player.at_work(:monday, Seed(each(1..=5)))
  player.press("1")
  player.press_at(1s, "\r")
  player.press_at(2s, "C")
  expect player.status() == "Nothing to serve to table C."
  expect player.row_with("Counter").contains("Rice roll") and player.dishes() == []
  player.press("c")
  expect player.row_with("Counter").contains("empty") and player.dishes() == [:rice_roll]
}

test "Nothing to serve is no longer said once the table's dish is finished" {
  var player = Player.at_work()
  player.press("4")
  player.press_at(15s, "A")
  expect player.status() == "Nothing to serve to table A."
  player.skip_until_marked_is_finished()
  expect player.app.shift.now < 170 and player.status() == "Enter serves this Pork bun to table A."
}

test "Nothing to serve is no longer said once a dish is finished that another table gets first" {
  var player = Player.with_two_siu_mai()
  player.press_at(12s, "B")
  expect player.status() == "Nothing to serve to table B."
  player.skip_until(game => game.kitchen.tower.baskets.any(basket => basket.is_finished()))
  expect player.screen().contains("READY")
  expect player.app.shift.now < 145 and not player.status().contains("Nothing to serve")
}

test "a table's key says who has waited longer for its dish, and changes nothing else" {
  var player = Player.with_two_siu_mai()
  player.skip_to(17s)
  before = player.screen().lines()[..layout.status_row].join("\n")
  player.press("B")
  expect player.status() == "Table A has waited longer for Siu mai, so serve A first."
  expect before.contains("READY  B")
  expect player.screen().lines()[..layout.status_row].join("\n") == before
  player.press_at(18s, "AB")
  expect player.status() == "Siu mai to table A: $6"
  player.expect_sale_at(18300ms, "Siu mai to table B: $6")
}

test "a table's key names the longest wait of all, and only for a dish that its table awaits" {
  var player = Player.at_work()
  player.press("5")
  player.press_at(24s, "D")
  expect player.status() == "Table A has waited longer for Spareribs, so serve A first."
  player.press_at(25s, "C")
  expect player.status() == "Nothing to serve to table C."
}

test "a table isn't said to have waited longer once it has walked out" {
  var player = Player.at_work()
  player.press("5")
  player.press_at(74s, "D")
  player.skip_to(74900ms)
  expect player.status() == "Table A has waited longer for Spareribs, so serve A first."
  player.skip_to(75s)
  expect player.status().starts_with("Enter serves this Spareribs to table B.")
  player.press("D")
  expect player.status() == "Table B has waited longer for Spareribs, so serve B first."
}
