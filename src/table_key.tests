// A table's key: which basket it takes, its lift, and what it says when it serves nothing.
// shift.tests compares it with the plain model, and with the arrows and Enter, and
// status_line.tests checks what it says all through whole shifts.
//
// A `Player` goes through the screen, and a `Scene`, from kitchen.tests, has just the kitchen.
import ./layout
import ./player { Player }
import ./shift { Seed }

// Table A's pork bun on the wok, under two har gow.
fn Player.with_buried_bun() -> Player {
  var player = Player.at_work()
  player.press("4")
  player.press_at(1s, "2")
  player.press_at(2s, "2")
  player
}

// Two rice rolls for Monday's table A, of which the upper one went in first.
fn Player.with_two_rolls() -> Player {
  var player = Player.at_work(:monday)
  player.press("1")
  player.press_at(5s, "j1 ")
  player
}

// Monday's tables A and B each want one of these.
fn Player.with_two_siu_mai() -> Player {
  var player = Player.at_work(:monday)
  player.press("3")
  player.press_at(1s, "3")
  player
}

// These dishes are finished, from the wok up, and the marker is at the top.
fn Scene.with_finished(dishes: [Dish]) -> Scene {
  var scene = Scene {}
  for dish in dishes { scene.run([:add(dish)]) }
  while not scene.kitchen.tower.baskets.all(basket => basket.is_finished()) { scene.wait(1) }
  scene
}

// Table A wants the har gow and table B both dishes, and B's key has begun its lift. Then A's party
// walks out.
fn Scene.lifting_for_b() -> Scene {
  var scene = Scene.with_finished([:rice_roll, :har_gow])
  expect scene.room.seat([:har_gow], 0) and scene.room.seat([:rice_roll, :har_gow], 1)
  scene.wait(749 - scene.now)
  scene.kitchen.command(:serve(:b), edit scene.room, scene.now)
  scene.wait(1)
  scene.room.lose_impatient(scene.now)
  scene
}

// **Serving.**

test "a table's key jumps to its dish, lifts what's above and serves it" {
  var player = Player.with_buried_bun()
  player.press_at(17s, "A")
  expect player.row_with("▶").contains("Pork bun") and player.marker_and_lifted() == (1, 2)
  player.expect_sale_at(17600ms, "Pork bun to table A: $6")
  expect player.marker_and_lifted() == (0, 2) and player.dishes() == [:har_gow, :har_gow]
}

test "a table's key sets back what's lifted if it moves the marker" {
  var player = Player.with_buried_bun()
  player.press_at(16s, "j")
  player.press_at(16500ms, " ")
  player.skip_to(17500ms)
  expect player.marker_and_lifted() == (2, 1)
  player.press("A")
  expect player.marker_and_lifted() == (1, 2)
  player.expect_sale_at(18100ms, "Pork bun to table A: $6")
}

test "a table's key, pressed twice, serves two neighboring dishes with one lift" {
  var player = Player.at_work()
  player.press("5")
  player.press_at(1s, "4")
  player.press_at(2s, "2")
  player.press_at(24s, "AA")
  player.expect_sale_at(24400ms, "Pork bun to table A: $6")
  player.expect_sale_at(24700ms, "Spareribs to table A: $8")
  expect player.table(:a).heading.contains("All together! $14 + $28 tip")
}

test "a table's key serves a soggy dish, and leaves a full counter alone" {
  var player = Player.at_work()
  player.press("4")
  player.press_at(1s, "2")
  player.press_at(2s, "\r")
  player.press_at(25s, "A")
  expect player.status() == "Pork bun to table A, soggy: $3" and player.score() == "$3"
  expect player.table(:a).heading.contains("no tip")
    and player.row_with("Counter").contains("Har gow")
}

test "only a capital letter serves its table" {
  var player = Player.at_work()
  player.press_at(23s, "1")
  player.skip_to(31s)
  before = player.app
  player.press("d")
  expect player.app == before
  player.press_at(31500ms, "D")
  expect player.status() == "Rice roll to table D: $4" and player.score() == "$4"
}

test "a table's key reaches the bottom of a tower of hundreds of baskets" {
  var player = Player.at_work()
  player.press("3")
  player.skip_piling_up(:har_gow)
  player.press("\x7fABCD")
  player.wait(10)
  expect player.dishes().size == 667 and player.marker_and_lifted().1 > 600
  expect player.row_with("▶").contains("soggy")
}

// **Which basket it takes.**

test "a table's key lifts a soggy dish to get at a good one" {
  var player = Player.with_two_rolls()
  player.skip_to(13s)
  expect player.row_with("▶").contains("READY  A") and player.screen().contains("soggy  -")
  player.press("A")
  expect player.marker_and_lifted() == (1, 1)
  player.expect_sale_at(13400ms, "Rice roll to table A: $4")
  expect player.table(:a).heading.contains("full tip")
}

test "if all of its dishes are soggy, a table's key takes the highest" {
  var player = Player.with_two_rolls()
  player.press_at(20s, "A")
  expect player.score() == "$2" and player.table(:a).heading.contains("no tip")
  expect player.marker_and_lifted() == (1, 0)
}

test "a table's key, pressed twice, serves the good dish and then the soggy one above it" {
  var player = Player.at_work()
  player.press("4")
  player.press_at(10s, "j5 ")
  player.press_at(32s, "AA")
  player.skip_to(32300ms)
  expect player.score() == "$0"
  player.skip_to(32400ms)
  expect player.score() == "$8" and player.dishes() == [:pork_bun]
  player.expect_sale_at(32700ms, "Pork bun to table A, soggy: $3")
  expect player.table(:a).heading.contains("Soggy or cold: $11, no tip")
}

test "a table's key takes the highest basket that would do, even one that's lifted and cold" {
  var scene = Scene.with_finished([:rice_roll, :har_gow, :siu_mai])
  scene.run([:down, :down, :lift_or_set_back])
  scene.wait(100)
  expect scene.room.seat([:rice_roll, :har_gow], scene.now)
  scene.run([:serve(:a)])
  expect scene.news() is some(:served(basket, :a)) and basket.is_cold()
  expect scene.dishes() == [:rice_roll, :siu_mai]
}

test "a table's key passes over a cold dish for a good one" {
  var scene = Scene {}
  scene.run([:add(:har_gow), :add(:rice_roll)])
  while not scene.kitchen.tower.baskets[1].is_finished() { scene.wait(1) }
  scene.run([:down, :lift_or_set_back])
  scene.wait(50)
  [lower, upper] = scene.kitchen.tower.baskets else panic("there are two")
  expect lower.is_finished() and not lower.is_spoiled() and upper.is_cold() and not upper.is_soggy()
  expect scene.room.seat([:rice_roll, :har_gow], scene.now)
  scene.run([:serve(:a)])
  expect scene.dishes() == [:rice_roll] and not scene.room.parties[0].had_spoiled_dish
}

test "a table's key passes over a dish that another table has waited longer for" {
  var scene = Scene.with_finished([:rice_roll, :har_gow, :har_gow])
  expect scene.room.seat([:har_gow], 0) and scene.room.seat([:rice_roll, :har_gow], each(0, 1))
  scene.run([:serve(:b)])
  expect scene.dishes() == [:har_gow, :har_gow]
  before = copy scene
  scene.run([:serve(:b)])
  expect scene.news() == :held_up(Holdup { table: :b, dish: :har_gow, first: :a })
  expect scene.kitchen.tower == before.kitchen.tower and scene.room == before.room
  scene.run([:serve(:a), :serve(:b)])
  expect scene.dishes() == [] and scene.room.parties.all(party => party.awaited.is_empty())
}

test "a table's key waits its turn, and picks its basket then" {
  var scene = Scene.with_finished([:rice_roll])
  scene.kitchen.command(:add(:siu_mai), edit scene.room, scene.now)
  scene.kitchen.command(:serve(:a), edit scene.room, scene.now)
  expect scene.kitchen.queued == [:serve(:a)] and scene.news() is none
  expect scene.room.seat([:rice_roll], scene.now)
  scene.wait(3)
  expect scene.kitchen.tower.marker == 1 and scene.kitchen.queued == [:serve(:a)]
  scene.wait(4)
  expect scene.news() is some(:served(_, :a)) and scene.dishes() == [:siu_mai]
}

// **During its lift.**

test "if the party walks out during the lift, its basket stays in and the section stays up" {
  var player = Player.with_buried_bun()
  player.press_at(74500ms, "A")
  player.skip_to(75s)
  expect player.table(:a).heading.contains("Walked out!")
  player.skip_to(75100ms)
  expect player.status() == "Nothing to serve to table A." and player.score() == "$0"
  expect player.dishes() == [:pork_bun, :har_gow, :har_gow] and player.marker_and_lifted() == (1, 2)
  expect player.row_with("Counter").contains("empty")
}

test "a party that sits down during a long lift doesn't get the basket of the one that left" {
  // The next party at table A sits down at 78 seconds, and is the only one to want a pork bun.
  var player = Player.at_work()
  player.press("4")
  for _ in 0..20 {
    player.wait(3)
    player.press("2")
  }

  player.press_at(74900ms, "A")
  player.skip_to(79100ms)
  game = player.app.shift
  expect game.kitchen.pick_for(:a, game.room) is some(Pick { level: 0, party })
    and game.room.parties[party].seated_at == 780
  expect player.status() == "Nothing to serve to table A." and player.score() == "$0"
  expect player.marker_and_lifted() == (1, 20) and player.row_with("Counter").contains("empty")
}

test "Backspace cancels a table's key during its lift, and the section stays up" {
  var player = Player.with_buried_bun()
  player.press_at(17s, "A")
  player.press_at(17200ms, "\x7f")
  player.skip_to(20s)
  expect player.score() == "$0" and player.dishes() == [:pork_bun, :har_gow, :har_gow]
  expect player.marker_and_lifted() == (1, 2)
}

test "a table's key keeps to a good basket that turns soggy during the lift" {
  var scene = Scene {}
  scene.run([:add(:siu_mai), :add(:har_gow), :add(:lotus_rice)])
  while scene.kitchen.tower.baskets[1].cooked < 1330 { scene.wait(1) }
  expect scene.room.seat([:har_gow, :siu_mai], scene.now)
  scene.run([:serve(:a)])
  expect scene.news() is some(:served(basket, :a)) and basket.is_soggy()
  expect scene.dishes() == [:siu_mai, :lotus_rice]
  expect scene.kitchen.tower.baskets[0].is_finished()
    and not scene.kitchen.tower.baskets[0].is_spoiled()
}

test "a table's key keeps to its basket, though a higher one would do by the end of the lift" {
  var scene = Scene.lifting_for_b()
  scene.wait(3)
  expect scene.news() is some(:served(_, :b)) and scene.dishes() == [:har_gow]
}

test "after a table's key is canceled, the next one picks afresh" {
  var scene = Scene.lifting_for_b()
  scene.kitchen.cancel_queued()
  scene.run([:serve(:b)])
  expect scene.news() is some(:served(_, :b)) and scene.dishes() == [:rice_roll]
}

test "if its party walks out during the lift, a table's key doesn't serve the next in line" {
  var scene = Scene.with_finished([:rice_roll, :har_gow])
  expect scene.room.seat([:rice_roll], 0) and scene.room.seat([:rice_roll], 100)
  scene.wait(750 - scene.now)
  scene.kitchen.command(:serve(:a), edit scene.room, scene.now)
  scene.room.lose_impatient(scene.now)
  scene.wait(4)
  expect scene.news() == :left_during_lift(:a) and scene.room.sales() == 0
  expect scene.dishes() == [:rice_roll, :har_gow] and scene.kitchen.counter is none
}

// **When it serves nothing.**

test "a table's key says so if its dish isn't finished, and moves nothing" {
  var player = Player.with_buried_bun()
  player.press_at(9500ms, "j")
  player.press_at(10s, " ")
  player.press_at(11s, "A")
  expect player.status() == "Nothing to serve to table A."
  expect player.marker_and_lifted() == (2, 1)
}

test "on Monday, C has no table to serve, and c is still the counter's key" {
  var player = Player.at_work(:monday, Seed(each(1..=5)))
  player.press("1")
  player.press_at(1s, "\r")
  player.press_at(2s, "C")
  expect player.status() == "Nothing to serve to table C."
  expect player.row_with("Counter").contains("Rice roll") and player.dishes() == []
  player.press("c")
  expect player.row_with("Counter").contains("empty") and player.dishes() == [:rice_roll]
}

test "Nothing to serve is no longer said once the table's dish is finished" {
  var player = Player.at_work()
  player.press("4")
  player.press_at(15s, "A")
  expect player.status() == "Nothing to serve to table A."
  player.skip_until_marked_is_finished()
  expect player.app.shift.now < 170 and player.status() == "Enter serves this Pork bun to table A."
}

test "Nothing to serve is no longer said once a dish is finished that another table gets first" {
  var player = Player.with_two_siu_mai()
  player.press_at(12s, "B")
  expect player.status() == "Nothing to serve to table B."
  player.skip_until(game => game.kitchen.tower.baskets.any(basket => basket.is_finished()))
  expect player.screen().contains("READY")
  expect player.app.shift.now < 145 and not player.status().contains("Nothing to serve")
}

test "a table's key says who has waited longer for its dish, and changes nothing else" {
  var player = Player.with_two_siu_mai()
  player.skip_to(17s)
  before = player.screen().lines()[..layout.status_row].join("\n")
  player.press("B")
  expect player.status() == "Table A has waited longer for Siu mai, so serve A first."
  expect before.contains("READY  B")
  expect player.screen().lines()[..layout.status_row].join("\n") == before
  player.press_at(18s, "AB")
  expect player.status() == "Siu mai to table A: $6"
  player.expect_sale_at(18300ms, "Siu mai to table B: $6")
}

test "a table's key names the longest wait of all, and only for a dish that its table awaits" {
  var player = Player.at_work()
  player.press("5")
  player.press_at(24s, "D")
  expect player.status() == "Table A has waited longer for Spareribs, so serve A first."
  player.press_at(25s, "C")
  expect player.status() == "Nothing to serve to table C."
}

test "a table isn't said to have waited longer once it has walked out" {
  var player = Player.at_work()
  player.press("5")
  player.press_at(74s, "D")
  player.skip_to(74900ms)
  expect player.status() == "Table A has waited longer for Spareribs, so serve A first."
  player.skip_to(75s)
  expect player.status().starts_with("Enter serves this Spareribs to table B.")
  player.press("D")
  expect player.status() == "Table B has waited longer for Spareribs, so serve B first."
}
