// The counter, as the player sees it. kitchen.tests has its rules by themselves.
import ./player { Player }

test "an unfinished basket is shown on the counter until it's binned" {
  var player = Player.at_work()
  player.press("5\r")
  player.wait(10)
  expect player.row_with("Counter").contains("Spareribs")
  expect player.screen().contains("It isn't finished")
  player.wait(20)
  expect player.screen().contains("c slips the counter's basket back in, and x bins it.")
  player.press("x")
  expect player.row_with("Counter").contains("empty")
}

test "a good dish on the counter goes by itself to the party that sits down" {
  var player = Player.at_work()
  player.press_at(14s, "1")
  player.press_at(22s, "\r")
  player.expect_sale_at(23s, "Rice roll to table D: $4")
  expect player.row_with("Counter").contains("empty")
    and player.table(:d).heading.contains("full tip")
}

test "a cold dish stays on the counter when its party sits down, and can be warmed up for it" {
  var player = Player.at_work()
  player.press("1")
  player.press_at(8s, "\r")
  player.skip_to(23500ms)
  expect player.app.shift.room.parties[3].awaits(:rice_roll) and player.score() == "$0"
  expect player.row_with("Counter").contains("Rice roll  cold")
  player.press("D")
  expect player.status() == "Nothing to serve to table D."
  player.press_at(24s, "c")
  player.press_at(26s, "D")
  expect player.status() == "Rice roll to table D: $4"
    and player.table(:d).heading.contains("full tip")
}

test "a hot but soggy dish stays on the counter, and is no longer said to be unwanted" {
  var player = Player.at_work()
  player.press_at(10s, "1")
  player.press_at(22s, "\r")
  player.skip_to(22900ms)
  expect player.status().starts_with("Nobody wants it")
  player.skip_to(23s)
  expect player.app.shift.room.parties[3].awaits(:rice_roll) and player.score() == "$0"
  expect player.row_with("Counter").contains("Rice roll")
  expect not player.row_with("Counter").contains("cold")
  expect player.status() == "c slips the counter's basket back in, and x bins it."
}
