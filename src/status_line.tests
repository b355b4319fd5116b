// What the status line says, and which message wins it. table_key.tests has what a table's key
// says.
import ./paint
import ./player { Player }

// Table A's spareribs and pork bun, under a har gow that's lifted to serve the bun at this time.
fn Player.serving_from_under(time: Duration) -> Player {
  var player = Player.at_work()
  player.press("5")
  player.press_at(1s, "4")
  player.press_at(2s, "2")
  player.press_at(time, "j\r")
  player
}

// **News and advice.**

test "each hint and piece of news is shown when it applies" {
  (keys, message) = each(
    ("", "Press a dish's number to put a basket on the wok."),
    ("1", "The top needs no lift, but gets the least steam."),
    ("12jj ", "Holding up 2 baskets…"),
    ("\r", "There's no basket at ▶."),
    ("1 ", "There's nothing above ▶ to lift."),
    ("c", "There's nothing on the counter."),
    ("12\r\r", "The counter is full. c puts its basket back, x bins it."),
    ("1\rx", "Rice roll goes in the bin."),
  )
  var player = Player.at_work()
  player.press(keys)
  player.wait(10)
  expect player.screen().contains(message)
}

test "the advice names the table that gets a dish, and the news says what it paid" {
  var player = Player.at_work()
  player.skip_until(game => game.room.parties.size >= 2)
  parties = player.app.shift.room.parties
  dish =
    parties[1].ordered.first_where(it => not parties[0].awaits(it)) else panic("the orders differ")
  player.press("{paint.digit(dish)}")
  player.skip_until(game => game.kitchen.tower.baskets[0].is_soggy())
  expect player.screen().contains("Enter serves this {dish.title} to table B.")
  player.press("\r")
  expect player.screen().contains("{dish.title} to table B, soggy: ${dish.price / 2}")
}

test "the player is told how long a lift takes, and reminded to set it back" {
  var player = Player.at_work()
  player.press("12jj")
  player.wait(10)
  expect player.screen().contains("Lifting 2 baskets takes 0.6s.")
  player.press(" ")
  player.wait(6)
  expect player.screen().contains("Space sets them back")
}

test "the news says so if nobody wants a finished dish" {
  var player = Player.at_work()
  player.press("1")
  player.wait(80)
  player.press("\r")
  expect player.screen().contains("Nobody wants it, so it's on the counter.")
}

test "a basket that has been put back is no longer said to be on the counter" {
  var player = Player.at_work()
  player.press("5\rc")
  player.wait(10)
  expect player.row_with("Counter").contains("empty")
  expect not player.screen().contains("it's on the counter")
}

// **The warning of no tip.**

const soggy_spareribs =
  "Enter serves this Spareribs to table A. It's soggy, so there will be no tip."

test "the warning of no tip shows while a section is up" {
  var player = Player.serving_from_under(27500ms)
  player.skip_to(27800ms)
  expect player.score() == "$0"
  player.skip_to(27900ms)
  expect player.score() == "$6"
  player.skip_to(each(27900ms, 28500ms, 29500ms))
  expect player.status() == soggy_spareribs and player.marker_and_lifted() == (1, 1)
}

test "under a lifted section, a good dish leaves the news and the reminder as they are" {
  var player = Player.serving_from_under(24s)
  player.skip_to(25s)
  expect player.status() == "Pork bun to table A: $6"
  player.skip_to(26s)
  expect player.status() == "They're cooling! Space sets them back."
}

test "under a lifted section, the warning of no tip waits for other news" {
  var player = Player.serving_from_under(27500ms)
  player.press_at(29s, "x")
  player.skip_to(30s)
  expect player.status() == "There's nothing on the counter."
  player.skip_to(30200ms)
  expect player.status() == soggy_spareribs
}
