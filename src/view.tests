// A Session runs the view with no terminal.

import ./dining

const down = "\x1b[B"

type Player { app: App = App.new(1), session: ui.Session = ui.Session.new((80, 24)) }

fn Player.screen(edit self) -> Text {
  @session.render((edit provider) => with ui.View = edit provider { show(edit @app) }).text()
}

fn Player.press(edit self, keys: Str) {
  @session.send_keys(keys)
  _ = @screen()
}

fn Player.wait(edit self, ticks: Int) {
  for _ in 0..ticks {
    @session.advance(100ms)
    _ = @screen()
  }
}

// The first row of the screen that has this text.
fn Player.row_with(edit self, text: Str) -> Text {
  screen = @screen()
  screen.lines().first_where(line => line.contains(text)) else panic("no {text} in\n{screen}")
}

fn Player.dishes(self) -> List<Dish> { @app.shift.kitchen.tower.baskets.map(basket => basket.dish) }

test "the digits add dishes, and the arrows choose the height" {
  var player = Player {}
  player.press("16{down}3 ")
  player.wait(20)
  expect player.dishes() == [:rice_roll, :siu_mai, :lotus_rice]
  expect player.row_with("▶").contains("Siu mai")
  expect not player.app.shift.kitchen.tower.is_lifted
}

test "the screen shows what a basket soaks up and what escapes" {
  var player = Player {}
  expect player.screen().contains("100 escaping")
  player.press("6")
  expect player.row_with("▶").contains("66 ▶") and player.screen().contains("34 escaping")
}

test "a lifted basket is shown cooling" {
  var player = Player {}
  player.press("2j ")
  player.wait(10)
  expect player.row_with("cooling").contains("Har gow") and player.screen().contains("100 escaping")
}

test "a basket counts down, is ready, and then turns soggy" {
  var player = Player {}
  player.press("1")
  expect player.row_with("▶").contains(" 8s")
  player.wait(75)
  expect player.row_with("▶").contains("READY")
  player.wait(35)
  expect player.row_with("▶").contains("soggy")
}

test "a tower that's taller than the screen scrolls with the marker" {
  var player = Player {}
  for _ in 0..30 {
    player.press("2")
    player.wait(3)
  }

  expect player.screen().contains("more below")
  for _ in 0..=30 {
    expect player.row_with("▶").contains("Har gow") or player.row_with("▶").contains("100 steam")
    player.press(down)
  }

  expect not player.screen().contains("more below")
}

test "Backspace cancels the keys that were typed ahead" {
  var player = Player {}
  player.press("1234\x7f")
  player.wait(20)
  expect player.dishes() == [:rice_roll]
}

test "the menu shows what's needed, and how long it would take at the marker" {
  var player = Player {}
  [first, second] = player.app.shift.room.parties[0].ordered else panic("it orders two dishes")
  expect player.screen().count("need 1") == 2
  player.press("{paint.digit(first)}{paint.digit(second)}")
  player.wait(5)
  expect not player.screen().contains("need 1")

  // The rice roll's time comes first.
  expect not player.screen().lines()[21].starts_with("   8s")
  player.press("jj")
  expect player.screen().lines()[21].starts_with("   8s")
}

test "serving a table's whole order at once earns its bill and the full tip" {
  var player = Player {}
  order = player.app.shift.room.parties[0].ordered
  for dish in order { player.press("{paint.digit(dish)}") }
  player.wait(5)
  while not player.app.shift.kitchen.tower.baskets.all(basket => basket.is_finished()) {
    player.wait(1)
  }

  expect player.screen().contains("Enter serves this {order[1].title} to table A.")
  bill = player.app.shift.kitchen.tower.baskets.sum(basket => dining.price(basket))
  player.press("\r\r")
  player.wait(5)
  expect player.screen().contains("All together!")
  expect player.row_with("STEAMER TOWER").contains("${3 * bill}")
}

test "an unfinished basket is shown on the counter until it's binned" {
  var player = Player {}
  player.press("5\r")
  player.wait(10)
  expect player.row_with("Counter").contains("Spareribs")
  expect player.screen().contains("It isn't finished")
  player.press("x")
  expect player.row_with("Counter").contains("empty")
}

test "the player is told how long a lift takes, and reminded to set it back" {
  var player = Player {}
  player.press("12jj")
  player.wait(10)
  expect player.screen().contains("Lifting 2 baskets takes 0.6s.")
  player.press(" ")
  player.wait(6)
  expect player.screen().contains("Space sets them back")
}
