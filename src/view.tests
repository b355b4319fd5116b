// A Session runs the view with no terminal.

import ./dining

const down = "\x1b[B"

type Player { app: App = App.new(1), session: ui.Session = ui.Session.new((80, 24)) }

fn Player.screen(edit self) -> Text {
  @session.render((edit provider) => with ui.View = edit provider { show(edit @app) }).text()
}

fn Player.at_work() -> Player {
  var player = Player {}
  player.press("\r")
  player
}

fn Player.press(edit self, keys: Str) {
  @session.send_keys(keys)
  _ = @screen()
}

fn Player.wait(edit self, ticks: Int) {
  for _ in 0..ticks {
    @session.advance(100ms)
    _ = @screen()
  }
}

// The first row of the screen that has this text.
fn Player.row_with(edit self, text: Str) -> Text {
  screen = @screen()
  screen.lines().first_where(line => line.contains(text)) else panic("no {text} in\n{screen}")
}

// What the results show beside this label.
fn Player.figure(edit self, label: Str) -> Text { @row_with(label).replace(label, "").trim() }

fn Player.dishes(self) -> List<Dish> { @app.shift.kitchen.tower.baskets.map(basket => basket.dish) }

test "the digits add dishes, and the arrows choose the height" {
  var player = Player.at_work()
  player.press("16{down}3 ")
  player.wait(20)
  expect player.dishes() == [:rice_roll, :siu_mai, :lotus_rice]
  expect player.row_with("▶").contains("Siu mai")
  expect not player.app.shift.kitchen.tower.is_lifted
}

test "the screen shows what a basket soaks up and what escapes" {
  var player = Player.at_work()
  expect player.screen().contains("100 escaping")
  player.press("6")
  expect player.row_with("▶").contains("66 ▶") and player.screen().contains("34 escaping")
}

test "a lifted basket is shown cooling" {
  var player = Player.at_work()
  player.press("2j ")
  player.wait(10)
  expect player.row_with("cooling").contains("Har gow") and player.screen().contains("100 escaping")
}

test "a basket counts down, is ready, and then turns soggy" {
  var player = Player.at_work()
  player.press("1")
  expect player.row_with("▶").contains(" 8s")
  player.wait(75)
  expect player.row_with("▶").contains("READY")
  player.wait(35)
  expect player.row_with("▶").contains("soggy")
}

test "a tower that's taller than the screen scrolls with the marker" {
  var player = Player.at_work()
  for _ in 0..30 {
    player.press("2")
    player.wait(3)
  }

  expect player.screen().contains("more below")
  for _ in 0..=30 {
    expect player.row_with("▶").contains("Har gow") or player.row_with("▶").contains("100 steam")
    player.press(down)
  }

  expect not player.screen().contains("more below")
}

test "Backspace cancels the keys that were typed ahead" {
  var player = Player.at_work()
  player.press("1234\x7f")
  player.wait(20)
  expect player.dishes() == [:rice_roll]
}

test "the menu shows what's needed, and how long it would take at the marker" {
  var player = Player.at_work()
  [first, second] = player.app.shift.room.parties[0].ordered else panic("it orders two dishes")
  expect player.screen().count("need 1") == 2
  player.press("{paint.digit(first)}{paint.digit(second)}")
  player.wait(5)
  expect not player.screen().contains("need 1")

  // The rice roll's time comes first.
  expect not player.screen().lines()[21].starts_with("   8s")
  player.press("jj")
  expect player.screen().lines()[21].starts_with("   8s")
}

test "serving a table's whole order at once earns its bill and the full tip" {
  var player = Player.at_work()
  order = player.app.shift.room.parties[0].ordered
  for dish in order { player.press("{paint.digit(dish)}") }
  player.wait(5)
  while not player.app.shift.kitchen.tower.baskets.all(basket => basket.is_finished()) {
    player.wait(1)
  }

  expect player.screen().contains("Enter serves this {order[1].title} to table A.")
  bill = player.app.shift.kitchen.tower.baskets.sum(basket => dining.price(basket))
  player.press("\r\r")
  player.wait(5)
  expect player.screen().contains("All together!")
  expect player.row_with("STEAMER TOWER").contains("${3 * bill}")
}

test "an unfinished basket is shown on the counter until it's binned" {
  var player = Player.at_work()
  player.press("5\r")
  player.wait(10)
  expect player.row_with("Counter").contains("Spareribs")
  expect player.screen().contains("It isn't finished")
  player.press("x")
  expect player.row_with("Counter").contains("empty")
}

test "the player is told how long a lift takes, and reminded to set it back" {
  var player = Player.at_work()
  player.press("12jj")
  player.wait(10)
  expect player.screen().contains("Lifting 2 baskets takes 0.6s.")
  player.press(" ")
  player.wait(6)
  expect player.screen().contains("Space sets them back")
}

test "the shift waits on the welcome screen" {
  var player = Player {}
  player.press("1")
  player.wait(20)
  expect player.screen().contains("open the doors")
  expect player.app.shift.now == 0 and player.dishes() == []
}

test "nothing moves during a pause" {
  var player = Player.at_work()
  player.wait(10)
  player.press(each("p", "q"))
  player.press("1")
  player.wait(20)
  expect player.screen().contains("PAUSED") and not player.session.has_quit()
  expect player.app.shift.now == 10 and player.dishes() == []
  player.press("\r")
  player.wait(5)
  expect player.app.shift.now == 15
}

test "the shift waits while the terminal is too small" {
  var player = Player.at_work()
  player.session.resize(each((79, 24), (80, 23)))
  _ = player.screen()  // The real event loop also draws at once after a resize.
  player.wait(20)
  expect player.screen().contains("at least 80 by 24") and player.app.shift.now == 0
  player.session.resize((80, 24))
  _ = player.screen()
  player.wait(5)
  expect player.app.shift.now == 5
}

test "the results stay up until the player chooses another shift" {
  var player = Player.at_work()
  dish = player.app.shift.room.parties[0].ordered[0]
  player.press("{paint.digit(dish)}")
  while player.app.shift.kitchen.tower.marked()?.is_finished() != true { player.app.tick() }
  player.press("\r")
  while player.app.phase is :playing { player.app.tick() }
  player.press("\r 1")
  expect player.row_with("Dishes sold").contains("${dish.price}")
  expect player.row_with("Best shift").contains("${dish.price}")
  expect player.screen().contains("play rush 1 again")

  player.press("r")
  expect player.screen().contains("Doors close in 3:00")
  expect player.app.shift.seed == 1 and player.app.shift.room.takings() == 0
  while player.app.phase is :playing { player.app.tick() }
  expect player.row_with("Best shift").contains("${dish.price}")
  player.press("n")
  expect player.app.phase is :playing and player.app.shift.now == 0
}

test "the results count as soaked up just the heat that the baskets gained" {
  var player = Player.at_work()
  player.press("16")
  while player.app.phase is :playing { player.app.tick() }

  // Neither basket has left the steam, so they still hold all that they took.
  game = player.app.shift
  soaked = game.kitchen.tower.baskets.sum(basket => basket.dish.warming + basket.cooked)
  made = 100 * game.now
  expect 0 < soaked < made
  expect player.figure("Steam from the wok") == made.with_commas()
  expect player.figure("soaked up") == soaked.with_commas()
  expect player.figure("escaped") == (made - soaked).with_commas()
}

test "any keys can be pressed on a screen of any size" (columns: u8, rows: u8, choices: List<u8>) {
  var player = Player.at_work()
  for choice in choices.first_items(30) {
    events = player.session.active_events()
    player.session.send_event(events[choice % events.size])
    player.wait(1)
  }

  player.session.resize((Int(columns), Int(rows)))
  _ = player.screen()
  expect player.session.active_events().has(:key(:char('q'), :plain)) or player.session.has_quit()
}

test "a tower of hundreds of baskets can still be drawn and lifted" {
  var player = Player.at_work()
  while player.app.shift.now < 2000 {
    player.app.shift.command(:add(:rice_roll))
    player.app.tick()
  }

  player.press("\x7fj ")
  player.wait(10)
  expect player.dishes().size == 667 and player.screen().contains("more below")
  expect player.row_with("cooling").contains("Rice roll")
}
