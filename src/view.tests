// What each key does on each screen, and when the clock runs.
import system { FakeDisk }
import ./app { Phase }
import ./player { Player, down, up }

with Fs, Disk, FileInfo, FileControl = FakeDisk.new()

// The marker is between two baskets, a third is on the counter and the cook is free. So each
// command does something, and no two do the same.
fn Player.with_every_choice() -> Player {
  var player = Player.at_work()
  player.set_up_every_choice()
  player
}

fn Player.set_up_every_choice(edit self) {
  @press("123\r{down}")
  @wait(12)
}

// On Wednesday, with an open day on each side of it unless this is practice.
fn Player.in_phase(phase: Phase, is_practice: Bool) -> Player {
  var player = Player {}
  if not is_practice {
    player = Player.with_bests([270, 450, 600])
    player.press(up)
    if phase is :choosing_day { return player }
    player.press("\r")
  }

  if phase is :welcome { return player }
  player.press("\r")
  player.set_up_every_choice()
  if phase is :paused { player.app.pause() }
  if phase is :results { player.skip_to_results() }
  expect player.app.phase == phase
  player
}

// **Keys.**

test "the digits add dishes, and the arrows choose the height" {
  var player = Player.at_work()
  player.press("16{down}3 ")
  player.wait(20)
  expect player.dishes() == [:rice_roll, :siu_mai, :lotus_rice]
  expect player.row_with("▶").contains("Siu mai")
  expect not player.app.shift.kitchen.tower.is_lifted
}

// These are README.md's keys. They're written out so as not to share a slip with `command_keys`.
test "each key gives its own command, and no other" {
  (key, command) = each(
    (up, Command.up),
    ("k", Command.up),
    (down, Command.down),
    ("j", Command.down),
    ("1", Command.add(:rice_roll)),
    ("2", Command.add(:har_gow)),
    ("3", Command.add(:siu_mai)),
    ("4", Command.add(:pork_bun)),
    ("5", Command.add(:spareribs)),
    ("6", Command.add(:lotus_rice)),
    ("\r", Command.take_out),
    (" ", Command.lift_or_set_back),
    ("c", Command.put_back),
    ("x", Command.bin),
    ("A", Command.serve(:a)),
    ("B", Command.serve(:b)),
    ("C", Command.serve(:c)),
    ("D", Command.serve(:d)),
  )
  var player = Player.with_every_choice()
  var expected = copy player.app.shift
  expected.command(command)
  expect player.app.shift != expected
  player.press(key)
  expect player.app.shift == expected and player.app.phase is :playing
}

test "a key does the same in either form that terminals send" {
  (usual, other) = each((up, "\x1bOA"), (down, "\x1bOB"), ("\r", "\x1bOM"), ("\x7f", "\x08"))
  var player = Player.with_every_choice()
  player.press("12")
  start = copy player.app
  var twin = Player { app: start }
  player.press(usual)
  twin.press(other)
  expect player.app != start and twin.app == player.app
}

test "Backspace cancels the keys that were typed ahead" {
  var player = Player.at_work()
  player.press("1234" + each("\x7f", "\x08"))  // Terminals differ in which they send.
  player.wait(20)
  expect player.dishes() == [:rice_roll]
}

// Where a key leads, or none if it quits.
table phase_after(phase: Phase, key: Key) -> Phase? {
  :playing                        | :char('p') or :char('q') or :escape => :paused
  _                               | :char('q')                          => none
  :choosing_day                   | :enter                              => :welcome
  :welcome or :paused or :results | :char('w')                          => :choosing_day
  :welcome or :paused             | :enter or :char(' ') or :char('p')  => :playing
  :results                        | :char('n') or :char('r')            => :playing
  _                               | _                                   => phase
}

test "on each screen, only its own keys do anything" {
  (start_phase, is_practice) = (each(Phase.all), each(false, true))
  if is_practice and start_phase is :choosing_day { return }  // Practice has no week page, or w.
  start = Player.in_phase(start_phase, is_practice).app
  marker_keys: List<Key> = [:up, :down, :char('k'), :char('j')]
  play_keys = "123456jkcx ABCD".char_list().map(c => Key.char(c)) + [Key.up, :down, :enter]
  keys = List.filled_by(95, index => Key.char(Char(' ' + u8(index))))
    + [Key.up, :down, :left, :right, :enter, :escape, :tab, :backspace, :delete]
  for key in keys {
    var player = Player { app: start }
    player.session.send_event(:key(key, :plain))
    _ = player.screen()
    phase = if player.session.has_quit() { none } else { some(player.app.phase) }
    is_ignored = is_practice and key == :char('w')
    expect phase == if is_ignored { some(start.phase) } else { phase_after(start.phase, key) }
    if phase == start.phase {
      expect (player.app != start) == match start.phase {
        :playing => play_keys.has(key)
        :choosing_day => marker_keys.has(key)
        else => false
      }
    }
  }
}

test "any keys can be pressed on a screen of any size" (columns: u8, rows: u8, choices: List<u8>) {
  var player = if each(false, true) { Player.with_bests([900; 5]) } else { Player.at_work() }
  _ = player.screen()
  for choice in choices.first_items(30) {
    events = player.session.active_events()
    player.session.send_event(events[choice % events.size])
    player.wait(1)
  }

  player.session.resize((Int(columns), Int(rows)))
  _ = player.screen()
  expect player.session.active_events().has(:key(:char('q'), :plain)) or player.session.has_quit()
}

// **The clock, and the size of the terminal.**

test "the shift waits on the welcome screen" {
  var player = Player {}
  player.press("1")
  player.wait(20)
  expect player.screen().contains("open the doors")
  expect player.app.shift.now == 0 and player.dishes() == []
}

test "nothing moves during a pause" {
  var player = Player.at_work()
  player.wait(10)
  player.press(each("p", "q"))
  player.press("1")
  player.wait(20)
  expect player.screen().contains("PAUSED") and not player.session.has_quit()
  expect player.app.shift.now == 10 and player.dishes() == []
  player.press("\r")
  player.wait(5)
  expect player.app.shift.now == 15
}

test "the shift waits while the terminal is too small" {
  var player = Player.at_work()
  player.session.resize(each((79, 24), (80, 23)))
  _ = player.screen()  // The real event loop also draws at once after a resize.
  player.wait(20)
  expect player.screen().contains("at least 80 by 24") and player.app.shift.now == 0
  player.session.resize((80, 24))
  _ = player.screen()
  player.wait(5)
  expect player.app.shift.now == 5
}

test "q quits when the terminal is too small" {
  var player = Player.at_work()
  player.session.resize((79, 24))
  player.press("q")
  expect player.session.has_quit()
}

test "on a large terminal, the shift is drawn at 80 by 32, in the middle" {
  var player = Player.at_work(), twin = Player.at_work()
  player.session.resize((120, 40))
  twin.session.resize((80, 32))
  stage = twin.screen().lines().map(row => Text() + (" ".repeat(20) + row).trim_end())
  margin = List.filled(4, Text())
  expect player.screen().split('\n').map(row => Text() + row.trim_end()) == margin + stage + margin
  expect stage[0].contains("THE STEAMER TOWER") and stage[31].contains("p pause")
  expect stage.map(row => row.char_count()).max() == 100
}
