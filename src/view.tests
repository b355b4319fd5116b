import system { FakeDisk }
import ./app { Phase }
import ./day { Day }
import ./layout
import ./player { Player, down, up }

with Fs, Disk, FileInfo, FileControl = FakeDisk.new()

test "the digits add dishes, and the arrows choose the height" {
  var player = Player.at_work()
  player.press("16{down}3 ")
  player.wait(20)
  expect player.dishes() == [:rice_roll, :siu_mai, :lotus_rice]
  expect player.row_with("▶").contains("Siu mai")
  expect not player.app.shift.kitchen.tower.is_lifted
}

// The marker is between two baskets, a third is on the counter and the cook is free. So each
// command does something, and no two do the same.
fn Player.with_every_choice() -> Player {
  var player = Player.at_work()
  player.set_up_every_choice()
  player
}

fn Player.set_up_every_choice(edit self) {
  @press("123\r{down}")
  @wait(12)
}

// These are README.md's keys. They're written out so as not to share a slip with `command_keys`.
test "each key gives its own command, and no other" {
  (key, command) = each(
    (up, Command.up),
    ("k", Command.up),
    (down, Command.down),
    ("j", Command.down),
    ("1", Command.add(:rice_roll)),
    ("2", Command.add(:har_gow)),
    ("3", Command.add(:siu_mai)),
    ("4", Command.add(:pork_bun)),
    ("5", Command.add(:spareribs)),
    ("6", Command.add(:lotus_rice)),
    ("\r", Command.take_out),
    (" ", Command.lift_or_set_back),
    ("c", Command.put_back),
    ("x", Command.bin),
    ("A", Command.serve(:a)),
    ("B", Command.serve(:b)),
    ("C", Command.serve(:c)),
    ("D", Command.serve(:d)),
  )
  var player = Player.with_every_choice()
  var expected = copy player.app.shift
  expected.command(command)
  expect player.app.shift != expected
  player.press(key)
  expect player.app.shift == expected and player.app.phase is :playing
}

test "a key does the same in either form that terminals send" {
  (usual, other) = each((up, "\x1bOA"), (down, "\x1bOB"), ("\r", "\x1bOM"), ("\x7f", "\x08"))
  var player = Player.with_every_choice()
  player.press("12")
  start = copy player.app
  var twin = Player { app: start }
  player.press(usual)
  twin.press(other)
  expect player.app != start and twin.app == player.app
}

// On Wednesday, with an open day on each side of it unless this is practice.
fn Player.in_phase(phase: Phase, is_practice: Bool) -> Player {
  var player = Player {}
  if not is_practice {
    player = Player.with_bests([270, 450, 600])
    player.press(up)
    if phase is :choosing_day { return player }
    player.press("\r")
  }

  if phase is :welcome { return player }
  player.press("\r")
  player.set_up_every_choice()
  if phase is :paused { player.app.pause() }
  if phase is :results { player.skip_to_results() }
  expect player.app.phase == phase
  player
}

// Where a key leads, or none if it quits.
table phase_after(phase: Phase, key: Key) -> Phase? {
  :playing                        | :char('p') or :char('q') or :escape => :paused
  _                               | :char('q')                          => none
  :choosing_day                   | :enter                              => :welcome
  :welcome or :paused or :results | :char('w')                          => :choosing_day
  :welcome or :paused             | :enter or :char(' ') or :char('p')  => :playing
  :results                        | :char('n') or :char('r')            => :playing
  _                               | _                                   => phase
}

test "on each screen, only its own keys do anything" {
  (start_phase, is_practice) = (each(Phase.all), each(false, true))
  if is_practice and start_phase is :choosing_day { return }  // Practice has no week page, or w.
  start = Player.in_phase(start_phase, is_practice).app
  marker_keys: List<Key> = [:up, :down, :char('k'), :char('j')]
  play_keys = "123456jkcx ABCD".char_list().map(c => Key.char(c)) + [Key.up, :down, :enter]
  keys = List.filled_by(95, index => Key.char(Char(' ' + u8(index))))
    + [Key.up, :down, :left, :right, :enter, :escape, :tab, :backspace, :delete]
  for key in keys {
    var player = Player { app: start }
    player.session.send_event(:key(key, :plain))
    _ = player.screen()
    phase = if player.session.has_quit() { none } else { some(player.app.phase) }
    is_ignored = is_practice and key == :char('w')
    expect phase == if is_ignored { some(start.phase) } else { phase_after(start.phase, key) }
    if phase == start.phase {
      expect (player.app != start) == match start.phase {
        :playing => play_keys.has(key)
        :choosing_day => marker_keys.has(key)
        else => false
      }
    }
  }
}

test "the screen shows what a basket soaks up and what escapes" {
  var player = Player.at_work()
  expect player.screen().contains("100 escaping")
  player.press("6")
  expect player.row_with("▶").contains("66 ▶") and player.screen().contains("34 escaping")
}

test "a lifted basket is shown cooling" {
  var player = Player.at_work()
  player.press("2j ")
  player.wait(10)
  expect player.row_with("cooling").contains("Har gow") and player.screen().contains("100 escaping")
}

// A screen's text has no colors, so it's what a player with NO_COLOR sees.
test "the text shows that a basket is cold, beside its countdown and on the counter" {
  var player = Player.at_work()
  player.press("4")
  expect player.row_with("▶").contains("cold") and player.row_with("▶").contains(" 16s ")
  player.skip_to(3s)
  expect not player.row_with("▶").contains("cold")
  player.press_at(5s, "\r")
  player.skip_to(7s)
  expect player.row_with("Counter").contains("Pork bun")
  expect not player.row_with("Counter").contains("cold")
  player.skip_to(11s)
  expect player.row_with("Counter").contains("cold")
}

test "a basket counts down, is ready, and then turns soggy" {
  var player = Player.at_work()
  player.press("1")
  expect player.row_with("▶").contains(" 8s")
  player.wait(75)
  expect player.row_with("▶").contains("READY")
  player.wait(35)
  expect player.row_with("▶").contains("soggy")
}

test "a tower that's taller than the screen scrolls with the marker" {
  var player = Player.at_work()
  for _ in 0..30 {
    player.press("2")
    player.wait(3)
  }

  expect player.screen().contains("more below")
  for _ in 0..=30 {
    expect player.row_with("▶").contains("Har gow") or player.row_with("▶").contains("100 steam")
    player.press(down)
  }

  expect not player.screen().contains("more below")
}

test "Backspace cancels the keys that were typed ahead" {
  var player = Player.at_work()
  player.press("1234" + each("\x7f", "\x08"))  // Terminals differ in which they send.
  player.wait(20)
  expect player.dishes() == [:rice_roll]
}

test "the menu shows what's needed, and how long it would take at the marker" {
  var player = Player.at_work()
  [first, second] = player.app.shift.room.parties[0].ordered else panic("it orders two dishes")
  expect player.screen().count("need 1") == 2
  player.press("{paint.digit(first)}{paint.digit(second)}")
  player.wait(5)
  expect not player.screen().contains("need 1")

  expect not player.menu_note(:rice_roll).starts_with("  8s")
  player.press("jj")
  expect player.menu_note(:rice_roll).starts_with("  8s")
}

test "of two finished baskets of one dish, the marked one shows the table that Enter serves" {
  var player = Player.at_work()
  player.press("4")
  player.wait(100)
  player.press("j4k")
  player.wait(200)
  expect player.app.shift.kitchen.tower.baskets.count(basket => basket.is_finished()) == 2
  expect player.screen().contains("Enter serves this Pork bun to table A.")
  expect player.row_with("▶").contains("soggy  A") and player.screen().contains("READY  -")
  player.press("j")
  expect player.row_with("▶").contains("READY  A") and player.screen().contains("soggy  -")
}

test "a basket that will be too late is marked, and so is its dish in the table's order" {
  (time, mark) = each((66s, "!"), (50s, ""))
  var player = Player.at_work()
  player.press_at(time, "5")
  expect player.row_with("▶").contains("19s{mark.pad_end(1)} A ")
  expect player.table(:a).order.lines()[0].trim_end().ends_with("5 Spareribs 19s{mark}")
}

test "the late mark goes as soon as the basket would be in time" {
  var player = Player.at_work()
  player.press_at(50s, "65")
  player.wait(6)  // Until both are in, and the cook is free.
  expect player.row_with("▶").contains("s! A ") and player.screen().count("!") == 2
  player.press("j\r")
  player.wait(4)
  expect player.row_with("▐ Spareribs").contains("s  A ")
  expect not player.table(:a).order.contains("!")
}

test "the header counts down to closing, and counts the parties in line" {
  var player = Player.at_work()
  player.skip_to(55500ms)
  header = player.header()
  expect header.contains("Doors close in 2:05")
  expect header.contains("{player.app.shift.queue_size()} parties in line")
}

test "the shift waits on the welcome screen" {
  var player = Player {}
  player.press("1")
  player.wait(20)
  expect player.screen().contains("open the doors")
  expect player.app.shift.now == 0 and player.dishes() == []
}

test "nothing moves during a pause" {
  var player = Player.at_work()
  player.wait(10)
  player.press(each("p", "q"))
  player.press("1")
  player.wait(20)
  expect player.screen().contains("PAUSED") and not player.session.has_quit()
  expect player.app.shift.now == 10 and player.dishes() == []
  player.press("\r")
  player.wait(5)
  expect player.app.shift.now == 15
}

test "the shift waits while the terminal is too small" {
  var player = Player.at_work()
  player.session.resize(each((79, 24), (80, 23)))
  _ = player.screen()  // The real event loop also draws at once after a resize.
  player.wait(20)
  expect player.screen().contains("at least 80 by 24") and player.app.shift.now == 0
  player.session.resize((80, 24))
  _ = player.screen()
  player.wait(5)
  expect player.app.shift.now == 5
}

test "q quits when the terminal is too small" {
  var player = Player.at_work()
  player.session.resize((79, 24))
  player.press("q")
  expect player.session.has_quit()
}

test "any keys can be pressed on a screen of any size" (columns: u8, rows: u8, choices: List<u8>) {
  var player = if each(false, true) { Player.with_bests([900; 5]) } else { Player.at_work() }
  _ = player.screen()
  for choice in choices.first_items(30) {
    events = player.session.active_events()
    player.session.send_event(events[choice % events.size])
    player.wait(1)
  }

  player.session.resize((Int(columns), Int(rows)))
  _ = player.screen()
  expect player.session.active_events().has(:key(:char('q'), :plain)) or player.session.has_quit()
}

test "a tower of hundreds of baskets can still be drawn and lifted" {
  var player = Player.at_work()
  player.skip_piling_up(:rice_roll)
  player.press("\x7fj ")
  player.wait(10)
  expect player.dishes().size == 667 and player.screen().contains("more below")
  expect player.row_with("cooling").contains("Rice roll")
}

test "the header names the day, and n and r play that day again" {
  day = each(Day.all)
  var player = Player.at_work(day)
  expect player.header().contains(" {day.title()} ")
  player.skip_to_results()
  player.press(each("n", "r"))
  expect player.header().contains(" {day.title()} ")
}

test "Thursday's wok gives 150 units a tick" {
  var player = Player.at_work(:thursday)
  times = player.row(layout.menu_notes_row).words().filter(word => word.ends_with("s"))
  expect times.join(" ") == "5s 7s 9s 11s 13s 15s"
  player.press("4")
  player.skip_to(5s)
  expect player.row_with("▶").contains("29 ▶") and player.screen().contains("121 escaping")

  player = Player.at_work(:thursday)
  player.skip_to_results()
  expect player.figure("Steam from the wok") == "385,500" and player.figure("escaped") == "385,500"
}

test "a day shows only its own tables and dishes, and when its doors close" {
  (day, tables, dishes, time) =
    each((Day.monday, 2, 3, "1:30"), (Day.tuesday, 3, 5, "2:00"), (Day.wednesday, 4, 6, "3:00"))
  var player = Player { app: App.practice(day, Seed(each(1..=5))) }
  expect player.screen().contains("1 - {dishes}")
  player.press("\r")
  screen = player.screen()
  expect screen.contains("Doors close in {time}") and screen.contains("1-{dishes} slip in")
  expect screen.contains(" A  75s") and screen.count("  free") == tables - 1
  for index, dish in Dish.all { expect screen.contains(dish.title) == (index < dishes) }
}

test "the key of a dish that's off the menu says so, and lifts nothing" {
  (day, key) = each((Day.monday, "4"), (Day.monday, "6"), (Day.tuesday, "6"))
  var player = Player.at_work(day)
  player.press("12j")
  player.wait(each(0, 10))  // The cook is busy, or free.
  before = player.app.shift.kitchen
  player.press(key)
  after = player.app.shift.kitchen
  expect player.screen().contains("Dish {key} is off the menu today.")
  expect after.tower == before.tower and after.queued == before.queued
}

test "on Friday the third party is in a hurry, and walks out after 45 seconds" {
  var player = Player.at_work(:friday)
  player.skip_to(14900ms)
  expect player.table(:c).heading.contains("free") and not player.screen().contains("hurry")
  player.skip_to(15s)
  expect player.table(:c).heading.contains(" 45s ")
  expect ["hurry", "Siu mai", "Lotus rice"].all(text => player.table(:c).order.contains(text))
  player.press_at(40s, "6")
  expect player.row_with("▶").contains("23s! C ")
  player.skip_to(59900ms)
  expect player.table(:c).heading.starts_with(" C   1s ")
  player.skip_to(60s)
  expect player.table(:c).heading.contains("Walked out!")
  player.skip_to(63s)
  next = player.table(:c)
  expect next.heading.starts_with(" C  75s ") and not (next.heading + next.order).contains("hurry")
}

test "on Saturday, both baskets of a doubled dish go to the table that has waited longest" {
  var contests = 0
  for seed in 1..=12 {
    var player = Player.at_work(:saturday, Seed(seed))
    dish = player.app.shift.room.parties[0].ordered[1]
    expect player.table(:a).order.count(dish.title) == 2
      and player.menu_note(dish).contains("need 2")
    player.press("{paint.digit(dish)}")
    expect player.menu_note(dish).contains("need 1")
    words = player.table(:a).order.words().map(word => Text() + word)
    expect words.count(word => word.ends_with("s") and word[0].is_digit()) == 1

    player.skip_until_marked_is_finished()
    player.press("\r")
    expect player.table(:a).order.count("✓") == 1
    player.press("{paint.digit(dish)}")
    player.skip_until_marked_is_finished()
    if player.app.shift.room.parties[1].awaits(dish) { contests += 1 }
    player.press("\r")
    expect player.table(:a).order.count("{dish.title} ✓") == 2
  }

  expect contests > 0
}
