// These tests run the real main on a fake terminal. Time is simulated, so waiting takes no time.
import sockets { FakeSignals }
import system { FakeDisk, FakeEnv, FakeLog, FakeStdin, FakeStdout }
import tasks
import unix { FakeTerminal }
import extra/tui
import ./save

const home_save = "/home/cook/.steamer-tower.json"

fn disk_with_home() -> FakeDisk {
  var disk = FakeDisk.new()
  disk.folders["/home/cook"] = true
  disk
}

with Env = FakeEnv { vars: Map.of_pairs([("HOME", "/home/cook")]) },
  Fs, Disk, FileInfo, FileControl = disk_with_home(),
  Log = FakeLog.new(),
  Signals = FakeSignals.new(),
  Stdin = FakeStdin { input: [], stays_open: true },
  Stdout, Console = FakeStdout.new(),
  Terminal = FakeTerminal.new()

test "q quits, and the terminal is put back" {
  // If the q were lost, the program would rightly keep running.
  run_as_written()
  Stdin.after(1s, "\r\r1")
  Stdin.after(2s, "qq")
  expect main() == 0 and Terminal.mode is :normal
  expect Stdout.out.contains("Rice roll")
}

// A terminal sends Alt and a key as Esc and that key.
test "Esc pauses even if another key follows at once" {
  run_as_written()
  Stdin.after(1s, "\r\r")
  Stdin.after(2s, "\x1b" + each("1", "j", "c", "\x7f", "\x1b[A"))
  Stdin.after(3s, "\x03")
  expect main() == 130 and Stdout.out.contains("PAUSED")
}

test "Ctrl-C isn't a success" {
  run_as_written()
  Stdin.after(1s, "\x03")
  expect main() == 130
}

test "the terminal is put back after SIGTERM" {
  run_as_written()  // If the signal were lost, the program would rightly keep running.
  Signals.after(1s, :term)
  _ = main()
  expect Terminal.mode is :normal and Signals.exit_signal == :term
}

test "it says so if there's no terminal" {
  Terminal.attached = false
  expect main() == 1 and Log.lines.any(line => line.contains("can't use the terminal"))
}

test "--seed picks the rush, and a shift that's left alone ends with its results" {
  run_as_written()
  Env.arguments = ["--seed", "4242"]
  Stdin.after(1s, "\r")
  Stdin.after(5m, "q")
  expect main() == 0 and Stdout.out.contains("4242")
}

test "a seed that's out of range is refused" {
  Env.arguments = ["--seed", each("-1", "4294967296", "tea")]
  expect main() == 2
}

test "--day picks the day, and --seed alone plays Wednesday" {
  run_as_written()
  (arguments, title) = each(("--day thursday", "Thursday"), ("--seed 1", "Wednesday"))
  Env.arguments = arguments.words().map(word => Text() + word)
  Stdin.after(1s, "\r")
  Stdin.after(2s, "qq")
  expect main() == 0 and Stdout.out.contains(title)
}

test "an unknown day is refused" {
  Env.arguments = ["--day", each("sunday", "", "3")]
  expect main() == 2
}

test "a shift is saved as it ends, in the home or in the file that --save names" {
  run_as_written()
  has_option = each(false, true)
  if has_option { Env.arguments = ["--save", "/home/cook/other"] }
  Stdin.after(1s, "\r\r")
  Stdin.after(4m, "\x03")
  expect main() == 130
  expect Fs.files.keys() == [if has_option { "/home/cook/other" } else { home_save }]
}

test "a save that can't be read is named and left as it is, and the screen isn't taken over" {
  run_as_written()
  Fs.files[home_save] = copy "hello".bytes
  if each(false, true) { Fs.denied = [home_save] }
  expect main() == 1 and Log.lines.any(line => line.contains(home_save))
  expect Fs.files[home_save] == "hello".bytes and Stdout.out.is_empty()
}

test "each reason that the week can't start has its own message" {
  run_as_written()
  io.make_folders("d")
  io.save("damaged", "hello")
  (file, message) = each(
    ("gone/week", "can't save gone/week: its folder is missing or isn't one"),
    ("d", `can't read the save: "d": it's a folder`),
    ("damaged", "damaged isn't a save that this game can read"),
  )
  Env.arguments = ["--save", file]
  expect main() == 1 and Log.lines == ["steamer-tower: {message}"]
}

test "practice takes no notice of a damaged save" {
  run_as_written()
  Fs.files[home_save] = copy "hello".bytes
  Env.arguments = if each(true, false) { ["--seed", "1"] } else { ["--day", "monday"] }
  Stdin.after(1s, "\r")
  Stdin.after(5m, "q")
  expect main() == 0 and Stdout.out.contains("THE SHIFT IS OVER")
  expect Fs.files[home_save] == "hello".bytes and not Stdout.out.contains("Not saved")
}

test "--save is refused in practice" {
  (option, value) = each(("--seed", "1"), ("--day", "monday"))
  Env.arguments = ["--save", "week", option, value]
  expect main() == 2 and Fs.files.is_empty()
}

test "with no home, the week needs --save" {
  run_as_written()
  Env.vars.clear()
  expect main() == 2 and Log.lines.any(line => line.contains("--save FILE"))
}

test "if the save's folder is missing or is a file, it names the save and draws nothing" {
  run_as_written()
  (has_option, is_file) = (each(true, false), each(false, true))
  if has_option { Env.arguments = ["--save", "d/week.json"] } else { Env.vars["HOME"] = "d" }
  if is_file { Fs.files["d"] = [] }
  Stdin.after(1s, "q")
  expect main() == 1 and Stdout.out.is_empty()
  name = if has_option { "d/week.json" } else { "d/.steamer-tower.json" }
  expect Log.lines.any(line => line.contains(name) and line.contains("its folder"))
  expect not Fs.is_folder("d") and Fs.files.size == if is_file { 1 } else { 0 }
}

test "starting and quitting leave an empty folder empty" {
  run_as_written()
  io.make_folders("d")
  Env.arguments = ["--save", "d/week.json"]
  Stdin.after(1s, "q")
  expect main() == 0 and Stdout.out.contains("A WEEK AT THE TEAHOUSE")
  expect io.list_names("d") == [] and Log.lines == []
}

fn screen() -> Text {
  var pane = tui.Pane.new(80, 24, 0)
  _ = pane.push(Stdout.out)
  pane.frame(0).text()
}

// From the week page, cooks one of each of Monday's dishes, and serves them soggy with these keys.
// The shift is over within three minutes.
fn schedule_monday(start: Duration, keys: Str) {
  Stdin.after(start, "\r\r123")
  Stdin.after(start + 1m, keys)
}

fn monday_best(week_page: Str) -> Int {
  row = week_page.lines().first_where(line => line.contains("Monday"))
    else panic("it has every day")
  row.words().filter_map(word => word.strip_prefix("$")?.to_int())[0]
}

test "if the folder goes during a shift, quitting saves the best or says that it couldn't" {
  run_as_written()
  is_made_again = each(true, false)
  io.make_folders("d")
  Env.arguments = ["--save", "d/week.json"]
  schedule_monday(1s, "AA")
  Stdin.after(181s, "w")
  Stdin.after(183s, "q")
  (exit_code, best) = tasks.all(main, () => {
    _ = tasks.sleep(10s)
    io.remove("d")
    _ = tasks.sleep(170s)
    expect screen().contains("THE SHIFT IS OVER") and screen().contains("Not saved")
    _ = tasks.sleep(2s)
    if is_made_again { io.make_folders("d") }
    monday_best(screen())
  })

  expect best > 0
  if is_made_again {
    expect exit_code == 0 and save.load("d/week.json").best(:monday) == best
  } else {
    expect exit_code == 1
    expect Log.lines.any(it => it.contains("d/week.json") and it.contains("progress wasn't saved"))
  }
}

const monday_best_of_50 = `{"bests":[50,0,0,0,0,0]}`

// Has the game start from d/week.json, and open Monday's doors after a second.
fn schedule_idle_monday() {
  io.make_folders("d")
  io.save("d/week.json", monday_best_of_50)
  Env.arguments = ["--save", "d/week.json"]
  Stdin.after(1s, "\r\r")
}

test "if the save is damaged during a shift, quitting says so and leaves it as it is" {
  run_as_written()
  schedule_idle_monday()
  Stdin.after(181s, "q")
  (exit_code, results) = tasks.all(main, () => {
    _ = tasks.sleep(10s)
    io.save("d/week.json", "hello")
    _ = tasks.sleep(170s)
    screen()
  })

  expect results.lines().any(row => row.contains("$50") and row.contains("Not saved"))
  expect exit_code == 1 and io.read_text("d/week.json") == "hello"
  expect Log.lines == [
    "steamer-tower: progress wasn't saved in d/week.json: "
      + "it's no longer a save that this game can read",
  ]
}

test "SIGTERM makes the last try at saving, even after a shift that set no new best" {
  run_as_written()
  is_made_again = each(true, false)
  schedule_idle_monday()
  Signals.after(181s, :term)
  (exit_code, _) = tasks.all(main, () => {
    _ = tasks.sleep(10s)
    io.remove_tree("d")
    _ = tasks.sleep(170s)
    expect screen().contains("Not saved")
    if is_made_again { io.make_folders("d") }
  })

  expect exit_code == 130 and Signals.exit_signal == :term
  if is_made_again {
    expect Log.lines == [] and io.read_text("d/week.json") == monday_best_of_50
  } else {
    expect Log.lines.any(it => it.contains("d/week.json") and it.contains("progress wasn't saved"))
  }
}

type Trouble = no_folder | full_disk | denied | damaged_file

// Mends the disk, and then breaks it in this way. `kept` is the save while it's out of reach.
fn set_trouble(trouble: Trouble?, edit kept: List<u8>?) {
  (Fs.free_bytes, Fs.denied) = (1_000_000, [])
  if Fs.files.get("d/week.json") is some(contents) and contents != "hello".bytes { kept = contents }
  io.remove_tree("d")
  if trouble == :no_folder { return }
  io.make_folders("d")
  if kept is some(contents) { io.save("d/week.json", contents) }
  if trouble == :full_disk { Fs.free_bytes = 0 }
  if trouble == :denied { Fs.denied = ["d/week.json"] }
  if trouble == :damaged_file { io.save("d/week.json", "hello") }
}

// The ways to leave from the week page, where `keys` is empty for one that isn't by a key.
table Exit        | keys: Str  | code: Int {
  from_week       | "q"        | 0
  from_rules      | "\rq"      | 0
  from_shift      | "\r\rqq"   | 0
  ctrl_c          | "\x03"     | 130
  ctrl_c_in_shift | "\r\r\x03" | 130
  hangup          | ""         | 130
}

// The disk may be in trouble as each of two shifts ends, and as the game does. The second shift
// sets a new best.
test "however saving fails and the game is left, the best is saved or the player is told" {
  set_time_limit(120s)
  run_as_written()
  (exit, failing) = (each(Exit.all), [each(false, true), each(false, true), each(false, true)])

  // Whole shifts are slow, so the other exits are tried only when just the second one isn't saved.
  if exit is not :from_week and failing[..2] != [false, true] { return }
  [first, second, last] = List.filled_by(3, index => {
    if failing[index] { some(Trouble.all[(Int(exit) + index) % 4]) } else { none }
  }) else panic("there are three")

  io.make_folders("d")
  Env.arguments = ["--save", "d/week.json"]
  schedule_monday(1s, "A")
  Stdin.after(181s, "w")
  schedule_monday(182s, "AA")
  Stdin.after(362s, "w")
  if exit is :hangup { Signals.after(364s, :hup) } else { Stdin.after(364s, exit.keys) }

  var kept: List<u8>? = none, best = 0
  (_, exit_code) = tasks.all(() => {
    _ = tasks.sleep(500ms)
    for trouble in [first, second] {
      set_trouble(trouble, edit kept)
      _ = tasks.sleep(181s)
      shown = screen()
      expect monday_best(shown) > best and shown.contains("Not saved") == (trouble is not none)
      best = monday_best(shown)
    }

    set_trouble(last, edit kept)
  }, main)

  set_trouble(none, edit kept)
  is_lost = save.load("d/week.json").best(:monday) < best
  expect is_lost == (second is not none and last is not none)
  expect is_lost
    == Log.lines.any(it => it.contains("d/week.json") and it.contains("progress wasn't saved"))
  expect exit_code == if is_lost and exit.code == 0 { 1 } else { exit.code }
}
