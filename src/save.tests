import io
import sim
import system { FakeDisk }
import tasks
import server/scenarios { check_all_or_nothing, check_concurrent, read_file, run_command }
import ./day { Day }

fn week_with(day: Day, takings: Int) -> Week {
  var progress = Week.new()
  _ = progress.record(day, takings)
  progress
}

test "a missing file is a new week, and isn't created by looking"
    with Fs, Disk, FileInfo, FileControl = FakeDisk.new() {
  Fs.files["plain"] = []
  expect load("week") == Week.new() and load("nowhere/week") == Week.new()
  expect load("plain/week") == Week.new() and Fs.files.size == 1
}

test "looking for the save's folder changes nothing, and other trouble doesn't count"
    with Fs, Disk, FileInfo, FileControl = FakeDisk.new() {
  io.make_folders("d")
  io.save("plain", "")
  expect not has_folder("nowhere/week") and not has_folder("d/nowhere/week")
  expect not has_folder("plain/week") and not has_folder("plain/d/week")
  expect has_folder("week") and has_folder("plain") and has_folder("d/week")
  if each(true, false) { Fs.free_bytes = 0 } else { Fs.denied = ["d/week"] }
  expect has_folder("d/week")
  expect io.list_names(".") == ["d", "plain"] and io.list_names("d") == []
}

// Later versions have to go on reading this.
test "a save is a list of bests, from Monday on"
    with Fs, Disk, FileInfo, FileControl = FakeDisk.new() {
  _ = store("week", week_with(:tuesday, 200))
  expect io.read_text("week") == `{"bests":[0,200,0,0,0,0]}`
  expect load("week") == week_with(:tuesday, 200)
}

test "saving keeps the better of each day's two bests" (first: Week, second: Week)
    with Fs, Disk, FileInfo, FileControl = FakeDisk.new() {
  expect store("week", first) == first
  merged = store("week", second)
  expect load("week") == merged
  for day in Day.all {
    expect merged.best(day) == max(first.best(day), second.best(day))
  }
}

test "a file that isn't a save is neither loaded nor changed"
    with Fs, Disk, FileInfo, FileControl = FakeDisk.new() {
  text = each(
    "hello",
    "",
    `{}`,
    `{"bests":[108,0,0`,
    `{"bests":[108]}`,
    `{"bests":[108,0,0,0,0,0,0]}`,
    `{"bests":[-1,0,0,0,0,0]}`,
    `{"bests":[108,0,0,0,0,0],"sunday":5}`,
  )
  Fs.files["week"] = copy text.bytes
  expect load("week") fails json.Error { .. }
  expect store("week", week_with(:monday, 300)) fails json.Error { .. }
  expect Fs.files["week"] == text.bytes
}

// A game at the end of its shift, whose arguments are the day and the takings. With none, it prints
// the bests that a new game would start with.
fn game() -> u8 {
  {
    if Env.args() is [name, dollars] {
      day = Day.from_name(name) else panic("it's a day")
      _ = store("week", week_with(day, dollars.to_int() else panic("it's a number")))
    } else {
      if not has_folder("week") { return io.report(1, "no folder") }
      progress = load("week")
      Console.print("{Day.all.map(day => progress.best(day))}")
    }

    0
  } catch e {
    io.report(1, "{e}")
  }
}

fn with_games(has_save: Bool, scene: fn()) {
  scenarios.run(game, autostart: false, () => {
    if has_save { expect run_command("monday 108").exit_code == 0 }
    scene()
  })
}

test "two games that save or start at once act as if they took turns" with scenarios {
  other = each("tuesday 200", "monday 120", "")

  // One gives up, as it should, if the other stays paused for longer than `max_wait`.
  with_games(each(false, true), () => check_concurrent("monday 150", other, reads: [""], busy: [
    "it's busy",
  ]))
}

test "a kill, a power cut or a failing disk leaves the old save or the new one" with scenarios {
  with_games(each(false, true), () => check_all_or_nothing("tuesday 200", reads: [""]))
}

test "whatever fails while three games save, no best that was saved is lost" with scenarios {
  shifts = [(Day.monday, 150), (Day.tuesday, 200), (Day.tuesday, 90)]
  with_games(true, () => {
    codes = simulate(
      () => tasks.map(shifts, ((day, takings)) => run_command("{day.name} {takings}").exit_code)
    )
    progress = json.decode_saved<Week>(read_file("week") else panic("the save is gone"))
    expect progress.best(:monday) >= 108 and progress.is_open(:tuesday)
    for index, (day, takings) in shifts {
      if codes[index] == 0 { expect progress.best(day) >= takings }
    }
  })
}

test "a game that's suspended while saving holds up another for only a moment" with scenarios {
  with_games(true, () => {
    _ = sim.pause_at_file_operation(
      each(1..=20),
      1m,
      () => run_command("monday 150"),
      _ => {
        start = Clock.monotonic()
        _ = run_command("tuesday 200")
        expect Clock.monotonic() - start < 3s
      },
    )

    expect run_command("").stdout.starts_with("[150, ")
  })
}
