import io
import system { FakeDisk }
import ./day { Day }

with Fs, Disk, FileInfo, FileControl = FakeDisk.new()

fn week_with(day: Day, takings: Int) -> Week {
  var progress = Week.new()
  _ = progress.record(day, takings)
  progress
}

test "a missing file is a new week, and isn't created by looking" {
  Fs.files["plain"] = []
  expect load("week") == Week.new() and load("nowhere/week") == Week.new()
  expect load("plain/week") == Week.new() and Fs.files.size == 1
}

// Later versions have to go on reading this.
test "a save is a list of bests, from Monday on" {
  _ = store("week", week_with(:tuesday, 200))
  expect io.read_text("week") == `{"bests":[0,200,0,0,0,0]}`
  expect load("week") == week_with(:tuesday, 200)
}

test "saving keeps the better of each day's two bests" (first: Week, second: Week) {
  expect store("week", first) == first
  merged = store("week", second)
  expect load("week") == merged
  for day in Day.all {
    expect merged.best(day) == max(first.best(day), second.best(day))
  }
}

test "a file that isn't a save is neither loaded nor changed" {
  text = each(
    "hello",
    "",
    `{}`,
    `{"bests":[108,0,0`,
    `{"bests":[108]}`,
    `{"bests":[108,0,0,0,0,0,0]}`,
    `{"bests":[-1,0,0,0,0,0]}`,
    `{"bests":[108,0,0,0,0,0],"sunday":5}`,
  )
  Fs.files["week"] = copy text.bytes
  expect load("week") fails json.Error { .. }
  expect store("week", week_with(:monday, 300)) fails json.Error { .. }
  expect Fs.files["week"] == text.bytes
}
