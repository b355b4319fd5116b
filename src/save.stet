// The file that keeps the week's bests, which several games may use at once.
import io
import json
import ./week { Week }

// The screen stands still during a save, so it mustn't wait for a game that has been suspended.
const max_wait = 2s

// A missing file is a new week.
pub fn load(file: Path) -> Week {
  contents = io.read(file) catch io.Error { reason: :missing | :not_folder, .. } {
    return Week.new()
  }

  json.decode_saved<Week>(contents)
}

// Adds these bests to those in the file, and returns the week that it then holds. A file that can't
// be read as a save is left as it is.
pub fn store(file: Path, progress: Week) -> Week {
  var merged = progress
  io.update(file, wait: max_wait, contents => {
    if contents is some(saved) { merged.merge(json.decode_saved<Week>(saved)) }
    json.encode(merged).into_bytes()
  })

  merged
}
