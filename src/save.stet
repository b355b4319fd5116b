// The file that keeps the week's bests, which several games may use at once.
import io
import json
import ./week { Week, keeps_progress }

// The screen stands still during a save, so it mustn't wait for a game that has been suspended.
const max_wait = 2s

// A missing file is a new week.
pub fn load(file: Path) -> Week {
  claim never uses files except [files.read]

  contents = io.read(file) catch io.Error { reason: :missing | :not_folder, .. } {
    return Week.new()
  }

  json.decode_saved<Week>(contents)
}

type CalledOff {}

// False if the save's folder is missing, or isn't a folder. Other trouble is left for `store`.
pub fn has_folder(file: Path) -> Bool {
  // The game's limits cover the save but not its folder, and to a read, a missing folder looks like
  // a missing file. So this begins a save, and calls it off before anything is written.
  {
    _ = io.real_path(file) catch io.Error { reason: :missing, .. } {
      io.update(file, wait: 0s, _ => fail CalledOff {})
    }

    true
  } catch e {
    match e {
      CalledOff(_) => true
      io.Error(error) => error.reason is not :missing | :not_folder
    }
  }
}

// Adds these bests to those in the file, and returns the week that it then holds. A file that can't
// be read as a save is left as it is.
pub fn store(file: Path, progress: Week) -> Week {
  claim never uses files except [io.update]

  var merged = progress
  io.update(file, wait: max_wait, contents => rewrite(contents, edit merged))
  merged
}

// Merges a file's contents into `progress`, and returns the contents that replace them.
fn rewrite(contents: [u8]?, edit progress: Week) -> List<u8> {
  // **What's written reads back, and loses nothing** of this game's or of the file's.
  claim if succeeds {
    json.spells(result, progress) and keeps_progress(old progress, progress)
  }

  claim every was: Week {
    if contents is some(saved) and json.spells(saved, was) {
      succeeds and keeps_progress(was, progress)
    }
  }

  if contents is some(saved) { progress.merge(json.decode_saved<Week>(saved)) }
  json.encode(progress).into_bytes()
}
