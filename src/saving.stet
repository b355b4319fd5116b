// When the week is loaded and saved, and what the player is told if that goes wrong. save.stet has
// the file itself.
import io
import json
import ./app { App }
import ./save
import ./week { Week }

// Why the week can't start.
pub type UnusableSave = no_folder(Path) | unreadable(io.Error) | not_a_save(Path)

// Tells the player, and returns the code to exit with.
pub fn UnusableSave.report(self) -> u8 {
  // Each of these is a whole line, since a log would quote a file's name that began one.
  match self {
    :no_folder(file) =>
      io.report(1, "steamer-tower: can't save {file}: its folder is missing or isn't one")
    :unreadable(error) => io.report(1, "steamer-tower: can't read the save: {error}")
    :not_a_save(file) => io.report(1, "steamer-tower: {file} isn't a save that this game can read")
  }
}

pub fn load_at_start(file: Path) -> Week {
  if not save.has_folder(file) { fail UnusableSave.no_folder(file) }
  save.load(file) catch e {
    match e {
      io.Error(error) => fail UnusableSave.unreadable(error)
      json.Error(_) => fail UnusableSave.not_a_save(file)
    }
  }
}

// Saves the whole week, which makes up for any save that failed.
pub fn after_shift(edit app: App) {
  file = app.save_file() else return
  app.note_save(save.store(file, app.week) catch _ { none })
}

// Tries once more if the latest save failed, and returns the code to exit with.
pub fn before_exit(app: App, exit_code: u8) -> u8 {
  if app.is_unsaved and app.save_file() is some(file) {
    save_or_report(file, app.week, exit_code)
  } else {
    exit_code
  }
}

fn save_or_report(file: Path, progress: Week, exit_code: u8) -> u8 {
  // **The week is saved, or else the player is told** and the game doesn't exit with 0.
  claim (save.store(_, progress) returned _ and result == exit_code)
    or (io.report called and result != 0)

  _ = save.store(file, progress) catch e {
    reason: LogLine = match e {
      io.Error(error) => "{error.reason}"
      json.Error(_) => "it's no longer a save that this game can read"
    }

    return io.report(max(exit_code, 1), "steamer-tower: progress wasn't saved in {file}: {reason}")
  }

  exit_code
}
