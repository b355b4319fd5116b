// steamer-tower
//
// A game in which you serve a dim sum rush from one stack of steamer baskets.
import cli
import io
import json
import screen_io { ScreenIo }
import settings
import terminal
import extra/term_ui as ui
import ./app { App }
import ./day { Day }
import ./save
import ./shift { Seed }
import ./view
import ./week { Week }

// Serve a dim sum rush from one towering stack of baskets.
data Options {
  day: Day?,        // practice this day, even if it's locked
  seed: Seed?,      // practice the rush with this number
  save: cli.File?,  // keep the week in this file, and not in ~/.steamer-tower.json
} where save is none or (day is none and seed is none), "--save can't be used with --day or --seed"

Options is cli.Cli {
  day as "--day DAY", seed as "--seed N", save as "--save FILE"
}

// How long the program has to finish after a signal such as SIGTERM.
const time_to_stop = 5s

// The game has no use for Alt, and Esc has to pause it even if another key follows at once.
const ui_options = ui.Options { uses_alt: false }

// Takes over the terminal, runs the view until it ends, and then puts the terminal back.
fn run_on_screen(edit app: App) -> ui.Ending {
  (ending, received) = terminal.full_screen(time_to_stop, screen => with ScreenIo = screen.io() {
    ui.run(edit app, ui_options, (edit draft, edit provider) => with ui.View = edit provider {
      view.show(edit draft)
    })
  })

  // If a signal stopped the program, it exits by that signal once main has returned.
  if received is some(signal) { Signals.exit_with_signal(signal) }
  ending
}

// Practice has none.
fn choose_save_file(options: Options) -> Path? {
  claim if succeeds {
    (result is none) == (options.day is not none or options.seed is not none)
  }

  if options.day is not none or options.seed is not none { return none }
  if options.save is some(file) { return file.path() }
  in_home = settings.path("HOME/.steamer-tower.json")
    else fail settings.invalid("HOME", "it isn't set, so name a save with --save FILE")
  in_home
}

fn main() -> u8 {
  options = cli.read<Options>("steamer-tower") catch e { return cli.report(e) }
  save_file = choose_save_file(options) catch e { return io.report(2, "steamer-tower: {e}") }
  var app = if save_file is some(file) {
    if not save.has_folder(file) {
      return io.report(1, "steamer-tower: can't save {file}: its folder is missing or isn't one")
    }

    progress = save.load(file) catch e {
      return match e {
        io.Error(error) => io.report(1, "steamer-tower: can't read the save: {error}")
        json.Error(_) => io.report(1, "steamer-tower: {file} isn't a save that this game can read")
      }
    }

    App.for_week(progress, file)
  } else {
    App.practice(options.day else :wednesday, options.seed else view.fresh_seed())
  }

  exit_code = play(edit app)
  if app.is_unsaved and app.save_file() is some(file) {
    save_before_exit(file, app.week, exit_code)
  } else {
    exit_code
  }
}

// Returns the exit code.
fn play(edit app: App) -> u8 {
  ending = run_on_screen(edit app) catch e {
    return io.report(1, "steamer-tower: can't use the terminal: {e}")
  }

  match ending {
    :quit => 0
    :interrupted => 130  // as a shell reports Ctrl-C
  }
}

// Tries once more after a save has failed, and returns the code to exit with.
fn save_before_exit(file: Path, progress: Week, exit_code: u8) -> u8 {
  // **The week is saved, or else the player is told** and the game doesn't exit with 0.
  claim (save.store(_, progress) returned _ and result == exit_code)
    or (io.report called and result != 0)

  _ = save.store(file, progress) catch e {
    reason: LogLine = match e {
      io.Error(error) => "{error.reason}"
      json.Error(_) => "it's no longer a save that this game can read"
    }

    return io.report(max(exit_code, 1), "steamer-tower: progress wasn't saved in {file}: {reason}")
  }

  exit_code
}
