// steamer-tower
//
// A game in which you serve a dim sum rush from one stack of steamer baskets.
import cli
import io
import screen_io { ScreenIo }
import settings
import terminal
import extra/term_ui as ui
import ./app { App }
import ./day { Day }
import ./saving
import ./shift { Seed }
import ./view

// Serve a dim sum rush from one towering stack of baskets.
data Options {
  day: Day?,        // practice this day, even if it's locked
  seed: Seed?,      // practice the rush with this number
  save: cli.File?,  // keep the week in this file, and not in ~/.steamer-tower.json
} where save is none or (day is none and seed is none), "--save can't be used with --day or --seed"

Options is cli.Cli {
  day as "--day DAY", seed as "--seed N", save as "--save FILE"
}

// How long the program has to finish after a signal such as SIGTERM.
const time_to_stop = 5s

// The game has no use for Alt, and Esc has to pause it even if another key follows at once.
const ui_options = ui.Options { uses_alt: false }

// Takes over the terminal, runs the view until it ends, and then puts the terminal back.
fn run_on_screen(edit app: App) -> ui.Ending {
  (ending, received) = terminal.full_screen(time_to_stop, screen => with ScreenIo = screen.io() {
    ui.run(edit app, ui_options, (edit draft, edit provider) => with ui.View = edit provider {
      view.show(edit draft)
    })
  })

  // If a signal stopped the program, it exits by that signal once main has returned.
  if received is some(signal) { Signals.exit_with_signal(signal) }
  ending
}

// Practice has none.
fn choose_save_file(options: Options) -> Path? {
  claim if succeeds {
    (result is none) == (options.day is not none or options.seed is not none)
  }

  if options.day is not none or options.seed is not none { return none }
  if options.save is some(file) { return file.path() }
  in_home = settings.path("HOME/.steamer-tower.json")
    else fail settings.invalid("HOME", "it isn't set, so name a save with --save FILE")
  in_home
}

fn start(options: Options) -> App {
  if choose_save_file(options) is some(file) {
    App.for_week(saving.load_at_start(file), file)
  } else {
    App.practice(options.day else :wednesday, options.seed else shift.fresh_seed())
  }
}

fn main() -> u8 {
  options = cli.read<Options>("steamer-tower") catch e { return cli.report(e) }
  var app = start(options) catch e {
    return match e {
      settings.Invalid(error) => io.report(2, "steamer-tower: {error}")
      saving.UnusableSave(error) => error.report()
    }
  }

  exit_code = play(edit app)
  saving.before_exit(app, exit_code)
}

// Returns the exit code.
fn play(edit app: App) -> u8 {
  ending = run_on_screen(edit app) catch e {
    return io.report(1, "steamer-tower: can't use the terminal: {e}")
  }

  match ending {
    :quit => 0
    :interrupted => 130  // as a shell reports Ctrl-C
  }
}
