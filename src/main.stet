// steamer-tower
//
// A game in which you serve a dim sum rush from one stack of steamer baskets.
import cli
import io
import screen_io { ScreenIo }
import terminal
import extra/term_ui as ui
import ./app { App }
import ./day { Day }
import ./shift { Seed }
import ./view
import ./week { Week }

// Serve a dim sum rush from one towering stack of baskets.
data Options {
  day: Day?,    // practice this day, even if it's locked
  seed: Seed?,  // practice the rush with this number
}

Options is cli.Cli { day as "--day DAY", seed as "--seed N" }

// How long the program has to finish after a signal such as SIGTERM.
const time_to_stop = 5s

// The game has no use for Alt, and Esc has to pause it even if another key follows at once.
const ui_options = ui.Options { uses_alt: false }

// Takes over the terminal, runs the view until it ends, and then puts the terminal back.
fn run_on_screen(edit app: App) -> ui.Ending {
  (ending, received) = terminal.full_screen(time_to_stop, screen => with ScreenIo = screen.io() {
    ui.run(edit app, ui_options, (edit draft, edit provider) => with ui.View = edit provider {
      view.show(edit draft)
    })
  })

  // If a signal stopped the program, it exits by that signal once main has returned.
  if received is some(signal) { Signals.exit_with_signal(signal) }
  ending
}

fn start(options: Options) -> App {
  if options.day is none and options.seed is none { return App.for_week(Week.new()) }
  App.practice(options.day else :wednesday, options.seed else view.fresh_seed())
}

fn main() -> u8 {
  options = cli.read<Options>("steamer-tower") catch e { return cli.report(e) }
  var app = start(options)
  ending = run_on_screen(edit app) catch e {
    return io.report(1, "steamer-tower: can't use the terminal: {e}")
  }

  match ending {
    :quit => 0
    :interrupted => 130  // as a shell reports Ctrl-C
  }
}
