// These tests run the real main on a fake terminal. Time is simulated, so waiting takes no time.
import sockets { FakeSignals }
import system { FakeEnv, FakeLog, FakeStdin, FakeStdout }
import unix { FakeTerminal }

with Env = FakeEnv.new(),
  Log = FakeLog.new(),
  Signals = FakeSignals.new(),
  Stdin = FakeStdin { input: [], stays_open: true },
  Stdout, Console = FakeStdout.new(),
  Terminal = FakeTerminal.new()

test "q quits, and the terminal is put back" {
  // If the q were lost, the program would rightly keep running.
  run_as_written()
  Stdin.after(1s, "\r\r1")
  Stdin.after(2s, "qq")
  expect main() == 0 and Terminal.mode is :normal
  expect Stdout.out.contains("Rice roll")
}

// A terminal sends Alt and a key as Esc and that key.
test "Esc pauses even if another key follows at once" {
  run_as_written()
  Stdin.after(1s, "\r\r")
  Stdin.after(2s, "\x1b" + each("1", "j", "c", "\x7f", "\x1b[A"))
  Stdin.after(3s, "\x03")
  expect main() == 130 and Stdout.out.contains("PAUSED")
}

test "Ctrl-C isn't a success" {
  run_as_written()
  Stdin.after(1s, "\x03")
  expect main() == 130
}

test "the terminal is put back after SIGTERM" {
  run_as_written()  // If the signal were lost, the program would rightly keep running.
  Signals.after(1s, :term)
  _ = main()
  expect Terminal.mode is :normal and Signals.exit_signal == :term
}

test "it says so if there's no terminal" {
  Terminal.attached = false
  expect main() == 1 and Log.lines.any(line => line.contains("can't use the terminal"))
}

test "--seed picks the rush, and a shift that's left alone ends with its results" {
  run_as_written()
  Env.arguments = ["--seed", "4242"]
  Stdin.after(1s, "\r")
  Stdin.after(5m, "q")
  expect main() == 0 and Stdout.out.contains("4242")
}

test "a seed that's out of range is refused" {
  Env.arguments = ["--seed", each("-1", "4294967296", "tea")]
  expect main() == 2
}

test "--day picks the day, and --seed alone plays Wednesday" {
  run_as_written()
  (arguments, title) = each(("--day thursday", "Thursday"), ("--seed 1", "Wednesday"))
  Env.arguments = arguments.words().map(word => Text() + word)
  Stdin.after(1s, "\r")
  Stdin.after(2s, "qq")
  expect main() == 0 and Stdout.out.contains(title)
}

test "an unknown day is refused" {
  Env.arguments = ["--day", each("sunday", "", "3")]
  expect main() == 2
}
