// These tests run the real main on a fake terminal. Time is simulated, so waiting takes no time.
import sockets { FakeSignals }
import system { FakeEnv, FakeLog, FakeStdin, FakeStdout }
import unix { FakeTerminal }
import extra/tui

with Env = FakeEnv.new(),
  Log = FakeLog.new(),
  Signals = FakeSignals.new(),
  Stdin = FakeStdin { input: [], stays_open: true },
  Stdout, Console = FakeStdout.new(),
  Terminal = FakeTerminal.new()

// What a terminal was showing as the program ended.
fn last_screen() -> Text {
  var screen = tui.Pane.new(80, 24, 0)
  (shown, _) = Stdout.out.cut_bytes("\x1b[?1049l")  // This leaves the game's screen.
  _ = screen.push(shown)
  screen.frame(0).text()
}

test "Esc quits, and the terminal is put back" {
  // If the Esc were lost, the program would rightly keep running.
  run_as_written()
  Stdin.after(1s, "q")
  Stdin.after(2s, "\x1b")
  expect main() == 0 and Terminal.mode is :normal
  expect Stdout.out.contains("Everybody Keep Running")
}

test "Esc quits while the terminal is too small" {
  run_as_written()
  Terminal.columns = 79
  Stdin.after(1s, "\x1b")
  expect main() == 0 and last_screen().contains("Please make the terminal at least 80 by 24")
}

test "a key that's typed with Alt held down doesn't quit the game" {
  run_as_written()
  Stdin.after(1s, "\x1b{each("z", "Q", " ")}")  // A terminal sends Esc and then the key.
  Stdin.after(2s, "\x03")
  expect main() == 130
}

test "Ctrl-C isn't a success" {
  run_as_written()
  Stdin.after(1s, "\x03")
  expect main() == 130
}

test "the terminal is put back after SIGTERM" {
  run_as_written()  // If the signal were lost, the program would rightly keep running.
  Signals.after(1s, :term)
  _ = main()
  expect Terminal.mode is :normal and Signals.exit_signal == :term
}

test "it says so if there's no terminal" {
  Terminal.attached = false
  expect main() == 1 and Log.lines.any(line => line.contains("can't use the terminal"))
}

test "--seed chooses the game" {
  run_as_written()
  seed = each(1..6)
  Env.arguments = ["--seed", "{seed}"]
  Stdin.after(1s, "  ")
  Stdin.after(1200ms, "\x1b")
  _ = main()
  expect last_screen().contains("Tanaka hits {App.new(seed).play.hit.description()}.")
}

test "a seed that isn't an integer is refused" {
  Env.arguments = ["--seed", "x"]
  expect main() == 2 and Stdout.out.is_empty()
  expect Log.lines == ["keep-running: --seed has to be an integer (see --help)"]
}
