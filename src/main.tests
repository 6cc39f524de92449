// These tests run the real main on a fake terminal. Time is simulated, so waiting takes no time.
import sockets { FakeSignals }
import system { FakeEnv, FakeLog, FakeStdin, FakeStdout }
import unix { FakeTerminal }
import extra/tui
import ./pictures

with Env = FakeEnv.new(),
  Log = FakeLog.new(),
  Signals = FakeSignals.new(),
  Stdin = FakeStdin { input: [], stays_open: true },
  Stdout, Console = FakeStdout.new(),
  Terminal = FakeTerminal.new()

test "q quits, and the terminal is put back" {
  // If the q were lost, the program would rightly keep running.
  run_as_written()
  Stdin.after(1s, " ")
  Stdin.after(2s, "q")
  expect main() == 0 and Terminal.mode is :normal
  expect Stdout.out.contains("Market")
}

test "in a day that's begun, a second q quits, and Ctrl-C doesn't ask" {
  run_as_written()
  (keys, status) = each(("qq", 0), ("\x03", 130), ("q\x03", 130))
  Stdin.after(1s, " \x1b[C")
  Stdin.after(2s, keys)
  expect main() == status and Terminal.mode is :normal
}

test "q still quits with success if Esc comes after its question" {
  run_as_written()
  Stdin.after(1s, " \x1b[Cq")
  Stdin.after(2s, "\x1b")
  Stdin.after(3s, "q")
  expect main() == 0
}

test "a terminal with 16 colors gets its balloons on black" {
  run_as_written()
  Env.vars["TERM"] = "xterm"
  Stdin.after(1s, " ")
  Stdin.after(2s, "q")
  expect main() == 0

  // This is all that was drawn before the screen was put back.
  (drawn, _) = Stdout.out.cut_bytes("\x1b[?1049l")
  var terminal = tui.Pane.new(80, 24, 0)
  _ = terminal.push(drawn)
  expect pictures.backgrounds_of(:yellow, terminal.frame(0).runs()) == [:black, :black]
}

test "Ctrl-C isn't a success" {
  run_as_written()
  Stdin.after(1s, "\x03")
  expect main() == 130
}

test "the terminal is put back after SIGTERM" {
  run_as_written()  // If the signal were lost, the program would rightly keep running.
  Signals.after(1s, :term)
  _ = main()
  expect Terminal.mode is :normal and Signals.exit_signal == :term
}

test "it says so if there's no terminal" {
  Terminal.attached = false
  expect main() == 1 and Log.lines.any(line => line.contains("can't use the terminal"))
}
