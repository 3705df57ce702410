// These tests run the real main on a fake terminal. Time is simulated, so waiting takes no time.
import sockets { FakeSignals }
import system { FakeEnv, FakeLog, FakeStdin, FakeStdout }
import unix { FakeTerminal }

with Env = FakeEnv.new(),
  Log = FakeLog.new(),
  Signals = FakeSignals.new(),
  Stdin = FakeStdin { input: [], stays_open: true },
  Stdout, Console = FakeStdout.new(),
  Terminal = FakeTerminal.new()

test "q quits, and the terminal is put back" {
  // If the q were lost, the program would rightly keep running.
  run_as_written()
  Stdin.after(1s, " ")
  Stdin.after(2s, "q")
  expect main() == 0 and Terminal.mode is :normal
  expect Stdout.out.contains("08:55")
}

test "Ctrl-C isn't a success" {
  run_as_written()
  Terminal.columns = each(80, 79)
  Stdin.after(1s, "\x03")
  expect main() == 130
}

test "keys that were typed in a small terminal are gone once it's enlarged" {
  run_as_written()
  (Terminal.columns, Terminal.rows) = (70, 20)
  Stdin.after(1s, "\r      ")
  Terminal.after(2s, 80, 24)
  Signals.after(2s, :winch)
  Stdin.after(3s, "q")
  expect main() == 0 and Stdout.out.contains("paused.")
  expect Stdout.out.contains("08:55") and Stdout.out.contains("THE BAND ON THE TRAIN")
}

test "Ctrl-L draws the screen again, except in a small terminal, where it's dropped like any key" {
  run_as_written()
  (columns, word, count) = each((80, "08:55", 2), (79, "paused.", 1))
  Terminal.columns = columns
  Stdin.after(1s, "\x0c")
  Stdin.after(2s, "q")
  expect main() == 0 and Stdout.out.utf8_lossy().count(word) == count
}

test "the terminal is put back after SIGTERM" {
  run_as_written()  // If the signal were lost, the program would rightly keep running.
  Signals.after(1s, :term)
  _ = main()
  expect Terminal.mode is :normal and Signals.exit_signal == :term
}

test "it says so if there's no terminal" {
  Terminal.attached = false
  expect main() == 1 and Log.lines.any(line => line.contains("can't use the terminal"))
}

test "--day chooses the day" {
  run_as_written()
  Env.arguments = ["--day", "42"]
  Stdin.after(1s, "q")
  expect main() == 0 and Stdout.out.contains("Day 42")
}

test "a day that isn't a number from 0 to 2^32 - 1 is refused" {
  run_as_written()
  Env.arguments = ["--day", each("-1", "4294967296", "monday")]
  expect main() == 2
}
