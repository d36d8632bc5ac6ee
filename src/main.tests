// These tests run the real main on a fake terminal. Time is simulated, so waiting takes no time.
import sockets { FakeSignals }
import system { FakeEnv, FakeLog, FakeStdin, FakeStdout }
import unix { FakeTerminal }

with Env = FakeEnv.new(),
  Log = FakeLog.new(),
  Signals = FakeSignals.new(),
  Stdin = FakeStdin { input: [], stays_open: true },
  Stdout, Console = FakeStdout.new(),
  Terminal = FakeTerminal.new()

test "q and y quit, and the terminal is put back" {
  // If the q were lost, the program would rightly keep running.
  run_as_written()
  Stdin.after(1s, "\rl")
  Stdin.after(2s, "qy")
  expect main() == 0 and Terminal.mode is :normal
  expect Stdout.out.contains("102 GeV")
}

test "Ctrl-C quits without asking, even while q asks, and isn't a success" {
  run_as_written()
  Stdin.after(1s, "{each("", "q")}\x03")
  expect main() == 130
}

test "the terminal is put back after SIGTERM" {
  run_as_written()  // If the signal were lost, the program would rightly keep running.
  Signals.after(1s, :term)
  _ = main()
  expect Terminal.mode is :normal and Signals.exit_signal == :term
}

test "it says so if there's no terminal" {
  Terminal.attached = false
  expect main() == 1 and Log.lines.any(line => line.contains("can't use the terminal"))
}

test "--seed chooses the first hunt" {
  run_as_written()
  seed = each("987654", "4294967295-18446744073709551615")
  Env.arguments = ["--seed", seed]
  Stdin.after(1s, "\roy\rw")
  Stdin.after(2s, "q")
  expect main() == 0 and Stdout.out.contains("seed {seed} ")
}

test "without --seed, the first hunt's seed is drawn from all that there are" {
  run_as_written()
  Random.below.answer_next(123_456)
  Random.bytes.answer_next(copy u64(777_888_999_000).le_bytes()[..])
  Stdin.after(1s, "\roy\rw")
  Stdin.after(2s, "q")
  expect main() == 0 and Stdout.out.contains("seed 123456-777888999000 ")
  expect Random.below(1 << 32) called
}

test "a player who quits before the verdict is never told the seed" {
  run_as_written()
  Env.arguments = ["--seed", "987654-456789"]
  Stdin.after(1s, "\rmoy\r")
  Stdin.after(2s, "qy")
  expect main() == 0 and Stdout.out.contains("claim a discovery") and Log.lines.is_empty()
  expect not Stdout.out.contains("987654") and not Stdout.out.contains("456789")
}

test "a seed that's out of range is refused" {
  Env.arguments = ["--seed", each("-1", "4294967296", "x")]
  expect main() == 2
}

test "a seed whose two numbers are equal is refused, before any screen" {
  run_as_written()
  Env.arguments = ["--seed", each("42-42", "042-42", "0-0", "4294967295-4294967295")]
  Stdin.after(1s, "qy")
  expect main() == 2 and Stdout.out.is_empty()
  expect Log.lines.any(line => line.contains("numbers must differ"))
}

test "a seed that's only near to having equal numbers plays as it did" {
  run_as_written()
  (seed, shown) = each(
    ("42-43", "kept 0 signal and 4,052 background"),
    ("42", "kept 60 signal and 3,955 background"),
    ("42-4294967338", "seed 42-4294967338 "),
  )
  Env.arguments = ["--seed", seed]
  Stdin.after(1s, "\roy\rw")
  Stdin.after(2s, "q")
  expect main() == 0 and Stdout.out.contains(shown)
}
