// These tests run the real main on a fake terminal. Time is simulated, so waiting takes no time.
import sockets { FakeSignals }
import system { FakeDisk, FakeEnv, FakeLog, FakeStdin, FakeStdout }
import unix { FakeTerminal }

with Env = FakeEnv { vars: Map(), arguments: ["--words", "mine.txt"] },
  Fs, Disk, FileInfo, FileControl = FakeDisk.new(),
  Log = FakeLog.new(),
  Signals = FakeSignals.new(),
  Stdin = FakeStdin { input: [], stays_open: true },
  Stdout, Console = FakeStdout.new(),
  Terminal = FakeTerminal.new()

test "Ctrl-Q puts the terminal back, and prints the best river" {
  // If the key were lost, the program would rightly keep running.
  run_as_written()
  Stdin.after(1s, "no not table able ")
  Stdin.after(2s, "\x11")
  expect main() == 0 and Terminal.mode is :normal
  expect Stdout.out.ends_with("Your longest river had 7 letters:\n  no table\n  not able\n")
}

test "of two best rivers that tie, the earlier is printed" {
  run_as_written()
  Stdin.after(1s, "no not table able \x0enot no table able \x11")
  expect main() == 0 and Stdout.out.ends_with("7 letters:\n  no table\n  not able\n")
}

test "Ctrl-C isn't a success" {
  run_as_written()
  Stdin.after(1s, "\x03")
  expect main() == 130
}

test "the terminal is put back after SIGTERM" {
  run_as_written()  // If the signal were lost, the program would rightly keep running.
  Signals.after(1s, :term)
  _ = main()
  expect Terminal.mode is :normal and Signals.exit_signal == :term
}

test "it says so if there's no terminal" {
  Terminal.attached = false
  expect main() == 1 and Log.lines.any(line => line.contains("can't use the terminal"))
}

test "it says so if there's no folder for the usual word file" {
  Env.arguments.clear()
  expect main() == 2
  expect Log.lines.any(line => ["HOME", "isn't set", "--words"].all(part => line.contains(part)))
}

fn add_options(options: Str) { Env.arguments.append(options.words().map(word => "{word}")) }

test "quitting in a crossing prints its options, after the best river" {
  run_as_written()
  add_options("--from Heart --to TONE")
  Stdin.after(1s, "he artist is tone one \x7f")
  Stdin.after(2s, "\x11")
  expect main() == 0
  expect Stdout.out.ends_with(
    "Your longest river had 11 letters:\n  heart is tone\n  he artist one\n"
      + "To share this crossing: --from heart --to tone\n"
  )
}

test "Ctrl-C in an unsolved crossing only prints its options" {
  run_as_written()
  add_options("--from heart --to tone")
  Stdin.after(1s, "he \x03")
  expect main() == 130 and not Stdout.out.contains("Your longest river")
  expect Stdout.out.ends_with("To share this crossing: --from heart --to tone\n")
}

test "a crossing that was left isn't printed" {
  run_as_written()
  add_options("--from heart --to tone")
  Stdin.after(1s, "\x0e\x11")
  expect main() == 0 and not Stdout.out.contains("--from")
}

test "it says why it can't start in a crossing" {
  (options, reason) = each(
    ("--from heart", "needs both --from and --to"),
    ("--to tone", "needs both --from and --to"),
    ("--from heart --to zorb", "\"zorb\" isn't in the word list"),
    ("--from zorb --to tone", "\"zorb\" isn't in the word list"),
    ("--from heart --to quiz", "there's no solution from heart to quiz"),
  )
  add_options(options)
  expect main() == 2 and Stdout.out.is_empty()
  expect Log.lines.any(line => line.contains(reason))
}
