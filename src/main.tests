// These tests run the real main on a fake terminal. Time is simulated, so waiting takes no time.
import sockets { FakeSignals }
import system { FakeDisk, FakeEnv, FakeLog, FakeStdin, FakeStdout }
import unix { FakeTerminal }

with Env = FakeEnv.new(),
  Fs, Disk = FakeDisk.new(),
  Log = FakeLog.new(),
  Signals = FakeSignals.new(),
  Stdin = FakeStdin { input: [], stays_open: true },
  Stdout, Console = FakeStdout.new(),
  Terminal = FakeTerminal.new()

const ctrl_q = "\x11"

fn give_tables(contents: [u8]) {
  Fs.files["tables.txt"] = copy contents
  Env.arguments = ["tables.txt"]
}

test "Ctrl-Q quits, and the terminal is put back" {
  run_as_written()  // If the key were lost, the program would rightly keep running.
  Stdin.after(1s, ctrl_q)
  expect main() == 0 and Terminal.mode is :normal
  expect Stdout.out.contains("dwelling")
}

test "the teacher's tables replace the sample" {
  run_as_written()
  give_tables("[roots]\nr-q-ṣ | dancing")
  Stdin.after(1s, ctrl_q)
  expect main() == 0 and Stdout.out.contains("dancing") and not Stdout.out.contains("dwelling")
  expect Log.lines.is_empty()
}

test "a mistake in the tables is reported, and the screen doesn't open" {
  run_as_written()
  give_tables("[roots]\nk-t-b | writing\nk-t-b | books")
  expect main() == 1 and Stdout.out.is_empty()
  expect Log.lines == ["rootfinder: line 3: the root k-t-b is listed twice"]
}

test "punctuation is reported alone, even if an earlier line has another mistake" {
  run_as_written()
  give_tables("[roots]\nk-t-b | writing\nk-t-b | books\n[suffixes]\na(h) | feminine | feminine")
  expect main() == 1 and Stdout.out.is_empty()
  expect Log.lines == ["rootfinder: line 5: the sign ( is never a letter"]
}

test "a file that isn't UTF-8 is refused as a whole, with no line named" {
  run_as_written()
  give_tables(concat(["[roots]\nk-t-b | caf", [u8(0xe9)]]))
  expect main() == 1 and Stdout.out.is_empty()
  expect Log.lines == [`rootfinder: can't read the tables: "tables.txt": it isn't UTF-8 text`]
}

test "a missing file is reported" {
  Env.arguments = ["tables.txt"]
  expect main() == 1 and Log.lines.any(line => line.contains("can't read the tables"))
}

test "Ctrl-C isn't a success" {
  run_as_written()
  Stdin.after(1s, "\x03")
  expect main() == 130
}

test "the terminal is put back after SIGTERM" {
  run_as_written()  // If the signal were lost, the program would rightly keep running.
  Signals.after(1s, :term)
  _ = main()
  expect Terminal.mode is :normal and Signals.exit_signal == :term
}

test "the program says so if there's no terminal" {
  Terminal.attached = false
  expect main() == 1 and Log.lines.any(line => line.contains("can't use the terminal"))
}
