// These tests run the real main on a fake terminal. Time is simulated, so waiting takes no time.
import sockets { FakeSignals }
import system { FakeDisk, FakeEnv, FakeLog, FakeStdin, FakeStdout }
import unix { FakeTerminal }
import ./helpers

fn disk_with_family() -> FakeDisk {
  var disk = FakeDisk.new()
  disk.files["family.txt"] = copy helpers.example_text.bytes
  disk
}

with Env = FakeEnv { vars: Map(), arguments: ["family.txt"] },
  Fs, Disk, FileInfo = disk_with_family(),
  Log = FakeLog.new(),
  Signals = FakeSignals.new(),
  Stdin = FakeStdin { input: [], stays_open: true },
  Stdout, Console = FakeStdout.new(),
  Terminal = FakeTerminal.new()

test "q quits, and the terminal is put back" {
  // If the q were lost, the program would rightly keep running.
  run_as_written()
  Stdin.after(2s, "q")
  expect main() == 0 and Terminal.mode is :normal
  expect Stdout.out.contains("Mon 1 Mar 2027")
}

test "Ctrl-C isn't a success" {
  run_as_written()
  Stdin.after(1s, "\x03")
  expect main() == 130
}

test "the terminal is put back after SIGTERM" {
  run_as_written()  // If the signal were lost, the program would rightly keep running.
  Signals.after(1s, :term)
  _ = main()
  expect Terminal.mode is :normal and Signals.exit_signal == :term
}

test "it says so if there's no terminal" {
  Terminal.attached = false
  expect main() == 1 and Log.lines.any(line => line.contains("can't use the terminal"))
}

test "a mistake in the file is reported with its line, and nothing is offered" {
  Fs.files["family.txt"] = copy "arrangement A | Ava\nusual Here | alwais | home\n".bytes
  expect main() == 1 and Stdout.out.is_empty()
  expect Log.lines.any(line => line.contains("family.txt: line 2: 'alwais' isn't a day"))
}

test "a missing file is reported" {
  Env.arguments = ["other.txt"]
  expect main() == 1 and Log.lines.any(line => line.contains("other.txt: no such file"))
}
