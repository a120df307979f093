// These tests run the real main on a fake terminal. Time is simulated, so waiting takes no time.
import sockets { FakeSignals }
import system { FakeDisk, FakeEnv, FakeLog, FakeStdin, FakeStdout }
import unix { FakeTerminal }
import ./feed_lines { laptop, sign_in, tick }

fn disk_with_feed() -> FakeDisk {
  var disk = FakeDisk.new()
  disk.files["feed.jsonl"] = copy sign_in(0, laptop, "ann").bytes
  disk
}

with Env = FakeEnv { vars: Map.of_pairs([("TZ", "JST-9")]), arguments: ["feed.jsonl"] },
  Fs, Disk, FileInfo, FileControl = disk_with_feed(),
  Log = FakeLog.new(),
  Signals = FakeSignals.new(),
  Stdin = FakeStdin { input: [], stays_open: true },
  Stdout, Console = FakeStdout.new(),
  Terminal = FakeTerminal.new()

test "the feed is shown in local time, Ctrl-Q quits, and the terminal is put back" {
  // If the key were lost, the program would rightly keep running.
  run_as_written()
  Stdin.after(1s, "\x11")
  expect main() == 0 and Terminal.mode is :normal
  expect Stdout.out.contains(laptop) and Stdout.out.contains("18:00:00")
}

test "Ctrl-C isn't a success" {
  run_as_written()
  Stdin.after(1s, "\x03")
  expect main() == 130
}

test "the terminal is put back after SIGTERM" {
  run_as_written()  // If the signal were lost, the program would rightly keep running.
  Signals.after(1s, :term)
  _ = main()
  expect Terminal.mode is :normal and Signals.exit_signal == :term
}

test "it says so if there's no terminal" {
  Terminal.attached = false
  expect main() == 1 and Log.lines.any(line => line.contains("can't use the terminal"))
}

test "it says so if there's no feed" {
  run_as_written()  // Otherwise the feed might be there after all, and nothing would quit.
  Fs.files.clear()
  expect main() == 1 and Log.lines.any(line => line.contains("can't read the feed"))
}

test "--speed plays the feed from its start" {
  run_as_written()
  Env.arguments = ["feed.jsonl", "--speed", "60"]
  Fs.files["feed.jsonl"].extend(tick(3600))
  Stdin.after(10s, "\x11")
  expect main() == 0 and Stdout.out.contains("idle") and not Stdout.out.contains("expired")
}
