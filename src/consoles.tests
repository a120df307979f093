// These tests run several consoles on one simulated machine, and kill and restart them.
import file_details
import system { FileTime }
import extra/tui
import server/scenarios { HostProcess, becomes_true, read_file, start_command, wait, write_file }
import ./action_lines { saved, taken_back, torn, video_call }
import ./feed_lines { laptop, mb, sign_in, traffic }
import ./main

const near_quota = sign_in(0, laptop, "ann", 500 * mb) + traffic(60, laptop, 0, 490 * mb)
const past_old_quota = near_quota + traffic(120, laptop, 0, 100 * mb)
const after_video_call = "590.0 MB of 700.0 MB since sign-in, 110.0 MB left"

fn with_feed(feed: Str, story: fn()) {
  scenarios.run(main.main, autostart: false, settings: ["TZ=UTC0"], files: [("feed", feed)], story)
}

// Runs of spaces count as one.
fn screen(console: HostProcess) -> Text {
  var pane = tui.Pane.new(80, 24, 0)
  _ = pane.push(console.terminal_output().bytes)
  pane.frame(0).text().words().list().join(" ")
}

// A simulation can hold a console up for seconds, so this is patient.
fn press(console: HostProcess, keys: Str, expected: Str) {
  console.type_text(keys)
  _ = becomes_true(1m, () => screen(console).contains(expected))
  expect screen(console).contains(expected)
}

// Starts a console, and opens its first session.
fn start(options: Str) -> HostProcess {
  console = start_command("feed {options}".trim(), has_terminal: true)
  press(console, "", "1 session")
  press(console, "\r", "History")
  console
}

fn expect_refusal(options: Str, exit_code: Int, why: Str) {
  console = start_command("feed {options}")
  expect console.wait_for_exit(1s) == exit_code and console.stderr().contains(why)
}

test "an extension outlasts a kill, and needs the options to be seen" with scenarios {
  with_feed(near_quota, () => {
    first = start("--actions log --operator desk1")
    press(first, "e200\r video call \r", "desk1 added")
    expect read_file("log") == video_call
    write_file("feed", past_old_quota)
    first.signal(:kill)

    second = start("--actions log --operator night")
    expect screen(second).contains("State active") and screen(second).contains(after_video_call)
    expect screen(second).contains("09:01:00 active desk1 added 200.0 MB: video call")
    expect screen(second).count("added") == 1 and read_file("log") == video_call
    expect screen(start("")).contains("State quota-exhausted")
  })
}

test "the next operator takes an extension back, and a replay ends the same" with scenarios {
  with_feed(sign_in(0, laptop, "ann", 500 * mb), () => {
    first = start("--actions log --operator desk1")
    press(first, "e200\r\r", "desk1 added")
    first.signal(:kill)
    night = start("--actions log --operator night")
    press(night, "uy\r", "Took back 200.0 MB.")

    replay = start("--actions log --speed 60")
    press(replay, "u", "A replay can't save actions.")
    history = "desk1 added 200.0 MB │ │Jan 7 09:00:00 active night took back 200.0 MB │"
    expect screen(night).contains("0 B of 500.0 MB") and screen(night).contains(history)
    expect screen(replay).contains("0 B of 500.0 MB") and screen(replay).contains(history)
    expect read_file("log")
      == saved(0, 1, 200 * mb) + taken_back(saved(0, 1, 200 * mb, by: "night"))
  })
}

test "a second console can't save to the file, but a replay can read it" with scenarios {
  with_feed(past_old_quota, () => {
    write_file("log", video_call)
    night = start("--actions log --operator night")
    expect_refusal("--actions log --operator desk2", 1, "log is in use")

    replay = start("--actions log --speed 60{each("", " --operator desk2")}")
    expect screen(replay).contains("0 B of 500.0 MB")
    wait(1s)
    expect becomes_true(500ms, () => screen(replay).contains("490.0 MB of 700.0 MB"))
    press(replay, each("e", "x"), "A replay can't save actions.")
    expect read_file("log") == video_call

    // The replay has read the file once, so it doesn't see this.
    press(night, "e1\r\r", "night added 1.0 MB")
    wait(2s)
    expect screen(replay).contains(after_video_call) and screen(replay).count("added") == 1
  })
}

test "of consoles that start together, just one can save" with scenarios {
  with_feed(near_quota, () => {
    consoles = simulate(only: [], () => {
      started = ["a", "b", "c"].map(name => {
        start_command("feed --actions log --operator {name}", has_terminal: true)
      })

      expect becomes_true(1m, () => {
        started.all(console => console.exit_code() is not none or screen(console).contains("ann"))
      })

      started
    })

    for console in consoles {
      if console.exit_code() is none { press(console, "\re1\r\r", "of 501.0 MB") }
    }

    expect consoles.map(console => console.exit_code() else 0).sorted() == [0, 1, 1]
    expect read_file("log")?.count("\n") == 1
  })
}

test "a line that was never confirmed is replaced, and a removed file saves nothing"
    with scenarios {
  with_feed(past_old_quota, () => {
    write_file("log", video_call + torn)
    console = start("--actions log --operator desk1")
    expect screen(console).contains(after_video_call) and not screen(console).contains("fit this")
    press(console, "e10\r\r", "of 710.0 MB")
    expect read_file("log") == video_call + saved(120, 3, 10 * mb)

    scenarios.remove_file("log")
    press(console, "e10\r\r", "Not saved, so nothing changed")
    expect screen(console).contains("of 710.0 MB") and read_file("log") is none
  })
}

fn touch(path: Str) {
  now = FileTime.of(Clock.now())
  scenarios.main_host().edit_disk(disk => with Fs, Disk, FileInfo, FileControl = edit disk {
    file_details.set_times("./{path}", now, now)
  })
}

test "a file that's touched is still saved to, and one that's added to isn't" with scenarios {
  with_feed(sign_in(0, laptop, "ann", 500 * mb), () => {
    line = saved(0, 1, 5 * mb)
    for count in 1..=2 {
      console = start("--actions log --operator desk1")
      wait(2s)
      touch("log")
      press(console, "e5\r\r", "of {500 + 5 * count}.0 MB")
      expect read_file("log") == line.repeat(count)
      console.signal(:kill)
    }

    third = start("--actions log --operator desk1")
    write_file("log", line.repeat(3))
    press(third, "e5\r\r", "Not saved, so nothing changed")
    expect screen(third).contains("of 510.0 MB") and read_file("log") == line.repeat(3)
  })
}

test "a bad file is refused, and left as it was" with scenarios {
  with_feed(near_quota, () => {
    mode = each("--operator desk1", "--speed 60")
    write_file("log", "{video_call}{torn}\n")
    expect_refusal("--actions log {mode}", 1, "line 2 isn't an action")
    expect_refusal("--actions ./feed {mode}", 1, "is the feed itself")
    expect_refusal("--actions nowhere/log {mode}", 1, "no such file")
    expect_refusal("--actions new --speed 60", 1, "no such file")
    expect read_file("log") == "{video_call}{torn}\n" and read_file("feed") == near_quota
    expect read_file("new") is none
  })
}

test "someone's notes that have no line break are refused, and left as they were" with scenarios {
  with_feed(sign_in(0, laptop, "ann", 500 * mb), () => {
    write_file("log", "my precious notes")
    expect_refusal("--actions log {each("--operator desk1", "--speed 60")}", 1, "isn't an action")
    expect read_file("log") == "my precious notes"
  })
}

test "a first line that was never confirmed is replaced" with scenarios {
  with_feed(sign_in(0, laptop, "ann", 500 * mb), () => {
    write_file("log", each(`{"a`, `{"at":"2027-01`, "\0".repeat(100)))
    press(start("--actions log --operator desk1"), "e5\r\r", "of 505.0 MB")
    expect read_file("log") == saved(0, 1, 5 * mb)
  })
}

test "the options come together, and the name isn't blank" with scenarios {
  with_feed(near_quota, () => {
    speed = each("", " --speed 60")
    expect_refusal("--actions log", 2, "--actions needs --operator")
    expect_refusal("--operator desk1{speed}", 2, "--operator needs --actions")
    expect_refusal("--actions log --operator '{each("", " ")}'{speed}", 2, "--operator")
    expect read_file("log") is none
  })
}

test "a speed is a whole number from 1 up" with scenarios {
  with_feed(near_quota, () => {
    expect_refusal("--speed 0", 2, "--speed must be at least 1")
    expect_refusal("--speed 1.5", 2, "--speed has to be an integer")
  })
}

test "whatever fails, a restart has a take-back that was shown as done, once" with scenarios {
  set_time_limit(120s)
  with_feed(near_quota, () => {
    write_file("log", video_call.repeat(2))
    first = start("--actions log --operator desk1")
    simulate(() => {
      first.type_text("uy\r")
      wait(1s)
    })

    shown = screen(first)
    first.signal(:kill)
    restored = screen(start("--actions log --operator night"))
    expect not restored.contains("fit this")
    expect restored.contains("of 900.0 MB") or restored.contains("of 700.0 MB")
    if shown.contains("Took back") { expect restored.contains("of 700.0 MB") }
    if shown.contains("Not saved") { expect restored.contains("of 900.0 MB") }
  })
}

test "whatever fails, a restart has each action that was shown as done, once" with scenarios {
  set_time_limit(120s)
  with_feed(near_quota, () => {
    write_file("log", video_call + each("", torn))
    first = start("--actions log --operator desk1")
    simulate(() => {
      first.type_text("e10\r\r")
      wait(1s)
    })

    shown = screen(first)
    first.signal(:kill)
    restored = screen(start("--actions log --operator night"))
    expect read_file("log")?.starts_with(video_call) == true and not restored.contains("fit this")
    expect restored.contains("of 700.0 MB") or restored.contains("of 710.0 MB")
    if shown.contains("of 710.0 MB") { expect restored.contains("of 710.0 MB") }
    if shown.contains("Not saved") { expect restored.contains("of 700.0 MB") }
  })
}
