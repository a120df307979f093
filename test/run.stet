// Types into the built program, PROGRAM, on a terminal of its own, and checks what it draws.
//
// The feed is a very large site's, so this also shows that the console copes with one. Test whole
// screens with a ui.Session.
import exec
import file_details
import io
import net
import system
import tasks
import extra/tui

const devices = 20_000
const reports = 1_000_000

fn line(second: Int, event: Str, device: Int, fields: Str) -> Text {
  at = Moment.from_seconds(1_799_280_000 + second)
  "\{\"at\":\"{at}\",\"event\":\"{event}\",\"mac\":\"02{device.hex(10)}\",{fields}}\n"
}

// Each guest has two devices. Each of those reports every 10 minutes, so it goes idle and wakes
// again every time.
fn write_feed() {
  io.save_with("feed.jsonl", add => {
    for device in 0..devices {
      terms = "\"user\":\"guest{device / 2}\",\"quota\":1000000,\"idle_limit\":1800"
      add(line(0, "sign_in", device, terms))
    }

    for report in 0..reports {
      add(line(report * 600 / devices, "traffic", report % devices, `"sent":100,"received":900`))
    }
  })
}

// Plays the program's output on `screen`, which is a terminal emulator, until that shows `text`.
fn wait_for(terminal: net.Conn, edit screen: tui.Pane, text: Str) {
  while not screen.frame(0).text().contains(text) {
    output = tasks.limit_waits(60s, () => terminal.next()) catch _ { none }
    _ = screen.push(output else panic("it didn't show {text}, but {screen.frame(0).text()}"))
  }
}

// Every device is given a byte after each of its first five reports.
fn write_actions() {
  io.save_with("actions.jsonl", add => {
    for report in 0..5 * devices {
      (at, device) = (Moment.from_seconds(1_799_280_000 + report * 600 / devices), report % devices)
      add("\{\"at\":\"{at}\",\"after_line\":{devices + report + 1},\"action\":\"extend\",")
      add(
        "\"mac\":\"02{device.hex(10)}\",\"user\":\"guest{device / 2}\",\"bytes\":1,\"by\":\"day\"}\n"
      )
    }
  })
}

fn start(command: exec.Command) -> exec.Child {
  options = exec.Start {
    input: :terminal,
    output: :terminal,
    error: :terminal,
    rows: 24,
    columns: 80,
    input_permit: exec.any_input(),
  }

  :started(child) = exec.start(command, options) else panic("it didn't start")
  child
}

fn expect_exit(child: exec.Child, terminal: net.Conn, code: Int) {
  // Read to the end, since it can't end while the terminal's buffer is full.
  while tasks.limit_waits(10s, () => terminal.next()) is not none {}
  if exec.wait_for_end(child) != :exited(code) { panic("it didn't exit with {code}") }
}

// Opens the session that the other checks act on, and waits for it to show `text`.
fn wait_for_guest(terminal: net.Conn, edit screen: tui.Pane, text: Str) {
  wait_for(terminal, edit screen, "20,000 sessions")
  terminal.add("guest9999\r".bytes)
  wait_for(terminal, edit screen, text)
}

fn check_saving(program: system.Setting) {
  saved = "desk1 added 5.0 MB: video call"
  taken_back = "desk1 took back 2.0 GB: meant 200"
  first = start("{program} feed.jsonl --actions actions.jsonl --operator desk1")
  desk = Exec.stream(first, :input) else panic("it has no terminal")
  var screen = tui.Pane.new(80, 24, 0)
  wait_for_guest(desk, edit screen, "50.0 kB of 1.0 MB")

  // As `touch` does, this changes only the file's times.
  now = system.FileTime.of(Clock.now())
  file_details.set_times("actions.jsonl", now, now)
  desk.add("e5\rvideo call\r".bytes)
  wait_for(desk, edit screen, saved)
  desk.add("e2000\r\ru".bytes)
  wait_for(desk, edit screen, "Take back 2.0 GB?")
  desk.add("ymeant 200\r".bytes)
  wait_for(desk, edit screen, taken_back)

  second = start("{program} feed.jsonl --actions actions.jsonl --operator desk2")
  refused = Exec.stream(second, :input) else panic("it has no terminal")
  screen = tui.Pane.new(80, 24, 0)
  wait_for(refused, edit screen, "in use")
  expect_exit(second, refused, 1)

  replay = start("{program} feed.jsonl --actions actions.jsonl --speed 1000000")
  replayed = Exec.stream(replay, :input) else panic("it has no terminal")
  screen = tui.Pane.new(80, 24, 0)
  wait_for_guest(replayed, edit screen, "50.0 kB of 6.0 MB")
  replayed.add("\x11".bytes)
  expect_exit(replay, replayed, 0)

  _ = Exec.signal(first, :kill, false)
  _ = exec.wait_for_end(first)
  next = start("{program} feed.jsonl --actions actions.jsonl --operator night")
  night = Exec.stream(next, :input) else panic("it has no terminal")
  screen = tui.Pane.new(80, 24, 0)
  wait_for_guest(night, edit screen, saved)
  wait_for(night, edit screen, taken_back)
  wait_for(night, edit screen, "50.0 kB of 6.0 MB")
  if screen.frame(0).text().contains("fit this feed") { panic("some actions weren't taken again") }
  night.add("\x11".bytes)
  expect_exit(next, night, 0)
}

fn check_following(program: system.Setting) {
  child = start("{program} feed.jsonl")
  terminal = Exec.stream(child, :input) else panic("it has no terminal")
  var screen = tui.Pane.new(80, 24, 0)
  wait_for(terminal, edit screen, "20,000 sessions")
  terminal.add("zzz".bytes)
  wait_for(terminal, edit screen, "No session matches")
  terminal.add("\r\x7f\x7f\x7fGUEST9999".bytes)
  wait_for(terminal, edit screen, "2 matches")
  terminal.add("\r".bytes)
  wait_for(terminal, edit screen, "guest9999 on 02:00:00:00:4e:1e")
  terminal.add("e5\r".bytes)
  wait_for(terminal, edit screen, "50.0 kB of 6.0 MB")

  io.append_lines("feed.jsonl", line(30_000, "traffic", 19_998, `"sent":0,"received":5950000`))
  wait_for(terminal, edit screen, "Used up the quota of 6.0 MB")

  terms = `"user":"guest9999","quota":2000000,"idle_limit":1800`
  io.append_lines("feed.jsonl", line(30_001, "sign_in", 19_998, terms))
  wait_for(terminal, edit screen, "0 B of 2.0 MB since sign-in")

  // A date that's decades ahead is followed by a report that's a few seconds late, which doesn't
  // settle it, and then by one that does.
  report = `"sent":0,"received":500000`
  io.append_lines("feed.jsonl", line(30_005, "traffic", 0, report))
  io.append_lines("feed.jsonl", line(1_000_000_000, "traffic", 0, report))
  wait_for(terminal, edit screen, "Feed line 1020004 is more than a day ahead")
  io.append_lines("feed.jsonl", line(30_002, "traffic", 19_998, report))
  wait_for(terminal, edit screen, "500.0 kB of 2.0 MB since sign-in, 1.5 MB left")
  wait_for(terminal, edit screen, "Feed line 1020004 is more than a day ahead")
  io.append_lines("feed.jsonl", line(30_006, "traffic", 0, report))
  wait_for(terminal, edit screen, "Skipped 1 feed line. Line 1020004: it's dated too far ahead")
  terminal.add("\x11".bytes)
  expect_exit(child, terminal, 0)
}

fn main() {
  program = Env.get("PROGRAM") else panic("PROGRAM isn't set")
  write_feed()
  write_actions()
  check_saving(program)
  check_following(program)
}
