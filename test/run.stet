// Types into the built program, PROGRAM, on a terminal of its own, and checks what it draws.
//
// The feed is a very large site's, so this also shows that the console copes with one. Test whole
// screens with a ui.Session.
import exec
import file_details
import io
import net
import system
import tasks
import extra/tui

const devices = 20_000
const reports = 1_000_000

fn line(second: Int, event: Str, device: Int, fields: Str) -> Text {
  at = Moment.from_seconds(1_799_280_000 + second)
  "\{\"at\":\"{at}\",\"event\":\"{event}\",\"mac\":\"02{device.hex(10)}\",{fields}}\n"
}

// Each guest has two devices. Each of those reports every 10 minutes, so it goes idle and wakes
// again every time.
fn write_feed() {
  io.save_with("feed.jsonl", add => {
    for device in 0..devices {
      terms = "\"user\":\"guest{device / 2}\",\"quota\":1000000,\"idle_limit\":1800"
      add(line(0, "sign_in", device, terms))
    }

    for report in 0..reports {
      add(line(report * 600 / devices, "traffic", report % devices, `"sent":100,"received":900`))
    }
  })
}

// Every device is given a byte after each of its first five reports.
fn write_actions() {
  io.save_with("actions.jsonl", add => {
    for report in 0..5 * devices {
      (at, device) = (Moment.from_seconds(1_799_280_000 + report * 600 / devices), report % devices)
      add("\{\"at\":\"{at}\",\"after_line\":{devices + report + 1},\"action\":\"extend\",")
      add(
        "\"mac\":\"02{device.hex(10)}\",\"user\":\"guest{device / 2}\",\"bytes\":1,\"by\":\"day\"}\n"
      )
    }
  })
}

// A running console. `screen` is a terminal emulator, which has what's been read of its output.
type Desk { child: exec.Child, terminal: net.ConnId, screen: tui.Pane }

fn Desk.start(command: exec.Command) -> Desk {
  (columns, rows) = (80, 24)
  options = exec.Start {
    input: :terminal,
    output: :terminal,
    error: :terminal,
    rows,
    columns,
    input_permit: exec.any_input(),
  }

  :started(child) = exec.start(command, options) else panic("it didn't start")
  terminal = Exec.stream(child, :input) else panic("it has no terminal")
  Desk { child, terminal, screen: tui.Pane.new(columns, rows, 0) }
}

fn Desk.press(self, keys: Str) { @terminal.add(keys.bytes) }

fn Desk.shows(self, text: Str) -> Bool { @screen.frame(0).text().contains(text) }

fn Desk.wait_for(edit self, text: Str) {
  while not @shows(text) {
    output = tasks.limit_waits(60s, () => @terminal.next()) catch _ { none }
    _ = @screen.push(output else panic("it didn't show {text}, but {@screen.frame(0).text()}"))
  }
}

// Opens the session that the other checks act on, and waits for it to show `text`.
fn Desk.wait_for_guest(edit self, text: Str) {
  @wait_for("20,000 sessions")
  @press("guest9999\r")
  @wait_for(text)
}

fn Desk.expect_exit(self, code: Int) {
  // Read to the end, since it can't end while the terminal's buffer is full.
  while tasks.limit_waits(10s, () => @terminal.next()) is not none {}
  if exec.wait_for_end(@child) != :exited(code) { panic("it didn't exit with {code}") }
}

fn Desk.quit(self) {
  @press("\x11")
  @expect_exit(0)
}

fn Desk.kill(self) {
  _ = Exec.signal(@child, :kill, false)
  _ = exec.wait_for_end(@child)
}

fn check_saving(program: system.Setting) {
  saved = "desk1 added 5.0 MB: video call"
  taken_back = "desk1 took back 2.0 GB: meant 200"
  var desk = Desk.start("{program} feed.jsonl --actions actions.jsonl --operator desk1")
  desk.wait_for_guest("50.0 kB of 1.0 MB")

  // As `touch` does, this changes only the file's times.
  now = system.FileTime.of(Clock.now())
  file_details.set_times("actions.jsonl", now, now)
  desk.press("e5\rvideo call\r")
  desk.wait_for(saved)
  desk.press("e2000\r\ru")
  desk.wait_for("Take back 2.0 GB?")
  desk.press("ymeant 200\r")
  desk.wait_for(taken_back)

  var refused = Desk.start("{program} feed.jsonl --actions actions.jsonl --operator desk2")
  refused.wait_for("in use")
  refused.expect_exit(1)

  var replay = Desk.start("{program} feed.jsonl --actions actions.jsonl --speed 1000000")
  replay.wait_for_guest("50.0 kB of 6.0 MB")
  replay.quit()

  desk.kill()
  var night = Desk.start("{program} feed.jsonl --actions actions.jsonl --operator night")
  night.wait_for_guest(saved)
  night.wait_for(taken_back)
  night.wait_for("50.0 kB of 6.0 MB")
  if night.shows("fit this feed") { panic("some actions weren't taken again") }
  night.quit()
}

fn check_following(program: system.Setting) {
  var desk = Desk.start("{program} feed.jsonl")
  desk.wait_for("20,000 sessions")
  desk.press("zzz")
  desk.wait_for("No session matches")
  desk.press("\r\x7f\x7f\x7fGUEST9999")
  desk.wait_for("2 matches")
  desk.press("\r")
  desk.wait_for("guest9999 on 02:00:00:00:4e:1e")
  desk.press("e5\r")
  desk.wait_for("50.0 kB of 6.0 MB")

  io.append_lines("feed.jsonl", line(30_000, "traffic", 19_998, `"sent":0,"received":5950000`))
  desk.wait_for("Used up the quota of 6.0 MB")

  terms = `"user":"guest9999","quota":2000000,"idle_limit":1800`
  io.append_lines("feed.jsonl", line(30_001, "sign_in", 19_998, terms))
  desk.wait_for("0 B of 2.0 MB since sign-in")

  // A date that's decades ahead is followed by a report that's a few seconds late, which doesn't
  // settle it, and then by one that does.
  report = `"sent":0,"received":500000`
  io.append_lines("feed.jsonl", line(30_005, "traffic", 0, report))
  io.append_lines("feed.jsonl", line(1_000_000_000, "traffic", 0, report))
  desk.wait_for("Feed line 1020004 is more than a day ahead")
  io.append_lines("feed.jsonl", line(30_002, "traffic", 19_998, report))
  desk.wait_for("500.0 kB of 2.0 MB since sign-in, 1.5 MB left")
  desk.wait_for("Feed line 1020004 is more than a day ahead")
  io.append_lines("feed.jsonl", line(30_006, "traffic", 0, report))
  desk.wait_for("Skipped 1 feed line. Line 1020004: it's dated too far ahead")
  desk.quit()
}

fn main() {
  program = Env.get("PROGRAM") else panic("PROGRAM isn't set")
  write_feed()
  write_actions()
  check_saving(program)
  check_following(program)
}
