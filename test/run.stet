// Types into the built program, PROGRAM, on a terminal of its own, and checks what it draws.
//
// The feed is a very large site's, so this also shows that the console copes with one. Test whole
// screens with a ui.Session.
import exec
import io
import net
import settings
import tasks
import extra/tui

const devices = 20_000
const reports = 1_000_000

fn line(second: Int, event: Str, device: Int, fields: Str) -> Text {
  at = Moment.from_seconds(1_799_280_000 + second)
  "\{\"at\":\"{at}\",\"event\":\"{event}\",\"mac\":\"02{device.hex(10)}\",{fields}}\n"
}

// Each guest has two devices. Each of those reports every 10 minutes, so it goes idle and wakes
// again every time.
fn write_feed() {
  io.save_with("feed.jsonl", add => {
    for device in 0..devices {
      terms = "\"user\":\"guest{device / 2}\",\"quota\":1000000,\"idle_limit\":1800"
      add(line(0, "sign_in", device, terms))
    }

    for report in 0..reports {
      add(line(report * 600 / devices, "traffic", report % devices, `"sent":100,"received":900`))
    }
  })
}

// Plays the program's output on `screen`, which is a terminal emulator, until that shows `text`.
fn wait_for(terminal: net.Conn, edit screen: tui.Pane, text: Str) {
  while not screen.frame(0).text().contains(text) {
    output = tasks.limit_waits(60s, () => terminal.next()) catch _ { none }
    _ = screen.push(output else panic("it didn't show {text}, but {screen.frame(0).text()}"))
  }
}

fn main() {
  program = settings.program("PROGRAM") else panic("PROGRAM isn't set")
  options = exec.Start {
    input: :terminal,
    output: :terminal,
    rows: 24,
    columns: 80,
    input_permit: exec.any_input(),
  }

  write_feed()
  :started(child) = exec.start("{program} feed.jsonl", options) else panic("it didn't start")
  terminal = Exec.stream(child, :input) else panic("it has no terminal")
  var screen = tui.Pane.new(80, 24, 0)
  wait_for(terminal, edit screen, "20,000 sessions")
  terminal.add("zzz".bytes)
  wait_for(terminal, edit screen, "No session matches")
  terminal.add("\r\x7f\x7f\x7fGUEST9999".bytes)
  wait_for(terminal, edit screen, "2 matches")
  terminal.add("\r".bytes)
  wait_for(terminal, edit screen, "guest9999 on 02:00:00:00:4e:1e")
  terminal.add("e5\r".bytes)
  wait_for(terminal, edit screen, "50.0 kB of 6.0 MB")

  io.append_lines("feed.jsonl", line(30_000, "traffic", 19_998, `"sent":0,"received":5950000`))
  wait_for(terminal, edit screen, "Used up the quota of 6.0 MB")

  terms = `"user":"guest9999","quota":2000000,"idle_limit":1800`
  io.append_lines("feed.jsonl", line(30_001, "sign_in", 19_998, terms))
  wait_for(terminal, edit screen, "0 B of 2.0 MB since sign-in")

  // A date that's decades ahead is followed by a report that's a few seconds late.
  report = `"sent":0,"received":500000`
  io.append_lines("feed.jsonl", line(30_005, "traffic", 0, report))
  io.append_lines("feed.jsonl", line(1_000_000_000, "traffic", 0, report))
  wait_for(terminal, edit screen, "Feed line 1020004 is more than a day ahead")
  io.append_lines("feed.jsonl", line(30_002, "traffic", 19_998, report))
  wait_for(terminal, edit screen, "500.0 kB of 2.0 MB since sign-in, 1.5 MB left")
  wait_for(terminal, edit screen, "Skipped 1 feed line. Line 1020004: it's dated too far ahead")
  terminal.add("\x11".bytes)

  // Read to the end, since it can't end while the terminal's buffer is full.
  while tasks.limit_waits(10s, () => terminal.next()) is not none {}
  if not exec.wait_for_end(child) is :exited(0) { panic("it didn't end cleanly") }
}
