// The sample feed from end to end, and what holds on every screen. screen_tests/ has a file for
// each narrower subject.
import ./desk { Desk, Device, desk_after, down, escape, open_desk, up }
import ./fake_feed { FakeFeed }
import ./feed { Feed }
import ./feed_lines { connect, forget, laptop, phone, reader, sign_in, tablet }

with Feed = FakeFeed.new()

const sample: Str = embed "../sample.jsonl"

test "the sample feed says why ann and zoë were cut off" {
  var desk = desk_after([sample])
  expect desk.shows("8 sessions") and desk.shows("Feed time Jan 7 09:40:00")
  desk.press("ann")
  expect desk.shows("2 matches")
  desk.press("\r")
  expect desk.shows("ann.lee on aa:bb:cc:10:20:30")
  expect desk.history().last_items(2) == [
    "09:10:00 idle Sent nothing for 5 minutes",
    "09:35:00 quota-exhausted Used up the quota of 500.0 MB",
  ]

  desk.press("zoe\r")
  expect desk.shows("zoë on")
  expect desk.history().last() == "09:26:20 expired Passed the time limit of 20 minutes"
}

test "the example in README.md runs as it's shown" {
  var desk = desk_after([sample])
  desk.press("ann")
  expect desk.shows("2 matches in 8 sessions") and desk.highlights("Ann's laptop")
  desk.press("\r")
  expect desk.shows("ann.lee on aa:bb:cc:10:20:30 (Ann's laptop)")
  expect desk.shows("State quota-exhausted │ │Used 500.0 MB of 500.0 MB since sign-in │")
  expect desk.history() == [
    "09:00:00 unauthenticated Joined the network",
    "09:00:40 active Signed in, with 500.0 MB to use",
    "09:10:00 idle Sent nothing for 5 minutes",
    "09:35:00 quota-exhausted Used up the quota of 500.0 MB",
  ]

  desk.press("e200\r")
  expect desk.shows("Added 200.0 MB. The guest has to sign in to use it.")
  desk.press("room305\rxy")
  expect desk.shows("Ended the session.") and desk.history_ends_with(["Ended by the operator"])
}

test "each dialog says that the gateway doesn't change" {
  var desk = open_desk()
  desk.press("f099\r{each("e", "x", "e1\ru")}")
  expect desk.shows("Only this console changes, not the gateway.")
}

test "Ctrl-Q quits from every screen and dialog" {
  var desk = open_desk()
  desk.press("f099{each("", "\r", "\re", "\rx", "\re1\ru")}\x11")
  expect desk.terminal.has_quit()
}

type Move = key(u8) | enter | signs_in(Device, is_ann: Bool) | is_forgotten(Device)

test "whatever keys and lines arrive, only devices that exist are shown" (moves: List<Move>) {
  macs = [laptop, phone, tablet]
  var desk = open_desk(), exists = [true; 3]
  for move in moves.first_items(40) {
    match move {
      :key(choice) => {
        events = desk.terminal.active_events().filter(event => event is not :key(:char('q'), :ctrl))
        desk.terminal.send_event(events[choice % events.size])
        desk.press("")
      }
      :enter => desk.press("\r")
      :signs_in(device, is_ann) => {
        exists[device] = true
        desk.receive([sign_in(50, macs[device], if is_ann { "ann" } else { "bob" })])
      }
      :is_forgotten(device) => {
        exists[device] = false
        desk.receive([forget(50, macs[device])])
      }
    }

    for device, mac in macs { expect exists[device] or not desk.shows(mac) }
  }
}

type Slot = Int where 0 <= it < 4
type News = signs_in | joins | is_forgotten
data Turn { open_row: Slot?, highlighted_row: Slot, device: Slot, news: News }

fn Desk.move_to_row(edit self, row: Slot) { @press(up.repeat(3) + down.repeat(row)) }

test "on either screen, no line moves the highlight off a device that's still there" (
  turns: List<Turn>,
) {
  macs = [laptop, phone, tablet, reader]
  var desk = desk_after(macs.map(mac => sign_in(0, mac, "ann")))
  for Turn { open_row, highlighted_row, device, news } in turns.first_items(20) {
    desk.press(escape)
    if open_row is some(row) {
      desk.move_to_row(row)
      desk.press("\r")
    }

    desk.move_to_row(highlighted_row)
    (before, was_open) = (macs.find_where(mac => desk.highlights(mac)), desk.shows("History"))
    desk.receive([
      match news {
        :signs_in => sign_in(0, macs[device], "ann")
        :joins => connect(0, macs[device], "")
        :is_forgotten => forget(0, macs[device])
      },
    ])

    highlighted = before else continue
    is_gone = news is :is_forgotten and device == highlighted
    has_closed = was_open and not desk.shows("History")
    expect is_gone or has_closed or desk.highlights(macs[highlighted])
  }
}

test "the largest limits and the furthest dates cut nobody off, and can be drawn" {
  at = each("0000-01-01T00:00:00Z", "1969-12-31T23:59:59.5Z", "9999-12-31T23:59:59Z")
  most = Int.max_value()
  limits = "\"idle_after\":{most},\"idle_limit\":{most},\"time_limit\":{most}"
  guest = "\"mac\":\"{laptop}\",\"user\":\"ann\",\"quota\":{Size.largest()}"
  last_tick = "\{\"at\":\"9999-12-31T23:59:59Z\",\"event\":\"tick\"}\n"
  var desk = desk_after([
    "\{\"at\":\"{at}\",\"event\":\"sign_in\",{guest},{limits}}\n",
    last_tick,
    last_tick,
  ])
  expect desk.shows("Feed time Dec 31 23:59:59") and not desk.shows("waits")
  desk.press("\re1\r")
  expect desk.shows("State active") and desk.shows("Added 1.0 MB.") and not desk.shows("Skipped")
}

test "every screen can be drawn at any size" (columns: u8, rows: u8) {
  var desk = open_desk()
  desk.terminal.resize((Int(columns), Int(rows)))
  for keys in ["f0", "\r", "e", "1\r", "u", "y", "x", "y"] { desk.press(keys) }
}
