// A ui.Session runs the view with no terminal, and a fake feed stands in for the gateway.
import zone { Zone }
import ./fake_feed { FakeFeed }
import ./feed { Feed }
import ./feed_lines { connect, forget, laptop, phone, sign_in, tablet, tick, traffic }

with Feed = FakeFeed.new()

const up = "\x1b[A"
const down = "\x1b[B"
const escape = "\x1b"

type Desk { app: App, terminal: ui.Session, frame: tui.Frame = tui.Frame.new((0, 0)) }

// Ann's laptop has run out of quota, her phone is active, and nobody has signed in on the tablet.
fn open_desk() -> Desk {
  var desk = Desk { app: App.new(Replay.new(), Zone.new_utc()), terminal: ui.Session.new((80, 24)) }
  desk.press("")
  desk.receive([
    connect(0, laptop, "Laptop"),
    sign_in(10, laptop, "ann"),
    sign_in(20, phone, "ann"),
    connect(30, tablet, "Tablet"),
    traffic(40, laptop, 200, 800),
  ])
  desk
}

fn Desk.press(edit self, keys: Str) {
  @terminal.send_keys(keys)
  @frame = @terminal.render((edit provider) => with ui.View = edit provider { show(edit @app) })
}

fn Desk.receive(edit self, lines: [Text]) {
  Feed.send(lines)
  @terminal.advance(feed_interval)
  @press("")
}

// Runs of spaces count as one.
fn Desk.shows(self, text: Str) -> Bool { @frame.text().words().list().join(" ").contains(text) }

fn Desk.highlights(self, text: Str) -> Bool { ui.highlighted_text(@frame).contains(text) }

test "every session is listed, with the reason for the selected one's state" {
  var desk = open_desk()
  expect desk.shows("3 sessions") and desk.shows("Feed time Jan 7 09:00:40")
  expect desk.shows("ann {laptop} Laptop quota-exhausted 1.0 kB")
  expect desk.shows("- {tablet} Tablet unauthenticated 0 B")
  expect desk.shows("09:00:40 Used up the quota of 1.0 kB")
  desk.press(down)
  expect desk.shows("09:00:20 Signed in, with 1.0 kB to use")
}

test "the list follows the feed" {
  var desk = open_desk()
  desk.receive([tick(400), forget(400, laptop)])
  expect desk.shows("ann {phone} idle") and not desk.shows(laptop)
}

test "the selection stays on its session when the feed moves it" {
  var desk = open_desk()
  desk.press(down)
  desk.receive([sign_in(50, tablet, "abe")])
  expect desk.highlights(phone)
}

test "matches rise to the top as keys are pressed, and the rest stay below" {
  var desk = open_desk()
  desk.press("3")
  expect desk.shows("2 matches in 3 sessions")
  desk.press(each("C22", "c:22"))
  expect desk.shows("1 match in 3 sessions") and desk.shows("Used │ │- {tablet}")
  expect desk.highlights(tablet) and desk.shows(laptop)
  desk.press(escape)
  expect not desk.shows("match") and desk.highlights(laptop)
}

test "a session that arrives during a search is matched too" {
  var desk = open_desk()
  desk.press("bob")
  expect desk.shows("0 matches")
  desk.receive([sign_in(50, tablet, "bob")])
  expect desk.shows("1 match") and desk.shows("Used │ │bob {tablet}")
}

test "trouble with the feed is shown" {
  var desk = open_desk()
  desk.receive([tick(0), "\{"])
  expect desk.shows("Skipped 1 feed line. Line 6: its time is before an earlier line's")
  expect desk.shows("Waiting for the line break after feed line 7")
  Feed.read.answer_next(:broken("disk error"))
  desk.receive([])
  expect desk.shows("Can't read the feed: disk error")
}

test "an open session shows its history, each reason and the guest's devices" {
  var desk = open_desk()
  desk.press("AABB\r")
  expect desk.shows("ann on {laptop} (Laptop)")
  expect desk.shows("1.0 kB of 1.0 kB (200 B sent, 800 B received)")
  expect desk.shows("09:00:00 unauthenticated Joined the network")
  expect desk.shows("09:00:10 active Signed in, with 1.0 kB to use")
  expect desk.shows("09:00:40 quota-exhausted Used up the quota of 1.0 kB")
  expect desk.shows("ann {phone} active") and not desk.shows(tablet)

  desk.press(escape)
  expect desk.shows("Find AABB")
}

test "another of the guest's devices can be opened from there" {
  var desk = open_desk()
  desk.press("\r{down}\r")
  expect desk.shows("ann on {phone}") and desk.shows("Jan 7 09:30:20, unless it sends something")
  desk.press("{up}\r")
  expect desk.shows("ann on {laptop}")
}

test "a session that nobody has signed in to has just its own device" {
  var desk = open_desk()
  desk.press("3c22\r")
  expect desk.shows("Nobody on {tablet} (Tablet)") and not desk.shows("ann")
}

test "a device leaves the screen when its session is gone" {
  var desk = open_desk()
  desk.press("\r{down}")
  desk.receive([forget(50, phone)])
  expect desk.shows("ann on {laptop}") and not desk.shows(phone)
  desk.receive([forget(60, laptop)])
  expect desk.shows("its session is gone") and desk.shows("1 session") and not desk.shows(laptop)
}
