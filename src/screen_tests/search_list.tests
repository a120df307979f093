// The list of sessions, and what a search does to it.
import extra/term_ui as ui
import ../desk { Device, desk_after, down, escape, open_desk, up }
import ../fake_feed { FakeFeed }
import ../feed { Feed }
import ../feed_lines { connect, forget, laptop, phone, sign_in, tablet, tick }

with Feed = FakeFeed.new()

test "every session is listed, with the reason for the selected one's state" {
  var desk = open_desk()
  expect desk.shows("3 sessions") and desk.shows("Feed time Jan 7 09:00:40")
  expect desk.shows("ann {laptop} Laptop quota-exhausted 1.0 kB")
  expect desk.shows("- {tablet} Tablet unauthenticated 0 B")
  expect desk.shows("09:00:40 Used up the quota of 1.0 kB")
  desk.press(down)
  expect desk.shows("09:00:20 Signed in, with 1.0 kB to use")
}

test "the list follows the feed" {
  var desk = open_desk()
  desk.receive([tick(400), forget(400, laptop)])
  expect desk.shows("ann {phone} idle") and not desk.shows(laptop)
}

test "the selection stays on its session when the feed moves it" {
  var desk = open_desk()
  desk.press(down)
  desk.receive([sign_in(50, tablet, "abe")])
  expect desk.highlights(phone)
}

test "matches rise to the top as keys are pressed, and the rest stay below" {
  var desk = open_desk()
  desk.press("3")
  expect desk.shows("2 matches in 3 sessions")
  desk.press(each("C22", "c:22"))
  expect desk.shows("1 match in 3 sessions") and desk.shows("Total │ │- {tablet}")
  expect desk.highlights(tablet) and desk.shows(laptop)
  desk.press(escape)
  expect not desk.shows("match") and desk.highlights(laptop)
}

test "a session that arrives during a search is matched too" {
  var desk = open_desk()
  desk.press("bob")
  expect desk.shows("0 matches")
  desk.receive([sign_in(50, tablet, "bob")])
  expect desk.shows("1 match") and desk.shows("Total │ │bob {tablet}") and desk.highlights(tablet)
}

test "a search that matches nothing offers no session, until a match arrives" {
  var desk = desk_after([sign_in(0, laptop, "ann"), sign_in(0, phone, "bob")])
  desk.press("zzz")
  expect ui.highlighted_text(desk.frame).is_empty()
  expect desk.shows("No session matches") and not desk.shows("Signed in")
  expect desk.shows("ann {laptop} active") and desk.shows("bob {phone} active")
  desk.press("{down}\r")
  expect ui.highlighted_text(desk.frame).is_empty() and not desk.shows("History")

  desk.receive([sign_in(1, tablet, "zzz")])
  expect desk.highlights("zzz") and not desk.shows("No session matches")
  desk.press("\r")
  expect desk.shows("zzz on {tablet}")
}

test "the rows stay where they were when nothing matches, and are dimmed" {
  macs = List.filled_by(each(2, 40), device => "02{device.hex(10)}")
  var desk = desk_after(macs.map(mac => connect(0, mac, "A long name for a guest's laptop")))
  desk.terminal.resize((each(60, 80, 131), 24))
  desk.press("")
  before = desk.frame.text()
  desk.press("zzz")
  expect desk.frame.text().lines()[4..20] == before.lines()[4..20]
  expect desk.frame.runs()[5].any(run => run.style.dim and run.text.contains("02:00"))

  page_down = "\x1b[6~"
  desk.press(page_down.repeat(3))
  expect desk.shows("00:{(macs.size - 1).hex(2)} A") and ui.highlighted_text(desk.frame).is_empty()
}

// No address has either of these letters.
type Initial = y | z

type Search =
  | types(Initial)
  | erases
  | moves_down
  | signs_in(Device, Initial)
  | is_forgotten(Device)

test "whatever is typed and whoever comes and goes, a session is offered only if one matches" (
  steps: List<Search>,
) {
  macs = [laptop, phone, tablet]
  var desk = desk_after([sign_in(0, laptop, "y"), sign_in(0, phone, "ann")])
  for step in steps.first_items(30) {
    match step {
      :types(initial) => desk.press(initial.name)
      :erases => desk.press("\x7f")
      :moves_down => desk.press(down)
      :signs_in(device, initial) => desk.receive([sign_in(0, macs[device], initial.name)])
      :is_forgotten(device) => desk.receive([forget(0, macs[device])])
    }

    (portal, typed) = (desk.app.replay.portal, desk.app.query)
    has_match = portal.sessions.ids().any(id => typed.is_empty() or portal.username(id) == typed)
    expect ui.highlighted_text(desk.frame).is_empty() == not has_match
    expect desk.shows("No session matches") == (not has_match and not typed.is_empty())
    expect (desk.shows("Signed in") or desk.shows("Another guest")) == has_match

    before = desk.frame.runs()
    desk.press(if has_match { "\r" } else { "{down}\r{up}\r" })
    expect desk.shows("History") == has_match
    if has_match { desk.press(escape) } else { expect desk.frame.runs() == before }
  }
}
