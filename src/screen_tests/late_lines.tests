// Which late lines are used, and what the screen then shows.
import io
import system { FakeDisk }
import ../action_lines { saved }
import ../desk { ann_online, desk_after, restarted, saving_desk }
import ../fake_feed { FakeFeed }
import ../feed { Feed }
import ../feed_lines {
  connect, forget, laptop, mb, phone, sign_in, sign_out, tick, traffic, with_fraction,
}

with Feed = FakeFeed.new(), Fs, Disk, FileInfo, FileControl = FakeDisk.new()

test "a sign-in that's five seconds late is used at the feed's time" {
  var desk = desk_after([connect(0, phone, ""), tick(65), sign_in(60, phone, "bob", 500 * mb)])
  desk.press("\r")
  expect desk.shows("State active") and not desk.shows("Skipped")
  expect desk.shows("09:01:05 active Signed in, with 500.0 MB to use")
  expect desk.shows("Expires Jan 7 09:31:05, unless it sends something")
}

test "a sign-in that's six seconds late is skipped" {
  desk = desk_after([connect(0, phone, ""), tick(65), sign_in(59, phone, "bob", 500 * mb)])
  expect desk.shows("- {phone} unauthenticated")
  expect desk.shows("Skipped 1 feed line. Line 3: its time is before an earlier line's")
}

test "a late copy of a sign-in brings nobody back, even on a device that's forgotten" {
  is_forgotten = each(false, true)
  first = sign_in(0, laptop, "ann", 500 * mb)
  leaving = if is_forgotten { forget(2, laptop) } else { sign_out(2, laptop) }
  desk = desk_after([first, leaving, tick(3), first])
  expect desk.shows(if is_forgotten { "0 sessions" } else { "ann {laptop} expired" })
  expect desk.shows("Skipped 1 feed line. Line 4: its time is before an earlier line's")
}

test "a late report wins the tie while the idle limit's tick lasts" {
  desk = desk_after([
    sign_in(0, laptop, "ann", 500 * mb),
    tick(1800),
    traffic(1798, laptop, 0, 500 * mb),
  ])
  expect desk.shows("ann {laptop} quota-exhausted") and not desk.shows("Skipped")
  expect desk.shows("09:30:00 Used up the quota of 500.0 MB")
}

test "a late report is skipped once a limit has expired its session" {
  var desk = desk_after([sign_in(0, laptop, "ann", 500 * mb)])

  // The limits are only checked between batches, which mustn't change the answer.
  lines = [tick(1801), traffic(1798, laptop, 0, 500 * mb)]
  for batch in lines.chunks(each(1, 2)) { desk.receive(batch) }
  expect desk.shows("ann {laptop} expired 0 B") and desk.shows("09:30:00 Passed the idle limit")
  expect desk.shows("Skipped 1 feed line. Line 3: its time is before an earlier line's")
}

test "a late copy of a sign-in brings nobody back, even from the same second" {
  (earlier, later) = each(("100", "900"), ("000000100", "000000900"))
  first = with_fraction(sign_in(60, laptop, "ann", 500 * mb), earlier)
  var desk = desk_after([first, with_fraction(sign_out(60, laptop), later), first])
  desk.press("\r")
  expect desk.shows("State expired") and desk.shows("Skipped 1 feed line")
  expect desk.shows("09:01:00 expired Signed out") and desk.history_ends_with(["Signed out"])
}

test "a late copy of a report isn't counted, even from the same second" {
  report = with_fraction(traffic(60, laptop, 0, 300 * mb), "100")
  var desk = desk_after(ann_online + [report, with_fraction(tick(60), "900"), report])
  desk.press("\r")
  expect desk.shows("State active") and desk.shows("300.0 MB of 500.0 MB since sign-in")
  expect desk.shows("Skipped 1 feed line")
}

test "a sign-in that's a fraction of a second late is used, and an action is saved in whole seconds" {
  lines = [
    with_fraction(connect(60, laptop, ""), "100"),
    with_fraction(tick(61), "050"),
    with_fraction(sign_in(60, laptop, "ann", 500 * mb), "900"),
  ]
  var desk = saving_desk(lines)
  desk.press("\r")
  expect desk.shows("State active") and desk.shows("09:01:01 active Signed in")
  expect not desk.shows("Skipped")
  desk.press("e5\r\r")
  expect io.read_text("actions") == saved(61, 3, 5 * mb)
  expect restarted(desk, lines).shows("of 505.0 MB")
}

test "five seconds late goes by the fraction, and a limit by the whole second" {
  var desk = desk_after([
    with_fraction(sign_in(0, laptop, "ann", 500 * mb), "900"),
    with_fraction(tick(65), "900"),
    with_fraction(traffic(60, laptop, 0, mb), "100"),
    with_fraction(traffic(60, laptop, 0, 2 * mb), "900"),
  ])
  expect desk.shows("ann {laptop} active 2.0 MB") and desk.shows("Skipped 1 feed line. Line 3")
  desk.receive([tick(1801)])
  expect desk.shows("ann {laptop} expired") and desk.shows("09:30:00 Passed the idle limit")
  desk.receive([with_fraction(traffic(1800, laptop, 0, 500 * mb), "500")])
  expect desk.shows("ann {laptop} expired 2.0 MB") and desk.shows("Skipped 2 feed lines. Line 6")
}
