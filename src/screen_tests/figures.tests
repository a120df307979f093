// The bytes that the screens show: what's been used, the quota and what's left.
import ../desk { desk_after, escape }
import ../fake_feed { FakeFeed }
import ../feed { Feed }
import ../feed_lines { day, laptop, mb, sign_in, sign_out, tick, traffic }

with Feed = FakeFeed.new()

test "a returning guest is told of the quota that she signed in with" {
  var desk = desk_after([
    sign_in(0, laptop, "ann", 500 * mb),
    traffic(60, laptop, 10 * mb, 390 * mb),
    sign_in(day, laptop, "ann", 500 * mb),
    traffic(day + 60, laptop, 10 * mb, 490 * mb),
  ])
  expect desk.shows("Jan 8 09:01:00 Used up the quota of 500.0 MB")
  expect desk.shows("State Total │ │ann {laptop} quota-exhausted 900.0 MB")

  desk.press("\r")
  expect desk.shows("Jan 8 09:01:00 quota-exhausted Used up the quota of 500.0 MB")
  expect desk.shows("500.0 MB of 500.0 MB since sign-in")
  expect desk.shows("Total 900.0 MB (20.0 MB sent, 880.0 MB received)")
  expect desk.shows("State Total │ │ann {laptop} quota-exhausted 900.0 MB")
}

test "each reason for running out names its own sign-in's quota" {
  var desk = desk_after([
    sign_in(0, laptop, "ann", 500 * mb),
    traffic(10, laptop, 0, 500 * mb),
    sign_in(20, laptop, "ann", 500 * mb),
    traffic(30, laptop, 0, 500 * mb),
    sign_in(40, laptop, "ann", 100 * mb),
    traffic(50, laptop, 0, 100 * mb),
  ])
  desk.press("\r")
  expect desk.shows("09:00:10 quota-exhausted Used up the quota of 500.0 MB")
  expect desk.shows("09:00:30 quota-exhausted Used up the quota of 500.0 MB")
  expect desk.shows("09:00:50 quota-exhausted Used up the quota of 100.0 MB")
  expect desk.shows("Total 1.1 GB")
}

test "traffic before the first sign-in is only in the total" {
  total = "Total 40.0 MB (0 B sent, 40.0 MB received)"
  var desk = desk_after([traffic(0, laptop, 0, 40 * mb)])
  desk.press("\r")
  expect desk.shows(total) and not desk.shows("since sign-in")
  desk.receive([sign_in(10, laptop, "ann", 500 * mb)])
  expect desk.shows(total) and desk.shows("Used 0 B of 500.0 MB since sign-in")
}

test "a sign-in's quota has the bytes that were kept for it, and its own extensions" {
  var desk = desk_after([sign_in(0, laptop, "ann", 500 * mb), traffic(10, laptop, 0, 500 * mb)])
  desk.press("\re200\r")
  expect desk.shows("State quota-exhausted") and desk.shows("500.0 MB of 500.0 MB since sign-in")

  desk.receive([sign_in(20, laptop, "ann", 500 * mb)])
  expect desk.shows("Used 0 B of 700.0 MB since sign-in")
  desk.press("e100\r")
  desk.receive([traffic(30, laptop, 0, 799 * mb)])
  expect desk.shows("State active") and desk.shows("799.0 MB of 800.0 MB since sign-in")

  desk.receive([traffic(40, laptop, 0, mb)])
  expect desk.shows("09:00:40 quota-exhausted Used up the quota of 800.0 MB")
  expect desk.shows("09:00:10 quota-exhausted Used up the quota of 500.0 MB")
}

test "a sign-in while online replaces the quota, and traffic after the cut-off still counts" {
  var desk = desk_after([
    sign_in(0, laptop, "ann", 500 * mb),
    traffic(10, laptop, 0, 300 * mb),
    sign_in(70, laptop, "ann", 100 * mb),
    traffic(80, laptop, 0, 130 * mb),
    traffic(90, laptop, 0, 5 * mb),
  ])
  desk.press("\r")
  expect desk.shows("09:01:20 quota-exhausted Used up the quota of 100.0 MB")
  expect desk.shows("135.0 MB of 100.0 MB since sign-in") and desk.shows("Total 435.0 MB")
}

test "a sign-in with no quota runs out at once" {
  var desk = desk_after([
    sign_in(0, laptop, "ann", 500 * mb),
    traffic(10, laptop, 0, 300 * mb),
    sign_in(20, laptop, "ann", 0),
  ])
  desk.press("\r")
  expect desk.shows("State quota-exhausted")
  expect desk.shows("09:00:20 quota-exhausted Used up the quota of 0 B")
  expect desk.shows("Used 0 B of 0 B since sign-in") and desk.shows("Total 300.0 MB")
}

test "guests who share a device are each shown their own figures" {
  var desk = desk_after([
    sign_in(0, laptop, "ann", 500 * mb),
    traffic(10, laptop, 0, 300 * mb),
    sign_in(20, laptop, "bob", 200 * mb),
    traffic(30, laptop, 0, 50 * mb),
    sign_in(40, laptop, "ann", 500 * mb),
    traffic(50, laptop, 0, 20 * mb),
  ])
  desk.press("ann\r")
  expect desk.shows("Used 20.0 MB of 500.0 MB since sign-in") and desk.shows("Total 320.0 MB")

  for keys in [escape, escape, "bob\r"] { desk.press(keys) }
  expect desk.shows("bob on {laptop}") and desk.shows("State expired")
  expect desk.shows("Used 50.0 MB of 200.0 MB since sign-in") and desk.shows("Total 50.0 MB")
}

test "a quota of more than a gigabyte is told to the megabyte, with what's left while online" {
  var desk = desk_after([sign_in(0, laptop, "ann", 1250 * mb)])
  expect desk.shows("Signed in, with 1.25 GB to use")
  desk.press("\re5\r")
  desk.receive([traffic(10, laptop, 0, 1215 * mb)])
  expect desk.shows("Used 1.215 GB of 1.255 GB since sign-in, 40.0 MB left │")
  expect desk.shows("Total 1.215 GB (0 B sent, 1.215 GB received)")
  expect desk.shows("ann {laptop} active 1.2 GB")
  desk.press(escape)
  expect desk.shows("ann {laptop} active 1.2 GB")

  desk.receive([traffic(20, laptop, 0, 40 * mb)])
  expect desk.shows("Used up the quota of 1.255 GB")
  desk.press("\r")
  expect desk.shows("Used 1.255 GB of 1.255 GB since sign-in │")
}

test "what's left comes from the exact bytes" {
  var desk = desk_after([sign_in(0, laptop, "ann", 500 * mb), traffic(10, laptop, 0, 499_996_000)])
  desk.press("\r")
  expect desk.shows("State active")
  expect desk.shows("Used 500.0 MB of 500.0 MB since sign-in, 4.0 kB left │")
}

// Amounts under 1 kB are shown to the byte.
test "both screens give this sign-in's figures, whatever was used before" (
  used_before: u8,
  earlier: List<(u8, u8)>,
  granted: u8,
  added: u8,
  overrun: u8,
) {
  var desk = desk_after([traffic(0, laptop, 0, used_before)])
  for (quota, used) in earlier.first_items(3) {
    desk.receive([sign_in(0, laptop, "ann", quota), traffic(0, laptop, 0, used)])
  }

  desk.receive([sign_in(1, laptop, "ann", granted)])
  desk.press("\r")
  var quota = Int(granted)
  if granted > 0 and added > 0 {
    desk.press("e{added}B\r")
    quota += added
  }

  expect desk.shows("Used 0 B of {quota} B since sign-in")

  desk.receive([traffic(1, laptop, overrun, quota)])
  expect desk.shows("Used {quota + overrun} B of {quota} B since sign-in")
  expect desk.shows("09:00:01 quota-exhausted Used up the quota of {quota} B")
  desk.press(escape)
  expect desk.shows("09:00:01 Used up the quota of {quota} B")
}

type Leaving = stays | goes_idle | times_out | signs_out

test "the Used line says exactly what's left if, and only if, the session is online" (
  gigabytes: u8,
  left: u8,
  leaving: Leaving,
) {
  quota = Int(gigabytes) * 1000 * mb + 500 * mb
  var desk = desk_after([
    traffic(0, laptop, 0, 40 * mb),
    sign_in(0, laptop, "ann", quota),
    traffic(0, laptop, 0, quota - left),
    match leaving {
      :stays => tick(1)
      :goes_idle => tick(301)
      :times_out => tick(1801)
      :signs_out => sign_out(1, laptop)
    },
  ])
  desk.press("\r")
  is_online = left > 0 and leaving is :stays | :goes_idle
  expect desk.shows(if is_online { "since sign-in, {left} B left │" } else { "since sign-in │" })
}
