// An open session's keys, its history and its guest's devices.
import ../desk { desk_after, down, escape, open_desk, up }
import ../fake_feed { FakeFeed }
import ../feed { Feed }
import ../feed_lines { forget, laptop, mb, phone, reader, sign_in, tablet, tick, traffic }

with Feed = FakeFeed.new()

test "an open session shows its history, each reason and the guest's devices" {
  var desk = open_desk()
  desk.press("AABB\r")
  expect desk.shows("ann on {laptop} (Laptop)")
  expect desk.shows("Used 1.0 kB of 1.0 kB since sign-in")
  expect desk.shows("Total 1.0 kB (200 B sent, 800 B received)")
  expect desk.shows("09:00:00 unauthenticated Joined the network")
  expect desk.shows("09:00:10 active Signed in, with 1.0 kB to use")
  expect desk.shows("09:00:40 quota-exhausted Used up the quota of 1.0 kB")
  expect desk.shows("ann {phone} active") and not desk.shows(tablet)

  desk.press(escape)
  expect desk.shows("Find AABB")
}

test "an open session's keys are all listed" {
  var desk = open_desk()
  desk.press("\r")
  expect desk.shows("enter open e extend quota u take back x end session escape back ctrl+q quit")
}

test "a time limit is announced, and ends a session that has gone idle and woken" {
  var desk = desk_after([sign_in(0, laptop, "ann", 500 * mb, time_limit: 1200)])
  desk.press("\r")
  expect desk.shows("Expires Jan 7 09:20:00, at its time limit")
  desk.receive([traffic(600, laptop, 1, 0), tick(1201)])
  expect desk.history().last_items(4) == [
    "09:05:00 idle Sent nothing for 5 minutes",
    "09:10:00 active Started sending again",
    "09:15:00 idle Sent nothing for 5 minutes",
    "09:20:00 expired Passed the time limit of 20 minutes",
  ]
}

test "a long history opens at its end, and scrolls after Tab, where the keys still work" {
  var desk = desk_after(List.filled_by(30, second => sign_in(second, laptop, "ann", 500 * mb)))
  desk.press("\r")
  expect desk.shows("09:00:29 active Signed in") and not desk.shows("Joined the network")
  desk.press("\t{up.repeat(40)}")
  expect desk.shows("Joined the network")
  desk.press("e5\r")
  expect desk.shows("0 B of 505.0 MB")
}

test "a session that nobody has signed in to has just its own device" {
  var desk = open_desk()
  desk.press("3c22\r")
  expect desk.shows("Nobody on {tablet} (Tablet)") and not desk.shows("ann")
}

test "another of the guest's devices can be opened from there" {
  var desk = open_desk()
  desk.press("\r{down}\r")
  expect desk.shows("ann on {phone}") and desk.shows("Jan 7 09:30:20, unless it sends something")
  desk.press("{up}\r")
  expect desk.shows("ann on {laptop}")
}

test "five of a guest's devices are in view, and the rest scroll" {
  macs = List.filled_by(7, at => "aa:bb:cc:00:00:0{at + 1}")
  var desk = desk_after(macs.map(mac => sign_in(0, mac, "ann", 500 * mb)))
  desk.press("\r")
  expect macs.filter(mac => desk.shows("│ann {mac}")) == macs[..5]
  desk.press(down.repeat(6))
  expect macs.filter(mac => desk.shows("│ann {mac}")) == macs[2..]
  desk.press("\r")
  expect desk.shows("ann on {macs[6]}")
}

test "the highlight stays on its device when another of the guest's is forgotten" {
  var desk = desk_after([laptop, phone, tablet, reader].map(mac => sign_in(0, mac, "ann")))
  desk.press("f099\r{down}{down}")
  expect desk.highlights(reader)
  desk.receive([forget(1, laptop)])
  desk.press("\r")
  expect desk.shows("ann on {reader}")
}

test "the highlight stays on the open device when a guest who has others signs in on it" {
  var desk = open_desk()
  desk.press("3c22\r")
  desk.receive([sign_in(50, tablet, "ann")])
  expect desk.shows(laptop) and desk.highlights(tablet)
}

test "a device leaves the screen when its session is gone" {
  var desk = open_desk()
  desk.press("\r{down}")
  desk.receive([forget(50, phone)])
  expect desk.shows("ann on {laptop}") and not desk.shows(phone)
  desk.receive([forget(60, laptop)])
  expect desk.shows("its session is gone") and desk.shows("1 session") and not desk.shows(laptop)
}
