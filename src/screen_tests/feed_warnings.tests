// What the screen says when the feed is empty, can't be read or has a wrong date.
import ../desk { Desk, desk_after, down, open_desk }
import ../fake_feed { FakeFeed }
import ../feed { Feed }
import ../feed_lines { connect, day, laptop, mb, phone, sign_in, tick, traffic }

with Feed = FakeFeed.new()

test "an empty feed has nothing to open, until its first line arrives" {
  var desk = desk_after([])
  expect desk.shows("Waiting for the feed") and desk.shows("0 sessions")
  before = desk.frame.runs()
  for keys in ["\r", down] {
    desk.press(keys)
    expect desk.frame.runs() == before
  }

  desk.receive([connect(0, laptop, "")])
  expect desk.shows("Feed time Jan 7 09:00:00") and desk.shows("1 session")
  expect desk.shows("Joined the network")
}

test "trouble with the feed is shown" {
  var desk = open_desk()
  desk.receive([tick(0), "\{"])
  expect desk.shows("Skipped 1 feed line. Line 6: its time is before an earlier line's")
  expect desk.shows("Waiting for the line break after feed line 7")
  Feed.read.answer_next(:broken("disk error"))
  desk.receive([])
  expect desk.shows("Can't read the feed: disk error")
}

const wrong_date_feed: List<Text> = [
  sign_in(0, laptop, "ann", 500 * mb),
  traffic(60, laptop, mb, 9 * mb),
  `{"at":"2072-01-07T09:01:30Z","event":"tick"}` + "\n",
  traffic(120, laptop, mb, 9 * mb),
  sign_in(180, phone, "bob", 500 * mb),
]

fn Desk.has_passed_the_wrong_date(self) -> Bool {
  @shows("ann {laptop} active 20.0 MB")
    and @shows("bob {phone} active")
    and @shows("Skipped 1 feed line. Line 3: it's dated too far ahead")
    and not @shows("waits")
}

test "a line that's years ahead waits, and is skipped when the next disagrees" {
  var desk = desk_after(wrong_date_feed[..3])
  expect desk.shows("Feed time Jan 7 09:01:00") and desk.shows("ann {laptop} active")
  expect desk.shows("Feed line 3 is more than a day ahead, and waits for the next")
  desk.receive(wrong_date_feed[3..])
  expect desk.has_passed_the_wrong_date()
}

test "a wrong date is skipped after a restart too" {
  expect desk_after(wrong_date_feed).has_passed_the_wrong_date()
}

test "with a speed, the gap up to a wrong date isn't played" {
  var desk = desk_after(wrong_date_feed, speed: 60)
  for _ in 0..11 { desk.receive([]) }
  expect desk.has_passed_the_wrong_date()
}

test "a gap of more than a day is believed once the next line agrees" {
  var desk = desk_after([sign_in(0, laptop, "ann"), sign_in(day + 1, phone, "bob")])
  expect desk.shows("1 session") and desk.shows("ann {laptop} active")
  expect desk.shows("Feed line 2 is more than a day ahead, and waits for the next")
  desk.receive([tick(day + 1)])
  expect desk.shows("bob {phone} active") and desk.shows("ann {laptop} expired")
  expect desk.shows("Jan 7 09:30:00 Passed the idle limit")
  expect not desk.shows("waits") and not desk.shows("Skipped")
}

test "a gap of exactly a day is believed at once" {
  desk = desk_after([sign_in(0, laptop, "ann"), sign_in(day, phone, "bob")])
  expect desk.shows("bob {phone} active") and not desk.shows("waits")
}

test "a late line is used or skipped, and the line that's far ahead goes on waiting" {
  first = sign_in(0, laptop, "ann")
  var desk = desk_after([first, tick(60), sign_in(3 * day, phone, "bob")])
  desk.receive([first, traffic(59, laptop, 7, 0)])
  expect desk.shows("Skipped 1 feed line. Line 4: its time is before an earlier line's")
  expect desk.shows("ann {laptop} active 7 B") and desk.shows("Feed line 3 is more than a day")
  desk.receive([tick(3 * day)])
  expect desk.shows("bob {phone} active") and desk.shows("Skipped 1") and not desk.shows("waits")
}
