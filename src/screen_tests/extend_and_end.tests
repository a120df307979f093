// Extending a quota and ending a session.
import io
import system { FakeDisk }
import ../desk { ann_online, desk_after, down, escape, open_desk, saving_desk, up }
import ../fake_feed { FakeFeed }
import ../feed { Feed }
import ../feed_lines {
  everyone, forget, laptop, mb, phone, sign_in, sign_out, summaries, tick, traffic,
}

with Feed = FakeFeed.new(), Fs, Disk, FileInfo, FileControl = FakeDisk.new()

test "an extension keeps a guest online past their old quota" {
  var desk = open_desk()
  desk.press("f099\re2")
  expect desk.shows("Enter adds 2.0 MB")
  desk.press("\r")
  expect desk.shows("Added 2.0 MB.") and desk.shows("09:00:40 active The operator added 2.0 MB")
  desk.receive([traffic(50, phone, 5000, 0)])
  expect desk.shows("State active") and desk.shows("5.0 kB of 2.0 MB")
}

test "an exhausted session stays cut off after an extension, until the guest signs in" {
  var desk = open_desk()
  desk.press("aabb\re1 GB\r")
  desk.receive([traffic(50, laptop, 1, 0)])
  expect desk.shows("State quota-exhausted") and desk.shows("has to sign in, and gets 1.0 GB extra")
  desk.press(escape)
  expect desk.shows("Used up the quota")

  desk.receive([sign_in(60, laptop, "ann")])
  expect desk.shows("Signed in, with 1.0 GB to use")
}

test "a guest who has signed out can't be ended, and the bytes kept for her outlast their notice" {
  var desk = saving_desk(ann_online + [sign_out(60, laptop)])
  desk.press("\rx")
  expect desk.shows("This session isn't online, so there's nothing to end.")
  expect not desk.shows("End this session?")
  desk.press("e200\r\r")
  expect desk.shows("Added 200.0 MB. The guest has to sign in to use it.")
  desk.terminal.advance(9s)
  desk.press("")
  expect not desk.shows("Added") and desk.shows("The guest has to sign in, and gets 200.0 MB extra")
}

test "an amount that makes no sense adds nothing" {
  var desk = open_desk()
  desk.press("f099\re{each("", "0", "-1", "lots")}\r")
  expect desk.shows("Type an amount")
  desk.press(escape)
  expect desk.shows("0 B of 1.0 kB") and not desk.shows("added")
}

test "a session is ended only after y" {
  var desk = open_desk()
  desk.press("f099\rx\r{each("n", escape)}")
  expect desk.shows("State active") and not desk.shows("End this session?")
  desk.press("xy")
  expect desk.shows("State expired") and desk.shows("09:00:40 expired Ended by the operator")
}

test "a session that's cut off while the operator is asked keeps its real reason" {
  var desk = open_desk()
  desk.press("f099\rx")
  desk.receive([traffic(50, phone, 1000, 0)])
  desk.press("y")
  expect desk.shows("State quota-exhausted") and desk.shows("nothing to end")
}

test "a session that signs out while the operator is asked why has nothing to end" {
  var desk = saving_desk([sign_in(0, phone, "bob"), tick(300)])
  desk.press("\rxy")
  desk.receive([sign_out(300, phone)])
  desk.press("\r")
  expect desk.shows("nothing to end") and desk.shows("Signed out") and io.read_text("actions") == ""
}

test "an answer never lands on the session that took the place of the one asked about" {
  var desk = open_desk()
  desk.press("f099\rx")
  if each(true, false) { desk.receive([forget(50, phone)]) }
  desk.receive([sign_in(51, phone, "bob")])
  desk.press("y")
  expect summaries(desk.app.replay.portal, desk.app.ranking.ids).has("bob {phone} active")
}

test "the keys act on the device that was opened last, and on no other" {
  var desk = desk_after([sign_in(0, laptop, "ann"), sign_in(0, phone, "ann")])

  // Moving the highlight back to the laptop doesn't open it.
  for keys in ["\r", "{down}\r", up, "e1\r", "xy"] { desk.press(keys) }
  portal = desk.app.replay.portal
  expect everyone(portal) == ["ann {laptop} active", "ann {phone} expired"]
  expect portal.sessions.values.map(session => session.quota) == [1000, 1000 + mb]
}
