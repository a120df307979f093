// Asking why, saving an action, and taking it again after a restart or in a replay.
import io
import system { FakeDisk }
import zone { Zone }
import ../action
import ../action_lines { saved, video_call }
import ../app { App }
import ../desk { ann_near_quota, ann_online, desk_of, escape, restarted, saving_desk }
import ../fake_feed { FakeFeed }
import ../feed { Feed }
import ../feed_lines { connect, day, forget, laptop, mb, phone, sign_in, tick, traffic }
import ../replay { Replay }
import ../view { notice_time }

with Feed = FakeFeed.new(), Fs, Disk, FileInfo, FileControl = FakeDisk.new()

test "an extension is saved with its trimmed note, once the operator has been asked why" {
  var desk = saving_desk(ann_near_quota)
  desk.press("\re200\r")
  expect desk.shows("Why?") and desk.shows("Enter adds 200.0 MB") and io.read_text("actions") == ""
  desk.press(" video call \r")
  expect io.read_text("actions") == video_call
  expect desk.shows("09:01:00 active desk1 added 200.0 MB: video call") and not desk.shows("Why?")
}

test "every dialog says that the action is saved" {
  var desk = saving_desk(ann_near_quota)
  desk.press("\r{each("e", "x", "e1\r", "xy", "e1\r\ru", "e1\r\ruy")}")
  expect desk.shows("This is saved, but the gateway isn't told.")
}

test "Esc at Why? cancels the action, and its note isn't kept for the next" {
  var desk = saving_desk([sign_in(0, phone, "bob", 500 * mb), tick(300)])
  for keys in ["\r", each("xy", "e5\r"), "oops", escape] { desk.press(keys) }
  expect desk.shows("State active") and desk.shows("of 500.0 MB") and not desk.shows("Why?")
  expect io.read_text("actions") == ""
  desk.press("xy  \r")
  expect io.read_text("actions") == saved(300, 2, none, phone, "bob")
}

test "Ctrl-Q at Why? quits, and saves nothing" {
  var desk = saving_desk(ann_near_quota)
  desk.press("\r{each("e1\r", "xy")}\x11")
  expect desk.terminal.has_quit() and io.read_text("actions") == ""
}

test "an extension that's too large, or whose device is forgotten meanwhile, isn't saved" {
  var desk = saving_desk([connect(0, laptop, "")])
  desk.press("\re{Size.largest()}B\r\re1\r")
  is_forgotten = each(false, true)
  if is_forgotten { desk.receive([forget(1, laptop), connect(1, laptop, "")]) }
  desk.press("\r")
  expect is_forgotten or desk.shows("Nothing was added")
  expect io.read_text("actions") == saved(0, 1, Size.largest(), user: none)
}

test "an action that can't be saved changes nothing, and the screen says why" {
  var desk = saving_desk(ann_near_quota)
  before = copy desk.app.replay.portal.sessions.values
  is_full = each(false, true)
  if is_full { Fs.free_bytes = 0 } else { io.rename("actions", "elsewhere") }
  desk.press("\r{each("e10\r", "xy")}\r")
  why = if is_full { "actions: the disk is full" } else { "actions was moved, removed or changed" }
  expect desk.shows("Not saved, so nothing changed: {why}")
  expect desk.app.replay.portal.sessions.values == before
}

test "a second failure to save is shown for as long as the first" {
  var desk = saving_desk(ann_near_quota)
  Fs.free_bytes = 0
  desk.press("\re10\r\r")
  desk.terminal.advance(notice_time - 1s)
  for keys in ["e10\r", "\r"] { desk.press(keys) }
  desk.terminal.advance(notice_time - 1s)
  desk.press("")
  expect desk.shows("Not saved, so nothing changed")
}

test "an extension comes before a later report of the same second, after a restart too" {
  report = traffic(60, laptop, 0, 20 * mb)
  var desk = saving_desk(ann_near_quota)
  desk.press("\re200\r\r")
  desk.receive([report])
  if each(false, true) { desk = restarted(desk, ann_near_quota + [report]) }
  expect desk.shows("State active") and desk.shows("190.0 MB left")
}

test "an extension comes after a report that arrives while the operator is asked why" {
  report = traffic(60, laptop, 0, 20 * mb)
  var desk = saving_desk(ann_near_quota)
  desk.press("\re200\r")
  desk.receive([report])
  desk.press("\r")
  expect io.read_text("actions") == saved(60, 3, 200 * mb)

  if each(false, true) { desk = restarted(desk, ann_near_quota + [report]) }
  expect desk.shows("State quota-exhausted")
  expect desk.shows("desk1 added 200.0 MB for the next sign-in")
  desk.receive([sign_in(70, laptop, "ann", 500 * mb)])
  expect desk.shows("Signed in, with 700.0 MB to use")
}

test "an ending says who and why under the list, and stays before a sign-in of the same second" {
  lines = [sign_in(0, phone, "bob", 500 * mb), tick(300), sign_in(300, phone, "bob", 500 * mb)]
  var desk = saving_desk(lines[..2])
  for keys in ["\rxysaid \"adiós\"\r", escape] { desk.press(keys) }
  expect desk.shows(`09:05:00 Ended by desk1: said "adiós" │`)

  desk.receive(lines[2..])
  desk = restarted(desk, lines)
  expect desk.shows("State active")
  expect desk.shows(`expired Ended by desk1: said "adiós" │ │Jan 7 09:05:00 active Signed in`)
}

test "bytes for a device with no guest go to its first sign-in, and are forgotten with it" {
  lines = [
    connect(0, laptop, ""),
    sign_in(60, laptop, "ann", 500 * mb),
    forget(120, laptop),
    sign_in(180, laptop, "ann", 500 * mb),
  ]
  var desk = saving_desk(lines[..1])
  desk.press("\re50\r\r")
  expect io.read_text("actions") == saved(0, 1, 50 * mb, user: none)
  desk.receive(lines[1..2])
  expect desk.shows("Signed in, with 550.0 MB to use")
  desk = restarted(desk, lines[..2])
  expect desk.shows("Signed in, with 550.0 MB to use")

  desk.receive(lines[2..])
  desk = restarted(desk, lines)
  expect desk.shows("Signed in, with 500.0 MB to use")
  expect not desk.shows("added") and not desk.shows("fit this feed")
}

test "an action that's taken while a line waits is saved after the line that was used" {
  lines = [
    sign_in(0, laptop, "ann", 500 * mb),
    traffic(60, laptop, mb, 0),
    sign_in(3 * day, phone, "bob", 500 * mb),
    sign_in(0, laptop, "ann", 500 * mb),
    tick(3 * day),
  ]
  var desk = saving_desk(lines[..3])
  desk.press("\re5\r\r")
  expect io.read_text("actions") == saved(60, 2, 5 * mb)
  desk.receive(lines[3..4])
  expect desk.shows("Line 4: its time is before an earlier line's")
  expect desk.shows("Feed line 3 is more than a day ahead")

  desk.receive(lines[4..])
  if each(false, true) { desk = restarted(desk, lines) }
  expect desk.shows("Jan 7 09:31:00 expired") and desk.shows("1.0 MB of 505.0 MB")
  desk.press(escape)
  expect desk.shows("bob {phone} active") and not desk.shows("fit this feed")
}

test "another feed's action is counted and kept, and new ones are saved after it" {
  io.save("actions", video_call)
  lines = [sign_in(day, laptop, "ann", 500 * mb), traffic(day + 60, laptop, 0, 490 * mb)]
  warning_text = "1 saved action doesn't fit this feed"
  var desk = saving_desk(lines[..1])
  expect desk.shows(warning_text)
  desk.receive(lines[1..])
  desk.press("\r")
  expect desk.shows(warning_text) and desk.shows("490.0 MB of 500.0 MB")

  desk.press("e30\r\r")
  desk = restarted(desk, lines)
  expect desk.shows(warning_text) and desk.shows("490.0 MB of 530.0 MB")
  expect io.read_text("actions") == video_call + saved(day + 60, 2, 30 * mb)
  expect restarted(desk, []).shows("2 saved actions don't fit this feed")
}

test "a saved action still fits once a bad line is blanked, but not once it's deleted" {
  (first, last) = (ann_online[0], traffic(60, laptop, 0, 100 * mb))
  var desk = saving_desk([first, "nonsense\n", last])
  desk.press("\re200\r\r")
  expect io.read_text("actions") == saved(60, after_line: 3, bytes: 200 * mb)

  desk = restarted(desk, [first, "\n", last])
  expect desk.shows("100.0 MB of 700.0 MB")
  expect not desk.shows("Skipped") and not desk.shows("fit this feed")
  desk = restarted(desk, [first, last])
  expect desk.shows("100.0 MB of 500.0 MB") and desk.shows("1 saved action doesn't fit this feed")
}

test "in a replay of saved actions, e, u and x only say that it can't save" {
  replay = Replay.new(60, action.parse_all(video_call))
  var desk = desk_of(App.new(replay, Zone.new_utc(), :read_only), ann_near_quota)
  desk.press("\r{each("e", "u", "x")}")
  expect desk.shows("A replay can't save actions.") and not desk.shows("gateway")
  desk.press("5y\r\r")
  expect desk.searches_for("5y")
  for keys in [escape, "\r"] { desk.press(keys) }
  expect desk.shows("State active") and desk.shows("0 B of 500.0 MB")
}
