// A Desk runs the view with no terminal, and a fake feed stands in for the gateway.
import io
import system { FakeDisk }
import zone { Zone }
import ./action
import ./action_lines { saved, video_call }
import ./desk {
  Desk, Device, ann_near_quota, ann_online, desk_after, desk_of, down, escape, open_desk, restarted,
  saving_desk, up,
}
import ./fake_feed { FakeFeed }
import ./feed { Feed }
import ./feed_lines {
  connect, day, forget, laptop, mb, phone, reader, sign_in, tablet, tick, traffic,
}

with Feed = FakeFeed.new(), Fs, Disk, FileInfo, FileControl = FakeDisk.new()

test "each dialog says that the gateway doesn't change" {
  var desk = open_desk()
  desk.press("f099\r{each("e", "x", "e1\ru")}")
  expect desk.shows("Only this console changes, not the gateway.")
}

test "Ctrl-Q quits from every screen and dialog" {
  var desk = open_desk()
  desk.press("f099{each("", "\r", "\re", "\rx", "\re1\ru")}\x11")
  expect desk.terminal.has_quit()
}

type Move = key(u8) | enter | signs_in(Device, is_ann: Bool) | is_forgotten(Device)

test "whatever keys and lines arrive, only devices that exist are shown" (moves: List<Move>) {
  macs = [laptop, phone, tablet]
  var desk = open_desk(), exists = [true; 3]
  for move in moves.first_items(40) {
    match move {
      :key(choice) => {
        events = desk.terminal.active_events().filter(event => event is not :key(:char('q'), :ctrl))
        desk.terminal.send_event(events[choice % events.size])
        desk.press("")
      }
      :enter => desk.press("\r")
      :signs_in(device, is_ann) => {
        exists[device] = true
        desk.receive([sign_in(50, macs[device], if is_ann { "ann" } else { "bob" })])
      }
      :is_forgotten(device) => {
        exists[device] = false
        desk.receive([forget(50, macs[device])])
      }
    }

    for device, mac in macs { expect exists[device] or not desk.shows(mac) }
  }
}

type Slot = Int where 0 <= it < 4
type News = signs_in | joins | is_forgotten
data Turn { open_row: Slot?, highlighted_row: Slot, device: Slot, news: News }

fn Desk.move_to_row(edit self, row: Slot) { @press(up.repeat(3) + down.repeat(row)) }

test "on either screen, no line moves the highlight off a device that's still there" (
  turns: List<Turn>,
) {
  macs = [laptop, phone, tablet, reader]
  var desk = desk_after(macs.map(mac => sign_in(0, mac, "ann")))
  for Turn { open_row, highlighted_row, device, news } in turns.first_items(20) {
    desk.press(escape)
    if open_row is some(row) {
      desk.move_to_row(row)
      desk.press("\r")
    }

    desk.move_to_row(highlighted_row)
    (before, was_open) = (macs.find_where(mac => desk.highlights(mac)), desk.shows("History"))
    desk.receive([
      match news {
        :signs_in => sign_in(0, macs[device], "ann")
        :joins => connect(0, macs[device], "")
        :is_forgotten => forget(0, macs[device])
      },
    ])

    highlighted = before else continue
    is_gone = news is :is_forgotten and device == highlighted
    has_closed = was_open and not desk.shows("History")
    expect is_gone or has_closed or desk.highlights(macs[highlighted])
  }
}

test "the largest limits and the furthest dates cut nobody off, and can be drawn" {
  at = each("0000-01-01T00:00:00Z", "1969-12-31T23:59:59.5Z", "9999-12-31T23:59:59Z")
  most = Int.max_value()
  limits = "\"idle_after\":{most},\"idle_limit\":{most},\"time_limit\":{most}"
  guest = "\"mac\":\"{laptop}\",\"user\":\"ann\",\"quota\":{Size.largest()}"
  last_tick = "\{\"at\":\"9999-12-31T23:59:59Z\",\"event\":\"tick\"}\n"
  var desk = desk_after([
    "\{\"at\":\"{at}\",\"event\":\"sign_in\",{guest},{limits}}\n",
    last_tick,
    last_tick,
  ])
  expect desk.shows("Feed time Dec 31 23:59:59") and not desk.shows("waits")
  desk.press("\re1\r")
  expect desk.shows("State active") and desk.shows("Added 1.0 MB.") and not desk.shows("Skipped")
}

test "every screen can be drawn at any size" (columns: u8, rows: u8) {
  var desk = open_desk()
  desk.terminal.resize((Int(columns), Int(rows)))
  for keys in ["f0", "\r", "e", "1\r", "u", "y", "x", "y"] { desk.press(keys) }
}

test "an extension is saved with its trimmed note, once the operator has been asked why" {
  var desk = saving_desk(ann_near_quota)
  desk.press("\re200\r")
  expect desk.shows("Why?") and desk.shows("Enter adds 200.0 MB") and io.read_text("actions") == ""
  desk.press(" video call \r")
  expect io.read_text("actions") == video_call
  expect desk.shows("09:01:00 active desk1 added 200.0 MB: video call") and not desk.shows("Why?")
}

test "every dialog says that the action is saved" {
  var desk = saving_desk(ann_near_quota)
  desk.press("\r{each("e", "x", "e1\r", "xy", "e1\r\ru", "e1\r\ruy")}")
  expect desk.shows("This is saved, but the gateway isn't told.")
}

test "an extension comes before a later report of the same second, after a restart too" {
  report = traffic(60, laptop, 0, 20 * mb)
  var desk = saving_desk(ann_near_quota)
  desk.press("\re200\r\r")
  desk.receive([report])
  if each(false, true) { desk = restarted(desk, ann_near_quota + [report]) }
  expect desk.shows("State active") and desk.shows("190.0 MB left")
}

test "an extension comes after a report that arrives while the operator is asked why" {
  report = traffic(60, laptop, 0, 20 * mb)
  var desk = saving_desk(ann_near_quota)
  desk.press("\re200\r")
  desk.receive([report])
  desk.press("\r")
  expect io.read_text("actions") == saved(60, 3, 200 * mb)

  if each(false, true) { desk = restarted(desk, ann_near_quota + [report]) }
  expect desk.shows("State quota-exhausted")
  expect desk.shows("desk1 added 200.0 MB for the next sign-in")
  desk.receive([sign_in(70, laptop, "ann", 500 * mb)])
  expect desk.shows("Signed in, with 700.0 MB to use")
}

test "Esc at Why? cancels the action, and its note isn't kept for the next" {
  var desk = saving_desk([sign_in(0, phone, "bob", 500 * mb), tick(300)])
  for keys in ["\r", each("xy", "e5\r"), "oops", escape] { desk.press(keys) }
  expect desk.shows("State active") and desk.shows("of 500.0 MB") and not desk.shows("Why?")
  expect io.read_text("actions") == ""
  desk.press("xy  \r")
  expect io.read_text("actions") == saved(300, 2, none, phone, "bob")
}

test "an ending says who and why under the list, and stays before a sign-in of the same second" {
  lines = [sign_in(0, phone, "bob", 500 * mb), tick(300), sign_in(300, phone, "bob", 500 * mb)]
  var desk = saving_desk(lines[..2])
  for keys in ["\rxysaid \"adiós\"\r", escape] { desk.press(keys) }
  expect desk.shows(`09:05:00 Ended by desk1: said "adiós" │`)

  desk.receive(lines[2..])
  desk = restarted(desk, lines)
  expect desk.shows("State active")
  expect desk.shows(`expired Ended by desk1: said "adiós" │ │Jan 7 09:05:00 active Signed in`)
}

test "an extension that's too large, or whose device is forgotten meanwhile, isn't saved" {
  var desk = saving_desk([connect(0, laptop, "")])
  desk.press("\re{Size.largest()}B\r\re1\r")
  is_forgotten = each(false, true)
  if is_forgotten { desk.receive([forget(1, laptop), connect(1, laptop, "")]) }
  desk.press("\r")
  expect is_forgotten or desk.shows("Nothing was added")
  expect io.read_text("actions") == saved(0, 1, Size.largest(), user: none)
}

test "bytes for a device with no guest go to its first sign-in, and are forgotten with it" {
  lines = [
    connect(0, laptop, ""),
    sign_in(60, laptop, "ann", 500 * mb),
    forget(120, laptop),
    sign_in(180, laptop, "ann", 500 * mb),
  ]
  var desk = saving_desk(lines[..1])
  desk.press("\re50\r\r")
  expect io.read_text("actions") == saved(0, 1, 50 * mb, user: none)
  desk.receive(lines[1..2])
  expect desk.shows("Signed in, with 550.0 MB to use")
  desk = restarted(desk, lines[..2])
  expect desk.shows("Signed in, with 550.0 MB to use")

  desk.receive(lines[2..])
  desk = restarted(desk, lines)
  expect desk.shows("Signed in, with 500.0 MB to use")
  expect not desk.shows("added") and not desk.shows("fit this feed")
}

test "another feed's action is counted and kept, and new ones are saved after it" {
  io.save("actions", video_call)
  lines = [sign_in(day, laptop, "ann", 500 * mb), traffic(day + 60, laptop, 0, 490 * mb)]
  warning_text = "1 saved action doesn't fit this feed"
  var desk = saving_desk(lines[..1])
  expect desk.shows(warning_text)
  desk.receive(lines[1..])
  desk.press("\r")
  expect desk.shows(warning_text) and desk.shows("490.0 MB of 500.0 MB")

  desk.press("e30\r\r")
  desk = restarted(desk, lines)
  expect desk.shows(warning_text) and desk.shows("490.0 MB of 530.0 MB")
  expect io.read_text("actions") == video_call + saved(day + 60, 2, 30 * mb)
  expect restarted(desk, []).shows("2 saved actions don't fit this feed")
}

test "an action that can't be saved changes nothing, and the screen says why" {
  var desk = saving_desk(ann_near_quota)
  before = copy desk.app.replay.portal.sessions.values
  is_full = each(false, true)
  if is_full { Fs.free_bytes = 0 } else { io.rename("actions", "elsewhere") }
  desk.press("\r{each("e10\r", "xy")}\r")
  why = if is_full { "actions: the disk is full" } else { "actions was moved, removed or changed" }
  expect desk.shows("Not saved, so nothing changed: {why}")
  expect desk.app.replay.portal.sessions.values == before
}

test "an action that's taken while a line waits is saved after the line that was used" {
  lines = [
    sign_in(0, laptop, "ann", 500 * mb),
    traffic(60, laptop, mb, 0),
    sign_in(3 * day, phone, "bob", 500 * mb),
    sign_in(0, laptop, "ann", 500 * mb),
    tick(3 * day),
  ]
  var desk = saving_desk(lines[..3])
  desk.press("\re5\r\r")
  expect io.read_text("actions") == saved(60, 2, 5 * mb)
  desk.receive(lines[3..4])
  expect desk.shows("Line 4: its time is before an earlier line's")
  expect desk.shows("Feed line 3 is more than a day ahead")

  desk.receive(lines[4..])
  if each(false, true) { desk = restarted(desk, lines) }
  expect desk.shows("Jan 7 09:31:00 expired") and desk.shows("1.0 MB of 505.0 MB")
  desk.press(escape)
  expect desk.shows("bob {phone} active") and not desk.shows("fit this feed")
}

test "Ctrl-Q at Why? quits, and saves nothing" {
  var desk = saving_desk(ann_near_quota)
  desk.press("\r{each("e1\r", "xy")}\x11")
  expect desk.terminal.has_quit() and io.read_text("actions") == ""
}

test "in a replay of saved actions, e, u and x only say that it can't save" {
  replay = Replay.new(60, action.parse_all(video_call))
  var desk = desk_of(App.new(replay, Zone.new_utc(), :read_only), ann_near_quota)
  desk.press("\r{each("e", "u", "x")}")
  expect desk.shows("A replay can't save actions.") and not desk.shows("gateway")
  desk.press("5y\r\r")
  expect desk.searches_for("5y")
  for keys in [escape, "\r"] { desk.press(keys) }
  expect desk.shows("State active") and desk.shows("0 B of 500.0 MB")
}

test "a second failure to save is shown for as long as the first" {
  var desk = saving_desk(ann_near_quota)
  Fs.free_bytes = 0
  desk.press("\re10\r\r")
  desk.terminal.advance(notice_time - 1s)
  for keys in ["e10\r", "\r"] { desk.press(keys) }
  desk.terminal.advance(notice_time - 1s)
  desk.press("")
  expect desk.shows("Not saved, so nothing changed")
}

test "the next guest's name starts a search, key by key or in one burst" {
  roxy = "aa:bb:cc:00:00:02"
  var desk = saving_desk(ann_online + [sign_in(1, roxy, "roxy", 500 * mb)])
  desk.press("ann\r")
  if each(false, true) {
    desk.press("roxy\r")
  } else {
    for key in "roxy".chars { desk.press("{key}") }
    expect desk.searches_for("roxy") and desk.shows("1 match")
    desk.press("\r")
  }

  expect desk.shows("roxy on {roxy}") and io.read_text("actions") == ""
  desk.press(escape)
  expect desk.searches_for("roxy") and desk.shows("ann {laptop} active")
}

test "a name that has an action's keys in it takes no action, and x still does" {
  var desk = desk_after(ann_online)
  desk.press("\re200\r")
  for (name, left) in [("suite214", "suite214"), ("lucy", "lucy"), ("xiuying", "iuying")] {
    desk.press(name)
    expect desk.searches_for(left)
    for keys in [escape, "\r"] { desk.press(keys) }
  }

  desk.press("xn")
  expect desk.shows("State active") and desk.shows("of 700.0 MB") and not desk.shows("gateway")
  expect desk.history_ends_with(["The operator added 200.0 MB"])
  desk.press("xy")
  expect desk.shows("State expired")
}

// Ann's session is open, and has an extension that could be taken back.
fn extended_desk(is_saving: Bool) -> Desk {
  var desk = if is_saving { saving_desk(ann_online) } else { desk_after(ann_online) }
  desk.press(if is_saving { "ann\re200\r\r" } else { "ann\re200\r" })
  desk
}

// Most of these do something on a session's screen or in one of its dialogs.
const letters = ["e", "u", "x", "y", "n", "2", " ", "a", "X", "é"]

type CharCode = Int where 0x21 <= it <= 0x17f and not 0x7f <= it <= 0x9f
type Name = List<u8> where it.size <= 8

test "typing any name that doesn't begin with e, u or x changes no session, and searches for it" (
  initial: CharCode,
  rest: Name,
  is_saving: Bool,
  is_in_history: Bool,
  is_burst: Bool,
) {
  first = "{Char.of(u32(initial)) else panic("it's a character")}"
  if first is "e" | "u" | "x" { return }
  keys = [first] + rest.map(choice => "{letters[choice % letters.size]}")
  name = keys.join("")

  var desk = extended_desk(is_saving)
  if is_in_history { desk.press("\t") }
  (sessions, files) = (copy desk.app.replay.portal.sessions.values, copy Fs.files)
  for burst in (keys + ["\r", "\r"]).chunks(if is_burst { 99 } else { 1 }) {
    desk.press(burst.join(""))
  }

  expect desk.app.replay.portal.sessions.values == sessions and Fs.files == files
  expect desk.app.query == name
}

test "on a session or in a y-or-n dialog, each character that isn't its key starts a search" {
  (opening, own_keys) = each(("", "eux "), ("\t", "eux "), ("x", "yn "), ("u", "yn "))
  var desk = extended_desk(is_saving: each(false, true))
  sessions = copy desk.app.replay.portal.sessions.values
  for key in List.filled_by(95, at => Char(u8(0x20 + at))) + "éЖ房".char_list() {
    if own_keys.contains("{key}") { continue }
    desk.press("{opening}{key}")
    expect desk.searches_for("{key}") and desk.app.replay.portal.sessions.values == sessions
    for keys in [escape, "\r"] { desk.press(keys) }
    expect desk.shows("History") and not desk.shows("gateway")
  }
}

test "a space, a paste, and a letter with Ctrl or Alt leave a session or its dialog as it was" {
  var desk = extended_desk(is_saving: false)
  desk.press(each("", "x", "u"))
  before = desk.frame.text()
  desk.press(each(" ", "\x1b[200~roxy\x1b[201~", "\x12", "{escape}r"))
  expect desk.frame.text() == before
}

test "a search that's started from a session selects its best match, even if it's the same search" {
  var desk = desk_after([sign_in(0, laptop, "rob"), sign_in(0, phone, "ros")])
  desk.press("r{down}\r")
  expect desk.shows("ros on {phone}")
  desk.press("r")
  expect desk.searches_for("r") and desk.highlights("rob")
}

const sample: Str = embed "../sample.jsonl"

test "the sample feed says why ann and zoë were cut off" {
  var desk = desk_after([sample])
  expect desk.shows("8 sessions") and desk.shows("Feed time Jan 7 09:40:00")
  desk.press("ann")
  expect desk.shows("2 matches")
  desk.press("\r")
  expect desk.shows("ann.lee on aa:bb:cc:10:20:30")
  expect desk.history().last_items(2) == [
    "09:10:00 idle Sent nothing for 5 minutes",
    "09:35:00 quota-exhausted Used up the quota of 500.0 MB",
  ]

  desk.press("zoe\r")
  expect desk.shows("zoë on")
  expect desk.history().last() == "09:26:20 expired Passed the time limit of 20 minutes"
}

test "a saved action still fits once a bad line is blanked, but not once it's deleted" {
  (first, last) = (ann_online[0], traffic(60, laptop, 0, 100 * mb))
  var desk = saving_desk([first, "nonsense\n", last])
  desk.press("\re200\r\r")
  expect io.read_text("actions") == saved(60, after_line: 3, bytes: 200 * mb)

  desk = restarted(desk, [first, "\n", last])
  expect desk.shows("100.0 MB of 700.0 MB")
  expect not desk.shows("Skipped") and not desk.shows("fit this feed")
  desk = restarted(desk, [first, last])
  expect desk.shows("100.0 MB of 500.0 MB") and desk.shows("1 saved action doesn't fit this feed")
}
