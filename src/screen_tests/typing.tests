// Typing the next guest's name while a session is open.
import io
import system { FakeDisk }
import ../desk { Desk, ann_online, desk_after, down, escape, saving_desk }
import ../fake_feed { FakeFeed }
import ../feed { Feed }
import ../feed_lines { laptop, mb, phone, sign_in }

with Feed = FakeFeed.new(), Fs, Disk, FileInfo, FileControl = FakeDisk.new()

// Ann's session is open, and has an extension that could be taken back.
fn extended_desk(is_saving: Bool) -> Desk {
  var desk = if is_saving { saving_desk(ann_online) } else { desk_after(ann_online) }
  desk.press(if is_saving { "ann\re200\r\r" } else { "ann\re200\r" })
  desk
}

test "the next guest's name starts a search, key by key or in one burst" {
  roxy = "aa:bb:cc:00:00:02"
  var desk = saving_desk(ann_online + [sign_in(1, roxy, "roxy", 500 * mb)])
  desk.press("ann\r")
  if each(false, true) {
    desk.press("roxy\r")
  } else {
    for key in "roxy".chars { desk.press("{key}") }
    expect desk.searches_for("roxy") and desk.shows("1 match")
    desk.press("\r")
  }

  expect desk.shows("roxy on {roxy}") and io.read_text("actions") == ""
  desk.press(escape)
  expect desk.searches_for("roxy") and desk.shows("ann {laptop} active")
}

test "a name that has an action's keys in it takes no action, and x still does" {
  var desk = desk_after(ann_online)
  desk.press("\re200\r")
  for (name, left) in [("suite214", "suite214"), ("lucy", "lucy"), ("xiuying", "iuying")] {
    desk.press(name)
    expect desk.searches_for(left)
    for keys in [escape, "\r"] { desk.press(keys) }
  }

  desk.press("xn")
  expect desk.shows("State active") and desk.shows("of 700.0 MB") and not desk.shows("gateway")
  expect desk.history_ends_with(["The operator added 200.0 MB"])
  desk.press("xy")
  expect desk.shows("State expired")
}

// Most of these do something on a session's screen or in one of its dialogs.
const letters = ["e", "u", "x", "y", "n", "2", " ", "a", "X", "é"]

type CharCode = Int where 0x21 <= it <= 0x17f and not 0x7f <= it <= 0x9f
type Name = List<u8> where it.size <= 8

test "typing any name that doesn't begin with e, u or x changes no session, and searches for it" (
  initial: CharCode,
  rest: Name,
  is_saving: Bool,
  is_in_history: Bool,
  is_burst: Bool,
) {
  first = "{Char.of(u32(initial)) else panic("it's a character")}"
  if first is "e" | "u" | "x" { return }
  keys = [first] + rest.map(choice => "{letters[choice % letters.size]}")
  name = keys.join("")

  var desk = extended_desk(is_saving)
  if is_in_history { desk.press("\t") }
  (sessions, files) = (copy desk.app.replay.portal.sessions.values, copy Fs.files)
  for burst in (keys + ["\r", "\r"]).chunks(if is_burst { 99 } else { 1 }) {
    desk.press(burst.join(""))
  }

  expect desk.app.replay.portal.sessions.values == sessions and Fs.files == files
  expect desk.app.query == name
}

test "on a session or in a y-or-n dialog, each character that isn't its key starts a search" {
  (opening, own_keys) = each(("", "eux "), ("\t", "eux "), ("x", "yn "), ("u", "yn "))
  var desk = extended_desk(is_saving: each(false, true))
  sessions = copy desk.app.replay.portal.sessions.values
  for key in List.filled_by(95, at => Char(u8(0x20 + at))) + "éЖ房".char_list() {
    if own_keys.contains("{key}") { continue }
    desk.press("{opening}{key}")
    expect desk.searches_for("{key}") and desk.app.replay.portal.sessions.values == sessions
    for keys in [escape, "\r"] { desk.press(keys) }
    expect desk.shows("History") and not desk.shows("gateway")
  }
}

test "a space, a paste, and a letter with Ctrl or Alt leave a session or its dialog as it was" {
  var desk = extended_desk(is_saving: false)
  desk.press(each("", "x", "u"))
  before = desk.frame.text()
  desk.press(each(" ", "\x1b[200~roxy\x1b[201~", "\x12", "{escape}r"))
  expect desk.frame.text() == before
}

test "a search that's started from a session selects its best match, even if it's the same search" {
  var desk = desk_after([sign_in(0, laptop, "rob"), sign_in(0, phone, "ros")])
  desk.press("r{down}\r")
  expect desk.shows("ros on {phone}")
  desk.press("r")
  expect desk.searches_for("r") and desk.highlights("rob")
}
