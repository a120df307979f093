// Taking an extension back.
import io
import system { FakeDisk }
import ../action_lines { meant_200, saved }
import ../desk { ann_online, desk_after, escape, open_desk, restarted, saving_desk }
import ../fake_feed { FakeFeed }
import ../feed { Feed }
import ../feed_lines { laptop, mb, sign_in, sign_out, traffic }
import ../view { notice_time }

with Feed = FakeFeed.new(), Fs, Disk, FileInfo, FileControl = FakeDisk.new()

const no_extension = "There's no extension to take back."
const ann_used_100: List<Text> = ann_online + [traffic(60, laptop, 0, 100 * mb)]

test "a mistyped extension is taken back and saved, and a restart shows the same" {
  var desk = saving_desk(ann_used_100)
  desk.press("\re2000\r\ru")
  expect desk.shows("Take back 2.0 GB?")
  desk.press("y")
  expect desk.shows("Why?") and desk.shows("Enter takes back 2.0 GB")
  desk.press("meant 200\r")
  expect desk.shows("Took back 2.0 GB.") and not desk.shows("Why?")

  if each(false, true) { desk = restarted(desk, ann_used_100) }
  expect desk.shows("100.0 MB of 500.0 MB since sign-in, 400.0 MB left")
  expect desk.history_ends_with(["desk1 added 2.0 GB", "desk1 took back 2.0 GB: meant 200"])
  desk.press(escape)
  expect desk.shows("Signed in, with 500.0 MB to use │") and not desk.shows("fit this feed")
  expect io.read_text("actions") == saved(60, 2, 2000 * mb) + meant_200
}

test "extensions are taken back latest first, and only after y" {
  var desk = desk_after(ann_online)
  desk.press("\re100\re30\ru\r{each("n", escape)}")
  expect desk.shows("of 630.0 MB") and not desk.shows("Take back")
  desk.press("uy")
  expect desk.shows("of 600.0 MB") and desk.history_ends_with(["The operator took back 30.0 MB"])
  desk.press("e5\ruy")
  expect desk.shows("of 600.0 MB") and desk.shows("Took back 5.0 MB.")
  desk.press("uy")
  expect desk.shows("of 500.0 MB") and desk.shows("Took back 100.0 MB.")
  desk.press("u")
  expect desk.shows(no_extension) and not desk.shows("Take back")
}

test "bytes that are kept can be taken back, until a sign-in has granted them" {
  bob = "aa:bb:cc:00:00:02"
  var desk = saving_desk([sign_in(0, bob, "bob", 500 * mb), sign_out(300, bob)])
  desk.press("\re50\r\re20\r\ruy\r")

  // It's one character too long for a row of the history, so it wraps.
  expect desk.shows("expired desk1 took back 20.0 MB from the next │ │ sign-in │ │ │")
  expect desk.shows("The guest has to sign in, and gets 50.0 MB extra")
  desk.receive([sign_in(360, bob, "bob", 500 * mb)])
  desk.press("u")
  expect desk.shows("Signed in, with 550.0 MB to use") and desk.shows(no_extension)
}

test "an extension that stops counting before y, or during Why?, isn't taken back" {
  (before, after) = each(("uy", "\r"), ("u", "y"))
  (line, quota) =
    each((sign_in(60, laptop, "ann", 500 * mb), "500.0 MB"), (sign_out(60, laptop), "700.0 MB"))
  var desk = saving_desk(ann_online)
  desk.press("\re200\r\r{before}")
  desk.receive([line])
  desk.press(after)
  expect desk.shows(no_extension) and desk.shows("0 B of {quota}") and not desk.shows("gateway")
  expect io.read_text("actions") == saved(0, 1, 200 * mb)
}

test "an extension that's restored while the operator is asked isn't taken back in its place" {
  file = saved(0, 1, 2000 * mb) + saved(60, 2, 5 * mb)
  io.save("actions", file)
  (before, after) = each(("uy", "\r"), ("u", "y"))
  var desk = saving_desk(ann_online)
  desk.press("\r{before}")
  desk.receive(ann_used_100[1..])
  desk.press(after)
  expect desk.shows("Nothing was taken back, because the latest extension is now 5.0 MB.")
  expect desk.shows("of 2.505 GB") and io.read_text("actions") == file
}

test "Esc at Why? keeps the extension" {
  var desk = saving_desk(ann_online)
  desk.press("\re200\r\ruyoops{escape}")
  expect desk.shows("of 700.0 MB") and not desk.shows("Why?")
  expect io.read_text("actions") == saved(0, 1, 200 * mb)
}

test "a saved take-back of another amount doesn't fit, and one that can't be saved changes nothing" {
  io.save("actions", saved(60, 2, 2000 * mb) + meant_200.replace("2000000000", "200000000"))
  var desk = saving_desk(ann_used_100)
  desk.press("\r")
  expect desk.shows("of 2.5 GB") and desk.shows("1 saved action doesn't fit this feed")
  io.remove("actions")
  desk.press("uy\r")
  expect desk.shows("Not saved, so nothing changed") and desk.shows("of 2.5 GB")
  expect desk.history_ends_with(["desk1 added 2.0 GB"])
}

test "a second take-back of the same amount is announced for as long as the first" {
  var desk = desk_after(ann_online)
  desk.press("\re5\re5\ruy")
  desk.terminal.advance(notice_time - 1s)
  for keys in ["u", "y"] { desk.press(keys) }
  desk.terminal.advance(notice_time - 1s)
  desk.press("")
  expect desk.shows("Took back 5.0 MB.")
}

test "the operator is warned before a take-back cuts a guest off, and the reason names what it left" {
  warning_text = "This cuts the guest off"
  lines = ann_online + [traffic(60, laptop, 0, 500 * mb - 1), traffic(70, laptop, 0, 1)]
  var desk = saving_desk(lines[..2])
  desk.press("\re2000\r\ru")
  is_asked_why = each(false, true)
  if is_asked_why { desk.press("y") }
  expect not desk.shows(warning_text)
  desk.receive(lines[2..])
  expect desk.shows(warning_text)
  desk.press(if is_asked_why { "\r" } else { "y\r" })
  expect desk.shows("Took back 2.0 GB.")

  if each(false, true) { desk = restarted(desk, lines) }
  expect desk.shows("State quota-exhausted") and desk.shows("500.0 MB of 500.0 MB since sign-in │")
  expect desk.history_ends_with(["desk1 took back 2.0 GB", "Used up the quota of 500.0 MB"])
  desk.press(escape)
  expect desk.shows("09:01:10 Used up the quota of 500.0 MB")
}

test "there's no warning for a guest who is already cut off" {
  var desk = open_desk()
  desk.press("\re5\ru")
  expect desk.shows("Take back 5.0 MB?") and not desk.shows("cuts the guest off")
}
