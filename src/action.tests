import ./action_lines { meant_200, video_call }
import ./feed_lines { laptop, moment }

fn ending() -> Action {
  mac = Mac.read(laptop) else panic("it's an address")
  Action { at: FeedTime { moment: moment(60) }, after_line: 2, action: :end, mac, by: "desk1" }
}

test "an extension is written with its fields in order" {
  extension = Action {
    ..ending(),
    action: :extend,
    user: "ann",
    bytes: 200_000_000,
    note: "video call",
  }

  expect "{extension.line()}\n" == video_call and parse_all(video_call) == [extension]
}

test "a take-back is written with its amount" {
  take_back = Action {
    ..ending(),
    action: :take_back,
    user: "ann",
    bytes: 2_000_000_000,
    note: "meant 200",
  }

  expect "{take_back.line()}\n" == meant_200 and parse_all(meant_200) == [take_back]
}

test "an ending has no bytes, and a missing guest or note is left out" {
  expect ending().line()
    == `{"at":"2027-01-07T09:01:00Z","after_line":2,"action":"end",`
      + `"mac":"aa:bb:cc:00:00:01","by":"desk1"}`
}

test "any action reads back as it was, from one line" (action: Action) {
  expect not action.line().has('\n') and parse_all("{action.line()}\n") == [action]
}

test "the furthest times that a feed can have read back" {
  at = each("0000-01-01T00:00:00+23:59", "1969-12-31T23:59:59.5Z", "9999-12-31T23:59:59-23:59")
  now = entry.parse("\{\"at\":\"{at}\",\"event\":\"tick\"}").at.tick
  action = Action { ..ending(), at: FeedTime { moment: now } }
  expect parse_all("{action.line()}\n") == [action]
}

test "a last line with no line break is ignored, however much of it there is" {
  expect parse_all(video_call + video_call[..each(0..video_call.size)]).size == 1
}

test "with no line break at all, just the first seven bytes say whether it's an actions file" {
  (at, is_last) = (each(0..9), each(false, true))
  contents = "{video_call[..at]}x{if is_last { "" } else { video_call[at + 1..].trim() }}"
  if at < 7 {
    expect parse_all(contents) fails NotAnAction { line_number: 1, .. }
  } else {
    expect parse_all(contents).is_empty()
  }
}

test "a whole line that isn't an action is refused, by its number" {
  line = each(
    "\n",
    `{"at":"2027-01-07T09:0` + "\n",
    feed_lines.tick(0),
    video_call.replace("09:01:00Z", "noon"),
    video_call.replace(`"after_line":2`, `"after_line":0`),
    video_call.replace("extend", "dance"),
    video_call.replace("extend", "end"),
    video_call.replace(`"bytes":200000000,`, ""),
    meant_200.replace(`"bytes":2000000000,`, ""),
    video_call.replace("200000000", "0"),
    video_call.replace("user", "usr"),
    video_call.replace("desk1", " "),
  )
  expect parse_all(video_call + line + video_call) fails NotAnAction { line_number: 2, .. }
}

test "no bytes make the parser panic" (contents: List<u8>) {
  _ = parse_all(concat([contents, "\n"])) catch _ { return }
}
