import ./action_lines { saved, taken_back }
import ./fake_feed { FakeFeed }
import ./feed { Feed }
import ./feed_lines {
  day, everyone, forget, laptop, moment, phone, portal_after, sign_in, sign_out, tick, traffic,
}
import ./feed_reader { Skipped }
import ./wording

with Feed = FakeFeed.new()

test "lines are applied as they arrive" {
  var replay = Replay.new()
  expect not replay.catch_up()
  Feed.send([sign_in(0, laptop, "ann") + tick(301)])
  expect replay.catch_up() and everyone(replay.portal) == ["ann {laptop} idle"]
  Feed.send([traffic(302, laptop, 1000, 0)])
  expect replay.catch_up() and everyone(replay.portal) == ["ann {laptop} exhausted"]
}

test "half a line waits for the rest" {
  line = sign_in(0, laptop, "ann")
  cut = each(1, 40, line.size - 1)
  var replay = Replay.new()
  Feed.send([tick(0) + line[..cut]])
  _ = replay.catch_up()
  expect everyone(replay.portal).is_empty() and replay.unfinished_line() == 2

  Feed.send([line[cut..]])
  _ = replay.catch_up()
  expect everyone(replay.portal) == ["ann {laptop} active"]
  expect replay.unfinished_line() is none and replay.reader.skipped is none
}

test "a line that isn't due yet isn't said to be waiting for a line break" {
  // A long file is read in chunks, which end wherever they happen to.
  last = tick(30)
  Feed.send([tick(0) + tick(10) + tick(20) + last[..9], last[9..]])
  var replay = Replay.new(speed: 1)
  _ = replay.catch_up()
  expect replay.portal.now() == moment(0) and replay.unfinished_line() is none
}

test "bad lines are skipped and counted, and blank ones are ignored" {
  var replay = Replay.new()
  Feed.send([tick(10), "nonsense\n", " \r\n", sign_in(4, phone, "bob"), sign_in(10, laptop, "ann")])
  _ = replay.catch_up()
  expect everyone(replay.portal) == ["ann {laptop} active"]
  expect replay.reader.skipped
    == Skipped { count: 2, last_line: 4, last_reason: "its time is before an earlier line's" }
}

test "a line that would overflow a counter is skipped" {
  var replay = Replay.new()
  Feed.send([traffic(0, laptop, Size.largest(), 0), traffic(0, laptop, 1, 0)])
  _ = replay.catch_up()
  expect replay.reader.skipped?.last_reason == "it has more bytes than a counter can hold"
}

test "with a speed, the gap up to a line that would overflow isn't played" {
  var replay = Replay.new(speed: 60)
  Feed.send([
    traffic(0, laptop, Size.largest(), 0),
    sign_in(0, phone, "bob"),
    traffic(7200, laptop, 1, 0),
    traffic(60, phone, 1, 0),
  ])
  for elapsed in [0s, 1m, 1h] { _ = replay.catch_up(elapsed) }
  expect replay.portal.now() == moment(60) and replay.reader.skipped?.count == 1
  expect everyone(replay.portal)[1] == "bob {phone} active"
}

test "an outage is reported until the feed answers again, and no line is lost" {
  var replay = Replay.new()
  Feed.send([sign_in(0, laptop, "ann")])
  Feed.read.answer_next(each(:broken("disk error"), :timed_out, :malformed))
  expect not replay.catch_up() and replay.reader.outage is not none
  expect replay.catch_up() and replay.reader.outage is none
  expect everyone(replay.portal) == ["ann {laptop} active"]
}

test "with a speed, lines are played when they're due, and limits pass between them" {
  var replay = Replay.new(speed: 60)
  Feed.send([sign_in(0, laptop, "ann"), traffic(1800, laptop, 0, 1000), tick(1801)])
  for (elapsed, state) in [(0s, "active"), (6s, "idle"), (29999ms, "idle"), (30s, "exhausted")] {
    _ = replay.catch_up(elapsed)
    expect everyone(replay.portal) == ["ann {laptop} {state}"]
  }

  // The clock never runs past the feed's last line.
  _ = replay.catch_up(1h)
  expect replay.portal.now() == moment(1801) and replay.reader.skipped is none
}

test "with a speed, a gap of more than a day is played once the next line has agreed" {
  var replay = Replay.new(speed: 3600)
  Feed.send([tick(0), tick(2 * day)])
  _ = replay.catch_up(1s)
  expect replay.portal.now() == moment(0) and replay.waiting_line() == 2

  Feed.send([tick(2 * day)])
  _ = replay.catch_up(2s)
  expect replay.portal.now() == moment(2 * 3600) and replay.waiting_line() is none
}

test "half a line doesn't settle a line that's far ahead" {
  var replay = Replay.new(each(none, some(60)))
  Feed.send([tick(0), tick(2 * day), tick(1).trim()])
  _ = replay.catch_up(1h)
  expect replay.waiting_line() == 2 and replay.unfinished_line() == 3
}

test "a replay ends the same at any speed" (speed: Speed, pauses: List<u16>) {
  lines = [
    sign_in(0, laptop, "ann"),
    sign_in(9, phone, "ann"),
    traffic(1800, laptop, 0, 1000),
    tick(2000),
  ]
  Feed.send(lines)
  var replay = Replay.new(speed), elapsed = 0s
  for pause in pauses {
    _ = replay.catch_up(elapsed)
    elapsed += Duration.from_ms(pause)
  }

  _ = replay.catch_up(elapsed + 1h)
  expect replay.portal.sessions.values == portal_after(lines).sessions.values
  expect replay.reader.skipped is none
}

// Sums of these fall on, just before and just after the times of going idle and of expiring.
table Gap   | seconds: Int {
  same_tick | 0
  next_tick | 1
  short     | 299
  long      | 1500
  limit     | 1800
}

type Happening = signs_in(is_ann: Bool) | sends_half | receives_half | signs_out | is_forgotten

fn feed_of(steps: [(Gap, Bool, Happening)]) -> List<Text> {
  var lines = List<Text>(), second = 0
  for (gap, is_laptop, happening) in steps {
    second += gap.seconds
    mac = if is_laptop { laptop } else { phone }
    lines.push(match happening {
      :signs_in(is_ann) => sign_in(second, mac, if is_ann { "ann" } else { "bob" })
      :sends_half => traffic(second, mac, 500, 0)
      :receives_half => traffic(second, mac, 0, 500)
      :signs_out => sign_out(second, mac)
      :is_forgotten => forget(second, mac)
    })
  }

  lines
}

test "each line is applied once and in order, however the feed is cut up and paced" (
  steps: List<(Gap, Bool, Happening)>,
  reads: List<(u8, u8)>,
  is_paced: Bool,
) {
  lines = feed_of(steps)
  var replay = Replay.new(if is_paced { some(10) } else { none })
  var unsent = lines.join(""), elapsed = 0s
  for (size, pause) in reads {
    cut = min(Int(size), unsent.size)
    if cut > 0 { Feed.send([unsent[..cut]]) }
    unsent = unsent[cut..]
    _ = replay.catch_up(elapsed)
    elapsed += Duration.from_seconds(pause)
  }

  Feed.send([unsent])
  _ = replay.catch_up(elapsed + lines.size * 1h)
  expected = portal_after(lines)
  expect replay.portal.sessions.values == expected.sessions.values
  expect replay.portal.latest == expected.latest and replay.reader.skipped is none
}

test "only a last line that has no line break is reported as unfinished, at any speed" (
  steps: List<(Gap, Bool, Happening)>,
  reads: List<(u8, u8?)>,
  is_paced: Bool,
) {
  lines = feed_of(steps)
  whole = lines.join("")
  var replay = Replay.new(if is_paced { some(10) } else { none })
  var sent = "", elapsed = 0s
  for (size, pause) in reads {
    chunk = whole[sent.size..].first_bytes(size)
    if not chunk.is_empty() { Feed.send([chunk]) }
    sent.add(chunk)

    // With no pause, the next chunk is there before this one has been read.
    elapsed += Duration.from_seconds(pause else continue)
    _ = replay.catch_up(elapsed)
    expect replay.unfinished_line() is none or replay.unfinished_line() == line_without_break(sent)
  }

  _ = replay.catch_up(elapsed + lines.size * 1h)
  expect replay.unfinished_line() == line_without_break(sent)
}

fn line_without_break(feed: Str) -> Int? {
  if feed.is_empty() or feed.ends_with("\n") { none } else { feed.count("\n") + 1 }
}

test "a quota wins the tie when the last report of the tick arrives much later" {
  var replay = Replay.new(each(none, some(60)))
  Feed.send([sign_in(0, laptop, "ann"), traffic(1800, laptop, 0, 500)])
  _ = replay.catch_up(1h)
  Feed.send([traffic(1800, laptop, 500, 0), tick(1801)])
  _ = replay.catch_up(2h)
  expect everyone(replay.portal) == ["ann {laptop} exhausted"]
}

fn restoring(actions: [Text], speed: Speed? = none) -> Replay {
  Replay.new(speed, action.parse_all(actions.join("")))
}

fn Replay.quotas(self) -> List<Int> { @portal.sessions.values.map(session => session.quota) }

fn Replay.reasons(self) -> List<Text> {
  session = @portal.sessions.values[0]
  List.filled_by(session.history.size, place => wording.explanation(session, place))
}

test "a saved action is taken just after its line, even among lines of the same second" {
  Feed.send([sign_in(0, laptop, "ann"), traffic(0, laptop, 0, 900), traffic(0, laptop, 0, 200)])
  after_line = each(2, 3)
  var replay = restoring([saved(0, after_line, 500)], each(none, some(60)))
  for _ in 0..2 { _ = replay.catch_up() }
  expect everyone(replay.portal)
    == ["ann {laptop} {if after_line == 2 { "active" } else { "exhausted" }}"]
  expect replay.quotas() == [if after_line == 2 { 1500 } else { 1000 }] and replay.misfits() == 0
}

test "the actions for one line go in the file's order, wherever they are in it" {
  Feed.send([sign_in(0, laptop, "ann"), tick(1)])
  var replay = restoring([
    saved(1, 2, 3, by: "a"),
    saved(0, 1, 4, by: "b"),
    saved(1, 2, none, by: "c"),
    saved(1, 2, 5),
  ])
  _ = replay.catch_up()
  expect replay.reasons()[2..]
    == ["b added 4 B", "a added 3 B", "Ended by c", "desk1 added 5 B for the next sign-in"]
}

test "a saved action finds its own guest's session on a shared device" {
  Feed.send([sign_in(0, laptop, "ann"), sign_in(0, laptop, "bob"), sign_in(0, laptop, "ann")])
  var replay = restoring([saved(0, 2, 1), saved(0, 2, 20, user: "bob")])
  _ = replay.catch_up()
  expect replay.quotas() == [1001, 1020] and replay.misfits() == 0
}

test "a saved action that doesn't fit is counted, and changes nothing" {
  lines = [sign_in(0, laptop, "ann"), tick(10), tick(1), sign_out(10, laptop)]
  Feed.send(lines + ["nonsense\n", "\n"])
  misfit = each(
    saved(9, 2, 5),
    saved(10, 2, 5, mac: phone),
    saved(10, 2, 5, user: "Ann"),
    saved(10, 2, 5, user: none),
    saved(10, 4, none),
    // These lines are skipped, unreadable, blank and missing.
    saved(10, each(3, 5, 6, 7), 5),
  )
  var replay = restoring([misfit])
  _ = replay.catch_up()
  expected = portal_after(lines[..2] + lines[3..])
  expect replay.misfits() == 1 and replay.portal.sessions.values == expected.sessions.values
}

test "a saved extension that would overflow doesn't fit" {
  Feed.send([traffic(0, laptop, 0, 0)])
  var replay = restoring([Size.largest(), 1].map(bytes => saved(0, 1, bytes, user: none)))
  _ = replay.catch_up()
  expect replay.misfits() == 1 and replay.portal.sessions.values[0].kept_bytes == Size.largest()
}

test "a saved action is taken when its line arrives, and stops being counted" {
  Feed.send([sign_in(0, laptop, "ann")])
  var replay = restoring([saved(60, 2, 5)])
  Feed.read.answer_next(:broken("disk error"))
  _ = replay.catch_up()
  expect replay.misfits() == 0
  _ = replay.catch_up()
  expect replay.misfits() == 1
  Feed.send([tick(60)])
  _ = replay.catch_up()
  expect replay.misfits() == 0 and replay.quotas() == [1005]
}

test "with a speed, an action waits for its line, and none is counted before the end" {
  Feed.send([sign_in(0, laptop, "ann"), tick(60), tick(120)])

  // The clock passes the second one's time in the gap before its line.
  var replay = restoring([saved(60, 2, 5), saved(30, 2, 70)], speed: 60)
  for (elapsed, quota, misfits) in [(500ms, 1000, 0), (1s, 1005, 0), (2s, 1005, 1)] {
    _ = replay.catch_up(elapsed)
    expect replay.quotas() == [quota] and replay.misfits() == misfits
  }
}

test "a saved take-back fits only the latest extension that counts, and only once" {
  Feed.send([sign_in(0, laptop, "ann")])
  take_backs = [100, 30, 30].map(bytes => taken_back(saved(0, 1, bytes, by: "night")))
  var replay = restoring([saved(0, 1, 100), saved(0, 1, 30)] + take_backs)
  _ = replay.catch_up()
  expect replay.reasons()[2..] == ["desk1 added 100 B", "desk1 added 30 B", "night took back 30 B"]
  expect replay.quotas() == [1100] and replay.misfits() == 2
}

test "a saved take-back doesn't fit once a limit has passed, though nothing has checked it yet" {
  Feed.send([sign_in(0, laptop, "ann"), tick(1801)])
  var replay = restoring([saved(0, 1, 5), taken_back(saved(1801, 2, 5))])
  _ = replay.catch_up()
  expect replay.quotas() == [1005] and replay.misfits() == 1
}
