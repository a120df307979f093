// Compares the replay of a disorderly feed with a slow model of which lines are used, and when. The
// model remembers every line, and only gives its portal lines that are in order.
import io
import json
import system { FakeDisk }
import time
import zone { Zone }
import ./action { Action }
import ./action_file { ActionFile }
import ./action_lines { saved, taken_back }
import ./app { App }
import ./date { Date }
import ./entry { Entry }
import ./fake_feed { FakeFeed }
import ./feed { Feed }
import ./feed_lines {
  connect, day, everyone, forget, laptop, moment, phone, sign_in, sign_out, tick, traffic,
  with_fraction,
}
import ./feed_reader { Skipped }
import ./portal { Command, Portal }
import ./replay { Replay }

with Feed = FakeFeed.new(), Fs, Disk, FileInfo, FileControl = FakeDisk.new()

// How a line's date differs from that of the line before.
table Shift | seconds: Int {
  same      | 0
  on_1      | 1
  on_2      | 2
  on_4      | 4
  back_1    | -1
  back_2    | -2
  back_5    | -5
  back_6    | -6
}

type Happening =
  | ticks
  | connects
  | signs_in(is_ann: Bool)
  | sends_half
  | receives_half
  | fills_counter
  | signs_out
  | is_forgotten

type Step =
  | line(Shift, is_laptop: Bool, Happening)
  // This is about a day ahead. If the gap isn't real, later lines go on from the one before it.
  | jump(Shift, is_real: Bool, Happening)
  | repeat(lines_back: u8)
  | nonsense

// Limits are short, so that they often fall between a late line's date and the feed's time.
fn line_of(second: Int, mac: Str, happening: Happening) -> Text {
  match happening {
    :ticks => tick(second)
    :connects => connect(second, mac, "")
    :signs_in(is_ann) => sign_in(second, mac, if is_ann { "ann" } else { "bob" }, idle_limit: 3)
    :sends_half => traffic(second, mac, 500, 0)
    :receives_half => traffic(second, mac, 0, 500)
    :fills_counter => traffic(second, mac, Size.largest(), 0)
    :signs_out => sign_out(second, mac)
    :is_forgotten => forget(second, mac)
  }
}

table Fraction | digits: Str {
  zero         | "000"
  least        | "000000001"
  tenth        | "1"
  padded_tenth | "100000"
  most         | "999999999"
}

// The steps take the fractions in turn. With none, every date is a whole second.
fn feed_of(steps: [Step], fractions: [Fraction] = []) -> List<Text> {
  var lines: List<Text> = [traffic(0, phone, 1, 0)], second = 0
  for at, step in steps {
    fraction = if fractions.is_empty() { Fraction.zero } else { fractions[at % fractions.size] }
    lines.push(match step {
      :line(shift, is_laptop, happening) => {
        second += shift.seconds
        with_fraction(
          line_of(second, if is_laptop { laptop } else { phone }, happening),
          fraction.digits,
        )
      }
      :jump(shift, is_real, happening) => {
        ahead = second + day + shift.seconds
        if is_real { second = ahead }
        with_fraction(line_of(ahead, laptop, happening), fraction.digits)
      }
      :repeat(lines_back) => lines[lines.size - 1 - lines_back % lines.size]
      :nonsense => "nonsense\n"
    })
  }

  lines
}

fn device_of(line: Entry) -> Text? {
  match line.event {
    :connect(device) => "{device.mac}"
    :sign_in(request) => "{request.mac}"
    :traffic(report) => "{report.mac}"
    :sign_out(device) | :forget(device) => "{device.mac}"
    :tick => none
  }
}

const billion = 1_000_000_000

// The model reads each date for itself, in nanoseconds since 1970, so as not to share the parser's.
data Written { at: Int, entry: Entry }

fn read_line(text: Str) -> Written {
  parsed = entry.parse(text)
  (seconds, nanos) = json.parse(text).at("at").decode<time.Timestamp>().to_parts()
  Written { at: seconds * billion + nanos, entry: parsed }
}

fn tick_of(date: Int) -> Moment { Moment.from_seconds(date / billion) }

data Model {
  portal: Portal = Portal.new(),
  used: List<Written> = [],
  skipped: Skipped? = none,
  // A line that's more than a day ahead, and its number.
  waiting: (Size, Written)? = none,
  saved: List<Action> = [],
  taken: Int = 0,
}

fn Model.skip(edit self, number: Size, reason: Str) {
  @skipped = Skipped { count: (@skipped?.count else 0) + 1, last_line: number, last_reason: reason }
}

fn Model.latest(self) -> Int? { @used.map(line => line.at).max() }

fn Model.is_overtaken(self, line: Written) -> Bool {
  device = device_of(line.entry) else return false
  @used.any(earlier => device_of(earlier.entry) == device and line.at <= earlier.at)
    or @portal.sessions.ids().any(id => {
      "{@portal.mac(id)}" == device and @portal.sessions.at(id).history.any(change => {
        change.reason is :idle_limit(_) | :time_limit(_) and change.at >= tick_of(line.at)
      })
    })
}

fn Model.judge(edit self, number: Size, line: Written) {
  now = @latest() else line.at
  if line.at < now and (line.at < now - 5 * billion or @is_overtaken(line)) {
    return @skip(number, "its time is before an earlier line's")
  }

  @portal.apply(Entry { ..line.entry, at: Date { tick: tick_of(max(line.at, now)) } }) catch _ {
    return @skip(number, "it has more bytes than a counter can hold")
  }

  @portal.check_limits()
  @used.push(line)
  for action in @saved.filter(action => action.after_line == number) { @take_again(action) }
}

fn Model.take_again(edit self, action: Action) {
  id = @portal.sessions.ids().first_where(id => {
    @portal.mac(id) == action.mac and @portal.username(id) == action.user
  }) else return

  if action.at.moment != @portal.now() { return }
  command: Command = match (action.action, action.bytes) {
    (:extend, some(bytes)) => :extend(bytes)
    (:take_back, some(bytes)) => :take_back(bytes)
    else => :end
  }

  if @portal.perform(id, command, action.signature()) { @taken += 1 }
}

fn model_after(lines: [Text], actions: [Action]) -> Model {
  var model = Model { saved: actions }
  for at, text in lines {
    line = read_line(text) catch e {
      model.skip(at + 1, "{e}")
      continue
    }

    if model.latest() is some(now) and line.at < now {
      model.judge(at + 1, line)
      continue
    }

    if model.waiting.take() is some((number, ahead)) {
      if line.at < ahead.at - 5 * billion {
        model.skip(number, "it's dated too far ahead")
      } else {
        model.judge(number, ahead)
      }
    }

    if model.latest() is some(now) and line.at > now + day * billion {
      model.waiting = (at + 1, line)
    } else {
      model.judge(at + 1, line)
    }
  }

  model
}

fn expect_agreement(lines: [Text], batch_size: Int, is_paced: Bool, actions: [Action] = []) {
  var replay = Replay.new(if is_paced { some(1) } else { none }, actions), elapsed = 0s
  for batch in lines.chunks(batch_size) {
    Feed.send(batch)
    _ = replay.catch_up(elapsed)
    elapsed += 1s
  }

  // It's looked at in the gaps too, since that's when a speed moves the clock.
  for pause in List.filled(lines.size * 4, 1s) + List.filled(lines.size * 4, 7h) {
    elapsed += pause
    _ = replay.catch_up(elapsed)
  }

  (actual, model) = (replay.portal, model_after(lines, actions))
  expect replay.misfits() == actions.size - model.taken
  expect replay.reader.skipped == model.skipped
  expect replay.waiting_line() == model.waiting?.0
  expect actual.now() == model.portal.now()
  expect everyone(actual) == everyone(model.portal)
  expect actual.sessions.values == model.portal.sessions.values
}

test "any feed ends as the model says, at once or as it grows, and with or without a speed" (
  steps: List<Step>,
) {
  lines = feed_of(steps)
  for batch_size in [1, 3, lines.size] {
    for is_paced in [false, true] { expect_agreement(lines, batch_size, is_paced) }
  }
}

test "so does any feed whose dates have fractions of a second" (turns: List<(Step, Fraction)>) {
  lines = feed_of(turns.map(((step, _)) => step), turns.map(((_, fraction)) => fraction))
  for batch_size in [1, lines.size] {
    for is_paced in [false, true] { expect_agreement(lines, batch_size, is_paced) }
  }
}

// A drawn feed seldom lands on the very second of a limit.
test "a late line is judged as the model says, at each second around a limit and another line" {
  happening = each(Happening.signs_in(true), :sends_half, :signs_out, :is_forgotten)
  between = each(Happening.ticks, :receives_half, :signs_out, :is_forgotten)
  start = [sign_in(0, laptop, "ann", idle_limit: 3), line_of(1, laptop, between), tick(each(2..9))]
  late = line_of(each(0..6), laptop, happening)
  expect_agreement(start + [late, late], each(1, 5), is_paced: false)
}

test "a jump is judged as the model says, at each second around a day and around the next line" {
  jump = day + each(0, 1)
  next = jump + each(-day, -6, -5, -1, 0, day, day + 1)
  lines = [
    sign_in(0, laptop, "ann"),
    sign_in(jump, phone, "bob"),
    "nonsense\n",
    traffic(next, each(laptop, phone), 1, 0),
    tick(each(1, next)),
  ]
  expect_agreement(lines, each(1, 5), is_paced: each(false, true))
}

test "a line is judged as the model says, at each second around the feed's time while one waits" {
  lines = [
    sign_in(0, laptop, "ann"),
    tick(10),
    sign_in(2 * day, phone, "bob"),
    traffic(each(4..12), laptop, 1, 0),
    tick(each(10, 2 * day)),
  ]
  expect_agreement(lines[..each(4, 5)], each(1, 5), is_paced: each(false, true))
}

fn with_each_fraction(line: Str) -> Text { with_fraction(line, each("000", "5", "500000001")) }

test "a late line is judged as the model says, at each fraction around a limit and other lines" {
  start = [
    with_fraction(sign_in(0, laptop, "ann", idle_limit: 3), "5"),
    with_fraction(traffic(each(1, 4), laptop, 0, 1), "5"),
    with_fraction(tick(each(4, 5, 9)), "5"),
  ]
  late = with_each_fraction(traffic(each(1, 3, 4), laptop, 0, 500))
  expect_agreement(start + [late, late], each(1, 5), is_paced: each(false, true))
}

test "a jump is judged as the model says, at each fraction around a day and around the next line" {
  lines = [
    with_fraction(sign_in(0, laptop, "ann"), "5"),
    with_each_fraction(sign_in(day + each(0, 1), phone, "bob")),
    with_each_fraction(traffic(each(0, day - 4), laptop, 1, 0)),
  ]
  expect_agreement(lines, each(1, 3), is_paced: each(false, true))
}

type Whose = ann | bob | nobody
type Deed = extends | extends_most | ends

table bytes_of(deed: Deed) -> Int? {
  :extends      => 500
  :extends_most => Size.largest()
  :ends         => none
}

// It's dated about when its line is, so that it often fits and often doesn't.
data Guess { line: u8, is_exact: Bool, shift: Shift, is_laptop: Bool, whose: Whose, deed: Deed }

// Whether an extension's line is followed or replaced by one that takes it back.
type Sequel = no_take_back | next | instead

fn action_of(guess: Guess, lines: [Text], by: Str) -> Text {
  at = guess.line % (lines.size + 1)
  written = entry.parse(lines.get(at) else tick(0)) catch _ { entry.parse(tick(0)) }
  second = (written.at.tick - moment(0)).seconds()
    + if guess.is_exact { 0 } else { guess.shift.seconds }
  user = if guess.whose is :nobody { none } else { some(guess.whose.name) }
  saved(
    second,
    at + 1,
    bytes_of(guess.deed),
    if guess.is_laptop { laptop } else { phone },
    user,
    by,
  )
}

test "any saved actions are taken or counted as the model says, with or without a speed" (
  steps: List<Step>,
  guesses: List<(Guess, Sequel)>,
) {
  lines = feed_of(steps)
  var file = ""
  for at, (guess, sequel) in guesses {
    line = action_of(guess, lines, "desk{at}")
    if sequel is not :instead { file.add(line) }
    if sequel is not :no_take_back { file.add(taken_back(line)) }
  }

  for batch_size in [1, lines.size] {
    for is_paced in [false, true] {
      expect_agreement(lines, batch_size, is_paced, action.parse_all(file))
    }
  }
}

fn console_after(lines: [Text], operator: Str) -> App {
  (file, actions) = ActionFile.open("actions")
  var console = App.new(Replay.new(none, actions), Zone.new_utc(), :on(file, operator))
  Feed.send(lines)
  console.read_feed(0s)
  console
}

// With no deed, it's a take-back.
type Move = acts(row: u8, Deed?, note: Text) | finds_disk_full(row: u8, Deed?) | restarts

fn act(edit console: App, row: u8, choice: Deed?, note: Str) {
  if console.ranking.ids.is_empty() { return }
  console.open(console.ranking.ids[row % console.ranking.ids.size])
  console.typed_note = note
  deed = choice else return console.perform(:take_back(console.latest_extension() else 500))
  console.perform(if bytes_of(deed) is some(bytes) { :extend(bytes) } else { :end })
}

test "whatever the operator does, a restart or a replay shows what the console did" (
  turns: List<(Step, List<Move>)>,
  fractions: List<Fraction>,
) {
  lines = feed_of(turns.map(((step, _)) => step), each([], fractions))
  var console = console_after(lines[..1], "desk"), file = ""
  for at, (_, moves) in turns {
    Feed.send([lines[at + 1]])
    console.read_feed(0s)
    for move in moves.first_items(3) {
      before = copy console.replay.portal
      match move {
        :acts(row, deed, note) => act(edit console, row, deed, note)
        :finds_disk_full(row, deed) => {
          room = replace(edit Fs.free_bytes, 0)
          act(edit console, row, deed, "")
          Fs.free_bytes = room
        }
        :restarts => {
          _ = take console
          console = console_after(lines[..at + 2], "desk{at}")
          expect everyone(console.replay.portal) == everyone(before)
        }
      }

      // A session changes if, and only if, a line is added.
      earlier = replace(edit file, io.read_text("actions"))
      has_changed = console.replay.portal.sessions.values != before.sessions.values
      expect file.starts_with(earlier)
        and file.count("\n") == earlier.count("\n") + Int(has_changed)
    }
  }

  actions = action_file.read("actions")
  model = model_after(lines, actions)
  expect console.replay.portal.sessions.values == model.portal.sessions.values
  expect model.taken == actions.size and console.replay.misfits() == 0
  for is_paced in [false, true] { expect_agreement(lines, lines.size, is_paced, actions) }
}
