// Plays the feed and the saved actions into a portal.
import ./action { Action }
import ./date { Date }
import ./date_judge { DateJudge, is_late }
import ./entry { Entry }
import ./feed_reader { FeedReader, Line }
import ./portal { Command, OutOfOrder, Portal, SessionId, max_lateness }
import ./session { Signature, TooManyBytes }

// How many of the feed's seconds pass in each real one.
pub type Speed = Int where it >= 1

pub type Replay {
  pub readonly portal: Portal = Portal.new(),
  pub readonly reader: FeedReader = FeedReader.new(),
  judge: DateJudge = DateJudge.new(),
  // The number of the line that was used most recently. A line that waited is used out of order.
  pub readonly last_used: Size = 0,
  // With no speed, every line is applied as soon as it arrives.
  speed: Speed?,
  first_line_at: Moment? = none,
  // A line whose date is believed, but whose time hasn't come.
  not_due: Line? = none,
  // The saved actions whose feed lines haven't been used, by the number of that line.
  saved: Map<Int, List<Action>> = Map(),
  // How many saved actions haven't been taken, whether or not they've been tried.
  untaken: Int = 0,
}
  claim @judge.waits_rightly(@portal.latest)
  claim if @judge.waiting is not none and @not_due is some(line) {
    is_late(line.entry, @portal.latest)
  }
  claim if @not_due is some(line) { @judge.believed.last() == line.entry }

  claim every number, actions in @saved {
    every saved in actions { saved.after_line == number }
  }

  // The clock never runs ahead of the lines that have been believed, at any speed. So a tick isn't
  // over while any of its lines are still to come, and those can still win a tie with a limit.
  claim if @portal.latest is some(latest) {
    any line in @judge.believed { latest <= line.at }
  }

  // No saved action comes back once it has been tried.
  claim every method {
    every number: Int {
      not @saved.has(number) or @saved.get(number) == (old @saved).get(number)
    }
  }

  claim every pub method { @follows(old self) }
  claim every pub method {
    if (old @portal).is_up_to_date() { @portal.is_up_to_date() }
  }

// Whether the portal has kept its rules of change since `earlier`, given the lines played since
// then.
pub spec fn Replay.follows(self, earlier: Replay) -> Bool {
  earlier.judge.believed.is_prefix_of(@judge.believed)
    and earlier.played() <= @played()
    and @portal.follows(
      earlier.portal,
      @judge.believed[earlier.played()..@played()].map(line => line.event),
    )
}

pub spec fn Replay.is_at_same_line(self, earlier: Replay) -> Bool {
  @judge.believed == earlier.judge.believed and @played() == earlier.played()
}

pub proof fn follows_in_turn(first: Replay, second: Replay, third: Replay) {
  require second.follows(first)
  require third.is_at_same_line(second) and third.portal.follows(second.portal, [])

  claim third.follows(first)
}

// Returns how many lines have had their turn.
spec fn Replay.played(self) -> Int { max(@judge.believed.size - Int(@not_due is not none), 0) }

pub fn Replay.new(speed: Speed? = none, take actions: List<Action> = []) -> Replay {
  var replay = Replay { speed, untaken: actions.size }
  for saved in take actions { replay.saved.get_or_insert(saved.after_line, []).push(saved) }
  replay
}

// Returns how many saved actions don't fit this feed. Until its end, any of them still might.
pub fn Replay.misfits(self) -> Int {
  if @reader.has_reached_end { @untaken } else { 0 }
}

// Returns the number of the feed's last line, if that has no line break yet.
pub fn Replay.unfinished_line(self) -> Int? {
  if @not_due is none { @reader.unfinished_line() } else { none }
}

// Returns the number of the line that's more than a day ahead, while that waits for the next.
pub fn Replay.waiting_line(self) -> Int? { @judge.waiting?.number }

// Applies every line that's due once the replay has run for `elapsed`. Returns false if nothing
// was applied.
pub fn Replay.catch_up(edit self, elapsed: Duration = 0s) -> Bool {
  claim result or identical(@portal, old @portal)

  // A line that can't be read, or whose date isn't believed, leaves the portal as it was.
  claim if old @not_due is none and @judge.believed == old @judge.believed {
    identical(@portal, old @portal)
  }

  var has_applied = false
  while (@not_due.take() else @next_believed()) is some(line) {
    invariant @follows(old self)

    has_applied = true
    if @position(line.entry, elapsed) is some(now)
        and now < line.entry.at.tick
        and not @will_be_skipped(line.entry) {
      // Sessions go idle and expire in the gaps between lines too.
      _ = @apply(Line { ..line, entry: Entry { at: Date.rounded_down(now), event: :tick } })
      @not_due = line
      break
    }

    @play(line)
  }

  if has_applied { @portal.check_limits() }
  has_applied
}

// Returns false if the session refuses.
pub fn Replay.perform(edit self, id: SessionId, command: Command, signature: Signature?) -> Bool {
  require @portal.sessions.has(id)

  @portal.perform(id, command, signature)
}

// Whether a line that's ahead of the clock is sure to be refused, so that the gap up to it isn't
// played. Nothing that happens in a gap changes a counter.
fn Replay.will_be_skipped(self, line: Entry) -> Bool {
  line.event is :traffic(report) and @portal.would_overflow(report)
}

// Returns how far into the feed a replay that has a speed has got.
fn Replay.position(edit self, next: Entry, elapsed: Duration) -> Moment? {
  speed = try @speed
  start = @first_line_at else next.at.tick
  @first_line_at = start
  start + elapsed * speed
}

fn Replay.next_believed(edit self) -> Line? {
  proved require @not_due is none

  claim before DateJudge.next(_, _, latest) { latest == (old @portal).latest }

  @judge.next(edit @reader, @portal.latest)
}

// Uses a line unless it's skipped, and then takes the actions that were saved just after it.
fn Replay.play(edit self, line: Line) {
  proved require @judge.believed.last() == line.entry
  proved require @judge.waiting is none or is_late(line.entry, @portal.latest)

  claim @portal.follows(old @portal, [line.entry.event])
  claim before Replay.restore(replay) {
    last Replay.apply(_, line) returned true and replay.last_used == line.number
  }

  if not @apply(line) { return }
  @last_used = line.number
  @restore()
}

// Returns false if the line was skipped.
fn Replay.apply(edit self, line: Line) -> Bool {
  proved require @judge.believed.last() is some(latest) and line.entry.at <= latest.at
  proved require @judge.waiting is none or is_late(line.entry, @portal.latest)

  @portal.apply(line.entry) catch e {
    @reader.skip(line.number, match e {
      OutOfOrder(_) => "its time is before an earlier line's"
      TooManyBytes(_) => "it has more bytes than a counter can hold"
    })

    return false
  }

  true
}

fn Replay.restore(edit self) {
  claim @portal.follows(old @portal, []) and @portal.now == old @portal.now

  // Each is tried just after its own line, and is then gone, so it can't be taken again.
  claim before Replay.take_again(_, saved) { saved.after_line == old @last_used }
  claim Replay.take_again.calls.size == ((old @saved).get(@last_used)?.size else 0)
  claim every number: Int {
    @saved.get(number) == if number == @last_used { none } else { (old @saved).get(number) }
  }

  for saved in @saved.swap_remove(@last_used) else return {
    if @take_again(saved) { @untaken -= 1 }
  }
}

// Returns false if the action doesn't fit, as when it was saved with another feed.
fn Replay.take_again(edit self, saved: Action) -> Bool {
  claim @portal.follows(old @portal, []) and @portal.now == old @portal.now

  // It changes only the session that it names, and only at the time that it gives.
  claim every id: SessionId {
    if (old @portal).sessions.has(id)
        and @portal.sessions.get(id) != (old @portal).sessions.get(id) {
      @portal.now == saved.at.moment
        and @portal.mac(id) == saved.mac
        and @portal.username(id) == saved.user
    }
  }

  if @portal.now != saved.at.moment { return false }
  id = @portal.find(saved.mac, saved.user) else return false
  @portal.perform(id, saved.command(), saved.signature())
}
