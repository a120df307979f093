// Plays the feed and the saved actions into a portal.
import ./action { Action }
import ./date { Date }
import ./date_judge { DateJudge, is_late }
import ./entry { Entry }
import ./feed_reader { FeedReader, Line }
import ./pace { Pace, Speed }
import ./portal { Command, OutOfOrder, Portal, SessionId }
import ./saved_actions { SavedActions }
import ./session { Signature, TooManyBytes }

pub type Replay {
  pub readonly portal: Portal = Portal.new(),
  pub readonly reader: FeedReader = FeedReader.new(),
  judge: DateJudge = DateJudge.new(),
  // The number of the line that was used most recently. A line that waited is used out of order.
  pub readonly last_used: Size = 0,
  // With none, every line is applied as soon as it arrives.
  pace: Pace?,
  // A line whose date is believed, but whose time hasn't come.
  not_due: Line? = none,
  saved: SavedActions,
}
  claim @judge.waits_rightly(@portal.latest)
  claim if @judge.waiting is not none and @not_due is some(line) {
    is_late(line.entry, @portal.latest)
  }
  claim if @not_due is some(line) { @judge.believed.last() == line.entry }

  // The clock never runs ahead of the lines that have been believed, at any speed. So a tick isn't
  // over while any of its lines are still to come, and those can still win a tie with a limit.
  claim if @portal.latest is some(latest) {
    any line in @judge.believed { latest <= line.at }
  }

  // No saved action comes back once it has been tried.
  claim every method {
    every number: Int {
      not @saved.untried.has(number)
        or @saved.untried.get(number) == (old @saved).untried.get(number)
    }
  }

  claim every pub method { @follows(old self) }
  claim every pub method {
    if (old @portal).is_up_to_date() { @portal.is_up_to_date() }
  }

// Whether the portal has kept its rules of change since `earlier`, given the lines played since
// then.
pub spec fn Replay.follows(self, earlier: Replay) -> Bool {
  earlier.judge.believed.is_prefix_of(@judge.believed)
    and earlier.played() <= @played()
    and @portal.follows(
      earlier.portal,
      @judge.believed[earlier.played()..@played()].map(line => line.event),
    )
}

pub spec fn Replay.is_at_same_line(self, earlier: Replay) -> Bool {
  @judge.believed == earlier.judge.believed and @played() == earlier.played()
}

pub proof fn follows_in_turn(first: Replay, second: Replay, third: Replay) {
  require second.follows(first)
  require third.is_at_same_line(second) and third.portal.follows(second.portal, [])

  claim third.follows(first)
}

// Returns how many lines have had their turn.
spec fn Replay.played(self) -> Int { max(@judge.believed.size - Int(@not_due is not none), 0) }

pub fn Replay.new(speed: Speed? = none, take actions: List<Action> = []) -> Replay {
  Replay { pace: speed.map(Pace.new), saved: SavedActions.new(actions) }
}

// Returns how many saved actions don't fit this feed. Until its end, any of them still might.
pub fn Replay.misfits(self) -> Int {
  if @reader.has_reached_end { @saved.untaken } else { 0 }
}

// Returns the number of the feed's last line, if that has no line break yet.
pub fn Replay.unfinished_line(self) -> Int? {
  if @not_due is none { @reader.unfinished_line() } else { none }
}

// Returns the number of the line that's more than a day ahead, while that waits for the next.
pub fn Replay.waiting_line(self) -> Int? { @judge.waiting?.number }

// Applies every line that's due once the replay has run for `elapsed`. Returns false if nothing
// was applied.
pub fn Replay.catch_up(edit self, elapsed: Duration = 0s) -> Bool {
  claim result or identical(@portal, old @portal)

  // A line that can't be read, or whose date isn't believed, leaves the portal as it was.
  claim if old @not_due is none and @judge.believed == old @judge.believed {
    identical(@portal, old @portal)
  }

  var has_applied = false
  while (@not_due.take() else @next_believed()) is some(line) {
    invariant @follows(old self)

    has_applied = true
    if @position(line.entry, elapsed) is some(now)
        and now < line.entry.at.tick
        and not @will_be_skipped(line.entry) {
      // Sessions go idle and expire in the gaps between lines too.
      _ = @apply(Line { ..line, entry: Entry { at: Date.rounded_down(now), event: :tick } })
      @not_due = line
      break
    }

    @play(line)
  }

  if has_applied { @portal.check_limits() }
  has_applied
}

// Returns false if the session refuses.
pub fn Replay.perform(edit self, id: SessionId, command: Command, signature: Signature?) -> Bool {
  require @portal.sessions.has(id)

  @portal.perform(id, command, signature)
}

// Whether a line that's ahead of the clock is sure to be refused, so that the gap up to it isn't
// played. Nothing that happens in a gap changes a counter.
fn Replay.will_be_skipped(self, line: Entry) -> Bool {
  line.event is :traffic(report) and @portal.would_overflow(report)
}

// Returns how far into the feed a replay that has a speed has got.
fn Replay.position(edit self, next: Entry, elapsed: Duration) -> Moment? {
  edit pace = @pace else return none
  pace.position(next.at.tick, elapsed)
}

fn Replay.next_believed(edit self) -> Line? {
  proved require @not_due is none

  claim before DateJudge.next(_, _, latest) { latest == (old @portal).latest }

  @judge.next(edit @reader, @portal.latest)
}

// Uses a line unless it's skipped, and then takes the actions that were saved just after it.
fn Replay.play(edit self, line: Line) {
  proved require @judge.believed.last() == line.entry
  proved require @judge.waiting is none or is_late(line.entry, @portal.latest)

  claim @portal.follows(old @portal, [line.entry.event])
  claim before SavedActions.restore(_, _, number) {
    last Replay.apply(_, line) returned true and number == line.number
  }

  claim if Replay.apply returned true { @last_used == line.number }

  if not @apply(line) { return }
  @last_used = line.number
  @saved.restore(edit @portal, line.number)
}

// Returns false if the line was skipped.
fn Replay.apply(edit self, line: Line) -> Bool {
  proved require @judge.believed.last() is some(latest) and line.entry.at <= latest.at
  proved require @judge.waiting is none or is_late(line.entry, @portal.latest)

  @portal.apply(line.entry) catch e {
    @reader.skip(line.number, match e {
      OutOfOrder(_) => "its time is before an earlier line's"
      TooManyBytes(_) => "it has more bytes than a counter can hold"
    })

    return false
  }

  true
}
