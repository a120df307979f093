// Decides which lines' dates to believe. The clock never goes back, so a wrong date that moved it
// would shut out every line after it.
import ./date { Date }
import ./entry { Entry }
import ./feed_reader { FeedReader, Line }
import ./portal { max_lateness }

// How far a line can move the clock before the next one has agreed with it.
const max_jump = 24h

pub type DateJudge {
  // A line that's more than `max_jump` ahead, and has only late lines after it so far.
  pub readonly waiting: Line? = none,
  // The line that agreed with such a line. It's judged once that one has had its turn.
  unjudged: Line? = none,
  // Every line that the reader has parsed, in order.
  parsed: ProofOnly<List<Entry>> = proof_only([]),
  // Those whose dates have been believed, in the order that they were.
  pub readonly believed: ProofOnly<List<Entry>> = proof_only([]),
}
  claim every line in @believed { @parsed.has(line) }
  claim @waiting is none or @unjudged is none
  claim if @unjudged is some(line) { @parsed.last() == line.entry }

// Whether a line is dated before `latest`, which is the latest date of any line that was used.
pub spec fn is_late(line: Entry, latest: Date?) -> Bool { latest is some(date) and line.at < date }

// Whether the line that's waiting, if one is, has only late lines after it.
pub spec fn DateJudge.waits_rightly(self, latest: Date?) -> Bool {
  if @waiting is some(line) {
    latest is some(date) and last_on_time(@parsed, date) == line.entry
  }
}

// Returns the last of these lines that isn't dated before `latest`.
spec fn last_on_time(lines: [Entry], latest: Date) -> Entry? {
  last = try lines.last()
  if last.at >= latest { last } else { last_on_time(lines[..lines.size - 1], latest) }
}

pub fn DateJudge.new() -> DateJudge { DateJudge {} }

// Returns the next line whose date is believed, given the latest date of any line that was used.
pub fn DateJudge.next(edit self, edit reader: FeedReader, latest: Date?) -> Line? {
  proved require @waits_rightly(latest)

  claim @waits_rightly(latest)
  claim if result is some(line) {
    @believed == old @believed + [line.entry]
  } else {
    @believed == old @believed
  }

  // No line moves the clock by more than a day, unless the next that isn't late agrees with it.
  claim if result is some(line) and latest is some(date) and line.entry.at > date.plus(24h) {
    @parsed.size >= 2
      and last_on_time(@parsed[..@parsed.size - 1], date) == line.entry
      and @parsed[@parsed.size - 1].at >= line.entry.at.plus(-5s)
  }

  // Late lines don't settle one that's waiting, and they're the only ones that pass it.
  claim if old @waiting is some(ahead) and @waiting != ahead {
    any at in (old @parsed).size..@parsed.size { not is_late(@parsed[at], latest) }
  }

  claim if result is some(line) and @waiting is not none { is_late(line.entry, latest) }

  var held = @waiting.take()
  while (@unjudged.take() else @next_parsed(edit reader)) is some(line) {
    // A late line is out of order itself, so it can't say whether a gap is real.
    is_behind = latest is some(date) and line.entry.at < date
    if not is_behind and held.take() is some(ahead) {
      if line.entry.at >= ahead.entry.at.plus(-max_lateness) {
        @unjudged = line
        @believed = proof_only(@believed + [ahead.entry])
        return ahead
      }

      reader.skip(ahead.number, "it's dated too far ahead")
    }

    if latest is some(date) and line.entry.at > date.plus(max_jump) {
      held = line
      continue
    }

    @waiting = held
    @believed = proof_only(@believed + [line.entry])
    return line
  }

  @waiting = held
  none
}

fn DateJudge.next_parsed(edit self, edit reader: FeedReader) -> Line? {
  proved require @waiting is none and @unjudged is none

  claim if result is some(line) {
    @parsed == old @parsed + [line.entry] and last entry.parse returned line.entry
  } else {
    @parsed == old @parsed
  }

  line = try reader.next()
  @parsed = proof_only(@parsed + [line.entry])
  line
}
