// Plays the feed into a portal, and keeps track of what couldn't be read.
import json
import streams
import system
import ./entry
import ./feed { Feed }
import ./portal { OutOfOrder, Portal }
import ./session { TooManyBytes }

pub data Skipped { count: Int, last_line: Size, last_reason: Text }

pub type Replay {
  pub portal: Portal = Portal.new(),
  pub readonly skipped: Skipped? = none,
  // Why the feed couldn't be read, the last time that was tried.
  pub readonly outage: Text? = none,
  lines: streams.LineReader = streams.LineReader.new(system.no_limit),
  unread: List<u8> = [],
  ends_mid_line: Bool = false,
}

pub fn Replay.new() -> Replay { Replay {} }

// Returns the number of the feed's last line, if that's still waiting for its line break.
pub fn Replay.unfinished_line(self) -> Int? {
  if @ends_mid_line { @lines.number + 1 } else { none }
}

// Applies every line that has arrived. Returns false if there were none.
pub fn Replay.catch_up(edit self) -> Bool {
  lines_before = @lines.number
  while @next_line() { @apply_line() }
  if @lines.number == lines_before { return false }

  @portal.check_limits()
  true
}

fn Replay.next_line(edit self) -> Bool {
  loop {
    has_line = @lines.next_from_buffer(edit @unread, ended: false) catch _ {
      panic("a line can be of any length")
    }

    if has_line { return true }
    if not @read_feed() { return false }
  }
}

// Returns false if there's nothing more to read for now.
fn Replay.read_feed(edit self) -> Bool {
  @outage = none
  match take Feed.read() {
    :bytes(chunk) | :cut_short(:bytes(chunk)) => {
      @ends_mid_line = (chunk.last() else return false) != '\n'
      @unread.append(chunk)
      return true
    }
    :caught_up | :cut_short(:caught_up) => {}
    :broken(why) | :cut_short(:broken(why)) => @outage = why
    :timed_out | :canceled | :malformed => @outage = "it didn't answer"
  }

  false
}

// One bad line mustn't hide all the guests after it, so it's skipped and counted.
fn Replay.apply_line(edit self) {
  line = @lines.line()
  if line.trim().is_empty() { return }
  @portal.apply(entry.parse(line)) catch e {
    @skip(match e {
      json.Error(problem) => "{problem}"
      OutOfOrder(_) => "its time is before an earlier line's"
      TooManyBytes(_) => "it has more bytes than a counter can hold"
    })
  }
}

fn Replay.skip(edit self, reason: Str) {
  count = (@skipped?.count else 0) + 1
  @skipped = Skipped { count, last_line: @lines.number, last_reason: reason }
}
