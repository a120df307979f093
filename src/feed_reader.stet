// Splits the feed's bytes into lines and parses them, and keeps track of what couldn't be read.
import streams
import system
import ./entry { Entry }
import ./feed { Feed }

pub data Line { number: Size, entry: Entry }

pub data Skipped { count: Int, last_line: Size, last_reason: Text }

pub type FeedReader {
  // This counts every line that was skipped, whether here or after it had been parsed.
  pub readonly skipped: Skipped? = none,
  // Why the feed couldn't be read, the last time that was tried.
  pub readonly outage: Text? = none,
  pub readonly has_reached_end: Bool = false,
  lines: streams.LineReader = streams.LineReader.new(system.no_limit),
  unread: List<u8> = [],
  ends_mid_line: Bool = false,
}

pub fn FeedReader.new() -> FeedReader { FeedReader {} }

// Returns the next line that can be parsed, or none if there's no more for now.
pub fn FeedReader.next(edit self) -> Line? {
  claim if result is some(line) { last entry.parse returned line.entry }

  while @next_line() {
    number = @lines.number
    text = @lines.line()
    if text.trim().is_empty() { continue }
    parsed = entry.parse(text) catch e {
      @skip(number, "{e}")
      continue
    }

    return Line { number, entry: parsed }
  }

  none
}

// Returns the number of the feed's last line, if that has no line break yet. Ask only once `next`
// has returned none, since a chunk can end anywhere in the lines that are still unread.
pub fn FeedReader.unfinished_line(self) -> Int? {
  if @ends_mid_line { @lines.number + 1 } else { none }
}

// One bad line mustn't hide all the guests after it, so it's skipped and counted.
pub fn FeedReader.skip(edit self, number: Size, reason: Str) {
  count = (@skipped?.count else 0) + 1
  @skipped = Skipped { count, last_line: number, last_reason: reason }
}

fn FeedReader.next_line(edit self) -> Bool {
  loop {
    has_line = @lines.next_from_buffer(edit @unread, ended: false) catch _ {
      panic("a line can be of any length")
    }

    if has_line { return true }
    if not @read_feed() { return false }
  }
}

// Returns false if there's nothing more to read for now.
fn FeedReader.read_feed(edit self) -> Bool {
  @outage = none
  match take Feed.read() {
    :bytes(chunk) | :cut_short(:bytes(chunk)) => {
      @ends_mid_line = (chunk.last() else return false) != '\n'
      @unread.append(chunk)
      return true
    }
    :caught_up | :cut_short(:caught_up) => @has_reached_end = true
    :broken(why) | :cut_short(:broken(why)) => @outage = why
    :timed_out | :canceled | :malformed => @outage = "it didn't answer"
  }

  false
}
