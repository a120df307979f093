// One line of the actions file, which is a JSON object. README.md describes the format.
import json { Json }
import ./entry { Username }
import ./mac { Mac }
import ./portal { Command }
import ./session { Extension, Signature }

pub type Kind = extend | end | take_back
pub type Operator = Text where not it.is_blank(), "can't be blank"
pub type LineNumber = Size where it >= 1

pub data Action {
  at: FeedTime,
  // The feed line that had been used most recently.
  after_line: LineNumber,
  action: Kind,
  mac: Mac,
  user: Username? = none,
  bytes: Extension? = none,
  by: Operator,
  note: Text? = none,
} where (action is :end) == (bytes is none), "an ending has no bytes, and the other actions do"

pub Action is Json { is_saved = true }

// A Moment by itself would be written with ".000". A time.Timestamp can't hold every time that the
// feed can, since an offset can take one past the year 9999.
pub data FeedTime { moment: Moment }

pub FeedTime is Shown {
  fn text(self) -> Text { "{@moment}".replace(".000Z", "Z") }
}

pub FeedTime is FromText {
  misfit = "must be a time"

  fn read(text: Str) -> FeedTime? {
    FeedTime { moment: try json.try_decode<Moment>(json.quote(text)) }
  }
}

// Whether a line has a command's kind and its amount.
pub spec fn Action.is_for(self, command: Command) -> Bool {
  match command {
    :extend(bytes) => @action is :extend and @bytes == bytes
    :take_back(bytes) => @action is :take_back and @bytes == bytes
    :end => @action is :end and @bytes is none
  }
}

// Returns a command as a line's `action` and `bytes`.
pub table kind_and_bytes(command: Command) -> (Kind, Extension?) {
  :extend(bytes)    => (:extend, bytes)
  :take_back(bytes) => (:take_back, bytes)
  :end              => (:end, none)
}

pub fn Action.command(self) -> Command {
  claim never panics
  claim @is_for(result)

  match (@action, @bytes) {
    (:extend, some(bytes)) => :extend(bytes)
    (:take_back, some(bytes)) => :take_back(bytes)
    (:end, _) => :end
    (:extend | :take_back, none) => panic("only an ending has no bytes")
  }
}

pub fn Action.signature(self) -> Signature { Signature { by: @by, note: @note else "" } }

// The line has no line break, even if the note does.
pub fn Action.line(self) -> Text { json.encode(self) }

pub data NotAnAction { line_number: Int, reason: Text }

pub NotAnAction is Shown {
  fn text(self) -> LogLine { "line {@line_number} isn't an action: {@reason}" }
}

const line_start = `{"at":"`

// Whether a crash could have left this of an action's line. A power cut can zero any of its bytes.
fn begins_like_a_line(contents: [u8]) -> Bool {
  for at, byte in contents.first_items(line_start.size) {
    if byte != 0 and byte != line_start[at] { return false }
  }

  true
}

// A last line that has no line break was never confirmed, so it's ignored. But if it's the only
// line, nothing else shows that the file is an actions file, and the next save would replace it.
pub fn parse_all(contents: [u8]) -> List<Action> {
  if not contents.has('\n') and not begins_like_a_line(contents) {
    fail NotAnAction { line_number: 1, reason: "it doesn't begin like one" }
  }

  var actions = List<Action>(), rest = contents
  while rest.cut('\n') is (line, some(after)) {
    actions.push(json.decode_saved<Action>(line) catch e {
      fail NotAnAction { line_number: actions.size + 1, reason: "{e}" }
    })

    rest = after
  }

  actions
}
