// Runs the view with no terminal, for tests. A fake feed stands in for the gateway.
import zone { Zone }
import extra/term_ui as ui
import extra/tui
import ./action_file { ActionFile }
import ./app { App }
import ./fake_feed { FakeFeed }
import ./feed { Feed }
import ./feed_lines { connect, laptop, mb, phone, sign_in, tablet, traffic }
import ./pace { Speed }
import ./replay { Replay }
import ./view { feed_interval }

with Feed = FakeFeed.new()

pub const up = "\x1b[A"
pub const down = "\x1b[B"
pub const escape = "\x1b"

pub const ann_online: List<Text> = [sign_in(0, laptop, "ann", 500 * mb)]
pub const ann_near_quota: List<Text> = ann_online + [traffic(60, laptop, 0, 490 * mb)]

// A generated choice among the laptop, the phone and the tablet.
pub type Device = Int where 0 <= it < 3

pub data Desk { app: App, terminal: ui.Session, frame: tui.Frame = tui.Frame.new((0, 0)) }

pub fn desk_of(take app: App, lines: [Text]) -> Desk {
  var desk = Desk { app, terminal: ui.Session.new((80, 24)) }
  desk.press("")
  desk.receive(lines)
  desk
}

pub fn desk_after(lines: [Text], speed: Speed? = none) -> Desk {
  desk_of(App.new(Replay.new(speed), Zone.new_utc()), lines)
}

// Ann's laptop has run out of quota, her phone is active, and nobody has signed in on the tablet.
pub fn open_desk() -> Desk {
  desk_after([
    connect(0, laptop, "Laptop"),
    sign_in(10, laptop, "ann"),
    sign_in(20, phone, "ann"),
    connect(30, tablet, "Tablet"),
    traffic(40, laptop, 200, 800),
  ])
}

// The operator is desk1, and saves to the file "actions".
pub fn saving_desk(lines: [Text]) -> Desk {
  (file, actions) = ActionFile.open("actions")
  desk_of(App.new(Replay.new(none, actions), Zone.new_utc(), :on(file, "desk1")), lines)
}

// Drops the console, and opens the first session in a new one.
pub fn restarted(take desk: Desk, lines: [Text]) -> Desk {
  _ = take desk
  var next = saving_desk(lines)
  next.press("\r")
  next
}

pub fn Desk.press(edit self, keys: Str) {
  @terminal.send_keys(keys)
  @frame =
    @terminal.render((edit provider) => with ui.View = edit provider { view.show(edit @app) })
}

pub fn Desk.receive(edit self, lines: [Text]) {
  Feed.send(lines)
  @terminal.advance(feed_interval)
  @press("")
}

// Runs of spaces count as one.
pub fn Desk.shows(self, text: Str) -> Bool { @frame.text().words().list().join(" ").contains(text) }

pub fn Desk.highlights(self, text: Str) -> Bool { ui.highlighted_text(@frame).contains(text) }

// Whether the search is on the screen, with just this text.
pub fn Desk.searches_for(self, text: Str) -> Bool {
  @shows("│Find {text} │") and @app.query == text
}

// Returns the history's rows that are in view, each as its time, its state and its reason.
pub fn Desk.history(self) -> List<Text> {
  rows = @frame.text().lines().filter(line => line.starts_with("│Jan"))
  rows.map(row => {
    words = row.words().list()
    words[2..words.size - 1].join(" ")
  })
}

// Whether these are the last reasons that the open session's history shows.
pub fn Desk.history_ends_with(self, reasons: [Text]) -> Bool {
  @history().last_items(reasons.size).map(row => row.words().list()[2..].join(" ")) == reasons
}
