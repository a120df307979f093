// The state of the console, and what the operator can do to it.
import zone { Zone }
import ./portal { SessionId }
import ./replay { Replay }

pub type App {
  pub readonly replay: Replay,
  pub readonly zone: Zone,
  // Every session, in the order that they're listed.
  pub readonly rows: List<SessionId> = [],
  pub selected: Size = 0,
}

pub fn App.new(take replay: Replay, take zone: Zone) -> App { App { replay, zone } }

pub fn App.selected_session(self) -> SessionId? { @rows.get(@selected) }

// The selection stays on its session when rows come and go above it.
pub fn App.read_feed(edit self) {
  if not @replay.catch_up() { return }
  chosen = @selected_session()
  portal = @replay.portal
  @rows = portal.sessions.ids().sorted_by(id => {
    (portal.username(id) is none, portal.username(id) else "", portal.mac(id))
  })

  @selected = @rows.find_where(id => id == chosen) else 0
}
