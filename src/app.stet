// The state of the console, and what the operator can do to it.
import zone { Zone }
import ./portal { SessionId }
import ./replay { Replay }
import ./search { Ranking }

// The session that the operator has opened.
pub type Details { pub readonly id: SessionId, pub readonly device_row: Size }

pub type App {
  pub readonly replay: Replay,
  pub readonly zone: Zone,
  pub readonly query: Text = "",
  pub readonly ranking: Ranking = Ranking {},
  pub selected: Size = 0,
  pub readonly details: Details? = none,
  pub notice: Text = "",
}

pub fn App.new(take replay: Replay, take zone: Zone) -> App { App { replay, zone } }

pub fn App.selected_session(self) -> SessionId? { @ranking.ids.get(@selected) }

// The selection stays on its session when rows come and go above it.
pub fn App.read_feed(edit self) {
  if not @replay.catch_up() { return }
  chosen = @selected_session()
  @ranking = search.rank(@replay.portal, @query)
  @selected = @ranking.ids.find_where(id => id == chosen) else 0

  if @details is some(details) and not @replay.portal.sessions.has(details.id) {
    @details = none
    @notice = "The gateway has forgotten that device, so its session is gone."
  }
}

// A new search selects its best match.
pub fn App.search_for(edit self, query: Str) {
  if query == @query { return }
  @query = query
  @ranking = search.rank(@replay.portal, query)
  @selected = 0
}

pub fn App.open(edit self, id: SessionId) {
  require @replay.portal.sessions.has(id)

  device_row =
    @replay.portal.linked_sessions(id).find(id) else panic("a session is linked to itself")
  @details = Details { id, device_row }
  @notice.clear()
}

pub fn App.select_device(edit self, row: Size) {
  if edit @details is some(details) { details.device_row = row }
}

pub fn App.close(edit self) { @details = none }
