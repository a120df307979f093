// The state of the console, and what the operator can do to it.
import zone { Zone }
import ./portal { SessionId }
import ./replay { Replay }
import ./search { Ranking }

pub type App {
  pub readonly replay: Replay,
  pub readonly zone: Zone,
  pub readonly query: Text = "",
  pub readonly ranking: Ranking = Ranking {},
  pub selected: Size = 0,
}

pub fn App.new(take replay: Replay, take zone: Zone) -> App { App { replay, zone } }

pub fn App.selected_session(self) -> SessionId? { @ranking.ids.get(@selected) }

// The selection stays on its session when rows come and go above it.
pub fn App.read_feed(edit self) {
  if not @replay.catch_up() { return }
  chosen = @selected_session()
  @ranking = search.rank(@replay.portal, @query)
  @selected = @ranking.ids.find_where(id => id == chosen) else 0
}

// A new search selects its best match.
pub fn App.search_for(edit self, query: Str) {
  if query == @query { return }
  @query = query
  @ranking = search.rank(@replay.portal, query)
  @selected = 0
}
