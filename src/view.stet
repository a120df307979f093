// What the screen shows, and what each key does.
import extra/term_ui as ui
import extra/tui { Style }
import ./app { App }
import ./portal { Portal, SessionId }
import ./replay { Replay }
import ./session { State }
import ./wording

const feed_interval = 250ms

const bold = Style { bold: true }
const warning = Style { color: :yellow, bold: true }

table state_style(state: State) -> Style {
  :unauthenticated => Style {}
  :active          => Style { color: :green }
  :idle            => Style { color: :yellow }
  :expired         => Style { color: :magenta }
  :exhausted       => Style { color: :red }
}

table Column | title: Str | width: ui.Length | align: ui.Align {
  guest      | "Guest"    | :fill            | :left
  mac        | "MAC"      | :fixed(17)       | :left
  device     | "Device"   | :fill            | :left
  state      | "State"    | :fixed(15)       | :left
  used       | "Used"     | :fixed(8)        | :right
}

const headings: List<ui.TableColumn> = Column.all.map(column => {
  ui.TableColumn { title: column.title, width: column.width, align: column.align }
})

// This runs again after every key or timer, so change the state only inside a handler, such as
// `if ui.is_pressed(…)` or `if ui.every(…)`.
pub fn show(edit app: App) {
  if ui.every("feed", feed_interval) { app.read_feed() }

  title_bar(app)
  search_screen(edit app)
  feed_warnings(app.replay)
  if ui.is_pressed(:char('q'), mods: :ctrl, help: "quit") { ui.quit() }
  ui.key_help()
}

fn title_bar(app: App) {
  ui.row(gap: 2, padding: (1, 0), () => {
    ui.label("Guest Wi-Fi", style: bold)
    ui.spacer()
    ui.label(match app.replay.portal.now {
      some(now) => "Feed time {wording.time(now, app.zone)}"
      none => "Waiting for the feed"
    })
  })
}

// The search box keeps the focus, and the arrows move through the list below it.
fn search_screen(edit app: App) {
  ui.panel(list_title(app), () => {
    ui.row(gap: 1, () => {
      ui.label("Find", style: bold)
      var typed = copy app.query
      _ = ui.text_input("search", edit typed, placeholder: "part of a MAC address or a username")
      app.search_for(typed)
    })

    if not app.query.is_empty() and ui.is_pressed(:escape, help: "clear") { app.search_for("") }

    ui.separator()
    count = app.ranking.ids.size
    app.selected = ui.table_list(
      "sessions",
      headings,
      count,
      app.selected,
      takes_focus: false,
      (row, column) => {
        cell(
          app.replay.portal,
          app.ranking.ids[row],
          Column.all[column],
          is_dim: row >= app.ranking.match_count,
        )
      },
    )

    if app.selected_session() is some(id) {
      change = app.replay.portal.sessions.at(id).last_change()
      ui.separator()
      ui.label("{wording.time(change.at, app.zone)}  {wording.reason(change.reason)}")
    }
  })
}

fn list_title(app: App) -> Text {
  sessions = app.ranking.ids.size.with_noun("session", "sessions")
  if app.query.is_empty() { return sessions }
  "{app.ranking.match_count.with_noun("match", "matches")} in {sessions}"
}

fn cell(portal: Portal, id: SessionId, column: Column, is_dim: Bool = false) {
  session = portal.sessions.at(id)
  text: Text = match column {
    :guest => portal.username(id) else "-"
    :mac => "{portal.mac(id)}"
    :device => portal.device_name(id)
    :state => session.state().label
    :used => wording.size(session.used())
  }

  style = if column is :state { state_style(session.state()) } else { Style {} }
  ui.label(text, style: Style { ..style, dim: is_dim }, align: column.align)
}

// Each of these means that the screen may not be telling the whole story.
fn feed_warnings(replay: Replay) {
  if replay.outage is some(why) { ui.text("Can't read the feed: {why}", style: warning) }
  if replay.skipped is some(skipped) {
    count = skipped.count.with_noun("feed line", "feed lines")
    ui.label("Skipped {count}. Line {skipped.last_line}: {skipped.last_reason}", style: warning)
  }

  if replay.unfinished_line() is some(number) {
    ui.label("Waiting for the line break after feed line {number}", style: warning)
  }
}
