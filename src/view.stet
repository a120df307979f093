// What the screen shows, and what each key does.
import extra/term_ui as ui
import extra/tui { Style }
import ./app { App }
import ./details_view
import ./replay { Replay, follows_in_turn }
import ./session_table
import ./wording

pub const feed_interval = 250ms
pub const notice_time = 8s

const bold = Style { bold: true }
const warning = Style { color: :yellow, bold: true }

// This runs again after every key or timer, so change the state only inside a handler, such as
// `if ui.is_pressed(…)` or `if ui.every(…)`.
pub fn show(edit app: App) {
  // Whatever keys are pressed, byte counters only grow, and nobody comes back without a sign-in.
  claim app.replay.follows((old app).replay)

  if ui.every("feed", feed_interval) { app.read_feed(ui.elapsed()) }

  spec caught_up = app.replay
  title_bar(app)
  if app.details is some(details) {
    details_view.show(edit app, details)
  } else {
    search_screen(edit app)
  }

  proof follows_in_turn((old app).replay, caught_up, app.replay)
  notice(edit app)
  feed_warnings(app.replay)
  quit_key()
  ui.key_help()
}

// A dialog would block an ordinary shortcut, so that one is here only to be listed in the help.
fn quit_key() {
  _ = ui.is_pressed(:char('q'), mods: :ctrl, help: "quit")
  ui.intercept_keys(event => {
    if event is not :key(:char('q'), :ctrl) { return false }
    ui.quit()
    true
  })
}

fn title_bar(app: App) {
  ui.row(gap: 2, padding: (1, 0), () => {
    ui.label("Guest Wi-Fi", style: bold)
    ui.spacer()
    ui.label(match app.replay.portal.latest {
      some(latest) => "Feed time {wording.time(latest.tick, app.zone)}"
      none => "Waiting for the feed"
    })
  })
}

// The search box keeps the focus, and the arrows move through the list below it.
fn search_screen(edit app: App) {
  claim identical(app.replay, (old app).replay)

  // A search that matches nothing opens nobody's session.
  claim before App.open(searched, _) {
    searched.query.is_empty() or searched.ranking.match_count > 0
  }

  ui.panel(list_title(app), () => {
    ui.row(gap: 1, () => {
      ui.label("Find", style: bold)
      var typed = copy app.query
      hint = "part of a MAC address or a username, then Enter to open"
      is_entered = ui.text_input("search", edit typed, placeholder: hint)
      app.search_for(typed)
      if is_entered and app.selected_session() is some(id) { app.open(id) }
    })

    if not app.query.is_empty() and ui.is_pressed(:escape, help: "clear") { app.search_for("") }

    ui.separator()
    if app.matches_nothing() {
      session_table.show_unmatched(app.replay.portal, app.ranking.ids)
      ui.separator()
      ui.label("No session matches")
      return
    }

    app.selected = session_table.show(
      app.replay.portal,
      app.ranking.ids,
      app.selected,
      dim_from: app.ranking.match_count,
      takes_focus: false,
    )

    if app.selected_session() is some(id) {
      session = app.replay.portal.sessions.at(id)
      place = session.place_of_cause()
      why = wording.explanation(session, place)
      ui.separator()
      ui.label("{wording.time(session.history[place].at, app.zone)}  {why}")
    }
  })
}

fn list_title(app: App) -> Text {
  sessions = app.ranking.ids.size.with_noun("session", "sessions")
  if app.query.is_empty() { return sessions }
  "{app.ranking.match_count.with_noun("match", "matches")} in {sessions}"
}

fn notice(edit app: App) {
  if app.notice.is_empty() { return }
  ui.text(app.notice, style: bold)

  // The timer is named after the notice, so a new notice gets its full time.
  if ui.after(app.notice, notice_time) { app.notice.clear() }
}

// Each of these means that the screen may not be telling the whole story.
fn feed_warnings(replay: Replay) {
  if replay.reader.outage is some(why) { ui.text("Can't read the feed: {why}", style: warning) }
  if replay.reader.skipped is some(skipped) {
    count = skipped.count.with_noun("feed line", "feed lines")
    ui.label("Skipped {count}. Line {skipped.last_line}: {skipped.last_reason}", style: warning)
  }

  if replay.misfits() > 0 {
    count = replay.misfits().with_noun("saved action doesn't", "saved actions don't")
    ui.label("{count} fit this feed", style: warning)
  }

  if replay.waiting_line() is some(number) {
    ui.label("Feed line {number} is more than a day ahead, and waits for the next", style: warning)
  }

  if replay.unfinished_line() is some(number) {
    ui.label("Waiting for the line break after feed line {number}", style: warning)
  }
}
