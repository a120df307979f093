// The screen for one session: where it stands, how it got there, and its guest's devices.
import zone { Zone }
import extra/term_ui as ui
import extra/tui { Style }
import ./app { App, Details, parse_amount }
import ./portal { Command }
import ./session { Session }
import ./session_table { state_style }
import ./wording

const max_device_rows = 5

pub fn show(edit app: App, details: Details) {
  // No key on this screen brings anyone back, lowers a counter or reads the feed.
  claim app.replay.portal.follows((old app).replay.portal, [])
  claim app.replay.is_at_same_line((old app).replay)

  id = details.id

  // Each session starts with its own focus and scroll position.
  ui.component("{id}", () => {
    session = app.replay.portal.sessions.at(id)
    title = wording.session_title(app.replay.portal, id)
    ui.panel(title, () => summary(session, app.zone))
    ui.panel("History", () => history(session, app.zone))
    devices(edit app, details)
    if ui.is_pressed(:char('e'), help: "extend quota") { app.offer(:extend) }
    if ui.is_pressed(:char('u'), help: "take back") { app.offer(:take_back) }
    if ui.is_pressed(:char('x'), help: "end session") { app.offer(:end) }
    if ui.is_pressed(:escape, help: "back") { app.close() }
    search_on_other_characters(edit app)

    match details.prompt {
      some(:extend) => extend_dialog(edit app, title)
      some(:take_back(bytes)) => {
        question = "Take back {wording.size(bytes)}?"
        yes_or_no_dialog(edit app, title, :take_back(bytes), question, "take it back")
      }
      some(:end) => yes_or_no_dialog(edit app, title, :end, "End this session?", "end it")
      some(:why(command)) => why_dialog(edit app, title, command)
      none => {}
    }
  })
}

// A character that no earlier handler took begins the next guest's name, and the rest of that name
// mustn't be read as keys.
fn search_on_other_characters(edit app: App) {
  ui.on_event(event => {
    :key(:char(typed), :plain) = event else return false
    if typed == ' ' { return false }
    app.start_search("{typed}")
    true
  })
}

fn field(name: Str, value: Str, style: Style = Style {}) {
  ui.row(() => {
    ui.label(name, style: Style { dim: true }, width: :fixed(9))
    ui.text(value, style: style, width: :fill)
  })
}

fn summary(session: Session, local: Zone) {
  state = session.state()
  field("State", state.label, Style { ..state_style(state), bold: true })

  if session.timers is not none {
    (used, quota) = (session.used_since_sign_in(), session.quota)
    left = if state.is_online { ", {wording.size(quota - used)} left" } else { "" }
    field("Used", "{wording.size(used)} of {wording.size(quota)} since sign-in{left}")
  }

  directions = "{wording.size(session.sent)} sent, {wording.size(session.received)} received"
  field("Total", "{wording.size(session.used())} ({directions})")

  if state.is_online and session.timers is some(timers) {
    (cutoff, limit) = timers.cutoff()
    escape = if limit is :idle_limit(_) { "unless it sends something" } else { "at its time limit" }
    field("Expires", "{wording.time(cutoff, local)}, {escape}")
  } else {
    kept = session.kept_bytes
    extra = if kept > 0 { ", and gets {wording.size(kept)} extra" } else { "" }
    field("Next", "The guest has to sign in{extra}")
  }
}

fn history(session: Session, local: Zone) {
  ui.scroll_list("history", session.history.size, follows_end: true, row => {
    change = session.history[row]
    ui.row(gap: 2, () => {
      ui.label(wording.time(change.at, local))
      ui.label(change.state.label, style: state_style(change.state), width: :fixed(15))
      ui.text(wording.explanation(session, row), width: :fill)
    })
  })
}

fn devices(edit app: App, details: Details) {
  ids = app.replay.portal.linked_sessions(details.id)
  open_row = ids.find(details.id) else panic("a session is linked to itself")

  // The border and the headings take three rows.
  ui.panel("Devices", height: :fixed(min(ids.size, max_device_rows) + 3), () => {
    ui.autofocus("sessions")
    row = session_table.show(app.replay.portal, ids, ids.find(details.highlighted) else open_row)
    app.highlight(ids[row])
    if ui.is_pressed(:enter, help: "open") { app.open(ids[row]) }
  })
}

fn caveat(app: App) {
  text = if app.saves_actions() {
    "This is saved, but the gateway isn't told."
  } else {
    "Only this console changes, not the gateway."
  }

  ui.text(text, style: Style { dim: true })
}

// The operator can't undo a cut-off, since only a sign-in brings the guest back.
fn cut_off_warning(app: App, command: Command) {
  if command is :take_back(bytes)
      and app.details is some(details)
      and app.replay.portal.sessions.at(details.id).depends_on(bytes) {
    warning = "This cuts the guest off, since they've used the rest of their quota."
    ui.text(warning, style: Style { bold: true })
  }
}

table effect(command: Command) -> Text {
  :extend(bytes)    => "adds {wording.size(bytes)}"
  :take_back(bytes) => "takes back {wording.size(bytes)}"
  :end              => "ends the session"
}

fn enter_help(command: Command) { ui.label("Enter {effect(command)}, and Esc cancels.") }

fn extend_dialog(edit app: App, title: Str) {
  ui.dialog("extend", "Extend the quota", gap: 1, () => {
    ui.text(title)
    caveat(app)
    is_entered = ui.text_input("amount", edit app.typed_amount, placeholder: "How much?")
    if parse_amount(app.typed_amount) is some(bytes) {
      enter_help(:extend(bytes))
      if is_entered { app.confirm(:extend(bytes)) }
    } else {
      ui.label("Type an amount, such as 500 MB or 2 GB.")
    }

    if ui.is_pressed(:escape) { app.dismiss() }
  })
}

// Enter isn't a yes, since the operator has just been pressing it to get here.
fn yes_or_no_dialog(edit app: App, title: Str, command: Command, question: Str, if_yes: Str) {
  ui.dialog("yes or no", question, gap: 1, () => {
    ui.text(title)
    caveat(app)
    cut_off_warning(app, command)
    ui.label("Press y to {if_yes}, or n to keep it.")
    if ui.is_pressed(:char('y')) { app.confirm(command) }
    if ui.is_pressed(:char('n')) or ui.is_pressed(:escape) { app.dismiss() }
    search_on_other_characters(edit app)
  })
}

fn why_dialog(edit app: App, title: Str, command: Command) {
  ui.dialog("why", "Why?", gap: 1, () => {
    ui.text(title)
    caveat(app)
    cut_off_warning(app, command)
    is_entered = ui.text_input("note", edit app.typed_note, placeholder: "A note, if you like")
    enter_help(command)
    if is_entered { app.perform(command) }
    if ui.is_pressed(:escape) { app.dismiss() }
  })
}
