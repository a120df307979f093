// The state of the console, and what the operator can do to it.
import io
import settings { SizeBase }
import unicode
import zone { Zone }
import ./action { Action, FeedTime, Kind, Operator, kind_and_bytes }
import ./action_file { ActionFile }
import ./portal { Command, SessionId }
import ./replay { Replay }
import ./search { Ranking }
import ./session { Extension, Session, Signature }
import ./wording

const already_offline = "This session isn't online, so there's nothing to end."
const no_extension = "There's no extension to take back."

// The session that the operator has opened.
pub type Details {
  pub readonly id: SessionId,
  // The choice among the guest's devices. It isn't a row, since the feed moves those.
  pub readonly highlighted: SessionId,
  pub readonly prompt: Prompt? = none,
}

// An action that's waiting for the operator's answer. It's a part of Details, so it can't outlast
// its session or pass to another.
pub type Prompt = extend | take_back(Extension) | end | why(Command)

// What becomes of the operator's actions.
pub type Saving = off | on(file: ActionFile, operator: Operator) | read_only

pub type App {
  pub readonly replay: Replay,
  pub readonly zone: Zone,
  saving: Saving,
  pub readonly query: Text = "",
  pub readonly ranking: Ranking = Ranking {},
  pub selected: Size = 0,
  pub readonly details: Details? = none,
  pub typed_amount: Text = "",
  pub typed_note: Text = "",
  pub notice: Text = "",
}
  // Every session that's listed or open still exists.
  claim every id in @ranking.ids { @replay.portal.sessions.has(id) }
  claim if @details is some(details) { @replay.portal.sessions.has(details.id) }

  // The list is never stale: it has every session, and the matches for what's in the search box.
  claim @ranking.finds(@replay.portal, @query)

  // A replay of saved actions never offers to take another.
  claim if @saving is :read_only { @details?.prompt is none }

  // Nobody is shown as online once one of their limits has passed.
  claim @replay.portal.is_up_to_date()

  // Byte counters only grow, and nobody comes back without a sign-in that was read from the feed.
  claim every method { @replay.follows(old @replay) }
  claim every method except [read_feed, confirm, perform] { identical(@replay, old @replay) }

  // The operator's actions change the session that's open, and no other.
  claim every method except [read_feed] {
    every id: SessionId {
      (old @details)?.id == id
        or @replay.portal.sessions.get(id) == (old @replay).portal.sessions.get(id)
    }
  }

pub fn App.new(take replay: Replay, take zone: Zone, take saving: Saving = :off) -> App {
  proved require replay.portal.sessions.size() == 0

  App { replay, zone, saving }
}

pub fn App.saves_actions(self) -> Bool { @saving is :on(_, _) }

pub fn App.matches_nothing(self) -> Bool { not @query.is_empty() and @ranking.match_count == 0 }

// If a search matches nothing, every row is some other guest's, so none is selected.
pub fn App.selected_session(self) -> SessionId? {
  if @matches_nothing() { none } else { @ranking.ids.get(@selected) }
}

// The selection stays on its session when rows come and go above it. But if nothing matched, it
// goes to the first session that does.
pub fn App.read_feed(edit self, elapsed: Duration) {
  (chosen, had_match) = (@selected_session(), @ranking.match_count > 0)
  if not @replay.catch_up(elapsed) { return }

  @ranking = search.rank(@replay.portal, @query)
  is_first_match = not had_match and @ranking.match_count > 0
  @selected = if is_first_match { 0 } else { @ranking.ids.find_where(id => id == chosen) else 0 }

  if @details is some(details) and not @replay.portal.sessions.has(details.id) {
    @details = none
    @notice = "The gateway has forgotten that device, so its session is gone."
  }
}

// A new search selects its best match.
pub fn App.search_for(edit self, query: Str) {
  if query == @query { return }
  @query = query
  @ranking = search.rank(@replay.portal, query)
  @selected = 0
}

pub fn App.open(edit self, id: SessionId) {
  require @replay.portal.sessions.has(id)

  claim @details is some(details) and details.id == id and details.prompt is none

  @details = Details { id, highlighted: id }
  @notice.clear()
}

pub fn App.highlight(edit self, id: SessionId) {
  if edit @details is some(details) { details.highlighted = id }
}

pub fn App.close(edit self) { @details = none }

// Closes the session with any dialog that it has, and selects the best match for `query`.
pub fn App.start_search(edit self, query: Str) {
  claim @details is none and @query == query

  @close()
  @search_for(query)
  @selected = 0
}

// Opens an action's first dialog, or says why the open session has none to offer.
pub fn App.offer(edit self, kind: Kind) {
  id = @details?.id else return
  if @saving is :read_only {
    @notice = "A replay can't save actions."
    return
  }

  session = @replay.portal.sessions.at(id)
  match kind {
    :extend => @ask(:extend)
    :take_back => match session.latest_extension() {
      some(bytes) => {
        @ask(:take_back(bytes))
        @make_way_for_notice()
      }
      none => @notice = no_extension
    }
    :end => if session.state().is_online { @ask(:end) } else { @notice = already_offline }
  }
}

// Takes the answer to an action's first dialog. If actions are saved, the operator is asked why
// first, except about a take-back that's already bound to be refused.
pub fn App.confirm(edit self, command: Command) {
  claim before App.perform(_, performed) { performed == command }
  claim App.perform called or identical(@replay, old @replay)

  is_stale = command is :take_back(bytes) and @latest_extension() != bytes
  if is_stale or not @saves_actions() { return @perform(command) }

  @ask(:why(command))
  @make_way_for_notice()
}

fn App.ask(edit self, prompt: Prompt) {
  proved require @saving is not :read_only

  if edit @details is some(details) { details.prompt = prompt }
  @typed_amount.clear()
  @typed_note.clear()
}

// If a dialog's answer brought the same notice again, it would have only the rest of this one's
// time.
fn App.make_way_for_notice(edit self) { @notice.clear() }

// Returns the open session's latest extension that can still be taken back.
pub fn App.latest_extension(self) -> Extension? {
  @replay.portal.sessions.at(try @details?.id).latest_extension()
}

pub fn App.dismiss(edit self) {
  if edit @details is some(details) { details.prompt = none }
}

// A number by itself is in megabytes, since nobody means to give a guest 500 bytes.
pub fn parse_amount(typed: Str) -> Extension? {
  amount = typed.trim().upper_ascii()
  with_unit = if (try amount.bytes.last()).is_letter() { amount } else { "{amount}MB" }
  Extension.of(try SizeBase.decimal.parse_size(with_unit))
}

// Saves an action, if this console saves them, and returns who took it and why.
fn App.save(edit self, id: SessionId, command: Command) -> Signature? {
  claim if succeeds and (old self).saves_actions() { ActionFile.save returned _ }
  claim ActionFile.save.calls.size <= 1

  // The line names this session, as it is now, and has the signature that the history will.
  claim before ActionFile.save(_, action) {
    action.mac == (old @replay).portal.mac(id)
      and action.user == (old @replay).portal.username(id)
      and action.at.moment == (old @replay).portal.latest?.tick
      and action.after_line == (old @replay).last_used
      and action.is_for(command)
  }

  claim every ActionFile.save(_, action) returned _ { succeeds and result == action.signature() }

  :on(file, operator) = edit @saving else return none
  note = unicode.trim(@typed_note)
  (kind, bytes) = kind_and_bytes(command)
  action = Action {
    at: FeedTime { moment: @replay.portal.now() },
    after_line: @replay.last_used,
    action: kind,
    mac: @replay.portal.mac(id),
    // allow(slow-guard): it looks at one username, once for each action
    user: @replay.portal.username(id),
    bytes,
    by: operator,
    note: if note.is_empty() { none } else { note },
  }

  file.save(action)
  action.signature()
}

fn not_saved(error: io.Error) -> Text {
  why: Text = if error.reason is :changed {
    "{error.path} was moved, removed or changed by another program"
  } else {
    error.unquoted()
  }

  "Not saved, so nothing changed: {why}"
}

// Returns why a session won't take a command, if it won't.
fn refusal(session: Session, command: Command) -> Text? {
  match command {
    :extend(bytes) => {
      if session.has_room_for(bytes) { return none }
      "Nothing was added, because the quota can't be that large."
    }
    :take_back(bytes) => {
      latest = session.latest_extension() else return no_extension
      if latest == bytes { return none }
      "Nothing was taken back, because the latest extension is now {wording.size(latest)}."
    }
    :end => if session.state().is_online { none } else { already_offline }
  }
}

table announcement(command: Command, is_online: Bool) -> Text {
  :extend(bytes)    | true  => "Added {wording.size(bytes)}."
  :extend(bytes)    | false => "Added {wording.size(bytes)}. The guest has to sign in to use it."
  :take_back(bytes) | _     => "Took back {wording.size(bytes)}."
  :end              | _     => "Ended the session."
}

// Acts on the open session as it is now. While the operator was being asked, it may have gone
// offline, or its latest extension may have become another than the one that was offered.
pub fn App.perform(edit self, command: Command) {
  // Unless it can't be saved, the open session gets an extension that fits, now or for its next
  // sign-in, loses a take-back that has its latest extension's amount, and is offline after an
  // ending.
  claim if old @details is some(details) {
    was = (old @replay).portal.sessions.at(details.id)
    session = @replay.portal.sessions.at(details.id)
    gain = session.quota + session.kept_bytes - was.quota - was.kept_bytes
    ActionFile.save failed or match command {
      :extend(bytes) => gain == bytes or max(was.quota, was.kept_bytes) + bytes > Size.largest()
      :take_back(bytes) => gain == -bytes or was.latest_extension() != bytes
      :end => not session.state().is_online
    }
  }

  // Any other take-back changes nothing, and saves nothing.
  claim if command is :take_back(bytes) and (old self).latest_extension() != bytes {
    identical(@replay, old @replay) and ActionFile.save never called
  }

  // If actions are saved, nothing changes unless this one is. It's saved only if it can be taken.
  claim before Replay.perform(_, id, performed, signature) {
    last App.save(_, id, performed) returned signature
  }

  claim if (old self).saves_actions() {
    ActionFile.save returned _ or identical(@replay, old @replay)
  }

  claim after ActionFile.save(_, _) returned _ { Replay.perform returned true }

  id = @details?.id else return
  @dismiss()
  if refusal(@replay.portal.sessions.at(id), command) is some(why) {
    @notice = why
    return
  }

  signature = @save(id, command) catch e {
    @notice = not_saved(e)
    return
  }

  _ = @replay.perform(id, command, signature)
  @notice = announcement(command, @replay.portal.sessions.at(id).state().is_online)
}

expect ["500", " 1.5 gb ", "20m", "0.5", "7B", "500."].map(parse_amount)
  == [500_000_000, 1_500_000_000, 20_000_000, 500_000, 7, 500_000_000]

expect parse_amount(each("", "0", "-5", "lots", "MB", "99999999999999999999")) is none

test "any amount that has no unit is in megabytes" {
  typed = each("", "0", "25") + each("", ".") + each("", "0", "5") + each("", " ")
  expect parse_amount(typed) == parse_amount("{typed}MB")
}
