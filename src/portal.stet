// All that the gateway has reported: its guests, its devices, and the sessions that link them.
import idmap { Groups, Id, IdMap, NamedIdMap }
import ./date { Date }
import ./entry { Entry, Event, SignIn, Traffic }
import ./mac { Mac }
import ./session {
  Extension, Session, Signature, State, Timers, TooManyBytes, expired_early, has_time_left,
  is_within_limits, ran_out_of_time, was_ended,
}

pub type SessionId = Id<Session>

// What the operator can do to a session. A take-back names the extension by its amount.
pub type Command = extend(Extension) | take_back(Extension) | end

data Guest { username: Text }
data Device { mac: Mac, name: Text = "" }

// How long before the feed's time a line can be dated, and still be used.
pub const max_lateness = 5s

// A line's time is before that of an earlier line, and it's too late to be used.
pub data OutOfOrder {}

pub type Portal {
  // The clock: the latest date of any line that was used, or none before the first. Any earlier
  // line is late. Sessions go by its tick, which is the feed's time.
  pub readonly latest: Date? = none,
  pub readonly sessions: IdMap<Session> = IdMap.new(),
  guests: NamedIdMap<Text, Guest> = NamedIdMap.new(),
  devices: NamedIdMap<Mac, Device> = NamedIdMap.new(),
  // A session has no guest until its first sign-in.
  by_guest: Groups<Guest, Session> = Groups.new(),
  // A device has a session for each guest who has used it. The last one gets its traffic.
  by_device: Groups<Device, Session> = Groups.new(),
  // The date written on each device's latest line, for as long as a late line could be that old.
  // It isn't a part of Device, since it has to outlast a `forget`.
  recent_dates: Map<Mac, Date> = Map(),
  // Every line that has been used, with the date that was written on it.
  used: ProofOnly<List<Entry>> = proof_only([]),
}
  // No link leads to a guest, a device or a session that's gone.
  claim @by_guest.joins(@guests.by_id, @sessions)
  claim @by_device.joins(@devices.by_id, @sessions)

  // Every session has a device, and each device and guest is found by the name that's shown for it.
  claim every id: SessionId {
    if @sessions.has(id) { @by_device.owner_of(id) is not none }
  }
  claim every mac: Mac {
    if @devices.find(mac) is some(device) { @devices.at(device).mac == mac }
  }
  claim every device: Id<Device> {
    if @devices.get(device) is some(found) { @devices.find(found.mac) == device }
  }
  claim every username: Text {
    if @guests.find(username) is some(guest) { @guests.at(guest).username == username }
  }

  claim every guest: Id<Guest> {
    if @guests.get(guest) is some(found) { @guests.find(found.username) == guest }
  }

  // No two sessions have the same device and guest, so a saved action can't find the wrong one. A
  // session that has no guest is its device's only one.
  claim every id: SessionId {
    every other: SessionId {
      if @sessions.has(id)
          and other != id
          and @by_device.owner_of(other) == @by_device.owner_of(id) {
        @by_guest.owner_of(id) is some(guest) and @by_guest.owner_of(other) != guest
      }
    }
  }

  // Only a device's present session can be online, so no other is online and missing its traffic.
  claim every id: SessionId {
    if @sessions.get(id) is some(session)
        and session.state().is_online
        and @by_device.owner_of(id) is some(device) {
      @by_device.members_of(device).last() == id
    }
  }

  // No history runs ahead of the feed, so whatever happens next belongs at its end.
  claim every id: SessionId {
    if @sessions.get(id) is some(session) {
      @latest is some(latest) and session.last_change().at <= latest.tick
    }
  }

  // No limit expires a session until the feed has moved past that limit's tick.
  claim every id: SessionId {
    if @sessions.get(id) is some(session) and @latest is some(latest) {
      not expired_early(session, latest.tick)
    }
  }

  // So a guest whose quota is used up by the end of that tick is exhausted, whatever lines and
  // checks came in between, unless something else had ended their session first.
  claim every id: SessionId {
    if @sessions.get(id) is some(session)
        and @latest is some(latest)
        and has_time_left(session, latest.tick)
        and session.used_since_sign_in() >= session.quota {
      session.state() is :exhausted or was_ended(session)
    }
  }

  // The recent dates come from lines that were used, and none that's still needed has been dropped.
  claim every mac: Mac {
    if @recent_dates.get(mac) is some(recent) {
      any line in @used { line.event.mac() == mac and line.at == recent }
    }
  }
  claim every line in @used {
    @latest is some(latest)
      and line.at <= latest
      and if line.event.mac() is some(mac) and line.at.tick >= latest.tick - 5s {
        @recent_dates.get(mac) is some(recent) and line.at <= recent
      }
  }

  // Only a line can remove a session or bring one back.
  claim every method except [apply, sign_in, forget] { @follows(old self, []) }

// Whether this portal keeps the rules of change, if `events` are all that came after `earlier`.
// Each session is still there, unless one of them forgot its device.
pub spec fn Portal.follows(self, earlier: Portal, events: [Event]) -> Bool {
  every id: SessionId {
    if earlier.sessions.get(id) is some(was) and not has_forget(events, earlier.mac(id)) {
      @sessions.get(id) is some(session)
        // It keeps its device and its guest, its counters only grow, and so does its history.
        and @mac(id) == earlier.mac(id)
        and (earlier.username(id) is none or @username(id) == earlier.username(id))
        and session.continues(was)
        // If it was offline, only a sign-in by its own guest on its own device changes its state.
        and (was.state().is_online
          or session.state() == was.state()
          or @username(id) is some(username) and has_sign_in(events, @mac(id), username))
    }
  }
}

spec fn has_forget(events: [Event], mac: Mac) -> Bool {
  any event in events { event is :forget(device) and device.mac == mac }
}

spec fn has_sign_in(events: [Event], mac: Mac, username: Str) -> Bool {
  any event in events {
    event is :sign_in(request) and request.mac == mac and request.user == username
  }
}

// Whether every session that's online has time left, at the feed's time.
pub spec fn Portal.is_up_to_date(self) -> Bool {
  every id: SessionId {
    if @sessions.get(id) is some(session)
        and session.state().is_online
        and @latest is some(latest) {
      has_time_left(session, latest.tick)
    }
  }
}

// Whether the sessions of every other device are as they were.
spec fn Portal.changed_only(self, earlier: Portal, mac: Mac?) -> Bool {
  every id: SessionId {
    if earlier.sessions.has(id) and mac != earlier.mac(id) {
      @sessions.get(id) == earlier.sessions.get(id)
    }
  }
}

// Whether a report was counted in full against the session that was online on its device, if any.
// If that had time left, it's exhausted if its quota is now used up, and otherwise still online.
spec fn Portal.has_counted(self, earlier: Portal, report: Traffic) -> Bool {
  every id: SessionId {
    if earlier.sessions.get(id) is some(was)
        and was.state().is_online
        and earlier.mac(id) == report.mac {
      @sessions.get(id) is some(session)
        and session.sent == was.sent + report.sent
        and session.received == was.received + report.received
        and session.used_since_sign_in() == was.used_since_sign_in() + report.sent + report.received
        and session.quota == was.quota
        and if @latest is some(latest) and has_time_left(was, latest.tick) {
          if session.used_since_sign_in() < session.quota {
            session.state().is_online
          } else {
            session.state() is :exhausted
          }
        }
    }
  }
}

// Whether a line is more than five seconds late, or is late and isn't dated after all that has been
// settled about its device.
spec fn Portal.has_overtaken(self, line: Entry) -> Bool {
  @latest is some(latest)
    and line.at < latest
    and (line.at < Date { tick: latest.tick - 5s, nanos: latest.nanos }
      or line.event.mac() is some(mac)
        and ((any earlier in @used { earlier.event.mac() == mac and line.at <= earlier.at })
          or @present_session(mac) is some(id)
            and @sessions.get(id) is some(session)
            and ran_out_of_time(session, line.at.tick, latest.tick)))
}

// Returns the session that gets a device's traffic.
fn Portal.present_session(self, mac: Mac) -> SessionId? {
  @by_device.members_of(try @devices.find(mac)).last()
}

// Returns a guest's session on a device, or with no username, the one that has no guest.
pub fn Portal.find(self, mac: Mac, username: Str?) -> SessionId? {
  claim if result is some(id) {
    @sessions.has(id) and @mac(id) == mac and @username(id) == username
  }

  claim every id: SessionId {
    if @sessions.has(id) and @mac(id) == mac and @username(id) == username { result == id }
  }

  @by_device.members_of(try @devices.find(mac)).first_where(id => @username(id) == username)
}

pub fn Portal.would_overflow(self, report: Traffic) -> Bool {
  id = @present_session(report.mac) else return false
  session = @sessions.get(id) else return false
  max(session.sent + report.sent, session.received + report.received) > Size.largest()
}

// The session that gets the device's traffic is the guest's, and has all that they were granted.
spec fn Portal.has_just_signed_in(self, request: SignIn) -> Bool {
  now = @latest?.tick else return false
  id = @present_session(request.mac) else return false
  session = @sessions.get(id) else return false
  @mac(id) == request.mac
    and @username(id) == request.user
    and session.used_since_sign_in() == 0
    and session.quota >= request.quota
    and session.timers
      == some(Timers { terms: request.terms(), signed_in_at: now, last_sent_at: now })
    and session.state() == if session.quota > 0 { State.active } else { State.exhausted }
}

pub fn Portal.new() -> Portal { Portal {} }

// Returns none if nobody has signed in.
pub fn Portal.username(self, id: SessionId) -> Str? {
  @guests.at(try @by_guest.owner_of(id)).username
}

pub fn Portal.mac(self, id: SessionId) -> Mac {
  require @sessions.has(id)

  claim never panics

  @device_of(id).mac
}

pub fn Portal.device_name(self, id: SessionId) -> Str { @device_of(id).name }

fn Portal.device_of(self, id: SessionId) -> read Device {
  @devices.at(@by_device.owner_of(id) else panic("every session has a device"))
}

// Returns the sessions of this session's guest, which is one for each of their devices.
pub fn Portal.linked_sessions(self, id: SessionId) -> List<SessionId> {
  require @sessions.has(id)

  claim every linked in result { @sessions.has(linked) }
  claim every other: SessionId {
    result.has(other)
      == (other == id
        or (@by_guest.owner_of(id) is some(guest) and @by_guest.owner_of(other) == guest))
  }

  guest = @by_guest.owner_of(id) else return [id]
  copy @by_guest.members_of(guest)
}

// A late line can't be put in before another of its device's, or before a limit that has expired
// its session, since a history is never rewritten.
fn Portal.is_too_late(self, line: Entry) -> Bool {
  claim result == @has_overtaken(line)

  latest = @latest else return false
  if line.at >= latest { return false }
  if line.at < latest.plus(-max_lateness) { return true }

  mac = line.event.mac() else return false
  if @recent_dates.get(mac) is some(recent) and line.at <= recent { return true }
  id = @present_session(mac) else return false
  @sessions.at(id).has_timed_out(since: line.at.tick, now: latest.tick)
}

// Applies a line to the sessions that it's about. Call `check_limits` before showing any others.
// A late line is applied as if it were dated at the feed's time.
pub fn Portal.apply(edit self, line: Entry) {
  claim @follows(old self, [line.event])
  claim @changed_only(old self, line.event.mac())

  // A line is refused only if it's too late or its traffic won't fit, and then it changes nothing.
  claim fails
    == ((old self).has_overtaken(line)
      or line.event is :traffic(report) and (old self).would_overflow(report))

  claim @latest
    == if succeeds { some(max((old @latest) else line.at, line.at)) } else { old @latest }
  claim @used == if succeeds { old @used + [line] } else { old @used }
  claim if fails {
    every id: SessionId { @sessions.get(id) == (old @sessions).get(id) }
  }

  // A late copy of a line that was already used changes nothing.
  claim if (old @used).has(line) and old @latest is some(latest) and line.at < latest {
    @latest == latest and every id: SessionId { @sessions.get(id) == (old @sessions).get(id) }
  }

  claim if succeeds and line.event is :sign_in(request) { @has_just_signed_in(request) }
  claim if succeeds and line.event is :traffic(report) { @has_counted(old self, report) }

  claim if line.event is :connect(_) { @changed_only(old self, none) }

  // A sign-out leaves nobody online on its device, and a device that's forgotten has no sessions.
  claim every id: SessionId {
    if succeeds and @sessions.get(id) is some(session) and line.event.mac() == @mac(id) {
      line.event is not :forget(_)
        and if line.event is :sign_out(_) { not session.state().is_online }
    }
  }

  if @is_too_late(line) { fail OutOfOrder {} }

  earlier = @latest
  latest = max(earlier else line.at, line.at)
  @latest = latest
  match line.event {
    :connect(device) => @connect(device.mac, device.name)
    :sign_in(request) => @sign_in(request)
    :traffic(report) => @count_traffic(report) catch e {
      @latest = earlier
      fail e
    }
    :sign_out(device) => @sign_out(device.mac)
    :forget(device) => @forget(device.mac)
    :tick => {}
  }

  // This visits every recent date, so it's done once a tick, and not whenever the fraction moves.
  if earlier?.tick != latest.tick {
    @recent_dates.retain((_, at) => at.tick >= latest.tick - max_lateness)
  }

  if line.event.mac() is some(mac) { @recent_dates[mac] = line.at }
  @used = proof_only(@used + [line])
}

// Brings every session up to the feed's time. This visits them all, so it's done once for a batch
// of lines, and not by `apply`.
pub fn Portal.check_limits(edit self) {
  claim @is_up_to_date()

  // Nobody who has time left is cut off.
  claim every id: SessionId {
    if (old @sessions).get(id) is some(was)
        and @latest is some(latest)
        and is_within_limits(was, latest.tick) {
      @sessions.at(id).state().is_online
    }
  }

  now = @latest?.tick else return
  @sessions.each((_, edit session) => session.advance(now))
}

// Returns false if the session refuses: an extension won't fit, the latest extension doesn't have a
// take-back's amount, or there's nothing online to end.
pub fn Portal.perform(
  edit self,
  id: SessionId,
  command: Command,
  signature: Signature? = none,
) -> Bool {
  require @sessions.has(id)

  claim if command is :end { not @sessions.at(id).state().is_online }
  claim every other: SessionId {
    other == id or @sessions.get(other) == (old @sessions).get(other)
  }

  now = @now()
  match command {
    :extend(bytes) => {
      @sessions.at(id).extend(now, bytes, signature) catch TooManyBytes(_) { return false }
      true
    }
    :take_back(bytes) => @sessions.at(id).take_back(now, bytes, signature)
    :end => @sessions.at(id).end(now, :operator, signature)
  }
}

// Every change is made at the feed's time, even the operator's, so a history is always in order.
pub fn Portal.now(self) -> Moment {
  @latest?.tick else panic("a session comes from a line of the feed")
}

// Returns a device and its present session. A feed can begin partway through a visit, so any line
// may be the first to mention a device.
fn Portal.find_or_start(edit self, mac: Mac) -> (Id<Device>, SessionId) {
  device = @devices.find_or_add_by(mac, _ => Device { mac })
  id = @by_device.members_of(device).last() else @start_session(device)
  (device, id)
}

fn Portal.start_session(edit self, device: Id<Device>, guest: Id<Guest>? = none) -> SessionId {
  proved require @devices.has(device)
  proved require if guest is some(new) { @guests.has(new) }
  proved require every other in @by_device.members_of(device) {
    guest is not none and @by_guest.owner_of(other) is some(holder) and guest != holder
  }

  proved require if @by_device.members_of(device).last() is some(present) {
    not @sessions.at(present).state().is_online
  }

  claim @by_device.members_of(device).last() == result

  id = @sessions.add(Session.new(@now()))
  @by_device.put(device, id)
  if guest is some(new) { @by_guest.put(new, id) }
  id
}

fn Portal.connect(edit self, mac: Mac, name: Str) {
  (device, _) = @find_or_start(mac)
  if not name.is_empty() { @devices.at(device).name = name }
}

fn Portal.sign_in(edit self, request: SignIn) {
  claim @has_just_signed_in(request)
  claim @follows(old self, [:sign_in(request)])
  claim @changed_only(old self, request.mac)

  (device, present) = @find_or_start(request.mac)
  guest = @find_or_add_guest(request.user)
  id = @hand_over(device, present, guest)
  now = @now()
  @sessions.at(id).sign_in(now, request.terms())
}

fn Portal.find_or_add_guest(edit self, username: Str) -> Id<Guest> {
  claim @guests.has(result) and @guests.at(result).username == username

  @guests.find_or_add_by(username, _ => Guest { username })
}

// Returns the guest's session on a device, and makes that the device's present one. On a shared
// device, each guest keeps their own history and counters.
fn Portal.hand_over(
  edit self,
  device: Id<Device>,
  present: SessionId,
  guest: Id<Guest>,
) -> SessionId {
  proved require @guests.has(guest) and @by_device.members_of(device).last() == present

  claim @by_device.members_of(device).last() == result and @by_guest.owner_of(result) == guest
  claim @changed_only(old self, @devices.at(device).mac)

  var id = present
  if @by_guest.owner_of(present) is some(holder) and holder != guest {
    now = @now()
    _ = @sessions.at(present).end(now, :other_guest)
    earlier = @by_device.members_of(device).first_where(other => @by_guest.owner_of(other) == guest)
    id = earlier else @start_session(device, guest)
    move_last(edit @by_device, device, id)
  }

  if @by_guest.owner_of(id) is none { @by_guest.put(guest, id) }
  id
}

// `Groups.put` makes no claim about order, so this does.
fn move_last(edit by_device: Groups<Device, Session>, device: Id<Device>, id: SessionId) {
  proved require by_device.owner_of(id) == device

  claim by_device.members_of(device).last() == id
  claim every other: Id<Device> {
    other == device or by_device.members_of(other) == (old by_device).members_of(other)
  }

  claim every other: SessionId { by_device.owner_of(other) == (old by_device).owner_of(other) }

  by_device.put(device, id)
}

fn Portal.count_traffic(edit self, report: Traffic) {
  claim fails == (old self).would_overflow(report)
  claim if fails {
    every id: SessionId { @sessions.get(id) == (old @sessions).get(id) }
  }

  claim if succeeds { @has_counted(old self, report) }
  claim @changed_only(old self, report.mac)

  (_, id) = @find_or_start(report.mac)
  now = @now()
  @sessions.at(id).count_traffic(now, report.sent, report.received)
}

fn Portal.sign_out(edit self, mac: Mac) {
  claim @changed_only(old self, mac)

  id = @present_session(mac) else return
  now = @now()
  _ = @sessions.at(id).end(now, :signed_out)
}

// Removes a device, its sessions, and any guest who has no others.
fn Portal.forget(edit self, mac: Mac) {
  claim every id: SessionId {
    if (old @sessions).has(id) and (old self).mac(id) != mac {
      @sessions.get(id) == (old @sessions).get(id)
        and @mac(id) == (old self).mac(id)
        and @username(id) == (old self).username(id)
    } else {
      not @sessions.has(id)
    }
  }

  device = @devices.find(mac) else return
  while @by_device.members_of(device).last() is some(id) {
    invariant every other: SessionId {
      if (old @by_device).owner_of(other) != device {
        @sessions.get(other) == (old @sessions).get(other)
          and @by_device.owner_of(other) == (old @by_device).owner_of(other)
          and @by_guest.owner_of(other) == (old @by_guest).owner_of(other)
      } else {
        @sessions.has(other) == (@by_device.owner_of(other) == device)
      }
    }

    invariant every other: Id<Device> {
      other == device or @by_device.members_of(other) == (old @by_device).members_of(other)
    }

    invariant every guest: Id<Guest> {
      if @guests.has(guest) { @guests.get(guest) == (old @guests).get(guest) }
    }

    _ = @by_device.remove_member(id)
    if @by_guest.remove_member(id) is some(guest) and @by_guest.members_of(guest).is_empty() {
      _ = @guests.remove(guest)
    }

    _ = @sessions.remove(id)
  }

  _ = @devices.remove(device)
}
