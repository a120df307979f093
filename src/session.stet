// One guest's use of one device: its state, its byte counters and why each change happened.
//
// The caller says what time it is. A limit that falls on one tick takes effect only once the time
// has moved past that tick, while traffic takes effect at once. So all of a tick's traffic is
// counted before its limits are, and running out of quota wins a tie.

pub table State   | label: Str        | is_online: Bool {
  unauthenticated | "unauthenticated" | false
  active          | "active"          | true
  idle            | "idle"            | true
  expired         | "expired"         | false
  exhausted       | "quota-exhausted" | false
}

// What the gateway grants at a sign-in.
pub data Terms {
  quota: Size,
  // A device that sends nothing goes idle after the first of these, and expires after the second.
  idle_after: Duration,
  idle_limit: Duration,
  time_limit: Duration? = none,
} where idle_after > 0s and idle_limit > 0s and (time_limit else 1s) > 0s

pub type Extension = Size where it >= 1

// Why something ended a session before it reached a limit.
pub type Ending = signed_out | other_guest | operator

pub type Reason =
  | connected
  | signed_in(quota: Int)
  | went_quiet(Duration)
  | sent_again
  | idle_limit(Duration)
  | time_limit(Duration)
  | quota_used(quota: Int)
  | ended(Ending)
  | extended(bytes: Extension)
  | kept(bytes: Extension)
  | took_back(bytes: Extension)
  | took_back_kept(bytes: Extension)

// `state` is what the session was after this change.
pub data Change { at: Moment, state: State, reason: Reason }

// Who took an action that's saved, and why. The note is empty if they didn't say.
pub data Signature { by: Text, note: Text }

// A counter can't hold that many bytes.
pub data TooManyBytes {}

pub type Session {
  // The oldest comes first, and the last has the present state.
  pub readonly history: List<Change>,
  // These are keyed by their places in the history. Histories take most of the program's memory,
  // and a field in every Change would nearly double it.
  pub readonly signatures: Map<Int, Signature> = Map(),
  pub readonly sent: Size = 0,
  pub readonly received: Size = 0,
  // What `used()` was at the latest sign-in, since the counters never start again.
  used_before_sign_in: Int = 0,
  // The latest sign-in's quota. The session is cut off when `used_since_sign_in()` reaches this.
  pub readonly quota: Int = 0,
  // What's kept for the next sign-in, from extensions that were given while it was offline.
  pub readonly kept_bytes: Size = 0,
  // The extensions in `quota` since the latest sign-in, and those in `kept_bytes`, oldest first.
  added_extensions: List<Extension> = [],
  kept_extensions: List<Extension> = [],
  pub readonly timers: Timers? = none,
} where history.size > 0
  // Nobody stays online past their quota.
  claim if @state().is_online { @used_since_sign_in() < @quota and @timers is not none }

  // A session is unauthenticated until its first sign-in, and never again.
  claim (@state() is :unauthenticated) == (@timers is none)

  // The quota that a guest is told of is the one that their sign-in had, with the extensions that
  // weren't taken back, whatever they used before it.
  claim @quota == quota_given(@history)
  claim every at, change in @history {
    if change.reason is :quota_used(quota) { quota == quota_given(@history[..at]) }
  }

  // Each take-back is of the latest extension that still counted, and of just its amount.
  claim @added_extensions == still_counting(@history, is_online: true)
  claim @kept_extensions == still_counting(@history, is_online: false)
  claim every at, change in @history {
    if change.reason is :took_back(bytes) | :took_back_kept(bytes) {
      still_counting(@history[..at], change.state.is_online).last() == bytes
    }
  }

  // A guest never has less than their sign-in granted, and loses no extension that still counts.
  claim @quota >= last_grant(@history)
  claim @quota == last_grant(@history) + @added_extensions.sum()
    and @kept_bytes == @kept_extensions.sum()

  // A history begins when the device connects, and each later reason fits its change of state.
  claim @history[0].reason is :connected and @history[0].state is :unauthenticated
  claim every at in 1..@history.size {
    reason_fits(@history[at].reason, @history[at - 1].state, @history[at].state)
  }

  // Only the operator's changes are signed.
  claim every at, _ in @signatures {
    @history.get(at)?.reason is some(reason)
      and (is_adjustment(reason) or reason is :ended(:operator))
  }

  // A history is in order of time, and no limit that's still to be applied falls before its end.
  claim every at in 1..@history.size { @history[at - 1].at <= @history[at].at }
  claim if @state().is_online { is_within_limits(self, @last_change().at) }
  claim if @state() is :active and @timers is some(timers) {
    @last_change().at <= timers.last_sent_at + timers.terms.idle_after
  }

  // Only a sign-in, an extension or a take-back changes the quota, or the bytes that are kept.
  claim every method except [sign_in, extend, take_back] {
    @quota == old @quota and @kept_bytes == old @kept_bytes
  }

  // Byte counters only grow, and nothing changes a reason once it has been given.
  claim every method { @continues(old self) }

  // What's used since a sign-in grows with the counters, and only another sign-in restarts it.
  claim 0 <= @used_before_sign_in <= @used()
  claim every method except [sign_in] {
    @used_since_sign_in() - (old self).used_since_sign_in() == @used() - (old self).used()
  }

  // Only a sign-in brings a session online, or changes the state of one that has ended.
  claim every method except [sign_in] {
    if not (old self).state().is_online { @state() == (old self).state() }
  }

// Whether this session's counters and history are those of `earlier`, with none or more added.
pub spec fn Session.continues(self, earlier: Session) -> Bool {
  @sent >= earlier.sent
    and @received >= earlier.received
    and every at, change in earlier.history { @history.get(at) == change }
    and every at in 0..earlier.history.size { @signatures.get(at) == earlier.signatures.get(at) }
}

// Whether `reason` can be why a session went from one state to the other.
spec fn reason_fits(reason: Reason, from: State, to: State) -> Bool {
  match reason {
    :connected => false
    :signed_in(_) => to is :active
    :went_quiet(_) => from is :active and to is :idle
    :sent_again => from is :idle and to is :active
    :idle_limit(_) | :time_limit(_) | :ended(_) => from is :active | :idle and to is :expired
    :quota_used(_) => from is :active | :idle and to is :exhausted
    :extended(_) | :took_back(_) => from is :active | :idle and to == from
    :kept(_) | :took_back_kept(_) => from is not :active | :idle and to == from
  }
}

// Whether a reason is an extension or a take-back.
spec fn is_adjustment(reason: Reason) -> Bool {
  reason is :extended(_) | :kept(_) | :took_back(_) | :took_back_kept(_)
}

// The last reason in a history that isn't an adjustment.
spec fn latest_cause(history: [Change]) -> Reason {
  last = history.last() else return :connected
  if not is_adjustment(last.reason) { return last.reason }
  latest_cause(history[..history.size - 1])
}

// What the last sign-in in a history granted, plus the extensions that it got while it was online,
// less those that were taken back.
spec fn quota_given(history: [Change]) -> Int {
  last = history.last() else return 0
  earlier = quota_given(history[..history.size - 1])
  match last.reason {
    :signed_in(granted) => granted
    :extended(bytes) => earlier + bytes
    :took_back(bytes) => earlier - bytes
    else => earlier
  }
}

// What the last sign-in in a history granted, including the bytes that had been kept for it.
spec fn last_grant(history: [Change]) -> Int {
  last = history.last() else return 0
  if last.reason is :signed_in(granted) { granted } else { last_grant(history[..history.size - 1]) }
}

// The extensions since the last sign-in that haven't been taken back, of those that were given
// online or of those that weren't.
spec fn still_counting(history: [Change], is_online: Bool) -> [Extension] {
  last = history.last() else return []
  earlier = still_counting(history[..history.size - 1], is_online)
  match (last.reason, is_online) {
    (:signed_in(_), _) => []
    (:extended(bytes), true) | (:kept(bytes), false) => earlier + [bytes]
    (:took_back(_), true) | (:took_back_kept(_), false) => earlier[..max(earlier.size - 1, 0)]
    else => earlier
  }
}

proof fn quota_stays(history: [Change], from: Int) {
  require 0 <= from <= history.size
  require every at in from..history.size {
    history[at].reason is not :signed_in(_) | :extended(_) | :took_back(_)
  }

  claim quota_given(history) == quota_given(history[..from])

  if from < history.size { quota_stays(history[..history.size - 1], from) }
}

// The times that the latest sign-in's limits are measured from.
pub data Timers { terms: Terms, signed_in_at: Moment, last_sent_at: Moment }

// Returns the last tick on which the session can be online, unless the device sends something, and
// the limit that ends it then.
pub fn Timers.cutoff(self) -> (Moment, Reason) {
  idle_cutoff = @last_sent_at + @terms.idle_limit
  if @terms.time_limit is some(limit) and @signed_in_at + limit <= idle_cutoff {
    return (@signed_in_at + limit, :time_limit(limit))
  }

  (idle_cutoff, :idle_limit(@terms.idle_limit))
}

// Whether a session has signed in, and none of that sign-in's limits fell before `now`.
pub spec fn has_time_left(session: Session, now: Moment) -> Bool {
  session.timers is some(timers)
    and now <= timers.last_sent_at + timers.terms.idle_limit
    and if timers.terms.time_limit is some(limit) { now <= timers.signed_in_at + limit }
}

pub spec fn is_within_limits(session: Session, now: Moment) -> Bool {
  session.state().is_online and has_time_left(session, now)
}

// Whether a session was ended by a sign-out, another guest or the operator.
pub spec fn was_ended(session: Session) -> Bool { latest_cause(session.history) is :ended(_) }

// Whether a limit has expired a session, though that limit's tick isn't over by `now`.
pub spec fn expired_early(session: Session, now: Moment) -> Bool {
  session.state() is :expired and not was_ended(session) and has_time_left(session, now)
}

// Whether a session had time left at `since` and has none now, and nothing else has ended it.
pub spec fn ran_out_of_time(session: Session, since: Moment, now: Moment) -> Bool {
  has_time_left(session, since)
    and not has_time_left(session, now)
    and session.state() is not :exhausted
    and not was_ended(session)
}

pub fn Session.new(now: Moment) -> Session {
  Session { history: [Change { at: now, state: :unauthenticated, reason: :connected }] }
}

pub fn Session.last_change(self) -> Change { @history[@history.size - 1] }

// Returns the place in the history of the change that explains the present state, which an
// extension or a take-back doesn't.
pub fn Session.place_of_cause(self) -> Size {
  claim never panics

  // It put the session in its present state, and there have only been adjustments since.
  claim result < @history.size
  claim @history[result].state == @state() and not is_adjustment(@history[result].reason)
  claim @history[result].reason == latest_cause(@history)
  claim every later in result + 1..@history.size { is_adjustment(@history[later].reason) }

  // A guest is told that they used up their quota if, and only if, that's what cut them off.
  claim (@history[result].reason == :quota_used(@quota)) == (@state() is :exhausted)
  claim (@history[result].reason is :idle_limit(_) | :time_limit(_) | :ended(_))
    == (@state() is :expired)

  at = @history.find_last_where(change => {
    change.reason is not :extended(_) | :kept(_) | :took_back(_) | :took_back_kept(_)
  }) else panic("a history begins when the device connects")

  prove every end in at + 1..=@history.size { latest_cause(@history[..end]) == @history[at].reason }
  proof if @state() is :exhausted { quota_stays(@history, at) }
  at
}

// Whether a limit has expired the session at or after `since`. The answer is the same whether or
// not `advance` has been called.
pub fn Session.has_timed_out(self, since: Moment, now: Moment) -> Bool {
  claim result == ran_out_of_time(self, since, now)

  timers = @timers else return false
  (cutoff, _) = timers.cutoff()
  since <= cutoff < now and @history[@place_of_cause()].reason is not :quota_used(_) | :ended(_)
}

pub fn Session.state(self) -> State { @last_change().state }

pub fn Session.used(self) -> Int { @sent + @received }

// Traffic after a cut-off counts too, so this can pass the quota.
pub fn Session.used_since_sign_in(self) -> Int { @used() - @used_before_sign_in }

// Applies the limits that fell before `now`, each at its own time. So it makes no difference how
// often this is called.
pub fn Session.advance(edit self, now: Moment) {
  claim @last_change().at <= max(now, (old self).last_change().at)

  // Time ends a session when one of its limits has passed, and never sooner.
  claim @state().is_online == is_within_limits(old self, now)
  claim if (old self).state().is_online { @state().is_online or @state() is :expired }

  // It's dated at the limit that fell first, and gives that as the reason. The time limit wins a
  // tie.
  claim if (old self).state().is_online and @state() is :expired and @timers is some(timers) {
    Change { at, reason, .. } = @last_change()
    has_time_left(self, at)
      and if timers.terms.time_limit is some(limit) and at == timers.signed_in_at + limit {
        reason == :time_limit(limit)
      } else {
        at == timers.last_sent_at + timers.terms.idle_limit
          and reason == :idle_limit(timers.terms.idle_limit)
      }
  }

  // An active session goes idle once it has sent nothing for `idle_after`, and is dated then.
  claim if (old self).state() is :active and @state().is_online and @timers is some(timers) {
    idle_at = timers.last_sent_at + timers.terms.idle_after
    if now <= idle_at {
      self == old self
    } else {
      @last_change()
        == Change { at: idle_at, state: :idle, reason: :went_quiet(timers.terms.idle_after) }
    }
  }

  if not @state().is_online { return }
  timers = @timers else panic("a session that's online has signed in")
  (cutoff, limit) = timers.cutoff()

  idle_at = timers.last_sent_at + timers.terms.idle_after
  if @state() is :active and idle_at < now and idle_at < cutoff {
    @history.push(Change {
      at: idle_at,
      state: :idle,
      reason: :went_quiet(timers.terms.idle_after),
    })
  }

  if cutoff < now {
    @history.push(Change { at: cutoff, state: :expired, reason: limit })
  }
}

// Cuts off a guest who is online, and returns true, if they've used up their quota. It can't be a
// method, since a Session's claims don't hold until it has run. For the same reason, callers ask
// for `used_since_sign_in()` before they change anything.
fn cut_off_if_used_up(edit history: List<Change>, now: Moment, used: Int, quota: Int) -> Bool {
  if used < quota { return false }
  history.push(Change { at: now, state: :exhausted, reason: :quota_used(quota) })
  true
}

pub fn Session.sign_in(edit self, now: Moment, terms: Terms) {
  proved require @last_change().at <= now

  claim @last_change().at == now
  claim @quota == terms.quota + old @kept_bytes and @kept_bytes == 0
  claim @used_since_sign_in() == 0
  claim @state() == if @quota > 0 { State.active } else { State.exhausted }
  claim @timers == some(Timers { terms, signed_in_at: now, last_sent_at: now })

  @advance(now)
  @used_before_sign_in = @used()
  @quota = terms.quota + replace(edit @kept_bytes, 0)
  @added_extensions.clear()
  @kept_extensions.clear()
  @timers = Timers { terms, signed_in_at: now, last_sent_at: now }
  @history.push(Change { at: now, state: :active, reason: :signed_in(@quota) })
  _ = cut_off_if_used_up(edit @history, now, used: 0, quota: @quota)
}

// Traffic is counted in every state, but it changes the state only of a session that's online.
pub fn Session.count_traffic(edit self, now: Moment, sent: Size, received: Size) {
  proved require @last_change().at <= now

  claim @last_change().at <= now
  claim succeeds == (max(old @sent + sent, old @received + received) <= Size.largest())
  claim if fails { self == old self }
  claim if succeeds {
    @sent == old @sent + sent and @received == old @received + received
  }

  // Traffic cuts a guest off only when it uses up their quota.
  claim if succeeds and is_within_limits(old self, now) {
    if @used_since_sign_in() < @quota { @state().is_online } else { @state() is :exhausted }
  }

  // A limit that fell before this tick is why the session ended, whatever the report says.
  claim if succeeds and (old self).state().is_online and not has_time_left(old self, now) {
    @state() is :expired and not was_ended(self)
  }

  // Sending restarts the idle limit, and receiving doesn't.
  claim if succeeds and @state().is_online and old @timers is some(was) {
    @timers == some(Timers { ..was, last_sent_at: if sent > 0 { now } else { was.last_sent_at } })
  }

  total_sent = Size.of(@sent + sent) else fail TooManyBytes {}
  total_received = Size.of(@received + received) else fail TooManyBytes {}
  @advance(now)

  (state, used) = (@state(), @used_since_sign_in() + sent + received)
  (@sent, @received) = (total_sent, total_received)
  if not state.is_online { return }
  if cut_off_if_used_up(edit @history, now, used, @quota) { return }

  if sent > 0 {
    if edit @timers is some(timers) { timers.last_sent_at = now }
    if state is :idle {
      @history.push(Change { at: now, state: :active, reason: :sent_again })
    }
  }
}

// Whether an extension would fit. Call `advance` first.
pub fn Session.has_room_for(self, bytes: Extension) -> Bool {
  if @state().is_online {
    @quota <= Int.max_value() - bytes
  } else {
    @kept_bytes + bytes <= Size.largest()
  }
}

// A session that's offline stays that way, and gets the bytes at its next sign-in.
pub fn Session.extend(edit self, now: Moment, bytes: Extension, signature: Signature? = none) {
  proved require @last_change().at <= now

  claim @last_change().at <= now
  claim if succeeds and is_within_limits(old self, now) {
    @state().is_online and @quota == old @quota + bytes and @kept_bytes == old @kept_bytes
  }

  claim if succeeds and not is_within_limits(old self, now) {
    @quota == old @quota and @kept_bytes == old @kept_bytes + bytes
  }

  claim if succeeds { @signatures.get(@history.size - 1) == signature }
  claim if (old self).state().is_online == is_within_limits(old self, now) {
    succeeds == (old self).has_room_for(bytes)
  }

  claim if fails { @quota == old @quota and @kept_bytes == old @kept_bytes }
  claim if fails { max(old @quota, old @kept_bytes) + bytes > Size.largest() }

  @advance(now)
  state = @state()
  if state.is_online {
    @quota = @quota.checked_add(bytes) else fail TooManyBytes {}
    @added_extensions.push(bytes)
    @history.push(Change { at: now, state, reason: :extended(bytes) })
  } else {
    @kept_bytes = Size.of(@kept_bytes + bytes) else fail TooManyBytes {}
    @kept_extensions.push(bytes)
    @history.push(Change { at: now, state, reason: :kept(bytes) })
  }

  if signature is some(given) { @signatures[@history.size - 1] = given }
}

// Returns the latest extension that can still be taken back. Call `advance` first.
pub fn Session.latest_extension(self) -> Extension? {
  claim result == still_counting(@history, @state().is_online).last()

  if @state().is_online { @added_extensions.last() } else { @kept_extensions.last() }
}

// Whether taking back that amount would cut the guest off. Call `advance` first.
pub fn Session.depends_on(self, bytes: Extension) -> Bool {
  @state().is_online and @latest_extension() == bytes and @used_since_sign_in() >= @quota - bytes
}

// Returns false unless the latest extension has that amount. A guest who has already used what's
// left of their quota is cut off.
pub fn Session.take_back(
  edit self,
  now: Moment,
  bytes: Extension,
  signature: Signature? = none,
) -> Bool {
  proved require @last_change().at <= now

  claim @last_change().at <= now
  claim result == (still_counting(old @history, is_within_limits(old self, now)).last() == bytes)
  claim if not result { @quota == old @quota and @kept_bytes == old @kept_bytes }
  claim if result and not is_within_limits(old self, now) {
    @quota == old @quota and @kept_bytes == old @kept_bytes - bytes
  }

  // It cuts a guest off only if they've used up what's left, which is when the operator is warned.
  claim if result and is_within_limits(old self, now) {
    @quota == old @quota - bytes
      and @kept_bytes == old @kept_bytes
      and if @used_since_sign_in() < @quota { @state().is_online } else { @state() is :exhausted }
  }

  claim if is_within_limits(old self, now) { @state().is_online != (old self).depends_on(bytes) }

  @advance(now)
  if @latest_extension() != bytes { return false }

  (state, used) = (@state(), @used_since_sign_in())
  if state.is_online {
    @quota -= bytes
    _ = @added_extensions.pop()
    @history.push(Change { at: now, state, reason: :took_back(bytes) })
  } else {
    @kept_bytes -= bytes
    _ = @kept_extensions.pop()
    @history.push(Change { at: now, state, reason: :took_back_kept(bytes) })
  }

  if signature is some(given) { @signatures[@history.size - 1] = given }
  prove @quota >= last_grant(@history)
  if state.is_online { _ = cut_off_if_used_up(edit @history, now, used, @quota) }
  true
}

// Returns false if the session wasn't online, so that it keeps the reason that it first ended for.
pub fn Session.end(edit self, now: Moment, ending: Ending, signature: Signature? = none) -> Bool {
  proved require @last_change().at <= now
  proved require signature is none or ending is :operator

  claim @last_change().at <= now
  claim result == is_within_limits(old self, now)
  claim if result { @signatures.get(@history.size - 1) == signature }
  claim if result {
    @last_change() == Change { at: now, state: :expired, reason: :ended(ending) }
  } else if (old self).state().is_online {
    @state() is :expired and not was_ended(self)
  } else {
    self == old self
  }

  @advance(now)
  if not @state().is_online { return false }
  @history.push(Change { at: now, state: :expired, reason: :ended(ending) })
  if signature is some(given) { @signatures[@history.size - 1] = given }
  true
}
