const terms = Terms { quota: 1000, idle_after: 60s, idle_limit: 300s }

fn second(n: Int) -> Moment { Moment.from_seconds(n) }

fn signed_in(granted: Terms = terms) -> Session {
  var session = Session.new(second(0))
  session.sign_in(second(0), granted)
  session
}

fn Session.cause(self) -> Change { @history[@place_of_cause()] }

fn Session.states(self) -> List<(Int, State)> {
  @history.map(change => (change.at.seconds(), change.state))
}

test "a session waits for a sign-in, however long that takes" {
  var session = Session.new(second(0))
  session.count_traffic(second(5), 5000, 5000)
  session.advance(second(1_000_000))
  expect session.states() == [(0, :unauthenticated)]

  // What the sign-in page used isn't taken from the quota.
  session.sign_in(second(1_000_000), terms)
  expect session.state() is :active and session.used_since_sign_in() == 0 and session.quota == 1000
}

test "a quiet session goes idle and then expires, each at its own time" {
  var session = signed_in()
  session.advance(second(9999))
  expect session.states() == [(0, :unauthenticated), (0, :active), (60, :idle), (300, :expired)]
  expect session.last_change().reason == :idle_limit(300s)
}

test "sending wakes an idle session, even on the tick of its limit, and receiving doesn't" {
  var session = signed_in()
  session.count_traffic(second(100), 0, 10)
  expect session.state() is :idle
  session.count_traffic(second(300), 1, 0)
  session.advance(second(301))
  expect session.last_change() == Change { at: second(300), state: :active, reason: :sent_again }
}

test "the last byte of the quota ends the session" {
  var session = signed_in()
  session.count_traffic(second(1), 499, 500)
  expect session.state() is :active
  session.count_traffic(second(2), 0, 1)
  expect session.last_change()
    == Change { at: second(2), state: :exhausted, reason: :quota_used(1000) }
  expect signed_in(Terms { ..terms, quota: 0 }).state() is :exhausted
}

test "running out of quota beats a limit on the same tick" {
  var session = signed_in(Terms { ..terms, time_limit: each(none, some(300s)) })
  session.advance(second(300))
  session.count_traffic(second(300), 0, 1000)
  session.advance(second(301))
  expect session.states()[2..] == [(60, :idle), (300, :exhausted)]
}

test "running out of quota one tick after the idle limit is too late" {
  var session = signed_in()
  session.count_traffic(second(301), 0, 1000)
  expect session.state() is :expired and session.received == 1000
}

test "the time limit ends a busy session" {
  var session = signed_in(Terms { ..terms, time_limit: 50s })
  session.count_traffic(second(49), 1, 1)
  session.advance(second(9999))
  expect session.states()[2..] == [(50, :expired)]
  expect session.last_change().reason == :time_limit(50s)
}

test "only a sign-in brings a session back, and its counters carry on" {
  var session = signed_in()
  if each(true, false) { session.count_traffic(second(1), 0, 1000) }
  session.count_traffic(second(400), 7, 0)
  expect not session.end(second(400), :operator)
  expect session.state() is :expired | :exhausted

  used = session.used()
  session.sign_in(second(500), terms)
  expect session.state() is :active and session.used() == used
  expect session.used_since_sign_in() == 0 and session.quota == 1000
}

test "a sign-out ends a session at once" {
  var session = signed_in()
  expect session.end(second(9), :signed_out)
  expect session.last_change()
    == Change { at: second(9), state: :expired, reason: :ended(:signed_out) }
}

test "traffic that would overflow a counter is refused" {
  var session = signed_in()
  session.count_traffic(second(1), Size.largest(), 0)
  expect session.count_traffic(second(2), 1, 1) fails TooManyBytes {}
  expect session.sent == Size.largest() and session.received == 0
}

test "an extension lets an online session use more, and doesn't count as activity" {
  var session = signed_in()
  session.extend(second(100), 500)
  expect session.last_change() == Change { at: second(100), state: :idle, reason: :extended(500) }
  session.count_traffic(second(101), 0, 1499)
  expect session.state() is :idle
  session.count_traffic(second(102), 0, 1)
  expect session.state() is :exhausted
}

test "an extension doesn't bring a session back, but its next sign-in gets the bytes, once" {
  var session = signed_in()
  session.count_traffic(second(1), 0, 1000)
  session.extend(second(2), 500)
  session.count_traffic(second(3), 9, 0)
  expect session.state() is :exhausted and session.cause().reason == :quota_used(1000)

  session.sign_in(second(4), terms)
  expect session.used_since_sign_in() == 0 and session.quota == 1500
  session.sign_in(second(5), terms)
  expect session.used_since_sign_in() == 0 and session.quota == 1000
}

test "an extension that would overflow is refused" {
  var online = signed_in(), offline = Session.new(second(0))
  for _ in 0..127 { online.extend(second(0), Size.largest()) }
  offline.extend(second(0), Size.largest())
  expect online.extend(second(0), Size.largest()) fails TooManyBytes {}
  expect offline.extend(second(0), 1) fails TooManyBytes {}
}

test "the cause is the latest change that isn't an extension" {
  var session = signed_in()
  session.extend(second(1), 500)
  expect session.cause() == Change { at: second(0), state: :active, reason: :signed_in(1000) }

  // The extension comes after the session has gone idle, though nothing had looked at it yet.
  session.extend(second(61), 500)
  expect session.cause() == Change { at: second(60), state: :idle, reason: :went_quiet(60s) }

  session.count_traffic(second(62), 0, 2000)
  session.extend(second(63), 500)
  expect session.cause() == Change { at: second(62), state: :exhausted, reason: :quota_used(2000) }
}

test "extensions are taken back latest first, once each, and only by their own amounts" {
  var session = if each(true, false) { signed_in() } else { Session.new(second(0)) }
  before = (session.quota, session.kept_bytes)
  for bytes in [100, 30] { session.extend(second(1), bytes) }
  expect not session.take_back(second(2), each(29, 100, 130))
  expect session.take_back(second(2), 30) and not session.take_back(second(2), 30)
  expect session.take_back(second(2), 100) and session.latest_extension() is none
  expect (session.quota, session.kept_bytes) == before
}

test "an extension no longer counts once its session has signed in or gone offline" {
  var kept = Session.new(second(0)), online = signed_in()
  kept.extend(second(1), 500)
  kept.sign_in(second(2), terms)
  expect not kept.take_back(second(3), 500) and kept.quota == 1500

  // Nothing has looked at this one since its idle limit passed.
  online.extend(second(1), 500)
  expect not online.take_back(second(301), 500) and online.quota == 1500
  online.sign_in(second(302), terms)
  expect not online.take_back(second(302), 500) and online.quota == 1000
}

test "a take-back isn't activity, and doesn't explain the state" {
  var session = signed_in()
  session.extend(second(1), 500)
  session.count_traffic(second(2), 0, 999)
  expect session.take_back(second(100), 500)
  expect session.last_change() == Change { at: second(100), state: :idle, reason: :took_back(500) }
  expect session.cause().reason == :went_quiet(60s)

  session.extend(second(301), 7)
  expect session.take_back(second(301), 7) and session.cause().reason == :idle_limit(300s)
}

test "a take-back cuts off a guest who has used what it leaves, even on the idle limit's tick" {
  var session = signed_in()
  session.extend(second(1), 500)
  session.count_traffic(second(2), 0, each(1000, 1499))
  expect session.take_back(second(300), 500, Signature { by: "desk1", note: "" })
  session.advance(second(301))
  expect session.history.last_items(2) == [
    Change { at: second(300), state: :idle, reason: :took_back(500) },
    Change { at: second(300), state: :exhausted, reason: :quota_used(1000) },
  ]
  expect session.signatures.keys() == [session.history.size - 2]
}
