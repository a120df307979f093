import ./session { TooManyBytes }
import ./feed_lines {
  connect, everyone, forget, laptop, phone, portal_after, sign_in, sign_out, summaries, tablet,
  tick, traffic,
}

test "a device is unauthenticated until its guest signs in" {
  portal = portal_after([
    connect(0, laptop, "Laptop"),
    traffic(1, phone, 5, 5),
    sign_in(2, laptop, "ann"),
    connect(3, laptop, ""),
  ])
  expect everyone(portal) == ["ann {laptop} active", "- {phone} unauthenticated"]
  expect portal.device_name(portal.sessions.id_at(0)) == "Laptop"
}

test "any line moves the clock on for every session" {
  start = [sign_in(0, laptop, "ann")]
  expect everyone(portal_after(start + [tick(1800)])) == ["ann {laptop} idle"]
  expect everyone(portal_after(start + [sign_out(1801, phone)])) == ["ann {laptop} expired"]
}

test "running out of quota beats the idle limit, wherever its line comes in the tick" {
  var portal = portal_after([sign_in(0, laptop, "ann"), sign_in(0, phone, "ann"), tick(1800)])
  portal.apply(entry.parse(traffic(1800, laptop, 0, 1000)))
  portal.apply(entry.parse(tick(1801)))
  portal.check_limits()
  expect everyone(portal) == ["ann {laptop} exhausted", "ann {phone} expired"]
}

test "a quota wins the tie when several reports use it up, with checks and other lines between" {
  between = each(tick(1800), sign_in(1800, phone, "bob"), connect(1800, laptop, "Laptop"))
  last_report = each(traffic(1800, laptop, 0, 400), traffic(1800, laptop, 400, 0))
  var portal = portal_after([sign_in(0, laptop, "ann")])
  for line in [traffic(1800, laptop, 0, 600), between, last_report, tick(9999)] {
    portal.apply(entry.parse(line))
    portal.check_limits()
  }

  expect everyone(portal)[0] == "ann {laptop} exhausted"
}

test "a guest's devices are linked, and nobody else's are" {
  portal = portal_after([
    sign_in(0, laptop, "ann"),
    sign_in(0, tablet, "bob"),
    sign_in(0, phone, "ann"),
    sign_out(1, phone),
  ])
  expect summaries(portal, portal.linked_sessions(portal.sessions.id_at(0)))
    == ["ann {laptop} active", "ann {phone} expired"]
}

test "guests who share a device keep their own sessions" {
  portal = portal_after([
    sign_in(0, laptop, "ann"),
    traffic(1, laptop, 1, 0),
    sign_in(2, laptop, "bob"),
    traffic(3, laptop, 20, 0),
    sign_in(4, laptop, "ann"),
    traffic(5, laptop, 300, 0),
  ])
  expect everyone(portal) == ["ann {laptop} active", "bob {laptop} expired"]
  expect portal.sessions.values.map(session => session.sent) == [301, 20]
  expect portal.sessions.values[1].last_change().reason == :ended(:other_guest)
}

test "traffic between guests is the last guest's, even after the device connects again" {
  portal = portal_after([
    sign_in(0, laptop, "ann"),
    sign_out(1, laptop),
    connect(2, laptop, ""),
    traffic(3, laptop, 20, 0),
    sign_in(4, laptop, "bob"),
  ])
  expect everyone(portal) == ["ann {laptop} expired", "bob {laptop} active"]
  expect portal.sessions.values.map(session => session.sent) == [20, 0]
}

test "a sign-in doesn't bring back the guest's other devices, or the device's other guests" {
  portal = portal_after([
    sign_in(0, phone, "ann"),
    sign_in(0, laptop, "bob"),
    sign_in(1, laptop, "ann"),
    tick(9000),
    sign_in(9000, laptop, "ann"),
  ])
  expect everyone(portal) == ["ann {phone} expired", "bob {laptop} expired", "ann {laptop} active"]
}

test "a forgotten device takes its sessions with it, and any guest who has no other" {
  var portal =
    portal_after([sign_in(0, phone, "ann"), sign_in(0, laptop, "ann"), sign_in(1, laptop, "bob")])
  ids = portal.sessions.ids()
  portal.apply(entry.parse(forget(2, laptop)))
  expect portal.linked_sessions(ids[0]) == [ids[0]]
  expect portal.guests.by_id.size() == 1 and portal.devices.by_id.size() == 1

  // An old id doesn't find the device's next session.
  portal.apply(entry.parse(sign_in(3, laptop, "ann")))
  expect not portal.sessions.has(ids[1]) and not portal.sessions.has(ids[2])
}

test "an old sign-in that arrives late doesn't bring a session back" {
  var portal = portal_after([sign_in(0, laptop, "ann"), traffic(9, laptop, 0, 1000)])
  expect portal.apply(entry.parse(sign_in(0, laptop, "ann"))) fails OutOfOrder {}
  expect everyone(portal) == ["ann {laptop} exhausted"]
}

test "a device's dates are kept only while a late line could be that old" {
  lines = [connect(0, laptop, ""), forget(1, laptop), connect(2, phone, "")]
  expect portal_after(lines + [tick(6)]).recent_dates.size == 2
  expect portal_after(lines + [tick(8)]).recent_dates.size == 0
}

test "a late report is counted for a session that the operator ended before its limit" {
  var portal = portal_after([sign_in(0, laptop, "ann"), tick(1799)])
  expect portal.perform(portal.sessions.id_at(0), :end)
  for line in [tick(1802), traffic(1798, laptop, 7, 0)] { portal.apply(entry.parse(line)) }
  expect everyone(portal) == ["ann {laptop} expired"] and portal.sessions.values[0].sent == 7
}

test "a line that's refused doesn't move the clock" {
  var portal = portal_after([traffic(0, laptop, Size.largest(), 0)])
  before = portal.latest
  expect portal.apply(entry.parse(traffic(9, laptop, 1, 0))) fails TooManyBytes {}
  expect portal.latest == before
}
