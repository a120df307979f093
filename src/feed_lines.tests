// Writes lines of a feed, for tests. Times are in seconds after 09:00 UTC.
import ./entry
import ./portal { Portal, SessionId }

pub const laptop = "aa:bb:cc:00:00:01"
pub const phone = "f0:99:bf:12:34:56"
pub const tablet = "3c:22:fb:77:88:99"
pub const reader = "44:65:0d:c1:9e:02"

pub const mb = 1_000_000
pub const day = 24 * 3600

pub fn moment(second: Int) -> Moment { Moment.from_seconds(1_799_312_400 + second) }

fn line(second: Int, event: Str, fields: Str) -> Text {
  "\{\"at\":\"{moment(second)}\",\"event\":\"{event}\"{fields}}\n"
}

pub fn connect(second: Int, mac: Str, name: Str) -> Text {
  line(second, "connect", ",\"mac\":\"{mac}\",\"name\":\"{name}\"")
}

// By default, the session goes idle after 5 minutes, and expires after 30.
pub fn sign_in(
  second: Int,
  mac: Str,
  user: Str,
  quota: Int = 1000,
  idle_limit: Int = 1800,
  time_limit: Int? = none,
) -> Text {
  fields = ",\"mac\":\"{mac}\",\"user\":\"{user}\",\"quota\":{quota},\"idle_limit\":{idle_limit}"
  optional = if time_limit is some(limit) { ",\"time_limit\":{limit}" } else { "" }
  line(second, "sign_in", fields + optional)
}

pub fn traffic(second: Int, mac: Str, sent: Int, received: Int) -> Text {
  line(second, "traffic", ",\"mac\":\"{mac}\",\"sent\":{sent},\"received\":{received}")
}

pub fn sign_out(second: Int, mac: Str) -> Text { line(second, "sign_out", ",\"mac\":\"{mac}\"") }

pub fn forget(second: Int, mac: Str) -> Text { line(second, "forget", ",\"mac\":\"{mac}\"") }

pub fn tick(second: Int) -> Text { line(second, "tick", "") }

// Gives a line's date these digits after its decimal point.
pub fn with_fraction(text: Str, digits: Str) -> Text { text.replace(".000Z", ".{digits}Z") }

pub fn portal_after(lines: [Text]) -> Portal {
  var portal = Portal.new()
  for text in lines { portal.apply(entry.parse(text)) }
  portal.check_limits()
  portal
}

// Returns a text such as "ann aa:bb:cc:00:00:01 active" for each session.
pub fn summaries(portal: Portal, ids: [SessionId]) -> List<Text> {
  ids.map(
    id => "{portal.username(id) else "-"} {portal.mac(id)} {portal.sessions.at(id).state().name}"
  )
}

pub fn everyone(portal: Portal) -> List<Text> { summaries(portal, portal.sessions.ids()) }
