// Puts sizes, times and reasons in words that staff can read out to a guest.
import printf
import zone { Zone }
import ./portal { Portal, SessionId }
import ./session { Ending, Reason, Session }

// Has one decimal at most, to fit a narrow column.
pub fn short_size(bytes: Int) -> Text { printf.format_size(bytes, :decimal) }

// From 1 GB up, this has as many as three decimals, since one would misstate a quota of 1,250 MB.
pub fn size(bytes: Int) -> Text {
  if bytes < 1_000_000_000 { return short_size(bytes) }

  for at, unit in ["GB", "TB", "PB", "EB"] {
    thousandths = bytes.mul_div(1, 1000.pow(at + 2), :half_up) else panic("it's less than bytes")
    if thousandths >= 1_000_000 { continue }

    var decimals = (thousandths % 1000).zero_pad(3)
    while decimals.size > 1 and decimals.ends_with("0") { _ = decimals.pop() }
    return "{thousandths / 1000}.{decimals} {unit}"
  }

  panic("an Int is less than 10 EB")
}

pub fn time(at: Moment, local: Zone) -> Text { local.format("%b %e %H:%M:%S", at) }

pub fn session_title(portal: Portal, id: SessionId) -> Text {
  title = "{portal.username(id) else "Nobody"} on {portal.mac(id)}"
  name = portal.device_name(id)
  if name.is_empty() { title } else { "{title} ({name})" }
}

// Uses the largest unit that's exact, since these are limits that someone chose.
fn duration(length: Duration) -> Text {
  seconds = length.seconds()
  if seconds % 3600 == 0 { return (seconds / 3600).with_noun("hour", "hours") }
  if seconds % 60 == 0 { return (seconds / 60).with_noun("minute", "minutes") }
  seconds.with_noun("second", "seconds")
}

table ending(cause: Ending, operator: Str?) -> Text {
  :signed_out  | _ => "Signed out"
  :other_guest | _ => "Another guest signed in on this device"
  :operator    | _ => "Ended by {operator else "the operator"}"
}

// Gives the reason for the change at a place in the history, and who made it and why if it's saved.
pub fn explanation(session: Session, place: Size) -> Text {
  why = session.history[place].reason
  signature = session.signatures.get(place) else return reason(why)
  text = reason(why, signature.by)
  if signature.note.is_empty() { text } else { "{text}: {signature.note}" }
}

fn reason(why: Reason, operator: Str? = none) -> Text {
  who = operator else "The operator"
  match why {
    :connected => "Joined the network"
    :signed_in(quota) => "Signed in, with {size(quota)} to use"
    :went_quiet(length) => "Sent nothing for {duration(length)}"
    :sent_again => "Started sending again"
    :idle_limit(length) => "Passed the idle limit of {duration(length)}"
    :time_limit(length) => "Passed the time limit of {duration(length)}"
    :quota_used(quota) => "Used up the quota of {size(quota)}"
    :ended(cause) => ending(cause, operator)
    :extended(bytes) => "{who} added {size(bytes)}"
    :kept(bytes) => "{who} added {size(bytes)} for the next sign-in"
    :took_back(bytes) => "{who} took back {size(bytes)}"
    :took_back_kept(bytes) => "{who} took back {size(bytes)} from the next sign-in"
  }
}

expect [45s, 60s, 90s, 90m, 2h].map(duration)
  == ["45 seconds", "1 minute", "90 seconds", "90 minutes", "2 hours"]

expect reason(:quota_used(1_500_000_000)) == "Used up the quota of 1.5 GB"
