// One line of the gateway's feed, which is a JSON object. README.md describes the format.
import format
import json { Json }
import ./date { Date }
import ./mac { Mac }
import ./session { Terms }

pub data Entry { at: Date, event: Event }

pub type Event =
  | connect(Connect)
  | sign_in(SignIn)
  | traffic(Traffic)
  | sign_out(DeviceEvent)
  | forget(DeviceEvent)
  // Only the time has changed.
  | tick

pub type Username = Text where not it.is_blank(), "can't be blank"
pub type Seconds = Int where it >= 1

pub data Connect { mac: Mac, name: Text = "" }

pub data SignIn {
  mac: Mac,
  user: Username,
  quota: Size,
  idle_after: Seconds = 300,
  idle_limit: Seconds,
  time_limit: Seconds? = none,
}

// The bytes that the device has sent and received since its last report.
pub data Traffic { mac: Mac, sent: Size, received: Size }

pub data DeviceEvent { mac: Mac }

// Returns the device that an event is about.
pub fn Event.mac(self) -> Mac? {
  match self {
    :connect(device) => device.mac
    :sign_in(request) => request.mac
    :traffic(report) => report.mac
    :sign_out(device) | :forget(device) => device.mac
    :tick => none
  }
}

Event is Json { tag = :member("event") }

data Line is Json { at: Date, event: format.Flat<Event> }

pub fn parse(line: [u8]) -> Entry {
  Line { at, event } = json.decode<Line>(line)
  Entry { at, event: event.value }
}

pub fn SignIn.terms(self) -> Terms {
  Terms {
    quota: @quota,
    idle_after: Duration.from_seconds(@idle_after),
    idle_limit: Duration.from_seconds(@idle_limit),
    time_limit: @time_limit.map(seconds => Duration.from_seconds(seconds)),
  }
}
