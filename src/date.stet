// The date that's written on a line of the feed, to the nanosecond.
import time

pub type Nanos = Int where 0 <= it < 1_000_000_000

// Lines are put in order by the whole of this. Limits, histories and saved actions go by the tick,
// which is the date rounded down to a second.
pub data Date { tick: Moment, nanos: Nanos = 0 }

pub Date is Ordered

// Returns the start of the tick that a moment is in.
pub fn Date.rounded_down(at: Moment) -> Date { Date { tick: Moment.from_seconds(at.seconds()) } }

// `shift` is a whole number of seconds.
pub fn Date.plus(self, shift: Duration) -> Date {
  claim result.tick == @tick + shift and result.nanos == @nanos

  Date { ..self, tick: @tick + shift }
}

pub Date is Shown {
  fn text(self) -> Text { "{"{@tick}".cut('.').0}.{@nanos.zero_pad(9)}Z" }
}

pub Date is FromText {
  misfit = "must be a date and time, such as 2026-01-02T03:04:05Z"

  // A Moment stops at microseconds, and a time.Timestamp at the year 9999, which an offset can
  // pass.
  fn read(text: Str) -> Date? {
    whole = Date.rounded_down(try time.parse_moment(text))
    (_, some(fraction)) = text.cut('.') else return whole
    var nanos = 0, worth = 1_000_000_000
    for byte in fraction.bytes {
      worth /= 10
      nanos += worth * (byte.to_digit(10) else break)
    }

    Date { ..whole, nanos }
  }
}

test "a date keeps its fraction, whatever its offset, and its tick is rounded down" {
  expect Date.read(each("1969-12-31T23:59:59.25Z", "1970-01-01 00:59:59.2500000009+01:00"))
    == Date { tick: Moment.from_seconds(-1), nanos: 250_000_000 }
}

test "any moment is read as a date, which reads back as it's printed" (drawn: Moment) {
  at = each("{drawn}", "-016298-09-08T13:14:56.999999Z", "2027-01-07T09:00:00.000000001Z")
  expect Date.read(at) is some(date) and Date.read("{date}") == date
}
