import ./date { Nanos }

fn event_of(fields: Str) -> Event {
  parse("\{\"at\":\"2027-01-07T09:00:00Z\",\"mac\":\"AA-BB-CC-00-11-22\",{fields}}").event
}

test "each kind of line is read" {
  mac = Mac.read("aa:bb:cc:00:11:22") else panic("it's an address")
  expect event_of(`"event":"connect","name":"Laptop"`) == :connect(Connect { mac, name: "Laptop" })
  expect event_of(`"event":"traffic","sent":1,"received":2`)
    == :traffic(Traffic { mac, sent: 1, received: 2 })
  expect event_of(`"event":"sign_out"`) == :sign_out(DeviceEvent { mac })
  expect event_of(`"event":"forget"`) == :forget(DeviceEvent { mac })
  expect event_of(`"event":"tick"`) == :tick
}

test "a sign-in's limits are in seconds" {
  event = event_of(`"event":"sign_in","user":"ann","quota":9,"idle_limit":1800,"time_limit":7200`)
  expect event is :sign_in(sign_in)
    and sign_in.terms() == Terms { quota: 9, idle_after: 5m, idle_limit: 30m, time_limit: 2h }
}

test "times within one second are the same tick" {
  expect parse(`{"at":"2027-01-07T10:00:00.999+01:00","event":"tick"}`).at.tick
    == parse(`{"event":"tick","at":"2027-01-07T09:00:00Z"}`).at.tick
}

// The proofs about late lines begin with the dates that the parser returns.
test "dates are in the order that they're written in, to the nanosecond" (a: Nanos, b: Nanos) {
  second = each("2027-01-07T09:00:00", "1969-12-31T23:59:59")
  other = each(b, a, a / 10 * 10)
  dates = [a, other].map(nanos => {
    parse("\{\"at\":\"{second}.{nanos.zero_pad(9)}Z\",\"event\":\"tick\"}").at
  })

  expect (dates[0] < dates[1]) == (a < other) and (dates[0] == dates[1]) == (a == other)
}

test "a line with a missing or impossible value is refused" {
  fields = each(
    `"event":"dance"`,
    `"event":"traffic","sent":-1,"received":2`,
    `"event":"traffic","sent":1`,
    `"event":"traffic","sent":1,"received":9223372036854775807`,
    `"event":"sign_in","user":" ","quota":9,"idle_limit":1`,
    `"event":"sign_in","user":"ann","quota":9,"idle_limit":0`,
    `"event":"sign_in","user":"ann","idle_limit":1`,
  )
  expect event_of(fields) fails json.Error { .. }
  expect parse(`{"at":"noon","event":"tick"}`) fails json.Error { path: "at", .. }
}

test "no bytes make the parser panic" (line: List<u8>) {
  _ = parse(line) catch _ { return }
}
