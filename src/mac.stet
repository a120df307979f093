// A device's hardware address. It's held as a number, so that every spelling is the same device.

pub type Mac { bits: Int } where 0 <= bits < 1 << 48

pub Mac is Ordered

pub Mac is Shown {
  fn text(self) -> Text {
    claim result.is_ascii()

    [40, 32, 24, 16, 8, 0].map(shift => ((@bits >> shift) & 0xff).hex(2)).join(":")
  }
}

pub Mac is FromText {
  misfit = "must be a MAC address"

  // Gateways write aa:bb:cc:dd:ee:ff, AA-BB-CC-DD-EE-FF, aabb.ccdd.eeff or just the digits.
  fn read(text: Str) -> Mac? {
    digits = text.bytes.filter(byte => byte is not ':' | '-' | '.')
    if digits.size != 12 { return none }
    Mac { bits: Int(try digits.parse_digits(16)) }
  }
}

test "every spelling of an address is the same device" {
  mac = Mac.read(each("0a:bb:cc:00:11:22", "0A-BB-CC-00-11-22", "0abb.cc00.1122", "0ABBCC001122"))
  expect mac is some(found) and "{found}" == "0a:bb:cc:00:11:22"
}

test "an address has exactly twelve hex digits" {
  expect Mac.read(each("", "aa:bb", "aa:bb:cc:00:11:22:33", "aa:bb:cc:00:11:2g", "+abbcc001122"))
    is none
}

test "an address reads back as it's printed" (mac: Mac) { expect Mac.read("{mac}") == mac }
