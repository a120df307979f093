import ./feed_lines { connect, laptop, phone, portal_after, sign_in, tablet }

const printer = "0a:1a:2b:3b:00:00"

fn lobby() -> Portal {
  portal_after([
    connect(0, printer, "Printer"),
    sign_in(0, laptop, "Zoë"),
    sign_in(0, phone, "ann.lee"),
    sign_in(0, tablet, "ann"),
  ])
}

fn matches(typed: Str) -> List<Text> {
  portal = lobby()
  ranking = rank(portal, typed)
  ranking.ids[..ranking.match_count].map(id => "{portal.mac(id)}")
}

test "part of an address is found in any spelling, above one that only has its digits in order" {
  expect matches(each("AABB", "aa:bb", "aA:Bb:", "AA-BB", "aa bb")) == [laptop, printer]
  expect matches(each("12:34:56", "F099BF123456", "f099.bf12.3456")) == [phone]
}

test "part of a username is found, and the whole of one comes first" {
  expect matches(each("ann", "ANN")) == [tablet, phone]
  expect matches(each("lee", "ann.l", "anlee")) == [phone]
  expect matches(each("zoe", "ZOË")) == [laptop]
}

test "with nothing to look for, the sessions are in order of their guests" {
  expect matches(each("", ":")) == [tablet, phone, laptop, printer]
}

test "a search isn't matched partly by a username and partly by an address" {
  expect matches(each("zoeaa", "01zoe", "xyz")).is_empty()
}

test "every session is listed once, whatever is typed" (typed: Text) {
  portal = lobby()
  ids = rank(portal, typed).ids
  expect ids.size == 4 and Set.of(ids) == Set.of(portal.sessions.ids())
}

type Digit = Int where 0 <= it < 12

test "any piece of an address finds it, however it's typed" (
  bytes: [u8; 6],
  a: Digit,
  b: Digit,
  style: [(Bool, Bool); 12],
) {
  digits = bytes.map(byte => byte.hex(2)).join("")
  var typed = ""
  for at in min(a, b)..=max(a, b) {
    (is_capital, has_colon) = style[at]
    typed.add(if is_capital { digits[at..=at].upper_ascii() } else { digits[at..=at] })
    if has_colon { typed.add(":") }
  }

  portal =
    portal_after([connect(0, digits, ""), sign_in(0, laptop, "dab"), sign_in(0, phone, "fee")])
  ranking = rank(portal, typed)
  expect ranking.ids[..ranking.match_count].has(portal.sessions.id_at(0))
  expect ranking == rank(portal, digits[min(a, b)..=max(a, b)])
}
