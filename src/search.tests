import random
import ./feed_lines { connect, laptop, phone, portal_after, sign_in, tablet }

const printer = "0a:1a:2b:3b:00:00"

fn lobby() -> Portal {
  portal_after([
    connect(0, printer, "Printer"),
    sign_in(0, laptop, "Zoë"),
    sign_in(0, phone, "ann.lee"),
    sign_in(0, tablet, "ann"),
  ])
}

fn matches(typed: Str) -> List<Text> {
  portal = lobby()
  ranking = rank(portal, typed)
  ranking.ids[..ranking.match_count].map(id => "{portal.mac(id)}")
}

test "part of an address is found in any spelling, and not one that only has its digits in order" {
  expect matches(each("AABB", "aa:bb", "aA:Bb:", "AA-BB", "aa bb")) == [laptop]
  expect matches(each("12:34:56", "F099BF123456", "f099.bf12.3456")) == [phone]
}

test "part of a username is found, and the whole of one comes first" {
  expect matches(each("ann", "ANN")) == [tablet, phone]
  expect matches(each("lee", "ann.l", "anlee")) == [phone]
  expect matches(each("zoe", "ZOË")) == [laptop]
}

test "colons, dashes and dots are ignored when they aren't the ASCII ones" {
  expect matches(each("aa：bb", "ＡＡ：ＢＢ", "aa–bb", "aa．bb")) == [laptop]
  expect matches("ann–lee") == [phone]
}

test "with nothing to look for, the sessions are in order of their guests" {
  expect matches(each("", ":")) == [tablet, phone, laptop, printer]
}

test "a search isn't matched partly by a username and partly by an address" {
  expect matches(each("zoeaa", "01zoe", "xyz")).is_empty()
}

test "every session is listed once, whatever is typed" (typed: Text) {
  portal = lobby()
  ids = rank(portal, typed).ids
  expect ids.size == 4 and Set.of(ids) == Set.of(portal.sessions.ids())
}

type Digit = Int where 0 <= it < 12

test "any piece of an address finds it, however it's typed" (
  bytes: [u8; 6],
  a: Digit,
  b: Digit,
  style: [(Bool, Bool); 12],
) {
  digits = bytes.map(byte => byte.hex(2)).join("")
  var typed = ""
  for at in min(a, b)..=max(a, b) {
    (is_capital, has_colon) = style[at]
    typed.add(if is_capital { digits[at..=at].upper_ascii() } else { digits[at..=at] })
    if has_colon { typed.add(":") }
  }

  portal =
    portal_after([connect(0, digits, ""), sign_in(0, laptop, "dab"), sign_in(0, phone, "fee")])
  ranking = rank(portal, typed)
  expect ranking.ids[..ranking.match_count].has(portal.sessions.id_at(0))
  expect ranking == rank(portal, digits[min(a, b)..=max(a, b)])
}

test "folding leaves plain ASCII as it is, so a key is the same with or without it" {
  text = "a{Char(u8(each(0..128)))}Z"
  expect search_key(text) == text_search.fold(plain_spelling(text).utf8_lossy())
}

test "every character is searched for just as the plain one that it stands for is" {
  for code in 0..0x2_0000 {
    text = "a{Char.of(u32(code)) else continue}z"
    expect search_key(text) == search_key(text_search.fold(text))
  }
}

// Each is spelled in some way, and stands for `plain`. Two of the letters are also hex digits.
table Piece  | spelled: Str | plain: Str {
  a          | "a"          | "a"
  capital_a  | "A"          | "a"
  b          | "b"          | "b"
  z          | "z"          | "z"
  accented   | "É"          | "e"
  e          | "e"          | "e"
  one        | "1"          | "1"
  colon      | ":"          | ""
  dot        | "."          | ""
  space      | " "          | ""
  wide_colon | "\u{ff1a}"   | ""
  en_dash    | "\u{2013}"   | ""
  hard_space | "\u{a0}"     | ""
  slash      | "/"          | "/"
  bang       | "!"          | "!"
}

type Typed = List<Piece> where it.size <= 3

fn spelled(pieces: [Piece]) -> Text { pieces.map(piece => piece.spelled).join("") }

fn plain(pieces: [Piece]) -> Text { pieces.map(piece => piece.plain).join("") }

fn is_scattered_in(name: Str, typed: Str) -> Bool {
  var found = 0
  for byte in name.bytes {
    if typed.bytes.get(found) == byte { found += 1 }
  }

  found == typed.size
}

// A slow model, from the rule in README.md. Returns the first kind of match that a session is.
fn expected_kind(name: Str, address: Str, typed: Str) -> Int? {
  kinds = [
    name == typed or address == typed,
    name.contains(typed),
    address.contains(typed),
    is_scattered_in(name, typed),
  ]
  kinds.find(true)
}

test "just the sessions that the model finds match, and each kind of match comes in its turn" (
  guests: List<(List<Piece>, [u8; 4])>,
  typed: Typed,
) {
  var lines = List<Text>(), expected = Map<Text, Int?>()
  for at, (name, choices) in guests {
    digits = choices.map(choice => ["0", "a", "1", "b", "e"][choice % 5]).join("") + at.hex(8)
    lines.push(sign_in(0, digits, "-{spelled(name)}"))
    expected[digits] = expected_kind(plain(name), digits, plain(typed))
  }

  portal = portal_after(lines)
  ranking = rank(portal, spelled(typed))
  listed = ranking.ids.map(id => {
    expected.get("{portal.mac(id)}".replace(":", "")) else panic("every address was noted")
  })

  kinds = listed.filter_map(kind => kind)
  expect listed.size == guests.size and kinds.is_sorted()
  expect ranking.match_count == kinds.size and not listed[..kinds.size].has(none)
}

fn guests_found(portal: Portal, typed: Str) -> List<Text> {
  ranking = rank(portal, typed)
  ranking.ids[..ranking.match_count].map(id => "{portal.username(id) else "-"}")
}

test "a room number finds its guest first, and no address that has its digits scattered" {
  portal = portal_after([
    sign_in(0, "02:aa:0b:cc:0d:ee", "room214"),
    sign_in(0, "21:4a:1b:00:00:ee", "room305"),
    sign_in(0, "02:aa:1b:cc:4d:ee", "room306"),
    sign_in(0, "0e:00:00:00:00:09", "room2104"),
  ])
  expect guests_found(portal, "214") == ["room214", "room305", "room2104"]
  expect guests_found(portal, each("1B:CC", "rm306")) == ["room306"]
  expect guests_found(portal, "aacc").is_empty()
}

test "in a hotel, a room's number finds its guest first, and no stranger by scattered digits" (
  seed: u32,
) {
  var rng = random.new(seed), lines = List<Text>()
  for room in 200..350 {
    for _ in 0..2 {
      lines.push(sign_in(0, rng.below(1 << 48).hex(12), "room{room}"))
    }
  }

  portal = portal_after(lines)
  for room in 200 + seed % 10..400 by 10 {
    ranking = rank(portal, "{room}")
    own = if room < 350 { 2 } else { 0 }
    expect ranking.match_count >= own
    for at, id in ranking.ids[..ranking.match_count] {
      address = "{portal.mac(id)}".replace(":", "")
      expect if at < own { portal.username(id) == "room{room}" } else { address.contains("{room}") }
    }
  }
}
