// Orders sessions by how well they match what the operator has typed.
import text_search
import extra/fuzzy
import ./mac { Mac }
import ./portal { Portal, SessionId }

// Every session is in `ids`, and the first `match_count` of them match.
pub data Ranking { ids: List<SessionId> = [], match_count: Size = 0 }

// The better kinds come first. A fuzzy score alone could put a name that has the typed letters
// here and there above one that has them in a row.
type Closeness = whole | in_username | in_address | scattered | no_match

data Fit { closeness: Closeness, score: Int = 0 }

// The better fit has the smaller order.
fn Fit.order(self) -> (Int, Int) { (Int(@closeness), -@score) }

data Row { id: SessionId, fit: Fit, guest_key: Text?, mac: Mac }

// What's typed and what's searched both go through this, so that spelling can't come between them.
// It also keeps capitals from extra/fuzzy, which would otherwise match by case.
fn search_key(text: Str) -> Text {
  claim if text.is_ascii() { result == bare(text) }

  proof spelling_ignores_case_and_colons(text)
  plain = plain_spelling(text).utf8_lossy()

  // Folding would leave plain ASCII as it is, but makes no claim to.
  if text.is_ascii() { return plain }

  // Folding turns other colons, dashes, dots and spaces into ASCII's, so it leaves more to drop.
  plain_spelling(text_search.fold(plain)).utf8_lossy()
}

fn plain_spelling(text: [u8]) -> List<u8> {
  text.filter(byte => byte is not ':' | '-' | '.' | ' ').map(byte => byte.lower_ascii())
}

fn username_fit(name_key: Str, key: Str, query: fuzzy.Query) -> Fit {
  claim (result.closeness is :whole) == (name_key == key)
  claim (result.closeness is :whole | :in_username) == name_key.contains(key)

  score = query.score(name_key)
  closeness: Closeness = if name_key == key {
    :whole
  } else if name_key.contains(key) {
    :in_username
  } else if score is not none {
    :scattered
  } else {
    :no_match
  }

  Fit { closeness, score: score else 0 }
}

// Scattered characters don't count, since many addresses have a room's number that way by chance.
fn address_fit(mac_key: Str, key: Str, query: fuzzy.Query) -> Fit {
  claim (result.closeness is :whole) == (mac_key == key)
  claim if mac_key.contains(key) {
    result.closeness is :whole | :in_address
  } else {
    result.closeness is :no_match
  }

  if not mac_key.contains(key) { return Fit { closeness: :no_match } }
  closeness: Closeness = if mac_key == key { :whole } else { :in_address }
  Fit { closeness, score: query.score(mac_key) else 0 }
}

// A text without its case, or the marks that are put between the parts of an address or a name.
spec fn bare(text: [u8]) -> [u8] {
  without_case_or_colons(text).filter(byte => byte is not '-' | '.' | ' ')
}

spec fn has_in_a_row(name: Str, key: [u8]) -> Bool { name.is_ascii() and bare(name).contains(key) }

// Whether a session's address or username has the characters of `key` in a row.
spec fn is_spelled_with(portal: Portal, id: SessionId, key: [u8]) -> Bool {
  has_in_a_row(portal.mac(id).text(), key)
    or portal.username(id) is some(name) and has_in_a_row(name, key)
}

// Whether a ranking lists every session, and counts as a match each one that has `typed` in its
// address or its username.
pub spec fn Ranking.finds(self, portal: Portal, typed: Str) -> Bool {
  (every id: SessionId { @ids.has(id) == portal.sessions.has(id) })
    and @ids.size == portal.sessions.size()
    and if typed.is_ascii() {
      every at, id in @ids {
        if is_spelled_with(portal, id, bare(typed)) { at < @match_count }
      }
    }
}

pub fn rank(portal: Portal, typed: Str) -> Ranking {
  claim result.finds(portal, typed)

  rank_by_key(portal, search_key(typed))
}

fn row_of(portal: Portal, id: SessionId, key: Str, query: fuzzy.Query) -> Row {
  proved require portal.sessions.has(id)

  claim result.id == id
  claim if is_spelled_with(portal, id, key) {
    result.fit.closeness is :whole | :in_username | :in_address
  }

  guest_key = portal.username(id).map(name => search_key(name))
  mac = portal.mac(id)
  by_mac = address_fit(search_key(mac.text()), key, query)
  by_name = guest_key.map(name => username_fit(name, key, query)) else by_mac
  fit = if by_name.order() < by_mac.order() { by_name } else { by_mac }
  Row { id, fit, guest_key, mac }
}

// Ties go by username and then by address, with the sessions that have no guest last.
fn rank_by_key(portal: Portal, key: Str) -> Ranking {
  claim every id: SessionId { result.ids.has(id) == portal.sessions.has(id) }
  claim result.ids.size == portal.sessions.size()
  claim every at, id in result.ids {
    if is_spelled_with(portal, id, key) { at < result.match_count }
  }

  query = fuzzy.query(key)
  var rows = List<Row>()
  ids = portal.sessions.ids()
  for at, id in ids {
    invariant rows.size == at
    invariant every done, row in rows {
      row.id == ids[done]
        and if is_spelled_with(portal, row.id, key) { row.fit.closeness is not :no_match }
    }

    rows.push(row_of(portal, id, key, query))
  }

  rows.sort_by(row => (row.fit.order(), row.guest_key is none, row.guest_key else "", row.mac))
  Ranking {
    ids: rows.map(row => row.id),
    match_count: rows.find_where(row => row.fit.closeness is :no_match) else rows.size,
  }
}

spec fn without_case_or_colons(text: [u8]) -> [u8] {
  text.filter(byte => byte != ':').map(byte => if byte is 'A'..='Z' { byte + 32 } else { byte })
}

// Searching "AABB" lists the same sessions, in the same order, as "aa:bb".
pub proof fn case_and_colons_are_ignored(portal: Portal, a: Str, b: Str) {
  require without_case_or_colons(a) == without_case_or_colons(b)

  claim if rank(portal, a) returns first {
    if rank(portal, b) returns second { first == second }
  }

  // Both texts have the same key, and the key is all that the ranking looks at.
  spelling_ignores_case_and_colons(a)
  spelling_ignores_case_and_colons(b)  // The same goes for the other text.
}

proof fn spelling_ignores_case_and_colons(text: [u8]) {
  claim plain_spelling(text) == bare(text)

  if text.size > 0 { spelling_ignores_case_and_colons(text[..text.size - 1]) }
}
