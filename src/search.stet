// Orders sessions by how well they match what the operator has typed.
import text_search
import extra/fuzzy
import ./mac { Mac }
import ./portal { Portal, SessionId }

// Every session is in `ids`, and the first `match_count` of them match.
pub data Ranking { ids: List<SessionId> = [], match_count: Size = 0 }

// The better kinds come first. A fuzzy score alone could put a name that has the typed letters
// here and there above one that has them in a row.
type Closeness = whole | part | scattered | no_match

data Fit { closeness: Closeness, score: Int = 0 }

// The better fit has the smaller order.
fn Fit.order(self) -> (Int, Int) { (Int(@closeness), -@score) }

data Row { id: SessionId, fit: Fit, guest_key: Text?, mac: Mac }

// What's typed and what's searched both go through this, so that spelling can't come between them.
// It also keeps capitals from extra/fuzzy, which would otherwise match by case.
fn search_key(text: Str) -> Text { text_search.fold(plain_spelling(text).utf8_lossy()) }

fn plain_spelling(text: [u8]) -> List<u8> {
  text.filter(byte => byte is not ':' | '-' | '.' | ' ').map(byte => byte.lower_ascii())
}

fn fit_of(name_key: Str, key: Str, query: fuzzy.Query) -> Fit {
  score = query.score(name_key) else return Fit { closeness: :no_match }
  if name_key == key { return Fit { closeness: :whole, score } }
  Fit { closeness: if name_key.contains(key) { :part } else { :scattered }, score }
}

pub fn rank(portal: Portal, typed: Str) -> Ranking { rank_by_key(portal, search_key(typed)) }

// Ties go by username and then by address, with the sessions that have no guest last.
fn rank_by_key(portal: Portal, key: Str) -> Ranking {
  claim every id in result.ids { portal.sessions.has(id) }
  claim result.ids.size == portal.sessions.size()

  query = fuzzy.query(key)
  var rows = List<Row>()
  for id in portal.sessions.ids() {
    guest_key = portal.username(id).map(name => search_key(name))
    mac = portal.mac(id)
    by_mac = fit_of(search_key("{mac}"), key, query)
    by_name = guest_key.map(name => fit_of(name, key, query)) else by_mac
    fit = if by_name.order() < by_mac.order() { by_name } else { by_mac }
    rows.push(Row { id, fit, guest_key, mac })
  }

  rows.sort_by(row => (row.fit.order(), row.guest_key is none, row.guest_key else "", row.mac))
  Ranking {
    ids: rows.map(row => row.id),
    match_count: rows.count(row => row.fit.closeness is not :no_match),
  }
}

spec fn without_case_or_colons(text: [u8]) -> [u8] {
  text.filter(byte => byte != ':').map(byte => if byte is 'A'..='Z' { byte + 32 } else { byte })
}

// Searching "AABB" lists the same sessions, in the same order, as "aa:bb".
pub proof fn case_and_colons_are_ignored(portal: Portal, a: Str, b: Str) {
  require without_case_or_colons(a) == without_case_or_colons(b)

  claim if rank(portal, a) returns first {
    if rank(portal, b) returns second { first == second }
  }

  // Both texts have the same key, and the key is all that the ranking looks at.
  spelling_ignores_case_and_colons(a)
  spelling_ignores_case_and_colons(b)  // The same goes for the other text.
}

proof fn spelling_ignores_case_and_colons(text: [u8]) {
  claim plain_spelling(text)
    == without_case_or_colons(text).filter(byte => byte is not '-' | '.' | ' ')

  if text.size > 0 { spelling_ignores_case_and_colons(text[..text.size - 1]) }
}
