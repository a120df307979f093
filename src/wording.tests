import settings { SizeBase }
import ./session { Signature, Terms }

test size {
  999_949_999     => "999.9 MB"
  1_000_000_000   => "1.0 GB"
  1_040_000_000   => "1.04 GB"
  1_073_741_824   => "1.074 GB"
  1_999_500_000   => "2.0 GB"
  999_999_499_999 => "999.999 GB"
  999_999_500_000 => "1.0 TB"
  Int.max_value() => "9.223 EB"
}

type Unit = Int where 3 <= it <= 5
type Thousandths = Int where 1000 <= it <= 999_999

test "a size from 1 GB up reads back as the nearest thousandth of its unit" (
  unit: Unit,
  thousandths: Thousandths,
) {
  step = 1000.pow(unit - 1)
  exact = thousandths * step
  for bytes in [exact, max(exact - step / 2, 1000 * step), exact + step / 2 - 1] {
    text = size(bytes)
    expect SizeBase.decimal.parse_size(text) == exact

    (whole, some(rest)) = text.cut('.') else panic("{text} has no decimals")
    (decimals, _) = rest.cut(' ')
    expect 1 <= whole.size <= 3 and whole != "0"
    expect decimals.size == 1 or (decimals.size <= 3 and not decimals.ends_with("0"))
  }
}

type Small = Int where 0 <= it < 1_000_000_000

test "a smaller size has the library's one decimal" (bytes: Small) {
  expect size(bytes) == printf.format_size(bytes, :decimal)
}

// Extends a session, ends it, and extends it again.
fn explanations(signature: Signature?) -> List<Text> {
  now = Moment.epoch()
  var session = Session.new(now)
  session.sign_in(now, Terms { quota: 9, idle_after: 1m, idle_limit: 1m })
  session.extend(now, 5, signature)
  _ = session.end(now, :operator, signature)
  session.extend(now, 7, signature)
  List.filled_by(session.history.size, place => explanation(session, place))
}

test "a saved action says who took it, and why if they said" {
  expect explanations(Signature { by: "desk1", note: "sorry" }) == [
    "Joined the network",
    "Signed in, with 9 B to use",
    "desk1 added 5 B: sorry",
    "Ended by desk1: sorry",
    "desk1 added 7 B for the next sign-in: sorry",
  ]
  expect explanations(Signature { by: "desk1", note: "" })[2..]
    == ["desk1 added 5 B", "Ended by desk1", "desk1 added 7 B for the next sign-in"]
}

test "an action that isn't saved is the operator's" {
  expect explanations(none)[2..] == [
    "The operator added 5 B",
    "Ended by the operator",
    "The operator added 7 B for the next sign-in",
  ]
}

test "a take-back says who took it, and whether the bytes were for the next sign-in" {
  now = Moment.epoch()
  var session = Session.new(now)
  session.extend(now, 7)
  _ = session.take_back(now, 7)
  session.sign_in(now, Terms { quota: 9, idle_after: 1m, idle_limit: 1m })
  session.extend(now, 5)
  _ = session.take_back(now, 5, Signature { by: "desk1", note: "meant 2" })
  expect explanation(session, 2) == "The operator took back 7 B from the next sign-in"
  expect explanation(session, 5) == "desk1 took back 5 B: meant 2"
}
