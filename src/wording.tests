import settings { SizeBase }

type Unit = Int where 3 <= it <= 5
type Thousandths = Int where 1000 <= it <= 999_999

test "a size from 1 GB up reads back as the nearest thousandth of its unit" (
  unit: Unit,
  thousandths: Thousandths,
) {
  step = 1000.pow(unit - 1)
  exact = thousandths * step
  for bytes in [exact, max(exact - step / 2, 1_000_000_000), exact + step / 2 - 1] {
    text = size(bytes)
    expect SizeBase.decimal.parse_size(text) == exact

    (whole, some(rest)) = text.cut('.') else panic("{text} has no decimals")
    (decimals, _) = rest.cut(' ')
    expect 1 <= whole.size <= 3 and whole != "0"
    expect decimals.size == 1 or (decimals.size <= 3 and not decimals.ends_with("0"))
  }
}

type Small = Int where 0 <= it < 1_000_000_000

test "a smaller size has the library's one decimal" (bytes: Small) {
  expect size(bytes) == printf.format_size(bytes, :decimal)
}
