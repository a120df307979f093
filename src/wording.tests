import settings { SizeBase }

test size {
  999_949_999     => "999.9 MB"
  1_000_000_000   => "1.0 GB"
  1_040_000_000   => "1.04 GB"
  1_073_741_824   => "1.074 GB"
  1_999_500_000   => "2.0 GB"
  999_999_499_999 => "999.999 GB"
  999_999_500_000 => "1.0 TB"
  Int.max_value() => "9.223 EB"
}

type Unit = Int where 3 <= it <= 5
type Thousandths = Int where 1000 <= it <= 999_999

test "a size from 1 GB up reads back as the nearest thousandth of its unit" (
  unit: Unit,
  thousandths: Thousandths,
) {
  step = 1000.pow(unit - 1)
  exact = thousandths * step
  for bytes in [exact, max(exact - step / 2, 1000 * step), exact + step / 2 - 1] {
    text = size(bytes)
    expect SizeBase.decimal.parse_size(text) == exact

    (whole, some(rest)) = text.cut('.') else panic("{text} has no decimals")
    (decimals, _) = rest.cut(' ')
    expect 1 <= whole.size <= 3 and whole != "0"
    expect decimals.size == 1 or (decimals.size <= 3 and not decimals.ends_with("0"))
  }
}

type Small = Int where 0 <= it < 1_000_000_000

test "a smaller size has the library's one decimal" (bytes: Small) {
  expect size(bytes) == printf.format_size(bytes, :decimal)
}
