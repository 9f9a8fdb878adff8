// Amounts of money, as they're written in a message and as they're printed.

pub type Rupiah = Int where 1_000 <= it <= 99_999_999

pub fn is_currency(key: Str) -> Bool { key == "rp" }

pub table multiplier(key: Str) -> Int? {
  "rb" or "ribu" or "k" => 1_000
  "jt" or "juta"        => 1_000_000
  else                  => none
}

// Reads "150000", "150.000" or "150,000", any of which may end in ",00".
pub fn whole_amount(number: Str) -> Rupiah? {
  whole = number.trim_suffix(",00")
  groups = whole.split(if whole.has('.') { '.' } else { ',' }).list()
  is_grouped = groups[0].size <= 3 and groups[1..].all(group => group.size == 3)
  if groups.size > 1 and not is_grouped { return none }
  Rupiah.of(try natural(groups.join("")))
}

// Reads the number in "150rb", "12.5k" or "1,25jt".
pub fn scaled_amount(number: Str, times: Int) -> Rupiah? {
  (whole, decimals) = number.cut(if number.has('.') { '.' } else { ',' })
  hundredths = decimals else "00"
  if not 1 <= hundredths.size <= 2 { return none }
  fraction = (try hundredths.pad_end(2, '0').parse_digits(10)) * times / 100
  Rupiah.of(try (try (try natural(whole)).checked_mul(times)).checked_add(fraction))
}

// Digits that start with 0 are some other kind of number, such as part of a phone's.
fn natural(digits: Str) -> Int? {
  if digits.size > 1 and digits.starts_with("0") { none } else { digits.parse_digits(10) }
}

// As in "Rp 1.350.000".
pub fn in_rupiah(amount: Int) -> Text { "Rp {amount.with_commas().replace(",", ".")}" }
