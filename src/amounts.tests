// The digits with this mark between their thousands, worked out a digit at a time.
fn grouped(amount: Int, mark: Str) -> Text {
  digits = "{amount}"
  var text = ""
  for at, digit in digits.char_list() {
    if at > 0 and (digits.size - at) % 3 == 0 { text.add(mark) }
    text.push_char(digit)
  }

  text
}

test "every amount is read back from each way to write it in full" (amount: Rupiah) {
  for mark in ["", ".", ","] {
    for ending in ["", ",00"] {
      expect whole_amount(grouped(amount, mark) + ending) == amount
    }
  }

  expect in_rupiah(amount) == "Rp {grouped(amount, ".")}"
}

test "thousands and millions are exact, with any two decimals" {
  for (times, wholes) in [(1_000, [1, 12, 99_999]), (1_000_000, [1, 12, 99])] {
    for whole in wholes {
      expect scaled_amount("{whole}", times) == whole * times
      for mark in [".", ","] {
        for hundredths in 0..100 {
          exact = whole * times + hundredths * (times / 100)
          expect scaled_amount("{whole}{mark}{hundredths.zero_pad(2)}", times) == exact
          expect hundredths % 10 != 0
            or scaled_amount("{whole}{mark}{hundredths / 10}", times) == exact
        }
      }
    }
  }
}

test "an amount is from 1.000 to 99.999.999" {
  expect ["999", "1000", "99.999.999", "100.000.000"].map(whole_amount)
    == [none, 1_000, 99_999_999, none]
  expect scaled_amount("0,99", 1_000) is none and scaled_amount("0,01", 1_000_000) == 10_000
  expect scaled_amount("100", 1_000_000) is none and scaled_amount("100000", 1_000) is none
  for huge in ["9223372036854775807", "9223372036854775,99", "9".repeat(40)] {
    expect whole_amount(huge) is none and scaled_amount(huge, 1_000) is none
  }
}

test "a number that could mean two things is no amount" {
  for number in [
    "1500.000", "150.00", "1.50.000", "150.0000", "1.250,000", "1,250.000", "150.000,50",
    "150.000.00", "0150000", "0.150.000",
  ] {
    expect (number, whole_amount(number)) == (number, none)
  }

  for number in ["1.250", "1,250", "1.2.5", "1.2,5", "1,2.5", "05"] {
    expect (number, scaled_amount(number, 1_000)) == (number, none)
  }
}
