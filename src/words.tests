import ./helpers { keys }

expect keys("Jl.Melati no12A, RT03/05") == ["jl", "melati", "no", "12", "a", "rt", "03", "05"]
expect keys("📍Cafe\u{301}\u{a0}“Biru”") == ["📍", "cafe", "biru"]
expect keys(" ,. ").is_empty()

test "a word knows what comes before it" {
  gaps = split("Jl. Melati 12-A, rt:3 / 5 - ok").map(word => word.gap)
  expect gaps == [:stop, :period, :space, :joined, :stop, :colon, :slash, :stop]
}

expect ["ii", "xiv", "x", "iiii", "xxxx", ""].map(roman_value) == [2, 14, 10, none, none, none]

test "every letter and digit is in a word, and words don't overlap" (text: Text) {
  words = split(text)
  for at in 1..words.size { expect words[at - 1].end <= words[at].start }
  for (at, char) in unicode.char_indices(text) {
    if unicode.is_letter(char) or unicode.is_digit(char) {
      expect words.any(word => word.start <= at < word.end)
    }
  }
}
