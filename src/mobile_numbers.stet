// Mobile numbers. Unlike other phone numbers, they may have a group of five digits anywhere.
part of parts

const min_mobile_digits = 10
const max_mobile_digits = 13

// Whether a mobile number starts here, which the part before it has to leave alone. In "unit 0812
// 0857 1111 2222" it starts at the second group.
fn Reader.starts_mobile(self, at: Size) -> Bool {
  @mobile_end(at) is some(to) and not (to > at + 1 and @outruns(at + 1, to))
}

// The end of the mobile number that starts here. None does in "62812 0812 3456 7890", where a
// postal code comes before one.
fn Reader.mobile_end(self, from: Size) -> Size? {
  // "+62 0812" has both the country's code and the 0 that it stands for.
  has_both = @words[from].key == "62"
    and @has_plus(from)
    and @is_next_group(from + 1)
    and @words[from + 1].key.starts_with("0")
  to = try @longest_mobile_end(if has_both { from + 1 } else { from })
  for at in from + 1..to {
    follows_code = is_postal_code(@words[at - 1].key) and not @has_plus(at - 1)
    if follows_code and @outruns(at, to) { return none }
  }

  to
}

// Whether a phone number starts here and takes in digits that one ending at `to` would leave over.
// A listed postal code, a count or another phone number isn't left over.
fn Reader.outruns(self, at: Size, to: Size) -> Bool {
  @longest_phone_end(at) is some(end)
    and end > to
    and not @is_listed_code(to)
    and not @starts_count(to)
    and @longest_phone_end(to) is none
}

fn Reader.longest_phone_end(self, from: Size) -> Size? {
  @longest_mobile_end(from) else @any_phone_end(from, @words.size)
}

// The end of as many groups from here as make a mobile number.
fn Reader.longest_mobile_end(self, from: Size) -> Size? {
  if not @begins_like_mobile(from) { return none }

  var to = from + 1, digits = @digits_in(from, from + 1)
  while @is_next_group(to) and digits + @words[to].key.size <= max_mobile_digits {
    // A complete number stops at a space if it's in one piece, and where something else begins.
    is_one_piece = to == from + 1 and @words[to].gap is :space
    is_other =
      @begins_like_mobile(to) or @starts_landline(to) or @starts_distance(to) or @starts_count(to)
    if digits >= min_mobile_digits and (is_one_piece or is_other) { break }
    digits += @words[to].key.size
    to += 1
  }

  if min_mobile_digits <= digits <= max_mobile_digits { to } else { none }
}

// Whether a digit that counts parcels is here, after a space, as in "2 paket".
fn Reader.starts_count(self, at: Size) -> Bool {
  @word_in_phrase(at + 1)?.key is some("paket" | "pcs" | "dus" | "box" | "koli" | "kg")
    and is_number(@words[at], 1)
    and @text[@words[at - 1].end..@words[at].start].chars.any(char => char.is_space())
}

// A 62 at the start stands for a 0, so it counts as one digit.
fn Reader.digits_in(self, from: Size, to: Size) -> Int {
  @words[from..to].sum(group => group.key.size)
    - if @words[from].key.starts_with("62") { 1 } else { 0 }
}

// As "0812", "62812" and "62 812" do. The 08 of "RW 08 10330" doesn't.
fn Reader.begins_like_mobile(self, at: Size) -> Bool {
  first = @words.get(at) else return false
  if first.kind is not :digits or @is_price_or_landline(at) { return false }
  rest = if first.key == "62" and @is_next_group(at + 1) {
    @words[at + 1].key[..]
  } else {
    first.key.strip_prefix("0") else first.key.strip_prefix("62") else return false
  }

  rest.starts_with("8") and rest.size >= 3
}

// As the 62 is in "Rp 62.800" and "(021) 6281234".
fn Reader.is_price_or_landline(self, at: Size) -> Bool {
  word = @words[at]
  before = @words.get(at - 1) else return false
  if not word.key.starts_with("62") or @has_plus(at) { return false }
  if word.key == "62" {
    return word.has_dot and sense_of(before.key) is some(:amount)
  }

  before.key.starts_with("0")
    and before.key.size <= 4
    and @text[before.end..word.start].trim() == ")"
}

// Whether these are digits that come after just one space, dash or dot. A number that's copied from
// a chat often has the non-breaking kinds.
fn Reader.is_next_group(self, at: Size) -> Bool {
  @words.get(at) is some(group)
    and group.kind is :digits
    and @text[@words[at - 1].end..group.start].char_list() is [char]
    and (char == '.' or unicode.category(char) is :space_separator | :dash_punctuation)
}
