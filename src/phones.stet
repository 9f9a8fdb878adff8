// Phone numbers, and how they're told from the numbers around them.
part of parts

const min_phone_digits = 9
const max_phone_digits = 14

fn Reader.phone_at(self, at: Size) -> Reading? {
  Reading { label: Label { role: :phone, text: "" }, from: at, to: try @phone_end(at) }
}

// The end of a number such as "081234567890", "021 555 1234" or "+62 895-3456-78901".
fn Reader.phone_end(self, from: Size) -> Size? {
  other = @phone_end_before_another(from)
  mobile = @mobile_end(from) else return other
  if @starts_count(mobile) { return mobile }
  longer = max(mobile, other else mobile)

  // In "0812 3456 7890 12 paket" the 12 would be two digits too many.
  if longer > mobile
      and @words[mobile].gap is :space
      and @digits_in(from, longer) > max_mobile_digits {
    return mobile
  }

  longer
}

// A phone number doesn't run on into another, so "RT 003/005 0812 3456 7890" has an RW.
fn Reader.phone_end_before_another(self, from: Size) -> Size? {
  to = try @any_phone_end(from, @words.size)
  has_area_code = @has_plus(from) or @words[from].key.bytes is ['0', '2'..='9', ..]
  for at in from + 1..to {
    // "021 6281234 10330" is a landline and a postal code, and "+62 021 555 1234" is one number.
    may_be_rest = if @starts_mobile(at) {
      has_area_code and @words[at].key.starts_with("628") and not @has_plus(at)
    } else if @starts_landline(at) {
      @has_plus(from) or @begins_like_mobile(from)
    } else {
      continue
    }

    shorter = @any_phone_end(from, at)
    if shorter is not none or not may_be_rest { return shorter }
  }

  to
}

// Whether what starts here is surely a phone number, and not a house number such as 021 or 62.
fn Reader.starts_phone(self, at: Size) -> Bool {
  @starts_mobile(at) or @starts_landline(at) or (@has_plus(at) and @phone_end(at) is not none)
}

// Whether an area code is here with the rest of its number, which never starts with 0. That has to
// be complete without a postal code or the start of a mobile number.
fn Reader.starts_landline(self, at: Size) -> Bool {
  if @words[at].key.bytes is not ['0', '2'..='7' | '9', ..] { return false }
  to = @any_phone_end(at, @words.size) else return false
  if to > at + 1 and @words[at + 1].key.starts_with("0") { return false }
  for next in at + 1..to {
    if is_postal_code(@words[next].key) or @begins_like_mobile(next) {
      return @any_phone_end(at, next) is not none
    }
  }

  true
}

// This allows more digits and looser spacing than a mobile number has, but seldom a group of five.
// It takes no group from `limit` on.
fn Reader.any_phone_end(self, from: Size, limit: Size) -> Size? {
  first = @words[from].key
  if not first.starts_with("62") and not (first.starts_with("0") and first.size >= 3) {
    return none
  }

  if @is_surely_postal_code(from) { return none }

  // A number that's written in one piece has no further groups.
  if first.size > min_phone_digits {
    return if first.size <= max_phone_digits { from + 1 } else { none }
  }

  var to = from + 1, digits = first.size
  while to < limit and @word_in_phrase(to) is some(group) and group.kind is :digits {
    may_be_postal_code =
      group.key.size == 5 and (group.gap is not :joined or digits >= min_phone_digits)
    if may_be_postal_code or digits + group.key.size > max_phone_digits { break }
    if digits >= min_phone_digits and @starts_distance(to) { break }
    digits += group.key.size
    to += 1
  }

  if min_phone_digits <= digits <= max_phone_digits { to } else { none }
}

// Bojonegoro's postal codes begin with 62, as a phone number may, and one often follows them.
fn Reader.is_surely_postal_code(self, at: Size) -> Bool {
  key = @words[at].key
  if not is_postal_code(key) or @has_plus(at) { return false }
  may_be_phone = key.starts_with("0") or key.starts_with("628")
  not may_be_phone or @is_listed_code(at)
}

fn Reader.has_plus(self, at: Size) -> Bool { @text.get(@words[at].start - 1) == '+' }

fn Reader.is_listed_code(self, at: Size) -> Bool {
  at < @words.size and not @names.find(:postal_code, @words[at..at + 1], false).is_empty()
}

// Mobile numbers. Unlike other phone numbers, they may have a group of five digits anywhere.

const min_mobile_digits = 10
const max_mobile_digits = 13

// Whether a mobile number starts here, which the part before it has to leave alone. In "unit 0812
// 0857 1111 2222" it starts at the second group.
fn Reader.starts_mobile(self, at: Size) -> Bool {
  @mobile_end(at) is some(to) and not (to > at + 1 and @outruns(at + 1, to))
}

// The end of the mobile number that starts here. None does in "62812 0812 3456 7890", where a
// postal code comes before one.
fn Reader.mobile_end(self, from: Size) -> Size? {
  // "+62 0812" has both the country's code and the 0 that it stands for.
  has_both = @words[from].key == "62"
    and @has_plus(from)
    and @is_next_group(from + 1)
    and @words[from + 1].key.starts_with("0")
  to = try @longest_mobile_end(if has_both { from + 1 } else { from })
  for at in from + 1..to {
    follows_code = is_postal_code(@words[at - 1].key) and not @has_plus(at - 1)
    if follows_code and @outruns(at, to) { return none }
  }

  to
}

// Whether a phone number starts here and takes in digits that one ending at `to` would leave over.
// A listed postal code, a count or another phone number isn't left over.
fn Reader.outruns(self, at: Size, to: Size) -> Bool {
  @longest_phone_end(at) is some(end)
    and end > to
    and not @is_listed_code(to)
    and not @starts_count(to)
    and @longest_phone_end(to) is none
}

fn Reader.longest_phone_end(self, from: Size) -> Size? {
  @longest_mobile_end(from) else @any_phone_end(from, @words.size)
}

// The end of as many groups from here as make a mobile number.
fn Reader.longest_mobile_end(self, from: Size) -> Size? {
  if not @begins_like_mobile(from) { return none }

  var to = from + 1, digits = @digits_in(from, from + 1)
  while @is_next_group(to) and digits + @words[to].key.size <= max_mobile_digits {
    // A complete number stops at a space if it's in one piece, and where something else begins.
    is_one_piece = to == from + 1 and @words[to].gap is :space
    is_other =
      @begins_like_mobile(to) or @starts_landline(to) or @starts_distance(to) or @starts_count(to)
    if digits >= min_mobile_digits and (is_one_piece or is_other) { break }
    digits += @words[to].key.size
    to += 1
  }

  if min_mobile_digits <= digits <= max_mobile_digits { to } else { none }
}

// Whether a digit that counts parcels is here, after a space, as in "2 paket".
fn Reader.starts_count(self, at: Size) -> Bool {
  @word_in_phrase(at + 1) is some(unit)
    and counts_parcels(unit.key)
    and is_number(@words[at], 1)
    and @text[@words[at - 1].end..@words[at].start].chars.any(char => char.is_space())
}

// A 62 at the start stands for a 0, so it counts as one digit.
fn Reader.digits_in(self, from: Size, to: Size) -> Int {
  @words[from..to].sum(group => group.key.size)
    - if @words[from].key.starts_with("62") { 1 } else { 0 }
}

// As "0812", "62812" and "62 812" do. The 08 of "RW 08 10330" doesn't.
fn Reader.begins_like_mobile(self, at: Size) -> Bool {
  first = @words.get(at) else return false
  if first.kind is not :digits or @is_price_or_landline(at) { return false }
  rest = if first.key == "62" and @is_next_group(at + 1) {
    @words[at + 1].key[..]
  } else {
    first.key.strip_prefix("0") else first.key.strip_prefix("62") else return false
  }

  rest.starts_with("8") and rest.size >= 3
}

// As the 62 is in "Rp 62.800" and "(021) 6281234".
fn Reader.is_price_or_landline(self, at: Size) -> Bool {
  word = @words[at]
  before = @words.get(at - 1) else return false
  if not word.key.starts_with("62") or @has_plus(at) { return false }
  if word.key == "62" {
    return word.has_dot and sense_of(before.key) is some(:amount)
  }

  before.key.starts_with("0")
    and before.key.size <= 4
    and @text[before.end..word.start].trim() == ")"
}

// Whether these are digits that come after just one space, dash or dot. A number that's copied from
// a chat often has the non-breaking kinds.
fn Reader.is_next_group(self, at: Size) -> Bool {
  @words.get(at) is some(group)
    and group.kind is :digits
    and @text[@words[at - 1].end..group.start].char_list() is [char]
    and (char == '.' or unicode.category(char) is :space_separator | :dash_punctuation)
}
