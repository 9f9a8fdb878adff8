// House numbers, the codes of blocks and the like, RT and RW, and the distances that look like
// them.
part of parts

// Five digits are a postal code, wherever they stand.
const max_house_digits = 4
const max_rt_digits = 3

fn is_number(word: Word, max_digits: Size) -> Bool {
  word.kind is :digits and word.key.size <= max_digits
}

fn is_code_piece(word: Word) -> Bool {
  is_number(word, max_house_digits)
    or (word.kind is :letters and word.key.size <= 2 and not is_everyday(word.key))
}

// The end of a code such as "12", "12 A", "C2/15" or, for a block or a tower, "Cendana 3".
fn Reader.code_end(self, from: Size, role: Role) -> Size? {
  first = @words[from]
  is_named = role is :unit(_)
    and first.kind is :letters
    and not is_everyday(first.key)
    and not is_description(@words, from)
  if (not is_named and not is_code_piece(first)) or @starts_mobile(from) { return none }

  // The comma in "Km 12,5" ends no phrase.
  has_decimals = @words.get(from - 1) is some(before)
    and means_kilometers(before.key)
    and @is_decimals(from + 1)
    and not @is_distance(from + 1)
    and not @starts_mobile(from + 1)
  var to = if has_decimals { from + 2 } else { from + 1 }
  while @word_in_phrase(to) is some(word) and is_code_piece(word) and @label_at(to) is none {
    is_suffix = word.kind is :letters and word.key.size == 1 and @ends_plain_name(to + 1)
    is_numbering = to == from + 1 and first.kind is :letters and word.kind is :digits
    is_spaced_piece = word.gap is :space and (is_suffix or is_numbering)
    if word.gap is not :joined | :slash and not is_spaced_piece { break }
    if @starts_phone(to) or @starts_distance(to) { break }
    to += 1
  }

  // "No sy" and "no ku" mean "my number".
  is_word = first.kind is :letters and first.key.size > 1 and words.roman_value(first.key) is none
  if role is :number and to == from + 1 and is_word { none } else { to }
}

// A number with no label is the house after a street or an alley, the RW after an RT, and the RT
// after "RW/RT" and its RW.
fn Reader.bare_number_at(self, at: Size, previous: Role?) -> Reading? {
  word = try @word_in_phrase(at)
  if is_number(word, max_rt_digits) and not @starts_distance(at) {
    if previous is some(:rt) {
      return Reading { label: Label { role: :rw, text: "RW" }, from: at, to: at + 1 }
    }

    if previous is some(:rw)
        and @words.get(at - 2)?.key == "rt"
        and @words.get(at - 3)?.key == "rw" {
      return Reading { label: Label { role: :rt, text: "RT" }, from: at, to: at + 1 }
    }
  }

  if previous is not some(:place(:street) | :alley | :complex) { return none }
  if not @is_bare_house_number(at) { return none }
  Reading { label: Label { role: :number, text: "No." }, from: at, to: try @code_end(at, :number) }
}

// Whether this word could be a house number with no label.
fn Reader.is_bare_house_number(self, at: Size) -> Bool {
  is_number(@words[at], max_house_digits)
    and not @is_distance(at)
    and not @may_start_house_count(at)
    and @phone_end(at) is none
}

// Whether a distance starts here, after a space, so that the part before it has to leave it alone.
fn Reader.starts_distance(self, at: Size) -> Bool { @words[at].gap is :space and @is_distance(at) }

// As in "50 m dari masjid", "1,5 km sebelum pasar" and "3 rumah dari ujung".
fn Reader.is_distance(self, at: Size) -> Bool {
  if not is_number(@words[at], max_house_digits) { return false }
  is_one_digit = @words[at].key.size == 1
  has_decimals = is_one_digit
    and @is_decimals(at + 1)
    and @words.get(at + 2) is some(after)
    and means_kilometers(after.key)
  unit_at = if has_decimals { at + 2 } else { at + 1 }
  unit = @word_in_phrase(unit_at) else return false
  next = @word_in_phrase(unit_at + 1)?.key else ""
  measures_distance(unit.key, next)
    or (is_one_digit and means_house(unit.key) and surely_counts_houses(next))
}

// "3 rumah setelah masjid" is three houses on, unless the 3 is the end of another part.
fn Reader.may_start_house_count(self, at: Size) -> Bool {
  @word_in_phrase(at + 1) is some(unit)
    and means_house(unit.key)
    and @word_in_phrase(at + 2) is some(next)
    and may_count_houses(next.key)
}

// As the 5 is in "1,5" and "1.5".
fn Reader.is_decimals(self, at: Size) -> Bool {
  @words.get(at) is some(word)
    and is_number(word, 2)
    and @words[at - 1].kind is :digits
    and @text[@words[at - 1].end..word.start] is "," | "."
}
