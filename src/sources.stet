// A message's source, which is the list number or chat timestamp that it may begin with. It's
// printed on the From row.
import unicode
import ./words { Word, is_unseen }

const digits = ascii_set("0123456789")

// The size in bytes of a source such as "12." or "12)", or WhatsApp's "[09/01 08.15] Siti:" or
// "09/01/27 08.15 - Siti:".
pub fn source_size(line: Str) -> Size? {
  trimmed = unicode.split_prefix_where(line, is_unseen).1
  unbracketed = trimmed.trim_prefix("[")
  number_size = unbracketed.bytes.skip(0, digits)
  if not 1 <= number_size <= 4 { return none }
  rest = unbracketed[number_size..]
  if rest.first_chars(2).char_list() is ['.' | ')', next]
      and (is_unseen(next) or may_touch_list_number(rest[1..])) {
    return line.size - rest.size + 1
  }

  (stamp, after) = if trimmed.starts_with("[") {
    unbracketed.cut(']')
  } else {
    unbracketed.cut_text(" - ")
  }

  if not is_date_and_time(stamp) { return none }
  (_, body) = (try after).cut(':')
  line.size - (try body).size
}

// The position after a message's list number or chat timestamp, if it has one.
pub fn source_end(text: Str, all_words: [Word]) -> Size? {
  size = try source_size(text.cut('\n').0)
  all_words.count(word => word.start < size)
}

// Whether a message that starts like this needs no space after its list number. In "12.A" and
// "12.RT 03" the 12 is a house.
pub fn may_touch_list_number(text: Str) -> Bool {
  words.split(text.first_chars(4)) is [word, ..]
    and word.start == 0
    and word.kind is :letters
    and word.key.char_count() >= 2
    and word.key is not "rt" | "rw"
}

// "03/05 no.12" isn't one.
fn is_date_and_time(stamp: Str) -> Bool {
  bytes = stamp.bytes
  has_time = any at in 1..bytes.size - 1 {
    bytes[at] is '.' | ':' and bytes[at - 1].is_digit() and bytes[at + 1].is_digit()
  }

  letters = bytes.filter(byte => byte.is_letter()).lower_ascii()
  stamp.has('/') and has_time and (letters.is_empty() or letters == "am" or letters == "pm")
}

expect source_size(" 12. Jl. Melati") == 4 and source_size("[09/01 08.15] Siti: Jl. Melati") == 19
expect source_size("12810. ok") is none and source_size("03/05 kel. x - patokan: y") is none
