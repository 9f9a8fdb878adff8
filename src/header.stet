// The list number or chat timestamp that a pasted message may begin with.

const digits = ascii_set("0123456789")

// The size in bytes of a header such as "12." or "12)", or WhatsApp's "[09/01 08.15] Siti:" or
// "09/01/27 08.15 - Siti:".
pub fn header_size(line: Str) -> Size? {
  trimmed = line.trim_start()
  unbracketed = trimmed.trim_prefix("[")
  number_size = unbracketed.bytes.skip(0, digits)
  if not 1 <= number_size <= 4 { return none }
  rest = unbracketed[number_size..]
  if rest.starts_with(". ") or rest.starts_with(") ") { return line.size - rest.size + 1 }

  (stamp, after) = if trimmed.starts_with("[") { rest.cut(']') } else { rest.cut_text(" - ") }
  is_time = stamp.has('/') and (stamp.has('.') or stamp.has(':'))
  if not is_time or stamp.bytes.count(byte => byte.is_letter()) > "PM".size { return none }
  (_, body) = (try after).cut(':')
  line.size - (try body).size
}

expect header_size(" 12. Jl. Melati") == 4 and header_size("[09/01 08.15] Siti: Jl. Melati") == 19
expect header_size("12810. ok") is none and header_size("03/05 kel. x - patokan: y") is none
