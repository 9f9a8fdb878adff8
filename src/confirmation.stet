// The dispatcher's mark on a message whose address she has confirmed by phone. It's kept in the
// message's text, so it's saved and undone as any other edit is.
import ./sources { source_size }
import ./words { is_unseen }

pub const confirmed_mark = "[confirmed]"

spec fn is_mark(text: [u8], start: Int, end: Int) -> Bool {
  0 <= start <= end <= text.size and text[start..end].equals_no_case_ascii("[confirmed]")
}

// The byte offsets at which each mark starts and ends.
pub fn find_marks(text: Str) -> List<(Size, Size)> {
  // The harm: other words are taken for the mark.
  claim every (start, end) in result { is_mark(text, start, end) }

  var found = List<(Size, Size)>()
  for start in 0..=text.size - confirmed_mark.size {
    end = start + confirmed_mark.size
    if text[start] == '[' and text.bytes[start..end].equals_no_case_ascii(confirmed_mark) {
      found.push((start, end))
    }
  }

  found
}

pub fn has_mark(text: Str) -> Bool { not find_marks(text).is_empty() }

// The text with spaces in place of each mark. An address is read from this, so a mark ends no name
// or landmark, and every word keeps its offset.
pub fn blanked(text: Str) -> Text {
  // The harm: something that the customer wrote is hidden along with the mark.
  claim result.size == text.size
  claim every at in 0..text.size {
    result[at] == text[at]
      or (result[at] == ' ' and any (start, end) in find_marks(text) { start <= at < end })
  }

  var bytes = copy text.bytes
  for (start, end) in find_marks(text) {
    for at in start..end { bytes[at] = ' ' }
  }

  bytes.into_text() else panic("a mark is ASCII")
}

// Whether this line has a list number or a timestamp, and so starts a message.
pub fn starts_with_source(line: Str) -> Bool {
  // Every line of the batch comes here at each key, and few need the copy.
  size = if line.has('[') { source_size(blanked(line)) } else { source_size(line) }
  size is not none
}

// The message with a mark at its end, or with none if it had any.
pub fn toggled(message: Str) -> Text {
  claim if not has_mark(message) {
    result.bytes == message.bytes + " [confirmed]"
      or result.bytes == message.bytes + "\n[confirmed]"
  }

  lines = message.split('\n').list()
  if has_mark(message) { return lines.filter_map(line => unmarked(line)).join("\n") }

  // A space would make a list number of the house in "no\n12.".
  last = lines[lines.size - 1]
  gap = if starts_with_source("{last} ") == starts_with_source(last) { " " } else { "\n" }
  "{message}{gap}{confirmed_mark}"
}

// Returns none if nothing is left, since a blank line would split the message.
fn unmarked(line: Str) -> Text? {
  var rest = Text(line)
  while find_marks(rest).last() is some((start, end)) {
    rest = closed_up(rest[..start], rest[end..])
  }

  if rest.chars.all(is_unseen) { return none }

  // The list number in "12. [confirmed]" needs its space.
  if starts_with_source(line) and not starts_with_source(rest) { rest + " " } else { rest }
}

// Joins what was on either side of a mark, without running two words together.
fn closed_up(before: Str, after: Str) -> Text {
  if before.is_empty() { return after.trim_prefix(" ") }
  gap = if after.is_empty() or after.starts_with(" ") { "" } else { " " }
  "{before.trim_suffix(" ")}{gap}{after}"
}
