// The dispatcher's mark on a message whose address she has confirmed by phone. It's kept in the
// message's text, so it's saved and undone as any other edit is.

const confirmed_mark = "[confirmed]"

// The byte offsets at which each mark starts and ends.
pub fn find_marks(text: Str) -> List<(Size, Size)> {
  var found = List<(Size, Size)>()
  for start in 0..=text.size - confirmed_mark.size {
    end = start + confirmed_mark.size
    if text[start] == '[' and text.bytes[start..end].equals_no_case_ascii(confirmed_mark) {
      found.push((start, end))
    }
  }

  found
}

pub fn has_mark(text: Str) -> Bool { not find_marks(text).is_empty() }

// The text with spaces in place of each mark. An address is read from this, so a mark ends no name
// or landmark, and every word keeps its offset.
pub fn blanked(text: Str) -> Text {
  var bytes = copy text.bytes
  for (start, end) in find_marks(text) {
    for at in start..end { bytes[at] = ' ' }
  }

  bytes.into_text() else panic("a mark is ASCII")
}
