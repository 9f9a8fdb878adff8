// The sender's sections of an order. They're kept as they were written, and never looked up.
part of parts

// It isn't printed on the To or Address rows, and names no place.
spec fn is_sealed(part: Part) -> Bool {
  part.role is :sender | :sender_heading | :cod(_)
    and part.places.is_empty()
    and part.inner_districts.is_empty()
}

spec fn is_sealed_reading(reading: Reading) -> Bool {
  reading.label.role is :sender | :sender_heading | :cod(_)
    and reading.places.is_empty()
    and reading.inner_districts.is_empty()
}

spec fn sealed_words(all_parts: [Part]) -> [Bool] {
  all_parts.flat_map(part => part.words.map(_ => is_sealed(part)))
}

// Each of the marked words is in such a part.
spec fn seals_senders(all_parts: [Part], marks: [Bool]) -> Bool {
  sealed_words(all_parts).size == marks.size and every at in 0..marks.size {
    if marks[at] { sealed_words(all_parts)[at] }
  }
}

proof fn one_for_each_word(all_parts: [Part]) {
  claim sealed_words(all_parts).size == all_parts.flat_map(part => part.words).size

  if all_parts.size > 0 { one_for_each_word(all_parts[..all_parts.size - 1]) }
}

proof fn seals_one_more(done: [Part], section: [Part], marks: [Bool], from: Size, to: Size) {
  require from < to <= marks.size and seals_senders(done, marks[..from])
  require section.flat_map(part => part.words).size == to - from
  require every at in from..to { marks[at] == marks[from] }
  require if marks[from] {
    every part in section { is_sealed(part) }
  }

  claim seals_senders(done + section, marks[..to])

  one_for_each_word(section)
}

// For each word, whether it's in a sender's section, which includes its heading. None starts in a
// chat's timestamp line.
fn senders_words(text: Str, all_words: [Word]) -> List<Bool> {
  claim result.size == all_words.size

  first = source_end(text, all_words) else 0
  var marks = List<Bool>(), is_senders = false
  for at, word in all_words {
    if at >= first and heading_around(all_words, at) is some(heading) {
      is_senders = heading.kind is :sender
    } else if is_notes_heading(word) {
      is_senders = false
    }

    marks.push(is_senders)
  }

  marks
}

// The position after the words from here on that are all the sender's, or none of them.
fn section_end(is_senders: [Bool], from: Size) -> Size {
  require from < is_senders.size
  claim from < result <= is_senders.size
  claim every at in from..result { is_senders[at] == is_senders[from] }

  var to = from + 1
  while to < is_senders.size and is_senders[to] == is_senders[from] { to += 1 }
  to
}

// Whether what's typed at this offset would be in a sender's section.
pub fn is_in_sender(text: Str, offset: Size) -> Bool {
  all_words = words.split(text)
  typed = all_words.count(word => word.start < offset)
  typed > 0 and senders_words(text, all_words)[typed - 1]
}

// Whether this part may stand in a sender's section.
pub fn Part.is_beside_address(self) -> Bool { @role is :sender | :sender_heading | :cod(_) }

// Reads a sender's heading, or what's written from here to the next one or to a COD.
fn Reader.sender_at(self, at: Size) -> Reading {
  claim result.from == at and result.label.role is not :cod(_) and is_sealed_reading(result)

  if heading_around(@words, at) is some(heading) {
    return Reading { label: Label { role: :sender_heading, text: "" }, from: at, to: heading.to }
  }

  var to = at + 1
  while to < @words.size and heading_around(@words, to) is none and @cash_at(to) is none { to += 1 }
  Reading { label: Label { role: :sender, text: "" }, from: at, to }
}
