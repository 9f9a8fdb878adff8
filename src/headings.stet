// The headings that say whose details come next in an order, such as "Nama Penerima:".
import unicode
import ./sources { source_size }
import ./vocabulary { Label, label_for, means_office, sense_of }
import ./words { Word, is_letter_or_space, is_unseen, marks_in }

pub type Kind =
  | sender
  | address       // the recipient's, which is read as "Alamat:" is
  | field(Label)  // the recipient's, which is read as this label is

// It's the words at the positions `from..to`.
pub data Heading { kind: Kind, from: Size, to: Size }

// As in "No HP/WA Penerima:".
const max_heading_words = 4

const name_field = Kind.field(Label { role: :recipient, text: "" })

// What heading these words are, taken by themselves.
pub fn kind_of(written: [Word]) -> Kind? {
  last = try written.last()
  if not last.has_colon or written[1..].any(word => word.gap is :stop | :colon) { return none }
  if written.size > 1 {
    if last.key is not "pengirim" | "penerima" | "tujuan" { return none }
    field = try form_field(written[..written.size - 1])
    return if last.key == "pengirim" { :sender } else { field }
  }

  match last.key {
    "pengirim" | "dari" | "from" => :sender
    "penerima" | "kepada" | "kpd" | "to" => name_field
    "tujuan" => :address
    else => none
  }
}

// What a form asks for with these words.
fn form_field(written: [Word]) -> Kind? {
  name = written.map(word => word.key).join(" ")
  if name is "alamat" | "almt" | "alamat lengkap" { return :address }
  if name == "nama lengkap" { return name_field }
  if label_for(name) is some(label) { return :field(label) }

  // As in "Nomor Telepon" and "No HP/WA".
  kinds = if label_for(written[0].key)?.role is some(:number) { written[1..] } else { written }
  is_phone = kinds.all(word => label_for(word.key)?.role is some(:phone))
    and kinds[1..].all(word => word.gap is :slash)
  if is_phone { :field(Label { role: :phone, text: "" }) } else { none }
}

// The heading that the word at this position is in.
pub fn heading_around(all_words: [Word], at: Size) -> Heading? {
  claim if result is some(heading) {
    heading.from <= at < heading.to <= all_words.size
      and kind_of(all_words[heading.from..heading.to]) == heading.kind
  }

  to = at
    + 1
    + try all_words[at..].first_items(max_heading_words).find_where(word => word.has_colon)
  for from in max(to - max_heading_words, 0)..=at {
    if kind_of(all_words[from..to]) is some(kind) and not has_stray_label(all_words, from, to) {
      return Heading { kind, from, to }
    }
  }

  none
}

// Whether the first of these two words only ends the phrase before the heading, as in "tlg telp
// Penerima: Dewi" and "pinggir jalan Penerima: Dewi".
fn has_stray_label(all_words: [Word], from: Size, to: Size) -> Bool {
  if to != from + 2 or all_words[from].gap is :stop { return false }
  label = label_for(all_words[from].key) else return false
  before = all_words.get(from - 1)?.key else ""
  match label.role {
    :recipient => false
    :phone | :number | :rt | :rw | :place(:postal_code) =>
      all_words.get(to)?.kind is not some(:digits)
    :place(:neighborhood | :district | :city | :province) =>
      means_office(before) or sense_of(before) is some(:relation)
    else => true
  }
}

// "Catatan:" ends a sender's section, but it's no `Heading`, since it stays in the directions.
pub fn is_notes_heading(word: Word) -> Bool { word.key == "catatan" and word.has_colon }

// An order form has "Alamat:" before the first label.
fn is_alamat(word: Word) -> Bool { word.key is "alamat" | "almt" }

pub spec fn is_address_heading(written: [Word]) -> Bool {
  (written.size == 1 and is_alamat(written[0])) or kind_of(written) is some(:address)
}

// The position after "Alamat:" or a heading that's read as it is, or `at` if none starts here.
pub fn skip_address_heading(all_words: [Word], at: Size) -> Size {
  claim result == at
    or (at < result <= all_words.size and is_address_heading(all_words[at..result]))

  if heading_around(all_words, at) is some(heading) {
    return if heading.kind is :address and heading.from == at { heading.to } else { at }
  }

  if is_alamat(all_words[at]) { at + 1 } else { at }
}

// The line of a message that this offset is in.
fn line_at(message: Str, offset: Size) -> Str {
  start = (message[..offset].find_last('\n') else -1) + 1
  message[start..].cut('\n').0
}

// Whether the line above this offset has a heading such as "Nama:", and nothing else. The blank
// line that "[confirmed]" may leave doesn't count.
pub fn is_below_name_heading(message: Str, offset: Size) -> Bool {
  above = message[..message[..offset].find_last('\n') else return false]
  line = line_at(message, unicode.split_suffix_where(above, is_unseen).0.size)
  heading = line[(source_size(line) else 0)..]
  written = words.split(heading)
  written.last() is some(last)
    and marks_in(heading[last.end..]).trim_prefix(".") == ":"
    and (kind_of(written) else form_field(written)) == name_field
}

// Whether this offset is in a line that such a heading reads as its own.
pub fn is_in_name_line(message: Str, offset: Size) -> Bool {
  line = line_at(message, offset)
  line.chars.all(is_letter_or_space)
    and is_below_name_heading(message, offset)
    and not has_label(words.split(line))
}

fn has_label(written: [Word]) -> Bool {
  any from in 0..written.size, size in 1..=2 {
    form_field(written[from..].first_items(size)) is not none
  }
}
