// What goes between an answer and the text around it, so that each is still read as it should be.
// A space keeps two words apart, and a comma keeps two parts apart.
part of answers

// Around a name that replaces the part at `at`, as far as the offset `end`.

// In "rt3tebet" the old name touches its neighbor, and the new one mustn't. Nor may a postal code
// touch a list number, since "2.12810" starts no message.
fn space_before(address: Address, at: Size, name: Str) -> Str {
  previous = address.parts.get(at - 1) else return ""
  start = address.parts[at].label_start()
  touches_list_number = previous.role is :source and previous.end + 1 == start
  is_needed = previous.end == start or (touches_list_number and not may_touch_list_number(name))
  if is_needed { " " } else { "" }
}

// A city, a province or a postal code is written with no label, so the part before may take it in.
fn comma_before(message: Str, address: Address, at: Size) -> Str {
  is_needed = match address.parts[at].role {
    :place(:city | :province) => would_join_recipient(message, address, at)
    :place(:postal_code) => would_join_amount(address, at)
    else => false
  }

  if is_needed { ", " } else { "" }
}

// The name after a form's "Nama:", or on the line below it, runs on through an area.
fn would_join_recipient(message: Str, address: Address, at: Size) -> Bool {
  part = address.parts[at]
  follows_name = address.parts.get(at - 1) is some(previous)
    and previous.role is :recipient
    and previous.words.any(word => word.gap is :colon)
    and part.words[0].gap is not :stop
  follows_name or is_below_name_heading(message, part.label_start())
}

// With its label gone, "cod 628000 kode pos 12810" would have a mobile number.
fn would_join_amount(address: Address, at: Size) -> Bool {
  part = address.parts[at]
  address.parts.get(at - 1)?.role is some(:cod(_))
    and part.label_start() < part.start
    and part.words[0].gap is not :stop
}

// The new name mustn't run into what's left of the part, or into the next one. But a street has to
// stay next to its house number.
fn comma_after(address: Address, at: Size, end: Size) -> Str {
  part = address.parts[at]
  runs_on = address.parts.get(at + 1) is some(next) and next.words[0].gap is not :stop
  if end < part.end or (runs_on and part.role is not :place(:street)) { "," } else { "" }
}

// In "jl kenari5" the old name touches the next word, and the new one mustn't.
fn space_after(address: Address, at: Size, end: Size) -> Str {
  nearby = address.parts[at..].first_items(2)
  if nearby.any(part => part.words.any(word => word.start == end)) { " " } else { "" }
}

// Around text that's added.

// A name below "Nama:" has to keep its line to itself, and a comma that's there isn't doubled.
fn separator_at(message: Str, offset: Size, usual: Str) -> Text {
  if is_in_name_line(message, offset) { return "\n" }
  if message[..offset].ends_with(",") { usual.trim_prefix(",") } else { usual }
}

// `rest` has a sender's heading on its first line.
fn comma_before_heading(rest: Str) -> Str {
  if rest.starts_with(" ") { "," } else { ", " }
}
