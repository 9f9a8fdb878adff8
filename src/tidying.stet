// How a part's words are written on the slip.
part of parts

// A part's value, which is the text between two offsets.
fn tidied(text: Str, role: Role, start: Size, end: Size) -> Text {
  match role {
    :source | :checked | :confirmed | :landmark | :note | :sender_heading =>
      on_one_line(with_punctuation(text, start, end))
    :cod(amount) => in_rupiah(amount)
    :sender => sender_text(text, start, end)
    :phone => (if text.get(start - 1) == '+' { "+" } else { "" }) + on_one_line(text[start..end])
    :number | :unit(_) => on_one_line(text[start..end]).upper_ascii()
    :rt | :rw => text[start..end].pad_start(3, '0')
    :place(_) | :recipient | :complex | :alley => capitalized(on_one_line(text[start..end]))
  }
}

const openers = ascii_set("([\"'+#@")
const closers = ascii_set(")]\"'!?%")

// The text between two offsets, with any brackets and quotes that touch it.
fn with_punctuation(text: Str, start: Size, end: Size) -> Str {
  from = text[..start].trim_end_chars(openers).size
  text[from..text.bytes.skip(end, closers)]
}

fn on_one_line(text: Str) -> Text {
  pieces = unicode.split_where(text, char => char.is_space() or char.is_unsafe_to_print())
  pieces.filter(piece => not piece.is_empty()).join(" ")
}

fn capitalized(name: Str) -> Text {
  name.split(' ')
    .map(word => {
      if words.roman_value(word.lower_ascii()) is not none { return word.upper_ascii() }
      initial = word.first_chars(1)
      initial.upper_ascii() + word[initial.size..]
    })
    .join(" ")
}

// The text between two offsets, with a comma for each line break.
fn sender_text(text: Str, start: Size, end: Size) -> Text {
  var lines = with_punctuation(text, start, end).split('\n').map(line => on_one_line(line))

  // Bold stars stay in pairs, as in "*HP:* 0822".
  if text.get(start - 1) == '*' and lines[0].count("*") % 2 == 1 { lines[0].insert(0, "*") }
  edit last = lines[lines.size - 1]
  if text.get(end) == '*' and last.count("*") % 2 == 1 { last.push('*') }

  lines
    .map(line => Text(line.trim_chars(spaces_and_commas)))
    .filter(line => not line.is_empty())
    .join(", ")
}

const spaces_and_commas = ascii_set(" ,")
