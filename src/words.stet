// Splits a message into words. Digits and letters are separate words, so "rt03" is two.
import text_search
import unicode

pub type Kind = letters | digits | symbols

// What lies between a word and the one before it.
pub type Gap =
  | joined  // nothing, or punctuation with no space, as in "12A", "C-2" and "No.5"
  | slash   // as in "03/05" and "03 / 05"
  | space
  | period  // a dot and a space, which may end an abbreviation or a sentence
  | colon
  | stop  // a comma, a bracket, a line break or the like, which no name runs across

// `start` and `end` are byte offsets. `key` is the word in lower case and without accents.
// `has_dot` and `has_colon` say what comes after it.
pub data Word {
  start: Size,
  end: Size,
  key: Text,
  kind: Kind,
  gap: Gap,
  has_dot: Bool,
  has_colon: Bool,
}

pub fn split(text: Str) -> List<Word> {
  var words = List<Word>(), open: (Size, Kind)? = none
  for (at, char) in unicode.char_indices(text) {
    if open is some((start, kind)) {
      if kind_of(char) == kind or (kind is not :digits and is_attached(char)) { continue }
      words.push(word_at(text, start, at, kind, words.last()?.end))
    }

    open = kind_of(char).map(kind => (at, kind))
  }

  if open is some((start, kind)) {
    words.push(word_at(text, start, text.size, kind, words.last()?.end))
  }

  words
}

fn word_at(text: Str, start: Size, end: Size, kind: Kind, previous_end: Size?) -> Word {
  written = text[start..end]
  key = if written.bytes.is_ascii() {
    written.lower_ascii()
  } else {
    text_search.fold(unicode.nfkc(written))
  }

  gap = if previous_end is some(from) { gap_of(text[from..start]) } else { Gap.stop }
  Word {
    start,
    end,
    key,
    kind,
    gap,
    has_dot: text.get(end) == '.',
    has_colon: starts_with_colon(text[end..]),
  }
}

// A heading may have a dot, spaces or WhatsApp's bold stars before its colon, as in "*Kpd.* :".
fn starts_with_colon(rest: Str) -> Bool {
  for char in rest.trim_prefix(".").chars {
    if not is_padding(char) { return char == ':' }
  }

  false
}

// A bold star, or something unseen other than a line break.
pub fn is_padding(char: Char) -> Bool {
  if Int(char) < 128 { char is '*' | ' ' | '\t' | '\r' } else { is_unseen(char) }
}

// The punctuation and the line breaks in the text between two words.
pub fn marks_in(between: Str) -> Text {
  var marks = ""
  for char in between.chars {
    if not is_padding(char) { marks.push_char(char) }
  }

  marks
}

// Returns none for spaces and punctuation. An emoji is a word, since a pin or an arrow may matter.
fn kind_of(char: Char) -> Kind? {
  if char is '0'..='9' { return :digits }
  if Int(char) < 128 {
    return if char is 'a'..='z' | 'A'..='Z' { :letters } else { none }
  }

  match unicode.category(char).label[0] {
    'L' | 'N' => :letters
    'P' | 'Z' | 'M' => none
    else => if unicode.category(char) is :control | :format { none } else { :symbols }
  }
}

// A space of any kind, or one of the invisible marks that come with text from a chat.
pub fn is_unseen(char: Char) -> Bool {
  char.is_space() or (unicode.is_default_ignorable(char) and kind_of(char) is none)
}

pub fn is_letter_or_space(char: Char) -> Bool {
  kind_of(char) is some(:letters) or is_attached(char) or is_unseen(char)
}

// Accents, and the joiner inside an emoji, belong to the character before them.
fn is_attached(char: Char) -> Bool { char == '\u{200d}' or unicode.category(char).label[0] == 'M' }

const stops = ascii_set(",;\n()[]\{}|!?")

fn gap_of(between: Str) -> Gap {
  has_space = between.chars.any(char => char.is_space())
  if between.bytes.find_in(stops) is not none or between.contains(" - ") { return :stop }
  if between.has('/') { return :slash }
  if between.has(':') { return :colon }
  if not has_space { return :joined }
  if between.has('.') { :period } else { :space }
}

const roman_ones: List<Text> = ["", "i", "ii", "iii", "iv", "v", "vi", "vii", "viii", "ix"]

// Streets and alleys are numbered both ways, as "Swadaya II" and "Swadaya 2". This reads I to
// XXXIX.
pub fn roman_value(key: Str) -> Int? {
  tens = key.bytes.skip(0, "x")
  ones = try roman_ones.find_where(numeral => numeral == key[tens..])
  if tens > 3 or key.is_empty() { none } else { tens * 10 + ones }
}
