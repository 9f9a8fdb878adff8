// The parts that start with a label such as "Jl.", "No HP:" or "Bu". vocabulary.stet lists them.
part of parts

// Whether these words are a label such as "jl" or "no hp", with or without a form's heading.
spec fn is_label(written: [Word]) -> Bool {
  is_bare_label(written) or any size in 1..written.size {
    is_address_heading(written[..size]) and is_bare_label(written[size..])
  }
}

spec fn is_bare_label(written: [Word]) -> Bool {
  (written.size == 1 and label_for(written[0].key) is not none)
    or (written.size == 2 and two_word_label(written[0], written[1]) is not none)
    or headings.kind_of(written) is some(:field(_))
}

// Whether all that comes before this reading's value, from `at` on, is a label.
spec fn skips_only_label(all_words: [Word], at: Int, reading: Reading) -> Bool {
  reading.from == at
    or (0 <= at <= reading.from <= all_words.size and is_label(all_words[at..reading.from]))
}

fn Reader.labeled_at(self, at: Size) -> Reading? {
  claim if result is some(reading) { skips_only_label(@words, at, reading) }
  claim if result is some(reading) { reading.label.role is not :cod(_) }

  label_start = skip_address_heading(@words, at)
  (label, from) = try @label_at(label_start)
  if label.role is :recipient and @name_line_end(from) is some(to) {
    return Reading { label, from, to }
  }

  if @word_in_phrase(from) is none and not @reaches_past_stop(at, label, from) { return none }
  if label.role is not :phone and @starts_mobile(from) { return none }
  if means_kilometers(@words[at].key) and at > 0 and @is_distance(at - 1) { return none }
  to = try match label.role {
    :place(:postal_code) => {
      if @words[from].kind is not :digits { return none }
      return @postal_code_at(from, none) else Reading { label, from, to: from + 1 }
    }
    :place(level) => return @labeled_place_at(label, level, from)
    :alley | :complex => @address_name_end(from)
    :recipient => @recipient_name_end(from)
    :phone => @phone_end(from)
    :number | :unit(_) => @code_end(from, label.role)
    :rt | :rw => if is_number(@words[from], max_rt_digits) { from + 1 } else { none }
    :source | :checked | :confirmed | :cod(_) | :landmark | :note | :sender | :sender_heading =>
      none
  }

  Reading { label, from, to }
}

// Returns the label that starts at this word, and the position after it.
fn Reader.label_at(self, at: Size) -> (Label, Size)? {
  claim if result is some((_, after)) {
    at < after <= @words.size and is_bare_label(@words[at..after])
  }

  word = try @words.get(at)
  if heading_around(@words, at) is some(heading) {
    :field(label) = heading.kind else return none
    return if heading.from == at { (@label_before(heading.to, label), heading.to) } else { none }
  }

  if @word_in_phrase(at + 1) is some(next) and two_word_label(word, next) is some(label) {
    return (@label_before(at + 2, label), at + 2)
  }

  (@label_before(at + 1, try label_for(word.key)), at + 1)
}

// "No." is a phone number's label if one comes next.
fn Reader.label_before(self, value: Size, take label: Label) -> Label {
  is_phone = label.role is :number and @word_in_phrase(value) is not none and @starts_phone(value)
  if is_phone { Label { role: :phone, text: "" } } else { label }
}

fn two_word_label(first: Word, second: Word) -> Label? {
  label = try label_for("{first.key} {second.key}")

  // "Kota: Kab. Bandung" has two labels, and "rumah pak RW RT 03/05" has the RT first.
  match label.role {
    :place(:city) if second.gap is :colon => none
    :rw if second.gap is not :slash => none
    else => label
  }
}

// "Kec,Cilandak" and a form's "Kota:" with its answer on the next line still name an area, which
// mustn't slip into the directions unchecked. "Depan kelurahan, Tebet" names only a landmark.
fn Reader.reaches_past_stop(self, at: Size, label: Label, from: Size) -> Bool {
  if from < @words.size and @starts_cod(from) { return false }
  if label.role is :place(level) and area_levels.has(level) and @answers_heading(from) {
    return true
  }

  is_landmark = @words.get(at - 1) is some(before)
    and @words[at].gap is not :stop
    and sense_of(before.key) is some(:relation | :site)
  label.role is :place(:district | :neighborhood)
    and not is_landmark
    and @words.get(from) is some(next)
    and next.kind is :letters
    and not is_everyday(next.key)
    and heading_around(@words, from) is none
    and @checked_mark_at(from) is none
}

// Whether this word comes after a colon, and isn't the form's next heading.
fn Reader.answers_heading(self, at: Size) -> Bool {
  @words.get(at) is some(word)
    and word.kind is :letters
    and marks_in(@text[@words[at - 1].end..word.start]).trim() == ":"
    and label_for(word.key) is none
    and sense_of(word.key) is not some(:amount)
    and not @text[word.start..].cut('\n').0.has(':')
}

// "Bu Siti" is the recipient, unless she's mentioned in passing, as in "titip bu Siti".
fn Reader.honorific_at(self, at: Size, previous: Role?) -> Reading? {
  if sense_of(@words[at].key) is not some(:honorific) { return none }
  is_in_passing = previous is some(:landmark | :note)
    and @words[at].gap is not :stop | :colon
    and not introduces_recipient(@words[at - 1].key)
  if is_in_passing or @word_in_phrase(at + 1) is none { return none }
  Reading { label: Label { role: :recipient, text: "" }, from: at, to: try @plain_name_end(at + 1) }
}

// Where the part's own label begins, or else its value. A heading such as "Kota Penerima:" isn't
// counted as a label, since it may have a sender's section to end.
pub fn Part.label_start(self) -> Size {
  if @words[0].start == @start { return @words[0].start }
  at = skip_address_heading(@words, 0)
  @words[heading_around(@words, at)?.to else at].start
}
