// The reader, which separates a message into address parts and directions. This file goes through
// the message, and says which kind of part is tried first. The module's other files hold the rest:
// - labels.stet reads a part that starts with a label.
// - place_parts.stet, numbers.stet, phones.stet, cods.stet and senders.stet each read their kind.
// - directions.stet takes whatever is left.
// - name_ends.stet says where a name of any kind ends.
// - inner_names.stet finds the listed names inside a part, such as a district in an estate's name.
// - tidying.stet writes a part's words as the slip has them.
import unicode
import ./amounts { Rupiah, in_rupiah, is_currency, multiplier, scaled_amount, whole_amount }
import ./fitting { Clue }
import ./headings {
  heading_around, is_address_heading, is_in_name_line, is_notes_heading, skip_address_heading,
}
import ./names { Names, has_city_title, is_qualifier, looks_short, titles_differ }
import ./places { Level, PlaceId, PlaceList, is_postal_code }
import ./sources { source_end }
import ./vocabulary {
  Label, Role, Sense, answers_no, counts_parcels, denies_next_word, describes, introduces_recipient,
  is_cod_word, is_conjunction, is_everyday, is_lead_in, is_shipping_word, label_for,
  may_count_houses, means_exactly, means_fee, means_house, means_kilometers, means_meters,
  means_office, means_on_foot, measures_distance, needs_label_to_be_place, sense_of,
  starts_directions, surely_counts_houses,
}
import ./words { Word, marks_in }

part cods
part directions
part inner_names
part labels
part name_ends
part numbers
part phones
part place_parts
part senders
part tidying

pub data Part {
  role: Role,
  // All its words, with the label as it was written.
  words: List<Word>,
  // The label's tidy form.
  label: Text,
  // The rest, which lies between the byte offsets `start` and `end` of the message.
  value: Text,
  start: Size,
  end: Size,
  // Each listed place that the value could stand for.
  places: Set<PlaceId>,
  // The streets among them whose name it's only a part of.
  partly_named: Set<PlaceId>,
  // The districts inside a name or a landmark, which are checked but settle nothing.
  inner_districts: List<Clue>,
  // Only an unlisted place has one.
  listed_start: ListedStart?,
}

// A part that has been recognized. Its value is the words at the positions `from..to`.
data Reading {
  label: Label,
  from: Size,
  to: Size,
  places: List<PlaceId> = [],
  inner_districts: List<Clue> = [],
} where from < to

// `cods` has each COD that was found, even if it's in doubt and so isn't a part.
pub data Parsed { parts: List<Part>, cods: List<Cod> }

// One message, with all that it takes to read it. `cash` is the amount that its CODs agree on.
type Reader {
  text: Str,
  words: [Word],
  list: read PlaceList,
  names: read Names,
  cods: [Cod],
  cash: Rupiah?,
}

// The value runs from the end of the label, if there is one, to the end of the last word.
spec fn leaves_out_only_label(part: Part) -> Bool {
  any label_size in 0..part.words.size {
    (label_size == 0 or is_label(part.words[..label_size]))
      and part.start == part.words[label_size].start
      and part.end == part.words[part.words.size - 1].end
  }
}

pub fn parse(text: Str, list: PlaceList, names: Names) -> Parsed {
  // Every word is in exactly one part, and they stay in order.
  claim result.parts.flat_map(part => part.words) == words.split(text)

  // The harm: a word is in a part, but isn't in what's printed for it.
  claim every part in result.parts { leaves_out_only_label(part) }
  claim every part in result.parts { part.value == tidied(text, part.role, part.start, part.end) }

  // The harm: a word of the sender's is in the customer's address, or is looked up in the list.
  claim seals_senders(result.parts, senders_words(text, words.split(text)))

  // The harm: a COD is shown although the message leaves a doubt about it.
  claim every part in result.parts {
    if part.role is :cod(amount) { all_say(result.cods, amount) }
  }

  all_words = words.split(text)
  plain = Reader { text, words: all_words, list, names, cods: [], cash: none }
  cods = plain.find_cods()
  whole = Reader { ..plain, cods, cash: agreed_amount(cods) }
  is_senders = senders_words(text, all_words)
  var parts = List<Part>(), at = 0
  while at < all_words.size {
    // The parts so far have just the words before `at`.
    invariant 0 <= at <= all_words.size and parts.flat_map(part => part.words) == all_words[..at]

    // The sender's among them are kept apart.
    invariant seals_senders(parts, is_senders[..at])

    // No part can see past the place where a sender's section starts or ends.
    end = section_end(is_senders, at)
    section = Reader { ..whole, words: all_words[..end] }.parts_from(at, is_senders[at])
    proof seals_one_more(parts, section, is_senders, at, end)
    parts += section
    at = end
  }

  Parsed { parts, cods }
}

// Reads the words from this position on, which are all the sender's or none of them.
fn Reader.parts_from(self, from: Size, is_senders: Bool) -> List<Part> {
  require from <= @words.size
  claim result.flat_map(part => part.words) == @words[from..]
  claim every part in result { leaves_out_only_label(part) }
  claim every part in result { part.value == tidied(@text, part.role, part.start, part.end) }
  claim every part in result {
    if part.role is :cod(amount) { @cash == amount }
  }

  claim if is_senders {
    every part in result { is_sealed(part) }
  }

  var parts = List<Part>(), at = from
  while at < @words.size {
    invariant every part in parts { leaves_out_only_label(part) }
    invariant every part in parts { part.value == tidied(@text, part.role, part.start, part.end) }

    reading = @reading_at(at, parts.last()?.role, is_senders)
    parts.push(@part_for(at, reading))
    at = reading.to
  }

  parts
}

fn Reader.reading_at(self, at: Size, previous: Role?, is_senders: Bool) -> Reading {
  claim skips_only_label(@words, at, result)
  claim if result.label.role is :cod(amount) { @cash == amount }
  claim if is_senders { is_sealed_reading(result) }

  if @cash_at(at) is some(cod) { return cod }
  if is_senders { @sender_at(at) } else { @part_at(at, previous) else @directions_at(at) }
}

fn Reader.part_for(self, at: Size, reading: Reading) -> Part {
  claim result.words == @words[at..reading.to] and result.role == reading.label.role
  claim at <= reading.to <= @words.size
  claim if is_sealed_reading(reading) { is_sealed(result) }
  claim if skips_only_label(@words, at, reading) { leaves_out_only_label(result) }
  claim result.value == tidied(@text, result.role, result.start, result.end)

  role = reading.label.role
  start = @words[reading.from].start
  end = @words[reading.to - 1].end
  partly_named = if role is :place(:street) {
    @partly_named(reading.from, reading.to, reading.places)
  } else {
    []
  }

  Part {
    role,
    words: @words[at..reading.to],
    label: reading.label.text,
    value: tidied(@text, role, start, end),
    start,
    end,
    places: Set.of(reading.places),
    partly_named: Set.of(partly_named),
    inner_districts: reading.inner_districts + @districts_in_name(at, reading),
    listed_start: @listed_start(reading),
  }
}

// Recognizes the address part that starts at this word, if one does. `previous` is the role of the
// part before it.
fn Reader.part_at(self, at: Size, previous: Role?) -> Reading? {
  claim if result is some(reading) { skips_only_label(@words, at, reading) }
  claim if result is some(reading) { reading.label.role is not :cod(_) }

  if at == 0 and @source_at_start() is some(source) { return source }
  if @cod_around(at) is not none { return none }
  if heading_around(@words, at) is not none { return @labeled_at(at) }

  // "Kampung Melayu" and "Kota Bandung" are names, though each begins with a label.
  if label_for(@words[at].key)?.role is some(:complex | :place(:city)) {
    area = @bare_area_at(at) else return @labeled_at(at)
    if previous is some(:place(:street)) or not @runs_past_area(area) { return area }
    return @labeled_at(at) else area
  }

  @labeled_at(at)
    else @checked_mark_at(at)
    else @phone_at(at)
    else @postal_code_at(at, previous)
    else @bare_number_at(at, previous)
    else @honorific_at(at, previous)
    else @bare_place_at(at)
}

fn Reader.source_at_start(self) -> Reading? {
  Reading { label: Label { role: :source, text: "" }, from: 0, to: try source_end(@text, @words) }
}

// The words after the label.
pub fn Part.value_words(self) -> List<Word> { @words.filter(word => word.start >= @start) }

// These are the same for "Blok A1" and "blok a-1".
pub fn Part.value_keys(self) -> List<Text> { @value_words().map(word => word.key) }

// The word at this position, unless a comma or the like comes before it, or it starts a heading
// or a COD.
fn Reader.word_in_phrase(self, at: Size) -> read Word? {
  word = try @words.get(at)
  if word.gap is :stop or @starts_cod(at) or heading_around(@words, at)?.from == at {
    none
  } else {
    word
  }
}

// The sense that a word has where it stands.
fn Reader.sense_at(self, at: Size) -> Sense? {
  if is_description(@words, at) { return :descriptive }
  if @is_street_initials(at) { none } else { sense_of(@words[at].key) }
}

// As the second word is in "jalan rusak" and "lantai keramik".
fn is_description(written: [Word], at: Size) -> Bool {
  at > 0 and written[at].gap is not :stop and describes(written[at - 1].key, written[at].key)
}
