// The answers that the place list can offer to a question. Each is an edit to the message, so the
// batch's text is all that has to be saved, and undo takes an answer back.
import ./fitting { entries_fitting, places_at }
import ./headings { is_below_name_heading, is_in_name_line }
import ./names { near_spelling_size }
import ./parts { Part, checked_mark }
import ./places { Entry, Level, Place, PlaceId, PlaceList }
import ./questions { Address, Topic, full_name }
import ./sources { may_touch_list_number }
import ./typos
import ./verdict { is_clue }
import ./vocabulary { is_cod_word }

part separators

// Puts `text` in place of the message's bytes from `start` to `end`.
pub data Choice { title: Text, start: Size, end: Size, text: Text }

// It replaces nothing but the spaces at the end of the message, or goes just before a closing
// sender.
spec fn only_adds(message: Str, address: Address, choice: Choice) -> Bool {
  (choice.end == message.size and every at in choice.start..choice.end { message[at].is_space() })
    or any at in 1..address.parts.size { goes_before_closing_sender(address.parts, at, choice) }
}

spec fn goes_before_closing_sender(all_parts: [Part], at: Int, choice: Choice) -> Bool {
  0 < at < all_parts.size
    and all_parts[at - 1].end <= choice.start
    and choice.start == choice.end
    and choice.end <= all_parts[at].start
    and all_parts[at].role is :sender_heading
    and every later in at..all_parts.size {
      all_parts[later].role is :sender | :sender_heading | :cod(_)
    }
}

// It starts at a word of the part at this position, and ends where that part does. In an unlisted
// place it may end at another of its words.
spec fn replaces_part(address: Address, at: Size, choice: Choice) -> Bool {
  address.parts.get(at) is some(part)
    and (any word in part.words { choice.start == word.start })
    and (choice.end == part.end
      or (part.places.is_empty() and any word in part.words { choice.end == word.end }))
}

// It changes nothing but line breaks.
spec fn only_splits(message: Str, choice: Choice) -> Bool {
  choice.start == 0
    and choice.end == message.size
    and choice.text.bytes.filter(is_kept) == message.bytes.filter(is_kept)
}

spec fn is_kept(byte: u8) -> Bool { byte != '\n' }

spec fn is_about(topic: Topic, address: Address, at: Size) -> Bool {
  match topic {
    :conflict(sides) => sides.has(at)
    :unlisted(subject) | :partial(subject) => at == subject
    :which(level) => address.fields.get(at)?.role == :place(level)
    :several_addresses | :detail => false
  }
}

pub fn answers_for(list: PlaceList, message: Str, address: Address, topic: Topic) -> List<Choice> {
  // The harm: an answer takes away something that the question wasn't about.
  claim every choice in result {
    only_adds(message, address, choice) or only_splits(message, choice) or any at: Size {
      is_about(topic, address, at) and replaces_part(address, at, choice)
    }
  }

  match topic {
    :several_addresses => splits(message, address)
    :conflict(sides) => sides.flat_map(at => corrections(list, message, address, at, sides))
    :unlisted(at) => corrections(list, message, address, at, [])
    :partial(at) => {
      listed = replacements(list, message, address, at, places_at(address.verdict.fitting, :street))
      listed + [keeping(message, address, at)]
    }
    :which(level) => selections(list, message, address, level)
    :detail => []
  }
}

fn splits(message: Str, address: Address) -> List<Choice> {
  claim every choice in result { only_splits(message, choice) }

  starts = separable_lines(message, address.parts)
  if starts.is_empty() { return [] }
  var text = Text(message)
  for start in starts.reversed() { text.insert(start, "\n") }

  [Choice { title: "Make each line a message of its own", start: 0, end: message.size, text }]
}

// The offsets of the lines that can start a message. A sender's section stays whole, and a line
// that stays with its neighbor goes with the one above, or at the top with the one below.
fn separable_lines(message: Str, all_parts: [Part]) -> List<Size> {
  var starts = List<Size>(), start = 0, has_line_above = false
  for line in message.split('\n') {
    end = start + line.size
    from = all_parts.partition_point(part => part.end <= start)
    here = all_parts[from..all_parts.partition_point(part => part.words[0].start < end)]
    is_rider = stays_with_neighbor(here)
    is_in_sender = here.first_where(part => part.role is not :cod(_))?.role is some(:sender)
    if has_line_above and not is_rider and not is_in_sender { starts.push(start) }
    has_line_above = has_line_above or not is_rider
    start = end + 1
  }

  starts
}

// Whether a line with these parts has a sender or a COD, and no address. It goes by the word "COD",
// since `Address.cods` leaves out one that's denied, and "non COD" belongs to its order too.
fn stays_with_neighbor(line: [Part]) -> Bool {
  has_cod = line.any(part => part.words.any(word => is_cod_word(word.key)))
  (has_cod or line.any(part => part.is_beside_address()))
    and line.all(part => part.is_beside_address() or part.role is :landmark | :note | :source)
}

// The entries that fit all the listed places in the message but the one at `at`. An unlisted place
// that's another side of its conflict counts as the district that it starts with.
fn entries_without(list: PlaceList, address: Address, at: Size, sides: [Size]) -> List<Entry> {
  trusts_street = address.verdict.trusts_street
  listed = (address.parts[..at] + address.parts[at + 1..])
    .filter(part => is_clue(part, trusts_street) and not part.places.is_empty())
    .map(part => part.places)
  started = sides
    .filter(side => side != at and is_clue(address.parts[side], trusts_street))
    .filter_map(side => address.parts[side].listed_start?.district)
  entries_fitting(list, listed + started)
}

// What this part could be changed to, so that it fits the rest. The closest spellings come first.
fn corrections(
  list: PlaceList,
  message: Str,
  address: Address,
  at: Size,
  sides: [Size],
) -> List<Choice> {
  claim every choice in result {
    only_adds(message, address, choice) or replaces_part(address, at, choice)
  }

  part = address.parts[at]
  :place(level) = part.role else panic("only a place is unlisted or in conflict")
  rest = entries_without(list, address, at, sides)
  has_context = not rest.is_empty()
  if not has_context and not part.places.is_empty() { return [] }

  // A name with no label may be meant for another level than the one it was taken for.
  is_bare = part.label.is_empty() and part.places.is_empty() and level is not :postal_code
  levels = if is_bare { parts.area_levels } else { [level] }
  fitting = levels.flat_map(each => places_at(if has_context { rest } else { list.entries }, each))
  alike = Set.of(fitting.filter(id => typos.is_worth_offering(part.value, list.places[id].name)))
  var offered = fitting.filter(id => alike.has(id))
  if has_context and level is not :street { offered += fitting.filter(id => not alike.has(id)) }

  written = address.fields[at].text()
  var choices = replacements(list, message, address, at, offered)
  for edit choice in choices { choice.title = "Change {written} to {choice.title}" }
  if level is :street { choices.push(keeping(message, address, at)) }
  choices
}

// Accepts a street as it's written.
fn keeping(message: Str, address: Address, at: Size) -> Choice {
  title = "Keep {address.fields[at].text()}: I've checked it"
  addition(message, address, title, " ", checked_mark)
}

// One choice for each place at this level that fits.
fn selections(list: PlaceList, message: Str, address: Address, level: Level) -> List<Choice> {
  ids = places_at(address.verdict.fitting, level)
  written = address.fields[..address.parts.size].find_where(field => field.role == :place(level))
  if written is some(at) { return replacements(list, message, address, at, ids) }

  texts = unambiguous_texts(list, ids)
  List.filled_by(ids.size, i => addition(message, address, full_name(list, ids[i]), ", ", texts[i]))
}

// Adds to the end of the message, or else just before the sender's section that closes it. `usual`
// is what goes before the text, unless something there calls for another separator.
fn addition(message: Str, address: Address, title: Str, usual: Str, text: Str) -> Choice {
  claim only_adds(message, address, result)

  at = closing_sender(address.parts) else {
    start = message.trim_end().size
    opening = separator_at(message, start, usual)
    return Choice { title, start, end: message.size, text: "{opening}{text}" }
  }

  // The heading keeps its own line, or the stars and the bracket that touch it.
  from = address.parts[at - 1].end
  (between, next_line) = message[from..address.parts[at].start].cut('\n')
  kept = if next_line is none { between.trim_end_chars(heading_openers) } else { between }
  start = from + kept.trim_end().size
  opening = separator_at(message, start, usual)
  ending = if next_line is none { comma_before_heading(message[start..]) } else { "" }
  Choice { title, start, end: start, text: "{opening}{text}{ending}" }
}

const heading_openers = ascii_set("*_([")

// The position of the heading that starts a sender's section at the message's end.
fn closing_sender(all_parts: [Part]) -> Size? {
  from = 1 + try all_parts.find_last_where(part => not part.is_beside_address())
  from + try all_parts[from..].find_where(part => part.role is :sender_heading)
}

// A choice for each of these places, which puts it in place of the part at `at`.
fn replacements(
  list: PlaceList,
  message: Str,
  address: Address,
  at: Size,
  ids: [PlaceId],
) -> List<Choice> {
  claim every choice in result { replaces_part(address, at, choice) }

  part = address.parts[at]
  names = new_names(list, part, ids)
  comma = comma_before(message, address, at)
  List.filled_by(ids.size, i => {
    end = replaced_end(part, list.places[ids[i]])
    opening = "{space_before(address, at, names[i])}{comma}"
    ending = "{comma_after(address, at, end)}{space_after(address, at, end)}"
    Choice {
      title: full_name(list, ids[i]),
      start: part.label_start(),
      end,
      text: "{opening}{names[i]}{ending}",
    }
  })
}

// How much of this part gives way to the chosen place. An unlisted one may have run on into words
// that aren't a place's at all, as in "kec tebet Siti Aminah".
fn replaced_end(part: Part, chosen: Place) -> Size {
  if not part.places.is_empty() { return part.end }
  written = part.value_words()
  sizes = [part.listed_start?.word_count, near_spelling_size(chosen, written)]
  longest = sizes.filter_map(size => size).max() else return part.end
  written[longest - 1].end
}

// How each of these places is written in place of this part.
fn new_names(list: PlaceList, part: Part, ids: [PlaceId]) -> List<Text> {
  :place(level) = part.role else panic("only a place is replaced")

  // A street has to stay next to its house number, so no place above it comes between.
  names = if level is :street {
    ids.map(id => as_written(list, id))
  } else {
    unambiguous_texts(list, ids)
  }

  // A heading such as "Kec Penerima:" stays, and is label enough.
  has_heading = part.label_start() == part.start and part.words[0].start < part.start
  if has_heading { names.map(name => Text(name.trim_prefix("{level.label} "))) } else { names }
}

fn as_written(list: PlaceList, id: PlaceId) -> Text {
  without_stops(questions.labeled_name(list, id))
}

// A name doesn't run across a bracket or a comma in a message, so they're left out.
pub fn without_stops(name: Str) -> Text { name.split_in(ascii_set("(),")).join("") }

// Each place's name, and as many of the places above it as it takes to tell it from the others.
fn unambiguous_texts(list: PlaceList, ids: [PlaceId]) -> List<Text> {
  var texts = ids.map(id => as_written(list, id)), above = ids.map(id => list.places[id].parent)
  for _ in parts.area_levels {
    var uses = Map<Text, Int>()
    for text in texts { uses.increment(text) }
    for at, edit text in texts {
      if uses[text] > 1 and above[at] is some(parent) {
        text += ", {as_written(list, parent)}"
        above[at] = list.places[parent].parent
      }
    }
  }

  texts
}
