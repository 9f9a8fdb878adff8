// The answers that the place list can offer to a question. Each is an edit to the message, so the
// batch's text is all that has to be saved, and undo takes an answer back.
import ./fitting { entries_fitting, places_at }
import ./headings { is_below_name_heading, is_in_name_line }
import ./names { near_spelling_size }
import ./parts { Part, checked_mark }
import ./places { Entry, Level, Place, PlaceId, PlaceList }
import ./questions { Address, Topic, full_name }
import ./sources { may_touch_list_number }
import ./typos
import ./verdict { is_clue }
import ./vocabulary { is_cod_word }

// Puts `text` in place of the message's bytes from `start` to `end`.
pub data Choice { title: Text, start: Size, end: Size, text: Text }

// It replaces nothing but the spaces at the end of the message, or goes just before a closing
// sender.
spec fn only_adds(message: Str, address: Address, choice: Choice) -> Bool {
  (choice.end == message.size and every at in choice.start..choice.end { message[at].is_space() })
    or any at in 1..address.parts.size { goes_before_closing_sender(address.parts, at, choice) }
}

spec fn goes_before_closing_sender(all_parts: [Part], at: Int, choice: Choice) -> Bool {
  0 < at < all_parts.size
    and all_parts[at - 1].end <= choice.start
    and choice.start == choice.end
    and choice.end <= all_parts[at].start
    and all_parts[at].role is :sender_heading
    and every later in at..all_parts.size {
      all_parts[later].role is :sender | :sender_heading | :cod(_)
    }
}

// It starts at a word of the part at this position, and ends where that part does. In an unlisted
// place it may end at another of its words.
spec fn replaces_part(address: Address, at: Size, choice: Choice) -> Bool {
  address.parts.get(at) is some(part)
    and (any word in part.words { choice.start == word.start })
    and (choice.end == part.end
      or (part.places.is_empty() and any word in part.words { choice.end == word.end }))
}

// It changes nothing but line breaks.
spec fn only_separates(message: Str, choice: Choice) -> Bool {
  choice.start == 0
    and choice.end == message.size
    and choice.text.bytes.filter(is_kept) == message.bytes.filter(is_kept)
}

spec fn is_kept(byte: u8) -> Bool { byte != '\n' }

spec fn is_about(topic: Topic, address: Address, at: Size) -> Bool {
  match topic {
    :conflict(sides) => sides.has(at)
    :unlisted(subject) | :partial(subject) => at == subject
    :which(level) => address.fields.get(at)?.role == :place(level)
    :several_addresses | :detail => false
  }
}

pub fn answers_for(list: PlaceList, message: Str, address: Address, topic: Topic) -> List<Choice> {
  // The harm: an answer takes away something that the question wasn't about.
  claim every choice in result {
    only_adds(message, address, choice) or only_separates(message, choice) or any at: Size {
      is_about(topic, address, at) and replaces_part(address, at, choice)
    }
  }

  match topic {
    :several_addresses => separations(message, address)
    :conflict(sides) => sides.flat_map(at => corrections(list, message, address, at, sides))
    :unlisted(at) => corrections(list, message, address, at, [])
    :partial(at) => {
      listed = replacements(list, message, address, at, places_at(address.verdict.fitting, :street))
      listed + [keeping(message, address, at)]
    }
    :which(level) => selections(list, message, address, level)
    :detail => []
  }
}

fn separations(message: Str, address: Address) -> List<Choice> {
  claim every choice in result { only_separates(message, choice) }

  starts = separable_lines(message, address.parts)
  if starts.is_empty() { return [] }
  var text = Text(message)
  for start in starts.reversed() { text.insert(start, "\n") }

  [Choice { title: "Make each line a message of its own", start: 0, end: message.size, text }]
}

// The offsets of the lines that can start a message. A sender's section stays whole. A line with a
// sender or a COD and no address stays with the line above, or at the top with the line below.
fn separable_lines(message: Str, all_parts: [Part]) -> List<Size> {
  var starts = List<Size>(), start = 0, has_line_above = false
  for line in message.split('\n') {
    end = start + line.size
    from = all_parts.partition_point(part => part.end <= start)
    here = all_parts[from..all_parts.partition_point(part => part.words[0].start < end)]
    has_cod = here.any(part => part.words.any(word => is_cod_word(word.key)))
    is_rider = (has_cod or here.any(part => part.is_beside_address()))
      and here.all(part => part.is_beside_address() or part.role is :landmark | :note | :source)
    is_in_sender = here.first_where(part => part.role is not :cod(_))?.role is some(:sender)
    if has_line_above and not is_rider and not is_in_sender { starts.push(start) }
    has_line_above = has_line_above or not is_rider
    start = end + 1
  }

  starts
}

// The entries that fit all the listed places in the message but the one at `at`. An unlisted place
// that's another side of its conflict counts as the district that it starts with.
fn entries_without(list: PlaceList, address: Address, at: Size, sides: [Size]) -> List<Entry> {
  trusts_street = address.verdict.trusts_street
  listed = (address.parts[..at] + address.parts[at + 1..])
    .filter(part => is_clue(part, trusts_street) and not part.places.is_empty())
    .map(part => part.places)
  started = sides
    .filter(side => side != at and is_clue(address.parts[side], trusts_street))
    .filter_map(side => address.parts[side].listed_start?.district)
  entries_fitting(list, listed + started)
}

// What this part could be changed to, so that it fits the rest. The closest spellings come first.
fn corrections(
  list: PlaceList,
  message: Str,
  address: Address,
  at: Size,
  sides: [Size],
) -> List<Choice> {
  claim every choice in result {
    only_adds(message, address, choice) or replaces_part(address, at, choice)
  }

  part = address.parts[at]
  :place(level) = part.role else panic("only a place is unlisted or in conflict")
  rest = entries_without(list, address, at, sides)
  has_context = not rest.is_empty()
  if not has_context and not part.places.is_empty() { return [] }

  // A name with no label may be meant for another level than the one it was taken for.
  is_bare = part.label.is_empty() and part.places.is_empty() and level is not :postal_code
  levels = if is_bare { parts.area_levels } else { [level] }
  fitting = levels.flat_map(each => places_at(if has_context { rest } else { list.entries }, each))
  is_near = Set.of(fitting.filter(id => typos.is_near(part.value, list.places[id].name)))
  var offered = fitting.filter(id => is_near.has(id))
  if has_context and level is not :street { offered += fitting.filter(id => not is_near.has(id)) }

  written = address.fields[at].text()
  var choices = replacements(list, message, address, at, offered)
  for edit choice in choices { choice.title = "Change {written} to {choice.title}" }
  if level is :street { choices.push(keeping(message, address, at)) }
  choices
}

// Accepts a street as it's written.
fn keeping(message: Str, address: Address, at: Size) -> Choice {
  addition(message, address, "Keep {address.fields[at].text()}: I've checked it", " {checked_mark}")
}

// One choice for each place at this level that fits.
fn selections(list: PlaceList, message: Str, address: Address, level: Level) -> List<Choice> {
  ids = places_at(address.verdict.fitting, level)
  written = address.fields[..address.parts.size].find_where(field => field.role == :place(level))
  if written is some(at) { return replacements(list, message, address, at, ids) }

  texts = unambiguous_texts(list, ids)
  List.filled_by(ids.size, i => addition(message, address, full_name(list, ids[i]), ", {texts[i]}"))
}

// Adds to the end of the message, or else just before the sender's section that closes it.
fn addition(message: Str, address: Address, title: Str, text: Str) -> Choice {
  claim only_adds(message, address, result)

  at = closing_sender(address.parts) else {
    start = message.trim_end().size
    return Choice { title, start, end: message.size, text: joined_on(message, start, text) }
  }

  // The heading keeps its own line, or the stars and the bracket that touch it.
  from = address.parts[at - 1].end
  (between, next_line) = message[from..address.parts[at].start].cut('\n')
  kept = if next_line is none { between.trim_end_chars(heading_openers) } else { between }
  start = from + kept.trim_end().size
  ending = if next_line is not none { "" } else if message[start] == ' ' { "," } else { ", " }
  Choice { title, start, end: start, text: joined_on(message, start, text) + ending }
}

const heading_openers = ascii_set("*_([")

// The position of the heading that starts a sender's section at the message's end.
fn closing_sender(all_parts: [Part]) -> Size? {
  from = 1 + try all_parts.find_last_where(part => not part.is_beside_address())
  from + try all_parts[from..].find_where(part => part.role is :sender_heading)
}

// How this text is added at this offset. A name below "Nama:" has to keep its line to itself.
fn joined_on(message: Str, offset: Size, text: Str) -> Text {
  if is_in_name_line(message, offset) { return "\n" + text.trim_prefix(",").trim_start() }
  if message[..offset].ends_with(",") { text.trim_prefix(",") } else { text }
}

fn replacements(
  list: PlaceList,
  message: Str,
  address: Address,
  at: Size,
  ids: [PlaceId],
) -> List<Choice> {
  claim every choice in result { replaces_part(address, at, choice) }

  part = address.parts[at]

  // A city or a province has no label, so it would join the name after a form's "Nama:".
  follows_name = address.parts.get(at - 1) is some(previous)
    and previous.role is :recipient
    and previous.words.any(word => word.gap is :colon)
    and part.words[0].gap is not :stop
  may_join_name = follows_name or is_below_name_heading(message, part.label_start())

  // A postal code loses its label, and "628000 12810" would be a mobile number.
  may_join_amount = address.parts.get(at - 1)?.role is some(:cod(_))
    and part.label_start() < part.start
    and part.words[0].gap is not :stop
  may_join = (may_join_name and part.role is :place(:city | :province))
    or (may_join_amount and part.role is :place(:postal_code))
  opening = if may_join { ", " } else { "" }

  // A comma keeps the new name from running into the next word. But a street has to stay next to
  // its house number.
  runs_on = address.parts.get(at + 1) is some(next) and next.words[0].gap is not :stop
  is_street = part.role is :place(:street)
  texts = if is_street { ids.map(id => as_written(list, id)) } else { unambiguous_texts(list, ids) }

  // A heading such as "Kec Penerima:" stays, and is label enough.
  has_heading = part.label_start() == part.start and part.words[0].start < part.start
  own_label = if has_heading and part.role is :place(level) { "{level.label} " } else { "" }
  List.filled_by(ids.size, i => {
    end = replaced_end(part, list.places[ids[i]])
    ending = if end < part.end or (runs_on and not is_street) { "," } else { "" }
    Choice {
      title: full_name(list, ids[i]),
      start: part.label_start(),
      end,
      text: separated(address, at, end, opening + texts[i].trim_prefix(own_label) + ending),
    }
  })
}

// How much of this part gives way to the chosen place. An unlisted one may have run on into words
// that aren't a place's at all, as in "kec tebet Siti Aminah".
fn replaced_end(part: Part, chosen: Place) -> Size {
  if not part.places.is_empty() { return part.end }
  written = part.value_words()
  size = max(part.listed_start?.word_count else 0, near_spelling_size(chosen, written))
  if size == 0 { part.end } else { written[size - 1].end }
}

// In "rt3tebet" and "jl kenari5" the old name touches its neighbor, and the new one mustn't. Nor
// may a postal code touch a list number, since "2.12810" starts no message.
fn separated(address: Address, at: Size, end: Size, text: Str) -> Text {
  part = address.parts[at]
  touches_previous = address.parts.get(at - 1) is some(previous)
    and (previous.end == part.label_start()
      or (previous.role is :source
        and previous.end + 1 == part.label_start()
        and not may_touch_list_number(text)))
  touches_next =
    address.parts[at..].first_items(2).any(each => each.words.any(word => word.start == end))
  "{if touches_previous { " " } else { "" }}{text}{if touches_next { " " } else { "" }}"
}

fn as_written(list: PlaceList, id: PlaceId) -> Text {
  without_stops(questions.labeled_name(list, id))
}

// A name doesn't run across a bracket or a comma in a message, so they're left out.
pub fn without_stops(name: Str) -> Text { name.split_in(ascii_set("(),")).join("") }

// Each place's name, and as many of the places above it as it takes to tell it from the others.
fn unambiguous_texts(list: PlaceList, ids: [PlaceId]) -> List<Text> {
  var texts = ids.map(id => as_written(list, id)), above = ids.map(id => list.places[id].parent)
  for _ in parts.area_levels {
    var uses = Map<Text, Int>()
    for text in texts { uses.increment(text) }
    for at, edit text in texts {
      if uses[text] > 1 and above[at] is some(parent) {
        text += ", {as_written(list, parent)}"
        above[at] = list.places[parent].parent
      }
    }
  }

  texts
}
