// Completes the name at the cursor, from the places that fit the rest of the message.
import ./answers { Choice, without_stops }
import ./confirmation { blanked, find_marks }
import ./fitting { places_at }
import ./headings { heading_around }
import ./names { is_written_in_full }
import ./parts
import ./places { Level, Place, PlaceId }
import ./questions { full_name, labeled_name }
import ./slip { Atlas }
import ./verdict { entries_for }
import ./vocabulary { Label, label_for }
import ./words { Word }

// The start of a name, between two byte offsets. `level` is none if it has no label.
data Fragment { start: Size, end: Size, level: Level? }

pub fn completions(atlas: Atlas, written: Str, cursor: Size) -> List<Choice> {
  if find_marks(written).any(((start, end)) => start < cursor < end) { return [] }
  message = blanked(written)
  if parts.is_in_sender(message, cursor) { return [] }
  for fragment in fragments(words.split(message), cursor, atlas.names.max_words) {
    found = completions_of(atlas, message, fragment)
    if not found.is_empty() { return found }
  }

  []
}

// In run-on text there's no telling where the name began, so these are all the starts that it
// could have, the earliest first.
fn fragments(all_words: [Word], cursor: Size, max_words: Size) -> List<Fragment> {
  typed = all_words[..all_words.count(word => word.start < cursor)]
  last = typed.last() else return []
  if cursor > last.end and label_level(label_ending_at(all_words, typed.size - 1)) is some(level) {
    return [Fragment { start: cursor, end: cursor, level }]
  }

  var found = List<Fragment>()
  for at in reverse max(typed.size - max_words, 0)..typed.size {
    label = if at > 0 { label_ending_at(all_words, at - 1) } else { none }
    level = label_level(label)
    is_other_part = typed[at].gap is not :stop and is_detail_label(label)
    if not is_other_part {
      found.push(Fragment { start: typed[at].start, end: max(cursor, last.end), level })
    }

    if level is not none or typed[at].gap is :stop { break }
  }

  found.reversed()
}

// The label that this word is, or that the heading which it ends is read as.
fn label_ending_at(all_words: [Word], at: Size) -> Label? {
  heading = heading_around(all_words, at) else return label_for(all_words[at].key)
  if heading.kind is :field(label) and heading.to == at + 1 { label } else { none }
}

// "Kota" and "Kab." aren't counted, since they're the start of a city's name.
fn label_level(label: Label?) -> Level? {
  :place(level) = (try label).role else return none
  if level is :city { none } else { level }
}

// What follows "No.", "RT" or "Gg." is no place in the list.
fn is_detail_label(label: Label?) -> Bool { label?.role is some(role) and role is not :place(_) }

// The rest of this name, from a word that starts as `last` does. The words before that have to be
// the ones that were begun with, in full or for short, as in "jend a ya".
fn rest_of(place: Place, begun: [Word], last: Str) -> Str? {
  name = place.name[..]
  if begun.is_empty() or not name.lower_ascii().contains(last) { return none }
  own_words = words.split(name)
  for at, word in own_words {
    is_next = name[word.start..].lower_ascii().starts_with(last)
    if is_next and is_written_in_full(place.level, begun + own_words[at..], name) {
      return name[word.start..]
    }
  }

  none
}

fn completions_of(atlas: Atlas, message: Str, fragment: Fragment) -> List<Choice> {
  typed = " " + message[fragment.start..fragment.end].lower_ascii()
  levels: List<Level> = if fragment.level is some(level) { [level] } else { copy Level.all }

  // A symbol takes the fragment's place, so that its label doesn't claim the name after it.
  rest = "{message[..fragment.start]} □ {message[fragment.end..]}"
  listed =
    parts.parse(rest, atlas.list, atlas.names).parts.filter(part => not part.places.is_empty())
  fitting = entries_for(atlas.list, listed, false)
  entries = if fitting.is_empty() { atlas.list.entries[..] } else { fitting[..] }

  // Abbreviations stay as they were typed, and only the word after them is replaced.
  all_words = words.split(message)
  own_words = all_words.filter(word => fragment.start <= word.start < fragment.end)
  begun = own_words.first_items(max(own_words.size - 1, 0))
  last_start = own_words.last()?.start else fragment.start
  last = message[last_start..fragment.end].lower_ascii()

  var places_by_edit = Map<(Size, Text), List<PlaceId>>()
  for id in levels.flat_map(level => places_at(entries, level)) {
    name = atlas.list.places[id].name[..]
    if " {name.lower_ascii()}".contains(typed) {
      text = if fragment.level is none { labeled_name(atlas.list, id) } else { name }
      places_by_edit.get_or_insert((fragment.start, without_stops(text)), []).push(id)
    } else if rest_of(atlas.list.places[id], begun, last) is some(text) {
      places_by_edit.get_or_insert((last_start, without_stops(text)), []).push(id)
    }
  }

  // Right after "Kel." there's no space yet, and a name mustn't run into a word on either side.
  is_after_label = fragment.start == fragment.end and not message[..fragment.start].ends_with(" ")
  after = if all_words.any(word => word.start == fragment.end) { " " } else { "" }

  places_by_edit
    .map(((start, text), ids) => {
      touches_previous = all_words.any(word => word.end == start)
      Choice {
        title: if ids is [only] {
          full_name(atlas.list, only)
        } else {
          "{labeled_name(atlas.list, ids[0])} ({ids.size} places)"
        },
        start,
        end: fragment.end,
        text: "{if is_after_label or touches_previous { " " } else { "" }}{text}{after}",
      }
    })
    .sorted_by(choice => choice.title[..])
}
