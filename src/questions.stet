// A specific question for each thing that's still in doubt about an address.
import ./amounts { Rupiah, in_rupiah }
import ./fields { Field, is_as_written }
import ./fitting { Clue, places_at }
import ./parts { Cod, Part, agreed_amount, all_say }
import ./places { Entry, Level, PlaceId, PlaceList }
import ./verdict { Verdict, entries_for, is_clue, never_meet }
import ./vocabulary { Role, UnitKind }

part after_call, districts, wording

// What a question is about. The numbers are positions of parts.
pub type Topic =
  | several_addresses
  | conflict(List<Size>)
  | unlisted(Size)
  | partial(Size)  // a street that's only part of a listed name
  | which(Level)   // several listed places fit
  | detail         // something that the place list can't help with

pub data Question { topic: Topic, text: Text }

// A message that has been read and judged. `fields` begins with one for each of `parts`.
pub data Address { parts: List<Part>, cods: List<Cod>, verdict: Verdict, fields: List<Field> }

// A question about a conflict, which marks these two parts and has both of their names in its text.
spec fn names_both(question: Question, fields: [Field], first: Size, second: Size) -> Bool {
  question.topic is :conflict(sides)
    and sides.has(first)
    and sides.has(second)
    and first < fields.size
    and second < fields.size
    and question.text.contains(fields[first].name)
    and question.text.contains(fields[second].name)
}

pub spec fn asks_about_each(questions: [Question], address: Address) -> Bool {
  every (first, second) in address.verdict.conflicts {
    any question in questions { names_both(question, address.fields, first, second) }
  }
}

// No two blocks differ, and nor do two towers or two units. The harm: two orders go out as one
// parcel.
pub spec fn has_one_door(parts: [Part]) -> Bool {
  every first in parts, second in parts {
    if first.role is :unit(:block | :tower | :apartment) and second.role == first.role {
      first.value_keys() == second.value_keys()
    }
  }
}

// The most serious questions come first.
pub fn questions_for(list: PlaceList, address: Address) -> List<Question> {
  claim asks_about_each(result, address)
  claim names_each_side(list, result, address, :run_on)

  // An address that raises no question has exactly one neighborhood and one postal code.
  claim if result.is_empty() {
    is_certain(address.verdict, :neighborhood) and is_certain(address.verdict, :postal_code)
  }

  claim if result.is_empty() and not names_area(address.fields) {
    every part in address.parts { inner_districts_fit(address.verdict, part) }
  }

  claim if result.is_empty() { not rests_on_street(address.parts) }
  claim if result.is_empty() and any part in address.parts { part.role is :note } {
    any part in address.parts { part.role is :place(level) and level is not :street }
  }

  claim if result.is_empty() { is_cod_sure(address.cods) }
  claim if result.is_empty() { has_one_door(address.parts) }

  first = sender_questions(address) + several_streets(address) + several_doors(address.parts)
  about_places = place_questions(list, address)
  spec fewer = about_places
  found = first + about_places + inner_misfit_questions(list, address) + detail_questions(address)
  about_address = if found.is_empty() { lone_street_questions(list, address) } else { found }
  asked = about_address + cod_questions(address.cods)

  // Without this step, the proof needs a long search.
  proof more_questions_name_each_side(list, fewer, asked, address, :run_on)
  asked
}

fn place_questions(list: PlaceList, address: Address) -> List<Question> {
  claim asks_about_each(result, address)
  claim names_each_side(list, result, address, :run_on)
  claim if result.is_empty() {
    is_certain(address.verdict, :neighborhood) and is_certain(address.verdict, :postal_code)
  }

  found = conflict_questions(list, address)
    + run_on_district_questions(list, address)
    + unlisted_questions(list, address)
  if found.is_empty() { open_place_questions(list, address) } else { found }
}

pub fn is_certain(verdict: Verdict, level: Level) -> Bool {
  verdict.certain.any(((settled, _)) => settled == level)
}

// The different things that the message gives for this role.
fn Address.texts_for(self, role: Role) -> List<Text> {
  Set.of(@fields.filter(field => field.role == role).map(field => field.text())).keys()
}

// With plain headings such as "Alamat:", the sender's section takes in the recipient's address too.
fn sender_questions(address: Address) -> List<Question> {
  if has_address(address.parts) or not address.parts.any(part => part.role is :sender) { return [] }
  [Question { topic: :detail, text: "Where does the sender end, and who is the recipient?" }]
}

fn several_streets(address: Address) -> List<Question> {
  streets = address.texts_for(:place(:street))
  if streets.size < 2 { return [] }
  [or_separate("Is the street {listing(streets, "or")}?")]
}

// One address may well have a block, a tower and a unit, but not two of any.
fn several_doors(parts: [Part]) -> List<Question> {
  claim result.is_empty() == has_one_door(parts)

  several_of(parts, :block) + several_of(parts, :tower) + several_of(parts, :apartment)
}

fn several_of(parts: [Part], kind: UnitKind) -> List<Question> {
  claim result.is_empty() == every first in parts, second in parts {
    if first.role == :unit(kind) and second.role == :unit(kind) {
      first.value_keys() == second.value_keys()
    }
  }

  given = parts.filter(part => part.role == :unit(kind))
  if given.all(part => part.value_keys() == given[0].value_keys()) { return [] }
  names = given.group_by(part => part.value_keys()).map((_, same) => "{kind.label} {same[0].value}")
  [or_separate("Is it {listing(names, "or")}?")]
}

fn or_separate(choice: Str) -> Question {
  Question { topic: :several_addresses, text: "{choice} Or are these separate messages?" }
}

// A wrong postal code conflicts with the street, the neighborhood and the district at once. So each
// conflict is put to whichever of its two parts has more, and that part gets one question.
fn conflict_questions(list: PlaceList, address: Address) -> List<Question> {
  claim every question in result { question.topic is :conflict(_) }
  claim result.is_empty() == address.verdict.conflicts.is_empty()
  claim asks_about_each(result, address)

  pairs = address.verdict.conflicts
  var counts = List.filled(address.parts.size, 0)
  for (first, _) in pairs { counts[first] += 1 }

  var others_of = Map<Size, List<Size>>()
  for at, (a, b) in pairs {
    invariant others_of.is_empty() == (at == 0)
    invariant every (first, second) in pairs[..at] {
      is_put_to(others_of, first, second) or is_put_to(others_of, second, first)
    }

    (subject, other) = if (counts[a], a) > (counts[b], b) { (a, b) } else { (b, a) }
    others_of.get_or_insert(subject, []).push_unique(other)
  }

  others_of.entry_list().map(group => conflict_question(list, address, group.key, group.value))
}

spec fn is_put_to(others_of: Map<Size, List<Size>>, subject: Size, other: Size) -> Bool {
  others_of.get(subject) is some(others) and others.has(other)
}

fn conflict_question(list: PlaceList, address: Address, subject: Size, others: [Size]) -> Question {
  claim result.topic is :conflict(_)
  claim every other in others { names_both(result, address.fields, subject, other) }

  name = address.mention(subject, starts_sentence: true)
  rest = others.sorted().map(at => address.mention(at))
  home = whereabouts(list, address.parts[subject].places.keys())
  hint = if home.is_empty() { "" } else { " The list has it in {listing(home, "and")}." }
  Question {
    topic: :conflict([subject] + others.sorted()),
    text: "{name} conflicts with {listing(rest, "and", all: true)}.{hint} Which is right?",
  }
}

fn unlisted_questions(list: PlaceList, address: Address) -> List<Question> {
  if not address.verdict.fitting.is_empty() { return [] }
  listed = address.parts.filter(part => not part.places.is_empty())
  rest = entries_for(list, listed, address.verdict.trusts_street)

  // Until the areas agree, there's no telling whether the list ought to have the street.
  is_area_in_doubt = address.parts.any(part => is_clue(part, true))
    and entries_for(list, address.parts, true).is_empty()

  var found = List<Question>()
  for at, part in address.parts {
    :place(level) = part.role else continue
    if not part.places.is_empty() or not is_clue(part, address.verdict.trusts_street) { continue }
    if level is :street and is_area_in_doubt { continue }
    request = if level is :street {
      if fitting.sole_place(rest, :neighborhood) is none {
        "Is it spelled right, and which neighborhood is it in?"
      } else {
        "Is it spelled right?"
      }
    } else if not part.label.is_empty() or level is :postal_code {
      which_of(list, level, places_at(rest, level))
    } else {
      "Which place is meant?"
    }

    text = "{address.mention(at, starts_sentence: true)} isn't in the place list. {request}"
    found.push(Question { topic: :unlisted(at), text })
  }

  found
}

// For a message whose places are all listed, and agree two by two.
fn open_place_questions(list: PlaceList, address: Address) -> List<Question> {
  claim if result.is_empty() {
    is_certain(address.verdict, :neighborhood) and is_certain(address.verdict, :postal_code)
  }

  verdict = address.verdict
  if address.parts.find_where(part => is_partial_street(verdict, part)) is some(at) {
    return [Question { ..which_question(list, verdict.fitting, :street), topic: :partial(at) }]
  }

  if not is_certain(verdict, :neighborhood) {
    if verdict.fitting.is_empty() { return [nothing_fits(address)] }
    return [which_question(list, verdict.fitting, :neighborhood)]
  }

  if not is_certain(verdict, :postal_code) {
    return [which_question(list, verdict.fitting, :postal_code)]
  }

  if is_street_open(list, address) { [which_question(list, verdict.fitting, :street)] } else { [] }
}

// Whether this part is only some of the name of a street that fits, and hasn't been checked.
fn is_partial_street(verdict: Verdict, part: Part) -> Bool {
  not part.partly_named.is_empty()
    and not verdict.trusts_street
    and verdict.fitting.any(entry => entry.street is some(id) and part.partly_named.has(id))
}

fn nothing_fits(address: Address) -> Question {
  var clues = List<Size>()
  for at, part in address.parts {
    if is_clue(part, address.verdict.trusts_street) { clues.push(at) }
  }

  if clues.is_empty() {
    return Question { topic: :detail, text: "Which neighborhood and district is this in?" }
  }

  names = listing(clues.map(at => address.mention(at)), "and", all: true)
  Question {
    topic: :conflict(clues),
    text: "No listed place has {names} together. Which is wrong?",
  }
}

// Whether the street that was written could be several in its neighborhood, and is the full name
// of none of them.
fn is_street_open(list: PlaceList, address: Address) -> Bool {
  verdict = address.verdict
  if verdict.trusts_street or is_certain(verdict, :street) { return false }
  street = address.parts.first_where(part => part.role is :place(:street)) else return false
  not places_at(verdict.fitting, :street)
    .any(id => list.places[id].name.equals_no_case_ascii(street.value))
}

fn which_question(list: PlaceList, entries: [Entry], level: Level) -> Question {
  Question { topic: :which(level), text: which_of(list, level, places_at(entries, level)) }
}

// Whether no place but a street is named, while the directions may name one that the list lacks.
fn rests_on_street(parts: [Part]) -> Bool {
  claim if not result and any part in parts { part.role is :note } {
    any part in parts { part.role is :place(level) and level is not :street }
  }

  not parts.any(part => is_clue(part, true)) and parts.any(part => part.has_non_landmark())
}

// For an address that raises no other question, and so has one neighborhood.
fn lone_street_questions(list: PlaceList, address: Address) -> List<Question> {
  claim result.is_empty() == not rests_on_street(address.parts)

  if not rests_on_street(address.parts) { return [] }
  entry = address.verdict.fitting[0]
  names = [entry.neighborhood, entry.district, entry.city].map(id => labeled_name(list, id))
  [Question { topic: :which(:neighborhood), text: "Is it in {names.join(", ")}?" }]
}

fn detail_questions(address: Address) -> List<Question> {
  roles = address.parts.map(part => part.role)
  var texts = List<Text>()
  if not roles.any(role => role is :place(:street) | :complex | :alley) {
    texts.push("Which street or kampung is it on?")
  }

  if not roles.any(role => role is :number | :unit(_) | :landmark) {
    texts.push("What's the house number, or a landmark beside it?")
  }

  for role in [Role.number, Role.rt, Role.rw] {
    given = address.texts_for(role)
    if given.size > 1 { texts.push("Is it {listing(given, "or")}?") }
  }

  texts.map(text => Question { topic: :detail, text })
}

pub spec fn is_cod_sure(cods: [Cod]) -> Bool {
  cods.is_empty() or any amount: Rupiah { all_say(cods, amount) }
}

fn cod_questions(cods: [Cod]) -> List<Question> {
  claim result.is_empty() == is_cod_sure(cods)

  if cods.is_empty() or agreed_amount(cods) is not none { return [] }
  named = Set.of(cods.flat_map(cod => cod.amounts)).map(amount => in_rupiah(amount))
  hint = if named.is_empty() { "" } else { " The message has {listing(named, "and", all: true)}." }
  [Question { topic: :detail, text: "How much is there to collect for COD?{hint}" }]
}
