// A district against a postal code. This file has the whole rule.
//
// The two conflict if the list has each of them, and no entry has both. That's always asked about,
// and no phone call settles it. The district may be written in any of three forms, which differ in
// how they're found and in how the question is worded.
part of questions

pub spec type Form =
  | whole   // a listed district, as in "kec tebet"
  | run_on  // an unlisted district that starts with a listed one, as in "kec tebet indonesia"
  | inner   // inside a name or a landmark, as in "perum griya tebet blok c"

// Some entry has both this district and this part, if it's a listed postal code.
spec fn goes_with_code(list: PlaceList, district: Clue, code: Part) -> Bool {
  code.role is not :place(:postal_code) or code.places.is_empty() or any entry in list.entries {
    fitting.satisfies(entry, district) and fitting.satisfies(entry, code.places)
  }
}

// The rule. The part at `at` has a district in this form, which conflicts with the part at `code`.
pub spec fn is_conflict(
  list: PlaceList,
  address: Address,
  form: Form,
  at: Size,
  code: Size,
) -> Bool {
  if at >= address.parts.size or code >= address.parts.size { return false }
  part = address.parts[at]
  match form {
    :whole => part.role is :place(:district)
      and not part.places.is_empty()
      and not goes_with_code(list, part.places, address.parts[code])
    :run_on => part.role is :place(:district)
      and part.places.is_empty()
      and part.listed_start?.district is some(district)
      and not goes_with_code(list, district, address.parts[code])

    // It may be no more than a name, so it counts only if the message names no area of its own.
    :inner => not names_area(address.fields) and any district in part.inner_districts {
      not goes_with_code(list, district, address.parts[code])
    }
  }
}

pub spec fn has_conflict(list: PlaceList, address: Address, form: Form) -> Bool {
  any at: Size, code: Size { is_conflict(list, address, form, at, code) }
}

// Each side of each conflict is in a question, beside one that it conflicts with. That's the other
// side itself, unless the message has several districts and several postal codes.
pub spec fn names_each_side(
  list: PlaceList,
  questions: [Question],
  address: Address,
  form: Form,
) -> Bool {
  every at: Size, code: Size {
    if is_conflict(list, address, form, at, code) {
      (any other: Size { names_conflict(list, questions, address, form, at, other) })
        and any other: Size { names_conflict(list, questions, address, form, other, code) }
    }
  }
}

spec fn names_conflict(
  list: PlaceList,
  questions: [Question],
  address: Address,
  form: Form,
  at: Size,
  code: Size,
) -> Bool {
  is_conflict(list, address, form, at, code)
    and any question in questions { names_both(question, address.fields, at, code) }
}

proof fn more_questions_name_each_side(
  list: PlaceList,
  fewer: [Question],
  more: [Question],
  address: Address,
  form: Form,
) {
  require names_each_side(list, fewer, address, form)
  require every question in fewer { more.has(question) }
  claim names_each_side(list, more, address, form)
}

// The questions about every such conflict, and nothing else. They're all that a call leaves of the
// questions about places. Without a call, `questions_for` asks more of a whole district and an
// inner one, since those have to fit the other places too.
fn district_and_code_questions(list: PlaceList, address: Address) -> List<Question> {
  claim asks_about_each_whole_pair(result, address)
  claim names_each_side(list, result, address, :run_on)
  claim result.is_empty()
    == (not has_whole_pair(address)
      and not has_conflict(list, address, :run_on)
      and not has_conflict(list, address, :inner))

  whole_district_questions(list, address)
    + run_on_district_questions(list, address)
    + inner_district_questions(list, address)
}

fn is_listed_code(part: Part) -> Bool {
  part.role is :place(:postal_code) and not part.places.is_empty()
}

fn conflicts_with_code(list: PlaceList, district: Clue, code: Part) -> Bool {
  claim result == not goes_with_code(list, district, code)

  is_listed_code(code) and not fitting.can_agree(list, district, code.places)
}

// A whole district. The verdict pairs it with the code, as it does any two listed places.

spec fn is_district_and_code(parts: [Part], first: Size, second: Size) -> Bool {
  first < parts.size
    and second < parts.size
    and parts[first].role is :place(:district)
    and parts[second].role is :place(:postal_code)
}

spec fn is_whole_pair(parts: [Part], first: Size, second: Size) -> Bool {
  is_district_and_code(parts, first, second) or is_district_and_code(parts, second, first)
}

pub spec fn has_whole_pair(address: Address) -> Bool {
  any (first, second) in address.verdict.conflicts { is_whole_pair(address.parts, first, second) }
}

pub spec fn asks_about_each_whole_pair(questions: [Question], address: Address) -> Bool {
  every (first, second) in address.verdict.conflicts {
    if is_whole_pair(address.parts, first, second) {
      any question in questions { names_both(question, address.fields, first, second) }
    }
  }
}

// The parts at these positions are a district and a postal code that no entry has together. Unlike
// in a conflict, either may be unlisted.
spec fn share_no_entry(list: PlaceList, address: Address, district: Size, code: Size) -> Bool {
  is_district_and_code(address.parts, district, code)
    and never_meet(list, address.parts[district], address.parts[code])
}

// If there are two such parts, every part has a field as it was written, and no field is added. The
// harm: one side is corrected or left out, or a place is filled in from it.
pub spec fn keeps_both_sides(list: PlaceList, address: Address) -> Bool {
  every district: Size, code: Size {
    if share_no_entry(list, address, district, code) {
      address.fields.size == address.parts.size and every at in 0..address.fields.size {
        is_as_written(address.fields[at], address.parts[at])
      }
    }
  }
}

// The verdict pairs each side of each conflict with one that it conflicts with.
pub spec fn pairs_both_sides(list: PlaceList, address: Address) -> Bool {
  every at: Size, code: Size {
    if is_conflict(list, address, :whole, at, code) {
      (any (first, other) in address.verdict.conflicts {
        first == at and is_conflict(list, address, :whole, first, other)
      })
        and any (first, other) in address.verdict.conflicts {
          first == code and is_conflict(list, address, :whole, other, first)
        }
    }
  }
}

fn whole_district_questions(list: PlaceList, address: Address) -> List<Question> {
  claim asks_about_each_whole_pair(result, address)
  claim result.is_empty() == not has_whole_pair(address)

  conflict_questions(list, address).filter(question => is_on_district_and_code(address, question))
}

fn is_on_district_and_code(address: Address, question: Question) -> Bool {
  :conflict(sides) = question.topic else return false
  address.verdict.conflicts.any(((first, second)) => {
    roles = [address.parts[first].role, address.parts[second].role]
    roles.has(:place(:district))
      and roles.has(:place(:postal_code))
      and sides.has(first)
      and sides.has(second)
  })
}

// A run-on district. It's asked about in the same way with or without a call.

fn run_on_district_questions(list: PlaceList, address: Address) -> List<Question> {
  claim names_each_side(list, result, address, :run_on)
  claim result.is_empty() == not has_conflict(list, address, :run_on)

  run_on_pairs(list, address).map(((at, code)) => run_on_question(list, address, at, code))
}

// Each side is paired with the first that it conflicts with, so that there are few questions even
// when a whole batch has been pasted as one.
fn run_on_pairs(list: PlaceList, address: Address) -> List<(Size, Size)> {
  claim every (at, code) in result { is_conflict(list, address, :run_on, at, code) }
  claim every at: Size, code: Size {
    if is_conflict(list, address, :run_on, at, code) {
      (any pair in result { pair.0 == at }) and any pair in result { pair.1 == code }
    }
  }

  parts = address.parts
  var pairs = List<(Size, Size)>()
  for at, part in parts {
    invariant every first: Size, second: Size {
      if is_conflict(list, address, :run_on, first, second) {
        (first >= at or any pair in pairs { pair.0 == first })
          and (second >= at or any pair in pairs { pair.1 == second })
      }
    }

    if run_on_district(part) is some(district)
        and parts.find_where(other => conflicts_with_code(list, district, other)) is some(code) {
      pairs.push_unique((at, code))
    } else if is_listed_code(part)
        and parts.find_where(other => is_run_on_conflict(list, other, part)) is some(district) {
      pairs.push_unique((district, at))
    }
  }

  pairs
}

// The listed district that this part starts with, if it's an unlisted district.
fn run_on_district(part: Part) -> read Clue? {
  if part.role is not :place(:district) or not part.places.is_empty() { return none }
  part.listed_start?.district
}

fn is_run_on_conflict(list: PlaceList, part: Part, code: Part) -> Bool {
  run_on_district(part) is some(district) and conflicts_with_code(list, district, code)
}

fn run_on_question(list: PlaceList, address: Address, at: Size, code: Size) -> Question {
  claim names_both(result, address.fields, at, code)

  district = run_on_district(address.parts[at]) else panic("it starts with a listed one")
  opening = "{address.mention(at)} starts with {labeled_name(list, district.keys()[0])}"
  Question {
    topic: :conflict([at, code]),
    text: "{opening}, which conflicts with {address.mention(code)}. Which is right?",
  }
}

// An inner district. In "paling belakang tebet 10330" Tebet reads as a landmark, and in "Perum
// Griya Tebet Blok C" as part of a name, but it may well be the district.

// After a call it's set against the postal code alone, since the rest needn't be listed.
fn inner_district_questions(list: PlaceList, address: Address) -> List<Question> {
  claim result.is_empty() == not has_conflict(list, address, :inner)

  if names_area(address.fields) { return [] }
  codes = address.parts.filter(is_listed_code)
  address.parts.filter_map(part => inner_district_question(list, part, codes))
}

fn inner_district_question(list: PlaceList, part: Part, codes: [Part]) -> Question? {
  claim (result is none) == every district in part.inner_districts, code in codes {
    goes_with_code(list, district, code)
  }

  for district in part.inner_districts {
    if codes.first_where(code => conflicts_with_code(list, district, code)) is some(code) {
      return elsewhere_question(list, part, district, fitting.entries_fitting(list, [code.places]))
    }
  }

  none
}

// Without a call it has to fit all the message's places, of which the postal code is one.
fn inner_misfit_questions(list: PlaceList, address: Address) -> List<Question> {
  claim if result.is_empty() and not names_area(address.fields) {
    every part in address.parts { inner_districts_fit(address.verdict, part) }
  }

  if names_area(address.fields) { return [] }
  address.parts.filter_map(part => inner_misfit_question(list, address, part))
}

// Whether a district or a neighborhood was written as a part of its own.
pub fn names_area(fields: [Field]) -> Bool {
  claim result == any field in fields { is_written_area(field) }

  fields.any(is_written_area)
}

fn is_written_area(field: Field) -> Bool {
  field.role is :place(:district | :neighborhood) and not field.is_filled
}

pub spec fn inner_districts_fit(verdict: Verdict, part: Part) -> Bool {
  verdict.fitting.is_empty() or every clue in part.inner_districts {
    any entry in verdict.fitting { fitting.satisfies(entry, clue) }
  }
}

fn inner_misfit_question(list: PlaceList, address: Address, part: Part) -> Question? {
  claim if result is none { inner_districts_fit(address.verdict, part) }

  if part.inner_districts.is_empty() { return none }

  // A street that takes in a district is seldom listed, and the rest can be checked without it.
  is_name = part.role is not :landmark | :note
  entries = if is_name and address.verdict.fitting.is_empty() {
    entries_for(list, address.parts, true)
  } else {
    address.verdict.fitting
  }

  if entries.is_empty() { return none }
  misfit = try part.inner_districts.first_where(
    clue => not entries.any(entry => fitting.fits(entry, clue))
  )
  elsewhere_question(list, part, misfit, entries)
}

// For a district inside this part, which is in none of these entries.
fn elsewhere_question(list: PlaceList, part: Part, misfit: Clue, entries: [Entry]) -> Question {
  district = misfit.keys().first() else panic("an inner district is listed")
  name = "{part.label} {part.value}"
  is_name = part.role is not :landmark | :note
  subject = if is_name { "{name.trim()} mentions" } else { "The directions mention" }
  mention = "{subject} {labeled_name(list, district)}, but the rest is elsewhere."
  request = which_of(list, :district, places_at(entries, :district))
  Question { topic: :which(:district), text: "{mention} {request}" }
}
