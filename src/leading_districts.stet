// An unlisted district that starts with a listed one, as "Kec. Tebet Indonesia" does, can still
// conflict with a postal code.
part of questions

// The parts at these positions are such a district, and a listed postal code that it doesn't fit.
pub spec fn starts_apart(list: PlaceList, parts: [Part], at: Size, code: Size) -> Bool {
  at < parts.size
    and code < parts.size
    and parts[at].role is :place(:district)
    and parts[at].places.is_empty()
    and parts[at].leading_district is some(district)
    and not goes_with_code(list, district, parts[code])
}

pub spec fn none_starts_apart(list: PlaceList, parts: [Part]) -> Bool {
  opaque
  every at: Size, code: Size { not starts_apart(list, parts, at, code) }
}

pub spec fn asks_about_each_start(
  list: PlaceList,
  questions: [Question],
  address: Address,
) -> Bool {
  opaque
  every at: Size, code: Size {
    if starts_apart(list, address.parts, at, code) {
      any question in questions { names_both(question, address.fields, at, code) }
    }
  }
}

fn leading_district_questions(list: PlaceList, address: Address) -> List<Question> {
  claim asks_about_each_start(list, result, address)
  claim result.is_empty() == none_starts_apart(list, address.parts)

  var found = List<Question>()
  for at in 0..address.parts.size {
    invariant every done in 0..at, code: Size {
      if starts_apart(list, address.parts, done, code) {
        any question in found { names_both(question, address.fields, done, code) }
      }
    }

    invariant found.is_empty() or not none_starts_apart(list, address.parts)

    if leading_district_question(list, address, at) is some(question) { found.push(question) }
  }

  found
}

fn leading_district_question(list: PlaceList, address: Address, at: Size) -> Question? {
  require at < address.parts.size
  claim (result is none) == every code: Size { not starts_apart(list, address.parts, at, code) }
  claim every code: Size {
    if starts_apart(list, address.parts, at, code) {
      result is some(question) and names_both(question, address.fields, at, code)
    }
  }

  part = address.parts[at]
  if part.role is not :place(:district) or not part.places.is_empty() { return none }
  district = try part.leading_district
  codes = codes_apart(list, address.parts, district)
  if codes.is_empty() { return none }

  name = labeled_name(list, district.keys()[0])
  rest = listing(codes.map(code => address.mention(code)), "and", all: true)
  Question {
    topic: :conflict([at] + codes),
    text: "{address.mention(at)} starts with {name}, which conflicts with {rest}. Which is right?",
  }
}

// The positions of the listed postal codes that no entry has together with this district.
fn codes_apart(list: PlaceList, parts: [Part], district: Clue) -> List<Size> {
  claim every at: Size {
    result.has(at) == (at < parts.size and not goes_with_code(list, district, parts[at]))
  }

  var codes = List<Size>()
  for at, part in parts {
    is_listed_code = part.role is :place(:postal_code) and not part.places.is_empty()
    if is_listed_code and not fitting.can_agree(list, district, part.places) { codes.push(at) }
  }

  codes
}
