// An unlisted district that starts with a listed one, as "Kec. Tebet Indonesia" does, can still
// conflict with a postal code.
part of questions

// The parts at these positions are such a district, and a listed postal code that it doesn't fit.
pub spec fn starts_apart(list: PlaceList, parts: [Part], at: Size, code: Size) -> Bool {
  at < parts.size
    and code < parts.size
    and parts[at].role is :place(:district)
    and parts[at].places.is_empty()
    and parts[at].listed_start?.district is some(district)
    and not goes_with_code(list, district, parts[code])
}

pub spec fn none_starts_apart(list: PlaceList, parts: [Part]) -> Bool {
  opaque
  every at: Size, code: Size { not starts_apart(list, parts, at, code) }
}

// Such a pair has a question that names both.
spec fn asks_about_start(
  list: PlaceList,
  questions: [Question],
  address: Address,
  at: Size,
  code: Size,
) -> Bool {
  starts_apart(list, address.parts, at, code)
    and any question in questions { names_both(question, address.fields, at, code) }
}

// Each side is named with one that it conflicts with. That's the other side itself, unless the
// message has several such districts and several postal codes.
pub spec fn asks_about_each_start(
  list: PlaceList,
  questions: [Question],
  address: Address,
) -> Bool {
  opaque
  every at: Size, code: Size {
    if starts_apart(list, address.parts, at, code) {
      (any other: Size { asks_about_start(list, questions, address, at, other) })
        and any other: Size { asks_about_start(list, questions, address, other, code) }
    }
  }
}

// Each side is paired with the first that it conflicts with, so that there are few questions even
// when a whole batch has been pasted as one.
fn leading_district_questions(list: PlaceList, address: Address) -> List<Question> {
  claim asks_about_each_start(list, result, address)
  claim result.is_empty() == none_starts_apart(list, address.parts)

  pairs = pairs_starting_apart(list, address.parts)
  pairs.map(((at, code)) => leading_district_question(list, address, at, code))
}

fn pairs_starting_apart(list: PlaceList, parts: [Part]) -> List<(Size, Size)> {
  claim every (at, code) in result { starts_apart(list, parts, at, code) }
  claim every at: Size, code: Size {
    if starts_apart(list, parts, at, code) {
      (any pair in result { pair.0 == at }) and any pair in result { pair.1 == code }
    }
  }

  var pairs = List<(Size, Size)>()
  for at, part in parts {
    invariant every first: Size, second: Size {
      if starts_apart(list, parts, first, second) {
        (first >= at or any pair in pairs { pair.0 == first })
          and (second >= at or any pair in pairs { pair.1 == second })
      }
    }

    if part.listed_start?.district is not none
        and part.role is :place(:district)
        and parts.find_where(other => is_start_apart(list, part, other)) is some(code) {
      pairs.push_unique((at, code))
    } else if part.role is :place(:postal_code)
        and parts.find_where(other => is_start_apart(list, other, part)) is some(district) {
      pairs.push_unique((district, at))
    }
  }

  pairs
}

fn is_start_apart(list: PlaceList, part: Part, code: Part) -> Bool {
  part.listed_start?.district is some(district)
    and part.role is :place(:district)
    and part.places.is_empty()
    and code.role is :place(:postal_code)
    and not code.places.is_empty()
    and not fitting.can_agree(list, district, code.places)
}

fn leading_district_question(list: PlaceList, address: Address, at: Size, code: Size) -> Question {
  claim names_both(result, address.fields, at, code)

  district = address.parts[at].listed_start?.district else panic("it starts with a listed one")
  opening = "{address.mention(at)} starts with {labeled_name(list, district.keys()[0])}"
  Question {
    topic: :conflict([at, code]),
    text: "{opening}, which conflicts with {address.mention(code)}. Which is right?",
  }
}
