// The questions that are left once an address has been confirmed by phone.
part of questions

pub spec fn names_somewhere(parts: [Part]) -> Bool {
  any part in parts {
    part.role is :alley | :complex | :place(:street | :neighborhood | :district | :city | :province)
  }
}

// Some entry has both this district and this part, if it's a listed postal code.
spec fn goes_with_code(list: PlaceList, district: Clue, code: Part) -> Bool {
  code.role is not :place(:postal_code) or code.places.is_empty() or any entry in list.entries {
    fitting.satisfies(entry, district) and fitting.satisfies(entry, code.places)
  }
}

// Each district inside a name or a landmark goes with each postal code, unless an area is named.
pub spec fn hides_no_conflict(list: PlaceList, address: Address) -> Bool {
  names_area(address.fields)
    or every part in address.parts, district in part.inner_districts, code in address.parts {
      goes_with_code(list, district, code)
    }
}

pub spec fn is_district_and_code(parts: [Part], first: Size, second: Size) -> Bool {
  first < parts.size
    and second < parts.size
    and parts[first].role is :place(:district)
    and parts[second].role is :place(:postal_code)
}

pub spec fn asks_about_each_code(questions: [Question], address: Address) -> Bool {
  every (first, second) in address.verdict.conflicts {
    if is_district_and_code(address.parts, first, second)
        or is_district_and_code(address.parts, second, first) {
      any question in questions { names_both(question, address.fields, first, second) }
    }
  }
}

// A call doesn't say how much to collect, and can't confirm an address that isn't there. Nor may it
// hide a district that conflicts with the postal code.
pub fn questions_after_call(list: PlaceList, address: Address) -> List<Question> {
  claim if not names_somewhere(address.parts) { result == questions_for(list, address) }
  claim asks_about_each_code(result, address)
  claim asks_about_each_start(list, result, address)
  claim if result.is_empty() { is_cod_sure(address.cods) }
  claim if names_somewhere(address.parts) {
    result.is_empty()
      == (is_cod_sure(address.cods)
        and hides_no_conflict(list, address)
        and none_starts_apart(list, address.parts)
        and every (first, second) in address.verdict.conflicts {
          not is_district_and_code(address.parts, first, second)
            and not is_district_and_code(address.parts, second, first)
        })
  }

  if not has_address(address.parts) { return questions_for(list, address) }
  conflict_questions(list, address).filter(question => is_on_district_and_code(address, question))
    + leading_district_questions(list, address)
    + hidden_district_questions(list, address)
    + cod_questions(address.cods)
}

fn is_on_district_and_code(address: Address, question: Question) -> Bool {
  :conflict(sides) = question.topic else return false
  address.verdict.conflicts.any(((first, second)) => {
    roles = [address.parts[first].role, address.parts[second].role]
    roles.has(:place(:district))
      and roles.has(:place(:postal_code))
      and sides.has(first)
      and sides.has(second)
  })
}

// As `mention_questions`, but against the postal code alone, since the rest needn't be listed.
fn hidden_district_questions(list: PlaceList, address: Address) -> List<Question> {
  claim result.is_empty() == hides_no_conflict(list, address)

  if names_area(address.fields) { return [] }
  codes =
    address.parts.filter(part => part.role is :place(:postal_code) and not part.places.is_empty())
  address.parts.filter_map(part => hidden_district_question(list, part, codes))
}

fn hidden_district_question(list: PlaceList, part: Part, codes: [Part]) -> Question? {
  claim (result is none) == every district in part.inner_districts, code in codes {
    fitting.can_agree(list, district, code.places)
  }

  for district in part.inner_districts {
    if codes.first_where(code => not fitting.can_agree(list, district, code.places)) is some(code) {
      return misfit_question(list, part, district, fitting.entries_fitting(list, [code.places]))
    }
  }

  none
}
