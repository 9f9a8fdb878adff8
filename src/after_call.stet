// The questions that are left once an address has been confirmed by phone.
part of questions

// A call doesn't say how much to collect, and can't confirm an address that isn't there. Nor may it
// hide a district that conflicts with the postal code.
pub fn questions_after_call(list: PlaceList, address: Address) -> List<Question> {
  if not has_address(address.parts) { return questions_for(list, address) }
  conflict_questions(list, address).filter(question => is_on_district_and_code(address, question))
    + hidden_district_questions(list, address)
    + cod_questions(address.cods)
}

fn is_on_district_and_code(address: Address, question: Question) -> Bool {
  :conflict(sides) = question.topic else return false
  address.verdict.conflicts.any(((first, second)) => {
    address.parts[first].role is :place(:district)
      and address.parts[second].role is :place(:postal_code)
      and sides.has(first)
      and sides.has(second)
  })
}

// As `mention_questions`, but against the postal code alone, since the rest needn't be listed.
fn hidden_district_questions(list: PlaceList, address: Address) -> List<Question> {
  if names_area(address.fields) { return [] }
  codes =
    address.parts.filter(part => part.role is :place(:postal_code) and not part.places.is_empty())
  address.parts.filter_map(part => hidden_district_question(list, part, codes))
}

fn hidden_district_question(list: PlaceList, part: Part, codes: [Part]) -> Question? {
  for district in part.mentions {
    if codes.first_where(code => not fitting.can_agree(list, district, code.places)) is some(code) {
      return misfit_question(list, part, district, fitting.entries_fitting(list, [code.places]))
    }
  }

  none
}
