// The questions that are left once an address has been confirmed by phone.
part of questions

pub spec fn names_somewhere(parts: [Part]) -> Bool {
  any part in parts {
    part.role is :alley | :complex | :place(:street | :neighborhood | :district | :city | :province)
  }
}

// A call doesn't say how much to collect, and can't confirm an address that isn't there. Nor may it
// hide a district that conflicts with the postal code.
pub fn questions_after_call(list: PlaceList, address: Address) -> List<Question> {
  claim if not names_somewhere(address.parts) { result == questions_for(list, address) }
  claim asks_about_each_whole_pair(result, address)
  claim names_each_side(list, result, address, :run_on)
  claim if result.is_empty() { is_cod_sure(address.cods) }
  claim if names_somewhere(address.parts) {
    result.is_empty()
      == (is_cod_sure(address.cods)
        and not has_whole_pair(address)
        and not has_conflict(list, address, :run_on)
        and not has_conflict(list, address, :inner))
  }

  if not has_address(address.parts) { return questions_for(list, address) }
  district_and_code_questions(list, address) + cod_questions(address.cods)
}
