// The questions that are left once an address has been confirmed by phone.
part of questions

pub spec fn names_somewhere(parts: [Part]) -> Bool {
  any part in parts {
    part.role is :alley | :complex | :place(:street | :neighborhood | :district | :city | :province)
  }
}

// Whether there's a street, an alley, a complex or an area. A call can't confirm an address that
// isn't there.
pub fn has_address(parts: [Part]) -> Bool {
  claim result == names_somewhere(parts)

  parts.any(part => {
    part.role is :alley | :complex or (part.role is :place(level) and level is not :postal_code)
  })
}

// A call doesn't say how much to collect. Nor may it hide a district that conflicts with the postal
// code.
pub fn questions_after_call(list: PlaceList, address: Address) -> List<Question> {
  claim asks_about_each_whole_pair(result, address)
  claim names_each_side(list, result, address, :run_on)
  claim result.is_empty()
    == (is_cod_sure(address.cods)
      and not has_whole_pair(address)
      and not has_conflict(list, address, :run_on)
      and not has_conflict(list, address, :inner))

  district_and_code_questions(list, address) + cod_questions(address.cods)
}
