// The terms of `Slip.new`'s claims, in their order.
part of slip

// The mark.

// It has the mark, and an address for the mark to confirm. This is README.md's "confirmed".
spec fn is_confirmed(message: Str, address: Address) -> Bool {
  has_mark(message) and names_somewhere(address.parts)
}

// Only its COD, or its district and postal code, can keep a confirmed address from being ready.
// The harm: a call is allowed to settle one of those.
spec fn is_settled_by_call(list: PlaceList, address: Address) -> Bool {
  is_cod_sure(address.cods) and every form: Form { not has_conflict(list, address, form) }
}

// Places.

spec fn has_only_fit(list: PlaceList, address: Address, level: Level, id: PlaceId) -> Bool {
  is_only_fit(list, address.parts, address.verdict.trusts_street, level, id)
}

// What's filled in on the slip itself is certain, and what's certain is the only place that fits.
spec fn fills_only_what_fits(list: PlaceList, address: Address, fields: [Field]) -> Bool {
  (every field in fields {
    if field.is_filled { is_certain_area(list, address.verdict, field) }
  }) and every (level, id) in address.verdict.certain { has_only_fit(list, address, level, id) }
}

// The harm: another street is put in place of the one that was written.
spec fn shows_each_part(list: PlaceList, address: Address, fields: [Field]) -> Bool {
  every at in 0..address.parts.size {
    at < fields.size and stands_for(list, address.verdict, fields[at], address.parts[at])
  }
}

// Conflicts.

// The harm: a parcel goes out although its district and its postal code are in different places.
spec fn flags_district_and_code(
  list: PlaceList,
  address: Address,
  status: Status,
  is_marked: Bool,
) -> Bool {
  every district in address.parts, code in address.parts {
    if district.role is :place(:district)
        and code.role is :place(:postal_code)
        and never_meet(list, district, code) {
      (status is not :ready or is_marked)
        and (status is :conflict or district.places.is_empty() or code.places.is_empty())
    }
  }
}

// The harm: no question says what conflicts with what, or a word after the district hides it.
spec fn asks_about_district_and_code(
  list: PlaceList,
  address: Address,
  questions: [Question],
) -> Bool {
  asks_about_each_whole_pair(questions, address)
    and names_each_side(list, questions, address, :whole)
    and names_each_side(list, questions, address, :run_on)
}

// A ready slip that isn't confirmed.

// The harm: a parcel goes out although it could be for either of two neighborhoods or postal codes,
// or with none on its slip.
spec fn has_one_destination(list: PlaceList, address: Address, fields: [Field]) -> Bool {
  (any id: PlaceId { has_only_fit(list, address, :neighborhood, id) })
    and (any id: PlaceId { has_only_fit(list, address, :postal_code, id) })
    and (any field in fields { field.role == :place(:neighborhood) })
    and any field in fields { field.role == :place(:postal_code) }
}

// The harm: a parcel goes out in conflict, with its only district inside a name or a landmark.
spec fn has_no_stray_district(list: PlaceList, address: Address) -> Bool {
  every part in address.parts, district in part.inner_districts {
    can_be_in(list, address, district)
  }
}

// Some entry has this place, and fits the postal code and the rest of the message too.
spec fn can_be_in(list: PlaceList, address: Address, place: Clue) -> Bool {
  any entry in list.entries {
    satisfies(entry, place) and fits_message(entry, address.parts, address.verdict.trusts_street)
  }
}

// The harm: a parcel goes out on its street alone, although a note may name an unlisted place.
spec fn has_area_beside_notes(all_parts: [Part]) -> Bool {
  (every part in all_parts { part.role is not :note })
    or any part in all_parts { part.role is :place(level) and level is not :street }
}
