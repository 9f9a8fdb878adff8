// What it means for a slip to show that a district and a postal code conflict.
part of slip

// The parts at these positions are a district and a postal code that no entry has together.
spec fn are_apart(list: PlaceList, address: Address, district: Size, code: Size) -> Bool {
  district < address.parts.size
    and code < address.parts.size
    and address.parts[district].role is :place(:district)
    and address.parts[code].role is :place(:postal_code)
    and never_meet(list, address.parts[district], address.parts[code])
}

// An unlisted district is apart from every postal code, whatever it starts with.
proof fn start_is_apart(list: PlaceList, address: Address) {
  claim none_starts_apart(list, address.parts)
    or any district: Size, code: Size { are_apart(list, address, district, code) }
}

// If there's such a pair, every part has a field as it was written, and no field is added.
spec fn keeps_both_sides(list: PlaceList, address: Address, fields: [Field]) -> Bool {
  every district: Size, code: Size {
    if are_apart(list, address, district, code) {
      fields.size == address.parts.size
        and every at in 0..fields.size { is_as_written(fields[at], address.parts[at]) }
    }
  }
}

spec fn are_listed_apart(list: PlaceList, address: Address, district: Size, code: Size) -> Bool {
  are_apart(list, address, district, code)
    and not address.parts[district].places.is_empty()
    and not address.parts[code].places.is_empty()
}

// Each side is in one of these pairs, with one of the other kind that it conflicts with. That's the
// other side itself, unless the message has several districts and several postal codes.
spec fn pairs_both_sides(list: PlaceList, address: Address, pairs: [(Size, Size)]) -> Bool {
  every district: Size, code: Size {
    if are_listed_apart(list, address, district, code) {
      (any (first, other) in pairs { first == district and are_apart(list, address, first, other) })
        and any (first, other) in pairs { first == code and are_apart(list, address, other, first) }
    }
  }
}
