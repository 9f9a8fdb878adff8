// What the place list says about a message: what can be filled in, and what is in conflict.
import ./fitting { can_agree, entries_fitting, satisfies, sole_place }
import ./parts { Part }
import ./places { Entry, Level, PlaceId, PlaceList }
import ./vocabulary { Role }

pub data Verdict {
  // The street is taken as it's written, and has no say in which entries fit.
  trusts_street: Bool,
  fitting: List<Entry>,
  // The places that every fitting entry agrees on. Only these are filled in or spelled out.
  certain: List<(Level, PlaceId)>,
  // Positions of two parts that no entry has together.
  conflicts: List<(Size, Size)>,
}

spec fn has_a_say(part: Part, trusts_street: Bool) -> Bool {
  part.role is :place(level) and not (level is :street and trusts_street)
}

pub spec fn fits_message(entry: Entry, parts: [Part], trusts_street: Bool) -> Bool {
  every part in parts {
    if has_a_say(part, trusts_street) { satisfies(entry, part.places) }
  }
}

// Some entry fits the message, and all that do have this place.
pub spec fn is_only_fit(
  list: PlaceList,
  parts: [Part],
  trusts_street: Bool,
  level: Level,
  id: PlaceId,
) -> Bool {
  (any entry in list.entries { fits_message(entry, parts, trusts_street) })
    and every entry in list.entries {
      if fits_message(entry, parts, trusts_street) { entry.at(level) == id }
    }
}

pub spec fn never_meet(list: PlaceList, first: Part, second: Part) -> Bool {
  every entry in list.entries {
    not (satisfies(entry, first.places) and satisfies(entry, second.places))
  }
}

spec fn contradict(list: PlaceList, first: Part, second: Part, trusts_street: Bool) -> Bool {
  has_a_say(first, trusts_street)
    and has_a_say(second, trusts_street)
    and not first.places.is_empty()
    and not second.places.is_empty()
    and never_meet(list, first, second)
}

spec fn reports(parts: [Part], conflicts: [(Size, Size)], at: Int, role: Role) -> Bool {
  any (first, second) in conflicts {
    first == at and second < parts.size and parts[second].role == role
  }
}

spec fn may_trust_street(list: PlaceList, parts: [Part]) -> Bool {
  (any part in parts { part.role is :checked })
    or any entry in list.entries { entry.street is none and fits_message(entry, parts, true) }
}

pub fn judge(list: PlaceList, parts: [Part]) -> Verdict {
  // A place is certain exactly when it's the only one that fits, unless no place was named at all.
  claim every (level, id) in result.certain {
    is_only_fit(list, parts, result.trusts_street, level, id)
  }

  claim every level: Level, id: PlaceId {
    if is_only_fit(list, parts, result.trusts_street, level, id)
        and any part in parts { has_a_say(part, result.trusts_street) } {
      result.certain.has((level, id))
    }
  }

  claim if result.trusts_street { may_trust_street(list, parts) }

  claim if not result.certain.is_empty() { not result.fitting.is_empty() }
  claim every entry in result.fitting {
    list.entries.has(entry) and fits_message(entry, parts, result.trusts_street)
  }

  // A part that contradicts a district, a postal code or any other kind of place is reported with
  // one of that kind, and no conflict is made up.
  claim every i in 0..parts.size, j in 0..parts.size {
    if contradict(list, parts[i], parts[j], result.trusts_street) {
      reports(parts, result.conflicts, i, parts[j].role)
    }
  }

  claim every (i, j) in result.conflicts {
    i < parts.size and j < parts.size and contradict(list, parts[i], parts[j], result.trusts_street)
  }

  // The harm: a contradiction is never settled by guessing which side is right.
  claim if not result.conflicts.is_empty() { result.certain.is_empty() }

  trusts_street = is_street_trusted(list, parts)
  fitting = entries_for(list, parts, trusts_street)
  conflicts = if fitting.is_empty() { find_conflicts(list, parts, trusts_street) } else { [] }
  Verdict { trusts_street, fitting, certain: shared_places(fitting), conflicts }
}

pub fn is_clue(part: Part, trusts_street: Bool) -> Bool {
  part.role is :place(level) and (level is not :street or not trusts_street)
}

// The entries that fit all the places that these parts name.
pub fn entries_for(list: PlaceList, parts: [Part], trusts_street: Bool) -> List<Entry> {
  claim every entry in result {
    list.entries.has(entry) and fits_message(entry, parts, trusts_street)
  }

  claim if any part in parts { has_a_say(part, trusts_street) } {
    every entry in list.entries {
      if fits_message(entry, parts, trusts_street) { result.has(entry) }
    }
  }

  claim if not result.is_empty() {
    any part in parts { has_a_say(part, trusts_street) }
  }

  clues = parts.filter(part => is_clue(part, trusts_street)).map(part => part.places)
  entries_fitting(list, clues)
}

fn shared_places(entries: [Entry]) -> List<(Level, PlaceId)> {
  claim every level: Level, id: PlaceId {
    result.has((level, id))
      == (entries.size > 0 and every entry in entries { entry.at(level) == id })
  }

  Level.all.filter_map(level => sole_place(entries, level).map(id => (level, id)))
}

// A street that the list doesn't have there is believed if the dispatcher has checked it, or if
// the rest of the address allows a neighborhood whose streets aren't listed.
fn is_street_trusted(list: PlaceList, parts: [Part]) -> Bool {
  claim if result { may_trust_street(list, parts) }

  if parts.any(part => part.role is :checked) { return true }
  entries_for(list, parts, false).is_empty()
    and entries_for(list, parts, true).any(entry => entry.street is none)
}

// Pairs each part with the first part of each level that it contradicts. That's every pair in a
// normal message, and it stays short when a whole batch has been pasted as one.
fn find_conflicts(list: PlaceList, parts: [Part], trusts_street: Bool) -> List<(Size, Size)> {
  claim every i in 0..parts.size, j in 0..parts.size {
    if contradict(list, parts[i], parts[j], trusts_street) {
      reports(parts, result, i, parts[j].role)
    }
  }

  claim every (i, j) in result {
    i < parts.size and j < parts.size and contradict(list, parts[i], parts[j], trusts_street)
  }

  var conflicts = List<(Size, Size)>()
  for at in 0..parts.size { conflicts += conflicts_of(list, parts, trusts_street, at) }

  conflicts
}

fn conflicts_of(
  list: PlaceList,
  parts: [Part],
  trusts_street: Bool,
  at: Size,
) -> List<(Size, Size)> {
  require at < parts.size
  claim every other in parts {
    if contradict(list, parts[at], other, trusts_street) { reports(parts, result, at, other.role) }
  }

  claim every (i, j) in result {
    i == at and j < parts.size and contradict(list, parts[at], parts[j], trusts_street)
  }

  Level.all.filter_map(level => {
    (at, try first_conflict(list, parts, trusts_street, parts[at], :place(level)))
  })
}

fn first_conflict(
  list: PlaceList,
  parts: [Part],
  trusts_street: Bool,
  part: Part,
  role: Role,
) -> Size? {
  claim if result is some(j) {
    j < parts.size and parts[j].role == role and contradict(list, part, parts[j], trusts_street)
  }

  claim if result is none {
    every other in parts {
      other.role != role or not contradict(list, part, other, trusts_street)
    }
  }

  if not is_clue(part, trusts_street) or part.places.is_empty() { return none }
  parts.find_where(other => {
    other.role == role
      and is_clue(other, trusts_street)
      and not other.places.is_empty()
      and not can_agree(list, part.places, other.places)
  })
}
