// Which entries of the place list fit what was written.
import ./places { Entry, Level, PlaceId, PlaceList }

// The places that one written name could stand for. It's empty if the name isn't listed.
pub type Clue = Set<PlaceId>

pub spec fn satisfies(entry: Entry, clue: Clue) -> Bool {
  (entry.street is some(street) and clue.has(street))
    or clue.has(entry.neighborhood)
    or clue.has(entry.district)
    or clue.has(entry.city)
    or clue.has(entry.province)
    or clue.has(entry.postal_code)
}

pub fn fits(entry: Entry, clue: Clue) -> Bool {
  claim result == satisfies(entry, clue)

  Level.all.any(level => entry.at(level) is some(id) and clue.has(id))
}

// How many rows a search from this clue would look at.
fn breadth(list: PlaceList, clue: Clue) -> Int {
  var rows = 0
  for id in clue { rows += list.rows_with(id).size }
  rows
}

// Returns the entries that fit every clue. With no clues there's nothing to go on, so none do.
pub fn entries_fitting(list: PlaceList, clues: [Clue]) -> List<Entry> {
  claim every entry in result {
    list.entries.has(entry) and every clue in clues { satisfies(entry, clue) }
  }

  claim every entry in list.entries {
    if clues.size > 0 and every clue in clues { satisfies(entry, clue) } { result.has(entry) }
  }

  claim if clues.is_empty() { result.is_empty() }

  narrowest = clues.min_by(clue => breadth(list, clue)) else return []
  entries_with(list, narrowest).filter(entry => clues.all(clue => fits(entry, clue)))
}

fn entries_with(list: PlaceList, clue: Clue) -> List<Entry> {
  claim every entry in result { list.entries.has(entry) }
  claim every entry in list.entries {
    if satisfies(entry, clue) { result.has(entry) }
  }

  rows = clue.keys().flat_map(id => copy list.rows_with(id))
  prove every row in 0..list.entries.size {
    if satisfies(list.entries[row], clue) { rows.has(row) }
  }

  rows.map(row => list.entries[row])
}

// Whether any one entry fits both clues.
pub fn can_agree(list: PlaceList, first: Clue, second: Clue) -> Bool {
  claim result == any entry in list.entries { satisfies(entry, first) and satisfies(entry, second) }

  if breadth(list, first) <= breadth(list, second) {
    meets(list, first, second)
  } else {
    meets(list, second, first)
  }
}

fn meets(list: PlaceList, narrow: Clue, broad: Clue) -> Bool {
  claim result == any entry in list.entries { satisfies(entry, narrow) and satisfies(entry, broad) }

  narrow.any(id => list.rows_with(id).any(row => fits(list.entries[row], broad)))
}

// The place that all of these entries have at this level, if there is one.
pub fn sole_place(entries: [Entry], level: Level) -> PlaceId? {
  claim every id: PlaceId {
    (result == id) == (entries.size > 0 and every entry in entries { entry.at(level) == id })
  }

  id = try entries.first()?.at(level)
  if entries.all(entry => entry.at(level) == id) { id } else { none }
}

// The different places that these entries have at this level.
pub fn places_at(entries: [Entry], level: Level) -> List<PlaceId> {
  Set.of(entries.filter_map(entry => entry.at(level))).keys()
}
