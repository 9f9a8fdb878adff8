// The listed names inside a part that doesn't stand for them. districts.stet checks the districts
// among them against the postal code.
part of parts

// The longest listed name that an unlisted place starts with, as "Kec. Tebet Siti" does with Tebet.
pub data ListedStart {
  word_count: Size,
  // The longest district that the place starts with, and then the places of any longer name. So
  // "Kec. Menteng Dalam" starts with Menteng, but may as well be the neighborhood in Tebet.
  district: Clue?,
}

fn Reader.listed_start(self, reading: Reading) -> ListedStart? {
  if reading.label.role is not :place(_) or not reading.places.is_empty() { return none }
  var word_count: Size? = none, district: Clue? = none
  for to in reading.from + 1..=min(reading.to, @listed_name_limit(reading.from)) {
    places = @names.find_in_full(@words[reading.from..to])
    if places.is_empty() { continue }
    word_count = to - reading.from
    districts = places.filter(id => @list.places[id].level is :district)
    if not districts.is_empty() {
      district = Set.of(districts)
    } else if edit district is some(clue) {
      clue.extend(places)
    }
  }

  ListedStart { word_count: try word_count, district }
}

// The districts that begin inside this part, if it's a name.
fn Reader.districts_in_name(self, at: Size, name: Reading) -> List<Clue> {
  if name.label.role is not :place(:street) | :alley | :complex | :unit(_) | :recipient {
    return []
  }

  @districts_between(at, name.to)
}

// One may run past `end`, as in "blok kebayoran baru". Each comes with any longer neighborhood that
// begins with it, since Menteng Dalam isn't in Menteng.
fn Reader.districts_between(self, start: Size, end: Size) -> List<Clue> {
  var found = List<Clue>()
  for from in start..end {
    var ids = List<PlaceId>()
    for to in from + 1..=@listed_name_limit(from) {
      if not ids.is_empty() { ids += @names.find(:neighborhood, @words[from..to], false) }
      ids += @names.find(:district, @words[from..to], false)
    }

    if not ids.is_empty() { found.push(Set.of(ids)) }
  }

  found
}
