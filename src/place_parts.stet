// The parts that name a place, which the place list helps to tell from the words around them.
part of parts

pub const area_levels: List<Level> = [:neighborhood, :district, :city, :province]

// The furthest that a listed name which starts here could reach.
fn Reader.longest_name_end(self, from: Size) -> Size {
  // One more than the list's longest, for a name that's written with an extra space.
  limit = from + @names.max_words + 1
  var to = from + 1
  while to < limit and @word_in_phrase(to) is not none { to += 1 }
  to
}

// Reads the name after a label such as "Jl." or "Kec.". A listed name has to account for all of
// it, so "Jl. Melati Indah" is an unlisted street, and not Jl. Melati with a note.
fn Reader.labeled_place_at(self, label: Label, level: Level, from: Size) -> Reading? {
  claim if result is some(place) { place.from == from and place.label == label }

  shortest = if level is :street { @shortest_name_end(from) } else { @shortest_area_end(from) }
  if shortest is none and looks_short(@words[from]) { return none }
  for to in reverse (shortest else from + 1)..=@longest_name_end(from) {
    places = @names.find(level, @words[from..to], true)
    if places.is_empty() or not @is_name_boundary(to) { continue }
    if level is :street and (@is_number_of_name(to) or @runs_past_street(from, to, places)) {
      continue
    }

    // "Kab. Depok" isn't Kota Depok. But in "Kota: Kab. Bandung" the label is only a heading.
    is_title = level is :city and not has_city_title(@words[from].key)
    agreeing =
      places.filter(id => not (is_title and titles_differ(label.text, @list.places[id].name)))
    return Reading { label, from, to, places: agreeing }
  }

  to = if level is :street { try @numbered_name_end(from) } else { @next_boundary(try shortest) }
  Reading { label, from, to }
}

// A listed name that an unlisted one starts with. `size` counts its words.
data ListedStart { size: Size, places: List<PlaceId> }

// The listed names that this part starts with, shortest first, if it's an unlisted place.
fn Reader.listed_starts(self, reading: Reading) -> List<ListedStart> {
  if reading.label.role is not :place(_) or not reading.places.is_empty() { return [] }
  var starts = List<ListedStart>()
  for to in reading.from + 1..=min(reading.to, @longest_name_end(reading.from)) {
    places = @names.find_in_full(@words[reading.from..to])
    if not places.is_empty() { starts.push(ListedStart { size: to - reading.from, places }) }
  }

  starts
}

// "Kec. Menteng Dalam" starts with Menteng, but it may as well be the neighborhood in Tebet.
fn Reader.leading_district(self, starts: [ListedStart]) -> Clue? {
  for at, start in reverse starts {
    districts = start.places.filter(id => @list.places[id].level is :district)
    if not districts.is_empty() {
      return Set.of(districts + starts[at + 1..].flat_map(longer => longer.places))
    }
  }

  none
}

// Of these streets, the ones whose name the words at `from..to` are only a part of. Some streets
// are named by one letter, so that's never short for another name.
fn Reader.partly_named(self, from: Size, to: Size, streets: [PlaceId]) -> List<PlaceId> {
  if @words[from..to] is [only] and only.kind is :letters and only.key.char_count() == 1 {
    return streets.filter(
      id => words.split(@list.places[id].name).map(word => word.key) != [only.key]
    )
  }

  @names.partly_named(@words[from..to], streets)
}

// "Gang buntu" is a dead end, but "Kec. Ujung Berung" is a district, whether or not it's listed.
fn Reader.shortest_area_end(self, from: Size) -> Size? {
  first = @words[from].key
  if sense_of(first) is some(:descriptive) and first != "dan" { return from + 1 }
  @shortest_name_end(from)
}

// Reads the longest listed name of an area that starts here. It may be at several levels, as
// Menteng is both a district and a neighborhood.
fn Reader.bare_area_at(self, at: Size) -> Reading? {
  first = @words[at]
  is_common = is_too_common(first.key) or is_description(@words, at)
  if first.kind is not :letters { return none }
  if sense_of(first.key) is not none and looks_short(first) { return none }
  for to in reverse (if is_common { at + 2 } else { at + 1 })..=@longest_name_end(at) {
    var places = area_levels.flat_map(level => @names.find(level, @words[at..to], false))
    broadest = @list.broadest_level(places) else continue

    // If Jakarta Barat isn't listed, it mustn't be read as Jakarta.
    if @word_in_phrase(to) is some(next) and is_qualifier(next.key) {
      return Reading { label: Label { role: :place(broadest), text: "" }, from: at, to: to + 1 }
    }

    // In "Menteng, Menteng" the first is the neighborhood.
    narrower = places.filter(id => @list.places[id].level != broadest)
    if not narrower.is_empty() and @is_repeated(at, to, broadest) { places = narrower }
    role = Role.place(@list.broadest_level(places) else broadest)
    return Reading { label: Label { role, text: "" }, from: at, to, places }
  }

  none
}

// As "tgl" does if the list has Tegal. It's no area, but it ends a name as one would.
fn Reader.only_looks_like_area(self, at: Size) -> Bool {
  is_shipping_word(@words[at].key)
    and area_levels.any(level => not @names.find(level, @words[at..at + 1], false).is_empty())
}

// Whether the words at `from..to` come again right after, alone or with this level's label.
fn Reader.is_repeated(self, from: Size, to: Size, level: Level) -> Bool {
  next = if @label_at(to) is some((label, after)) and label.role == :place(level) {
    after
  } else {
    to
  }

  @words[next..].first_items(to - from).map(word => word.key)
    == @words[from..to].map(word => word.key)
}

// Whether this is a "DI" that begins a listed street's name, and so isn't the word for "at".
fn Reader.is_street_initials(self, at: Size) -> Bool {
  @words[at].key == "di" and any to in at + 2..=@longest_name_end(at) {
    not @names.find(:street, @words[at..to], true).is_empty()
  }
}

// A listed street can do without "Jl." if a house number or an alley follows it.
fn Reader.bare_street_at(self, at: Size) -> Reading? {
  claim if result is some(street) { street.from == at and street.label.role is :place(_) }

  is_common = is_everyday(@words[at].key) and not @is_street_initials(at)
  if @words[at].kind is not :letters or is_common { return none }
  shortest = if is_too_common(@words[at].key) { at + 2 } else { at + 1 }
  for to in reverse shortest..=@longest_name_end(at) {
    next = @word_in_phrase(to) else continue
    has_number = is_number(next, max_house_digits)
    if not has_number and label_for(next.key)?.role is not some(:number | :alley) { continue }
    places = @names.find(:street, @words[at..to], false)
    if not places.is_empty() and not @is_number_of_name(to) {
      return Reading { label: Label { role: :place(:street), text: "Jl." }, from: at, to, places }
    }
  }

  none
}

// The area that starts here, unless it has a city's title or only begins a street or a kampung.
fn Reader.unlabeled_area_at(self, at: Size) -> Reading? {
  area = try @bare_place_at(at)
  is_other = area.label.role is :place(:street) or @runs_past_area(area)
  if is_other or has_city_title(@words[at].key) { none } else { area }
}

// The street that starts here, with or without its label.
fn Reader.street_at(self, at: Size) -> Reading? {
  has_label = label_for(@words[at].key)?.role is some(:place(:street))
  found = try if has_label { @labeled_at(at) } else { @bare_place_at(at) }
  if found.label.role is :place(:street) { found } else { none }
}

fn Reader.bare_place_at(self, at: Size) -> Reading? {
  claim if result is some(place) { place.from == at and place.label.role is :place(_) }

  area = @bare_area_at(at)
  street = @bare_street_at(at) else return area
  if area is some(found) and found.to >= street.to and not found.places.is_empty() {
    area
  } else {
    street
  }
}

// Any five digits are a postal code, unless they're unlisted and look like a price or a reference.
fn Reader.postal_code_at(self, at: Size, previous: Role?) -> Reading? {
  word = @words[at]
  if not is_postal_code(word.key) { return none }
  places = @names.find(:postal_code, @words[at..at + 1], false)
  is_amount = previous is some(:landmark | :note)
    and word.gap is not :stop
    and (word.gap is :joined or sense_of(@words[at - 1].key) is some(:amount))
  if places.is_empty() and is_amount { return none }
  Reading { label: Label { role: :place(:postal_code), text: "" }, from: at, to: at + 1, places }
}

pub const checked_mark = "[street checked]"

fn Reader.checked_mark_at(self, at: Size) -> Reading? {
  start = @words[at].start
  if start == 0 or not @text.bytes[start - 1..].starts_with(checked_mark) { return none }
  Reading { label: Label { role: :checked, text: "" }, from: at, to: at + 2 }
}
