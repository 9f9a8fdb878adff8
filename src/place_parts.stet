// The parts that name a place, which the place list helps to tell from the words around them.
part of parts

pub const area_levels: List<Level> = [:neighborhood, :district, :city, :province]

// Reads the name after a label such as "Jl." or "Kec.". A listed name has to account for all of
// it, so "Jl. Melati Indah" is an unlisted street, and not Jl. Melati with a note.
fn Reader.labeled_place_at(self, label: Label, level: Level, from: Size) -> Reading? {
  claim if result is some(place) { place.from == from and place.label == label }

  shortest = if level is :street { @shortest_plain_end(from) } else { @shortest_area_end(from) }
  if shortest is none and looks_short(@words[from]) { return none }
  for to in reverse (shortest else from + 1)..=@listed_name_limit(from) {
    places = @names.find(level, @words[from..to], true)
    if places.is_empty() or not @may_end_listed_name(level, from, to, places) { continue }

    // "Kab. Depok" isn't Kota Depok. But in "Kota: Kab. Bandung" the label is only a heading.
    is_title = level is :city and not has_city_title(@words[from].key)
    agreeing =
      places.filter(id => not (is_title and titles_differ(label.text, @list.places[id].name)))
    return Reading { label, from, to, places: agreeing }
  }

  to = if level is :street { try @address_name_end(from) } else { @plain_end_from(try shortest) }
  Reading { label, from, to }
}

// Of these streets, the ones whose name the words at `from..to` are only a part of. Some streets
// are named by one letter, so that's never short for another name.
fn Reader.partly_named(self, from: Size, to: Size, streets: [PlaceId]) -> List<PlaceId> {
  if @words[from..to] is [only] and only.kind is :letters and only.key.char_count() == 1 {
    return streets.filter(
      id => words.split(@list.places[id].name).map(word => word.key) != [only.key]
    )
  }

  @names.partly_named(@words[from..to], streets)
}

// Reads the longest listed name of an area that starts here. It may be at several levels, as
// Menteng is both a district and a neighborhood.
fn Reader.bare_area_at(self, at: Size) -> Reading? {
  first = @words[at]
  is_common = needs_label_to_be_place(first.key) or is_description(@words, at)
  if first.kind is not :letters { return none }
  if sense_of(first.key) is not none and looks_short(first) { return none }
  for to in reverse (if is_common { at + 2 } else { at + 1 })..=@listed_name_limit(at) {
    var places = area_levels.flat_map(level => @names.find(level, @words[at..to], false))
    broadest = @list.broadest_level(places) else continue

    // If Jakarta Barat isn't listed, it mustn't be read as Jakarta.
    if @word_in_phrase(to) is some(next) and is_qualifier(next.key) {
      return Reading { label: Label { role: :place(broadest), text: "" }, from: at, to: to + 1 }
    }

    // In "Menteng, Menteng" the first is the neighborhood.
    narrower = places.filter(id => @list.places[id].level != broadest)
    if not narrower.is_empty() and @is_repeated(at, to, broadest) { places = narrower }
    role = Role.place(@list.broadest_level(places) else broadest)
    return Reading { label: Label { role, text: "" }, from: at, to, places }
  }

  none
}

// Whether the words at `from..to` come again right after, alone or with this level's label.
fn Reader.is_repeated(self, from: Size, to: Size, level: Level) -> Bool {
  next = if @label_at(to) is some((label, after)) and label.role == :place(level) {
    after
  } else {
    to
  }

  @words[next..].first_items(to - from).map(word => word.key)
    == @words[from..to].map(word => word.key)
}

// Whether this is a "DI" that begins a listed street's name, and so isn't the word for "at".
fn Reader.is_street_initials(self, at: Size) -> Bool {
  @words[at].key == "di" and any to in at + 2..=@listed_name_limit(at) {
    not @names.find(:street, @words[at..to], true).is_empty()
  }
}

// A listed street can do without "Jl." if a house number or an alley follows it.
fn Reader.bare_street_at(self, at: Size) -> Reading? {
  claim if result is some(street) { street.from == at and street.label.role is :place(_) }

  is_common = is_everyday(@words[at].key) and not @is_street_initials(at)
  if @words[at].kind is not :letters or is_common { return none }
  shortest = if needs_label_to_be_place(@words[at].key) { at + 2 } else { at + 1 }
  for to in reverse shortest..=@listed_name_limit(at) {
    next = @word_in_phrase(to) else continue
    has_number = is_number(next, max_house_digits)
    if not has_number and label_for(next.key)?.role is not some(:number | :alley) { continue }
    places = @names.find(:street, @words[at..to], false)
    if not places.is_empty() and not @is_number_of_name(to) {
      return Reading { label: Label { role: :place(:street), text: "Jl." }, from: at, to, places }
    }
  }

  none
}

// The area that starts here, unless it has a city's title or only begins a street or a kampung.
fn Reader.unlabeled_area_at(self, at: Size) -> Reading? {
  area = try @bare_place_at(at)
  is_other = area.label.role is :place(:street) or @runs_past_area(area)
  if is_other or has_city_title(@words[at].key) { none } else { area }
}

// The street that starts here, with or without its label.
fn Reader.street_at(self, at: Size) -> Reading? {
  has_label = label_for(@words[at].key)?.role is some(:place(:street))
  found = try if has_label { @labeled_at(at) } else { @bare_place_at(at) }
  if found.label.role is :place(:street) { found } else { none }
}

fn Reader.bare_place_at(self, at: Size) -> Reading? {
  claim if result is some(place) { place.from == at and place.label.role is :place(_) }

  area = @bare_area_at(at)
  street = @bare_street_at(at) else return area
  if area is some(found) and found.to >= street.to and not found.places.is_empty() {
    area
  } else {
    street
  }
}

// Any five digits are a postal code, unless they're unlisted and look like a price or a reference.
fn Reader.postal_code_at(self, at: Size, previous: Role?) -> Reading? {
  word = @words[at]
  if not is_postal_code(word.key) { return none }
  places = @names.find(:postal_code, @words[at..at + 1], false)
  is_amount = previous is some(:landmark | :note)
    and word.gap is not :stop
    and (word.gap is :joined or sense_of(@words[at - 1].key) is some(:amount))
  if places.is_empty() and is_amount { return none }
  Reading { label: Label { role: :place(:postal_code), text: "" }, from: at, to: at + 1, places }
}

pub const checked_mark = "[street checked]"

fn Reader.checked_mark_at(self, at: Size) -> Reading? {
  start = @words[at].start
  if start == 0 or not @text.bytes[start - 1..].starts_with(checked_mark) { return none }
  Reading { label: Label { role: :checked, text: "" }, from: at, to: at + 2 }
}
