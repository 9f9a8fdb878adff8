// How questions name places.
part of questions

// A question is read out over the phone, so it names only this many choices.
const max_named = 4

// "A, B or C". A longer list ends in a count, unless `all` is set.
fn listing(items: [Text], conjunction: Str, all: Bool = false) -> Text {
  claim if all {
    every item in items { result.contains(item) }
  }

  if items.size > max_named and not all {
    return "{items[..max_named - 1].join(", ")} {conjunction} {items.size - max_named + 1} others"
  }

  if items.size < 2 { return items.join("") }
  "{items[..items.size - 1].join(", ")} {conjunction} {items[items.size - 1]}"
}

// How a question refers to a part. Only a postal code doesn't begin with a capital of its own.
fn Address.mention(self, at: Size, starts_sentence: Bool = false) -> Text {
  claim at < @fields.size and result.contains(@fields[at].name)

  field = @fields[at]
  noun = if starts_sentence { "Postal code" } else { "postal code" }
  if field.role is :place(:postal_code) { "{noun} {field.name}" } else { field.text() }
}

// A place with its label, such as "Kec. Tebet".
pub fn labeled_name(list: PlaceList, id: PlaceId) -> Text {
  place = list.places[id]
  "{place.level.label} {place.name}".trim()
}

// A street or a neighborhood with the place above it, since its name alone may not be unique.
pub fn full_name(list: PlaceList, id: PlaceId) -> Text {
  place = list.places[id]
  if place.level is :street | :neighborhood and place.parent is some(parent) {
    return "{labeled_name(list, id)} ({labeled_name(list, parent)})"
  }

  labeled_name(list, id)
}

// Where the list has these places: the neighborhoods of a postal code, or else the place above.
fn whereabouts(list: PlaceList, ids: [PlaceId]) -> List<Text> {
  var homes = Set<PlaceId>()
  for id in ids {
    if list.places[id].level is :postal_code {
      for row in list.rows_with(id) { homes.add(list.entries[row].neighborhood) }
    } else if list.places[id].parent is some(parent) and not ids.has(parent) {
      homes.add(parent)
    }
  }

  homes.map(id => full_name(list, id))
}

fn which_of(list: PlaceList, level: Level, choices: [PlaceId]) -> Text {
  if choices.is_empty() { return "Which {level.noun} is it?" }

  // The place above is only worth naming if the choices differ in it.
  parent = list.places[choices[0]].parent
  are_siblings = choices.all(id => list.places[id].parent == parent)
  names = choices.map(id => if are_siblings { labeled_name(list, id) } else { full_name(list, id) })
  if names is [only] {
    "Is it {only}?"
  } else {
    "Which {level.noun} is it: {listing(names, "or")}?"
  }
}
