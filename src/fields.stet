// The tidy form of an address: its parts, with certain places spelled out or filled in.
import ./names { has_city_title }
import ./parts { Part }
import ./places { Level, PlaceId, PlaceList }
import ./verdict { Verdict }
import ./vocabulary { Role }

// `is_filled` means that it came from the place list, and wasn't in the message.
pub data Field { role: Role, label: Text, name: Text, is_filled: Bool = false }

pub spec fn label_and_name(field: Field) -> [u8] {
  if field.label.is_empty() { field.name.bytes } else { field.label.bytes + " " + field.name.bytes }
}

pub fn Field.text(self) -> Text {
  claim result.bytes == label_and_name(self)
  claim result.contains(@name)

  if @label.is_empty() { @name } else { "{@label} {@name}" }
}

// Returns a field for each part, in order, and then the ones that are filled in.
pub fn fields_for(list: PlaceList, parts: [Part], verdict: Verdict) -> List<Field> {
  // Each part keeps its own words, or gets the full name of a certain place that they stand for.
  // It never gets a name that they're only a part of.
  claim result.size >= parts.size
  claim every at in 0..parts.size { stands_for(list, verdict, result[at], parts[at]) }

  // When nothing fits, as in a conflict, each part is left just as it was read.
  claim if verdict.fitting.is_empty() and verdict.certain.is_empty() {
    result.size == parts.size and every at in 0..parts.size { is_as_written(result[at], parts[at]) }
  }

  // All that's added is a certain place, and it's marked as added. A street is never added.
  claim every field in result[parts.size..] { field.is_filled }
  claim every field in result {
    if field.is_filled { is_certain_area(list, verdict, field) }
  }

  // No certain place is left off, but for a street.
  claim every (level, _) in verdict.certain {
    level is :street or any field in result { field.role == :place(level) }
  }

  written = parts.map(part => field_for(list, part, verdict))
  filled = verdict.certain.filter_map(((level, id)) => {
    role = Role.place(level)
    if level is :street or written.any(field => field.role == role) { return none }
    Field { role, label: level.label, name: list.places[id].name, is_filled: true }
  })

  written + filled
}

pub spec fn is_certain_area(list: PlaceList, verdict: Verdict, field: Field) -> Bool {
  any (level, id) in verdict.certain {
    level is not :street
      and field.role == :place(level)
      and list.places.get(Int(id))?.name == field.name
  }
}

pub spec fn stands_for(list: PlaceList, verdict: Verdict, field: Field, part: Part) -> Bool {
  not field.is_filled
    and (if part.role is :place(_) {
      field.role is :place(_)
    } else {
      field.role == part.role and field.label == part.label and field.name == part.value
    })
    and (field.name == part.value or any (_, id) in verdict.certain {
      part.places.has(id)
        and not part.partly_named.has(id)
        and Int(id) < list.places.size
        and field.name == list.places[id].name
    })
}

pub spec fn is_as_written(field: Field, part: Part) -> Bool {
  field.role == part.role and field.name == part.value and not field.is_filled
}

fn field_for(list: PlaceList, part: Part, verdict: Verdict) -> Field {
  claim stands_for(list, verdict, result, part)
  claim if verdict.fitting.is_empty() and verdict.certain.is_empty() { is_as_written(result, part) }

  :place(guess) = part.role
    else return Field { role: part.role, label: part.label, name: part.value }
  named =
    verdict.certain.last_where(((_, id)) => part.places.has(id) and not part.partly_named.has(id))
  if named is some((level, id)) { return place_field(level, part.label, list.places[id].name) }

  place_field(likeliest_level(part, verdict) else guess, part.label, part.value)
}

// A name with no label may be listed at several levels, of which only some fit the rest.
fn likeliest_level(part: Part, verdict: Verdict) -> Level? {
  Level.all.last_where(level => {
    verdict.fitting.any(entry => entry.at(level) is some(id) and part.places.has(id))
  })
}

fn place_field(level: Level, written_label: Str, name: Str) -> Field {
  claim result.role == :place(level) and result.name == name and not result.is_filled

  label = if written_label.is_empty() { level.label } else { written_label }
  has_own_label = level is :city and has_city_title(name)
  Field { role: :place(level), label: if has_own_label { "" } else { label }, name }
}

// The rows of a slip, from top to bottom.
pub table Row | heading: Str | separator: Str {
  contact     | "To"         | ", "
  house       | "Address"    | " "
  block       | "Address"    | " / "
  area        | "Address"    | ", "
  region      | "Address"    | ", "
  cod         | "COD"        | ""
  directions  | "Directions" | "; "
  sender      | "Sender"     | ", "
  confirmed   | "Confirmed"  | ""
  source      | "From"       | ""
}

// The row that a field goes in, and its order there.
table position(role: Role) -> (Row, Int) {
  :recipient                 => (:contact, 0)
  :phone                     => (:contact, 1)
  :complex                   => (:house, 0)
  :place(:street)            => (:house, 1)
  :alley                     => (:house, 2)
  :unit(_)                   => (:house, 3)
  :number                    => (:house, 4)
  :checked                   => (:house, 5)
  :rt                        => (:block, 0)
  :rw                        => (:block, 1)
  :place(:neighborhood)      => (:area, 0)
  :place(:district)          => (:area, 1)
  :place(:city)              => (:region, 0)
  :place(:province)          => (:region, 1)
  :place(:postal_code)       => (:region, 2)
  :cod(_)                    => (:cod, 0)
  :landmark or :note         => (:directions, 0)
  :sender or :sender_heading => (:sender, 0)
  :confirmed                 => (:confirmed, 0)
  :source                    => (:source, 0)
}

// The Sender row's own heading stands for those in the message.
pub spec fn is_for_printing(field: Field) -> Bool { field.role is not :sender_heading }

pub spec fn is_in_row(field: Field, row: Row) -> Bool {
  is_for_printing(field) and position(field.role).0 == row
}

pub spec fn directions_in(fields: [Field]) -> [Field] {
  fields.filter(field => field.role is :landmark | :note)
}

// The fields that go in one row of a slip, in order. An address part that was written twice is
// there once, but a direction such as "belok kiri" is to be followed each time, and the sender is
// as it was written.
pub fn in_row(fields: [Field], row: Row) -> List<Field> {
  claim every field in fields {
    if is_in_row(field, row) { result.has(field) }
  }

  claim every field in result { fields.has(field) and is_in_row(field, row) }
  claim if row is :directions { result == directions_in(fields) }

  here = fields.filter(field => field.role is not :sender_heading and position(field.role).0 == row)
  if row is :directions | :sender { return here }
  Set.of(here).keys().sorted_by(field => position(field.role).1)
}
