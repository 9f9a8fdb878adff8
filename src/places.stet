// The supplied hierarchy of places, and how it's read from CSV.
import csv
import unicode
import ./vocabulary { Label, label_for }

// `column` is the heading in the CSV file, `noun` is for questions and `label` is for slips. The
// levels of the hierarchy are in order, from narrow to broad.
pub table Level | column: Str    | noun: Str      | label: Str {
  street        | "street"       | "street"       | "Jl."
  neighborhood  | "neighborhood" | "neighborhood" | "Kel."
  district      | "district"     | "district"     | "Kec."
  city          | "city"         | "city"         | ""
  province      | "province"     | "province"     | ""
  postal_code   | "postal_code"  | "postal code"  | ""
}

pub type PlaceId = index of PlaceList.places

// Two streets or neighborhoods with the same name are different places if their parents differ.
pub data Place { level: Level, name: Text, aliases: List<Text>, parent: PlaceId? }

// One row of the list. A row with no street says that the neighborhood's streets aren't all listed.
pub data Entry {
  street: PlaceId?,
  neighborhood: PlaceId,
  district: PlaceId,
  city: PlaceId,
  province: PlaceId,
  postal_code: PlaceId,
}

pub fn Entry.at(self, level: Level) -> PlaceId? {
  match level {
    :street => @street
    :neighborhood => @neighborhood
    :district => @district
    :city => @city
    :province => @province
    :postal_code => @postal_code
  }
}

pub spec fn mentions(entry: Entry, id: PlaceId) -> Bool {
  entry.street == id
    or entry.neighborhood == id
    or entry.district == id
    or entry.city == id
    or entry.province == id
    or entry.postal_code == id
}

// For each place, the positions of the entries that have it.
type RowIndex = Map<PlaceId, List<Size>>

spec fn is_indexed(index: RowIndex, id: PlaceId, row: Int) -> Bool {
  index.get(id) is some(rows) and rows.has(row)
}

pub type PlaceList {
  pub readonly places: List<Place> = [],
  pub readonly entries: List<Entry> = [],
  index: RowIndex = Map(),
}
  // The index leaves out no entry, and invents none.
  claim every id: PlaceId, row: Size {
    is_indexed(@index, id, row) == (row < @entries.size and mentions(@entries[row], id))
  }

// The positions of the entries that have this place.
pub fn PlaceList.rows_with(self, id: PlaceId) -> [Size] {
  claim every row: Size {
    result.has(row) == (row < @entries.size and mentions(@entries[row], id))
  }

  @index.get(id) else []
}

fn PlaceList.add_entry(edit self, entry: Entry) {
  row = @entries.size
  if entry.street is some(street) { add_to_index(edit @index, street, row) }
  add_to_index(edit @index, entry.neighborhood, row)
  add_to_index(edit @index, entry.district, row)
  add_to_index(edit @index, entry.city, row)
  add_to_index(edit @index, entry.province, row)
  add_to_index(edit @index, entry.postal_code, row)
  @entries.push(entry)
}

fn add_to_index(edit index: RowIndex, place: PlaceId, added: Size) {
  claim every id: PlaceId, row: Size {
    is_indexed(index, id, row) == (is_indexed(old index, id, row) or (id == place and row == added))
  }

  index.get_or_insert(place, []).push(added)
}

pub fn PlaceList.broadest_level(self, ids: [PlaceId]) -> Level? {
  Level.all.last_where(level => ids.any(id => @places[id].level == level))
}

pub type ListError =
  | missing_column(Level)
  | empty_cell(line: Int, Level)
  | bad_postal_code(line: Int)
  | no_places

pub ListError is Shown {
  fn text(self) -> LogLine {
    match self {
      :missing_column(level) => "there's no column called {level.column}"
      :empty_cell(line, level) => "line {line} has no {level.column}"
      :bad_postal_code(line) => "the postal code on line {line} isn't five digits"
      :no_places => "it has no places"
    }
  }
}

pub fn is_postal_code(text: Str) -> Bool { text.size == 5 and text.bytes.all(b => b.is_digit()) }

// The places that have been read so far, by level, parent and name.
type Seen = Map<(Level, PlaceId?, Text), PlaceId>

pub fn PlaceList.from_csv(text: Str) -> PlaceList {
  var reader = csv.named_reader(text, csv.guess_separator(text))
  reader.rename_columns(name => name.trim().lower_ascii().replace(" ", "_"))
  for level in Level.all {
    if level is not :street and not reader.names.any(name => name == level.column) {
      fail ListError.missing_column(level)
    }
  }

  var list = PlaceList {}, seen: Seen = Map()
  while reader.next() {
    // A spreadsheet saves an empty row as a line of separators.
    if not reader.row.all(cell => cell.is_blank()) { list.add_row(edit seen, reader) }
  }

  if list.entries.is_empty() { fail ListError.no_places }
  list
}

fn PlaceList.add_row(edit self, edit seen: Seen, row: csv.Reader) {
  province = @required_place(edit seen, row, :province, none)
  city = @required_place(edit seen, row, :city, province)
  district = @required_place(edit seen, row, :district, city)
  neighborhood = @required_place(edit seen, row, :neighborhood, district)
  street = @place_in_cell(edit seen, row, :street, neighborhood)
  postal_code = @required_place(edit seen, row, :postal_code, none)
  if not is_postal_code(@places[postal_code].name) { fail ListError.bad_postal_code(row.line) }
  @add_entry(Entry { street, neighborhood, district, city, province, postal_code })
}

fn PlaceList.required_place(
  edit self,
  edit seen: Seen,
  row: csv.Reader,
  level: Level,
  parent: PlaceId?,
) -> PlaceId {
  @place_in_cell(edit seen, row, level, parent) else fail ListError.empty_cell(row.line, level)
}

// Finds or adds the place that a cell names. A cell such as "DKI Jakarta|DKI" has aliases too.
fn PlaceList.place_in_cell(
  edit self,
  edit seen: Seen,
  row: csv.Reader,
  level: Level,
  parent: PlaceId?,
) -> PlaceId? {
  cell = try row.get(level.column)
  names =
    cell.split('|').map(name => without_label(level, name)).filter(name => not name.is_empty())
  name = try names.first()
  id = seen.get_or_insert_by((level, parent, unicode.lower(name)), () => {
    @places.push(Place { level, name, aliases: [], parent })
    PlaceId.at(@places, @places.size - 1)
  })

  for alias in names[1..] { @places[id].aliases.push_unique(alias) }
  id
}

const letters = ascii_set_where(byte => byte.is_letter())

// Slips add their own labels, so the street "Jl.  Melati" is stored as "Melati". A city keeps its
// title, and a village may be called Desa Baru.
fn without_label(level: Level, name: Str) -> Text {
  tidy = unicode.words(name).join(" ")
  first = tidy[..tidy.bytes.skip(0, letters)]
  rest = tidy[first.size..].trim_start_chars(ascii_set(". "))
  is_own_label = label_for(first.lower_ascii()) == Label { role: :place(level), text: level.label }
  is_apart = first.size + rest.size < tidy.size
  if is_own_label and is_apart and not rest.is_empty() { rest } else { tidy }
}
