// Draws place lists, and compares the slips with a model that looks at nothing but their rows.
// There are few names, so places often share one, and a written name often isn't listed.
import random
import ./places { Level, PlaceList }
import ./slip { Atlas, Slip }

// From broad to narrow, and then the postal code, which belongs to no place above it.
const columns: List<Level> = [:province, :city, :district, :neighborhood, :street, :postal_code]

table cells_for(level: Level) -> Str {
  :province     => "Alam,Alam,Alam,Bumi"
  :city         => "Damar,Damar,Damar,Elang"
  :district     => "Gelatik,Gelatik|Pipit,Jalak,Kenari"
  :neighborhood => "Lontar,Lontar|Siwalan,Lontar Baru,Nangka,Kenari"
  :street       => ",Mawar,Mawar Raya,Haji Saleh,Raden Saleh,Swadaya I,Swadaya XII"
  :postal_code  => "11111,11111,22222,62115"
}

data Row { cells: List<Text> }

fn column(level: Level) -> Size { columns.find(level) else panic("each level has a column") }

fn Row.name(self, level: Level) -> Text { @cells[column(level)].cut('|').0 }

// A place is its name, and the names of all the places above it.
fn Row.place(self, level: Level) -> List<Text> {
  if level is :postal_code { return [@name(level)] }
  columns[..column(level) + 1].map(each => @name(each))
}

fn drawn_rows(edit rng: random.Rng) -> List<Row> {
  List.filled_by(1 + rng.below(8), _ => Row {
    cells: columns.map(level => {
      cells = cells_for(level).split(',').list()
      "{cells[rng.below(cells.size)]}"
    }),
  })
}

fn atlas_of(rows: [Row]) -> Atlas {
  lines = [columns.map(level => "{level.column}")] + rows.map(row => row.cells)
  Atlas.new(PlaceList.from_csv(lines.map(cells => cells.join(",")).join("\n")))
}

// A way to write a place. It stands for the name or alias `whole` if the list has that, and
// otherwise for `short`. `name` is how it's printed unless it's spelled out.
table Written     | level: Level  | text: Str              | name: Str    | whole: Str    | short: Str {
  alam            | :province     | "prov alam"            | "Alam"       | "Alam"        | ""
  bare_bumi       | :province     | "bumi"                 | "Bumi"       | "Bumi"        | ""
  bare_damar      | :city         | "damar"                | "Damar"      | "Damar"       | ""
  bare_elang      | :city         | "elang"                | "Elang"      | "Elang"       | ""
  gelatik         | :district     | "KEC. GELATIK"         | "GELATIK"    | "Gelatik"     | ""
  gltk            | :district     | "kec gltk"             | "Gltk"       | ""            | "Gelatik"
  pipit           | :district     | "kec pipit"            | "Pipit"      | "Pipit"       | ""
  bare_jalak      | :district     | "jalak"                | "Jalak"      | "Jalak"       | ""
  bare_kenari     | :district     | "kenari"               | "Kenari"     | "Kenari"      | ""
  lontar          | :neighborhood | "kel lontar"           | "Lontar"     | "Lontar"      | "Lontar Baru"
  lntr_baru       | :neighborhood | "kel lntr baru"        | "Lntr Baru"  | ""            | "Lontar Baru"
  siwalan         | :neighborhood | "kel siwalan"          | "Siwalan"    | "Siwalan"     | ""
  bare_nangka     | :neighborhood | "nangka"               | "Nangka"     | "Nangka"      | ""
  kenari          | :neighborhood | "kel kenari"           | "Kenari"     | "Kenari"      | ""
  mawar           | :street       | "jl mawar 5"           | "Mawar"      | "Mawar"       | "Mawar Raya"
  saleh           | :street       | "jl saleh no 5"        | "Saleh"      | "Haji Saleh"  | "Raden Saleh"
  swadaya_1       | :street       | "jl swadaya 1 no 2"    | "Swadaya 1"  | "Swadaya I"   | ""
  swadaya_1_house | :street       | "jl swadaya I/2"       | "Swadaya I"  | "Swadaya I"   | ""
  swadaya_12      | :street       | "jl swadaya 12 no 5"   | "Swadaya 12" | "Swadaya XII" | ""
  first_code      | :postal_code  | "11111"                | "11111"      | "11111"       | ""
  second_code     | :postal_code  | "kode pos 22222"       | "22222"      | "22222"       | ""
  code_and_phone  | :postal_code  | "62115 0812 3456 7890" | "62115"      | "62115"       | ""
}

// Some of the levels, each written in one of its ways, in any order.
fn drawn_address(edit rng: random.Rng) -> List<Written> {
  var address = List<Written>()
  for level in columns {
    ways = Written.all.filter(way => way.level == level)
    odds = if level is :province | :city { 4 } else { 2 }
    if rng.below(odds) == 0 { address.push(ways[rng.below(ways.size)]) }
  }

  rng.shuffle(edit address)
  address
}

// The places that a written name stands for.
data Clue { written: Written, places: List<(Level, List<Text>)>, is_partial: Bool }

fn places_called(rows: [Row], levels: [Level], name: Str) -> List<(Level, List<Text>)> {
  if name.is_empty() { return [] }
  levels.flat_map(level => {
    rows
      .filter(row => row.cells[column(level)].split('|').has(name))
      .map(row => (level, row.place(level)))
  })
}

// Returns none for an unlisted name with no label, which is just a remark.
fn clue_for(rows: [Row], written: Written) -> Clue? {
  is_bare = written.text == written.name.lower_ascii() and written.level is not :postal_code
  whole = places_called(rows, if is_bare { columns[..4] } else { [written.level] }, written.whole)
  if not whole.is_empty() { return Clue { written, places: whole, is_partial: false } }
  if is_bare { return none }
  places = places_called(rows, [written.level], written.short)
  Clue { written, places, is_partial: written is :saleh }
}

fn Clue.fits(self, row: Row) -> Bool { @places.any(((level, place)) => row.place(level) == place) }

fn rows_fitting(rows: [Row], clues: [Clue]) -> List<Row> {
  rows.filter(row => not clues.is_empty() and clues.all(clue => clue.fits(row)))
}

fn sole_name(rows: [Row], level: Level) -> Text? {
  if Set.of(rows.map(row => row.place(level))).size == 1 { rows[0].name(level) } else { none }
}

// What a slip has to say. `places` has a star after each name that's filled in.
data Outcome { places: List<Text>, is_ready: Bool }

fn entry(level: Level, name: Str) -> Text { "{level.name}: {"{level.label} {name}".trim()}" }

// The broadest level at which the clue fits one of these rows, or else at which it's listed.
fn Clue.level_among(self, rows: [Row]) -> Level {
  fitting = @places.filter(((level, place)) => rows.any(row => row.place(level) == place))
  (fitting.first() else @places.first())?.0 else @written.level
}

fn Clue.name_among(self, rows: [Row]) -> Text {
  level = @level_among(rows)
  name = sole_name(rows, level) else return @written.name
  if @places.has((level, rows[0].place(level))) and not @is_partial { name } else { @written.name }
}

fn modeled(rows: [Row], address: [Written], is_checked: Bool) -> Outcome {
  clues = address.filter_map(written => clue_for(rows, written))
  areas = clues.filter(clue => clue.written.level is not :street)
  is_trusted = is_checked
    or (rows_fitting(rows, clues).is_empty()
      and rows_fitting(rows, areas).any(row => row.name(:street) == ""))
  fitting = rows_fitting(rows, if is_trusted { areas } else { clues })

  var places = clues.map(clue => entry(clue.level_among(fitting), clue.name_among(fitting)))
  for level in columns {
    if level is :street or clues.any(clue => clue.level_among(fitting) == level) { continue }
    if sole_name(fitting, level) is some(name) { places.push(entry(level, "{name}*")) }
  }

  is_ready = sole_name(fitting, :neighborhood) is not none
    and sole_name(fitting, :postal_code) is not none
    and (is_trusted or not clues.any(clue => clue.is_partial))
    and (not areas.is_empty() or clues.size == address.size)
  Outcome { places: Set.of(places).keys().sorted(), is_ready }
}

fn printed(slip: Slip) -> Outcome {
  places = slip.lines().flat_map(line => line.pieces).filter_map(piece => {
    some(:place(level)) = piece.role else return none
    "{level.name}: {piece.text}"
  })

  Outcome { places: places.sorted(), is_ready: slip.status() is :ready }
}

fn message_for(address: [Written], is_checked: Bool) -> Text {
  has_street = address.any(written => written.level is :street)
  address.map(written => written.text).join(", ")
    + (if has_street { "" } else { ", gg 3 no 5" })
    + if is_checked { " [street checked]" } else { "" }
}

test "a slip has the places that its list's rows settle, and no others" (seed: u64) {
  set_time_limit(120s)
  var rng = random.new(seed)
  for _ in 0..4 {
    rows = drawn_rows(edit rng)
    atlas = atlas_of(rows)
    for _ in 0..25 {
      (address, is_checked) = (drawn_address(edit rng), rng.below(8) == 0)
      message = message_for(address, is_checked)
      expect (message, rows, printed(Slip.new(message, atlas)))
        == (message, rows, modeled(rows, address, is_checked))
    }
  }
}

test "a district and a postal code are set against each other exactly when no row has both" (
  seed: u64,
) {
  set_time_limit(120s)
  var rng = random.new(seed)
  rows = drawn_rows(edit rng)
  atlas = atlas_of(rows)
  for district in Set.of(rows.map(row => row.name(:district))) {
    for code in Set.of(rows.map(row => row.name(:postal_code))) {
      agree = rows.any(row => row.name(:district) == district and row.name(:postal_code) == code)
      others =
        drawn_address(edit rng).filter(written => written.level is :street | :province | :city)
      slip = Slip.new("{message_for(others, false)}, kec {district}, {code}", atlas)
      is_named = slip.questions.any(question => {
        (sides, _) = question.text.cut_text(" The list has it")
        sides.contains(" conflicts with ")
          and sides.contains("Kec. {district}")
          and sides.contains(code)
      })

      if not agree { expect is_named and not slip.text().contains("*") }
      if others.is_empty() { expect (slip.status() is :conflict) == not agree }
      expect slip.text().contains("Kec. {district}") and slip.text().contains(code)
    }
  }
}

test "a list has an entry for each row, and a place for each name under each parent" (seed: u64) {
  var rng = random.new(seed)
  rows = drawn_rows(edit rng)
  list = atlas_of(rows).list
  expect list.entries.size == rows.size
  for level in columns {
    for at, row in rows {
      id = list.entries[at].at(level)
      expect (id.map(each => list.places[each].name) else "") == row.name(level)
      for other_at, other in rows {
        is_same = list.entries[other_at].at(level) == id
        if id is not none { expect is_same == (other.place(level) == row.place(level)) }
      }
    }
  }
}
