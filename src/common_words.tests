// Common words that a fuller list has as places, in full or for short.
import ./helpers { atlas_with, row_of, sample_atlas }
import ./slip { Atlas, Slip }

const tegal = "Jawa Tengah,Kabupaten Tegal,Slawi,Sukamaju,52417,\n"
const baru = "DKI Jakarta,Jakarta Timur,Pasar Rebo,Baru,13780,\n"

// Whether a slip is ready, has this place, and has these directions.
fn goes_to(slip: Slip, place: Str, directions: Text?) -> Bool {
  slip.status() is :ready
    and slip.text().contains(place)
    and row_of(slip, "Directions") == directions
}

test "a date doesn't send a parcel to Tegal" {
  atlas = atlas_with(tegal)
  dated = Slip.new("kp sawah no 3 ds sukamaju, kirim tgl 10", atlas)
  expect dated.status() == :in_doubt and row_of(dated, "Directions") == "kirim tgl 10"
  expect dated.questions is [only] and only.text.count("Kel. Sukamaju") == 4

  settled = Slip.new("jl senopati no 4 senayan, kirim tgl 10", atlas)
  expect goes_to(settled, "Kel. Senayan", "kirim tgl 10")
}

test "a new house isn't in Kel. Baru" {
  atlas = atlas_with(baru)
  alone = Slip.new("jl senopati no 4, rumah baru", atlas)
  expect alone.status() == :in_doubt and row_of(alone, "Directions") == "rumah baru"
  expect alone.questions is [only] and only.text.starts_with("Is it in Kel. Senayan")

  settled = Slip.new("jl senopati no 4 senayan, rumah baru", atlas)
  expect goes_to(settled, "Kel. Senayan", "rumah baru")
}

test "after a label, or inside a longer name, such a word is still a place's" {
  for (rows, message, place) in [
    (tegal, "kp sawah no 3 ds sukamaju kab tgl", "Kabupaten Tegal"),
    (tegal, "jl cisitu lama no 3 dago bdg", "Kota Bandung"),
    (baru, "gg sawo no 3 kel baru", "Kel. Baru"),
    (baru, "jl mawar no 7 kebon baru", "Kel. Kebon Baru"),
    (baru, "gg mawar baru no 3 ragunan", "Gg. Mawar Baru No. 3"),
  ] {
    expect goes_to(Slip.new(message, atlas_with(rows)), place, none)
  }
}

table Common | word: Str | name: Str {
  date       | "tgl"     | "Tegal"
  month      | "bln"     | "Bulungan"
  send       | "krm"     | "Karimun"
  short      | "brg"     | "Brebeg"
  goods      | "barang"  | "Barang"
  fresh      | "baru"    | "Baru"
  former     | "lama"    | "Lama"
}

// The sample, and a row that has this name in one of its columns.
fn atlas_naming(name: Str, column: Size) -> Atlas {
  var cells: List<Text> = ["Nusa", "Antah", "Jauh", "Sana", "77777", "Sunyi"]
  cells[column] = name
  atlas_with(cells.join(",") + "\n")
}

test "a remark reads the same whichever place the list has under its common word" {
  set_time_limit(120s)
  sample = sample_atlas()
  for common in Common.all {
    for column in [0, 1, 2, 3, 5] {
      atlas = atlas_naming(common.name, column)
      for address in ["jl senopati no 4", "gg 3 no 1 ds sukamaju", "jl melati 5 tebet 12810"] {
        for form in ["_", "kirim _ 10", "rumah _", "_ sampai", "_.", "dpn masjid _", "(_ 2 dus)"] {
          for word in [Text(common.word), common.word.upper_ascii()] {
            remark = form.replace("_", word)
            for message in ["{address}, {remark}", "{remark}\n{address}"] {
              expect (message, Slip.new(message, atlas)) == (message, Slip.new(message, sample))
            }
          }
        }
      }
    }
  }
}

test "each is still a place after its label" {
  for common in Common.all {
    for (label, column) in [("prov", 0), ("kab", 1), ("kec", 2), ("kel", 3), ("jl", 5)] {
      found = Slip.new("{label} {common.word}, gg 3 no 1", atlas_naming(common.name, column))
      expect goes_to(found, common.name, none) and found.text().contains("77777*")
    }
  }
}

test "right after a name, a date is still a direction" {
  atlas = atlas_with(tegal)
  for message in ["jl senopati no 4 kel senayan tgl 10", "Bu Siti tgl 10 jl senopati 4 senayan"] {
    expect goes_to(Slip.new(message, atlas), "Kel. Senayan", "tgl 10")
  }
}

test "a name that has such a word stays whole" {
  for (rows, message, name) in [
    (baru, "gg mawar baru ragunan no 3 12550", "Gg. Mawar Baru Ragunan No. 3"),
    (baru, "kp sawah baru rt 3 no 1 ragunan", "Kp. Sawah Baru No. 1"),
    (baru, "no 3 gg mawar baru ragunan", "Gg. Mawar Baru No. 3"),
    (tegal, "Nama: Dewi Tgl Jaya, jl senopati 4", "Dewi Tgl Jaya"),
    ("P,C,Jauh,Sana,77777,Baru Raya\n", "baru raya no 3", "Jl. Baru Raya No. 3"),
    ("P,C,Jauh,Baru Ilir,77777,\n", "gg 3 no 1 baru ilir", "Kel. Baru Ilir"),
  ] {
    expect goes_to(Slip.new(message, atlas_with(rows)), name, none)
  }
}
