import ./helpers { atlas_with, row_of }
import ./slip { Slip }

const tegal = "Jawa Tengah,Kabupaten Tegal,Slawi,Sukamaju,52417,\n"
const baru = "DKI Jakarta,Jakarta Timur,Pasar Rebo,Baru,13780,\n"

// Whether a slip is ready, has this place, and has these directions.
fn goes_to(slip: Slip, place: Str, directions: Text?) -> Bool {
  slip.status() is :ready
    and slip.text().contains(place)
    and row_of(slip, "Directions") == directions
}

test "a date doesn't send a parcel to Tegal" {
  atlas = atlas_with(tegal)
  dated = Slip.new("kp sawah no 3 ds sukamaju, kirim tgl 10", atlas)
  expect dated.status() == :in_doubt and row_of(dated, "Directions") == "kirim tgl 10"
  expect dated.questions is [only] and only.text.count("Kel. Sukamaju") == 4

  settled = Slip.new("jl senopati no 4 senayan, kirim tgl 10", atlas)
  expect goes_to(settled, "Kel. Senayan", "kirim tgl 10")
}

test "a new house isn't in Kel. Baru" {
  atlas = atlas_with(baru)
  alone = Slip.new("jl senopati no 4, rumah baru", atlas)
  expect alone.status() == :in_doubt and row_of(alone, "Directions") == "rumah baru"
  expect alone.questions is [only] and only.text.starts_with("Is it in Kel. Senayan")

  settled = Slip.new("jl senopati no 4 senayan, rumah baru", atlas)
  expect goes_to(settled, "Kel. Senayan", "rumah baru")
}

test "after a label, or inside a longer name, such a word is still a place's" {
  for (rows, message, place) in [
    (tegal, "kp sawah no 3 ds sukamaju kab tgl", "Kabupaten Tegal"),
    (tegal, "jl cisitu lama no 3 dago bdg", "Kota Bandung"),
    (baru, "gg sawo no 3 kel baru", "Kel. Baru"),
    (baru, "jl mawar no 7 kebon baru", "Kel. Kebon Baru"),
    (baru, "gg mawar baru no 3 ragunan", "Gg. Mawar Baru No. 3"),
  ] {
    expect goes_to(Slip.new(message, atlas_with(rows)), place, none)
  }
}
