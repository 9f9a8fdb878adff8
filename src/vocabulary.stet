// The words that mean something in a delivery message, with their chat spellings. Three kinds are
// kept with their grammar instead: headings in headings.stet, the words of an amount in
// amounts.stet, and the titles and short forms in places' names in names.stet.
import ./amounts { Rupiah }
import ./places { Level }

// The numbered pieces of an estate, a road or a building.
pub table UnitKind | label: Str {
  block            | "Blok"
  plot             | "Kav."
  kilometer        | "Km"
  floor            | "Lt."
  tower            | "Tower"
  apartment        | "Unit"
}

// What a stretch of a message is. Landmarks and notes together are the directions.
pub type Role =
  | place(Level)
  | source  // a list number, or who sent the message and when
  | recipient
  | phone
  | complex  // a housing estate, a kampung or a building
  | alley
  | number
  | unit(UnitKind)
  | rt
  | rw
  | checked      // the dispatcher's mark on a street that the list doesn't have there
  | confirmed    // the dispatcher's mark on an address that was confirmed by phone
  | cod(Rupiah)  // the cash to collect
  | landmark
  | note
  | sender          // some of a sender's section
  | sender_heading  // such as "Pengirim:", which isn't printed

// A word that introduces an address part. `text` is how a slip writes it.
pub data Label { role: Role, text: Text }

fn label(role: Role, text: Str) -> Label { Label { role, text } }

fn unit_label(kind: UnitKind) -> Label { label(:unit(kind), kind.label) }

// `key` is one word, or two with a space between them.
pub table label_for(key: Str) -> Label? {
  "jl" or "jln" or "jalan" or "jlan"           => label(:place(:street), "Jl.")
  "kel" or "kelurahan" or "klrhn" or "desa kel" or "kel desa" => label(:place(:neighborhood), "Kel.")
  "desa" or "ds"                               => label(:place(:neighborhood), "Desa")
  "kec" or "kecamatan" or "kcmtn"              => label(:place(:district), "Kec.")
  "kota" or "kodya" or "kotamadya"             => label(:place(:city), "Kota")
  "kab" or "kabupaten"                         => label(:place(:city), "Kab.")
  "kota kab" or "kab kota" or "kota kabupaten" or "kabupaten kota" => label(:place(:city), "")
  "prov" or "provinsi" or "propinsi"           => label(:place(:province), "")
  "kodepos" or "kode pos" or "kd pos"          => label(:place(:postal_code), "")
  "nama" or "penerima" or "nama penerima" or "a n" or "atas nama" => label(:recipient, "")
  "hp" or "telp" or "tlp" or "telepon" or "wa" => label(:phone, "")
  "no hp" or "no telp" or "no tlp" or "no wa" or "nomor hp" => label(:phone, "")
  "perum" or "perumahan"                       => label(:complex, "Perum.")
  "komp" or "komplek" or "kompleks"            => label(:complex, "Komp.")
  "apt" or "apartemen"                         => label(:complex, "Apt.")
  "gedung" or "gd"                             => label(:complex, "Gedung")
  "kp" or "kampung"                            => label(:complex, "Kp.")
  "dusun" or "dsn"                             => label(:complex, "Dusun")
  "gg" or "gang" or "gng"                      => label(:alley, "Gg.")
  "lorong" or "lr"                             => label(:alley, "Lorong")
  "no" or "nomor" or "nomer" or "nmr" or "no rumah" => label(:number, "No.")
  "blok" or "block"                            => unit_label(:block)
  "kav" or "kavling"                           => unit_label(:plot)
  "km"                                         => unit_label(:kilometer)
  "lt" or "lantai"                             => unit_label(:floor)
  "tower"                                      => unit_label(:tower)
  "unit"                                       => unit_label(:apartment)
  "rt" or "rt rw"                              => label(:rt, "RT")
  "rw" or "rw rt"                              => label(:rw, "RW")
  else                                         => none
}

pub type Sense =
  | relation     // "behind": what follows is a landmark, and not the address itself
  | site         // "station": a landmark, which may be named after a place or a person
  | honorific    // "Mrs."
  | amount       // "Rp": the number that follows isn't a postal code
  | descriptive  // "white": a common word that names often have too
  | chatter      // any other common word, which no name has

const words_by_sense: List<(Sense, Text)> = [
  (:relation, "belakang blkg blkng blk dibelakang depan dpn didepan samping smpg smping disamping"),
  (
    :relation,
    "sebelah sblh disebelah seberang sebrang sbrg dekat deket dkt patokan ptkn arah dari",
  ),
  (:relation, "sebelum setelah sesudah lewat behind near opposite beside past"),
  (:site, "masjid mesjid musholla mushola musala gereja pura vihara sekolah sd sdn smp smpn sma"),
  (
    :site,
    "sman smk kampus stasiun terminal halte pasar mall mal plaza tol kantor polsek puskesmas",
  ),
  (:site, "rs rsud klinik apotek bank hotel toko warung warteg bengkel salon kos kost kontrakan"),
  (:site, "indomaret alfamart spbu lapangan taman jembatan pos gapura pagar pager gerbang pohon"),
  (:site, "pertigaan perempatan gate mosque church school station market shop"),
  (:honorific, "bu ibu pak bapak bpk mas mbak mba kak bang sdr sdri"),
  (:amount, "rp cod ongkir harga total bayar resi order"),
  (:descriptive, "biru merah hijau kuning putih hitam coklat abu pintu buntu ujung pojok kaki"),
  (:descriptive, "pertama kedua ketiga dan terima the of house"),
  (:chatter, "rumah rmh rumahnya cat warna"),
  (:chatter, "tolong tlg mohon kirim antar titip taruh paket paketnya hubungi jangan jgn kalau"),
  (:chatter, "kalo klo nanti sudah sdh belum blm tidak tdk bisa ada yang yg di ke dgn dengan"),
  (:chatter, "untuk utk buat kepada ya aja saja makasih thx trims alamat almt jam sampai"),
  (:chatter, "masuk msk belok kiri kanan lurus terus trs mentok paling"),
  (:chatter, "next to in front please call"),
]

fn index_senses() -> Map<Text, Sense> {
  var found = Map<Text, Sense>()
  for (sense, line) in words_by_sense {
    for word in line.words() { found[word] = sense }
  }

  found
}

const senses: Map<Text, Sense> = index_senses()

pub fn sense_of(key: Str) -> Sense? { senses.get(key) }

// Whether this word is descriptive after this one, as in "jalan rusak". Elsewhere it may well be a
// name, such as Kec. Licin or Jl. Keramik.
pub fn describes(before: Str, key: Str) -> Bool {
  match key {
    "rusak" | "sempit" | "licin" | "macet" | "ditutup" =>
      label_for(before)?.role is some(:place(:street) | :alley)
    "keramik" | "marmer" => label_for(before)?.role is some(:unit(:floor))
    else => false
  }
}

// Most sites don't, since names have them too, as "Perum Bukit Taman Asri" does.
pub fn starts_directions(key: Str) -> Bool {
  sense_of(key) is some(:relation | :amount | :chatter) or key is "pagar" | "pager"
}

// Common words. There are three kinds, and no word is of two. They differ in which names they end.

// It has a sense or is a label. It ends any plain name (see name_ends.stet).
pub fn is_everyday(key: Str) -> Bool { senses.has(key) or label_for(key) is not none }

// "Date", "month", "send" and "goods". One ends a plain name only if it looks like a listed area.
pub fn is_shipping_word(key: Str) -> Bool { key is "tgl" | "bln" | "krm" | "brg" | "barang" }

// "New" and "old", which many names have as their last word. They end none.
pub fn is_name_suffix(key: Str) -> Bool { key is "baru" | "lama" }

// Alone and with no label, no common word is a place, even if the list has one that it could name.
pub fn needs_label_to_be_place(key: Str) -> Bool {
  is_everyday(key) or is_shipping_word(key) or is_name_suffix(key)
}

// Words in and before names.

// These are never a whole name, so in "Jl. Raya Bogor" and "Jl. H. Saleh" the next word is taken.
pub fn is_lead_in(key: Str) -> Bool {
  key is "raya" | "h" | "haji" | "kh" | "di" | "dr" | "jend" | "jenderal"
}

// "And", which is the one descriptive word that no area's name starts with.
pub fn is_conjunction(key: Str) -> Bool { key == "dan" }

// "Jalan kaki 5 menit" is five minutes on foot.
pub fn means_on_foot(before: Str, key: Str) -> Bool {
  key == "kaki" and label_for(before)?.role is some(:place(:street))
}

// "To" and "for", as in "kirim ke bu Ani".
pub fn introduces_recipient(key: Str) -> Bool { key is "ke" | "untuk" | "utk" | "buat" | "kepada" }

// Landmarks and distances.

pub fn means_house(key: Str) -> Bool { key is "rumah" | "rmh" }

pub fn means_office(key: Str) -> Bool { key == "kantor" }

// "Exactly", as in "persis di depan masjid".
pub fn means_exactly(key: Str) -> Bool { key is "pas" | "persis" | "tepat" }

pub fn means_meters(key: Str) -> Bool { key is "m" | "meter" | "mtr" }

pub fn means_kilometers(key: Str) -> Bool { key == "km" }

// Whether a number is a distance if these two words come after it. "M" and "km" need the second,
// since they may as well be a house's letter and a label.
pub fn measures_distance(unit: Str, next: Str) -> Bool {
  if unit is "m" | "km" {
    return next is "dari" | "dr" | "sebelum" | "setelah" | "sesudah"
  }

  means_meters(unit)
}

// After "3 rumah", this word shows that the 3 counts houses along the road.
pub fn surely_counts_houses(next: Str) -> Bool { next == "dari" }

pub fn may_count_houses(next: Str) -> Bool { surely_counts_houses(next) or next == "setelah" }

// Orders.

// What a digit counts in "2 paket".
pub fn counts_parcels(key: Str) -> Bool { key is "paket" | "pcs" | "dus" | "box" | "koli" | "kg" }

pub fn is_cod_word(key: Str) -> Bool { key == "cod" }

// As in "biaya COD".
pub fn means_fee(key: Str) -> Bool { key is "biaya" | "ongkos" | "fee" | "admin" | "layanan" }

// As in "non COD".
pub fn denies_next_word(key: Str) -> Bool { key is "non" | "bukan" | "tidak" | "tanpa" }

// As in "COD: tidak".
pub fn answers_no(key: Str) -> Bool { key == "tidak" }
