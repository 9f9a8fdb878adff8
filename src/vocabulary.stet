// The everyday words of a delivery message, with their chat spellings.
import ./amounts { Rupiah }
import ./places { Level }

// What a stretch of a message is. Landmarks and notes together are the directions.
pub type Role =
  | place(Level)
  | source  // a list number, or who sent the message and when
  | recipient
  | phone
  | complex  // a housing estate, a kampung or a building
  | alley
  | number
  | unit  // a block, a plot, a floor or the like
  | rt
  | rw
  | checked      // the dispatcher's mark on a street that the list doesn't have there
  | confirmed    // the dispatcher's mark on an address that was confirmed by phone
  | cod(Rupiah)  // the cash to collect
  | landmark
  | note
  | sender          // some of a sender's section
  | sender_heading  // such as "Pengirim:", which isn't printed

// A word that introduces an address part. `text` is how a slip writes it.
pub data Label { role: Role, text: Text }

fn label(role: Role, text: Str) -> Label { Label { role, text } }

// `key` is one word, or two with a space between them.
pub table label_for(key: Str) -> Label? {
  "jl" or "jln" or "jalan" or "jlan"           => label(:place(:street), "Jl.")
  "kel" or "kelurahan" or "klrhn" or "desa kel" or "kel desa" => label(:place(:neighborhood), "Kel.")
  "desa" or "ds"                               => label(:place(:neighborhood), "Desa")
  "kec" or "kecamatan" or "kcmtn"              => label(:place(:district), "Kec.")
  "kota" or "kodya" or "kotamadya"             => label(:place(:city), "Kota")
  "kab" or "kabupaten"                         => label(:place(:city), "Kab.")
  "kota kab" or "kab kota" or "kota kabupaten" or "kabupaten kota" => label(:place(:city), "")
  "prov" or "provinsi" or "propinsi"           => label(:place(:province), "")
  "kodepos" or "kode pos" or "kd pos"          => label(:place(:postal_code), "")
  "nama" or "penerima" or "nama penerima" or "a n" or "atas nama" => label(:recipient, "")
  "hp" or "telp" or "tlp" or "telepon" or "wa" => label(:phone, "")
  "no hp" or "no telp" or "no tlp" or "no wa" or "nomor hp" => label(:phone, "")
  "perum" or "perumahan"                       => label(:complex, "Perum.")
  "komp" or "komplek" or "kompleks"            => label(:complex, "Komp.")
  "apt" or "apartemen"                         => label(:complex, "Apt.")
  "gedung" or "gd"                             => label(:complex, "Gedung")
  "kp" or "kampung"                            => label(:complex, "Kp.")
  "dusun" or "dsn"                             => label(:complex, "Dusun")
  "gg" or "gang" or "gng"                      => label(:alley, "Gg.")
  "lorong" or "lr"                             => label(:alley, "Lorong")
  "no" or "nomor" or "nomer" or "nmr" or "no rumah" => label(:number, "No.")
  "blok" or "block"                            => label(:unit, "Blok")
  "kav" or "kavling"                           => label(:unit, "Kav.")
  "km"                                         => label(:unit, "Km")
  "lt" or "lantai"                             => label(:unit, "Lt.")
  "tower"                                      => label(:unit, "Tower")
  "unit"                                       => label(:unit, "Unit")
  "rt" or "rt rw"                              => label(:rt, "RT")
  "rw" or "rw rt"                              => label(:rw, "RW")
  else                                         => none
}

pub type Sense =
  | relation     // "behind": what follows is a landmark, and not the address itself
  | site         // "station": a landmark, which may be named after a place or a person
  | honorific    // "Mrs."
  | amount       // "Rp": the number that follows isn't a postal code
  | descriptive  // "white": a common word that names often have too
  | chatter      // any other common word, which no name has

const words_by_sense: List<(Sense, Text)> = [
  (:relation, "belakang blkg blkng blk dibelakang depan dpn didepan samping smpg smping disamping"),
  (
    :relation,
    "sebelah sblh disebelah seberang sebrang sbrg dekat deket dkt patokan ptkn arah dari",
  ),
  (:relation, "sebelum setelah sesudah lewat behind near opposite beside past"),
  (:site, "masjid mesjid musholla mushola musala gereja pura vihara sekolah sd sdn smp smpn sma"),
  (
    :site,
    "sman smk kampus stasiun terminal halte pasar mall mal plaza tol kantor polsek puskesmas",
  ),
  (:site, "rs rsud klinik apotek bank hotel toko warung warteg bengkel salon kos kost kontrakan"),
  (:site, "indomaret alfamart spbu lapangan taman jembatan pos gapura pagar pager gerbang pohon"),
  (:site, "pertigaan perempatan gate mosque church school station market shop"),
  (:honorific, "bu ibu pak bapak bpk mas mbak mba kak bang sdr sdri"),
  (:amount, "rp cod ongkir harga total bayar resi order"),
  (:descriptive, "biru merah hijau kuning putih hitam coklat abu pintu buntu ujung pojok kaki"),
  (:descriptive, "pertama kedua ketiga dan terima the of house"),
  (:chatter, "rumah rmh rumahnya cat warna"),
  (:chatter, "tolong tlg mohon kirim antar titip taruh paket paketnya hubungi jangan jgn kalau"),
  (:chatter, "kalo klo nanti sudah sdh belum blm tidak tdk bisa ada yang yg di ke dgn dengan"),
  (:chatter, "untuk utk buat kepada ya aja saja makasih thx trims alamat almt jam sampai"),
  (:chatter, "masuk msk belok kiri kanan lurus terus trs mentok paling"),
  (:chatter, "next to in front please call"),
]

fn index_senses() -> Map<Text, Sense> {
  var found = Map<Text, Sense>()
  for (sense, line) in words_by_sense {
    for word in line.words() { found[word] = sense }
  }

  found
}

const senses: Map<Text, Sense> = index_senses()

pub fn sense_of(key: Str) -> Sense? { senses.get(key) }

// Whether this word is descriptive after this one, as in "jalan rusak". Elsewhere it may well be a
// name, such as Kec. Licin or Jl. Keramik.
pub fn describes(before: Str, key: Str) -> Bool {
  match key {
    "rusak" | "sempit" | "licin" | "macet" | "ditutup" =>
      label_for(before)?.role is some(:place(:street) | :alley)
    "keramik" | "marmer" => label_for(before)?.text == "Lt."
    else => false
  }
}

pub fn is_everyday(key: Str) -> Bool { senses.has(key) or label_for(key) is not none }

// "Date", "month", "send" and "goods".
pub fn is_shipping_word(key: Str) -> Bool { key is "tgl" | "bln" | "krm" | "brg" | "barang" }

// Alone and with no label, this word is never a place, even if the list has one that it could name.
pub fn is_too_common(key: Str) -> Bool {
  is_everyday(key) or is_shipping_word(key) or key is "baru" | "lama"
}

// Most sites don't, since names have them too, as "Perum Bukit Taman Asri" does.
pub fn starts_directions(key: Str) -> Bool {
  sense_of(key) is some(:relation | :amount | :chatter) or key is "pagar" | "pager"
}
