import ./helpers { sample_list }

fn parse_sample(text: Str) -> List<Part> {
  list = sample_list()
  parse(text, list, Names.new(list)).parts
}

// Each part as "role: tidy text".
fn read(text: Str) -> List<Text> {
  parse_sample(text).map(part => {
    role = if part.role is :place(level) { level.name } else { "{part.role}".trim_prefix(":") }
    "{role}: {"{part.label} {part.value}".trim()}"
  })
}

test "a run-on message is separated" {
  expect read("bu siti jln anyelir gg.3 no12a rt3/5 blkg pagar biru 0812-3456-7890") == [
    "recipient: Bu Siti",
    "street: Jl. Anyelir",
    "alley: Gg. 3",
    "number: No. 12A",
    "rt: RT 003",
    "rw: RW 005",
    "landmark: blkg pagar biru",
    "phone: 0812-3456-7890",
  ]
}

test "an order form is separated" {
  expect read(
    "Nama: Budi\nAlamat: Perum griya asri Blok C2/15\nRT/RW: 01/02\nNo HP: +62 812 3456 789"
  )
    == [
      "recipient: Budi",
      "complex: Perum. Griya Asri",
      "unit(block): Blok C2/15",
      "rt: RT 001",
      "rw: RW 002",
      "phone: +62 812 3456 789",
    ]
}

test "a number after a name is the house, unless another one is" {
  expect read("jl anyelir 2") == ["street: Jl. Anyelir", "number: No. 2"]
  expect read("jl anyelir 2 no 5 b") == ["street: Jl. Anyelir 2", "number: No. 5 B"]
  expect read("gg mawar ii 7") == ["alley: Gg. Mawar II", "number: No. 7"]
  expect read("jl anyelir 50 m dari masjid")
    == ["street: Jl. Anyelir", "landmark: 50 m dari masjid"]
}

test "a label that's used as an ordinary word stays in the directions" {
  expect read("jalan terus, gang buntu (no problem!)")
    == ["note: jalan terus, gang buntu (no problem!)"]
  expect read("Gg. Masjid") == ["alley: Gg. Masjid"]
}

test "what a landmark mentions isn't the address" {
  expect read("no 7 sebelah no 5 dekat jl anyelir")
    == ["number: No. 7", "landmark: sebelah no 5 dekat jl anyelir"]
  expect read("titip bu Ani") == ["note: titip bu Ani"]
  expect read("kirim ke bu Ani") == ["note: kirim ke", "recipient: Bu Ani"]
  expect read("behind the blue gate") == ["landmark: behind the blue gate"]
}

test "any text can be separated" (text: Text) {
  expect parse_sample(text).all(part => not part.words.is_empty())
}

test "listed names are told apart with no labels or commas" {
  expect read("jl tebet barat dalam 4 tebet barat tebet jaksel 12810") == [
    "street: Jl. Tebet Barat Dalam",
    "number: No. 4",
    "neighborhood: Tebet Barat",
    "district: Tebet",
    "city: Jaksel",
    "postal_code: 12810",
  ]
  expect read("jl anyelir kp melayu") == ["street: Jl. Anyelir", "neighborhood: Kp Melayu"]
  expect read("melati 5 menteng, menteng")
    == ["street: Jl. Melati", "number: No. 5", "neighborhood: Menteng", "district: Menteng"]
}

test "a listed name isn't cut out of a longer one" {
  for text in [
    "Jl. Melati Indah", "Jl. Melati 2 No. 5", "Jakarta Barat", "Kab. Depok", "Jl. Raya Bandung",
  ] {
    first = parse_sample(text)[0]
    expect first.role is :place(_) and first.places.is_empty() and first.words.size >= 2
  }
}

test "a landmark may be named after a place" {
  expect read("dekat stasiun cikini tebet") == ["landmark: dekat stasiun cikini", "district: Tebet"]
  expect read("depan pasar minggu") == ["landmark: depan pasar minggu"]
  expect read("pagar biru pasar minggu") == ["landmark: pagar biru", "district: Pasar Minggu"]
  expect read("samping masjid kec tebet") == ["landmark: samping masjid", "district: Kec. Tebet"]
}

test "five digits are a postal code wherever they stand, unless they're a price" {
  for before in [
    "no ", "rt 3 ", "081234567890 ", "081234567890-", "dekat ", "cod ", "jaksel", "kode pos ",
  ] {
    expect read("{before}12810").last() == "postal_code: 12810"
  }

  expect read("99999") == ["postal_code: 99999"] and read("Rp 50000") == ["note: Rp 50000"]
  expect read("COD 50000") == ["cod(50000): Rp 50.000"]
}

test "a chat's header isn't taken for the address" {
  expect read("[09/01 08.15] Toko Menteng: gg 3")
    == ["source: [09/01 08.15] Toko Menteng", "alley: Gg. 3"]
  expect read("12. gg 3") == ["source: 12", "alley: Gg. 3"]
}

test "a district's label reaches past a stray comma or a line break" {
  expect read("kec,cilandak") == ["district: Kec. Cilandak"]
    and read("Kec:\nTebet") == ["district: Kec. Tebet"]
  expect read("depan kelurahan, tebet") == ["landmark: depan kelurahan", "district: Tebet"]
  expect read("Kel:\nKec: Tebet") == ["note: Kel", "district: Kec. Tebet"]
}

test "a whole phone number doesn't take in the number after it" {
  expect read("081234567890 77") == ["phone: 081234567890", "note: 77"]
}

test "a name keeps a number, or a label that has nothing to label" {
  for (text, name) in [
    ("perum griya 2 asri blok c no 5", "complex: Perum. Griya 2 Asri"),
    ("perum taman kota blok a", "complex: Perum. Taman Kota"),
    ("gedung sinarmas tower lt 5", "complex: Gedung Sinarmas Tower"),
    ("jl raya kampung sawah no 3", "street: Jl. Raya Kampung Sawah"),
    ("kampung melayu kecil no 3", "complex: Kp. Melayu Kecil"),
    ("perum permata biru, jl abu bakar no 3", "complex: Perum. Permata Biru"),
    ("perum permata biru, melati 5", "complex: Perum. Permata Biru"),
  ] {
    expect read(text)[0] == name
  }
}

test "a name stops at directions, and at the label of another name" {
  expect read("jl raya dpn masjid no 3")[..2] == ["street: Jl. Raya", "landmark: dpn masjid"]
  expect read("jl melati 50 m dari masjid no 3")[0] == "street: Jl. Melati"
  expect read("jl kayu putih perum griya hijau blok c")[..2]
    == ["street: Jl. Kayu Putih", "complex: Perum. Griya Hijau"]
  expect read("jalan kaki 5 menit") == ["note: jalan kaki 5 menit"]
}

test "a name doesn't run on to a part that's in a landmark or a later phrase" {
  for rest in [
    "", " sebelah no 5", " dekat jl mawar", "\npagar biru no 5", ", pagar biru no 5",
    ", gang buntu",
  ] {
    expect read("jl anyelir ragunan{rest}")[..2] == ["street: Jl. Anyelir", "neighborhood: Ragunan"]
  }
}

test "all the areas before RT or after a listed street are areas" {
  expect read("kp pasir putih majasetra kec majalaya, rt 2") == [
    "complex: Kp. Pasir Putih",
    "neighborhood: Majasetra",
    "district: Kec. Majalaya",
    "rt: RT 002",
  ]
  expect read("jl swadaya 2 pejaten timur jaksel no 5")
    == ["street: Jl. Swadaya 2", "neighborhood: Pejaten Timur", "city: Jaksel", "number: No. 5"]
  expect read("kampung melayu jatinegara rt 3")[0] == "neighborhood: Kampung Melayu"
}
