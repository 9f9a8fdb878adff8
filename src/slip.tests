import ./helpers { drawn_messages, sample_atlas, slip_of, summary }

test "a run-on message becomes a tidy slip" {
  message = "bu siti 081234567890 jl melati gg 3 no12a rt3/5 blkg pagar biru tebet jaksel"
  expect slip_of(message).text() == """
    To          Bu Siti, 081234567890
    Address     Jl. Melati Gg. 3 No. 12A
                RT 003 / RW 005
                Kel. Tebet Barat*, Kec. Tebet
                Jakarta Selatan, DKI Jakarta*, 12810*
    Directions  blkg pagar biru

    """
}

test "abbreviations are spelled out once the list settles them" {
  expect slip_of("Jl. Jend A Yani 9, bdg").text() == """
    Address     Jl. Jenderal Ahmad Yani No. 9
                Kel. Sukamaju*, Kec. Cibeunying Kidul*
                Kota Bandung, Jawa Barat*, 40121*

    """
}

test "both sides of a conflict stay as they were written" {
  expect slip_of("kec tebet jaksel 10330").text()
    == "Address     Kec. Tebet\n            Jaksel, 10330\n"
}

test "a name with no label is taken for the broadest place that fits" {
  expect slip_of("menteng").text().contains("Address     Kec. Menteng\n")
  expect slip_of("menteng 10310").text().contains("Kel. Menteng*, Kec. Menteng\n")
  expect slip_of("tebet, kec. tebet").text().count("Tebet") == 1
}

// Pieces of real messages, and for each, what the slip has to show whatever is around it.
table Scrap         | written: Str    | kept: Str {
  street            | "jl melati"     | "melati"
  short_street      | "jl. h. nawi"   | "nawi"
  other_street      | "jalan anyelir" | "anyelir"
  alley             | "gg kancil"     | "kancil"
  house             | "no 12a"        | "12a"
  number            | "77"            | "77"
  rt                | "rt 13/15"      | "15"
  district          | "kec tebet"     | "tebet"
  bare_district     | "menteng"       | "menteng"
  neighborhood      | "kel cikini"    | "cikini"
  city              | "bandung"       | "bandung"
  postal_code       | "12810"         | "12810"
  other_postal_code | "10330"         | "10330"
  phone             | "081234567890"  | "081234567890"
  person            | "bu siti"       | "siti"
  relation          | "belakang"      | "belakang"
  site              | "masjid"        | "masjid"
  unknown           | "wkwk"          | "wkwk"
  emoji             | "🏠"            | "🏠"
  comma             | ","             | ""
  line_break        | "\n"            | ""
}

test "what was written is on the slip, in any order and company" (scraps: List<Scrap>) {
  text = slip_of(scraps.map(scrap => scrap.written).join(" ")).text().lower_ascii()
  for scrap in scraps { expect text.contains(scrap.kept) }
}

test "a direction that's given twice is followed twice" {
  expect slip_of("belok kiri\nlurus\nbelok kiri").text()
    == "Directions  belok kiri; lurus; belok kiri\n"
  expect slip_of("belok kiri gg 3 belok kiri").text().ends_with("belok kiri; belok kiri\n")
}

test "a name may have a color, an everyday word or a listed area in it" {
  expect summary("Perum Griya Cilodong Asri Blok C2 No. 15 Sukamaju Cilodong Depok") == [
    "READY",
    "Perum. Griya Cilodong Asri Blok C2 No. 15",
    "Kel. Sukamaju, Kec. Cilodong",
    "Kota Depok, Jawa Barat*, 16415*",
  ]
  for (message, house) in [
    ("Perum Permata Biru, Blok A no 2 Sukamaju Depok", "Perum. Permata Biru Blok A No. 2"),
    ("Jl. Kayu Putih no 2 Ragunan", "Jl. Kayu Putih No. 2"),
    ("jl kayu putih 2 ragunan dpn masjid", "Jl. Kayu Putih No. 2"),
    ("Jl. Abu Bakar no 3 Ragunan", "Jl. Abu Bakar No. 3"),
    ("Kp. Pasir Putih RT 02/04 Majasetra, dpn masjid", "Kp. Pasir Putih"),
  ] {
    expect summary(message)[..2] == ["READY", house]
  }
}

test "a place inside a name doesn't settle the address" {
  street = slip_of("Jl. Melati Putih no 2 Tebet")
  expect street.status() == :in_doubt
  expect street.questions[0].text.starts_with("Jl. Melati Putih isn't in the place list.")

  estate = "Komp. Puri Dago Mas No. 3, Bandung"
  expect summary(estate)[..2] == ["IN DOUBT", "Komp. Puri Dago Mas No. 3"]
  expect slip_of(estate).questions[0].text.starts_with("Which neighborhood is it")

  expect summary("Apartemen Grand Menteng Residence tower A lt 5 unit 2, Jl. Melati, Tebet") == [
    "READY",
    "Apt. Grand Menteng Residence Jl. Melati Tower A Lt. 5 Unit 2",
    "Kel. Tebet Barat*, Kec. Tebet",
    "Jakarta Selatan*, DKI Jakarta*, 12810*",
  ]
}

test "a district inside a name is asked about if it doesn't fit" {
  message = "Perum Griya Tebet blok C no 2, 10330"
  expect summary(message)[..2] == ["IN DOUBT", "Perum. Griya Tebet Blok C No. 2"]
  expect slip_of(message).questions[0].text.contains("Kec. Tebet")
}

test "directions end a name, and so does an area after a listed street or before RT" {
  in_tebet: List<Text> = ["Kel. Tebet Barat*, Kec. Tebet", "Jakarta Selatan*, DKI Jakarta*, 12810*"]
  expect summary("jl melati tebet no 3") == ["READY", "Jl. Melati No. 3"] + in_tebet
  expect summary("jl melati rumah no 3 tebet")
    == ["READY", "Jl. Melati No. 3"] + in_tebet + ["rumah"]
  expect summary("jl melati gg 3 pagar biru no 3 tebet")
    == ["READY", "Jl. Melati Gg. 3 No. 3"] + in_tebet + ["pagar biru"]
  expect summary("kp sawah majasetra rt 02/04 dpn masjid")[..4]
    == ["READY", "Kp. Sawah", "RT 002 / RW 004", "Kel. Majasetra, Kec. Majalaya*"]
}

table NameLabel | written: Str | tidy: Str {
  street        | "jl"         | "Jl."
  alley         | "gang"       | "Gg."
  estate        | "perum"      | "Perum."
  kampung       | "kampung"    | "Kp."
  building      | "gedung"     | "Gedung"
}

table NameWord | text: Str      | is_area: Bool {
  unknown      | "Griya"        | false
  color        | "Putih"        | false
  everyday     | "Pintu"        | false
  site         | "Taman"        | false
  honorific    | "Mas"          | false
  neighborhood | "Dago"         | true
  district     | "Cilodong"     | true
  two_words    | "Pasar Minggu" | true
  city         | "Depok"        | true
}

table Follower | text: Str {
  house        | "no 12"
  bare_house   | "12"
  block        | "blok C"
  plot         | "kav 3"
  tower        | "tower A"
  floor        | "lt 5"
  unit         | "unit 2"
  rt           | "rt 3/5"
  alley        | "gg kancil"
  street       | "jl anyelir"
}

// What may stand between a name and the part that follows it.
table Between | text: Str {
  space       | " "
  comma       | ", "
  line_break  | "\n"
  both        | ",\n"
  near        | " dekat jembatan "
  house       | " rumah biru "
  gate        | " pagar hitam "
  errand      | " titip satpam, "
  labeled     | " kec pasar minggu "
  postal_code | " 12550 "
  phone       | " 0812 3456 7890 "
}

test "a name is whole in its own part, whatever its words and whichever part follows" (
  label: NameLabel,
  start: List<NameWord>,
  last: NameWord,
) {
  set_time_limit(120s)
  atlas = sample_atlas()
  name = (start.first_items(3) + [last]).map(word => word.text).join(" ")
  for follower in Follower.all {
    for between in Between.all {
      // An area just before RT is still an area, and a number after other words isn't the house.
      is_direct = between is :space | :comma | :line_break | :both
      if follower is :rt and last.is_area and (is_direct or between is :labeled) { continue }
      if follower is :bare_house and not is_direct { continue }

      message = "{label.written} {name.lower_ascii()}{between.text}{follower.text}"
      expect Slip.new(message, atlas).fields[0].text() == "{label.tidy} {name}"
    }
  }
}

// All but the directions, which are printed a line at a time.
fn address_fields(message: Str, atlas: Atlas) -> List<Field> {
  Slip.new(message, atlas).fields.filter(field => field.role is not :landmark | :note)
}

test "an address is the same with a line break after a name as with a comma" (
  label: NameLabel,
  start: List<NameWord>,
  seed: u64,
) {
  set_time_limit(120s)
  atlas = sample_atlas()
  [before, after] = drawn_messages(seed, 2) else panic("two were drawn")
  drawn_name = "{label.written} {start.first_items(4).map(word => word.text).join(" ")}"
  for name in [drawn_name, "jl melati putih", "jl melati tebet", "kp melayu kecil"] {
    for follower in Follower.all {
      with_comma = address_fields("{before} {name}, {follower.text} {after}", atlas)
      for line_end in ["\n", ",\n", "\n, ", " \r\n  ", "\u{a0}\n", ".\n"] {
        message = "{before} {name}{line_end}{follower.text} {after}"
        expect address_fields(message, atlas) == with_comma
      }
    }
  }
}

test "a street that's only part of a listed name is kept as written, and asked about" {
  for (message, house, question) in [
    ("Jl. Tebet Raya no 4 Tebet", "Jl. Tebet Raya No. 4", "Is it Jl. Tebet Barat Raya?"),
    ("Jl. Sunter no 4 Tanjung Priok", "Jl. Sunter No. 4", "Is it Jl. Danau Sunter Utara?"),
  ] {
    expect summary(message)[..2] == ["IN DOUBT", house]
    expect slip_of(message).questions.map(asked => asked.text) == [question]
  }
}

test "an alias, an abbreviation, a title and a final Raya are spelled out unasked" {
  for (message, house) in [
    ("Jl. Cikini 73 Menteng", "Jl. Cikini Raya No. 73"),
    ("Jl. Sudirman 5 Senayan", "Jl. Jenderal Sudirman No. 5"),
    ("Jl. A Yani 9 bdg", "Jl. Jenderal Ahmad Yani No. 9"),
    ("Jl. Supomo 9", "Jl. Prof. Dr. Soepomo No. 9"),
    ("Jl. Jnd Sudirman 5", "Jl. Jenderal Sudirman No. 5"),
    ("Jl. Asem Brs 5", "Jl. Asem Baris Raya No. 5"),
  ] {
    expect summary(message)[..2] == ["READY", house]
  }
}

test "a checked street stays as written, even where its neighborhood has only the longer one" {
  expect summary("Jl. Sunter no 4 Sunter Agung [street checked]")[..2]
    == ["READY", "Jl. Sunter No. 4 ([street checked])"]
}

test "part of a street's name isn't a listed street, so an area after it is in the name" {
  expect summary("Jl. Danau Ragunan no 3")[..2] == ["IN DOUBT", "Jl. Danau Ragunan No. 3"]
}

test "a name's house number or block may be on the next line" {
  expect summary("Bu Rina\nJl. Kayu Putih\nNo. 3 Ragunan") == [
    "READY",
    "Bu Rina",
    "Jl. Kayu Putih No. 3",
    "Kel. Ragunan, Kec. Pasar Minggu*",
    "Jakarta Selatan*, DKI Jakarta*, 12550*",
  ]
  expect summary("Bu Rina\nPerum Permata Biru\nBlok A no 2 Sukamaju Depok") == [
    "READY",
    "Bu Rina",
    "Perum. Permata Biru Blok A No. 2",
    "Kel. Sukamaju, Kec. Cilodong*",
    "Kota Depok, Jawa Barat*, 16415*",
  ]
  expect summary("Jl. Kayu Putih .\nNo. 3 Ragunan")[..2] == ["READY", "Jl. Kayu Putih No. 3"]
}

test "a phone number on the next line isn't a name's house number" {
  message = "Jl. Anyelir Ragunan\nNo HP 0812-3456-7890"
  expect summary(message) == [
    "IN DOUBT",
    "0812-3456-7890",
    "Jl. Anyelir",
    "Kel. Ragunan, Kec. Pasar Minggu*",
    "Jakarta Selatan*, DKI Jakarta*, 12550*",
  ]
  expect slip_of(message).questions.map(asked => asked.text)
    == ["What's the house number, or a landmark beside it?"]
  for line in ["0812 34567 890", "No. 0895-3456-78901", "+62 895 3456 78901"] {
    expect summary("Jl. Anyelir Ragunan\n{line}")[2] == "Jl. Anyelir"
  }
}

test "a Kota isn't taken for the Kabupaten of the same name, or the other way round" {
  expect slip_of("kp sawah no 1 sukamaju majalaya kodya bandung").status() == :conflict
  expect slip_of("kp sawah no 1 sukamaju 40121\nKota: Kab. Bandung").status() == :conflict
}

test "a form's heading may come before a city's own title" {
  for city in ["Kota: Kota Depok", "Kabupaten/Kota: Depok"] {
    expect summary("kp sawah no 1 sukamaju\n{city}") == [
      "READY",
      "Kp. Sawah No. 1",
      "Kel. Sukamaju, Kec. Cilodong*",
      "Kota Depok, Jawa Barat*, 16415*",
    ]
  }
}

test "a city is of the kind that its own title says, under any heading" {
  atlas = sample_atlas()
  for heading in "|Kota: |Kab: |Kota/Kab: |Kab/Kota: |Kabupaten/Kota: |Kota/Kabupaten: ".split(
    '|'
  ) {
    for title in ["kota", "kodya", "kotamadya", "kab", "kab.", "kabupaten"] {
      for (code, city) in [("40121", "Kota Bandung"), ("40392", "Kabupaten Bandung")] {
        message = "kp sawah no 1 sukamaju {code}\n{heading}{title} bandung"
        found = Slip.new(message, atlas)
        agrees = title.starts_with("ko") == city.starts_with("Ko")
        expect (message, found.status()) == (message, if agrees { Status.ready } else { :conflict })
        expect not agrees or found.text().contains("{city}, Jawa Barat*")
      }
    }
  }
}
