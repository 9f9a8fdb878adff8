import ./helpers { sample_list }

fn found(level: Level, written: Str, has_label: Bool = true) -> List<Text> {
  list = sample_list()
  Names.new(list).find(level, words.split(written), has_label).map(id => list.places[id].name)
}

test "a full name is found whatever its case, spacing and numerals" {
  expect found(:district, "TEBET") == ["Tebet"]
    and found(:neighborhood, "Maja Setra") == ["Majasetra"]
  expect found(:street, "swadaya 2") == ["Swadaya II"]
  expect found(:street, "Melati") == ["Melati", "Melati"]
}

test "aliases and customary blends are full names" {
  expect found(:street, "supomo") == ["Prof. Dr. Soepomo"]
  expect found(:city, "jaksel", false) == ["Jakarta Selatan"]
  expect found(:province, "jabar", false) == ["Jawa Barat"]
}

test "a title may be left out, but not made up" {
  expect found(:street, "sudirman") == ["Jenderal Sudirman"]
  expect found(:street, "h. nawi") == ["Haji Nawi"] and found(:street, "h. melati").is_empty()
  expect found(:city, "bandung", false) == ["Kota Bandung", "Kabupaten Bandung"]
  expect found(:city, "kab bdg", false) == ["Kabupaten Bandung"]
  expect found(:city, "kab depok").is_empty() and found(:city, "kota").is_empty()
}

test "abbreviations are settled by the list" {
  expect found(:district, "kby baru", false) == ["Kebayoran Baru"]
  expect found(:district, "Keb. Lama", false) == ["Kebayoran Lama"]
  expect found(:street, "jend a yani") == ["Jenderal Ahmad Yani"]
  expect found(:district, "tbt") == ["Tebet"] and found(:district, "tbt", false).is_empty()
}

test "a part of a name needs a label, and can't leave out a number" {
  expect found(:district, "kebayoran") == ["Kebayoran Baru", "Kebayoran Lama"]
  expect found(:district, "kebayoran", false).is_empty()
  expect found(:street, "kebon pala").is_empty()
}

test "a whole word isn't the start of a longer one" {
  expect found(:neighborhood, "mangga").is_empty()
}

test "only a title or a final Raya can be missing from a street that's named in full" {
  list = PlaceList.from_csv("""
    province,city,district,neighborhood,postal_code,street
    P,C,D,N,11111,Asrama Haji
    P,C,D,N,11111,Raya Bogor
    P,C,D,N,11111,Jenderal Ahmad Yani
    P,C,D,N,11111,Terusan Haji Nawi Raya
    P,C,D,N,11111,Danau Sunter Utara|Sunter Raya
    """)
  names = Names.new(list)
  for (text, is_partial) in [
    ("asrama", true),
    ("bogor", true),
    ("jnd yani", true),
    ("danau sunter", true),
    ("jnd a yani", false),
    ("terusan nawi", false),
    ("sunter", false),
  ] {
    written = words.split(text)
    streets = names.find(:street, written, true)
    expect not streets.is_empty()
    expect names.partly_named(written, streets) == if is_partial { streets } else { [] }
  }
}

test "two numbers aren't run together into a third" {
  list = PlaceList.from_csv("""
    province,city,district,neighborhood,postal_code,street
    P,C,D,N,11111,Swadaya XII
    P,C,D,N,11111,Swadaya 1/2
    """)
  for (text, name) in [("swadaya 12", "Swadaya XII"), ("swadaya I/2", "Swadaya 1/2")] {
    streets = Names.new(list).find(:street, words.split(text), true)
    expect streets.map(id => list.places[id].name) == [name]
  }
}

fn list_of_streets(streets: [Text]) -> PlaceList {
  rows = List.filled_by(streets.size, at => "P,C,D,N{at},11111,{streets[at]}\n")
  PlaceList.from_csv("province,city,district,neighborhood,postal_code,street\n" + rows.join(""))
}

test "a title is the same with dots in it" {
  names = Names.new(list_of_streets(["KH Wahid Hasyim", "K.H. Wahid Hasyim"]))
  expect names.find(:street, words.split("kh wahid hasyim"), true).size == 2
}

const title_spellings: List<Text> = [
  "Haji|H.|H|Hj.",
  "KH|KH.|K.H.|K.H|K. H.|K H",
  "Jenderal|Jend.|Jendral",
  "Letjen|Letjen.|Letjend|Letjend.",
  "Mayjen|Mayjend.",
  "Brigjen|Brigjend.",
  "Dr.|dr|Dokter",
  "Prof.|Profesor",
  "Ir.|Insinyur",
]

test "a street is found under each spelling of its title, however the list spells it" {
  for line in title_spellings {
    streets = line.split('|').map(title => "{title} Wahid Hasyim")
    names = Names.new(list_of_streets(streets))
    for text in streets + ["wahid hasyim"] {
      written = words.split(text)
      ids = Set.of(names.find(:street, written, true)).keys()
      expect (text, ids.size, names.partly_named(written, ids)) == (text, streets.size, [])
    }
  }
}

test "an abbreviation of a title isn't the name after it" {
  expect found(:city, "kpn", false).is_empty()
}

test "a city is found by three letters only if its name, without its title, has them in order" {
  list = sample_list()
  names = Names.new(list)
  consonants = "bdgjklmnprst".char_list()
  for first in consonants {
    for second in consonants {
      for third in consonants {
        written = words.split("{first}{second}{third}")
        for id in names.find(:city, written, false) + names.find(:city, written, true) {
          city = list.places[id].name.lower_ascii()
          name = city.trim_prefix("kota ").trim_prefix("kabupaten ")
          rest = name.strip_prefix("{first}")?.cut_text("{second}").1
          expect (written[0].key, city, rest?.contains("{third}")) == (written[0].key, city, true)
        }
      }
    }
  }
}
