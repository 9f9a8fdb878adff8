// What a landmark or a remark says, which has to stay in the directions.
import ./helpers {
  asked, atlas_with, drawn_messages, sample_atlas, sample_rows, summary, summary_in,
}
import ./slip { Atlas, Slip }

const in_tebet: List<Text> = [
  "Kel. Tebet Barat*, Kec. Tebet",
  "Jakarta Selatan*, DKI Jakarta*, 12810*",
]

test "a house number right after a landmark's street stays with it" {
  expect summary("jl melati tebet, seberang jl mawar no 7")
    == ["READY", "Jl. Melati"] + in_tebet + ["seberang jl mawar no 7"]
  expect summary("jl melati no 3 tebet, seberang jl mawar no 7")
    == ["READY", "Jl. Melati No. 3"] + in_tebet + ["seberang jl mawar no 7"]
}

test "after a comma, or after a landmark's alley, it's the address's" {
  expect summary("jl melati tebet, seberang jl mawar, no 7")
    == ["READY", "Jl. Melati No. 7"] + in_tebet + ["seberang jl mawar"]
  expect summary("jl melati samping gg 3 no 7 tebet")
    == ["READY", "Jl. Melati No. 7"] + in_tebet + ["samping gg 3"]
}

// The address's own parts as they're printed, with those that are filled in, and its directions.
fn separated(message: Str, atlas: Atlas) -> (List<Text>, List<Text>) {
  fields = Slip.new(message, atlas).fields
  (
    fields.filter(field => field.role is not :landmark | :note).map(field => field.text()),
    fields.filter(field => field.role is :landmark | :note).map(field => field.text()),
  )
}

// With and without a house number, and with names that a later one would make longer.
const addresses: List<Text> = [
  "jl melati tebet",
  "jl melati no 3",
  "jl melati 5 tebet",
  "melati 5 tebet",
  "jl swadaya 2 no 5",
  "jl anyelir ragunan",
  "gg kancil 5 ragunan",
  "perum griya 2 ragunan",
]

const landmark_streets: List<Text> = [
  "seberang jl mawar",
  "dkt Jln. H. Nawi",
  "blkg jalan kayu putih",
  "patokan: jl swadaya 2",
  "dari jl raya bogor",
  "sebelah mawar",
]

test "a landmark's street and its house number change nothing but the directions" {
  atlas = sample_atlas()
  for address in addresses {
    for glue in [" ", ", ", "\n"] {
      for street in landmark_streets {
        for house in [" no 7", " No.7A", ". nomor 7", " no rumah 7"] {
          message = "{address}{glue}{street}{house}"
          expect (message, separated(message, atlas))
            == (message, (separated(address, atlas).0, [street + house]))
        }
      }
    }
  }
}

test "a bracket or a dash doesn't part a house number from a landmark's street" {
  for landmark in ["seberang jl mawar (no 7)", "seberang jl mawar - no 7"] {
    expect summary("jl melati tebet, {landmark}") == ["READY", "Jl. Melati"] + in_tebet + [landmark]
  }
}

test "a house number that's apart from a landmark's street is the address's" {
  atlas = sample_atlas()
  for street in landmark_streets[..5] {
    for form in ["_, no 3", "_\nno 3", "_; no 3", "(_) no 3", "_ no 7 no 3", "_ rumah biru no 3"] {
      message = "jl melati tebet " + form.replace("_", street)
      expect (message, separated(message, atlas).0)
        == (message, separated("jl melati tebet no 3", atlas).0)
    }
  }
}

// Reading a street looks ahead at later landmarks, which mustn't each do the same in their turn.
test "a long run of landmarks is read in good time" {
  atlas = sample_atlas()
  for street in landmark_streets {
    for house in ["no 7", "no sy", "2 no 7", "2 no sy", "no", "(no 7)"] {
      message = "jl melati 5 " + "{street} {house} ".repeat(40)
      expect Slip.new(message, atlas).fields[0].role is :place(:street)
    }
  }
}

test "a labeled neighborhood after \"dekat\" is a landmark" {
  message = "jl melati no 3, dekat kelurahan cikini"
  expect summary(message)
    == ["IN DOUBT", "Jl. Melati No. 3", "DKI Jakarta*", "dekat kelurahan cikini"]
  expect asked(message)
    == ["Which neighborhood is it: Kel. Tebet Barat (Kec. Tebet) or Kel. Cikini (Kec. Menteng)?"]
  expect summary("jl melati no 3 tebet, dekat kelurahan cikini")
    == ["READY", "Jl. Melati No. 3"] + in_tebet + ["dekat kelurahan cikini"]
}

test "a labeled district or city there is the address's" {
  message = "jl melati no 3, dekat kec tebet 10330"
  expect summary(message)[0] == "CONFLICT"
  expect asked(message)[0].starts_with("Postal code 10330 conflicts with Kec. Tebet.")
  expect summary("jl melati no 3 tebet, dekat kota depok")[0] == "CONFLICT"
}

test "a landmark's neighborhood changes nothing but the directions, listed or not" {
  set_time_limit(120s)
  atlas = sample_atlas()
  names = Set.of(sample_rows().map(row => row[3])).keys() + ["antah berantah", "ujung berung"]
  for address in addresses {
    alone = separated(address, atlas).0
    for lead in ["dekat kelurahan", "dpn Kel.", "sblh desa", "patokan: ds", "dari kantor kel"] {
      for name in names {
        for glue in [" ", ", "] {
          message = "{address}{glue}{lead} {name}"
          expect (message, separated(message, atlas)) == (message, (alone, ["{lead} {name}"]))
        }
      }
    }
  }
}

test "no landmark lets a district go out with another's postal code" {
  atlas = sample_atlas()
  for landmark in [
    "dekat kelurahan",
    "dekat kelurahan cikini",
    "dekat kel antah",
    "dekat desa raya",
    "seberang jl anyelir",
    "seberang jl mawar no 7",
  ] {
    for district in ["tebet", "kec tebet", "pasar minggu", "kby baru"] {
      for rest in ["", " no 7"] {
        message = "gg 3 10330, {landmark} {district}{rest}"
        is_named = Slip.new(message, atlas).questions.any(question => {
          question.text.contains(" conflicts with ") or question.text.contains("is elsewhere")
        })

        expect (message, is_named) == (message, true)
      }
    }
  }
}

test "every district and city is the address's after \"dekat\" and its label" {
  atlas = sample_atlas()
  for row in sample_rows() {
    city = if row[1].starts_with("Jakarta") { "kota {row[1]}" } else { row[1] }
    for area in ["kec {row[2]}", city, city.replace("Kabupaten", "kab.")] {
      for relation in ["dekat", "blkg"] {
        expect (area, separated("gg 3 no 1, {relation} {area}", atlas))
          == (area, (separated("gg 3 no 1, {area}", atlas).0, [relation]))
      }
    }
  }

  expect separated("gg 3, terminal kota depok", atlas) == (["Gg. 3"], ["terminal kota depok"])
}

test "the state of the road isn't a street, and what a floor is made of isn't a floor" {
  for remark in ["jalan rusak", "gang sempit"] {
    found = summary("Gg. Mawar no 3 Ragunan, {remark}")
    expect found[..2] == ["READY", "Gg. Mawar No. 3"] and found.last() == remark
  }

  expect summary("jl melati no 3 tebet, lantai keramik")
    == ["READY", "Jl. Melati No. 3"] + in_tebet + ["lantai keramik"]
}

test "an alley may still be called Sempit, and the ground floor is a floor" {
  expect summary("Gg. Sempit no 3 Ragunan")[..2] == ["READY", "Gg. Sempit No. 3"]
  expect summary("jl melati no 3 tebet, lantai dasar")
    == ["READY", "Jl. Melati Lt. DASAR No. 3"] + in_tebet
}

table Description | labels: Str          | words: Str                         | model: Str {
  road            | "jalan jln. gang gg" | "rusak sempit licin macet ditutup" | "buntu"
  floor           | "lantai lt."         | "keramik marmer"                   | "putih"
}

// The slip and its questions, in lower case.
fn outcome(message: Str, atlas: Atlas) -> Text {
  slip = Slip.new(message, atlas)
  (slip.text() + slip.questions.map(question => question.text).join("\n")).lower_ascii()
}

test "each such word is read as \"buntu\" or \"putih\" is, whatever is around it" (seed: u64) {
  set_time_limit(120s)
  atlas = sample_atlas()
  [a, b] = drawn_messages(seed, 2) else panic("two were drawn")
  for form in ["{a} _ {b}", "{a} _", "_ no 3 ragunan", "jl senopati no 4, _ dekat masjid"] {
    for kind in Description.all {
      for label in kind.labels.words() {
        modeled = outcome(form.replace("_", "{label} {kind.model}"), atlas)
        for word in kind.words.words() {
          message = form.replace("_", "{label} {word}")
          expect (message, outcome(message, atlas).replace(word, kind.model)) == (message, modeled)
        }
      }
    }
  }
}

test "elsewhere, each is a name like any other" {
  atlas = atlas_with("Jawa Timur,Kabupaten Banyuwangi,Licin,Tamansari,68454,")
  for (message, house) in [
    ("jl keramik dpn masjid, licin", "Jl. Keramik"),
    ("gg marmer dpn masjid, licin", "Gg. Marmer"),
    ("jl karang sempit, dpn masjid, licin", "Jl. Karang Sempit"),
    ("perum marmer tower keramik, licin", "Perum. Marmer Tower KERAMIK"),
  ] {
    expect summary_in(message, atlas)[1] == house
  }

  expect summary_in("gg 3 no 1, licin", atlas)[..3]
    == ["READY", "Gg. 3 No. 1", "Kel. Tamansari*, Kec. Licin"]
  expect summary_in("gg 3 no 1 ragunan, jalan licin", atlas)
    == summary_in("gg 3 no 1 ragunan", atlas) + ["jalan licin"]
}
