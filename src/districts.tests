// A district against a postal code, in each way that the district may be written. What a phone call
// leaves of that is in after_call.tests.
import ./helpers { asked, atlas_with, districts_and_codes, phrases, sample_atlas, slip_of }
import ./slip { Slip, Status }

test "every district with every postal code, however they're written" {
  atlas = sample_atlas()
  for (district, code, agree) in districts_and_codes() {
    for message in ["kec {district} {code}", "{code} gg 3 dekat masjid, {district.upper_ascii()}"] {
      slip = Slip.new(message, atlas)
      is_shown = slip.questions.any(question => {
        question.topic is :conflict(_)
          and question.text.contains(code)
          and question.text.lower_ascii().contains(district.lower_ascii())
      })

      expect is_shown == not agree
      expect agree or not slip.text().contains("*")
    }
  }
}

// Districts with words run on.

// Whether one of the slip's questions sets this district against this postal code.
fn asks_about(found: Slip, district: Str, code: Str) -> Bool {
  found.questions.any(question => {
    (sides, _) = question.text.cut_text(" The list has it")
    sides.contains("Kec. {district}") and sides.contains("postal code {code}")
  })
}

test "one more word after a district doesn't hide its conflict" {
  for message in [
    "jl melati no 3 10330 kec tebet indonesia [confirmed]",
    "jl melati no 3 10330 kec tebet indonesia",
    "jl melati no 3 kec tebet Siti Aminah 10330 [confirmed]",
    "jl melati no 3 kel cikini kec tebet indonesia 10330 [confirmed]",
  ] {
    found = slip_of(message)
    expect (message, found.status()) == (message, Status.conflict)
    expect asks_about(found, "Tebet", "10330")
  }
}

test "any other district or postal code that the list lacks is no such conflict" {
  for message in [
    "jl melati no 3 12810 kec tebet indonesia",
    "jl rasamala raya no 3 kec menteng dalam 12870",
    "jl rasamala raya no 3 kec menteng dlm indonesia 12870",
    "jl melati no 3 kec sukasari 10330",
    "jl melati no 3 kec pasar rebo 10330",
    "jl melati no 3 kec tebt 10330",
    "jl melati no 3 kec tebet indonesia 99999",
  ] {
    expect (message, slip_of("{message} [confirmed]").status()) == (message, Status.ready)
  }
}

test "whatever runs on from a district, it's set against the postal code just if no row has both" {
  set_time_limit(120s)
  atlas = sample_atlas()
  for (district, code, agree) in districts_and_codes() {
    for form in [
      "kec _ indonesia",
      "jl senopati no 4 kel cikini Kecamatan: _ Siti Aminah",
      "jl anyelir, _ tengah",
      "kec antah, dekat stasiun tebet, kec _ raya",
    ] {
      written = form.replace("_", district)
      for mark in ["", " [confirmed]"] {
        for message in ["{written} {code}{mark}", "{code} {written}{mark}"] {
          found = Slip.new(message, atlas)
          expect (message, asks_about(found, district, code)) == (message, not agree)
          expect (message, found.status() is :ready) == (message, agree and not mark.is_empty())
        }
      }
    }
  }
}

test "the longest district that it starts with is named, with each postal code that conflicts" {
  expect asked("gg 3 10330 kec tbt indonesia 12810 40135 [confirmed]") == [
    "Kec. Tbt Indonesia starts with Kec. Tebet, which conflicts with postal code 10330. Which is right?",
    "Kec. Tbt Indonesia starts with Kec. Tebet, which conflicts with postal code 40135. Which is right?",
  ]

  atlas = atlas_with("P,C,Tebet Raya,Sana,77777,\n")
  expect asks_about(Slip.new("gg 3 kec tebet raya indah 12810", atlas), "Tebet Raya,", "12810")
  expect Slip.new("gg 3 kec tebet raya indah 77777 [confirmed]", atlas).status() == :ready
}

// Districts inside a name or a landmark.

test "a district that reads as a landmark is still checked against the postal code" {
  expect asked("gg 3 paling belakang tebet 10330")
    == ["The directions mention Kec. Tebet, but the rest is elsewhere. Is it Kec. Menteng?"]
  expect asked("gg 3 dekat stasiun tebet 12810").is_empty()
  expect asked("gg 3 arah tebet, kec menteng 10330").is_empty()
}

test "every district with every postal code, wherever it stands in a name" {
  atlas = sample_atlas()
  for (district, code, agree) in districts_and_codes() {
    for message in [
      "perum griya {district} blok c, {code}",
      "perum {district} indah dpn masjid {code}",
      "gg kancil {district} baru {code} no 2",
      "jl lingkar {district} no 2 {code}",
      "gg 3 no 1 {code} dekat gedung graha {district} lt 2",
    ] {
      is_shown = Slip.new(message, atlas).questions.any(question => {
        question.text.contains("Kec. {district}, but the rest is elsewhere")
      })

      expect is_shown == not agree
    }
  }
}

test "a district inside a name raises no question if another area is named" {
  expect asked("perum griya tebet blok c, 10330")
    == ["Perum. Griya Tebet mentions Kec. Tebet, but the rest is elsewhere. Is it Kec. Menteng?"]
  expect asked("perum griya tebet blok c, cikini 10330").is_empty()
  expect asked("perum menteng dalam no 2, 12870").is_empty()
}

test "a listed street that's named after another district is in doubt until an area is named" {
  row = "DKI Jakarta,Jakarta Pusat,Menteng,Cikini,10330,Jatinegara Lama\n"
  atlas = atlas_with(row)
  expect Slip.new("jl jatinegara lama no 3 10330", atlas).questions.map(question => question.text)
    == [
      "Jl. Jatinegara Lama mentions Kec. Jatinegara, but the rest is elsewhere. Is it Kec. Menteng?",
    ]
  expect Slip.new("jl jatinegara lama no 3 cikini 10330", atlas).status() == :ready
}

test "a district isn't hidden in the name of a block or a person" {
  expect asked("gg 3 blok tebet 10330")
    == ["Blok TEBET mentions Kec. Tebet, but the rest is elsewhere. Is it Kec. Menteng?"]
  expect asked("gg 3 no 1 ibu tebet 10330")
    == ["Ibu Tebet mentions Kec. Tebet, but the rest is elsewhere. Is it Kec. Menteng?"]
  expect asked("gg 3 blok tebet 12810").is_empty() and asked("gg 3 blok tebet, cikini").is_empty()
}

test "no phrase beside a district lets it go out with another district's postal code" {
  set_time_limit(120s)
  atlas = sample_atlas()
  var ready = List<Text>()
  for district in ["tebet", "pasar minggu", "kby baru"] {
    for phrase in phrases
        + ["gang", "perum", "bu", "nama", "blok", "tower", "dekat blok", "kantor kec"] {
      for pair in ["{phrase} {district}", "{district} {phrase}"] {
        if Slip.new("gg 3 no 1, {pair}, 10330", atlas).status() is :ready { ready.push(pair) }
      }
    }
  }

  expect ready == []
}

test "a district in a landmark is checked even before a word such as \"baru\"" {
  expect asked("gg 3 no 1 paling belakang tebet baru pindah 10330")
    == ["The directions mention Kec. Tebet, but the rest is elsewhere. Is it Kec. Menteng?"]
}

test "no word after a district in a landmark lets it go out with another's postal code" {
  atlas = sample_atlas()
  var ready = List<Text>()
  for landmark in ["belakang", "dekat stasiun", "dpn kantor kec", "kantor kel", "titip bu"] {
    for district in ["tebet", "pasar minggu", "kby baru", "coblong"] {
      for next in ["", "baru", "lama", "utara", "sel", "raya", "wkwk", "hijau", "2"] {
        directions = "{landmark} {district} {next}"
        if Slip.new("gg 3 no 1 10330, {directions}", atlas).status() is :ready {
          ready.push(directions)
        }
      }
    }
  }

  expect ready == []
}
