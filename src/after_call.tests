import ./helpers {
  asked, atlas_with, drawn_orders, how_much, row_of, sample_atlas, sample_rows, slip_of, summary,
}
import ./slip { Slip, Status }

test "a confirmed address is ready, and is printed as it was" {
  message = "Bu Siti jl melati tebet"
  expect asked(message) == ["What's the house number, or a landmark beside it?"]
  expect summary("{message} [confirmed]") == ["READY"] + summary(message)[1..] + ["by phone"]

  expect summary("Bu Ani jl mawar no 7 tebet cod 85k [Confirmed]") == [
    "READY",
    "Bu Ani",
    "Jl. Mawar No. 7",
    "Kec. Tebet",
    "Jakarta Selatan*, DKI Jakarta*",
    "Rp 85.000",
    "by phone",
  ]
  expect summary("Pak Budi jl anyelir no 2 kel sukasari [confirmed]")
    == ["READY", "Pak Budi", "Jl. Anyelir No. 2", "Kel. Sukasari", "by phone"]
}

test "the mark settles each other kind of question about an address" {
  for message in [
    "jl melati 5",
    "gg 3",
    "perum griya",
    "jaksel",
    "jl senopati no 4, titip satpam",
    "jl sunter no 4 tanjung priok",
    "jl melati no 3 no 5 tebet",
    "jl melati 3, jl mawar 7",
    "jl senopati no 4 kec tebet",
    "gg 3 no 1 cikini 12810",
    "gg 3 no 1 kec cilandak 12430",
    "gg 3 no 1 kec tebet 99999",
    "Ibu Tebet, jl raden saleh no 3",
    "jl anyelir no 2 belakang tebet 12810",
    "jl melati tebet Pengirim: Rina, Menteng 10330",
  ] {
    expect (message, asked(message).is_empty()) == (message, false)
    found = slip_of("{message} [confirmed]")
    expect (message, found.status()) == (message, Status.ready)
    expect found.spans.all(span => not span.is_disputed)
  }
}

test "a COD in doubt is still asked about" {
  expect asked("Bu Siti jl melati tebet COD [confirmed]") == [how_much]
  expect asked("jl melati tebet cod 1jt [confirmed] 200") == [how_much]
}

test "a message with no street, alley, complex or area keeps its questions" {
  expect asked("Bu Siti 0812-3456-7890").size == 3
  for message in [
    "Bu Siti 0812-3456-7890",
    "",
    "no 3 12810",
    "dekat jl mawar",
    "Dari: jl mawar 7",
  ] {
    expect asked("{message} [confirmed]") == asked(message) and not asked(message).is_empty()
  }
}

test "a district that conflicts with the postal code is still shown, and nothing else is asked" {
  for message in [
    "kec tebet 10330",
    "jl mawar tebet 10330",
    "10330 jl anyelir kel antah kec tebet",
  ] {
    found = slip_of("{message} [confirmed]")
    expect found.status() == :conflict and row_of(found, "Confirmed") == "by phone"
    expect asked("{message} [confirmed]") == asked(message).first_items(1)
  }
}

test "so is one in a name or a landmark, even where another question used to stand in for it" {
  message = "Perum Griya Tebet blok C no 2, 10330"
  expect asked("{message} [confirmed]") == asked(message)
  expect asked("jl anyelir no 2 belakang tebet 10330 [confirmed]")
    == ["The directions mention Kec. Tebet, but the rest is elsewhere. Is it Kec. Menteng?"]
  expect asked("{message} kec menteng [confirmed]") == []
}

test "a confirmed district and postal code are ready just if some row has them both" {
  set_time_limit(120s)
  (atlas, rows) = (sample_atlas(), sample_rows())
  for district in Set.of(rows.map(row => row[2])) {
    for code in Set.of(rows.map(row => row[4])) {
      agree = rows.any(row => row[2] == district and row[4] == code)
      for before in [
        "jl anyelir kec",
        "jl senopati no 4 kec",
        "jl anyelir, stasiun",
        "gg 3 Nama:",
      ] {
        message = "{before} {district} {code} [confirmed]"
        expect (message, Slip.new(message, atlas).status() is :ready) == (message, agree)
      }
    }
  }
}

test "the mark never puts a ready slip in doubt, or changes what's asked about the COD" (
  seed: u64,
) {
  set_time_limit(120s)
  atlas = sample_atlas()
  for message in drawn_orders(seed, 10) {
    [before, after] = [message, "{message} [confirmed]"].map(
      text => Slip.new(text, atlas).questions.map(question => question.text)
    ) else panic("there are two")
    expect not before.is_empty() or after.is_empty()
    expect before.filter(text => text.starts_with(how_much))
      == after.filter(text => text.starts_with(how_much))
  }
}

// Whether one of the slip's questions sets this district against this postal code.
fn asks_about(found: Slip, district: Str, code: Str) -> Bool {
  found.questions.any(question => {
    (sides, _) = question.text.cut_text(" The list has it")
    sides.contains("Kec. {district}") and sides.contains("postal code {code}")
  })
}

test "one more word after a district doesn't hide its conflict" {
  for message in [
    "jl melati no 3 10330 kec tebet indonesia [confirmed]",
    "jl melati no 3 10330 kec tebet indonesia",
    "jl melati no 3 kec tebet Siti Aminah 10330 [confirmed]",
    "jl melati no 3 kel cikini kec tebet indonesia 10330 [confirmed]",
  ] {
    found = slip_of(message)
    expect (message, found.status()) == (message, Status.conflict)
    expect asks_about(found, "Tebet", "10330")
  }
}

test "any other district or postal code that the list lacks is no such conflict" {
  for message in [
    "jl melati no 3 12810 kec tebet indonesia",
    "jl rasamala raya no 3 kec menteng dalam 12870",
    "jl rasamala raya no 3 kec menteng dlm indonesia 12870",
    "jl melati no 3 kec sukasari 10330",
    "jl melati no 3 kec pasar rebo 10330",
    "jl melati no 3 kec tebt 10330",
    "jl melati no 3 kec tebet indonesia 99999",
  ] {
    expect (message, slip_of("{message} [confirmed]").status()) == (message, Status.ready)
  }
}

test "whatever runs on from a district, it's set against the postal code just if no row has both" {
  set_time_limit(120s)
  (atlas, rows) = (sample_atlas(), sample_rows())
  for district in Set.of(rows.map(row => row[2])) {
    for code in Set.of(rows.map(row => row[4])) {
      agree = rows.any(row => row[2] == district and row[4] == code)
      for form in [
        "kec _ indonesia",
        "jl senopati no 4 kel cikini Kecamatan: _ Siti Aminah",
        "jl anyelir, _ tengah",
        "kec antah, dekat stasiun tebet, kec _ raya",
      ] {
        written = form.replace("_", district)
        for mark in ["", " [confirmed]"] {
          for message in ["{written} {code}{mark}", "{code} {written}{mark}"] {
            found = Slip.new(message, atlas)
            expect (message, asks_about(found, district, code)) == (message, not agree)
            expect (message, found.status() is :ready) == (message, agree and not mark.is_empty())
          }
        }
      }
    }
  }
}

test "the longest district that it starts with is named, with each postal code that conflicts" {
  expect asked("gg 3 10330 kec tbt indonesia 12810 40135 [confirmed]") == [
    "Kec. Tbt Indonesia starts with Kec. Tebet, which conflicts with postal code 10330. Which is right?",
    "Kec. Tbt Indonesia starts with Kec. Tebet, which conflicts with postal code 40135. Which is right?",
  ]

  atlas = atlas_with("P,C,Tebet Raya,Sana,77777,\n")
  expect asks_about(Slip.new("gg 3 kec tebet raya indah 12810", atlas), "Tebet Raya,", "12810")
  expect Slip.new("gg 3 kec tebet raya indah 77777 [confirmed]", atlas).status() == :ready
}

test "a confirmed slip is asked about its conflict first, and then about its COD" {
  message = "jl melati no 3 kec tebet indonesia 10330 cod 50rb + ongkir [confirmed]"
  found = slip_of(message)
  expect found.status() == :conflict
  expect ["COD", "Directions", "Confirmed"].map(heading => row_of(found, heading))
    == [none, "cod 50rb + ongkir", "by phone"]
  expect asked(message) == [
    "Kec. Tebet Indonesia starts with Kec. Tebet, which conflicts with postal code 10330. Which is right?",
    "{how_much} The message has Rp 50.000.",
  ]
}
