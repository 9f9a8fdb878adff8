// The name after a form's "Nama:", which may be a place's name too.
import ./helpers { asked, districts_and_codes, sample_atlas, sample_rows, summary, summary_in }
import ./slip { Slip }

test "a surname that's also a neighborhood doesn't settle the address" {
  message = "Nama: Dewi Cikini\nAlamat: jl melati no 5"
  expect summary(message)[..2] == ["IN DOUBT", "Dewi Cikini"]
  expect asked(message)
    == ["Which neighborhood is it: Kel. Tebet Barat (Kec. Tebet) or Kel. Cikini (Kec. Menteng)?"]
}

test "one that's a district is asked about if it doesn't fit" {
  message = "Nama: Dewi Tebet\nAlamat: jl melati no 5, 10330"
  expect summary(message)[..2] == ["IN DOUBT", "Dewi Tebet"]
  expect asked(message)
    == ["Dewi Tebet mentions Kec. Tebet, but the rest is elsewhere. Is it Kec. Menteng?"]
}

test "the address may follow the name on its line" {
  expect summary("Nama: Dewi jl melati no 5 tebet")[..3] == ["READY", "Dewi", "Jl. Melati No. 5"]
}

test "every area may be in a recipient's name, where it changes no place on the slip" {
  set_time_limit(120s)
  atlas = sample_atlas()
  cells = sample_rows().flat_map(row => row[..4].map(cell => Text(cell.cut('|').0)))
  areas = Set.of(cells.map(cell => Text(cell.trim_prefix("Kota ").trim_prefix("Kabupaten "))))
  for area in areas.keys() + ["Jaksel", "Kby Baru", "Tebet Cikini"] {
    for heading in ["Nama:", "Penerima :", "Nama penerima:"] {
      for name in ["Dewi {area}", "Bu Dewi {area} Putri", "{area} Dewi"] {
        // With a word after it, "Kampung" is the label of a kampung's own name.
        if name.ends_with("Kampung Melayu Putri") { continue }

        for address in ["\nAlamat: jl melati no 5", " jl melati no 5 tebet"] {
          message = "{heading} {name}{address}"
          alone = summary_in(address, atlas)
          expect (message, summary_in(message, atlas)) == (message, [alone[0], name] + alone[1..])
        }
      }
    }
  }
}

test "every district in a recipient's name is checked against every postal code" {
  atlas = sample_atlas()
  for (district, code, agree) in districts_and_codes() {
    slip = Slip.new("Penerima: Dewi {district} {code}\ngg 3 no 1", atlas)
    is_shown = slip.questions.any(question => question.text.contains("mentions Kec. {district}"))
    expect is_shown == not agree
  }
}

test "a label, a street or punctuation still ends the name, and so does an area with no colon" {
  atlas = sample_atlas()
  for rest in [
    " kel cikini",
    " kota depok",
    " kab bandung",
    ", cikini",
    "\ncikini",
    " / cikini",
    ". cikini",
    " cikini raya no 5",
    " kp melayu kecil no 3",
    " dekat cikini",
    " 10330",
  ] {
    expect (rest, Slip.new("Nama: Dewi Lestari{rest}", atlas).fields[0].name)
      == (rest, "Dewi Lestari")
  }

  expect summary("jl melati no 5 a/n dewi cikini")[..2] == ["READY", "Dewi"]
}

test "a name's heading that's alone on its line reads the next line" {
  expect summary("Nama:\nDewi Cikini\nJl. Melati no 3")[..3]
    == ["IN DOUBT", "Dewi Cikini", "Jl. Melati No. 3"]

  atlas = sample_atlas()
  alone = summary_in("jl melati no 3 tebet", atlas)
  for heading in ["Nama:", "*Kepada:*", " Nama Penerima : ", "Kpd.:", "a/n:", "To:\u{a0}"] {
    for name in ["Dewi Cikini", "Bu Siti", "Sri Mas Putih", "Éko Menteng", "Cikini"] {
      message = "jl melati no 3 tebet\n{heading}\n{name} "
      expect (message, summary_in(message, atlas)) == (message, [alone[0], name] + alone[1..])
    }
  }

  for header in ["1. ", "[09/01 08.15] Siti: "] {
    expect summary("{header}Nama:\nDewi Cikini\nJl. Melati no 3")[..2]
      == ["IN DOUBT", "Dewi Cikini"]
  }
}

test "it doesn't if that has a digit, punctuation or a label, or if the heading isn't alone" {
  atlas = sample_atlas()
  for message in [
    "Nama:\nMelati 3",
    "Nama:\nDewi, Cikini",
    "Nama:\nDewi 🏠",
    "Nama:\njl melati",
    "Nama:\nDewi kel cikini",
    "Nama:\nkode pos",
    "Nama:\nAlamat: Cikini",
    "Nama: -\nCikini",
    "Nama\nDewi Cikini",
    "no 3 Nama:\nDewi Cikini",
    "Tujuan:\nCikini",
  ] {
    fields = Slip.new(message, atlas).fields
    expect (message, fields.any(field => field.role is :recipient)) == (message, false)
  }
}

test "directions on the name's line are still directions" {
  expect summary("Nama:\nDewi dekat cikini") == ["IN DOUBT", "Dewi", "dekat cikini"]
  expect summary("Nama:\ntitip satpam") == ["IN DOUBT", "Nama; titip satpam"]
}

test "a district on the name's line is asked about if it doesn't fit" {
  expect asked("Nama:\nDewi Tebet\njl melati no 5, 10330")
    == ["Dewi Tebet mentions Kec. Tebet, but the rest is elsewhere. Is it Kec. Menteng?"]
}
