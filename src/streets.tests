// Streets whose names have single letters or initials.
import ./helpers { asked, atlas_with, choices_for, sample_atlas, summary, summary_in }
import ./slip { Slip }

test "a street of one letter is kept as written, and asked about" {
  message = "jl k no 5 tebet"
  expect summary(message)[..2] == ["IN DOUBT", "Jl. K No. 5"]
  expect asked(message) == ["Is it Jl. Kenanga?"]
  expect choices_for(message, sample_atlas()).map(choice => choice.title)
    == ["Jl. Kenanga (Kel. Tebet Timur)", "Keep Jl. K: I've checked it"]
}

test "it's ready if it's listed so, and a letter is still spelled out in a longer name" {
  atlas = atlas_with("DKI Jakarta,Jakarta Selatan,Tebet,Kebon Baru,12830,K")
  expect summary_in("jl k no 5 tebet", atlas)[..3]
    == ["READY", "Jl. K No. 5", "Kel. Kebon Baru*, Kec. Tebet"]
  expect summary("Jl. T. Umar no 3 Menteng")[..2] == ["READY", "Jl. Teuku Umar No. 3"]
}

test "one letter is printed as that letter, and is ready only if it's a listed street's name" {
  for letter in "ABCDEFGHIJKLMNOPQRSTUVWXYZ".chars {
    for name in ["_", "_anga", "_ Raya", "Haji _", "Prof. Dr. _anga", "Kenanga|_", "Haji", "5"] {
      street = name.replace("_", "{letter}")
      atlas = atlas_with("Pulau,Bandar,Jauh,Sana,99999,{street}")
      for form in ["jl _ no 5 jauh", "Jalan _. 5, 99999", "_ no 5 kel sana"] {
        message = form.replace("_", "{letter.lower_ascii()}")
        slip = Slip.new(message, atlas)
        shown = slip.fields.first_where(field => field.role is :place(:street))?.name
        expect (message, street, shown else "{letter}") == (message, street, "{letter}")
        expect (message, street, slip.status() is :ready) == (message, street, name == "_")
      }
    }
  }
}

const cawang = "DKI Jakarta,Jakarta Timur,Kramat Jati,Cawang,13630"

test "Jl. D.I. Panjaitan is found with or without its dots" {
  atlas = atlas_with("{cawang},D.I. Panjaitan")
  for initials in ["DI.", "DI", "D.I."] {
    expect summary_in("Jl. {initials} Panjaitan no 3 Cawang", atlas)[..2]
      == ["READY", "Jl. D.I. Panjaitan No. 3"]
  }
}

const initials_spellings: List<Text> = ["D.I.", "DI", "DI.", "di", "D. I.", "D I"]

test "an address is the same however the message and the list write DI" {
  for listed_name in ["_ Panjaitan", "Mayjen _ Panjaitan Raya"] {
    for listed in initials_spellings {
      street = listed_name.replace("_", listed)
      atlas = atlas_with("{cawang},{street}")
      for (form, house) in [
        ("jl _ panjaitan no 3", "Jl. {street} No. 3"),
        ("Jalan _ Pjtn 3 cawang", "Jl. {street} No. 3"),
        ("jl {listed_name} cawang no 3", "Jl. {street} No. 3"),
        ("jl _ panjaitan dpn masjid, cawang", "Jl. {street}"),
        ("{listed_name} no 3 cawang", "Jl. {street} No. 3"),
        ("perum permata biru, jl _ panjaitan no 3", "Perum. Permata Biru Jl. {street} No. 3"),
        ("gg 3 cawang, seberang jl _ panjaitan no 7", "Gg. 3"),
      ] {
        for written in initials_spellings {
          message = form.replace("_", written)
          expect (message, summary_in(message, atlas)[..2]) == (message, ["READY", house])
        }
      }
    }
  }
}

test "listing such a street changes nothing where \"di\" means \"at\"" {
  plain = sample_atlas()
  for listed in initials_spellings {
    atlas = atlas_with("{cawang},{listed} Panjaitan")
    for remark in [
      "jalan di depan masjid",
      "jl di. sebelah pasar",
      "jalan di",
      "di ujung no 3",
      "di pt 3",
    ] {
      message = "jl melati no 3 tebet, {remark}"
      expect summary_in(message, atlas) == summary_in(message, plain)
    }
  }
}

test "DI is no title, so a street without it is asked about" {
  for listed in initials_spellings {
    expect summary_in("jl panjaitan no 3 cawang", atlas_with("{cawang},{listed} Panjaitan"))[..2]
      == ["IN DOUBT", "Jl. Panjaitan No. 3"]
  }
}
