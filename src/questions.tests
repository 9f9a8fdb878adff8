import ./helpers {
  asked, atlas_with, drawn_messages, phrases, sample_atlas, sample_rows, slip_of, summary,
}
import ./slip { Atlas, Piece, Slip }

test "a complete address raises no question" {
  expect asked("jl melati 5 tebet").is_empty()
  expect asked("kp sawah belakang masjid, ragunan").is_empty()
}

test "a street that several neighborhoods have" {
  expect asked("jl melati 5")
    == ["Which neighborhood is it: Kel. Tebet Barat (Kec. Tebet) or Kel. Cikini (Kec. Menteng)?"]
  expect asked("jl mawar 5") == ["Which neighborhood is it: Kel. Tebet Timur or Kel. Kebon Baru?"]
}

test "a short name that fits several streets" {
  expect asked("jl tebet barat no 5")
    == ["Which street is it: Jl. Tebet Barat Dalam or Jl. Tebet Barat Raya?"]
}

test "a conflict is one question, which names every side" {
  expect asked("jl mawar 5 kec tebet 10330") == [
    "Postal code 10330 conflicts with Jl. Mawar and Kec. Tebet. The list has it in Kel. Cikini (Kec. Menteng). Which is right?",
  ]
  expect asked("jl mawar 5 kec menteng 12820") == [
    "Kec. Menteng conflicts with Jl. Mawar and postal code 12820. The list has it in Jakarta Pusat. Which is right?",
  ]
}

test "a conflict is still shown beside an unlisted name" {
  expect asked("jl anyelir 5 kel antah kec tebet 10330").map(text => text.first_bytes(27))
    == ["Postal code 10330 conflicts", "Kel. Antah isn't in the pla"]
}

test "names that agree two by two, but not all together" {
  atlas = Atlas.new(PlaceList.from_csv("""
    province,city,district,neighborhood,postal_code,street
    P,C,Satu,Alfa,11111,Mawar
    P,C,Satu,Beta,22222,Melati
    P,C,Dua,Gama,22222,Mawar
    P,C,Dua,Gama,33333,Mawar
    """))
  slip = Slip.new("jl mawar 5 kec satu 22222", atlas)
  expect slip.status() == :conflict
  expect slip.questions[0].text
    == "No listed place has Jl. Mawar, Kec. Satu and postal code 22222 together. Which is wrong?"
  expect Slip.new("jl mawar 5 gama", atlas).questions[0].text
    == "Which postal code is it: 22222 or 33333?"
}

test "a name that isn't listed" {
  expect asked("jl kenanga 5 tebet 99999")
    == ["Postal code 99999 isn't in the place list. Is it 12820?"]
  expect asked("jl anyelir 5 cikini")
    == ["Jl. Anyelir isn't in the place list. Is it spelled right?"]
}

test "details that are missing or given twice" {
  expect asked("halo") == [
    "Which neighborhood and district is this in?",
    "Which street or kampung is it on?",
    "What's the house number, or a landmark beside it?",
  ]
  expect asked("jl kemuning no 5 no 7") == ["Is it No. 5 or No. 7?"]
  expect asked("jl satu 5 jl dua ragunan")
    == ["Is the street Jl. Satu or Jl. Dua? Or are these separate messages?"]
}

// Each way to write some of a name's words, in order.
fn selections_of(name: Str) -> List<List<Text>> {
  var found: List<List<Text>> = [[]]
  for word in name.words() { found += found.map(start => start + ["{word}"]) }
  found[1..]
}

const sample_titles: List<Text> = ["Jenderal", "Haji", "H.", "Prof.", "Dr.", "Ir."]

test "a ready slip adds nothing to a street but titles and a final Raya" {
  set_time_limit(120s)
  atlas = sample_atlas()
  for row in sample_rows() {
    for written in selections_of(row[5].cut('|').0) {
      for label in ["jl ", ""] {
        for rest in ["", "kel {row[3]}", "kec {row[2]}", row[4], "kel {row[3]} [street checked]"] {
          slip = Slip.new("{label}{written.join(" ")} no 4 {rest}", atlas)
          if slip.status() is not :ready { continue }
          street = slip.fields.first_where(field => field.role is :place(:street)) else continue
          shown = street.name.trim_suffix(" Raya").words().map(word => "{word}")
          added = shown.filter(
            word => not written.any(own => own.trim_suffix(".") == word.trim_suffix("."))
          )
          expect added.filter(word => not sample_titles.has(word)) == []
        }
      }
    }
  }
}

const is_it_in_senayan = "Is it in Kel. Senayan, Kec. Kebayoran Baru, Jakarta Selatan?"

test "a street alone doesn't settle an address whose directions may name another place" {
  message = "jl senopati no 4 wonokromo surabaya jawa timur"
  expect asked(message) == [is_it_in_senayan]
  expect asked("jl senopati no 4, titip satpam") == [is_it_in_senayan]

  slip = slip_of(message)
  expect slip.status() == :in_doubt and slip.text().contains("Kel. Senayan*, Kec. Kebayoran Baru*")
}

test "a street settles an address if there's only a landmark, or another listed place too" {
  expect asked("jl senopati no 4").is_empty()
  expect asked("jl senopati no 4 dpn masjid").is_empty()
  expect asked("jl senopati no 4 kby baru, titip satpam").is_empty()
}

table Remark      | text: Str                | is_landmark: Bool {
  mosque          | "dpn masjid al ikhlas"   | true
  gate            | "rumah pagar biru"       | true
  distance        | "persis 50 m dari halte" | true
  city            | "wonokromo surabaya"     | false
  city_and_mosque | "surabaya dpn masjid"    | false
  errand          | "titip satpam"           | false
}

test "any remark that isn't a landmark puts a street in doubt, until an area is named" (
  remarks: List<Remark>,
  is_on_own_line: Bool,
) {
  atlas = sample_atlas()
  separator = if is_on_own_line { "\n" } else { ", " }
  directions = remarks.map(remark => "{separator}{remark.text}").join("")
  questions =
    Slip.new("jl senopati no 4{directions}", atlas).questions.map(question => question.text)
  expect questions
    == if remarks.all(remark => remark.is_landmark) { [] } else { [is_it_in_senayan] }
  for area in ["senayan", "kby baru", "jaksel", "dki", "12190"] {
    expect Slip.new("jl senopati no 4 {area}{directions}", atlas).status() == :ready
  }
}

test "an area inside a name or a landmark doesn't confirm a street" {
  expect asked("perum griya senayan blok a jl senopati no 4, titip satpam") == [is_it_in_senayan]
  expect asked("jl senopati no 4 dekat senayan, titip satpam") == [is_it_in_senayan]
}

test "a postal code isn't taken for a name, or for the start of a phone number" {
  for ending in ["masuk gang 10330", "depan gang 10330", "pinggir jalan 10330", "ke bu 10330"] {
    expect asked("jl melati 5 kec tebet, {ending}")[0].starts_with("Postal code 10330 conflicts")
  }

  expect asked("jl melati 5 kec tebet 62115 0812-3456-7890")
    == ["Postal code 62115 isn't in the place list. Is it 12810?"]
  for phone in ["62812 3456 7890", "08123 456 7890", "+62215 551234"] {
    slip = slip_of("jl melati 5 kec tebet {phone}")
    expect slip.status() == :ready and slip.text().starts_with("To          {phone}\n")
  }
}

// The sample, with postal codes that begin as phone numbers do.
fn atlas_with_phone_like_codes() -> Atlas {
  rows = ["62115", "62812", "08123"].map(code => "P,C,Jauh,Sana {code[..3]},{code},\n")
  atlas_with(rows.join(""))
}

test "a listed code may begin a mobile number, but not take the start of the one after it" {
  atlas = atlas_with_phone_like_codes()
  for code in ["62812", "08123"] {
    slip = Slip.new("jl melati 5 kec tebet {code} 3456 789", atlas)
    expect slip.status() == :ready and slip.text().starts_with("To          {code} 3456 789\n")

    for phone in ["0812 3456 7890", "0812 34567 890", "0895 3456 78901", "62 895 3456 78901"] {
      before = Slip.new("kec tebet {code} {phone}", atlas)
      expect shows_conflict_with_tebet(before, code)
      expect before.text().starts_with("To          {phone}\n")
    }
  }
}

fn shows_conflict_with_tebet(slip: Slip, code: Str) -> Bool {
  pieces = slip.lines().flat_map(line => line.pieces)
  slip.status() is :conflict
    and pieces.has(Piece { text: "Kec. Tebet", role: :place(:district) })
    and pieces.has(Piece { text: code, role: :place(:postal_code) })
    and not slip.text().contains("*")
}

test "no phrase before or after a postal code hides its conflict" {
  atlas = atlas_with_phone_like_codes()
  for code in ["10330", "62115", "62812", "08123"] {
    for phrase in phrases + ["gang", "perumahan", "kota", "bu", "nama", "blok", "rt", "hp", "cod"] {
      expect shows_conflict_with_tebet(Slip.new("kec tebet, {phrase} {code}", atlas), code)

      // These ten digits are a mobile number, although both groups are listed.
      slip = Slip.new("kec tebet, {code} {phrase}", atlas)
      if code == "08123" and phrase is "12810" | "10330" {
        expect slip.text().starts_with("To          {code} {phrase}\n")
      } else {
        expect shows_conflict_with_tebet(slip, code)
      }
    }
  }
}

test "a conflict is shown wherever its two sides stand in a message" (seed: u64) {
  set_time_limit(120s)
  atlas = atlas_with_phone_like_codes()
  [a, b, c] = drawn_messages(seed, 3) else panic("three were drawn")
  for code in ["10330", "62115"] {
    for message in ["{a} kec tebet, {b} {code} {c}", "{a} {code} {b} kec tebet, {c}"] {
      expect shows_conflict_with_tebet(Slip.new(message, atlas), code)
    }
  }
}

test "an unlisted area with a label is asked about, even if it starts with an everyday word" {
  expect asked("jl juanda no 5 kec ujung berung 40135")
    == ["Kec. Ujung Berung isn't in the place list. Is it Kec. Coblong?"]
  expect asked("jl melati 5 kel ujung menteng")
    == ["Kel. Ujung isn't in the place list. Is it Kel. Cikini?"]
}

test "so is one on the line after its heading in a form" {
  expect asked("jl melati 5 10330\nKecamatan:\nPasar Rebo")
    == ["Kec. Pasar Rebo isn't in the place list. Is it Kec. Menteng?"]
  expect asked("jl melati 5 10330\nKota:\nSurabaya")
    == ["Kota Surabaya isn't in the place list. Is it Jakarta Pusat?"]
}

test "no area that's written with its label goes out as a direction" {
  set_time_limit(120s)
  atlas = sample_atlas()
  for label in ["kel", "desa", "kecamatan", "kota", "kab", "provinsi"] {
    for glue in [" ", ". ", ": ", ":\n", " :\n  "] {
      for first in "antah ujung pintu merah abu pojok kaki pasar taman pagar mas".words() {
        for before in [" ", "\n", " dpn masjid ", " paling belakang "] {
          // That's a landmark, which landmarks.tests covers.
          if before == " paling belakang " and label is "kel" | "desa" { continue }

          message = "jl melati 5 10330{before}{label}{glue}{first} berantah"
          is_asked = Slip.new(message, atlas).questions.any(question => {
            question.text.lower_ascii().contains("{first} berantah isn't in the place list")
          })

          expect (if is_asked { "" } else { message }) == ""
        }
      }
    }
  }
}

test "a label that's an ordinary word, or a heading with no answer, names no area" {
  for rest in [
    "sampai kelurahan belok kiri",
    "sampai kelurahan, masjid di kiri",
    "luar kota, wkwk",
    "Kota:\nCatatan: wkwk",
    "Kota:\nCOD 50000",
    "Kec:\nKota: Jakarta Pusat",
    "Kecamatan dan Kota: Jakarta Pusat",
  ] {
    expect (rest, asked("jl melati 5 10330\n{rest}")) == (rest, [])
  }
}

test "a question names three of many choices, and counts the others" {
  expect summary("gg 3 no 1 jaksel")[0] == "IN DOUBT"
  expect asked("gg 3 no 1 jaksel") == [
    "Which neighborhood is it: Kel. Tebet Barat (Kec. Tebet), Kel. Tebet Timur (Kec. Tebet), Kel. Kebon Baru (Kec. Tebet) or 9 others?",
  ]
}

test "two RTs or two RWs are both printed, and asked about" {
  for (written, label) in [("rt", "RT"), ("rw", "RW")] {
    message = "jl kemuning no 5 {written} 3 {written} 4"
    expect summary(message)[..3] == ["IN DOUBT", "Jl. Kemuning No. 5", "{label} 003 / {label} 004"]
    expect asked(message) == ["Is it {label} 003 or {label} 004?"]
  }
}

test "an unlisted street with only a district is asked for its spelling and its neighborhood" {
  message = "jl anyelir no 7 tebet"
  expect summary(message) == ["IN DOUBT", "Jl. Anyelir No. 7", "Kec. Tebet"]
  expect asked(message) == [
    "Jl. Anyelir isn't in the place list. Is it spelled right, and which neighborhood is it in?",
  ]
}
