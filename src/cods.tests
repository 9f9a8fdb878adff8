import ./answers { answers_for }
import ./batch { Batch }
import ./helpers {
  applied, asked, drawn_messages, drawn_orders, how_much, phrases, row_of, sample_atlas, slip_of,
  summary,
}
import ./slip { Slip }

fn order(rest: Str) -> Slip { slip_of("Bu Siti jl melati no 3 tebet {rest}") }

// The status, and the COD and Directions rows.
fn cash_rows(found: Slip) -> List<Text> {
  [Text(found.status().title), row_of(found, "COD") else "", row_of(found, "Directions") else ""]
}

test "a whole order has its COD after the address, even from the sender's section" {
  found = slip_of("""
    Penerima: Dewi Lestari
    HP: 0857 1111 2222
    Alamat: Jl. Melati no 3 Tebet
    Pengirim: Toko Berkah
    COD: Rp 125.000
    HP: 0822-1111-2222
    """)
  expect found.status() == :ready and found.text() == """
    To          Dewi Lestari, 0857 1111 2222
    Address     Jl. Melati No. 3
                Kel. Tebet Barat*, Kec. Tebet
                Jakarta Selatan*, DKI Jakarta*, 12810*
    COD         Rp 125.000
    Sender      Toko Berkah, HP: 0822-1111-2222

    """
}

test "each way to write a COD gives its amount" {
  for (amount, ways) in [
    ("150.000", "cod 150000|COD Rp150.000,-|cod 150,000|cod 150 ribu|cod 150rb, COD: 150.000"),
    ("150.000", "*COD:* Rp. 150.000,00|cod150K|(Cod : *rp 0,15 juta*)|cod\u{a0}150000,-"),
    ("1.250.000", "cod 1,25jt|cod 1250rb"),
    ("12.500", "cod 12.5k"),
    ("75.000", "cod 75000"),
    ("12.810", "cod 12.810"),
    ("62.800.000", "cod 62.800.000|cod 62800000"),
  ] {
    for written in ways.split('|') {
      expect (written, cash_rows(order(written))) == (written, ["READY", "Rp {amount}", ""])
    }
  }
}

test "other prices, counts and distances stay directions" {
  for rest in ["ongkir 10rb", "2 paket", "1500 m dari masjid", "🙏"] {
    expect cash_rows(order("cod 150rb {rest}")) == ["READY", "Rp 150.000", rest]
  }

  expect cash_rows(order("cod 150rb\n10rb ongkir")) == ["READY", "Rp 150.000", "10rb ongkir"]
}

test "a COD that's denied is a direction" {
  for rest in ["non COD", "Non-COD", "bukan cod", "tidak COD", "tanpa cod 150rb", "COD: tidak"] {
    expect cash_rows(order(rest)) == ["READY", "", rest]
  }

  expect cash_rows(order("*COD:* -\n150rb lunas")) == ["READY", "", "COD; 150rb lunas"]
  expect cash_rows(order("COD: -")) == ["READY", "", "COD"]
  expect cash_rows(order("asuransi: tidak\nCOD 150rb"))
    == ["READY", "Rp 150.000", "asuransi: tidak"]
  expect summary("[09/01 08.15] Toko COD: jl melati no 3 tebet")[0] == "READY"
}

test "a COD in doubt keeps its words, and is asked about with its amounts" {
  for (amounts, ways) in [
    ("", "COD|cod 150|cod 1.250rb|cod 150.000,50|cod 100jt|cod 1500rbu|cod 1jt200|COD: - 150rb"),
    ("", "cod tidak|cod ya 150rb|cod 1500 m dari masjid|cod 150-160rb"),
    ("Rp 1.000.000 and Rp 200.000", "cod 1jt 200rb|cod 1jt200rb"),
    ("Rp 150.000", "cod 150rb + ongkir|cod 150rb (+ongkir)|cod 150rb, cod"),
    ("Rp 150.000 and Rp 160.000", "cod 150rb, cod 160rb|cod 150rb - 160rb|cod 150rb/Rp 160.000"),
    ("Rp 150.000 and Rp 20.000", "cod 150rb 20000|cod 150rb + 20000|cod 150rb, cod 20000"),
  ] {
    question = if amounts.is_empty() { how_much } else { "{how_much} The message has {amounts}." }
    for written in ways.split('|') {
      found = order(written)
      expect (written, cash_rows(found)) == (written, ["IN DOUBT", "", written])
      expect (written, found.questions.map(each => each.text)) == (written, [question])
    }
  }

  expect cash_rows(order("cod\n150rb")) == ["IN DOUBT", "", "cod; 150rb"]
  expect cash_rows(order("cod 150rb\n+ ongkir")) == ["IN DOUBT", "", "cod 150rb; ongkir"]
}

test "two or three digits after the millions put a COD in doubt" {
  for written in [
    "cod 1jt 200",
    "cod 1 juta 50",
    "COD: Rp 1,5 JT 050",
    "cod 1jt 12 paket",
    "cod 1jt 200 m",
    "cod 1jt, cod 1jt 200",
  ] {
    found = order(written)
    expect (written, cash_rows(found)) == (written, ["IN DOUBT", "", written])
    expect found.questions is [only] and only.text.starts_with(how_much)
  }

  for rest in ["cod 1jt \u{a0}200", "cod 1jt 625 0812-3456-7890", "Dari: Rina cod 1jt 200"] {
    expect order(rest).questions.map(each => each.text) == [how_much]
  }
}

test "but not other digits, a distance or a phone number" {
  for rest in [
    "2 paket", "200 m dari masjid", "50 meter", "10,5 km dari pasar", "3 rumah dari ujung",
  ] {
    expect cash_rows(order("cod 1jt {rest}")) == ["READY", "Rp 1.000.000", rest]
  }

  for written in ["cod 1jt, 200", "cod 1jt\n200", "cod 1jt. 200", "cod 1000rb 200"] {
    expect (written, cash_rows(order(written))) == (written, ["READY", "Rp 1.000.000", "200"])
  }

  for phone in ["021 555 1234", "62 812 3456 7890", "+62 812 3456 7890", "081 234 567 890"] {
    found = order("cod 1jt {phone}")
    expect row_of(found, "To") == "Bu Siti, {phone}"
    expect cash_rows(found) == ["READY", "Rp 1.000.000", ""]
  }
}

test "in a sender's section it stays there, and a postal code raises no conflict" {
  for written in ["cod 150rb + ongkir", "cod 10330"] {
    found = order("Dari: Rina {written} Cikini")
    expect cash_rows(found) == ["IN DOUBT", "", ""]
    expect row_of(found, "Sender") == "Rina {written} Cikini"
  }
}

test "a phone number or a listed postal code is never the amount" {
  for phone in [
    "0812-3456-7890", "6281 2345 6789", "+62 812 3456 7890", "021 555 1234", "6221 555 1234",
  ] {
    found = order("cod {phone}")
    expect row_of(found, "To") == "Bu Siti, {phone}" and cash_rows(found) == ["IN DOUBT", "", "cod"]
    expect found.questions.map(each => each.text) == [how_much]
  }

  conflict = order("cod 10330")
  [first, last] = conflict.questions.map(each => each.text) else panic("there are two")
  expect conflict.status() == :conflict and first.contains("Kec. Tebet") and first.contains("10330")
  expect last == how_much
}

test "and neither is lost or taken for a second amount after one" {
  for (written, amount) in [("150rb", "150.000"), ("150.000", "150.000"), ("628000", "628.000")] {
    for glue in [" ", ",", ", ", "\n"] {
      for phone in ["0812-3456-7890", "+62 812 3456 7890", "081234567890"] {
        found = order("cod {written}{glue}{phone}")
        expect (written, glue, row_of(found, "To")) == (written, glue, "Bu Siti, {phone}")
        expect cash_rows(found) == ["READY", "Rp {amount}", ""]
      }

      // These ten digits are a mobile number.
      if written == "628000" and glue == " " { continue }
      expect cash_rows(order("cod {written}{glue}10330")) == ["CONFLICT", "Rp {amount}", ""]
    }
  }
}

test "a COD is neither a landmark nor a stretch of the directions" {
  expect asked("jl senopati no 4 cod 150rb") == []
    and asked("jl senopati dpn masjid, cod 150rb") == []
  expect asked("jl senopati cod 150rb") == ["What's the house number, or a landmark beside it?"]
  expect summary("jl kayu putih cod 150rb no 3 ragunan")[..2] == ["READY", "Jl. Kayu Putih No. 3"]
}

test "no phrase takes in a COD, or is read differently for one" {
  set_time_limit(120s)
  atlas = sample_atlas()
  for phrase in phrases.filter(phrase => not phrase.starts_with("cod"))
      + ["masuk gang", "ya kak", "Nama:", "jl raya", "blok", "Nama:\nDewi", "Kota:\n"] {
    found = Slip.new("{phrase} cod 85k", atlas)
    expect (phrase, row_of(found, "COD")) == (phrase, "Rp 85.000")
    if phrase.has('\n') { continue }
    expect (phrase, found.fields.filter(field => field.role is not :cod(_)))
      == (phrase, Slip.new(phrase, atlas).fields)
  }
}

test "no name takes in the word that denies a COD" {
  for before in ["jl melati no 3 kec tebet", "tebet no 3 jl melati", "jl melati 3 tebet Bu Siti"] {
    for denial in ["non COD", "tanpa cod 150rb"] {
      expect cash_rows(slip_of("{before} {denial}")) == ["READY", "", denial]
    }
  }

  expect cash_rows(order("Kel:\nnon COD")) == ["READY", "", "Kel; non COD"]
}

test "the COD row has the amount that was written, wherever it stands" (amount: Rupiah, seed: u64) {
  set_time_limit(120s)
  atlas = sample_atlas()
  [before, after] =
    drawn_messages(seed, 2).map(text => text.replace("cod", "")) else panic("two were drawn")
  commas = amount.with_commas()
  dots = commas.replace(",", ".")
  thousands = amount / 1_000
  for (written, printed) in [
    (commas, dots),
    ("Rp{dots},-", dots),
    ("{dots},00", dots),
    ("{thousands} rb", "{thousands.with_commas().replace(",", ".")}.000"),
  ] {
    // Five digits before "rb" may be a listed postal code.
    if atlas.list.places.any(place => written == "{place.name} rb") { continue }
    for start in [before, "Dari: {before}"] {
      message = "{start} COD {written}\n{after}"
      expect (message, row_of(Slip.new(message, atlas), "COD")) == (message, "Rp {printed}")
    }
  }
}

test "a COD fee isn't collected in place of the bill" {
  bill = "\nHarga: 150.000\nBiaya COD: 3.000\nTotal bayar: 153.000"
  for mark in ["", " [confirmed]"] {
    found = order("{bill}{mark}")
    expect cash_rows(found)
      == ["IN DOUBT", "", "Harga: 150.000; Biaya COD: 3.000; Total bayar: 153.000"]
    expect found.questions.map(each => each.text) == ["{how_much} The message has Rp 3.000."]
  }

  expect cash_rows(order("\nBiaya admin COD 3rb")) == ["IN DOUBT", "", "Biaya admin COD 3rb"]
}

test "no name takes in the words that head a fee" {
  for before in ["jl melati no 3 kec tebet", "tebet no 3 jl melati", "jl melati 3 tebet Bu Siti"] {
    expect cash_rows(slip_of("{before} biaya admin cod 3rb"))
      == ["IN DOUBT", "", "biaya admin cod 3rb"]
  }
}

test "a fee that isn't the COD's leaves it alone" {
  expect cash_rows(order("\nBiaya: 3.000\nCOD: 153.000")) == ["READY", "Rp 153.000", "Biaya: 3.000"]
  for glue in ["\n", ", ", ": "] {
    expect cash_rows(order("bebas biaya{glue}COD 153rb")) == ["READY", "Rp 153.000", "bebas biaya"]
  }
}

table Fee | heading: Str {
  cost    | "biaya cod"
  fare    | "Ongkos  COD:"
  english | "FEE\tCod Rp"
  admin   | "*Biaya Admin COD:*"
  service | "layanan\u{a0}COD"
}

test "a fee is never collected, in any order, with the mark or after any answer" (
  fee: Fee,
  seed: u64,
) {
  set_time_limit(120s)
  atlas = sample_atlas()
  [before, after] = drawn_orders(seed, 2) else panic("two were drawn")
  for start in [
    before,
    "jl melati no 3 tebet",
    "jl melati no 3 kec antah",
    "jl mawar 7\nperum griya",
  ] {
    message = "{start} {fee.heading} 7.777\n{after}"
    address = atlas.address_in(message)
    answered = Slip.new(message, atlas).questions
      .flat_map(
        question => answers_for(atlas.list, message, address, question.topic).first_items(2)
      )
      .map(choice => applied(message, choice))
    for text in [message, "{message} [confirmed]"] + answered {
      batch = Batch.new().with_text(text, atlas)
      [with_fee] = batch.messages.filter(each => each.content.text.contains("7.777"))
        else panic("the fee is in one message")
      expect (text, row_of(with_fee.content.slip, "COD")) == (text, none)
      expect (text, with_fee.status() is :ready) == (text, false)
    }
  }
}
