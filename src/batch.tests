import unicode
import ./helpers { batch_of, phrases, sample_atlas }

fn texts(text: Str) -> List<Text> { batch_of(text).messages.map(message => message.content.text) }

test "a blank line separates messages" {
  expect texts("\nsatu\ndua\n \u{a0}\n\ntiga\n") == ["satu\ndua", "tiga"]
  expect texts("").is_empty()
}

test "so does a list number or a chat timestamp" {
  expect texts("1. satu\n2) dua\n03/05\n12810. ok") == ["1. satu", "2) dua\n03/05\n12810. ok"]
  expect texts(
    "a\n[09/01 08.15] Siti: b\n[8:15 AM, 1/9/2027] Budi: c\n09/01/27 08.16 - Ani: d"
  ).size == 4
  expect texts("a\n03/05 kel. cikini - patokan: masjid\n[street checked]").size == 1
}

test "a name doesn't run on to the next message's house number" {
  for gap in ["\n\n", ",\n \n", "\n2. ", "\n[09/01 08.15] Siti: "] {
    messages = batch_of("Jl. Anyelir Ragunan{gap}No. 3").messages
    expect messages.size == 2 and messages[0].content.slip.fields[0].text() == "Jl. Anyelir"
  }
}

test "the slips are numbered, and carry their questions" {
  expect batch_of("jl kemuning 5\n\ngg 3 no 1 kec tebet 10330").slips_text() == """
    DELIVERY SLIPS
    1 ready, 0 in doubt, 1 in conflict
    * marks what was filled in from the place list.

    --- 1: READY -----------------------------------------------
    Address     Jl. Kemuning No. 5
                Kel. Pejaten Timur*, Kec. Pasar Minggu*
                Jakarta Selatan*, DKI Jakarta*, 12510*

    --- 2: CONFLICT --------------------------------------------
    Address     Gg. 3 No. 1
                Kec. Tebet
                10330
    Question    Postal code 10330 conflicts with Kec. Tebet. The list has it in Kel. Cikini (Kec. Menteng). Which is right?

    """
}

table Line | text: Str {
  blank    | ""
  street   | "jl melati 5"
  district | "tebet"
  numbered | "2. 10330"
}

fn joined(lines: [Line]) -> Text { lines.map(line => line.text).join("\n") }

test "an edited batch reads as a fresh one would" (before: List<Line>, after: List<Line>) {
  expect batch_of(joined(before)).with_text(joined(after), sample_atlas())
    == batch_of(joined(after))
}

fn visible_words(text: Str) -> List<Text> {
  unicode.words(text)
    .filter(word => not word.chars.all(unicode.is_default_ignorable))
    .map(word => "{word}")
}

test "every word of a batch is in one message" (lines: List<Text>) {
  text = lines.join("\n")
  expect visible_words(texts(text).join("\n")) == visible_words(text)
}

test "messages end where they seem to, whatever can't be seen" {
  expect texts("jl kemuning 5\n\u{200b}\ngg 3 dpn masjid").size == 2
  expect texts("1.\tjl kemuning 5\n2.\tgg 3 dpn masjid").size == 2
}

test "an RT with a house number isn't a timestamp" {
  expect texts("jl melati 10330 dpn masjid rt\n03/05 no.12 - kec: tebet").size == 1
}

test "any space or invisible character does what a plain space does between messages" {
  for blank in [
    " ",
    "\t",
    "\u{a0}",
    "\u{202f}",
    "\u{200b}",
    "\u{200e}",
    "\u{feff}",
    "\u{2060} \u{2060}",
  ] {
    for between in ["\n_\n", "\n2._", "\n2)_", "\n_2. ", "\n_[09/01/27 08.15.00] Siti: "] {
      text = "jl anyelir ragunan{between.replace("_", blank)}gg 3 no 1"
      slips = batch_of(text).messages.map(message => message.content.slip)
      plain = batch_of(text.replace(blank, " ")).messages.map(message => message.content.slip)
      expect (text, slips.size) == (text, 2)
      expect slips.map(slip => slip.text()) == plain.map(slip => slip.text())
    }
  }
}

test "only a date with a time is a timestamp" {
  for date in ["03/05", "9/1/27,"] {
    for (rest, is_time) in [
      ("08.15", true),
      ("8:15 PM", true),
      ("8:15\u{202f}a.m.", true),
      ("08.15.00", true),
      ("no.12", false),
      ("no: 12", false),
      ("12.a", false),
      ("lt.2", false),
      ("no 1.2", false),
      (".", false),
    ] {
      for line in ["{date} {rest} - kec: tebet", "[{date} {rest}] kec: tebet"] {
        expect (line, texts("jl melati\n{line}").size) == (line, if is_time { 2 } else { 1 })
      }
    }
  }
}

test "a list number needs no space before a word" {
  batch = batch_of("1.Bu Siti Jl. Mawar no 3 kebon baru\n2)Pak Budi Jl. Melati no 4 tebet")
  expect batch.messages.size == 2 and batch.count(:ready) == 2
  for at, name in ["Bu Siti", "Pak Budi"] {
    text = batch.messages[at].content.slip.text()
    expect text.starts_with("To          {name}\n") and not text.contains("Directions")
  }
}

test "a house number with its letter or its RT isn't a list number" {
  for line in ["12.A Tebet", "12.RT 03/05 Tebet"] { expect texts("jl melati\n{line}").size == 1 }
}

test "a list gives the same slips with no space after its numbers as with one" {
  atlas = sample_atlas()
  starts = phrases.filter(phrase => phrase.bytes.first_items(2).all(byte => byte.is_letter()))
  for start in starts.filter(phrase => not phrase.starts_with("rt")) + ["Éko", "RTX", "Rwanda"] {
    for number in ["2.", "2)", " 1234."] {
      [tight, spaced] = ["", " "].map(gap => {
        Batch.new().with_text("gg 3\n{number}{gap}{start} no 3 tebet", atlas).slips_text()
      }) else panic("there are two")

      expect (start, tight) == (start, spaced)
    }
  }
}

test "with no space, one letter, a number, RT and RW start no message" {
  for start in [
    "A", "a/b", "É", "A1", "B.Tebet", "RT03", "rt/rw", "Rw.5", "500", "-ab", "🏠🏠", "",
  ] {
    for number in ["12.", "12)"] {
      expect (start, texts("jl melati\n{number}{start}").size) == (start, 1)
    }
  }
}

test "the slips' heading has the total of the ready ones, and they're still known for slips" {
  slips = batch_of(
    "jl senopati no 4 cod 150rb\n\njl melati no 3 tebet COD 1,2jt\n\njl mawar no 7 tebet cod 85.000"
  ).slips_text()
  expect slips.starts_with("""
    DELIVERY SLIPS
    2 ready, 1 in doubt, 0 in conflict
    * marks what was filled in from the place list.
    COD on ready slips: Rp 1.350.000

    --- 1: READY
    """)
  expect are_slips(slips) and slips.contains("\nCOD         Rp 85.000\n")
  expect not batch_of("jl mawar no 7 tebet cod 85.000").slips_text().contains("COD on")
}

table Order | text: Str                            | collected: Int {
  plain     | "jl senopati 4"                      | 0
  small     | "jl senopati 4 cod 1k"               | 1_000
  large     | "jl senopati 4 cod 99.999.999"       | 99_999_999
  twice     | "cod 12,5rb jl senopati 4 COD 12500" | 12_500
  senders   | "jl senopati 4 Dari: Ani cod 1,25jt" | 1_250_000
  differing | "jl senopati 4 cod 5k cod 6k"        | 0
  in_doubt  | "jl melati 4 cod 7k"                 | 0
  conflict  | "jl melati 4 tebet 10330 cod 8k"     | 0
}

test "the total in the slips file is the sum of the COD rows under READY" (orders: List<Order>) {
  slips = batch_of(orders.map(order => order.text).join("\n\n")).slips_text()
  var is_ready = false, total = 0, rows = 0
  for line in slips.lines() {
    if line.starts_with("--- ") { is_ready = line.contains("READY") }
    amount = line.cut_text("Rp ").1 else continue
    if line.starts_with("COD on") {
      total = amount.replace(".", "").to_int() else panic("{line}")
    }

    if line.starts_with("COD  ") and is_ready {
      rows += amount.replace(".", "").to_int() else panic("{line}")
    }
  }

  expect total == rows and total == orders.sum(order => order.collected)
}
