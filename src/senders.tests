import ./helpers { asked, drawn_messages, keys, phrases, row_of, sample_atlas, slip_of, summary }
import ./slip { Atlas, Slip }

fn sender(message: Str) -> Text? { row_of(slip_of(message), "Sender") }

test "the shop's phone and area stay out of the customer's address" {
  message = """
    Pengirim: Toko Berkah 0822-1111-2222
    Jl. Raden Saleh no 9 Cikini
    Penerima: Bu Siti 0812-3456-7890
    Jl. Melati no 3
    """
  expect summary(message)[..2] == ["IN DOUBT", "Bu Siti, 0812-3456-7890"]
  expect sender(message) == "Toko Berkah 0822-1111-2222, Jl. Raden Saleh no 9 Cikini"
  expect asked(message)
    == ["Which neighborhood is it: Kel. Tebet Barat (Kec. Tebet) or Kel. Cikini (Kec. Menteng)?"]
  expect slip_of("{message} Tebet").status() == :ready
  expect slip_of("{message} Tebet 10330").status() == :conflict
  expect asked("{message} Tebet 10330")
    .any(text => text.contains("Kec. Tebet") and text.contains("10330"))
}

test "the Sender row comes after the directions, and Catatan: ends its section" {
  message = """
    *Kepada:*
    Andi Wijaya
    0813-1122-3344
    Jl. Kenanga No. 10, Tebet Timur
    *Dari:* Hijab Store Bandung
    Catatan: titip satpam
    """
  expect slip_of(message).status() == :ready
  expect slip_of(message).text() == """
    To          Andi Wijaya, 0813-1122-3344
    Address     Jl. Kenanga No. 10
                Kel. Tebet Timur, Kec. Tebet*
                Jakarta Selatan*, DKI Jakarta*, 12820*
    Directions  Catatan: titip satpam
    Sender      Hijab Store Bandung

    """
}

test "a form may say whose each field is" {
  message = """
    Nama Pengirim: Rina
    No HP Pengirim: 0822-1111-2222
    Nama Penerima: Dewi
    No HP Penerima: 0857 1111 2222
    Alamat Penerima: Jl. Melati no 3 Tebet
    """
  for written in [message, message.replace("\n", " ")] {
    expect summary(written)[..2] == ["READY", "Dewi, 0857 1111 2222"]
    expect sender(written) == "Rina, 0822-1111-2222"
      and row_of(slip_of(written), "Directions") is none
  }
}

const where_it_ends = "Where does the sender end, and who is the recipient?"

test "plain headings don't end the sender's section, so that's asked about first" {
  message = "Pengirim: Toko Berkah\nNama: Dewi\nAlamat: Jl. Melati no 3 Tebet"
  expect summary(message) == ["IN DOUBT", "Toko Berkah, Nama: Dewi, Alamat: Jl. Melati no 3 Tebet"]
  expect asked(message)[0] == where_it_ends
  expect summary(message.replace("Nama:", "Penerima:"))[..2] == ["READY", "Dewi"]

  for outside in ["Bu Siti no 3", "10330", "dpn masjid"] {
    expect asked("{outside} Dari: Rina")[0] == where_it_ends
  }

  for outside in ["jl anyelir", "gg 3", "perum griya", "jaksel", "kel antah"] {
    expect not asked("{outside} Dari: Rina").has(where_it_ends)
  }
}

test "with no colon, or in a chat's timestamp line, there's no sender" {
  for message in [
    "Jl. Melati no 3 Tebet, dari pertigaan belok kiri",
    "Jl. Melati no 3 Tebet, tanya pengirim",
    "[09/01 08.15] Budi Pengirim: Jl. Melati no 3 Tebet",
  ] {
    expect slip_of(message).status() == :ready and sender(message) is none
  }
}

test "a sender is printed as it was written" {
  for (written, printed) in [
    ("toko ABC (cab. tebet)", "toko ABC (cab. tebet)"),
    ("+62 822 1111 2222\n@toko_abc 🏠", "+62 822 1111 2222, @toko_abc 🏠"),
    ("\nRina,\n Cikini \nRina", "Rina, Cikini, Rina"),
    ("Rina\nDari: Rina", "Rina, Rina"),
    ("\n*Nama:* Rina\n*HP:* *0822*", "*Nama:* Rina, *HP:* *0822*"),
    ("*Rina*", "Rina"),
    ("\nNama Pengirim: Rina\nNo HP Pengirim: -", "Rina"),
  ] {
    expect sender("Pengirim: {written}\nTujuan: gg 3") == printed
  }
}

test "a sender is neither a landmark nor a stretch of the directions" {
  for section in ["Dari: toko dekat masjid", "Pengirim: Rina, Surabaya", "Dari:"] {
    expect asked("jl senopati no 4 {section}") == []
    expect asked("jl senopati {section}") == ["What's the house number, or a landmark beside it?"]
  }
}

const openings: List<Text> = [
  "Pengirim:", "*DARI:*", "from :", "*Nama Pengirim*:", "Alamat Pengirim:", "No. HP Pengirim:",
  "Kode Pos Pengirim:",
]

const endings: List<Text> = [
  "Penerima:", "Nama Penerima:", "*Kepada:*", "kpd:", "To:", "Tujuan:", "Alamat Penerima:",
  "No HP Penerima:", "Catatan:",
]

// All of a slip but its sender.
fn without_sender(message: Str, atlas: Atlas) -> List<Text> {
  found = Slip.new(message, atlas)
  found.lines()
      .filter(line => line.heading != "Sender")
      .flat_map(line => line.pieces.map(piece => piece.text))
    + found.questions.map(question => question.text)
}

test "whatever a sender's section says, it's all on its row and changes no other" (
  seed: u64,
  pick: u8,
) {
  set_time_limit(120s)
  atlas = sample_atlas()
  [before, drawn, after] = drawn_messages(seed, 3) else panic("three were drawn")
  opening = openings[Int(pick) % openings.size]
  rests = endings.map(ending => "{ending} {after}") + [""]
  for at, section in phrases.filter(phrase => not phrase.starts_with("cod"))
      + [drawn.replace("cod", "")] {
    rest = rests[(at + Int(pick)) % rests.size]
    message = "{before}\n{opening} Toko {section}, {rest}"
    expect (message, without_sender(message, atlas))
      == (message, without_sender("{before}\nDari: Rina\n{rest}", atlas))
    expect keys(row_of(Slip.new(message, atlas), "Sender") else "") == keys("Toko {section}")
  }
}

test "a heading may stand anywhere in a line, after any phrase" {
  set_time_limit(120s)
  atlas = sample_atlas()
  for phrase in phrases {
    for opening in ["*Dari:*", "Nama Pengirim:"] {
      message = "{phrase} {opening} {phrase} 12 Nama Penerima: Dewi"
      on_lines = "{phrase}\n{opening} {phrase} 12\nNama Penerima: Dewi"
      expect (message, Slip.new(message, atlas).text())
        == (message, Slip.new(on_lines, atlas).text())
    }
  }
}
