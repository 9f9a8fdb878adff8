import ./batch { Batch }
import ./helpers { batch_of, drawn_orders, row_of, sample_atlas, slip_of }
import ./slip { Atlas, Slip }

test "the Confirmed row comes after the directions and the sender" {
  found = slip_of("1. Bu Siti jl senopati no 4 dpn masjid cod 85k Dari: Rina [Confirmed]")
  expect found.text() == """
    To          Bu Siti
    Address     Jl. Senopati No. 4
                Kel. Senayan*, Kec. Kebayoran Baru*
                Jakarta Selatan*, DKI Jakarta*, 12190*
    COD         Rp 85.000
    Directions  dpn masjid
    Sender      Rina
    Confirmed   by phone
    From        1

    """
}

test "the mark may have any case, and isn't a direction" {
  message = "Bu Siti jl senopati no 4"
  for mark in [" [confirmed]", "[CONFIRMED]", "\n[cOnFiRmEd]", " [confirmed] [Confirmed]"] {
    found = slip_of("{message}{mark}")
    expect found.status() == :ready
    expect found.text() == slip_of(message).text() + "Confirmed   by phone\n"
  }
}

test "it needs its brackets" {
  for rest in ["sudah confirmed", "(confirmed)", "[confirmed", "[not confirmed]"] {
    found = slip_of("jl melati tebet, {rest}")
    expect found.status() == :in_doubt and row_of(found, "Directions") == rest
    expect row_of(found, "Confirmed") is none
  }

  expect slip_of("[ confirmed ]").text() == "Directions  confirmed\n"
}

fn without_row(message: Str, atlas: Atlas) -> Text {
  Slip.new(message, atlas).text().replace("Confirmed   by phone\n", "")
}

test "the mark ends no name, landmark or COD" {
  atlas = sample_atlas()
  for message in [
    "jl kayu @putih no 2 ragunan",
    "jl melati 3 seberang @jl mawar no 7 tebet",
    "jl melati 3 tebet cod @150rb",
    "Nama:\nDewi Cikini @\njl melati 3",
    "Nama: @\nDewi Cikini\njl melati 3",
    "@1. jl melati 3 kec\ntebet",
  ] {
    marked = message.replace("@", "[confirmed] ")
    expect (marked, without_row(marked, atlas))
      == (marked, without_row(message.replace("@", ""), atlas))
  }
}

test "a mark at either end of any line, or on its own, only adds its row" (seed: u64) {
  set_time_limit(120s)
  atlas = sample_atlas()
  for message in drawn_orders(seed, 3) + ["Nama:\nDewi Cikini\njl kayu putih,\nno 3"] {
    plain = Slip.new(message, atlas).text()
    for marked in [
      message.replace("\n", " [confirmed]\n") + " [confirmed]",
      "[confirmed] " + message.replace("\n", "\n[confirmed] "),
      message.replace("\n", "\n[confirmed]\n") + "\n[confirmed]",
    ] {
      expect (marked, without_row(marked, atlas)) == (marked, plain)
      expect row_of(Slip.new(marked, atlas), "Confirmed") == "by phone"
    }
  }
}

test "a mark beside a list number confirms that message, and not the one above" {
  for second in ["[confirmed] 2. gg 4", "2.[confirmed] gg 4", "2. gg 4\n[confirmed]"] {
    found = batch_of("1. gg 3\n{second}\n3. gg 5")
    expect found.messages.map(message => row_of(message.content.slip, "Confirmed") else "")
      == ["", "by phone", ""]
  }
}

test "the mark goes at the end, and comes off without a trace" {
  for (message, marked) in [
    ("gg 3", "gg 3 [confirmed]"),
    ("gg 3\nDari: Rina ", "gg 3\nDari: Rina  [confirmed]"),
    ("gg 3 no\n12.", "gg 3 no\n12.\n[confirmed]"),
    ("12. ", "12.  [confirmed]"),
  ] {
    expect toggled(message) == marked and toggled(marked) == message
  }
}

test "typed marks all come off, and leave no blank line and no words run together" {
  for (marked, message) in [
    ("[Confirmed] gg 3 [CONFIRMED] no 1[confirmed]", "gg 3 no 1"),
    ("gg 3[confirmed]5 [confirmed][confirmed] tebet", "gg 3 5 tebet"),
    ("[confirmed]\ngg 3\n\t[confirmed] \nno 1", "gg 3\nno 1"),
    ("[con[confirmed]firmed]", "[con firmed]"),
    ("2. [confirmed]\ngg 3", "2. \ngg 3"),
    ("[confirmed]", ""),
  ] {
    expect toggled(marked) == message
  }
}

table Scrap  | text: Str {
  mark       | "[confirmed]"
  capitals   | "[CONFIRMED]"
  half_mark  | "[confirmed"
  bracket    | "]"
  space      | " "
  unseen     | "\u{200e}"
  line_break | "\n"
  number     | "12."
  stamp      | "09/01 08.15 -"
  chat_name  | "Siti:"
  word       | "tebet"
  accent     | "é\u{301}"
}

fn texts_in(batch_text: Str, atlas: Atlas) -> List<Text> {
  Batch.new().with_text(batch_text, atlas).messages.map(message => message.content.text)
}

fn other_words(text: Str) -> List<Text> {
  words.split(text.lower_ascii().replace("[confirmed]", " ")).map(word => word.key)
}

test "toggling changes no other message, and no word but the mark" (scraps: List<Scrap>) {
  set_time_limit(120s)
  atlas = sample_atlas()
  text = "gg 1\n{scraps.map(scrap => scrap.text).join("")}\n3. gg 3"
  before = texts_in(text, atlas)
  for at, message in Batch.new().with_text(text, atlas).messages {
    changed = toggled(before[at])
    expect has_mark(changed) != has_mark(before[at])
    expect other_words(changed) == other_words(before[at])
    expect has_mark(before[at]) or toggled(changed) == before[at]
    expect texts_in("{text[..message.start]}{changed}{text[message.end..]}", atlas)
      == before[..at] + [changed].filter(left => not left.is_empty()) + before[at + 1..]
  }
}
