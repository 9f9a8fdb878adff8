import ./batch { Batch }
import ./helpers { drawn_orders, row_of, sample_atlas }
import ./slip { Atlas, Slip }

fn slip(message: Str) -> Slip { Slip.new(message, sample_atlas()) }

test "the Confirmed row comes after the directions and the sender" {
  found = slip("1. Bu Siti jl senopati no 4 dpn masjid cod 85k Dari: Rina [Confirmed]")
  expect found.text() == """
    To          Bu Siti
    Address     Jl. Senopati No. 4
                Kel. Senayan*, Kec. Kebayoran Baru*
                Jakarta Selatan*, DKI Jakarta*, 12190*
    COD         Rp 85.000
    Directions  dpn masjid
    Sender      Rina
    Confirmed   by phone
    From        1

    """
}

test "the mark may have any case, and isn't a direction" {
  message = "Bu Siti jl senopati no 4"
  for mark in [" [confirmed]", "[CONFIRMED]", "\n[cOnFiRmEd]", " [confirmed] [Confirmed]"] {
    found = slip("{message}{mark}")
    expect found.status() == :ready
    expect found.text() == slip(message).text() + "Confirmed   by phone\n"
  }
}

test "it needs its brackets" {
  for rest in ["sudah confirmed", "(confirmed)", "[confirmed", "[not confirmed]"] {
    found = slip("jl melati tebet, {rest}")
    expect found.status() == :in_doubt and row_of(found, "Directions") == rest
    expect row_of(found, "Confirmed") is none
  }

  expect slip("[ confirmed ]").text() == "Directions  confirmed\n"
}

fn without_row(message: Str, atlas: Atlas) -> Text {
  Slip.new(message, atlas).text().replace("Confirmed   by phone\n", "")
}

test "the mark ends no name, landmark or COD" {
  atlas = sample_atlas()
  for message in [
    "jl kayu @putih no 2 ragunan",
    "jl melati 3 seberang @jl mawar no 7 tebet",
    "jl melati 3 tebet cod @150rb",
    "Nama:\nDewi Cikini @\njl melati 3",
    "Nama: @\nDewi Cikini\njl melati 3",
    "@1. jl melati 3 kec\ntebet",
  ] {
    marked = message.replace("@", "[confirmed] ")
    expect (marked, without_row(marked, atlas))
      == (marked, without_row(message.replace("@", ""), atlas))
  }
}

test "a mark at either end of any line, or on its own, only adds its row" (seed: u64) {
  set_time_limit(120s)
  atlas = sample_atlas()
  for message in drawn_orders(seed, 3) + ["Nama:\nDewi Cikini\njl kayu putih,\nno 3"] {
    plain = Slip.new(message, atlas).text()
    for marked in [
      message.replace("\n", " [confirmed]\n") + " [confirmed]",
      "[confirmed] " + message.replace("\n", "\n[confirmed] "),
      message.replace("\n", "\n[confirmed]\n") + "\n[confirmed]",
    ] {
      expect (marked, without_row(marked, atlas)) == (marked, plain)
      expect row_of(Slip.new(marked, atlas), "Confirmed") == "by phone"
    }
  }
}

test "a mark beside a list number confirms that message, and not the one above" {
  for second in ["[confirmed] 2. gg 4", "2.[confirmed] gg 4", "2. gg 4\n[confirmed]"] {
    found = Batch.new().with_text("1. gg 3\n{second}\n3. gg 5", sample_atlas())
    expect found.messages.map(message => row_of(message.reading.slip, "Confirmed") else "")
      == ["", "by phone", ""]
  }
}
