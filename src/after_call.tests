import ./helpers {
  asked, districts_and_codes, drawn_orders, how_much, row_of, sample_atlas, slip_of, summary,
}
import ./slip { Slip, Status }

test "a confirmed address is ready, and is printed as it was" {
  message = "Bu Siti jl melati tebet"
  expect asked(message) == ["What's the house number, or a landmark beside it?"]
  expect summary("{message} [confirmed]") == ["READY"] + summary(message)[1..] + ["by phone"]

  expect summary("Bu Ani jl mawar no 7 tebet cod 85k [Confirmed]") == [
    "READY",
    "Bu Ani",
    "Jl. Mawar No. 7",
    "Kec. Tebet",
    "Jakarta Selatan*, DKI Jakarta*",
    "Rp 85.000",
    "by phone",
  ]
  expect summary("Pak Budi jl anyelir no 2 kel sukasari [confirmed]")
    == ["READY", "Pak Budi", "Jl. Anyelir No. 2", "Kel. Sukasari", "by phone"]
}

test "the mark settles each other kind of question about an address" {
  for message in [
    "jl melati 5",
    "gg 3",
    "perum griya",
    "jaksel",
    "jl senopati no 4, titip satpam",
    "jl sunter no 4 tanjung priok",
    "jl melati no 3 no 5 tebet",
    "jl melati 3, jl mawar 7",
    "jl senopati no 4 kec tebet",
    "gg 3 no 1 cikini 12810",
    "gg 3 no 1 kec cilandak 12430",
    "gg 3 no 1 kec tebet 99999",
    "Ibu Tebet, jl raden saleh no 3",
    "jl anyelir no 2 belakang tebet 12810",
    "jl melati tebet Pengirim: Rina, Menteng 10330",
  ] {
    expect (message, asked(message).is_empty()) == (message, false)
    found = slip_of("{message} [confirmed]")
    expect (message, found.status()) == (message, Status.ready)
    expect found.spans.all(span => not span.is_disputed)
  }
}

test "a COD in doubt is still asked about" {
  expect asked("Bu Siti jl melati tebet COD [confirmed]") == [how_much]
  expect asked("jl melati tebet cod 1jt [confirmed] 200") == [how_much]
}

test "a message with no street, alley, complex or area keeps its questions" {
  expect asked("Bu Siti 0812-3456-7890").size == 3
  for message in [
    "Bu Siti 0812-3456-7890",
    "",
    "no 3 12810",
    "dekat jl mawar",
    "Dari: jl mawar 7",
  ] {
    expect asked("{message} [confirmed]") == asked(message) and not asked(message).is_empty()
  }
}

test "a district that conflicts with the postal code is still shown, and nothing else is asked" {
  for message in [
    "kec tebet 10330",
    "jl mawar tebet 10330",
    "10330 jl anyelir kel antah kec tebet",
  ] {
    found = slip_of("{message} [confirmed]")
    expect found.status() == :conflict and row_of(found, "Confirmed") == "by phone"
    expect asked("{message} [confirmed]") == asked(message).first_items(1)
  }
}

test "so is one in a name or a landmark, even beside an unlisted street" {
  message = "Perum Griya Tebet blok C no 2, 10330"
  expect asked("{message} [confirmed]") == asked(message)
  expect asked("jl anyelir no 2 belakang tebet 10330 [confirmed]")
    == ["The directions mention Kec. Tebet, but the rest is elsewhere. Is it Kec. Menteng?"]
  expect asked("{message} kec menteng [confirmed]") == []
}

test "a confirmed district and postal code are ready just if some row has them both" {
  set_time_limit(120s)
  atlas = sample_atlas()
  for (district, code, agree) in districts_and_codes() {
    for before in ["jl anyelir kec", "jl senopati no 4 kec", "jl anyelir, stasiun", "gg 3 Nama:"] {
      message = "{before} {district} {code} [confirmed]"
      expect (message, Slip.new(message, atlas).status() is :ready) == (message, agree)
    }
  }
}

test "the mark never puts a ready slip in doubt, or changes what's asked about the COD" (
  seed: u64,
) {
  set_time_limit(120s)
  atlas = sample_atlas()
  for message in drawn_orders(seed, 10) {
    [before, after] = [message, "{message} [confirmed]"].map(
      text => Slip.new(text, atlas).questions.map(question => question.text)
    ) else panic("there are two")
    expect not before.is_empty() or after.is_empty()
    expect before.filter(text => text.starts_with(how_much))
      == after.filter(text => text.starts_with(how_much))
  }
}

test "a confirmed slip is asked about its conflict first, and then about its COD" {
  message = "jl melati no 3 kec tebet indonesia 10330 cod 50rb + ongkir [confirmed]"
  found = slip_of(message)
  expect found.status() == :conflict
  expect ["COD", "Directions", "Confirmed"].map(heading => row_of(found, heading))
    == [none, "cod 50rb + ongkir", "by phone"]
  expect asked(message) == [
    "Kec. Tebet Indonesia starts with Kec. Tebet, which conflicts with postal code 10330. Which is right?",
    "{how_much} The message has Rp 50.000.",
  ]
}
