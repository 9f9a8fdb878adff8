import ./helpers {
  applied, atlas_with, choices_for, drawn_messages, drawn_orders, phrases, row_of, sample_atlas,
  sample_rows, slip_of,
}
import ./slip { Atlas, Slip }
import ./vocabulary { Role }
import ./words

// The message as each answer would leave it.
fn outcomes(message: Str) -> List<Text> {
  choices_for(message, sample_atlas()).map(choice => applied(message, choice))
}

test "choosing among streets that share a name" {
  expect outcomes("jl melati 5 ") == ["jl melati 5, Kel. Tebet Barat", "jl melati 5, Kel. Cikini"]
}

test "neighborhoods that share a name are written with their districts" {
  expect outcomes("gg 3 sukamaju pagar biru").last()
    == "gg 3 Kel. Sukamaju, Kec. Cilodong, pagar biru"
}

test "either side of a conflict can give way" {
  expect choices_for("jl melati 5 kec tebet 10330", sample_atlas()).map(choice => choice.title)
    == ["Change 10330 to 12810", "Change Kec. Tebet to Kec. Menteng"]
}

test "a misspelled street can be corrected, or kept" {
  expect outcomes("jl mlatie 5 cikini")
    == ["Jl. Melati 5 cikini", "jl mlatie 5 cikini [street checked]"]
  expect outcomes("gg 3 kec tebt") == ["gg 3 Kec. Tebet"]
}

test "lines that were pasted together can be separated" {
  expect outcomes("jl melati 5\njl mawar 6") == ["jl melati 5\n\njl mawar 6"]
}

test "every answer leads to a ready slip within three questions" {
  var open: List<Text> = [
    "jl melati 5",
    "jl mawar 5 10330",
    "jl tebet barat no 5",
    "gg 3 no 1 jabar",
    "jl anyelir 5 kec tebet",
    "gg 3 no 1 kel sukamaju",
    "gg 3 no 1 kec tebet 99999",
    "jl kemuning 5 jakarta barat",
    "gg 3 no1menteng40135 wkwk",
    "gg 3 paling belakang tebet 10330",
    "perum griya tebet blok c no 2, 10330",
    "jl anyelir tebet no 2, 10330",
    "jl tebet raya no 4 tebet",
    "jl tebet dalam no 4 jaksel",
    "jl sunter no 4 jakut",
    "jl a yani 9 wonokromo surabaya,",
  ]
  atlas = sample_atlas()
  for _ in 0..3 {
    expect open.all(message => not outcomes(message).is_empty())
    open =
      open.flat_map(outcomes).filter(message => Slip.new(message, atlas).status() is not :ready)

    // A kept street with no area leaves the list nothing to offer, so the area has to be typed.
    for edit message in open {
      if message == "jl tebet barat no 5 [street checked]" { message += ", tebet" }
    }
  }

  expect open == []
}

test "part of a listed street's name can be made whole, or kept" {
  expect outcomes("Jl. Tebet Raya no 4 Tebet")
    == ["Jl. Tebet Barat Raya no 4 Tebet", "Jl. Tebet Raya no 4 Tebet [street checked]"]
  expect slip_of("Jl. Tebet Barat Raya no 4 Tebet").status() == :ready
}

// The sample, with a street whose name ends in a digit, and a neighborhood with brackets.
fn wider_atlas() -> Atlas {
  atlas_with("Jawa Barat,Kota Depok,Cilodong,Kalibaru (Lama),16414,Anyelir 2\n")
}

test "an answer leaves a form's heading, and doesn't run into the house number" {
  expect outcomes("Alamat: jl mlatie 5 cikini")[0] == "Alamat: Jl. Melati 5 cikini"

  atlas = wider_atlas()
  message = "jl anyelir5 16414"
  choices = answers_for(atlas.list, message, atlas.address_in(message), :unlisted(0))
  expect applied(message, choices[0]) == "Jl. Anyelir 2 5 16414"
}

fn written_words(text: Str) -> List<Text> {
  words.split(text).map(word => "{text[word.start..word.end]}")
}

// The stretches of the message's words that an answer may replace: none at its very end, or those
// of one place that the question is about, or the first few of an unlisted one's.
fn replaceable(slip: Slip, address: Address, topic: Topic) -> List<(Size, Size)> {
  var stretches = List<(Size, Size)>(), from = 0
  for at, part in address.parts {
    is_asked = match topic {
      :conflict(sides) => sides.has(at)
      :unlisted(subject) | :partial(subject) => at == subject
      :which(level) => slip.fields[at].role == :place(level)
      :several_addresses | :detail => false
    }

    heading_size = if part.words[0].key == "alamat" { 1 } else { 0 }
    if is_asked and part.role is :place(_) {
      label_size = part.words.count(word => word.start < part.start)
      fewest = if part.places.is_empty() { label_size + 1 } else { part.words.size }
      for size in fewest..=part.words.size { stretches.push((from + heading_size, from + size)) }
    }

    from += part.words.size
  }

  stretches + [(from, from)]
}

// The answers to any of its questions that change another word, or add one that isn't offered.
fn harmful_outcomes(message: Str, atlas: Atlas) -> List<Text> {
  slip = Slip.new(message, atlas)
  address = atlas.address_in(message)
  before = written_words(message)
  var harmful = List<Text>()
  for question in slip.questions {
    for choice in answers_for(atlas.list, message, address, question.topic) {
      outcome = applied(message, choice)
      added = if question.topic is :several_addresses { [] } else { written_words(choice.text) }
      keeps_others = replaceable(slip, address, question.topic)
        .any(((from, to)) => written_words(outcome) == before[..from] + added + before[to..])
      is_offered = added == ["street", "checked"]
        or added.first_items(2).all(word => written_words(choice.title).has(word))
      if not keeps_others or not is_offered { harmful.push("{message} => {outcome}") }
    }
  }

  harmful
}

test "an answer keeps every other word, whatever touches the place that it changes" {
  set_time_limit(120s)
  atlas = wider_atlas()
  for (doubt, rest) in [
    ("jl anyelir", "16414"),
    ("kec tebt", "cikini"),
    ("10330", "kel dago"),
    ("sukamaju", "depok"),
  ] {
    for phrase in phrases {
      for glue in ["", " "] {
        expect harmful_outcomes("{phrase}{glue}{doubt}{glue}{phrase}, {rest}", atlas) == []
      }
    }
  }
}

test "an answer keeps every other word of a run-on message" (seed: u64) {
  set_time_limit(120s)
  atlas = wider_atlas()
  for message in drawn_messages(seed, 5) { expect harmful_outcomes(message, atlas) == [] }
}

test "a street can be kept in a form that ends with an empty heading" {
  expect slip_of(outcomes("jl anyelir 5 cikini\nKec:")[0]).status() == :ready
}

test "keeping a street adds the mark to a message's parts, and changes no other" (seed: u64) {
  set_time_limit(120s)
  atlas = sample_atlas()
  for ending in phrases + drawn_messages(seed, 5) + ["Kel:", "desa", "Kota:", "Nama:", "blok"] {
    message = "jl anyelir 5 cikini, {ending}"
    address = atlas.address_in(message)
    marked = atlas.address_in(applied(message, keeping(message, address, 0)))
    expect marked.parts.map(part => (part.role, part.value))
      == address.parts.map(part => (part.role, part.value)) + [(Role.checked, Text(checked_mark))]
  }
}

test "an answer with no label doesn't become part of the recipient's name" {
  expect outcomes("jl melati 5 12810\nNama: Dewi kota surabaya")
    == ["jl melati 5 12810\nNama: Dewi , Jakarta Selatan"]
  expect outcomes("jl melati 5 12810\nNama: Dewi kec tebt")
    == ["jl melati 5 12810\nNama: Dewi Kec. Tebet"]
}

test "an answer leaves a list number one" {
  expect outcomes("2.kode pos 99999 jl kemuning 5") == ["2. 12510, jl kemuning 5"]
  expect outcomes("2.jl mlatie 5 cikini")[0] == "2.Jl. Melati 5 cikini"
}

test "an answer leaves a recipient's heading" {
  expect outcomes("Alamat Penerima: jl mlatie 5 cikini")[0]
    == "Alamat Penerima: Jl. Melati 5 cikini"
  expect outcomes("Tujuan: jl mlatie 5 cikini")[0] == "Tujuan: Jl. Melati 5 cikini"
  expect outcomes("gg 3 Kec Penerima: tebt") == ["gg 3 Kec Penerima: Tebet"]
  expect outcomes("jl kemuning 5 Kode Pos Tujuan: 99999")
    == ["jl kemuning 5 Kode Pos Tujuan: 12510"]
}

test "an answer neither spoils the name's line below a heading, nor makes one" {
  atlas = sample_atlas()
  answered = outcomes("jl melati 5\nNama:\nDewi Cikini")[0]
  expect answered == "jl melati 5\nNama:\nDewi Cikini\nKel. Tebet Barat"
  expect Slip.new(answered, atlas).status() == :ready

  corrected = Slip.new(outcomes("jl melati 5 12810\nNama:\nkota surabaya")[0], atlas)
  expect corrected.status() == :ready and not corrected.text().starts_with("To")
}

test "an answer goes just before a sender's section that closes the message" {
  for (rest, answered) in [
    (" Pengirim: Rina, Kebon Baru", ", Kel. Tebet Barat, Pengirim: Rina, Kebon Baru"),
    (",*Dari:* Rina", ", Kel. Tebet Barat, *Dari:* Rina"),
    (" (pagar biru) (From: Rina)", " (pagar biru), Kel. Tebet Barat, (From: Rina)"),
    (
      " \n- Nama Pengirim: Rina\n- HP Pengirim:",
      ", Kel. Tebet Barat \n- Nama Pengirim: Rina\n- HP Pengirim:",
    ),
    ("\nTo:\nDewi\nDari: Rina", "\nTo:\nDewi\nKel. Tebet Barat\nDari: Rina"),
    ("\nDari: Rina\nCatatan: titip", "\nDari: Rina\nCatatan: titip, Kel. Tebet Barat"),
  ] {
    expect outcomes("jl melati 5{rest}")[0] == "jl melati 5{answered}"
  }

  expect outcomes("jl anyelir 5 cikini\nDari: Rina")
    == ["jl anyelir 5 cikini [street checked]\nDari: Rina"]
}

test "lines are separated around a sender's section, and never inside one" {
  expect outcomes("jl melati 5\nDari: Rina\njl senopati 4\nTujuan: jl mawar 6\nDari: Ani")
    == ["jl melati 5\nDari: Rina\njl senopati 4\n\nTujuan: jl mawar 6\nDari: Ani"]
  expect outcomes("Dari: Rina\nTujuan: jl melati 5\njl mawar 6")
    == ["Dari: Rina\nTujuan: jl melati 5\n\njl mawar 6"]
  expect outcomes("jl melati 5 jl mawar 6\nDari: Rina\nCikini") == []
}

// An address with one thing in doubt, which any answer settles.
const doubts: List<Text> = [
  "jl mawar no 7 tebet",
  "jl anyelir 5 cikini",
  "gg 3 no 1 cikini 12810",
  "jl senopati 4, wkwk",
  "jl tebet raya no 4 tebet barat",
  "gg 3 no 1 10330 Kec Penerima: tebt",
]

test "an answer settles its question, and leaves the sender as it was" {
  set_time_limit(120s)
  atlas = sample_atlas()
  for doubt in doubts {
    for glue in [" ", ". ", ",", "\n"] {
      for section in ["Pengirim: Rina, Kebon Baru", "*No HP Pengirim:* 0822 1111 2222\n12810 "] {
        for message in ["{doubt}{glue}{section}", "{section}{glue}Tujuan: {doubt}"] {
          before = Slip.new(message, atlas)
          choices = choices_for(message, atlas)
          expect (message, choices.is_empty()) == (message, false)
          for choice in choices {
            after = Slip.new(applied(message, choice), atlas)
            expect (message, after.questions) == (message, [])
            expect row_of(after, "Sender") == row_of(before, "Sender")
          }
        }
      }
    }
  }
}

test "an answer settles its question, and leaves the COD as it was" {
  set_time_limit(120s)
  atlas = sample_atlas()
  for doubt in doubts {
    for cod in ["cod 85k.", "COD Rp150.000,-", "cod 150.000,", "COD: -", "cod", "cod 150rb +"] {
      for rest in [cod, "{cod} Dari: Rina", "\nDari: Rina {cod}", "\nDari: {cod} Rina"] {
        message = "{doubt} {rest}"
        before = Slip.new(message, atlas)
        expect not before.questions.is_empty()
        for choice in choices_for(message, atlas) {
          after = Slip.new(applied(message, choice), atlas)
          expect (message, after.questions) == (message, before.questions[1..])
          expect ["COD", "Sender"].all(heading => row_of(after, heading) == row_of(before, heading))
        }
      }
    }
  }
}

test "a correction neither makes a COD nor joins its amount" {
  expect outcomes("gg 3 kec tebt tanpa cod 150rb") == ["gg 3 Kec. Tebet, tanpa cod 150rb"]
  answered = outcomes("jl kemuning 5 cod 628000 kode pos 99999")[0]
  expect row_of(slip_of(answered), "COD") == "Rp 628.000"
}

test "lines that are separated keep their CODs" {
  for (message, answered) in [
    (
      "jl melati 5\nCOD 50rb\njl mawar 6\nCOD 60rb",
      "jl melati 5\nCOD 50rb\n\njl mawar 6\nCOD 60rb",
    ),
    ("cod 50rb jl melati 5\ncod 50rb jl mawar 6", "cod 50rb jl melati 5\n\ncod 50rb jl mawar 6"),
    (
      "gg 3 jl melati\njl mawar Dari: Ani\ncod 5k Cikini Kepada: Dewi",
      "gg 3 jl melati\n\njl mawar Dari: Ani\ncod 5k Cikini Kepada: Dewi",
    ),
  ] {
    expect outcomes(message) == [answered]
  }
}

test "a line that denies a COD stays with its order too" {
  for denial in ["non COD", "COD: tidak"] {
    expect outcomes("jl melati 5\n{denial}\njl mawar 6") == ["jl melati 5\n{denial}\n\njl mawar 6"]
  }
}

// The Sender and COD rows, and the question about how much to collect.
fn order_rows(message: Str, atlas: Atlas) -> List<Text?> {
  slip = Slip.new(message, atlas)
  asked = slip.questions.first_where(question => question.text.starts_with("How much"))
  [row_of(slip, "Sender"), row_of(slip, "COD"), asked?.text]
}

test "no answer changes the sender or the COD of a run-on order" (seed: u64) {
  set_time_limit(120s)
  atlas = sample_atlas()
  for message in drawn_orders(seed, 10) {
    address = atlas.address_in(message)
    before = order_rows(message, atlas)
    for question in Slip.new(message, atlas).questions {
      for choice in answers_for(atlas.list, message, address, question.topic).first_items(2) {
        outcome = applied(message, choice)
        expect (message, outcome, order_rows(outcome, atlas)) == (message, outcome, before)
      }
    }
  }
}

// The message once the place that's asked about has been changed to this one.
fn changed_to(message: Str, name: Str, atlas: Atlas) -> Text {
  choice = choices_for(message, atlas)
      .first_where(each => "{each.title} (".contains(" to {name} ("))
    else panic("{name} isn't offered for {message}")
  applied(message, choice)
}

fn slip_after(message: Str, name: Str) -> Slip {
  atlas = sample_atlas()
  Slip.new(changed_to(message, name, atlas), atlas)
}

test "an answer leaves the customer's name after a district" {
  for (written, chosen, areas) in [
    ("tebet", "Kec. Tebet", "Kel. Tebet Barat*, Kec. Tebet"),
    ("tebt", "Kec. Tebet", "Kel. Tebet Barat*, Kec. Tebet"),
    ("tebet", "Kec. Menteng", "Kel. Cikini*, Kec. Menteng"),
  ] {
    found = slip_after("jl melati no 3 kec {written} Siti Aminah 0812 3456 7890", chosen)
    expect row_of(found, "Directions") == "Siti Aminah" and row_of(found, "To") == "0812 3456 7890"
    expect found.status() == :ready and found.text().contains(areas)
  }
}

test "an answer leaves the words after a neighborhood or a street" {
  warned = slip_after("jl melati no 3 kel tebet barat awas anjing galak", "Kel. Tebet Barat")
  expect warned.status() == :ready and row_of(warned, "Directions") == "awas anjing galak"

  named = slip_after("jl senopati Siti Aminah 0812 3456 7890 dpn masjid", "Jl. Senopati")
  expect row_of(named, "Address") == "Jl. Senopati"
  expect row_of(named, "Directions") == "Siti Aminah; dpn masjid" and named.status() == :in_doubt
  expect named.questions is [only] and only.text.starts_with("Is it in Kel. Senayan")
}

test "a number after a listed street isn't taken for a slip in its name" {
  atlas = sample_atlas()
  expect changed_to("jl senopati 4 senayan\nsepatu no 42", "Jl. Senopati", atlas)
    == "Jl. Senopati, 4 senayan\nsepatu no 42"
  expect changed_to("jl swadaya 3 no 5 12510", "Jl. Swadaya I", atlas) == "Jl. Swadaya I no 5 12510"
}

test "an abbreviation is a listed name, and part of the chosen name is a near spelling" {
  for (written, chosen) in [
    ("tbt", "Kec. Menteng"),
    ("kby baru", "Kec. Menteng"),
    ("kebayoran", "Kec. Kebayoran Baru"),
  ] {
    expect changed_to("gg 3 dki kec {written} Siti Aminah", chosen, sample_atlas())
      == "gg 3 dki {chosen}, Siti Aminah"
  }
}

test "any other unlisted place is replaced whole" {
  for written in ["ujung berung", "pasar rebo", "antah tebt"] {
    found = slip_after("jl melati no 3 kec {written}", "Kec. Tebet")
    expect found.status() == :ready and row_of(found, "Directions") is none
  }
}

// What a customer may write straight after a place. An initial or a digit is within a slip or two
// of nothing at all.
const afterwords: List<Text> = ["Siti Aminah", "awas anjing galak", "A Yusuf", "Q", "Wati-Ningsih"]

// The answers that put a place in, each with its title and the message that it leaves.
fn changes_to(message: Str, atlas: Atlas) -> List<(Text, Text)> {
  address = atlas.address_in(message)
  Slip.new(message, atlas).questions
    .filter(question => question.topic is :unlisted(0))
    .flat_map(question => answers_for(atlas.list, message, address, question.topic))
    .filter(choice => choice.title.starts_with("Change"))
    .map(choice => (choice.title, applied(message, choice)))
}

test "whatever follows a listed name stays, after any label and whichever place is chosen" {
  set_time_limit(120s)
  atlas = sample_atlas()
  for row in sample_rows() {
    for (label, column) in [
      ("prov", 0),
      ("kota:", 1),
      ("kec", 2),
      ("kel", 3),
      ("kec", 3),
      ("jl", 5),
    ] {
      for name in row[column].split('|').filter(name => not name.is_empty()) {
        for after in afterwords {
          message = "{label} {name} {after}, {row[4]}"
          for (_, outcome) in changes_to(message, atlas) {
            // In "kota: Kota Depok Siti" only the second "Kota" is asked about, and not Depok.
            is_apart = name.starts_with("Kota ") or name.starts_with("Kabupaten ")
            kept = if is_apart { "{name.cut(' ').1 else ""} {after}" } else { after }
            expect (message, outcome.ends_with(", {kept}, {row[4]}")) == (message, true)
          }
        }
      }
    }
  }
}

test "so does whatever follows a near spelling of the place that's chosen" {
  set_time_limit(120s)
  atlas = sample_atlas()
  for row in Set.of(sample_rows().map(row => copy row[..5])) {
    for (label, tidy, column) in [("kota", "", 1), ("kec", "Kec. ", 2), ("kel", "Kel. ", 3)] {
      chosen = "{tidy}{row[column]}"
      name = row[column].trim_prefix("Kota ").trim_prefix("Kabupaten ")
      for typo in ["{name}x", "X{name[1..]}", "{name[..2]}x{name[2..]}"] {
        expect changed_to("{label} {typo}, {row[4]}", chosen, atlas) == "{chosen}, {row[4]}"
        for after in afterwords {
          expect changed_to("{label} {typo} {after}, {row[4]}", chosen, atlas)
            == "{chosen}, {after}, {row[4]}"
        }
      }
    }
  }
}

test "either side gives way when a district's first word conflicts with the postal code" {
  expect outcomes("jl melati 3 kec tebet indonesia 10330")
    == ["jl melati 3 Kec. Menteng, indonesia 10330", "jl melati 3 kec tebet indonesia 12810"]
  expect outcomes("gg 3 kec coblong raya 10330")[1..]
    == ["gg 3 kec coblong raya 40135", "gg 3 kec coblong raya 40132"]
}
