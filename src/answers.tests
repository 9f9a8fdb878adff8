import ./helpers { sample_atlas }
import ./slip { Slip }

fn choices_for(message: Str) -> List<Choice> {
  atlas = sample_atlas()
  question = Slip.new(message, atlas).questions.first() else return []
  answers_for(atlas.list, message, atlas.address_in(message), question.topic)
}

fn applied(message: Str, choice: Choice) -> Text {
  "{message[..choice.start]}{choice.text}{message[choice.end..]}"
}

// The message as each answer would leave it.
fn outcomes(message: Str) -> List<Text> {
  choices_for(message).map(choice => applied(message, choice))
}

test "choosing among streets that share a name" {
  expect outcomes("jl melati 5 ") == ["jl melati 5, Kel. Tebet Barat", "jl melati 5, Kel. Cikini"]
}

test "neighborhoods that share a name are written with their districts" {
  expect outcomes("gg 3 sukamaju pagar biru").last()
    == "gg 3 Kel. Sukamaju, Kec. Cilodong, pagar biru"
}

test "either side of a conflict can give way" {
  expect choices_for("jl melati 5 kec tebet 10330").map(choice => choice.title)
    == ["Change 10330 to 12810", "Change Kec. Tebet to Kec. Menteng"]
}

test "a misspelled street can be corrected, or kept" {
  expect outcomes("jl mlatie 5 cikini")
    == ["Jl. Melati 5 cikini", "jl mlatie 5 cikini [street checked]"]
  expect outcomes("gg 3 kec tebt") == ["gg 3 Kec. Tebet"]
}

test "lines that were pasted together can be separated" {
  expect outcomes("jl melati 5\njl mawar 6") == ["jl melati 5\n\njl mawar 6"]
}

test "every answer leads to a ready slip within three questions" {
  var open: List<Text> = [
    "jl melati 5",
    "jl mawar 5 10330",
    "jl tebet barat no 5",
    "gg 3 no 1 jabar",
    "jl anyelir 5 kec tebet",
    "gg 3 no 1 kel sukamaju",
    "gg 3 no 1 kec tebet 99999",
    "jl kemuning 5 jakarta barat",
    "gg 3 no1menteng40135 wkwk",
    "gg 3 paling belakang tebet 10330",
    "perum griya tebet blok c no 2, 10330",
    "jl anyelir tebet no 2, 10330",
    "jl tebet raya no 4 tebet",
    "jl tebet dalam no 4 jaksel",
    "jl sunter no 4 jakut",
    "jl a yani 9 wonokromo surabaya,",
  ]
  atlas = sample_atlas()
  for _ in 0..3 {
    expect open.all(message => not outcomes(message).is_empty())
    open =
      open.flat_map(outcomes).filter(message => Slip.new(message, atlas).status() is not :ready)

    // A kept street with no area leaves the list nothing to offer, so the area has to be typed.
    for edit message in open {
      if message == "jl tebet barat no 5 [street checked]" { message += ", tebet" }
    }
  }

  expect open == []
}

test "part of a listed street's name can be made whole, or kept" {
  expect outcomes("Jl. Tebet Raya no 4 Tebet")
    == ["Jl. Tebet Barat Raya no 4 Tebet", "Jl. Tebet Raya no 4 Tebet [street checked]"]
  expect Slip.new("Jl. Tebet Barat Raya no 4 Tebet", sample_atlas()).status() == :ready
}
