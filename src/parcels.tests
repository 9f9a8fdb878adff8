// Two orders that were pasted with no blank line between them, and so are read as one message.
import ./batch { Batch }
import ./helpers {
  applied, asked, batch_of, choices_for, drawn_messages, row_of, sample_atlas, slip_of, summary,
}
import ./slip { Slip }

const separate = "Or are these separate messages?"

// The batch that's left once the message's first question has had its only answer.
fn answered(message: Str) -> Batch {
  [choice] = choices_for(message, sample_atlas()) else panic("there's one answer")
  expect choice.title == "Make each line a message of its own"
  batch_of(applied(message, choice))
}

test "two blocks are asked about, and can be made into two parcels" {
  message = """
    Bu Siti perum griya asri blok a1 ragunan cod 50rb
    Bu Ani perum bukit indah blok c7 ragunan cod 50rb
    """
  expect asked(message) == ["Is it Blok A1 or Blok C7? {separate}"]
  expect asked("{message} [confirmed]") == []

  batch = answered(message)
  rows = batch.messages.flat_map(each => {
    ["To", "Address", "COD"].filter_map(heading => row_of(each.content.slip, heading))
  })

  expect rows[..3] == ["Bu Siti", "Perum. Griya Asri Blok A1", "Rp 50.000"]
  expect rows[3..] == ["Bu Ani", "Perum. Bukit Indah Blok C7", "Rp 50.000"]
  expect batch.count(:ready) == 2 and batch.cod_total() == 100_000
}

test "so are two blocks on one street, and two towers or units" {
  expect asked("Bu Siti jl melati blok a1 tebet cod 50rb\nBu Ani jl melati blok c7 tebet cod 50rb")
    == ["Is it Blok A1 or Blok C7? {separate}"]
  expect asked(
    "apartemen kalibata tower a unit 12 ragunan\napartemen kalibata tower b unit 7 ragunan"
  ) == ["Is it Tower A or Tower B? {separate}", "Is it Unit 12 or Unit 7? {separate}"]
}

test "one that's repeated, or is a landmark's or the sender's, isn't" {
  expect asked("apartemen kalibata tower a unit 12 ragunan") == []
  for rest in [
    "blok a1 pagar biru",
    "Blok A-1",
    "blok a 1",
    "sebelah blok a2",
    "Pengirim: Rina blok a2",
  ] {
    expect (rest, asked("perum griya asri blok a1 ragunan\n{rest}")) == (rest, [])
  }
}

test "any two of one kind are named just if they differ, whatever is around them" (seed: u64) {
  set_time_limit(120s)
  atlas = sample_atlas()
  [before, between] =
    drawn_messages(seed, 2).map(text => text.replace("blok", "kav")) else panic("two were drawn")
  for (written, label) in [
    ("blok", "Blok"),
    ("Block", "Blok"),
    ("TOWER", "Tower"),
    ("unit", "Unit"),
  ] {
    for (first, second) in [("a1", "c7"), ("a", "b"), ("12", "7"), ("a1/2", "a12"), ("b2", "B2")] {
      message = "{before}\n{written} {first}, {between}\n{written} {second}"
      (one, other) = (first.upper_ascii(), second.upper_ascii())
      named = Slip.new(message, atlas).questions
        .map(question => question.text)
        .filter(text => text.starts_with("Is it {label}"))
      expected: List<Text> = if one == other {
        []
      } else {
        ["Is it {label} {one} or {label} {other}? {separate}"]
      }

      expect (message, named) == (message, expected)
    }
  }
}

test "a block later in a landmark is the address's" {
  message = "perum griya asri blok a1 ragunan, dekat masjid blok a2"
  expect summary(message)[..2] == ["IN DOUBT", "Perum. Griya Asri Blok A1 Blok A2"]
  expect row_of(slip_of(message), "Directions") == "dekat masjid"
  expect asked(message) == ["Is it Blok A1 or Blok A2? {separate}"]
}

test "a block's number differs from its Roman numeral" {
  message = "perum griya asri blok 2 ragunan\nblok II"
  expect summary(message)[0] == "IN DOUBT"
  expect asked(message) == ["Is it Blok 2 or Blok II? {separate}"]
}

test "two plots aren't asked about" {
  expect summary("perum griya asri kav 3 ragunan\nkav 5")[..2]
    == ["READY", "Perum. Griya Asri Kav. 3 Kav. 5"]
}
