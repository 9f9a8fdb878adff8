// Mobile numbers and postal codes, which can both have a group of five digits.
import random
import ./answers { answers_for }
import ./helpers { applied, phrases, sample_atlas, slip_of }
import ./slip { Atlas, Slip, Status }
import ./vocabulary { Role }
import ./words

fn names_of(found: Slip, role: Role) -> List<Text> {
  found.fields.filter(field => field.role == role).map(field => field.name)
}

test "a mobile number may end in a group of five digits" {
  run_on = slip_of("Bu Siti +62 895-3456-78901 jl melati no 3 tebet")
  expect run_on.status() == :ready
  expect run_on.text() == """
    To          Bu Siti, +62 895-3456-78901
    Address     Jl. Melati No. 3
                Kel. Tebet Barat*, Kec. Tebet
                Jakarta Selatan*, DKI Jakarta*, 12810*

    """

  form = slip_of("Nama: Bu Siti\nNo HP: 0895 3456 78901\nAlamat: jl melati no 3 tebet 12810")
  expect form.status() == :ready
  expect form.text() == """
    To          Bu Siti, 0895 3456 78901
    Address     Jl. Melati No. 3
                Kel. Tebet Barat*, Kec. Tebet
                Jakarta Selatan*, DKI Jakarta*, 12810

    """
}

test "the five digits may be in the middle, or equal a listed postal code" {
  for phone in ["0812 34567 890", "+62 895-3456-10330"] {
    found = slip_of("Bu Siti {phone} jl melati no 3 tebet")
    expect found.status() == :ready
    expect found.text().starts_with("To          Bu Siti, {phone}\n")
    expect found.text().ends_with(", 12810*\n")
  }
}

test "five digits before a mobile number, or after a complete one, are a postal code" {
  for (message, phone) in [
    ("jl melati no 3 tebet +62 895-3456-78901 10330", "+62 895-3456-78901"),
    ("Bu Siti 0812 3456 789 10330 jl melati no 3 tebet", "0812 3456 789"),
    ("Jl. Melati no 3 Tebet RT 03 RW 08 10330 0812 3456 7890", "0812 3456 7890"),
  ] {
    found = slip_of(message)
    expect found.status() == :conflict
    expect names_of(found, :phone) == [phone] and names_of(found, :place(:postal_code)) == ["10330"]
    expect found.questions.size == 1
    expect ["10330", "Kec. Tebet"].all(side => found.questions[0].text.contains(side))
  }
}

// The message as each answer to any of its questions would leave it.
fn outcomes(message: Str, atlas: Atlas) -> List<Text> {
  address = atlas.address_in(message)
  Slip.new(message, atlas).questions
    .flat_map(question => answers_for(atlas.list, message, address, question.topic))
    .map(choice => applied(message, choice))
}

test "an answer changes the postal code, and not the mobile number beside it" {
  expect outcomes("jl melati no 3 tebet +62 895-3456-78901 99999", sample_atlas())
    == ["jl melati no 3 tebet +62 895-3456-78901 12810"]
}

// A mobile number of this many digits, in groups of any size. Groups of five are common, and half
// of them are a listed postal code.
fn drawn_mobile(edit rng: random.Rng, digits: Size) -> Text {
  separators: List<Text> = [" ", " ", "-", "-", ".", "\u{a0}", "\u{2011}"]
  starts: List<Text> = ["0", "0", "62", "+62", "62 ", "+62 ", "+62-"]
  var number = "{starts[rng.below(starts.size)]}8{rng.below(100).zero_pad(2)}", left = digits - 4
  while left > 0 {
    size = min(left, if rng.below(2) == 0 { 5 } else { 1 + rng.below(8) })
    if number.bytes.count(byte => byte.is_digit()) >= 10 and words.split(number).size == 1 {
      number += "-"  // After a space, the digits wouldn't be part of a number that's in one piece.
    } else if left < digits - 4 or rng.below(4) > 0 {
      number += separators[rng.below(separators.size)]
    }

    is_listed = size == 5 and rng.below(2) == 0
    number += if is_listed { "10330" } else { rng.below(10.pow(size)).zero_pad(size) }
    left -= size
  }

  number
}

// The slip has just these phone numbers and this postal code, which is in conflict unless it's
// Tebet's, and no answer changes a number. Otherwise this returns the message and its slip.
fn misreading(message: Str, phones: [Text], code: Str, atlas: Atlas) -> Text? {
  found = Slip.new(message, atlas)
  is_right = names_of(found, :phone) == phones.map(phone => phone.replace("\u{a0}", " "))
    and names_of(found, :place(:postal_code)) == [code]
    and found.status() == (if code == "12810" { Status.ready } else { :conflict })
    and outcomes(message, atlas).all(outcome => phones.all(phone => outcome.contains(phone)))
  if is_right { none } else { "{message} => {found.text()}" }
}

test "a mobile number is whole, and a postal code beside it is checked" (seed: u64) {
  set_time_limit(120s)
  atlas = sample_atlas()
  var rng = random.new(seed)
  for digits in 10..=13 {
    phone = drawn_mobile(edit rng, digits)
    for written in [phone, "No HP: {phone}"] {
      expect misreading("Bu Siti {written} jl melati no 3 tebet", [phone], "12810", atlas) == none
      for glue in [" ", "-", ", ", "\n"] {
        for pair in ["{written}{glue}10330", "10330{glue}{written}"] {
          expect misreading("jl melati no 3 tebet {pair}", [phone], "10330", atlas) == none
        }
      }
    }
  }
}

test "five digits that don't complete a mobile number are a postal code" {
  for digits in [
    "0812 10330",  // 9 digits
    "+62 812 10330",
    "0812 3456 7 10330",  // 14 digits
    "+62 812 3456 7 10330",
    "0812 10330 34567",
    "0812 3456\n10330",  // not one space, dash or dot
    "0812 3456  10330",
    "0812 3456, 10330",
    "0812 3456. 10330",
    "0812 3456/10330",
    "0812  3456 10330",
    "08 1234 10330",  // not 08 and two more digits
    "081 2345 10330",
    "+62 81 2345 10330",
    "0274 5551 10330",
    "+62 274 5551 10330",
  ] {
    found = slip_of("jl melati no 3 tebet {digits}")
    expect found.status() == :conflict and names_of(found, :place(:postal_code)).has("10330")
  }
}

test "the part before a mobile number doesn't take its first groups" {
  atlas = sample_atlas()
  for before in ["RT 003/005 ", "RT 003/012 ", "blok C ", "no ", "lt 2/", "bu ", "kode pos "] {
    for phone in ["0895 3456 78901", "0812-3456-7890", "628953 456 78901"] {
      expect misreading("jl melati no 3 tebet, {before}{phone}", [phone], "12810", atlas) == none
    }
  }
}

test "nor does another phone number" {
  atlas = sample_atlas()
  for first in ["021 555 1234", "0812 3456 78", "0812 3456 7890"] {
    for second in ["0895 3456 78901", "+62 895-3456-78901"] {
      message = "jl melati no 3 tebet {first} {second}"
      expect misreading(message, [first, second], "12810", atlas) == none
    }
  }
}

test "digits that only begin like a mobile number stay in their own part" {
  atlas = sample_atlas()
  for phone in ["021 6281234", "021-6281-2345", "+62 0812 3456 7890", "+62 0895 3456 78901"] {
    expect misreading("jl melati no 3 tebet {phone} 10330", [phone], "10330", atlas) == none
  }

  for rest in ["12810 ", ""] {
    for phone in ["0812 3456 7890", "0895 3456 78901", "021 555 1234"] {
      message = "jl melati tebet, unit 0812 {rest}{phone}"
      expect misreading(message, [phone], "12810", atlas) == none
      expect names_of(slip_of(message), :unit(:apartment)) == ["0812"]
    }
  }

  // Bali's postal codes begin with 8.
  expect slip_of("no 62 80361 0361 751234").fields.map(field => field.text())
    == ["No. 62", "80361", "0361 751234"]
}

test "a price or a landline that begins with 62 doesn't take in a postal code" {
  for rest in ["(021) 6281234 10330", "Rp 62.800 10330 50 m dari masjid", "cod 62.800.000 10330"] {
    found = slip_of("jl melati no 3 tebet {rest}")
    expect found.status() == :conflict and names_of(found, :place(:postal_code)) == ["10330"]
  }
}

// Phrases that a number could be mistaken for the rest of.
const open_phrases: Text = "rt|rw|rt 003/005|rt 12 012|blok|blok c|no|unit|lt 2|jl|jl melati 62|gang|perum|bu|nama:|kel|kode pos|cod|dekat no|021 555 1234|0812 3456 78"

test "a mobile number is whole on the To row, whichever phrase comes before it" (seed: u64) {
  set_time_limit(120s)
  atlas = sample_atlas()
  var rng = random.new(seed)
  glues: List<Text> = [" ", " ", " ", ", ", "\n", ". ", "/", "-"]
  for phrase in phrases + open_phrases.split('|').map(each => "{each}") {
    phone = drawn_mobile(edit rng, 10 + rng.below(4))
    message = "{phrase}{glues[rng.below(glues.size)]}{phone} kec tebet 10330"
    found = Slip.new(message, atlas)
    is_whole = names_of(found, :phone).last() == phone.replace("\u{a0}", " ")
      and outcomes(message, atlas).all(outcome => outcome.contains(phone))
    expect (if is_whole { "" } else { "{message} => {found.text()}" }) == ""
  }
}

test "a count of parcels isn't a mobile number's last digit" {
  for (phone, count) in [("0812-3456-7890", "2 paket"), ("0812 3456 7890", "1 dus")] {
    found = slip_of("jl melati no 3 tebet {phone} {count}")
    expect found.status() == :ready
    expect names_of(found, :phone) == [phone] and names_of(found, :note) == [count]
  }
}

test "a last digit that counts nothing is the number's" {
  for rest in ["", ", paket kecil", "\npaket kecil", " titip paket"] {
    expect names_of(slip_of("jl melati no 3 tebet 0895 3456 7890 1{rest}"), :phone)
      == ["0895 3456 7890 1"]
  }

  // Without it, this one would have only nine digits.
  expect names_of(slip_of("0812 3456 7 8 paket"), :phone) == ["0812 3456 7 8"]
}

test "a count after a mobile number changes nothing but the directions" (seed: u64) {
  set_time_limit(120s)
  atlas = sample_atlas()
  var rng = random.new(seed)
  phones = List.filled_by(4, at => drawn_mobile(edit rng, 10 + at)) + ["0812 0345 6789"]
  for phone in phones {
    for before in ["tebet", "tebet 10330", "tebet rt 3", "tebet blok c", "tebet no hp:"] {
      alone = Slip.new("jl melati no 3 {before} {phone}", atlas)
      for unit in [" paket", " PCS", " dus", " box kecil", " koli", "kg"] {
        count = "{1 + rng.below(9)}{unit}"
        message =
          "jl melati no 3 {before} {phone}{[" ", "  ", ". ", "\u{a0}"][rng.below(4)]}{count}"
        found = Slip.new(message, atlas)
        expect (message, found.fields.filter(field => field.role is not :note))
          == (message, alone.fields)
        expect names_of(found, :note) == [count] and found.questions == alone.questions
      }
    }
  }
}

test "a price that equals a listed postal code is one" {
  for word in ["cod", "COD:", "Rp", "Rp."] {
    expect slip_of("jl melati 5 {word} 12810").text().contains("Kel. Tebet Barat*")
    expect slip_of("jl melati 5 tebet {word} 10330").status() == :conflict
  }
}
