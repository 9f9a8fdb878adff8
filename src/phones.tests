// Mobile numbers and postal codes, which can both have a group of five digits.
import ./answers { answers_for }
import ./helpers { sample_atlas }
import ./slip { Slip }
import ./vocabulary { Role }

fn slip(message: Str) -> Slip { Slip.new(message, sample_atlas()) }

fn names_of(found: Slip, role: Role) -> List<Text> {
  found.fields.filter(field => field.role == role).map(field => field.name)
}

test "a mobile number may end in a group of five digits" {
  run_on = slip("Bu Siti +62 895-3456-78901 jl melati no 3 tebet")
  expect run_on.status() == :ready
  expect run_on.text() == """
    To          Bu Siti, +62 895-3456-78901
    Address     Jl. Melati No. 3
                Kel. Tebet Barat*, Kec. Tebet
                Jakarta Selatan*, DKI Jakarta*, 12810*

    """

  form = slip("Nama: Bu Siti\nNo HP: 0895 3456 78901\nAlamat: jl melati no 3 tebet 12810")
  expect form.status() == :ready
  expect form.text() == """
    To          Bu Siti, 0895 3456 78901
    Address     Jl. Melati No. 3
                Kel. Tebet Barat*, Kec. Tebet
                Jakarta Selatan*, DKI Jakarta*, 12810

    """
}

test "the five digits may be in the middle, or equal a listed postal code" {
  for phone in ["0812 34567 890", "+62 895-3456-10330"] {
    found = slip("Bu Siti {phone} jl melati no 3 tebet")
    expect found.status() == :ready
    expect found.text().starts_with("To          Bu Siti, {phone}\n")
    expect found.text().ends_with(", 12810*\n")
  }
}

test "five digits before a mobile number, or after a complete one, are a postal code" {
  for (message, phone) in [
    ("jl melati no 3 tebet +62 895-3456-78901 10330", "+62 895-3456-78901"),
    ("Bu Siti 0812 3456 789 10330 jl melati no 3 tebet", "0812 3456 789"),
    ("Jl. Melati no 3 Tebet RT 03 RW 08 10330 0812 3456 7890", "0812 3456 7890"),
  ] {
    found = slip(message)
    expect found.status() == :conflict
    expect names_of(found, :phone) == [phone] and names_of(found, :place(:postal_code)) == ["10330"]
    expect found.questions.size == 1
    expect found.questions[0].text.starts_with("Postal code 10330 conflicts with Kec. Tebet.")
  }
}

// The message as each answer to any of its questions would leave it.
fn outcomes(message: Str) -> List<Text> {
  atlas = sample_atlas()
  address = atlas.address_in(message)
  Slip.new(message, atlas).questions
    .flat_map(question => answers_for(atlas.list, message, address, question.topic))
    .map(choice => "{message[..choice.start]}{choice.text}{message[choice.end..]}")
}

test "an answer changes the postal code, and not the mobile number beside it" {
  expect outcomes("jl melati no 3 tebet +62 895-3456-78901 99999")
    == ["jl melati no 3 tebet +62 895-3456-78901 12810"]
}
