// Numbers that stand side by side, and which part each belongs to.
import ./helpers { sample_atlas }
import ./slip { Atlas, Slip }

// What the customer wrote, a part at a time, as the slip prints it.
fn written_in(message: Str, atlas: Atlas) -> List<Text> {
  Slip.new(message, atlas).fields.filter(field => not field.is_filled).map(field => field.text())
}

fn written(message: Str) -> List<Text> { written_in(message, sample_atlas()) }

test "a distance isn't read into the part before it" {
  expect written("rt 3 50 m dari masjid") == ["RT 003", "50 m dari masjid"]
  expect written("blok c 50 m dari masjid") == ["Blok C", "50 m dari masjid"]
  expect written("0812 3456 7890 50 m dari masjid") == ["0812 3456 7890", "50 m dari masjid"]
  expect written("jl melati 100 m sebelum halte") == ["Jl. Melati", "100 m sebelum halte"]
}

const ends_of_parts: List<Text> = [
  "jl melati|gg kancil|perum griya|no 5|no 5 a|blok c|blok c2|tower a|lt 2|rt 3|rt 3/5|rw 5|12810",
  "0812 3456 78|0812-3456-789|0812 3456 7890|+62 895 3456 78901|081234567890|021 555 1234",
].flat_map(line => line.split('|').map(each => "{each}"))

test "every part is the same before a distance as it is alone" {
  atlas = sample_atlas()
  for part in ends_of_parts {
    for distance in [
      "5 m dari halte",
      "50m dr halte",
      "100 m sebelum halte",
      "200 meter lagi",
      "20 mtr dari halte",
      "2 km setelah halte",
      "2 km dr halte",
      "1,5 km sesudah halte",
      "1.5 km dari halte",
      "3 rumah dari ujung",
    ] {
      expect written_in("{part} {distance}", atlas) == written_in(part, atlas) + [distance]
    }
  }
}

test "a part keeps its last number before directions that only look like a distance" {
  atlas = sample_atlas()
  for part in ends_of_parts + ["rt 3 5", "blok c 5", "0812 345 678 901", "0895 3456 7890 1"] {
    for directions in ["rumah setelah halte", "rumah sebelum halte", "rmh depan halte"] {
      expect written_in("{part} {directions}", atlas) == written_in(part, atlas) + [directions]
    }
  }
}

test "a comma with no space doesn't make a part's last number the start of a distance" {
  expect written("0812 3456 78 90,50 m dari halte") == ["0812 3456 78 90", "50 m dari halte"]
  expect written("jl melati 5,50 m dari halte") == ["Jl. Melati", "No. 5", "50 m dari halte"]
}

test "a phone number takes no digits from its neighbors" {
  expect written("0812 3456 789 / 021 5551234") == ["0812 3456 789", "021 5551234"]
  expect written("rt 003/005 021 555 1234") == ["RT 003", "RW 005", "021 555 1234"]
  expect written("0812 3456 7890 12 paket") == ["0812 3456 7890", "12 paket"]
}

test "every part is the same before a landline as it is alone, and the landline is whole" {
  atlas = sample_atlas()
  for part in ends_of_parts + ["rt 003/005", "rt 012/025", "jl melati 620", "0812 345 678"] {
    for landline in ["021 555 1234", "021-5551234", "0274 555123", "0215551234", "031.555.1234"] {
      for glue in [" ", " / "] {
        message = "{part}{glue}{landline}"
        expect written_in(message, atlas) == written_in(part, atlas) + [landline]
      }
    }
  }
}

test "a mobile number doesn't take a count that would give it more than 13 digits" {
  for phone in ["0812 3456 7890", "0812-3456-7890", "+62 812 3456 7890", "0895 345 678 901"] {
    for count in ["12 paket", "250 gram"] { expect written("{phone} {count}") == [phone, count] }
  }
}

test "a phone number that's loosely spaced, or has a group that starts with 0, is whole" {
  for phone in [
    "0812 3456 78  90",
    "0812 3456 7890/91",
    "0812 034 567 890",
    "0812  034 567 890",
    "+62 021 555 1234",
    "021 555 0234",
  ] {
    expect written(phone) == [phone.replace("  ", " ")]
  }
}

test "\"No.\" before a phone number isn't a house number" {
  expect written("no 021 5551234") == ["021 5551234"]
  expect written("no sy 0812 3456 7890") == ["no sy", "0812 3456 7890"]
  expect written("No. 0895-3456-78901") == ["0895-3456-78901"]
}

test "giving a phone number changes nothing about the address" {
  atlas = sample_atlas()
  for address in ["jl kemuning 5 12510", "jl kemuning 12510", "jl anyelir ragunan", "gg 3 no 1"] {
    alone = Slip.new(address, atlas)
    for lead in "no|No.|nomor:|nmr|no hp|no sy|no ku:|nomer sy".split('|') {
      for phone in [
        "0812 3456 7890", "+62 895-3456-78901", "021 5551234", "0274-555123", "+62 21 555 1234",
      ] {
        message = "{address}, {lead} {phone}"
        found = Slip.new(message, atlas)
        expect (message, found.fields.filter(field => field.role is not :phone | :note))
          == (message, alone.fields)
        expect found.questions == alone.questions and written_in(message, atlas).last() == phone
      }
    }
  }
}

test "a house number may be a letter or a Roman numeral, or start with 0" {
  for number in ["B", "IV", "AB 12", "AB12", "021", "021 A", "62"] {
    expect written("no {number} 12810") == ["No. {number}", "12810"]
  }
}

test "a neighbor's house number isn't the address's" {
  expect written("jl melati 5 tebet, sebelah no 7")
    == ["Jl. Melati", "No. 5", "Kec. Tebet", "sebelah no 7"]
  expect written("jl melati tebet, sebelah rumah no 7")
    == ["Jl. Melati", "Kec. Tebet", "sebelah rumah no 7"]
}

test "pointing at a neighbor's house changes nothing but the directions" {
  atlas = sample_atlas()
  for address in [
    "jl melati 5 tebet",
    "jl melati no 5 tebet",
    "melati 5 tebet",
    "jl melati tebet",
    "jl swadaya 2 no 5",
    "gg kancil 5 ragunan",
    "jl anyelir ragunan",
    "perum griya 2 ragunan",
  ] {
    for glue in [" ", ", ", "\n"] {
      for relation in ["sebelah", "dpn", "seberang", "blkg"] {
        for house in ["no 7", "nomor 7a", "rumah no 7", "rmh no.7", "no rumah 7"] {
          landmark = "{relation} {house}"
          expect written_in("{address}{glue}{landmark}", atlas)
            == written_in(address, atlas) + [landmark]
        }
      }
    }
  }
}

test "a Km may have a decimal comma" {
  expect written("jl raya bogor km 12,5") == ["Jl. Raya Bogor", "Km 12,5"]
}

test "a form may have the RW before the RT" {
  expect written("RW/RT: 05/03") == ["RW 005", "RT 003"]
}

test "an RT and an RW keep their own numbers, however they're written" {
  atlas = sample_atlas()
  for form in [
    "rt 3 rw 5", "rw 5 rt 3", "rt.03/rw.05", "rw05/rt03", "rt 3/5", "rt/rw 3/5", "RT/RW: 003 / 005",
    "rt rw 3 5", "rw/rt 5/3", "RW/RT: 005 / 003", "RT: 3, RW: 5",
  ] {
    expect (form, written_in(form, atlas).sorted()) == (form, ["RT 003", "RW 005"])
  }

  expect written("RW: RT: 3") == ["RW", "RT 003"] and written("rw 5 3") == ["RW 005", "3"]
  expect written("rumah pak rw rt 03/05") == ["rumah pak rw", "RT 003", "RW 005"]
}

test "a Km is whole with either decimal mark, and takes nothing else after a comma" {
  atlas = sample_atlas()
  for number in ["7", "12,5", "12.5", "7,25", "7.25"] {
    for rest in ["no 3", "12810", "50 m dari halte", "0812 3456 7890", "62 812 3456 7890"] {
      for glue in [" ", ",", ", "] {
        expect written_in("km {number}{glue}{rest}", atlas)
          == ["Km {number}"] + written_in(rest, atlas)
      }
    }
  }
}
