import ./helpers { asked, drawn_messages, phrases, sample_atlas, summary }
import ./slip { Atlas, Slip }

test "a form may say that each of its fields is the recipient's" {
  message =
    "Nama Penerima: Dewi\nNo HP Penerima: 0857 1111 2222\nAlamat Penerima: Jl. Melati no 3 Tebet"
  expect summary(message) == [
    "READY",
    "Dewi, 0857 1111 2222",
    "Jl. Melati No. 3",
    "Kel. Tebet Barat*, Kec. Tebet",
    "Jakarta Selatan*, DKI Jakarta*, 12810*",
  ]
}

// A recipient's heading, and the plain one that it's read as.
const plain_forms: List<(Text, Text)> = [
  ("Penerima:", "Nama:"),
  ("NAMA PENERIMA :", "Nama:"),
  ("Nama Lengkap Penerima:", "Nama:"),
  ("*Kepada:*", "Nama:"),
  ("*Kpd.* :", "Nama:"),
  ("to:", "Nama:"),
  ("Tujuan:", "Alamat:"),
  ("*Alamat Penerima*:", "Alamat:"),
  ("Alamat Tujuan:", "Alamat:"),
  ("No. HP Penerima:", "No HP:"),
  ("No HP/WA Penerima:", "No HP:"),
  ("Nomor Telepon Penerima:", "No HP:"),
  ("Kecamatan Penerima:", "Kecamatan:"),
]

// The questions, and all but the directions, where a heading with no answer keeps its own words.
fn gist(message: Str, atlas: Atlas) -> List<Text> {
  slip = Slip.new(message, atlas)
  slip.fields.filter(field => field.role is not :landmark | :note).map(field => field.text())
    + slip.questions.map(question => question.text)
}

test "a recipient's heading is read as its plain form is, whatever follows it" {
  set_time_limit(120s)
  atlas = sample_atlas()
  for (heading, plain) in plain_forms {
    for rest in phrases + ["Dewi Cikini", "dekat masjid", "Dewi\nAlamat: jl senopati 4"] {
      for before in ["", "jl kayu putih ", "Bu Siti jl senopati no 4\n"] {
        // A plain "Kecamatan:" with no answer is read into the name before it.
        if before == "jl kayu putih " and plain == "Kecamatan:" { continue }

        message = "{before}{heading} {rest}"
        expect (message, gist(message, atlas)) == (message, gist("{before}{plain} {rest}", atlas))
      }
    }
  }
}

test "no name or number takes in the heading after it" (seed: u64) {
  set_time_limit(120s)
  atlas = sample_atlas()
  for before in drawn_messages(seed, 1) + ["jl raya", "kantor kelurahan", "blok", "gang", "kak"] {
    for heading in ["Kpd:", "To:", "Nama Penerima:"] {
      message = "{before} {heading} Dewi"
      fields = Slip.new(message, atlas).fields.filter(field => not field.is_filled)
      expect (message, fields.last()?.role, fields.last()?.name) == (message, :recipient, "Dewi")
    }
  }
}

test "a label that ends a phrase isn't part of the heading after it" {
  for directions in ["tlg telp", "pinggir jalan", "rumah ketua RT", "depan kantor kelurahan"] {
    lines = summary("jl melati no 3 tebet, {directions} Penerima: Dewi")
    expect (lines[..2], lines.last()) == (["READY", "Dewi"], directions)
  }
}

test "a heading needs its colon" {
  expect summary("kirim kepada dewi") == ["IN DOUBT", "kirim kepada dewi"]
  expect summary("tujuan gg 3") == ["IN DOUBT", "Gg. 3", "tujuan"]
  expect summary("to\n: dewi") == ["IN DOUBT", "to; dewi"]
}

test "an area's heading in bold reaches the next line" {
  expect asked("jl melati 5 10330\n*Kota Tujuan:*\nSurabaya")
    == ["Kota Surabaya isn't in the place list. Is it Jakarta Pusat?"]
}

test "the recipient's postal code is checked, and its empty heading makes no slip ready" {
  expect summary("gg 3 no 1 tebet\nKode Pos Penerima: 10330")
    == ["CONFLICT", "Gg. 3 No. 1", "Kec. Tebet", "10330"]
  expect summary("Kode Pos Penerima:\njl senopati")[0] == "IN DOUBT"
}
