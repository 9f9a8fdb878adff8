import unicode
import ./helpers { applied, drawn_messages, keys, sample_atlas }
import ./slip

// The message as each completion would leave it. A bar marks the cursor.
fn completed(marked: Str) -> List<Text> {
  message = marked.replace("|", "")
  completions(sample_atlas(), message, marked.cut('|').0.size)
    .map(choice => applied(message, choice))
}

test "a label says which kind of name to complete" {
  expect completed("kec keb|") == ["kec Kebayoran Baru", "kec Kebayoran Lama"]
  expect completed("jl tebet barat d|") == ["jl Tebet Barat Dalam"]
  expect completed("jl sudi|r 5") == ["jl Jenderal Sudirman 5"]
}

test "the rest of the message narrows it down" {
  expect completed("jl mel|").size == 2 and completed("jl mel| 5 tebet") == ["jl Melati 5 tebet"]
  expect completed("kec menteng kel.|") == ["kec menteng kel. Cikini", "kec menteng kel. Menteng"]
  expect completed("kel |, menteng") == ["kel Cikini, menteng", "kel Menteng, menteng"]
  expect completed("cikini 1|") == ["cikini 10330"]
}

test "a name with no label is given one" {
  expect completed("jl anyelir 5 pondok p|") == ["jl anyelir 5 Kel. Pondok Pinang"]
  expect completed("zzz|").is_empty() and completed("|").is_empty()
}

test "a completion doesn't run into the word after it" {
  expect completed("kel |menteng")[0] == "kel Cikini menteng"
  expect completed("jl swadaya |5 12510") == ["jl Swadaya I 5 12510", "jl Swadaya II 5 12510"]
}

test "a completion keeps what was typed of the name, and every other word" (seed: u64) {
  set_time_limit(120s)
  atlas = sample_atlas()
  message = drawn_messages(seed, 1)[0]
  for (cursor, _) in unicode.char_indices(message) {
    for choice in completions(atlas, message, cursor).first_items(3) {
      (before, after) = (message[..choice.start], message[choice.end..])
      expect keys("{before}{choice.text}{after}") == keys(before) + keys(choice.text) + keys(after)
      expect keys(before) + keys(message[choice.start..choice.end]) + keys(after) == keys(message)
      expect choice.text.lower_ascii().contains(message[choice.start..choice.end].lower_ascii())
    }
  }
}

test "a name that was begun with an abbreviation is completed, and not written twice" {
  expect completed("jl jend sudi|") == ["jl jend Sudirman"]
  expect completed("kec kby ba|") == ["kec kby Baru"]
}

test "a house number isn't the start of a postal code" {
  expect completed("jl kemuning no 1|").is_empty()
}

test "completing a name's last word gives the slip that its full name would" {
  atlas = sample_atlas()
  for (begun, last, in_full) in [
    ("jl jend ", "sudirman", "jl jenderal sudirman"),
    ("jl jend a ", "yani", "jl jenderal ahmad yani"),
    ("jl a. ", "yani", "jl jenderal ahmad yani"),
    ("jl h ", "nawi", "jl haji nawi"),
    ("Jl.H.", "nawi", "jl haji nawi"),
    ("jl dr ", "saharjo", "jl dr saharjo"),
    ("jl prof ", "soepomo", "jl prof. dr. soepomo"),
    ("jl tbt brt ", "dalam", "jl tebet barat dalam"),
    ("jl tebet ", "timur", "jl tebet timur dalam"),
    ("kec kby ", "lama", "kec kebayoran lama"),
    ("tj ", "priok", "kec tanjung priok"),
    ("kel pd ", "pinang", "kel pondok pinang"),
    ("kp ", "melayu", "kel kampung melayu"),
    ("kab ", "bandung", "kabupaten bandung"),
  ] {
    for size in 2..=last.size {
      slips =
        completed("{begun}{last[..size]}|, no 5").map(text => slip.Slip.new(text, atlas).text())
      expect (begun, size, slips) == (begun, size, [slip.Slip.new("{in_full}, no 5", atlas).text()])
    }
  }
}

test "what follows the label of a part that isn't a place is never replaced by one" {
  for label in ["no", "No.", "rt", "rw", "blok", "lt", "unit", "km", "gg", "perum", "nama:", "hp"] {
    for typed in ["1", "12", "p", "kem", "pej"] {
      expect (label, completed("jl kemuning {label} {typed}|")) == (label, [])
    }
  }
}

test "a recipient's heading is completed after as its plain form is" {
  for heading in ["Kepada:", "Kpd:", "To:", "No HP Penerima:"] {
    expect completed("jl kemuning 5 {heading} pej|") == []
  }

  expect completed("Alamat Penerima: pej|") == ["Alamat Penerima: Kel. Pejaten Timur"]
  expect completed("Kec Penerima: teb|") == ["Kec Penerima: Tebet"]
}

test "nothing is completed in a sender's section, and its places narrow nothing down" {
  for marked in [
    "Pengirim: jl mel|",
    "Dari: Rina\nkec |\nTujuan: gg 3",
    "Kec Pengirim: |",
    "From: 10|",
  ] {
    expect completed(marked) == []
  }

  expect completed("jl mel| 5 Dari: Tebet").size == 2
  expect completed("Dari: Tebet\nTujuan: jl mel|").size == 2
}
