// Accounts for every word of a message on its printed slip. It takes the message's parts from the
// program, but has its own idea of what a label is, and of what a listed name can stand for.
import ./helpers { drawn_messages, drawn_orders, keys, phrases, sample_atlas, sample_rows }
import ./slip { Atlas, Piece, Slip }
import ./words

// How each label is printed, and all the ways to write it.
const label_spellings: List<(Role, Text, Text)> = [
  (:place(:street), "Jl.", "jl,jln,jalan,jlan"),
  (:place(:neighborhood), "Kel.", "kel,kelurahan,klrhn,desa kel,kel desa"),
  (:place(:neighborhood), "Desa", "desa,ds"),
  (:place(:district), "Kec.", "kec,kecamatan,kcmtn"),
  (:place(:city), "Kota", "kota,kodya,kotamadya"),
  (:place(:city), "Kab.", "kab,kabupaten"),
  (:place(:city), "", "kota kab,kab kota,kota kabupaten,kabupaten kota"),
  (:place(:province), "", "prov,provinsi,propinsi"),
  (:place(:postal_code), "", "kodepos,kode pos,kd pos"),
  (:recipient, "", "nama,penerima,nama penerima,a n,atas nama"),
  (:phone, "", "hp,telp,tlp,telepon,wa,no hp,no telp,no tlp,no wa,nomor hp"),
  (:phone, "", "no,nomor,nomer,nmr,no rumah"),
  (:complex, "Perum.", "perum,perumahan"),
  (:complex, "Komp.", "komp,komplek,kompleks"),
  (:complex, "Apt.", "apt,apartemen"),
  (:complex, "Gedung", "gedung,gd"),
  (:complex, "Kp.", "kp,kampung"),
  (:complex, "Dusun", "dusun,dsn"),
  (:alley, "Gg.", "gg,gang,gng"),
  (:alley, "Lorong", "lorong,lr"),
  (:number, "No.", "no,nomor,nomer,nmr,no rumah"),
  (:unit(:block), "Blok", "blok,block"),
  (:unit(:plot), "Kav.", "kav,kavling"),
  (:unit(:kilometer), "Km", "km"),
  (:unit(:floor), "Lt.", "lt,lantai"),
  (:unit(:tower), "Tower", "tower"),
  (:unit(:apartment), "Unit", "unit"),
  (:rt, "RT", "rt,rt rw"),
  (:rw, "RW", "rw,rw rt"),
]

table label_when_unwritten(role: Role) -> Str {
  :place(:street)       => "Jl."
  :place(:neighborhood) => "Kel."
  :place(:district)     => "Kec."
  :number               => "No."
  :rt                   => "RT"
  :rw                   => "RW"
  else                  => ""
}

// Returns none if these words aren't a label for this role, and so mustn't be left out.
fn printed_label(role: Role, written: [Text]) -> Text? {
  if written.is_empty() { return label_when_unwritten(role) }
  joined = written.join(" ")
  unheaded = joined
    .trim_prefix("alamat penerima ")
    .trim_prefix("alamat tujuan ")
    .trim_prefix("tujuan ")
    .trim_prefix("alamat ")
    .trim_prefix("almt ")
  spelling = if unheaded == "kpd" {
    "nama"
  } else {
    unheaded.trim_suffix(" penerima").trim_suffix(" tujuan")
  }

  label_spellings.first_where(((its_role, _, all)) => {
    its_role == role and all.split(',').has(spelling)
  })?.1
}

fn in_digits(key: Str) -> Text { words.roman_value(key).map(number => "{number}") else key }

fn numbers(name: [Text]) -> List<Int> { name.filter_map(key => in_digits(key).to_int()) }

// Whether the name has each written letter, in order, and the very same numbers.
fn is_short_for(written: [Text], name: [Text]) -> Bool {
  letters = written.map(key => in_digits(key)).join("")
  var found = 0
  for byte in name.map(key => in_digits(key)).join("").bytes {
    if letters.get(found) == byte { found += 1 }
  }

  found == letters.size and numbers(written) == numbers(name)
}

table column_of(level: Level) -> Size {
  :province     => 0
  :city         => 1
  :district     => 2
  :neighborhood => 3
  :postal_code  => 4
  :street       => 5
}

// The sample, with each cell's name and then its aliases.
data Sample { atlas: Atlas, spellings: Map<Level, Set<List<List<Text>>>> }

fn Sample.new() -> Sample {
  rows = sample_rows()
  spellings = Map.of(Level.all, level => {
    (level, Set.of(rows.map(row => row[column_of(level)].split('|').map(name => keys(name)))))
  })

  Sample { atlas: sample_atlas(), spellings }
}

// Whether this piece of a slip has all of the part's words, and no others.
fn Sample.shows(self, piece: Piece, part: Part, role: Role) -> Bool {
  if piece.role != role { return false }

  // A COD is printed as its amount, which cods.tests compares with what was written.
  if role is :cod(amount) {
    return part.words[0].key == "cod" and keys(piece.text).join("") == "rp{amount}"
  }

  written = part.words.map(word => word.key)
  label_size = part.words.count(word => word.end <= part.start)
  label = keys(printed_label(role, written[..label_size]) else return false)
  value = written[label_size..]
  shown = keys(piece.text)
  if role is :rt | :rw {
    return shown == label + value.map(key => key.pad_start(3, '0'))
  }

  if shown == label + value { return true }

  // A city's title takes the place of its label, and has to say the same.
  :place(level) = role else return false
  @spellings[level].any(names => {
    has_title = level is :city and names[0][0] is "kota" | "kabupaten"
    shown == (if has_title { names[0] } else { label + names[0] })
      and names.any(name => is_short_for(if has_title { label + value } else { value }, name))
  })
}

// What's wrong with this message's slip, if anything.
fn Sample.fault(self, message: Str) -> Text? {
  address = @atlas.address_in(message)
  slip = Slip.new(message, @atlas)
  lines = slip.lines()
  all_words = lines.flat_map(line => keys(line.heading) + line.pieces.flat_map(p => keys(p.text)))
  if keys(slip.text()) != all_words { return "the text of {message} isn't its pieces" }

  pieces = lines.flat_map(line => line.pieces).filter(piece => piece.role is not none)
  directions = pieces.filter(piece => piece.role is some(:landmark | :note))
  written = address.parts.filter(part => part.role is :landmark | :note)
  if directions.flat_map(piece => keys(piece.text))
      != written.flat_map(part => part.words.map(word => word.key)) {
    return "the directions of {message} have changed"
  }

  // Any number of marks are printed as one "by phone".
  calls = pieces.filter(piece => piece.role is some(:confirmed)).map(piece => piece.text)
  is_marked = message.lower_ascii().contains("[confirmed]")
  if calls.join(", ") != if is_marked { "by phone" } else { "" } {
    return "the Confirmed row of {message} is wrong"
  }

  var is_accounted_for =
    pieces.map(piece => piece.text.ends_with("*") or piece.role is some(:confirmed))
  for at, part in address.parts {
    if part.role is :sender_heading {
      heading = part.words.map(word => word.key).join(" ")
      if heading != "dari" and not heading.ends_with("pengirim") {
        return "{message} has lost {heading}"
      }

      continue
    }

    role = if part.role is :place(_) { address.fields[at].role } else { part.role }
    var is_shown = false
    for i, piece in pieces {
      if @shows(piece, part, role) { (is_shown, is_accounted_for[i]) = (true, true) }
    }

    if not is_shown { return "{message} has lost a word of {part.value}" }
  }

  if is_accounted_for.has(false) { return "{message} has gained words with no star" }
  none
}

test "every word is on the slip, in any two phrases" {
  set_time_limit(120s)
  sample = Sample.new()
  for first in phrases {
    for second in phrases { expect sample.fault("{first} {second}") == none }
  }
}

test "every word is on the slip, in a run-on message" (seed: u64) {
  set_time_limit(120s)
  sample = Sample.new()
  for message in drawn_messages(seed, 20) { expect sample.fault(message) == none }
}

test "every word but a sender's headings is on the slip, in a run-on order" (seed: u64) {
  set_time_limit(120s)
  sample = Sample.new()
  for message in drawn_orders(seed, 20) { expect sample.fault(message) == none }
}

test "every word is on the slip, in any text" (text: Text) {
  sample = Sample.new()
  expect sample.fault(text) == none
  expect sample.fault("jl {text} no 3 kec {text}") == none
}

test "the mark is on the slip as its row, and takes no word with it" {
  sample = Sample.new()
  for message in ["[confirmed]", "jl [Confirmed] no 3 kec [confirmed]", "dpn[confirmed]masjid"] {
    expect sample.fault(message) == none
  }
}

test "each way to write a label is tidied, and takes no other word with it" {
  sample = Sample.new()
  for (role, label, spellings) in label_spellings {
    value = if role is :phone { "081234567890" } else { "123" }
    for spelling in spellings.split(',') {
      message = "wkwk {spelling.replace("rw rt", "rw/rt")} {value}"
      expect sample.fault(message) == none
      expect Slip.new(message, sample.atlas).fields[1] == Field { role, label, name: value }
    }
  }
}
