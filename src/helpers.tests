import random
import ./answers { Choice, answers_for }
import ./batch { Batch }
import ./places { PlaceList }
import ./slip { Atlas, Slip }
import ./words

pub const sample_places: [u8] = embed "../sample/places.csv"

pub fn sample_list() -> PlaceList {
  PlaceList.from_csv(sample_places.utf8_lossy()) catch _ { panic("the sample is a valid list") }
}

pub fn sample_atlas() -> Atlas { Atlas.new(sample_list()) }

// The sample, with more rows at its end.
pub fn atlas_with(rows: Str) -> Atlas {
  Atlas.new(PlaceList.from_csv(sample_places.utf8_lossy() + rows) catch e { panic("{e}") })
}

pub fn slip_of(message: Str) -> Slip { Slip.new(message, sample_atlas()) }

pub fn batch_of(text: Str) -> Batch { Batch.new().with_text(text, sample_atlas()) }

// The words of a text, in lower case.
pub fn keys(text: Str) -> List<Text> { words.split(text).map(word => word.key) }

// The slip's status, and then its lines without their headings.
pub fn summary(message: Str) -> List<Text> { summary_in(message, sample_atlas()) }

pub fn summary_in(message: Str, atlas: Atlas) -> List<Text> {
  found = Slip.new(message, atlas)
  status: Text = found.status().title
  [status] + found.lines().map(line => line.pieces.map(piece => piece.text).join(""))
}

// What the slip has beside this heading, if it has such a row.
pub fn row_of(slip: Slip, heading: Str) -> Text? {
  line = try slip.lines().first_where(line => line.heading == heading)
  line.pieces.map(piece => piece.text).join("")
}

pub fn asked(message: Str) -> List<Text> {
  slip_of(message).questions.map(question => question.text)
}

pub const how_much = "How much is there to collect for COD?"

// What Ctrl-O offers, which is the answers to the first question.
pub fn choices_for(message: Str, atlas: Atlas) -> List<Choice> {
  question = Slip.new(message, atlas).questions.first() else return []
  answers_for(atlas.list, message, atlas.address_in(message), question.topic)
}

// The message as this choice would leave it. It's written apart from `App.choose`, which view.tests
// checks against it.
pub fn applied(message: Str, choice: Choice) -> Text {
  "{message[..choice.start]}{choice.text}{message[choice.end..]}"
}

// The rows of the sample, for tests that go by the file alone, and not by how the program finds or
// compares places.
pub fn sample_rows() -> List<List<Text>> {
  sample_places.utf8_lossy().lines()[1..].map(line => line.split(',').map(cell => "{cell}"))
}

// Every district in the sample with every postal code, and whether some row has them both.
pub fn districts_and_codes() -> List<(Text, Text, Bool)> {
  rows = sample_rows()
  var pairs = List<(Text, Text, Bool)>()
  for district in Set.of(rows.map(row => row[2])) {
    for code in Set.of(rows.map(row => row[4])) {
      pairs.push((district, code, rows.any(row => row[2] == district and row[4] == code)))
    }
  }

  pairs
}

// Pieces of real messages: places that are listed, shortened, misspelled and unlisted, the other
// parts of an address, directions, and labels with nothing to label.
const phrase_lines: List<Text> = [
  "jl melati|Jl. H. Nawi|jln jend a yani|jalan supomo|jl swadaya 2|jl tebet barat|jl mlatie",
  "Alamat: jl anyelir|kemuning|kel cikini|ds sukamaju|tebet brt|kec tebet|Kec. Kby Baru|kec tebt",
  "menteng|jaksel|jakarta barat|kab bandung|kota depok|prov jabar|dki|12810|10330|kode pos: 99999",
  "gg kancil|gang 3|perum griya asri|kp melayu|no 12a|no 3|77|blok C2/15|lt 3|rt 3|rt/rw 3/5",
  "0812-3456-7890|no hp: +62 812 3456 789|bu siti|Nama: Budi|[street checked]",
  "belok kiri|dekat|masjid|(pagar biru!)|cod 50000|café|🏠|jalan|kec|no",
]

pub const phrases: List<Text> = phrase_lines.flat_map(line => line.split('|').map(each => "{each}"))

const glues: List<Text> = [" ", " ", " ", ", ", "\n", ". ", "/", ""]

// Messages of up to ten phrases. The same phrase often comes twice.
pub fn drawn_messages(seed: u64, count: Size) -> List<Text> { drawn_from(phrases, seed, count) }

const order_lines: List<Text> = [
  "Pengirim:|*Dari:*|No HP Pengirim:|Penerima:|Kpd:|Tujuan:|Alamat Penerima:|Kec Penerima:|Catatan:",
  "\nNama:\n|Dewi Cikini|cod|COD: Rp 150.000,-|cod 150rb|cod 1,5jt|+|10rb|non cod|COD: -",
]

const order_phrases: List<Text> =
  order_lines.flat_map(line => line.split('|').map(each => "{each}"))

// The same, with senders, recipients' headings and CODs as about half of the phrases.
pub fn drawn_orders(seed: u64, count: Size) -> List<Text> {
  drawn_from(phrases + order_phrases + order_phrases + order_phrases, seed, count)
}

fn drawn_from(all_phrases: [Text], seed: u64, count: Size) -> List<Text> {
  var rng = random.new(seed), messages = List<Text>()
  for _ in 0..count {
    var chosen = List<Text>(), message = ""
    for _ in 0..=rng.below(10) {
      pool = if not chosen.is_empty() and rng.below(5) == 0 { chosen[..] } else { all_phrases }
      phrase = copy pool[rng.below(pool.size)]
      message += phrase + glues[rng.below(glues.size)]
      chosen.push(phrase)
    }

    messages.push(message)
  }

  messages
}
