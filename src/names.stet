// Finds the places that some written words could stand for. It never chooses among them.
import ./places { Level, Place, PlaceId, PlaceList }
import ./typos
import ./vocabulary { is_name_suffix }
import ./words { Word }

// A place's name or one of its aliases, as standard words.
data Spelling { place: PlaceId, words: List<Text> }

// The Maps hold positions in `spellings`.
pub type Names {
  spellings: List<Spelling> = [],
  by_whole_name: Map<(Level, Text), List<Size>> = Map(),
  by_word: Map<(Level, Text), List<Size>> = Map(),
  by_initial: Map<(Level, u8), List<Size>> = Map(),
  pub readonly max_words: Size = 0,
}

// Short forms that the general rule in `looks_short` would miss, or that a list may use itself.
table usual_form(key: Str) -> Str? {
  "h" or "hj" or "hajjah"      => "haji"
  "jend" or "jendral" or "jen" => "jenderal"
  "letjend"                    => "letjen"
  "mayjend"                    => "mayjen"
  "brigjend"                   => "brigjen"
  "dokter" or "doktor"         => "dr"
  "profesor"                   => "prof"
  "insinyur"                   => "ir"
  "kab"                        => "kabupaten"
  "kodya" or "kotamadya"       => "kota"
  "adm"                        => "administrasi"
  "kp" or "kamp"               => "kampung"
  "sel"                        => "selatan"
  "bar"                        => "barat"
  "tim"                        => "timur"
  "ut"                         => "utara"
  "pus"                        => "pusat"
  "teng"                       => "tengah"
  else                         => none
}

fn standard_word(key: Str) -> Text {
  if words.roman_value(key) is some(number) { return "{number}" }
  usual_form(key) else key
}

// People leave these out at the start of a name, so "Sudirman" is also "Jenderal Sudirman".
fn is_title(level: Level, word: Str) -> Bool {
  match level {
    :street =>
      word is "haji" | "kh" | "jenderal" | "letjen" | "mayjen" | "brigjen" | "dr" | "prof" | "ir"
    :city => word is "kota" | "kabupaten" | "administrasi"
    :neighborhood | :district | :province | :postal_code => false
  }
}

fn city_title(key: Str) -> Text? {
  word = standard_word(key)
  if is_title(:city, word) { word } else { none }
}

table compass_syllable(word: Str) -> Str? {
  "selatan" => "sel"
  "barat"   => "bar"
  "timur"   => "tim"
  "utara"   => "ut"
  "pusat"   => "pus"
  "tengah"  => "teng"
  else      => none
}

// Whether this word would make the name before it into another place's, as Barat and Baru do.
pub fn is_qualifier(key: Str) -> Bool {
  compass_syllable(standard_word(key)) is not none or is_name_suffix(key)
}

// The customary blends, such as Jaksel and Tangsel for cities, and Jabar and Sumut for provinces.
fn blends(level: Level, name: [Text]) -> List<Text> {
  [first, second] = name else return []
  ending = compass_syllable(second) else return []
  sizes: List<Int> = if level is :city { [3, 4] } else if level is :province { [2, 3] } else { [] }
  sizes.map(size => "{first.first_bytes(size)}{ending}")
}

// People write both "Setiabudi" and "Setia Budi", so a name is looked up without its spaces. But
// two numbers stay apart, since "Swadaya I/2" is house 2 in Swadaya I, and not Swadaya XII.
fn run_together(name: [Text]) -> Text {
  var text = ""
  for word in name {
    if text.bytes.last() is some('0'..='9') and word.get(0) is some('0'..='9') { text.push(' ') }
    text.add(word)
  }

  text
}

// All the ways to write a name that count as writing it in full.
fn whole_forms(level: Level, name: [Text]) -> List<Text> {
  title_count = name.find_where(word => not is_title(level, word)) else 0
  var forms = List<Text>()
  for core in [run_together(name[title_count..])] + blends(level, name[title_count..]) {
    for skipped in 0..=title_count { forms.push(name[skipped..title_count].join("") + core) }
    if title_count > 1 { forms.push(name[0] + core) }
  }

  forms
}

pub fn Names.new(list: PlaceList) -> Names {
  var names = Names {}
  for id: PlaceId, place in list.places {
    names.add(id, place.level, place.name)
    for alias in place.aliases { names.add(id, place.level, alias) }
  }

  names
}

fn Names.add(edit self, place: PlaceId, level: Level, name: Str) {
  standard = standard_words(name)
  at = @spellings.size
  for form in whole_forms(level, standard) {
    @by_whole_name.get_or_insert((level, form), []).push(at)
  }

  for word in standard {
    @by_word.get_or_insert((level, word), []).push(at)
    if word.get(0) is some(initial) { @by_initial.get_or_insert((level, initial), []).push(at) }
  }

  @max_words = max(@max_words, standard.size)
  @spellings.push(Spelling { place, words: standard })
}

// A written word in its standard form.
data Query { word: Text, is_short: Bool }

const vowels = ascii_set("aeiou")

// "Kby", "Tj" and "Keb." look like abbreviations. "Mangga" doesn't, so it's never "Manggarai".
pub fn looks_short(word: Word) -> Bool {
  key = word.key.bytes
  if word.kind is not :letters or key.is_empty() { return false }
  key[1..].find_in(vowels) is none or (word.has_dot and key.size <= 4)
}

// One for each word, except that "K.H." is the one word "KH", and "D.I." is "DI". At the end of a
// name, "D I" is a letter and a numeral, and "Di." is an abbreviation.
fn queries_for(written: [Word]) -> List<Query> {
  var queries = List<Query>()
  for at, word in written {
    has_more = at + 1 < written.size
    if word.key == "h" and edit queries.last() is some(last) and last.word == "k" {
      last.word = "kh"
    } else if word.key == "i"
        and (has_more or word.gap is :joined)
        and queries.last()?.word == "d" {
      queries[queries.size - 1] = Query { word: "di", is_short: false }
    } else if word.key == "di" and has_more {
      queries.push(Query { word: "di", is_short: false })
    } else {
      standard = standard_word(word.key)
      queries.push(Query { word: standard, is_short: standard == word.key and looks_short(word) })
    }
  }

  queries
}

fn standard_words(name: Str) -> List<Text> {
  queries_for(words.split(name)).map(query => query.word)
}

fn Query.stands_for(self, full: Str) -> Bool {
  if not @is_short { return @word == full }
  var matched = 0
  for byte in full.bytes {
    if @word.get(matched) == byte { matched += 1 }
  }

  matched == @word.size and @word.get(0) == full.get(0)
}

// Whether the written words stand for the name's words, in order. A number can't be left out,
// since "Swadaya" doesn't say which of "Swadaya 1" and "Swadaya 2" is meant.
fn abbreviates(queries: [Query], name: [Text]) -> Bool {
  var matched = 0
  for word in name {
    if queries.get(matched) is some(query) and query.stands_for(word) {
      matched += 1
    } else if word.get(0) is some('0'..='9') {
      return false
    }
  }

  matched == queries.size
}

// Returns the places at this level that the words name in full, or else those that they abbreviate.
// After a label such as "Jl." or "Kel." the words are known to be a name, so they may be just a
// part of it. With no label they may be chatter, so the match has to be closer.
pub fn Names.find(self, level: Level, written: [Word], has_label: Bool) -> List<PlaceId> {
  queries = queries_for(written)
  if @written_whole(level, queries) is some(found) { return found.map(at => @spellings[at].place) }
  if not has_label and not is_distinctive(level, queries) { return [] }

  // In "jalan di depan" and "di PT 3" it's the word for "at", and no part of Jl. DI Panjaitan.
  may_mean_at = queries.first()?.word == "di" and (queries.size == 1 or not has_label)
  if level is :street and may_mean_at { return [] }

  @abbreviated(level, queries, has_label and queries.any(query => not query.is_short))
}

// The places at any level that these words are the whole name of. They may be abbreviations, but
// one or two letters alone could stand for too much.
pub fn Names.find_in_full(self, written: [Word]) -> List<PlaceId> {
  queries = queries_for(written)
  Level.all.flat_map(level => {
    if @written_whole(level, queries) is some(found) {
      return found.map(at => @spellings[at].place)
    }

    if queries is [only] and only.word.size < 3 { [] } else { @abbreviated(level, queries, false) }
  })
}

fn Names.abbreviated(self, level: Level, queries: [Query], may_be_partial: Bool) -> List<PlaceId> {
  nearby = @nearby(level, queries) else return []
  nearby.filter_map(at => {
    spelling = @spellings[at]
    given = queries.count(query => not is_title(level, query.word))
    is_complete = given == spelling.words.count(word => not is_title(level, word))
      and has_every_word(level, queries, spelling.words)
    if given == 0 or not (is_complete or may_be_partial) { return none }
    if abbreviates(queries, spelling.words) { spelling.place } else { none }
  })
}

fn Names.written_whole(self, level: Level, queries: [Query]) -> read List<Size>? {
  @by_whole_name.get((level, run_together(queries.map(query => query.word))))
}

// Of the streets that were found for these words, the ones whose name they're only a part of.
pub fn Names.partly_named(self, written: [Word], streets: [PlaceId]) -> List<PlaceId> {
  queries = queries_for(written)
  if streets.is_empty() or @written_whole(:street, queries) is not none { return [] }

  var complete = Set<PlaceId>()
  for at in @nearby(:street, queries) else panic("the streets were found there") {
    spelling = @spellings[at]
    name = spelling.words[..]
    without_raya = if name.last() == "raya" { name[..name.size - 1] } else { name }
    if has_every_word(:street, queries, name) or has_every_word(:street, queries, without_raya) {
      complete.add(spelling.place)
    }
  }

  streets.filter(id => not complete.has(id))
}

// Whether these words are all of this name, but for titles. They may be abbreviations.
pub fn is_written_in_full(level: Level, written: [Word], name: Str) -> Bool {
  has_every_word(level, queries_for(written), standard_words(name))
}

// Whether the written words stand for all of a name's words, but for titles. The last word is
// never a title, as in "Asrama Haji".
fn has_every_word(level: Level, queries: [Query], name: [Text]) -> Bool {
  word = name.first() else return queries.is_empty()
  is_written = queries.first() is some(query) and query.stands_for(word)
  (is_written and has_every_word(level, queries[1..], name[1..]))
    or (name.size > 1 and is_title(level, word) and has_every_word(level, queries, name[1..]))
}

// Chat is full of words with no vowels, so alone one can only be a city, as "Bdg" is.
fn is_distinctive(level: Level, queries: [Query]) -> Bool {
  if queries is [only] { return level is :city | :province and only.word.size >= 3 }
  queries.all(query => query.word.size >= 2) and queries.any(query => not query.is_short)
}

// The spellings that have one of the written words in full, or else a word with the first initial.
fn Names.nearby(self, level: Level, queries: [Query]) -> read List<Size>? {
  if queries.last_where(query => not query.is_short) is some(full) {
    return @by_word.get((level, full.word))
  }

  first = try queries.first()
  @by_initial.get((level, try first.word.get(0)))
}

// How many of these words, from the first on, are a near spelling of this place's name. It's the
// longest of the nearest runs, so the house number in "Senopati 4" isn't taken for two slips.
// typos.stet says how this differs from `is_worth_offering`.
pub fn near_spelling_size(place: Place, written: [Word]) -> Size? {
  var runs = List<(Int, Size)>()
  for name in ([place.name] + place.aliases).flat_map(each => spaced_forms(place.level, each)) {
    for size in 1..=written.size {
      run = queries_for(written[..size]).map(query => query.word).join(" ")
      if run.size > name.size + typos.max_slips { break }
      if typos.distance_if_near(run, name) is some(distance) { runs.push((distance, size)) }
    }
  }

  runs.min_by(((distance, size)) => (distance, -size))?.1
}

// A name in standard words, with and without each of its titles.
fn spaced_forms(level: Level, name: Str) -> List<Text> {
  standard = standard_words(name)
  title_count = standard.find_where(word => not is_title(level, word)) else 0
  List.filled_by(title_count + 1, skipped => standard[skipped..].join(" "))
}

// Whether the city's name says that it's a Kota or a Kabupaten.
pub fn has_city_title(name: Str) -> Bool { title_in(name) is not none }

fn title_in(city: Str) -> Text? { city_title((try words.split(city).first()).key) }

// Whether one of these says Kota and the other Kabupaten.
pub fn titles_differ(written: Str, city: Str) -> Bool {
  title_in(written) is some(title) and title_in(city) is some(listed) and title != listed
}
