// The name of a street, an alley or a complex. If a house number, a unit, an RT, an alley or a
// street follows it, that shows how far it runs, so it may have everyday words and listed areas in
// it. Such a part is called its follower here.
part of parts

// Where such a name ends, if one can start here. In "Jl. Melati 2 No. 5" the 2 is part of the name,
// and in "Jl. Melati 2" it's the house.
fn Reader.numbered_name_end(self, from: Size) -> Size? {
  to = try (@full_name_end(from) else @name_end(from))
  if not @is_number_of_name(to) { return to }
  after_number = try @code_end(to, :number)
  @run_on_end(after_number) else after_number
}

// Where the name that starts here ends, or none if it has no follower.
fn Reader.full_name_end(self, from: Size) -> Size? { @run_on_end(try @first_words_end(from)) }

// The end of the words that a name with a follower has at the least.
fn Reader.first_words_end(self, from: Size) -> Size? {
  // "Jalan kaki 5 menit" is five minutes on foot.
  first = @words[from].key
  is_on_foot = first == "kaki" and label_for(@words[from - 1].key)?.role is some(:place(:street))
  if is_on_foot { return none }
  if @sense_at(from) is not some(:descriptive) and @shortest_name_end(from) is none { return none }
  has_more = is_lead_in(first)
    and @word_in_phrase(from + 1) is some(next)
    and next.kind is :letters
    and sense_of(next.key) is not some(:relation | :chatter)
    and label_for(next.key)?.role is none | some(:complex)
  if has_more { from + 2 } else { from + 1 }
}

// Where a name that has got as far as `from` ends, or none if it has no follower.
fn Reader.run_on_end(self, from: Size) -> Size? {
  var to = from, last_areas = from
  while not @ends_full_name(to) {
    if @bare_area_at(to) is some(area) and not area.places.is_empty() {
      to = area.to
    } else {
      to += 1
      last_areas = to
    }
  }

  follower = try @follower_from(to)
  is_rt = @label_at(follower) is some((label, _)) and label.role is :rt
  if is_rt and @areas_end(last_areas) == follower { last_areas } else { to }
}

// Whether not even a name with a follower can go on to this word.
fn Reader.ends_full_name(self, at: Size) -> Bool {
  word = @word_in_phrase(at) else return true
  if word.kind is not :letters or starts_directions(word.key) { return true }
  (label, from) = @label_at(at) else return false

  // With nothing to label, these are just words, as in "Perum Taman Kota Blok A".
  has_more = @word_in_phrase(from) is not none
  match label.role {
    :place(:neighborhood | :district | :city | :province) | :unit => @labeled_at(at) is not none
    :complex => has_more and @first_words_end(from) is not none and @bare_area_at(at) is none
    else => true
  }
}

// The position of the follower of a name that ends here. It's in the rest of the phrase, or right
// after one comma or line break.
fn Reader.follower_from(self, from: Size) -> Size? {
  for at in from..@words.size {
    starts_phrase = @words[at].gap is :stop
    if starts_phrase and not @follows_comma_or_line_break(at) { return none }
    if at == from and @is_bare_house_number(at) { return at }
    if starts_phrase and @bare_street_at(at) is not none { return at }
    if @is_pointed_at(at) { continue }
    if @label_at(at) is some((label, value)) and @word_in_phrase(value) is not none {
      match label.role {
        :number | :unit | :rt => {
          if @labeled_at(at) is not none and not @numbers_landmark_street(from, at) { return at }
        }
        :place(:street) | :alley => {
          if @shortest_name_end(value) is not none { return at }

          // "Jl. Abu Bakar" is a street only if it has a follower of its own.
          if @first_words_end(value) is not none { continue }
        }
        else => {}
      }
    }

    if starts_phrase { return none }
  }

  none
}

// A comma with a line break counts too. A message has no blank line, so there's only one break.
fn Reader.follows_comma_or_line_break(self, at: Size) -> Bool {
  between = @text[@words[at - 1].end..@words[at].start].trim_start_chars(" ").trim_prefix(".")
  marks = unicode.trim(between)
  marks == "," or (marks.is_empty() and between.has('\n'))
}

// The end of the areas that come one after another from here, with or without their labels.
fn Reader.areas_end(self, from: Size) -> Size {
  var to = from
  while to < @words.size and (@bare_area_at(to) else @labeled_area_at(to)) is some(area) {
    to = area.to
  }

  to
}

fn Reader.labeled_area_at(self, at: Size) -> Reading? {
  (label, _) = try @label_at(at)
  if label.role is :place(level) and area_levels.has(level) { @labeled_at(at) } else { none }
}

// Whether the words at `from..to`, which could stand for these streets, are only the start of a
// longer name. They aren't if they name one in full and an area comes next, as in "Jl. Melati
// Tebet".
fn Reader.runs_past_street(self, from: Size, to: Size, streets: [PlaceId]) -> Bool {
  end = @run_on_end(max(to, @first_words_end(from) else to)) else return false
  if end == to { return false }
  @bare_area_at(to) is none or @partly_named(from, to, streets).size == streets.size
}

// Whether this listed area is only the start of a kampung's name, as in "Kp. Melayu Kecil No. 3".
fn Reader.runs_past_area(self, area: Reading) -> Bool {
  label_for(@words[area.from].key)?.role is some(:complex)
    and @run_on_end(area.to) is some(end)
    and end > @areas_end(area.from)
}

// The districts that begin inside this part, if it's a name.
fn Reader.districts_in_name(self, at: Size, name: Reading) -> List<Clue> {
  if name.label.role is not :place(:street) | :alley | :complex | :unit | :recipient { return [] }
  @districts_between(at, name.to)
}

// One may run past `end`, as in "blok kebayoran baru". Each comes with any longer neighborhood that
// begins with it, since Menteng Dalam isn't in Menteng.
fn Reader.districts_between(self, start: Size, end: Size) -> List<Clue> {
  var found = List<Clue>()
  for from in start..end {
    var ids = List<PlaceId>()
    for to in from + 1..=@longest_name_end(from) {
      if not ids.is_empty() { ids += @names.find(:neighborhood, @words[from..to], false) }
      ids += @names.find(:district, @words[from..to], false)
    }

    if not ids.is_empty() { found.push(Set.of(ids)) }
  }

  found
}
