// Where a name ends. An end is the position after the name's last word, and it's none if no such
// name starts there.
//
// There are two ways to read a name, each with a shortest end and a way to go on from there:
// - A *plain* name stops at the first everyday word, label or listed area, as "Jl. Kayu" does in
//   "jl kayu putih". It goes from `shortest_plain_end` on by `plain_end_from`.
// - A *followed* name has a house number, a unit, an RT, an alley or a street after it, which is
//   its *follower*. That shows how far it runs, so it takes in such words, as in "jl kayu putih no
//   2". It goes from `shortest_followed_end` on by `end_before_follower`.
//
// Each kind of name chooses between them:
// - An unlisted street, an alley or a complex is followed if it can be, and otherwise plain
//   (`address_name_end`).
// - An unlisted area is plain, though it may start with more words (`shortest_area_end`).
// - A listed place is the longest that the list has, up to `listed_name_limit`. After a label it
//   mustn't stop short of where an unlisted one would (`may_end_listed_name`).
// - A person's name is plain, but runs further in a form (`recipient_name_end`, `name_line_end`).
part of parts

// Plain names.

fn Reader.plain_name_end(self, from: Size) -> Size? {
  @plain_end_from(try @shortest_plain_end(from))
}

// The end of the words that a plain name has at the least. "Jl. Masjid" is a street, but "jalan
// terus" is a direction, and "gang 10330" has a postal code.
fn Reader.shortest_plain_end(self, from: Size) -> Size? {
  first = @words[from]
  if first.kind is :symbols or is_postal_code(first.key) or @starts_mobile(from) { return none }
  if @sense_at(from) is some(:relation | :descriptive | :chatter) { return none }
  if label_for(first.key) is some(label) and label.role is not :complex | :place(:city) {
    return none
  }

  has_more = @word_in_phrase(from + 1) is some(next)
    and next.kind is :letters
    and label_for(next.key) is none
  if is_lead_in(first.key) and has_more { from + 2 } else { from + 1 }
}

// "Gang buntu" is a dead end, but "Kec. Ujung Berung" is a district, whether or not it's listed.
fn Reader.shortest_area_end(self, from: Size) -> Size? {
  first = @words[from].key
  if sense_of(first) is some(:descriptive) and not is_conjunction(first) { return from + 1 }
  @shortest_plain_end(from)
}

fn Reader.plain_end_from(self, from: Size) -> Size {
  var to = from
  while not @ends_plain_name(to) { to += 1 }
  to
}

// Whether a plain name that has begun can't go on to this word.
fn Reader.ends_plain_name(self, at: Size) -> Bool {
  @is_break_in_name(at)
    or is_everyday(@words[at].key)
    or @label_at(at) is not none
    or @bare_area_at(at) is not none
    or @is_shipping_word_like_area(at)
}

// Whether punctuation, a number or the like ends a name here, whatever the word is.
fn Reader.is_break_in_name(self, at: Size) -> Bool {
  word = @word_in_phrase(at) else return true
  before = @words[at - 1]
  if word.kind is not :letters or word.gap is :slash | :colon { return true }
  is_rank = before.key.trim_suffix("d").ends_with("jen")
  word.gap is :period and before.key.size > 4 and not is_rank
}

// As "tgl" is if the list has Tegal. It's never read as that area, but it ends a name as one would.
fn Reader.is_shipping_word_like_area(self, at: Size) -> Bool {
  is_shipping_word(@words[at].key)
    and area_levels.any(level => not @names.find(level, @words[at..at + 1], false).is_empty())
}

// Followed names.

fn Reader.followed_name_end(self, from: Size) -> Size? {
  @end_before_follower(try @shortest_followed_end(from))
}

// The end of the words that a followed name has at the least.
fn Reader.shortest_followed_end(self, from: Size) -> Size? {
  first = @words[from].key
  if means_on_foot(@words[from - 1].key, first) { return none }
  if @sense_at(from) is not some(:descriptive) and @shortest_plain_end(from) is none { return none }
  has_more = is_lead_in(first)
    and @word_in_phrase(from + 1) is some(next)
    and next.kind is :letters
    and sense_of(next.key) is not some(:relation | :chatter)
    and label_for(next.key)?.role is none | some(:complex)
  if has_more { from + 2 } else { from + 1 }
}

// Where a name that has got as far as `from` ends, or none if it has no follower.
fn Reader.end_before_follower(self, from: Size) -> Size? {
  var to = from, last_areas = from
  while not @ends_followed_name(to) {
    if @bare_area_at(to) is some(area) and not area.places.is_empty() {
      to = area.to
    } else {
      to += 1
      last_areas = to
    }
  }

  follower = try @follower_from(to)
  is_rt = @label_at(follower) is some((label, _)) and label.role is :rt
  if is_rt and @areas_end(last_areas) == follower { last_areas } else { to }
}

// Whether not even a followed name can go on to this word.
fn Reader.ends_followed_name(self, at: Size) -> Bool {
  word = @word_in_phrase(at) else return true
  if word.kind is not :letters or starts_directions(word.key) { return true }
  (label, from) = @label_at(at) else return false

  // With nothing to label, these are just words, as in "Perum Taman Kota Blok A".
  has_more = @word_in_phrase(from) is not none
  match label.role {
    :place(:neighborhood | :district | :city | :province) | :unit(_) => @labeled_at(at) is not none
    :complex => has_more and @shortest_followed_end(from) is not none and @bare_area_at(at) is none
    else => true
  }
}

// The position of the follower of a name that ends here. It's in the rest of the phrase, or right
// after one comma or line break.
fn Reader.follower_from(self, from: Size) -> Size? {
  for at in from..@words.size {
    starts_phrase = @words[at].gap is :stop
    if starts_phrase and not @follows_comma_or_line_break(at) { return none }
    if at == from and @is_bare_house_number(at) { return at }
    if starts_phrase and @bare_street_at(at) is not none { return at }
    if @is_pointed_at(at) { continue }
    if @label_at(at) is some((label, value)) and @word_in_phrase(value) is not none {
      match label.role {
        :number | :unit(_) | :rt => {
          if @labeled_at(at) is not none and not @numbers_landmark_street(from, at) { return at }
        }
        :place(:street) | :alley => {
          if @shortest_plain_end(value) is not none { return at }

          // "Jl. Abu Bakar" is a street only if it has a follower of its own.
          if @shortest_followed_end(value) is not none { continue }
        }
        else => {}
      }
    }

    if starts_phrase { return none }
  }

  none
}

// A comma with a line break counts too. A message has no blank line, so there's only one break.
fn Reader.follows_comma_or_line_break(self, at: Size) -> Bool {
  between = @text[@words[at - 1].end..@words[at].start].trim_start_chars(" ").trim_prefix(".")
  marks = unicode.trim(between)
  marks == "," or (marks.is_empty() and between.has('\n'))
}

// The end of the areas that come one after another from here, with or without their labels.
fn Reader.areas_end(self, from: Size) -> Size {
  var to = from
  while to < @words.size and (@bare_area_at(to) else @labeled_area_at(to)) is some(area) {
    to = area.to
  }

  to
}

fn Reader.labeled_area_at(self, at: Size) -> Reading? {
  (label, _) = try @label_at(at)
  if label.role is :place(level) and area_levels.has(level) { @labeled_at(at) } else { none }
}

// Unlisted streets, alleys and complexes.

fn Reader.address_name_end(self, from: Size) -> Size? {
  to = try (@followed_name_end(from) else @plain_name_end(from))
  if not @is_number_of_name(to) { return to }
  after_number = try @code_end(to, :number)
  @end_before_follower(after_number) else after_number
}

// In "Jl. Melati 2 No. 5" the 2 is part of the name, and in "Jl. Melati 2" it's the house.
fn Reader.is_number_of_name(self, at: Size) -> Bool {
  if @word_in_phrase(at) is none or not @is_bare_house_number(at) { return false }
  for later in at + 1..@words.size {
    if @label_at(later) is some((label, after)) and @word_in_phrase(after) is not none {
      if label.role is :number
          and not @is_pointed_at(later)
          and not @numbers_landmark_street(at, later) {
        return @code_end(after, :number) is not none
      }

      if label.role is :place(:street) { return false }
    }
  }

  false
}

// Listed places.

// The furthest that a listed name which starts here could reach.
fn Reader.listed_name_limit(self, from: Size) -> Size {
  // One more than the list's longest, for a name that's written with an extra space.
  limit = from + @names.max_words + 1
  var to = from + 1
  while to < limit and @word_in_phrase(to) is not none { to += 1 }
  to
}

// Whether the words at `from..to`, which could stand for these places, are all of the name.
fn Reader.may_end_listed_name(self, level: Level, from: Size, to: Size, places: [PlaceId]) -> Bool {
  @ends_plain_name(to)
    and not (level is :street and (@is_number_of_name(to) or @runs_past_street(from, to, places)))
}

// Whether the words at `from..to`, which could stand for these streets, are only the start of a
// longer name. They aren't if they name one in full and an area comes next, as in "Jl. Melati
// Tebet".
fn Reader.runs_past_street(self, from: Size, to: Size, streets: [PlaceId]) -> Bool {
  end = @end_before_follower(max(to, @shortest_followed_end(from) else to)) else return false
  if end == to { return false }
  @bare_area_at(to) is none or @partly_named(from, to, streets).size == streets.size
}

// Whether this listed area is only the start of a kampung's name, as in "Kp. Melayu Kecil No. 3".
fn Reader.runs_past_area(self, area: Reading) -> Bool {
  label_for(@words[area.from].key)?.role is some(:complex)
    and @end_before_follower(area.to) is some(end)
    and end > @areas_end(area.from)
}

// People.

// Many surnames are also areas, so after the colon of a form's "Nama:" it runs through them.
fn Reader.recipient_name_end(self, from: Size) -> Size? {
  var to = try @plain_name_end(from)
  if @words[from].gap is not :colon { return to }
  while not @is_break_in_name(to) {
    area = @unlabeled_area_at(to)
    if area is none and not @is_shipping_word_like_area(to) { break }
    to = @plain_end_from(area?.to else to + 1)
  }

  to
}

// The end of the name on the line below a lone "Nama:", if one starts here.
fn Reader.name_line_end(self, from: Size) -> Size? {
  first = try @words.get(from)
  if starts_directions(first.key) or @starts_cod(from) or not is_in_name_line(@text, first.start) {
    return none
  }

  var to = from + 1
  while @word_in_phrase(to) is some(word) and not starts_directions(word.key) { to += 1 }
  to
}
