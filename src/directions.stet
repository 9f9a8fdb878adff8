// Whatever isn't an address part is a direction, so no word is dropped.
part of parts

// Takes the words up to the next address part or the end of the line.
fn Reader.directions_at(self, from: Size) -> Reading {
  claim result.from == from and result.label.role is :landmark | :note

  var to = from + 1, districts = List<PlaceId>(), inner_districts = List<Clue>()
  while to < @words.size and not @text[@words[to - 1].end..@words[to].start].has('\n') {
    found = @cash_at(to) else @part_at(to, :note) else {
      to += 1
      continue
    }

    if not @is_in_landmark(to, found) and not @numbers_landmark_street(from, to) { break }
    districts += found.places.filter(id => @list.places[id].level is :district)

    // In "belakang tebet baru" the district is inside another area's name.
    may_hide_district =
      found.places.is_empty() or found.label.role is :place(:street | :neighborhood)
    if may_hide_district { inner_districts += @districts_between(to, found.to) }
    to = found.to
  }

  if not districts.is_empty() { inner_districts.insert(0, Set.of(districts)) }
  has_landmark = @words[from..to].any(word => sense_of(word.key) is some(:relation | :site))
  Reading {
    label: Label { role: if has_landmark { :landmark } else { :note }, text: "" },
    from,
    to,
    inner_districts,
  }
}

// Whether what looks like an address part only describes a landmark, as in "dekat Jl. Mawar",
// "sebelah no 5", "stasiun Tebet", "dekat kelurahan Cikini" and "depan kantor kecamatan Menteng".
fn Reader.is_in_landmark(self, at: Size, found: Reading) -> Bool {
  if @words[at].gap is :stop { return false }
  before = @words[at - 1].key
  is_bare = found.from == at
  match found.label.role {
    :place(:postal_code)
      | :phone
      | :recipient
      | :rt
      | :rw
      | :source
      | :checked
      | :confirmed
      | :cod(_)
      | :landmark
      | :note
      | :sender
      | :sender_heading => false
    :place(:city) if has_city_title(@words[at].key) and @is_pointed_at(at) => false
    :place(_) if is_bare => sense_of(before) is some(:relation | :site | :honorific)
    :place(:street) | :alley | :complex | :number | :unit(_) => @is_pointed_at(at)
    :place(:neighborhood) => means_office(before) or @is_pointed_at(at)
    :place(_) => means_office(before)
  }
}

// Whether a label here is a landmark's, as in "dekat Jl. Mawar" and "sebelah rumah no 5".
fn Reader.is_pointed_at(self, at: Size) -> Bool {
  is_house = label_for(@words[at].key)?.role is some(:number)
    and @words[at].gap is not :stop
    and means_house(@words[at - 1].key)
  from = if is_house { at - 1 } else { at }
  @words[from].gap is not :stop and sense_of(@words[from - 1].key) is some(:relation)
}

const landmark_ends = ascii_set(",;\n)]")

// Whether the "No." at `at` comes right after a landmark's street, as in "seberang jl mawar no 7".
// Only a landmark from `from` on counts, so that reading that street doesn't come back to it.
fn Reader.numbers_landmark_street(self, from: Size, at: Size) -> Bool {
  if @label_at(at)?.0.role is not some(:number) { return false }
  relation = @words[from..at].find_last_where(word => sense_of(word.key) is some(:relation))
    else return false
  start = from + relation + 1
  @is_pointed_at(start)
    and @text[@words[at - 1].end..@words[at].start].bytes.find_in(landmark_ends) is none
    and @street_at(start)?.to == at
}

// Whether this part has directions that aren't a landmark. One part takes in a whole line, so in
// "dpn masjid, surabaya" and "surabaya dpn masjid" only a stretch of it is the landmark.
pub fn Part.has_non_landmark(self) -> Bool {
  if @role is not :landmark { return @role is :note }
  var is_in_landmark = false
  for at, word in @words {
    if at > 0 and word.gap is :stop {
      if not is_in_landmark { return true }
      is_in_landmark = false
    }

    if sense_of(word.key) is some(:relation | :site) { is_in_landmark = true }
    may_lead =
      may_lead_to_landmark(word) or is_description(@words, at) or is_everyday_heading(@words, at)
    if not is_in_landmark and not may_lead { return true }
  }

  not is_in_landmark
}

// As in "rumah pagar biru" and "persis 50 m dari masjid".
fn may_lead_to_landmark(word: Word) -> Bool {
  word.kind is not :letters
    or is_everyday(word.key)
    or means_meters(word.key)
    or means_exactly(word.key)
}

// "Tujuan:" and "Kpd:" may lead to a landmark, as "Alamat:" and "Nama:" may. "Kode Pos" mustn't
// become one by its "pos".
fn is_everyday_heading(written: [Word], at: Size) -> Bool {
  heading_around(written, at) is some(heading)
    and not (heading.kind is :field(label) and label.role is :place(:postal_code))
}
