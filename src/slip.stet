// A message's delivery slip.
import ./amounts { Rupiah, in_rupiah }
import ./confirmation { blanked, find_marks, has_mark }
import ./fields {
  Field, Row, directions_in, fields_for, in_row, is_as_written, is_certain_area, is_for_printing,
  is_in_row, label_and_name, stands_for,
}
import ./fitting { Clue, satisfies }
import ./names { Names }
import ./parts { all_say }
import ./places { Level, PlaceId, PlaceList }
import ./questions {
  Address, Form, Question, asks_about_each, asks_about_each_whole_pair, has_conflict, has_one_door,
  has_whole_pair, is_cod_sure, keeps_both_sides, names_area, names_each_side, names_somewhere,
  pairs_both_sides, questions_after_call, questions_for,
}
import ./verdict { fits_message, is_only_fit, judge, never_meet }
import ./vocabulary { Role }
import ./words

part printing

// The place list, and the index of its names.
pub data Atlas { list: PlaceList, names: Names }

pub fn Atlas.new(take list: PlaceList) -> Atlas {
  names = Names.new(list)
  Atlas { list, names }
}

// Where a part or a mark is in the message, as byte offsets. It's disputed if it's in conflict, or
// isn't a listed name.
pub data Span { start: Size, end: Size, role: Role, is_disputed: Bool = false }

pub table Status | title: Str | mark: Str {
  ready          | "READY"    | "✓"
  in_doubt       | "IN DOUBT" | "?"
  conflict       | "CONFLICT" | "!"
}

pub data Slip { fields: List<Field>, spans: List<Span>, questions: List<Question> }

pub fn Atlas.address_in(self, message: Str) -> Address {
  claim result.parts.flat_map(part => part.words) == words.split(blanked(message))
  claim every part in result.parts {
    if part.role is :cod(amount) {
      all_say(result.cods, amount) and part.value == in_rupiah(amount)
    }
  }

  claim keeps_both_sides(@list, result)
  claim pairs_both_sides(@list, result)
  claim has_whole_pair(result) == has_conflict(@list, result, :whole)

  parsed = parts.parse(blanked(message), @list, @names)
  found = parsed.parts
  verdict = judge(@list, found)
  fields = fields_for(@list, found, verdict)

  // No entry fits a message with such a pair, so nothing in it is certain.
  prove every district in found, code in found {
    if district.role is :place(:district)
        and code.role is :place(:postal_code)
        and never_meet(@list, district, code) {
      verdict.fitting.is_empty()
    }
  }

  Address { parts: found, cods: parsed.cods, verdict, fields }
}

spec fn has_only_fit(list: PlaceList, address: Address, level: Level, id: PlaceId) -> Bool {
  is_only_fit(list, address.parts, address.verdict.trusts_street, level, id)
}

spec fn shows_each_part(list: PlaceList, address: Address, fields: [Field]) -> Bool {
  every at in 0..address.parts.size {
    at < fields.size and stands_for(list, address.verdict, fields[at], address.parts[at])
  }
}

// Some entry has this place, and fits the postal code and the rest of the message too.
spec fn can_be_in(list: PlaceList, address: Address, place: Clue) -> Bool {
  any entry in list.entries {
    satisfies(entry, place) and fits_message(entry, address.parts, address.verdict.trusts_street)
  }
}

const by_phone = Field { role: :confirmed, label: "", name: "by phone" }

// It has the mark, and an address for the mark to confirm.
spec fn is_vouched_for(message: Str, address: Address) -> Bool {
  has_mark(message) and names_somewhere(address.parts)
}

pub fn Slip.new(message: Str, atlas: Atlas) -> Slip {
  // The mark adds its row, and no other field.
  claim result.fields
    == atlas.address_in(message).fields + if has_mark(message) { [by_phone][..] } else { [] }

  // Only its COD, or its district and postal code, can keep a confirmed address from being ready.
  claim if is_vouched_for(message, atlas.address_in(message))
      and is_cod_sure(atlas.address_in(message).cods)
      and every form: Form {
        not has_conflict(atlas.list, atlas.address_in(message), form)
      } {
    result.status() is :ready
  }

  // The harm: the mark takes away the questions of a message that has no address.
  claim if not is_vouched_for(message, atlas.address_in(message)) {
    result.questions == questions_for(atlas.list, atlas.address_in(message))
  }

  // What's filled in on the slip itself is certain, and so is the only place that fits.
  claim every field in result.fields {
    if field.is_filled {
      is_certain_area(atlas.list, atlas.address_in(message).verdict, field)
    }
  }

  claim every (level, id) in atlas.address_in(message).verdict.certain {
    has_only_fit(atlas.list, atlas.address_in(message), level, id)
  }

  // The harm: another street is put in place of the one that was written.
  claim shows_each_part(atlas.list, atlas.address_in(message), result.fields)

  // The harm: a parcel goes out although it could be for either of two neighborhoods or codes.
  claim if result.status() is :ready and not is_vouched_for(message, atlas.address_in(message)) {
    (any id: PlaceId {
      has_only_fit(atlas.list, atlas.address_in(message), :neighborhood, id)
    })
      and any id: PlaceId {
        has_only_fit(atlas.list, atlas.address_in(message), :postal_code, id)
      }
  }

  // The harm: a parcel goes out with no neighborhood or no postal code on its slip.
  claim if result.status() is :ready and not is_vouched_for(message, atlas.address_in(message)) {
    (any field in result.fields { field.role == :place(:neighborhood) })
      and any field in result.fields { field.role == :place(:postal_code) }
  }

  // The harm: a parcel goes out although its district and its postal code are in different places.
  claim every district in atlas.address_in(message).parts, code in atlas.address_in(message).parts {
    if district.role is :place(:district)
        and code.role is :place(:postal_code)
        and never_meet(atlas.list, district, code) {
      (result.status() is not :ready or has_mark(message))
        and (result.status() is :conflict or district.places.is_empty() or code.places.is_empty())
    }
  }

  // The harm: one side of that conflict is corrected or left out, or a place is filled in from it.
  claim keeps_both_sides(atlas.list, atlas.address_in(message))

  // The harm: the question doesn't say what conflicts with what.
  claim pairs_both_sides(atlas.list, atlas.address_in(message))
  claim names_each_side(atlas.list, result.questions, atlas.address_in(message), :whole)
  claim has_mark(message) or asks_about_each(result.questions, atlas.address_in(message))
  claim asks_about_each_whole_pair(result.questions, atlas.address_in(message))

  // The harm: a word after the district hides that conflict, with or without the mark.
  claim names_each_side(atlas.list, result.questions, atlas.address_in(message), :run_on)

  // The harm: a parcel goes out in conflict, with its only district inside a name or a landmark.
  claim if result.status() is :ready
      and not is_vouched_for(message, atlas.address_in(message))
      and not names_area(result.fields) {
    every part in atlas.address_in(message).parts, district in part.inner_districts {
      can_be_in(atlas.list, atlas.address_in(message), district)
    }
  }

  // The harm: a call is allowed to settle that, although it's the postal code that conflicts.
  claim if result.status() is :ready and is_vouched_for(message, atlas.address_in(message)) {
    every form: Form {
      not has_conflict(atlas.list, atlas.address_in(message), form)
    }
  }

  // The harm: a parcel goes out on its street alone, although a note may name an unlisted place.
  claim if result.status() is :ready
      and not is_vouched_for(message, atlas.address_in(message))
      and any part in atlas.address_in(message).parts { part.role is :note } {
    any part in atlas.address_in(message).parts {
      part.role is :place(level) and level is not :street
    }
  }

  // The harm: two orders go out as one parcel.
  claim if result.status() is :ready and not is_vouched_for(message, atlas.address_in(message)) {
    has_one_door(atlas.address_in(message).parts)
  }

  // The harm: the courier collects one amount, although the message has a COD with another or none.
  claim every field in result.fields {
    if field.role is :cod(amount) {
      all_say(atlas.address_in(message).cods, amount) and field.name == in_rupiah(amount)
    }
  }

  claim if result.status() is :ready { is_cod_sure(atlas.address_in(message).cods) }

  address = atlas.address_in(message)
  is_confirmed = has_mark(message)
  questions = if is_confirmed {
    questions_after_call(atlas.list, address)
  } else {
    questions_for(atlas.list, address)
  }

  prove if questions.is_empty()
      and not is_vouched_for(message, address)
      and not names_area(address.fields) {
    every part in address.parts, district in part.inner_districts {
      can_be_in(atlas.list, address, district)
    }
  }

  marks = find_marks(message).map(((start, end)) => Span { start, end, role: :confirmed })
  Slip {
    fields: if is_confirmed { address.fields + [by_phone] } else { address.fields },
    spans: spans_for(address, questions) + marks,
    questions,
  }
}

fn spans_for(address: Address, questions: [Question]) -> List<Span> {
  var spans = List.filled_by(address.parts.size, at => {
    part = address.parts[at]
    Span { start: part.words[0].start, end: part.end, role: address.fields[at].role }
  })

  for question in questions {
    match question.topic {
      :conflict(sides) => for at in sides { spans[at].is_disputed = true }
      :unlisted(at) | :partial(at) => spans[at].is_disputed = true
      :several_addresses | :which(_) | :detail => {}
    }
  }

  spans
}

pub fn Slip.status(self) -> Status {
  claim (result is :ready) == @questions.is_empty()
  claim (result is :conflict) == any question in @questions { question.topic is :conflict(_) }

  if @questions.any(question => question.topic is :conflict(_)) { return :conflict }
  if @questions.is_empty() { :ready } else { :in_doubt }
}

// The amount on the slip's COD row, if it has one.
pub fn Slip.cod(self) -> Rupiah? {
  claim (result is none) == every field in @fields { field.role is not :cod(_) }
  claim if result is some(amount) {
    any field in @fields { field.role == :cod(amount) }
  }

  for field in @fields {
    if field.role is :cod(amount) { return amount }
  }

  none
}
