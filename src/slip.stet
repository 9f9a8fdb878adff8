// A message's delivery slip.
import ./amounts { Rupiah, in_rupiah }
import ./confirmation { blanked, find_marks, has_mark }
import ./fields {
  Field, Row, directions_in, fields_for, in_row, is_as_written, is_certain_area, is_for_printing,
  is_in_row, label_and_name, stands_for,
}
import ./fitting { Clue, satisfies }
import ./names { Names }
import ./parts { Part, all_say }
import ./places { Level, PlaceId, PlaceList }
import ./questions {
  Address, Form, Question, asks_about_each, asks_about_each_whole_pair, has_address, has_conflict,
  has_one_door, has_whole_pair, inner_districts_fit, is_certain, is_cod_sure, keeps_both_sides,
  names_area, names_each_side, names_somewhere, pairs_both_sides, questions_after_call,
  questions_for,
}
import ./verdict { fits_message, is_only_fit, judge, never_meet }
import ./vocabulary { Role }
import ./words

part printing, slip_claims

// The place list, and the index of its names.
pub data Atlas { list: PlaceList, names: Names }

pub fn Atlas.new(take list: PlaceList) -> Atlas {
  names = Names.new(list)
  Atlas { list, names }
}

// Where a part or a mark is in the message, as byte offsets. It's disputed if it's in conflict, or
// isn't a listed name.
pub data Span { start: Size, end: Size, role: Role, is_disputed: Bool = false }

pub table Status | title: Str | mark: Str {
  ready          | "READY"    | "✓"
  in_doubt       | "IN DOUBT" | "?"
  conflict       | "CONFLICT" | "!"
}

pub data Slip { fields: List<Field>, spans: List<Span>, questions: List<Question> }

pub fn Atlas.address_in(self, message: Str) -> Address {
  claim result.parts.flat_map(part => part.words) == words.split(blanked(message))
  claim every part in result.parts {
    if part.role is :cod(amount) {
      all_say(result.cods, amount) and part.value == in_rupiah(amount)
    }
  }

  // `Slip.new` builds its claims on these.
  claim keeps_both_sides(@list, result)
  claim pairs_both_sides(@list, result)
  claim has_whole_pair(result) == has_conflict(@list, result, :whole)
  claim if is_certain(result.verdict, :neighborhood) and is_certain(result.verdict, :postal_code) {
    has_one_destination(@list, result, result.fields)
  }

  claim if is_certain(result.verdict, :neighborhood)
      and every part in result.parts { inner_districts_fit(result.verdict, part) } {
    has_no_stray_district(@list, result)
  }

  parsed = parts.parse(blanked(message), @list, @names)
  found = parsed.parts
  verdict = judge(@list, found)
  fields = fields_for(@list, found, verdict)

  // No entry fits a message with such a pair, so nothing in it is certain.
  prove every district in found, code in found {
    if district.role is :place(:district)
        and code.role is :place(:postal_code)
        and never_meet(@list, district, code) {
      verdict.fitting.is_empty()
    }
  }

  Address { parts: found, cods: parsed.cods, verdict, fields }
}

const by_phone = Field { role: :confirmed, label: "", name: "by phone" }

// slip_claims.stet spells out each claim, and says what harm it rules out.
pub fn Slip.new(message: Str, atlas: Atlas) -> Slip {
  spec list = atlas.list
  spec found = atlas.address_in(message)
  spec confirmed = is_confirmed(message, found)
  spec ready = result.status() is :ready

  // The mark. It adds its row, and takes away no question unless there's an address to confirm.
  claim result.fields == found.fields + if has_mark(message) { [by_phone][..] } else { [] }
  claim if not confirmed { result.questions == questions_for(list, found) }
  claim if confirmed { ready == is_settled_by_call(list, found) }

  // Places.
  claim fills_only_what_fits(list, found, result.fields)
  claim shows_each_part(list, found, result.fields)

  // Conflicts. districts.stet has the rule.
  claim flags_district_and_code(list, found, result.status(), has_mark(message))
  claim keeps_both_sides(list, found) and pairs_both_sides(list, found)
  claim confirmed or asks_about_each(result.questions, found)
  claim asks_about_district_and_code(list, found, result.questions)

  // A ready slip that isn't confirmed.
  claim if ready and not confirmed { has_one_destination(list, found, result.fields) }
  claim if ready and not confirmed {
    names_area(result.fields) or has_no_stray_district(list, found)
  }

  claim if ready and not confirmed { has_area_beside_notes(found.parts) }
  claim if ready and not confirmed { has_one_door(found.parts) }

  // The COD. The harm: the courier collects one amount, although a COD has another or none.
  claim if ready { is_cod_sure(found.cods) }
  claim every field in result.fields {
    if field.role is :cod(amount) {
      all_say(found.cods, amount) and field.name == in_rupiah(amount)
    }
  }

  address = atlas.address_in(message)
  is_marked = has_mark(message)
  questions = if is_marked and has_address(address.parts) {
    questions_after_call(atlas.list, address)
  } else {
    questions_for(atlas.list, address)
  }

  marks = find_marks(message).map(((start, end)) => Span { start, end, role: :confirmed })
  Slip {
    fields: if is_marked { address.fields + [by_phone] } else { address.fields },
    spans: spans_for(address, questions) + marks,
    questions,
  }
}

fn spans_for(address: Address, questions: [Question]) -> List<Span> {
  var spans = List.filled_by(address.parts.size, at => {
    part = address.parts[at]
    Span { start: part.words[0].start, end: part.end, role: address.fields[at].role }
  })

  for question in questions {
    match question.topic {
      :conflict(sides) => for at in sides { spans[at].is_disputed = true }
      :unlisted(at) | :partial(at) => spans[at].is_disputed = true
      :several_addresses | :which(_) | :detail => {}
    }
  }

  spans
}

pub fn Slip.status(self) -> Status {
  claim (result is :ready) == @questions.is_empty()
  claim (result is :conflict) == any question in @questions { question.topic is :conflict(_) }

  if @questions.any(question => question.topic is :conflict(_)) { return :conflict }
  if @questions.is_empty() { :ready } else { :in_doubt }
}

// The amount on the slip's COD row, if it has one.
pub fn Slip.cod(self) -> Rupiah? {
  claim (result is none) == every field in @fields { field.role is not :cod(_) }
  claim if result is some(amount) {
    any field in @fields { field.role == :cod(amount) }
  }

  for field in @fields {
    if field.role is :cod(amount) { return amount }
  }

  none
}
