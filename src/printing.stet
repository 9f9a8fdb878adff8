// A slip's lines, for the screen and for the slips file.
part of slip

// A stretch of a slip's text. It has no role if it's a separator.
pub data Piece { text: Text, role: Role? }
pub data Line { heading: Text, pieces: List<Piece> }

pub const heading_width = 12
pub const filled_mark = "*"

// The field's label and name, with a star if it was filled in.
pub spec fn as_printed(field: Field) -> [u8] {
  if field.role is :checked { return "(" + label_and_name(field) + ")" }
  if field.is_filled { label_and_name(field) + "*" } else { label_and_name(field) }
}

spec fn shows(piece: Piece, field: Field) -> Bool {
  piece.role == field.role and piece.text.bytes == as_printed(field)
}

// The pieces are these fields, one for one and in order, with separators between them.
spec fn show_in_order(pieces: [Piece], fields: [Field]) -> Bool {
  pieces.size == max(2 * fields.size - 1, 0)
    and every at in 0..fields.size { shows(pieces[2 * at], fields[at]) }
}

spec fn has_piece_for(pieces: [Piece], field: Field) -> Bool {
  any piece in pieces { shows(piece, field) }
}

spec fn show_only(pieces: [Piece], fields: [Field]) -> Bool {
  every piece in pieces {
    piece.role is none or any field in fields { shows(piece, field) }
  }
}

spec fn keeps_sender_apart(line: Line) -> Bool {
  line.heading == "Sender"
    or every piece in line.pieces { piece.role is not some(:sender | :sender_heading) }
}

pub fn Slip.lines(self) -> List<Line> {
  // Each field has a piece with its role, label and name, which only an identical field can share.
  claim every field in @fields {
    if is_for_printing(field) {
      any line in result { has_piece_for(line.pieces, field) }
    }
  }

  // The harm: a direction is dropped as a repeat, or they're put out of order.
  claim directions_in(@fields).is_empty()
    or any line in result { show_in_order(line.pieces, directions_in(@fields)) }

  // The harm: the slip has something that's neither written nor starred.
  claim every line in result { show_only(line.pieces, @fields) }

  // The harm: the sender is printed where the courier looks for the customer.
  claim every line in result { keeps_sender_apart(line) }

  var lines = List<Line>(), has_address_heading = false
  for at, row in Row.all {
    invariant every field in @fields {
      if any done in Row.all[..at] { is_in_row(field, done) } {
        any line in lines { has_piece_for(line.pieces, field) }
      }
    }

    invariant not Row.all[..at].has(:directions)
      or directions_in(@fields).is_empty()
      or any line in lines { show_in_order(line.pieces, directions_in(@fields)) }

    pieces = pieces_for(in_row(@fields, row), row.separator)
    if pieces.is_empty() { continue }
    is_address = row.heading == Row.house.heading
    lines.push(Line {
      heading: if is_address and has_address_heading { "" } else { row.heading },
      pieces,
    })

    has_address_heading = has_address_heading or is_address
  }

  lines
}

fn pieces_for(fields: [Field], separator: Str) -> List<Piece> {
  claim show_in_order(result, fields) and show_only(result, fields)
  claim every field in fields { has_piece_for(result, field) }

  var pieces = List<Piece>()
  for field in fields {
    if not pieces.is_empty() { pieces.push(Piece { text: separator, role: none }) }
    pieces.push(Piece { text: printed(field), role: field.role })
  }

  pieces
}

fn printed(field: Field) -> Text {
  claim result.bytes == as_printed(field)

  if field.role is :checked { return "({field.text()})" }
  if field.is_filled { field.text() + filled_mark } else { field.text() }
}

fn Line.text(self) -> Text {
  claim every piece in @pieces { result.contains(piece.text) }

  "{@heading.pad_end(heading_width)}{@pieces.map(piece => piece.text).join("")}\n"
}

pub fn Slip.text(self) -> Text {
  claim every field in @fields {
    if is_for_printing(field) { result.bytes.contains(as_printed(field)) }
  }

  @lines().map(line => line.text()).join("")
}
