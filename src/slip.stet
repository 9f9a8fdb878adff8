// A message's delivery slip.
import ./fields { Field, Row, fields_for, in_row }
import ./names { Names }
import ./parts
import ./places { PlaceList }
import ./verdict { judge }
import ./vocabulary { Role }

// The place list, and the index of its names.
pub data Atlas { list: PlaceList, names: Names }

pub fn Atlas.new(take list: PlaceList) -> Atlas {
  names = Names.new(list)
  Atlas { list, names }
}

// Where a part is in the message, as byte offsets.
pub data Span { start: Size, end: Size, role: Role }

pub data Slip { fields: List<Field>, spans: List<Span> }

pub fn Slip.new(message: Str, atlas: Atlas) -> Slip {
  found = parts.parse(message, atlas.list, atlas.names)
  fields = fields_for(atlas.list, found, judge(atlas.list, found))
  spans = List.filled_by(found.size, at => {
    Span { start: found[at].words[0].start, end: found[at].end, role: fields[at].role }
  })

  Slip { fields, spans }
}

// A stretch of a slip's text. It has no role if it's a separator.
pub data Piece { text: Text, role: Role? }
pub data Line { heading: Text, pieces: List<Piece> }

pub const heading_width = 12
pub const filled_mark = "*"

pub fn Slip.lines(self) -> List<Line> {
  var lines = List<Line>(), has_address_heading = false
  for row in Row.all {
    var pieces = List<Piece>()
    for field in in_row(@fields, row) {
      if not pieces.is_empty() { pieces.push(Piece { text: row.separator, role: none }) }
      pieces.push(Piece { text: printed(field), role: field.role })
    }

    if pieces.is_empty() { continue }
    is_address = row.heading == Row.house.heading
    lines.push(Line {
      heading: if is_address and has_address_heading { "" } else { row.heading },
      pieces,
    })

    has_address_heading = has_address_heading or is_address
  }

  lines
}

fn printed(field: Field) -> Text {
  if field.role is :checked { return "({field.text()})" }
  if field.is_filled { field.text() + filled_mark } else { field.text() }
}

pub fn Slip.text(self) -> Text {
  @lines()
    .map(line => {
      "{line.heading.pad_end(heading_width)}{line.pieces.map(piece => piece.text).join("")}\n"
    })
    .join("")
}
