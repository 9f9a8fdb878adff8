// How the text wraps into rows, and which of them are on the screen.
import unicode
import extra/tui

// `start` and `end` are byte offsets. The line break isn't included.
pub data Row { start: Size, end: Size, ends_line: Bool }

// `top` is an offset in the first row that's shown.
pub type Viewport { columns: Size = 80, pub readonly height: Size = 24, top: Size = 0 }

pub fn Viewport.new() -> Viewport { Viewport {} }

// A tab is drawn as one space, so that a row's width doesn't depend on where it starts.
pub fn as_drawn(text: Str) -> Text { text.replace("\t", " ") }

fn width_of(grapheme: Str) -> Size {
  if grapheme.size == 1 { 1 } else { tui.display_width(grapheme) }
}

// Fills a row from `start`, and breaks it after a space if it can. The last column is kept for the
// cursor.
fn Viewport.row_from(self, text: Str, start: Size) -> Row {
  var end = start, width = 0, after_space = start
  for grapheme in unicode.graphemes(text[start..]) {
    if grapheme.ends_with("\n") {
      return Row { start, end: end + grapheme.size - 1, ends_line: true }
    }

    width += width_of(grapheme)
    if width >= @columns and end > start {
      return Row {
        start,
        end: if after_space > start { after_space } else { end },
        ends_line: false,
      }
    }

    end += grapheme.size
    if grapheme == " " { after_space = end }
  }

  Row { start, end, ends_line: true }
}

pub fn Viewport.row_at(self, text: Str, offset: Size) -> Row {
  line_start = if text.bytes[..offset].find_last('\n') is some(at) { at + 1 } else { 0 }
  var row = @row_from(text, line_start)
  while not row.holds(offset) { row = @row_from(text, row.end) }
  row
}

// Where a line wraps, the cursor is shown at the start of the next row.
pub fn Row.holds(self, offset: Size) -> Bool {
  @start <= offset < @end or (offset == @end and @ends_line)
}

fn Viewport.row_after(self, text: Str, row: Row) -> Row? {
  if row.end == text.size { return none }
  @row_from(text, if row.ends_line { row.end + 1 } else { row.end })
}

// The row that's this many below the one at `offset`, or above it if `count` is negative. It stops
// at either end of the text.
fn Viewport.row_moved(self, text: Str, offset: Size, count: Int) -> Row {
  var row = @row_at(text, offset)
  for _ in 0..count.abs() {
    if count > 0 {
      row = @row_after(text, row) else break
    } else if row.start > 0 {
      row = @row_at(text, row.start - 1)
    }
  }

  row
}

pub fn column_in(text: Str, row: Row, offset: Size) -> Size {
  tui.display_width(as_drawn(text[row.start..offset]))
}

// The offset nearest to this column, in the row that's `count` below the one at `offset`.
pub fn Viewport.offset_moved(self, text: Str, offset: Size, count: Int, column: Size) -> Size {
  row = @row_moved(text, offset, count)
  var at = row.start, width = 0
  for grapheme in unicode.graphemes(text[row.start..row.end]) {
    width += width_of(grapheme)
    if width > column or not row.holds(at + grapheme.size) { break }
    at += grapheme.size
  }

  at
}

pub fn Viewport.resize(edit self, columns: Size, height: Size) {
  (@columns, @height) = (columns, height)
}

// Scrolls as little as it takes to show this offset.
pub fn Viewport.show(edit self, text: Str, offset: Size) {
  highest = @row_moved(text, offset, 1 - max(@height, 1)).start
  @top = @top.clamp(highest, offset)
}

pub fn Viewport.visible_rows(self, text: Str) -> List<Row> {
  var rows: List<Row> = [@row_at(text, @top)]
  while rows.size < @height and @row_after(text, rows[rows.size - 1]) is some(next) {
    rows.push(next)
  }

  rows
}
