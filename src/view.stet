// What the screen shows: the batch, and beside or below it the slip for the message at the cursor.
import extra/term_ui as ui
import extra/tui { Frame, Run, Style, StyledRange }
import ./app { App, Menu }
import ./batch { Message }
import ./palette { muted, status_style, style_of }
import ./questions { Question }
import ./slip { Line, Slip, Status, heading_width }
import ./viewport { Row, as_drawn, column_in }
import ./vocabulary { Role }

part pages

const side_by_side_columns = 110

// One for each digit key.
const max_menu_rows = 9

// `warning` is shown for as long as it isn't empty.
pub fn show(edit app: App, warning: Str = "") {
  ui.intercept_keys(event => {
    if event is not :key(:char('q'), :ctrl) { return app.page is :editor and app.handle(event) }
    ui.quit()
    true
  })

  title_bar(app)
  if not warning.is_empty() { ui.label(warning, style: status_style(:conflict)) }
  match app.page {
    :editor => editor_page(edit app)
    :slips => slips_page(edit app)
    :help => help_page(edit app)
  }
}

fn editor_page(edit app: App) {
  if ui.is_pressed(:function(1)) { app.page = :help }
  if ui.is_pressed(:function(2)) { app.page = :slips }

  ui.with_size((columns, _) => {
    if columns >= side_by_side_columns {
      ui.row(height: :fill, () => panels(edit app))
    } else {
      panels(edit app)
    }
  })

  legend()
  if app.notice.is_empty() {
    ui.label(
      "^N next doubt  ^O answer  Tab complete  ^Z undo  F2 slips  F1 help  ^Q quit",
      style: muted,
    )
  } else {
    ui.label(app.notice, style: Style { bold: true })
  }

  open_menu = copy app.menu
  if open_menu is some(menu) { menu_dialog(edit app, menu.value) }
}

fn menu_dialog(edit app: App, menu: Menu) {
  ui.dialog("menu", menu.title, width: :fixed(72), gap: 1, () => {
    ui.text(menu.prompt)
    rows = min(menu.choices.size, max_menu_rows)
    app.selected = ui.list("choices", menu.choices.size, app.selected, height: :fixed(rows), at => {
      ui.label("{if at < max_menu_rows { "{at + 1}" } else { " " }} {menu.choices[at].title}")
    })

    for at, digit in "123456789".char_list() {
      if ui.is_pressed(:char(digit)) { app.choose(at) }
    }

    if ui.is_pressed(:enter, help: "choose") { app.choose(app.selected) }
    if ui.is_pressed(:escape, help: "cancel") { app.close_menu() }
    ui.key_help()
  })
}

fn title_bar(app: App) {
  ui.row(gap: 2, () => {
    // The counts come first, so that a narrow screen doesn't cut off the conflicts.
    for status in Status.all.reversed() {
      count = app.batch.count(status)
      style = if count == 0 { muted } else { status_style(status) }
      ui.label("{status.mark} {count} {status.title.lower_ascii()}", style: style)
    }

    ui.with_size(
      height: :fixed(1),
      (columns, _) => total_and_title(app.batch.cod_summary(), columns),
    )
  })
}

const program_title = "Courier Address Cleaner"

// The title gives way if there isn't room for both.
fn total_and_title(total: Text?, columns: Size) {
  ui.row(width: :fill, () => {
    if total is some(text) {
      ui.label(text, style: Style { bold: true })
      if text.size + program_title.size >= columns { return }
    }

    ui.label(program_title, style: Style { bold: true }, align: :right, width: :fill)
  })
}

const legend_entries: List<(Text, Role)> = [
  ("street", :place(:street)),
  ("house", :number),
  ("neighborhood", :place(:neighborhood)),
  ("district", :place(:district)),
  ("city", :place(:city)),
  ("postal code", :place(:postal_code)),
  ("landmark", :landmark),
  ("sender", :sender),
  ("COD", :cod(1_000)),
]

fn legend() {
  // With one space between them, they just fit in 80 columns.
  runs = legend_entries.map(((name, role)) => Run { text: "{name} ", style: style_of(role) })
  ui.styled_text(runs + [Run { text: "* filled", style: muted }], wraps: false)
}

fn panels(edit app: App) {
  ui.panel("Messages", width: :fill, height: :fill, () => {
    gutter = "{app.batch.messages.size} ! ".size
    ui.with_size((columns, rows) => {
      app.resize(max(columns - gutter, 0), rows)
      ui.canvas((edit frame) => draw_batch(edit frame, app, gutter))
    })
  })

  if app.current() is some(at) {
    slip_panel(at, app.batch.messages[at].content.slip)
  } else {
    ui.panel("Slip", width: :fill, height: :fill, padding: (1, 0), () => {
      ui.text("Paste or type delivery messages, with a blank line between them.", style: muted)
    })
  }
}

fn draw_batch(edit frame: Frame, app: App, gutter: Size) {
  text = app.batch.text[..]
  for y, row in app.viewport.visible_rows(text) {
    if row.holds(app.cursor()) {
      frame.cursor = (gutter + column_in(text, row, app.cursor()), y)
    }

    at = app.batch.message_near(row.start) else continue
    message = app.batch.messages[at]
    if not message.start <= row.start < message.end { continue }

    status = message.status()
    is_current = app.current() == at
    if row.start == message.start or y == 0 {
      mark = "{at + 1}".pad_start(gutter - 3) + " {status.mark}"
      frame.put(0, y, mark, Style { ..status_style(status), reverse: is_current })
    }

    frame.put_row(
      gutter,
      y,
      tui.styled_runs(as_drawn(text[row.start..row.end]), colors(message, row), row.start),
    )
  }
}

// A part that's in conflict or unlisted keeps its color, and is drawn in reverse.
fn colors(message: Message, row: Row) -> List<StyledRange> {
  message.content.slip.spans.filter_map(span => {
    (start, end) = (message.start + span.start, message.start + span.end)
    if end <= row.start or start >= row.end { return none }
    StyledRange { start, end, style: Style { ..style_of(span.role), reverse: span.is_disputed } }
  })
}

// The questions come first, so that a small screen cuts off the slip and not a conflict. They're in
// a list because a column that's short of room would cut each one down to its first row.
fn slip_panel(at: Size, slip: Slip) {
  status = slip.status()
  lines = slip.lines()
  asked = slip.questions.size
  title = "Slip {at + 1}: {status.title}"
  ui.panel(
    title,
    width: :fill,
    height: :fill,
    padding: (1, 0),
    border_style: status_style(status),
    () => {
      ui.scroll_list("slip", asked + lines.size, takes_focus: false, item => {
        if item < asked {
          question_row(slip.questions[item])
        } else {
          line_row(lines[item - asked])
        }
      })
    },
  )
}

fn question_row(question: Question) {
  status: Status = if question.topic is :conflict(_) { :conflict } else { :in_doubt }
  ui.row(() => {
    ui.label(status.mark, style: status_style(status), width: :fixed(2))
    ui.text(question.text, style: status_style(status), width: :fill)
  })
}

fn line_row(line: Line) {
  runs =
    line.pieces.map(piece => Run { text: piece.text, style: piece.role.map(style_of) else muted })
  ui.row(() => {
    ui.label(line.heading, style: muted, width: :fixed(heading_width))
    ui.styled_text(runs, width: :fill)
  })
}
