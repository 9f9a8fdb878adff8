// The pages that take the editor's place: all the slips, and the help.
part of view

fn slips_page(edit app: App) {
  ui.panel("Slips", height: :fill, padding: (1, 0), () => {
    ui.scroll_list("slips", app.batch.messages.size, at => {
      slip = app.batch.messages[at].content.slip
      ui.label("Slip {at + 1}: {slip.status().title}", style: Style {
        ..status_style(slip.status()),
        reverse: true,
      })

      for question in slip.questions { question_row(question) }
      for line in slip.lines() { line_row(line) }
      ui.label("")
    })
  })

  if ui.after("opened", 0s) { ui.scroll_to("slips", app.current() else 0) }
  way_back(edit app, 2)
}

const key_help: List<(Text, Text)> = [
  ("Ctrl-N, Ctrl-P", "Go to the next or the previous address that's in doubt"),
  ("Ctrl-O", "Answer its first question from the place list"),
  ("Tab", "Complete the name at the cursor"),
  ("F3", "Mark the address as confirmed by phone, or take the mark off"),
  ("Ctrl-Z, Ctrl-R", "Undo and redo"),
  ("Ctrl-K, Ctrl-U", "Cut to the end or the start of the line"),
  ("Ctrl-W, Ctrl-Y", "Cut a word, and put back the last cut"),
  ("Ctrl-Home, End", "Go to the start or the end of the batch"),
  ("F2", "Read all the slips, with all their questions"),
  ("Ctrl-Q", "Quit"),
]

fn help_page(edit app: App) {
  ui.panel("Help", height: :fill, padding: (1, 0), () => ui.scroll("help", () => {
    ui.text(
      "Paste messages with a blank line between them. The batch and its slips are saved as you type.\n"
    )
    for (keys, effect) in key_help {
      ui.row(() => {
        ui.label(keys, style: Style { bold: true }, width: :fixed(17))
        ui.text(effect, width: :fill)
      })
    }
  }))

  way_back(edit app, 1)
}

fn way_back(edit app: App, function_key: Int) {
  ui.label("Up, Down scroll  Esc back", style: muted)
  if ui.is_pressed(:escape) or ui.is_pressed(:function(function_key)) { app.page = :editor }
}
