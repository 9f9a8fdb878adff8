// The editor's state, and what its commands do.
import extra/tui
import ./answers { Choice, answers_for }
import ./batch { Batch }
import ./completion { completions }
import ./confirmation { blanked, confirmed_mark, has_mark, toggled }
import ./slip { Atlas }
import ./viewport { Viewport, column_in }

// Edits to choose from. `offset` is where their message starts in the batch.
pub data Menu { title: Text, prompt: Text, choices: List<Choice>, offset: Size }

pub type Page = editor | slips | help

// The event loop copies this for each key, so the large fields are shared.
pub type App {
  atlas: Frozen<Atlas>,
  editor: tui.Editor,
  pub readonly batch: Frozen<Batch>,
  pub readonly viewport: Viewport = Viewport.new(),
  // The column that Up and Down aim for, so that a short row on the way doesn't lose it.
  goal_column: Size? = none,
  pub page: Page = :editor,
  pub readonly menu: Frozen<Menu>? = none,
  pub selected: Size = 0,
  // What the last key had to say, if anything.
  pub readonly notice: Text = "",
}

pub fn App.new(take atlas: Atlas, text: Str) -> App {
  var editor = tui.Editor.with_text(text, [])
  editor.set_cursor(0)
  batch = Batch.new().with_text(text, atlas)
  App { atlas: Frozen.of(atlas), editor, batch: Frozen.of(batch) }
}

pub fn App.cursor(self) -> Size { @editor.before_cursor.size }

// The position in the batch of the message that the cursor is in or after.
pub fn App.current(self) -> Size? { @batch.message_near(@cursor()) }

pub fn App.resize(edit self, columns: Size, height: Size) {
  @viewport.resize(columns, height)
  @viewport.show(@batch.text, @cursor())
}

// Returns false if the editor has no use for this event.
pub fn App.handle(edit self, event: tui.Event) -> Bool {
  if @menu is not none or event is not :key(..) | :paste(_) { return false }
  @notice = ""
  goal = @goal_column.take()
  page_rows = max(@viewport.height - 1, 1)
  match event {
    :key(:up, :plain) => @move_by_rows(-1, goal)
    :key(:down, :plain) => @move_by_rows(1, goal)
    :key(:page_up, :plain) => @move_by_rows(-page_rows, goal)
    :key(:page_down, :plain) => @move_by_rows(page_rows, goal)
    :key(:home, :ctrl) => @editor.set_cursor(0)
    :key(:end, :ctrl) => @editor.set_cursor(@batch.text.size)
    :key(:char('n'), :ctrl) => @go_to_doubt(1)
    :key(:char('p'), :ctrl) => @go_to_doubt(-1)
    :key(:char('o'), :ctrl) => @offer_answers()
    :key(:tab, :plain) => @complete()
    :key(:function(3), :plain) => @toggle_mark()
    :key(:char('z'), :ctrl) => if not @editor.undo() { @notice = "There's nothing to undo." }
    :key(:char('r'), :ctrl) => if not @editor.redo() { @notice = "There's nothing to redo." }
    :key(:enter, :plain) => @replace(@cursor(), @cursor(), "\n")
    else => if not @editor.handle_event(event) { return false }
  }

  @read_changes()
  true
}

fn App.read_changes(edit self) {
  text = @editor.text()
  if text != @batch.text { @batch = Frozen.of(@batch.with_text(text, @atlas.value)) }
}

// Makes a change that's undone in one step.
fn App.replace(edit self, start: Size, end: Size, text: Str) {
  @editor.end_undo_step()
  _ = @editor.replace(start, end, text)
  @editor.end_undo_step()
}

fn App.move_by_rows(edit self, count: Int, goal: Size?) {
  text = @batch.text[..]
  column = goal else column_in(text, @viewport.row_at(text, @cursor()), @cursor())
  @editor.set_cursor(@viewport.offset_moved(text, @cursor(), count, column))
  @goal_column = column
}

// Goes to the end of the next message that has a question, forward or back, and round again.
fn App.go_to_doubt(edit self, direction: Int) {
  count = @batch.messages.size
  for step in 1..=count {
    from = @current() else panic("there are messages")
    message = @batch.messages[(from + step * direction).floor_mod(count)]
    if message.status() is not :ready {
      @viewport.show(@batch.text, message.start)
      return @editor.set_cursor(message.end)
    }
  }

  @notice = "No address is in doubt."
}

// Offers the answers to the current message's first question.
fn App.offer_answers(edit self) {
  message = @batch.messages.get(@current() else 0) else return
  question = message.content.slip.questions.first() else {
    @notice = "This address is ready."
    return
  }

  text = blanked(message.content.text)
  choices = answers_for(@atlas.list, text, @atlas.address_in(text), question.topic)
  if choices.is_empty() {
    @notice = "The place list has no answer to offer. Type it into the message."
  } else {
    @open_menu(Menu { title: "Answer", prompt: question.text, choices, offset: message.start })
  }
}

// A name that's the only one to fit goes straight in.
fn App.complete(edit self) {
  message = @batch.messages.get(@current() else 0) else return
  if not message.start <= @cursor() <= message.end { return }

  choices = completions(@atlas.value, message.content.text, @cursor() - message.start)
  if choices.is_empty() {
    @notice = "No listed name starts that way and fits the rest of the address."
    return
  }

  is_only = choices.size == 1
  @open_menu(Menu {
    title: "Complete",
    prompt: "Which name is it?",
    choices,
    offset: message.start,
  })

  if is_only { @choose(0) }
}

// Confirms the message that the cursor is in, or takes that back.
fn App.toggle_mark(edit self) {
  message = @batch.messages.get(@current() else 0) else return
  cursor = @cursor()
  if not message.start <= cursor <= message.end { return }

  text = toggled(message.content.text)
  end = message.start + text.size
  @replace(message.start, message.end, text)

  // A cursor at the end goes past the new mark, or Enter would carry that off to the next message.
  is_past_mark = cursor == message.end or has_mark(@batch.text[message.start..cursor])
  moved = if is_past_mark { cursor + end - message.end } else { cursor }
  @editor.set_cursor(moved.clamp(message.start, end))
}

fn App.open_menu(edit self, take menu: Menu) { (@menu, @selected) = (Frozen.of(menu), 0) }

pub fn App.close_menu(edit self) { @menu = none }

// Does nothing if the menu has no such choice.
pub fn App.choose(edit self, at: Size) {
  menu = @menu else return
  choice = menu.choices.get(at) else return
  (start, end) = (menu.offset + choice.start, menu.offset + choice.end)

  // Choices are made for a text with spaces in place of the mark, so one may cover it.
  text = if has_mark(@batch.text[start..end]) {
    "{choice.text} {confirmed_mark}"
  } else {
    choice.text
  }

  // The editor won't cut between a letter and an invisible character that clings to it, and would
  // leave that letter behind. So whole lines are replaced.
  from = (@batch.text[..start].find_last('\n') else -1) + 1
  to = end + @batch.text[end..].find_or_end('\n')
  @replace(from, to, "{@batch.text[from..start]}{text}{@batch.text[end..to]}")
  @editor.set_cursor(start + text.size)
  @read_changes()
  @close_menu()
}
