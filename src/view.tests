// A Session runs the view with no terminal.
import ./helpers { applied, batch_of, drawn_messages, drawn_orders, row_of, sample_atlas }

type Desk { app: App, session: ui.Session }

fn Desk.new(text: Str, size: (Int, Int) = (80, 24)) -> Desk {
  Desk { app: App.new(sample_atlas(), text), session: ui.Session.new(size) }
}

fn Desk.press(edit self, keys: Str) -> Frame {
  @session.send_keys(keys)
  @session.render((edit provider) => with ui.View = edit provider { show(edit @app) })
}

fn pasted(text: Str) -> Text { "\x1b[200~{text}\x1b[201~" }

const up = "\x1b[A"
const down = "\x1b[B"
const next_doubt = "\x0e"
const previous_doubt = "\x10"
const answer = "\x0f"
const confirm = "\x1bOR"
const undo = "\x1a"
const redo = "\x12"

// The color of the first run on the screen that has this text.
fn color_of(frame: Frame, text: Str) -> tui.Color? {
  frame.runs().flat_map(row => row).first_where(run => run.text.contains(text))?.style.color
}

test "a pasted batch is colored, counted and cleaned" {
  var desk = Desk.new("")
  expect desk.press("").text().contains("Paste or type")
  frame = desk.press(pasted("halo\r\rjl melati 5 tebet brt kec tebet 12810"))
  colors = ["jl melati", "tebet brt", "kec tebet", "12810"].map(text => color_of(frame, text))
  expect colors == [:green, :cyan, :yellow, :magenta]
  expect frame.text().contains("! 0 conflict  ? 1 in doubt  ✓ 1 ready")
  expect frame.text().contains("Kel. Tebet Barat, Kec. Tebet")
}

test "the slip follows each key, and undo goes back" {
  var desk = Desk.new("")
  expect desk.press("jl melati 5").text().contains("Slip 1: IN DOUBT")
  expect desk.press("\rcikini").text().contains("Slip 1: READY")
  expect desk.press(undo).text().contains("Slip 1: IN DOUBT")
  expect desk.press(redo).text().contains("Slip 1: READY")
}

test "a conflict is shown on a small screen and on a wide one" {
  for size in [(50, 14), (80, 24), (140, 40)] {
    var desk = Desk.new("gg 3 no 1 kec tebet 10330", size)
    frame = desk.press("")
    expect frame.text().contains("! 1 conflict")
      and frame.text().contains("Postal code 10330 conflicts with")
    expect ui.highlighted_text(frame).contains("kec tebet")
      and ui.highlighted_text(frame).contains("10330")
  }
}

test "a slip that's too long for its panel is cut off, and its conflict isn't" {
  var desk = Desk.new("bu siti jl mawar 5 rt 1/2 pagar biru kec tebet jaksel 10330", (60, 14))
  expect desk.press("").text().contains("right?")
}

test "the next and the previous doubt are found, even off the screen" {
  var desk = Desk.new("satu\n\n" + "jl kemuning 5\n\n".repeat(30) + "terakhir")
  screen = desk.press(next_doubt).text()
  expect screen.contains("32 ? terakhir") and screen.contains("Slip 32")
  expect desk.press(next_doubt).text().contains("Slip 1:")
  expect desk.press(previous_doubt).text().contains("Slip 32:")

  var tidy = Desk.new("jl kemuning 5")
  expect tidy.press(next_doubt).text().contains("No address is in doubt.")
}

test "Up and Down keep their column across a blank line" {
  var desk = Desk.new("")
  _ = desk.press("abc\r\rdefgh{up}{up}{down}{down}!")
  expect desk.app.batch.text == "abc\n\ndefgh!"
}

test "an answer is chosen by its digit or by Enter, and undone in one step" {
  var desk = Desk.new("halo\n\njl melati 5")
  expect desk.press(next_doubt + answer).text().contains("2 Kel. Cikini (Kec. Menteng)")
  expect desk.press("92").text().contains("Slip 2: READY")
  expect desk.app.batch.text == "halo\n\njl melati 5, Kel. Cikini"

  _ = desk.press("{undo}{answer}{down}{up}\r")
  expect desk.app.batch.text == "halo\n\njl melati 5, Kel. Tebet Barat"
}

test "an answer leaves the customer's name in the batch, and undo gives the message back" {
  message = "jl melati no 3 kec tebet Siti Aminah 0812 3456 7890"
  var desk = Desk.new(message)
  expect desk.press("{answer}1").text().contains("Slip 1: READY")
  expect desk.app.batch.text == "jl melati no 3 Kec. Tebet, Siti Aminah 0812 3456 7890"
  _ = desk.press(undo)
  expect desk.app.batch.text == message
}

test "nothing that's typed at a menu reaches the batch" {
  var desk = Desk.new("jl melati 5")
  _ = desk.press("{answer}abc{pasted("def")}\x1b")
  expect desk.app.menu is none and desk.app.batch.text == "jl melati 5"
}

test "Tab completes a name, and asks if several fit" {
  var desk = Desk.new("")
  expect desk.press("jl mel\t").text().contains("1 Jl. Melati (2 places)")
  expect desk.press("1 5 cik\t").text().contains("Slip 1: READY")
  expect desk.app.batch.text == "jl Melati 5 Kel. Cikini"
}

test "F2 shows all the slips from the current one, and typing there changes nothing" {
  text =
    "jl kemuning 5\n\n".repeat(20) + "gg 3 no 1 kec tebet 10330\n\n" + "jl kemuning 7\n\n".repeat(9)
  var desk = Desk.new(text)
  screen = desk.press("{next_doubt}\x1bOQ").text()
  expect screen.contains("Slip 21: CONFLICT") and screen.contains("Slip 22: READY")
  expect desk.press("abc\x1b").text().contains("Messages") and desk.app.batch.text == text
}

test "F1 lists the keys, and Ctrl-Q quits from there or from a menu" {
  var desk = Desk.new("")
  expect desk.press("\x1bOP").text().contains("Undo and redo")
  var at_menu = Desk.new("jl melati 5")
  _ = desk.press("\x11")
  _ = at_menu.press("{answer}\x11")
  expect desk.session.has_quit() and at_menu.session.has_quit()
}

table Stroke  | keys: Str {
  street      | "jl mel"
  rest        | "ati 5 "
  district    | "kec tebet "
  postal_code | "10330"
  odd         | "é🏠\u{301}"
  enter       | "\r"
  tab         | "\t"
  backspace   | "\x7f"
  left        | "\x1b[D"
  up          | "\x1b[A"
  page_down   | "\x1b[6~"
  cut         | "\x15"
  undo        | "\x1a"
  redo        | "\x12"
  next_doubt  | "\x0e"
  answer      | "\x0f"
  first       | "1"
  slips       | "\x1bOQ"
  confirm     | "\x1bOR"
  escape      | "\x1b"
}

type Side = Int where 0 <= it <= 130

test "whatever is pressed, the slips are those of the text" (
  strokes: List<Stroke>,
  columns: Side,
  rows: Side,
) {
  set_time_limit(120s)
  var desk = Desk.new("", (columns, rows / 4))
  for stroke in strokes { _ = desk.press(stroke.keys) }
  expect desk.app.batch.value == batch_of(desk.app.batch.text)
}

test "the neighborhood of a street that stands alone is confirmed by an answer" {
  var desk = Desk.new("jl senopati no 4, titip satpam")
  expect desk.press("").text().contains("Slip 1: IN DOUBT")
  expect desk.press(answer).text().contains("1 Kel. Senayan (Kec. Kebayoran Baru)")
  expect desk.press("1").text().contains("Slip 1: READY")
  expect desk.app.batch.text == "jl senopati no 4, titip satpam, Kel. Senayan"
}

test "an answer replaces a whole name, even if an invisible character clings to it" {
  for (message, answered) in [
    ("gg 3 no 1 kec tebt\u{200c}", "gg 3 no 1 Kec. Tebet\u{200c}"),
    ("gg 3 no 1 cikini 12810\u{fe0f}", "gg 3 no 1 cikini 10330\u{fe0f}"),
  ] {
    var desk = Desk.new(message)
    _ = desk.press("{answer}1")
    expect desk.app.batch.text == answered
  }
}

test "typing goes on from the end of an answer" {
  var desk = Desk.new("halo\n\njl mlatie 5 cikini")
  _ = desk.press("{next_doubt}{answer}1!")
  expect desk.app.batch.text == "halo\n\nJl. Melati! 5 cikini"
}

test "an answer changes nothing else in the batch, and undo takes it back" (seed: u64, pick: u8) {
  set_time_limit(120s)
  messages = drawn_messages(seed, 3).map(message => message.replace(" ", "\u{200c} "))
  text = "\té\x01 " + messages.join("\n\n")
  var desk = Desk.new(text)
  _ = desk.press(next_doubt + answer)
  menu = copy desk.app.menu else {
    expect desk.app.batch.text == text
    return
  }

  at = Int(pick) % min(menu.choices.size, max_menu_rows)
  choice = menu.choices[at]
  offset = desk.app.batch.messages[desk.app.current() else 0].start
  _ = desk.press("{at + 1}")
  expect desk.app.batch.text == text[..offset] + applied(text[offset..], choice)

  _ = desk.press(undo)
  expect desk.app.batch.text == text
}

fn top_line(frame: Frame) -> Text { frame.text().cut('\n').0 }

test "an answer makes an order ready and adds its COD to the total, and undo takes both back" {
  text = "Bu Siti jl mawar no 7 tebet cod 85k. Pengirim: Rina, Kebon Baru"
  var desk = Desk.new(text)
  expect not top_line(desk.press("")).contains("COD")
  expect desk.app.batch.messages[0].content.slip.questions.map(question => question.text)
    == ["Which neighborhood is it: Kel. Tebet Timur or Kel. Kebon Baru?"]

  frame = desk.press("{answer}1")
  expect top_line(frame).contains("✓ 1 ready  COD on ready slips: Rp 85.000")
  for shown in [
    "Kel. Tebet Timur, Kec. Tebet",
    "COD         Rp 85.000",
    "Sender      Rina, Kebon Baru",
  ] {
    expect frame.text().contains(shown)
  }

  expect not top_line(desk.press(undo)).contains("COD") and desk.app.batch.text == text
}

test "the total has only the ready slips, and leaves the counts and the title their room" {
  text = """
    Bu Siti jl senopati no 4 cod 150rb

    Pak Budi jl melati no 3 tebet COD 1,2jt

    Bu Ani jl mawar no 7 tebet cod 85.000
    """
  for columns in [50, 80, 120] {
    var desk = Desk.new(text, (columns, 24))
    top = top_line(desk.press(""))
    expect top.starts_with("! 0 conflict  ? 1 in doubt  ✓ 2 ready  COD on")
    expect top.contains("COD on ready slips: Rp 1.350.000") == (columns >= 80)
    expect top.contains("Courier") == (columns == 120)
  }

  var desk = Desk.new(text)
  expect top_line(desk.press("{next_doubt}{answer}1")).contains("COD on ready slips: Rp 1.435.000")
  expect desk.app.batch.slips_text().contains("\nCOD on ready slips: Rp 1.435.000\n")
}

test "the sender and the COD each have a color of their own" {
  var desk = Desk.new("gg 3 cod 85k Dari: Rina")
  frame = desk.press("")
  expect ["cod 85k", "Dari", "Rina"].map(text => color_of(frame, text))
    == [:red, :numbered(137), :numbered(137)]
  expect frame.text().contains("landmark sender COD * filled")
}

test "F3 confirms an address, and F3 or Ctrl-Z takes that back" {
  var desk = Desk.new("")
  first = desk.press("Bu Siti jl melati tebet").text()
  expect first.contains("Slip 1: IN DOUBT") and first.contains("What's the house number")
  for back in [confirm, undo] {
    screen = desk.press(confirm).text()
    expect desk.app.batch.text == "Bu Siti jl melati tebet [confirmed]"
    expect screen.contains("Slip 1: READY") and screen.contains("Confirmed   by phone")
    expect not screen.contains("Directions") and not screen.contains("What's")
    expect desk.press(back).text() == first
  }
}

test "a confirmed slip counts as ready, and Ctrl-N and Ctrl-P pass it by" {
  var desk = Desk.new("""
    Pak Budi jl senopati no 4 cod 150rb

    Bu Siti jl melati tebet cod 50rb

    Bu Ani jl mawar no 7 tebet
    """)
  expect top_line(desk.press(next_doubt + confirm))
    .contains("? 1 in doubt  ✓ 2 ready  COD on ready slips: Rp 200.000")
  expect desk.press(up + up).text().contains("Slip 1:")
  expect desk.press(next_doubt).text().contains("Slip 3:")
  expect desk.press(previous_doubt).text().contains("Slip 3:")
}

test "F3 does nothing in an empty batch, on a blank line, or away from the editor" {
  for (text, keys) in [("", ""), ("gg 3\n\ngg 4", down), ("\ngg 3", ""), ("gg 3", "\x1bOQ")] {
    var desk = Desk.new(text)
    screen = desk.press(keys).text()
    expect desk.press(confirm).text() == screen and desk.app.batch.text == text
  }
}

test "typing goes on where it was after F3, and the mark stays with its message" {
  left = "\x1b[D"
  for (keys, text) in [
    ("gg 3{confirm}\r\rgg 4", "gg 3 [confirmed]\n\ngg 4"),
    ("gg 3{left}{confirm}1", "gg 13 [confirmed]"),
    ("gg 3{confirm}{confirm}1", "gg 31"),
    ("gg [Confirmed] 3{left}{confirm}1", "gg 13"),
    ("gg 3\r\r[confirmed]{left}{confirm}x", "gg 3\n\nx"),
  ] {
    var desk = Desk.new("")
    _ = desk.press(keys)
    expect desk.app.batch.text == text
  }
}

test "F3 changes nothing else in the batch, and undo takes it back" (seed: u64) {
  set_time_limit(120s)
  messages = drawn_messages(seed, 3).map(message => message.replace(" ", "\u{200c} "))
  text = "\té\x01 " + messages.join("\u{200c}\n\n")
  var desk = Desk.new(text)
  _ = desk.press(next_doubt)
  end = desk.app.batch.messages[desk.app.current() else 0].end
  _ = desk.press(confirm)
  expect desk.app.batch.text == "{text[..end]} [confirmed]{text[end..]}"
  _ = desk.press(undo)
  expect desk.app.batch.text == text
}

test "the help has F3" {
  var desk = Desk.new("")
  expect desk.press("\x1bOP").text().contains("F3               Mark the address as confirmed")
}

test "an answer keeps the mark, wherever it stands" {
  for (text, answered) in [
    ("10330 kec [confirmed] tebet", "10330 Kec. Menteng [confirmed]"),
    ("gg 3 stasiun tebet 10330 [Confirmed]", "gg 3 stasiun tebet 10330, Kec. Menteng [confirmed]"),
    ("40392\nNama:\nDewi Dago [confirmed]", "40392\nNama:\nDewi Dago\nKel. Sukamaju [confirmed]"),
    (
      "Bu Tebet, gg 3 10330 Dari: [confirmed]",
      "Bu Tebet, gg 3 10330, Kec. Menteng, Dari: [confirmed]",
    ),
  ] {
    var desk = Desk.new(text)
    _ = desk.press(answer)
    _ = desk.press("1")
    expect desk.app.batch.text == answered
  }
}

test "Tab completes a name before the mark or across it, and nothing inside it" {
  left = "\x1b[D"
  for (keys, text) in [
    ("jl senop [confirmed]{left.repeat(12)}\t", "jl Senopati [confirmed]"),
    ("jl [confirmed] senop\t", "jl [confirmed] Senopati"),
    ("jl radio [confirmed] dal\t", "jl radio [confirmed] Dalam"),
    ("cikini kec [confirmed]{left.repeat(3)}\t", "cikini kec [confirmed]"),
  ] {
    var desk = Desk.new("")
    _ = desk.press(keys)
    expect desk.app.batch.text == text
  }
}

fn Desk.order_rows(self) -> List<Text?> {
  ["Confirmed", "Sender", "COD"].map(
    heading => row_of(@app.batch.messages[0].content.slip, heading)
  )[..]
}

test "no answer to a confirmed order changes its mark, its sender or its COD" (
  seed: u64,
  pick: u8,
) {
  set_time_limit(120s)
  drawn = drawn_orders(seed, 1)[0].replace("\n", ", ")
  start = ["kec tebet 10330", "stasiun tebet 10330, gg 3", "40392"][Int(pick) % 3]
  for text in ["{start} {drawn} [confirmed]", "{start} {drawn} ".replace(" ", " [confirmed] ")] {
    var desk = Desk.new(text)
    before = desk.order_rows()
    _ = desk.press(answer)
    if desk.app.menu is none { continue }
    _ = desk.press("1")
    expect (text, desk.order_rows()) == (text, before)
  }
}

test "a misspelled street with words run on can only be kept" {
  var desk = Desk.new("jl senopti Siti Aminah")
  _ = desk.press(answer)
  menu = copy desk.app.menu else panic("there's a menu")
  expect menu.choices.map(choice => choice.title)
    == ["Keep Jl. Senopti Siti Aminah: I've checked it"]
  _ = desk.press("1")
  expect desk.app.batch.text == "jl senopti Siti Aminah [street checked]"
}

fn bottom_line(frame: Frame) -> Text { frame.text().lines().last()?.trim() else "" }

test "a key that has nothing to do says so, and changes nothing" {
  end = "\x1b[F"
  for (text, keys, notice) in [
    ("jl kemuning 5", Text(answer), "This address is ready."),
    (
      "perum griya asri blok a1 blok c7 ragunan",
      answer,
      "The place list has no answer to offer. Type it into the message.",
    ),
    (
      "jl kemuning 5 zzz",
      "{end}\t",
      "No listed name starts that way and fits the rest of the address.",
    ),
    ("jl kemuning 5", undo, "There's nothing to undo."),
    ("jl kemuning 5", redo, "There's nothing to redo."),
  ] {
    var desk = Desk.new(text)
    expect bottom_line(desk.press(keys)) == notice
    expect desk.app.menu is none and desk.app.batch.text == text
  }
}

test "Ctrl-K cuts a message, and Ctrl-Y puts it back" {
  (cut, put_back) = ("\x0b", "\x19")
  var desk = Desk.new("jl kemuning 5")
  expect top_line(desk.press(cut)).contains("✓ 0 ready") and desk.app.batch.text == ""
  expect top_line(desk.press(put_back)).contains("✓ 1 ready")
  expect desk.app.batch.text == "jl kemuning 5"
}

test "README.md's first batch goes as it says" {
  var desk = Desk.new("")
  pasting = pasted("""
    Bu Siti 0812-3456-7890 jl melati gg 3 no12a rt3/5 blkg pagar biru tebet jaksel

    pak budi jln mawar 7 dpn masjid cod 85rb
    """)
  expect top_line(desk.press(pasting)).contains("? 1 in doubt  ✓ 1 ready")
  expect desk.press(next_doubt).text().contains("is it: Kel. Tebet Timur or Kel. Kebon Baru?")
  expect desk.press("{answer}2").text().contains("Slip 2: READY")
  expect desk.app.batch.slips_text().ends_with("""
    --- 2: READY -----------------------------------------------
    To          Pak Budi
    Address     Jl. Mawar No. 7
                Kel. Kebon Baru, Kec. Tebet*
                Jakarta Selatan*, DKI Jakarta*, 12830*
    COD         Rp 85.000
    Directions  dpn masjid

    """)
}
