// Types into the built program, PROGRAM, on a terminal of its own, and checks what it draws.
//
// Keep this to starting, a key or two and quitting. Test whole screens with a ui.Session.
import exec
import io
import net
import settings
import tasks
import extra/tui

const sample_places: [u8] = embed "../sample/places.csv"

// Plays the program's output on `screen`, which is a terminal emulator, until that shows `text`.
fn wait_for(terminal: net.Conn, edit screen: tui.Pane, text: Str) {
  while not screen.frame(0).text().contains(text) {
    output = tasks.limit_waits(10s, () => terminal.next()) catch _ { none }
    _ = screen.push(output else panic("it didn't show {text}, but {screen.frame(0).text()}"))
  }
}

// The slips are saved while the program runs, with no key for it.
fn wait_for_slips(text: Str) {
  for _ in 0..200 {
    if io.exists("slips.txt") and io.read_text("slips.txt").contains(text) { return }
    _ = tasks.sleep(100ms)
  }

  panic("the slips weren't saved")
}

fn main() {
  program = settings.program("PROGRAM") else panic("PROGRAM isn't set")
  options = exec.Start {
    input: :terminal,
    output: :terminal,
    rows: 24,
    columns: 80,
    input_permit: exec.any_input(),
  }

  io.save("places.csv", sample_places)
  :started(child) =
    exec.start("{program} places.csv batch.txt slips.txt", options) else panic("it didn't start")
  terminal = Exec.stream(child, :input) else panic("it has no terminal")
  var screen = tui.Pane.new(80, 24, 0)
  wait_for(terminal, edit screen, "Courier Address Cleaner")
  terminal.add("\x1b[200~jl melati 5 blkg pagar biru\x1b[201~".bytes)
  wait_for(terminal, edit screen, "Which neighborhood is it")
  terminal.add("\x0f2".bytes)
  wait_for(terminal, edit screen, "Slip 1: READY")
  wait_for_slips("Kel. Cikini, Kec. Menteng*")
  io.remove("batch.txt")
  terminal.add("\x11".bytes)

  // Read to the end, since it can't end while the terminal's buffer is full.
  while tasks.limit_waits(10s, () => terminal.next()) is not none {}
  if not exec.wait_for_end(child) is :exited(0) { panic("it didn't end cleanly") }
  if not io.read_text("batch.txt").starts_with("jl melati 5") { panic("the batch was lost") }
}
