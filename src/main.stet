// alamat PLACES BATCH SLIPS
//
// An editor that turns pasted delivery messages into address slips.
import cli
import io
import printf
import screen_io { ScreenIo }
import terminal
import extra/term_ui as ui
import ./app { App }
import ./files { Files, Paths }
import ./places { PlaceList }
import ./slip { Atlas }
import ./view

// Turns pasted delivery messages into address slips. Both are saved as you type.
data Options {
  places: cli.File,  // the place list, as CSV
  batch: cli.File,   // the messages, which needn't exist yet
  slips: cli.File,   // where to write the slips
}

Options is cli.Cli { places as "PLACES", batch as "BATCH", slips as "SLIPS" }

// How long the program has to finish after a signal such as SIGTERM.
const time_to_stop = 5s
const save_interval = 1s

// `warning` says why the last save failed, if it did.
type State { app: App, files: Files, warning: Text = "" }

// Editing goes on after a failure, and the save is tried again.
fn autosave(edit state: State, paths: Paths) {
  if ui.every("save", save_interval) {
    state.warning = ""
    state.files.save(paths, state.app.batch.value) catch e { state.warning = "Not saved: {e}" }
  }
}

// Takes over the terminal, runs the view until it ends, and then puts the terminal back.
fn run_on_screen(edit state: State, paths: Paths) -> ui.Ending {
  // With the mouse off, the terminal's own selecting and pasting work as usual.
  options = ui.Options { uses_mouse: false }
  (ending, received) = terminal.full_screen(time_to_stop, screen => with ScreenIo = screen.io() {
    ui.run(edit state, options, (edit draft, edit provider) => with ui.View = edit provider {
      autosave(edit draft, paths)
      view.show(edit draft.app, draft.warning)
    })
  })

  // If a signal stopped the program, it exits by that signal once main has returned.
  if received is some(signal) { Signals.exit_with_signal(signal) }
  ending
}

fn main() -> u8 {
  // The harm: the editor closes, and the batch is neither in its file nor printed.
  claim after run_on_screen(_, _) returned _ { Files.keep_batch returned _ or Console.print called }
  claim after run_on_screen(_, _) failed _ { Files.keep_batch returned _ or Console.print called }

  options = cli.read<Options>("alamat") catch e { return cli.report(e) }
  paths = Paths {
    places: options.places.path(),
    batch: options.batch.path(),
    slips: options.slips.path(),
  }

  list = PlaceList.from_csv(io.read_text(paths.places)) catch e {
    return io.report(1, "alamat: can't read the place list: {e}")
  }

  (opened, text) = files.open(paths) catch e {
    return io.report(1, "alamat: can't open the batch: {e}")
  }

  var state = State { app: App.new(Atlas.new(list), text), files: opened }
  ending: ui.Ending? = run_on_screen(edit state, paths) catch e {
    _ = io.report(1, "alamat: can't use the terminal: {e}")
    none
  }

  batch = state.app.batch.value
  state.files.keep_batch(paths.batch, batch) catch e {
    Console.print(batch.text.lines().map(line => printf.replace_control_chars(line)).join("\n"))
    return io.report(1, "alamat: can't save the batch, so it's printed above: {e}")
  }

  how = ending else return 1
  state.files.save(paths, batch) catch e {
    return io.report(1, "alamat: can't save the slips: {e}")
  }

  match how {
    :quit => 0
    :interrupted => 130  // as a shell reports Ctrl-C
  }
}
