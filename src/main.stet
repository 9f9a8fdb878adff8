// alamat PLACES
//
// An editor that turns pasted delivery messages into address slips.
import cli
import io
import screen_io { ScreenIo }
import terminal
import extra/term_ui as ui
import ./app { App }
import ./places { PlaceList }
import ./slip { Atlas }
import ./view

// Turns pasted delivery messages into address slips.
data Options {
  places: cli.File,  // the place list, as CSV
}

Options is cli.Cli { places as "PLACES" }

// How long the program has to finish after a signal such as SIGTERM.
const time_to_stop = 5s

// Takes over the terminal, runs the view until it ends, and then puts the terminal back.
fn run_on_screen(edit app: App) -> ui.Ending {
  (ending, received) = terminal.full_screen(time_to_stop, screen => with ScreenIo = screen.io() {
    // With the mouse off, the terminal's own selecting and pasting work as usual.
    ui.run(
      edit app,
      ui.Options { uses_mouse: false },
      (edit draft, edit provider) => with ui.View = edit provider { view.show(edit draft) },
    )
  })

  // If a signal stopped the program, it exits by that signal once main has returned.
  if received is some(signal) { Signals.exit_with_signal(signal) }
  ending
}

fn main() -> u8 {
  options = cli.read<Options>("alamat") catch e { return cli.report(e) }
  list = PlaceList.from_csv(io.read_text(options.places.path())) catch e {
    return io.report(1, "alamat: can't read the place list: {e}")
  }

  var app = App.new(Atlas.new(list), "")
  ending = run_on_screen(edit app) catch e {
    return io.report(1, "alamat: can't use the terminal: {e}")
  }

  match ending {
    :quit => 0
    :interrupted => 130  // as a shell reports Ctrl-C
  }
}
