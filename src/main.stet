// edition COPY...
//
// Compares several copies of a text.
import cli
import io
import screen_io { ScreenIo }
import terminal
import extra/term_ui as ui
import ./app { App }
import ./edition { Edition }
import ./editor { Editor }
import ./transcription { Transcription }
import ./view

// Compares several copies of a text.
data Options { copies: List<cli.File> } where copies.size > 0, "name at least one copy"

Options is cli.Cli { copies as "COPY" }

// How long the program has to finish after a signal such as SIGTERM.
const time_to_stop = 5s

// Takes over the terminal, runs the view until it ends, and then puts the terminal back.
fn run_on_screen(edit app: App) -> ui.Ending {
  (ending, received) = terminal.full_screen(time_to_stop, screen => with ScreenIo = screen.io() {
    ui.run(edit app, (edit draft, edit provider) => with ui.View = edit provider {
      view.show(edit draft)
    })
  })

  // If a signal stopped the program, it exits by that signal once main has returned.
  if received is some(signal) { Signals.exit_with_signal(signal) }
  ending
}

fn main() -> u8 {
  options = cli.read<Options>("edition") catch e { return cli.report(e) }
  witnesses = options.copies.map(file => {
    Frozen.of(Transcription.parse(file.text(), io.read_text(file.path())))
  }) catch e {
    return io.report(1, "edition: {e}")
  }

  var app = App(Editor(Edition(witnesses[0].prose, witnesses)))
  ending = run_on_screen(edit app) catch e {
    return io.report(1, "edition: can't use the terminal: {e}")
  }

  match ending {
    :quit => 0
    :interrupted => 130  // as a shell reports Ctrl-C
  }
}
