// edition COPY
//
// Shows a transcription in numbered lines.
import cli
import io
import screen_io { ScreenIo }
import terminal
import extra/term_ui as ui
import ./prose { Prose }
import ./transcription { Transcription }
import ./view

// Shows a transcription in numbered lines.
data Options { file: cli.File }

Options is cli.Cli { file as "COPY" }

// How long the program has to finish after a signal such as SIGTERM.
const time_to_stop = 5s

// Takes over the terminal, runs the view until it ends, and then puts the terminal back.
fn run_on_screen(edit text: Prose) -> ui.Ending {
  (ending, received) = terminal.full_screen(time_to_stop, screen => with ScreenIo = screen.io() {
    ui.run(edit text, (edit draft, edit provider) => with ui.View = edit provider {
      view.show(draft)
    })
  })

  // If a signal stopped the program, it exits by that signal once main has returned.
  if received is some(signal) { Signals.exit_with_signal(signal) }
  ending
}

fn main() -> u8 {
  options = cli.read<Options>("edition") catch e { return cli.report(e) }
  source = io.read_text(options.file.path()) catch e { return io.report(1, "edition: {e}") }
  parsed = Transcription.parse(options.file.text(), source) catch e {
    return io.report(1, "edition: {e}")
  }

  var text = parsed.prose
  ending = run_on_screen(edit text) catch e {
    return io.report(1, "edition: can't use the terminal: {e}")
  }

  match ending {
    :quit => 0
    :interrupted => 130  // as a shell reports Ctrl-C
  }
}
