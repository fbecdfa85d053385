// edition FOLDER [COPY...]
//
// Establishes one text from several copies. The work is saved in FOLDER as it changes.
import cli
import io
import printf
import screen_io { ScreenIo }
import terminal
import extra/term_ui as ui
import ./app { App }
import ./apparatus
import ./edition { Edition }
import ./editor { Editor }
import ./folder { Failure }
import ./spelling { Spellings }
import ./transcription { Transcription }
import ./view
import ./work { Work }

// Establishes one text from several copies. FOLDER holds the edition, and each COPY is a
// transcription to add to it. A new edition begins with the text of the first copy.
data Options {
  folder: cli.File,
  copies: List<cli.File>,
  update: Bool,  // replace the copies that have the same file names
}

Options is cli.Cli { folder as "FOLDER", copies as "COPY" }

// How long the program has to finish after a signal such as SIGTERM.
const time_to_stop = 5s
const save_interval = 250ms

fn read_copy(file: cli.File, home: Path) -> Transcription {
  (source, is_export) = (
    io.read_text(file.path()),
    io.is_same_file(file.path(), folder.export_path(home)),
  ) catch e {
    fail Failure { message: "{e}" }
  }

  if is_export {
    fail Failure { message: "{file} is where the export goes, so it can't be a copy" }
  }

  (before, after) = file.text().cut_last('/')
  Transcription.parse(after else before, source) catch e { fail Failure { message: "{file}: {e}" } }
}

fn read_copies(files: [cli.File], home: Path) -> List<Transcription> {
  var copies = List<Transcription>()
  for file in files {
    witness = read_copy(file, home)
    if copies.any(other => other.name == witness.name) {
      fail Failure { message: "two copies are named {witness.name}, so rename one of them" }
    }

    copies.push(witness)
  }

  copies
}

// The work is only called saved once that very text and those very pairs have been written.
claim never uses App.mark_saved except [save]

fn save(home: Path, edit app: App) {
  claim before App.mark_saved(marked) {
    any folder.save(_, work) returned _ {
      work.text == marked.editor.edition.text
        and work.pairs == marked.editor.edition.spellings.pairs
    }
  }

  edition = app.editor.edition
  folder.save(home, Work {
    text: edition.text,
    witnesses: edition.witnesses,
    pairs: edition.spellings.pairs,
  })

  app.mark_saved()
}

// Editing goes on after a save has failed, and the save is tried again.
fn use_folder(home: Path, edit app: App) {
  if app.saving is not :saved and ui.every("save", save_interval) {
    save(home, edit app) catch e { app.mark_unsaved("{e}") }
  }

  if app.mode is :browsing and ui.is_pressed(:char('x')) {
    app.message = "Exported to {folder.export_path(home).display()}"
    folder.write_export(home, app.editor.edition) catch e { app.message = "Not exported: {e}" }
  }
}

fn run(options: Options) -> ui.Ending {
  home = options.folder.path()
  copies = read_copies(options.copies, home)
  _lock = folder.lock(home, may_create: not copies.is_empty())
  work = folder.open(home, copies, options.update)
  var app = App(Editor(Edition(work.text, work.witnesses, Frozen.of(Spellings(work.pairs)))))

  ending = run_on_screen(home, edit app) catch e {
    save_before_exit(home, edit app)
    fail Failure { message: "can't use the terminal: {e}" }
  }

  save_before_exit(home, edit app)
  ending
}

// Takes over the terminal, runs the view until it ends, and then puts the terminal back. The mouse
// is left to the terminal, for selecting text.
fn run_on_screen(home: Path, edit app: App) -> ui.Ending {
  (ending, received) = terminal.full_screen(time_to_stop, screen => with ScreenIo = screen.io() {
    ui.run(
      edit app,
      ui.Options { uses_mouse: false },
      (edit draft, edit provider) => with ui.View = edit provider {
        view.show(edit draft)
        use_folder(home, edit draft)
      },
    )
  })

  // If a signal stopped the program, it exits by that signal once main has returned.
  if received is some(signal) { Signals.exit_with_signal(signal) }
  ending
}

fn save_before_exit(home: Path, edit app: App) {
  if app.saving is :saved { return }
  save(home, edit app) catch e {
    for paragraph in app.editor.edition.text.paragraphs() {
      Console.print("{printf.replace_control_chars(paragraph)}\n")
    }

    for pair in app.editor.edition.spellings.pairs {
      Console.print("{printf.replace_control_chars(apparatus.pair_row(pair))}")
    }

    fail Failure { message: "can't save the text, so it's printed above: {e}" }
  }
}

fn main() -> u8 {
  options = cli.read<Options>("edition") catch e { return cli.report(e) }
  ending = run(options) catch failure { return io.report(1, "edition: {failure.message}") }
  match ending {
    :quit => 0
    :interrupted => 130  // as a shell reports Ctrl-C
  }
}
