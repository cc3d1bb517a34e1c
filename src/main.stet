// fixwidth FILE
//
// Works out the layout of a fixed-width file, on the whole terminal.
import cli
import file_details
import io
import screen_io { ScreenIo }
import terminal
import extra/term_ui as ui
import ./app { App }
import ./book { Book }
import ./sheet { RowLength, Unit }
import ./storage
import ./view
import ./workspace { Workspace }

// Marks the fields of a fixed-width file, and finds the rows that break them. FILE is never
// changed.
data Options {
  file: cli.File?,
  sample: Bool,            // practice on a messy made-up file
  layout: cli.File?,       // where the layout is kept, if not in FILE.layout.json
  export: cli.File?,       // export with the saved layout, without opening the editor
  fresh: Bool,             // start from suggestions, even if a layout is saved
  unit: Unit?,             // what a column holds in UTF-8 text, if the guess is wrong
  row_length: RowLength?,  // the bytes in each row, for a file with no line breaks
} where (file is none) == sample, "give either a FILE or --sample"

Options is cli.Cli {
  file as "FILE"
  unit as "--unit"
  row_length as "--row-length BYTES"
}

// The original is safe from every other part of the program, since none can write a file.
claim never uses files except [files.read, storage.Original.save_other]

// Nor can another part write in the name of some other original, or of none.
claim never uses storage.Original.save_other except [Workspace.save_layout, Workspace.export]

// How long the program has to finish after a signal such as SIGTERM.
const time_to_stop = 5s

// Takes over the terminal, runs the view until it ends, and then puts the terminal back.
fn run_on_screen(edit app: App) -> ui.Ending {
  // Without the mouse, the terminal can still select and copy values.
  options = ui.Options { uses_mouse: false, uses_alt: false }
  (ending, received) = terminal.full_screen(time_to_stop, screen => with ScreenIo = screen.io() {
    ui.run(edit app, options, (edit draft, edit provider) => with ui.View = edit provider {
      view.show(edit draft)
    })
  })

  // If a signal stopped the program, it exits by that signal once main has returned.
  if received is some(signal) { Signals.exit_with_signal(signal) }
  ending
}

fn report(message: Str) -> u8 {
  io.print_error("fixwidth: {message}")
  1
}

// Suggestions that nobody has looked at aren't trusted with an export.
fn export_only(opened: Workspace, book: Book, name: Str) -> u8 {
  // Nobody is asked, and any file could be behind a pipe. So unless the rows are from a regular
  // file with a name, nothing is replaced until the system has said that it has no contents.
  claim before io.save(target, _, _) {
    (opened.original.source is some(source) and source.is_named_file)
      or any io.stat(asked) returned found {
        asked == target and if found is some(other) { other.kind is not :file or other.size == 0 }
      }
  }

  if not opened.has_layout_file {
    return report("--export needs a saved layout, such as {opened.layout_name}")
  }

  message = opened.export(book, name, consent: :assumed) catch e {
    return match e {
      storage.Failure(failure) => report(failure.message)
      storage.Exists(_) => report("{name} already exists")
    }
  }

  io.print_error(message)
  0
}

fn main() -> u8 {
  // An export takes its rows to be a named file's only if the system has said so.
  claim before export_only(from, _, _) {
    if from.original.source is some(source) and source.is_named_file {
      any file_details.metadata_of(_) returned found { found.kind is :file and found.links > 0 }
    }
  }

  options = cli.read<Options>("fixwidth") catch e { return cli.report(e) }
  choices = workspace.Choices {
    layout_name: options.layout.map(file => Text(file.text())),
    ignores_saved_layout: options.fresh,
    unit: options.unit,
    row_length: options.row_length,
  }

  (opened, book, _hold) = workspace.open(options.file?.path(), choices) catch e {
    return report(e.message)
  }

  if options.export is some(file) { return export_only(opened, book, file.text()) }

  var app = App.new(opened, book)
  ending = run_on_screen(edit app) catch e { return report("can't use the terminal: {e}") }
  match ending {
    :quit => 0
    :interrupted => 130  // as a shell reports Ctrl-C
  }
}
