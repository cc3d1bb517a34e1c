// fixwidth FILE
//
// Works out the layout of a fixed-width file, on the whole terminal.
import cli
import io
import screen_io { ScreenIo }
import terminal
import extra/term_ui as ui
import ./app { App }
import ./draft { Draft }
import ./sample
import ./sheet { RowLength, Sheet, Unit }
import ./suggest
import ./view

// Marks the fields of a fixed-width file, and finds the rows that break them. FILE is never
// changed.
data Options {
  file: cli.File?,
  sample: Bool,            // practice on a messy made-up file
  unit: Unit?,             // what a column holds in UTF-8 text, if the guess is wrong
  row_length: RowLength?,  // the bytes in each row, for a file with no line breaks
} where (file is none) == sample, "give either a FILE or --sample"

Options is cli.Cli {
  file as "FILE"
  unit as "--unit"
  row_length as "--row-length BYTES"
}

// How long the program has to finish after a signal such as SIGTERM.
const time_to_stop = 5s

data Unusable { message: Text }

fn open(options: Options) -> App {
  (name, bytes) = if options.file is some(file) {
    (Text(file.text()), io.read(file.path()))
  } else {
    (Text(sample.name), copy sample.bytes)
  }

  if bytes.starts_with([0xff, 0xfe]) or bytes.starts_with([0xfe, 0xff]) {
    fail Unusable { message: "{name} is in UTF-16. Convert a copy: iconv -f UTF-16 -t UTF-8" }
  }

  sheet = Sheet.new(bytes, options.unit, options.row_length)
  if sheet.row_count() == 0 { fail Unusable { message: "{name} is empty" } }
  layout = suggest.layout_for(sheet)
  App.new(name, Draft.new(sheet, layout))
}

// Takes over the terminal, runs the view until it ends, and then puts the terminal back.
fn run_on_screen(edit app: App) -> ui.Ending {
  // Without the mouse, the terminal can still select and copy values.
  options = ui.Options { uses_mouse: false, uses_alt: false }
  (ending, received) = terminal.full_screen(time_to_stop, screen => with ScreenIo = screen.io() {
    ui.run(edit app, options, (edit draft, edit provider) => with ui.View = edit provider {
      view.show(edit draft)
    })
  })

  // If a signal stopped the program, it exits by that signal once main has returned.
  if received is some(signal) { Signals.exit_with_signal(signal) }
  ending
}

fn report(message: Str) -> u8 {
  io.print_error("fixwidth: {message}")
  1
}

fn main() -> u8 {
  options = cli.read<Options>("fixwidth") catch e { return cli.report(e) }
  var app = open(options) catch e {
    return match e {
      io.Error(failure) => report(failure.unquoted())
      Unusable(unusable) => report(unusable.message)
    }
  }

  ending = run_on_screen(edit app) catch e { return report("can't use the terminal: {e}") }
  match ending {
    :quit => 0
    :interrupted => 130  // as a shell reports Ctrl-C
  }
}
