// ripple [TABLE_A [TABLE_B]]
//
// Shows how a change in demand spreads through a region's industries, until the user quits.
import cli
import io
import screen_io { ScreenIo }
import system
import terminal
import extra/term_ui as ui
import ./app { App }
import ./opening
import ./samples { Sample }
import ./table_file
import ./view

// Explores how a change in demand ripples through a region's input-output table.
data Options {
  a: cli.File?,  // a CSV table for scenario A, in place of the sample
  b: cli.File?,  // a CSV table for scenario B, which is otherwise the same as A
}

Options is cli.Cli { a as "TABLE_A", b as "TABLE_B" }

// How long the program has to finish after a signal such as SIGTERM.
const time_to_stop = 5s

// Takes over the terminal, runs the view until it ends, and then puts the terminal back.
fn run_on_screen(edit app: App) -> ui.Ending {
  (ending, received) = terminal.full_screen(time_to_stop, screen => with ScreenIo = screen.io() {
    ui.run(edit app, (edit draft, edit provider) => with ui.View = edit provider {
      view.show(edit draft)
    })
  })

  // If a signal stopped the program, it exits by that signal once main has returned.
  if received is some(signal) { Signals.exit_with_signal(signal) }
  ending
}

fn starting_app(options: Options) -> App {
  first = options.a else return App(Sample.cedar_valley.region(), Sample.imported_lumber.region())
  a = opening.load(first.path())
  App(a, if options.b is some(second) { opening.load(second.path()) } else { a })
}

// The program writes no files, so this is how a user keeps an edited table.
fn print_edited_tables(app: App) {
  for table in app.edited_tables() {
    Console.print(
      "You edited this table. To keep it, copy it into a .csv file.\n\n{table_file.text_of(table)}"
    )
  }
}

fn main() -> u8 {
  options = cli.read<Options>("ripple") catch e { return cli.report(e) }
  var app = starting_app(options) catch e {
    return io.report(1, "ripple: {system.unquoted_line(e.message)}")
  }

  ending = run_on_screen(edit app) catch e {
    return io.report(1, "ripple: can't use the terminal: {e}")
  }

  print_edited_tables(app)
  match ending {
    :quit => 0
    :interrupted => 130  // as a shell reports Ctrl-C
  }
}
