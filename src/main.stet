// ripple [TABLE_A [TABLE_B]]
//
// Shows how a change in demand spreads through a region's industries, until the user quits.
import cli
import io
import screen_io { ScreenIo }
import sockets
import system
import tasks
import terminal
import extra/term_ui as ui
import ./app { App }
import ./opening
import ./samples { Sample }
import ./table_file
import ./view

// Explores how a change in demand ripples through a region's input-output table.
data Options {
  a: cli.File?,  // a CSV table for scenario A, in place of the sample
  b: cli.File?,  // a CSV table for scenario B, which is otherwise the same as A
}

Options is cli.Cli { a as "TABLE_A", b as "TABLE_B" }

// How long the program has to finish after a signal such as SIGTERM.
const time_to_stop = 5s

// Runs one pass of the view, which can take minutes with a large table. It works on copies, so that
// a signal can stop it anywhere and leave the app as it was.
fn show_until_signal(edit app: App, edit provider: ui.ViewProvider) {
  // Keys may be waiting behind one that was stopped. A `u` would then undo an earlier edit.
  if tasks.is_canceled() { return }

  (app, provider) = tasks.isolated_yielding(tasks.Limits {}, forever, () => {
    var draft = copy app, widgets = copy provider
    with ui.View = edit widgets { view.show(edit draft) }
    (draft, widgets)
  }) catch stop {
    if stop.reason is :canceled { return }
    panic("the view was stopped, as reported above")  // So that `ui.run` tells the user.
  }
}

// Takes over the terminal, runs the view until it ends, and then puts the terminal back.
fn run_on_screen(edit app: App) -> ui.Ending {
  (ending, _) = terminal.full_screen(time_to_stop, screen => with ScreenIo = screen.io() {
    ui.run(edit app, (edit draft, edit provider) => show_until_signal(edit draft, edit provider))
  })

  ending
}

fn starting_app(options: Options) -> App {
  first = options.a else return App(Sample.cedar_valley.region(), Sample.imported_lumber.region())
  a = opening.load(first.path())
  App(a, if options.b is some(second) { opening.load(second.path()) } else { a })
}

// The program writes no files, so this is how a user keeps an edited table.
fn print_edited_tables(app: App) {
  for table in app.edited_tables() {
    Console.print(
      "You edited this table. To keep it, copy it into a .csv file.\n\n{table_file.text_of(table)}"
    )
  }
}

// Returns the exit code.
fn explore(edit app: App) -> u8 {
  ending = run_on_screen(edit app) catch e {
    return io.report(1, "ripple: can't use the terminal: {e}")
  }

  print_edited_tables(app)
  match ending {
    :quit => 0
    :interrupted => 130  // as a shell reports Ctrl-C
  }
}

fn main() -> u8 {
  options = cli.read<Options>("ripple") catch e { return cli.report(e) }
  var app = starting_app(options) catch e {
    return io.report(1, "ripple: {system.unquoted_line(e.message)}")
  }

  // This covers the printing too, which a signal would otherwise cut short.
  (exit_code, received) =
    sockets.until_signal([:term, :int, :hup, :quit], time_to_stop, () => explore(edit app))

  // If a signal stopped the program, it exits by that signal once main has returned.
  if received is some(signal) { Signals.exit_with_signal(signal) }
  exit_code
}
