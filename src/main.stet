// rootfinder [TABLES]
//
// Reads the teacher's tables, and then shows the dictionary until the student quits.
import cli
import io
import screen_io { ScreenIo }
import system
import terminal
import extra/term_ui as ui
import ./app { App }
import ./dictionary { Dictionary }
import ./rows
import ./tables
import ./view

// Finds the roots and patterns that could produce a transliterated Arabic word.
data Options {
  tables: cli.File?,  // the teacher's tables (default: a built-in sample)
}

Options is cli.Cli { tables as "TABLES" }

// How long the program has to finish after a signal such as SIGTERM.
const time_to_stop = 5s

fn load(file: cli.File?) -> Dictionary {
  given = file else return tables.read(tables.sample)
  tables.read(io.read_text(given.path()))
}

// Takes over the terminal, runs the view until it ends, and then puts the terminal back.
fn run_on_screen(dictionary: Dictionary) -> ui.Ending {
  var app = App.new(dictionary)
  (ending, received) = terminal.full_screen(time_to_stop, screen => with ScreenIo = screen.io() {
    ui.run(edit app, (edit draft, edit provider) => with ui.View = edit provider {
      view.show(dictionary, edit draft)
    })
  })

  // If a signal stopped the program, it exits by that signal once main has returned.
  if received is some(signal) { Signals.exit_with_signal(signal) }
  ending
}

fn main() -> u8 {
  options = cli.read<Options>("rootfinder") catch e { return cli.report(e) }
  dictionary = load(options.tables) catch e {
    return match e {
      io.Error(reason) => io.report(1, "rootfinder: can't read the tables: {reason}")
      rows.Mistake(mistake) => {
        io.report(1, "rootfinder: line {mistake.line}: {system.unquoted_line(mistake.message)}")
      }
    }
  }

  ending = run_on_screen(dictionary) catch e {
    return io.report(1, "rootfinder: can't use the terminal: {e}")
  }

  match ending {
    :quit => 0
    :interrupted => 130  // as a shell reports Ctrl-C
  }
}
