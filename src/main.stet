// contour_desk TOWNS
//
// Reads the towns, and runs the desk on the terminal until the user quits.
import cli
import csv
import io
import screen_io { ScreenIo }
import terminal
import extra/term_ui as ui
import ./desk { Desk }
import ./study { Study }
import ./towns { Town }
import ./view

// Draws outlines of shaking strength around the towns of old chronicles.
data Options {
  towns: cli.File,  // a CSV file with the columns town, latitude, longitude and grade
}

Options is cli.Cli { towns as "TOWNS" }

type Failure { message: LogLine }

// How long the program has to finish after a signal such as SIGTERM.
const time_to_stop = 5s

fn load_towns(path: Path) -> List<Town> {
  towns.parse(io.read_text(path)) catch e {
    reason: LogLine = match e {
      io.Error(problem) => "{problem}"
      csv.ParseError(problem) => "{problem}"
      towns.BadLine(bad) => "line {bad.line}: {bad.problem.message}"
    }

    fail Failure { message: "can't read the towns: {reason}" }
  }
}

fn run(options: Options) -> ui.Ending {
  var state = Desk(Study(load_towns(options.towns.path())))
  (ending, received) = terminal.full_screen(time_to_stop, screen => with ScreenIo = screen.io() {
    ui.run(edit state, (edit draft, edit provider) => with ui.View = edit provider {
      view.show(edit draft)
    })
  }) catch e {
    fail Failure { message: "can't use the terminal: {e}" }
  }

  // If a signal stopped the program, it exits by that signal once main has returned.
  if received is some(signal) { Signals.exit_with_signal(signal) }
  ending
}

fn main() -> u8 {
  options = cli.read<Options>("contour_desk") catch e { return cli.report(e) }
  ending = run(options) catch failure { return io.report(1, "contour_desk: {failure.message}") }
  match ending {
    :quit => 0
    :interrupted => 130  // as a shell reports Ctrl-C
  }
}
