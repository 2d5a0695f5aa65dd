// contour_desk TOWNS STUDY
//
// Reads the towns, and runs the desk on the terminal until the user quits. The interpretations
// are saved in STUDY as they change, and published beside it when she asks.
import cli
import io
import screen_io { ScreenIo }
import terminal
import extra/term_ui as ui
import ./failure { Failure }
import ./keeper { Keeper }
import ./opening
import ./publisher
import ./publishing { publish }
import ./saving { finish, save }
import ./type_ahead { OneAtATime }
import ./view

// The only ways to write a file are by `save` and `publish`.
claim never uses files except [files.read, Keeper.save, publisher.write]
claim never uses Keeper.save except [save]
claim never uses publisher.write except [publish]

// Draws outlines of shaking strength around the towns of old chronicles.
data Options {
  towns: cli.File,  // a CSV file with the columns town, latitude, longitude and grade
  study: cli.File,  // the JSON file that holds the interpretations, which is made if it's missing
}

Options is cli.Cli { towns as "TOWNS", study as "STUDY" }

// How long the program has to finish after a signal such as SIGTERM.
const time_to_stop = 5s

fn run(options: Options) -> ui.Ending {
  claim if succeeds { finish returned _ }

  path = options.study.path()
  var state = opening.open(options.towns.path(), path)
  (ending, received) = terminal.full_screen(time_to_stop, screen => with ScreenIo = screen.io() {
    with ScreenIo = OneAtATime {} {
      ui.run(edit state, (edit draft, edit provider) => with ui.View = edit provider {
        saving.autosave(path, edit draft)
        view.show(edit draft.desk, draft.warning(path))
        if view.asks_to_publish(draft.desk) { draft.desk.notice = publish(path, edit draft) }
      })
    }
  }) catch e {
    fail Failure { message: "can't use the terminal: {e}" }
  }

  // If a signal stopped the program, it exits by that signal once main has returned.
  if received is some(signal) { Signals.exit_with_signal(signal) }

  finish(path, edit state)
  ending
}

fn main() -> u8 {
  options = cli.read<Options>("contour_desk") catch e { return cli.report(e) }
  ending = run(options) catch e { return io.report(1, "contour_desk: {e.message}") }
  match ending {
    :quit => 0
    :interrupted => 130  // as a shell reports Ctrl-C
  }
}
