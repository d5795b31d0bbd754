// twelve-poles [--book FILE]
//
// Runs the game on the terminal until the player quits.
import cli
import io
import screen_io { ScreenIo }
import settings
import terminal
import extra/term_ui as ui
import ./app { App }
import ./book_file { Fault }
import ./view

// Twelve Poles Up: climb a crooked tower with too little scaffolding.
data Options {
  book: cli.File?,  // the site book that keeps your work, in place of ~/.twelve-poles
}

Options is cli.Cli { book as "--book FILE" }

// How long the program has to finish after a signal such as SIGTERM.
const time_to_stop = 5s

// The view is run again before it's painted, so a change is saved before the screen shows it.
fn show_and_save(edit app: App, path: Path) {
  before = app.book.contents()
  view.show(edit app)
  after = app.book.contents()
  if after == before { return }

  app.is_unsaved = false
  book_file.save(path, after) catch _ { app.is_unsaved = true }
}

// Takes over the terminal, runs the view until it ends, and then puts the terminal back.
fn run_on_screen(edit app: App, path: Path) -> ui.Ending {
  (ending, received) = terminal.full_screen(time_to_stop, screen => with ScreenIo = screen.io() {
    ui.run(
      edit app,
      ui.Options { uses_mouse: false, uses_alt: false },
      (edit draft, edit provider) => with ui.View = edit provider {
        show_and_save(edit draft, path)
      },
    )
  })

  // If a signal stopped the program, it exits by that signal once main has returned.
  if received is some(signal) { Signals.exit_with_signal(signal) }
  ending
}

fn book_path(options: Options) -> Path {
  if options.book is some(file) { return file.path() }
  settings.path("HOME/.twelve-poles")
    else fail settings.invalid("HOME", "it isn't set, so name a book with --book")
}

pub fn main() -> u8 {
  options = cli.read<Options>("twelve-poles") catch e { return cli.report(e) }
  path = book_path(options) catch e {
    return io.report(1, "twelve-poles: the book can't be opened: {e}")
  }

  opened = book_file.open(path) catch e {
    return match e {
      Fault(fault) => io.report(1, "twelve-poles: the book {path} {fault.message}")
      io.Error(reason) => io.report(1, "twelve-poles: the book can't be opened: {reason}")
    }
  }

  var app = App.new(opened.book)
  ending = run_on_screen(edit app, opened.path) catch e {
    return io.report(1, "twelve-poles: can't use the terminal: {e}")
  }

  if app.is_unsaved {
    book_file.save(opened.path, app.book.contents()) catch e {
      Log.line("twelve-poles: your latest work isn't saved: {e}")
    }
  }

  match ending {
    :quit => 0
    :interrupted => 130  // as a shell reports Ctrl-C
  }
}
