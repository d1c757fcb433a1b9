// damage-form FILE --name NAME --swap FOLDER [--out FOLDER]
//
// Shows the form until the user quits.
import cli
import io
import screen_io { ScreenIo }
import terminal
import extra/term_ui as ui
import ./alt_escape
import ./app { App, Setup }
import ./entries
import ./facts
import ./store
import ./swap
import ./view

// Records the damage to buildings in FILE, and merges it with other laptops' reports.
data Options {
  file: cli.File,
  name: Name,      // your name, which is kept with each entry that you make
  swap: cli.File,  // where reports are imported from and shared to, such as a USB stick
  out: cli.File?,  // where the map and the revisit list are written (default: export)
}

Options is cli.Cli {
  file as "FILE", name as "--name NAME", swap as "--swap FOLDER", out as "--out FOLDER"
}

type Name = Text where not it.is_blank(), "can't be blank"

// Nothing is shown until it has been read from a file or saved in one.
claim before App.show_survey(_, shown, _) {
  (any store.load(_) returned loaded { loaded == shown })
    or (any store.add_to(_, _) returned saved { saved == shown })
    or (any store.add_unless<entries.Refusal> returned saved { saved.0 == shown })
}

// A report is only ever added to, and the exports are the only other files that are written.
claim never uses files except [files.read, store.add_unless, swap.export]

// How long the program has to finish after a signal such as SIGTERM.
const time_to_stop = 5s

// Takes over the terminal, runs the view until it ends, and then puts the terminal back.
fn run_on_screen(edit app: App) -> ui.Ending {
  (ending, received) = terminal.full_screen(time_to_stop, screen => with ScreenIo = screen.io() {
    with ScreenIo = alt_escape.WithoutAltEscape {} {
      ui.run(edit app, (edit draft, edit provider) => with ui.View = edit provider {
        view.show(edit draft)
      })
    }
  })

  // If a signal stopped the program, it exits by that signal once main has returned.
  if received is some(signal) { Signals.exit_with_signal(signal) }
  ending
}

fn main() -> u8 {
  options = cli.read<Options>("damage-form") catch e { return cli.report(e) }
  setup = Setup {
    author: facts.tidy(options.name),
    file: options.file.path(),
    swap_folder: options.swap.path(),
    export_folder: if options.out is some(folder) { folder.path() } else { "export" },
  }

  survey = store.load(setup.file) catch e {
    return io.report(1, "damage-form: can't open {options.file}: {e}")
  }

  var app = App(setup, survey)
  ending = run_on_screen(edit app) catch e {
    return io.report(1, "damage-form: can't use the terminal: {e}")
  }

  match ending {
    :quit => 0
    :interrupted => 130  // as a shell reports Ctrl-C
  }
}
