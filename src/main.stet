// striplog ROCKS GRADES RECOVERY
//
// Loads the three tables and any list of picks, and shows them as strips on the terminal until the
// user quits.
import cli
import io
import screen_io { ScreenIo }
import system
import terminal
import extra/term_ui as ui
import ./app { App }
import ./bags { BagLength }
import ./csv_rows
import ./lists
import ./matching
import ./picks { Picks }
import ./problems { Problem }
import ./saving { ListFile }
import ./sheets
import ./stretches { Criteria }
import ./units { ChosenMeters, ChosenPercent, KgPerMeter }
import ./view { Screen }

// Lines up rock types, copper grades and lost core by depth, and outlines the stretches that are
// worth testing. Press ? in the viewer for its keys.
data Options {
  rocks: cli.File,  // a CSV file with the columns from, to and rock
  grades: cli.File,  // one with from, to and cu, in percent
  recovery: cli.File,  // one with from, to and recovered, in meters
  grade: ChosenPercent = 0.5,  // the lowest grade of a stretch, in percent copper
  min_length: ChosenMeters = 6,  // the least sampled core in a stretch, in meters
  max_waste: ChosenMeters = 3,  // the longest run of poor or missing core in it, in meters
  kg_per_m: KgPerMeter = units.half_hq_core,  // what a meter of sampled core weighs, in kg
  picks: cli.File?,  // a saved list of picks to start with
  bag_length: BagLength?,  // save each pick as equal bags no longer than this, in meters
}

Options is cli.Cli { rocks as "ROCKS", grades as "GRADES", recovery as "RECOVERY" }

// How long the program has to finish after a signal such as SIGTERM.
const time_to_stop = 5s

// `read` is given the file's name and its text.
fn load<T: Owned>(file: cli.File, read: fn(Str, Str) -> T fails Problem) -> T {
  contents = io.read(file.path()) catch e { fail Problem { message: "{e.unquoted()}" } }
  read(file.text(), csv_rows.text_of(contents)) catch problem {
    fail Problem { message: "{file.text()}: {problem.message}" }
  }
}

fn load_screen(options: Options) -> Screen {
  rocks = load(options.rocks, sheets.read_rocks)
  grades = load(options.grades, sheets.read_grades)
  recovery = load(options.recovery, sheets.read_recovery)
  holes = matching.holes_of(rocks, grades, recovery)

  // A save is compared with the very text that the picks came from, and not with a second reading.
  (listed, list_file) = if options.picks is some(file) {
    load(file, (name, text) => (lists.read(text, holes), some(ListFile { name, text })))
  } else {
    (Picks.new(), none)
  }

  criteria = Criteria {
    grade: units.grade_of(options.grade),
    min_length: options.min_length.units,
    max_waste: options.max_waste.units,
  }

  Screen.new(App.new(holes, criteria, options.kg_per_m, listed), list_file, options.bag_length)
}

// Takes over the terminal, runs the view until it ends, and then puts the terminal back.
fn run_on_screen(edit state: Screen) -> ui.Ending {
  // With the mouse left to the terminal, a blend can be selected and copied.
  options = ui.Options { uses_mouse: false, uses_alt: false }
  (ending, received) = terminal.full_screen(time_to_stop, screen => with ScreenIo = screen.io() {
    ui.run(edit state, options, (edit draft, edit provider) => with ui.View = edit provider {
      draft.show()
    })
  })

  // If a signal stopped the program, it exits by that signal once main has returned.
  if received is some(signal) { Signals.exit_with_signal(signal) }
  ending
}

fn main() -> u8 {
  options = cli.read<Options>("striplog") catch e { return cli.report(e) }
  var state = load_screen(options) catch problem {
    return io.report(1, "striplog: {system.unquoted_line(problem.message)}")
  }

  ending = run_on_screen(edit state) catch e {
    return io.report(1, "striplog: can't use the terminal: {e}")
  }

  match ending {
    :quit => 0
    :interrupted => 130  // as a shell reports Ctrl-C
  }
}
