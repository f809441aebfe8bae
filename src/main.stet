// Reads the command line and the game file, and prints the command's report.

import cli
import io
import system
import ./game { Game }
import ./reports
import ./stacking { Quirks }

// Shows which character builds depend on which quirk of the old bonus arithmetic.
type Command =
  | sheet(game: cli.File, build: Text, SheetOptions)  // print a build's statistics and effects
  | survey(game: cli.File)  // list the quirks that each build depends on
  | compare(game: cli.File, build: Text)  // compare a build's sheets with each quirk off

type Switch = wrap | rounding | order | all

data SheetOptions {
  off: List<Switch>,  // switch a quirk off
}

Command is cli.Cli
SheetOptions is cli.Cli { off as "--off" }

fn quirks_without(off: [Switch]) -> Quirks {
  if off.has(:all) { return stacking.all_off }
  Quirks { wrap: not off.has(:wrap), rounding: not off.has(:rounding), order: not off.has(:order) }
}

fn load(file: cli.File) -> Game { Game.parse(io.read(file.path())) }

fn run(command: Command) -> Text {
  match command {
    :sheet(file, name, options) => {
      loaded = load(file)
      reports.sheet(loaded.builds[loaded.find_build(name)], quirks_without(options.off))
    }
    :survey(file) => reports.survey(load(file).builds)
    :compare(file, name) => {
      loaded = load(file)
      reports.compare(loaded.builds[loaded.find_build(name)])
    }
  }
}

fn report_error(exit_code: u8, message: Str) -> u8 {
  io.report(exit_code, "bonuses: {system.unquoted_line(message)}")
}

fn main() -> u8 {
  command = cli.read<Command>("bonuses") catch e { return cli.report(e) }
  report = run(command) catch e {
    return match e {
      io.Error(error) => report_error(2, "{error}")
      game.Invalid(invalid) => report_error(2, invalid.message)
    }
  }

  io.write_stdout(report) catch e { return report_error(3, "the output is incomplete: {e}") }
  0
}
