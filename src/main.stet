// Reads the command line and the game file, and prints the command's report.

import cli
import io
import system
import ./adjustments { Role, Scope }
import ./equipment { State }
import ./game { Game }
import ./reports
import ./search
import ./stacking { Quirks }

// Shows which character builds depend on which quirk of the old bonus arithmetic.
type Command =
  | sheet(game: cli.File, build: Text, SheetOptions)  // print a build's statistics and effects
  | survey(game: cli.File)  // list the quirks that each build depends on
  | compare(game: cli.File, build: Text)  // compare a build's sheets with each quirk off
  | restore(game: cli.File, build: Text, RestoreOptions)  // propose changes to a build's items

type Switch = wrap | rounding | order | all

data SheetOptions {
  off: List<Switch>,  // switch a quirk off
}

data RestoreOptions {
  off: List<Switch>,  // a quirk that the mod switches off
  keep: List<Text>,   // leave this item as it is
  as_saved: Bool,     // restore the build only in the state that it was saved in
} where not off.is_empty(), "say which quirks are off, as in --off all"

Command is cli.Cli
SheetOptions is cli.Cli { off as "--off" }
RestoreOptions is cli.Cli { off as "--off", keep as "--keep ITEM" }

// A proposal is only ever shown with the builds and the quirks that it was rechecked against.
claim before reports.restoration(builds, proposal, quirks) {
  any adjustments.recheck(checked, _, _, under) returned passed {
    checked == builds and under == quirks and passed == proposal
  }
}

fn quirks_without(off: [Switch]) -> Quirks {
  claim result.wrap == not (off.has(:wrap) or off.has(:all))
  claim result.rounding == not (off.has(:rounding) or off.has(:all))
  claim result.order == not (off.has(:order) or off.has(:all))

  if off.has(:all) { return stacking.all_off }
  Quirks { wrap: not off.has(:wrap), rounding: not off.has(:rounding), order: not off.has(:order) }
}

fn load(file: cli.File) -> Game { Game.parse(io.read(file.path())) }

fn restore(loaded: Game, name: Str, options: RestoreOptions) -> Text {
  // The report is about the named build, every saved build, and the quirks that `--off` leaves on.
  // The build has its old sheet back in every state, or with `--as-saved`, in the saved one.
  claim if succeeds {
    any reports.restoration(builds, proposal, quirks) returned report {
      report == result
        and builds == loaded.builds
        and quirks == quirks_without(options.off)
        and any at, build in builds {
          build.name == name
            and proposal.roles[at] == :favorite(
              if options.as_saved {
                saved = build.character
                Scope.only(State { is_night: saved.is_night, is_wounded: saved.is_wounded })
              } else {
                :every_state
              }
            )
        }
    }
  }

  chosen = loaded.find_build(name)
  for item in options.keep {
    if not loaded.items.has(item) {
      fail game.Invalid { message: "there's no item named {item}" }
    }
  }

  quirks = quirks_without(options.off)
  saved_state = loaded.builds[chosen].character.state()
  scope: Scope = if options.as_saved { :only(saved_state) } else { :every_state }
  var roles = List.filled(loaded.builds.size, Role.other)
  roles[chosen] = :favorite(scope)
  found = search.find_changes(loaded.builds, roles, quirks, options.keep)
  changes = adjustments.in_file_order(found, loaded)
  proposal = adjustments.recheck(loaded.builds, roles, changes, quirks)
  reports.restoration(loaded.builds, proposal, quirks)
}

fn run(command: Command) -> Text {
  match command {
    :sheet(file, name, options) => {
      loaded = load(file)
      reports.sheet(loaded.builds[loaded.find_build(name)], quirks_without(options.off))
    }
    :survey(file) => reports.survey(load(file).builds)
    :compare(file, name) => {
      loaded = load(file)
      reports.compare(loaded.builds[loaded.find_build(name)])
    }
    :restore(file, name, options) => restore(load(file), name, options)
  }
}

fn describe_stuck(stuck: search.Stuck) -> Text {
  hint = if stuck.role == :favorite(:every_state) { " in every state (try --as-saved)" } else { "" }
  "{stuck.build}: found no item changes that restore {stuck.stat.name}{hint}"
}

fn report_error(exit_code: u8, message: Str) -> u8 {
  io.report(exit_code, "bonuses: {system.unquoted_line(message)}")
}

// Returns the exit code. All output goes through here, so that losing any of it gives 3.
fn print(text: Str) -> u8 {
  io.write_stdout(text) catch e { return report_error(3, "the output is incomplete: {e}") }
  0
}

fn main() -> u8 {
  command = cli.read<Command>("bonuses", prints_help: false) catch e {
    if e.reason != :help { return cli.report(e) }
    return print(e.help.map(line => "{line}\n").join(""))
  }

  report = run(command) catch e {
    return match e {
      io.Error(error) => report_error(2, "{error}")
      game.Invalid(invalid) => report_error(2, invalid.message)
      search.Stuck(stuck) => report_error(1, describe_stuck(stuck))
      adjustments.NotRestored(_) =>
        report_error(1, "the changes that were found failed their recheck")
    }
  }

  print(report)
}
