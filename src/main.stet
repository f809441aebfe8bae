// Reads the command line and the game file, saves any mod, and prints the command's report.

import cli
import io
import system
import ./adjustments { Proposal, Role, Scope }
import ./equipment { State }
import ./game { Build, Game }
import ./mod_text
import ./reports { MinDiff }
import ./search
import ./stacking { Quirks }

// Shows which character builds depend on which quirk of the old bonus arithmetic.
type Command =
  | sheet(game: cli.File, build: Text, SheetOptions)  // print a build's statistics and effects
  | survey(game: cli.File)  // list the quirks that each build depends on
  | compare(game: cli.File, build: Text)  // compare a build's sheets with each quirk off
  | restore(game: cli.File, build: Favorites, RestoreOptions)  // propose changes to builds' items

type Favorites = List<Text> where not it.is_empty()

type Switch = wrap | rounding | order | all

data SheetOptions {
  off: List<Switch>,  // switch a quirk off
}

data RestoreOptions {
  off: List<Switch>,      // a quirk that the mod switches off
  keep: List<Text>,       // leave this item as it is
  protect: List<Text>,    // leave this build's sheets as they are with those quirks off
  as_saved: Bool,         // restore each build only in the state that it was saved in
  write: cli.File?,       // save the changed game as a new file
  min_diff: MinDiff = 1,  // hide other builds' differences of less than N
} where not off.is_empty(), "say which quirks are off, as in --off all"

Command is cli.Cli
SheetOptions is cli.Cli { off as "--off" }

RestoreOptions is cli.Cli {
  off as "--off", keep as "--keep ITEM", protect as "--protect BUILD"
  write as "--write FILE", min_diff as "--min-diff N"
}

// A proposal is only ever shown with the builds and the quirks that it was rechecked against.
claim before reports.restoration(loaded, proposal, quirks, _) {
  any adjustments.recheck(checked, _, _, under) returned passed {
    checked == loaded.builds and under == quirks and passed == proposal
  }
}

// The only game that's ever saved is a loaded one, with the changes that passed its recheck.
claim before io.save_new(_, contents, _) {
  any mod_text.with_changes(_, loaded, changes) returned text {
    text.bytes == contents and any reports.restoration(reported, proposal, _, _) returned _ {
      identical(reported, loaded) and proposal.changes == changes
    }
  }
}

// No existing file is changed, since `save_new` takes only a name that's free.
claim never uses files except [io.read, io.exists, io.save_new, io.sync_parent]

// The mod couldn't be written whole.
data NotWritten { reason: Text }

// No changes are offered.
data Refused { cause: Cause, succeeds_as_saved: Bool }

type Cause = stuck(search.Stuck) | failed_recheck

fn quirks_without(off: [Switch]) -> Quirks {
  claim result.wrap == not (off.has(:wrap) or off.has(:all))
  claim result.rounding == not (off.has(:rounding) or off.has(:all))
  claim result.order == not (off.has(:order) or off.has(:all))

  if off.has(:all) { return stacking.all_off }
  Quirks { wrap: not off.has(:wrap), rounding: not off.has(:rounding), order: not off.has(:order) }
}

fn load(file: cli.File) -> Game { Game.parse(io.read(file.path())) }

// A build is a favorite if it's named as one, and then it's restored in every state, or with
// `--as-saved`, in its own saved state.
spec fn is_role(role: Role, build: Build, favorites: [Text], options: RestoreOptions) -> Bool {
  saved = State { is_night: build.character.is_night, is_wounded: build.character.is_wounded }
  (role is :favorite(_)) == favorites.has(build.name)
    and (role == :protected) == options.protect.has(build.name)
    and if role is :favorite(scope) {
      scope == if options.as_saved { Scope.only(saved) } else { Scope.every_state }
    }
}

fn roles_of(loaded: Game, favorites: [Text], options: RestoreOptions) -> List<Role> {
  loaded.builds.map(build => role_of(build, favorites, options))
}

fn role_of(build: Build, favorites: [Text], options: RestoreOptions) -> Role {
  claim if succeeds { is_role(result, build, favorites, options) }

  match (favorites.has(build.name), options.protect.has(build.name)) {
    (true, true) => fail game.Invalid {
      message: "{build.name} can't be both a favorite and protected",
    }
    (true, false) =>
      :favorite(if options.as_saved { :only(build.character.state()) } else { :every_state })
    (false, true) => :protected
    (false, false) => :other
  }
}

fn restore(source: [u8], loaded: Game, favorites: [Text], options: RestoreOptions) -> Text {
  // The report is about every saved build, in the role that the command line gives it, the quirks
  // that `--off` leaves on, and the `--min-diff` that was asked for.
  claim if succeeds {
    any reports.restoration(reported, proposal, quirks, min_diff) returned report {
      result == (if options.write is some(file) { with_receipt(report, file) } else { report })
        and reported.builds == loaded.builds
        and quirks == quirks_without(options.off)
        and min_diff == options.min_diff
        and proposal.roles.size == loaded.builds.size
        and every at, build in loaded.builds {
          is_role(proposal.roles[at], build, favorites, options)
        }
    }
  }

  // The changes are those that the search found, and `--min-diff` is no part of what it's asked.
  claim before reports.restoration(_, proposal, quirks, _) {
    any search.find_changes(builds, roles, under, kept) returned found {
      builds == loaded.builds
        and roles == proposal.roles
        and under == quirks
        and kept == options.keep
        and proposal.changes == adjustments.in_file_order(found, loaded)
    }
  }

  // A file is saved only for `--write`.
  claim if options.write is none { io.save_new never called }

  // No name is passed over.
  claim if succeeds {
    every name in favorites + options.protect {
      any build in loaded.builds { build.name == name }
    }
  }

  check_names(loaded, favorites, options)
  roles = roles_of(loaded, favorites, options)
  if options.write is some(file) { refuse_if_taken(file) }

  quirks = quirks_without(options.off)
  proposal = propose(loaded, roles, quirks, options.keep) catch cause {
    fail Refused { cause, succeeds_as_saved: succeeds_as_saved(loaded, favorites, options) }
  }

  report = reports.restoration(loaded, proposal, quirks, options.min_diff)
  file = options.write else return report
  save_mod(file, mod_text.with_changes(source, loaded, proposal.changes))
  with_receipt(report, file)
}

// Fails if the command line names a build or an item that the game doesn't have.
fn check_names(loaded: Game, favorites: [Text], options: RestoreOptions) {
  claim if succeeds {
    every name in favorites + options.protect {
      any build in loaded.builds { build.name == name }
    }
  }

  for name in favorites + options.protect { _ = loaded.find_build(name) }
  for item in options.keep {
    if not loaded.items.has(item) {
      fail game.Invalid { message: "there's no item named {item}" }
    }
  }
}

// Searches for changes and rechecks them, or fails with the `Cause`.
fn propose(loaded: Game, roles: [Role], quirks: Quirks, kept: [Text]) -> Proposal {
  found = search.find_changes(loaded.builds, roles, quirks, kept) catch stuck {
    fail Cause.stuck(stuck)
  }

  changes = adjustments.in_file_order(found, loaded)
  adjustments.recheck(loaded.builds, roles, changes, quirks) catch _ { fail Cause.failed_recheck }
}

// Tries a command that was refused again, with `--as-saved` added, and saves nothing.
fn succeeds_as_saved(loaded: Game, favorites: [Text], options: RestoreOptions) -> Bool {
  claim if succeeds and result {
    any propose(tried, roles, quirks, kept) returned _ {
      identical(tried, loaded)
        and quirks == quirks_without(options.off)
        and kept == options.keep
        and every at, build in loaded.builds {
          is_role(roles[at], build, favorites, RestoreOptions { ..options, as_saved: true })
        }
    }
  }

  if options.as_saved { return false }

  roles = roles_of(loaded, favorites, RestoreOptions { ..options, as_saved: true })
  _ = propose(loaded, roles, quirks_without(options.off), options.keep) catch _ { return false }
  true
}

fn with_receipt(report: Str, file: cli.File) -> Text { "{report}\nWrote {file.text()}.\n" }

// This is asked before the search, so that the answer doesn't depend on how that goes.
fn refuse_if_taken(file: cli.File) {
  is_taken = io.exists(file.path()) catch e { fail NotWritten { reason: "{e}" } }
  if is_taken { fail already_exists(file) }
}

// A save can fail at its last step, the folder's sync, when the whole file already has its name.
// That counts as written, since removing a file could remove one that another run has just made.
fn save_mod(file: cli.File, text: Str) {
  io.save_new(file.path(), text) catch e {
    if e.reason == :exists { fail already_exists(file) }
    is_whole = (io.read(file.path()) == text.bytes) catch _ { false }
    if not is_whole { fail NotWritten { reason: "{e}" } }
    io.sync_parent(file.path()) catch again {
      Log.line("bonuses: the mod is whole, but a power cut could still lose it: {again}")
    }
  }
}

fn already_exists(file: cli.File) -> game.Invalid {
  game.Invalid { message: "{file.text()} already exists, and --write needs a new file" }
}

fn run(command: Command) -> Text {
  match command {
    :sheet(file, name, options) => {
      loaded = load(file)
      reports.sheet(loaded.builds[loaded.find_build(name)], quirks_without(options.off))
    }
    :survey(file) => reports.survey(load(file).builds)
    :compare(file, name) => {
      loaded = load(file)
      reports.compare(loaded.builds[loaded.find_build(name)])
    }
    :restore(file, favorites, options) => {
      source = io.read(file.path())
      restore(source, Game.parse(source), favorites, options)
    }
  }
}

fn describe_refusal(refusal: Refused) -> Text {
  advice = if refusal.succeeds_as_saved { " (try --as-saved)" } else { "" }
  match refusal.cause {
    :failed_recheck => "the changes that were found failed their recheck{advice}"
    :stuck(stuck) => {
      aim = match stuck.role {
        :favorite(:every_state) => "{stuck.stat.name} in every state"
        :favorite(:only(_)) => "{stuck.stat.name}"
        :protected | :other => "the favorites and leave its {stuck.stat.name} as it is"
      }

      "{stuck.build}: found no item changes that restore {aim}{advice}"
    }
  }
}

fn report_error(exit_code: u8, message: Str) -> u8 {
  io.report(exit_code, "bonuses: {system.unquoted_line(message)}")
}

// Returns the exit code. All output goes through here, so that losing any of it gives 3.
fn print(text: Str) -> u8 {
  io.write_stdout(text) catch e { return report_error(3, "the output is incomplete: {e}") }
  0
}

fn main() -> u8 {
  command = cli.read<Command>("bonuses", reject_repeats: true, prints_help: false) catch e {
    if e.reason != :help { return cli.report(e) }
    return print(e.help.map(line => "{line}\n").join(""))
  }

  report = run(command) catch e {
    return match e {
      io.Error(error) => report_error(2, "{error}")
      game.Invalid(invalid) => report_error(2, invalid.message)
      Refused(refusal) => report_error(1, describe_refusal(refusal))
      mod_text.Garbled(_) => report_error(3, "the mod wasn't written: it couldn't be read back")
      NotWritten(failure) => report_error(3, "the mod wasn't written: {failure.reason}")
    }
  }

  print(report)
}
