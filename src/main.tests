// Runs the real main, and the real C code, on a simulated machine. This file has the helpers for
// that, and the tests of the command line. The tests of each command are in end_to_end/.

import server/scenarios { CommandResult, run_command }
import ./end_to_end/games

pub fn with_empty_disk(scene: fn()) { scenarios.run(main, autostart: false, scene) }

pub fn with_game(source: [u8], scene: fn()) {
  with_empty_disk(() => {
    scenarios.write_file("game.json", source)
    scene()
  })
}

pub fn with_example(scene: fn()) { with_game(games.example, scene) }

pub fn printed(text: Str) -> CommandResult { CommandResult { stdout: text + "\n" } }

pub fn refused(exit_code: u8, message: Str) -> CommandResult {
  CommandResult { exit_code, stderr: "bonuses: {message}\n" }
}

pub fn file_names() -> List<Text> { scenarios.main_host().edit_disk(disk => disk.files.keys()) }

// Returns the lines that a command prints, without their padding.
pub fn report_lines(command: Str) -> List<Text> { lines_of(run_command(command)) }

pub fn lines_of(result: CommandResult) -> List<Text> {
  expect (result.exit_code, result.stderr) == (0, "")
  result.stdout.lines()
    .filter(line => not line.is_blank())
    .map(line => line.words().list().join(" "))
}

test "each name has to be a build's, and a favorite can't be protected" with scenarios {
  with_game(games.idol, () => {
    unknown = refused(2, "there's no build named Bard")
    expect run_command("restore game.json Hexer Bard --off all") == unknown
    expect run_command("restore game.json Hexer --off all --protect Bard") == unknown
    expect run_command("restore game.json Hexer Seer --off all --protect Seer")
      == refused(2, "Seer can't be both a favorite and protected")
    expect run_command("restore game.json --off all --protect Seer").exit_code == 2
  })
}

test "--write and --min-diff are refused if they're given twice, even with one value"
    with scenarios {
  (option, first, second) = each(
    ("--write", "a.json", "b.json"),
    ("--write", "a.json", "a.json"),
    ("--min-diff", "abc", "20"),
    ("--min-diff", "20", "30"),
    ("--min-diff", "20", "20"),
  )
  joiner = each(" ", "=")
  with_example(() => {
    expect run_command(
      "restore game.json Hexer {option}{joiner}{first} --off all {option} {second}"
    ) == refused(2, "{option} was given twice (see --help)")
    expect file_names() == ["game.json"]
    expect run_command("restore game.json Hexer --off all --as-saved --write b.json") == printed("""
      With every quirk off, these changes restore Hexer:
        Cursed Idol  effect 2  -12 might -> +244 might

      Rechecked: all of Hexer's statistics match the old module as it was saved.
      No other saved build is affected.

      Wrote b.json.
      """)
  })
}

test "a flag, a quirk or a name that's given twice counts once" with scenarios {
  option = each("--as-saved", "--off all", "--keep Rapier", "--protect Hexer")
  with_example(() => {
    command = "restore game.json Duelist --off order {option}"
    expect report_lines("{command} {option}") == report_lines(command)
  })
}

test "input that can't be used exits with 2" with scenarios {
  with_example(() => {
    expect run_command("sheet game.json Bard") == refused(2, "there's no build named Bard")
    expect run_command("sheet lost.json Bard") == refused(2, `"lost.json": no such file or folder`)
    expect run_command("sheet game.json Hexer --off luck").exit_code == 2
    expect run_command("restore game.json Hexer")
      == refused(2, "say which quirks are off, as in --off all (see --help)")
    expect run_command("restore game.json Hexer --off all --keep Hat")
      == refused(2, "there's no item named Hat")
    expect run_command("restore game.json Hexer --off all --protect Hexer")
      == refused(2, "Hexer can't be both a favorite and protected")
  })
}
