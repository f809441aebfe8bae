// What `--write` saves, and what's left when the disk fails or another run gets in the way.

import json
import sim
import server/scenarios { run_command }
import /src/main { file_names, printed, refused, with_example, with_game }
import ./games

const write_mod = "restore game.json Hexer --off all --protect Knight --write mod.json"

test "--write saves a game that has the changes" with scenarios {
  with_game(games.idol, () => {
    expect run_command(write_mod) == printed("""
      With every quirk off, these changes restore Hexer:
        Boots        new effect 1  -256 might
        Cursed Idol  effect 2      -12 might -> +244 might

      Rechecked: all of Hexer's statistics match the old module in every state.
      Rechecked: Knight is unaffected in every state.
      They also affect 1 other build:

      Warlock   old  fixed    adjusted
        might   248      0  248 (+248)
        health  154     30  154 (+124)
        attack  192      6  192 (+186)

      Wrote mod.json.
      """)
    expect run_command("sheet mod.json Knight --off all") == printed("""
      Knight, with every quirk off
        might    48
        agility  24
        vigor    20
        wit      36
        health   54
        mana     59
        attack   42
        dodge    21
        defense  15

      Active effects
        amulet  Cursed Idol  +20 wit
        amulet  Cursed Idol  +244 might
        feet    Boots        -256 might
      """)
    expect scenarios.read_file("game.json") == games.idol
  })
}

test "--write saves the game even if nothing needs adjusting" with scenarios {
  with_example(() => {
    expect run_command("restore game.json Squire --off all --write mod.json") == printed("""
      With every quirk off, Squire keeps its old sheet. Nothing needs adjusting.

      Wrote mod.json.
      """)
    written = scenarios.read_file("mod.json") else panic("the mod was written")
    expect json.equals(written, games.example)
  })
}

test "--write refuses a file that exists, whether or not the search would succeed" with scenarios {
  name = each("game.json", "mod.json")
  keep = each("", "--keep 'Cursed Idol'")
  with_game(games.idol, () => {
    scenarios.write_file("mod.json", games.idol)
    expect run_command("restore game.json Hexer --off all {keep} --write {name}")
      == refused(2, "{name} already exists, and --write needs a new file")
    expect scenarios.read_file(name) == games.idol
  })
}

test "no file is written if the search fails" with scenarios {
  with_game(games.idol, () => {
    result = run_command("{write_mod} --keep Boots")
    expect (result.exit_code, result.stdout) == (1, "")
    expect scenarios.read_file("mod.json") is none
  })
}

test "a mod that doesn't fit on the disk exits with 3, and leaves nothing" with scenarios {
  with_game(games.idol, () => {
    scenarios.main_host().edit_disk(disk => disk.free_bytes = each(0, 100))
    result = run_command(write_mod)
    expect (result.exit_code, result.stdout) == (3, "")
    expect result.stderr.starts_with(`bonuses: the mod wasn't written: "mod.json": `)
    expect file_names() == ["game.json"]
  })
}

test "whichever step of the save fails, there's a report and a file, or neither" with scenarios {
  step = each(0..8)
  with_game(games.idol, () => {
    scenarios.main_host().edit_disk(disk => disk.failing_changes = [disk.changes_tried + step])
    result = run_command(write_mod)
    if result.exit_code == 0 {
      expect run_command("survey mod.json").exit_code == 0
    } else {
      expect (result.exit_code, result.stdout) == (3, "")
      expect file_names() == ["game.json"]
    }
  })
}

// A power cut can lose a mod whose folder couldn't be synced, which the next test has a warning
// for. So this tries a failing disk and a power cut one at a time.
test "a kill, a failing disk or a power cut leaves the whole mod or none" with scenarios {
  left_out = each(sim.FaultKind.power_loss, sim.FaultKind.error)
  with_game(games.idol, () => scenarios.check_all_or_nothing(write_mod, except: [left_out]))
}

test "a whole mod whose folder can't be synced is kept, with a warning" with scenarios {
  with_game(games.idol, () => {
    scenarios.main_host().edit_disk(disk => disk.syncs_before_failure = 1)
    result = run_command(write_mod)
    expect result.exit_code == 0 and result.stdout.ends_with("\nWrote mod.json.\n")
    expect result.stderr.starts_with(
      "bonuses: the mod is whole, but a power cut could still lose it"
    )
    expect run_command("survey mod.json").exit_code == 0
  })
}

test "of two runs that write one file, the second is refused" with scenarios {
  other = "restore game.json Seer --off all --write mod.json"
  with_game(games.idol, () => scenarios.check_concurrent(write_mod, other))
}
