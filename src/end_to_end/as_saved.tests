// The exact reports of `restore` with `--as-saved`, and the refusals that suggest it.

import server/scenarios { run_command }
import /src/main { printed, refused, with_game }
import ./games

test "--as-saved restores a build in just the state that it was saved in" with scenarios {
  with_game(games.moon, () => {
    expect run_command("restore game.json Witch --off all --keep 'Moon Hat' --as-saved")
      == printed("""
        With every quirk off, these changes restore Witch:
          Boots  new effect 1  -256 mana

        Rechecked: all of Witch's statistics match the old module as it was saved.
        No other saved build is affected.

        In other states, these differ from the old module:

        Witch (day)  old  fixed  adjusted
          mana        95     95   0 (-95)
        """)
    expect run_command("restore game.json Seer --off all --keep 'Moon Hat'")
      == refused(1, "Seer: found no item changes that restore mana in every state (try --as-saved)")
    expect run_command("restore game.json Seer --off all --keep 'Moon Hat' --as-saved")
      == printed("""
        With every quirk off, Seer keeps its old sheet. Nothing needs adjusting.

        In other states, these differ from the old module:

        Seer (night)  old  fixed  adjusted
          mana         39    295         =
        """)
  })
}

test "with --as-saved, each favorite is restored in its own saved state" with scenarios {
  with_game(games.idol, () => {
    expect run_command("restore game.json Seer Witch --off all --as-saved") == printed("""
      With every quirk off, these changes restore Witch and Seer:
        Cloak  new effect 1  -256 mana

      Rechecked: all of Witch's statistics match the old module as it was saved.
      Rechecked: all of Seer's statistics match the old module as it was saved.
      No other saved build is affected.

      In other states, these differ from the old module:

      Witch (day)   old  fixed  adjusted
        mana        101    101  0 (-101)
      Seer (night)  old  fixed  adjusted
        mana         45    301         =
      """)
  })
}

test "a favorite's other states come last but for --write's line, and --min-diff hides no row"
    with scenarios {
  with_game(games.stand, () => {
    flags = "--keep 'Iron Band' --keep 'Last Stand' --as-saved --min-diff 15 --write mod.json"
    expect run_command("restore game.json Duelist --off all {flags}") == printed("""
      With every quirk off, these changes restore Duelist:
        Ring of Fury  effect 1  +50% might -> +34% might

      Rechecked: all of Duelist's statistics match the old module as it was saved.
      They also affect 1 other build:

      Brute    old  fixed   adjusted
        might  150    150  134 (-16)

      Differences of less than 15 aren't shown.

      In other states, these differ from the old module:

      Duelist (wounded)  old  fixed   adjusted
        might            104    114  101 (-13)
        health            82     87    80 (-7)
        attack            84     91   81 (-10)

      Wrote mod.json.
      """)
  })
}

test "a refusal doesn't suggest --as-saved if that's refused too" with scenarios {
  with_game(games.moon, () => {
    command = "restore game.json Witch --off all --keep 'Moon Hat' --keep Boots"
    refusal = "Witch: found no item changes that restore mana"
    expect run_command(command) == refused(1, "{refusal} in every state")
    expect run_command("{command} --as-saved") == refused(1, refusal)
  })
}

// Seer is saved by day, when he needs no change to the hat that he shares with Witch.
test "a refusal that names a protected build suggests --as-saved if that succeeds" with scenarios {
  with_game(games.moon, () => {
    command = "restore game.json Seer --off all --protect Witch --keep Boots"
    refusal = "Witch: found no item changes that restore the favorites and leave its mana as it is"
    expect run_command(command) == refused(1, "{refusal} (try --as-saved)")
    expect run_command("{command} --as-saved").exit_code == 0
  })
}

test "the advice doesn't foresee that the mod will have no folder" with scenarios {
  with_game(games.moon, () => {
    command = "restore game.json Seer --off all --keep 'Moon Hat' --write lost/mod.json"
    expect run_command(command)
      == refused(1, "Seer: found no item changes that restore mana in every state (try --as-saved)")
    retried = run_command("{command} --as-saved")
    expect (retried.exit_code, retried.stdout) == (3, "")
    expect retried.stderr.starts_with("bonuses: the mod wasn't written: ")
  })
}
