// The exact reports of `restore` with `--min-diff`.

import server/scenarios { run_command }
import /src/main { printed, refused, with_example, with_game }
import ./games

const restore_duelist = "restore game.json Duelist --off all --keep Rapier"

const duelist_restored = """
  With every quirk off, these changes restore Duelist:
    Ring of Fury  effect 1  +50% might -> +34% might

  Rechecked: all of Duelist's statistics match the old module in every state.

  """

// Berserker's smallest difference is 15.
test "--min-diff changes nothing if no difference is smaller" with scenarios {
  min_diff = each(1, 15)
  with_example(() => {
    expect run_command("{restore_duelist} --min-diff {min_diff}") == run_command(restore_duelist)
    expect run_command("restore game.json Hexer --off all --min-diff 999") == printed("""
      With every quirk off, these changes restore Hexer:
        Cursed Idol  effect 2  -12 might -> +244 might

      Rechecked: all of Hexer's statistics match the old module in every state.
      No other saved build is affected.
      """)
  })
}

test "--min-diff judges each state's rows on their own" with scenarios {
  with_example(() => {
    expect run_command("{restore_duelist} --min-diff 24") == printed(
      duelist_restored + """
        They also affect 1 other build:

        Berserker (unhurt)   old  fixed   adjusted
          might               20    276  246 (-30)
        Berserker (wounded)  old  fixed   adjusted
          might               20    276  246 (-30)
          attack              28    268  240 (-28)

        Differences of less than 24 aren't shown.
        """
    )
  })
}

test "headings and columns are made from the rows that --min-diff leaves" with scenarios {
  with_example(() => {
    expect run_command("{restore_duelist} --min-diff 30") == printed(
      duelist_restored + """
        They also affect 1 other build:

        Berserker  old  fixed   adjusted
          might     20    276  246 (-30)

        Differences of less than 30 aren't shown.
        """
    )
  })
}

test "--min-diff leaves out a block with no rows" with scenarios {
  with_game(games.werewolf, () => {
    result = run_command("{restore_duelist} --keep 'Iron Band' --min-diff 10")
    expect result == printed(
      duelist_restored + """
        They also affect 2 other builds:

        Berserker (unhurt)   old  fixed   adjusted
          might               20    276  246 (-30)
          health             130    258  243 (-15)
          attack              23    215  192 (-23)
        Berserker (wounded)  old  fixed   adjusted
          might               20    276  246 (-30)
          health             130    258  243 (-15)
          attack              28    268  240 (-28)
        Werewolf (night)     old  fixed   adjusted
          might              105    150  134 (-16)
          attack              82    116  104 (-12)

        Differences of less than 10 aren't shown.

        These wear a changed item, but their sheets stay the same:
          Ghost
        """
    )
  })
}

test "an affected build is still named if --min-diff hides all of its rows" with scenarios {
  with_game(games.werewolf, () => {
    command = "{restore_duelist} --keep 'Iron Band'"
    expect run_command("{command} --min-diff 30") == printed(
      duelist_restored + """
        They also affect 2 other builds:

        Berserker  old  fixed   adjusted
          might     20    276  246 (-30)

        Differences of less than 30 aren't shown.

        These are affected, but only by less than 30:
          Werewolf

        These wear a changed item, but their sheets stay the same:
          Ghost
        """
    )
    expect run_command("{command} --min-diff 31") == printed(
      duelist_restored + """
        They also affect 2 other builds:

        Differences of less than 31 aren't shown.

        These are affected, but only by less than 31:
          Berserker
          Werewolf

        These wear a changed item, but their sheets stay the same:
          Ghost
        """
    )
  })
}

test "the only affected build is still counted if --min-diff hides the whole table" with scenarios {
  with_example(() => {
    expect run_command("{restore_duelist} --min-diff 31") == printed(
      duelist_restored + """
        They also affect 1 other build:

        Differences of less than 31 aren't shown.

        These are affected, but only by less than 31:
          Berserker
        """
    )
  })
}

test "--min-diff shows a rise of just N, and --write's line still comes last" with scenarios {
  with_game(games.knight, () => {
    expect run_command("restore game.json Hexer --off all --min-diff 192 --write mod.json")
      == printed("""
        With every quirk off, these changes restore Hexer:
          Cursed Idol  effect 2  -12 might -> +244 might

        Rechecked: all of Hexer's statistics match the old module in every state.
        They also affect 1 other build:

        Knight    old  fixed    adjusted
          might    48     48  304 (+256)
          attack   40     40  232 (+192)

        Differences of less than 192 aren't shown.

        Wrote mod.json.
        """)
  })
}

test "--min-diff makes no difference to a refusal" with scenarios {
  with_example(() => {
    command = "restore game.json Hexer --off all --keep 'Cursed Idol' --write mod.json"
    expect run_command("{command} --min-diff 999")
      == refused(1, "Hexer: found no item changes that restore might in every state")
    expect scenarios.read_file("mod.json") is none
  })
}

test "--min-diff takes only a whole number from 1 to 999" with scenarios {
  value = each("0", "1000", "-3", "1.5", "1e2", "ten", "''", "", "18446744073709551617")
  with_example(() => {
    result = run_command("restore game.json Duelist --off all --write mod.json --min-diff {value}")
    expect (result.exit_code, result.stdout) == (2, "")
    expect result.stderr.contains("--min-diff")
    expect scenarios.read_file("mod.json") is none
  })
}
