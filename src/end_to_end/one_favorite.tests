// The changes that `restore` proposes for one favorite, and what it says of the other builds.

import server/scenarios { run_command }
import /src/game { Game }
import /src/main { printed, refused, with_example, with_game }
import /src/model
import ./games
import ./report_model { every_quirk_off, unmodded, wrap_and_rounding_off }

test "restore prefers an item that no other build wears" with scenarios {
  with_example(() => {
    expect run_command("restore game.json Duelist --off all") == printed("""
      With every quirk off, these changes restore Duelist:
        Rapier  new effect 2  -16% might

      Rechecked: all of Duelist's statistics match the old module in every state.
      No other saved build is affected.
      """)
    expect run_command("restore game.json Duelist --off wrap")
      == printed("With wrap off, Duelist keeps its old sheet. Nothing needs adjusting.")
  })
}

test "restore sets an effect that isn't active in the saved state" with scenarios {
  with_game(games.moon, () => {
    expect run_command("restore game.json Seer --off all") == printed("""
      With every quirk off, these changes restore Seer:
        Moon Hat  effect 1  +200 mana -> -56 mana

      Rechecked: all of Seer's statistics match the old module in every state.
      They also affect 1 other build:

      Witch (night)  old  fixed   adjusted
        mana          39    295  39 (-256)
      """)
  })
}

// Ahead of the percentage, the new effect would leave Ann with no mana.
test "restore says where on its item a new effect goes" with scenarios {
  with_game(games.hat, () => {
    expect run_command("restore game.json Ann --off wrap").stdout.lines()[1]
      == "  Hat  new effect 2  -256 mana"
  })
}

// With no condition, the same effect would leave her with no mana by day.
test "restore gives a new effect a condition where the other states need no change" with scenarios {
  with_game(games.moon, () => {
    expect run_command("restore game.json Witch --off all --keep 'Moon Hat'") == printed("""
      With every quirk off, these changes restore Witch:
        Boots  new effect 1  -256 mana when night

      Rechecked: all of Witch's statistics match the old module in every state.
      No other saved build is affected.
      """)
  })
}

test "each new effect gets the condition that it needs" with scenarios {
  with_game(games.sun, () => {
    expect run_command("restore game.json Priest --off all --keep 'Sun Hat'") == printed("""
      With every quirk off, these changes restore Priest:
        Boots  new effect 1  -256 mana when day
        Boots  new effect 2  -256 defense when wounded

      Rechecked: all of Priest's statistics match the old module in every state.
      No other saved build is affected.
      """)
  })
}

// The search takes might first and defense last.
test "changes are listed by item, in the file's order, and then by effect" with scenarios {
  with_game(games.gear, () => {
    expect run_command("restore game.json Ann --off wrap --keep Coat").stdout.lines()[1..5] == [
      "  Ring  effect 1      +250 defense -> -6 defense",
      "  Ring  effect 2      +250 wit -> -6 wit",
      "  Hat   effect 1      +250 might -> -6 might",
      "  Hat   new effect 2  -256 vigor",
    ]
  })
}

test "flat bonuses and a percentage are found with nothing kept, whatever the ring is called"
    with scenarios {
  (source, mod) = each((games.band, every_quirk_off), (games.sandals, wrap_and_rounding_off))
  named = source.replace("RING", each("Band", "Ring", "Zircon"))
  with_game(named, () => {
    expect run_command("restore game.json A {mod.flags} --write mod.json").exit_code == 0
    written = Game.parse(scenarios.read_file("mod.json") else panic("the mod was written"))
    expect model.sheets(written.builds[0].character, mod.quirks())
      == model.sheets(Game.parse(named).builds[0].character, unmodded.quirks())
  })
}

test "with the ring kept, two changes restore the build" with scenarios {
  with_game(games.band.replace("RING", "Band"), () => {
    expect run_command("restore game.json A --off all --keep Band") == printed("""
      With every quirk off, these changes restore A:
        Helm  new effect 1  -125 might when wounded
        Helm  new effect 2  -24% might when wounded

      Rechecked: all of A's statistics match the old module in every state.
      No other saved build is affected.
      """)
  })
}

test "restore lists the other builds that it affects" with scenarios {
  with_example(() => {
    expect run_command("restore game.json Duelist --off all --keep Rapier") == printed("""
      With every quirk off, these changes restore Duelist:
        Ring of Fury  effect 1  +50% might -> +34% might

      Rechecked: all of Duelist's statistics match the old module in every state.
      They also affect 1 other build:

      Berserker (unhurt)   old  fixed   adjusted
        might               20    276  246 (-30)
        health             130    258  243 (-15)
        attack              23    215  192 (-23)
      Berserker (wounded)  old  fixed   adjusted
        might               20    276  246 (-30)
        health             130    258  243 (-15)
        attack              28    268  240 (-28)
      """)
  })
}

test "restore lists several builds, and apart from them, wearers that stay the same"
    with scenarios {
  with_game(games.level, () => {
    expect run_command("restore game.json Bo --off wrap") == printed("""
      With wrap off, these changes restore Bo:
        Band  effect 1  +210 mana -> -46 mana

      Rechecked: all of Bo's statistics match the old module in every state.
      They also affect 2 other builds:

      Ann     old  fixed   adjusted
        mana   10    266  10 (-256)
      Di      old  fixed   adjusted
        mana   10    266  10 (-256)

      These wear a changed item, but their sheets stay the same:
        Cy
      """)
    expect run_command("restore game.json Bo --off wrap --keep Band")
      == refused(1, "Bo: found no item changes that restore mana in every state")
    expect run_command("restore game.json Bo --off wrap --keep Band --as-saved")
      == refused(1, "Bo: found no item changes that restore mana")
  })
}

// Lowering the Lamp costs Miner mana only at night, when his Candle's stronger glow is out.
test "restore lists a build that changes only in a state that wasn't saved" with scenarios {
  with_game(games.lamp, () => {
    expect run_command("restore game.json Witch --off all").stdout.lines()[4..] == [
      "They also affect 1 other build:",
      "",
      "Miner (night)  old  fixed  adjusted",
      "  mana         235    235  0 (-235)",
    ]
  })
}

test "an affected build's headings name just the parts of the state that matter" with scenarios {
  with_game(games.fury, () => {
    expect run_command("restore game.json Duelist --off all --keep 'Iron Band'") == printed("""
      With every quirk off, these changes restore Duelist:
        Ring of Fury  effect 1  +50% might -> +34% might

      Rechecked: all of Duelist's statistics match the old module in every state.
      They also affect 3 other builds:

      Stalker (day, unhurt)     old  fixed  adjusted
        might                    75     75   67 (-8)
        health                   67     67   63 (-4)
        attack                   66     66   60 (-6)
      Stalker (day, wounded)    old  fixed  adjusted
        might                    75     75   67 (-8)
        health                   67     67   63 (-4)
        attack                   82     82   75 (-7)
      Stalker (night, unhurt)   old  fixed  adjusted
        might                    75     75   67 (-8)
        health                   67     67   63 (-4)
        attack                   76     76   70 (-6)
      Stalker (night, wounded)  old  fixed  adjusted
        might                    75     75   67 (-8)
        health                   67     67   63 (-4)
        attack                   95     95   87 (-8)
      Veteran (unhurt)          old  fixed  adjusted
        might                    45     45   40 (-5)
        health                   82     82   80 (-2)
        attack                   38     38   35 (-3)
      Veteran (wounded)         old  fixed  adjusted
        might                    45     45   40 (-5)
        health                   91     91   89 (-2)
        attack                   38     38   35 (-3)
      Squire                    old  fixed  adjusted
        might                    30     30   26 (-4)
        health                   51     51   49 (-2)
        attack                   26     26   23 (-3)
      """)
  })
}
