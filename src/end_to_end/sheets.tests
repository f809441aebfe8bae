// The exact reports of `sheet`, `survey` and `compare`.

import server/scenarios { run_command }
import /src/main { printed, with_example, with_game }
import ./games

test "sheet prints the statistics and the active effects" with scenarios {
  with_example(() => {
    expect run_command("sheet game.json Duelist") == printed("""
      Duelist, with every quirk on
        might    80
        agility  72
        vigor    32
        wit      24
        health   88
        mana     44
        attack   89
        dodge    42
        defense  29

      Active effects
        weapon      Rapier        +15% attack
        left_ring   Ring of Fury  +50% might
        right_ring  Iron Band     +20 might
      """)
  })
}

test "--off switches off just the quirks that it names" with scenarios {
  with_example(() => {
    expect run_command("sheet game.json Duelist --off order").stdout
      .starts_with("Duelist, with order off\n  might    90\n")
    expect run_command("sheet game.json Duelist --off wrap --off rounding").stdout
      .starts_with("Duelist, with wrap and rounding off\n  might    80\n")
    expect run_command("sheet game.json Hexer --off all").stdout
      .starts_with("Hexer, with every quirk off\n  might      0\n")
  })
}

test "sheet leaves out items that don't work, and counts a ring on both hands twice"
    with scenarios {
  with_game(games.guard, () => {
    expect run_command("sheet game.json Guard") == printed("""
      Guard, with every quirk on
        might    40
        agility  20
        vigor    24
        wit      24
        health   56
        mana     52
        attack   45
        dodge    16
        defense  14

      Active effects
        weapon      Pike      +10 attack
        left_ring   Owl Ring  +8 wit
        left_ring   Owl Ring  +5 mana
        right_ring  Owl Ring  +5 mana
      """)
  })
}

test "with rounding off, sheet shows -0.5 as 255" with scenarios {
  with_game(games.guard, () => {
    expect run_command("sheet game.json Wisp --off rounding") == printed("""
      Wisp, with rounding off
        might    255
        agility    3
        vigor      3
        wit        3
        health   132
        mana       5
        attack   192
        dodge      2
        defense    1

      Active effects
        amulet  Leech  -150% might
      """)
  })
}

test "survey lists the quirks that each build depends on" with scenarios {
  with_example(() => {
    expect run_command("survey game.json") == printed("""
      Depends on   wrap  rounding  order
        Squire     -     -         -
        Duelist    -     hidden    yes
        Berserker  yes   -         -
        Hexer      yes   -         -
        Night Owl  -     yes       -

      hidden: it matters only once another quirk is off
      """)
  })
}

test "survey finds a quirk that matters only in a state that wasn't saved" with scenarios {
  with_game(games.moon, () => {
    expect run_command("survey game.json") == printed("""
      Depends on  wrap  rounding  order
        Witch     yes   -         -
        Seer      yes   -         -
      """)
  })
}

test "compare shows what each quirk's removal changes" with scenarios {
  with_example(() => {
    expect run_command("compare game.json Duelist") == printed("""
      Duelist    old  wrap off  rounding off  order off   all off
        might     80         =             =   90 (+10)  90 (+10)
        agility   72         =             =          =         =
        vigor     32         =             =          =         =
        wit       24         =             =          =         =
        health    88         =             =    93 (+5)   93 (+5)
        mana      44         =             =          =         =
        attack    89         =             =    97 (+8)   98 (+9)
        dodge     42         =             =          =         =
        defense   29         =             =          =         =
      """)
    expect run_command("compare game.json Hexer").stdout
      .contains("  might    252   0 (-252)             =          =   0 (-252)\n")
  })
}

test "compare has a block for each state that makes a difference" with scenarios {
  with_game(games.moon, () => {
    expect run_command("compare game.json Seer") == printed("""
      Seer (day)    old    wrap off  rounding off  order off     all off
        might        20           =             =          =           =
        agility      20           =             =          =           =
        vigor        20           =             =          =           =
        wit          60           =             =          =           =
        health       40           =             =          =           =
        mana         95           =             =          =           =
        attack       20           =             =          =           =
        dodge        25           =             =          =           =
        defense      17           =             =          =           =
      Seer (night)  old    wrap off  rounding off  order off     all off
        might        20           =             =          =           =
        agility      20           =             =          =           =
        vigor        20           =             =          =           =
        wit          60           =             =          =           =
        health       40           =             =          =           =
        mana         39  295 (+256)             =          =  295 (+256)
        attack       20           =             =          =           =
        dodge        25           =             =          =           =
        defense      17           =             =          =           =
      """)
  })
}
