// These tests run the real main, and the real C code, on a simulated machine.
import server/scenarios { CommandResult, run_command }

const example: [u8] = embed "../examples/game.json"

fn with_example(scene: fn()) {
  scenarios.run(main, autostart: false, () => {
    scenarios.write_file("game.json", example)
    scene()
  })
}

fn printed(text: Str) -> CommandResult { CommandResult { stdout: text + "\n" } }

fn refused(exit_code: u8, message: Str) -> CommandResult {
  CommandResult { exit_code, stderr: "bonuses: {message}\n" }
}

test "sheet prints the statistics and the active effects" with scenarios {
  with_example(() => {
    expect run_command("sheet game.json Duelist") == printed("""
      Duelist, with every quirk on
        might    80
        agility  72
        vigor    32
        wit      24
        health   88
        mana     44
        attack   89
        dodge    42
        defense  29

      Active effects
        weapon      Rapier        +15% attack
        left_ring   Ring of Fury  +50% might
        right_ring  Iron Band     +20 might
      """)
  })
}

test "--off switches off just the quirks that it names" with scenarios {
  with_example(() => {
    expect run_command("sheet game.json Duelist --off order").stdout
      .starts_with("Duelist, with order off\n  might    90\n")
    expect run_command("sheet game.json Duelist --off wrap --off rounding").stdout
      .starts_with("Duelist, with wrap and rounding off\n  might    80\n")
    expect run_command("sheet game.json Hexer --off all").stdout
      .starts_with("Hexer, with every quirk off\n  might      0\n")
  })
}

test "survey lists the quirks that each build depends on" with scenarios {
  with_example(() => {
    expect run_command("survey game.json") == printed("""
      Depends on   wrap  rounding  order
        Squire     -     -         -
        Duelist    -     hidden    yes
        Berserker  yes   -         -
        Hexer      yes   -         -
        Night Owl  -     yes       -

      hidden: it matters only once another quirk is off
      """)
  })
}

test "compare shows what each quirk's removal changes" with scenarios {
  with_example(() => {
    expect run_command("compare game.json Duelist") == printed("""
      Duelist    old  wrap off  rounding off  order off   all off
        might     80         =             =   90 (+10)  90 (+10)
        agility   72         =             =          =         =
        vigor     32         =             =          =         =
        wit       24         =             =          =         =
        health    88         =             =    93 (+5)   93 (+5)
        mana      44         =             =          =         =
        attack    89         =             =    97 (+8)   98 (+9)
        dodge     42         =             =          =         =
        defense   29         =             =          =         =
      """)
    expect run_command("compare game.json Hexer").stdout
      .contains("  might    252   0 (-252)             =          =   0 (-252)\n")
  })
}

test "restore prefers an item that no other build wears" with scenarios {
  with_example(() => {
    expect run_command("restore game.json Duelist --off all") == printed("""
      With every quirk off, these changes restore Duelist:
        Rapier  new effect  -16% might

      Rechecked: all of Duelist's statistics match the old module.
      No other saved build is affected.
      """)
    expect run_command("restore game.json Duelist --off wrap")
      == printed("With wrap off, Duelist keeps its old sheet. Nothing needs adjusting.")
  })
}

test "restore lists the other builds that it affects" with scenarios {
  with_example(() => {
    expect run_command("restore game.json Duelist --off all --keep Rapier") == printed("""
      With every quirk off, these changes restore Duelist:
        Ring of Fury  effect 1  +50% might -> +34% might

      Rechecked: all of Duelist's statistics match the old module.
      They also affect 1 other build:

      Berserker  old  fixed   adjusted
        might     20    276  246 (-30)
        health   130    258  243 (-15)
        attack    28    268  240 (-28)
      """)
  })
}

fn wearing_band(name: Str, level: Int) -> Text {
  base = `"base": {"might": 32, "agility": 32, "vigor": 32, "wit": 32}`
  `{"name": "` + name + `", "level": ` + "{level}, {base}" + `, "wears": {"left_ring": "Band"}}`
}

test "restore lists several builds, and apart from them, wearers that stay the same"
    with scenarios {
  band =
    `{"name": "Band", "kind": "ring", "level": 5, "effects": [{"stat": "mana", "amount": 210}]}`
  builds =
    [("Ann", 5), ("Bo", 5), ("Cy", 4), ("Di", 5)].map(((name, level)) => wearing_band(name, level))
  with_example(() => {
    scenarios.write_file(
      "band.json",
      `{"items": [` + band + `], "builds": [` + builds.join(",") + "]}",
    )
    expect run_command("restore band.json Bo --off wrap") == printed("""
      With wrap off, these changes restore Bo:
        Band  effect 1  +210 mana -> -46 mana

      Rechecked: all of Bo's statistics match the old module.
      They also affect 2 other builds:

      Ann     old  fixed   adjusted
        mana   10    266  10 (-256)
      Di      old  fixed   adjusted
        mana   10    266  10 (-256)

      These wear a changed item, but their sheets stay the same:
        Cy
      """)
    expect run_command("restore band.json Bo --off wrap --keep Band")
      == refused(1, "found no item changes that restore mana")
  })
}

test "input that can't be used exits with 2" with scenarios {
  with_example(() => {
    expect run_command("sheet game.json Bard") == refused(2, "there's no build named Bard")
    expect run_command("sheet lost.json Bard") == refused(2, `"lost.json": no such file or folder`)
    expect run_command("sheet game.json Hexer --off luck").exit_code == 2
    expect run_command("restore game.json Hexer")
      == refused(2, "say which quirks are off, as in --off all (see --help)")
    expect run_command("restore game.json Hexer --off all --keep Hat")
      == refused(2, "there's no item named Hat")
  })
}
