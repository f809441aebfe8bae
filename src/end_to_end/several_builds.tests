// The exact reports of `restore` for several favorites, or with protected builds.

import server/scenarios { run_command }
import /src/main { printed, refused, with_example, with_game }
import ./games

test "one change restores two favorites, however they're named" with scenarios {
  names = each("Warlock Hexer Warlock", "Hexer Warlock")
  with_game(games.idol, () => {
    expect run_command("restore game.json {names} --off all") == printed("""
      With every quirk off, these changes restore Hexer and Warlock:
        Cursed Idol  effect 2  -12 might -> +244 might

      Rechecked: all of Hexer's statistics match the old module in every state.
      Rechecked: all of Warlock's statistics match the old module in every state.
      They also affect 1 other build:

      Knight    old  fixed    adjusted
        might    48     48  304 (+256)
        health   54     54  182 (+128)
        attack   42     42  234 (+192)
      """)
  })
}

test "a change for one favorite is made up for on an item of another" with scenarios {
  with_game(games.idol, () => {
    expect run_command("restore game.json Hexer Knight --off all") == printed("""
      With every quirk off, these changes restore Hexer and Knight:
        Boots        new effect 1  -256 might
        Cursed Idol  effect 2      -12 might -> +244 might

      Rechecked: all of Hexer's statistics match the old module in every state.
      Rechecked: all of Knight's statistics match the old module in every state.
      They also affect 1 other build:

      Warlock   old  fixed    adjusted
        might   248      0  248 (+248)
        health  154     30  154 (+124)
        attack  192      6  192 (+186)
      """)
  })
}

// Witch keeps her mana of 301 at night, which isn't her old one.
test "changes are made up for on the items of protected builds" with scenarios {
  with_game(games.idol, () => {
    protect = "--protect Witch --protect Knight"
    expect run_command("restore game.json Seer Hexer Warlock --off all {protect}") == printed("""
      With every quirk off, these changes restore Hexer, Warlock and Seer:
        Boots        new effect 1  -256 might
        Moon Hat     effect 1      +200 mana -> -56 mana
        Cursed Idol  effect 2      -12 might -> +244 might
        Cloak        new effect 1  +256 mana when night

      Rechecked: all of Hexer's statistics match the old module in every state.
      Rechecked: all of Warlock's statistics match the old module in every state.
      Rechecked: all of Seer's statistics match the old module in every state.
      Rechecked: Knight is unaffected in every state.
      Rechecked: Witch is unaffected in every state.
      No other saved build is affected.
      """)
  })
}

test "protected builds are rechecked after the favorites, in the file's order" with scenarios {
  with_game(games.idol, () => {
    protect = "--protect Seer --protect Hexer --protect Seer"
    expect run_command("restore game.json Witch Witch --off all {protect}") == printed("""
      With every quirk off, these changes restore Witch:
        Cloak  new effect 1  -256 mana when night

      Rechecked: all of Witch's statistics match the old module in every state.
      Rechecked: Hexer is unaffected in every state.
      Rechecked: Seer is unaffected in every state.
      No other saved build is affected.
      """)
  })
}

test "a second name after --protect is a favorite" with scenarios {
  with_example(() => {
    expect run_command("restore game.json Duelist --off all --protect Berserker Hexer")
      == printed("""
        With every quirk off, these changes restore Duelist and Hexer:
          Rapier       new effect 2  -16% might
          Cursed Idol  effect 2      -12 might -> +244 might

        Rechecked: all of Duelist's statistics match the old module in every state.
        Rechecked: all of Hexer's statistics match the old module in every state.
        Rechecked: Berserker is unaffected in every state.
        No other saved build is affected.
        """)
  })
}

test "nothing is said to be rechecked if nothing needs adjusting" with scenarios {
  with_example(() => {
    expect run_command("restore game.json Duelist Squire --off wrap --protect Hexer") == printed(
      "With wrap off, Squire and Duelist keep their old sheets. Nothing needs adjusting."
    )
    expect run_command("restore game.json Hexer Squire Berserker --off order") == printed(
      "With order off, Squire, Berserker and Hexer keep their old sheets. Nothing needs adjusting."
    )
  })
}

test "a favorite is refused if restoring it would spoil a protected build" with scenarios {
  with_game(games.idol, () => {
    expect run_command("restore game.json Hexer --off all --protect Knight --keep Boots")
      == refused(
        1,
        "Knight: found no item changes that restore the favorites and leave its might as it is",
      )
  })
}
