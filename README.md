# Equipment bonus stacking

`bonuses` shows modders which character builds depend on which bug in a role-playing game's bonus
arithmetic, and proposes item changes that keep a favorite build as it was once the bugs are fixed.

The game's old C module, in legacy/, still selects the active effects. The stacking is rewritten,
with a switch for each of the old module's quirks:

| Quirk | On | Off |
|-|-|-|
| `wrap` | Values are bytes, so 260 is 4, and -4 is 252. | There's no upper limit, and values stop at 0. |
| `rounding` | Each percentage, and each term of a derived statistic, drops its fraction. | A statistic is rounded down once. |
| `order` | A percentage misses the flat bonuses that come after it. | It applies to all of them. |

## Running it

Build it with `stet build`, which needs a C compiler. The program is tmp/main, and it needs the
folder tmp/main.foreign beside it.

    tmp/main survey examples/game.json                      # which builds depend on which quirk
    tmp/main compare examples/game.json Duelist             # its sheets with each quirk off
    tmp/main sheet examples/game.json Duelist --off order   # one sheet, and its active effects

`--off` takes a quirk or `all`, and can be repeated. `restore` proposes item changes, and leaves
alone any item that you name with `--keep`. It never writes to the game file.

    $ tmp/main restore examples/game.json Duelist --off all --keep Rapier
    With every quirk off, these changes restore Duelist:
      Ring of Fury  effect 1  +50% might -> +34% might

    Rechecked: all of Duelist's statistics match the old module.
    They also affect 1 other build:

    Berserker  old  fixed   adjusted
      might     20    276  246 (-30)
      health   130    258  243 (-15)
      attack    28    268  240 (-28)

`fixed` is the value with the quirks off, and `adjusted` is that after the changes. The search takes
one statistic at a time, and prefers the items that the fewest builds wear. It may find nothing if
the build's items have little or no room for a new effect.

The exit code is 1 if `restore` finds nothing, 2 for bad input, and 3 if the output was lost.

## The game

A game file is JSON, with `items` and `builds`, like [examples/game.json](examples/game.json).

- An **item** has a `name` and a `kind`: `weapon`, `two_handed`, `shield`, `head`, `body`, `ring`,
  `amulet` or `feet`. It may have a `level`, a `set` and up to 8 `effects`.
- An **effect** has a `stat` and an `amount` from -999 to 999. It may have a `kind` (`flat`, the
  default, or `percent`), a `when` (`day`, `night` or `wounded`), `pieces` and a `group`.
- A **build** has a `name`, a `level` and a `base` of `might`, `agility`, `vigor` and `wit`, all from
  0 to 255. It may set `night` and `wounded`. `wears` names an item for any of these slots, which the
  old module visits in this order: `weapon`, `shield`, `head`, `body`, `left_ring`, `right_ring`,
  `amulet`, `feet`.

An item works if the build has its level, but a working two-handed weapon shuts off the shield. Its
effect is active if the `when` holds and `pieces` working items of its set are worn. Of the effects
that share a group, a statistic and a kind, only the one with the highest amount is active.

The derived statistics start from the finished values of others:

    health  = 3/2 vigor   + 1/2 might
    mana    = 3/2 wit     + 1/4 vigor
    attack  = 3/4 might   + 1/4 agility
    dodge   = 1/2 agility + 1/4 wit
    defense = 1/2 dodge   + 1/4 vigor

With every quirk off, a statistic is (start + flat bonuses) × (100 + percentages) / 100, rounded
down, where a factor below 0 counts as 0.

## What's proved, checked and tested

These are **proved**, for any attributes and any active effects whose sheet doesn't overflow:

- With every quirk on, each statistic equals a transcription of the old module's byte arithmetic.
- With `order` off, reordering the active effects changes nothing, whatever the other quirks are.
- With every quirk off, each statistic follows the formulas above, and one more active bonus of 0 or
  more never lowers any of them. No statistic is ever below 0.
- A build is classed as not depending on a quirk exactly when switching it off changes nothing,
  whichever other quirks are on.

This is **checked on every run** of `restore`: each saved build is worked out again, selection
included, and a proposal is refused unless the chosen build's new sheet equals the C module's own.
It's proved that a proposal lists exactly the other builds whose sheets differed in that recheck.

These are **only tested**:

- The C code, and that the rewrite matches the real C module, on thousands of generated characters.
- That the C selection gives the same effects after two rings swap hands, which the proof about
  reordering needs in order to cover a swap.
- That a character with the largest bonuses doesn't overflow.
- That the search succeeds when there's room for new effects, and applying its changes to items.
- Reading the game file, and printing. With 10,000 builds, each command takes about a second.
