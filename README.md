# Equipment bonus stacking

`bonuses` shows modders which character builds depend on which bug in a role-playing game's bonus
arithmetic, and proposes item changes that keep a favorite build as it was once the bugs are fixed.

The game's old C module, in legacy/, still selects the active effects. The stacking is rewritten,
with a switch for each of the old module's quirks:

| Quirk | On | Off |
|-|-|-|
| `wrap` | Values are bytes, so 260 is 4, and -4 is 252. | There's no upper limit, and values stop at 0. |
| `rounding` | Each percentage, and each term of a derived statistic, drops its fraction. | A statistic is rounded down once. |
| `order` | A percentage misses the flat bonuses that come after it. | It applies to all of them. |

## Running it

Build it with `stet build`, which needs a C compiler. The program is tmp/main, and it needs the
folder tmp/main.foreign beside it.

    tmp/main survey examples/game.json                      # which builds depend on which quirk
    tmp/main compare examples/game.json Duelist             # its sheets with each quirk off
    tmp/main sheet examples/game.json Duelist --off order   # one sheet, and its active effects

`--off` takes a quirk or `all`, and can be repeated. `restore` proposes item changes, and leaves
alone any item that you name with `--keep`. It never writes to the game file.

    $ tmp/main restore examples/game.json Duelist --off all --keep Rapier
    With every quirk off, these changes restore Duelist:
      Ring of Fury  effect 1  +50% might -> +34% might

    Rechecked: all of Duelist's statistics match the old module.
    They also affect 1 other build:

    Berserker  old  fixed   adjusted
      might     20    276  246 (-30)
      health   130    258  243 (-15)
      attack    28    268  240 (-28)

An item's effects are numbered from 1. A `new effect` has no condition or group, and its number puts
it after the item's other effects, which matters while `order` is on.

`fixed` is the value with the quirks off, and `adjusted` is that after the changes. The search takes
one statistic at a time, and prefers the items that the fewest builds wear. It can miss an answer if
the items that it may change are short of room for new effects, as when two rivals in a group both
have to go below 0. It can also miss one if kept items have more bonuses or penalties than one new
flat bonus and one new percentage can make up for.

Every command takes a build as it was saved: at its level, by day or night, and wounded or not.
Changes that restore it at night may not suit it by day, so save a build for each state that you
care about, and `restore` will list those that it affects.

The exit code is 1 if `restore` finds nothing, 2 for bad input, and 3 if a report couldn't be
written.

## The game

A game file is JSON, with `items` and `builds`, like [examples/game.json](examples/game.json).

- An **item** has a `name` and a `kind`: `weapon`, `two_handed`, `shield`, `head`, `body`, `ring`,
  `amulet` or `feet`. It may have a `level`, a `set` and up to 8 `effects`.
- An **effect** has a `stat` and an `amount` from -999 to 999. It may have a `kind` (`flat`, the
  default, or `percent`), a `when` (`day`, `night` or `wounded`), `pieces` and a `group`.
- A **build** has a `name`, a `level` and a `base` of `might`, `agility`, `vigor` and `wit`, all from
  0 to 255. It may set `night` and `wounded`. `wears` names an item for any of these slots, which the
  old module visits in this order: `weapon`, `shield`, `head`, `body`, `left_ring`, `right_ring`,
  `amulet`, `feet`.

An item works if the build has its level, but a working two-handed weapon shuts off the shield. Its
effect is active if the `when` holds and `pieces` working items of its set are worn. Of the effects
that share a group, a statistic and a kind, only the one with the highest amount is active, or the
first in a tie.

The derived statistics start from the finished values of others:

    health  = 3/2 vigor   + 1/2 might
    mana    = 3/2 wit     + 1/4 vigor
    attack  = 3/4 might   + 1/4 agility
    dodge   = 1/2 agility + 1/4 wit
    defense = 1/2 dodge   + 1/4 vigor

With every quirk off, a statistic is (start + flat bonuses) × (100 + percentages) / 100, rounded
down, where a factor below 0 counts as 0.

With `order` on, each percentage is instead taken of the start and the flat bonuses before it, and
added to the statistic. [NOTES.md](NOTES.md) has the finer points of `wrap` and `rounding`.

## What's proved, checked and tested

These are **proved** of the stacking, for any attributes and any active effects, up to the 64 that a
character can have. The proofs start from the effects that the C module selected.

- Working out a sheet never overflows, and no statistic is below 0.
- With every quirk on, each statistic equals a transcription of the old module's byte arithmetic.
- For all eight choices of quirks, each statistic equals a formula in src/stacking_rules.stet. With
  every quirk off, that's the one above.
- With `order` off, reordering the active effects changes nothing, whatever the other quirks are.
- With every quirk off, no statistic is lowered by one more active bonus of 0 or more, or by a bonus
  that takes the place of a lower one of its statistic and kind.
- For one statistic from a given start, `order` changes nothing if no flat bonus follows a
  percentage. `wrap` changes nothing if, without it, the start and the flat bonuses stay within a
  byte at each step, and the statistic ends from 1 to 255. With `wrap` off, `rounding` moves it by
  at most 1 for each percentage.
- A build is classed as not depending on a quirk exactly when switching it off changes nothing,
  whichever other quirks are on.

This is **checked on every run** of `restore`: each saved build is worked out again, selection
included, and the changes are refused unless the chosen build's new sheet equals the C module's own.
These are **proved** of that recheck:

- It's made for the build that you named, against every build that was loaded, with the quirks that
  `--off` leaves on. The report is made from its result.
- Each build's three sheets are its own: the C module's, and the rewrite's under those quirks before
  and after the changes. The rewrite stacks just the effects that the C module picked.
- A change sets or adds just the effect that it describes, on every worn copy of its item. A
  character who wears none of the changed items is left as it was.
- The changes are refused only if they miss the old sheet. If they pass, the affected builds are
  exactly the other builds whose sheets differ before and after.

Those proofs take the C module's answers as they come, without knowing that it gives the same answer
twice, and they stop before the report is put into words.

These are **only tested**, mostly on generated characters and games. The model is src/model.tests, a
plain version of the rules above that shares no code with the C module or the rewrite.

- That the C module, and the copying into its records, give the model's effects and old sheet, and
  that the rewrite matches the real C module.
- That the C module selects the same bonuses (statistic, kind and amount) after two rings swap
  hands, which the proof about reordering needs in order to cover a swap.
- That with every quirk off, an effect of 0 or more on an item lowers nothing, selection included.
- That the search spares kept items, and proposes no change that could be left out.
- That with nothing kept, the search succeeds for a build that wears two items with no effects, or
  that has an ungrouped flat bonus, or room for one, for each statistic.
- That the search reaches a value which one active effect can be set to give, or which a new flat
  bonus and a new percentage give when the other items are kept.
- Reading the command line and the game file, and printing. Each command's report is compared with
  the model. The changes that `restore` prints, new effects included, are made in the game file and
  tried, for each of the seven choices of `--off`.
- That each command works on a game of 10,000 builds, where it takes about a second.
