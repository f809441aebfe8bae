# Equipment bonus stacking

`bonuses` shows modders which character builds depend on which bug in a role-playing game's bonus
arithmetic, and proposes item changes that keep favorite builds as they were with the bugs fixed.

The game's old C module, in legacy/, still selects the active effects. The stacking is rewritten,
with a switch for each of the old module's quirks:

| Quirk | On | Off |
|-|-|-|
| `wrap` | Values are bytes, so 260 is 4, and -4 is 252. | There's no upper limit, and values stop at 0. |
| `rounding` | Each percentage, and each term of a derived statistic, drops its fraction. | A statistic is rounded down once. |
| `order` | A percentage misses the flat bonuses that come after it. | It applies to all of them. |

## Running it

Build it with `stet build`, which needs a C compiler. The program is tmp/main, and it needs the
folder tmp/main.foreign beside it.

    tmp/main survey examples/game.json                      # which builds depend on which quirk
    tmp/main compare examples/game.json Duelist             # its sheets with each quirk off
    tmp/main sheet examples/game.json Duelist --off order   # one sheet, and its active effects

A build is its character in all four **states**, day or night, unhurt or wounded, at its saved
level. Only `sheet` shows just the state that was saved. `survey` says `yes` if switching a quirk
off changes the sheet in any state, and otherwise `hidden` if it does once another quirk is off.

`--off` takes a quirk or `all`, and can be repeated. `restore` proposes item changes that give the
old sheet back in every state, and leaves alone any item that you name with `--keep`. It never
changes a file that exists.

    $ tmp/main restore examples/game.json Duelist --off all --keep Rapier
    With every quirk off, these changes restore Duelist:
      Ring of Fury  effect 1  +50% might -> +34% might

    Rechecked: all of Duelist's statistics match the old module in every state.
    They also affect 1 other build:

    Berserker (unhurt)   old  fixed   adjusted
      might               20    276  246 (-30)
      health             130    258  243 (-15)
      attack              23    215  192 (-23)
    Berserker (wounded)  old  fixed   adjusted
      might               20    276  246 (-30)
      health             130    258  243 (-15)
      attack              28    268  240 (-28)

Changes are listed by item, in the game file's order, and an item's effects are numbered from 1. A
`new effect` has no group, and may have a condition, as in `-256 mana when night`. Its number puts
it after the item's other effects, which matters while `order` is on.

`fixed` is the value with the quirks off, and `adjusted` is that after the changes. This table and
`compare` show a block for each state. A heading names only the parts of the state that make a
difference to that build's rows, and a block with no rows is left out.

With `--as-saved`, `restore` gives the old sheet back only in the state that was saved, so changes
that suit a build at night may ruin it by day. Other builds are still checked in every state. The
report then ends with each statistic of the build that won't have its old value, even if nothing
needs adjusting. `--min-diff` hides none of these rows, and only `--write`'s line follows them.

    In other states, these differ from the old module:

    Witch (day)  old  fixed  adjusted
      mana        95     95   0 (-95)

### Hiding small differences

`--min-diff N`, where N is a whole number from 1 to 999, keeps a row in the table of other builds
only if `adjusted` differs from `fixed` by N or more, up or down. Each state's rows are judged on
their own, and the blocks are made from those that remain. The changes, the exit code and the game
that `--write` saves stay the same.

    $ tmp/main restore examples/game.json Duelist --off all --keep Rapier --min-diff 30
    With every quirk off, these changes restore Duelist:
      Ring of Fury  effect 1  +50% might -> +34% might

    Rechecked: all of Duelist's statistics match the old module in every state.
    They also affect 1 other build:

    Berserker  old  fixed   adjusted
      might     20    276  246 (-30)

    Differences of less than 30 aren't shown.

That last line appears only if a row was hidden. A build whose rows are all hidden still counts as
affected, and is named after it, under `These are affected, but only by less than 30:`.

### One mod for several builds

Name several builds, the **favorites**, and one set of changes restores them all, each in its own
saved state with `--as-saved`. `--protect` can be repeated, and names a build that has to keep the
sheet that it has with those quirks off and no changes, in every state. That needn't be its old one.

    $ tmp/main restore examples/game.json Duelist Hexer --off all --keep Rapier \
        --protect Berserker --write mod.json
    With every quirk off, these changes restore Duelist and Hexer:
      Ogre Maul     effect 1  +40 might -> +62 might
      Ring of Fury  effect 1  +50% might -> +34% might
      Cursed Idol   effect 2  -12 might -> +244 might

    Rechecked: all of Duelist's statistics match the old module in every state.
    Rechecked: all of Hexer's statistics match the old module in every state.
    Rechecked: Berserker is unaffected in every state.
    No other saved build is affected.

    Wrote mod.json.

`--write` saves the whole game, with the changes made, as a new file that has a line for each field.

**In that file, the "old" numbers are no longer the original game's.** They're what the old module
makes of the changed items. So read it with the same `--off`, and to restore another build, start
again from the original game with all the names.

The exit code is 1 if `restore` finds nothing, 2 for bad input or a `--write` file that exists, and
3 if the output was lost or the file couldn't be written whole. `--write` and `--min-diff` may each
be given only once.

### What the search can miss

The search takes one statistic at a time, and prefers the items that the fewest builds wear. With
nothing kept, it always succeeds for a lone build that wears three different working items with no
effects, and no `wounded` effect. Otherwise it can miss an answer for a build in these cases:

- A statistic varies both by time and by wounds, and it takes more than flat bonuses and one
  percentage to match all four states. The usual cause is wraparound in some states only, so that a
  wound raises the old value by day and lowers it at night. About 1 ordinary build in 40 is refused
  for this with every quirk off, and more if its statistics are often near 255. `--keep` changes
  which percentages are weakened on the way, so now and then it finds such an answer.
- Such a statistic has to be 0 in some state, or needs percentages that leave little or none of it.
  Then many amounts suit one state, and the search tries only a few of them on the others.
- It needs more than three flat bonuses: one for the night, one for wounds, and one for the day or
  for always. Or `order` is on, and a new one has to follow the new percentage on the same item.
- The statistic has so many effects that those three and a percentage can be arranged in more than
  2,000 ways. Up to that, it tries them on every item, whatever the items are called.
- The items that it may change are short of room for new effects, as when two rivals in a group
  both have to go below 0. One statistic can take four new effects, and may need room for all four
  even if it uses fewer. An effect in a group doesn't stand in for one of them.
- Kept items have more bonuses or penalties than new flat bonuses, one for each condition, and one
  new percentage can make up for.

With several favorites or protected builds, it always succeeds if each favorite can be restored
alone, keeping the items that the others wear. Where they share items, they take turns at each
statistic. Each makes one change that suits all who wear its item, or else changes items that no
earlier one wears, and the later ones make up for that. Of 150 ordinary games, that restores about
145 with three favorites, and 143 with five. It can also miss an answer in these cases:

- Some of the builds have no item that the rest of them don't wear, so they'd need several amounts
  chosen together, such as one item raised and another lowered. Twenty favorites are nearly always
  refused if there are only three items of each kind, and often if there are six.
- Another order of turns, or another change in an earlier turn, would have worked. It tries only a
  few orders, and may pick a percentage that a later build can't make up for. A build tries every
  arrangement of flat bonuses and a percentage only once it has been moved to the front.
- One build's changes use up room that another needs for a later statistic.
- With `--as-saved`, favorites in different states could be told apart only by a new condition.

Names can break a tie between two items. So where room is short or builds share items, renaming one
can, rarely, decide whether a later statistic or build is restored.

A refusal names the build and the statistic at which the search stopped. The cause may be another
build that shares its items. Whichever build it names, it ends with `(try --as-saved)` exactly when
the same command finds changes with that option added.

## The game

A game file is JSON, with `items` and `builds`, like [examples/game.json](examples/game.json).

- An **item** has a `name` and a `kind`: `weapon`, `two_handed`, `shield`, `head`, `body`, `ring`,
  `amulet` or `feet`. It may have a `level`, a `set` and up to 8 `effects`.
- An **effect** has a `stat` and an `amount` from -999 to 999. It may have a `kind` (`flat`, the
  default, or `percent`), a `when` (`day`, `night` or `wounded`), `pieces` and a `group`.
- A **build** has a `name`, a `level` and a `base` of `might`, `agility`, `vigor` and `wit`, all from
  0 to 255. It may set `night` and `wounded`. `wears` names an item for any of these slots, which the
  old module visits in this order: `weapon`, `shield`, `head`, `body`, `left_ring`, `right_ring`,
  `amulet`, `feet`.

An item works if the build has its level, but a working two-handed weapon shuts off the shield. Its
effect is active if the `when` holds and `pieces` working items of its set are worn. Of the effects
that share a group, a statistic and a kind, only the one with the highest amount is active, or the
first in a tie.

The derived statistics start from the finished values of others:

    health  = 3/2 vigor   + 1/2 might
    mana    = 3/2 wit     + 1/4 vigor
    attack  = 3/4 might   + 1/4 agility
    dodge   = 1/2 agility + 1/4 wit
    defense = 1/2 dodge   + 1/4 vigor

With every quirk off, a statistic is (start + flat bonuses) × (100 + percentages) / 100, rounded
down, where a factor below 0 counts as 0.

With `order` on, each percentage is instead taken of the start and the flat bonuses before it, and
added to the statistic. [NOTES.md](NOTES.md) has the finer points of `wrap` and `rounding`.

## What's proved, checked and tested

Reading your command line and game file, and building and printing each report, are only tested. So
is the C module: the proofs take its answers as they come, without knowing that it gives the same
answer twice.

These are **proved** of the stacking, for any attributes and any active effects, up to the 64 that a
character can have:

- Working out a sheet never overflows, and no statistic is below 0.
- With every quirk on, each statistic equals the old module's arithmetic, as copied by hand into
  Stet. That it matches the real C module is only tested.
- For all eight choices of quirks, each statistic equals a formula in src/stacking_rules.stet. With
  every quirk off, that's the one above.
- With `order` off, reordering the active effects changes nothing, whatever the other quirks are.
  That swapping two rings does no more than reorder them is only tested.
- With every quirk off, no statistic is lowered by one more active bonus of 0 or more, or by a bonus
  that takes the place of a lower one of its statistic and kind.
- Apart from changing the value that a derived statistic starts from, a quirk can do only so much:
  - `order` changes nothing if no flat bonus follows a percentage.
  - `wrap` changes nothing if, without it, the start and the flat bonuses stay within a byte at each
    step, and the statistic ends from 1 to 255.
  - With `wrap` off, `rounding` moves it by at most 1 for each percentage.
- A build is judged not to depend on a quirk exactly when switching it off changes its sheet in no
  state, whichever other quirks are on. That `survey` shows this for the right build is only tested.

This is **checked on every run** of `restore`: each saved build is worked out again in all four
states, selection included. The changes are refused unless each favorite's new sheet equals the C
module's own in every state, or with `--as-saved`, in the saved one, and each protected build's
sheets are the same before and after. These are **proved** of that recheck:

- It's made against every build that was loaded, with the quirks that `--off` leaves on. Its
  favorites and protected builds are just those that you named, and each favorite is judged in every
  state unless you gave `--as-saved`. The report is made from its result.
- It works out each build's own `old`, `fixed` and `adjusted` sheets, in each state. `old` is the C
  module's, and the other two stack just the effects that the C module selected.
- A change sets or adds just the effect that it describes, on every worn copy of its item. A
  character who wears none of the changed items is left as it was.
- It refuses changes only if they miss a favorite's old sheet in a state that's asked for, or alter
  a protected build's. The search before it isn't proved, and can miss changes that would pass.
- The builds that it finds affected are exactly the others whose sheets the changes alter, in any
  state.

This is **checked on every run** with `--write`: before it's saved, the text is read back as any
command would read it. It has to give the loaded items and builds, in their order, with just the
rechecked changes. It's **proved** that no other text is saved, and nothing without `--write`, and
that the program's only way to write a file is a call that refuses a name that's taken.

These are the rules of `--min-diff N`, and the part of each that's **proved**:

- No difference of N or more is hidden. It's proved that the step which compares two sheets picks
  exactly the statistics that move by N or more, and that merging states loses no row. That it's run
  with your N on every affected build, and that each row gets the right heading, is only tested.
- N makes no difference to the changes, the exit code or the saved game. It's proved that the
  changes come from a search that isn't given N. The rest is only tested.

These are the rules of `--as-saved`, and the part of each that's **proved**:

- Every statistic of a favorite that won't have its old value, in any state, is in the report. It's
  proved that the table's rows include one for each. The rows' wording and headings, that there are
  no others, and that the table is printed, are only tested.
- A refusal suggests the option only if it would find changes. It's proved that the step which
  decides says yes only after a proposal has been made for the same game, names, quirks and kept
  items, with the option added. That the refusal follows that step, and that the advice is never
  left out, is only tested.

These are **only tested**, mostly on generated characters and games. The model is src/model.tests, a
plain version of the rules above that shares no code with the C module or the rewrite.

- That the C module, and the copying into its records, give the model's effects and old sheet, and
  that the rewrite matches the real C module.
- That the C module selects the same bonuses (statistic, kind and amount) after two rings swap
  hands.
- That with every quirk off, an effect of 0 or more on an item lowers nothing, selection included.
- That the search spares kept items, and proposes no change that could be left out.
- That it restores several favorites whenever each can be restored alone on its own items, and in
  at least 140 of 150 ordinary games with three, and 131 with five.
- That with nothing kept, the search succeeds for a build that wears three items with no effects,
  and no `wounded` effect, and for at least 147 of 150 ordinary builds. With `--as-saved`, two such
  items are enough. With no conditional effects, so is an ungrouped flat bonus, or room for one, for
  each statistic.
- That the search makes just one change where one gives a statistic's values in all four states. In
  a single state, it reaches a value which a new flat bonus and a new percentage give when the other
  items are kept.
- That it finds the sheets which three modest flat bonuses and a percentage give, on any of a
  build's three items and whatever they're called, alone or beside a second favorite.
- That a build with no conditional effect gets the same changes with and without `--as-saved`.
- Reading the command line and the game file, and printing. Each command's report is compared with
  the model. The changes that `restore` prints, new effects included, are made in the game file and
  tried, for each of the seven choices of `--off`, with and without `--as-saved`.
- That `--write` saves the game whenever it says so, and leaves no file if the search fails or the
  disk is full. After a kill or a power cut there's the whole file or none, and of two runs at once,
  one is refused.
- That with `--min-diff`, the changes, the exit code and the saved game are the same as without it,
  every difference of N or more is printed, and every affected build is still named.
- That `--write` and `--min-diff` are refused if they're given twice.
- That each report and each help exits with 3 on a full disk or a closed pipe.
- That each command works on a game of 10,000 builds, where it takes a second or two. Twenty
  favorites take a few seconds. So does protecting all the other builds, however many items there
  are, and even to refuse. Of 160 such ordinary games, timed by hand, half took under a second. All
  took under 10 s but one, which took 23 s with `--off rounding`.
