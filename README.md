# Equipment bonus stacking

`bonuses` is a command for modders who want to fix a role-playing game's bonus arithmetic without
ruining their favorite characters. It shows which builds depend on which bug, and proposes item
changes that keep your favorites as they were once the bugs are fixed.

The game's old C module still selects the active effects. The stacking is rewritten, with a switch
for each of the old module's three bugs, or **quirks**:

| Quirk | On | Off |
|-|-|-|
| `wrap` | Values are bytes, so 260 is 4, and -4 is 252. | There's no upper limit, and values stop at 0. |
| `rounding` | Each percentage, and each term of a derived statistic, drops its fraction. | A statistic is rounded down once. |
| `order` | A percentage misses the flat bonuses that come after it. | It applies to all of them. |

## From a survey to a mod

Build the program with `stet build`, which needs a C compiler. That writes tmp/main, which needs the
folder tmp/main.foreign beside it. These steps use [examples/game.json](examples/game.json), a game
file with nine items and five builds.

**1. Find the builds that depend on a quirk.** A `yes` means that switching that quirk off changes
the build's statistics, which are called its **sheet**.

    $ tmp/main survey examples/game.json
    Depends on   wrap  rounding  order
      Squire     -     -         -
      Duelist    -     hidden    yes
      Berserker  yes   -         -
      Hexer      yes   -         -
      Night Owl  -     yes       -

    hidden: it matters only once another quirk is off

**2. See what the fixes would do to a build.**

    $ tmp/main compare examples/game.json Duelist
    Duelist    old  wrap off  rounding off  order off   all off
      might     80         =             =   90 (+10)  90 (+10)
      agility   72         =             =          =         =
      vigor     32         =             =          =         =
      wit       24         =             =          =         =
      health    88         =             =    93 (+5)   93 (+5)
      mana      44         =             =          =         =
      attack    89         =             =    97 (+8)   98 (+9)
      dodge     42         =             =          =         =
      defense   29         =             =          =         =

**3. Ask for item changes that give it its old sheet back.** `--off` says which quirks your mod
switches off, and `--keep` names an item to leave alone.

    $ tmp/main restore examples/game.json Duelist --off all --keep Rapier
    With every quirk off, these changes restore Duelist:
      Ring of Fury  effect 1  +50% might -> +34% might

    Rechecked: all of Duelist's statistics match the old module in every state.
    They also affect 1 other build:

    Berserker (unhurt)   old  fixed   adjusted
      might               20    276  246 (-30)
      health             130    258  243 (-15)
      attack              23    215  192 (-23)
    Berserker (wounded)  old  fixed   adjusted
      might               20    276  246 (-30)
      health             130    258  243 (-15)
      attack              28    268  240 (-28)

Berserker wears that ring too. `old` is his value in the old module, `fixed` is the value with the
quirks off, and `adjusted` is that after the changes.

**4. Name all your favorites, and write the mod.** One set of changes restores them all, and
`--protect` keeps those changes from affecting Berserker. `--write` saves the whole game, with the
changes made, as a new file. It never changes a file that exists.

    $ tmp/main restore examples/game.json Duelist Hexer --off all --keep Rapier \
        --protect Berserker --write tmp/mod.json
    With every quirk off, these changes restore Duelist and Hexer:
      Ogre Maul     effect 1  +40 might -> +62 might
      Ring of Fury  effect 1  +50% might -> +34% might
      Cursed Idol   effect 2  -12 might -> +244 might

    Rechecked: all of Duelist's statistics match the old module in every state.
    Rechecked: all of Hexer's statistics match the old module in every state.
    Rechecked: Berserker is unaffected in every state.
    No other saved build is affected.

    Wrote tmp/mod.json.

Three things are easy to get wrong here:

- **"No other saved build is affected" is about the item changes.** Switching the quirks off may
  still change other builds, even protected ones. This mod takes Berserker's might from 20 to 276.
- **`--protect` takes one name each time,** so a second name after it becomes a favorite. To protect
  two builds, write `--protect Berserker --protect Squire`.
- **In the written file, the "old" numbers are no longer the original game's.** They're what the old
  module makes of the changed items. So read it with the same `--off`, as in
  `tmp/main sheet tmp/mod.json Duelist --off all`. To restore another build, start again from the
  original game with all the names.

## The game file

A game file is JSON, with `items` and `builds`, like [examples/game.json](examples/game.json).

- An **item** has a `name` and a `kind`: `weapon`, `two_handed`, `shield`, `head`, `body`, `ring`,
  `amulet` or `feet`. It may have a `level`, a `set` and up to 8 `effects`.
- An **effect** has a `stat` and an `amount` from -999 to 999. It may have a `kind` (`flat`, the
  default, or `percent`), a `when` (`day`, `night` or `wounded`), `pieces` and a `group`.
- A **build** has a `name`, a `level` and a `base` of `might`, `agility`, `vigor` and `wit`, all
  from 0 to 255. It may set `night` and `wounded`. `wears` names an item for any of these slots,
  which the old module visits in this order: `weapon`, `shield`, `head`, `body`, `left_ring`,
  `right_ring`, `amulet`, `feet`.

A build is its character in all four **states**, day or night, unhurt or wounded, at its saved
level. Its `night` and `wounded` say which state it was saved in.

An item works if the build has its level, but a working two-handed weapon shuts off the shield. Its
effect is active if the `when` holds and `pieces` working items of its set are worn. Of the effects
that share a group, a statistic and a kind, only the one with the highest amount is active, or the
first in a tie.

The derived statistics start from the finished values of others:

    health  = 3/2 vigor   + 1/2 might
    mana    = 3/2 wit     + 1/4 vigor
    attack  = 3/4 might   + 1/4 agility
    dodge   = 1/2 agility + 1/4 wit
    defense = 1/2 dodge   + 1/4 vigor

With every quirk off, a statistic is (start + flat bonuses) × (100 + percentages) / 100, rounded
down, where a factor below 0 counts as 0.

With `order` on, each percentage is instead taken of the start and the flat bonuses before it, and
added to the statistic. [NOTES.md](NOTES.md) has the finer points of `wrap` and `rounding`.

## Commands and options

- `survey GAME` says `yes` if switching a quirk off changes a build's sheet in any state, and
  otherwise `hidden` if it does once another quirk is off.
- `compare GAME BUILD` sets the old sheet beside the sheet with each quirk off, in every state.
- `sheet GAME BUILD` prints the sheet and the active effects, in just the state that was saved.
- `restore GAME BUILD...` proposes item changes that give the named builds, the **favorites**, their
  old sheets back in every state.

`restore` takes all of these options, and needs `--off`. `sheet` takes only `--off`. The first three
can be repeated, but `--min-diff` and `--write` may each be given only once.

| Option | What it does |
|-|-|
| `--off QUIRK` | It switches off `wrap`, `rounding`, `order` or `all`. |
| `--keep ITEM` | The item isn't changed. |
| `--protect BUILD` | The build keeps its `fixed` sheet in every state. That needn't be its old one. |
| `--as-saved` | Each favorite is restored only in its own saved state. |
| `--min-diff N` | The table of other builds hides differences of less than N, from 1 to 999. |
| `--write FILE` | The changed game is saved as a new file, with a line for each field. |

The exit code is 1 if `restore` finds nothing, 2 for bad input or a `--write` file that exists, and
3 if the output was lost or the file couldn't be written whole.

### Reading the report

Changes are listed by item, in the game file's order, and an item's effects are numbered from 1. A
`new effect` has no group, and may have a condition, as in `-256 mana when night`. Its number puts
it after the item's other effects, which matters while `order` is on.

The table of other builds and `compare` show a block for each state. A heading names only the parts
of the state that make a difference to that build's rows, and a block with no rows is left out.

### When `restore` finds nothing

The search [can miss changes that exist](#what-the-search-can-miss). A refusal names the build and
the statistic at which it stopped, though the cause may be another build that shares its items.
Whichever build it names, it ends with `(try --as-saved)` exactly when the same command finds
changes with that option added.

With `--as-saved`, changes that suit a build at night may ruin it by day. Other builds are still
checked in every state. The report then ends with each statistic of a favorite that won't have its
old value, even if nothing needs adjusting. `--min-diff` hides none of these rows, and only
`--write`'s line follows them. They look like this:

    In other states, these differ from the old module:

    Witch (day)  old  fixed  adjusted
      mana        95     95   0 (-95)

### Hiding small differences

`--min-diff N`, where N is a whole number, keeps a row in the table of other builds only if
`adjusted` differs from `fixed` by N or more, up or down. Each state's rows are judged on their own,
and the blocks are made from those that remain. The changes, the exit code and the game that
`--write` saves stay the same.

    $ tmp/main restore examples/game.json Duelist --off all --keep Rapier --min-diff 30
    With every quirk off, these changes restore Duelist:
      Ring of Fury  effect 1  +50% might -> +34% might

    Rechecked: all of Duelist's statistics match the old module in every state.
    They also affect 1 other build:

    Berserker  old  fixed   adjusted
      might     20    276  246 (-30)

    Differences of less than 30 aren't shown.

That last line appears only if a row was hidden. A build whose rows are all hidden still counts as
affected, and is named after it, under `These are affected, but only by less than 30:`.

## What's proved and what's only tested

The new stacking is proved to follow its formulas. The search for changes isn't proved, so its
answer is checked on every run, and that check is proved. Reading your command line and game file,
and wording and printing each report, are only tested. So is the C module: the proofs take its
answers as they come, without knowing that it gives the same answer twice.

Most of the tests below use generated characters and games. They compare the program with a
**model**, a plain version of the rules that shares no code with the C module or the rewrite.

### The sheets

These are **proved** for any attributes and any active effects, up to the 64 that a character can
have:

- Working out a sheet never overflows, and no statistic is below 0.
- With every quirk on, each statistic equals the old module's arithmetic, as copied by hand into
  Stet. That it matches the real C module is only tested.
- For all eight choices of quirks, each statistic equals a formula in src/stacking_rules.stet. With
  every quirk off, that's the one above.
- With `order` off, reordering the active effects changes nothing, whatever the other quirks are.
  That swapping two rings does no more than reorder them is only tested.
- With every quirk off, no statistic is lowered by one more active bonus of 0 or more, or by a bonus
  that takes the place of a lower one of its statistic and kind.
- Apart from changing the value that a derived statistic starts from, a quirk can do only so much:
  - `order` changes nothing if no flat bonus follows a percentage.
  - `wrap` changes nothing if, without it, the start and the flat bonuses stay within a byte at each
    step, and the statistic ends from 1 to 255.
  - With `wrap` off, `rounding` moves it by at most 1 for each percentage.
- A build is judged not to depend on a quirk exactly when switching it off changes its sheet in no
  state, whichever other quirks are on. That `survey` shows this for the right build is only tested.

These are **only tested**:

- The C module, and the copying into its records, give the model's effects and old sheet.
- The C module selects the same bonuses (statistic, kind and amount) after two rings swap hands.
- With every quirk off, an effect of 0 or more on an item lowers nothing, selection included.

### The changes and the written mod

The changes are **checked on every run**: each saved build is worked out again in all four states,
selection included. The changes are refused unless each favorite's new sheet equals the C module's
own in every state, or with `--as-saved`, in the saved one, and each protected build's sheets are
the same before and after. These are **proved** of that recheck:

- It's made against every build that was loaded, with the quirks that `--off` leaves on. Its
  favorites and protected builds are just those that you named, and each favorite is judged in every
  state unless you gave `--as-saved`. The report is made from its result.
- It works out each build's own `old`, `fixed` and `adjusted` sheets, in each state. `old` is the C
  module's, and the other two stack just the effects that the C module selected.
- A change sets or adds just the effect that it describes, on every worn copy of its item. A
  character who wears none of the changed items is left as it was.
- It refuses changes only if they miss a favorite's old sheet in a state that's asked for, or alter
  a protected build's. The search before it isn't proved, and can miss changes that would pass.
- The builds that it finds affected are exactly the others whose sheets the changes alter, in any
  state.

The written mod is **checked on every run** too: before it's saved, its text is read back as any
command would read it. It has to give the loaded items and builds, in their order, with just the
rechecked changes. It's **proved** that no other text is saved, and nothing without `--write`, and
that the program's only way to write a file is a call that refuses a name that's taken.

These are **only tested**:

- The search spares kept items, and proposes no change that could be left out.
- With nothing kept, it restores at least 147 of 150 ordinary builds, and any build that wears three
  items with no effects, and no `wounded` effect. With `--as-saved`, two such items are enough. With
  no conditional effects, so is an ungrouped flat bonus, or room for one, for each statistic.
- It restores several favorites whenever each can be restored alone on its own items, and in at
  least 140 of 150 ordinary games with three, and 131 with five.
- It makes just one change where one gives a statistic's values in all four states. In a single
  state, it reaches a value which a new flat bonus and a new percentage give when the other items
  are kept.
- It finds the sheets which three modest flat bonuses and a percentage give, on any of a build's
  three items and whatever they're called, alone or beside a second favorite.
- A build with no conditional effect gets the same changes with and without `--as-saved`.
- `--write` saves the game whenever it says so, and leaves no file if the search fails or the disk
  is full. After a kill or a power cut there's the whole file or none, and of two runs at once, one
  is refused.

### What you're told

These rules of `--min-diff N` and `--as-saved` are each **proved in part**:

- No difference of N or more is hidden by `--min-diff N`. It's proved that the step which compares
  two sheets picks exactly the statistics that move by N or more, and that merging states loses no
  row. That it's run with your N on every affected build, and that each row gets the right heading
  and is printed, is only tested.
- N makes no difference to the changes, the exit code or the saved game. It's proved that the
  changes come from a search that isn't given N. The rest is only tested.
- Every statistic of a favorite that won't have its old value, in any state, is in the report. It's
  proved that the table's rows include one for each. The rows' wording and headings, that there are
  no others, and that the table is printed, are only tested.
- A refusal suggests `--as-saved` only if it would find changes. It's proved that the step which
  decides says yes only after a proposal has been made for the same game, names, quirks and kept
  items, with the option added. That the refusal follows that step, and that the advice is never
  left out, is only tested.

These are **only tested**:

- Each command's report matches the model's. The changes that `restore` prints, new effects
  included, are made in the game file and tried, for each of the seven choices of `--off`, with and
  without `--as-saved`.
- With `--min-diff`, every affected build is still named.
- `--write` and `--min-diff` are refused if they're given twice.
- Each report and each help exits with 3 on a full disk or a closed pipe.

## Limits

### Speed

Each command is tested on a game of 10,000 builds, where it takes a second or two. Twenty favorites
take a few seconds. So does protecting all the other builds, however many items there are, and even
to refuse. Of 160 such ordinary games, timed by hand, half took under a second. All took under 10 s
but one, which took 23 s with `--off rounding`.

### What the search can miss

The search takes one statistic at a time, and prefers the items that the fewest builds wear. With
nothing kept, it always succeeds for a lone build that wears three different working items with no
effects, and no `wounded` effect. Otherwise it can miss an answer for a build in these cases:

- A statistic varies both by time and by wounds, and it takes more than flat bonuses and one
  percentage to match all four states. The usual cause is wraparound in some states only, so that a
  wound raises the old value by day and lowers it at night. About 1 ordinary build in 40 is refused
  for this with every quirk off, and more if its statistics are often near 255. `--keep` changes
  which percentages are weakened on the way, so now and then it finds such an answer.
- Such a statistic has to be 0 in some state, or needs percentages that leave little or none of it.
  Then many amounts suit one state, and the search tries only a few of them on the others.
- It needs more than three flat bonuses: one for the night, one for wounds, and one for the day or
  for always. Or `order` is on, and a new one has to follow the new percentage on the same item.
- The statistic has so many effects that those three and a percentage can be arranged in more than
  2,000 ways. Up to that, it tries them on every item, whatever the items are called.
- The items that it may change are short of room for new effects, as when two rivals in a group
  both have to go below 0. One statistic can take four new effects, and may need room for all four
  even if it uses fewer. An effect in a group doesn't stand in for one of them.
- Kept items have more bonuses or penalties than new flat bonuses, one for each condition, and one
  new percentage can make up for.

With several favorites or protected builds, it always succeeds if each favorite can be restored
alone, keeping the items that the others wear. Where they share items, they take turns at each
statistic. Each makes one change that suits all who wear its item, or else changes items that no
earlier one wears, and the later ones make up for that. Of 150 ordinary games, that restores about
145 with three favorites, and 143 with five. It can also miss an answer in these cases:

- Some of the builds have no item that the rest of them don't wear, so they'd need several amounts
  chosen together, such as one item raised and another lowered. Twenty favorites are nearly always
  refused if there are only three items of each kind, and often if there are six.
- Another order of turns, or another change in an earlier turn, would have worked. It tries only a
  few orders, and may pick a percentage that a later build can't make up for. A build tries every
  arrangement of flat bonuses and a percentage only once it has been moved to the front.
- One build's changes use up room that another needs for a later statistic.
- With `--as-saved`, favorites in different states could be told apart only by a new condition.

Names can break a tie between two items. So where room is short or builds share items, renaming one
can, rarely, decide whether a later statistic or build is restored.

## Working on the code

[NOTES.md](NOTES.md) has the rules that a change has to keep. Check a change with
`stet prove --thorough`, and then `stet test --thorough --scripts`.

- The old module is in legacy/, and src/stacking.stet is the rewrite of its stacking.
- src/search.stet introduces the search, and src/fallbacks.stet says what it tries, in what order.
- src/adjustments.stet rechecks the changes, and src/reports.stet words the reports.
- src/model.tests is the model. The tests in src/end_to_end/ run whole commands on a simulated
  machine, and the scripts in test/ run the built program.
