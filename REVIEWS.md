# Reviews

## 2027-01-07, of d65606d
One bug, which is about speed. I found no wrong answer, lost data or panic.

### Bug: protecting all the other builds can take minutes
From the project's top, make an ordinary game of 10,000 builds with 2,000 items of each kind:

    python3 -c "exec(open('test/favorites.py').read().split('def is_restored')[0])
    save_game(2, build_count=10_000, items_per_kind=2_000)"
    tmp/main restore ordinary.json build0 build1 build2 --off all \
        $(seq -f --protect=build%g 3 9999)

- **The right answer** is changes or a refusal, in seconds. README.md says of a game of 10,000
  builds: "Twenty favorites take a few seconds, and so does protecting all the other builds."
- **The program** printed nothing for 137 s, and then exited with 1: `build0: found no item changes
  that restore agility in every state (try --as-saved)`. It takes 0.5 s without `--protect`, and 4 s
  to succeed with 3,000 items of each kind, which is the one size that test/favorites.py tries.
- It isn't one unlucky game. With other runs beside them, seed 0 took 64 s with 1,000 items of each
  kind and 56 s with 2,000, and seed 1 took 47 s with 1,000 and 94 s with 1,500. All were refusals.

### For the owner to decide
None of these breaks a rule, but each could hurt a modder.

- **Restoring from a written mod loses the original numbers, with no warning but README.md's.** In
  examples/game.json, run `restore Duelist --off all --keep Rapier --write m1.json`, and then on
  m1.json, `restore Duelist Hexer --off all`. It says that all of Duelist's statistics match the old
  module, and takes his might from the original 80, which m1.json had right, to 73.
- **`--as-saved` doesn't say what it does to a favorite's other states.** A Witch who is saved at
  night, with 60 wit, 20 vigor and a kept hat of +200 mana at night, is offered -256 mana on her
  boots. By day she then has 0 mana, where she had 95. A refusal recommends this option.
- **"No other saved build is affected" is about the changes, and not the quirks.** `restore
  examples/game.json Duelist --off all` says it, though that mod takes Berserker's might from 20 to
  276. README.md doesn't warn of that reading.
- **One build that the search misses refuses the whole mod.** With 50 favorites that share almost
  nothing (`save_game` with seeds 0 to 19, 50 builds and 3,000 items of each kind), 14 of 20 games
  were refused. A refusal names just one build.
- **Thousands of favorites are slow.** No speed is promised above twenty. Restoring every build of a
  game with no conditional effects, and as many items of each kind as builds, took 3 s for 500 and
  26 s for 2,000. I stopped it after 580 s for 10,000. Other runs shared the machine.
- **An option that's given twice drops the first value silently.** `--write a.json --write b.json`
  writes only b.json, and `--min-diff x --min-diff 3` is accepted.
- **Long names take much memory,** as NOTES.md says. With 10,000 builds that wear two rings with
  eight 10 KB group names each, even `sheet` took 1.7 GB.

### What I tried
- 3,000 random games against a Python model that I wrote from README.md and NOTES.md, with groups,
  ties, sets, levels, two-handed weapons, one ring on both hands, full items and amounts up to ±999.
  They mixed every option of `restore`. The printed changes, the written game, every row and both
  lists of names matched in all 2,314 proposals. So did `survey` and `sheet`, on a quarter of them.
- 12,000 more for the search. It restored all 4,000 builds with three empty items and no `wounded`
  effect. Where it had an answer for one favorite, it still had one with `--as-saved`, with the
  unchanged items kept, or with the unaffected builds protected.
- Game files that are cut short, doubled, piped or linked, or have a byte order mark, CR LF,
  escapes, repeated keys, nulls or fractions. Names that look like options. The limits of
  `--min-diff`. `--write` to links, folders, devices and odd names, and six runs racing for one file.

## 2027-01-07, a second review, of a4343d8
One more bug, which is a wrong refusal. I found no wrong sheet, wrong proposal or lost data. The
code hasn't changed since the review above, so its bug is still open.

### Bug: `restore` refuses a build that two changes restore, unless its ring is renamed
Save this as band.json, and run `tmp/main restore band.json A --off all`:

    {"items": [
      {"name": "Helm", "kind": "head"},
      {"name": "Band", "kind": "ring", "effects": [
        {"stat": "might", "amount": 30, "when": "night"},
        {"stat": "might", "kind": "percent", "amount": 50, "when": "wounded"}]},
      {"name": "Sandals", "kind": "feet"}],
     "builds": [
      {"name": "A", "level": 1, "base": {"might": 150, "agility": 20, "vigor": 20, "wit": 20},
       "wears": {"head": "Helm", "left_ring": "Band", "right_ring": "Band", "feet": "Sandals"}}]}

- **The right answer** is a proposal. The old might is 150 by day and 210 at night, or 44 and 149
  when wounded. `-125 might when wounded` and `-24% might when wounded` on Helm give just that, as
  25 × 1.76 is 44 and 85 × 1.76 is 149.6. NOTES.md allows a miss "in the cases that README.md
  lists", and this is none of them: one flat bonus and one mild percentage are enough, no value is
  0, two items are empty, and nothing is kept.
- **The program** exits with 1: `A: found no item changes that restore might in every state (try
  --as-saved)`. With `--keep Band`, which only takes choices away, it offers those two changes. It
  also succeeds with nothing kept if Band is renamed Zircon.
- It doesn't take a ring on both hands. Give A 220 might and Band on the left hand only, with just
  +35 might at night. Give Sandals +40% might when wounded, and then +20 might at night. `--off wrap
  --off rounding` is refused. With `--keep Band`, or the same renaming, two flat bonuses and one
  percentage restore it.
- Of 3,000 such builds, with three items and might that varies by time and by wounds, 216 were
  refused. Keeping one item restored 34 of those, though many of the 34 fit README.md's list.

### For the owner to decide
- **A second name after `--protect` becomes a favorite.** `restore examples/game.json Duelist --off
  all --protect Berserker Hexer` doesn't protect Hexer. It restores him, by taking Cursed Idol from
  -12 might to +244. The report does name him as restored.
- **A proposal can make an item absurd, with no warning.** The second game above is offered `+40%
  might -> +771% might` and `+20 might -> -236 might` on Sandals. Only saved builds are checked, and
  those lines don't show that one effect is for wounds and the other for the night.
- **A refusal suggests `--as-saved` where it can't help,** as NOTES.md says. It does so even for a
  build that has no conditional effect and whose only item is kept.
- **A very low limit on file sizes gives a panic.** Under bash's `ulimit -f 64`, even `survey` exits
  with 101: `select failed: the program has too many open files`. It works under `ulimit -f 1024`,
  so I doubt that a modder would meet it.

### What I tried
- 5,100 lone builds, with all seven choices of `--off`. I ran each refusal again with items kept,
  which found the bug.
- The earlier tickets' promises of "today's changes", on 1,400 games with groups, sets, levels, full
  items and kept ones. One favorite always got the changes and exit code of 7c0d078, and with
  `--as-saved`, those of f9aa624.
- README.md's success rates, on 150 new ordinary games with each choice of `--off`. At least 146
  were restored with three favorites, and 141 with five.
- Twenty favorites among 10,000 builds, with each choice of `--off`. The slowest of 112 ordinary
  runs took 2.1 s, and of 42 with strong builds, groups and fuller items, 8.5 s.
- SIGINT, SIGTERM or SIGKILL at 45 moments of a run with `--write`, which left the whole mod or
  nothing. Replacing the game file during a run. Closed standard streams, an empty environment, few
  file descriptors, a link to the program, a missing main.foreign, and a file name of 255 bytes.
- Names with commas, braces, `=`, `@`, wide characters and joined emoji, and a build named `help`.
