# Reviews

## 2027-01-07, of d65606d
One bug, which is about speed. I found no wrong answer, lost data or panic.

### Bug: protecting all the other builds can take minutes
From the project's top, make an ordinary game of 10,000 builds with 2,000 items of each kind:

    python3 -c "exec(open('test/favorites.py').read().split('def is_restored')[0])
    save_game(2, build_count=10_000, items_per_kind=2_000)"
    tmp/main restore ordinary.json build0 build1 build2 --off all \
        $(seq -f --protect=build%g 3 9999)

- **The right answer** is changes or a refusal, in seconds. README.md says of a game of 10,000
  builds: "Twenty favorites take a few seconds, and so does protecting all the other builds."
- **The program** printed nothing for 137 s, and then exited with 1: `build0: found no item changes
  that restore agility in every state (try --as-saved)`. It takes 0.5 s without `--protect`, and 4 s
  to succeed with 3,000 items of each kind, which is the one size that test/favorites.py tries.
- It isn't one unlucky game. With other runs beside them, seed 0 took 64 s with 1,000 items of each
  kind and 56 s with 2,000, and seed 1 took 47 s with 1,000 and 94 s with 1,500. All were refusals.

### For the owner to decide
None of these breaks a rule, but each could hurt a modder.

- **Restoring from a written mod loses the original numbers, with no warning but README.md's.** In
  examples/game.json, run `restore Duelist --off all --keep Rapier --write m1.json`, and then on
  m1.json, `restore Duelist Hexer --off all`. It says that all of Duelist's statistics match the old
  module, and takes his might from the original 80, which m1.json had right, to 73.
- **`--as-saved` doesn't say what it does to a favorite's other states.** A Witch who is saved at
  night, with 60 wit, 20 vigor and a kept hat of +200 mana at night, is offered -256 mana on her
  boots. By day she then has 0 mana, where she had 95. A refusal recommends this option.
- **"No other saved build is affected" is about the changes, and not the quirks.** `restore
  examples/game.json Duelist --off all` says it, though that mod takes Berserker's might from 20 to
  276. README.md doesn't warn of that reading.
- **One build that the search misses refuses the whole mod.** With 50 favorites that share almost
  nothing (`save_game` with seeds 0 to 19, 50 builds and 3,000 items of each kind), 14 of 20 games
  were refused. A refusal names just one build.
- **Thousands of favorites are slow.** No speed is promised above twenty. Restoring every build of a
  game with no conditional effects, and as many items of each kind as builds, took 3 s for 500 and
  26 s for 2,000. I stopped it after 580 s for 10,000. Other runs shared the machine.
- **An option that's given twice drops the first value silently.** `--write a.json --write b.json`
  writes only b.json, and `--min-diff x --min-diff 3` is accepted.
- **Long names take much memory,** as NOTES.md says. With 10,000 builds that wear two rings with
  eight 10 KB group names each, even `sheet` took 1.7 GB.

### What I tried
- 3,000 random games against a Python model that I wrote from README.md and NOTES.md, with groups,
  ties, sets, levels, two-handed weapons, one ring on both hands, full items and amounts up to ±999.
  They mixed every option of `restore`. The printed changes, the written game, every row and both
  lists of names matched in all 2,314 proposals. So did `survey` and `sheet`, on a quarter of them.
- 12,000 more for the search. It restored all 4,000 builds with three empty items and no `wounded`
  effect. Where it had an answer for one favorite, it still had one with `--as-saved`, with the
  unchanged items kept, or with the unaffected builds protected.
- Game files that are cut short, doubled, piped or linked, or have a byte order mark, CR LF,
  escapes, repeated keys, nulls or fractions. Names that look like options. The limits of
  `--min-diff`. `--write` to links, folders, devices and odd names, and six runs racing for one file.
