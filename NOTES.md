# Notes

## Open questions
- Should `(try --as-saved)` also foresee that `--write` will fail? For now it's given when the
  changes would be found and pass the recheck, so a missing folder or a full disk can still make
  that run exit with 3. A refused run saves nothing, and may not look at the folder, so it can't
  tell.

## Rules that must always hold
A build is its character in all four states, day or night, unhurt or wounded, at its saved level.

1. With every quirk on, I get exactly the numbers that the old module gives.
2. With every quirk off, swapping my two rings between hands changes nothing.
3. With every quirk off, a bonus that becomes active never lowers a statistic, and none is below 0.
4. If `survey` says that a build doesn't depend on a quirk, fixing that quirk changes its sheet in
   no state.
5. Unless I ask for `--as-saved`, the one set of changes that I'm offered gives every favorite its
   old sheet back, exactly, in every state. If I do, it gives each back exactly in its saved state.
6. Those changes alter no protected build's sheet in any state, even with `--as-saved`.
7. Every other saved build whose sheet they change in any state is listed, and no other is. It's
   still named if `--min-diff` hides all of its rows.
8. The game that `--write` saves is the one that was rechecked: with those quirks off, every build
   has the sheets that the report promised.
9. No existing file is ever changed.
10. A valid `--min-diff` makes no difference to the changes that I'm offered, the exit code or the
    game that `--write` saves.
11. No difference of N or more is ever hidden by `--min-diff N`.
12. No value that I give to an option is silently dropped.
13. Every statistic of a favorite that won't have its old value, in any state, is in the report.
14. I'm told to try `--as-saved` only when it would succeed.

## Other rules
- Names are matched exactly, including case. They can't be blank or have a control character.
- Names have no limit on their length. Each build holds its own copy of its items, so a 1.5 MB file
  whose 10,000 builds wear rings with 10 KB group names takes 1.7 GB of memory.
- A game file is refused if it has an unknown field, two items or two builds with one name, an item
  in a slot that it doesn't fit, or an effect with `pieces` on an item that's in no set.
- A build may wear the same ring on both hands. It counts twice, also toward a set, and a change to
  it changes both.
- Swapping two rings keeps the statistics and the bonuses, but may change which ring `sheet` names.
  If they tie in a group, it names the left one, which the old module picks.
- Without the quirks, a statistic has no upper limit and stops at 0, and is rounded down once. Its
  percentages add up, and apply to all of its flat bonuses.
- A derived statistic reads the whole numbers on the sheet, even with `rounding` off.
- With `rounding` on, a negative percentage is rounded toward zero, as in C.
- With `wrap` off, a percentage of a value that's below 0 adds nothing. A statistic may dip below 0
  on the way, and stops at 0 only when it's finished.
- With `wrap` on and `rounding` off, a percentage is taken of the wrapped value with its fraction,
  and the finished statistic is rounded down before it wraps. So -0.5 becomes 255.
- `restore` gives back the old sheet exactly, even where wraparound had made a statistic worse.
- `restore` may miss changes that exist, in the cases that README.md lists. It then names a build
  and a statistic.
- `restore` sets the amounts of effects that are active in any state, or adds an effect at the end
  of an item. One change for a statistic beats several. Among items that as many builds wear, it
  prefers an existing effect, then a flat one, then the smallest difference, then no condition.
- If no single change lands on the values, `restore` mends one state after another. For a statistic
  that varies both by time and by wounds, it next tries flat bonuses together with one percentage.
  Then it weakens the largest effect first. With nothing left to weaken, it takes flat bonuses and a
  percentage.
- If that all fails, `restore` starts again, and adds an effect only where the existing ones aren't
  enough. Then it tries using the room on a ring that's on both hands first. Either may take
  several changes for a statistic where one would do.
- Last, it tries flat bonuses and a percentage on every item, even one that more builds wear. That
  can make a refusal take a few seconds.
- Those preferences apply to each build in its turn. First comes one change that leaves every
  favorite and protected build that uses the item right, then the items that none of the others
  uses, and last the shared ones. So two favorites may get a change each where one would do.
- With `--as-saved`, `restore` sets for a favorite only effects that are active in its saved state,
  and adds none with a condition. It may add one to make up for a change to a protected build.
- The table of the favorites' other states has the columns, blocks and headings of the one for other
  builds, with widths of its own.
- No change in a proposal can be left out by itself, but a shorter proposal may exist.
- Builds that wear a changed item but keep their sheets in every state are listed separately.
- `--min-diff` doesn't change the count of affected builds. Those with no row left are named after
  the line about hidden differences, and before the wearers that stay the same. If the whole table
  is hidden, one blank line comes before that line.
- Repeating `--write` or `--min-diff` exits with 2 and names the option, even with equal values.
  There's then no report and no new file. `--as-saved` given twice counts once.
- The order of the names given to `restore` makes no difference, and a name given twice counts once.
  An unknown name, or a build that's both a favorite and protected, exits with 2.
- `restore` may change any item that a favorite or a protected build wears, unless it's kept.
- The report names builds in the game file's order. A favorite or a protected build is in neither
  list of other builds.
- `--write` saves the game even with no changes. If it exits with 2 or 3 because of the file, or the
  search fails, there's no report and no new file. A taken name, even a folder's or a broken link's,
  is refused before the search. A missing folder isn't made, and exits with 3.
- If the mod is saved and the report is then lost, `restore` exits with 3 and the whole file stays.
- The written file keeps the original's fields in their order, including those with default values.
- If the file is whole but its folder can't be synced, it counts as written, with a warning.
