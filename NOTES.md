# Notes

## Rules that must always hold
A build is its character in all four states, day or night, unhurt or wounded, at its saved level.

1. With every quirk on, I get exactly the numbers that the old module gives.
2. With every quirk off, swapping my two rings between hands changes nothing.
3. With every quirk off, a bonus that becomes active never lowers a statistic, and none is below 0.
4. If `survey` says that a build doesn't depend on a quirk, fixing that quirk changes its sheet in
   no state.
5. The one set of changes that I'm offered gives every favorite its old sheet back exactly, even
   where wraparound had made a statistic worse. That's in every state, or if I ask for `--as-saved`,
   in its saved state.
6. Those changes alter no protected build's sheet in any state, even with `--as-saved`.
7. Every other saved build whose sheet they change in any state is listed, and no other is. It's
   still counted and named if `--min-diff` hides all of its rows.
8. The game that `--write` saves is the one that was rechecked: with those quirks off, every build
   has the sheets that the report promised.
9. No existing file is ever changed.
10. A valid `--min-diff` makes no difference to the changes that I'm offered, the exit code or the
    game that `--write` saves.
11. No difference of N or more is ever hidden by `--min-diff N`.
12. No value that I give to an option is silently dropped.
13. Every statistic of a favorite that won't have its old value, in any state, is in the report.
14. I'm told to try `--as-saved` only when changes would then be found and pass the recheck. The
    advice needn't foresee that `--write` will fail.

## Other rules

### The game file
- Names are matched exactly, including case. They can't be blank or have a control character, but
  may be of any length. Each build holds its own copy of its items, so a 1.5 MB file whose 10,000
  builds wear rings with 10 KB group names takes 1.7 GB of memory.
- A game file is refused if it has an unknown field, two items or two builds with one name, an item
  in a slot that it doesn't fit, or an effect with `pieces` on an item that's in no set.
- A build may wear the same ring on both hands. It counts twice, also toward a set, and a change to
  it changes both.

### Sheets
- If two rings tie in a group, `sheet` names the left one. So swapping them can change which ring is
  named, though not the bonuses.
- A derived statistic reads the whole numbers on the sheet, even with `rounding` off.
- With `rounding` on, a negative percentage is rounded toward zero, as in C.
- With `wrap` off, a percentage of a value that's below 0 adds nothing. A statistic may dip below 0
  on the way, and stops at 0 only when it's finished.
- With `wrap` on and `rounding` off, a percentage is taken of the wrapped value with its fraction,
  and the finished statistic is rounded down before it wraps. So -0.5 becomes 255.

### The command line of `restore`
- The order of the names makes no difference. An unknown name, or a build that's both a favorite and
  protected, exits with 2.
- A name or `--as-saved` that's given twice counts once. A second `--write` or `--min-diff` exits
  with 2 and names the option, even with an equal value, and there's no report and no new file.

### Which changes are proposed
- `restore` may change any item that a favorite or a protected build wears, unless it's kept. It
  sets the amount of an effect that's active in some state, or adds an effect.
- With `--as-saved`, it sets for a favorite only effects that are active in its saved state, and
  adds none with a condition. It may add one to make up for a change to a protected build.
- One change for a statistic beats several. Among items that as many builds wear, it prefers an
  existing effect, then a flat one, then the smallest difference, then no condition.
- If no single change gives a statistic its values, it tries these in order:
  1. It mends one state after another.
  2. If the statistic varies both by time and by wounds, it takes flat bonuses and one percentage.
  3. It weakens the effects, the largest first. With nothing left to weaken, it takes flat bonuses
     and a percentage.
  4. It starts again, and adds an effect only where the existing ones aren't enough. Then it tries
     using the room on a ring that's on both hands first. Either may take several changes for a
     statistic where one would do.
  5. It tries flat bonuses and a percentage on every item, even one that more builds wear. That can
     make a refusal take a few seconds.
- Those preferences apply to each build in its turn. First comes one change that leaves every
  favorite and protected build that uses the item right, then the items that none of the others
  uses, and last the shared ones. So two favorites may get a change each where one would do.
- No change in a proposal can be left out by itself, but a shorter proposal may exist.

### The report of `restore`
- Builds are named in the game file's order. After the table of affected builds come the line about
  hidden differences, the builds with no row left, and then those that wear a changed item but keep
  their sheets in every state. A favorite or a protected build is in none of these.
- If the whole table is hidden, one blank line comes before the line about hidden differences.
- The table of the favorites' other states has the columns, blocks and headings of the one for other
  builds, with widths of its own.

### The written mod
- `--write` saves the game even with no changes. It keeps the original's fields in their order,
  including those with default values.
- A taken name, even a folder's or a broken link's, is refused before the search. A missing folder
  isn't made, and exits with 3. If the file is refused or can't be written, or the search fails,
  there's no report and no new file.
- A whole file stays. If its folder can't be synced, it counts as written, with a warning. If the
  report is then lost, `restore` exits with 3.
