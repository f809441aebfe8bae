# Notes

## Open questions
- SPEC.md says what the quirks are, but not what the game does without them. We took it that a
  statistic has no upper limit and stops at 0, is rounded down once, and that its percentages add up
  and apply to all of its flat bonuses.
- Without early rounding, should a derived statistic read its sources' fractions? We took it that it
  reads the whole numbers on the sheet, so that a modder can check it by hand.
- Does "restore" include a loss? We took it to mean the old sheet exactly, even where wraparound had
  made a statistic worse.
- Is a build just the moment that was saved, or also that character by day, by night and wounded? We
  took the saved moment. So `survey` can show "-" for a build that wraps at night, and a build that's
  restored at night by a new -256 mana can have 0 mana by day. The alternative is to check all four
  states, and warn of or refuse such changes.
- Does "swapping two rings changes nothing" cover which ring `sheet` names? We took it to mean the
  statistics and the bonuses. If two rings tie in a group, the old module picks the left one, and
  `sheet` names that. The alternative is to name both.
- With `wrap` on and `rounding` off, is -0.5 rounded down to -1, which wraps to 255? We took it that
  it is, so `compare` can show 0 becoming 255. The alternative is to round toward zero, as C does.
- Must `restore` find changes whenever there are any? We took it that it may miss some, in the cases
  that README.md lists. The alternative is a slower search over many effects at once.
- May names be limited in length? We set no limit. Each build holds its own copy of its items, so a
  1.5 MB file whose 10,000 builds wear rings with 10 KB group names takes 1.7 GB of memory.

## Rules that must always hold
1. With every quirk on, I get exactly the numbers that the old module gives.
2. With every quirk off, swapping my two rings between hands changes nothing.
3. With every quirk off, a bonus that becomes active never lowers a statistic, and none is below 0.
4. If I'm told that a build doesn't depend on a quirk, fixing that quirk never changes its sheet,
   as it was saved.
5. An adjustment that I'm offered gives my chosen build its old sheet back, exactly.
6. Every other saved build whose sheet that adjustment changes is listed, and no other is.

## Other rules
- Names are matched exactly, including case. They can't be blank or have a control character.
- A game file is refused if it has an unknown field, two items or two builds with one name, an item
  in a slot that it doesn't fit, or an effect with `pieces` on an item that's in no set.
- A build may wear the same ring on both hands. It counts twice, also toward a set, and a change to
  it changes both.
- With `rounding` on, a negative percentage is rounded toward zero, as in C.
- With `wrap` off, a percentage of a value that's below 0 adds nothing. A statistic may dip below 0
  on the way, and stops at 0 only when it's finished.
- With `wrap` on and `rounding` off, a percentage is taken of the wrapped value with its fraction,
  and the finished statistic is rounded down before it wraps.
- `survey` says "hidden" for a quirk that changes a sheet only once another quirk is off.
- `restore` sets the amounts of active effects, or adds an effect with no condition at the end of an
  item. Among items that as many builds wear, it prefers an existing effect, then a flat one, then
  the smallest difference. If no single change lands on the value, it weakens the largest first.
  With nothing left to weaken, it adds a flat bonus and a percentage to one item. If that all fails,
  it starts again, and adds an effect only where the existing ones aren't enough.
- No change in a proposal can be left out by itself, but a shorter proposal may exist.
- Builds that wear a changed item but keep their sheets are listed separately.
