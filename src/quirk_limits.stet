// How far each quirk reaches. The rules in stacking_rules.stet restate the arithmetic, and would
// share a mistake in it. These say that a modder is never shown a difference that the quirk can't
// have caused. Each is about one statistic, from a starting value in hundredths.

import ./equipment { Stat }
import ./stacking { Bonus, Quirks }
import ./stacking_rules { amount, ordered, running_shares, shares_of, total, unordered }

// `stacking.stack` is proved to give this.
spec fn value(stat: Stat, start: Int, bonuses: [Bonus], quirks: Quirks) -> Int {
  if quirks.order {
    ordered(stat, start, bonuses, quirks)
  } else {
    unordered(stat, start, bonuses, quirks)
  }
}

// Slot order doesn't matter if all of the flat bonuses come before the percentages.
pub proof fn order_needs_a_late_bonus(stat: Stat, start: Int, bonuses: [Bonus], quirks: Quirks) {
  require every at, bonus in bonuses {
    amount(bonus, stat, :percent) == 0
      or every later in bonuses[at..] { amount(later, stat, :flat) == 0 }
  }

  claim value(stat, start, bonuses, quirks)
    == value(stat, start, bonuses, Quirks { ..quirks, order: false })

  plain = start + 100 * total(bonuses, stat, :flat)
  prove every count in 0..=bonuses.size {
    running_shares(start, stat, bonuses[..count], quirks)
      == shares_of(plain, stat, bonuses[..count], Quirks { ..quirks, order: false })
  }
}

// Wraparound doesn't matter to a statistic that fits in a byte after each flat bonus, and ends
// from 1 to 255. One that ends at 0 may have been stopped there.
pub proof fn wrap_needs_a_value_out_of_range(
  stat: Stat,
  start: Int,
  bonuses: [Bonus],
  quirks: Quirks,
) {
  require not quirks.wrap and 1 <= value(stat, start, bonuses, quirks) <= 255
  require every count in 0..=bonuses.size {
    0 <= start + 100 * total(bonuses[..count], stat, :flat) < 25_600
  }

  claim value(stat, start, bonuses, quirks)
    == value(stat, start, bonuses, Quirks { ..quirks, wrap: true })

  prove every count in 0..=bonuses.size {
    running_shares(start, stat, bonuses[..count], quirks)
      == running_shares(start, stat, bonuses[..count], Quirks { ..quirks, wrap: true })
  }
}

// Unless it wraps, early rounding moves a statistic by at most 1 for each of its percentages.
pub proof fn rounding_costs_only_fractions(
  stat: Stat,
  start: Int,
  bonuses: [Bonus],
  quirks: Quirks,
) {
  require quirks.rounding and not quirks.wrap
  claim (
    value(stat, start, bonuses, quirks)
      - value(stat, start, bonuses, Quirks { ..quirks, rounding: false })
  ).abs() <= percentages(stat, bonuses)

  fractions_add_up(stat, start, start + 100 * total(bonuses, stat, :flat), bonuses, quirks)
}

spec fn percentages(stat: Stat, bonuses: [Bonus]) -> Int {
  bonuses.count(bonus => bonus.stat == stat and bonus.kind == :percent)
}

proof fn fractions_add_up(stat: Stat, start: Int, plain: Int, bonuses: [Bonus], quirks: Quirks) {
  spec exact = Quirks { ..quirks, rounding: false }
  spec most = 10_000 * percentages(stat, bonuses)
  claim -most
    <= running_shares(start, stat, bonuses, quirks) - running_shares(start, stat, bonuses, exact)
    <= most
  claim -most
    <= shares_of(plain, stat, bonuses, quirks) - shares_of(plain, stat, bonuses, exact)
    <= most

  if not bonuses.is_empty() {
    fractions_add_up(stat, start, plain, bonuses[..bonuses.size - 1], quirks)
  }
}
