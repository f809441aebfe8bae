// What's proved about the stacking. Nothing here runs, and the spec functions call none of the
// code that they describe.

import ./equipment { Attributes, BonusKind, Sheet, Stat }
import ./stacking { Bonus, Loadout, Quirks, all_off }

pub spec fn amount(bonus: Bonus, stat: Stat, kind: BonusKind) -> Int {
  if bonus.stat == stat and bonus.kind == kind { bonus.amount } else { 0 }
}

pub spec fn total(bonuses: [Bonus], stat: Stat, kind: BonusKind) -> Int {
  bonuses.sum(bonus => amount(bonus, stat, kind))
}

// With slot order off, every percentage is taken of the same `plain` value.
pub spec fn shares_of(plain: Int, stat: Stat, bonuses: [Bonus], quirks: Quirks) -> Int {
  bonuses.sum(bonus => share_of(plain, amount(bonus, stat, :percent), quirks))
}

pub spec fn share_of(plain: Int, percent: Int, quirks: Quirks) -> Int {
  exact = (if quirks.wrap { plain.floor_mod(25_600) } else { max(plain, 0) }) * percent
  if quirks.rounding { exact / 10_000 * 10_000 } else { exact }
}

pub spec fn unordered(stat: Stat, start: Int, bonuses: [Bonus], quirks: Quirks) -> Int {
  opaque

  plain = start + 100 * total(bonuses, stat, :flat)
  value = (100 * plain + shares_of(plain, stat, bonuses, quirks)).floor_div(10_000)
  if quirks.wrap { value.floor_mod(256) } else { max(value, 0) }
}

// With slot order on, each percentage is taken of the start and the flat bonuses before it.
pub spec fn running_shares(start: Int, stat: Stat, bonuses: [Bonus], quirks: Quirks) -> Int {
  last = bonuses.last() else return 0
  earlier = bonuses[..bonuses.size - 1]
  running_shares(start, stat, earlier, quirks)
    + share_of(start + 100 * total(earlier, stat, :flat), amount(last, stat, :percent), quirks)
}

pub spec fn ordered(stat: Stat, start: Int, bonuses: [Bonus], quirks: Quirks) -> Int {
  opaque

  plain = start + 100 * total(bonuses, stat, :flat)
  value = (100 * plain + running_shares(start, stat, bonuses, quirks)).floor_div(10_000)
  if quirks.wrap { value.floor_mod(256) } else { max(value, 0) }
}

pub spec fn start_of(stat: Stat, base: Attributes, sheet: Sheet, quirks: Quirks) -> Int {
  match stat {
    :might => 100 * base.might
    :agility => 100 * base.agility
    :vigor => 100 * base.vigor
    :wit => 100 * base.wit
    :health => kept(150 * sheet.get(:vigor), quirks) + kept(50 * sheet.get(:might), quirks)
    :mana => kept(150 * sheet.get(:wit), quirks) + kept(25 * sheet.get(:vigor), quirks)
    :attack => kept(75 * sheet.get(:might), quirks) + kept(25 * sheet.get(:agility), quirks)
    :dodge => kept(50 * sheet.get(:agility), quirks) + kept(25 * sheet.get(:wit), quirks)
    :defense => kept(50 * sheet.get(:dodge), quirks) + kept(25 * sheet.get(:vigor), quirks)
  }
}

pub spec fn kept(hundredths: Int, quirks: Quirks) -> Int {
  if quirks.rounding { hundredths / 100 * 100 } else { hundredths }
}

pub spec fn is_unordered(stat: Stat, loadout: Loadout, sheet: Sheet, quirks: Quirks) -> Bool {
  start = start_of(stat, loadout.base, sheet, quirks)
  sheet.get(stat) == unordered(stat, start, loadout.bonuses, quirks)
}

pub spec fn is_ordered(stat: Stat, loadout: Loadout, sheet: Sheet, quirks: Quirks) -> Bool {
  start = start_of(stat, loadout.base, sheet, quirks)
  sheet.get(stat) == ordered(stat, start, loadout.bonuses, quirks)
}

// Swapping two rings reorders their bonuses, and with slot order off, no reordering matters.
pub proof fn order_is_ignored(a: Loadout, b: Loadout, quirks: Quirks) {
  require not quirks.order
  require a.base == b.base and is_permutation(a.bonuses, b.bonuses)
  claim a.sheet(quirks) == b.sheet(quirks)

  prove every stat: Stat, start: Int {
    unordered(stat, start, a.bonuses, quirks) == unordered(stat, start, b.bonuses, quirks)
  } by {
    order_is_ignored_by_one(stat, start, a.bonuses, b.bonuses, quirks)
  }
}

proof fn order_is_ignored_by_one(stat: Stat, start: Int, a: [Bonus], b: [Bonus], quirks: Quirks) {
  require is_permutation(a, b)
  claim unordered(stat, start, a, quirks) == unordered(stat, start, b, quirks)
}

// The next four functions are a transcription of `eq_stack` in legacy/equip.c.
pub spec fn byte(value: Int) -> Int { value.floor_mod(256) }

pub spec fn old_start(stat: Stat, base: Attributes, sheet: Sheet) -> Int {
  match stat {
    :might => base.might
    :agility => base.agility
    :vigor => base.vigor
    :wit => base.wit
    :health => sheet.get(:vigor) * 3 / 2 + sheet.get(:might) / 2
    :mana => sheet.get(:wit) * 3 / 2 + sheet.get(:vigor) / 4
    :attack => sheet.get(:might) * 3 / 4 + sheet.get(:agility) / 4
    :dodge => sheet.get(:agility) / 2 + sheet.get(:wit) / 4
    :defense => sheet.get(:dodge) / 2 + sheet.get(:vigor) / 4
  }
}

pub spec fn old_plain(stat: Stat, start: Int, bonuses: [Bonus]) -> Int {
  last = bonuses.last() else return byte(start)
  plain = old_plain(stat, start, bonuses[..bonuses.size - 1])
  if last.stat == stat and last.kind == :flat { byte(plain + last.amount) } else { plain }
}

pub spec fn old_value(stat: Stat, start: Int, bonuses: [Bonus]) -> Int {
  last = bonuses.last() else return byte(start)
  earlier = bonuses[..bonuses.size - 1]
  value = old_value(stat, start, earlier)
  if last.stat != stat { return value }
  if last.kind == :flat { return byte(value + last.amount) }
  byte(value + old_plain(stat, start, earlier) * last.amount / 100)
}

pub spec fn is_old(stat: Stat, loadout: Loadout, sheet: Sheet) -> Bool {
  sheet.get(stat) == old_value(stat, old_start(stat, loadout.base, sheet), loadout.bonuses)
}

// In the old game, a bonus can wrap a statistic around to almost nothing.
pub proof fn a_bonus_never_hurts(before: Loadout, after: Loadout, extra: Bonus) {
  require extra.amount >= 0
  require after.base == before.base and is_permutation(after.bonuses, before.bonuses + [extra])
  claim every stat: Stat {
    after.sheet(all_off).get(stat) >= before.sheet(all_off).get(stat)
  }

  more_never_hurts(before, after)
}

// A bonus that becomes active may push out a lower one of its group.
pub proof fn taking_over_never_hurts(before: Loadout, after: Loadout, lower: Bonus, higher: Bonus) {
  require higher.stat == lower.stat and higher.kind == lower.kind and higher.amount >= lower.amount
  require after.base == before.base
  require is_permutation(after.bonuses + [lower], before.bonuses + [higher])
  claim every stat: Stat {
    after.sheet(all_off).get(stat) >= before.sheet(all_off).get(stat)
  }

  more_never_hurts(before, after)
}

spec fn no_total_drops(before: [Bonus], after: [Bonus]) -> Bool {
  every stat: Stat, kind: BonusKind { total(before, stat, kind) <= total(after, stat, kind) }
}

proof fn more_never_hurts(before: Loadout, after: Loadout) {
  require after.base == before.base and no_total_drops(before.bonuses, after.bonuses)
  claim every stat: Stat {
    after.sheet(all_off).get(stat) >= before.sheet(all_off).get(stat)
  }

  // Each statistic is taken in turn, since it relies on those before it.
  a = before.sheet(all_off)
  b = after.sheet(all_off)
  carries_over(:might, before, after, a, b)
  carries_over(:agility, before, after, a, b)
  carries_over(:vigor, before, after, a, b)
  carries_over(:wit, before, after, a, b)
  carries_over(:health, before, after, a, b)
  carries_over(:mana, before, after, a, b)
  carries_over(:attack, before, after, a, b)
  carries_over(:dodge, before, after, a, b)
  carries_over(:defense, before, after, a, b)
}

proof fn carries_over(stat: Stat, before: Loadout, after: Loadout, a: Sheet, b: Sheet) {
  require no_total_drops(before.bonuses, after.bonuses)
  require is_unordered(stat, before, a, all_off) and is_unordered(stat, after, b, all_off)
  require start_of(stat, before.base, a, all_off) <= start_of(stat, after.base, b, all_off)
  claim a.get(stat) <= b.get(stat)

  low = start_of(stat, before.base, a, all_off)
  high = start_of(stat, after.base, b, all_off)
  one_never_drops(stat, low, high, before.bonuses, after.bonuses)
}

proof fn one_never_drops(stat: Stat, low: Int, high: Int, before: [Bonus], after: [Bonus]) {
  require no_total_drops(before, after)
  claim if low <= high {
    unordered(stat, low, before, all_off) <= unordered(stat, high, after, all_off)
  }

  prove total(before, stat, :flat) <= total(after, stat, :flat)
  prove total(before, stat, :percent) <= total(after, stat, :percent)

  // Each side is a product of two factors, and neither factor has dropped.
  fixed_formula(stat, low, before)
  fixed_formula(stat, high, after)
}

// With every quirk off, the stacking is the formula that README.md gives.
pub proof fn fixed_formula(stat: Stat, start: Int, bonuses: [Bonus]) {
  claim unordered(stat, start, bonuses, all_off)
    == max(start + 100 * total(bonuses, stat, :flat), 0)
      * max(100 + total(bonuses, stat, :percent), 0) / 10_000

  shares_add_up(start + 100 * total(bonuses, stat, :flat), stat, bonuses)
}

proof fn shares_add_up(plain: Int, stat: Stat, bonuses: [Bonus]) {
  claim shares_of(plain, stat, bonuses, all_off) == max(plain, 0) * total(bonuses, stat, :percent)

  if not bonuses.is_empty() { shares_add_up(plain, stat, bonuses[..bonuses.size - 1]) }
}
