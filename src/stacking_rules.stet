// What's proved about the stacking. Nothing here runs, and the spec functions call none of the
// code that they describe.

import ./equipment { Attributes, BonusKind, Sheet, Stat }
import ./stacking { Bonus, Loadout, Quirks }

pub spec fn amount(bonus: Bonus, stat: Stat, kind: BonusKind) -> Int {
  if bonus.stat == stat and bonus.kind == kind { bonus.amount } else { 0 }
}

pub spec fn total(bonuses: [Bonus], stat: Stat, kind: BonusKind) -> Int {
  bonuses.sum(bonus => amount(bonus, stat, kind))
}

// With slot order off, every percentage is taken of the same `plain` value.
pub spec fn shares_of(plain: Int, stat: Stat, bonuses: [Bonus], quirks: Quirks) -> Int {
  bonuses.sum(bonus => share_of(plain, amount(bonus, stat, :percent), quirks))
}

pub spec fn share_of(plain: Int, percent: Int, quirks: Quirks) -> Int {
  exact = (if quirks.wrap { plain.floor_mod(25_600) } else { max(plain, 0) }) * percent
  if quirks.rounding { exact / 10_000 * 10_000 } else { exact }
}

pub spec fn unordered(stat: Stat, start: Int, bonuses: [Bonus], quirks: Quirks) -> Int {
  opaque

  plain = start + 100 * total(bonuses, stat, :flat)
  value = (100 * plain + shares_of(plain, stat, bonuses, quirks)).floor_div(10_000)
  if quirks.wrap { value.floor_mod(256) } else { max(value, 0) }
}

pub spec fn start_of(stat: Stat, base: Attributes, sheet: Sheet, quirks: Quirks) -> Int {
  match stat {
    :might => 100 * base.might
    :agility => 100 * base.agility
    :vigor => 100 * base.vigor
    :wit => 100 * base.wit
    :health => kept(150 * sheet.get(:vigor), quirks) + kept(50 * sheet.get(:might), quirks)
    :mana => kept(150 * sheet.get(:wit), quirks) + kept(25 * sheet.get(:vigor), quirks)
    :attack => kept(75 * sheet.get(:might), quirks) + kept(25 * sheet.get(:agility), quirks)
    :dodge => kept(50 * sheet.get(:agility), quirks) + kept(25 * sheet.get(:wit), quirks)
    :defense => kept(50 * sheet.get(:dodge), quirks) + kept(25 * sheet.get(:vigor), quirks)
  }
}

pub spec fn kept(hundredths: Int, quirks: Quirks) -> Int {
  if quirks.rounding { hundredths / 100 * 100 } else { hundredths }
}

pub spec fn is_unordered(stat: Stat, loadout: Loadout, sheet: Sheet, quirks: Quirks) -> Bool {
  start = start_of(stat, loadout.base, sheet, quirks)
  sheet.get(stat) == unordered(stat, start, loadout.bonuses, quirks)
}

// Swapping two rings reorders their bonuses, and with slot order off, no reordering matters.
pub proof fn order_is_ignored(a: Loadout, b: Loadout, quirks: Quirks) {
  require not quirks.order
  require a.base == b.base and is_permutation(a.bonuses, b.bonuses)
  claim a.sheet(quirks) == b.sheet(quirks)

  prove every stat: Stat, start: Int {
    unordered(stat, start, a.bonuses, quirks) == unordered(stat, start, b.bonuses, quirks)
  } by {
    order_is_ignored_by_one(stat, start, a.bonuses, b.bonuses, quirks)
  }
}

proof fn order_is_ignored_by_one(stat: Stat, start: Int, a: [Bonus], b: [Bonus], quirks: Quirks) {
  require is_permutation(a, b)
  claim unordered(stat, start, a, quirks) == unordered(stat, start, b, quirks)

  permutation_sum(a, b, bonus => amount(bonus, stat, :flat))
  plain = start + 100 * total(a, stat, :flat)
  permutation_sum(a, b, bonus => share_of(plain, amount(bonus, stat, :percent), quirks))
}

// The next four functions are a transcription of `eq_stack` in legacy/equip.c.
pub spec fn byte(value: Int) -> Int { value.floor_mod(256) }

pub spec fn old_start(stat: Stat, base: Attributes, sheet: Sheet) -> Int {
  match stat {
    :might => base.might
    :agility => base.agility
    :vigor => base.vigor
    :wit => base.wit
    :health => sheet.get(:vigor) * 3 / 2 + sheet.get(:might) / 2
    :mana => sheet.get(:wit) * 3 / 2 + sheet.get(:vigor) / 4
    :attack => sheet.get(:might) * 3 / 4 + sheet.get(:agility) / 4
    :dodge => sheet.get(:agility) / 2 + sheet.get(:wit) / 4
    :defense => sheet.get(:dodge) / 2 + sheet.get(:vigor) / 4
  }
}

pub spec fn old_plain(stat: Stat, start: Int, bonuses: [Bonus]) -> Int {
  last = bonuses.last() else return byte(start)
  plain = old_plain(stat, start, bonuses[..bonuses.size - 1])
  if last.stat == stat and last.kind == :flat { byte(plain + last.amount) } else { plain }
}

pub spec fn old_value(stat: Stat, start: Int, bonuses: [Bonus]) -> Int {
  last = bonuses.last() else return byte(start)
  earlier = bonuses[..bonuses.size - 1]
  value = old_value(stat, start, earlier)
  if last.stat != stat { return value }
  if last.kind == :flat { return byte(value + last.amount) }
  byte(value + old_plain(stat, start, earlier) * last.amount / 100)
}

pub spec fn is_old(stat: Stat, loadout: Loadout, sheet: Sheet) -> Bool {
  sheet.get(stat) == old_value(stat, old_start(stat, loadout.base, sheet), loadout.bonuses)
}
