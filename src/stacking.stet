// The rewrite of the old module's stacking, in which each quirk can be switched off.
//
// To keep fractions exact, a statistic is counted in hundredths until it's finished, and a
// percentage of it in ten-thousandths.

import ./equipment { Amount, Attributes, BonusKind, Sheet, Stat }
import ./stacking_rules as rules

// One point of a statistic, in hundredths.
pub const point = 100

// With wraparound on, values repeat after this many points.
pub const wrap_period = 256

pub type Quirk = wrap | rounding | order

// Which quirks are on.
pub data Quirks {
  wrap: Bool,      // Values are kept in a byte.
  rounding: Bool,  // Each share of a value loses its fraction at once.
  order: Bool,     // A percentage misses the flat bonuses that come after it.
}

pub const all_on = Quirks { wrap: true, rounding: true, order: true }
pub const all_off = Quirks { wrap: false, rounding: false, order: false }

pub fn Quirks.has(self, quirk: Quirk) -> Bool {
  match quirk {
    :wrap => @wrap
    :rounding => @rounding
    :order => @order
  }
}

pub fn Quirks.without(self, quirk: Quirk) -> Quirks {
  claim every other: Quirk { result.has(other) == (@has(other) and other != quirk) }

  match quirk {
    :wrap => Quirks { ..self, wrap: false }
    :rounding => Quirks { ..self, rounding: false }
    :order => Quirks { ..self, order: false }
  }
}

// What's left of an effect once it has been selected.
pub data Bonus { stat: Stat, kind: BonusKind, amount: Amount }

// A character has eight slots, and an item has up to eight effects.
const max_bonuses = 64

pub type Bonuses = List<Bonus> where it.size <= max_bonuses

// No statistic starts above this many hundredths, which leaves its percentages room in an Int.
const max_start = 10_000_000_000_000

// A character's attributes, and its active bonuses in slot order.
pub data Loadout { base: Attributes, bonuses: Bonuses }

pub fn Loadout.sheet(self, quirks: Quirks) -> Sheet {
  claim never panics
  claim every stat: Stat { result.get(stat) >= 0 }
  claim if quirks == all_on {
    every stat: Stat { rules.is_old(stat, self, result) }
  }

  claim if not quirks.order {
    every stat: Stat { rules.is_unordered(stat, self, result, quirks) }
  }

  claim if quirks.order {
    every stat: Stat { rules.is_ordered(stat, self, result, quirks) }
  }

  var sheet = Sheet { values: [0; 9] }
  for stat in Stat.all {
    start = starting_value(stat, @base, sheet, quirks)
    sheet.values[Int(stat)] = stack(stat, start, @bonuses, quirks)
  }

  sheet
}

// Returns a statistic before its own bonuses, in hundredths. It reads only the earlier statistics
// of the sheet.
pub fn starting_value(stat: Stat, base: Attributes, sheet: Sheet, quirks: Quirks) -> Int {
  claim result == rules.start_of(stat, base, sheet, quirks)
  claim if quirks.rounding { result == 100 * rules.old_start(stat, base, sheet) }

  match stat {
    :might => point * Int(base.might)
    :agility => point * Int(base.agility)
    :vigor => point * Int(base.vigor)
    :wit => point * Int(base.wit)
    :health => term(sheet, :vigor, 150, quirks) + term(sheet, :might, 50, quirks)
    :mana => term(sheet, :wit, 150, quirks) + term(sheet, :vigor, 25, quirks)
    :attack => term(sheet, :might, 75, quirks) + term(sheet, :agility, 25, quirks)
    :dodge => term(sheet, :agility, 50, quirks) + term(sheet, :wit, 25, quirks)
    :defense => term(sheet, :dodge, 50, quirks) + term(sheet, :vigor, 25, quirks)
  }
}

// Returns what one source gives to a derived statistic, in hundredths.
fn term(sheet: Sheet, source: Stat, percent: Int, quirks: Quirks) -> Int {
  exact = sheet.get(source) * percent
  if quirks.rounding { exact / point * point } else { exact }
}

// Applies a statistic's bonuses to its starting value, and returns the number for the sheet.
pub fn stack(stat: Stat, start: Int, bonuses: [Bonus], quirks: Quirks) -> Int {
  require 0 <= start <= max_start and bonuses.size <= max_bonuses
  claim never panics
  claim 0 <= result <= 7 * start + 50_000_000  // This keeps later starts within `max_start`.
  spec is_old = quirks == all_on and start % 100 == 0
  claim if is_old { result == rules.old_value(stat, start / 100, bonuses) }
  claim if not quirks.order { result == rules.unordered(stat, start, bonuses, quirks) }
  claim if quirks.order { result == rules.ordered(stat, start, bonuses, quirks) }

  plain = start + point * bonuses.sum(bonus => bonus.amount_for(stat, :flat))
  var plain_so_far = start, shares = 0
  for at, bonus in bonuses {
    invariant (plain_so_far - start).abs() <= at * 99_900
    invariant shares.abs() <= at * 999 * (start + 6_400_000)
    invariant plain_so_far == start + 100 * rules.total(bonuses[..at], stat, :flat)
    invariant if is_old { plain_so_far % 100 == 0 and shares % 10_000 == 0 }
    invariant if is_old {
      rules.byte(plain_so_far / 100) == rules.old_plain(stat, start / 100, bonuses[..at])
    }

    invariant if is_old {
      rules.byte(plain_so_far / 100 + shares / 10_000)
        == rules.old_value(stat, start / 100, bonuses[..at])
    }

    invariant if not quirks.order {
      shares == rules.shares_of(plain, stat, bonuses[..at], quirks)
    }

    invariant if quirks.order {
      shares == rules.running_shares(start, stat, bonuses[..at], quirks)
    }

    plain_so_far += point * bonus.amount_for(stat, :flat)
    basis = if quirks.order { plain_so_far } else { plain }
    shares += share(basis, bonus.amount_for(stat, :percent), quirks)
  }

  total = (100 * plain + shares).floor_div(10_000)
  if quirks.wrap { total.floor_mod(wrap_period) } else { max(total, 0) }
}

pub fn Bonus.amount_for(self, stat: Stat, kind: BonusKind) -> Amount {
  if @stat == stat and @kind == kind { @amount } else { 0 }
}

// Returns a percentage of `basis`, which is in hundredths, in ten-thousandths.
fn share(basis: Int, percent: Amount, quirks: Quirks) -> Int {
  claim if quirks == all_on and basis % 100 == 0 {
    result == 10_000 * (rules.byte(basis / 100) * percent / 100)
  }

  exact = stored(basis, quirks) * percent
  if quirks.rounding { exact / 10_000 * 10_000 } else { exact }
}

// A basis below 0 counts as 0, or else a penalty would raise the statistic.
pub fn stored(basis: Int, quirks: Quirks) -> Int {
  if quirks.wrap { basis.floor_mod(wrap_period * point) } else { max(basis, 0) }
}
