// The game's rules as README.md and NOTES.md give them, written plainly for the other tests to
// compare with. It calls neither the C code nor the rewrite, and has to stay that way.

import ./equipment { Character, Condition, Effect, Item, Sheet, Slot, Stat }
import ./stacking { Quirks }

// An effect, and where the character has it.
pub data Placed { slot: Slot, position: Size, effect: Effect }

fn item_with_level(character: Character, slot: Slot) -> Item? {
  item = try character.gear[Int(slot)]
  if item.level <= character.level { item } else { none }
}

fn working_item(character: Character, slot: Slot) -> Item? {
  if slot == :shield and item_with_level(character, :weapon)?.kind == :two_handed { return none }
  item_with_level(character, slot)
}

fn pieces_worn(character: Character, item: Item) -> Int {
  if item.set is none { return 0 }
  Slot.all.count(slot => working_item(character, slot) is some(other) and other.set == item.set)
}

fn holds(when: Condition, character: Character) -> Bool {
  match when {
    :always => true
    :day => not character.is_night
    :night => character.is_night
    :wounded => character.is_wounded
  }
}

fn compete(a: Effect, b: Effect) -> Bool {
  a.group is not none and a.group == b.group and a.stat == b.stat and a.kind == b.kind
}

// Returns the active effects, in slot order.
pub fn active(character: Character) -> List<Placed> {
  var active = List<Placed>()
  for slot in Slot.all {
    item = working_item(character, slot) else continue
    for position, effect in item.effects {
      if not holds(effect.when, character) { continue }
      if pieces_worn(character, item) < effect.pieces { continue }

      // An effect takes over its group only if it's higher, so the first wins a tie.
      if active.find_where(earlier => compete(earlier.effect, effect)) is some(at) {
        if active[at].effect.amount >= effect.amount { continue }
        _ = active.remove(at)
      }

      active.push(Placed { slot, position, effect })
    }
  }

  active
}

pub fn sheet(character: Character, quirks: Quirks) -> Sheet {
  effects = active(character).map(placed => placed.effect)
  var values = [0; 9]
  for at, stat in Stat.all { values[at] = value(stat, character, effects, quirks) }
  Sheet { values }
}

// Returns the character by day and then by night, each unhurt and then wounded.
pub fn in_every_state(character: Character) -> List<Character> {
  [(false, false), (false, true), (true, false), (true, true)].map(
    ((is_night, is_wounded)) => Character { ..character, is_night, is_wounded }
  )
}

pub fn sheets(character: Character, quirks: Quirks) -> List<Sheet> {
  in_every_state(character).map(moment => sheet(moment, quirks))
}

// Every fraction in a derived statistic is some number of quarters.
fn terms_in_quarters(
  stat: Stat,
  character: Character,
  effects: [Effect],
  quirks: Quirks,
) -> List<Int> {
  sources: List<(Int, Stat)> = match stat {
    :might => return [4 * Int(character.base.might)]
    :agility => return [4 * Int(character.base.agility)]
    :vigor => return [4 * Int(character.base.vigor)]
    :wit => return [4 * Int(character.base.wit)]
    :health => [(6, :vigor), (2, :might)]
    :mana => [(6, :wit), (1, :vigor)]
    :attack => [(3, :might), (1, :agility)]
    :dodge => [(2, :agility), (1, :wit)]
    :defense => [(2, :dodge), (1, :vigor)]
  }

  sources.map(((quarters, source)) => quarters * value(source, character, effects, quirks))
}

fn value(stat: Stat, character: Character, effects: [Effect], quirks: Quirks) -> Int {
  start = terms_in_quarters(stat, character, effects, quirks).sum(term => rounded(term, 4, quirks))
  own = effects.filter(effect => effect.stat == stat)

  // A percentage of a quarter is a 400th.
  var total = 100 * (start + 4 * flat_total(own))
  for at, effect in own {
    if effect.kind != :percent { continue }
    basis = start + 4 * flat_total(if quirks.order { own[..at] } else { own[..] })
    total += rounded(in_range(basis, 4, quirks) * effect.amount, 400, quirks)
  }

  in_range(total, 400, quirks) / 400
}

fn flat_total(effects: [Effect]) -> Int {
  effects.filter(effect => effect.kind == :flat).sum(effect => Int(effect.amount))
}

// In these two, the number is counted in parts, of which `whole` make 1.
fn rounded(parts: Int, whole: Int, quirks: Quirks) -> Int {
  if quirks.rounding { parts.sign() * (parts.abs() - parts.abs() % whole) } else { parts }
}

fn in_range(parts: Int, whole: Int, quirks: Quirks) -> Int {
  if quirks.wrap { parts.floor_mod(256 * whole) } else { max(parts, 0) }
}
