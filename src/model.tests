// The game's rules as README.md and NOTES.md give them, written plainly for the other tests to
// compare with. It calls neither the C code nor the rewrite, and has to stay that way.

import ./equipment { Character, Condition, Effect, Item, Slot }

// An effect, and where the character has it.
pub data Placed { slot: Slot, position: Size, effect: Effect }

fn item_with_level(character: Character, slot: Slot) -> Item? {
  item = try character.gear[Int(slot)]
  if item.level <= character.level { item } else { none }
}

fn working_item(character: Character, slot: Slot) -> Item? {
  if slot == :shield and item_with_level(character, :weapon)?.kind == :two_handed { return none }
  item_with_level(character, slot)
}

fn pieces_worn(character: Character, item: Item) -> Int {
  if item.set is none { return 0 }
  Slot.all.count(slot => working_item(character, slot) is some(other) and other.set == item.set)
}

fn holds(when: Condition, character: Character) -> Bool {
  match when {
    :always => true
    :day => not character.is_night
    :night => character.is_night
    :wounded => character.is_wounded
  }
}

fn compete(a: Effect, b: Effect) -> Bool {
  a.group is not none and a.group == b.group and a.stat == b.stat and a.kind == b.kind
}

// Returns the active effects, in slot order.
pub fn active(character: Character) -> List<Placed> {
  var active = List<Placed>()
  for slot in Slot.all {
    item = working_item(character, slot) else continue
    for position, effect in item.effects {
      if not holds(effect.when, character) { continue }
      if pieces_worn(character, item) < effect.pieces { continue }

      // An effect takes over its group only if it's higher, so the first wins a tie.
      if active.find_where(earlier => compete(earlier.effect, effect)) is some(at) {
        if active[at].effect.amount >= effect.amount { continue }
        _ = active.remove(at)
      }

      active.push(Placed { slot, position, effect })
    }
  }

  active
}
