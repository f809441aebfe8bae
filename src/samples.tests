// Items and characters for the other tests.

import ./equipment { Amount, Attributes, Character, Effect, Effects, Item, Slot, Stat }

pub fn flat(stat: Stat, amount: Amount) -> Effect { Effect { stat, amount } }

pub fn percent(stat: Stat, amount: Amount) -> Effect { Effect { stat, kind: :percent, amount } }

pub fn item(effects: Effects) -> Item { Item { name: "Trinket", kind: :ring, effects } }

// Returns a character of level 10, each of whose attributes is `attribute`.
pub fn wearing(gear: [(Slot, Item)], attribute: u8 = 10) -> Character {
  base = Attributes { might: attribute, agility: attribute, vigor: attribute, wit: attribute }
  var character = Character { level: 10, base, gear: [none; 8] }
  for (slot, worn) in gear { character.gear[Int(slot)] = worn }
  character
}
