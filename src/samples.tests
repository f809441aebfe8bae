// Items and characters for the other tests.

import random
import ./equipment {
  Amount, Attributes, BonusKind, Character, Condition, Effect, Effects, Item, Name, Slot, Stat,
}

pub fn flat(stat: Stat, amount: Amount) -> Effect { Effect { stat, amount } }

pub fn percent(stat: Stat, amount: Amount) -> Effect { Effect { stat, kind: :percent, amount } }

pub fn item(effects: Effects) -> Item { Item { name: "Trinket", kind: :ring, effects } }

// Returns a character of level 10, each of whose attributes is `attribute`.
pub fn wearing(gear: [(Slot, Item)], attribute: u8 = 10) -> Character {
  base = Attributes { might: attribute, agility: attribute, vigor: attribute, wit: attribute }
  var character = Character { level: 10, base, gear: [none; 8] }
  for (slot, worn) in gear { character.gear[Int(slot)] = worn }
  character
}

// There are few names, so that sets fill up and groups compete.
fn random_name(edit rng: random.Rng) -> Name? {
  match rng.below(4) {
    0 => "Owl"
    1 => "Fox"
    else => none
  }
}

// `reach` is the largest amount, up or down. A small one makes ties likely.
pub fn random_item(edit rng: random.Rng, reach: Amount) -> Item {
  var effects = List<Effect>()
  for _ in 0..rng.below(9) {
    effects.push(Effect {
      stat: Stat.all[rng.below(9)],
      kind: BonusKind.all[rng.below(2)],
      amount: rng.below(2 * reach + 1) - reach,
      when: if rng.below(2) == 0 { :always } else { Condition.all[rng.below(4)] },
      pieces: if rng.below(4) == 0 { u8(rng.below(4)) } else { 0 },
      group: random_name(edit rng),
    })
  }

  name = "Trinket {rng.below(1 << 40)}"
  Item { ..item(effects), name, level: u8(rng.below(12)), set: random_name(edit rng) }
}

pub fn random_character(edit rng: random.Rng, reach: Amount) -> Character {
  var character = Character {
    level: 10,
    base: Attributes {
      might: u8(rng.below(256)),
      agility: u8(rng.below(256)),
      vigor: u8(rng.below(256)),
      wit: u8(rng.below(256)),
    },
    is_night: rng.below(2) == 0,
    is_wounded: rng.below(2) == 0,
    gear: [none; 8],
  }

  for edit worn in character.gear {
    if rng.below(4) > 0 { worn = random_item(edit rng, reach) }
  }

  character
}
