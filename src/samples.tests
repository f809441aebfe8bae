// Items and characters for the other tests.

import random
import ./adjustments { Role, Scope }
import ./equipment {
  Amount, Attributes, BonusKind, Character, Condition, Effect, Effects, Item, ItemKind, Name, Slot,
  Stat,
}
import ./game { Build, Game }
import ./stacking { Quirks }

// All eight ways to switch the quirks on and off.
pub const quirk_choices = [true, false].flat_map(wrap => {
  [true, false].flat_map(rounding => [true, false].map(order => Quirks { wrap, rounding, order }))
})

pub fn flat(stat: Stat, amount: Amount) -> Effect { Effect { stat, amount } }

pub fn percent(stat: Stat, amount: Amount) -> Effect { Effect { stat, kind: :percent, amount } }

pub fn item(effects: Effects) -> Item { Item { name: "Trinket", kind: :ring, effects } }

pub fn named(name: Name, effects: Effects) -> Item { Item { ..item(effects), name } }

// Returns a character of level 10, each of whose attributes is `attribute`.
pub fn wearing(gear: [(Slot, Item)], attribute: u8 = 10) -> Character {
  base = Attributes { might: attribute, agility: attribute, vigor: attribute, wit: attribute }
  var character = Character { level: 10, base, gear: [none; 8] }
  for (slot, worn) in gear { character.gear[Int(slot)] = worn }
  character
}

// With attributes of 32, mana starts at 56, and nothing is rounded.
pub fn build(gear: [(Slot, Item)]) -> Build { Build { name: "Ann", character: wearing(gear, 32) } }

pub const favorite = Role.favorite(:every_state)

// Returns the roles of builds of which just one is a favorite, and none is protected.
pub fn favoring(builds: [Build], chosen: Size = 0, scope: Scope = :every_state) -> List<Role> {
  List.filled_by(builds.size, at => if at == chosen { Role.favorite(scope) } else { Role.other })
}

// There are few names, so that sets fill up and groups compete.
fn random_name(edit rng: random.Rng) -> Name? {
  match rng.below(4) {
    0 => "Owl"
    1 => "Fox"
    else => none
  }
}

// `reach` is the largest amount, up or down. A small one makes ties likely.
pub fn random_item(edit rng: random.Rng, reach: Amount) -> Item {
  var effects = List<Effect>()
  for _ in 0..rng.below(9) {
    effects.push(Effect {
      stat: Stat.all[rng.below(9)],
      kind: BonusKind.all[rng.below(2)],
      amount: rng.below(2 * reach + 1) - reach,
      when: if rng.below(2) == 0 { :always } else { Condition.all[rng.below(4)] },
      pieces: if rng.below(4) == 0 { u8(rng.below(4)) } else { 0 },
      group: random_name(edit rng),
    })
  }

  name = "Trinket {rng.below(1 << 40)}"
  Item { ..item(effects), name, level: u8(rng.below(12)), set: random_name(edit rng) }
}

fn random_attributes(edit rng: random.Rng) -> Attributes {
  Attributes {
    might: u8(rng.below(256)),
    agility: u8(rng.below(256)),
    vigor: u8(rng.below(256)),
    wit: u8(rng.below(256)),
  }
}

pub fn random_character(edit rng: random.Rng, reach: Amount) -> Character {
  var character = Character {
    level: 10,
    base: random_attributes(edit rng),
    is_night: rng.below(2) == 0,
    is_wounded: rng.below(2) == 0,
    gear: [none; 8],
  }

  for edit worn in character.gear {
    if rng.below(4) > 0 { worn = random_item(edit rng, reach) }
  }

  character
}

// What one game's items draw from. Some games have just one statistic or one name, so that groups
// are crowded and a set can fill every slot.
data Theme { stats: List<Stat>, names: List<Name?>, level: u8, reach: Amount }

fn one_of<T: Copy>(edit rng: random.Rng, choices: [T]) -> T { choices[rng.below(choices.size)] }

fn Theme.item(self, edit rng: random.Rng, name: Name, kind: ItemKind) -> Item {
  set = one_of(edit rng, @names)
  var effects = List<Effect>()
  for _ in 0..rng.between(0, 8) {
    effects.push(Effect {
      stat: one_of(edit rng, @stats),
      kind: one_of(edit rng, BonusKind.all),
      amount: rng.between(-@reach, @reach),
      when: if rng.chance(0.5) { :always } else { one_of(edit rng, Condition.all) },
      pieces: if set is not none and rng.chance(0.3) { u8(rng.between(1, 9)) } else { 0 },
      group: if rng.chance(0.5) { one_of(edit rng, @names) } else { none },
    })
  }

  level = one_of(edit rng, [0, 0, 0, @level, @level + 1])
  Item { name, kind, level, set, effects }
}

fn Theme.character(self, edit rng: random.Rng, items: [Item]) -> Character {
  var character = Character {
    level: one_of(edit rng, [0, @level, @level, @level + 1, 255]),
    base: random_attributes(edit rng),
    is_night: rng.chance(0.5),
    is_wounded: rng.chance(0.5),
    gear: [none; 8],
  }

  for slot in Slot.all {
    fitting = items.filter(item => equipment.fits(item.kind, slot))
    if rng.chance(0.85) { character.gear[Int(slot)] = one_of(edit rng, fitting) }
  }

  character
}

// Returns a valid game, whose six builds share two items of each kind. Its names are nearly alike,
// and its levels are just at or just short of what the items need.
pub fn random_game(edit rng: random.Rng, reach: Amount) -> Game {
  names: List<Name?> = ["Owl", "Owls", "owl", none]
  stat_count = rng.between(1, 9)
  name_count = rng.between(1, 4)
  theme = Theme {
    stats: rng.sample(Stat.all, stat_count),
    names: rng.sample(names, name_count),
    level: u8(rng.below(255)),
    reach,
  }

  var items = List<Item>(), builds = List<Build>()
  for kind in ItemKind.all {
    for number in 1..=2 {
      items.push(theme.item(edit rng, "{kind.name}{number}", kind))
    }
  }

  for name in ["Ann", "Bo", "Cy", "Di", "Ed", "Flo"] {
    builds.push(Build { name, character: theme.character(edit rng, items) })
  }

  Game { items: Map.of(items, item => (item.name, item)), builds }
}

// Returns a character of each generator's kind: the builds of a game, and one that wears any items.
pub fn random_characters(edit rng: random.Rng, reach: Amount) -> List<Character> {
  random_game(edit rng, reach).builds.map(build => build.character)
    + [random_character(edit rng, reach)]
}

// Returns up to three modest effects, some with a condition.
pub fn ordinary_effects(edit rng: random.Rng) -> Effects {
  var effects = List<Effect>()
  for _ in 0..rng.between(0, 3) {
    effects.push(Effect {
      stat: Stat.all[rng.below(9)],
      kind: BonusKind.all[rng.below(2)],
      amount: rng.between(-10, 40),
      when: if rng.chance(0.4) { :always } else { Condition.all[rng.below(4)] },
    })
  }

  effects
}

// Returns a game whose six builds each fill about six slots, from three ordinary items of each
// kind.
pub fn ordinary_game(edit rng: random.Rng) -> Game {
  var items = List<Item>(), builds = List<Build>()
  for kind in ItemKind.all.filter(kind => kind != :two_handed) {
    for number in 1..=3 {
      items.push(Item { name: "{kind.name}{number}", kind, effects: ordinary_effects(edit rng) })
    }
  }

  for name in ["Ann", "Bo", "Cy", "Di", "Ed", "Flo"] {
    var character = Character {
      ..wearing([]),
      is_night: rng.chance(0.5),
      is_wounded: rng.chance(0.5),
    }

    base = List.filled_by(4, _ => u8(rng.between(10, 100)))
    character.base = Attributes { might: base[0], agility: base[1], vigor: base[2], wit: base[3] }
    for slot in Slot.all {
      fitting = items.filter(item => equipment.fits(item.kind, slot))
      if rng.chance(0.75) { character.gear[Int(slot)] = one_of(edit rng, fitting) }
    }

    builds.push(Build { name, character })
  }

  Game { items: Map.of(items, item => (item.name, item)), builds }
}
