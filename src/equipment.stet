// The game's vocabulary: statistics, items and the characters who wear them.

import json { Json }

// The first four are a character's own. Each of the rest is derived from some that come before it.
pub type Stat = might | agility | vigor | wit | health | mana | attack | dodge | defense

// These are in the order in which the old module visits them.
pub type Slot = weapon | shield | head | body | left_ring | right_ring | amulet | feet

pub type ItemKind = weapon | two_handed | shield | head | body | ring | amulet | feet
pub type BonusKind = flat | percent
pub type Condition = always | day | night | wounded

// These are the limits of the old module's item records.
pub const max_amount = 999
pub const max_effects = 8

pub type Amount = Int where -max_amount <= it <= max_amount
pub type Effects = List<Effect> where it.size <= max_effects, "can't have more than 8 effects"

// Names are printed in tables, and are passed to C as strings that end at a zero byte.
pub type Name = Text where is_name(it), "can't be blank or have a control character"

fn is_name(text: Str) -> Bool {
  not text.is_blank() and not text.chars.any(char => char.is_unsafe_to_print())
}

pub data Effect {
  stat: Stat,
  kind: BonusKind = :flat,
  amount: Amount,
  when: Condition = :always,
  pieces: u8 = 0,       // how many items of its item's set have to be worn
  group: Name? = none,  // only the highest in a group is active
}

pub data Item {
  name: Name,
  kind: ItemKind,
  level: u8 = 0,  // the lowest level at which it works
  set: Name? = none,
  effects: Effects = [],
}

pub data Attributes { might: u8, agility: u8, vigor: u8, wit: u8 }

pub Item is Json
pub Attributes is Json

pub data Character {
  level: u8,
  base: Attributes,
  is_night: Bool = false,
  is_wounded: Bool = false,
  gear: [Item?; 8],  // one for each Slot
}

// A build is its character in each of four states, whichever one it was saved in.
pub data State { is_night: Bool, is_wounded: Bool }

// These are in the order in which they're reported.
pub const states = [
  State { is_night: false, is_wounded: false },
  State { is_night: false, is_wounded: true },
  State { is_night: true, is_wounded: false },
  State { is_night: true, is_wounded: true },
]

claim every state: State { states.has(state) }

// Which parts of the state make a difference to something.
pub data Variation { by_time: Bool, by_wounds: Bool }

// There's a value for each of `states`.
pub fn Variation.of<T: Equal>(values: [T]) -> Variation {
  require values.size == states.size

  Variation {
    by_time: values[0] != values[2] or values[1] != values[3],
    by_wounds: values[0] != values[1] or values[2] != values[3],
  }
}

// Says whether the state differs from an earlier one only in parts that make no difference.
pub fn Variation.is_repeat(self, state: State) -> Bool {
  (state.is_night and not @by_time) or (state.is_wounded and not @by_wounds)
}

pub fn Character.state(self) -> State { State { is_night: @is_night, is_wounded: @is_wounded } }

pub fn Character.in_state(self, state: State) -> Character {
  Character { ..self, is_night: state.is_night, is_wounded: state.is_wounded }
}

pub fn Character.item_named(self, name: Str) -> read Item? {
  for worn in @gear {
    if worn is some(item) and item.name == name { return item }
  }

  none
}

pub fn Character.wears(self, name: Str) -> Bool { @item_named(name) is not none }

pub table fits(kind: ItemKind, slot: Slot) -> Bool {
  :weapon or :two_handed | :weapon                   => true
  :shield                | :shield                   => true
  :head                  | :head                     => true
  :body                  | :body                     => true
  :ring                  | :left_ring or :right_ring => true
  :amulet                | :amulet                   => true
  :feet                  | :feet                     => true
  _                      | _                         => false
}

// A value for each Stat.
pub data Sheet { values: [Int; 9] }

pub fn Sheet.get(self, stat: Stat) -> Int { @values[Int(stat)] }
