// Reads a game file: the items, and the saved builds that wear them.

import json { Json }
import ./equipment { Attributes, Character, Item, Name, Slot }

pub data Build { name: Name, character: Character }

pub data Game { items: Map<Text, Item>, builds: List<Build> }

// Says what's wrong with a game file, or with a name that was looked up in it.
pub data Invalid { message: Text }

data GameFile { items: List<Item>, builds: List<SavedBuild> }

data SavedBuild {
  name: Name,
  level: u8,
  base: Attributes,
  night: Bool = false,
  wounded: Bool = false,
  wears: Map<Text, Text> = Map(),  // from a slot's name to an item's
}

GameFile is Json

pub fn Game.parse(source: [u8]) -> Game {
  file = json.decode_strict<GameFile>(source) catch e { fail Invalid { message: "{e}" } }
  var game = Game { items: Map(), builds: [] }
  for item in file.items {
    if game.items.has(item.name) { fail Invalid { message: "two items are named {item.name}" } }
    if item.set is none and item.effects.any(effect => effect.pieces > 0) {
      fail Invalid { message: "{item.name} has an effect that needs pieces, but is in no set" }
    }

    game.items[item.name] = item
  }

  var names = Set<Text>()
  for saved in file.builds {
    if names.has(saved.name) {
      fail Invalid { message: "two builds are named {saved.name}" }
    }

    names.add(saved.name)
    game.builds.push(Build { name: saved.name, character: equip(saved, game.items) })
  }

  game
}

fn equip(saved: SavedBuild, items: Map<Text, Item>) -> Character {
  var character = Character {
    level: saved.level,
    base: saved.base,
    is_night: saved.night,
    is_wounded: saved.wounded,
    gear: [none; 8],
  }

  for slot_name, item_name in saved.wears {
    slot = Slot.from_name(slot_name)
      else fail Invalid { message: "{saved.name}: there's no slot named {slot_name}" }
    item = items.get(item_name)
      else fail Invalid { message: "{saved.name}: there's no item named {item_name}" }
    if not equipment.fits(item.kind, slot) {
      fail Invalid { message: "{saved.name}: {item_name} doesn't fit the slot {slot_name}" }
    }

    character.gear[Int(slot)] = item
  }

  character
}

// Returns the position of a build in `builds`.
pub fn Game.find_build(self, name: Str) -> Size {
  @builds.find_where(build => build.name == name)
    else fail Invalid { message: "there's no build named {name}" }
}

// Returns the position in the file of an item that the game is known to have.
pub fn Game.position_of(self, item: Str) -> Int {
  @items.position(item) else panic("the game has no such item")
}
