// Makes the changes that `restore` prints, as a modder would who knows only what the lines say.

import /src/equipment { Amount, Condition, Effect, Item, Stat }
import /src/game { Game }
import ./report_model { effect_text }

pub fn follow(lines: [Text], saved: Game) -> Game {
  var modded = saved
  for line in lines {
    item = follow_line(line, modded) else panic("a modder can't follow {line}")
    put_item(edit modded, item)
  }

  modded
}

// Returns the item that a line names, with its change made.
fn follow_line(line: Str, modded: Game) -> Item? {
  words = line.words().list()
  var item = copy try modded.items.get(words[0])
  match words[1..] {
    ["new", "effect", number, amount, stat] =>
      item.effects.insert((try number.to_int()) - 1, try read_effect(amount, stat))
    ["new", "effect", number, amount, stat, "when", condition] => {
      effect = Effect {
        ..(try read_effect(amount, stat)),
        when: try Condition.from_name(condition),
      }

      item.effects.insert((try number.to_int()) - 1, effect)
    }
    ["effect", number, _, _, "->", amount, stat] => {
      edit effect = item.effects[(try number.to_int()) - 1]
      was = effect_text(effect)
      effect.amount = (try read_effect(amount, stat)).amount
      expect line == "{item.name} effect {number} {was} -> {effect_text(effect)}"
    }
    else => return none
  }

  item
}

// Reads a bonus such as "+5% might".
fn read_effect(amount: Str, stat: Str) -> Effect? {
  Effect {
    stat: try Stat.from_name(stat),
    kind: if amount.ends_with("%") { :percent } else { :flat },
    amount: try Amount.of(try amount.trim_suffix("%").to_int()),
  }
}

// Puts an item in the game, in place of the one with its name, and on everyone who wears that.
fn put_item(edit modded: Game, item: Item) {
  modded.items[item.name] = item
  for edit build in modded.builds {
    for edit worn in build.character.gear {
      if worn?.name == item.name { worn = item }
    }
  }
}
