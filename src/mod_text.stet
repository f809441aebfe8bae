// Makes changes in the text of a game file.

import json { Tree }
import ./adjustment_rules as rules
import ./adjustments { Change, adjusted, adjusted_item }
import ./equipment { Condition }
import ./game { Build, Game }
import ./stacking { Bonus }

// The new text wasn't read back as the changed game.
pub data Garbled {}

// Returns `source` with the changes made, and a line for each field. `loaded` is the game in it.
// The JSON itself is edited, so that the fields stay as their author wrote and ordered them.
pub fn with_changes(source: [u8], loaded: Game, changes: [Change]) -> Text {
  claim if succeeds {
    any Game.parse(given) returned written {
      given == result.bytes and rules.is_adjusted_game(written, loaded, changes)
    }
  }

  var tree = json.parse(source).tree() catch _ { fail Garbled {} }
  for change in changes { make(change, loaded, edit tree) }

  text = json.pretty(tree.json()) + "\n"
  written = Game.parse(text) catch _ { fail Garbled {} }
  if not is_adjusted_game(written, loaded, changes) { fail Garbled {} }
  text
}

fn make(change: Change, loaded: Game, edit tree: Tree) {
  item = "{loaded.position_of(change.item)}"
  is_made = match change.action {
    :retune(position, amount) =>
      tree.put_at(["items", item, "effects", "{position}", "amount"], json.from_int(amount))
    :add(bonus, when) => tree.push_at(["items", item, "effects"], new_effect(bonus, when))
  }

  if not is_made { fail Garbled {} }
}

// Leaves out the fields that have their default values.
fn new_effect(bonus: Bonus, when: Condition) -> Tree {
  var fields: List<(Str, Tree)> = [("stat", json.from_text(bonus.stat.name))]
  if bonus.kind != :flat { fields.push(("kind", json.from_text(bonus.kind.name))) }
  fields.push(("amount", json.from_int(bonus.amount)))
  if when != :always { fields.push(("when", json.from_text(when.name))) }
  json.from_members(fields)
}

fn is_adjusted_game(now: Game, was: Game, changes: [Change]) -> Bool {
  claim if result { rules.is_adjusted_game(now, was, changes) }

  now.items.values() == was.items.values().map(item => adjusted_item(item, changes))
    and now.builds == was.builds.map(build => {
      Build { ..build, character: adjusted(build.character, changes) }
    })
}
