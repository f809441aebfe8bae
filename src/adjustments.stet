// Changes to items, and the recheck that they have to pass before they're shown.

import ./adjustment_rules as rules
import ./equipment { Amount, Character, Effect, Item, Name, Sheet }
import ./game { Build }
import ./old_module { OldModule, select_loadout }
import ./stacking { Bonus, Quirks }

pub type Action = retune(position: Size, amount: Amount) | add(Bonus)

// A change applies to every copy of its item, on every build.
pub data Change { item: Name, action: Action }

pub fn adjusted(character: Character, changes: [Change]) -> Character {
  claim rules.is_adjusted(result, character, changes)

  var changed = character
  for edit worn in changed.gear {
    if edit worn is some(item) { adjust(edit item, changes) }
  }

  changed
}

fn adjust(edit item: Item, changes: [Change]) {
  claim rules.is_adjusted_item(item, old item, changes)

  for at, change in changes {
    invariant rules.is_adjusted_item(item, old item, changes[..at])

    if change.item == item.name { apply(change.action, edit item) }
  }
}

fn apply(action: Action, edit item: Item) {
  match action {
    :retune(position, amount) => item.effects[position].amount = amount
    :add(bonus) =>
      item.effects.push(Effect { stat: bonus.stat, kind: bonus.kind, amount: bonus.amount })
  }
}

// One build's sheet in the old module, and in the fixed game before and after the changes.
pub data Outcome { original: Sheet, before: Sheet, after: Sheet }

// Changes that have passed the recheck. Only `recheck` can make one.
pub type Proposal {
  pub readonly changes: List<Change>,
  pub readonly outcomes: List<Outcome>,  // one for each saved build
  pub readonly chosen: Size,
  pub readonly affected: List<Int>,  // positions in `outcomes`
}
  claim @chosen < @outcomes.size and @outcomes[@chosen].after == @outcomes[@chosen].original
  claim every at in @affected { 0 <= at < @outcomes.size }
  claim every at, outcome in @outcomes {
    @affected.has(at) == (at != @chosen and outcome.after != outcome.before)
  }

pub data NotRestored {}

// Works out every saved build from scratch. That includes the selection, since a new amount can
// change which effect of a group is active.
pub fn recheck(builds: [Build], chosen: Size, changes: [Change], quirks: Quirks) -> Proposal {
  require chosen < builds.size
  claim if succeeds {
    result.outcomes.size == builds.size and result.chosen == chosen and result.changes == changes
  }

  outcomes = builds.map(build => Outcome {
    original: OldModule.sheet(build.character),
    before: select_loadout(build.character).sheet(quirks),
    after: select_loadout(adjusted(build.character, changes)).sheet(quirks),
  })

  if outcomes[chosen].after != outcomes[chosen].original { fail NotRestored {} }

  var affected = List<Int>()
  for at, outcome in outcomes {
    if at != chosen and outcome.after != outcome.before { affected.push(at) }
  }

  Proposal { changes, outcomes, chosen, affected }
}
