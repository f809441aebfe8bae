// Changes to items, and the recheck that they have to pass before they're shown.

import ./adjustment_rules as rules
import ./equipment { Amount, Character, Effect, Item, Name, Sheet }
import ./game { Build }
import ./old_module { OldModule, select_loadout }
import ./stacking { Bonus, Quirks }

pub type Action = retune(position: Size, amount: Amount) | add(Bonus)

// A change applies to every copy of its item, on every build.
pub data Change { item: Name, action: Action }

pub fn adjusted(character: Character, changes: [Change]) -> Character {
  claim rules.is_adjusted(result, character, changes)

  var changed = character
  for edit worn in changed.gear {
    if edit worn is some(item) { adjust(edit item, changes) }
  }

  changed
}

fn adjust(edit item: Item, changes: [Change]) {
  claim rules.is_adjusted_item(item, old item, changes)

  for at, change in changes {
    invariant rules.is_adjusted_item(item, old item, changes[..at])

    if change.item == item.name { apply(change.action, edit item) }
  }
}

fn apply(action: Action, edit item: Item) {
  match action {
    :retune(position, amount) => item.effects[position].amount = amount
    :add(bonus) =>
      item.effects.push(Effect { stat: bonus.stat, kind: bonus.kind, amount: bonus.amount })
  }
}

// One build's sheet in the old module, and in the fixed game before and after the changes.
pub data Outcome { original: Sheet, before: Sheet, after: Sheet }

// Changes that have passed the recheck. Only `recheck` can make one, and its claims say whose
// sheets the outcomes hold.
pub type Proposal {
  pub readonly changes: List<Change>,
  pub readonly outcomes: List<Outcome>,  // one for each saved build
  pub readonly chosen: Size,
  pub readonly affected: List<Int>,  // positions in `outcomes`
}
  claim @chosen < @outcomes.size and @outcomes[@chosen].after == @outcomes[@chosen].original
  claim every at in @affected { 0 <= at < @outcomes.size }
  claim every at, outcome in @outcomes {
    @affected.has(at) == (at != @chosen and outcome.after != outcome.before)
  }

pub data NotRestored {}

// Works out every saved build from scratch. That includes the selection, since a new amount can
// change which effect of a group is active.
pub fn recheck(builds: [Build], chosen: Size, changes: [Change], quirks: Quirks) -> Proposal {
  require chosen < builds.size
  claim if succeeds {
    result.outcomes.size == builds.size and result.chosen == chosen and result.changes == changes
  }

  // Each outcome is that of its own build, under these quirks, before and after these changes.
  claim if succeeds {
    every at, build in builds {
      rules.is_outcome(result.outcomes[at], build.character, changes, quirks)
    }
  }

  // Changes are refused only if they miss the chosen build's old sheet.
  claim if fails {
    any outcome: Outcome {
      rules.is_outcome(outcome, builds[chosen].character, changes, quirks)
        and outcome.after != outcome.original
    }
  }

  outcomes = builds.map(build => outcome_of(build.character, changes, quirks))
  if outcomes[chosen].after != outcomes[chosen].original { fail NotRestored {} }

  var affected = List<Int>()
  for at, outcome in outcomes {
    if at != chosen and outcome.after != outcome.before { affected.push(at) }
  }

  Proposal { changes, outcomes, chosen, affected }
}

fn outcome_of(character: Character, changes: [Change], quirks: Quirks) -> Outcome {
  claim rules.is_outcome(result, character, changes, quirks)

  Outcome {
    original: OldModule.sheet(character),
    before: select_loadout(character).sheet(quirks),
    after: select_loadout(adjusted(character, changes)).sheet(quirks),
  }
}
