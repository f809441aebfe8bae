// Changes to items, and the recheck that they have to pass before they're shown.

import ./adjustment_rules as rules
import ./equipment {
  Amount, Character, Condition, Effect, Item, Name, Sheet, State, max_effects, states,
}
import ./game { Build, Game }
import ./old_module { OldModule, select_loadout }
import ./stacking { Bonus, Quirks }

pub type Action = retune(position: Size, amount: Amount) | add(Bonus, Condition)

// A change applies to every copy of its item, on every build.
pub data Change { item: Name, action: Action }

pub fn adjusted(character: Character, changes: [Change]) -> Character {
  claim rules.is_adjusted(result, character, changes)

  var changed = character
  for edit worn in changed.gear {
    if edit worn is some(item) { adjust(edit item, changes) }
  }

  changed
}

pub fn adjusted_item(item: Item, changes: [Change]) -> Item {
  claim rules.is_adjusted_item(result, item, changes)

  var changed = item
  adjust(edit changed, changes)
  changed
}

fn adjust(edit item: Item, changes: [Change]) {
  claim rules.is_adjusted_item(item, old item, changes)

  for at, change in changes {
    invariant rules.is_adjusted_item(item, old item, changes[..at])

    if change.item == item.name { apply(change.action, edit item) }
  }
}

fn apply(action: Action, edit item: Item) {
  match action {
    :retune(position, amount) => item.effects[position].amount = amount
    :add(bonus, when) =>
      item.effects.push(Effect { stat: bonus.stat, kind: bonus.kind, amount: bonus.amount, when })
  }
}

// Sorts changes by item, as in the game file, and then by effect. New effects keep their order.
pub fn in_file_order(changes: [Change], game: Game) -> List<Change> {
  changes.sorted_by(change => {
    effect = if change.action is :retune(position, _) { position } else { max_effects }
    (game.position_of(change.item), effect)
  })
}

// The states in which a favorite has to get its old sheet back.
pub type Scope = every_state | only(State)

pub fn Scope.has(self, state: State) -> Bool { self == :every_state or self == :only(state) }

// What the changes owe a saved build. A protected one keeps the sheets that it has without them.
pub type Role = favorite(Scope) | protected | other

// A build's sheets in one state.
pub data Outcome {
  old: Sheet,       // in the old module
  fixed: Sheet,     // with the quirks off
  adjusted: Sheet,  // with the quirks off, and the changes made
}

// One for each of `states`.
pub type Outcomes = List<Outcome> where it.size == states.size

// Changes that have passed the recheck. Only `recheck` can make one, and its claims say whose
// sheets the outcomes hold.
pub type Proposal {
  pub readonly changes: List<Change>,
  pub readonly outcomes: List<Outcomes>,  // for each saved build
  pub readonly roles: List<Role>,         // for each saved build
  pub readonly affected: List<Int>,       // positions in `outcomes`
}
  claim @roles.size == @outcomes.size
  claim every at, own in @outcomes { rules.is_served(own, @roles[at]) }
  claim every at in @affected { 0 <= at < @outcomes.size }
  claim every at, own in @outcomes {
    @affected.has(at)
      == (@roles[at] == :other and any outcome in own { outcome.adjusted != outcome.fixed })
  }

pub data NotRestored {}

// Works out every saved build from scratch, in every state. That includes the selection, since a
// new amount can change which effect of a group is active.
pub fn recheck(builds: [Build], roles: [Role], changes: [Change], quirks: Quirks) -> Proposal {
  require roles.size == builds.size
  claim if succeeds {
    result.outcomes.size == builds.size and result.roles == roles and result.changes == changes
  }

  // Each build's outcomes are its own, under these quirks, before and after these changes.
  claim if succeeds {
    every at, build in builds {
      rules.are_outcomes(result.outcomes[at], build.character, changes, quirks)
    }
  }

  // Changes are refused only if they miss a favorite's old sheet, or alter a protected build's.
  claim if fails {
    any at, build in builds {
      any own: Outcomes {
        rules.are_outcomes(own, build.character, changes, quirks)
          and not rules.is_served(own, roles[at])
      }
    }
  }

  outcomes = builds.map(build => outcomes_of(build.character, changes, quirks))
  for at, own in outcomes {
    if not serves(own, roles[at]) { fail NotRestored {} }
  }

  var affected = List<Int>()
  for at, own in outcomes {
    if roles[at] == :other and own.any(outcome => outcome.adjusted != outcome.fixed) {
      affected.push(at)
    }
  }

  Proposal { changes, outcomes, roles, affected }
}

fn serves(outcomes: Outcomes, role: Role) -> Bool {
  claim result == rules.is_served(outcomes, role)

  for at, outcome in outcomes {
    is_wrong = match role {
      :favorite(scope) => scope.has(states[at]) and outcome.adjusted != outcome.old
      :protected => outcome.adjusted != outcome.fixed
      :other => false
    }

    if is_wrong { return false }
  }

  true
}

fn outcomes_of(character: Character, changes: [Change], quirks: Quirks) -> Outcomes {
  claim rules.are_outcomes(result, character, changes, quirks)

  states.map(state => outcome_of(character.in_state(state), changes, quirks))
}

fn outcome_of(character: Character, changes: [Change], quirks: Quirks) -> Outcome {
  claim rules.is_outcome(result, character, changes, quirks)

  Outcome {
    old: OldModule.sheet(character),
    fixed: select_loadout(character).sheet(quirks),
    adjusted: select_loadout(adjusted(character, changes)).sheet(quirks),
  }
}
