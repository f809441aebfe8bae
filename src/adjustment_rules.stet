// What's proved about changes to items, and their recheck. Nothing here runs.

import ./adjustments { Change, Outcome, Outcomes, Role, Scope }
import ./equipment { Character, Effect, Item, states }
import ./game { Game }
import ./old_module { OldModule, select_loadout }
import ./stacking { Quirks }

// An item's effects once the changes that name it have been made, in order.
pub spec fn effects_after(item: Item, changes: [Change]) -> [Effect] {
  last = changes.last() else return item.effects
  effects = effects_after(item, changes[..changes.size - 1])
  if last.item != item.name { return effects }

  match last.action {
    :retune(position, amount) => {
      effect = effects.get(position) else return effects
      effects.with_item_at(position, Effect { ..effect, amount })
    }
    :add(bonus, when) => effects + [
      Effect {
        stat: bonus.stat,
        kind: bonus.kind,
        amount: bonus.amount,
        when,
        pieces: 0,
        group: none,
      },
    ]
  }
}

pub spec fn is_adjusted_item(now: Item, was: Item, changes: [Change]) -> Bool {
  now == Item { ..was, effects: now.effects } and now.effects == effects_after(was, changes)
}

pub spec fn is_adjusted_slot(now: Item?, was: Item?, changes: [Change]) -> Bool {
  worn = was else return now is none
  now is some(item) and is_adjusted_item(item, worn, changes)
}

// Each worn item has had its changes, and nothing else about the character differs.
pub spec fn is_adjusted(now: Character, was: Character, changes: [Change]) -> Bool {
  now == Character { ..was, gear: now.gear }
    and every slot in 0..8 { is_adjusted_slot(now.gear[slot], was.gear[slot], changes) }
}

// The game has the same items and builds, in the same order, and each has had its changes.
pub spec fn is_adjusted_game(now: Game, was: Game, changes: [Change]) -> Bool {
  now.items.size == was.items.size
    and now.builds.size == was.builds.size
    and (every at, item in was.items.values() {
      is_adjusted_item(now.items.values()[at], item, changes)
    })
    and every at, build in was.builds {
      now.builds[at].name == build.name
        and is_adjusted(now.builds[at].character, build.character, changes)
    }
}

// The outcome holds this character's own three sheets. A proof can't call the C code, so this looks
// back at what it was asked and what it answered.
pub spec fn is_outcome(
  outcome: Outcome,
  character: Character,
  changes: [Change],
  quirks: Quirks,
) -> Bool {
  (any OldModule.sheet(asked) returned sheet { asked == character and outcome.old == sheet })
    and (any select_loadout(asked) returned loadout {
      asked == character and outcome.fixed == loadout.sheet(quirks)
    })
    and (any select_loadout(asked) returned loadout {
      is_adjusted(asked, character, changes) and outcome.adjusted == loadout.sheet(quirks)
    })
}

// Each outcome is the character's own in its state, at the same level and with the same gear.
pub spec fn are_outcomes(
  outcomes: Outcomes,
  character: Character,
  changes: [Change],
  quirks: Quirks,
) -> Bool {
  every at, state in states {
    is_outcome(
      outcomes[at],
      Character { ..character, is_night: state.is_night, is_wounded: state.is_wounded },
      changes,
      quirks,
    )
  }
}

pub spec fn is_restored(outcomes: Outcomes, scope: Scope) -> Bool {
  every at, outcome in outcomes {
    (scope is :only(state) and state != states[at]) or outcome.adjusted == outcome.old
  }
}

pub spec fn is_served(outcomes: Outcomes, role: Role) -> Bool {
  match role {
    :favorite(scope) => is_restored(outcomes, scope)
    :protected => every outcome in outcomes { outcome.adjusted == outcome.fixed }
    :other => true
  }
}

// A character who wears none of the changed items is left exactly as it was.
pub proof fn others_are_left_alone(now: Character, was: Character, changes: [Change]) {
  require is_adjusted(now, was, changes)
  require every worn in was.gear {
    if worn is some(item) {
      every change in changes { change.item != item.name }
    }
  }

  claim now == was

  prove every worn in was.gear {
    if worn is some(item) { effects_after(item, changes) == item.effects }
  }
}
