// The game's old equipment module, which is in legacy/. old_module.c answers the port.

import ./equipment { Character, Effect, Item, Sheet, Slot, states }
import ./stacking { Bonus, Loadout }

// An active effect, by its item's slot and its position on that item.
pub data Pick { slot: Slot, position: Size }

pub port OldModule {
  // Returns the active effects, in slot order.
  select(character: Character) readonly -> List<Pick>

  // Selects the effects and stacks them, as the old game does.
  sheet(character: Character) readonly -> Sheet
}

pub fn Pick.item(self, character: Character) -> read Item {
  character.gear[Int(@slot)] else panic("the old module selects only from items that are worn")
}

pub fn Pick.effect(self, character: Character) -> read Effect {
  @item(character).effects[@position]
}

pub fn Pick.bonus(self, character: Character) -> Bonus {
  effect = @effect(character)
  Bonus { stat: effect.stat, kind: effect.kind, amount: effect.amount }
}

// Asks the old module which of the character's effects are active.
pub fn select_loadout(character: Character) -> Loadout {
  claim any OldModule.select(asked) returned picks {
    asked == character and is_loadout(result, character, picks)
  }

  bonuses = OldModule.select(character).map(pick => pick.bonus(character))
  Loadout { base: character.base, bonuses }
}

// Returns the character's loadout in each of `states`.
pub fn select_loadouts(character: Character) -> List<Loadout> {
  claim result.size == states.size
  claim every at, state in states {
    any select_loadout(asked) returned loadout {
      asked == character.in_state(state) and result[at] == loadout
    }
  }

  states.map(state => select_loadout(character.in_state(state)))
}

// The loadout has the character's attributes, and a bonus for each pick, in the same order.
pub spec fn is_loadout(loadout: Loadout, character: Character, picks: [Pick]) -> Bool {
  loadout.base == character.base
    and loadout.bonuses.size == picks.size
    and every at, pick in picks { is_picked(loadout.bonuses[at], character, pick) }
}

spec fn is_picked(bonus: Bonus, character: Character, pick: Pick) -> Bool {
  item = character.gear[Int(pick.slot)] else return false
  effect = item.effects.get(pick.position) else return false
  bonus.stat == effect.stat and bonus.kind == effect.kind and bonus.amount == effect.amount
}
