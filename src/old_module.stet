// The game's old equipment module, which is in legacy/. old_module.c answers the port.

import ./equipment { Character, Sheet, Slot }

// An active effect, by its item's slot and its position on that item.
pub data Pick { slot: Slot, position: Size }

pub port OldModule {
  // Returns the active effects, in slot order.
  select(character: Character) readonly -> List<Pick>

  // Selects the effects and stacks them, as the old game does.
  sheet(character: Character) readonly -> Sheet
}
