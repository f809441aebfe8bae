// Finds which quirks a build depends on.

import ./stacking { Loadout, Quirk, Quirks, all_on }

pub type Dependence =
  | direct  // Switching off just this quirk changes the sheet, in some state.
  | hidden  // It changes the sheet only once another quirk is off.
  | independent

const combinations = [
  Quirks { wrap: true, rounding: true, order: true },
  Quirks { wrap: true, rounding: true, order: false },
  Quirks { wrap: true, rounding: false, order: true },
  Quirks { wrap: true, rounding: false, order: false },
  Quirks { wrap: false, rounding: true, order: true },
  Quirks { wrap: false, rounding: true, order: false },
  Quirks { wrap: false, rounding: false, order: true },
  Quirks { wrap: false, rounding: false, order: false },
]

// `loadouts` are a build's, one for each state.
pub fn dependence(loadouts: [Loadout], quirk: Quirk) -> Dependence {
  claim (result == :direct) == any loadout in loadouts {
    loadout.sheet(all_on) != loadout.sheet(all_on.without(quirk))
  }

  claim (result == :independent) == every quirks: Quirks {
    every loadout in loadouts {
      loadout.sheet(quirks) == loadout.sheet(quirks.without(quirk))
    }
  }

  // No combination is left out of the list.
  prove every quirks: Quirks { combinations.has(quirks) }
  if matters(loadouts, quirk, all_on) { return :direct }
  if combinations.any(quirks => matters(loadouts, quirk, quirks)) { :hidden } else { :independent }
}

fn matters(loadouts: [Loadout], quirk: Quirk, quirks: Quirks) -> Bool {
  loadouts.any(loadout => loadout.sheet(quirks) != loadout.sheet(quirks.without(quirk)))
}
