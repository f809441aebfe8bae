// Finds which quirks a build depends on.

import ./stacking { Loadout, Quirk, Quirks, all_on }

pub type Dependence =
  | direct  // Switching off just this quirk changes the sheet.
  | hidden  // It changes the sheet only once another quirk is off.
  | independent

const combinations = [
  Quirks { wrap: true, rounding: true, order: true },
  Quirks { wrap: true, rounding: true, order: false },
  Quirks { wrap: true, rounding: false, order: true },
  Quirks { wrap: true, rounding: false, order: false },
  Quirks { wrap: false, rounding: true, order: true },
  Quirks { wrap: false, rounding: true, order: false },
  Quirks { wrap: false, rounding: false, order: true },
  Quirks { wrap: false, rounding: false, order: false },
]

pub fn dependence(loadout: Loadout, quirk: Quirk) -> Dependence {
  claim (result == :direct) == (loadout.sheet(all_on) != loadout.sheet(all_on.without(quirk)))
  claim (result == :independent) == every quirks: Quirks {
    loadout.sheet(quirks) == loadout.sheet(quirks.without(quirk))
  }

  // No combination is left out of the list.
  prove every quirks: Quirks { combinations.has(quirks) }
  if matters(loadout, quirk, all_on) { return :direct }
  if combinations.any(quirks => matters(loadout, quirk, quirks)) { :hidden } else { :independent }
}

fn matters(loadout: Loadout, quirk: Quirk, quirks: Quirks) -> Bool {
  loadout.sheet(quirks) != loadout.sheet(quirks.without(quirk))
}
