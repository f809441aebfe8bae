import random
import ./equipment { Character, Effects, Slot }
import ./model
import ./old_module { OldModule, select_loadout }
import ./samples {
  flat, item, percent, quirk_choices, random_character, random_characters, wearing,
}

fn sheet_of(character: Character, quirks: Quirks) -> Sheet {
  select_loadout(character).sheet(quirks)
}

fn might(attribute: u8, effects: Effects, quirks: Quirks) -> Int {
  sheet_of(wearing([(:head, item(effects))], attribute), quirks).get(:might)
}

test "with every quirk on, any character matches the old module" (character: Character) {
  expect sheet_of(character, all_on) == OldModule.sheet(character)
}

test "with every quirk on, heavily equipped characters match the old module" {
  var rng = random.new(1)
  reach = each(3, 60, 999)
  for _ in 0..1000 {
    character = random_character(edit rng, reach)
    expect sheet_of(character, all_on) == OldModule.sheet(character)
  }
}

test "any character matches the model, whichever quirks are on" (
  character: Character,
  quirks: Quirks,
) {
  expect sheet_of(character, quirks) == model.sheet(character, quirks)
}

test "heavily equipped characters match the model, whichever quirks are on" {
  var rng = random.new(6)
  reach = each(3, 60, 999)
  quirks = each(quirk_choices)
  for _ in 0..40 {
    for character in random_characters(edit rng, reach) {
      expect sheet_of(character, quirks) == model.sheet(character, quirks)
    }
  }
}

test "without wraparound, a statistic passes 255 and stops at 0" {
  quirks = Quirks { ..all_on, wrap: false }
  expect might(250, [flat(:might, 10)], quirks) == 260
  expect might(250, [flat(:might, 10), percent(:might, 50)], quirks) == 390
  expect might(5, [flat(:might, -10)], quirks) == 0
  expect might(5, [flat(:might, -10), flat(:might, 7)], quirks) == 2
  expect might(5, [flat(:might, -10), percent(:might, -300)], quirks) == 0
}

test "without early rounding, fractions add up and are rounded down once" {
  quirks = Quirks { ..all_on, rounding: false }
  expect might(15, [percent(:might, 10), percent(:might, 10)], quirks) == 18
  expect might(15, [percent(:might, -10)], quirks) == 13
  expect sheet_of(wearing([], 3), quirks).get(:attack) == 3
}

test "without slot order, a percentage applies to every flat bonus" {
  quirks = Quirks { ..all_on, order: false }
  expect might(10, [percent(:might, 50), flat(:might, 10)], quirks) == 30
}

test "switching one quirk off leaves the other two on" {
  effects: Effects = [percent(:might, 10), percent(:might, 10), flat(:might, 50)]
  expect might(195, effects, all_on) == 195 + 19 + 19 + 50 - 256
  expect might(195, effects, Quirks { ..all_on, wrap: false }) == 195 + 19 + 19 + 50
  expect might(195, effects, Quirks { ..all_on, rounding: false }) == 195 + 39 + 50 - 256
  expect might(195, effects, Quirks { ..all_on, order: false }) == 245 + 24 + 24 - 256
  expect might(195, effects, all_off) == 245 + 49
}

test "with slot order on, a percentage sees a value that's out of range for the moment" {
  dip: Effects = [flat(:might, -10), percent(:might, 50), flat(:might, 20)]
  expect might(5, dip, Quirks { ..all_on, wrap: false }) == 5 - 10 + 0 + 20
  expect might(5, dip, Quirks { ..all_off, order: true }) == 5 - 10 + 0 + 20
  expect might(5, dip, Quirks { ..all_on, rounding: false }) == 5 - 10 + 251 / 2 + 20

  peak: Effects = [flat(:might, 10), percent(:might, 50), flat(:might, -20)]
  expect might(250, peak, Quirks { ..all_on, wrap: false }) == 250 + 10 + 130 - 20
  expect might(250, peak, Quirks { ..all_on, rounding: false }) == 250 + 10 + 2 - 20
}

test "without early rounding, a value is rounded down before it wraps" {
  quirks = Quirks { ..all_on, rounding: false }
  expect might(1, [percent(:might, -150)], quirks) == 255
  expect might(1, [percent(:might, -150)], all_on) == 0
}

test "a wrapped statistic carries into those derived from it" {
  character = wearing([(:feet, item([flat(:agility, 200)]))], 60)
  expect sheet_of(character, all_on).values == [60, 4, 60, 60, 120, 105, 46, 17, 23]
  expect sheet_of(character, all_off).values == [60, 260, 60, 60, 120, 105, 110, 145, 87]
}

test "with slot order off, swapping the rings changes nothing" {
  var rng = random.new(2)
  reach = each(3, 60, 999)
  for _ in 0..1000 {
    character = random_character(edit rng, reach)
    var swapped = copy character
    swapped.gear.swap(Int(Slot.left_ring), Int(Slot.right_ring))
    before = select_loadout(character)
    after = select_loadout(swapped)
    for quirks in [all_off, Quirks { ..all_on, order: false }] {
      expect before.sheet(quirks) == after.sheet(quirks)
    }
  }
}

// This goes through the real selection, where the effect may take over a group or lose it.
test "with every quirk off, taking a helpful effect off an item never raises a statistic" {
  var rng = random.new(7)
  reach = each(3, 60, 999)
  for _ in 0..40 {
    for character in random_characters(edit rng, reach) {
      slot = rng.below(8)
      worn = character.gear[slot] else continue
      with_it = sheet_of(character, all_off)
      for position, effect in worn.effects {
        if effect.amount < 0 { continue }
        var weaker = copy character
        weaker.gear[slot] = equipment.Item {
          ..worn,
          effects: worn.effects[..position] + worn.effects[position + 1..],
        }

        without = sheet_of(weaker, all_off)
        expect Stat.all.all(stat => 0 <= without.get(stat) <= with_it.get(stat))
      }
    }
  }
}

// Agility feeds dodge, which feeds defense, so this is the longest chain of percentages.
test "the largest bonuses that fit on a character don't overflow" {
  var gear = List<(Slot, equipment.Item)>()
  chain = [
    flat(:agility, 999),
    percent(:agility, 999),
    percent(:dodge, 999),
    percent(:defense, 999),
  ]
  for slot in Slot.all { gear.push((slot, item(chain[..] + chain))) }
  expect sheet_of(wearing(gear, 255), all_off).get(:defense) == 16_892_845_903
}
