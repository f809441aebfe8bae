// These tests call the real C code.

import random
import ./equipment { Condition, Effect, Effects, Item }
import ./model
import ./samples { flat, item, percent, random_characters, wearing }

fn picks(character: Character) -> Text {
  OldModule.select(character).map(pick => "{pick.slot.name} {pick.position}").join(", ")
}

test "effects are selected in slot order" {
  boots = item([flat(:dodge, 1)])
  helm = item([flat(:wit, 1), percent(:mana, 5)])
  expect picks(wearing([(:feet, boots), (:head, helm)])) == "head 0, head 1, feet 0"
  expect picks(wearing([])) == ""
}

test "an item needs its level" {
  helm = item([flat(:wit, 1)])
  expect picks(wearing([(:head, Item { ..helm, level: 10 })])) == "head 0"
  expect picks(wearing([(:head, Item { ..helm, level: 11 })])) == ""
}

test "a two-handed weapon that works shuts off the shield" {
  shield = item([flat(:defense, 1)])
  axe = Item { ..item([flat(:attack, 1)]), kind: :two_handed }
  expect picks(wearing([(:weapon, axe), (:shield, shield)])) == "weapon 0"
  expect picks(wearing([(:weapon, Item { ..axe, level: 11 }), (:shield, shield)])) == "shield 0"
  expect picks(wearing([(:weapon, Item { ..axe, kind: :weapon }), (:shield, shield)]))
    == "weapon 0, shield 0"
}

test "an effect waits for its condition" {
  cloak = item(Condition.all.map(when => Effect { ..flat(:dodge, 1), when }))
  character = wearing([(:body, cloak)])
  expect picks(character) == "body 0, body 1"
  expect picks(Character { ..character, is_night: true }) == "body 0, body 2"
  expect picks(Character { ..character, is_wounded: true }) == "body 0, body 1, body 3"
}

test "a set bonus counts the working pieces of its own set" {
  helm = Item { ..item([Effect { ..flat(:wit, 1), pieces: 2 }]), set: "Owl" }
  boots = Item { ..item([]), set: "Owl" }
  expect picks(wearing([(:head, helm), (:feet, boots)])) == "head 0"
  expect picks(wearing([(:head, helm)])) == ""
  expect picks(wearing([(:head, helm), (:feet, Item { ..boots, set: "Fox" })])) == ""
  expect picks(wearing([(:head, helm), (:feet, Item { ..boots, level: 11 })])) == ""
}

fn blessing(effect: Effect) -> Item { item([Effect { ..effect, group: "blessing" }]) }

test "only the highest effect of a group is active, or the first in a tie" {
  weak = blessing(flat(:wit, 1))
  expect picks(wearing([(:head, weak), (:feet, blessing(flat(:wit, 2)))])) == "feet 0"
  expect picks(wearing([(:head, weak), (:feet, weak)])) == "head 0"
}

test "effects compete only if they share a group, a statistic and a kind" {
  other = each(
    blessing(flat(:might, 2)),
    blessing(percent(:wit, 2)),
    item([flat(:wit, 2)]),
    item([Effect { ..flat(:wit, 2), group: "curse" }]),
  )
  expect picks(wearing([(:head, blessing(flat(:wit, 1))), (:feet, other)])) == "head 0, feet 0"
}

// The model shares neither the C code nor the copying into its records.
fn expect_old_rules(character: Character) {
  active = model.active(character)
  expect OldModule.select(character)
    == active.map(placed => Pick { slot: placed.slot, position: placed.position })

  bonuses = active
    .map(placed => placed.effect)
    .map(effect => Bonus { stat: effect.stat, kind: effect.kind, amount: effect.amount })
  expect select_loadout(character) == Loadout { base: character.base, bonuses }
  expect OldModule.sheet(character) == model.sheet(character, stacking.all_on)
}

test "any character's effects and old sheet follow the rules" (character: Character) {
  expect_old_rules(character)
}

test "heavily equipped characters' effects and old sheets follow the rules" {
  var rng = random.new(4)
  reach = each(1, 60, 999)
  for _ in 0..200 {
    for character in random_characters(edit rng, reach) { expect_old_rules(character) }
  }
}

test "a set can fill every slot, and all 64 effects can be active" {
  (pieces, count) = each((8, 64), (9, 0))
  piece = Item {
    ..item(List.filled(8, Effect { ..flat(:wit, 1), pieces: u8(pieces) })),
    set: "Owl",
  }

  character = wearing(Slot.all.map(slot => (slot, piece)))
  expect OldModule.select(character).size == count
  expect OldModule.sheet(character).get(:wit) == 10 + count
}

fn with_rings_swapped(character: Character) -> Character {
  var swapped = copy character
  swapped.gear.swap(Int(Slot.left_ring), Int(Slot.right_ring))
  swapped
}

// This is what `stacking_rules.order_is_ignored` requires of a swap.
fn expect_swap_only_reorders(character: Character) {
  before = select_loadout(character)
  after = select_loadout(with_rings_swapped(character))
  expect after.base == before.base
  expect sorted(after.bonuses) == sorted(before.bonuses)
}

fn sorted(bonuses: [Bonus]) -> List<Bonus> {
  bonuses.sorted_by(bonus => (Int(bonus.stat), Int(bonus.kind), bonus.amount))
}

test "swapping any character's rings only reorders its bonuses" (character: Character) {
  expect_swap_only_reorders(character)
}

test "swapping a heavily equipped character's rings only reorders its bonuses" {
  var rng = random.new(5)
  reach = each(1, 60, 999)
  for _ in 0..200 {
    for character in random_characters(edit rng, reach) { expect_swap_only_reorders(character) }
  }
}

test "a swap only reorders the bonuses, however two rings and a helm compete" {
  var items = List<Item>()
  for amount in [-1, 1] {
    for effect in [flat(:wit, amount), Effect { ..flat(:wit, amount), group: "blessing" }] {
      items.push(item([effect]))
      items.push(Item { ..item([effect]), set: "Owl", level: 11 })
      items.push(Item { ..item([Effect { ..effect, pieces: 2 }]), set: "Owl" })
    }
  }

  for helm in items {
    for left in items {
      for right in items {
        expect_swap_only_reorders(wearing([
          (:head, helm),
          (:left_ring, left),
          (:right_ring, right),
        ]))
      }
    }
  }
}

test "when two rings tie in a group, a swap hands it to the other, for the same bonus" {
  plain = blessing(flat(:wit, 3))
  daily = blessing(Effect { ..flat(:wit, 3), when: :day })
  character = wearing([(:left_ring, plain), (:right_ring, daily)])
  swapped = with_rings_swapped(character)
  expect OldModule.select(character).map(pick => copy pick.item(character)) == [plain]
  expect OldModule.select(swapped).map(pick => copy pick.item(swapped)) == [daily]
  expect select_loadout(swapped) == select_loadout(character)
}

fn old_might(attribute: u8, effects: Effects) -> Int {
  OldModule.sheet(wearing([(:head, item(effects))], attribute)).get(:might)
}

test "derived statistics follow the finished values of their sources" {
  expect OldModule.sheet(wearing([], 40)).values == [40, 40, 40, 40, 80, 70, 40, 30, 25]
  boots = item([flat(:dodge, 10), flat(:agility, 40)])
  expect OldModule.sheet(wearing([(:feet, boots)], 40)).values
    == [40, 80, 40, 40, 80, 70, 50, 60, 40]
}

test "the old module wraps at a byte, in both directions" {
  expect old_might(250, [flat(:might, 10)]) == 4
  expect old_might(5, [flat(:might, -10)]) == 251
  expect OldModule.sheet(wearing([], 128)).get(:health) == 0
}

test "the old module rounds each share toward zero" {
  expect old_might(15, [percent(:might, 10), percent(:might, 10)]) == 17
  expect old_might(15, [percent(:might, -10)]) == 14
  expect OldModule.sheet(wearing([], 3)).get(:attack) == 2
}

test "the old module's percentages miss the flat bonuses that come after them" {
  expect old_might(10, [flat(:might, 10), percent(:might, 50)]) == 30
  expect old_might(10, [percent(:might, 50), flat(:might, 10)]) == 25
}
