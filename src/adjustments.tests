import ./model
import ./samples { build, favoring, favorite, flat, item, named, percent, wearing }
import ./stacking { all_off }

fn aura_band() -> Item {
  named("Band", [Effect { ..flat(:mana, 210), group: "aura" }])
}

// The Band takes a mana of 56 to 266, which the old module wraps to 10.
fn restoring() -> List<Change> { [Change { item: "Band", action: :retune(0, -46) }] }

test "a change reaches both copies of a ring, and no other item" {
  hat = item([flat(:wit, 1)])
  changes = [
    Change { item: "Band", action: :retune(0, 7) },
    Change { item: "Band", action: :add(Bonus { stat: :wit, kind: :percent, amount: 5 }, :night) },
  ]
  changed = Item {
    ..aura_band(),
    effects: [
      Effect { ..flat(:mana, 7), group: "aura" },
      Effect { ..percent(:wit, 5), when: :night },
    ],
  }

  expect adjusted(
    wearing([(:head, hat), (:left_ring, aura_band()), (:right_ring, aura_band())]),
    changes,
  ) == wearing([(:head, hat), (:left_ring, changed), (:right_ring, changed)])
}

test "changes that miss the old sheet are refused" {
  builds = [build([(:left_ring, aura_band())])]
  expect recheck(builds, favoring(builds), restoring(), all_off).affected == []
  expect recheck(builds, favoring(builds), [], all_off) fails NotRestored {}
  expect recheck(
    builds,
    favoring(builds),
    [Change { item: "Band", action: :retune(0, -45) }],
    all_off,
  ) fails NotRestored {}
}

test "a change that hands a group to another effect is refused" {
  rival = item([Effect { ..flat(:mana, 5), group: "aura" }])
  expect recheck(
    [build([(:head, rival), (:left_ring, aura_band())])],
    [:favorite(:every_state)],
    restoring(),
    all_off,
  ) fails NotRestored {}
}

test "just the other builds whose sheets change are listed" {
  weaker = item([Effect { ..flat(:mana, 5), group: "aura" }])
  stronger = item([Effect { ..flat(:mana, 300), group: "aura" }])
  builds = [
    build([(:right_ring, aura_band())]),
    build([(:left_ring, aura_band())]),
    build([(:head, weaker)]),
    build([(:head, stronger), (:left_ring, aura_band())]),
    build([(:head, weaker), (:left_ring, aura_band())]),
  ]
  proposal = recheck(builds, favoring(builds, 1), restoring(), all_off)
  expect proposal.affected == [0, 4]

  last = proposal.outcomes[4][0]
  expect (last.old.get(:mana), last.fixed.get(:mana), last.adjusted.get(:mana)) == (10, 266, 61)
}

test "changes that restore only some states are refused, unless just one of those is asked for" {
  when = each(Condition.day, Condition.night, Condition.wounded)
  state = each(states)
  hat = item([Effect { ..flat(:health, 256), when }])
  builds = [build([(:head, hat), (:left_ring, aura_band())])]
  expect recheck(builds, favoring(builds), restoring(), all_off) fails NotRestored {}

  if model.active(builds[0].character.in_state(state)).size == 2 {
    expect recheck(
      builds,
      favoring(builds, 0, :only(state)),
      restoring(),
      all_off,
    ) fails NotRestored {}
  } else {
    expect recheck(builds, favoring(builds, 0, :only(state)), restoring(), all_off) succeeds
  }
}

test "changes are refused unless they restore every favorite" {
  hat = item([flat(:mana, 250)])
  builds = [
    build([(:left_ring, aura_band())]),
    build([(:right_ring, aura_band())]),
    build([(:head, hat)]),
  ]
  expect recheck(builds, [favorite, favorite, :other], restoring(), all_off).affected == []
  expect recheck(builds, [favorite, :other, favorite], restoring(), all_off) fails NotRestored {}
}

test "a protected build keeps the sheet that it has with the quirks off, and not its old one" {
  hat = item([flat(:mana, 250)])
  builds = [
    build([(:left_ring, aura_band())]),
    build([(:right_ring, aura_band())]),
    build([(:head, hat)]),
  ]
  expect recheck(builds, [favorite, :other, :protected], restoring(), all_off).affected == [1]
  expect recheck(builds, [favorite, :protected, :other], restoring(), all_off) fails NotRestored {}
}

test "a protected build is checked in every state, even if the favorite isn't" {
  when = each(Condition.day, Condition.night, Condition.wounded)
  builds = [
    build([(:left_ring, aura_band())]),
    build([(:head, item([Effect { ..flat(:wit, 1), when }]))]),
  ]
  roles: List<Role> = [:favorite(:only(states[0])), :protected]
  harmful = Change { item: "Trinket", action: :retune(0, 2) }
  expect recheck(builds, roles, restoring(), all_off) succeeds
  expect recheck(builds, roles, restoring() + [harmful], all_off) fails NotRestored {}
}
