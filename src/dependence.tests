import ./equipment { Effect, Effects }
import ./old_module { select_loadouts }
import ./samples { flat, item, percent, wearing }

// Returns the dependence on wrap, rounding and order. With attributes of 32, nothing is rounded.
fn dependences(effects: Effects) -> List<Dependence> {
  loadouts = select_loadouts(wearing([(:head, item(effects))], 32))
  Quirk.all.map(quirk => dependence(loadouts, quirk))
}

test "each quirk is found by itself" {
  expect dependences([]) == [:independent, :independent, :independent]
  expect dependences([flat(:mana, 200)]) == [:direct, :independent, :independent]
  expect dependences([percent(:mana, 1), percent(:mana, 1)])
    == [:independent, :direct, :independent]
  expect dependences([percent(:mana, 50), flat(:mana, 10)]) == [:independent, :independent, :direct]
}

test "a build that overflows only once slot order is fixed depends on wrap too" {
  expect dependences([percent(:mana, 100), flat(:mana, 100)]) == [:hidden, :independent, :direct]
}

test "a quirk that's hidden by day and shows at night counts as showing" {
  hidden: Effects = [percent(:mana, 100), flat(:mana, 100)]
  expect dependences(hidden + [Effect { ..flat(:health, 250), when: :night }])[0] == :direct
}

test "a quirk that's hidden only when wounded at night counts as hidden" {
  at_night = Effect { ..percent(:mana, 100), when: :night }
  wounded = Effect { ..flat(:mana, 100), when: :wounded }
  expect dependences([at_night, wounded]) == [:hidden, :independent, :direct]
}
