import ./equipment { Effects }
import ./old_module { select_loadout }
import ./samples { flat, item, percent, wearing }

// Returns the dependence on wrap, rounding and order. With attributes of 32, nothing is rounded.
fn dependences(effects: Effects) -> List<Dependence> {
  loadout = select_loadout(wearing([(:head, item(effects))], 32))
  Quirk.all.map(quirk => dependence(loadout, quirk))
}

test "each quirk is found by itself" {
  expect dependences([]) == [:independent, :independent, :independent]
  expect dependences([flat(:mana, 200)]) == [:direct, :independent, :independent]
  expect dependences([percent(:mana, 1), percent(:mana, 1)])
    == [:independent, :direct, :independent]
  expect dependences([percent(:mana, 50), flat(:mana, 10)]) == [:independent, :independent, :direct]
}

test "a build that overflows only once slot order is fixed depends on wrap too" {
  expect dependences([percent(:mana, 100), flat(:mana, 100)]) == [:hidden, :independent, :direct]
}
