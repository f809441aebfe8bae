import random
import ./adjustments { recheck }
import ./equipment { Effect, Effects, Name, Slot }
import ./model
import ./samples {
  build, favoring, favorite, flat, named, percent, quirk_choices, random_character, random_game,
  wearing,
}
import ./stacking { all_off, all_on }

// Items, builds and changes.

fn only(when: Condition, effect: Effect) -> Effect { Effect { ..effect, when } }

// It takes a mana of 56 to 266, which the old module wraps to 10.
fn band() -> Item { named("Band", [flat(:mana, 210)]) }

// Fills up the item with effects that are never active.
fn with_room_for(room: Int, take worn: Item) -> Item {
  while worn.effects.size < max_effects - room {
    worn.effects.push(Effect { ..flat(:wit, 1), pieces: 9 })
  }

  worn
}

fn called(name: Name, gear: [(Slot, Item)]) -> Build { Build { ..build(gear), name } }

fn retune(name: Name, position: Size, amount: Amount) -> Change {
  Change { item: name, action: :retune(position, amount) }
}

fn add_mana(name: Name, amount: Amount) -> Change {
  Change { item: name, action: :add(Bonus { stat: :mana, kind: :flat, amount }, :always) }
}

// Generated characters.

// Returns a character whose items each have up to three modest effects, some with a condition.
fn ordinary_character(edit rng: random.Rng) -> Character {
  var gear = List<(Slot, Item)>()
  for slot in rng.sample(Slot.all, 6) {
    gear.push((slot, named(slot.name, samples.ordinary_effects(edit rng))))
  }

  wearing(gear, u8(rng.between(10, 100)))
}

// Returns a character whose three items all work on mana, often in one group.
fn crowded_character(edit rng: random.Rng, reach: Amount) -> Character {
  var gear = List<(Slot, Item)>()
  for slot in [Slot.head, Slot.left_ring, Slot.feet] {
    var effects = List<Effect>()
    for _ in 0..rng.between(1, 3) {
      effects.push(Effect {
        stat: :mana,
        kind: BonusKind.all[rng.below(2)],
        amount: rng.between(-reach / 2, reach),
        group: if rng.chance(0.6) { "aura" } else { none },
      })
    }

    gear.push((slot, named(slot.name, effects)))
  }

  wearing(gear, u8(rng.below(256)))
}

// Returns a character with three items, named in any order, whose mana varies by time and by
// wounds.
fn varying_character(edit rng: random.Rng) -> Character {
  names: List<Name> = rng.sample(["Ash", "Birch", "Cedar"], 3)
  var items = names.map(name => named(name, []))
  for when in [Condition.wounded, Condition.all[rng.between(1, 2)], Condition.all[rng.below(4)]] {
    kind = BonusKind.all[rng.below(2)]
    items[rng.below(3)].effects.push(Effect { stat: :mana, kind, amount: rng.between(1, 60), when })
  }

  var gear = [(Slot.head, items[0]), (Slot.left_ring, items[1]), (Slot.feet, items[2])].list()
  if rng.chance(0.5) { gear.push((Slot.right_ring, items[1])) }
  wearing(gear, u8(rng.between(100, 140)))
}

// Running the search, and checking its answers.

const usual_plan = Plan { room: :spend, effort: :quick }

// Aims for a value in each state, and for the other statistics to stay as they are.
fn Search.goal_for(self, stat: Stat, values: [Int]) -> Goal {
  var wanted = model.sheets(@character, @quirks)
  for at, value in values { wanted[at].values[Int(stat)] = value }
  @goal(stat, wanted)
}

// Restores the first build.
fn changes_for(builds: [Build], kept: [Text] = [], quirks: Quirks = all_off) -> List<Change> {
  checked_changes(builds, favoring(builds), quirks, kept)
}

// Returns the changes, once the recheck and the model have both found that they give each build
// what its role calls for, and the model that each is needed.
fn checked_changes(
  builds: [Build],
  roles: [Role],
  quirks: Quirks = all_off,
  kept: [Text] = [],
) -> List<Change> {
  changes = find_changes(builds, roles, quirks, kept)
  expect recheck(builds, roles, changes, quirks) succeeds
  expect is_served_in_model(builds, roles, changes, quirks)
  for at, change in changes {
    expect not kept.has(change.item)
    expect not is_served_in_model(builds, roles, changes[..at] + changes[at + 1..], quirks)
  }

  changes
}

fn is_served_in_model(builds: [Build], roles: [Role], changes: [Change], quirks: Quirks) -> Bool {
  for at, build in builds {
    was = build.character
    now = adjusted(was, changes)
    is_served = match roles[at] {
      :favorite(:every_state) => model.sheets(now, quirks) == model.sheets(was, all_on)
      :favorite(:only(state)) =>
        model.sheet(now.in_state(state), quirks) == model.sheet(was.in_state(state), all_on)
      :protected => model.sheets(now, quirks) == model.sheets(was, quirks)
      :other => true
    }

    if not is_served { return false }
  }

  true
}

fn mana_in_every_state(character: Character, quirks: Quirks) -> List<Int> {
  model.sheets(character, quirks).map(sheet => sheet.get(:mana))
}

// One build: which changes are preferred.

test "a build that the fixes leave alone needs no changes" {
  expect changes_for([build([(:head, named("Hat", [flat(:mana, 5)]))])]) == []
}

test "restoring a statistic restores those derived from it" {
  expect changes_for([build([(:head, named("Hat", [flat(:agility, 240)]))])])
    == [retune("Hat", 0, -16)]
}

test "an effect is retuned before one is added, unless more builds wear its item" {
  ann = build([(:head, named("Hat", [])), (:left_ring, band())])
  expect changes_for([ann]) == [retune("Band", 0, -46)]
  expect changes_for([ann, build([(:left_ring, band())])]) == [add_mana("Hat", -256)]
}

test "one change for a statistic beats two on an item that fewer builds wear" {
  // Mana wraps once in every state, but the Hat's effects can each mend only half of them.
  hat = with_room_for(0, named("Hat", [only(:day, flat(:mana, 1)), only(:night, flat(:mana, 2))]))
  builds = [build([(:head, hat), (:left_ring, band())]), build([(:left_ring, band())])]
  expect changes_for(builds) == [retune("Band", 0, -46)]
}

test "two changes prefer the item that fewer builds wear, and then effects that it has" {
  ring = named("Band", [only(:day, flat(:mana, 210)), only(:night, flat(:mana, 500))])
  ann = build([(:head, named("Hat", [])), (:left_ring, ring)])
  expect changes_for([ann]) == [retune("Band", 0, -46), retune("Band", 1, -12)]
  expect changes_for([ann, build([(:left_ring, ring)])]).map(change => change.item)
    == ["Hat", "Hat"]
}

test "kept items and items that don't work aren't changed" {
  crown = Item { ..named("Crown", []), level: 99 }
  builds = [build([(:head, crown), (:left_ring, band()), (:feet, named("Boots", []))])]
  expect changes_for(builds, ["Band"]) == [add_mana("Boots", -256)]
  expect changes_for(builds, ["Band", "Boots"]) fails Stuck { stat: :mana, .. }
}

test "an effect isn't lowered if its rival would take over" {
  hat = named("Hat", [Effect { ..flat(:mana, 5), group: "aura" }])
  ring = named("Band", [Effect { ..flat(:mana, 210), group: "aura" }])
  expect changes_for([build([(:head, hat), (:left_ring, ring)])]) == [add_mana("Hat", -256)]
}

test "an effect is raised until it wraps if lowering it would lose its group" {
  // The old mana is 56 + 56 + 12 = 124. With order off, +6 would give that, but the Hat's +10 takes
  // over.
  hat = named("Hat", [percent(:mana, 100), Effect { ..flat(:mana, 10), group: "aura" }])
  ring = with_room_for(0, named("Band", [Effect { ..flat(:mana, 12), group: "aura" }]))
  builds = [build([(:head, hat), (:left_ring, ring)])]
  expect find_changes(builds, favoring(builds), Quirks { ..all_on, order: false }, ["Hat"])
    == [retune("Band", 0, 134)]
}

test "a build with no conditional effect gets the same changes as it does as it was saved" {
  var rng = random.new(16)
  quirks = each(quirk_choices)
  for reach in [60, 300, 999] {
    character = Character { ..crowded_character(edit rng, reach), is_night: true, is_wounded: true }
    builds = [Build { name: "Ann", character }]
    expect find_changes(builds, favoring(builds), quirks, [])
      == find_changes(builds, favoring(builds, 0, :only(character.state())), quirks, [])
  }
}

// One build: where a single change is enough.

// The value to find is one that a random amount gives.
test "a sweep skips no amount that gives the value, and lists no other" {
  var rng = random.new(22)
  quirks = each(quirk_choices)
  for round in 0..30 {
    reach = [3, 60, 999][round % 3]
    var character = crowded_character(edit rng, reach)
    if rng.chance(0.5) {
      character.gear[Int(Slot.right_ring)] = character.gear[Int(Slot.left_ring)]
    }

    wearers = Map.of(worn_names(character), name => (name, 1))
    search = Search { character, quirks, scope: :every_state, wearers }
    dials = search.dials(search.goal_for(:mana, [0, 1, 2, 3]))
    dial = dials[rng.below(dials.size)]
    state = states[rng.below(4)]
    amounts = amounts_around(dial.bonus.amount)
    values = amounts.map(amount => {
      model.sheet(adjusted(character.in_state(state), [dial.set_to(amount)]), quirks).get(:mana)
    })

    for _ in 0..20 {
      wanted = values[rng.below(values.size)]
      target = Target { ..search.goal_for(:mana, [wanted; 4]).targets[0], state }
      var sweep = search.sweep(dial, search.select_with_blanks(:mana, target))
      var expected = List<Amount>()
      for at, amount in amounts {
        if values[at] == wanted { expected.push(amount) }
      }

      expect sweep.amounts_other_than(dial.bonus.amount) == expected
    }
  }
}

// The value to find is one that a random change gives, so there's always an answer.
test "where one amount gives the value, the search sets just one, and no farther than it has to" {
  var rng = random.new(10)
  reach = each(3, 60, 999)
  quirks = each(quirk_choices)
  for _ in 0..100 {
    character = crowded_character(edit rng, reach)
    placed = copy rng.choice(model.active(character)) else continue
    worn = character.gear[Int(placed.slot)] else panic("an active effect is worn")
    stat = placed.effect.stat
    planted = rng.between(-reach, reach)
    changed = adjusted(character, [retune(worn.name, placed.position, planted)])
    wanted = model.sheet(changed, quirks).get(stat)
    if wanted == model.sheet(character, quirks).get(stat) { continue }

    var search = Search {
      character,
      quirks,
      scope: :every_state,
      wearers: Map.of_pairs([(worn.name, 1)]),
    }

    expect search.meet_by_plan(search.goal_for(stat, [wanted; 4]), usual_plan)
    expect model.sheet(adjusted(character, search.changes), quirks).get(stat) == wanted
    expect search.changes.size == 1
    :retune(position, amount) = search.changes[0].action else panic("an effect was added")
    if position == placed.position {
      expect (amount - placed.effect.amount).abs() <= (planted - placed.effect.amount).abs()
    }
  }
}

// The values to find are those that a random change gives, so there's always an answer.
test "where one change gives the values in all four states, the search makes just one" {
  var rng = random.new(15)
  reach = each(3, 60, 999)
  quirks = each(quirk_choices)
  for _ in 0..40 {
    var character = crowded_character(edit rng, reach)
    for edit worn in character.gear {
      if edit worn is some(item) {
        for edit effect in item.effects { effect.when = Condition.all[rng.below(4)] }
      }
    }

    active = model.in_every_state(character).flat_map(moment => model.active(moment))
    placed = active[rng.below(active.size)]
    amount = rng.between(-reach, reach)
    action: Action = if rng.chance(0.5) {
      :retune(placed.position, amount)
    } else {
      :add(Bonus { stat: :mana, kind: placed.effect.kind, amount }, Condition.all[rng.below(4)])
    }

    planted = Change { item: placed.slot.name, action }
    wanted = mana_in_every_state(adjusted(character, [planted]), quirks)
    wearers: Map<Text, Int> = Map.of_pairs([(planted.item, 1)])
    var search = Search { character, quirks, scope: :every_state, wearers }
    expect search.meet_by_plan(search.goal_for(:mana, wanted), usual_plan)
    expect mana_in_every_state(adjusted(character, search.changes), quirks) == wanted
    expect search.changes.size <= 1
  }
}

// One build: where it takes several changes.

test "two effects are changed if every single change skips the value" {
  // The old mana is 56 + 112 + 82 = 250. No flat amount times 3 gives it, nor any percentage
  // of 138.
  builds = [build([(:head, named("Hat", [percent(:mana, 200), flat(:mana, 82)]))])]
  expect changes_for(builds).size == 2
}

test "an empty item makes up for a kept one whose bonuses make every single change skip the value" {
  ring = named("Band", [percent(:mana, 200), flat(:mana, 82)])
  builds = [build([(:head, named("Hat", [])), (:left_ring, ring)])]
  expect changes_for(builds, ["Band"]).map(change => change.item) == ["Hat", "Hat"]
}

test "a percentage makes up for rounding that shows only when wounded at night" {
  // The old mana is 56, 57, 100 and 101. Without the quirks, the last is 103.
  ring = named("Band", [only(:wounded, percent(:mana, 3)), only(:night, flat(:mana, 44))])
  builds = [build([(:left_ring, ring), (:feet, named("Boots", []))])]
  changes = changes_for(builds, ["Band"])
  expect changes.any(change => change.action is :add(Bonus { kind: :percent, .. }, _))
}

test "kept percentages by day and by night are made up for together" {
  ring =
    named("Band", [percent(:mana, 200), only(:day, flat(:mana, 82)), only(:night, flat(:mana, 7))])
  builds = [build([(:left_ring, ring), (:feet, named("Boots", []))])]
  expect changes_for(builds, ["Band"]) succeeds
}

test "where a new flat bonus and a new percentage give the value, the search reaches it" {
  var rng = random.new(11)
  slots = each([Slot.body, Slot.body], [Slot.left_ring, Slot.right_ring])
  quirks = each(quirk_choices)
  for reach in [60, 300, 999] {
    for _ in 0..5 {
      var character = crowded_character(edit rng, reach), planted = copy character
      effects: Effects = [
        flat(:mana, rng.between(-reach, reach)),
        percent(:mana, rng.between(-reach, reach)),
      ]
      for slot in slots {
        character.gear[Int(slot)] = with_room_for(2, named("Charm", []))
        planted.gear[Int(slot)] = named("Charm", effects)
      }

      // Every other item is kept.
      wanted = model.sheet(planted, quirks).get(:mana)
      var search = Search {
        character,
        quirks,
        scope: :every_state,
        wearers: Map.of_pairs([("Charm", 1)]),
      }

      expect search.meet_by_plan(search.goal_for(:mana, [wanted; 4]), usual_plan)
      expect model.sheet(adjusted(character, search.changes), quirks).get(:mana) == wanted
      expect search.changes.all(change => change.item == "Charm")
    }
  }
}

// The sheets to find are those that random changes give, so there's always an answer.
test "flat bonuses and a percentage are found wherever they go, whatever the items are called" {
  set_time_limit(120s)
  var rng = random.new(23)
  quirks = each(quirk_choices)
  has_company = each(false, true)
  for _ in 0..8 {
    character = varying_character(edit rng)
    names = worn_names(character)
    planted = [
      (BonusKind.flat, Condition.all[rng.below(2)]),
      (BonusKind.flat, Condition.wounded),
      (BonusKind.flat, Condition.night),
      (BonusKind.percent, Condition.all[rng.below(4)]),
    ].map(((kind, when)) => Change {
      item: names[rng.below(3)],
      action: :add(Bonus { stat: :mana, kind, amount: rng.between(-25, 60) }, when),
    })

    // Bo shares Ann's first item and has his own Boots, so the two have to take turns.
    shared = character.item_named(names[0]) else panic("it's worn")
    bo = called("Bo", [(:head, shared), (:feet, named("Boots", []))])
    builds = [Build { name: "Ann", character }, bo]
    var party =
      Party.of(builds, [favorite, if has_company { favorite } else { :other }], quirks, [])
    for edit member in party.members {
      member.wanted = model.sheets(adjusted(member.build.character, planted), quirks)
    }

    changes = party.try_approaches()
    for member in party.members {
      expect model.sheets(adjusted(member.build.character, changes), quirks) == member.wanted
    }
  }
}

test "an effect that was weakened on the way is put back if that made no difference" {
  hat = named("Hat", [
    flat(:mana, -200),
    percent(:mana, 200),
    percent(:mana, 200),
    percent(:mana, 100),
  ])
  builds = [build([(:head, hat)])]
  expect changes_for(builds) succeeds
}

// Without wraparound, large bonuses often take several changes to undo.
test "leaving out any one of the changes misses the old sheet" {
  var rng = random.new(13)
  quirks = Quirks { wrap: false, rounding: each(true, false), order: each(true, false) }
  for _ in 0..50 {
    character = crowded_character(edit rng, 999)
    builds = [Build { name: "Ann", character }]
    expect changes_for(builds, quirks: quirks) succeeds
  }
}

// One build: short of room, or with a ring on both hands.

test "the last room for an effect goes to the statistic that has no other way" {
  // Agility and health both wrap. Fewer builds wear the Hat, but only it can lower health.
  ring = with_room_for(0, named("Band", [flat(:agility, 200)]))
  hat = with_room_for(1, named("Hat", []))
  ann = Build { name: "Ann", character: wearing([(:head, hat), (:left_ring, ring)], 132) }
  health = Bonus { stat: :health, kind: :flat, amount: -256 }
  expect changes_for([ann, build([(:left_ring, ring)])])
    == [retune("Band", 0, -56), Change { item: "Hat", action: :add(health, :always) }]
}

test "a build with a flat bonus or room for each statistic is restored, whoever wears its items" {
  var rng = random.new(12)
  room = each(1, 2, 4)
  quirks = each(quirk_choices)
  for _ in 0..2 {
    flats = rng.sample(Stat.all, 9 - room).map(stat => flat(stat, rng.between(-300, 300)))
    percents = rng.sample(Stat.all, 3).map(stat => percent(stat, rng.between(-50, 200)))
    gear: List<(Slot, Item)> = [
      (:head, with_room_for(room, named("Hat", []))),
      (:body, with_room_for(0, named("Coat", flats))),
      (:feet, with_room_for(0, named("Boots", percents))),
    ]

    ann = Build { name: "Ann", character: wearing(gear, u8(rng.below(256))) }
    builds = [ann, build(rng.sample(gear, 2))]
    expect changes_for(builds, quirks: quirks) succeeds
  }
}

test "a ring on both hands counts twice" {
  expect changes_for([build([(:left_ring, band()), (:right_ring, band())])])
    == [retune("Band", 0, 82)]
}

test "a ring on both hands makes up an odd difference" {
  // The old mana is 92. Without the quirks, it's 93.25.
  ring = named("Band", [])
  base = equipment.Attributes { might: 0, agility: 0, vigor: 223, wit: 25 }
  character = Character { ..wearing([(:left_ring, ring), (:right_ring, ring)]), base }
  expect changes_for([Build { name: "Ann", character }]) succeeds
}

test "a ring on both hands takes its share of new effects, if the other items would run out" {
  // Every statistic needs a new effect by day and another by night, and defense's are odd.
  by_day = [238, 230, 113, 118, 356, 301, 317, 208, 308]
  by_night = [398, 365, 335, 308, 190, 283, 87, 337, 397]
  var effects = List<Effect>()
  for at, stat in Stat.all {
    group: Name? = if stat == :defense { "aura" } else { none }
    effects.push(Effect { ..percent(stat, by_day[at]), when: :day, group })
    effects.push(Effect { ..percent(stat, by_night[at]), when: :night, group })
  }

  shared: List<(Slot, Item)> = [
    (:weapon, named("Sword", effects[..8])),
    (:shield, named("Shield", effects[8..16])),
    (:body, with_room_for(0, named("Coat", effects[16..]))),
    (:left_ring, named("Band", [])),
    (:right_ring, named("Band", [])),
  ]
  gear = shared + [(Slot.head, named("Hat", [])), (Slot.feet, named("Boots", []))]
  base = equipment.Attributes { might: 204, agility: 216, vigor: 223, wit: 232 }
  character = Character { ..wearing(gear), base }
  quirks = Quirks { ..all_off, rounding: true }
  builds = [Build { name: "Ann", character }, build(shared)]
  expect changes_for(builds, quirks: quirks) succeeds
}

test "with a ring on both hands, any values by day and night take just one other effect" {
  ring = named("Band", [])
  character = wearing([(:head, named("Hat", [])), (:left_ring, ring), (:right_ring, ring)], 32)
  wearers: Map<Text, Int> = Map.of_pairs([("Hat", 1), ("Band", 2)])
  quirks = Quirks { ..all_on, wrap: each(true, false), order: false }
  (day, night) = (each(0, 55, 56, 254, 255), each(1, 2, 253))
  var search = Search { character, quirks, scope: :every_state, wearers }
  plan = Plan { room: :ring_first, effort: :quick }
  expect search.meet_by_plan(search.goal_for(:mana, [day, day, night, night]), plan)
  expect mana_in_every_state(adjusted(character, search.changes), quirks)
    == [day, day, night, night]
  expect search.changes.count(change => change.item == "Hat") <= 1
}

// One build: which are restored, and which are refused.

test "a build that wears nothing can't be restored" {
  builds = [Build { name: "Ann", character: wearing([], 200) }]
  expect changes_for(builds) fails Stuck { stat: :health, .. }
}

test "a wound that lowers a statistic by day and raises it at night is beyond the search" {
  // The old mana is 56, 6, 26 and 232, of which the last has wrapped.
  ring = named("Band", [only(:wounded, flat(:mana, -50)), only(:night, flat(:mana, -30))])
  builds = [build([(:left_ring, ring), (:feet, named("Boots", []))])]
  expect changes_for(builds, ["Band"]) fails Stuck { stat: :mana, .. }
}

test "a build with room for new effects is always restored as saved, whichever quirks are off" {
  var rng = random.new(3)
  reach = each(3, 60, 999)
  quirks = each(quirk_choices)
  for _ in 0..10 {
    var character = random_character(edit rng, reach)
    character.gear[Int(Slot.head)] = named("Hat", [])
    character.gear[Int(Slot.body)] = named("Coat", [])
    builds = [Build { name: "Ann", character }]
    scope = Scope.only(character.state())
    changes = find_changes(builds, favoring(builds, 0, scope), quirks, [])
    expect recheck(builds, favoring(builds, 0, scope), changes, quirks).affected == []
    expect changes.all(change => adjusted(character, [change]) != character)
    if quirks == all_on { expect changes == [] }
  }
}

// Every other item is full, mostly of percentages, so nearly every statistic needs new effects. An
// empty ring on both hands can't add an odd amount.
test "a build with three items with no effects, and no wounded effect, is always restored" {
  set_time_limit(120s)
  var rng = random.new(17)
  ring_slots: List<Slot> = each([Slot.left_ring], [Slot.left_ring, Slot.right_ring])
  quirks = each(quirk_choices)
  for reach in [20, 300, 999] {
    var character = random_character(edit rng, reach)
    for at, slot in Slot.all {
      effects = List.filled_by(max_effects, _ => Effect {
        stat: Stat.all[rng.below(9)],
        kind: if rng.chance(0.8) { :percent } else { :flat },
        amount: rng.between(-reach, reach),
        when: Condition.all[rng.below(3)],
        group: if rng.chance(0.2) { "aura" } else { none },
      })

      character.gear[at] = named(slot.name, effects)
    }

    character.gear[Int(Slot.head)] = named("Hat", [])
    character.gear[Int(Slot.feet)] = named("Boots", [])
    for slot in ring_slots { character.gear[Int(slot)] = named("Band", []) }
    builds = [Build { name: "Ann", character }, build([(:left_ring, named("Band", []))])]
    changes = find_changes(builds, favoring(builds), quirks, [])
    expect model.sheets(adjusted(character, changes), quirks) == model.sheets(character, all_on)
  }
}

test "at least 147 of 150 ordinary builds are restored in every state" {
  set_time_limit(120s)
  var rng = random.new(14), refused = 0
  for _ in 0..150 {
    character = ordinary_character(edit rng)
    _ = changes_for([Build { name: "Ann", character }]) catch Stuck(_) { refused += 1 }
  }

  expect refused <= 3
}

// These builds may have no room, so the search may be stuck, but it mustn't be wrong.
test "changes that are found pass the recheck, and leave the kept items alone" (
  seed: u32,
  quirks: Quirks,
  as_saved: Bool,
) {
  set_time_limit(120s)
  var rng = random.new(seed)
  reach = [3, 60, 999][rng.below(3)]
  generated = random_game(edit rng, reach)
  kept = rng.sample(generated.items.keys(), 4)
  chosen = rng.below(generated.builds.size)
  character = generated.builds[chosen].character
  scope: Scope = if as_saved { :only(character.state()) } else { :every_state }
  changes = find_changes(
    generated.builds,
    favoring(generated.builds, chosen, scope),
    quirks,
    kept,
  ) catch _ {
    return
  }

  expect recheck(
    generated.builds,
    favoring(generated.builds, chosen, scope),
    changes,
    quirks,
  ) succeeds
  expect changes.all(change => character.wears(change.item) and not kept.has(change.item))
}

// Several builds: which changes are preferred.

test "an item that a protected build wears is spared, even if fewer builds wear it" {
  boots = named("Boots", [])
  builds = [
    called("Ann", [(:left_ring, band()), (:feet, boots)]),
    called("Bo", [(:left_ring, band())]),
    called("Cy", [(:feet, boots)]),
    called("Di", [(:feet, boots)]),
  ]
  expect checked_changes(builds, [favorite, :other, :other, :other]) == [retune("Band", 0, -46)]
  expect checked_changes(builds, [favorite, :protected, :other, :other])
    == [add_mana("Boots", -256)]
}

test "an item may be changed if it doesn't work for the protected build that wears it" {
  ring = Item { ..band(), level: 10 }
  novice = Character { ..wearing([(:left_ring, ring)]), level: 9 }
  builds = [Build { name: "Bo", character: novice }, called("Ann", [(:left_ring, ring)])]
  expect checked_changes(builds, [:protected, favorite]) == [retune("Band", 0, -46)]
}

test "an effect is set if it isn't active for the protected build that uses its item" {
  ring = Item { ..named("Band", [Effect { ..flat(:mana, 210), pieces: 2 }]), set: "Owl" }
  hat = with_room_for(0, Item { ..named("Hat", []), set: "Owl" })
  boots = named("Boots", [])
  builds = [
    called("Ann", [(:head, hat), (:left_ring, ring), (:feet, boots)]),
    called("Bo", [(:left_ring, ring)]),
    called("Cy", [(:feet, boots)]),
    called("Di", [(:feet, boots)]),
  ]
  expect checked_changes(builds, [favorite, :protected, :other, :other]) == [retune("Band", 0, -46)]
}

test "a shared item is preferred if fewer builds wear it, and one change suits all who do" {
  (hat, boots) = (named("Hat", []), named("Boots", []))
  builds = [
    called("Ann", [(:head, hat), (:left_ring, band())]),
    called("Bo", [(:left_ring, band()), (:feet, boots)]),
    called("Cy", [(:head, hat), (:feet, boots)]),
    called("Di", [(:head, hat), (:feet, boots)]),
  ]
  expect checked_changes(builds, [favorite, favorite, :other, :other]) == [retune("Band", 0, -46)]
}

// The values to find are those that a random change gives, so there's always an answer.
test "where one change gives several builds their values, the search makes just one" {
  var rng = random.new(21)
  quirks = each(quirk_choices)
  for reach in [3, 60, 60, 60, 999] {
    gear = crowded_character(edit rng, reach).gear
    builds = ["Ann", "Bo", "Cy"].map(name => {
      Build { name, character: Character { ..wearing([], u8(rng.below(256))), gear } }
    })

    placed = copy rng.choice(model.active(builds[0].character)) else continue
    planted = retune(placed.slot.name, placed.position, rng.between(-reach, reach))
    var party = Party.of(builds, [favorite; 3], quirks, [])
    for edit member in party.members {
      member.wanted = model.sheets(adjusted(member.build.character, [planted]), quirks)
    }

    changes = party.play_round(:mana, :spend).values().flat_map(own => own)
    expect changes.size <= 1
    for member in party.members {
      expect model.sheets(adjusted(member.build.character, changes), quirks) == member.wanted
    }
  }
}

test "favorites that share nothing get the changes that each gets alone" {
  var rng = random.new(19)
  for _ in 0..10 {
    var builds = ["Ann", "Bo"].map(name => Build { name, character: ordinary_character(edit rng) })
    for edit worn in builds[1].character.gear {
      if edit worn is some(item) { item.name = "Bo's {item.name}" }
    }

    alone = [0, 1].flat_map(chosen => find_changes(builds, favoring(builds, chosen), all_off, []))
    together = checked_changes(builds, [favorite, favorite])
    expect together.size == alone.size and alone.all(change => together.has(change))
  }
}

// Several builds: taking turns.

test "a change that one favorite needs is made up for on another's own item" {
  role = each(favorite, Role.protected)
  builds = [
    called("Ann", [(:left_ring, band())]),
    Build {
      name: "Bo",
      character: wearing([(:left_ring, band()), (:feet, named("Boots", []))], 8),
    },
  ]
  expect checked_changes(builds, [favorite, role])
    == [retune("Band", 0, -46), add_mana("Boots", 256)]
}

test "making up for a change can pass along a chain of builds, whatever their order" {
  (hat, boots) = (named("Hat", []), named("Boots", []))
  var builds = [
    Build { name: "Ann", character: wearing([(:left_ring, band())], 32) },
    Build { name: "Bo", character: wearing([(:left_ring, band()), (:head, hat)], 8) },
    Build { name: "Cy", character: wearing([(:head, hat), (:feet, boots)], 8) },
  ]
  builds.swap(each(0..3), each(0..3))
  expect checked_changes(builds, [favorite; 3])
    == [retune("Band", 0, -46), add_mana("Hat", 256), add_mana("Boots", -256)]
}

// Lowering the Band suits Bo only once Cy has raised their Boots. Until then, Ann changes her Hat.
test "a remembered turn is worked out again if a member that it consulted has changed" {
  (hat, boots) = (named("Hat", []), named("Boots", [flat(:mana, -100)]))
  builds = [
    called("Ann", [(:head, hat), (:left_ring, band())]),
    Build { name: "Bo", character: wearing([(:left_ring, band()), (:feet, boots)], 8) },
    called("Cy", [(:feet, boots)]),
    called("Di", [(:head, hat)]),
    called("Ed", [(:head, hat)]),
  ]
  party = Party.of(builds, [favorite, :protected, favorite, :other, :other], all_off, [])
  var round = Round { stat: :mana, room: :spend, is_needy: [true, false, true] }
  expect party.take_turns([0, 2, 1], edit round) is not none
  expect round.changes.keys() == ["Hat", "Boots"]
  round.changes.clear()
  expect party.take_turns([2, 0, 1], edit round) is none
  expect round.changes.keys() == ["Boots", "Band"]
}

// Several builds: which are restored, and which are refused.

test "a refusal names the favorite that couldn't be restored" {
  builds = [
    called("Ann", [(:left_ring, band())]),
    Build { name: "Bo", character: wearing([], 200) },
  ]
  expect find_changes(builds, [favorite, favorite], all_off, []) fails Stuck {
    build: "Bo",
    stat: :health,
    ..,
  }
}

// Each of the first three builds has two items to itself, and shares the rest.
test "favorites are restored whenever each can be alone, keeping what the others wear" {
  set_time_limit(120s)
  var rng = random.new(18), served = 0
  as_saved = each(true, false)
  quirks = Quirks { wrap: each(true, false), rounding: false, order: each(true, false) }
  for reach in [3, 20, 60, 60, 300, 999] {
    var builds = random_game(edit rng, reach).builds
    for edit build in builds[..3] {
      build.character.gear[Int(Slot.head)] = named("{build.name}'s Hat", [])
      build.character.gear[Int(Slot.feet)] = named("{build.name}'s Boots", [])
    }

    scopes: List<Scope> = builds.map(build => {
      if as_saved { Scope.only(build.character.state()) } else { Scope.every_state }
    })

    is_restored_alone = [0, 1, 2].all(chosen => {
      others = builds[..chosen] + builds[chosen + 1..4]
      kept = others.flat_map(build => build.character.gear.filter_map(worn => copy worn?.name))
      roles = favoring(builds, chosen, scopes[chosen])
      _ = find_changes(builds, roles, quirks, kept) catch _ { return false }
      true
    })

    if not is_restored_alone { continue }
    roles = scopes[..3].map(scope => Role.favorite(scope)) + [Role.protected, :other, :other]
    expect checked_changes(builds, roles, quirks) succeeds
    served += 1
  }

  expect served > 0
}

// The search may be stuck, but it mustn't be wrong.
test "changes for any mix of favorites and protected builds serve them all, and each is needed" (
  seed: u32,
  quirks: Quirks,
  as_saved: Bool,
) {
  set_time_limit(120s)
  var rng = random.new(seed)
  builds = if rng.chance(0.5) {
    samples.ordinary_game(edit rng).builds
  } else {
    random_game(edit rng, 20).builds
  }

  roles: List<Role> = builds.map(build => match rng.below(4) {
    0 => :favorite(if as_saved { :only(build.character.state()) } else { :every_state })
    1 => :protected
    else => :other
  })

  _ = checked_changes(builds, roles, quirks, ["ring1", "head2"]) catch Stuck(_) { return }
}
