import ./equipment { Effect, ItemKind }

const base = `"level": 3, "base": {"might": 1, "agility": 2, "vigor": 3, "wit": 4}`
const ring = `{"name": "Band", "kind": "ring"}`

fn file(items: Str, builds: Str) -> Text {
  `{"items": [` + items + `], "builds": [` + builds + "]}"
}

fn ann(rest: Str) -> Text { `{"name": "Ann", ` + base + rest + "}" }

fn band(effects: Str) -> Text {
  `{"name": "Band", "kind": "ring", "effects": [` + effects + "]}"
}

fn problem(source: Str) -> Text {
  _ = Game.parse(source) catch e { return e.message }
  "no problem"
}

test "a build wears its items" {
  effect = `{"stat": "wit", "kind": "percent", "amount": -5, "when": "night", "group": "moon"}`
  game = Game.parse(file(band(effect), ann(`, "night": true, "wears": {"right_ring": "Band"}`)))
  character = game.builds[game.find_build("Ann")].character
  expect character.level == 3 and character.is_night and not character.is_wounded
  expect character.base == Attributes { might: 1, agility: 2, vigor: 3, wit: 4 }
  expect character.gear.count(worn => worn is not none) == 1
  worn = character.gear[Int(Slot.right_ring)] else panic("the ring is worn")
  expect worn.effects
    == [Effect { stat: :wit, kind: :percent, amount: -5, when: :night, group: "moon" }]
  expect game.find_build("Bo") fails Invalid { message: "there's no build named Bo" }
}

test "names have to be unique" {
  expect problem(file("{ring}, {ring}", "")) == "two items are named Band"
  expect problem(file("", "{ann("")}, {ann("")}")) == "two builds are named Ann"
}

test "a build can only wear known items, in slots that they fit" {
  expect problem(file(ring, ann(`, "wears": {"nose": "Band"}`)))
    == "Ann: there's no slot named nose"
  expect problem(file(ring, ann(`, "wears": {"head": "Hat"}`))) == "Ann: there's no item named Hat"
  expect problem(file(ring, ann(`, "wears": {"head": "Band"}`)))
    == "Ann: Band doesn't fit the slot head"
  expect problem(file(ring, ann(`, "wears": {"left_ring": "Band", "left_ring": "Band"}`)))
    == `"builds[0].wears.*": appears twice`
}

test "each kind of item fits just its own slots" {
  kind = each(ItemKind.all)
  item = `{"name": "It", "kind": "` + kind.name + `"}`
  accepted = Slot.all.filter(slot => {
    problem(file(item, ann(`, "wears": {"` + slot.name + `": "It"}`))) == "no problem"
  })

  expect accepted.map(slot => slot.name).join(" ") == match kind {
    :two_handed => "weapon"
    :ring => "left_ring right_ring"
    else => kind.name
  }
}

test "a name can't be blank, and is matched exactly" {
  expect problem(file(`{"name": " ", "kind": "ring"}`, ""))
    == `"items[0].name": can't be blank or have a control character`
  expect problem(file(ring, ann(`, "wears": {"left_ring": "band"}`)))
    == "Ann: there's no item named band"
  expect Game.parse(file("", ann(""))).find_build("ann") fails Invalid { .. }
}

test "what wouldn't fit the old module's records is refused" {
  effect = `{"stat": "wit", "amount": 999}`
  expect problem(file(band("{effect}, ".repeat(7) + effect), "")) == "no problem"
  expect problem(file(band("{effect}, ".repeat(8) + effect), ""))
    == `"items[0].effects": can't have more than 8 effects`
  expect problem(file(band(`{"stat": "wit", "amount": 1000}`), ""))
    == `"items[0].effects[0].amount": must be -999 to 999`
  expect problem(file(band(`{"stat": "wit", "amount": 1, "group": "a\u0000b"}`), ""))
    == `"items[0].effects[0].group": can't be blank or have a control character`
}

test "a slip that would silently change an effect is refused" {
  expect problem(file(band(`{"stat": "wit", "amount": 1, "wen": "night"}`), ""))
    == `"items[0].effects[0]": line 1: wen isn't allowed here. Did you mean when?`
  expect problem(file(band(`{"stat": "wit", "amount": 1, "pieces": 2}`), ""))
    == "Band has an effect that needs pieces, but is in no set"
}
