// The game files that the end-to-end tests run on.

pub const example: [u8] = embed "../../examples/game.json"

// The example, with more items and builds at the ends of its lists.
fn example_with(items: [Str], builds: [Str]) -> Text {
  text = example.utf8() else panic("the example is text")
  [head, middle, tail] = text.split_text("\n  ]").list() else panic("it has two lists")
  ([head] + items).join(",") + "]" + ([middle] + builds).join(",") + "]" + tail
}

// Two more builds wear the Ring of Fury: Werewolf, who's strong at night, and Ghost, with no might.
pub const werewolf = example_with(
  [
    """
      \{"name": "Moon Charm", "kind": "amulet",
       "effects": [\{"stat": "might", "amount": 90, "when": "night"}]}
      """,
  ],
  [
    """
      \{"name": "Werewolf", "level": 5,
       "base": \{"might": 10, "agility": 16, "vigor": 24, "wit": 8},
       "wears": \{"left_ring": "Ring of Fury", "amulet": "Moon Charm"}}
      """,
    """
      \{"name": "Ghost", "level": 5, "base": \{"might": 0, "agility": 16, "vigor": 24, "wit": 8},
       "wears": \{"left_ring": "Ring of Fury"}}
      """,
  ],
)

// Knight wears the Cursed Idol too, but has enough might not to wrap.
pub const knight = example_with(
  [],
  [
    """
      \{"name": "Knight", "level": 12, "base": \{"might": 60, "agility": 16, "vigor": 24, "wit": 8},
       "wears": \{"amulet": "Cursed Idol"}}
      """,
  ],
)

// Guard's Pike shuts off his shield, his level is too low for the Crown, and he has the Owl Ring on
// both hands. The Leech takes Wisp's might to -0.5.
pub const guard = """
  \{"items": [\{"name": "Pike", "kind": "two_handed", "level": 10,
              "effects": [\{"stat": "attack", "amount": 10}]},
             \{"name": "Owl Shield", "kind": "shield", "set": "Owl",
              "effects": [\{"stat": "defense", "amount": 12}]},
             \{"name": "Crown", "kind": "head", "level": 11,
              "effects": [\{"stat": "wit", "amount": 30}]},
             \{"name": "Owl Ring", "kind": "ring", "set": "Owl",
              "effects": [\{"stat": "wit", "amount": 8, "group": "insight"},
                          \{"stat": "mana", "amount": 5, "pieces": 2},
                          \{"stat": "dodge", "amount": 9, "pieces": 3}]},
             \{"name": "Leech", "kind": "amulet",
              "effects": [\{"stat": "might", "amount": -150, "kind": "percent"}]}],
   "builds": [\{"name": "Guard", "level": 10,
               "base": \{"might": 40, "agility": 20, "vigor": 24, "wit": 16},
               "wears": \{"weapon": "Pike", "shield": "Owl Shield", "head": "Crown",
                         "left_ring": "Owl Ring", "right_ring": "Owl Ring"}},
              \{"name": "Wisp", "level": 1, "wears": \{"amulet": "Leech"},
               "base": \{"might": 1, "agility": 3, "vigor": 3, "wit": 3}}]}
  """

// The Moon Hat wraps a mana of 95 around to 39, but only at night.
pub const moon = """
  \{"items": [\{"name": "Moon Hat", "kind": "head",
              "effects": [\{"stat": "mana", "amount": 200, "when": "night"}]},
             \{"name": "Boots", "kind": "feet"}],
   "builds": [\{"name": "Witch", "level": 9, "night": true,
               "base": \{"might": 20, "agility": 20, "vigor": 20, "wit": 60},
               "wears": \{"head": "Moon Hat", "feet": "Boots"}},
              \{"name": "Seer", "level": 9,
               "base": \{"might": 20, "agility": 20, "vigor": 20, "wit": 60},
               "wears": \{"head": "Moon Hat"}}]}
  """

// The Sun Hat wraps mana by day, and defense when wounded.
pub const sun = """
  \{"items": [\{"name": "Sun Hat", "kind": "head",
              "effects": [\{"stat": "mana", "amount": 200, "when": "day"},
                          \{"stat": "defense", "amount": 250, "when": "wounded"}]},
             \{"name": "Boots", "kind": "feet"}],
   "builds": [\{"name": "Priest", "level": 9, "night": true,
               "base": \{"might": 20, "agility": 20, "vigor": 20, "wit": 60},
               "wears": \{"head": "Sun Hat", "feet": "Boots"}}]}
  """

// The Cursed Idol wraps Hexer's and Warlock's might, but not Knight's.
pub const idol = """
  \{"items": [\{"name": "Boots", "kind": "feet"},
             \{"name": "Moon Hat", "kind": "head",
              "effects": [\{"stat": "mana", "amount": 200, "when": "night"}]},
             \{"name": "Cursed Idol", "kind": "amulet",
              "effects": [\{"stat": "wit", "amount": 20}, \{"stat": "might", "amount": -12}]},
             \{"name": "Cloak", "kind": "body"}],
   "builds": [\{"name": "Hexer", "level": 18, "wears": \{"amulet": "Cursed Idol"},
               "base": \{"might": 8, "agility": 24, "vigor": 20, "wit": 64}},
              \{"name": "Warlock", "level": 18, "wears": \{"amulet": "Cursed Idol"},
               "base": \{"might": 4, "agility": 24, "vigor": 20, "wit": 56}},
              \{"name": "Knight", "level": 12, "wears": \{"amulet": "Cursed Idol", "feet": "Boots"},
               "base": \{"might": 60, "agility": 24, "vigor": 20, "wit": 16}},
              \{"name": "Witch", "level": 9, "night": true,
               "wears": \{"head": "Moon Hat", "body": "Cloak"},
               "base": \{"might": 20, "agility": 24, "vigor": 20, "wit": 64}},
              \{"name": "Seer", "level": 9, "wears": \{"head": "Moon Hat"},
               "base": \{"might": 20, "agility": 24, "vigor": 20, "wit": 64}}]}
  """

// Duelist has more might when wounded, and shares the Ring of Fury with Brute.
pub const stand = """
  \{"items": [\{"name": "Ring of Fury", "kind": "ring",
              "effects": [\{"stat": "might", "kind": "percent", "amount": 50}]},
             \{"name": "Iron Band", "kind": "ring",
              "effects": [\{"stat": "might", "amount": 20}]},
             \{"name": "Last Stand", "kind": "head",
              "effects": [\{"stat": "might", "amount": 16, "when": "wounded"}]}],
   "builds": [\{"name": "Duelist", "level": 9,
               "base": \{"might": 40, "agility": 24, "vigor": 20, "wit": 16},
               "wears": \{"head": "Last Stand", "left_ring": "Ring of Fury",
                         "right_ring": "Iron Band"}},
              \{"name": "Brute", "level": 9, "wears": \{"left_ring": "Ring of Fury"},
               "base": \{"might": 100, "agility": 24, "vigor": 20, "wit": 16}}]}
  """

// Of the other wearers of Duelist's Ring of Fury, Stalker varies by time and by wounds, Veteran by
// wounds, and Squire not at all.
pub const fury = """
  \{"items": [\{"name": "Ring of Fury", "kind": "ring",
              "effects": [\{"stat": "might", "kind": "percent", "amount": 50}]},
             \{"name": "Iron Band", "kind": "ring",
              "effects": [\{"stat": "might", "amount": 20}]},
             \{"name": "Fang", "kind": "weapon",
              "effects": [\{"stat": "attack", "amount": 10, "when": "night"},
                          \{"stat": "attack", "kind": "percent", "amount": 25,
                           "when": "wounded"}]},
             \{"name": "Scar", "kind": "amulet",
              "effects": [\{"stat": "health", "amount": 9, "when": "wounded"}]}],
   "builds": [\{"name": "Duelist", "level": 14,
               "base": \{"might": 40, "agility": 72, "vigor": 32, "wit": 24},
               "wears": \{"left_ring": "Ring of Fury", "right_ring": "Iron Band"}},
              \{"name": "Stalker", "level": 14, "night": true,
               "base": \{"might": 50, "agility": 40, "vigor": 20, "wit": 8},
               "wears": \{"weapon": "Fang", "left_ring": "Ring of Fury"}},
              \{"name": "Veteran", "level": 14,
               "base": \{"might": 30, "agility": 20, "vigor": 40, "wit": 8},
               "wears": \{"right_ring": "Ring of Fury", "amulet": "Scar"}},
              \{"name": "Squire", "level": 2, "wounded": true,
               "base": \{"might": 20, "agility": 16, "vigor": 24, "wit": 8},
               "wears": \{"left_ring": "Ring of Fury"}}]}
  """

// Miner's Candle beats the Lamp in their group, but only by day.
pub const lamp = """
  \{"items": [\{"name": "Lamp", "kind": "amulet",
              "effects": [\{"stat": "mana", "amount": 200, "group": "glow"}]},
             \{"name": "Candle", "kind": "head",
              "effects": [\{"stat": "mana", "amount": 210, "group": "glow", "when": "day"}]}],
   "builds": [\{"name": "Witch", "level": 9, "wears": \{"amulet": "Lamp"},
               "base": \{"might": 20, "agility": 20, "vigor": 20, "wit": 60}},
              \{"name": "Miner", "level": 9, "wears": \{"amulet": "Lamp", "head": "Candle"},
               "base": \{"might": 20, "agility": 20, "vigor": 20, "wit": 20}}]}
  """

// Four statistics wrap, and the items list them in another order than a sheet does.
pub const gear = """
  \{"items": [\{"name": "Ring", "kind": "ring",
              "effects": [\{"stat": "defense", "amount": 250}, \{"stat": "wit", "amount": 250}]},
             \{"name": "Hat", "kind": "head", "effects": [\{"stat": "might", "amount": 250}]},
             \{"name": "Coat", "kind": "body", "effects": [\{"stat": "vigor", "amount": 250}]}],
   "builds": [\{"name": "Ann", "level": 9,
               "base": \{"might": 20, "agility": 20, "vigor": 20, "wit": 60},
               "wears": \{"head": "Hat", "body": "Coat", "left_ring": "Ring"}}]}
  """

// The Hat doubles Ann's mana, which then wraps.
pub const hat = """
  \{"items": [\{"name": "Hat", "kind": "head",
              "effects": [\{"stat": "mana", "kind": "percent", "amount": 100}]}],
   "builds": [\{"name": "Ann", "level": 1, "wears": \{"head": "Hat"},
               "base": \{"might": 100, "agility": 100, "vigor": 100, "wit": 100}}]}
  """

// The Band wraps each wearer's mana, apart from Cy's, whose level is too low for it.
pub const level = """
  \{"items": [\{"name": "Band", "kind": "ring", "level": 5,
              "effects": [\{"stat": "mana", "amount": 210}]}],
   "builds": [\{"name": "Ann", "level": 5, "wears": \{"left_ring": "Band"},
               "base": \{"might": 32, "agility": 32, "vigor": 32, "wit": 32}},
              \{"name": "Bo", "level": 5, "wears": \{"left_ring": "Band"},
               "base": \{"might": 32, "agility": 32, "vigor": 32, "wit": 32}},
              \{"name": "Cy", "level": 4, "wears": \{"left_ring": "Band"},
               "base": \{"might": 32, "agility": 32, "vigor": 32, "wit": 32}},
              \{"name": "Di", "level": 5, "wears": \{"left_ring": "Band"},
               "base": \{"might": 32, "agility": 32, "vigor": 32, "wit": 32}}]}
  """

// In this game and the next, RING stands for the ring's name. Here it's on both hands, so it
// adds only even amounts.
pub const band = """
  \{"items": [\{"name": "Helm", "kind": "head"},
             \{"name": "RING", "kind": "ring",
              "effects": [\{"stat": "might", "amount": 30, "when": "night"},
                          \{"stat": "might", "kind": "percent", "amount": 50, "when": "wounded"}]},
             \{"name": "Sandals", "kind": "feet"}],
   "builds": [\{"name": "A", "level": 1,
               "base": \{"might": 150, "agility": 20, "vigor": 20, "wit": 20},
               "wears": \{"head": "Helm", "left_ring": "RING", "right_ring": "RING",
                         "feet": "Sandals"}}]}
  """

// While order is on, a flat bonus on the ring is worth more than one on the Sandals.
pub const sandals = """
  \{"items": [\{"name": "Helm", "kind": "head"},
             \{"name": "RING", "kind": "ring",
              "effects": [\{"stat": "might", "amount": 35, "when": "night"}]},
             \{"name": "Sandals", "kind": "feet",
              "effects": [\{"stat": "might", "kind": "percent", "amount": 40, "when": "wounded"},
                          \{"stat": "might", "amount": 20, "when": "night"}]}],
   "builds": [\{"name": "A", "level": 1,
               "base": \{"might": 220, "agility": 20, "vigor": 20, "wit": 20},
               "wears": \{"head": "Helm", "left_ring": "RING", "feet": "Sandals"}}]}
  """
