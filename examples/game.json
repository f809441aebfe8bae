{
  "items": [
    {"name": "Ogre Maul", "kind": "two_handed", "level": 10, "effects": [
      {"stat": "might", "amount": 40},
      {"stat": "attack", "kind": "percent", "amount": 25, "when": "wounded"}]},
    {"name": "Rapier", "kind": "weapon", "effects": [
      {"stat": "attack", "kind": "percent", "amount": 15}]},
    {"name": "Oak Shield", "kind": "shield", "effects": [
      {"stat": "defense", "amount": 12}]},
    {"name": "Owl Hood", "kind": "head", "set": "Owl", "effects": [
      {"stat": "wit", "amount": 8, "group": "insight"},
      {"stat": "mana", "kind": "percent", "amount": 10, "pieces": 2}]},
    {"name": "Owl Boots", "kind": "feet", "set": "Owl", "effects": [
      {"stat": "dodge", "amount": 6, "when": "night"}]},
    {"name": "Ring of Fury", "kind": "ring", "effects": [
      {"stat": "might", "kind": "percent", "amount": 50}]},
    {"name": "Iron Band", "kind": "ring", "effects": [
      {"stat": "might", "amount": 20}]},
    {"name": "Sage Ring", "kind": "ring", "effects": [
      {"stat": "wit", "amount": 12, "group": "insight"}]},
    {"name": "Cursed Idol", "kind": "amulet", "effects": [
      {"stat": "wit", "amount": 20},
      {"stat": "might", "amount": -12}]}
  ],
  "builds": [
    {"name": "Squire", "level": 2,
     "base": {"might": 20, "agility": 16, "vigor": 24, "wit": 8},
     "wears": {"shield": "Oak Shield", "left_ring": "Iron Band"}},
    {"name": "Duelist", "level": 14,
     "base": {"might": 40, "agility": 72, "vigor": 32, "wit": 24},
     "wears": {"weapon": "Rapier", "left_ring": "Ring of Fury", "right_ring": "Iron Band"}},
    {"name": "Berserker", "level": 30, "wounded": true,
     "base": {"might": 124, "agility": 32, "vigor": 80, "wit": 8},
     "wears": {"weapon": "Ogre Maul", "left_ring": "Iron Band", "right_ring": "Ring of Fury"}},
    {"name": "Hexer", "level": 18,
     "base": {"might": 8, "agility": 24, "vigor": 20, "wit": 64},
     "wears": {"amulet": "Cursed Idol"}},
    {"name": "Night Owl", "level": 12, "night": true,
     "base": {"might": 15, "agility": 43, "vigor": 27, "wit": 51},
     "wears": {"head": "Owl Hood", "left_ring": "Sage Ring", "feet": "Owl Boots"}}
  ]
}
