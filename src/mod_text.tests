const source = """
  \{"builds": [\{"wears": \{"feet": "Boots"}, "name": "Zoë", "level": 1, "night": false,
               "base": \{"might": 1, "agility": 2, "vigor": 3, "wit": 4}}],
   "items": [\{"name": "Spare \\"Hat\\"", "kind": "head", "set": null,
              "effects": [\{"amount": 5, "stat": "wit", "kind": "flat"}]},
             \{"name": "Boots", "kind": "feet"}]}
  """

test "only the changes and the layout differ" {
  changes = [
    Change { item: `Spare "Hat"`, action: :retune(0, -7) },
    Change { item: "Boots", action: :add(Bonus { stat: :mana, kind: :flat, amount: 9 }, :always) },
    Change { item: "Boots", action: :add(Bonus { stat: :wit, kind: :percent, amount: 3 }, :night) },
  ]
  expect with_changes(source, Game.parse(source), changes) == """
    \{
      "builds": [
        \{
          "wears": \{
            "feet": "Boots"
          },
          "name": "Zoë",
          "level": 1,
          "night": false,
          "base": \{
            "might": 1,
            "agility": 2,
            "vigor": 3,
            "wit": 4
          }
        }
      ],
      "items": [
        \{
          "name": "Spare \\"Hat\\"",
          "kind": "head",
          "set": null,
          "effects": [
            \{
              "amount": -7,
              "stat": "wit",
              "kind": "flat"
            }
          ]
        },
        \{
          "name": "Boots",
          "kind": "feet",
          "effects": [
            \{
              "stat": "mana",
              "amount": 9
            },
            \{
              "stat": "wit",
              "kind": "percent",
              "amount": 3,
              "when": "night"
            }
          ]
        }
      ]
    }

    """
}

test "a text that isn't the loaded game is refused" {
  other = each(
    source.replace(`"amount": 5`, `"amount": 6`),
    source.replace(`"level": 1`, `"level": 2`),
    source.replace(`"feet": "Boots"`, ""),
  )
  expect with_changes(other, Game.parse(source), []) fails Garbled {}
}
