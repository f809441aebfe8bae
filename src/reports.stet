// Works out and words what each command prints.

import unicode
import ./equipment { Stat }
import ./game { Build }
import ./old_module { OldModule, select_loadout }
import ./stacking { Bonus, Quirk, Quirks, all_off, all_on }

pub fn sheet(build: Build, quirks: Quirks) -> Text {
  character = build.character
  values = select_loadout(character).sheet(quirks)
  stats: List<List<Text>> = Stat.all.map(stat => ["  {stat.name}", "{values.get(stat)}"])
  effects: List<List<Text>> = OldModule.select(character).map(pick => {
    ["  {pick.slot.name}", pick.item(character).name, describe_bonus(pick.bonus(character))]
  })

  "{build.name}, with {describe_quirks(quirks)}\n"
    + unicode.format_table(stats, [:left, :right])
    + (if effects.is_empty() { "\nNo effects are active.\n" } else { "\nActive effects\n" })
    + unicode.format_table(effects, [])
}

fn describe_quirks(quirks: Quirks) -> Text {
  if quirks == all_on { return "every quirk on" }
  if quirks == all_off { return "every quirk off" }
  Quirk.all.filter(quirk => not quirks.has(quirk)).map(quirk => quirk.name).join(" and ") + " off"
}

fn describe_bonus(bonus: Bonus) -> Text {
  "{signed(bonus.amount)}{if bonus.kind == :percent { "%" } else { "" }} {bonus.stat.name}"
}

fn signed(number: Int) -> Text {
  if number < 0 { "{number}" } else { "+{number}" }
}
