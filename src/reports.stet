// Works out and words what each command prints.

import unicode
import ./adjustments { Change, Outcome, Proposal, adjusted_item }
import ./dependence { Dependence, dependence }
import ./equipment { Item, Stat, State, Variation, states }
import ./game { Build, Game }
import ./old_module { OldModule, select_loadout, select_loadouts }
import ./stacking { Bonus, Loadout, Quirk, Quirks, all_off, all_on }

type Row = List<Text>

// The smallest difference, up or down, that gets a row in the table of other builds.
pub type MinDiff = Int where 1 <= it <= 999

pub fn sheet(build: Build, quirks: Quirks) -> Text {
  character = build.character
  values = select_loadout(character).sheet(quirks)
  stats: List<Row> = Stat.all.map(stat => ["  {stat.name}", "{values.get(stat)}"])
  effects: List<Row> = OldModule.select(character).map(pick => {
    ["  {pick.slot.name}", pick.item(character).name, describe_bonus(pick.bonus(character))]
  })

  "{build.name}, with {describe_quirks(quirks)}\n"
    + unicode.format_table(stats, [:left, :right])
    + (if effects.is_empty() { "\nNo effects are active.\n" } else { "\nActive effects\n" })
    + unicode.format_table(effects, [])
}

// Sets a build's old sheet beside the sheet with each quirk off, and with all of them off.
pub fn compare(build: Build) -> Text {
  var columns: List<Text> = ["old"]
  for quirk in Quirk.all { columns.push("{quirk.name} off") }
  columns.push("all off")

  rows = select_loadouts(build.character).map(loadout => comparison_rows(loadout))
  unicode.format_table(blocks(build.name, columns, rows), [
    :left,
    :right,
    :right,
    :right,
    :right,
    :right,
  ])
}

fn comparison_rows(loadout: Loadout) -> List<Row> {
  old_sheet = loadout.sheet(all_on)
  sheets = Quirk.all.map(quirk => loadout.sheet(all_on.without(quirk))) + [loadout.sheet(all_off)]
  Stat.all.map(stat => {
    was = old_sheet.get(stat)
    var row: Row = ["  {stat.name}", "{was}"]
    for fixed in sheets { row.push(describe_difference(was, fixed.get(stat))) }
    row
  })
}

// Puts a build's rows for each of `states` under a heading. States share a block if they differ
// only in a part that makes no difference to any of the rows.
fn blocks(name: Str, columns: [Text], rows_by_state: [List<Row>]) -> List<Row> {
  // Sharing a block loses no state's row.
  claim every own in rows_by_state {
    every row in own { result.has(row) }
  }

  variation = Variation.of(rows_by_state)
  var rows = List<Row>()
  for at, state in states {
    if variation.is_repeat(state) or rows_by_state[at].is_empty() { continue }
    rows.push([heading(name, state, variation)] + columns)
    rows.extend(rows_by_state[at])
  }

  rows
}

fn heading(name: Str, state: State, variation: Variation) -> Text {
  var parts = List<Str>()
  if variation.by_time {
    parts.push(if state.is_night { "night" } else { "day" })
  }

  if variation.by_wounds {
    parts.push(if state.is_wounded { "wounded" } else { "unhurt" })
  }

  if parts.is_empty() { name } else { "{name} ({parts.join(", ")})" }
}

// Lists the quirks that each build depends on.
pub fn survey(builds: [Build]) -> Text {
  var header: Row = ["Depends on"]
  for quirk in Quirk.all { header.push(quirk.name) }

  var rows: List<Row> = [header], has_hidden = false
  for build in builds {
    loadouts = select_loadouts(build.character)
    found = Quirk.all.map(quirk => dependence(loadouts, quirk))
    has_hidden = has_hidden or found.has(:hidden)
    var row: Row = ["  {build.name}"]
    for each in found { row.push(describe_dependence(each)) }
    rows.push(row)
  }

  legend = if has_hidden { "\nhidden: it matters only once another quirk is off\n" } else { "" }
  unicode.format_table(rows, []) + legend
}

// Lists a proposal's changes, and what they do to the builds.
pub fn restoration(game: Game, proposal: Proposal, quirks: Quirks, min_diff: MinDiff) -> Text {
  builds = game.builds
  setting = describe_quirks(quirks)
  favorites = favorite_names(builds, proposal)
  body = if proposal.changes.is_empty() {
    keep = if favorites.size == 1 { "keeps its old sheet" } else { "keep their old sheets" }
    "With {setting}, {list_names(favorites)} {keep}. Nothing needs adjusting.\n"
  } else {
    "With {setting}, these changes restore {list_names(favorites)}:\n"
      + change_table(game, proposal.changes)
      + rechecked_builds(builds, proposal)
      + affected_builds(builds, proposal, min_diff)
      + unchanged_wearers(builds, proposal)
  }

  body + other_states(builds, proposal)
}

fn favorite_names(builds: [Build], proposal: Proposal) -> List<Text> {
  var names = List<Text>()
  for at, build in builds {
    if proposal.roles[at] is :favorite(_) { names.push(build.name) }
  }

  names
}

fn list_names(names: [Text]) -> Text {
  last = names.last() else panic("there's at least one favorite")
  if names.size == 1 { last } else { "{names[..names.size - 1].join(", ")} and {last}" }
}

fn change_table(game: Game, changes: [Change]) -> Text {
  rows = List.filled_by(changes.size, at => {
    change = changes[at]
    change_row(change, adjusted_item(game.items[change.item], changes[..at]))
  })

  unicode.format_table(rows, [])
}

// `item` has had the earlier changes. A new effect is numbered too, since its place matters while
// slot order is on.
fn change_row(change: Change, item: Item) -> Row {
  match change.action {
    :add(bonus, when) => {
      condition = if when == :always { "" } else { " when {when.name}" }
      ["  {item.name}", "new effect {item.effects.size + 1}", describe_bonus(bonus) + condition]
    }
    :retune(position, amount) => {
      effect = item.effects[position]
      was = Bonus { stat: effect.stat, kind: effect.kind, amount: effect.amount }
      now = Bonus { ..was, amount }
      ["  {item.name}", "effect {position + 1}", "{describe_bonus(was)} -> {describe_bonus(now)}"]
    }
  }
}

// The favorites come before the protected builds.
fn rechecked_builds(builds: [Build], proposal: Proposal) -> Text {
  var restored = "", unaffected = ""
  for at, build in builds {
    match proposal.roles[at] {
      :favorite(scope) => {
        extent = if scope == :every_state { "in every state" } else { "as it was saved" }
        restored.add("Rechecked: all of {build.name}'s statistics match the old module {extent}.\n")
      }
      :protected => unaffected.add("Rechecked: {build.name} is unaffected in every state.\n")
      :other => {}
    }
  }

  "\n{restored}{unaffected}"
}

// Every affected build is named: above its rows, or below the table if they're all hidden.
fn affected_builds(builds: [Build], proposal: Proposal, min_diff: MinDiff) -> Text {
  if proposal.affected.is_empty() { return "No other saved build is affected.\n" }

  var rows = List<Row>(), has_hidden = false, without_rows = ""
  for at in proposal.affected {
    outcomes = proposal.outcomes[at]
    rows_by_state = outcomes.map(outcome => outcome_rows(outcome, shown_stats(outcome, min_diff)))
    own = blocks(builds[at].name, outcome_columns, rows_by_state)
    if own.is_empty() { without_rows.add("  {builds[at].name}\n") }
    rows.append(own)
    has_hidden = has_hidden or outcomes.any(outcome => hides_row(outcome, min_diff))
  }

  var text = "They also affect {proposal.affected.size.with_noun("other build", "other builds")}:\n"
  if not rows.is_empty() { text.add("\n" + outcome_table(rows)) }

  if has_hidden {
    text.add("\nDifferences of less than {min_diff} aren't shown.\n")
  }

  if not without_rows.is_empty() {
    text.add("\nThese are affected, but only by less than {min_diff}:\n{without_rows}")
  }

  text
}

// The changes move the statistic by `least` or more, up or down.
spec fn moves_by(outcome: Outcome, stat: Stat, least: Int) -> Bool {
  outcome.adjusted.get(stat) >= outcome.fixed.get(stat) + least
    or outcome.adjusted.get(stat) <= outcome.fixed.get(stat) - least
}

fn shown_stats(outcome: Outcome, min_diff: MinDiff) -> List<Stat> {
  claim every stat: Stat { result.has(stat) == moves_by(outcome, stat, min_diff) }

  Stat.all.filter(stat => (outcome.adjusted.get(stat) - outcome.fixed.get(stat)).abs() >= min_diff)
}

fn hides_row(outcome: Outcome, min_diff: MinDiff) -> Bool {
  claim result == any stat: Stat {
    moves_by(outcome, stat, 1) and not moves_by(outcome, stat, min_diff)
  }

  Stat.all.any(stat => 0 < (outcome.adjusted.get(stat) - outcome.fixed.get(stat)).abs() < min_diff)
}

const outcome_columns: List<Text> = ["old", "fixed", "adjusted"]

fn outcome_rows(outcome: Outcome, stats: [Stat]) -> List<Row> {
  stats.map(stat => outcome_row(outcome, stat))
}

fn outcome_row(outcome: Outcome, stat: Stat) -> Row {
  fixed = outcome.fixed.get(stat)
  adjusted = describe_difference(fixed, outcome.adjusted.get(stat))
  ["  {stat.name}", "{outcome.old.get(stat)}", "{fixed}", adjusted]
}

fn outcome_table(rows: [Row]) -> Text {
  unicode.format_table(rows, [:left, :right, :right, :right])
}

// These builds may feel the changes later, as when they gain a level.
fn unchanged_wearers(builds: [Build], proposal: Proposal) -> Text {
  affected = Set.of(proposal.affected)
  var names = ""
  for at, build in builds {
    if proposal.roles[at] != :other or affected.has(at) { continue }
    is_wearer = proposal.changes.any(change => build.character.wears(change.item))
    if is_wearer { names.add("  {build.name}\n") }
  }

  if names.is_empty() { return "" }
  "\nThese wear a changed item, but their sheets stay the same:\n" + names
}

// Only `--as-saved` lets a favorite miss its old sheet in some states.
fn other_states(builds: [Build], proposal: Proposal) -> Text {
  rows = unrestored_rows(builds, proposal)
  if rows.is_empty() { return "" }
  "\nIn other states, these differ from the old module:\n\n" + outcome_table(rows)
}

fn unrestored_rows(builds: [Build], proposal: Proposal) -> List<Row> {
  // Each statistic of a favorite that won't have its old value, in any state, has a row.
  claim every at in 0..builds.size {
    if proposal.roles[at] is :favorite(_) { shows_misses(result, proposal.outcomes[at]) }
  }

  var rows = List<Row>()
  for at, build in builds {
    if proposal.roles[at] is not :favorite(_) { continue }
    rows.append(unrestored_blocks(build.name, proposal.outcomes[at]))
  }

  rows
}

spec fn shows_misses(rows: [Row], outcomes: [Outcome]) -> Bool {
  every outcome in outcomes {
    every stat: Stat {
      outcome.adjusted.get(stat) == outcome.old.get(stat) or rows.has(outcome_row(outcome, stat))
    }
  }
}

fn unrestored_blocks(name: Str, outcomes: [Outcome]) -> List<Row> {
  claim shows_misses(result, outcomes)

  rows_by_state = outcomes.map(outcome => {
    missed = Stat.all.filter(stat => outcome.adjusted.get(stat) != outcome.old.get(stat))
    outcome_rows(outcome, missed)
  })

  blocks(name, outcome_columns, rows_by_state)
}

table describe_dependence(found: Dependence) -> Str {
  :direct      => "yes"
  :hidden      => "hidden"
  :independent => "-"
}

fn describe_difference(was: Int, now: Int) -> Text {
  if now == was { "=" } else { "{now} ({signed(now - was)})" }
}

fn describe_quirks(quirks: Quirks) -> Text {
  if quirks == all_on { return "every quirk on" }
  if quirks == all_off { return "every quirk off" }
  Quirk.all.filter(quirk => not quirks.has(quirk)).map(quirk => quirk.name).join(" and ") + " off"
}

fn describe_bonus(bonus: Bonus) -> Text {
  "{signed(bonus.amount)}{if bonus.kind == :percent { "%" } else { "" }} {bonus.stat.name}"
}

fn signed(number: Int) -> Text {
  if number < 0 { "{number}" } else { "+{number}" }
}
