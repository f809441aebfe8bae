// What each command should print, as lines without padding or blank lines. It works from
// src/model.tests alone, shares no code with the real reports, and has to stay that way.

import /src/equipment { Character, Effect, Sheet, Stat }
import /src/game { Build, Game }
import /src/model
import /src/stacking { Quirk, Quirks }

// A choice of quirks, as it's asked for and as it's reported.
pub data Mod {
  flags: Text,
  wording: Text,
  wrap: Bool = true,
  rounding: Bool = true,
  order: Bool = true,
}

pub fn Mod.quirks(self) -> Quirks { Quirks { wrap: @wrap, rounding: @rounding, order: @order } }

pub const unmodded = Mod { flags: "", wording: "every quirk on" }

const wrap_off = Mod { flags: "--off wrap", wording: "wrap off", wrap: false }
const rounding_off = Mod { flags: "--off rounding", wording: "rounding off", rounding: false }
const order_off = Mod { flags: "--off order", wording: "order off", order: false }

pub const wrap_and_rounding_off = Mod {
  flags: "--off wrap --off rounding",
  wording: "wrap and rounding off",
  wrap: false,
  rounding: false,
}

const wrap_and_order_off = Mod {
  flags: "--off order --off wrap",
  wording: "wrap and order off",
  wrap: false,
  order: false,
}

const rounding_and_order_off = Mod {
  flags: "--off rounding --off order",
  wording: "rounding and order off",
  rounding: false,
  order: false,
}

pub const every_quirk_off = Mod {
  flags: "--off all",
  wording: "every quirk off",
  wrap: false,
  rounding: false,
  order: false,
}

pub const mods: List<Mod> = [
  wrap_off,
  rounding_off,
  order_off,
  wrap_and_rounding_off,
  wrap_and_order_off,
  rounding_and_order_off,
  every_quirk_off,
]

// What `restore` is asked for. Builds are given by their positions in the game, from the lowest.
pub data Request { favorites: List<Int>, protected: List<Int> = [], mod: Mod, as_saved: Bool }

pub fn sheet_lines(build: Build, mod: Mod) -> List<Text> {
  active = model.active(build.character)
  var lines: List<Text> = ["{build.name}, with {mod.wording}"]
  lines.append(stat_lines(model.sheet(build.character, mod.quirks())))
  lines.push(if active.is_empty() { "No effects are active." } else { "Active effects" })
  for placed in active {
    item = build.character.gear[Int(placed.slot)] else panic("an active effect is worn")
    lines.push("{placed.slot.name} {item.name} {effect_text(placed.effect)}")
  }

  lines
}

pub fn stat_lines(sheet: Sheet) -> List<Text> {
  Stat.all.map(stat => "{stat.name} {sheet.get(stat)}")
}

pub fn survey_lines(builds: [Build]) -> List<Text> {
  var lines: List<Text> = ["Depends on wrap rounding order"], has_hidden = false
  for build in builds {
    answers = Quirk.all.map(quirk => survey_answer(build.character, quirk))
    lines.push("{build.name} {answers.join(" ")}")
    has_hidden = has_hidden or answers.has("hidden")
  }

  if has_hidden {
    lines.push("hidden: it matters only once another quirk is off")
  }

  lines
}

fn survey_answer(character: Character, quirk: Quirk) -> Text {
  changed_under = ([unmodded] + mods).filter(mod => {
    fixed = Quirks {
      wrap: mod.wrap and quirk != :wrap,
      rounding: mod.rounding and quirk != :rounding,
      order: mod.order and quirk != :order,
    }

    model.sheets(character, fixed) != model.sheets(character, mod.quirks())
  })

  if changed_under.has(unmodded) {
    "yes"
  } else if changed_under.is_empty() {
    "-"
  } else {
    "hidden"
  }
}

pub fn compare_lines(build: Build) -> List<Text> {
  rows = model.in_every_state(build.character).map(moment => compared_stats(moment))
  block_lines(build.name, "old wrap off rounding off order off all off", rows)
}

fn compared_stats(moment: Character) -> List<Text> {
  original = model.sheet(moment, unmodded.quirks())
  columns = [wrap_off, rounding_off, order_off, every_quirk_off]
  sheets = columns.map(mod => model.sheet(moment, mod.quirks()))
  Stat.all.map(stat => {
    cells = sheets.map(fixed => difference_text(original.get(stat), fixed.get(stat)))
    "{stat.name} {original.get(stat)} {cells.join(" ")}"
  })
}

// The search is free to choose its changes, so `changes` has the lines that it printed for them.
// They turn `saved` into `modded`.
pub fn restore_lines(request: Request, saved: Game, changes: [Text], modded: Game) -> List<Text> {
  mod = request.mod
  favorites: List<Text> = request.favorites.map(at => saved.builds[at].name)
  (earlier, last) = (favorites[..favorites.size - 1], favorites[favorites.size - 1])
  names = if earlier.is_empty() { last } else { "{earlier.join(", ")} and {last}" }
  other_states = lines_on_favorites(saved, modded, request.favorites, mod.quirks())
  if request.is_met(saved, saved) {
    keep = if earlier.is_empty() { "keeps its old sheet" } else { "keep their old sheets" }
    return ["With {mod.wording}, {names} {keep}. Nothing needs adjusting."] + other_states
  }

  extent = if request.as_saved { "as it was saved" } else { "in every state" }
  ["With {mod.wording}, these changes restore {names}:"]
    + changes
    + favorites.map(name => "Rechecked: all of {name}'s statistics match the old module {extent}.")
    + request.protected.map(
      at => "Rechecked: {saved.builds[at].name} is unaffected in every state."
    )
    + lines_on_others(saved, modded, request.favorites + request.protected, mod.quirks())
    + other_states
}

// Says whether `modded` gives each favorite its old sheets, and each protected build its fixed
// ones.
pub fn Request.is_met(self, saved: Game, modded: Game) -> Bool {
  quirks = @mod.quirks()
  are_restored = @favorites.all(at => {
    judged_sheets(modded.builds[at].character, quirks, @as_saved)
      == judged_sheets(saved.builds[at].character, unmodded.quirks(), @as_saved)
  })

  are_restored and @protected.all(at => {
    model.sheets(modded.builds[at].character, quirks)
      == model.sheets(saved.builds[at].character, quirks)
  })
}

fn judged_sheets(character: Character, quirks: Quirks, as_saved: Bool) -> List<Sheet> {
  if as_saved { [model.sheet(character, quirks)] } else { model.sheets(character, quirks) }
}

// What `restore` should say of the other builds, once the changes have turned `saved` into
// `modded`.
pub fn lines_on_others(
  saved: Game,
  modded: Game,
  named: [Int],
  quirks: Quirks,
  min_diff: Int = 1,
) -> List<Text> {
  var tables = List<Text>(), affected = 0, same = List<Text>()
  var hidden_rows = 0, slight = List<Text>()
  for at, build in saved.builds {
    if named.has(at) { continue }
    changed = modded.builds[at].character
    if model.sheets(changed, quirks) == model.sheets(build.character, quirks) {
      if modded.builds[at] != build { same.push(build.name) }
      continue
    }

    affected += 1
    var rows = List<List<Text>>()
    for moment in model.in_every_state(build.character) {
      now = Character { ..moment, gear: changed.gear }
      shown = moved_stats(moment, now, quirks, min_diff)
      hidden_rows += moved_stats(moment, now, quirks, 1).size - shown.size
      rows.push(shown)
    }

    if rows.all(shown => shown.is_empty()) { slight.push(build.name) }
    tables.append(block_lines(build.name, "old fixed adjusted", rows))
  }

  var lines: List<Text> = [
    match affected {
      0 => "No other saved build is affected."
      1 => "They also affect 1 other build:"
      else => "They also affect {affected} other builds:"
    },
  ]
  lines.append(tables)
  if hidden_rows > 0 {
    lines.push("Differences of less than {min_diff} aren't shown.")
  }

  if not slight.is_empty() {
    lines.push("These are affected, but only by less than {min_diff}:")
  }

  lines.append(slight)
  if not same.is_empty() {
    lines.push("These wear a changed item, but their sheets stay the same:")
  }

  lines + same
}

fn moved_stats(moment: Character, changed: Character, quirks: Quirks, min_diff: Int) -> List<Text> {
  original = model.sheet(moment, unmodded.quirks())
  before = model.sheet(moment, quirks)
  after = model.sheet(changed, quirks)
  shown = Stat.all.filter(stat => {
    after.get(stat) >= before.get(stat) + min_diff or after.get(stat) <= before.get(stat) - min_diff
  })

  shown.map(stat => {
    adjusted = difference_text(before.get(stat), after.get(stat))
    "{stat.name} {original.get(stat)} {before.get(stat)} {adjusted}"
  })
}

// What `restore` should say of the favorites' statistics that don't get their old values back.
fn lines_on_favorites(saved: Game, modded: Game, favorites: [Int], quirks: Quirks) -> List<Text> {
  tables = favorites.flat_map(at => {
    build = saved.builds[at]
    originals = model.sheets(build.character, unmodded.quirks())
    befores = model.sheets(build.character, quirks)
    afters = model.sheets(modded.builds[at].character, quirks)
    rows = List.filled_by(4, state => {
      (original, before, after) = (originals[state], befores[state], afters[state])
      Stat.all.filter(stat => after.get(stat) != original.get(stat)).map(stat => {
        adjusted = difference_text(before.get(stat), after.get(stat))
        "{stat.name} {original.get(stat)} {before.get(stat)} {adjusted}"
      })
    })

    block_lines(build.name, "old fixed adjusted", rows)
  })

  if tables.is_empty() { return [] }
  ["In other states, these differ from the old module:"] + tables
}

// `rows` has a build's lines for each of the model's states.
fn block_lines(name: Str, columns: Str, rows: [List<Text>]) -> List<Text> {
  [day, day_wounded, night, night_wounded] = rows else panic("there are four states")
  labels: List<Text?> = match (
    (day, day_wounded) == (night, night_wounded),
    (day, night) == (day_wounded, night_wounded),
  ) {
    (true, true) => ["", none, none, none]
    (true, false) => [" (unhurt)", " (wounded)", none, none]
    (false, true) => [" (day)", none, " (night)", none]
    (false, false) => [" (day, unhurt)", " (day, wounded)", " (night, unhurt)", " (night, wounded)"]
  }

  var lines = List<Text>()
  for at, shown in labels {
    if shown is some(label) and not rows[at].is_empty() {
      lines.push("{name}{label} {columns}")
      lines.extend(rows[at])
    }
  }

  lines
}

pub fn effect_text(effect: Effect) -> Text {
  unit = if effect.kind == :percent { "%" } else { "" }
  "{with_sign(effect.amount)}{unit} {effect.stat.name}"
}

fn difference_text(was: Int, now: Int) -> Text {
  if was == now { "=" } else { "{now} ({with_sign(now - was)})" }
}

fn with_sign(number: Int) -> Text { "{if number < 0 { "-" } else { "+" }}{number.abs()}" }
