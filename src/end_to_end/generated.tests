// Runs each command on generated games, and compares its whole report with the model's.

import json
import random
import server/scenarios { run_command }
import /src/equipment { Amount, Item, Slot, Stat }
import /src/game { Build, Game }
import /src/main { lines_of, refused, report_lines, with_empty_disk }
import /src/model
import /src/samples { random_game }
import /src/stacking
import ./modder
import ./report_model { Mod, Request, lines_on_others, mods, unmodded }

fn with_random_games(count: Int, reach: Amount, scene: fn(Game)) {
  var rng = random.new(8)
  with_empty_disk(
    () => for _ in 0..count {
      generated = random_game(edit rng, reach)
      save_game(generated)
      scene(generated)
    }
  )
}

// Has every build wear items with no effects: as many as it takes to be sure of restoring it.
fn with_room(generated: Game, as_saved: Bool) -> Game {
  var roomy = generated
  empty = [
    (Slot.head, Item { name: "Hat", kind: :head }),
    (Slot.body, Item { name: "Coat", kind: :body }),
    (Slot.feet, Item { name: "Boots", kind: :feet }),
  ]
  for (slot, item) in empty[..if as_saved { 2 } else { 3 }] {
    roomy.items[item.name] = item
    for edit build in roomy.builds { build.character.gear[Int(slot)] = item }
  }

  roomy
}

fn save_game(saved: Game) {
  items = json.encode(saved.items.values())
  builds = saved.builds.map(build => build_json(build)).join(", ")
  scenarios.write_file("game.json", `{"items": ` + items + `, "builds": [` + builds + "]}")
}

fn build_json(build: Build) -> Text {
  character = build.character
  var wears = Map<Text, Text>()
  for slot in Slot.all {
    if character.gear[Int(slot)] is some(item) { wears[slot.name] = item.name }
  }

  `{"name": `
    + json.encode(build.name)
    + `, "level": `
    + "{character.level}"
    + `, "base": `
    + json.encode(character.base)
    + `, "night": `
    + "{character.is_night}"
    + `, "wounded": `
    + "{character.is_wounded}"
    + `, "wears": `
    + json.encode(wears)
    + "}"
}

// Makes the changes that a report prints, and returns that game. They have to meet the request, and
// the whole report has to be the model's.
fn check_report(request: Request, saved: Game, lines: [Text]) -> Game {
  changes_end = lines.find_where(line => line.starts_with("Rechecked: ")) else 1
  changes = lines[1..changes_end]
  modded = modder.follow(changes, saved)
  expect request.is_met(saved, modded)
  expect lines == report_model.restore_lines(request, saved, changes, modded)
  modded
}

// Restores a build that has room for new effects. Returns the report, which a refusal leaves empty.
fn check_one_favorite(saved: Game, chosen: Int, mod: Mod, as_saved: Bool) -> List<Text> {
  build = saved.builds[chosen]
  save_game(saved)
  flags = "{mod.flags} {if as_saved { "--as-saved" } else { "" }}"
  result = run_command("restore game.json {build.name} {flags}")
  if not as_saved and result.exit_code == 1 {
    // Only a build that wears a wounded effect may be refused when it has this much room.
    expect build.character.gear.any(
      worn => worn is some(item) and item.effects.any(effect => effect.when == :wounded)
    )
    expect Stat.all.any(stat => {
      message = "{build.name}: found no item changes that restore {stat.name}"
      result == refused(1, "{message} in every state (try --as-saved)")
    })

    return []
  }

  lines = lines_of(result)
  save_game(check_report(Request { favorites: [chosen], mod, as_saved }, saved, lines))
  expect report_lines("sheet game.json {build.name} {mod.flags}")[1..10]
    == report_model.stat_lines(model.sheet(build.character, unmodded.quirks()))
  lines
}

// Restores Ann, Cy and Ed, and protects Bo. Returns false if that was refused.
fn check_several(saved: Game, mod: Mod, as_saved: Bool, file: Str) -> Bool {
  save_game(saved)
  flags = "{mod.flags} --write {file} {if as_saved { "--as-saved" } else { "" }}"
  result = run_command("restore game.json Ed Ann Cy --protect Bo {flags}")
  if result.exit_code == 1 {
    expect result.stdout == "" and result.stderr.contains(": found no item changes that restore ")
    expect scenarios.read_file(file) is none
    return false
  }

  var lines = lines_of(result)
  expect lines.pop() == "Wrote {file}."
  request = Request { favorites: [0, 2, 4], protected: [1], mod, as_saved }
  modded = check_report(request, saved, lines)
  written = Game.parse(scenarios.read_file(file) else panic("the mod was written"))
  expect written.builds == modded.builds and written.items.values() == modded.items.values()
  true
}

// Restores Ann and Cy without `--min-diff`, and then with several. Returns those reports' lines on
// the other builds.
fn check_min_diffs(saved: Game, round: Int) -> List<Text> {
  save_game(saved)
  command = "restore game.json Ann Cy --off all"
  plain = run_command("{command} --write plain{round}.json")
  written = scenarios.read_file("plain{round}.json")
  var seen = List<Text>()
  for min_diff in [1, 2, 3, 40, 999] {
    file = "mod{round}_{min_diff}.json"
    result = run_command("{command} --write {file} --min-diff {min_diff}")
    expect (result.exit_code, result.stderr) == (plain.exit_code, plain.stderr)
    expect scenarios.read_file(file) == written
    text = written else {
      expect result.stdout == ""
      continue
    }

    lines = lines_of(plain)
    last_recheck = lines.find_last_where(line => line.starts_with("Rechecked: "))
    others = if last_recheck is none {
      []
    } else {
      lines_on_others(saved, Game.parse(text), [0, 2], stacking.all_off, min_diff)
    }

    expect lines_of(result) == lines[..=last_recheck else 0] + others + ["Wrote {file}."]
    seen.append(others)
  }

  seen
}

// Returns whether a refusal suggested `--as-saved`, and whether it named a protected build.
fn check_advice(command: Str, file: Str) -> (Bool, Bool)? {
  result = run_command(command)
  if result.exit_code == 0 { return none }
  expect (result.exit_code, result.stdout) == (1, "")
  expect scenarios.read_file(file) is none

  is_suggested = result.stderr.ends_with(" (try --as-saved)\n")
  retried = run_command("{command} --as-saved")
  expect is_suggested == (retried.exit_code == 0)
  expect not retried.stderr.contains("--as-saved")
  (is_suggested, result.stderr.contains("the favorites"))
}

test "sheet prints the model's statistics and effects, whichever quirks are off" with scenarios {
  with_random_games(
    3,
    each(60, 999),
    generated => for mod in [unmodded] + mods {
      for build in generated.builds {
        expect report_lines("sheet game.json {build.name} {mod.flags}")
          == report_model.sheet_lines(build, mod)
      }
    },
  )
}

test "compare prints the model's value in every column, for every state" with scenarios {
  var line_counts = Set<Int>()
  with_random_games(
    5,
    each(60, 999),
    generated => for build in generated.builds {
      expected = report_model.compare_lines(build)
      expect report_lines("compare game.json {build.name}") == expected
      line_counts.add(expected.size)
    },
  )

  // Builds with two blocks and with four have come up. Duelist, in sheets.tests, has one.
  expect line_counts.has(20) and line_counts.has(40)
}

test "survey gives the model's answers, over all four states" with scenarios {
  var seen = Set<Text>()
  with_random_games(15, each(3, 60), generated => {
    expected = report_model.survey_lines(generated.builds)
    expect report_lines("survey game.json") == expected
    for row in expected[1..=generated.builds.size] {
      for answer in row.words().list()[1..] { seen.add(answer) }
    }
  })

  // Each of the three answers has come up.
  expect seen.size == 3
}

test "the printed changes restore the build, and affect just those listed, whichever quirks are off"
    with scenarios {
  set_time_limit(120s)
  mod = each(mods)
  as_saved = each(true, false)
  var rng = random.new(9), lines = List<Text>()
  with_empty_disk(
    () => for reach in [20, 60, 999] {
      for chosen in 0..6 {
        roomy = with_room(random_game(edit rng, reach), as_saved)
        lines.append(check_one_favorite(roomy, chosen, mod, as_saved))
      }
    }
  )

  // Each kind of line has come up.
  for part in [" new effect ", " -> ", " old fixed adjusted", "their sheets stay the same"] {
    expect lines.any(line => line.contains(part))
  }

  expect lines.any(line => line.contains(" when ")) == not as_saved
  expect lines.any(line => line.starts_with("In other states")) == as_saved
}

test "the written game has just the printed changes, and gives every build what the report says"
    with scenarios {
  set_time_limit(120s)
  mod = each(mods)
  as_saved = each(true, false)
  var rng = random.new(10), served = 0
  with_empty_disk(
    () => for round in 0..4 {
      saved = samples.ordinary_game(edit rng)
      if check_several(saved, mod, as_saved, "mod{round}.json") { served += 1 }
    }
  )

  expect served >= 3
}

test "--min-diff hides just the model's small differences, and leaves the changes and the mod alone"
    with scenarios {
  set_time_limit(120s)
  var rng = random.new(each(0..4)), lines = List<Text>()
  var games = [samples.ordinary_game(edit rng), with_room(random_game(edit rng, 60), false)]

  // The search would otherwise often find items that no other build wears.
  for edit saved in games {
    saved.builds[1].character.gear = saved.builds[0].character.gear
    saved.builds[3].character.gear = saved.builds[2].character.gear
  }

  with_empty_disk(() => for round, saved in games { lines.append(check_min_diffs(saved, round)) })

  // Each kind of line has come up.
  for part in [" old fixed adjusted", "aren't shown.", "but only by less than"] {
    expect lines.any(line => line.contains(part))
  }
}

test "a refusal suggests --as-saved exactly when the same command succeeds with it" with scenarios {
  set_time_limit(120s)
  var rng = random.new(11), seen = Set<(Bool, Bool)>()
  with_empty_disk(
    () => for round in 0..60 {
      // Bo shares all of Ann's items, so that a refusal often names him.
      var saved = samples.ordinary_game(edit rng)
      saved.builds[1].character.gear = saved.builds[0].character.gear
      save_game(saved)
      kept = rng.sample(saved.items.keys(), rng.between(8, 18)).map(name => "--keep {name}")
      builds = ["Ann", "Ann Bo", "Ann --protect Bo --protect Cy --protect Di"][round % 3]
      file = "mod{round}.json"
      flags = "{mods[rng.below(mods.size)].flags} {kept.join(" ")} --write {file}"
      seen.add(check_advice("restore game.json {builds} {flags}", file) else continue)
    }
  )

  // A favorite and a protected build have each been named, with the advice and without it.
  expect seen.size == 4
}
