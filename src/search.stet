// Searches for item changes that give the favorites their old sheets back. Nothing here is trusted,
// since the answer goes through `adjustments.recheck`.
//
// This file works on one build at a time, and party.stet and turns.stet on several.

part combinations, landings, party, trials, turns

import ./adjustments { Action, Change, Role, Scope, adjusted, adjusted_item }
import ./equipment {
  Amount, BonusKind, Character, Condition, Effect, Item, Sheet, Slot, Stat, State, Variation,
  max_amount, max_effects, states,
}
import ./game { Build }
import ./old_module { OldModule, select_loadout, select_loadouts }
import ./stacking { Bonus, Quirks, stack, starting_value }

// The search found no changes that give this build's statistic the values that its role calls for.
pub data Stuck { build: Text, role: Role, stat: Stat }

// The search for one build has failed, on the items that it was given.
type OutOfReach { stat: Stat }

type Search {
  character: Character,  // before any change
  quirks: Quirks,
  scope: Scope,
  wearers: Map<Text, Int>,  // for each item that may be changed, how many builds wear it
  changes: List<Change> = [],
  may_add: Bool = true,
  is_thorough: Bool = false,   // whether it tries flat bonuses and a percentage on every item
  ring_to_fill: Text? = none,  // one on both hands, whose room is used before the others'
}

// What one statistic has to come to. States that are alike for it share a target, so there are
// one, two or four, in the order of `states`.
type Goal { stat: Stat, variation: Variation, targets: List<Target> }

type Target { state: State, start: Int, wanted: Int }

// An effect whose amount the search may set. One that doesn't exist yet has an amount of 0.
type Dial {
  item: Text,
  position: Size,
  bonus: Bonus,
  when: Condition,
  is_new: Bool,
  has_group: Bool = false,
}

// There's a role for each build. This leaves the items named in `kept` as they are.
pub fn find_changes(builds: [Build], roles: [Role], quirks: Quirks, kept: [Text]) -> List<Change> {
  party = Party.of(builds, roles, quirks, kept)
  var changes = party.any_changes()

  // A bonus may have been weakened for nothing.
  while party.find_needless(changes) is some(at) { _ = changes.remove(at) }
  changes
}

// Being thorough is slow, and passes over the preferred items, so it's the last resort.
fn Search.changes_alone(take self, originals: [Sheet]) -> List<Change> {
  (copy self).changes_that_fit(originals) catch _ {
    @is_thorough = true
    @changes_that_fit(originals)
  }
}

// The changes that it prefers may use up room that a later statistic needs.
fn Search.changes_that_fit(take self, originals: [Sheet]) -> List<Change> {
  (copy self).changes_for_sheets(originals, saves_room: false) catch _ {
    (copy self).changes_for_sheets(originals, saves_room: true) catch stuck {
      @ring_to_fill = @ring_on_both_hands() else fail stuck
      @changes_for_sheets(originals, saves_room: false) catch _ { fail stuck }
    }
  }
}

// A statistic never feeds an earlier one, so each stays restored while the next is worked on.
fn Search.changes_for_sheets(take self, originals: [Sheet], saves_room: Bool) -> List<Change> {
  for stat in Stat.all { @restore_stat(stat, originals, saves_room) }
  @changes
}

fn Search.restore_stat(edit self, stat: Stat, wanted: [Sheet], saves_room: Bool) {
  goal = @goal(stat, wanted)
  if saves_room { @restore_without_adding(goal) }
  earlier = copy @changes
  @restore(goal) catch stuck {
    if not @is_thorough { fail stuck }

    // The failed try leaves every effect weakened to 0, which is a second place to start from.
    weakened = replace(edit @changes, earlier)
    if @combine_anywhere(goal) { return }
    if weakened == @changes { fail stuck }
    @changes = weakened
    if not @combine_anywhere(goal) { fail stuck }
  }
}

// Lists a target for each state that's asked for. `wanted` has a sheet for each of `states`, whose
// earlier statistics have been reached already.
fn Search.targets(self, stat: Stat, wanted: [Sheet]) -> List<Target> {
  List
    .filled_by(states.size, at => {
      start = starting_value(stat, @character.base, wanted[at], @quirks)
      Target { state: states[at], start, wanted: wanted[at].get(stat) }
    })
    .filter(target => @scope.has(target.state))
}

fn Search.goal(self, stat: Stat, wanted: [Sheet]) -> Goal {
  targets = @targets(stat, wanted)
  if @scope != :every_state {
    return Goal { stat, variation: Variation { by_time: false, by_wounds: false }, targets }
  }

  // An effect that makes no difference yet may do so once an amount has changed.
  var variation = Variation.of(targets.map(target => (target.start, target.wanted)))
  for worn in adjusted(@character, @changes).gear {
    item = worn else continue
    for effect in item.effects.filter(effect => effect.stat == stat) {
      if effect.when is :day | :night { variation.by_time = true }
      if effect.when == :wounded { variation.by_wounds = true }
    }
  }

  Goal { stat, variation, targets: targets.filter(target => not variation.is_repeat(target.state)) }
}

fn Goal.varies(self) -> Bool { @variation.by_time or @variation.by_wounds }

fn Goal.varies_just_one_way(self) -> Bool { @variation.by_time != @variation.by_wounds }

fn Goal.varies_both_ways(self) -> Bool { @variation.by_time and @variation.by_wounds }

// Lists the conditions that a new effect could have any use for.
fn Goal.conditions(self) -> List<Condition> {
  Condition.all.filter(when => match when {
    :always => true
    :day | :night => @variation.by_time
    :wounded => @variation.by_wounds
  })
}

// Changes nothing if the existing effects aren't enough.
fn Search.restore_without_adding(edit self, goal: Goal) {
  var attempt = copy self
  attempt.may_add = false
  attempt.restore(goal) catch _ { return }
  @changes = attempt.changes
}

// One change is usually enough, or one for each target, and four targets may take a percentage too.
// But large bonuses can make every change skip over a value or fall short of it, so those are
// weakened, by ever larger steps, until the changes land. If nothing is left to weaken, as when
// they're on kept items, it takes flat bonuses and a percentage together.
//
// For two targets that comes last, so that with nothing kept they need room for just two effects.
fn Search.restore(edit self, goal: Goal) {
  passes = @passes(goal)
  if @land(goal, passes) or (goal.varies_both_ways() and @combine(goal)) { return }

  var step = 1
  loop {
    dials = @dials(goal)
    nonzero = dials.filter(dial => dial.bonus.amount != 0)
    largest = nonzero.max_by(dial => dial.bonus.amount.abs()) else break
    amount = largest.bonus.amount
    @record(largest.set_to(amount.sign() * max(amount.abs() - step, 0)))
    step = min(2 * step, max_amount)
    if @land(goal, passes) { return }
  }

  if goal.varies() and @combine(goal) { return }
  @changes.append(@new_pair(@dials(goal), goal) else fail OutOfReach { stat: goal.stat })
}

fn Search.passes(self, goal: Goal) -> List<Pass> {
  if goal.varies_just_one_way() and @ring_to_fill is some(ring) and @has_room(ring) {
    return ring_passes(ring)
  }

  usual_passes(goal)
}

fn Search.has_room(self, name: Str) -> Bool {
  added = @changes.count(change => change.item == name and change.action is :add(_, _))
  @character.item_named(name) is some(item) and item.effects.size + added < max_effects
}

fn Search.character_with(self, changes: [Change], state: State) -> Character {
  adjusted(@character.in_state(state), changes)
}

// Lists the build's own effects on the statistic that are active for any target, and a new one of
// each kind and condition on each item that has room.
fn Search.dials(self, goal: Goal) -> List<Dial> {
  stat = goal.stat
  current = adjusted(@character, @changes)
  picks = goal.targets.flat_map(target => OldModule.select(current.in_state(target.state)))
  var dials = List<Dial>()
  for pick in picks.sorted_by(pick => (Int(pick.slot), pick.position)) {
    if pick.position >= pick.item(@character).effects.size { continue }
    dials.push_unique(Dial {
      item: pick.item(current).name,
      position: pick.position,
      bonus: pick.bonus(current),
      when: pick.effect(current).when,
      is_new: false,
      has_group: pick.effect(current).group is not none,
    })
  }

  for kind in BonusKind.all {
    for when in goal.conditions() {
      for worn in current.gear {
        if @may_add and worn is some(item) and item.effects.size < max_effects {
          dials.push_unique(Dial {
            item: item.name,
            position: item.effects.size,
            bonus: Bonus { stat, kind, amount: 0 },
            when,
            is_new: true,
          })
        }
      }
    }
  }

  dials.filter(dial => dial.bonus.stat == stat and @wearers.has(dial.item))
}

// Puts first the item that the fewest builds wear, then an effect that it already has, and then a
// flat bonus.
fn Search.rank(self, dial: Dial) -> (Int, Bool, Bool) {
  (@wearer_count(dial), dial.is_new, dial.bonus.kind == :percent)
}

// Finds a new flat bonus and a new percentage that meet a goal's one target together, on the item
// that the fewest builds wear.
fn Search.new_pair(self, dials: [Dial], goal: Goal) -> List<Change>? {
  [target] = goal.targets else return none
  roomy = dials.filter(dial => dial.is_new_flat() and dial.position + 1 < max_effects)
  for flat in roomy.sorted_by(dial => @wearer_count(dial)) {
    bonus = Bonus { ..flat.bonus, kind: :percent }
    percent = Dial { ..flat, position: flat.position + 1, bonus }
    selection = @select(goal.stat, target, [flat.set_to(0), percent.set_to(0)])
    flat_places = selection.places_of(flat)
    percent_places = selection.places_of(percent)
    if flat_places.is_empty() { continue }

    var trial = copy selection.trial
    for flat_amount in amounts_around(0) {
      trial.set(flat_places, flat_amount)
      landed = trial.amounts_between(percent_places, -max_amount, max_amount)
      nearest = landed.filter(amount => amount != 0).min_by(amount => amount.abs()) else continue
      return [flat.set_to(flat_amount), percent.set_to(nearest)]
    }
  }

  none
}

// Lists the other amounts, with the nearest first.
fn amounts_around(center: Amount) -> List<Amount> {
  var amounts = List<Amount>()
  for distance in 1..=2 * max_amount {
    for direction in [-1, 1] {
      amount = Amount.of(center + direction * distance) else continue
      amounts.push(amount)
    }
  }

  amounts
}

fn Search.wearer_count(self, dial: Dial) -> Int {
  @wearers.get(dial.item) else panic("dials are only on items that may be changed")
}

fn Dial.is_new_flat(self) -> Bool { @is_new and @bonus.kind == :flat }

fn Dial.set_to(self, amount: Amount) -> Change {
  action: Action = if @is_new {
    :add(Bonus { ..@bonus, amount }, @when)
  } else {
    :retune(@position, amount)
  }

  Change { item: @item, action }
}

// Keeps just the latest amount for each effect, and nothing for one that's back where it began.
fn Search.record(edit self, change: Change) {
  if change.action is :retune(position, _) {
    @changes.retain(earlier => {
      not (earlier.item == change.item and earlier.action is :retune(at, _) and at == position)
    })
  }

  if adjusted(@character, [change]) != @character { @changes.push(change) }
}
