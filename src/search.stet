// Searches for item changes that give the favorites their old sheets back. Nothing here is trusted,
// since the answer goes through `adjustments.recheck`.
//
// It takes one statistic of one build at a time. A `Goal` holds the values that the statistic has
// to reach, and a `Search` sets `Dial`s, which are the amounts of effects, until it does. The parts
// are:
//
// - fallbacks.stet, which says what's tried, and in what order. Read it first.
// - party.stet and turns.stet, which deal with several builds.
// - landings.stet and combinations.stet, which choose dials for a goal, singly or together.
// - trials.stet, which finds the amounts for a dial.

part combinations, fallbacks, landings, party, trials, turns

import ./adjustments { Action, Change, Role, Scope, adjusted }
import ./equipment {
  Amount, BonusKind, Character, Condition, Effect, Item, Sheet, Slot, Stat, State, Variation,
  max_amount, max_effects, states,
}
import ./game { Build }
import ./old_module { OldModule, select_loadout, select_loadouts }
import ./stacking { Bonus, Quirks, point, stack, starting_value, wrap_period }

// The search found no changes that give this build's statistic the values that its role calls for.
pub data Stuck { build: Text, role: Role, stat: Stat }

// The changes so far for one build.
type Search {
  character: Character,  // before any change
  quirks: Quirks,
  scope: Scope,
  wearers: Map<Text, Int>,  // for each item that may be changed, how many builds wear it
  changes: List<Change> = [],
}

// What one statistic has to come to. States that are alike for it share a target, so there are
// one, two or four, in the order of `states`.
type Goal {
  stat: Stat,
  variation: Variation,
  targets: List<Target>,
  new_conditions: List<Condition>,  // those that a new effect may have
}

// The statistic's starting value in one state, in hundredths, and the points that it has to reach.
type Target { state: State, start: Int, wanted: Int }

// An effect whose amount the search may set. One that doesn't exist yet has an amount of 0.
type Dial {
  item: Text,
  position: Size,
  bonus: Bonus,
  when: Condition,
  is_new: Bool,
  has_group: Bool = false,
}

// There's a role for each build. This leaves the items named in `kept` as they are.
pub fn find_changes(builds: [Build], roles: [Role], quirks: Quirks, kept: [Text]) -> List<Change> {
  party = Party.of(builds, roles, quirks, kept)
  var changes = party.try_approaches()

  // A bonus may have been weakened for nothing.
  while party.find_needless(changes) is some(at) { _ = changes.remove(at) }
  changes
}

// Lists a target for each state that's asked for. `wanted` has a sheet for each of `states`, whose
// earlier statistics have been reached already.
fn Search.targets(self, stat: Stat, wanted: [Sheet]) -> List<Target> {
  List
    .filled_by(states.size, at => {
      start = starting_value(stat, @character.base, wanted[at], @quirks)
      Target { state: states[at], start, wanted: wanted[at].get(stat) }
    })
    .filter(target => @scope.has(target.state))
}

fn Search.goal(self, stat: Stat, wanted: [Sheet]) -> Goal {
  targets = @targets(stat, wanted)
  if @scope != :every_state {
    return Goal(stat, Variation { by_time: false, by_wounds: false }, targets)
  }

  // An effect that makes no difference yet may do so once an amount has changed.
  var variation = Variation.of(targets.map(target => (target.start, target.wanted)))
  for worn in adjusted(@character, @changes).gear {
    item = worn else continue
    for effect in item.effects.filter(effect => effect.stat == stat) {
      if effect.when is :day | :night { variation.by_time = true }
      if effect.when == :wounded { variation.by_wounds = true }
    }
  }

  Goal(stat, variation, targets.filter(target => not variation.is_repeat(target.state)))
}

fn Goal.varies(self) -> Bool { @variation.by_time or @variation.by_wounds }

fn Goal.varies_just_one_way(self) -> Bool { @variation.by_time != @variation.by_wounds }

fn Goal.varies_both_ways(self) -> Bool { @variation.by_time and @variation.by_wounds }

// A new effect may have any condition that it could have a use for.
fn Goal.new(stat: Stat, variation: Variation, take targets: List<Target>) -> Goal {
  new_conditions = Condition.all.filter(when => match when {
    :always => true
    :day | :night => variation.by_time
    :wounded => variation.by_wounds
  })

  Goal { stat, variation, targets, new_conditions }
}

fn Goal.without_new_effects(take self) -> Goal { Goal { ..self, new_conditions: [] } }

// Moves the largest of the goal's effects toward 0. Returns false if they're all 0 already.
fn Search.weaken_largest(edit self, goal: Goal, step: Int) -> Bool {
  nonzero = @dials(goal).filter(dial => dial.bonus.amount != 0)
  largest = nonzero.max_by(dial => dial.bonus.amount.abs()) else return false
  amount = largest.bonus.amount
  @record(largest.set_to(amount.sign() * max(amount.abs() - step, 0)))
  true
}

fn Search.has_room(self, name: Str) -> Bool {
  added = @changes.count(change => change.item == name and change.action is :add(_, _))
  @character.item_named(name) is some(item) and item.effects.size + added < max_effects
}

fn Search.character_with(self, changes: [Change], state: State) -> Character {
  adjusted(@character.in_state(state), changes)
}

// Lists the build's own effects on the statistic that are active for any target, and a new one of
// each kind and condition on each item that has room.
fn Search.dials(self, goal: Goal) -> List<Dial> {
  stat = goal.stat
  current = adjusted(@character, @changes)
  picks = goal.targets.flat_map(target => OldModule.select(current.in_state(target.state)))
  var dials = List<Dial>()
  for pick in picks.sorted_by(pick => (Int(pick.slot), pick.position)) {
    if pick.position >= pick.item(@character).effects.size { continue }
    dials.push_unique(Dial {
      item: pick.item(current).name,
      position: pick.position,
      bonus: pick.bonus(current),
      when: pick.effect(current).when,
      is_new: false,
      has_group: pick.effect(current).group is not none,
    })
  }

  for kind in BonusKind.all {
    for when in goal.new_conditions {
      for worn in current.gear {
        if worn is some(item) and item.effects.size < max_effects {
          dials.push_unique(Dial {
            item: item.name,
            position: item.effects.size,
            bonus: Bonus { stat, kind, amount: 0 },
            when,
            is_new: true,
          })
        }
      }
    }
  }

  dials.filter(dial => dial.bonus.stat == stat and @wearers.has(dial.item))
}

// Puts first the item that the fewest builds wear, then an effect that it already has, and then a
// flat bonus.
fn Search.rank(self, dial: Dial) -> (Int, Bool, Bool) {
  (@wearer_count(dial), dial.is_new, dial.bonus.kind == :percent)
}

fn Search.wearer_count(self, dial: Dial) -> Int {
  @wearers.get(dial.item) else panic("dials are only on items that may be changed")
}

fn Dial.is_new_flat(self) -> Bool { @is_new and @bonus.kind == :flat }

fn Dial.set_to(self, amount: Amount) -> Change {
  action: Action = if @is_new {
    :add(Bonus { ..@bonus, amount }, @when)
  } else {
    :retune(@position, amount)
  }

  Change { item: @item, action }
}

// Keeps just the latest amount for each effect, and nothing for one that's back where it began.
fn Search.record(edit self, change: Change) {
  if change.action is :retune(position, _) {
    @changes.retain(earlier => {
      not (earlier.item == change.item and earlier.action is :retune(at, _) and at == position)
    })
  }

  if adjusted(@character, [change]) != @character { @changes.push(change) }
}
