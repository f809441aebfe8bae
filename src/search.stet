// Searches for item changes that give a build its old sheet back. Nothing here is trusted, since
// the answer goes through `adjustments.recheck`.

import ./adjustments { Action, Change, adjusted }
import ./equipment { Amount, BonusKind, Character, Item, Sheet, Stat, max_amount, max_effects }
import ./game { Build }
import ./old_module { OldModule, Pick, select_loadout }
import ./stacking { Bonus, Quirks, stack, starting_value }

// The search found no changes that restore this statistic.
pub data Stuck { stat: Stat }

type Search {
  character: Character,  // the chosen build, before any change
  quirks: Quirks,
  wearers: Map<Text, Int>,  // for each item that may be changed, how many builds wear it
  changes: List<Change> = [],
  may_add: Bool = true,
}

// An effect whose amount the search may set. One that doesn't exist yet has an amount of 0.
type Dial { item: Text, position: Size, bonus: Bonus, is_new: Bool, has_group: Bool = false }

// Leaves the items named in `kept` as they are.
pub fn find_changes(builds: [Build], chosen: Size, quirks: Quirks, kept: [Text]) -> List<Change> {
  character = builds[chosen].character
  var search = Search { character, quirks, wearers: Map() }
  for worn in character.gear {
    if worn is some(item) and not kept.has(item.name) {
      search.wearers[item.name] = builds.count(build => build.character.wears(item.name))
    }
  }

  // The changes that it prefers may use up room that a later statistic needs.
  target = OldModule.sheet(character)
  (copy search).changes_for_sheet(target, saves_room: false) catch _ {
    search.changes_for_sheet(target, saves_room: true)
  }
}

// A statistic never feeds an earlier one, so each stays restored while the next is worked on.
fn Search.changes_for_sheet(take self, target: Sheet, saves_room: Bool) -> List<Change> {
  for stat in Stat.all {
    if saves_room { @restore_without_adding(stat, target.get(stat)) }
    @restore(stat, target.get(stat))
  }

  // A bonus may have been weakened for nothing.
  while @find_needless(target) is some(at) { _ = @changes.remove(at) }
  @changes
}

fn Search.find_needless(self, target: Sheet) -> Size? {
  for at in 0..@changes.size {
    if @sheet_with(@changes[..at] + @changes[at + 1..]) == target { return at }
  }

  none
}

// Changes nothing if the existing effects aren't enough.
fn Search.restore_without_adding(edit self, stat: Stat, wanted: Int) {
  var attempt = Search { ..self, may_add: false }
  attempt.restore(stat, wanted) catch _ { return }
  @changes = attempt.changes
}

// One change is usually enough. But large bonuses can make every single change skip over the value
// or fall short of it, so those are weakened, by ever larger steps, until one lands. If nothing
// is left to weaken, as when they're on kept items, it takes a pair of new effects.
fn Search.restore(edit self, stat: Stat, wanted: Int) {
  var step = 1
  while @sheet_with(@changes).get(stat) != wanted {
    dials = @dials(stat)
    if @best_change(dials, wanted) is some(change) { return @record(change) }

    nonzero = dials.filter(dial => dial.bonus.amount != 0)
    largest = nonzero.max_by(dial => dial.bonus.amount.abs()) else {
      pair = @new_pair(dials, wanted) else fail Stuck { stat }
      return @changes.append(pair)
    }

    amount = largest.bonus.amount
    @record(largest.set_to(amount.sign() * max(amount.abs() - step, 0)))
    step = min(2 * step, max_amount)
  }
}

fn Search.sheet_with(self, changes: [Change]) -> Sheet {
  select_loadout(adjusted(@character, changes)).sheet(@quirks)
}

// Lists the statistic's active effects, and a new one of each kind on each item that has room.
fn Search.dials(self, stat: Stat) -> List<Dial> {
  current = adjusted(@character, @changes)
  var dials = List<Dial>()
  for pick in OldModule.select(current) {
    item = pick.item(current).name
    dials.push_unique(Dial {
      item,
      position: pick.position,
      bonus: pick.bonus(current),
      is_new: false,
      has_group: pick.effect(current).group is not none,
    })
  }

  for kind in BonusKind.all {
    for worn in current.gear {
      if @may_add and worn is some(item) and item.effects.size < max_effects {
        bonus = Bonus { stat, kind, amount: 0 }
        dials.push_unique(Dial {
          item: item.name,
          position: item.effects.size,
          bonus,
          is_new: true,
        })
      }
    }
  }

  dials.filter(dial => dial.bonus.stat == stat and @wearers.has(dial.item))
}

// Prefers the item that the fewest builds wear, then an effect that it already has, then a flat
// bonus, and then the smallest difference.
fn Search.best_change(self, dials: [Dial], wanted: Int) -> Change? {
  var working = List<(Dial, Amount)>()
  for dial in dials {
    amount = @nearest_amount(dial, wanted) else continue
    working.push((dial, amount))
  }

  (dial, amount) = try working.min_by(
    ((dial, amount)) => (
      @wearer_count(dial),
      dial.is_new,
      dial.bonus.kind == :percent,
      (amount - dial.bonus.amount).abs(),
    )
  )
  dial.set_to(amount)
}

// Returns the amount nearest to the dial's own that gives the wanted value. With wraparound on,
// more isn't always higher, so this tries them all.
fn Search.nearest_amount(self, dial: Dial, wanted: Int) -> Amount? {
  stat = dial.bonus.stat
  var trial = @trial(stat, [dial])
  places = trial.places_of(dial)
  if places.is_empty() { return none }

  lowest_active = @lowest_active_amount(dial)
  when_beaten = @sheet_with(@changes[..] + [dial.set_to(-max_amount)]).get(stat)
  for amount in amounts_around(dial.bonus.amount) {
    trial.set(places, amount)
    value = if amount < lowest_active { when_beaten } else { trial.value() }
    if value == wanted { return amount }
  }

  none
}

// Finds a new flat bonus and a new percentage that give the value together, on the item that the
// fewest builds wear.
fn Search.new_pair(self, dials: [Dial], wanted: Int) -> List<Change>? {
  amounts = amounts_around(0)
  roomy = dials.filter(
    dial => dial.is_new and dial.bonus.kind == :flat and dial.position + 1 < max_effects
  )
  for flat in roomy.sorted_by(dial => @wearer_count(dial)) {
    bonus = Bonus { ..flat.bonus, kind: :percent }
    percent = Dial { ..flat, position: flat.position + 1, bonus }
    var trial = @trial(bonus.stat, [flat, percent])
    flat_places = trial.places_of(flat)
    percent_places = trial.places_of(percent)
    if flat_places.is_empty() { continue }

    for flat_amount in amounts {
      trial.set(flat_places, flat_amount)
      for percent_amount in amounts {
        trial.set(percent_places, percent_amount)
        if trial.value() == wanted {
          return [flat.set_to(flat_amount), percent.set_to(percent_amount)]
        }
      }
    }
  }

  none
}

// Lists every other amount, with the nearest first.
fn amounts_around(center: Amount) -> List<Amount> {
  var amounts = List<Amount>()
  for distance in 1..=2 * max_amount {
    for direction in [-1, 1] {
      amount = Amount.of(center + direction * distance) else continue
      amounts.push(amount)
    }
  }

  amounts
}

fn Search.wearer_count(self, dial: Dial) -> Int {
  @wearers.get(dial.item) else panic("dials are only on items that may be changed")
}

// Below this amount, a rival takes over the dial's group, and the value moves no further.
fn Search.lowest_active_amount(self, dial: Dial) -> Amount {
  if not dial.has_group { return -max_amount }
  beaten_count = (2 * max_amount).partition_point(above_least => {
    changed = adjusted(@character, @changes[..] + [dial.set_to(above_least - max_amount)])
    not OldModule.select(changed).any(pick => dial.is_picked(pick, changed))
  })

  beaten_count - max_amount
}

fn Dial.is_picked(self, pick: Pick, character: Character) -> Bool {
  pick.position == @position and pick.item(character).name == @item
}

fn Dial.set_to(self, amount: Amount) -> Change {
  action: Action = if @is_new {
    :add(Bonus { ..@bonus, amount }, :always)
  } else {
    :retune(@position, amount)
  }

  Change { item: @item, action }
}

// Keeps just the latest amount for each effect, and nothing for one that's back where it began.
fn Search.record(edit self, change: Change) {
  if change.action is :retune(position, _) {
    @changes.retain(earlier => {
      not (earlier.item == change.item and earlier.action is :retune(at, _) and at == position)
    })
  }

  if adjusted(@character, [change]) != @character { @changes.push(change) }
}

// One statistic's active bonuses, on which amounts can be tried without asking the old module.
type Trial {
  character: Character,
  quirks: Quirks,
  stat: Stat,
  start: Int,
  picks: List<Pick>,
  bonuses: List<Bonus>,  // one for each pick
}

// Any of these dials that's new is added, with an amount of 0.
fn Search.trial(self, stat: Stat, dials: [Dial]) -> Trial {
  character = adjusted(@character, @changes + dials.map(dial => dial.set_to(dial.bonus.amount)))
  start = starting_value(stat, character.base, select_loadout(character).sheet(@quirks), @quirks)
  picks = OldModule.select(character).filter(pick => pick.effect(character).stat == stat)
  bonuses = picks.map(pick => pick.bonus(character))
  Trial { character, quirks: @quirks, stat, start, picks, bonuses }
}

// A ring on both hands is active twice, and an item that doesn't work isn't active at all.
fn Trial.places_of(self, dial: Dial) -> List<Int> {
  var places = List<Int>()
  for at, pick in @picks {
    if dial.is_picked(pick, @character) { places.push(at) }
  }

  places
}

fn Trial.set(edit self, places: [Int], amount: Amount) {
  for at in places { @bonuses[at].amount = amount }
}

fn Trial.value(self) -> Int { stack(@stat, @start, @bonuses, @quirks) }
