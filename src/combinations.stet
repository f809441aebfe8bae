// Meets a goal with flat bonuses and a percentage that are chosen together.
//
// Flat bonuses can meet three targets, but then they've settled the fourth too. A percentage
// changes what each of them is worth in some states, so one of its amounts usually suits all four.

part of search

// A value may be reached by many amounts. This many are tried for each flat bonus.
const max_tries = 7

// Changes nothing if it finds no combination.
fn Search.combine(edit self, goal: Goal) -> Bool {
  var planned = copy self, flats = List<Dial>()
  for target in goal.targets.first_items(3) {
    flat = planned.flat_for(target, goal) else return false
    if flat.is_new { planned.changes.push(flat.set_to(0)) }
    flats.push(flat)
  }

  percents = planned.ungrouped_dials(goal, :percent)
  for equals in percents.chunks_by(percent => (percent.item[..], percent.is_new)) {
    found = equals.filter_map(percent => @panel(flats, percent, goal).solve())
    for change in found.min_by(changes => changes.size) else continue { @record(change) }
    return true
  }

  false
}

// The preferred dials come first. One in a group is left out, since a rival may take over.
fn Search.ungrouped_dials(self, goal: Goal, kind: BonusKind) -> List<Dial> {
  @dials(goal)
    .filter(dial => dial.bonus.kind == kind and not dial.has_group)
    .sorted_by(dial => (@wearer_count(dial), dial.is_new, dial.item[..]))
}

// Returns a flat bonus that moves this target, and none before it.
fn Search.flat_for(self, target: Target, goal: Goal) -> Dial? {
  conditions: List<Condition> = match (target.state.is_night, target.state.is_wounded) {
    (true, _) => [:night]
    (false, true) => [:wounded]
    (false, false) => [:always, :day]
  }

  @ungrouped_dials(goal, :flat).first_where(dial => {
    conditions.has(dial.when)
      and not @select(goal.stat, target, [dial.set_to(0)]).places_of(dial).is_empty()
  })
}

// Dials that are tried together: a flat bonus for each of the first targets, and then a percentage.
type Panel {
  dials: List<Dial>,
  amounts: List<Amount>,          // one for each dial
  trials: List<Trial>,            // one for each target
  places: List<List<List<Int>>>,  // for each trial, and then each dial
}

fn Search.panel(self, flats: [Dial], percent: Dial, goal: Goal) -> Panel {
  dials = flats + [percent]
  unchanged = dials.map(dial => dial.set_to(dial.bonus.amount))
  selections = goal.targets.map(target => @select(goal.stat, target, unchanged))
  places = selections.map(selection => dials.map(dial => selection.places_of(dial)))
  trials = selections.map(selection => selection.trial)
  Panel { dials, amounts: dials.map(dial => dial.bonus.amount), trials, places }
}

// Keeps the percentage as near to its own amount as it can.
fn Panel.solve(take self) -> List<Change>? {
  percent = @dials.size - 1
  own = @dials[percent].bonus.amount
  for amount in [own] + amounts_around(own) {
    @set(percent, amount)
    if @settle_flats(from: 0) { return @changes() }
  }

  none
}

fn Panel.settle_flats(edit self, from: Size) -> Bool {
  if from == @dials.size - 1 { return @trials.all(trial => trial.is_met()) }

  amounts = @trials[from].amounts_that_land(@places[from][from], @dials[from].bonus.amount)
  for amount in amounts.first_items(max_tries) {
    @set(from, amount)
    if @settle_flats(from: from + 1) { return true }
  }

  false
}

fn Panel.set(edit self, dial: Size, amount: Amount) {
  @amounts[dial] = amount
  for at in 0..@trials.size { @trials[at].set(@places[at][dial], amount) }
}

fn Panel.changes(self) -> List<Change> {
  var changes = List<Change>()
  for at, dial in @dials {
    if @amounts[at] != dial.bonus.amount { changes.push(dial.set_to(@amounts[at])) }
  }

  changes
}

// Lists amounts of a flat bonus that meet the target, from the nearest to `own`. With wraparound
// on, they repeat every 256. With it off, more is nearly always higher, so this looks only around
// where the value reaches the target.
fn Trial.amounts_that_land(edit self, places: [Int], own: Amount) -> List<Amount> {
  (center, reach) = if @quirks.wrap { (own, 128) } else { (@crossing(places, own), max_tries) }
  (low, high) = (max(center - reach, -max_amount), min(center + reach, max_amount))
  var amounts = @amounts_between(places, low, high)
  amounts.sort_by(amount => (amount - center).abs())
  amounts
}

// Moves from `own` toward the target, and returns the first amount that isn't short of it, or else
// the last that there is.
fn Trial.crossing(edit self, places: [Int], own: Amount) -> Amount {
  @set(places, own)
  direction = (@target.wanted - @value()).sign()
  distance = (max_amount - direction * own).partition_point(tried => {
    @set(places, own + direction * tried)
    direction * (@target.wanted - @value()) > 0
  })

  own + direction * distance
}
