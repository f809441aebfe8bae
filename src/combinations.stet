// Meets a goal with flat bonuses and a percentage that are chosen together.
//
// Flat bonuses can meet three targets, but then they've settled the fourth too. A percentage
// changes what each of them is worth in some states, so one of its amounts usually suits all four.
//
// `Choices` lists the dials that could take part. Each pick from those makes a `Panel`, which tries
// their amounts on a `Trial` for each target. trials.stet says how those are made.

part of search

// A value may be reached by many amounts. This many are tried for each flat bonus.
const max_tries = 7

// A statistic with dozens of effects can have too many arrangements to try them all.
const max_arrangements = 2_000

// The dials that could be combined for a goal, with the preferred ones first.
type Choices {
  flats: List<List<Dial>>,  // for each target that has a flat bonus of its own
  percents: List<Dial>,
  selections: List<Selection>,  // for each target, with blanks
}

// A dial in a group is left out, since a rival may take over. Names break ties in rank, to bring
// each item's percentages together, so that `combine` can compare them.
fn Search.choices(self, goal: Goal) -> Choices {
  dials =
    @dials(goal).filter(dial => not dial.has_group).sorted_by(dial => (@rank(dial), dial.item[..]))
  selections = goal.targets.map(target => @select_with_blanks(goal.stat, target))
  flats = selections
    .filter(selection => goal.has_own_flat(selection.trial.target.state))
    .map(selection => dials.filter(dial => is_flat_for(selection, dial)))
  Choices { flats, percents: dials.filter(dial => dial.bonus.kind == :percent), selections }
}

// An effect can't ask for both night and wounds. So where each of those has a target, their flat
// bonuses settle the wounded night too.
fn Goal.has_own_flat(self, state: State) -> Bool {
  not (@varies_both_ways() and state.is_night and state.is_wounded)
}

// Says whether it's a flat bonus that moves this target, and none before it.
fn is_flat_for(selection: Selection, dial: Dial) -> Bool {
  state = selection.trial.target.state
  conditions: List<Condition> = match (state.is_night, state.is_wounded) {
    (true, _) => [:night]
    (false, true) => [:wounded]
    (false, false) => [:always, :day]
  }

  dial.bonus.kind == :flat
    and conditions.has(dial.when)
    and not selection.places_of(dial).is_empty()
}

fn Dial.fits_after(self, chosen: [Dial]) -> Bool {
  not @is_new or @position + chosen.count(dial => dial.is_new and dial.item == @item) < max_effects
}

// Uses the preferred flat bonuses, and of the first item's percentages that work, the one that
// takes the fewest changes. Changes nothing if it finds no combination.
fn Search.combine(edit self, goal: Goal) -> Bool {
  choices = @choices(goal)
  var flats = List<Dial>()
  for dials in choices.flats {
    flats.push(copy dials.first_where(dial => dial.fits_after(flats)) else return false)
  }

  percents = choices.percents.filter(percent => percent.fits_after(flats))
  for equals in percents.chunks_by(percent => (percent.item[..], percent.is_new)) {
    found = equals.filter_map(percent => choices.panel(flats, percent).solve())
    for change in found.min_by(changes => changes.size) else continue { @record(change) }
    return true
  }

  false
}

// The preferred flat bonuses may be on a ring that adds only even amounts, or where slot order
// makes each point count for too much. So this tries the others too.
fn Search.combine_anywhere(edit self, goal: Goal) -> Bool {
  var tried = Set<Arrangement>()
  for change in @choices(goal).solve_from([], edit tried) else return false { @record(change) }
  true
}

// `flats` have been chosen for the first targets.
fn Choices.solve_from(self, flats: [Dial], edit tried: Set<Arrangement>) -> List<Change>? {
  if tried.size >= max_arrangements { return none }
  if @flats.get(flats.size) is some(dials) {
    for flat in dials.filter(dial => dial.fits_after(flats)) {
      if @solve_from(flats + [flat], edit tried) is some(found) { return found }
    }

    return none
  }

  for percent in @percents.filter(dial => dial.fits_after(flats)) {
    panel = @panel(flats, percent)
    arrangement = panel.arrangement()
    if tried.has(arrangement) { continue }
    tried.add(arrangement)
    if panel.solve() is some(found) { return found }
  }

  none
}

// Meets a goal's one target with a new flat bonus and a new percentage, both on the item that the
// fewest builds wear. Changes nothing if it finds no such pair.
fn Search.add_pair(edit self, goal: Goal) -> Bool {
  [target] = goal.targets else return false
  roomy = @dials(goal).filter(dial => dial.is_new_flat() and dial.position + 1 < max_effects)
  for flat in roomy.sorted_by(dial => @wearer_count(dial)) {
    bonus = Bonus { ..flat.bonus, kind: :percent }
    percent = Dial { ..flat, position: flat.position + 1, bonus }
    selection = @select(goal.stat, target, [flat.set_to(0), percent.set_to(0)])
    flat_places = selection.places_of(flat)
    percent_places = selection.places_of(percent)
    if flat_places.is_empty() { continue }

    var trial = copy selection.trial
    for flat_amount in amounts_around(0) {
      trial.set(flat_places, flat_amount)
      landed = trial.amounts_between(percent_places, -max_amount, max_amount)
      nearest = landed.filter(amount => amount != 0).min_by(amount => amount.abs()) else continue
      @changes.extend([flat.set_to(flat_amount), percent.set_to(nearest)])
      return true
    }
  }

  false
}

// Lists the other amounts, with the nearest first.
fn amounts_around(center: Amount) -> List<Amount> {
  var amounts = List<Amount>()
  for distance in 1..=2 * max_amount {
    for direction in [-1, 1] {
      amount = Amount.of(center + direction * distance) else continue
      amounts.push(amount)
    }
  }

  amounts
}

// Dials that are tried together.
type Panel {
  trials: List<Trial>,     // one for each target
  flats: List<PanelDial>,  // one for each of the first trials, which it has to meet
  percent: PanelDial,
}

type PanelDial {
  dial: Dial,
  amount: Amount,             // the one that's being tried
  places: List<Places> = [],  // in each of its panel's trials
}

fn Choices.panel(self, flats: [Dial], percent: Dial) -> Panel {
  dials = flats + [percent]
  var trials = List<Trial>()
  var placed = dials.map(dial => PanelDial { dial, amount: dial.bonus.amount })
  for selection in @selections {
    (trial, places) = selection.trial_of(dials)
    trials.push(trial)
    for at, own in take places { placed[at].places.push(own) }
  }

  placed_percent = placed.remove(flats.size)
  Panel { trials, flats: placed, percent: placed_percent }
}

// Keeps the percentage as near to its own amount as it can.
fn Panel.solve(take self) -> List<Change>? {
  own = @percent.dial.bonus.amount
  for amount in [own] + amounts_around(own) {
    @percent.set(amount, edit @trials)
    if @settle_flats(from: 0) {
      return (@flats + [@percent]).filter_map(dial => dial.change())
    }
  }

  none
}

// No flat bonus moves an earlier target, so they can be settled in order.
fn Panel.settle_flats(edit self, from: Size) -> Bool {
  if from == @flats.size { return @trials.all(trial => trial.is_met()) }

  flat = @flats[from]
  amounts = @trials[from].amounts_that_land(flat.places[from], flat.dial.bonus.amount)
  for amount in amounts.first_items(max_tries) {
    @flats[from].set(amount, edit @trials)
    if @settle_flats(from: from + 1) { return true }
  }

  false
}

fn PanelDial.set(edit self, amount: Amount, edit trials: [Trial]) {
  @amount = amount
  for at, places in @places { trials[at].set(places, amount) }
}

fn PanelDial.change(self) -> Change? {
  if @amount == @dial.bonus.amount { none } else { @dial.set_to(@amount) }
}

// All that a panel's amounts depend on, for one goal. So if a panel has no answer, nor has another
// with the same arrangement.
type Arrangement { flats: List<Placement>, percent: List<Placement> }

// How one dial stands in one trial.
type Placement {
  own_amount: Amount,
  others_before: List<Int>,  // for each of its places, the earlier bonuses of the other kind
}

fn Panel.arrangement(self) -> Arrangement {
  Arrangement { flats: @flats.flat_map(flat => @placements(flat)), percent: @placements(@percent) }
}

// With slot order off, it makes no difference what comes earlier, so none is counted.
fn Panel.placements(self, placed: PanelDial) -> List<Placement> {
  own = placed.dial.bonus
  List.filled_by(@trials.size, at => {
    trial = @trials[at]
    others_before = placed.places[at].map(place => {
      trial.bonuses[..place].count(bonus => trial.quirks.order and bonus.kind != own.kind)
    })

    Placement { own_amount: own.amount, others_before }
  })
}
