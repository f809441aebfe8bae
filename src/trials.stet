// Tries many amounts for an effect quickly, by stacking just its statistic.

part of search

// One statistic's active bonuses in one state, on which amounts can be tried without asking the old
// module.
type Trial { quirks: Quirks, stat: Stat, target: Target, bonuses: List<Bonus> }

// A trial, with the item that each of its bonuses is on, and its position there.
type Selection { trial: Trial, sources: List<(Text, Size)> }

fn Search.select(self, stat: Stat, target: Target, further: [Change]) -> Selection {
  character = @character_with(@changes + further, target.state)
  picks = OldModule.select(character).filter(pick => pick.effect(character).stat == stat)
  bonuses = picks.map(pick => pick.bonus(character))
  sources: List<(Text, Size)> = picks.map(pick => (pick.item(character).name, pick.position))
  Selection { trial: Trial { quirks: @quirks, stat, target, bonuses }, sources }
}

// Gives each item that has room a new effect of 0, so that the one selection serves for any dial.
fn Search.select_with_blanks(self, stat: Stat, target: Target) -> Selection {
  blank = Action.add(Bonus { stat, kind: :flat, amount: 0 }, :always)
  roomy = worn_names(@character).filter(name => @has_room(name))
  @select(stat, target, roomy.map(item => Change { item, action: blank }))
}

// A ring on both hands is active twice, and an item that doesn't work isn't active at all.
fn Selection.places_of(self, dial: Dial) -> List<Int> {
  var places = List<Int>()
  for at in 0..@sources.size {
    if @is_source(at, dial) { places.push(at) }
  }

  places
}

fn Selection.is_source(self, at: Size, dial: Dial) -> Bool {
  (item, position) = @sources[at]
  position == dial.position and item == dial.item
}

// Returns a trial that has these dials, and the places of each. New ones go where their item's
// blank is, in order.
fn Selection.trial_of(self, dials: [Dial]) -> (Trial, List<List<Int>>) {
  var bonuses = List<Bonus>(), places = List.filled(dials.size, List<Int>())
  for at, bonus in @trial.bonuses {
    earlier_count = bonuses.size
    for number, dial in dials {
      if @is_source(at, dial) and holds(dial.when, @trial.target.state) {
        places[number].push(bonuses.size)
        bonuses.push(dial.bonus)
      }
    }

    if bonuses.size == earlier_count and bonus.amount != 0 { bonuses.push(bonus) }
  }

  (Trial { ..@trial, bonuses }, places)
}

fn holds(when: Condition, state: State) -> Bool {
  match when {
    :always => true
    :day => not state.is_night
    :night => state.is_night
    :wounded => state.is_wounded
  }
}

fn Trial.set(edit self, places: [Int], amount: Amount) {
  for at in places { @bonuses[at].amount = amount }
}

fn Trial.value(self) -> Int { stack(@stat, @target.start, @bonuses, @quirks) }

fn Trial.is_met(self) -> Bool { @value() == @target.wanted }

// Lists the amounts from `low` to `high` that meet the target, from the lowest.
fn Trial.amounts_between(edit self, places: [Int], low: Amount, high: Amount) -> List<Amount> {
  var amounts = List<Amount>(), amount: Int = low
  while amount <= high {
    @set(places, amount)
    shortfall = @target.wanted - @value()
    if shortfall == 0 { amounts.push(amount) }
    amount += @stride(places, shortfall)
  }

  amounts
}

// Returns how far the amount can be raised without passing one that meets the target. More isn't
// always higher, so this works out the most that the value can rise or fall with each step, in
// hundredths. That holds until what a percentage is taken of wraps around, and each percentage
// that's rounded can move the value by one more.
fn Trial.stride(self, places: [Int], shortfall: Int) -> Int {
  flat_steps = places.count(at => @bonuses[at].kind == :flat)
  var rise = 100 * flat_steps, fall = -100 * flat_steps, slack = 0, stride = 2 * max_amount + 1
  for at, bonus in @bonuses {
    if bonus.kind != :percent { continue }
    seen = if @quirks.order { at } else { @bonuses.size }
    basis = @target.start + 100 * @bonuses[..seen].sum(own => own.amount_for(@stat, :flat))
    stored = stacking.stored(basis, @quirks)
    steps = min(flat_steps, places.count(place => place < seen))
    if places.has(at) { rise += stored.ceil_div(100) }
    rise += steps * max(bonus.amount, 0)
    fall += steps * max(-bonus.amount, 0)
    if @quirks.rounding { slack += 1 }
    if @quirks.wrap and steps > 0 {
      stride = min(stride, (256 * 100 - stored).ceil_div(100 * steps))
    }
  }

  for (gap, speed) in [(shortfall, rise), (-shortfall, fall)] {
    distance = if @quirks.wrap { gap.floor_mod(256) } else { gap }
    if 0 <= distance <= slack { return 1 }
    if distance > 0 and speed > 0 {
      stride = min(stride, 100 * (distance - slack - 1) / speed + 1)
    }
  }

  stride
}

// A trial of one dial. Below `lowest_active`, a rival takes over its group, and the value moves no
// further.
type Sweep {
  trial: Trial,
  places: List<Int>,
  lowest_active: Amount = -max_amount,
  lands_when_beaten: Bool = false,
}

// The selection has blanks. Only a dial in a group can change which other effects are active.
fn Search.sweep(self, dial: Dial, selection: Selection) -> Sweep {
  if dial.has_group {
    return @sweep_in_group(dial, selection.trial.stat, selection.trial.target)
  }

  (trial, places) = selection.trial_of([dial])
  Sweep { trial, places: places[0] }
}

// It starts from the highest amount, since a dial that's beaten in this state may take over.
fn Search.sweep_in_group(self, dial: Dial, stat: Stat, target: Target) -> Sweep {
  selection = @select(stat, target, [dial.set_to(max_amount)])
  (trial, places) = (selection.trial, selection.places_of(dial))
  if places.is_empty() { return Sweep { trial, places } }

  beaten_count = (2 * max_amount).partition_point(above_least => {
    @select(stat, target, [dial.set_to(above_least - max_amount)]).places_of(dial).is_empty()
  })

  lands_when_beaten = @select(stat, target, [dial.set_to(-max_amount)]).trial.is_met()
  Sweep { trial, places, lowest_active: beaten_count - max_amount, lands_when_beaten }
}

fn Sweep.lands(edit self, amount: Amount) -> Bool {
  if amount < @lowest_active { return @lands_when_beaten }
  @trial.set(@places, amount)
  @trial.is_met()
}

// Lists the amounts that land, apart from `own`, with the nearest to it first.
fn Sweep.amounts_other_than(edit self, own: Amount) -> List<Amount> {
  var amounts = List<Amount>()
  if @lands_when_beaten {
    for amount in -max_amount..@lowest_active { amounts.push(amount) }
  }

  amounts.append(@trial.amounts_between(@places, @lowest_active, max_amount))
  amounts.retain(amount => amount != own)
  amounts.sort_by_int(amount => (amount - own).abs())
  amounts
}
