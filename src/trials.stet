// Tries many amounts for a dial quickly, by stacking just its statistic.
//
// Asking the old module which effects are active is slow, so its answer for one target is kept as a
// `Selection`. For any `Dial`s, that gives a `Trial`, which is a list of bonuses to stack, and the
// `Places` of each dial in that list. Trying an amount is then setting it there and stacking again.
//
// A `Sweep` is one dial in one trial. A `Panel`, in combinations.stet, is several dials in a trial
// for each target.

part of search

// One statistic's active bonuses in one state, on which amounts can be tried without asking the old
// module.
type Trial { quirks: Quirks, stat: Stat, target: Target, bonuses: List<Bonus> }

// A trial, with the item that each of its bonuses is on, and its position there.
type Selection { trial: Trial, sources: List<(Text, Size)> }

// Where a dial is among a trial's bonuses. It has two places on a ring that's on both hands, and
// none if it isn't active.
type Places = List<Int>

fn Search.select(self, stat: Stat, target: Target, further: [Change]) -> Selection {
  character = @character_with(@changes + further, target.state)
  picks = OldModule.select(character).filter(pick => pick.effect(character).stat == stat)
  bonuses = picks.map(pick => pick.bonus(character))
  sources: List<(Text, Size)> = picks.map(pick => (pick.item(character).name, pick.position))
  Selection { trial: Trial { quirks: @quirks, stat, target, bonuses }, sources }
}

// Gives each item that has room a new effect of 0, so that the one selection serves for any dial.
fn Search.select_with_blanks(self, stat: Stat, target: Target) -> Selection {
  blank = Action.add(Bonus { stat, kind: :flat, amount: 0 }, :always)
  roomy = worn_names(@character).filter(name => @has_room(name))
  @select(stat, target, roomy.map(item => Change { item, action: blank }))
}

fn Selection.places_of(self, dial: Dial) -> Places {
  var places: Places = []
  for at in 0..@sources.size {
    if @is_source(at, dial) { places.push(at) }
  }

  places
}

fn Selection.is_source(self, at: Size, dial: Dial) -> Bool {
  (item, position) = @sources[at]
  position == dial.position and item == dial.item
}

// Returns a trial that has these dials, and the places of each. New ones go where their item's
// blank is, in order.
fn Selection.trial_of(self, dials: [Dial]) -> (Trial, List<Places>) {
  var bonuses = List<Bonus>(), places = List.filled(dials.size, List<Int>())
  for at, bonus in @trial.bonuses {
    earlier_count = bonuses.size
    for number, dial in dials {
      if @is_source(at, dial) and holds(dial.when, @trial.target.state) {
        places[number].push(bonuses.size)
        bonuses.push(dial.bonus)
      }
    }

    if bonuses.size == earlier_count and bonus.amount != 0 { bonuses.push(bonus) }
  }

  (Trial { ..@trial, bonuses }, places)
}

fn holds(when: Condition, state: State) -> Bool {
  match when {
    :always => true
    :day => not state.is_night
    :night => state.is_night
    :wounded => state.is_wounded
  }
}

fn Trial.set(edit self, places: Places, amount: Amount) {
  for at in places { @bonuses[at].amount = amount }
}

fn Trial.value(self) -> Int { stack(@stat, @target.start, @bonuses, @quirks) }

fn Trial.is_met(self) -> Bool { @value() == @target.wanted }

// Lists the amounts from `low` to `high` that meet the target, from the lowest. It skips those that
// are sure to miss.
fn Trial.amounts_between(edit self, places: Places, low: Amount, high: Amount) -> List<Amount> {
  slope = @slope(places)
  var amounts = List<Amount>(), amount: Int = low
  while amount <= high {
    @set(places, amount)
    shortfall = @target.wanted - @value()
    if shortfall == 0 { amounts.push(amount) }
    amount += min(slope.steps_to_close(shortfall, @quirks), @steps_to_wrap(places))
  }

  amounts
}

// Limits on how a trial's value moves as a dial's amount is raised, a step at a time. More isn't
// always higher. They hold until what a percentage is taken of wraps around.
type Slope {
  rise: Int,   // the most that it can rise with each step, in hundredths
  fall: Int,   // the most that it can fall
  slack: Int,  // the whole points that rounding can add to either, over any number of steps
}

// This many steps take any amount out of its range.
const beyond_every_amount = 2 * max_amount + 1

// The dial's own amount makes no difference to this.
fn Trial.slope(self, places: Places) -> Slope {
  direct = point * @points_per_step(places, @bonuses.size)
  var slope = Slope { rise: direct, fall: -direct, slack: 0 }
  for at, bonus in @bonuses {
    if bonus.kind != :percent { continue }
    if @quirks.rounding { slope.slack += 1 }

    // If this percentage is the dial, a step adds a hundredth for each point that it's taken of.
    if places.has(at) { slope.rise += @basis_of(at).ceil_div(point) }

    // If it's taken of the dial, N% of each new point is N hundredths.
    share = bonus.amount * @points_per_step(places, @count_seen_by(at))
    slope.rise += max(share, 0)
    slope.fall += max(-share, 0)
  }

  slope
}

// Returns the fewest steps after which the value could be on target, by rising or by falling.
fn Slope.steps_to_close(self, shortfall: Int, quirks: Quirks) -> Int {
  var steps = beyond_every_amount
  for (gap, speed) in [(shortfall, @rise), (-shortfall, @fall)] {
    distance = if quirks.wrap { gap.floor_mod(wrap_period) } else { gap }
    if 0 <= distance <= @slack { return 1 }
    if distance > 0 and speed > 0 {
      // The value's fraction may already make up nearly one point of the distance.
      steps = min(steps, point * (distance - @slack - 1) / speed + 1)
    }
  }

  steps
}

// Returns the fewest steps after which what a percentage is taken of wraps around.
fn Trial.steps_to_wrap(self, places: Places) -> Int {
  var steps = beyond_every_amount
  if not @quirks.wrap { return steps }
  for at, bonus in @bonuses {
    if bonus.kind != :percent { continue }
    speed = point * @points_per_step(places, @count_seen_by(at))
    if speed > 0 {
      steps = min(steps, (wrap_period * point - @basis_of(at)).ceil_div(speed))
    }
  }

  steps
}

// The percentage at this place is taken of the flat bonuses among the first so many.
fn Trial.count_seen_by(self, at: Size) -> Size {
  if @quirks.order { at } else { @bonuses.size }
}

// Returns what the percentage at this place is taken of, in hundredths.
fn Trial.basis_of(self, at: Size) -> Int {
  flats = @bonuses[..@count_seen_by(at)].sum(bonus => bonus.amount_for(@stat, :flat))
  stacking.stored(@target.start + point * flats, @quirks)
}

// Returns how much a step of the dial adds to the flat bonuses among the first `count`.
fn Trial.points_per_step(self, places: Places, count: Size) -> Int {
  places.count(at => at < count and @bonuses[at].kind == :flat)
}

// Rounding can make the value dip as it rises, and a large penalty can give several amounts in a
// row the same value. So others may meet the target near the crossing, and are looked for this far
// away.
const reach_from_crossing = 7

// Lists amounts of a flat bonus that meet the target, with the nearest first. This is asked too
// often to try them all. With wraparound on, they repeat, so it looks at one period around `own`.
// With it off, more is nearly always higher, so it looks only around where the value reaches the
// target.
fn Trial.amounts_that_land(edit self, places: Places, own: Amount) -> List<Amount> {
  center = if @quirks.wrap { own } else { @crossing(places, own) }
  reach = if @quirks.wrap { wrap_period / 2 } else { reach_from_crossing }
  (low, high) = (max(center - reach, -max_amount), min(center + reach, max_amount))
  var amounts = @amounts_between(places, low, high)
  amounts.sort_by(amount => (amount - center).abs())
  amounts
}

// Moves from `own` toward the target, and returns the first amount that isn't short of it, or else
// the last that there is.
fn Trial.crossing(edit self, places: Places, own: Amount) -> Amount {
  @set(places, own)
  direction = (@target.wanted - @value()).sign()
  distance = (max_amount - direction * own).partition_point(tried => {
    @set(places, own + direction * tried)
    direction * (@target.wanted - @value()) > 0
  })

  own + direction * distance
}

// A trial of one dial. Below `lowest_active`, a rival takes over its group, and the value moves no
// further.
type Sweep {
  trial: Trial,
  places: Places,
  lowest_active: Amount = -max_amount,
  lands_when_beaten: Bool = false,
}

// The selection has blanks. Only a dial in a group can change which other effects are active.
fn Search.sweep(self, dial: Dial, selection: Selection) -> Sweep {
  if dial.has_group {
    return @sweep_in_group(dial, selection.trial.stat, selection.trial.target)
  }

  (trial, places) = selection.trial_of([dial])
  Sweep { trial, places: places[0] }
}

// It starts from the highest amount, since a dial that's beaten in this state may take over.
fn Search.sweep_in_group(self, dial: Dial, stat: Stat, target: Target) -> Sweep {
  selection = @select(stat, target, [dial.set_to(max_amount)])
  (trial, places) = (selection.trial, selection.places_of(dial))
  if places.is_empty() { return Sweep { trial, places } }

  beaten_count = (2 * max_amount).partition_point(above_least => {
    @select(stat, target, [dial.set_to(above_least - max_amount)]).places_of(dial).is_empty()
  })

  lands_when_beaten = @select(stat, target, [dial.set_to(-max_amount)]).trial.is_met()
  Sweep { trial, places, lowest_active: beaten_count - max_amount, lands_when_beaten }
}

fn Sweep.lands(edit self, amount: Amount) -> Bool {
  if amount < @lowest_active { return @lands_when_beaten }
  @trial.set(@places, amount)
  @trial.is_met()
}

// Lists the amounts that land, apart from `own`, with the nearest to it first.
fn Sweep.amounts_other_than(edit self, own: Amount) -> List<Amount> {
  var amounts = List<Amount>()
  if @lands_when_beaten {
    for amount in -max_amount..@lowest_active { amounts.push(amount) }
  }

  amounts.append(@trial.amounts_between(@places, @lowest_active, max_amount))
  amounts.retain(amount => amount != own)
  amounts.sort_by_int(amount => (amount - own).abs())
  amounts
}
