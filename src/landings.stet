// Meets a goal one target at a time, with at most one change for each. An amount "lands" if it
// gives a target its value.

part of search

// One try at a goal's targets, which says what dials may be set for each.
type Pass =
  | any_dials
  | flats_only
  | ring_for_first(ring: Text)
  | ring_for_second(ring: Text, first_when: Condition)

// A percentage that suits one target can put the next out of reach, so a second pass leaves
// percentages alone.
fn usual_passes(goal: Goal) -> List<Pass> {
  if goal.varies() { [:any_dials, :flats_only] } else { [:any_dials] }
}

// These meet two targets with new flat bonuses, one of them on a ring that's on both hands. That
// adds only even amounts, but one of the two can always be even. If the first target's isn't, then
// the second's is, or else the difference between them is.
fn ring_passes(ring: Text) -> List<Pass> {
  [:ring_for_first(ring), :ring_for_second(ring, :day), :ring_for_second(ring, :always)]
}

// Returns its name, if it may be changed.
fn Search.ring_on_both_hands(self) -> Text? {
  left = try @character.gear[Int(Slot.left_ring)]
  right = try @character.gear[Int(Slot.right_ring)]
  if left.name == right.name and @wearers.has(left.name) { left.name } else { none }
}

// Says whether the dial may be set for the target at this position.
fn Pass.allows(self, at: Size, dial: Dial) -> Bool {
  match self {
    :any_dials => true
    :flats_only => dial.bonus.kind == :flat
    :ring_for_first(ring) => dial.is_new_flat() and (at > 0 or dial.item == ring)
    :ring_for_second(ring, first_when) => dial.is_new_flat()
      and if at == 0 { dial.when == first_when } else { dial.item == ring }
  }
}

// Takes the changes of the first pass that meets the goal. Changes nothing if none does.
fn Search.land(edit self, goal: Goal, passes: [Pass]) -> Bool {
  passes.any(pass => @land_by(goal, pass))
}

fn Search.land_by(edit self, goal: Goal, pass: Pass) -> Bool {
  var attempt = copy self
  for at, target in goal.targets {
    if attempt.value_of(goal.stat, target.state) == target.wanted { continue }
    dials = attempt.dials(goal).filter(dial => pass.allows(at, dial))
    attempt.record(attempt.best_change(dials, goal, at) else return false)
  }

  @changes = attempt.changes
  true
}

// This is with the changes so far.
fn Search.value_of(self, stat: Stat, state: State) -> Int {
  select_loadout(@character_with(@changes, state)).sheet(@quirks).get(stat)
}

// An amount for a dial, and how many targets in a row it meets, from the first.
type Landing { dial: Dial, amount: Amount, met: Size }

// Finds a change that meets the target at `next` and those before it.
fn Search.best_change(self, dials: [Dial], goal: Goal, next: Size) -> Change? {
  selections = goal.targets.map(target => @select_with_blanks(goal.stat, target))
  var landings = List<Landing>()
  for equals in dials.sorted_by(dial => @rank(dial)).chunks_by(dial => @rank(dial)) {
    landings.append(equals.filter_map(dial => @best_landing(dial, selections, next)))
    if landings.any(landing => landing.met == goal.targets.size) { break }
  }

  @preferred(landings)
}

// Prefers the most targets met, then the dial's rank, and then the smallest difference.
fn Search.preferred(self, landings: [Landing]) -> Change? {
  best = try landings.min_by(landing => {
    (-landing.met, @rank(landing.dial), (landing.amount - landing.dial.bonus.amount).abs())
  })

  best.dial.set_to(best.amount)
}

// Of the amounts that meet the most targets, returns the nearest to the dial's own.
fn Search.best_landing(self, dial: Dial, selections: [Selection], next: Size) -> Landing? {
  var first = @sweep(dial, selections[next])
  if first.places.is_empty() { return none }
  amounts = first.amounts_other_than(dial.bonus.amount)
  if amounts.is_empty() { return none }

  var sweeps = selections.map(selection => @sweep(dial, selection))
  var best: Landing? = none
  for amount in amounts {
    var met = 0
    while met < sweeps.size and sweeps[met].lands(amount) { met += 1 }
    if met > (best?.met else next) { best = Landing { dial, amount, met } }
    if met == sweeps.size { break }
  }

  best
}
