// Tries many amounts for an effect quickly, by stacking just its statistic.

part of search

// One statistic's active bonuses in one state, on which amounts can be tried without asking the old
// module.
type Trial {
  character: Character,
  quirks: Quirks,
  stat: Stat,
  target: Target,
  picks: List<Pick>,
  bonuses: List<Bonus>,  // one for each pick
}

fn Search.trial(self, stat: Stat, target: Target, further: [Change]) -> Trial {
  character = @character_with(@changes + further, target.state)
  picks = OldModule.select(character).filter(pick => pick.effect(character).stat == stat)
  bonuses = picks.map(pick => pick.bonus(character))
  Trial { character, quirks: @quirks, stat, target, picks, bonuses }
}

// A ring on both hands is active twice, and an item that doesn't work isn't active at all.
fn Trial.places_of(self, dial: Dial) -> List<Int> {
  var places = List<Int>()
  for at, pick in @picks {
    if dial.is_picked(pick, @character) { places.push(at) }
  }

  places
}

fn Trial.set(edit self, places: [Int], amount: Amount) {
  for at in places { @bonuses[at].amount = amount }
}

fn Trial.value(self) -> Int { stack(@stat, @target.start, @bonuses, @quirks) }

fn Trial.is_met(self) -> Bool { @value() == @target.wanted }

// A trial of one dial. Below `lowest_active`, a rival takes over its group, and the value moves no
// further.
type Sweep {
  trial: Trial,
  places: List<Int>,
  lowest_active: Amount = -max_amount,
  lands_when_beaten: Bool = false,
}

// It starts from the highest amount, since a dial that's beaten in this state may take over.
fn Search.sweep(self, dial: Dial, stat: Stat, target: Target) -> Sweep {
  trial = @trial(stat, target, [dial.set_to(max_amount)])
  places = trial.places_of(dial)
  if not dial.has_group or places.is_empty() { return Sweep { trial, places } }

  beaten_count = (2 * max_amount).partition_point(above_least => {
    @trial(stat, target, [dial.set_to(above_least - max_amount)]).places_of(dial).is_empty()
  })

  lands_when_beaten = @trial(stat, target, [dial.set_to(-max_amount)]).is_met()
  Sweep { trial, places, lowest_active: beaten_count - max_amount, lands_when_beaten }
}

fn Sweep.lands(edit self, amount: Amount) -> Bool {
  if amount < @lowest_active { return @lands_when_beaten }
  @trial.set(@places, amount)
  @trial.is_met()
}
