// What the search tries, and in what order. There are three levels, and at each, the first try that
// works is the answer:
//
// 1. The party tries each `Approach`.
// 2. A member tries each `Plan`, on its whole sheet if it's alone, or on one statistic in a turn.
// 3. A plan tries each way to meet a goal.

part of search

type Approach =
  | in_turns(RoomUse)  // The members take turns at each statistic.
  | apart              // Each favorite is restored alone, on the items that no other member wears.

type Plan { room: RoomUse, effort: Effort }

// How to use the room that items have for new effects. The preferred changes for one statistic may
// take room that a later one needs.
type RoomUse =
  | spend       // Add an effect wherever that's preferred.
  | save        // Add one only if the existing effects aren't enough.
  | ring_first  // Fill a ring that's on both hands before the other items.

// A thorough plan ends by trying flat bonuses and a percentage on every item. That's slow, and
// passes over the preferred items, so it's the last resort.
type Effort = quick | thorough

// Taking turns can miss changes that each favorite would find alone.
const approaches_for_several: List<Approach> = [:in_turns(:spend), :apart, :in_turns(:save)]

const plans_alone = [
  Plan { room: :spend, effort: :quick },
  Plan { room: :save, effort: :quick },
  Plan { room: :ring_first, effort: :quick },
  Plan { room: :spend, effort: :thorough },
  Plan { room: :save, effort: :thorough },
  Plan { room: :ring_first, effort: :thorough },
]

// If every approach gets stuck, this fails as the last one did.
fn Party.try_approaches(self) -> List<Change> {
  approaches: List<Approach> = if @members.size == 1 { [:apart] } else { approaches_for_several }
  last = approaches.size - 1
  for approach in approaches[..last] {
    return @changes_by(approach) catch _ { continue }
  }

  @changes_by(approaches[last])
}

fn Party.changes_by(self, approach: Approach) -> List<Change> {
  match approach {
    :in_turns(room) => (copy self).changes_in_turns(room)
    :apart => @changes_apart()
  }
}

fn Party.changes_apart(self) -> List<Change> {
  sharers = count_wearers(@members.map(member => member.build))
  @members.flat_map(member => {
    if member.role == :protected { return [] }
    @try_plans_alone(member, member.worn.filter(name => sharers[name] == 1))
  })
}

// Each plan starts afresh, and takes the statistics in order. None feeds an earlier one, so each
// stays restored while the next is worked on.
fn Party.try_plans_alone(self, member: Member, items: [Text]) -> List<Change> {
  var blamed = Stat.all[0]
  for plan in plans_alone {
    var search = @search(member, items)
    if plan.room == :ring_first and search.ring_on_both_hands() is none { continue }
    missed = search.meet_each_stat(member.wanted, plan) else return search.changes

    // The ring's passes can miss a statistic that the usual ones meet, so they name no culprit.
    if plan.room != :ring_first { blamed = missed }
  }

  fail member.stuck_at(blamed)
}

// Returns the statistic at which it got stuck, if it did.
fn Search.meet_each_stat(edit self, wanted: [Sheet], plan: Plan) -> Stat? {
  for stat in Stat.all {
    if not @meet_by_plan(@goal(stat, wanted), plan) { return stat }
  }

  none
}

// Returns all the changes to the member's items after its turn, or none if it's stuck. Nobody has
// to make up for a change that suits everyone, so that comes before any plan.
fn Party.take_turn(
  self,
  situation: Situation,
  round: Round,
  edit consulted: Map<Int, List<Change>>,
) -> List<Change>? {
  member = @members[situation.member]
  if @is_served(member, [round.stat], situation.changes) { return situation.changes }
  @with_agreed_change(situation, round, edit consulted) else @try_plans_in_turn(situation, round)
}

// Each plan tries the items that the member has to itself, and then those that later members use
// too. It's thorough only at its last chance, since that's too slow for hundreds of members.
fn Party.try_plans_in_turn(self, situation: Situation, round: Round) -> List<Change>? {
  (member, free) = (@members[situation.member], situation.free)
  own = free.filter(name => @users[name].size == 1)
  item_lists: List<List<Text>> = if own == free { [own] } else { [own, free] }
  efforts: List<Effort> = if situation.is_last_chance { [:quick, :thorough] } else { [:quick] }
  for effort in efforts {
    plan = Plan { room: round.room, effort }
    for items in item_lists {
      if items.is_empty() { continue }
      var search = @search(member, items, situation.changes)
      if search.meet_by_plan(search.goal(round.stat, member.wanted), plan) { return search.changes }
    }
  }

  none
}

// If this returns false, the search is left with changes that are of no use.
fn Search.meet_by_plan(edit self, goal: Goal, plan: Plan) -> Bool {
  passes = @passes(goal, plan.room)
  start = copy @changes
  if plan.room == :save {
    if @meet_with_preferred_dials(goal.without_new_effects(), passes) { return true }
    @changes = start
  }

  if @meet_with_preferred_dials(goal, passes) { return true }
  if plan.effort == :quick { return false }

  // The failed try has left every effect weakened to 0, which is a second place to start from.
  weakened = replace(edit @changes, start)
  if @combine_anywhere(goal) { return true }
  if weakened == @changes { return false }
  @changes = weakened
  @combine_anywhere(goal)
}

fn Search.passes(self, goal: Goal, room: RoomUse) -> List<Pass> {
  if room == :ring_first and goal.varies_just_one_way() {
    if @ring_on_both_hands() is some(ring) and @has_room(ring) { return ring_passes(ring) }
  }

  usual_passes(goal)
}

// One change is usually enough, or one for each target, and a goal that varies both ways may take a
// percentage too. But large bonuses can make every change skip over a value or fall short of it, so
// those are weakened, by ever larger steps, until the changes land. If nothing is left to weaken,
// as when they're on kept items, it takes flat bonuses and a percentage together.
//
// For a goal that varies just one way that comes last, so that with nothing kept, it needs room for
// just two effects.
fn Search.meet_with_preferred_dials(edit self, goal: Goal, passes: [Pass]) -> Bool {
  if @land(goal, passes) { return true }
  if goal.varies_both_ways() and @combine(goal) { return true }

  var step = 1
  while @weaken_largest(goal, step) {
    if @land(goal, passes) { return true }
    step = min(2 * step, max_amount)
  }

  if goal.varies() { @combine(goal) } else { @add_pair(goal) }
}
