// Restores builds that share items, by having them take turns at each statistic.
//
// A member may change any item that no earlier one uses. If that spoils a later member, that one
// makes up for it in its own turn. It may also make a change that suits everyone who uses the item.

part of search

// The turns at one statistic. With thousands of members they can start again hundreds of times, and
// most then go just as they did before, so each is remembered.
type Round {
  stat: Stat,
  room: RoomUse,
  is_needy: List<Bool>,        // for each member, whether it needs a change before any is made
  promoted: Set<Int> = Set(),  // the members that have got stuck, and been moved to the front
  changes: ByItem = Map(),
  remembered: Map<Situation, Turn> = Map(),
}

// What a member finds when its turn comes. It's free to change the items that no earlier one uses.
type Situation { member: Int, changes: List<Change>, free: List<Text>, is_last_chance: Bool }

// How a turn went, which also depends on the changes to the other members that it consulted.
type Turn { changes: List<Change>?, consulted: Map<Int, List<Change>> }

fn Party.changes_in_turns(take self, room: RoomUse) -> List<Change> {
  var changes = List<Change>()
  for stat in Stat.all {
    for name, own in @play_round(stat, room) {
      for at in @users[name] {
        edit build = @members[at].build
        build.character = adjusted(copy build.character, own)
      }

      changes.extend(own)
    }
  }

  changes
}

// Returns the changes for one statistic, once the members have had those for earlier ones. A member
// that gets stuck has one more chance, when the turns start again with it going first.
fn Party.play_round(self, stat: Stat, room: RoomUse) -> ByItem {
  is_needy =
    @members.map(member => member.role != :protected and not @is_served(member, [stat], []))
  if not is_needy.has(true) { return Map() }

  var round = Round { stat, room, is_needy }
  var order = @turn_order(round)
  while @take_turns(order, edit round) is some(turn) {
    stuck = order.remove(turn)
    if round.is_last_chance(stuck, turn) { fail @members[stuck].stuck_at(stat) }
    round.promoted.add(stuck)
    order.insert(0, stuck)
    round.changes.clear()
  }

  round.changes
}

fn Round.is_last_chance(self, member: Int, turn: Size) -> Bool {
  turn == 0 or @promoted.has(member)
}

// Returns positions in `members`. The last turn goes to the member with the most room on items that
// no other uses, since it can best make up for the others' changes, and so on back to the first.
// In a tie, one that needs no change goes later, so that it doesn't tie up items for nothing.
fn Party.turn_order(self, round: Round) -> List<Int> {
  var order = List<Int>(), users = copy @users, rooms = List.filled(@members.size, 0)
  for name, own in users {
    if own is [only] { rooms[only] += @room_for(round.stat, @members[only], name) }
  }

  // A member is added again when its room grows, and its older entry is then passed over.
  ranks = List.filled_by(@members.size, at => (rooms[at], not round.is_needy[at], at))
  var waiting = Heap.of(ranks, (a, b) => a > b), is_placed = List.filled(@members.size, false)
  while waiting.pop((a, b) => a > b) is some((_, _, last)) {
    if is_placed[last] { continue }
    is_placed[last] = true
    order.push(last)
    for name in @members[last].working {
      users[name].retain(user => user != last)
      [only] = users[name] else continue
      rooms[only] += @room_for(round.stat, @members[only], name)
      waiting.push((rooms[only], not round.is_needy[only], only), (a, b) => a > b)
    }
  }

  order.reversed()
}

// Counts the effects on the statistic that the search could set or add on one of a member's items.
fn Party.room_for(self, stat: Stat, member: Member, name: Str) -> Int {
  if not @wearers.has(name) { return 0 }
  item = member.build.character.item_named(name) else panic("an item that works is worn")
  max_effects - item.effects.count(effect => effect.stat != stat)
}

// Returns the turn at which a member got stuck, if one did.
fn Party.take_turns(self, order: [Int], edit round: Round) -> Size? {
  var may_need = copy round.is_needy, has_gone = List.filled(@members.size, false)
  for turn, at in order {
    if may_need[at] {
      member = @members[at]
      free = member.working.filter(name => not @users[name].any(user => has_gone[user]))
      situation = Situation {
        member: at,
        changes: member.changes_in(round.changes),
        free,
        is_last_chance: round.is_last_chance(at, turn),
      }

      changes = @recall_turn(situation, edit round) else return turn
      for change in changes + situation.changes {
        own = changes.filter(other => other.item == change.item)
        if round.changes.get(change.item) == own { continue }
        round.changes[change.item] = own
        for user in @users[change.item] { may_need[user] = true }
      }
    }

    has_gone[at] = true
  }

  none
}

// Answers as `take_turn` does, from memory if it can.
fn Party.recall_turn(self, situation: Situation, edit round: Round) -> List<Change>? {
  if round.remembered.get(situation) is some(turn)
      and turn.consulted.all((at, changes) => @members[at].changes_in(round.changes) == changes) {
    return turn.changes
  }

  var consulted = Map<Int, List<Change>>()
  changes = @take_turn(situation, round, edit consulted)
  round.remembered[situation] = Turn { changes, consulted }
  changes
}

// Adds one change that serves the member, and every other who uses its item.
fn Party.with_agreed_change(
  self,
  situation: Situation,
  round: Round,
  edit consulted: Map<Int, List<Change>>,
) -> List<Change>? {
  (member, stat) = (@members[situation.member], round.stat)
  var search = @search(member, member.working, situation.changes)
  var goal = search.goal(stat, member.wanted)
  if round.room == :save { goal = goal.without_new_effects() }
  first = search.select_with_blanks(stat, goal.targets[0])
  var offers = search.dials(goal).map(dial => {
    var sweep = search.sweep(dial, first)
    Offer { dial, amounts: sweep.amounts_other_than(dial.bonus.amount) }
  })

  search.narrow(edit offers, stat, goal.targets[1..], member.working)
  for name in member.working {
    for at in @users[name] {
      if not offers.any(offer => offer.is_open_on([name])) { break }
      if at == situation.member { continue }
      user = @members[at]
      consulted[at] = user.changes_in(round.changes)
      theirs = @search(user, [], consulted[at])
      theirs.narrow(edit offers, stat, theirs.targets(stat, user.wanted), [name])
    }
  }

  landings = offers.filter_map(offer => {
    Landing { dial: offer.dial, amount: try offer.amounts.first(), met: goal.targets.size }
  })

  search.record(try search.preferred(landings))
  search.changes
}

// The amounts for a dial that suit everyone who's been asked, with the nearest to its own first.
type Offer { dial: Dial, amounts: List<Amount> }

fn Offer.is_open_on(self, items: [Text]) -> Bool {
  not @amounts.is_empty() and items.has(@dial.item)
}

// Leaves the offers on these items with just the amounts that meet the targets.
fn Search.narrow(self, edit offers: [Offer], stat: Stat, targets: [Target], items: [Text]) {
  for target in targets {
    if not offers.any(offer => offer.is_open_on(items)) { break }
    selection = @select_with_blanks(stat, target)
    for edit offer in offers {
      if not offer.is_open_on(items) { continue }
      var sweep = @sweep(offer.dial, selection)
      offer.amounts.retain(amount => sweep.lands(amount))
    }
  }
}
