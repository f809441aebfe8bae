// Restores builds that share items, by having them take turns at each statistic.
//
// A member may change any item that no earlier one uses. If that spoils a later member, that one
// makes up for it in its own turn. It may also make a change that suits everyone who uses the item.

part of search

fn Party.changes_in_turns(take self, saves_room: Bool) -> List<Change> {
  for stat in Stat.all { @restore(stat, saves_room) }
  @changes
}

// A member that gets stuck has one more chance, when the turns start again with it going first.
fn Party.restore(edit self, stat: Stat, saves_room: Bool) {
  earlier = copy @changes
  var order = @turn_order(stat), promoted = Set<Int>()
  while @take_turns(order, stat, saves_room) is some(turn) {
    stuck = order.remove(turn)
    if turn == 0 or promoted.has(stuck) { fail @members[stuck].stuck_at(stat) }
    promoted.add(stuck)
    order.insert(0, stuck)
    @changes = earlier
  }
}

// Returns positions in `members`. The last turn goes to the member with the most room on items that
// no other uses, since it can best make up for the others' changes, and so on back to the first.
// In a tie, one that needs no change goes later, so that it doesn't tie up items for nothing.
fn Party.turn_order(self, stat: Stat) -> List<Int> {
  var waiting = List.filled_by(@members.size, at => at), order = List<Int>(), users = copy @users
  var rooms = List.filled(@members.size, 0)
  for name, own in users {
    if own is [only] { rooms[only] += @room_for(stat, @members[only], name) }
  }

  is_served = @members.map(member => @is_served(member, [stat], @changes))
  while waiting.find_max_by(at => (rooms[at], is_served[at], at)) is some(best) {
    last = waiting.remove(best)
    order.push(last)
    for name in @members[last].working {
      users[name].retain(user => user != last)
      if users[name] is [only] { rooms[only] += @room_for(stat, @members[only], name) }
    }
  }

  order.reversed()
}

// Counts the effects on the statistic that the search could set or add on one of a member's items.
fn Party.room_for(self, stat: Stat, member: Member, name: Str) -> Int {
  if not @wearers.has(name) { return 0 }
  item = member.build.character.item_named(name) else panic("an item that works is worn")
  max_effects - adjusted_item(item, @changes).effects.count(effect => effect.stat != stat)
}

// Returns the turn at which a member got stuck, if one did.
fn Party.take_turns(edit self, order: [Int], stat: Stat, saves_room: Bool) -> Size? {
  var settled = Set<Text>()
  for turn, at in order {
    member = @members[at]
    if not @is_served(member, [stat], @changes) {
      free = member.working.filter(name => not settled.has(name))
      @changes = @take_turn(member, free, stat, saves_room) else return turn
    }

    settled.extend(member.working)
  }

  none
}

// Nobody has to make up for a change that suits everyone, or for those to the items that the member
// has to itself, so they come first.
fn Party.take_turn(
  self,
  member: Member,
  free: [Text],
  stat: Stat,
  saves_room: Bool,
) -> List<Change>? {
  if @with_agreed_change(member, stat, saves_room) is some(changes) { return changes }

  own = free.filter(name => @users[name].size == 1)
  choices: List<List<Text>> = if own == free { [own] } else { [own, free] }
  for items in choices {
    var search = @search(member, items)
    search.restore_stat(stat, member.wanted, saves_room) catch _ { continue }
    return search.changes
  }

  none
}

// Adds one change that serves the member, and every other who uses its item.
fn Party.with_agreed_change(self, member: Member, stat: Stat, saves_room: Bool) -> List<Change>? {
  var search = Search { ..@search(member, member.working), may_add: not saves_room }
  goal = search.goal(stat, member.values(stat))
  landings = search.dials(goal).filter_map(dial => {
    var amounts = search.amounts_that_meet(goal.targets, dial, amounts_around(dial.bonus.amount))
    for at in @users[dial.item] {
      if amounts.is_empty() { break }
      user = @members[at]
      if user.build.name == member.build.name { continue }
      theirs = @search(user, [])
      amounts = theirs.amounts_that_meet(theirs.targets(stat, user.values(stat)), dial, amounts)
    }

    Landing { dial, amount: try amounts.first(), met: goal.targets.size }
  })

  search.record(try search.preferred(landings))
  search.changes
}

fn Search.amounts_that_meet(
  self,
  targets: [Target],
  dial: Dial,
  take amounts: List<Amount>,
) -> List<Amount> {
  for target in targets {
    if amounts.is_empty() { break }
    var sweep = @sweep(dial, dial.bonus.stat, target)
    amounts.retain(amount => sweep.lands(amount))
  }

  amounts
}
