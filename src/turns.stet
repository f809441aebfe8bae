// Restores builds that share items, by having them take turns at each statistic.
//
// A member may change any item that no earlier one uses. If that spoils a later member, that one
// makes up for it in its own turn.

part of search

fn Party.changes_in_turns(take self, saves_room: Bool) -> List<Change> {
  for stat in Stat.all { @restore(stat, saves_room) }
  @changes
}

// A member that gets stuck has one more chance, when the turns start again with it going first.
fn Party.restore(edit self, stat: Stat, saves_room: Bool) {
  earlier = copy @changes
  var order = @turn_order(stat), promoted = Set<Int>()
  while @take_turns(order, stat, saves_room) is some(turn) {
    stuck = order.remove(turn)
    if turn == 0 or promoted.has(stuck) { fail @members[stuck].stuck_at(stat) }
    promoted.add(stuck)
    order.insert(0, stuck)
    @changes = earlier
  }
}

// Returns positions in `members`. The last turn goes to the member with the most room on items that
// no other uses, since it can best make up for the others' changes, and so on back to the first.
// In a tie, one that needs no change goes later, so that it doesn't tie up items for nothing.
fn Party.turn_order(self, stat: Stat) -> List<Int> {
  var waiting = List.filled_by(@members.size, at => at), order = List<Int>(), users = copy @users
  characters = @members.map(member => adjusted(member.build.character, @changes))
  is_served = @members.map(member => @is_served(member, [stat], @changes))
  while waiting.find_max_by(at => {
    own = @members[at].working.filter(name => users[name] == 1 and @wearers.has(name))
    (own.sum(name => room_for(stat, characters[at], name)), is_served[at], at)
  }) is some(best) {
    last = waiting.remove(best)
    for name in @members[last].working { users[name] -= 1 }
    order.push(last)
  }

  order.reversed()
}

// Counts the effects on the statistic that a worn item has or could be given.
fn room_for(stat: Stat, character: Character, name: Str) -> Int {
  item = character.item_named(name) else panic("an item that works is worn")
  max_effects - item.effects.count(effect => effect.stat != stat)
}

// Returns the turn at which a member got stuck, if one did.
fn Party.take_turns(edit self, order: [Int], stat: Stat, saves_room: Bool) -> Size? {
  var settled = Set<Text>()
  for turn, at in order {
    member = @members[at]
    if not @is_served(member, [stat], @changes) {
      free = member.working.filter(name => not settled.has(name))
      @changes = @take_turn(member, free, stat, saves_room) else return turn
    }

    settled.extend(member.working)
  }

  none
}

// The items that the member has to itself come first, since nobody has to make up for a change to
// those.
fn Party.take_turn(
  self,
  member: Member,
  free: [Text],
  stat: Stat,
  saves_room: Bool,
) -> List<Change>? {
  own = free.filter(name => @users[name] == 1)
  choices: List<List<Text>> = if own == free { [own] } else { [own, free] }
  for items in choices {
    var search = @search(member, items)
    search.restore_stat(stat, member.wanted, saves_room) catch _ { continue }
    return search.changes
  }

  none
}
