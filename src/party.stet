// Searches for one set of changes that suits all the favorites and the protected builds.

part of search

// A favorite or a protected build.
type Member {
  build: Build,
  role: Role,
  scope: Scope,
  wanted: List<Sheet>,  // for each of `states`
  worn: List<Text>,
  working: List<Text>,  // the items that it uses, which are those that it wears and that work
}

type Party {
  members: List<Member>,  // in the game file's order
  quirks: Quirks,
  wearers: Map<Text, Int>,      // for each item that isn't kept, how many saved builds wear it
  users: Map<Text, List<Int>>,  // for each item that a member uses, their positions in `members`
}

// Changes under their items' names, so that a member's can be found among thousands.
type ByItem = Map<Text, List<Change>>

fn Party.of(builds: [Build], roles: [Role], quirks: Quirks, kept: [Text]) -> Party {
  var members = List<Member>()
  for at, build in builds {
    if Member.of(build, roles[at], quirks) is some(member) { members.push(member) }
  }

  var wearers = count_wearers(builds)
  wearers.retain((name, _) => not kept.has(name))
  var users = Map<Text, List<Int>>()
  for at, member in members {
    for name in member.working { users.get_or_insert(name, []).push(at) }
  }

  Party { members, quirks, wearers, users }
}

fn Member.of(build: Build, role: Role, quirks: Quirks) -> Member? {
  character = build.character
  (scope, wanted) = match role {
    :favorite(asked) => (asked, states.map(state => OldModule.sheet(character.in_state(state))))
    :protected => (Scope.every_state, select_loadouts(character).map(own => own.sheet(quirks)))
    :other => return none
  }

  Member {
    build,
    role,
    scope,
    wanted,
    worn: worn_names(character),
    working: working_names(character),
  }
}

fn Member.changes_in(self, changes: ByItem) -> List<Change> {
  var own = List<Change>()
  for name in @worn {
    if changes.get(name) is some(found) { own.extend(found) }
  }

  own
}

fn Member.stuck_at(self, stat: Stat) -> Stuck { Stuck { build: @build.name, role: @role, stat } }

fn count_wearers(builds: [Build]) -> Map<Text, Int> {
  var wearers = Map<Text, Int>()
  for build in builds {
    for name in worn_names(build.character) { wearers.increment(name) }
  }

  wearers
}

// A ring on both hands is named once.
fn worn_names(character: Character) -> List<Text> {
  var names = List<Text>()
  for worn in character.gear {
    if worn is some(item) { names.push_unique(item.name) }
  }

  names
}

// Gives each item a plain effect, and asks the old module which of those are active.
fn working_names(character: Character) -> List<Text> {
  var probe = character, names = List<Text>()
  for edit worn in probe.gear {
    if edit worn is some(item) { item.effects = [Effect { stat: :might, amount: 0 }] }
  }

  for pick in OldModule.select(probe) { names.push_unique(pick.item(probe).name) }
  names
}

// Starts a search for one member from the changes so far, on those of `items` that aren't kept.
fn Party.search(self, member: Member, items: [Text], changes: [Change] = []) -> Search {
  Search {
    character: member.build.character,
    quirks: @quirks,
    scope: member.scope,
    wearers: Map.of(items.filter(name => @wearers.has(name)), name => (name, @wearers[name])),
    changes,
  }
}

fn Party.find_needless(self, changes: [Change]) -> Size? {
  var by_item: ByItem = Map(), seen = Map<Text, Int>()
  for change in changes { by_item.get_or_insert(change.item, []).push(change) }
  for at, change in changes {
    place = seen.get_or_insert(change.item, 0)
    _ = by_item[change.item].remove(place)
    is_needless = @users[change.item].all(user => {
      @is_served(@members[user], Stat.all, @members[user].changes_in(by_item))
    })

    if is_needless { return at }
    by_item[change.item].insert(place, change)
    seen.increment(change.item)
  }

  none
}

// Says whether the changes give the member the values that it wants, for these statistics.
fn Party.is_served(self, member: Member, stats: [Stat], changes: [Change]) -> Bool {
  character = adjusted(member.build.character, changes)
  for at, state in states {
    if not member.scope.has(state) { continue }
    sheet = select_loadout(character.in_state(state)).sheet(@quirks)
    if stats.any(stat => sheet.get(stat) != member.wanted[at].get(stat)) { return false }
  }

  true
}
