// Searches for one set of changes that suits all the favorites and the protected builds.

part of search

// A favorite or a protected build.
type Member {
  build: Build,
  role: Role,
  scope: Scope,
  wanted: List<Sheet>,  // for each of `states`
}

type Party {
  members: List<Member>,  // in the game file's order
  quirks: Quirks,
  wearers: Map<Text, Int>,  // for each item that isn't kept, how many saved builds wear it
  changes: List<Change> = [],
}

fn Party.of(builds: [Build], roles: [Role], quirks: Quirks, kept: [Text]) -> Party {
  var members = List<Member>()
  for at, build in builds {
    if Member.of(build, roles[at], quirks) is some(member) { members.push(member) }
  }

  var wearers = count_wearers(builds)
  wearers.retain((name, _) => not kept.has(name))
  Party { members, quirks, wearers }
}

fn Member.of(build: Build, role: Role, quirks: Quirks) -> Member? {
  match role {
    :favorite(scope) => {
      wanted = states.map(state => OldModule.sheet(build.character.in_state(state)))
      Member { build, role, scope, wanted }
    }
    :protected => {
      wanted = select_loadouts(build.character).map(loadout => loadout.sheet(quirks))
      Member { build, role, scope: :every_state, wanted }
    }
    :other => none
  }
}

fn Member.stuck_at(self, stat: Stat) -> Stuck { Stuck { build: @build.name, role: @role, stat } }

fn count_wearers(builds: [Build]) -> Map<Text, Int> {
  var wearers = Map<Text, Int>()
  for build in builds {
    for name in worn_names(build.character) { wearers.increment(name) }
  }

  wearers
}

// A ring on both hands is named once.
fn worn_names(character: Character) -> List<Text> {
  var names = List<Text>()
  for worn in character.gear {
    if worn is some(item) { names.push_unique(item.name) }
  }

  names
}

// Starts a search for one member from the changes so far, on those of `items` that aren't kept.
fn Party.search(self, member: Member, items: [Text]) -> Search {
  Search {
    character: member.build.character,
    quirks: @quirks,
    scope: member.scope,
    wearers: Map.of(items.filter(name => @wearers.has(name)), name => (name, @wearers[name])),
    changes: @changes,
  }
}

// Restores each member as if it were alone, on the items that no other member wears.
fn Party.changes_apart(self) -> List<Change> {
  sharers = count_wearers(@members.map(member => member.build))
  @members.flat_map(member => {
    own = worn_names(member.build.character).filter(name => sharers[name] == 1)
    @search(member, own).changes_alone(member.wanted) catch e { fail member.stuck_at(e.stat) }
  })
}
