// A slow model of the rules for teams, written from README.md's words. It tries every choice where
// the server counts, and it accepts any grouping that keeps the rules.

// `skills` has the riders who are present.
pub data Convoy { skills: Map<Text, Text>, teams: List<List<Text>>, group_size: Int }

// An end that's none is left for a free rider.
data Ends { front: Text? = none, rear: Text? = none }

fn Ends.open(self) -> Int { Int(@front is none) + Int(@rear is none) }

fn Ends.middle_of(self, team: [Text]) -> List<Text> {
  team.filter(name => name != @front and name != @rear)
}

// The teams that have a group, each with just its present riders.
pub fn Convoy.riding_teams(self) -> List<List<Text>> {
  @teams.map(team => team.filter(name => @skills.has(name))).filter(team => team.size > 1)
}

fn Convoy.is_free(self, name: Str) -> Bool { not @riding_teams().any(team => team.has(name)) }

fn Convoy.can_take(self, name: Str, end: Str) -> Bool {
  @skills[name] == end or @skills[name] == "both"
}

// Each group's team, which is empty for a group of free riders.
fn Convoy.team_of_each_group(self) -> List<List<Text>> {
  var teams = @riding_teams()
  while teams.size * @group_size < @skills.size { teams.push([]) }
  teams
}

// The ways in which the rules let a team fill its ends.
fn Convoy.allowed_ends(self, team: [Text]) -> List<Ends> {
  fronts = team.filter(name => @can_take(name, "front"))
  rears = team.reversed().filter(name => @can_take(name, "rear"))
  for front in fronts {
    for rear in rears {
      if front != rear { return [Ends { front, rear }] }
    }
  }

  var allowed = List<Ends>()
  if fronts.first() is some(front) { allowed.push(Ends { front }) }
  if rears.first() is some(rear) { allowed.push(Ends { rear }) }
  if allowed.is_empty() { [Ends {}] } else { allowed }
}

// Tries every way to give riders with these skills the ends that are still to be filled.
fn can_fill(skills: [Text], fronts: Int, rears: Int) -> Bool {
  if fronts == 0 and rears == 0 { return true }
  skill = skills.first() else return false
  can_fill(skills[1..], fronts, rears)
    or (fronts > 0 and skill is "front" | "both" and can_fill(skills[1..], fronts - 1, rears))
    or (rears > 0 and skill is "rear" | "both" and can_fill(skills[1..], fronts, rears - 1))
}

fn Convoy.can_be_led(self, teams: [List<Text>], fronts: Int = 0, rears: Int = 0) -> Bool {
  team = teams.first()
    else return can_fill(@skills.filter((name, _) => @is_free(name)).values(), fronts, rears)
  @allowed_ends(team).any(
    ends => @can_be_led(
      teams[1..],
      fronts + Int(ends.front is none),
      rears + Int(ends.rear is none),
    )
  )
}

pub fn Convoy.is_unled(self) -> Bool { not @can_be_led(@team_of_each_group()) }

pub fn Convoy.crowded_lines(self) -> List<Text> {
  @riding_teams()
    .filter(team => team.size + @allowed_ends(team)[0].open() > @group_size)
    .map(team => "crowded {team.join(" ")}")
}

pub fn Convoy.unled_lines(self) -> List<Text> {
  var needs = List<Text>(), spares = List<Text>()
  for team in @riding_teams() {
    allowed = @allowed_ends(team)
    end = match allowed.map(ends => (ends.front is none, ends.rear is none)) {
      [(false, false)] => ""
      [(true, false)] => "front"
      [(false, true)] => "rear"
      [(true, true)] => "both"
      else => "either"
    }

    if end != "" { needs.push("needs {end} {team.join(" ")}") }
    for name in allowed[0].middle_of(team) {
      if @skills[name] != "plain" { spares.push("spare {name} {@skills[name]}") }
    }
  }

  needs + spares
}

// Each group's riders are given from front to rear.
pub fn Convoy.check_groups(self, groups: [List<Text>]) {
  teams = @team_of_each_group()
  expect groups.size == teams.size
  expect groups.join([]).sorted() == @skills.keys().sorted()
  for at, group in groups {
    expect 2 <= group.size <= @group_size
    (front, middle, rear) = (group[0], group[1..group.size - 1], group[group.size - 1])
    expect @can_take(front, "front") and @can_take(rear, "rear")
    ends = Ends {
      front: if @is_free(front) { none } else { front },
      rear: if @is_free(rear) { none } else { rear },
    }

    expect @allowed_ends(teams[at]).has(ends)
    free = middle.filter(name => @is_free(name))
    expect middle == ends.middle_of(teams[at]) + free
    expect free.is_empty() or groups.all(other => group.size < other.size + 2)
  }
}
