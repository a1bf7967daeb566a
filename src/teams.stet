// The riders whom the captain wants kept together.
import bytes { Bytes }
import ./groups { Group, places_of }
import ./values { Name }

// Two or more different riders, in riding order.
pub type Team = List<Name>
  where it.size >= 2 and every name in it { it.count(other => other == name) == 1 }

pub proof fn names_each_once(team: Team, name: Name) { claim team.count_of(name) <= 1 }

// The oldest team is first.
pub type Teams { pub readonly all: List<Team> = [] }
  // allow(slow-guard): the teams name only riders on the roster, which has 500 at most
  claim share_no_rider(@all)

pub Teams is Bytes

pub spec fn share_no_rider(teams: [Team]) -> Bool {
  every at, team in teams {
    every earlier in 0..at {
      every name in team { not teams[earlier].has(name) }
    }
  }
}

pub fn Teams.new(all: [Team] = []) -> Teams {
  proved require share_no_rider(all)
  claim result.all == all

  Teams { all }
}

pub spec fn are_groups(teams: [Team], formed: [Group]) -> Bool {
  teams.size == formed.size
    and every at, group in formed { teams[at] == [group.front] + group.middle + [group.rear] }
}

pub fn Teams.of_groups(formed: [Group]) -> Teams {
  proved require every name: Name { places_of(formed, name) <= 1 }
  claim are_groups(result.all, formed)

  proof groups.places_are_distinct(formed)
  Teams(formed.map(group => team_of(group)))
}

fn team_of(group: Group) -> Team {
  proved require every name: Name { places_of([group], name) <= 1 }
  claim result == [group.front] + group.middle + [group.rear]

  group.in_order()
}

pub fn Teams.remove(edit self, names: [Name]) {
  claim @all == left_without(old @all, names)

  var kept = List<Team>()
  for at, team in @all {
    invariant kept == left_without(@all[..at], names)

    if Team.of(team.filter(name => not names.has(name))) is some(rest) { kept.push(rest) }
  }

  @all = kept
}

// What's left of the teams once these riders have gone. A team that's left with one rider ends.
pub spec fn left_without(teams: [Team], names: [Name]) -> [Team] {
  claim every team in result {
    every name in team {
      not names.has(name) and any was in teams { was.has(name) }
    }
  }

  claim if share_no_rider(teams) { share_no_rider(result) }

  last = teams.last() else return []
  rest = last.filter(name => not names.has(name))
  left_without(teams[..teams.size - 1], names) + if rest.size >= 2 { [rest] } else { [] }
}

// The new team's riders leave any team that they were in.
pub fn Teams.add(edit self, team: Team) {
  claim @all == left_without(old @all, team) + [team]

  @remove(team)
  @all.push(team)
}
