// Forms the convoy's groups around its teams. README.md gives the rules in words.
part proofs/formation

import ./crews { Crew, can_lead, can_sweep }
import ./groups { Group, GroupSize, Lineup, Pools, places_of }
import ./refusal { Refusal }
import ./riders { Rider }
import ./teams { Team, Teams }
import ./values { Name }

// Every rider has one place in a small, well-led group, and nobody else has any.
pub spec fn places_everyone(formed: [Group], convoy: Map<Name, Rider>, size: GroupSize) -> Bool {
  every name: Name { places_of(formed, name) == Int(convoy.has(name)) }
    and every group in formed { groups.is_small_and_led(group, convoy, size) }
}

// The present riders of each team that has two or more of them, oldest first.
pub spec fn riding_teams(all_teams: [Team], convoy: Map<Name, Rider>) -> [[Name]] {
  last = all_teams.last() else return []
  members = last.filter(name => convoy.has(name))
  riding_teams(all_teams[..all_teams.size - 1], convoy)
    + if members.size >= 2 { [members] } else { [] }
}

// Whether the first team is in the first group, the second in the second, and so on.
pub spec fn gives_each_a_group(formed: [Group], riding: [[Name]]) -> Bool {
  riding.size <= formed.size and every at, team in riding {
    every name in team { formed[at].has(name) }
  }
}

// Whether there are enough qualified riders, and some grouping suits the teams.
pub spec fn is_possible(convoy: Map<Name, Rider>, club_teams: Teams, size: GroupSize) -> Bool {
  opaque
  riding = riding_teams(club_teams.all, convoy)
  groups.has_enough_qualified(convoy, size)
    and (riding.is_empty() or any formed: List<Group> {
      places_everyone(formed, convoy, size) and gives_each_a_group(formed, riding)
    })
}

// Whether no two teammates are in different groups.
pub spec fn splits_no_team(formed: [Group], club_teams: Teams) -> Bool {
  opaque
  every team in club_teams.all { is_together(formed, team) }
}

spec fn is_together(formed: [Group], team: [Name]) -> Bool {
  every at, group in formed {
    every other_at, other in formed {
      if any name in team { group.has(name) } and any mate in team { other.has(mate) } {
        at == other_at
      }
    }
  }
}

pub fn form(convoy: Map<Name, Rider>, club_teams: Teams, size: GroupSize) -> List<Group> {
  // **With teams too, everyone is in one small, well-led group.**
  claim if succeeds { places_everyone(result, convoy, size) }

  // **Teammates who are present ride together,** and each team has its own group, oldest first.
  claim if succeeds {
    gives_each_a_group(result, riding_teams(club_teams.all, convoy))
  }

  claim if succeeds { splits_no_team(result, club_teams) } by {
    if succeeds { own_groups_split_no_team(result, convoy, club_teams) }
  }

  // There are more groups than teams only if the convoy wouldn't fit otherwise.
  claim if succeeds {
    result.size == max(riding_teams(club_teams.all, convoy).size, convoy.size.ceil_div(size))
  }

  // If everyone is free, the teams make no difference.
  claim if succeeds and riding_teams(club_teams.all, convoy).is_empty() {
    result == groups.form(convoy, size)
  }

  // **It's refused because of teams only if no grouping at all would do.**
  claim succeeds == is_possible(convoy, club_teams, size)

  without_teams = groups.form(convoy, size)  // Its refusal comes before those about teams.
  present = crews_in(convoy, club_teams)
  if present.is_empty() { without_teams } else { form_around(present, convoy, size) }
}

spec fn riders_of(crews: [Crew]) -> [[Name]] { crews.map(crew => crew.riders) }

spec fn places_in(crews: [Crew], name: Name) -> Int { crews.sum(crew => crew.places_of(name)) }

spec fn are_crews_of(crews: [Crew], convoy: Map<Name, Rider>) -> Bool {
  every name: Name { places_in(crews, name) <= Int(convoy.has(name)) }
    and every name: Name {
      places_in(crews, name) == Int(any crew in crews { crew.riders.has(name) })
    }
    and every crew in crews {
      crew.has_qualified_ends(convoy)
        and crew.lacks_only_what_it_must(convoy)
        and every name: Name { crew.places_of(name) == Int(crew.riders.has(name)) }
    }
}

// A rider with no teammate present is free, and so is in no crew.
fn crews_in(convoy: Map<Name, Rider>, club_teams: Teams) -> List<Crew> {
  claim riders_of(result) == riding_teams(club_teams.all, convoy)
  claim are_crews_of(result, convoy)

  var present = List<Crew>()
  for at, team in club_teams.all {
    invariant riders_of(present) == riding_teams(club_teams.all[..at], convoy)
    invariant every later in at..club_teams.all.size {
      every name in club_teams.all[later] { places_in(present, name) == 0 }
    }

    invariant are_crews_of(present, convoy)

    members = team.filter(name => convoy.has(name))
    prove every name: Name { team.count_of(name) <= 1 } by { teams.names_each_once(team, name) }
    prove every name: Name {
      members.count_of(name) == Int(team.has(name) and convoy.has(name))
    }

    if members.size >= 2 { present.push(Crew(members, convoy)) }
  }

  present
}

// Gives each crew a group, adds any more that the convoy needs, and shares out the free riders.
fn form_around(present: [Crew], convoy: Map<Name, Rider>, size: GroupSize) -> List<Group> {
  proved require are_crews_of(present, convoy)
  claim if succeeds { places_everyone(result, convoy, size) }
  claim if succeeds { gives_each_a_group(result, riders_of(present)) }
  claim if succeeds { result.size == max(present.size, convoy.size.ceil_div(size)) }
  claim if fails { has_no_grouping(present, convoy, size) } by {
    crowded_crew_has_no_grouping(present, convoy, size)
  }

  crowded = present.filter(crew => crew.middle.size + 2 > size)
  if not crowded.is_empty() { fail Refusal.crowded(crowded, size) }

  // Each group that the convoy needs beyond its teams begins as an empty crew.
  free = free_riders(present, convoy)
  var crews = present + List.filled(max(convoy.size.ceil_div(size) - present.size, 0), Crew {})
  proof padding_changes_nothing(present, crews, free, convoy)
  proof shortage_has_no_grouping(present, crews, free, convoy, size)

  // Free riders take the ends that are open.
  switch_ends(edit crews, free.rear.size + free.both.size)
  lineup = groups.line_up(free, open_fronts(crews), open_rears(crews))
    else fail Refusal.unled(present, convoy)
  var formed = fill_ends(crews, lineup.fronts, lineup.rears)
  proof filled_ends_are_sound(present, crews, lineup, formed, free, convoy, size)

  // The rest of them ride in the middles.
  fill_middles(edit formed, lineup.others)
  proof even_groups_are_small(formed, convoy, size)
  formed
}

spec fn are_free(free: Pools, crews: [Crew], convoy: Map<Name, Rider>) -> Bool {
  every name: Name {
    free.count_of(name) + places_in(crews, name) == Int(convoy.has(name))
  }
    and every name: Name {
      if free.count_of(name) > 0 {
        can_lead(convoy, name) == (free.front.has(name) or free.both.has(name))
          and can_sweep(convoy, name) == (free.rear.has(name) or free.both.has(name))
      }
    }
}

fn free_riders(present: [Crew], convoy: Map<Name, Rider>) -> Pools {
  proved require are_crews_of(present, convoy)
  claim are_free(result, present, convoy)

  teamed = Set.of(present.flat_map(crew => crew.riders))
  others = convoy.filter((name, _) => not teamed.has(name))
  proof others_sort_into_free_pools(others, present, convoy)
  groups.sort_by_skill(others)
}

fn open_fronts(crews: [Crew]) -> Size { crews.count(crew => crew.front is none) }

fn open_rears(crews: [Crew]) -> Size { crews.count(crew => crew.rear is none) }

// The rears that would still be open if every crew switched that can.
spec fn unswept(crews: [Crew]) -> Int {
  crews.count(crew => crew.rear is none and not crew.can_switch)
}

spec fn is_same_or_switched(crew: Crew, was: Crew) -> Bool {
  crew == was
    or (was.can_switch and crew == Crew { ..was, front: none, rear: was.front, can_switch: false })
}

// Moves a crew's only qualified rider to its rear, for as long as there are more open rears than
// free riders who can take one.
fn switch_ends(edit crews: List<Crew>, sweepers: Int) {
  proved require every crew in crews {
    if crew.can_switch { crew.front is not none and crew.rear is none }
  }

  claim crews.size == old crews.size
    and every at, crew in crews { is_same_or_switched(crew, (old crews)[at]) }
  claim every name: Name { places_in(crews, name) == places_in(old crews, name) }
  claim open_fronts(crews) + open_rears(crews) == open_fronts(old crews) + open_rears(old crews)
  claim open_rears(crews) == min(open_rears(old crews), max(sweepers, unswept(old crews)))

  for at in reverse 0..crews.size {
    invariant crews.size == old crews.size and every i in 0..at { crews[i] == (old crews)[i] }
    invariant every i, crew in crews { is_same_or_switched(crew, (old crews)[i]) }
    invariant every name: Name { places_in(crews, name) == places_in(old crews, name) }
    invariant open_fronts(crews) + open_rears(crews)
      == open_fronts(old crews) + open_rears(old crews)
    invariant open_rears(crews) == min(
      open_rears(old crews),
      max(sweepers, open_rears((old crews)[..at]) + unswept((old crews)[at..])),
    )

    if crews[at].can_switch and open_rears(crews) > sweepers { crews[at].switch_to_rear() }
  }
}

// Whether each group is its crew, with one of these riders at each end that was open.
spec fn has_filled_ends(formed: [Group], crews: [Crew], fronts: [Name], rears: [Name]) -> Bool {
  formed.size == crews.size and every at, group in formed {
    group.middle == crews[at].middle
      and (if crews[at].front is some(front) {
        group.front == front
      } else {
        fronts.has(group.front)
      })
      and (if crews[at].rear is some(rear) { group.rear == rear } else { rears.has(group.rear) })
  }
}

// Hands the free front and rear riders to the crews that lack them, in order.
fn fill_ends(crews: [Crew], fronts: [Name], rears: [Name]) -> List<Group> {
  proved require fronts.size == open_fronts(crews) and rears.size == open_rears(crews)
  claim has_filled_ends(result, crews, fronts, rears)
  claim every name: Name {
    places_of(result, name) == places_in(crews, name) + fronts.count_of(name) + rears.count_of(name)
  }

  var formed = List<Group>(), led = 0, swept = 0
  for at, crew in crews {
    invariant led == open_fronts(crews[..at]) and swept == open_rears(crews[..at])
    invariant led <= fronts.size and swept <= rears.size
    invariant every name: Name {
      places_of(formed, name)
        == places_in(crews[..at], name)
          + fronts[..led].count_of(name)
          + rears[..swept].count_of(name)
    }

    formed.push(Group {
      front: crew.front else fronts[led],
      middle: crew.middle,
      rear: crew.rear else rears[swept],
    })

    if crew.front is none { led += 1 }
    if crew.rear is none { swept += 1 }
  }

  formed
}

// Each rider joins the smallest group, behind those who are in its middle already.
fn fill_middles(edit formed: List<Group>, others: [Name]) {
  claim formed.size == old formed.size and every at, group in formed {
    group.front == (old formed)[at].front
      and group.rear == (old formed)[at].rear
      and every name in (old formed)[at].middle { group.middle.has(name) }
  }

  claim every name: Name {
    places_of(formed, name) == places_of(old formed, name) + others.count_of(name)
  }

  // No group that has grown is two or more larger than another.
  claim every at, group in formed {
    group.middle.size == (old formed)[at].middle.size
      or every other in formed { group.middle.size <= other.middle.size + 1 }
  }

  for rider in others {
    smallest = formed.find_min_by(group => group.middle.size) else panic("a team has a group")
    formed[smallest].middle.push(rider)
  }
}
