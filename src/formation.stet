// Forms the convoy's groups around its teams. README.md gives the rules in words.
import ./crews { Crew }
import ./groups { Group, GroupSize }
import ./refusal { Refusal }
import ./riders { Rider }
import ./teams { Teams }
import ./values { Name }

pub fn form(convoy: Map<Name, Rider>, club_teams: Teams, size: GroupSize) -> List<Group> {
  without_teams = groups.form(convoy, size)  // Its refusal comes before those about teams.
  present = crews_in(convoy, club_teams)
  if present.is_empty() { without_teams } else { form_around(present, convoy, size) }
}

// A rider with no teammate present is free, and so is in no crew.
fn crews_in(convoy: Map<Name, Rider>, club_teams: Teams) -> List<Crew> {
  var present = List<Crew>()
  for team in club_teams.all {
    members = team.filter(name => convoy.has(name))
    if members.size >= 2 { present.push(Crew(members, convoy)) }
  }

  present
}

fn form_around(present: [Crew], convoy: Map<Name, Rider>, size: GroupSize) -> List<Group> {
  crowded = present.filter(crew => crew.middle.size + 2 > size)
  if not crowded.is_empty() { fail Refusal.crowded(crowded, size) }

  teamed = Set.of(present.flat_map(crew => crew.riders))
  free = groups.sort_by_skill(convoy.filter((name, _) => not teamed.has(name)))
  var all = present + List.filled(max(convoy.size.ceil_div(size) - present.size, 0), Crew {})
  switch_ends(edit all, free.rear.size + free.both.size)
  lineup =
    groups.line_up(free, open_fronts(all), open_rears(all)) else fail Refusal.unled(present, convoy)

  var formed = fill_ends(all, lineup.fronts, lineup.rears)
  fill_middles(edit formed, lineup.others)
  formed
}

fn open_fronts(all: [Crew]) -> Size { all.count(crew => crew.front is none) }

fn open_rears(all: [Crew]) -> Size { all.count(crew => crew.rear is none) }

// Moves a crew's only qualified rider to its rear, for as long as there are more open rears than
// free riders who can take one.
fn switch_ends(edit all: List<Crew>, sweepers: Int) {
  for at in reverse 0..all.size {
    if all[at].can_switch and open_rears(all) > sweepers { all[at].switch_to_rear() }
  }
}

fn fill_ends(all: [Crew], fronts: [Name], rears: [Name]) -> List<Group> {
  var formed = List<Group>(), led = 0, swept = 0
  for crew in all {
    formed.push(Group {
      front: crew.front else fronts[led],
      middle: crew.middle,
      rear: crew.rear else rears[swept],
    })

    if crew.front is none { led += 1 }
    if crew.rear is none { swept += 1 }
  }

  formed
}

// Each rider joins the smallest group, behind those who are in its middle already.
fn fill_middles(edit formed: List<Group>, others: [Name]) {
  for name in others {
    smallest = formed.find_min_by(group => group.middle.size) else panic("a team has a group")
    formed[smallest].middle.push(name)
  }
}
