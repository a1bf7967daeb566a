// Lemmas for the claims in src/formation.stet.
part of formation

spec fn suits(formed: [Group], present: [Crew], convoy: Map<Name, Rider>, size: GroupSize) -> Bool {
  places_everyone(formed, convoy, size) and gives_each_a_group(formed, riders_of(present))
}

spec fn has_no_grouping(present: [Crew], convoy: Map<Name, Rider>, size: GroupSize) -> Bool {
  opaque
  every formed: List<Group> { not suits(formed, present, convoy, size) }
}

proof fn own_groups_split_no_team(formed: [Group], convoy: Map<Name, Rider>, club_teams: Teams) {
  require every name: Name { places_of(formed, name) == Int(convoy.has(name)) }
  require gives_each_a_group(formed, riding_teams(club_teams.all, convoy))
  claim splits_no_team(formed, club_teams)

  groups.places_are_distinct(formed)
  prove every at, team in club_teams.all { is_together(formed, team) } by {
    teammates_ride_as_a_team(club_teams.all, convoy, at)
  }
}

proof fn teammates_ride_as_a_team(all_teams: [Team], convoy: Map<Name, Rider>, at: Int) {
  require 0 <= at < all_teams.size
  claim every name in all_teams[at] {
    every mate in all_teams[at] {
      if name != mate and convoy.has(name) and convoy.has(mate) {
        any riding in riding_teams(all_teams, convoy) { riding.has(name) and riding.has(mate) }
      }
    }
  }

  if at < all_teams.size - 1 {
    teammates_ride_as_a_team(all_teams[..all_teams.size - 1], convoy, at)
  }
}

// ## The groups that are formed

proof fn others_sort_into_free_pools(
  others: Map<Name, Rider>,
  present: [Crew],
  convoy: Map<Name, Rider>,
) {
  require every name: Name {
    Int(others.has(name)) + places_in(present, name) == Int(convoy.has(name))
  }

  require every name: Name {
    if others.has(name) { others.get(name) == convoy.get(name) }
  }

  claim are_free(groups.sort_by_skill(others), present, convoy)
}

spec fn is_padded(crews: [Crew], present: [Crew]) -> Bool {
  present.size <= crews.size and every at, crew in crews {
    crew == if at < present.size { present[at] } else { Crew {} }
  }
}

proof fn padding_changes_nothing(
  present: [Crew],
  crews: [Crew],
  free: Pools,
  convoy: Map<Name, Rider>,
) {
  require is_padded(crews, present), are_crews_of(present, convoy), are_free(free, present, convoy)
  claim are_crews_of(crews, convoy)
  claim are_free(free, crews, convoy)
}

// Once the ends are filled, all that's left is to find places for the lineup's other riders.
proof fn filled_ends_are_sound(
  present: [Crew],
  crews: [Crew],
  lineup: Lineup,
  formed: [Group],
  free: Pools,
  convoy: Map<Name, Rider>,
  size: GroupSize,
) {
  require are_crews_of(present, convoy), are_free(free, present, convoy)
  require every crew in present { crew.middle.size + 2 <= size }
  require present.size <= crews.size and every at, crew in crews {
    is_same_or_switched(crew, if at < present.size { present[at] } else { Crew {} })
  }

  require every name in lineup.fronts { free.front.has(name) or free.both.has(name) }
  require every name in lineup.rears { free.rear.has(name) or free.both.has(name) }
  require has_filled_ends(formed, crews, lineup.fronts, lineup.rears)
  claim every group in formed { groups.is_small_and_led(group, convoy, size) }
  claim gives_each_a_group(formed, riders_of(present))

  prove every crew in crews {
    crew.has_qualified_ends(convoy) and crew.middle.size + 2 <= size
  }

  // An end that isn't its crew's goes to a free rider who is qualified for it.
  prove every name in lineup.fronts { can_lead(convoy, name) }
  prove every name in lineup.rears { can_sweep(convoy, name) }
}

spec fn everyone_in(formed: [Group]) -> [Name] {
  claim every name: Name { result.count_of(name) == places_of(formed, name) }
  claim result.size == formed.sum(group => group.middle.size + 2)

  last = formed.last() else return []
  everyone_in(formed[..formed.size - 1]) + [last.front] + last.middle + [last.rear]
}

proof fn fewer_of_each_is_fewer(some_names: [Name], names: [Name]) {
  require every name: Name { some_names.count_of(name) <= names.count_of(name) }
  claim some_names.size <= names.size

  if some_names.last() is some(last) {
    if names.find_where(name => name == last) is some(at) {
      fewer_of_each_is_fewer(some_names[..some_names.size - 1], names.without(at))
    }
  }
}

proof fn sizes_add_up(formed: [Group], convoy: Map<Name, Rider>) {
  require every name: Name { places_of(formed, name) == Int(convoy.has(name)) }
  claim formed.sum(group => group.middle.size + 2) == convoy.size

  prove every name: Name { convoy.keys().count_of(name) == Int(convoy.has(name)) }

  fewer_of_each_is_fewer(everyone_in(formed), convoy.keys())
  fewer_of_each_is_fewer(convoy.keys(), everyone_in(formed))
}

proof fn full_groups_add_up(formed: [Group], size: Int) {
  claim if every group in formed { group.middle.size + 2 >= size } {
    formed.sum(group => group.middle.size + 2)
      >= formed.size * size + Int(any group in formed { group.middle.size + 2 > size })
  }

  if not formed.is_empty() { full_groups_add_up(formed[..formed.size - 1], size) }
}

// If a group had grown too large, all the others would be full, and there aren't that many riders.
proof fn even_groups_are_small(formed: [Group], convoy: Map<Name, Rider>, size: GroupSize) {
  require every name: Name { places_of(formed, name) == Int(convoy.has(name)) }
  require formed.size >= convoy.size.ceil_div(size)
  require every group in formed {
    group.middle.size + 2 <= size
      or every other in formed { group.middle.size <= other.middle.size + 1 }
  }

  claim every group in formed { group.middle.size + 2 <= size }

  sizes_add_up(formed, convoy)
  full_groups_add_up(formed, size)
}

// ## Why no other grouping would do

// The ends of a group that aren't its crew's.
spec fn borrowed_ends(group: Group, crew: Crew) -> [Name] {
  (if crew.riders.has(group.front) { [] } else { [group.front] })
    + (if crew.riders.has(group.rear) { [] } else { [group.rear] })
}

proof fn crew_fits_its_group(crew: Crew, group: Group, convoy: Map<Name, Rider>, size: GroupSize) {
  require crew.has_qualified_ends(convoy),
    crew.lacks_only_what_it_must(convoy),
    groups.is_small_and_led(group, convoy, size)
  require every name: Name { crew.places_of(name) == Int(crew.riders.has(name)) }
  require group.front != group.rear, every name in crew.riders { group.has(name) }
  claim crew.middle.size + 2 <= size

  front: [Name] = if crew.front is some(name) { [name] } else { [] }
  rear: [Name] = if crew.rear is some(name) { [name] } else { [] }
  borrowed = borrowed_ends(group, crew)
  prove front.size + rear.size + borrowed.size >= 2
  prove every name: Name {
    (front + crew.middle + rear).count_of(name) == crew.places_of(name)
  }

  fewer_of_each_is_fewer(
    front + crew.middle + rear + borrowed,
    [group.front] + group.middle + [group.rear],
  )
}

proof fn crews_fit(present: [Crew], formed: [Group], convoy: Map<Name, Rider>, size: GroupSize) {
  require are_crews_of(present, convoy)
  require places_everyone(formed, convoy, size), gives_each_a_group(formed, riders_of(present))
  claim every crew in present { crew.middle.size + 2 <= size }

  prove every at, crew in present { crew.middle.size + 2 <= size } by {
    crew_fits_its_group(crew, formed[at], convoy, size)
  }
}

proof fn crowded_crew_has_no_grouping(present: [Crew], convoy: Map<Name, Rider>, size: GroupSize) {
  require are_crews_of(present, convoy)
  claim if any crew in present { crew.middle.size + 2 > size } {
    has_no_grouping(present, convoy, size)
  }

  if any crew in present { crew.middle.size + 2 > size } {
    prove every formed: List<Group> { not suits(formed, present, convoy, size) } by {
      if suits(formed, present, convoy, size) { crews_fit(present, formed, convoy, size) }
    }
  }
}

// The front and rear riders who come from a pool.
spec fn ends_from(pool: [Name], formed: [Group]) -> [Name] {
  claim every name: Name {
    result.count_of(name) <= if pool.has(name) { places_of(formed, name) } else { 0 }
  }

  last = formed.last() else return []
  ends_from(pool, formed[..formed.size - 1])
    + (if pool.has(last.front) { [last.front] } else { [] })
    + (if pool.has(last.rear) { [last.rear] } else { [] })
}

// If each crew's group takes `wanted` ends from a pool, the pool has that many riders in all.
proof fn pool_covers(pool: [Name], crews: [Crew], formed: [Group], wanted: fn(Crew) -> Int) {
  require every name: Name { places_of(formed, name) <= 1 }
  require crews.size <= formed.size
  require every at, crew in crews {
    wanted(crew) <= Int(pool.has(formed[at].front)) + Int(pool.has(formed[at].rear))
  }

  decreases formed.size
  claim crews.sum(wanted) <= ends_from(pool, formed).size <= pool.size

  fewer_of_each_is_fewer(ends_from(pool, formed), pool)
  if not formed.is_empty() {
    pool_covers(pool, crews[..min(crews.size, formed.size - 1)], formed[..formed.size - 1], wanted)
  }
}

spec fn can_fill_open_ends(free: Pools, crews: [Crew]) -> Bool {
  fronts = crews.count(crew => crew.front is none)
  rears = crews.count(crew => crew.rear is none)
  fronts <= free.front.size + free.both.size
    and unswept(crews) <= free.rear.size + free.both.size
    and fronts + rears <= free.front.size + free.rear.size + free.both.size
}

proof fn outsiders_are_free(
  crews: [Crew],
  formed: [Group],
  convoy: Map<Name, Rider>,
  at: Int,
  name: Name,
) {
  require are_crews_of(crews, convoy), gives_each_a_group(formed, riders_of(crews))
  require every other: Name { places_of(formed, other) <= 1 }
  require 0 <= at < crews.size, formed[at].has(name)
  claim crews[at].riders.has(name) or places_in(crews, name) == 0

  groups.places_are_distinct(formed)
}

proof fn grouping_needs_free_ends(
  crews: [Crew],
  formed: [Group],
  free: Pools,
  convoy: Map<Name, Rider>,
  size: GroupSize,
) {
  require are_crews_of(crews, convoy), are_free(free, crews, convoy)
  require places_everyone(formed, convoy, size), gives_each_a_group(formed, riders_of(crews))
  claim can_fill_open_ends(free, crews)

  leaders = free.front + free.both
  sweepers = free.rear + free.both

  prove every at, crew in crews {
    (if crew.front is none { leaders.has(formed[at].front) })
      and (if crew.rear is none {
        sweepers.has(formed[at].rear)
          or (crew.can_switch and crew.front is not none and leaders.has(formed[at].front))
      })
  } by {
    outsiders_are_free(crews, formed, convoy, at, formed[at].front)
    outsiders_are_free(crews, formed, convoy, at, formed[at].rear)
    prove can_lead(convoy, formed[at].front) and can_sweep(convoy, formed[at].rear)
  }

  pool_covers(leaders, crews, formed, crew => Int(crew.front is none))
  pool_covers(sweepers, crews, formed, crew => Int(crew.rear is none and not crew.can_switch))
  pool_covers(
    leaders + free.rear,
    crews,
    formed,
    crew => Int(crew.front is none) + Int(crew.rear is none),
  )
}

proof fn grouping_has_room(formed: [Group], convoy: Map<Name, Rider>, size: GroupSize) {
  require places_everyone(formed, convoy, size)
  claim formed.size >= convoy.size.ceil_div(size)

  sizes_add_up(formed, convoy)
}

proof fn shortage_has_no_grouping(
  present: [Crew],
  crews: [Crew],
  free: Pools,
  convoy: Map<Name, Rider>,
  size: GroupSize,
) {
  require is_padded(crews, present), crews.size == max(present.size, convoy.size.ceil_div(size))
  require are_crews_of(crews, convoy), are_free(free, crews, convoy)
  claim can_fill_open_ends(free, crews) or has_no_grouping(present, convoy, size)

  prove every formed: List<Group> {
    can_fill_open_ends(free, crews) or not suits(formed, present, convoy, size)
  } by {
    if suits(formed, present, convoy, size) {
      grouping_has_room(formed, convoy, size)
      grouping_needs_free_ends(crews, formed, free, convoy, size)
    }
  }
}
