// Lemmas about the groups in src/groups.stet.
part of groups

pub proof fn places_are_distinct(groups: [Group]) {
  require every name: Name { places_of(groups, name) <= 1 }
  claim every group in groups {
    every name: Name {
      Int(group.front == name) + group.middle.count_of(name) + Int(group.rear == name)
        <= places_of(groups, name)
    }
  }

  claim every at, group in groups {
    every earlier in 0..at {
      every name: Name { not (group.has(name) and groups[earlier].has(name)) }
    }
  }

  if not groups.is_empty() {
    before = groups[..groups.size - 1]

    places_are_distinct(before)
  }
}
