// The words that claims use to compare the roster before a change with the roster after it.
import ./riders { Rider }
import ./values { Name }

// Anyone who is accounted for now was accounted for before, and in the same way.
pub spec fn accounts_for_nobody(before: Map<Name, Rider>, after: Map<Name, Rider>) -> Bool {
  every name, rider in after {
    rider.attendance is :missing or before.get(name)?.attendance == rider.attendance
  }
}

// Everyone has the last sighting that they had, and a new rider has none.
pub spec fn keeps_sightings(before: Map<Name, Rider>, after: Map<Name, Rider>) -> Bool {
  every name, rider in after { rider.last_seen == before.get(name)?.last_seen }
}

// No bike's recorded fuel has gone up, and no unknown fuel has become known.
pub spec fn adds_no_fuel(before: Map<Name, Rider>, after: Map<Name, Rider>) -> Bool {
  every name, rider in after {
    if rider.fuel is some(now) { before.get(name)?.fuel is some(was) and now <= was }
  }
}

// Everyone who is on both rosters has the same range and reserve.
pub spec fn keeps_bikes(before: Map<Name, Rider>, after: Map<Name, Rider>) -> Bool {
  every name, rider in after {
    if before.get(name) is some(was) { rider.bike == was.bike }
  }
}

pub spec fn keeps_skills(before: Map<Name, Rider>, after: Map<Name, Rider>) -> Bool {
  every name, rider in after {
    if before.get(name) is some(was) { rider.skill == was.skill }
  }
}

pub spec fn differs_only_at(before: Map<Name, Rider>, after: Map<Name, Rider>, name: Name) -> Bool {
  every other: Name { other == name or after.get(other) == before.get(other) }
}
