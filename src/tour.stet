// The tour, and the rules that every change to it keeps. Those changes are in this module's parts,
// and other modules can't write its fields.
part tour/phase, tour/stops, tour/roster, tour/roll_call, tour/departure, tour/saved

import bytes { Bytes }
import ./changes {
  accounts_for_nobody, adds_no_fuel, differs_only_at, keeps_bikes, keeps_sightings, keeps_skills,
}
import ./formation
import ./fuel
import ./groups { Group, GroupSize }
import ./refusal { Refusal }
import ./riders { Attendance, Bike, Reading, Rider, Sighting, Skill }
import ./route { Correction, Place, Route, Stop, moves_one_stop }
import ./teams { Team, Teams, left_without }
import ./values { Km, Name, Note }

pub const max_riders = 500

pub type Tour {
  pub readonly route: Route = Route(),
  pub readonly riders: Map<Name, Rider> = Map(),
  pub readonly group_size: GroupSize = 6,
  pub readonly phase: Phase = :idle,
  pub readonly teams: Teams = Teams(),
}
  // **The convoy is never on an unsafe leg,** whatever is done before or after it departs. That's
  // true of a new tour, and every method keeps it true.
  claim every method {
    if rides_safely(old self) { rides_safely(self) }
  }

  // **Nobody is left behind.** A roll call doesn't close while a rider is missing. It can't be
  // skipped, and nobody can be taken off the roster, to get around that.
  claim every method { leaves_nobody_behind(old self, self) }

  // The roster has just the riders that the captain has put on it.
  claim every method except [add_rider, drop_rider] {
    every name: Name { @riders.has(name) == (old @riders).has(name) }
  }

  // **Only the captain's word accounts for a rider,** so a new one has to answer too.
  claim every method except [mark] { accounts_for_nobody(old @riders, @riders) }

  // **A sighting is never made up or lost.** These three methods each claim which ones they record.
  claim every method except [mark, record_sighting, depart] {
    keeps_sightings(old @riders, @riders)
  }

  // **The convoy is where the captain said.** Only a roll call, a departure or the finish moves it,
  // and the stops that it's using are always on the route, at the km that the route gives them.
  claim every method except [open_roll_call, depart, finish, set_km] { @phase == old @phase }
  claim every method except [add_stop, remove_stop, set_pump, set_km] { @route == old @route }
  claim every method {
    if is_on_route(old self) { is_on_route(self) }
  }

  // **A leg is planned from what the captain gave,** and nothing else adds fuel, shrinks a reserve,
  // qualifies a rider or enlarges the groups.
  claim every method except [refuel, set_fuel, set_km] { adds_no_fuel(old @riders, @riders) }
  claim every method except [set_bike] { keeps_bikes(old @riders, @riders) }
  claim every method except [set_skill] { keeps_skills(old @riders, @riders) }
  claim every method except [set_group_size] { @group_size == old @group_size }

  // **Only the captain changes a team.**
  claim every method except [add_team, leave_teams, keep_groups, drop_rider] {
    @teams == old @teams
  }

  // A method that refuses changes nothing.
  claim every method {
    if fails { identical(self, old self) }
  }

spec fn nobody_is_missing(roster: Map<Name, Rider>) -> Bool {
  every _, rider in roster { rider.attendance is not :missing }
}

pub spec fn leaves_nobody_behind(before: Tour, after: Tour) -> Bool {
  keeps_roster = every name, _ in before.riders { after.riders.has(name) }
  stays = is_same_stage(before.phase, after.phase)
  calls_everyone(before, after) and match before.phase {
    :idle => after.phase is not :riding(_)
    :halted(_) => keeps_roster and (stays or nobody_is_missing(before.riders))
    :riding(_) => keeps_roster and (stays or after.phase is :halted(_))
  }
}

// At a new halt, nobody's earlier answer counts, except for a withdrawal from this tour.
spec fn calls_everyone(before: Tour, after: Tour) -> Bool {
  if after.phase is :halted(_) and not is_same_stage(before.phase, after.phase) {
    every name, rider in after.riders {
      rider.attendance is :missing
        or (before.phase is not :idle
          and rider.attendance is :withdrawn(_)
          and before.riders.get(name)?.attendance == rider.attendance)
    }
  }
}

// Whether these riders may set out on the leg. NOTES.md gives the rules in words.
spec fn is_safe(leg: Leg, roster: Map<Name, Rider>, group_size: GroupSize) -> Bool {
  nobody_is_missing(roster)
    and every name: Name {
      groups.places_of(leg.groups, name)
        == Int(roster.get(name) is some(rider) and rider.attendance is :present)
    }
    and every group in leg.groups { groups.is_small_and_led(group, roster, group_size) }
    and every _, rider in roster {
      rider.attendance is not :present or fuel.can_ride(rider, leg.to.km - leg.from.km)
    }
}

pub spec fn rides_safely(tour: Tour) -> Bool {
  :riding(leg) = tour.phase else return true
  is_safe(leg, tour.riders, tour.group_size) and formation.splits_no_team(leg.groups, tour.teams)
}

pub spec fn is_on_route(tour: Tour) -> Bool {
  tour.route.has_distinct_names() and match tour.phase {
    :idle => true
    :halted(at) => tour.route.has_place(at)
    :riding(leg) => tour.route.has_place(leg.from) and tour.route.has_place(leg.to)
  }
}

pub fn Tour.new() -> Tour {
  claim rides_safely(result) and is_on_route(result)

  Tour {}
}
