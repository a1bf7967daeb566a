// What each command means. commands.stet is proved to do just this, so a command can't touch
// anything that it isn't given here.
import ./protocol { Command }
import ./riders { Reading, Rider, Sighting }
import ./route { Place, Route, Stop, moves_one_stop }
import ./teams { are_groups, left_without }
import ./tour { Leg, Phase, Tour }
import ./values { Km, Name }

pub spec fn riders_follow(command: Command, now: Moment, before: Tour, after: Tour) -> Bool {
  every name, rider in after.riders {
    attendance_follows(command, name, before.riders.get(name), rider, before.phase)
      and fuel_follows(command, name, before.riders.get(name), rider, before)
      and reading_follows(command, name, before.riders.get(name), rider, before)
      and detour_follows(command, name, before.riders.get(name), rider, before.phase)
      and bike_follows(command, name, before.riders.get(name), rider)
      and skill_follows(command, name, before.riders.get(name), rider)
      and sighting_follows(command, name, before.riders.get(name), rider, before.phase, now)
      and earlier_follows(command, name, before.riders.get(name), rider, before.phase)
  }
}

pub spec fn phase_follows(command: Command, before: Tour, after: Tour) -> Bool {
  match command {
    :open_roll_call(stop) =>
      after.phase is :halted(at) and at.name == stop and before.route.has_place(at)
    :depart => before.plan() returns leg
      and before.phase == :halted(leg.from)
      and after.phase == :riding(leg)
    :finish => after.phase is :idle
    :set_km(name, km) => match before.phase {
      :idle => after.phase is :idle
      :halted(at) => after.phase == :halted(moved(at, before.route, name, km))
      :riding(leg) => after.phase == :riding(Leg {
        ..leg,
        from: moved(leg.from, before.route, name, km),
        to: moved(leg.to, before.route, name, km),
      })
    }
    else => after.phase == before.phase
  }
}

// Where a place is after `KM name km`. One that's no longer on the route stays where it was.
pub spec fn moved(place: Place, before: Route, name: Name, km: Km) -> Place {
  if before.stop(name) returns stop and stop.place() == place { Place { name, km } } else { place }
}

pub spec fn setup_follows(command: Command, before: Tour, after: Tour) -> Bool {
  route_follows(command, before.route, after.route)
    and (if command is :remove_stop(name) { before.can_remove(name) })
    and after.group_size
      == (if command is :set_group_size(size) { size } else { before.group_size })
    and (if command is :add_rider(name, _, _) { after.riders.has(name) })
    and every name, _ in before.riders { after.riders.has(name) == (command != :drop_rider(name)) }
}

pub spec fn teams_follow(command: Command, before: Tour, after: Tour) -> Bool {
  match command {
    :add_team(team) => after.teams.all == left_without(before.teams.all, team) + [team]
    :leave_teams(names) => after.teams.all == left_without(before.teams.all, names)
    :drop_rider(name) => after.teams.all == left_without(before.teams.all, [name])
    :keep_groups => before.plan() returns leg and are_groups(after.teams.all, leg.groups)
    else => after.teams == before.teams
  }
}

spec fn route_follows(command: Command, before: Route, after: Route) -> Bool {
  match command {
    :add_stop(stop) => is_permutation(after.stops, before.stops + [stop])
    :remove_stop(name) => if before.has_distinct_names() {
      every stop: Stop {
        after.stops.has(stop) == (before.stops.has(stop) and stop.name != name)
      }
    }
    :set_pump(name, has_fuel) => if before.has_distinct_names() {
      after.stops.size == before.stops.size and every at, stop in before.stops {
        after.stops[at] == if stop.name == name { Stop { ..stop, has_fuel } } else { stop }
      }
    }
    :set_km(name, km) => if before.has_distinct_names() { moves_one_stop(before, after, name, km) }
    else => after == before
  }
}

// Each of the rest is about one part of a rider's record. `was` is the record before the command,
// and is none for a new rider.

spec fn attendance_follows(
  command: Command,
  name: Name,
  was: Rider?,
  rider: Rider,
  phase: Phase,
) -> Bool {
  match command {
    :mark(names, attendance) if names.has(name) => rider.attendance == attendance
    :add_rider(named, _, _) if named == name => rider.attendance is :missing
    :record_sighting(named, _)
      if named == name and phase is :halted(_) and was?.attendance == :present =>
        rider.attendance is :missing
    :open_roll_call(_) if phase is :idle or was?.attendance is not some(:withdrawn(_)) =>
      rider.attendance is :missing
    else => was?.attendance == rider.attendance
  }
}

spec fn is_at_pump(tour: Tour) -> Bool {
  tour.phase is :halted(at)
    and any stop in tour.route.stops { stop.name == at.name and stop.has_fuel }
}

spec fn fuel_follows(
  command: Command,
  name: Name,
  was: Rider?,
  rider: Rider,
  before: Tour,
) -> Bool {
  match command {
    :refuel(names) if names.has(name) =>
      rider.attendance is :present and is_at_pump(before) and rider.fuel == rider.bike.range
    :set_fuel(named, km) if named == name => rider.attendance is :present and rider.fuel == km
    :add_rider(named, _, _) | :set_bike(named, _) if named == name => rider.fuel is none
    :mark(names, attendance) if names.has(name) and attendance is not :present => rider.fuel is none
    :record_sighting(named, _) if named == name and before.phase is not :riding(_) =>
      rider.fuel is none
    :open_roll_call(stop) =>
      before.route.stop(stop) returns at and fuel_follows_roll_call(at, was, rider, before.phase)
    :set_km(stop, km) => fuel_follows_correction(stop, km, was, rider, before)
    else => rider.fuel == was?.fuel
  }
}

// A bike has the fuel that it left with, less the distance ridden. That's unknown at the start of a
// tour, back at the stop that the convoy left, and after a SEEN on the leg.
spec fn fuel_follows_roll_call(at: Stop, was: Rider?, rider: Rider, phase: Phase) -> Bool {
  is_unknown = rider.fuel is none
  :riding(leg) = phase else return is_unknown
  left_with = was?.fuel else return is_unknown
  ridden = at.km - leg.from.km
  if ridden <= 0 or was?.may_have_detoured == true { return is_unknown }
  has_fuel_left(rider, left_with - ridden)
}

// During a tour, known fuel becomes the last REFUEL or GAUGE, less the corrected distance from
// there to the latest halt.
spec fn fuel_follows_correction(
  stop: Name,
  km: Km,
  was: Rider?,
  rider: Rider,
  before: Tour,
) -> Bool {
  is_unchanged = rider.fuel == was?.fuel
  halt = before.phase.latest_halt() else return is_unchanged
  counted = was?.fuel else return is_unchanged
  match was?.last_reading {
    some(reading) if not reading.was_stop_removed =>
      has_fuel_left(rider, recounted(reading, halt, before.route, stop, km))

    // Only an older save has a reading whose stop was removed, or none. Its fuel never rises.
    some(reading) =>
      has_fuel_left(rider, min(counted, recounted(reading, halt, before.route, stop, km)))
    none => if rider.fuel is some(now) { now <= counted }
  }
}

// What's left of a reading at `halt`, after `KM stop km`.
spec fn recounted(reading: Reading, halt: Place, before: Route, stop: Name, km: Km) -> Int {
  reading.fuel - (moved(halt, before, stop, km).km - moved(reading.at, before, stop, km).km)
}

// Fuel that would be below zero is unknown.
spec fn has_fuel_left(rider: Rider, left: Int) -> Bool {
  if rider.fuel is some(fuel) { fuel == left } else { left < 0 }
}

// A reading only matters while the fuel is known.
spec fn reading_follows(
  command: Command,
  name: Name,
  was: Rider?,
  rider: Rider,
  before: Tour,
) -> Bool {
  fuel = rider.fuel else return true
  is_read_here = before.phase is :halted(at) and rider.last_reading == Reading { at, fuel }
  match command {
    :refuel(names) if names.has(name) => is_read_here
    :set_fuel(named, _) if named == name => is_read_here
    :set_km(stop, km)
      if before.phase is not :idle and was?.last_reading is some(reading) => rider.last_reading
        == Reading { ..reading, at: moved(reading.at, before.route, stop, km) }
    else => rider.last_reading == was?.last_reading
  }
}

spec fn detour_follows(
  command: Command,
  name: Name,
  was: Rider?,
  rider: Rider,
  phase: Phase,
) -> Bool {
  rider.may_have_detoured == match command {
    :record_sighting(named, _) if named == name and phase is :riding(_) => true
    :open_roll_call(_) => false
    else => was?.may_have_detoured == true
  }
}

spec fn bike_follows(command: Command, name: Name, was: Rider?, rider: Rider) -> Bool {
  match command {
    :add_rider(named, bike, _) | :set_bike(named, bike) if named == name => rider.bike == bike
    else => was?.bike == rider.bike
  }
}

spec fn skill_follows(command: Command, name: Name, was: Rider?, rider: Rider) -> Bool {
  match command {
    :add_rider(named, _, skill) | :set_skill(named, skill) if named == name => rider.skill == skill
    else => was?.skill == rider.skill
  }
}

spec fn sighting_follows(
  command: Command,
  name: Name,
  was: Rider?,
  rider: Rider,
  phase: Phase,
  now: Moment,
) -> Bool {
  is_seen_here = phase is :halted(at) and rider.last_seen == Sighting { place: at.name, time: now }
  match command {
    :record_sighting(named, place) if named == name => rider.last_seen
      == Sighting { place, time: now }
    :mark(names, :present) if names.has(name) => is_seen_here
    :depart if rider.attendance is :present => is_seen_here
    else => rider.last_seen == was?.last_seen
  }
}

spec fn earlier_follows(
  command: Command,
  name: Name,
  was: Rider?,
  rider: Rider,
  phase: Phase,
) -> Bool {
  is_answer = rider.is_seen_at_roll_call
  was_answer = was?.is_seen_at_roll_call == true
  match command {
    :mark(names, :present) if names.has(name) => is_answer
      and rider.seen_earlier == if was_answer { was?.seen_earlier } else { was?.last_seen }
    :record_sighting(named, _) if named == name => not is_answer and rider.seen_earlier is none
    :depart if rider.attendance is :present => not is_answer and rider.seen_earlier is none
    :open_roll_call(_) if phase is :idle => not is_answer and rider.seen_earlier is none
    :open_roll_call(_) => not is_answer and rider.seen_earlier == was?.seen_earlier
    else => is_answer == was_answer and rider.seen_earlier == was?.seen_earlier
  }
}
