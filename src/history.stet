// Rules about a whole series of commands. meaning.stet says what each command does to the record,
// and these prove that the record never drifts from what the captain has said.
import ./groups
import ./meaning { phase_follows, riders_follow }
import ./protocol { Command }
import ./tour { Tour, is_on_route }
import ./values { Name }

// A command that succeeded, and the tour that it was run on.
pub spec data Event { command: Command, time: Moment, before: Tour }

// Whether these events lead from a new tour to this one, as `commands.run` is proved to run them.
// state.stet proves that every saved tour is on its route.
pub spec fn leads_to(past: [Event], tour: Tour) -> Bool {
  last = past.last() else return tour == Tour()
  leads_to(past[..past.size - 1], last.before)
    and riders_follow(last.command, last.time, last.before, tour)
    and phase_follows(last.command, last.before, tour)
    and is_on_route(last.before)
}

pub spec fn would_depart(tour: Tour, name: Name) -> Bool {
  tour.plan() returns leg and groups.places_of(leg.groups, name) > 0
}

// ## Answering the roll call

// Whether the rider has answered the latest roll call, and hasn't been reported by SEEN since.
pub spec fn has_answered(past: [Event], name: Name) -> Bool {
  last = past.last() else return false
  match last.command {
    :mark(names, :present) if names.has(name) => true
    :record_sighting(named, _) if named == name => false
    :open_roll_call(_) => false
    else => has_answered(past[..past.size - 1], name)
  }
}

pub proof fn answers_are_current(past: [Event], tour: Tour, name: Name) {
  require leads_to(past, tour)

  // **Nobody departs in a group unless they've answered since they were last reported by SEEN.**
  claim if would_depart(tour, name) { has_answered(past, name) }
  claim if tour.phase is :halted(_) and tour.riders.get(name)?.attendance == :present {
    has_answered(past, name)
  }

  if past.last() is some(last) {
    answers_are_current(past[..past.size - 1], last.before, name)
  }
}

// ## Fuel

// Whether the bike was filled or read after the last news that it had been off the planned way.
pub spec fn has_fresh_reading(past: [Event], name: Name) -> Bool {
  last = past.last() else return false
  match last.command {
    :refuel(names) if names.has(name) => true
    :set_fuel(named, _) if named == name => true
    :record_sighting(named, _) if named == name => false
    :open_roll_call(stop) if last.before.phase is :riding(leg) and leg.from.name == stop => false
    else => has_fresh_reading(past[..past.size - 1], name)
  }
}

pub proof fn fuel_is_current(past: [Event], tour: Tour, name: Name) {
  require leads_to(past, tour)

  // **No bike departs on fuel that was recorded before its rider's last SEEN,** or before the
  // convoy returned to the stop that it left.
  claim if would_depart(tour, name) { has_fresh_reading(past, name) }
  claim if tour.riders.get(name) is some(rider) and rider.fuel is not none {
    has_fresh_reading(past, name) or (tour.phase is not :halted(_) and rider.may_have_detoured)
  }

  if past.last() is some(last) { fuel_is_current(past[..past.size - 1], last.before, name) }
}
