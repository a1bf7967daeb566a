// Rules about a whole series of commands. meaning.stet says what each command does to the record,
// and these prove that the record never drifts from what the captain has said.
part proofs/history

import ./groups
import ./meaning { moved, phase_follows, riders_follow, setup_follows }
import ./protocol { Command }
import ./riders { Sighting }
import ./route { Place, Route, moves_one_stop }
import ./tour { Tour, is_on_route, leaves_nobody_behind, rides_safely }
import ./values { Km, Name }

// A command that succeeded, and the tour that it was run on.
pub spec data Event { command: Command, time: Moment, before: Tour }

// Whether the event leaves this tour, as `commands.run` is proved to run it. state.stet proves the
// last two conditions of every change that's saved.
pub spec fn Event.leaves(self, tour: Tour) -> Bool {
  riders_follow(@command, @time, @before, tour)
    and phase_follows(@command, @before, tour)
    and setup_follows(@command, @before, tour)
    and is_on_route(@before)
    and leaves_nobody_behind(@before, tour)
}

// Whether these events lead from a new tour to this one.
pub spec fn leads_to(past: [Event], tour: Tour) -> Bool {
  last = past.last() else return tour == Tour()
  leads_to(past[..past.size - 1], last.before) and last.leaves(tour)
}

pub spec fn would_depart(tour: Tour, name: Name) -> Bool {
  tour.plan() returns leg and groups.places_of(leg.groups, name) > 0
}

// ## Answering the roll call

// Whether the rider has answered the latest roll call, and hasn't been reported by SEEN since.
pub spec fn has_answered(past: [Event], name: Name) -> Bool {
  last = past.last() else return false
  match last.command {
    :mark(names, :present) if names.has(name) => true
    :record_sighting(named, _) if named == name => false
    :open_roll_call(_) => false
    else => has_answered(past[..past.size - 1], name)
  }
}

pub proof fn answers_are_current(past: [Event], tour: Tour, name: Name) {
  require leads_to(past, tour)

  // **Nobody departs in a group unless they've answered since they were last reported by SEEN.**
  claim if would_depart(tour, name) { has_answered(past, name) }
  claim if tour.phase is :halted(_) and tour.riders.get(name)?.attendance == :present {
    has_answered(past, name)
  }

  if past.last() is some(last) {
    answers_are_current(past[..past.size - 1], last.before, name)
  }
}

// ## Fuel

// Whether the bike was filled or read after the last news that it had been off the planned way.
pub spec fn has_fresh_reading(past: [Event], name: Name) -> Bool {
  last = past.last() else return false
  match last.command {
    :refuel(names) if names.has(name) => true
    :set_fuel(named, _) if named == name => true
    :record_sighting(named, _) if named == name => false
    :open_roll_call(stop) if last.before.phase is :riding(leg) and leg.from.name == stop => false
    else => has_fresh_reading(past[..past.size - 1], name)
  }
}

pub proof fn fuel_is_current(past: [Event], tour: Tour, name: Name) {
  require leads_to(past, tour)

  // **No bike departs on fuel that was recorded before its rider's last SEEN,** or before the
  // convoy returned to the stop that it left.
  claim if would_depart(tour, name) { has_fresh_reading(past, name) }
  claim if tour.riders.get(name) is some(rider) and rider.fuel is not none {
    has_fresh_reading(past, name) or (tour.phase is not :halted(_) and rider.may_have_detoured)
  }

  if past.last() is some(last) { fuel_is_current(past[..past.size - 1], last.before, name) }
}

// The stop and the fuel of the bike's last REFUEL or GAUGE.
pub spec fn last_recorded(past: [Event], name: Name) -> (Name, Km)? {
  last = try past.last()
  match (last.command, last.before.phase) {
    (:refuel(names), :halted(at)) if names.has(name) =>
      (at.name, (try last.before.riders.get(name)).bike.range)
    (:set_fuel(named, fuel), :halted(at)) if named == name => (at.name, fuel)
    else => last_recorded(past[..past.size - 1], name)
  }
}

pub proof fn route_changes_strand_nobody(past: [Event], tour: Tour, name: Name) {
  require leads_to(past, tour)
  require rides_safely(tour), is_on_route(tour)  // state.stet proves these of every saved tour.

  // **No leg ends further from a bike's last refill or reading than that fuel goes,** less its
  // reserve. That's measured on the route as it is now, however it has been changed.
  claim if tour.phase is :riding(leg) and groups.places_of(leg.groups, name) > 0 {
    last_recorded(past, name) is some((stop, fuel))
      and tour.route.stop(stop) returns start
      and tour.route.stop(leg.to.name) returns end
      and tour.riders.get(name) is some(rider)
      and end.km - start.km <= fuel - rider.bike.reserve
  }

  readings_are_kept(past, tour, name)
}

pub proof fn fuel_matches_the_route(past: [Event], tour: Tour, name: Name) {
  require leads_to(past, tour), is_on_route(tour)

  // **Known fuel is the last refill or reading, less the route's distance since.** So it doesn't
  // matter which corrections were made on the way, or in what order.
  claim if tour.phase.latest_halt() is some(halt) and tour.riders.get(name)?.fuel is some(left) {
    last_recorded(past, name) is some((stop, fuel))
      and tour.route.stop(stop) returns start
      and start.km <= halt.km
      and left == fuel - (halt.km - start.km)
  }

  readings_are_kept(past, tour, name)
}

// Whether `slip` was a KM of this stop, and this is the next command, which gives its old km.
pub spec fn Event.undoes(self, slip: Event, stop: Place) -> Bool {
  slip.command is :set_km(named, _)
    and named == stop.name
    and slip.before.route.has_place(stop)
    and slip.leaves(@before)
    and @command == :set_km(stop.name, stop.km)
}

pub proof fn undoing_succeeds(past: [Event], slip: Event, undo: Event, stop: Place) {
  require leads_to(past, slip.before), undo.undoes(slip, stop)
  require rides_safely(slip.before), rides_safely(undo.before)

  // **Undoing a KM at once is never refused.**
  claim undo.before.can_correct(stop.name, stop.km)

  if slip.command is :set_km(_, km) {
    undoing_puts_places_back(slip.before.route, undo.before.route, stop, km)
  }

  prove every name: Name { is_counted_from_reading(slip.before, name) } by {
    readings_are_kept(past, slip.before, name)
  }
}

pub proof fn undoing_restores_fuel(
  past: [Event],
  slip: Event,
  undo: Event,
  stop: Place,
  tour: Tour,
  name: Name,
) {
  require leads_to(past, slip.before), undo.undoes(slip, stop), undo.leaves(tour)

  // **It restores every bike's fuel that's still known.**
  claim if undo.before.riders.get(name)?.fuel is not none {
    tour.riders.get(name)?.fuel == slip.before.riders.get(name)?.fuel
  }

  if slip.command is :set_km(_, km) {
    undoing_puts_places_back(slip.before.route, undo.before.route, stop, km)
  }

  readings_are_kept(past, slip.before, name)
  event_keeps_the_count(slip, undo.before, name)
}

// ## The place before a HERE

// Where the rider was last seen, leaving out every HERE at the latest roll call.
pub spec fn seen_apart_from_answers(past: [Event], name: Name) -> Sighting? {
  last = try past.last()
  rider = try last.before.riders.get(name)
  match last.command {
    :open_roll_call(_) => rider.last_seen
    :record_sighting(named, place) if named == name => Sighting { place, time: last.time }
    else => seen_apart_from_answers(past[..past.size - 1], name)
  }
}

// If the rider's latest sighting is a HERE of this tour, this is where they were seen before it.
pub spec fn seen_before_here(past: [Event], name: Name) -> Sighting? {
  last = try past.last()
  rider = try last.before.riders.get(name)
  match last.command {
    :mark(names, :present) if names.has(name) => seen_apart_from_answers(past, name)
    :record_sighting(named, _) if named == name => none
    :depart if rider.attendance is :present => none
    :open_roll_call(_) if last.before.phase is :idle => none
    else => seen_before_here(past[..past.size - 1], name)
  }
}

pub proof fn earlier_places_are_kept(past: [Event], tour: Tour, name: Name) {
  require leads_to(past, tour)

  // **No HERE loses the place before it,** however often it's repeated or taken back.
  claim if tour.riders.get(name) is some(rider) {
    rider.seen_earlier == seen_before_here(past, name)
  }

  claim if tour.phase is :halted(_) and tour.riders.get(name) is some(rider) {
    seen_apart_from_answers(past, name)
      == if rider.is_seen_at_roll_call { rider.seen_earlier } else { rider.last_seen }
  }

  if past.last() is some(last) {
    earlier_places_are_kept(past[..past.size - 1], last.before, name)
  }
}
