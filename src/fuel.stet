// Chooses how far the convoy rides before it has to stop for fuel.
import ./refusal { Refusal }
import ./riders { Rider }
import ./route { Place, Route, Stop }
import ./values { Km, Name }

// Whether a bike is known to have the fuel for this distance, with its reserve left over.
pub spec fn can_ride(rider: Rider, distance: Int) -> Bool {
  rider.fuel is some(fuel) and fuel - distance >= rider.bike.reserve
}

spec fn all_can_ride(convoy: Map<Name, Rider>, distance: Int) -> Bool {
  every _, rider in convoy { can_ride(rider, distance) }
}

// A leg may end at a pump or at the finish, since the convoy would be stranded anywhere else.
spec fn can_end_leg(stops: [Stop], from: Km, stop: Stop) -> Bool {
  stop.km > from and (stop.has_fuel or every other in stops { other.km <= stop.km })
}

pub spec fn has_stop_in_reach(stops: [Stop], from: Km, convoy: Map<Name, Rider>) -> Bool {
  any stop in stops {
    can_end_leg(stops, from, stop) and all_can_ride(convoy, stop.km - from)
  }
}

// Returns the stop at which the leg from `from` ends.
pub fn next_stop(stops: [Stop], from: Km, convoy: Map<Name, Rider>) -> Stop {
  // **Nobody runs dry,** on the way or for want of a pump at the end.
  claim if succeeds {
    stops.has(result)
      and can_end_leg(stops, from, result)
      and all_can_ride(convoy, result.km - from)
  }

  // **No needless stop.** If the convoy could safely get to a stop, the leg goes at least that far.
  claim every stop in stops {
    if can_end_leg(stops, from, stop) and all_can_ride(convoy, stop.km - from) {
      succeeds and result.km >= stop.km
    }
  }

  claim succeeds == has_stop_in_reach(stops, from, convoy)

  ends = leg_ends(stops, from)
  nearest = ends.min_by(stop => stop.km) else fail Refusal.end_of_route
  unread = convoy.filter((_, rider) => rider.fuel is none)
  if not unread.is_empty() { fail Refusal.fuel_unknown(unread.keys()) }

  in_range = ends.filter(stop => is_in_range(convoy, stop.km - from))
  in_range.max_by(stop => stop.km) else fail out_of_range(from, nearest.place(), convoy)
}

// Refuses a leg that some bike hasn't the fuel for.
pub fn check_in_range(from: Place, to: Place, convoy: Map<Name, Rider>) {
  claim succeeds == all_can_ride(convoy, to.km - from.km)

  if not is_in_range(convoy, to.km - from.km) { fail out_of_range(from.km, to, convoy) }
}

// The refusal of a leg, which names the bikes that are short for it.
fn out_of_range(from: Km, to: Place, convoy: Map<Name, Rider>) -> Refusal {
  distance = to.km - from
  :out_of_range(to.name, distance, convoy.filter((_, rider) => not has_fuel_for(rider, distance)))
}

// A stretch of the route with no pump along it.
pub data Gap { from: Place, to: Place }

// Whether a bike gets to this stop on the fuel that it has at `from`, or on a full tank from a pump
// on the way.
spec fn can_reach(stops: [Stop], from: Km, rider: Rider, stop: Stop) -> Bool {
  can_ride(rider, stop.km - from) or any pump in stops {
    pump.has_fuel
      and from < pump.km < stop.km
      and stop.km - pump.km + rider.bike.reserve <= rider.bike.range
  }
}

// Whether a bike that leaves `from` on its recorded fuel gets from pump to pump until the finish.
pub spec fn can_finish(stops: [Stop], from: Km, rider: Rider) -> Bool {
  every stop in stops {
    if can_end_leg(stops, from, stop) { can_reach(stops, from, rider, stop) }
  }
}

// Returns the first gap that the bike can't cross. It leaves `from` on its recorded fuel, and each
// later pump with a full tank.
pub fn first_uncrossable_gap(route: Route, from: Place, rider: Rider) -> Gap? {
  // **No false alarm.** The gap is too long for the bike, and there's no pump inside it.
  claim if result is some(gap) {
    (gap.from == from or route.has_place(gap.from))
      and route.has_place(gap.to)
      and from.km <= gap.from.km
      and if gap.from.km == from.km {
        not can_ride(rider, gap.to.km - from.km)
      } else {
        gap.to.km - gap.from.km + rider.bike.reserve > rider.bike.range
      }
      and every stop in route.stops { not (stop.has_fuel and gap.from.km < stop.km < gap.to.km) }
  }

  // It's the whole gap, from `from` or a pump to the next pump or the finish.
  claim if result is some(gap) {
    (gap.from == from or any stop in route.stops { stop.km == gap.from.km and stop.has_fuel })
      and any stop in route.stops {
        stop.km == gap.to.km and can_end_leg(route.stops, from.km, stop)
      }
  }

  // **No gap is missed.** The bike can get from pump to pump until that gap, or else to the finish.
  claim every stop in route.stops {
    if can_end_leg(route.stops, from.km, stop)
        and not (result is some(gap) and gap.from.km < stop.km) {
      can_reach(route.stops, from.km, rider, stop)
    }
  }

  var previous = copy from
  ends = leg_ends(route.stops, from.km)
  prove every at, stop in ends {
    every earlier in 0..at { ends[earlier].km < stop.km }
  }

  for at, stop in ends {
    invariant previous == if at == 0 { from } else { ends[at - 1].place() }
    invariant every done in ends[..at] { can_reach(route.stops, from.km, rider, done) }

    distance = stop.km - previous.km
    can_cross = if at == 0 {
      has_fuel_for(rider, distance)
    } else {
      distance <= rider.bike.range - rider.bike.reserve
    }

    if not can_cross { return Gap { from: previous, to: stop.place() } }
    previous = stop.place()
  }

  none
}

// The pumps that are ahead of `from`, and the finish.
fn leg_ends(stops: [Stop], from: Km) -> List<Stop> {
  claim every stop in result { stops.has(stop) and can_end_leg(stops, from, stop) }
  claim every stop in stops {
    if can_end_leg(stops, from, stop) { result.has(stop) }
  }

  finish = stops.max_by(stop => stop.km) else return []
  stops.filter(stop => stop.km > from and (stop.has_fuel or stop.km == finish.km))
}

fn is_in_range(convoy: Map<Name, Rider>, distance: Int) -> Bool {
  convoy.all((_, rider) => has_fuel_for(rider, distance))
}

fn has_fuel_for(rider: Rider, distance: Int) -> Bool {
  rider.fuel is some(fuel) and distance <= fuel - rider.bike.reserve
}
