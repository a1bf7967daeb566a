// The stops along the route, in the order that the convoy meets them.
import bytes { Bytes }
import ./refusal { Refusal }
import ./values { Km, Name }

pub const max_stops = 500

// A place where the convoy can halt. `km` is measured along the route.
pub data Stop { name: Name, km: Km, has_fuel: Bool }

// A stop without its pump, which may run dry while the convoy is there or on its way.
pub data Place { name: Name, km: Km }

pub fn Stop.place(self) -> Place { Place { name: @name, km: @km } }

// Says that a stop is really at `km`.
pub data Correction { stop: Place, km: Km }

pub fn Place.corrected(self, correction: Correction) -> Place {
  if self == correction.stop { Place { ..self, km: correction.km } } else { self }
}

pub type Route { pub readonly stops: List<Stop> = [] }
  // The stops are in order, and no two share a km.
  claim every at in 1..@stops.size { @stops[at - 1].km < @stops[at].km }

  // No two share a name. As a claim on every Route, this would be tested pair by pair whenever the
  // store reads one, which slows each save.
  claim every method {
    if (old self).has_distinct_names() { @has_distinct_names() }
  }

pub spec fn Route.has_distinct_names(self) -> Bool {
  every at, stop in @stops {
    every earlier in 0..at { @stops[earlier].name != stop.name }
  }
}

pub Route is Bytes

pub fn Route.new() -> Route {
  claim result.stops.is_empty()

  Route {}
}

pub spec fn Route.has_stop(self, name: Name) -> Bool {
  any stop in @stops { stop.name == name }
}

pub spec fn Route.has_place(self, place: Place) -> Bool {
  any stop in @stops { stop.name == place.name and stop.km == place.km }
}

pub fn Route.add(edit self, stop: Stop) {
  claim succeeds
    == (old @stops.size < max_stops
      and every other in old @stops { other.name != stop.name and other.km != stop.km })
  claim is_permutation(@stops, if succeeds { old @stops + [stop] } else { old @stops })

  if @stops.first_where(other => other.name == stop.name or other.km == stop.km) is some(other) {
    fail Refusal.stop_exists(other.name)
  }

  if @stops.size >= max_stops { fail Refusal.route_full }
  @stops.push(stop)
  @stops.sort_by(each => each.km)
}

fn Route.position(self, name: Name) -> Size {
  @stops.find_where(stop => stop.name == name) else fail Refusal.no_such_stop(name)
}

pub fn Route.stop(self, name: Name) -> Stop {
  claim succeeds == @has_stop(name)
  claim if succeeds { result.name == name and @stops.has(result) }

  @stops[@position(name)]
}

// What the convoy will find where a leg ends. It's dry only if the route has changed since it left.
pub type LegEnd = finish | fuel | dry

pub fn Route.leg_end_at(self, place: Place) -> LegEnd {
  if @stops.all(stop => stop.km <= place.km) { return :finish }
  if @stops.any(stop => stop.km == place.km and stop.has_fuel) { :fuel } else { :dry }
}

pub fn Route.remove(edit self, name: Name) {
  claim succeeds == (old self).has_stop(name)
  claim if (old self).has_distinct_names() {
    every stop: Stop {
      @stops.has(stop) == ((old @stops).has(stop) and stop.name != name)
    }
  }

  _ = @stops.remove(@position(name))
}

pub fn Route.set_pump(edit self, name: Name, has_fuel: Bool) {
  claim succeeds == (old self).has_stop(name)
  claim @stops.size == old @stops.size
  claim every at, stop in old @stops { @stops[at].place() == stop.place() }
  claim if (old self).has_distinct_names() {
    every at, stop in old @stops {
      @stops[at].has_fuel == if stop.name == name { has_fuel } else { stop.has_fuel }
    }
  }

  @stops[@position(name)].has_fuel = has_fuel
}

// Whether the stop could be at `km` with every other stop still on the same side of it.
pub spec fn Route.can_move(self, name: Name, km: Km) -> Bool {
  @stop(name) returns moving and every other in @stops {
    not (moving.km < other.km <= km or km <= other.km < moving.km)
  }
}

pub spec fn moves_one_stop(before: Route, after: Route, name: Name, km: Km) -> Bool {
  after.stops.size == before.stops.size and every at, stop in before.stops {
    after.stops[at] == if stop.name == name { Stop { ..stop, km } } else { stop }
  }
}

pub fn Route.set_km(edit self, name: Name, km: Km) {
  claim succeeds == (old self).can_move(name, km)

  // **No stop is added, removed or reordered,** and only the named one changes.
  claim if succeeds and (old self).has_distinct_names() { moves_one_stop(old self, self, name, km) }

  at = @position(name)
  if @stops.get(at - 1) is some(previous) and km <= previous.km {
    fail Refusal.out_of_order(previous.name, previous.km)
  }

  if @stops.get(at + 1) is some(next) and km >= next.km {
    fail Refusal.out_of_order(next.name, next.km)
  }

  @stops[at].km = km
}
