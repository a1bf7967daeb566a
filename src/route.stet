// The stops along the route, in the order that the convoy meets them.
import bytes { Bytes }
import ./refusal { Refusal }
import ./values { Km, Name }

pub const max_stops = 500

// A place where the convoy can halt. `km` is measured along the route.
pub data Stop { name: Name, km: Km, has_fuel: Bool }

// A stop without its pump, which may run dry while the convoy is there or on its way.
pub data Place { name: Name, km: Km }

pub fn Stop.place(self) -> Place { Place { name: @name, km: @km } }

pub type Route { pub readonly stops: List<Stop> = [] }

pub Route is Bytes

pub fn Route.new() -> Route { Route {} }

pub fn Route.add(edit self, stop: Stop) {
  if @stops.first_where(other => other.name == stop.name or other.km == stop.km) is some(other) {
    fail Refusal.stop_exists(other.name)
  }

  if @stops.size >= max_stops { fail Refusal.route_full }
  @stops.push(stop)
  @stops.sort_by(each => each.km)
}

fn Route.position(self, name: Name) -> Size {
  @stops.find_where(stop => stop.name == name) else fail Refusal.no_such_stop(name)
}

pub fn Route.stop(self, name: Name) -> Stop { @stops[@position(name)] }

pub fn Route.is_finish(self, place: Place) -> Bool { @stops.all(stop => stop.km <= place.km) }

pub fn Route.has_fuel_at(self, place: Place) -> Bool {
  @stops.any(stop => stop.km == place.km and stop.has_fuel)
}

pub fn Route.remove(edit self, name: Name) { _ = @stops.remove(@position(name)) }

pub fn Route.set_pump(edit self, name: Name, has_fuel: Bool) {
  @stops[@position(name)].has_fuel = has_fuel
}
