// The tour, and every way that it can change. Other modules can't write its fields.
import bytes { Bytes }
import ./refusal { Refusal }
import ./riders { Bike, Rider, Skill }
import ./route { Route, Stop }
import ./values { Name }

pub const max_riders = 500

pub type Tour { pub readonly route: Route = Route(), pub readonly riders: Map<Name, Rider> = Map() }

pub Tour is Bytes

pub fn Tour.new() -> Tour { Tour {} }

// ## The route

pub fn Tour.add_stop(edit self, stop: Stop) { @route.add(stop) }

pub fn Tour.remove_stop(edit self, name: Name) { @route.remove(name) }

pub fn Tour.set_pump(edit self, name: Name, has_fuel: Bool) { @route.set_pump(name, has_fuel) }

// ## The roster

fn Tour.check_on_roster(self, name: Name) {
  if not @riders.has(name) { fail Refusal.no_such_rider(name) }
}

pub fn Tour.add_rider(edit self, name: Name, bike: Bike, skill: Skill) {
  if @riders.has(name) { fail Refusal.rider_exists(name) }
  if @riders.size >= max_riders { fail Refusal.roster_full }
  @riders[name] = Rider { bike, skill }
}

pub fn Tour.drop_rider(edit self, name: Name) {
  @check_on_roster(name)
  @riders.retain((other, _) => other != name)  // This keeps the others in order.
}

pub fn Tour.set_bike(edit self, name: Name, bike: Bike) {
  @check_on_roster(name)
  @riders[name].bike = bike
}

pub fn Tour.set_skill(edit self, name: Name, skill: Skill) {
  @check_on_roster(name)
  @riders[name].skill = skill
}
