// The tour, and every way that it can change. Other modules can't write its fields.
import bytes { Bytes }
import ./route { Route, Stop }
import ./values { Name }

pub type Tour { pub readonly route: Route = Route() }

pub Tour is Bytes

pub fn Tour.new() -> Tour { Tour {} }

// ## The route

pub fn Tour.add_stop(edit self, stop: Stop) { @route.add(stop) }

pub fn Tour.remove_stop(edit self, name: Name) { @route.remove(name) }

pub fn Tour.set_pump(edit self, name: Name, has_fuel: Bool) { @route.set_pump(name, has_fuel) }
