// The tour, and every way that it can change. Other modules can't write its fields.
import bytes { Bytes }
import ./route { Route, Stop }

pub type Tour { pub readonly route: Route = Route() }

pub Tour is Bytes

pub fn Tour.new() -> Tour { Tour {} }

// ## The route

pub fn Tour.add_stop(edit self, stop: Stop) { @route.add(stop) }
