// Lemmas for the claims about fuel in src/history.stet.
part of history

// Whether a bike's known fuel is a reading from a stop on the way here, less the distance since.
spec fn is_counted_from_reading(tour: Tour, name: Name) -> Bool {
  halt = tour.phase.latest_halt() else return true
  rider = tour.riders.get(name) else return true
  left = rider.fuel else return true
  rider.last_reading is some(reading)
    and not reading.was_stop_removed
    and tour.route.has_place(reading.at)
    and reading.at.km <= halt.km
    and reading.fuel <= rider.bike.range
    and left == reading.fuel - (halt.km - reading.at.km)
}

proof fn readings_are_kept(past: [Event], tour: Tour, name: Name) {
  require leads_to(past, tour)

  claim is_counted_from_reading(tour, name)
  claim if tour.phase is not :idle
      and tour.riders.get(name) is some(rider)
      and rider.fuel is not none {
    rider.last_reading is some(reading)
      and last_recorded(past, name) == (reading.at.name, reading.fuel)
  }

  if past.last() is some(last) {
    readings_are_kept(past[..past.size - 1], last.before, name)
    event_keeps_the_count(last, tour, name)
  }
}

proof fn event_keeps_the_count(event: Event, tour: Tour, name: Name) {
  require event.leaves(tour), is_counted_from_reading(event.before, name)

  claim is_counted_from_reading(tour, name)

  if event.command is :set_km(stop, km)
      and event.before.phase.latest_halt() is some(halt)
      and event.before.riders.get(name) is some(rider)
      and rider.fuel is not none
      and rider.last_reading is some(reading) {
    correction_keeps_the_order(event.before.route, tour.route, stop, km, reading.at, halt)
  }
}

proof fn correction_keeps_the_order(
  before: Route,
  after: Route,
  stop: Name,
  km: Km,
  first: Place,
  second: Place,
) {
  require before.has_distinct_names(), moves_one_stop(before, after, stop, km)
  require before.has_place(first), before.has_place(second), first.km <= second.km

  claim after.has_place(moved(first, before, stop, km))
  claim moved(first, before, stop, km).km <= moved(second, before, stop, km).km
}

proof fn undoing_puts_places_back(before: Route, after: Route, stop: Place, km: Km) {
  require before.has_distinct_names(),
    before.has_place(stop),
    moves_one_stop(before, after, stop.name, km)

  claim before.stop(stop.name) returns was and was.place() == stop
  claim after.stop(stop.name) returns now and now.km == km
  claim after.can_move(stop.name, stop.km)
  claim every place: Place {
    if before.has_place(place) {
      moved(moved(place, before, stop.name, km), after, stop.name, stop.km) == place
    }
  }

  claim every place: Place {
    if before.has_place(place) and place.name == stop.name { place == stop }
  }
}
