// How a tour is saved, and how one that an older version saved is opened.
part of tour

pub Tour is Bytes {
  is_saved = true
  version = 2

  // A reading's stop was removed if it's off the route, or has been added again past the halt.
  // That's settled here, since a later STOP or KM could put another in its place.
  fn upgrade(take saved: TourV1) -> Tour {
    if saved.phase.latest_halt() is some(halt) {
      for _, edit rider in saved.riders {
        edit reading = rider.last_reading else continue
        reading.was_stop_removed =
          reading.at.km > halt.km or saved.route.stops.all(stop => stop.place() != reading.at)
      }
    }

    Tour {
      route: saved.route,
      riders: saved.riders,
      group_size: saved.group_size,
      phase: saved.phase,
      teams: saved.teams,
    }
  }
}

// A tour from when UNSTOP could remove the stop that a bike's fuel was counted from.
data TourV1 {
  route: Route = Route(),
  riders: Map<Name, Rider> = Map(),
  group_size: GroupSize = 6,
  phase: Phase = :idle,
  teams: Teams = Teams(),
}

pub TourV1 is Bytes
