// What the captain records about the riders: attendance, sightings and fuel.
part of tour

// ## The roll call

// Returns where the roll call is open.
pub fn Tour.halt(self) -> Place {
  :halted(at) = @phase else fail Refusal.no_roll_call
  at
}

pub fn Tour.missing_riders(self) -> Map<Name, Rider> {
  claim every name: Name {
    result.get(name)
      == if @riders.get(name)?.attendance == :missing { @riders.get(name) } else { none }
  }

  @riders.filter((_, rider) => rider.attendance is :missing)
}

fn Tour.check_nobody_is_missing(self) {
  missing = @missing_riders()
  if not missing.is_empty() { fail Refusal.riders_missing(missing) }
}

// The first roll call starts the tour, at any stop. A later one needn't be where the leg ends,
// since a convoy may halt early, ride past, or turn back.
pub fn Tour.open_roll_call(edit self, stop_name: Name) {
  // **It opens at the stop that was named,** unless one is open or that would be going back.
  claim if succeeds {
    @phase is :halted(at) and at.name == stop_name and @route.has_place(at)
  }

  claim succeeds
    == (@route.has_stop(stop_name) and match old @phase {
      :idle => true
      :halted(_) => false
      :riding(leg) => @route.stop(stop_name).km >= leg.from.km
    })

  // **Everyone has to answer again,** except those who have withdrawn from this tour.
  claim if succeeds {
    every name, rider in @riders {
      rider.attendance is :missing
        or (old @phase is :riding(_) and (old @riders).get(name)?.attendance is some(:withdrawn(_)))
    }
  }

  // A withdrawal lasts for the rest of the tour.
  claim if old @phase is :riding(_) {
    every name, rider in old @riders {
      if rider.attendance is :withdrawn(_) { @riders.get(name)?.attendance == rider.attendance }
    }
  }

  // **A bike has no more fuel than it left with,** less the distance that it has come. That's only
  // known further along the route.
  claim if succeeds {
    every name, rider in @riders {
      if rider.fuel is some(left) {
        old @phase is :riding(leg)
          and @phase is :halted(at)
          and at.km > leg.from.km
          and (old @riders).get(name)?.fuel == left + (at.km - leg.from.km)
      }
    }
  }

  // Further along the route, a bike's fuel is only forgotten if it may have gone another way, or if
  // the record says that it couldn't have come this far.
  claim if old @phase is :riding(leg) and @phase is :halted(at) and at.km > leg.from.km {
    every name, rider in old @riders {
      if rider.fuel is some(before)
          and before >= at.km - leg.from.km
          and not rider.may_have_detoured {
        @riders.get(name)?.fuel is not none
      }
    }
  }

  // A rider who was seen on the leg has unknown fuel, and is no longer in doubt once it's read.
  claim if succeeds {
    every name, rider in @riders {
      not rider.may_have_detoured
        and if (old @riders).get(name)?.may_have_detoured == true { rider.fuel is none }
    }
  }

  // **The place before a HERE is kept** for the rest of the tour, and nobody has answered here yet.
  claim if succeeds {
    every name, rider in @riders {
      not rider.is_seen_at_roll_call
        and rider.seen_earlier
          == if old @phase is :idle { none } else { (old @riders).get(name)?.seen_earlier }
    }
  }

  at = @route.stop(stop_name).place()
  ridden: Km? = match @phase {
    :idle => none
    :halted(open) => fail Refusal.roll_call_open(open.name)
    :riding(leg) => Km.of(at.km - leg.from.km) else fail Refusal.behind(leg.from.name)
  }

  @phase = :halted(at)
  for _, edit rider in @riders {
    invariant every name, was in old @riders {
      @riders.get(name)
        == if _rest.has(name) {
          was
        } else if ridden is some(distance) {
          was.called_after(distance)
        } else {
          was.called_to_start()
        }
    }

    rider = if ridden is some(distance) {
      rider.called_after(distance)
    } else {
      rider.called_to_start()
    }
  }
}

// A place or a reason that begins with another rider's name was probably meant for them both.
pub fn Tour.second_rider(self, name: Name, note: Note) -> Name? {
  other = try values.leading_name(note)
  if other != name and @riders.has(other) { other } else { none }
}

fn Tour.check_one_rider(self, name: Name, note: Note) {
  if @second_rider(name, note) is some(other) { fail Refusal.second_rider(other) }
}

pub fn Tour.mark(edit self, name: Name, attendance: Attendance, now: Moment) {
  claim succeeds
    == (old @phase is :halted(_)
      and (old @riders).has(name)
      and if attendance.reason() is some(reason) { (old self).second_rider(name, reason) is none })
  claim if succeeds {
    @riders.get(name) is some(rider) and rider.attendance == attendance
  }

  claim differs_only_at(old @riders, @riders, name)

  claim if succeeds {
    @riders[name].fuel == if attendance is :present { (old @riders)[name].fuel } else { none }
  }

  // Answering the roll call counts as being seen at the halt, and no other mark does.
  claim if attendance is not :present { keeps_sightings(old @riders, @riders) }
  claim if succeeds and attendance is :present and @phase is :halted(at) {
    @riders[name].last_seen == Sighting { place: at.name, time: now }
  }

  at = @halt()
  @check_on_roster(name)
  if attendance.reason() is some(reason) { @check_one_rider(name, reason) }
  edit rider = @riders[name]
  rider.attendance = attendance
  if attendance is :present {
    rider.see_at_roll_call(Sighting { place: at.name, time: now })
  } else {
    rider.fuel = none  // Nobody knows how far a bike goes while it's away from the convoy.
  }
}

// A sighting doesn't account for a rider. Nothing here can judge a place's words, so their fuel is
// in doubt, and one who was present at a halt has to answer again. Returns whether it made them
// missing.
pub fn Tour.record_sighting(edit self, name: Name, place: Note, now: Moment) -> Bool {
  claim succeeds == ((old @riders).has(name) and (old self).second_rider(name, place) is none)
  claim differs_only_at(old @riders, @riders, name)
  claim if succeeds {
    result == (@phase is :halted(_) and (old @riders)[name].attendance is :present)
  }

  claim if succeeds {
    @riders[name] == Rider {
      ..(old @riders)[name],
      attendance: if result { :missing } else { (old @riders)[name].attendance },
      last_seen: Sighting { place, time: now },
      seen_earlier: none,
      is_seen_at_roll_call: false,
      fuel: if @phase is :riding(_) { (old @riders)[name].fuel } else { none },
      may_have_detoured: @phase is :riding(_) or (old @riders)[name].may_have_detoured,
    }
  }

  @check_on_roster(name)
  @check_one_rider(name, place)
  edit rider = @riders[name]
  rider.see(Sighting { place, time: now })
  if @phase is :riding(_) { rider.may_have_detoured = true } else { rider.fuel = none }
  has_left = @phase is :halted(_) and rider.attendance is :present
  if has_left { rider.attendance = :missing }
  has_left
}

// ## Fuel

fn Tour.check_present(self, name: Name) {
  _ = @halt()
  @check_on_roster(name)
  if @riders[name].attendance is not :present { fail Refusal.not_present(name) }
}

// Records a full tank from the halt's pump.
pub fn Tour.refuel(edit self, name: Name) {
  claim if is_on_route(old self) {
    succeeds
      == (@phase is :halted(at)
        and (old @riders).get(name)?.attendance == :present
        and any stop in @route.stops { stop.km == at.km and stop.has_fuel })
  }

  claim if succeeds {
    was = (old @riders)[name]
    full = was.bike.range
    @phase is :halted(at)
      and @riders[name] == Rider { ..was, fuel: full, last_reading: Reading { at, fuel: full } }
  }

  claim differs_only_at(old @riders, @riders, name)

  @check_present(name)
  stop = @route.stop(@halt().name)
  if not stop.has_fuel { fail Refusal.no_pump(stop.name) }
  @riders[name].record(Reading { at: @halt(), fuel: @riders[name].bike.range })
}

// Records how far a bike can go now, as after a part fill, a jerrycan or a detour.
pub fn Tour.set_fuel(edit self, name: Name, km: Km) {
  claim succeeds
    == (@phase is :halted(_)
      and (old @riders).get(name) is some(rider)
      and rider.attendance is :present
      and km <= rider.bike.range)
  claim if succeeds {
    @phase is :halted(at)
      and @riders[name]
        == Rider { ..(old @riders)[name], fuel: km, last_reading: Reading { at, fuel: km } }
  }

  claim differs_only_at(old @riders, @riders, name)

  @check_present(name)
  range = @riders[name].bike.range
  if km > range { fail Refusal.over_range(name, range) }
  @riders[name].record(Reading { at: @halt(), fuel: km })
}
