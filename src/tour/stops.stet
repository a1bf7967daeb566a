// Changes to the route, which the convoy may be using.
part of tour

pub fn Tour.add_stop(edit self, stop: Stop) { @route.add(stop) }

// During a tour, the convoy needs its halt, its leg's ends and each stop that fuel is counted from.
pub spec fn Tour.can_remove(self, name: Name) -> Bool {
  @route.has_stop(name)
    and if @phase.latest_halt() is some(halt) {
      halt.name != name
        and not (@phase is :riding(leg) and leg.to.name == name)
        and every _, rider in @riders {
          if rider.fuel is not none and rider.last_reading is some(reading) {
            reading.at.name != name or reading.was_stop_removed
          }
        }
    }
}

pub fn Tour.remove_stop(edit self, name: Name) {
  claim succeeds == (old self).can_remove(name)

  is_counted_from = @riders.any((_, rider) => rider.counted_from() == name)
  is_in_use = match @phase {
    :idle => false
    :halted(at) => at.name == name or is_counted_from
    :riding(leg) => leg.from.name == name or leg.to.name == name or is_counted_from
  }

  if is_in_use { fail Refusal.stop_in_use(name) }
  @route.remove(name)
}

pub fn Tour.set_pump(edit self, name: Name, has_fuel: Bool) { @route.set_pump(name, has_fuel) }

// Whether the stops would stay in order, and every bike on a leg would still have the fuel for it.
pub spec fn Tour.can_correct(self, name: Name, km: Km) -> Bool {
  @route.can_move(name, km)
    and if @phase is :riding(leg) and @route.stop(name) returns stop {
      correction = Correction { stop: stop.place(), km }
      distance = leg.to.corrected(correction).km - leg.from.corrected(correction).km
      every _, rider in @riders {
        rider.attendance is not :present
          or (rider.corrected_fuel(leg.from, correction) is some(left)
            and left - distance >= rider.bike.reserve)
      }
    }
}

// Corrects a stop's km, on the route, wherever the convoy is using it and in the fuel that was
// counted from it.
pub fn Tour.set_km(edit self, name: Name, km: Km) {
  claim succeeds == (old self).can_correct(name, km)
  claim is_same_stage(old @phase, @phase)
  claim if succeeds and (old @route).has_distinct_names() {
    moves_one_stop(old @route, @route, name, km)
  }

  // The halt, the leg and each bike's fuel follow the stop. Nothing else about a rider changes.
  claim if succeeds {
    made = Correction { stop: (old @route).stop(name).place(), km }
    @phase == (old @phase).corrected(made) and every rider_name, was in old @riders {
      @riders.get(rider_name) is some(rider)
        and if (old @phase).latest_halt() is some(halt) {
          rider.is_recount_of(was, halt, made)
        } else {
          rider == was
        }
    }
  }

  correction = Correction { stop: @route.stop(name).place(), km }
  var corrected = copy self
  corrected.route.set_km(name, km)
  corrected.phase = @phase.corrected(correction)
  if @phase.latest_halt() is some(halt) {
    for _, edit rider in corrected.riders {
      invariant every rider_name, was in @riders {
        corrected.riders.get(rider_name) is some(now)
          and if _rest.has(rider_name) {
            now == was
          } else {
            now.is_recount_of(was, halt, correction)
          }
      }

      rider.recount(halt, correction)
    }
  }

  if corrected.phase is :riding(leg) {
    fuel.check_in_range(leg.from, leg.to, corrected.present_riders())
  }

  self = corrected
}
