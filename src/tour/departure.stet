// Leaving a halt, for the next leg or for good.
part of tour

pub fn Tour.present_riders(self) -> Map<Name, Rider> {
  claim every name: Name {
    result.get(name)
      == if @riders.get(name)?.attendance == :present { @riders.get(name) } else { none }
  }

  @riders.filter((_, rider) => rider.attendance is :present)
}

// Whether nothing stands in the way of a departure.
pub spec fn Tour.is_ready(self) -> Bool {
  :halted(at) = @phase else return false
  convoy = @present_riders()
  nobody_is_missing(@riders)
    and not convoy.is_empty()
    and fuel.has_stop_in_reach(@route.stops, at.km, convoy)
    and formation.is_possible(convoy, @teams, @group_size)
}

// Returns the leg that the convoy would ride if it left now.
pub fn Tour.plan(self) -> Leg {
  claim succeeds == @is_ready()
  claim if succeeds {
    @phase == :halted(result.from) and is_safe(result, @riders, @group_size)
  }

  claim if succeeds { formation.splits_no_team(result.groups, @teams) }
  claim if succeeds {
    result.groups == formation.form(@present_riders(), @teams, @group_size)
  }

  claim if succeeds {
    result.to == fuel.next_stop(@route.stops, result.from.km, @present_riders()).place()
  }

  from = @halt()
  @check_nobody_is_missing()
  convoy = @present_riders()
  if convoy.is_empty() { fail Refusal.nobody_present }
  to = fuel.next_stop(@route.stops, from.km, convoy)
  Leg { from, to: to.place(), groups: formation.form(convoy, @teams, @group_size) }
}

// Closes the roll call, and returns the leg that the convoy has set out on.
pub fn Tour.depart(edit self, now: Moment) -> Leg {
  claim succeeds == (old self).is_ready()
  claim if succeeds { old @phase == :halted(result.from) }
  claim if succeeds { @phase == :riding(result) and result == (old self).plan() }

  // Those who ride on are seen leaving, and anyone else is still where they were last seen. Nothing
  // else changes, so it's the riders' recorded fuel and attendance that the leg is safe for.
  claim if succeeds {
    every name, rider in old @riders {
      @riders.get(name) is some(after)
        and after
          == if rider.attendance is :present {
            Rider {
              ..rider,
              last_seen: Sighting { place: result.from.name, time: now },
              seen_earlier: none,
              is_seen_at_roll_call: false,
            }
          } else {
            rider
          }
    }
  }

  leg = @plan()
  for _, edit rider in @riders {
    // Without this, the proof needs the longer search.
    invariant every name, was in old @riders {
      @riders.get(name)
        == if _rest.has(name) or was.attendance is not :present {
          was
        } else {
          Rider {
            ..was,
            last_seen: Sighting { place: leg.from.name, time: now },
            seen_earlier: none,
            is_seen_at_roll_call: false,
          }
        }
    }

    if rider.attendance is :present { rider.see(Sighting { place: leg.from.name, time: now }) }
  }

  @phase = :riding(leg)
  leg
}

// Ends the tour, at whichever stop the convoy has reached. The route and the roster are kept.
pub fn Tour.finish(edit self) {
  claim succeeds == (old @phase is :halted(_) and nobody_is_missing(old @riders))
  claim if succeeds { @phase is :idle }

  _ = @halt()
  @check_nobody_is_missing()
  @phase = :idle
}
