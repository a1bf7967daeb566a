// The tour, and every way that it can change. Other modules can't write its fields.
part tour/phase, tour/stops, tour/roster, tour/saved

import bytes { Bytes }
import ./changes {
  accounts_for_nobody, adds_no_fuel, differs_only_at, keeps_bikes, keeps_sightings, keeps_skills,
}
import ./formation
import ./fuel
import ./groups { Group, GroupSize }
import ./refusal { Refusal }
import ./riders { Attendance, Bike, Reading, Rider, Sighting, Skill }
import ./route { Correction, Place, Route, Stop, moves_one_stop }
import ./teams { Team, Teams, left_without }
import ./values { Km, Name, Note }

pub const max_riders = 500

pub type Tour {
  pub readonly route: Route = Route(),
  pub readonly riders: Map<Name, Rider> = Map(),
  pub readonly group_size: GroupSize = 6,
  pub readonly phase: Phase = :idle,
  pub readonly teams: Teams = Teams(),
}
  // **The convoy is never on an unsafe leg,** whatever is done before or after it departs. That's
  // true of a new tour, and every method keeps it true.
  claim every method {
    if rides_safely(old self) { rides_safely(self) }
  }

  // **Nobody is left behind.** A roll call doesn't close while a rider is missing. It can't be
  // skipped, and nobody can be taken off the roster, to get around that.
  claim every method { leaves_nobody_behind(old self, self) }

  // The roster has just the riders that the captain has put on it.
  claim every method except [add_rider, drop_rider] {
    every name: Name { @riders.has(name) == (old @riders).has(name) }
  }

  // **Only the captain's word accounts for a rider,** so a new one has to answer too.
  claim every method except [mark] { accounts_for_nobody(old @riders, @riders) }

  // **A sighting is never made up or lost.** These three methods each claim which ones they record.
  claim every method except [mark, record_sighting, depart] {
    keeps_sightings(old @riders, @riders)
  }

  // **The convoy is where the captain said.** Only a roll call, a departure or the finish moves it,
  // and the stops that it's using are always on the route, at the km that the route gives them.
  claim every method except [open_roll_call, depart, finish, set_km] { @phase == old @phase }
  claim every method except [add_stop, remove_stop, set_pump, set_km] { @route == old @route }
  claim every method {
    if is_on_route(old self) { is_on_route(self) }
  }

  // **A leg is planned from what the captain gave,** and nothing else adds fuel, shrinks a reserve,
  // qualifies a rider or enlarges the groups.
  claim every method except [refuel, set_fuel, set_km] { adds_no_fuel(old @riders, @riders) }
  claim every method except [set_bike] { keeps_bikes(old @riders, @riders) }
  claim every method except [set_skill] { keeps_skills(old @riders, @riders) }
  claim every method except [set_group_size] { @group_size == old @group_size }

  // **Only the captain changes a team.**
  claim every method except [add_team, leave_teams, keep_groups, drop_rider] {
    @teams == old @teams
  }

  // A method that refuses changes nothing.
  claim every method {
    if fails { identical(self, old self) }
  }

spec fn nobody_is_missing(roster: Map<Name, Rider>) -> Bool {
  every _, rider in roster { rider.attendance is not :missing }
}

pub spec fn leaves_nobody_behind(before: Tour, after: Tour) -> Bool {
  keeps_roster = every name, _ in before.riders { after.riders.has(name) }
  stays = is_same_stage(before.phase, after.phase)
  calls_everyone(before, after) and match before.phase {
    :idle => after.phase is not :riding(_)
    :halted(_) => keeps_roster and (stays or nobody_is_missing(before.riders))
    :riding(_) => keeps_roster and (stays or after.phase is :halted(_))
  }
}

// At a new halt, nobody's earlier answer counts, except for a withdrawal from this tour.
spec fn calls_everyone(before: Tour, after: Tour) -> Bool {
  if after.phase is :halted(_) and not is_same_stage(before.phase, after.phase) {
    every name, rider in after.riders {
      rider.attendance is :missing
        or (before.phase is not :idle
          and rider.attendance is :withdrawn(_)
          and before.riders.get(name)?.attendance == rider.attendance)
    }
  }
}

// Whether these riders may set out on the leg. NOTES.md gives the rules in words.
spec fn is_safe(leg: Leg, roster: Map<Name, Rider>, group_size: GroupSize) -> Bool {
  nobody_is_missing(roster)
    and every name: Name {
      groups.places_of(leg.groups, name)
        == Int(roster.get(name) is some(rider) and rider.attendance is :present)
    }
    and every group in leg.groups { groups.is_small_and_led(group, roster, group_size) }
    and every _, rider in roster {
      rider.attendance is not :present or fuel.can_ride(rider, leg.to.km - leg.from.km)
    }
}

pub spec fn rides_safely(tour: Tour) -> Bool {
  :riding(leg) = tour.phase else return true
  is_safe(leg, tour.riders, tour.group_size) and formation.splits_no_team(leg.groups, tour.teams)
}

pub spec fn is_on_route(tour: Tour) -> Bool {
  tour.route.has_distinct_names() and match tour.phase {
    :idle => true
    :halted(at) => tour.route.has_place(at)
    :riding(leg) => tour.route.has_place(leg.from) and tour.route.has_place(leg.to)
  }
}

pub fn Tour.new() -> Tour {
  claim rides_safely(result) and is_on_route(result)

  Tour {}
}

// ## The roll call

// Returns where the roll call is open.
pub fn Tour.halt(self) -> Place {
  :halted(at) = @phase else fail Refusal.no_roll_call
  at
}

pub fn Tour.missing_riders(self) -> Map<Name, Rider> {
  claim every name: Name {
    result.get(name)
      == if @riders.get(name)?.attendance == :missing { @riders.get(name) } else { none }
  }

  @riders.filter((_, rider) => rider.attendance is :missing)
}

fn Tour.check_nobody_is_missing(self) {
  missing = @missing_riders()
  if not missing.is_empty() { fail Refusal.riders_missing(missing) }
}

// The first roll call starts the tour, at any stop. A later one needn't be where the leg ends,
// since a convoy may halt early, ride past, or turn back.
pub fn Tour.open_roll_call(edit self, stop_name: Name) {
  // It opens at the stop that was named, unless one is open already or that would be going back.
  claim if succeeds {
    @phase is :halted(at) and at.name == stop_name and @route.has_place(at)
  }

  claim succeeds
    == (@route.has_stop(stop_name) and match old @phase {
      :idle => true
      :halted(_) => false
      :riding(leg) => @route.stop(stop_name).km >= leg.from.km
    })

  // Everyone has to answer again, except those who have withdrawn from this tour.
  claim if succeeds {
    every name, rider in @riders {
      rider.attendance is :missing
        or (old @phase is :riding(_) and (old @riders).get(name)?.attendance is some(:withdrawn(_)))
    }
  }

  // A withdrawal lasts for the rest of the tour.
  claim if old @phase is :riding(_) {
    every name, rider in old @riders {
      if rider.attendance is :withdrawn(_) { @riders.get(name)?.attendance == rider.attendance }
    }
  }

  // A bike has no more fuel than it left with, less the distance that it has come. That's only
  // known further along the route.
  claim if succeeds {
    every name, rider in @riders {
      if rider.fuel is some(left) {
        old @phase is :riding(leg)
          and @phase is :halted(at)
          and at.km > leg.from.km
          and (old @riders).get(name)?.fuel == left + (at.km - leg.from.km)
      }
    }
  }

  // Further along the route, a bike's fuel is only forgotten if it may have gone another way, or if
  // the record says that it couldn't have come this far.
  claim if old @phase is :riding(leg) and @phase is :halted(at) and at.km > leg.from.km {
    every name, rider in old @riders {
      if rider.fuel is some(before)
          and before >= at.km - leg.from.km
          and not rider.may_have_detoured {
        @riders.get(name)?.fuel is not none
      }
    }
  }

  // Nobody's last sighting is forgotten.
  claim every name: Name {
    @riders.get(name)?.last_seen == (old @riders).get(name)?.last_seen
  }

  // The place before a HERE is kept for the rest of the tour, and nobody has answered here yet.
  claim if succeeds {
    every name, rider in @riders {
      not rider.is_seen_at_roll_call
        and rider.seen_earlier
          == if old @phase is :idle { none } else { (old @riders).get(name)?.seen_earlier }
    }
  }

  // A rider who was seen on the leg has unknown fuel, and is no longer in doubt once it's read.
  claim if succeeds {
    every name, rider in @riders {
      not rider.may_have_detoured
        and if (old @riders).get(name)?.may_have_detoured == true { rider.fuel is none }
    }
  }

  at = @route.stop(stop_name).place()
  ridden: Km? = match @phase {
    :idle => none
    :halted(open) => fail Refusal.roll_call_open(open.name)
    :riding(leg) => Km.of(at.km - leg.from.km) else fail Refusal.behind(leg.from.name)
  }

  @phase = :halted(at)
  for _, edit rider in @riders {
    invariant every name, was in old @riders {
      @riders.get(name)
        == if _rest.has(name) {
          was
        } else if ridden is some(distance) {
          was.called_after(distance)
        } else {
          was.called_to_start()
        }
    }

    rider = if ridden is some(distance) {
      rider.called_after(distance)
    } else {
      rider.called_to_start()
    }
  }
}

// A place or a reason that begins with another rider's name was probably meant for them both.
pub fn Tour.second_rider(self, name: Name, note: Note) -> Name? {
  other = try values.leading_name(note)
  if other != name and @riders.has(other) { other } else { none }
}

fn Tour.check_one_rider(self, name: Name, note: Note) {
  if @second_rider(name, note) is some(other) { fail Refusal.second_rider(other) }
}

pub fn Tour.mark(edit self, name: Name, attendance: Attendance, now: Moment) {
  claim succeeds
    == (old @phase is :halted(_)
      and (old @riders).has(name)
      and if attendance.reason() is some(reason) { (old self).second_rider(name, reason) is none })
  claim if succeeds {
    @riders.get(name) is some(rider) and rider.attendance == attendance
  }

  claim differs_only_at(old @riders, @riders, name)

  claim if succeeds {
    @riders[name].fuel == if attendance is :present { (old @riders)[name].fuel } else { none }
  }

  // Answering the roll call counts as being seen at the halt, and no other mark does.
  claim if attendance is not :present { keeps_sightings(old @riders, @riders) }
  claim if succeeds and attendance is :present and @phase is :halted(at) {
    @riders[name].last_seen == Sighting { place: at.name, time: now }
  }

  at = @halt()
  @check_on_roster(name)
  if attendance.reason() is some(reason) { @check_one_rider(name, reason) }
  edit rider = @riders[name]
  rider.attendance = attendance
  if attendance is :present {
    rider.see_at_roll_call(Sighting { place: at.name, time: now })
  } else {
    rider.fuel = none  // Nobody knows how far a bike goes while it's away from the convoy.
  }
}

// A sighting doesn't account for a rider. Nothing here can judge a place's words, so their fuel is
// in doubt, and one who was present at a halt has to answer again. Returns whether it made them
// missing.
pub fn Tour.record_sighting(edit self, name: Name, place: Note, now: Moment) -> Bool {
  claim succeeds == ((old @riders).has(name) and (old self).second_rider(name, place) is none)
  claim differs_only_at(old @riders, @riders, name)
  claim if succeeds {
    result == (@phase is :halted(_) and (old @riders)[name].attendance is :present)
  }

  claim if succeeds {
    @riders[name] == Rider {
      ..(old @riders)[name],
      attendance: if result { :missing } else { (old @riders)[name].attendance },
      last_seen: Sighting { place, time: now },
      seen_earlier: none,
      is_seen_at_roll_call: false,
      fuel: if @phase is :riding(_) { (old @riders)[name].fuel } else { none },
      may_have_detoured: @phase is :riding(_) or (old @riders)[name].may_have_detoured,
    }
  }

  @check_on_roster(name)
  @check_one_rider(name, place)
  edit rider = @riders[name]
  rider.see(Sighting { place, time: now })
  if @phase is :riding(_) { rider.may_have_detoured = true } else { rider.fuel = none }
  has_left = @phase is :halted(_) and rider.attendance is :present
  if has_left { rider.attendance = :missing }
  has_left
}

// ## Fuel

fn Tour.check_present(self, name: Name) {
  _ = @halt()
  @check_on_roster(name)
  if @riders[name].attendance is not :present { fail Refusal.not_present(name) }
}

// Records a full tank from the halt's pump.
pub fn Tour.refuel(edit self, name: Name) {
  claim if is_on_route(old self) {
    succeeds
      == (@phase is :halted(at)
        and (old @riders).get(name)?.attendance == :present
        and any stop in @route.stops { stop.km == at.km and stop.has_fuel })
  }

  claim if succeeds {
    was = (old @riders)[name]
    full = was.bike.range
    @phase is :halted(at)
      and @riders[name] == Rider { ..was, fuel: full, last_reading: Reading { at, fuel: full } }
  }

  claim differs_only_at(old @riders, @riders, name)

  @check_present(name)
  stop = @route.stop(@halt().name)
  if not stop.has_fuel { fail Refusal.no_pump(stop.name) }
  @riders[name].record(Reading { at: @halt(), fuel: @riders[name].bike.range })
}

// Records how far a bike can go now, as after a part fill, a jerrycan or a detour.
pub fn Tour.set_fuel(edit self, name: Name, km: Km) {
  claim succeeds
    == (@phase is :halted(_)
      and (old @riders).get(name) is some(rider)
      and rider.attendance is :present
      and km <= rider.bike.range)
  claim if succeeds {
    @phase is :halted(at)
      and @riders[name]
        == Rider { ..(old @riders)[name], fuel: km, last_reading: Reading { at, fuel: km } }
  }

  claim differs_only_at(old @riders, @riders, name)

  @check_present(name)
  range = @riders[name].bike.range
  if km > range { fail Refusal.over_range(name, range) }
  @riders[name].record(Reading { at: @halt(), fuel: km })
}

// ## Leaving a halt

pub fn Tour.present_riders(self) -> Map<Name, Rider> {
  claim every name: Name {
    result.get(name)
      == if @riders.get(name)?.attendance == :present { @riders.get(name) } else { none }
  }

  @riders.filter((_, rider) => rider.attendance is :present)
}

// Whether nothing stands in the way of a departure.
pub spec fn Tour.is_ready(self) -> Bool {
  :halted(at) = @phase else return false
  convoy = @present_riders()
  nobody_is_missing(@riders)
    and not convoy.is_empty()
    and fuel.has_stop_in_reach(@route.stops, at.km, convoy)
    and formation.is_possible(convoy, @teams, @group_size)
}

// Returns the leg that the convoy would ride if it left now.
pub fn Tour.plan(self) -> Leg {
  claim succeeds == @is_ready()
  claim if succeeds {
    @phase == :halted(result.from) and is_safe(result, @riders, @group_size)
  }

  claim if succeeds { formation.splits_no_team(result.groups, @teams) }
  claim if succeeds {
    result.groups == formation.form(@present_riders(), @teams, @group_size)
  }

  claim if succeeds {
    result.to == fuel.next_stop(@route.stops, result.from.km, @present_riders()).place()
  }

  from = @halt()
  @check_nobody_is_missing()
  convoy = @present_riders()
  if convoy.is_empty() { fail Refusal.nobody_present }
  to = fuel.next_stop(@route.stops, from.km, convoy)
  Leg { from, to: to.place(), groups: formation.form(convoy, @teams, @group_size) }
}

// Closes the roll call, and returns the leg that the convoy has set out on.
pub fn Tour.depart(edit self, now: Moment) -> Leg {
  claim succeeds == (old self).is_ready()
  claim if succeeds { old @phase == :halted(result.from) }
  claim if succeeds { @phase == :riding(result) and result == (old self).plan() }

  // Those who ride on are seen leaving, and anyone else is still where they were last seen. Nothing
  // else changes, so it's the riders' recorded fuel and attendance that the leg is safe for.
  claim if succeeds {
    every name, rider in old @riders {
      @riders.get(name) is some(after)
        and after
          == if rider.attendance is :present {
            Rider {
              ..rider,
              last_seen: Sighting { place: result.from.name, time: now },
              seen_earlier: none,
              is_seen_at_roll_call: false,
            }
          } else {
            rider
          }
    }
  }

  leg = @plan()
  for _, edit rider in @riders {
    // Without this, the proof needs the longer search.
    invariant every name, was in old @riders {
      @riders.get(name)
        == if _rest.has(name) or was.attendance is not :present {
          was
        } else {
          Rider {
            ..was,
            last_seen: Sighting { place: leg.from.name, time: now },
            seen_earlier: none,
            is_seen_at_roll_call: false,
          }
        }
    }

    if rider.attendance is :present { rider.see(Sighting { place: leg.from.name, time: now }) }
  }

  @phase = :riding(leg)
  leg
}

// Ends the tour, at whichever stop the convoy has reached. The route and the roster are kept.
pub fn Tour.finish(edit self) {
  claim succeeds == (old @phase is :halted(_) and nobody_is_missing(old @riders))
  claim if succeeds { @phase is :idle }

  _ = @halt()
  @check_nobody_is_missing()
  @phase = :idle
}
