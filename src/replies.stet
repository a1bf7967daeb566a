// The words of each reply. A reply is any number of detail lines, which begin in lower case, and
// then one line that begins with OK or ERR.
import ./crews { Crew }
import ./fuel
import ./refusal { Refusal }
import ./riders { Rider, Sighting }
import ./route { Place, Route, Stop }
import ./tour { Leg, Tour }
import ./values { Name }

pub fn ok(details: [Text] = []) -> Text { "{lines(details)}OK\n" }

fn error(code: Str, message: Str, details: [Text] = []) -> Text {
  "{lines(details)}ERR {code} {message}\n"
}

fn lines(details: [Text]) -> Text { details.map(line => "{line}\n").join("") }

pub fn refused(refusal: Refusal) -> Text {
  match refusal {
    :unknown_command => error("unknown-command", "try HELP")
    :usage(form) => error("usage", form)
    :bad_value(expected) => error("bad-value", "expected {expected}")
    :second_rider(name) => error("bad-value", "{name} is a rider, so send one line for each rider")
    :stop_exists(name) => error("stop-exists", "{name} already has that name or km")
    :no_such_stop(name) => error("no-such-stop", "{name} isn't on the route")
    :out_of_order(neighbour, km) =>
      error("out-of-order", "that's at or past {neighbour}, which is at km {km}")
    :route_full => error("route-full", "a route has {route.max_stops} stops at most")
    :rider_exists(name) => error("rider-exists", "{name} is already on the roster")
    :no_such_rider(name) => error("no-such-rider", "{name} isn't on the roster")
    :roster_full => error("roster-full", "a roster has {tour.max_riders} riders at most")
    :stop_in_use(name) => error("stop-in-use", "the convoy is using {name}")
    :tour_under_way => error("tour-under-way", "use WITHDRAW until the tour is finished")
    :riding => error("riding", "that has to wait for the next roll call")
    :behind(left) => error("behind", "that stop comes before {left}, which the convoy has left")
    :no_roll_call => error("no-roll-call", "open one with ROLLCALL")
    :roll_call_open(name) => error("roll-call-open", "one is already open at {name}")
    :riders_missing(missing) => error(
      "missing",
      "{missing.size.with_noun("rider", "riders")} not accounted for",
      attendance_lines(missing),
    )
    :not_present(name) => error("not-present", "mark {name} with HERE first")
    :no_pump(name) => error("no-pump", "{name} has no fuel, so use GAUGE for a jerrycan")
    :over_range(name, range) => error("over-range", "a full tank takes {name} only {range} km")
    :too_few_qualified(count, front_only, rear_only, either) => error(
      "unqualified",
      "need {count} front and {count} rear, have {front_only} front, {rear_only} rear and {either} both",
    )
    :crowded(teams, size) => error(
      "crowded",
      "{teams.size.with_noun("team", "teams")} won't fit in a group of {size} with a front and a rear",
      teams.map(crew => "crowded {crew.riders.join(" ")}"),
    )
    :unled(teams, convoy) => error(
      "unled",
      "the free riders can't fill every open end, so use UNTEAM or TEAM",
      teams.filter_map(needs_line) + teams.flat_map(crew => spare_lines(crew, convoy)),
    )
    :nobody_present => error("nobody-present", "nobody is riding on, so use FINISH")
    :end_of_route => error("end-of-route", "this is the last stop, so use FINISH")
    :fuel_unknown(names) =>
      error("fuel-unknown", "use REFUEL or GAUGE", names.map(name => "unknown {name}"))
    :out_of_range(leg_end, distance, short) => error(
      "out-of-range",
      "{short.size.with_noun("bike", "bikes")} can't cover the {distance} km to {leg_end}",
      short.map((name, rider) => "short {name} {fuel_words(rider)} reserve {rider.bike.reserve}"),
    )
  }
}

pub fn sign_in_first() -> Text { error("sign-in", "begin with AUTH token") }

pub fn wrong_token() -> Text { error("wrong-token", "that isn't a captain's token") }

pub fn not_saved() -> Text {
  error("not-saved", "nothing was changed, so try again later")
}

pub fn maybe_saved() -> Text { error("maybe-saved", "check before you send that again") }

pub fn too_long() -> Text { error("too-long", "the line is too long") }

pub fn busy() -> Text { error("busy", "try again later") }

pub fn stop_line(stop: Stop) -> Text {
  "stop {stop.name} {stop.km} {if stop.has_fuel { "fuel" } else { "dry" }}"
}

pub fn rider_line(name: Name, rider: Rider) -> Text {
  "rider {name} {rider.bike.range} {rider.bike.reserve} {rider.skill.name}"
}

pub fn team_lines(current: Tour) -> List<Text> {
  current.teams.all.map(team => "team {team.join(" ")}")
}

fn needs_line(crew: Crew) -> Text? {
  need = try crew.need()
  "needs {need.name} {crew.riders.join(" ")}"
}

fn spare_lines(crew: Crew, convoy: Map<Name, Rider>) -> List<Text> {
  crew.middle.filter_map(name => {
    rider = convoy.get(name) else panic("a crew's riders are in the convoy")
    if rider.skill is :plain { none } else { "spare {name} {rider.skill.name}" }
  })
}

pub fn attendance_lines(roster: Map<Name, Rider>) -> List<Text> {
  roster
    .map((name, rider) => match rider.attendance {
      :missing => missing_lines(name, rider)
      :present => ["present {name} {fuel_words(rider)}"]
      :excused(reason) => ["excused {name} {reason}"]
      :withdrawn(reason) => ["withdrawn {name} {reason}"]
    })
    .join([])
}

pub fn missing_lines(name: Name, rider: Rider) -> List<Text> {
  latest = "missing {name} {sighting_words(rider.last_seen)}"
  if rider.seen_earlier is none { return [latest] }
  [latest, "earlier {name} {sighting_words(rider.seen_earlier)}"]
}

fn fuel_words(rider: Rider) -> Text {
  if rider.fuel is some(km) { "fuel {km}" } else { "fuel unknown" }
}

fn sighting_words(sighting: Sighting?) -> Text {
  seen = sighting else return "never seen"
  "seen {seen.time} at {seen.place}"
}

// Each group's riders are in the order that they ride, from front to rear.
pub fn leg_lines(current: Tour, leg: Leg) -> List<Text> {
  // **Everyone who is present is warned by name, unless their bike can finish.** That holds at a
  // halt too, where PLAN gives these lines.
  claim every name, rider in current.present_riders() {
    fuel.can_finish(current.route.stops, leg.from.km, rider)
      or (gap_warning(current.route, leg.from, name, rider) is some(line) and result.has(line))
  }

  reason = current.route.leg_end_at(leg.to).name
  var details: List<Text> = ["leg {leg.from.name} {leg.to.name} {leg.to.km - leg.from.km} {reason}"]
  for at, group in leg.groups { details.push("group {at + 1} {group.in_order().join(" ")}") }
  details + dry_stop_warning(current) + gap_warnings(current, leg)
}

// Says so if a change to the route has left the convoy riding toward a stop with no fuel.
pub fn dry_stop_warning(current: Tour) -> List<Text> {
  :riding(leg) = current.phase else return []
  if current.route.leg_end_at(leg.to) is not :dry { return [] }
  ["warning {leg.to.name} has no fuel, so halt sooner if you can and plan again"]
}

// The captain hears of a gap while there's still time to find a jerrycan or another bike. The
// search begins where the leg does, since its end may no longer have fuel.
fn gap_warnings(current: Tour, leg: Leg) -> List<Text> {
  // Silence means that every bike can finish, at a halt or on a leg.
  claim if result.is_empty() {
    every _, rider in current.present_riders() {
      fuel.can_finish(current.route.stops, leg.from.km, rider)
    }
  }

  current.present_riders()
    .filter_map((name, rider) => gap_warning(current.route, leg.from, name, rider))
}

fn gap_warning(road: Route, from: Place, name: Name, rider: Rider) -> Text? {
  claim (result is none) == fuel.can_finish(road.stops, from.km, rider)
  claim if result is some(line) { line.starts_with("warning {name} can't cover the ") }

  gap = try fuel.first_uncrossable_gap(road, from, rider)
  distance = gap.to.km - gap.from.km
  is_full = gap.from != from or rider.fuel == rider.bike.range
  tank: Text = if is_full { "on a full tank" } else { "with {fuel_words(rider)}" }
  "warning {name} can't cover the {distance} km from {gap.from.name} to {gap.to.name} {tank}"
}

pub fn status_lines(current: Tour) -> List<Text> {
  // **Everyone on a leg is warned by name, unless their bike can finish.**
  claim if current.phase is :riding(leg) {
    every name, rider in current.present_riders() {
      fuel.can_finish(current.route.stops, leg.from.km, rider)
        or (gap_warning(current.route, leg.from, name, rider) is some(line) and result.has(line))
    }
  }

  match current.phase {
    :idle => ["idle"]
    :halted(at) => ["halted {at.name} {at.km}"] + attendance_lines(current.riders)
    :riding(leg) => leg_lines(current, leg) + attendance_lines(current.riders)
  }
}
