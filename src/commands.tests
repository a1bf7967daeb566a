// Rides random tours, and compares the replies with a model that's written from the spec's words.
import random
import ./helpers { code_of, send, send_all }
import ./team_rules { Convoy }

type Answer = unheard | here | excused | withdrawn

// `roll_call` is the number of the roll call that was answered, if the report was a HERE.
data Report { words: Text, roll_call: Int? = none }

data Member {
  name: Text,
  range: Int,
  reserve: Int,
  skill: Text,
  answer: Answer = :unheard,
  runs_dry_at: Int? = none,      // The km at which the tank will be empty, if that's known.
  reading: (Text, Int)? = none,  // The stop and the fuel of the last REFUEL or GAUGE.
  reports: List<Report> = [],    // Every sighting that there has been.
}

// The spec allows many groupings, so a leg keeps the lines that the server gave, once they're
// checked.
type Stage = idle | halted | riding(to: Int, groups: List<Text>)

data Waypoint { name: Text, km: Int, has_fuel: Bool }

fn km_of(route: [Waypoint], name: Str) -> Int? { route.first_where(stop => stop.name == name)?.km }

type Model {
  route: List<Waypoint> = [],  // This is in order of km.
  members: List<Member> = [],
  group_size: Int = 6,
  teams: List<List<Text>> = [],
  stage: Stage = :idle,
  km: Int = 0,  // Where the convoy is halted, or last was.
  seen_on_leg: Set<Text> = Set(),
  roll_calls: Int = 0,          // How many there have been in all.
  earlier_roll_calls: Int = 0,  // How many of those were in earlier tours.
  now: Moment = Moment.epoch(),
}

// ## What the server should say

fn Model.stop_at(self, km: Int) -> edit Waypoint? { @route.first_where(stop => stop.km == km) }

fn Model.has_stop_at(self, km: Int) -> Bool { @stop_at(km) is not none }

fn Model.has_pump_at(self, km: Int) -> Bool { @stop_at(km)?.has_fuel == true }

fn Model.name_at(self, km: Int) -> Text { @stop_at(km)?.name else "nowhere" }

fn Model.finish_km(self) -> Int? { @route.last()?.km }

fn Model.continuing(self) -> List<Member> { @members.filter(member => member.answer is :here) }

// Rides on a kilometre at a time, until some bike would have to use its reserve.
fn Model.last_safe_stop(self) -> Int? {
  finish = try @finish_km()
  var found: Int? = none
  for km in @km + 1..=finish {
    if @continuing().any(one => one.runs_dry_at is some(dry) and km + one.reserve > dry) { break }
    if @can_end_at(km) { found = km }
  }

  found
}

fn Model.convoy(self) -> Convoy {
  skills = Map.of(@continuing(), member => (member.name, member.skill))
  Convoy { skills, teams: @teams, group_size: @group_size }
}

// Returns the code of the first obstacle that's there, or "OK".
fn verdict(obstacles: [(Bool, Str)]) -> Text {
  obstacles.first_where(obstacle => obstacle.0)?.1 else "OK"
}

fn Model.departure_code(self) -> Text {
  if @stage is not :halted { return "no-roll-call" }
  convoy = @convoy()
  verdict([
    (@members.any(member => member.answer is :unheard), "missing"),
    (@continuing().is_empty(), "nobody-present"),
    (@finish_km() == @km, "end-of-route"),
    (@continuing().any(member => member.runs_dry_at is none), "fuel-unknown"),
    (@last_safe_stop() is none, "out-of-range"),
    (Convoy { ..convoy, teams: [] }.is_unled(), "unqualified"),
    (not convoy.crowded_lines().is_empty(), "crowded"),
    (convoy.is_unled(), "unled"),
  ])
}

fn pump_word(has_fuel: Bool) -> Str {
  if has_fuel { "fuel" } else { "dry" }
}

fn Model.missing_lines(self, member: Member) -> List<Text> {
  latest = member.reports.last() else return ["missing {member.name} never seen"]
  var lines: List<Text> = ["missing {member.name} {latest.words}"]
  if latest.roll_call is some(number)
      and number > @earlier_roll_calls
      and member.reports.last_where(report => report.roll_call != number) is some(earlier) {
    lines.push("earlier {member.name} {earlier.words}")
  }

  lines
}

fn Model.member_lines(self, member: Member) -> List<Text> {
  match (member.answer, member.runs_dry_at) {
    (:unheard, _) => @missing_lines(member)
    (:here, some(dry)) => ["present {member.name} fuel {dry - @km}"]
    (:here, none) => ["present {member.name} fuel unknown"]
    (:excused, _) => ["excused {member.name} late"]
    (:withdrawn, _) => ["withdrawn {member.name} ill"]
  }
}

fn Model.everyone_missing(self) -> List<Text> {
  @members.filter(member => member.answer is :unheard).flat_map(member => @missing_lines(member))
}

// A refusal for missing riders lists them as MISSING does, and counts riders and not lines.
fn Model.check_refusal(self, reply: Str) {
  lines = reply.lines().filter(line => not line.starts_with("ERR ")).map(line => Text(line))
  if code_of(reply) == "crowded" { expect lines == @convoy().crowded_lines() }
  if code_of(reply) == "unled" { expect lines == @convoy().unled_lines() }
  if code_of(reply) != "missing" { return }
  count = @members.count(member => member.answer is :unheard).with_noun("rider", "riders")
  expect reply == "{@everyone_missing().join("\n")}\nERR missing {count} not accounted for"
}

fn Model.can_end_at(self, km: Int) -> Bool { @has_pump_at(km) or @finish_km() == km }

fn Model.dry_warning(self) -> List<Text> {
  :riding(to, _) = @stage else return []
  if @can_end_at(to) { return [] }
  ["warning {@name_at(to)} has no fuel, so halt sooner if you can and plan again"]
}

// Sets out with the fuel that it has and rides a kilometre at a time, filling up at each pump.
fn Model.gap_warning(self, member: Member) -> Text? {
  var left_at = @km, dry = member.runs_dry_at else panic("nobody departs with unknown fuel")
  for km in @km + 1..=try @finish_km() {
    if not @can_end_at(km) { continue }
    if km + member.reserve > dry {
      fuel = dry - left_at
      tank: Text = if fuel == member.range { "on a full tank" } else { "with fuel {fuel}" }
      return "warning {member.name} can't cover the {km - left_at} km from {@name_at(left_at)} to {@name_at(km)} {tank}"
    }

    left_at = km
    dry = km + member.range
  }

  none
}

fn Model.leg_lines(self, to: Int, groups: List<Text>) -> List<Text> {
  reason = if @finish_km() == to { "finish" } else if @has_pump_at(to) { "fuel" } else { "dry" }
  gaps = @continuing().filter_map(member => @gap_warning(member))
  ["leg {@name_at(@km)} {@name_at(to)} {to - @km} {reason}"] + groups + @dry_warning() + gaps
}

fn Model.team_lines(self) -> List<Text> { @teams.map(team => "team {team.join(" ")}") }

fn Model.status_lines(self) -> List<Text> {
  riders = @members.flat_map(member => @member_lines(member))
  match @stage {
    :idle => ["idle"]
    :halted => ["halted {@name_at(@km)} {@km}"] + riders
    :riding(to, groups) => @leg_lines(to, groups) + riders
  }
}

// Returns the detail lines of a reply that has to be OK.
fn details(reply: Str) -> List<Text> {
  lines = reply.lines().map(line => Text(line))
  expect lines.last() == "OK"
  lines[..lines.size - 1]
}

fn riders_in(group_line: Str) -> List<Text> {
  group_line.words().list()[2..].map(name => Text(name))
}

fn Model.check_groups(self, groups: [Text]) {
  for at, line in groups { expect line.starts_with("group {at + 1} ") }
  @convoy().check_groups(groups.map(line => riders_in(line)))
}

// Returns the stage that departing now would lead to.
fn Model.check_plan(self, reply: Str) -> Stage? {
  expect code_of(reply) == @departure_code()
  @check_refusal(reply)
  if code_of(reply) != "OK" { return none }
  to = @last_safe_stop() else panic("the model would have refused")
  groups = details(reply).filter(line => line.starts_with("group "))
  @check_groups(groups)
  expect details(reply) == @leg_lines(to, groups)
  :riding(to, groups)
}

fn Model.check_queries(self, edit tour: Tour) {
  expect details(send(edit tour, "ROUTE"))
    == @route.map(stop => "stop {stop.name} {stop.km} {pump_word(stop.has_fuel)}")
  expect details(send(edit tour, "ROSTER"))
    == @members.map(one => "rider {one.name} {one.range} {one.reserve} {one.skill}")
  expect details(send(edit tour, "TEAMS")) == @team_lines()
  expect details(send(edit tour, "STATUS")) == @status_lines()
  missing = send(edit tour, "MISSING")
  if @stage is :halted {
    expect details(missing) == @everyone_missing()
  } else {
    expect code_of(missing) == "no-roll-call"
  }
}

// ## What a captain may send
// Each of these changes the model if the server should accept the request.

// `case` names something unusual about the step, so that the test can tell that it was tried.
// `details` are the lines that its reply has, apart from a warning.
data Step { line: Text, code: Text, case: Text = "", details: List<Text> = [] }

fn Model.has_member(self, name: Str) -> Bool { @members.any(member => member.name == name) }

fn Model.is_here(self, name: Str) -> Bool { @continuing().any(member => member.name == name) }

fn Model.member(self, name: Str) -> edit Member {
  @members.first_where(member => member.name == name) else panic("no such member")
}

fn Model.seen_at(self, place: Str) -> Report { Report { words: "seen {@now} at {place}" } }

// A step that may come at any stage, which is then its case.
fn Model.step(self, line: Str, code: Str) -> Step {
  case = match @stage {
    :idle => "between tours"
    :halted => "at a halt"
    :riding(_, _) => "on a leg"
  }

  Step { line, code, case }
}

fn Model.is_riding(self) -> Bool { @stage is :riding(_, _) }

// A new stop takes the name of one that was removed, if there is one.
fn Model.add_stop(edit self, km: Int, has_fuel: Bool) -> Step {
  var number = 0
  while km_of(@route, "s{number}") is not none { number += 1 }
  name: Text = @stop_at(km)?.name else "s{number}"
  code = verdict([(@has_stop_at(km), "stop-exists")])
  if code == "OK" {
    @route.insert(@route.count(stop => stop.km < km), Waypoint { name, km, has_fuel })
  }

  @step("STOP {name} {km} {pump_word(has_fuel)}", code)
}

fn Model.remove_stop(edit self, km: Int) -> Step {
  line = "UNSTOP {@name_at(km)}"
  code = verdict([
    (not @has_stop_at(km), "no-such-stop"),
    (@stage is not :idle and km == @km, "stop-in-use"),
    (@stage is :riding(to, _) and km == to, "stop-in-use"),
  ])
  if code != "OK" { return @step(line, code) }
  fueled = @members.filter(member => member.runs_dry_at is not none)
  if @stage is not :idle and fueled.any(member => member.reading?.0 == @name_at(km)) {
    return Step { line, code: "stop-in-use", case: "for a bike's fuel" }
  }

  @route.retain(stop => stop.km != km)
  @step(line, code)
}

fn Model.set_pump(edit self, km: Int, has_fuel: Bool) -> Step {
  code = verdict([(not @has_stop_at(km), "no-such-stop")])
  if edit @stop_at(km) is some(stop) { stop.has_fuel = has_fuel }
  @step("PUMP {@name_at(km)} {pump_word(has_fuel)}", code)
}

fn Model.move_stop(edit self, from: Int, to: Int) {
  edit moving = @stop_at(from) else panic("no such stop")
  moving.km = to
  if @stage is :idle { return }
  if @km == from { @km = to }
  if @stage is :riding(end, groups) and end == from { @stage = :riding(to, groups) }
  for edit member in @members {
    if member.runs_dry_at is none { continue }
    (stop, fuel) = member.reading else panic("known fuel was read somewhere")
    read_at = km_of(@route, stop) else panic("a stop stays while fuel is counted from it")
    corrected = read_at + fuel
    member.runs_dry_at = if corrected < @km { none } else { corrected }
  }
}

fn Model.total_fuel(self) -> Int { @members.sum(member => (member.runs_dry_at else @km) - @km) }

fn Model.correct_km(edit self, from: Int, to: Int) -> Step {
  line = "KM {@name_at(from)} {to}"
  code = verdict([
    (to < 0, "bad-value"),
    (not @has_stop_at(from), "no-such-stop"),
    (@route.any(stop => from < stop.km <= to or to <= stop.km < from), "out-of-order"),
  ])
  if code != "OK" { return @step(line, code) }

  var moved = copy self
  moved.move_stop(from, to)
  if moved.stage is :riding(end, _)
      and not moved.continuing()
        .all(one => one.runs_dry_at is some(dry) and end + one.reserve <= dry) {
    return @step(line, "out-of-range")
  }

  step = @step(line, code)
  gain = moved.total_fuel() - @total_fuel()
  self = moved
  if gain == 0 { return step }
  Step { ..step, case: "{step.case}, {if gain < 0 { "costing" } else { "adding" }} fuel" }
}

fn Model.enroll(edit self, member: Member) -> Step {
  code = verdict([(@is_riding(), "riding"), (@has_member(member.name), "rider-exists")])
  if code == "OK" { @members.push(member) }
  @step("RIDER {member.name} {member.range} {member.reserve} {member.skill}", code)
}

fn Model.drop(edit self, name: Str) -> Step {
  code =
    verdict([(not @has_member(name), "no-such-rider"), (@stage is not :idle, "tour-under-way")])
  if code == "OK" {
    @members.retain(member => member.name != name)
    @take_out_of_teams([name])
  }

  @step("DROP {name}", code)
}

fn Model.change_bike(edit self, name: Str, range: Int, reserve: Int) -> Step {
  code = verdict([(@is_riding(), "riding"), (not @has_member(name), "no-such-rider")])
  if code == "OK" {
    @member(name) = Member { ..@member(name), range, reserve, runs_dry_at: none }
  }

  @step("BIKE {name} {range} {reserve}", code)
}

fn Model.change_skill(edit self, name: Str, skill: Str) -> Step {
  code = verdict([(@is_riding(), "riding"), (not @has_member(name), "no-such-rider")])
  if code == "OK" { @member(name).skill = skill }
  @step("SKILL {name} {skill}", code)
}

fn Model.change_group_size(edit self, size: Int) -> Step {
  code = verdict([(@is_riding(), "riding")])
  if code == "OK" { @group_size = size }
  @step("GROUPSIZE {size}", code)
}

fn Model.take_out_of_teams(edit self, names: [Text]) {
  for edit team in @teams { team.retain(name => not names.has(name)) }
  @teams.retain(team => team.size > 1)
}

fn Model.team(edit self, names: [Text]) -> Step {
  code = verdict([
    (names.size == 1, "usage"),
    (Set.of(names).size < names.size, "bad-value"),
    (@is_riding(), "riding"),
    (names.any(name => not @has_member(name)), "no-such-rider"),
  ])
  if code == "OK" {
    @take_out_of_teams(names)
    @teams.push(names)
  }

  @step("TEAM {names.join(" ")}", code)
}

fn Model.unteam(edit self, names: [Text]) -> Step {
  code =
    verdict([(@is_riding(), "riding"), (names.any(name => not @has_member(name)), "no-such-rider")])
  if code == "OK" { @take_out_of_teams(names) }
  @step("UNTEAM {names.join(" ")}", code)
}

fn Model.keep(edit self, planned: Stage?) -> Step {
  if planned is some(:riding(_, groups)) { @teams = groups.map(line => riders_in(line)) }
  Step { line: "KEEP", code: @departure_code(), details: @team_lines() }
}

fn Model.mark(edit self, names: [Text], answer: Answer) -> Step {
  line = match answer {
    :unheard => "ABSENT {names.join(" ")}"
    :here => "HERE {names.join(" ")}"
    :excused => "EXCUSE {names[0]} late"
    :withdrawn => "WITHDRAW {names[0]} ill"
  }

  code = verdict([
    (@stage is not :halted, "no-roll-call"),
    (names.any(name => not @has_member(name)), "no-such-rider"),
  ])
  if code != "OK" { return Step { line, code } }
  report = Report { ..@seen_at("{@name_at(@km)}"), roll_call: @roll_calls }
  for name in names {
    edit member = @member(name)
    member.answer = answer
    if answer is :here { member.reports.push(report) } else { member.runs_dry_at = none }
  }

  Step { line, code }
}

fn Model.see(edit self, name: Str, place: Str) -> Step {
  word = place.cut(' ').0.lower_ascii()
  code = verdict([
    (not @has_member(name), "no-such-rider"),
    (word != name and @has_member(word), "bad-value"),
  ])
  step = @step("SEEN {name} {place}", code)
  if code != "OK" { return step }
  report = @seen_at(place)
  @member(name).reports.push(report)
  if @is_riding() { @seen_on_leg.add(name) } else { @member(name).runs_dry_at = none }
  if @stage is not :halted or not @is_here(name) { return step }
  @member(name).answer = :unheard
  Step { ..step, case: "for a present rider", details: @missing_lines(@member(name)) }
}

// Returns the code for recording this rider's fuel, apart from what depends on the amount.
fn Model.fuel_code(self, name: Str) -> Text {
  verdict([
    (@stage is not :halted, "no-roll-call"),
    (not @has_member(name), "no-such-rider"),
    (not @is_here(name), "not-present"),
  ])
}

fn Model.record_fuel(edit self, name: Str, fuel: Int) {
  @member(name) = Member {
    ..@member(name),
    runs_dry_at: @km + fuel,
    reading: (@name_at(@km), fuel),
  }
}

fn Model.refuel(edit self, names: [Text]) -> Step {
  line = "REFUEL {names.join(" ")}"
  for name in names {
    if @fuel_code(name) != "OK" { return Step { line, code: @fuel_code(name) } }
    if not @has_pump_at(@km) { return Step { line, code: "no-pump" } }
  }

  for name in names { @record_fuel(name, @member(name).range) }
  Step { line, code: "OK" }
}

fn Model.gauge(edit self, name: Str, reading: Int) -> Step {
  line = "GAUGE {name} {reading}"
  if @fuel_code(name) != "OK" { return Step { line, code: @fuel_code(name) } }
  if reading > @member(name).range { return Step { line, code: "over-range" } }
  @record_fuel(name, reading)
  Step { line, code: "OK" }
}

fn Model.call_the_roll(edit self, km: Int) -> Step {
  line = "ROLLCALL {@name_at(km)}"
  code = verdict([
    (not @has_stop_at(km), "no-such-stop"),
    (@stage is :halted, "roll-call-open"),
    (@is_riding() and km < @km, "behind"),
  ])
  if code != "OK" { return Step { line, code } }

  is_new_tour = @stage is :idle
  has_turned_back = @is_riding() and km == @km
  var case: Text = if @stage is :riding(to, _) and km > to { "past the leg's end" } else { "" }
  for edit member in @members {
    if is_new_tour and member.answer is :withdrawn { case = "after withdrawing from the last tour" }
    if is_new_tour or member.answer is not :withdrawn { member.answer = :unheard }
    if is_new_tour { member.runs_dry_at = none }
    if member.runs_dry_at is some(dry) and dry < km {
      member.runs_dry_at = none
      case = "past an empty tank"
    }

    if has_turned_back and member.runs_dry_at is not none {
      member.runs_dry_at = none
      case = "after turning back"
    }

    if @seen_on_leg.has(member.name) and member.runs_dry_at is not none {
      member.runs_dry_at = none
      case = "after a sighting on the leg"
    }
  }

  if is_new_tour { @earlier_roll_calls = @roll_calls }
  @roll_calls += 1
  @seen_on_leg = Set()
  @stage = :halted
  @km = km
  Step { line, code, case }
}

fn Model.depart(edit self, planned: Stage) -> Step {
  @stage = planned
  report = @seen_at("{@name_at(@km)}")
  for edit member in @members {
    if member.answer is :here { member.reports.push(report) }
  }

  Step { line: "DEPART", code: "OK" }
}

fn Model.finish(edit self) -> Step {
  code = verdict([
    (@stage is not :halted, "no-roll-call"),
    (@members.any(member => member.answer is :unheard), "missing"),
  ])
  if code == "OK" { @stage = :idle }
  Step { line: "FINISH", code }
}

// ## Random tours

fn random_member(edit rng: random.Rng, name: Str) -> Member {
  skill = ["plain", "front", "rear", "both", "both"][rng.below(5)]
  Member { name, range: 10 + rng.below(15), reserve: rng.below(4), skill }
}

fn random_start(edit rng: random.Rng, edit tour: Tour) -> Model {
  var model = Model {}, steps = List<Step>(), km = 0
  for _ in 0..8 {
    steps.push(model.add_stop(km, rng.below(4) > 0))
    km += 1 + rng.below(8)
  }

  for number in 0..2 + rng.below(5) {
    steps.push(model.enroll(random_member(edit rng, "r{number}")))
  }

  if rng.below(5) > 0 { steps.push(model.change_group_size(2 + rng.below(4))) }
  for step in steps { send_all(edit tour, [step.line]) }
  model
}

// This is nearly always someone on the roster.
fn Model.random_name(self, edit rng: random.Rng) -> Text {
  if rng.below(15) > 0 and rng.choice(@members) is some(member) { return member.name }
  "r{rng.below(8)}"
}

// This is usually a stop on the leg or just past it, and otherwise nearly always on the route.
fn Model.random_km(self, edit rng: random.Rng) -> Int {
  near = @route.filter(stop => @stage is :riding(to, _) and @km <= stop.km <= to + 6)
  if rng.below(3) > 0 and rng.choice(near) is some(stop) { return stop.km }
  if rng.below(10) > 0 and rng.choice(@route) is some(stop) { return stop.km }
  rng.below(50)
}

fn Model.km_before_halt(self) -> Int { @route.last_where(stop => stop.km < @km)?.km else @km }

// Changes the route, the roster or the group size.
fn Model.random_edit(edit self, edit rng: random.Rng) -> Step {
  (name, km, other) =
    (@random_name(edit rng), @random_km(edit rng), random_member(edit rng, "r{rng.below(8)}"))
  match rng.below(10) {
    0..=1 => @add_stop(rng.below(50), rng.below(4) > 0)
    2 => @remove_stop(if rng.below(3) == 0 { @km_before_halt() } else { km })
    3..=4 => @set_pump(km, rng.below(3) > 0)
    5 => @enroll(other)
    6 => @drop(name)
    7 => @change_bike(name, other.range, other.reserve)
    8 => @change_skill(name, other.skill)
    else => @change_group_size(2 + rng.below(4))
  }
}

// This is usually a stop that the convoy is using, or the one before its halt.
fn Model.random_correction(edit self, edit rng: random.Rng) -> Step {
  km = match rng.below(4) {
    0 => @km
    1 => @km_before_halt()
    2 if @stage is :riding(to, _) => to
    else => @random_km(edit rng)
  }

  @correct_km(km, km + rng.below(11) - 5)
}

fn Model.random_team_step(edit self, edit rng: random.Rng, planned: Stage?) -> Step {
  names = List.filled_by([1, 2, 2, 2, 3, 4][rng.below(6)], _ => @random_name(edit rng))
  match rng.below(6) {
    0..=2 => @team(names)
    3 => @unteam(names)
    else => @keep(planned)
  }
}

fn Model.random_step(edit self, edit rng: random.Rng, planned: Stage?) -> Step {
  if rng.below(if @is_riding() { 5 } else { 25 }) == 0 { return @random_correction(edit rng) }
  if rng.below(20) == 0 { return @random_team_step(edit rng, planned) }
  if rng.below(if @stage is :halted { 10 } else { 3 }) == 0 { return @random_edit(edit rng) }

  // Left to chance alone, the convoy would seldom move.
  if planned is some(stage) and rng.below(3) > 0 { return @depart(stage) }
  if @stage is not :halted and rng.below(4) == 0 { return @call_the_roll(@random_km(edit rng)) }
  if rng.below(3) == 0 and @members.first_where(member => member.answer is :unheard) is some(late) {
    return @mark([late.name], :here)
  }

  if rng.below(3) == 0
      and @continuing().first_where(member => member.runs_dry_at is none) is some(unread) {
    return @gauge(unread.name, unread.range - rng.below(4))
  }

  name = @random_name(edit rng)
  var names: List<Text> = [name]
  while rng.below(2) == 0 { names.push(@random_name(edit rng)) }
  match rng.below(30) {
    0 => @mark(names, :unheard)
    1 => @mark([name], :excused)
    2 => @mark([name], :withdrawn)
    3..=12 => @mark(names, :here)
    13..=14 => @see(name, "warung {rng.below(100)}")
    15..=22 => @refuel(names)
    23..=26 => @gauge(name, rng.below(25))
    27 => @call_the_roll(@random_km(edit rng))
    28 => @see(name, "R{rng.below(8)} Motor")
    else => @finish()
  }
}

// The step that was taken, with the reply to a PLAN just before it, and its own.
data Turn { plan: Text, step: Step, reply: Text }

// Takes a random step in both the model and the tour, and checks every reply around it.
fn Model.check_random_turn(edit self, edit rng: random.Rng, edit tour: Tour) -> Turn {
  @now += 1s
  plan = send(edit tour, "PLAN")
  planned = @check_plan(plan)
  if planned is none {
    expect send(edit tour, "DEPART", @now) == plan
    expect send(edit tour, "KEEP") == plan
  }

  step = @random_step(edit rng, planned)
  reply = send(edit tour, step.line, @now)
  expect code_of(reply) == step.code
  @check_refusal(reply)
  if step.line == "DEPART" {
    expect reply == plan
  } else if step.code == "OK" {
    expect details(reply) == step.details + @dry_warning()
  }

  @check_queries(edit tour)
  Turn { plan, step, reply }
}

test "random tours agree with the model" {
  set_time_limit(120s)
  var tried = Map<Text, Int>()
  for seed in 0..500 {
    var rng = random.new(u64(seed)), tour = Tour()
    var model = random_start(edit rng, edit tour)
    for _ in 0..300 {
      turn = model.check_random_turn(edit rng, edit tour)
      tally(edit tried, turn, model, edit tour)
    }
  }

  // The tours are varied enough to meet each of these many times.
  expect steps_to_try.filter(step => (tried.get(step) else 0) < 20) == []
}

// ## What was tried

// The model and the tour are as the turn left them.
fn tally(edit tried: Map<Text, Int>, turn: Turn, model: Model, edit tour: Tour) {
  Turn { plan, step, reply } = turn
  if code_of(plan) != "OK" { tried.increment("DEPART {code_of(plan)}") }

  verb = step.line.cut(' ').0
  tried.increment("{verb} {step.code} {step.case}".trim_end())
  if reply.contains(" has no fuel, so halt") { tried.increment("{verb} warns of a dry stop") }
  if verb == "ROLLCALL"
      and step.code == "OK"
      and model.everyone_missing().any(line => line.starts_with("earlier ")) {
    tried.increment("ROLLCALL keeps an earlier place")
  }

  if step.code == "OK" and not model.teams.is_empty() { tried.increment("{verb} with teams") }
  if reply.contains("\nearlier ") { tried.increment("{verb} gives an earlier place") }
  if reply.contains(" on a full tank") { tried.increment("{verb} warns of a gap") }
  if model.is_riding() and send(edit tour, "STATUS").contains(" with fuel ") {
    tried.increment("STATUS warns of a tank that isn't full")
  }
}

const steps_to_try: List<Text> = [
  "DEPART OK",
  "DEPART missing",
  "DEPART nobody-present",
  "DEPART end-of-route",
  "DEPART fuel-unknown",
  "DEPART out-of-range",
  "DEPART unqualified",
  "DEPART crowded",
  "DEPART unled",
  "DEPART with teams",
  "FINISH with teams",
  "DROP with teams",
  "TEAM OK between tours",
  "TEAM OK at a halt",
  "TEAM riding on a leg",
  "TEAM bad-value at a halt",
  "TEAM no-such-rider at a halt",
  "UNTEAM OK at a halt",
  "UNTEAM riding on a leg",
  "KEEP OK",
  "SEEN OK on a leg",
  "SEEN OK at a halt",
  "SEEN OK for a present rider",
  "SEEN bad-value between tours",
  "SEEN bad-value at a halt",
  "SEEN bad-value on a leg",
  "ROLLCALL OK past the leg's end",
  "ROLLCALL OK past an empty tank",
  "ROLLCALL OK after turning back",
  "ROLLCALL OK after a sighting on the leg",
  "ROLLCALL OK after withdrawing from the last tour",
  "ROLLCALL behind",
  "ROLLCALL keeps an earlier place",
  "FINISH missing",
  "FINISH gives an earlier place",
  "DEPART warns of a gap",
  "STATUS warns of a tank that isn't full",
  "PUMP warns of a dry stop",
  "STOP warns of a dry stop",
  "STOP OK at a halt",
  "STOP OK on a leg",
  "UNSTOP OK at a halt",
  "UNSTOP OK on a leg",
  "UNSTOP stop-in-use on a leg",
  "UNSTOP stop-in-use for a bike's fuel",
  "KM OK between tours",
  "KM OK at a halt",
  "KM OK at a halt, costing fuel",
  "KM OK at a halt, adding fuel",
  "KM OK on a leg",
  "KM OK on a leg, costing fuel",
  "KM OK on a leg, adding fuel",
  "KM no-such-stop at a halt",
  "KM out-of-order on a leg",
  "KM out-of-range on a leg",
  "KM warns of a dry stop",
  "RIDER OK at a halt",
  "RIDER riding on a leg",
  "BIKE OK at a halt",
  "BIKE riding on a leg",
  "SKILL OK at a halt",
  "SKILL riding on a leg",
  "GROUPSIZE OK at a halt",
  "DROP OK between tours",
  "DROP tour-under-way at a halt",
]
