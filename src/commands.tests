// Rides random tours, and compares the replies with a model that's written from the spec's words.
import random
import ./helpers { outcome, send, send_all }

type Answer = unheard | here | excused | withdrawn

data Member {
  name: Text,
  range: Int,
  reserve: Int,
  skill: Text,
  answer: Answer = :unheard,
  runs_dry_at: Int? = none,  // The km at which the tank will be empty, if that's known.
  last_place: Text? = none,
}

// The stop at each km is named after it, as in "km40".
type Model { kms: List<Int>, pumps: Set<Int>, members: List<Member>, group_size: Int, km: Int = 0 }

fn Model.continuing(self) -> List<Member> { @members.filter(member => member.answer is :here) }

// Rides on a kilometre at a time, until some bike would have to use its reserve.
fn Model.last_safe_stop(self) -> Int? {
  finish = @kms[@kms.size - 1]
  var found: Int? = none
  for km in @km + 1..=finish {
    if @continuing().any(one => one.runs_dry_at is some(dry) and km + one.reserve > dry) { break }
    if @pumps.has(km) or km == finish { found = km }
  }

  found
}

// Tries every way to give these members the ends that are still to be filled.
fn can_fill(members: [Member], fronts: Int, rears: Int) -> Bool {
  if fronts == 0 and rears == 0 { return true }
  member = members.first() else return false
  can_fill(members[1..], fronts, rears)
    or (fronts > 0
      and member.skill is "front" | "both"
      and can_fill(members[1..], fronts - 1, rears))
    or (rears > 0 and member.skill is "rear" | "both" and can_fill(members[1..], fronts, rears - 1))
}

fn Model.fewest_groups(self) -> Int? {
  convoy = @continuing()
  for count in 1..=convoy.size {
    if count * @group_size >= convoy.size and can_fill(convoy, count, count) { return count }
  }

  none
}

fn Model.refusal(self) -> Text? {
  if @members.any(member => member.answer is :unheard) { return "missing" }
  if @continuing().is_empty() { return "nobody-present" }
  if @kms.last() == @km { return "end-of-route" }
  if @continuing().any(member => member.runs_dry_at is none) { return "fuel-unknown" }
  if @last_safe_stop() is none { return "out-of-range" }
  if @fewest_groups() is none { return "unqualified" }
  none
}

fn Model.check_missing(self, reply: Str) {
  missing = @members.filter(member => member.answer is :unheard)
  expect reply.lines().size == missing.size + 1
  for at, member in missing {
    line = reply.lines()[at]
    expect line.starts_with("missing {member.name} ")
    expect line.ends_with(
      if member.last_place is some(place) { " at {place}" } else { "never seen" }
    )
  }
}

fn Model.has_skill(self, name: Str, skill: Str) -> Bool {
  @members.any(member => member.name == name and (member.skill == skill or member.skill == "both"))
}

fn Model.check_departure(self, reply: Str, to: Int) {
  expect reply.starts_with("leg km{@km} km{to} {to - @km} ")
  var placed = List<Text>()
  for line in reply.lines() {
    words = line.words().list()
    if words[0] != "group" { continue }
    names = words[2..]
    expect 2 <= names.size <= @group_size
    expect @has_skill(names[0], "front") and @has_skill(names[names.size - 1], "rear")
    for name in names { placed.push(name) }
  }

  expect reply.lines().count(line => line.starts_with("group ")) == @fewest_groups()
  expect placed.sorted() == @continuing().map(member => member.name).sorted()
}

fn random_start(edit rng: random.Rng, edit tour: Tour) -> Model {
  var model = Model { kms: [], pumps: Set(), members: [], group_size: 2 + rng.below(4) }, km = 0
  for _ in 0..8 {
    has_fuel = rng.below(4) > 0
    send_all(edit tour, ["STOP km{km} {km} {if has_fuel { "fuel" } else { "dry" }}"])
    model.kms.push(km)
    if has_fuel { model.pumps.add(km) }
    km += 1 + rng.below(8)
  }

  for number in 0..2 + rng.below(5) {
    (range, reserve) = (10 + rng.below(15), rng.below(4))
    skill = ["plain", "front", "rear", "both", "both"][rng.below(5)]
    send_all(edit tour, ["RIDER r{number} {range} {reserve} {skill}"])
    model.members.push(Member { name: "r{number}", range, reserve, skill })
  }

  send_all(edit tour, ["GROUPSIZE {model.group_size}", "ROLLCALL km0"])
  model
}

// Records one piece of news about one rider, in both the tour and the model.
fn Model.report(edit self, edit rng: random.Rng, edit tour: Tour) {
  (km, has_pump) = (@km, @pumps.has(@km))
  edit member = @members[rng.below(@members.size)]
  match rng.below(20) {
    0..=2 => {
      (line, answer): (Text, Answer) = match rng.below(3) {
        0 => ("ABSENT {member.name}", :unheard)
        1 => ("EXCUSE {member.name} late", :excused)
        else => ("WITHDRAW {member.name} ill", :withdrawn)
      }

      send_all(edit tour, [line])
      member.answer = answer
      member.runs_dry_at = none
    }
    3 => {
      place = "warung {rng.below(100)}"
      send_all(edit tour, ["SEEN {member.name} {place}"])
      member.last_place = place
    }
    4..=11 => {
      send_all(edit tour, ["HERE {member.name}"])
      member.answer = :here
      member.last_place = "km{km}"
    }
    12..=17 => {
      is_filled = outcome(edit tour, "REFUEL {member.name}") == "OK"
      expect is_filled == (member.answer is :here and has_pump)
      if is_filled { member.runs_dry_at = km + member.range }
    }
    else => {
      reading = rng.below(25)
      is_taken = outcome(edit tour, "GAUGE {member.name} {reading}") == "OK"
      expect is_taken == (member.answer is :here and reading <= member.range)
      if is_taken { member.runs_dry_at = km + reading }
    }
  }
}

// Tries to depart, and if that works, halts somewhere on the leg. Returns the outcome.
fn Model.try_to_ride(edit self, edit rng: random.Rng, edit tour: Tour) -> Text {
  code = outcome(edit tour, "PLAN")
  plan = send(edit tour, "PLAN")
  expect send(edit tour, "DEPART") == plan
  if @refusal() is some(refusal) {
    expect code == refusal
    return code
  }

  expect code == "OK"
  to = @last_safe_stop() else panic("the model would have refused")
  @check_departure(plan, to)

  for edit member in @members {
    if member.answer is :here { member.last_place = "km{@km}" }
    if member.answer is not :withdrawn { member.answer = :unheard }
  }

  halts = @kms.filter(km => @km <= km <= to)
  @km = halts[rng.below(halts.size)]
  send_all(edit tour, ["ROLLCALL km{@km}"])
  code
}

test "random tours agree with the model" {
  set_time_limit(120s)
  var outcomes = Map<Text, Int>()
  for seed in 0..150 {
    var rng = random.new(u64(seed)), tour = Tour()
    var model = random_start(edit rng, edit tour)
    for _ in 0..200 {
      model.report(edit rng, edit tour)
      model.check_missing(send(edit tour, "MISSING"))
      outcomes.increment(model.try_to_ride(edit rng, edit tour))
    }
  }

  // The tours are varied enough to meet every outcome many times.
  expect outcomes.size == 7 and outcomes.all((_, count) => count >= 20)
}
