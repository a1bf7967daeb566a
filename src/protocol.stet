// Parses a line into a request. README.md describes the commands.
import ./groups { GroupSize }
import ./refusal { Refusal }
import ./riders { Attendance, Bike, Skill }
import ./route { Stop }
import ./teams { Team }
import ./values { Km, Name, Note }

pub type Request = query(Query) | command(Command)

pub type Query = help | route | roster | teams | missing | status | plan

pub type Command =
  | add_stop(Stop)
  | remove_stop(Name)
  | set_pump(name: Name, has_fuel: Bool)
  | set_km(name: Name, km: Km)
  | add_rider(name: Name, bike: Bike, skill: Skill)
  | drop_rider(Name)
  | set_bike(name: Name, bike: Bike)
  | set_skill(name: Name, skill: Skill)
  | set_group_size(GroupSize)
  | add_team(Team)
  | leave_teams(List<Name>)
  | keep_groups
  | open_roll_call(stop: Name)
  | mark(names: List<Name>, attendance: Attendance)
  | record_sighting(name: Name, place: Note)
  | refuel(List<Name>)
  | set_fuel(name: Name, fuel: Km)
  | depart
  | finish

pub table Verb | usage: Str {
  stop         | "STOP name km fuel|dry"
  unstop       | "UNSTOP stop"
  pump         | "PUMP stop fuel|dry"
  km           | "KM stop km"
  route        | "ROUTE"
  rider        | "RIDER name range reserve [plain|front|rear|both]"
  bike         | "BIKE rider range reserve"
  skill        | "SKILL rider plain|front|rear|both"
  drop         | "DROP rider"
  roster       | "ROSTER"
  groupsize    | "GROUPSIZE riders"
  team         | "TEAM rider..."
  unteam       | "UNTEAM rider..."
  teams        | "TEAMS"
  keep         | "KEEP"
  rollcall     | "ROLLCALL stop"
  here         | "HERE rider..."
  absent       | "ABSENT rider..."
  excuse       | "EXCUSE rider reason"
  withdraw     | "WITHDRAW rider reason"
  seen         | "SEEN rider place"
  refuel       | "REFUEL rider..."
  gauge        | "GAUGE rider km"
  missing      | "MISSING"
  status       | "STATUS"
  plan         | "PLAN"
  depart       | "DEPART"
  finish       | "FINISH"
  help         | "HELP"
}

// Returns the token from `AUTH token`, which is a connection's first line.
pub fn parse_sign_in(line: [u8]) -> Text? {
  match (try line.utf8()).words().list() {
    [verb, token] if verb.equals_no_case_ascii("auth") => token
    else => none
  }
}

pub fn parse(line: [u8]) -> Request {
  text = line.utf8() else fail Refusal.bad_value("text in UTF-8")
  words = text.words().list()
  first = words.first() else fail Refusal.unknown_command
  verb = Verb.from_name(first.lower_ascii()) else fail Refusal.unknown_command
  match (verb, words[1..]) {
    (:stop, [name, km, pump]) => :command(:add_stop(Stop {
      name: parse_name(name),
      km: parse_km(km),
      has_fuel: parse_pump(pump),
    }))
    (:unstop, [name]) => :command(:remove_stop(parse_name(name)))
    (:pump, [name, pump]) => :command(:set_pump(parse_name(name), parse_pump(pump)))
    (:km, [name, km]) => :command(:set_km(parse_name(name), parse_km(km)))
    (:route, []) => :query(:route)
    (:rider, [name, range, reserve]) =>
      :command(:add_rider(parse_name(name), parse_bike(range, reserve), :plain))
    (:rider, [name, range, reserve, skill]) =>
      :command(:add_rider(parse_name(name), parse_bike(range, reserve), parse_skill(skill)))
    (:bike, [name, range, reserve]) =>
      :command(:set_bike(parse_name(name), parse_bike(range, reserve)))
    (:skill, [name, skill]) => :command(:set_skill(parse_name(name), parse_skill(skill)))
    (:drop, [name]) => :command(:drop_rider(parse_name(name)))
    (:roster, []) => :query(:roster)
    (:groupsize, [size]) => :command(:set_group_size(parse_group_size(size)))
    (:team, [_, _, ..]) => :command(:add_team(parse_team(words[1..])))
    (:unteam, [_, ..]) => :command(:leave_teams(words[1..].map(parse_name)))
    (:teams, []) => :query(:teams)
    (:keep, []) => :command(:keep_groups)
    (:rollcall, [stop]) => :command(:open_roll_call(parse_name(stop)))
    (:here, [_, ..]) => :command(:mark(words[1..].map(parse_name), :present))
    (:absent, [_, ..]) => :command(:mark(words[1..].map(parse_name), :missing))
    (:excuse, [name, _, ..]) =>
      :command(:mark([parse_name(name)], :excused(parse_note(words[2..]))))
    (:withdraw, [name, _, ..]) =>
      :command(:mark([parse_name(name)], :withdrawn(parse_note(words[2..]))))
    (:seen, [name, _, ..]) => :command(:record_sighting(parse_name(name), parse_note(words[2..])))
    (:refuel, [_, ..]) => :command(:refuel(words[1..].map(parse_name)))
    (:gauge, [name, km]) => :command(:set_fuel(parse_name(name), parse_km(km)))
    (:missing, []) => :query(:missing)
    (:status, []) => :query(:status)
    (:plan, []) => :query(:plan)
    (:depart, []) => :command(:depart)
    (:finish, []) => :command(:finish)
    (:help, []) => :query(:help)
    else => fail Refusal.usage(verb.usage)
  }
}

fn parse_name(word: Str) -> Name {
  Name.of(word.lower_ascii())
    else fail Refusal.bad_value("a name of up to {values.max_name_size} letters, digits or hyphens")
}

fn parse_team(words: [Str]) -> Team {
  Team.of(words.map(parse_name)) else fail Refusal.bad_value("each rider's name only once")
}

fn parse_note(words: [Str]) -> Note {
  text = words.join(" ")
  if text.char_list().all(values.is_blank) {
    fail Refusal.bad_value("a place or a reason that isn't blank")
  }

  Note.of(text) else fail Refusal.bad_value("up to {values.max_note_size} bytes of printable text")
}

fn parse_km(word: Str) -> Km {
  if word.parse_digits(10) is some(number) and Km.of(number) is some(km) { return km }
  fail Refusal.bad_value("whole kilometres from 0 to {values.max_km}")
}

fn parse_pump(word: Str) -> Bool {
  match word.lower_ascii() {
    "fuel" => true
    "dry" => false
    else => fail Refusal.bad_value("fuel or dry")
  }
}

fn parse_bike(range_word: Str, reserve_word: Str) -> Bike {
  (range, reserve) = (parse_km(range_word), parse_km(reserve_word))
  if reserve >= range {
    fail Refusal.bad_value("a reserve that's less than the range")
  }

  Bike { range, reserve }
}

fn parse_skill(word: Str) -> Skill {
  Skill.from_name(word.lower_ascii()) else fail Refusal.bad_value("plain, front, rear or both")
}

fn parse_group_size(word: Str) -> GroupSize {
  if word.parse_digits(10) is some(number) and GroupSize.of(number) is some(size) { return size }
  fail Refusal.bad_value("2 to {groups.max_group_size} riders")
}
