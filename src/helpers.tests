// What the tests share: ways to send requests, and the clubs that they begin with.
import ./commands
import ./protocol
import ./replies
import ./riders { Bike, Rider, Skill }
import ./tour { Tour }
import ./values { Name }

// ## Requests
// These go to a Tour as they do in talk.stet, but with no network and no disk.

// Returns the reply without its last newline. A refused request's draft is discarded.
pub fn send(edit tour: Tour, line: Str, now: Moment = Moment.epoch()) -> Text {
  var draft = copy tour
  reply = respond(edit draft, line, now) catch refusal {
    return replies.refused(refusal).trim_end()
  }

  tour = draft
  reply.trim_end()
}

fn respond(edit tour: Tour, line: Str, now: Moment) -> Text {
  match protocol.parse(line) {
    :query(query) => commands.answer(tour, query)
    :command(command) => commands.run(edit tour, command, now)
  }
}

pub fn outcome(edit tour: Tour, line: Str) -> Text { code_of(send(edit tour, line)) }

// Returns "OK", or the code that follows ERR.
pub fn code_of(reply: Str) -> Text {
  match reply.lines().last()?.words().list() {
    some(["OK"]) => "OK"
    some(["ERR", code, ..]) => code
    else => panic("the reply doesn't end with OK or ERR")
  }
}

// Sends requests that all have to succeed.
pub fn send_all(edit tour: Tour, lines: [Str]) {
  for line in lines { expect outcome(edit tour, line) == "OK" }
}

pub fn tour_after(lines: [Str]) -> Tour {
  var tour = Tour()
  send_all(edit tour, lines)
  tour
}

// Each present rider's fuel, as STATUS gives it.
pub fn fuel_shown(edit tour: Tour) -> List<Text> {
  status = send(edit tour, "STATUS")
  status.lines().filter_map(line => match line.words().list() {
    ["present", _, "fuel", km] => Text(km)
    else => none
  })
}

// ## Clubs

pub const road_to_poso: List<Str> = [
  "STOP palu 0 fuel",
  "STOP toboli 65 dry",
  "STOP parigi 85 fuel",
  "STOP poso 220 fuel",
]

// These enter that route, with a front rider and a rear rider.
pub const club_of_two: List<Str> =
  road_to_poso + ["RIDER ayu 300 30 front", "RIDER budi 180 20 rear"]

// These leave three riders fueled and ready to depart, and `first_leg` is the reply when they do.
pub const club_of_three: List<Str> = club_of_two
  + ["RIDER citra 260 30", "ROLLCALL palu", "HERE ayu budi citra", "REFUEL ayu budi citra"]

pub const first_leg = "leg palu parigi 85 fuel\ngroup 1 ayu citra budi\nOK"

// Three riders who have left palu for parigi with full tanks.
pub fn on_first_leg() -> Tour {
  var tour = tour_after(club_of_three)
  expect send(edit tour, "DEPART") == first_leg
  tour
}

// Three riders, with a roll call open at the first stop. This route goes on to a dry finish, and
// two of the riders can take either end.
pub fn at_palu() -> Tour {
  tour_after(
    road_to_poso + [
      "STOP tentena 275 dry",
      "RIDER ayu 300 30 both",
      "RIDER budi 180 20 both",
      "RIDER citra 260 30",
      "ROLLCALL palu",
    ]
  )
}

pub fn ready_at_palu() -> Tour {
  var tour = at_palu()
  send_all(edit tour, ["HERE ayu budi citra", "REFUEL ayu budi citra"])
  tour
}

// These leave eight riders fueled and ready to depart, in two groups.
pub const club_of_eight: List<Str> = [
  "STOP palu 0 fuel",
  "STOP parigi 85 fuel",
  "STOP poso 220 fuel",
  "RIDER ayu 300 30 front",
  "RIDER budi 300 30 rear",
  "RIDER citra 300 30 front",
  "RIDER dewi 300 30 rear",
  "RIDER eko 300 30 both",
  "RIDER fajar 300 30",
  "RIDER gita 300 30",
  "RIDER hadi 300 30",
  "GROUPSIZE 5",
  "ROLLCALL palu",
  "HERE ayu budi citra dewi eko fajar gita hadi",
  "REFUEL ayu budi citra dewi eko fajar gita hadi",
]

pub fn club_after(lines: [Str]) -> Tour { tour_after(club_of_eight + lines) }

// The riders are named r0, r1 and so on.
pub fn convoy_of(skills: [Skill]) -> Map<Name, Rider> {
  var convoy = Map<Name, Rider>()
  for at, skill in skills {
    convoy[Name("r{at}")] = Rider { bike: Bike { range: 200, reserve: 20 }, skill }
  }

  convoy
}
