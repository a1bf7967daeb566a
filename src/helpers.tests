// Sends requests to a Tour as talk.stet does, but with no network and no disk.
import ./commands
import ./protocol
import ./replies
import ./tour { Tour }

// Returns the reply without its last newline. A refused request's draft is discarded.
pub fn send(edit tour: Tour, line: Str, now: Moment = Moment.epoch()) -> Text {
  var draft = copy tour
  reply = respond(edit draft, line, now) catch refusal {
    return replies.refused(refusal).trim_end()
  }

  tour = draft
  reply.trim_end()
}

fn respond(edit tour: Tour, line: Str, now: Moment) -> Text {
  match protocol.parse(line) {
    :query(query) => commands.answer(tour, query)
    :command(command) => commands.run(edit tour, command, now)
  }
}

pub fn outcome(edit tour: Tour, line: Str) -> Text { code_of(send(edit tour, line)) }

// Returns "OK", or the code that follows ERR.
pub fn code_of(reply: Str) -> Text {
  match reply.lines().last()?.words().list() {
    some(["OK"]) => "OK"
    some(["ERR", code, ..]) => code
    else => panic("the reply doesn't end with OK or ERR")
  }
}

// Sends requests that all have to succeed.
pub fn send_all(edit tour: Tour, lines: [Str]) {
  for line in lines { expect outcome(edit tour, line) == "OK" }
}

pub fn tour_after(lines: [Str]) -> Tour {
  var tour = Tour()
  send_all(edit tour, lines)
  tour
}

// These leave eight riders fueled and ready to depart, in two groups.
pub const club_of_eight: List<Text> = [
  "STOP palu 0 fuel",
  "STOP parigi 85 fuel",
  "STOP poso 220 fuel",
  "RIDER ayu 300 30 front",
  "RIDER budi 300 30 rear",
  "RIDER citra 300 30 front",
  "RIDER dewi 300 30 rear",
  "RIDER eko 300 30 both",
  "RIDER fajar 300 30",
  "RIDER gita 300 30",
  "RIDER hadi 300 30",
  "GROUPSIZE 5",
  "ROLLCALL palu",
  "HERE ayu budi citra dewi eko fajar gita hadi",
  "REFUEL ayu budi citra dewi eko fajar gita hadi",
]

pub fn club_after(lines: [Str]) -> Tour {
  var tour = Tour()
  for line in club_of_eight { send_all(edit tour, [line]) }
  send_all(edit tour, lines)
  tour
}
