// Sends requests to a Tour as talk.stet does, but with no network and no disk.
import ./commands
import ./protocol
import ./replies
import ./tour { Tour }

// Returns the reply without its last newline. A refused request's draft is discarded.
pub fn send(edit tour: Tour, line: Str, now: Moment = Moment.epoch()) -> Text {
  var draft = copy tour
  reply = respond(edit draft, line, now) catch refusal {
    return replies.refused(refusal).trim_end()
  }

  tour = draft
  reply.trim_end()
}

fn respond(edit tour: Tour, line: Str, now: Moment) -> Text {
  match protocol.parse(line) {
    :query(query) => commands.answer(tour, query)
    :command(command) => commands.run(edit tour, command, now)
  }
}

pub fn outcome(edit tour: Tour, line: Str) -> Text { code_of(send(edit tour, line)) }

// Returns "OK", or the code that follows ERR.
pub fn code_of(reply: Str) -> Text {
  match reply.lines().last()?.words().list() {
    some(["OK"]) => "OK"
    some(["ERR", code, ..]) => code
    else => panic("the reply doesn't end with OK or ERR")
  }
}

// Sends requests that all have to succeed.
pub fn send_all(edit tour: Tour, lines: [Str]) {
  for line in lines { expect outcome(edit tour, line) == "OK" }
}

pub fn tour_after(lines: [Str]) -> Tour {
  var tour = Tour()
  send_all(edit tour, lines)
  tour
}
