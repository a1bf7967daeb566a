// These tests run the real main on a simulated network, disk and clock.
import tasks
import time
import server/scenarios {
  checkpoint, power_loss, send_sigterm, set_disk_fault, start, wait, write_bytes,
}
import ./helpers { club_of_eight, club_of_three, first_leg }

with scenarios

const token = "0123456789abcdef0123456789abcdef"

fn with_server(scenario: fn()) {
  scenarios.run(main, settings: ["--listen", "127.0.0.1:8090", "CAPTAINS=ayu:{token}"], scenario)
}

// Sends a request on the named connection, which stays open. Returns the reply, which is empty if
// there wasn't one.
fn send(connection: Str, request: Str) -> Text {
  write_bytes(connection, "{request}\n", 10s).bytes().utf8_lossy().trim_end()
}

fn sign_in(connection: Str) { expect send(connection, "AUTH {token}") == "OK" }

// Sends requests that all have to get a plain OK.
fn send_all(connection: Str, requests: [Str]) {
  for request in requests { expect send(connection, request) == "OK" }
}

// Sends each request from a captain of its own, at the same time.
fn send_together(requests: [Str]) -> List<Text> {
  for at in 0..requests.size { sign_in("captain-{at}") }
  simulate(only: [], () => tasks.map_index(requests.size, at => send("captain-{at}", requests[at])))
}

// Races two requests, once with each of them sent first. The replies are in the arguments' order.
fn race(one: Str, other: Str) -> (Text, Text) {
  requests: List<Str> = [one, other]
  first = each(0, 1)
  replies = send_together([requests[first], requests[1 - first]])
  (replies[first], replies[1 - first])
}

// Cuts the power, starts the server again, and signs in on a new connection.
fn reconnect_after_power_loss(connection: Str) {
  power_loss()
  start([])
  sign_in(connection)
}

const departure = "leg palu poso 220 fuel\ngroup 1 ayu citra budi\nOK"

// Leaves three riders fueled and ready for that departure. Budi has only 10 km to spare.
fn prepare(connection: Str) {
  sign_in(connection)
  send_all(connection, [
    "STOP palu 0 fuel",
    "STOP poso 220 fuel",
    "STOP tentena 275 dry",
    "RIDER ayu 300 30 front",
    "RIDER budi 250 20 rear",
    "RIDER citra 260 30",
    "ROLLCALL palu",
    "HERE ayu budi citra",
    "REFUEL ayu budi citra",
  ])
}

// Leaves three riders on their way from palu to parigi, with full tanks.
fn set_out(connection: Str) {
  sign_in(connection)
  send_all(connection, club_of_three)
  expect send(connection, "DEPART") == first_leg
}

fn gather_club(connection: Str) {
  sign_in(connection)
  send_all(connection, club_of_eight)
}

// ## Connections

test "a client without a captain's token is closed, and its later lines aren't run" {
  with_server(() => {
    (first_line, refusal) = each(
      ("ROUTE", "ERR sign-in begin with AUTH token\n"),
      ("AUTH", "ERR sign-in begin with AUTH token\n"),
      ("AUTH guess", "ERR wrong-token that isn't a captain's token\n"),
    )
    reply = write_bytes("stranger", "{first_line}\nSTOP palu 0 fuel\n", 10s)
    expect reply.bytes() == refusal
    expect reply.is_closed()

    sign_in("captain")
    expect send("captain", "ROUTE") == "OK"
  })
}

test "a stranger is told the same, whether or not there's a tour and a captain is signed in" {
  with_server(() => {
    lines =
      "{each("MISSING", "STATUS", "AUTH guess", "AUTH {token}0", "x".repeat(5_000))}\nMISSING\n"
    without_tour = write_bytes("first stranger", lines, 10s)

    prepare("captain")
    send_all("captain", ["ABSENT citra", "SEEN citra Kebun Kopi"])

    with_tour = write_bytes("second stranger", lines, 10s)
    expect with_tour.bytes() == without_tour.bytes()
    expect with_tour.bytes().starts_with("ERR ") and with_tour.is_closed()
  })
}

test "a captain's typo doesn't close the connection" {
  with_server(() => {
    sign_in("captain")
    expect send("captain", "RUOTE\r\nROUTE\r") == "ERR unknown-command try HELP\nOK"
  })
}

test "a confirmed stop survives a power failure" {
  with_server(() => {
    sign_in("before")
    expect send("before", "STOP palu 0 fuel") == "OK"
    reconnect_after_power_loss("after")
    expect send("after", "ROUTE") == "stop palu 0 fuel\nOK"
  })
}

test "a list of arrivals with one wrong name records none of them" {
  with_server(() => {
    sign_in("captain")
    send_all("captain", ["STOP palu 0 fuel", "RIDER ayu 300 30", "ROLLCALL palu"])

    expect send("captain", "HERE ayu bdui") == "ERR no-such-rider bdui isn't on the roster"
    expect send("captain", "MISSING") == "missing ayu never seen\nOK"
  })
}

test "a sighting keeps the time at which it was reported" {
  with_server(() => {
    sign_in("captain")
    send_all("captain", ["STOP palu 0 fuel", "RIDER ayu 300 30", "ROLLCALL palu"])

    wait(1m)
    reported = Clock.now()
    expect send("captain", "SEEN ayu hotel") == "OK"
    wait(1m)
    reply = send("captain", "MISSING")
    expect reply.words().list() is ["missing", "ayu", "seen", stamp, "at", "hotel", "OK"]
      and time.parse(stamp) is some(seen)
      and reported - 1s <= seen <= reported + 1s
  })
}

test "a line that's too long closes the connection" {
  with_server(() => {
    sign_in("captain")
    reply = write_bytes("captain", "{"x".repeat(5_000)}\nROUTE\n", 10s)
    expect reply.bytes() == "ERR too-long the line is too long\n"
    expect reply.is_closed()
  })
}

test "a line may have 4,096 bytes before its ending, and no more" {
  with_server(() => {
    set_out("captain")
    expect send("captain", "ROUTE".pad_end(4_096) + each("", "\r"))
      == "stop palu 0 fuel\nstop toboli 65 dry\nstop parigi 85 fuel\nstop poso 220 fuel\nOK"
    reply = write_bytes("captain", "{"ROUTE".pad_end(4_097)}\n", 10s)
    expect reply.bytes() == "ERR too-long the line is too long\n"
    expect reply.is_closed()
  })
}

test "a silent captain is kept for 30 minutes, and then closed" {
  with_server(() => {
    sign_in("captain")
    wait(29m)
    expect send("captain", "ROUTE") == "OK"
    wait(31m)
    expect write_bytes("captain", "", 1s).is_closed()
  })
}

test "a shutdown doesn't wait for an idle client" {
  with_server(() => {
    sign_in("captain")
    since = checkpoint()
    send_sigterm()
    expect since.exit_codes() == [0]
    expect checkpoint().at - since.at < 1000
  })
}

// ## Roll calls and departures, in races and across restarts

test "the tour in README.md runs as it's shown" {
  with_server(() => {
    set_out("captain")
    expect send("captain", "KM parigi 170")
      == "short budi fuel 180 reserve 20\nERR out-of-range 1 bike can't cover the 170 km to parigi"

    send_all("captain", ["SEEN citra Kebun Kopi", "ROLLCALL parigi", "HERE ayu budi"])
    expect send("captain", "DEPART").lines() is [missing, "ERR missing 1 rider not accounted for"]
      and missing.words().list() is ["missing", "citra", "seen", _, "at", "Kebun", "Kopi"]
    send_all("captain", ["WITHDRAW citra broken chain"])

    expect send("captain", "DEPART")
      == "short budi fuel 95 reserve 20\nERR out-of-range 1 bike can't cover the 135 km to poso"
    send_all("captain", ["REFUEL budi"])
    expect send("captain", "DEPART") == "leg parigi poso 135 finish\ngroup 1 ayu budi\nOK"
    send_all("captain", ["ROLLCALL poso", "HERE ayu budi", "FINISH"])
  })
}

test "a list that's refused partway leaves no trace, even after a restart" {
  with_server(() => {
    prepare("before")
    send_all("before", ["GAUGE ayu 100", "EXCUSE citra late"])
    status = send("before", "STATUS")
    (request, refusal) = each(
      ("HERE citra bdui", "ERR no-such-rider bdui isn't on the roster"),
      ("ABSENT ayu bdui", "ERR no-such-rider bdui isn't on the roster"),
      ("REFUEL ayu citra", "ERR not-present mark citra with HERE first"),
    )
    expect send("before", request) == refusal
    expect send("before", "STATUS") == status

    reconnect_after_power_loss("after")
    expect send("after", "STATUS") == status
  })
}

test "a refusal doesn't tell of another captain's change before it's on disk" {
  with_server(() => {
    prepare("writer")
    sign_in("reader")
    set_disk_fault(:slow(3s))
    expect write_bytes("writer", "ABSENT citra\n", 1s).bytes().is_empty()
    expect write_bytes("reader", "DEPART\n", 1s).bytes().is_empty()
    expect write_bytes("reader", "", 10s).bytes().starts_with("missing citra ")
  })
}

test "when two captains depart at once, the convoy leaves once" {
  with_server(() => {
    prepare("setup")
    expect send_together(["DEPART", "DEPART"]).sorted()
      == ["ERR no-roll-call open one with ROLLCALL", departure]
  })
}

test "bad news that races with a departure either stops it or is refused" {
  with_server(() => {
    prepare("setup")
    news = each("ABSENT citra", "GAUGE citra 100", "RIDER dewi 200 20", "KM poso 231")
    replies = send_together(["DEPART", news])
    expect (replies[0] == departure) != (replies[1] == "OK")
  })
}

test "a sighting that races with a departure either stops it or is made on the leg" {
  with_server(() => {
    prepare("setup")
    (to_departure, to_sighting) = race("DEPART", "SEEN citra hotel")
    if to_sighting == "OK" {
      expect to_departure == departure
    } else {
      expect to_sighting.starts_with("missing citra ") and to_sighting.ends_with(" at hotel\nOK")
      expect to_departure == "{to_sighting.trim_suffix("OK")}ERR missing 1 rider not accounted for"
    }
  })
}

test "when captains record riders at once, none of the marks is lost" {
  with_server(() => {
    prepare("setup")
    replies = send_together(["GAUGE ayu 7", "EXCUSE budi late", "WITHDRAW citra ill"])
    expect replies == ["OK", "OK", "OK"]
    expect send("setup", "STATUS")
      == "halted palu 0\npresent ayu fuel 7\nexcused budi late\nwithdrawn citra ill\nOK"
  })
}

test "a tour carries on after a power failure in the middle of a leg" {
  with_server(() => {
    prepare("before")
    expect send("before", "DEPART") == departure
    expect send("before", "SEEN citra Kebun Kopi") == "OK"
    status = send("before", "STATUS")

    reconnect_after_power_loss("after")
    expect send("after", "STATUS") == status
    send_all("after", ["ROLLCALL poso", "HERE ayu budi"])
    expect send("after", "MISSING").ends_with(" at Kebun Kopi\nOK")
    expect send("after", "STATUS").contains("present budi fuel 30\n")
  })
}

test "a rider who is seen on a leg has unknown fuel at the next halt, even after a restart" {
  with_server(() => {
    set_out("before")
    status = send("before", "STATUS")
    expect send("before", "SEEN citra wrong road") == "OK"
    expect send("before", "STATUS") == status and status.contains("present citra fuel 260\n")

    reconnect_after_power_loss("after")
    send_all("after", ["ROLLCALL parigi", "HERE ayu budi citra"])

    expect send("after", "STATUS") == """
      halted parigi 85
      present ayu fuel 215
      present budi fuel 95
      present citra fuel unknown
      OK
      """
  })
}

test "the place before a mistaken HERE survives a restart, until the next sighting" {
  with_server(() => {
    set_out("before")
    send_all("before", ["SEEN citra Kebun Kopi", "ROLLCALL parigi"])

    sighting = send("before", "MISSING").lines()[2].trim_prefix("missing citra ")
    expect sighting.ends_with(" at Kebun Kopi")
    wait(1m)
    send_all("before", ["HERE ayu budi citra", "HERE citra", "ABSENT citra"])

    reconnect_after_power_loss("after")
    listed = send("after", "MISSING")
    expect listed.lines()[0].words().list() is ["missing", "citra", "seen", _, "at", "parigi"]
    expect listed.lines()[1..] == ["earlier citra {sighting}", "OK"]
    expect send("after", "DEPART")
      == "{listed.trim_suffix("OK")}ERR missing 1 rider not accounted for"

    expect send("after", "SEEN citra Toboli market") == "OK"
    expect send("after", "MISSING").words().list()
      is ["missing", "citra", "seen", _, "at", "Toboli", "market", "OK"]
  })
}

// ## Corrections

test "corrections survive a power failure, and so does what the fuel is counted from" {
  with_server(() => {
    set_out("before")
    send_all("before", ["KM toboli 62", "KM parigi 80", "KM poso 100000"])

    reconnect_after_power_loss("after")
    expect send("after", "ROUTE")
      == "stop palu 0 fuel\nstop toboli 62 dry\nstop parigi 80 fuel\nstop poso 100000 fuel\nOK"
    expect send("after", "STATUS").starts_with("leg palu parigi 80 fuel\ngroup 1 ayu citra budi\n")
    send_all("after", ["ROLLCALL parigi", "HERE ayu"])
    expect send("after", "STATUS").starts_with("halted parigi 80\npresent ayu fuel 220\n")
    expect send("after", "KM parigi 90") == "OK"
    expect send("after", "STATUS").starts_with("halted parigi 90\npresent ayu fuel 210\n")
  })
}

test "a correction that races with a roll call leaves the same fuel, whichever is first" {
  with_server(() => {
    set_out("setup")
    expect race("ROLLCALL parigi", "KM parigi 90") == ("OK", "OK")
    expect send("setup", "HERE ayu") == "OK"
    expect send("setup", "STATUS").starts_with("halted parigi 90\npresent ayu fuel 210\n")
  })
}

test "two captains can't move neighbouring stops past each other at once" {
  with_server(() => {
    set_out("setup")
    expect send_together(["KM toboli 80", "KM parigi 70"]) is [
      "OK",
      "ERR out-of-order that's at or past toboli, which is at km 80",
    ] | ["ERR out-of-order that's at or past parigi, which is at km 70", "OK"]
  })
}

test "a stop is in use for as long as fuel is counted from it, even after a restart" {
  with_server(() => {
    set_out("before")
    send_all("before", ["ROLLCALL parigi", "HERE ayu budi citra", "REFUEL ayu budi"])
    expect send("before", "DEPART") == "leg parigi poso 135 finish\ngroup 1 ayu citra budi\nOK"

    reconnect_after_power_loss("after")
    expect send("after", "UNSTOP palu").starts_with("ERR stop-in-use ")
    send_all("after", ["ROLLCALL poso", "HERE ayu budi citra", "GAUGE citra 40", "UNSTOP palu"])
    expect send("after", "UNSTOP parigi").starts_with("ERR stop-in-use ")
    send_all("after", ["FINISH", "UNSTOP parigi"])
  })
}

test "a mistyped correction on a leg can be put right, even after a restart" {
  with_server(() => {
    set_out("before")
    send_all("before", ["KM parigi 150", "ROLLCALL toboli", "HERE ayu budi citra"])
    expect send("before", "DEPART") == "leg toboli parigi 85 fuel\ngroup 1 ayu citra budi\nOK"
    send_all("before", ["KM toboli 86"])
    expect send("before", "STATUS")
      .ends_with("present ayu fuel 214\npresent budi fuel 94\npresent citra fuel 174\nOK")

    reconnect_after_power_loss("after")
    send_all("after", ["KM toboli 68"])
    expect send("after", "STATUS") == """
      leg toboli parigi 82 fuel
      group 1 ayu citra budi
      present ayu fuel 232
      present budi fuel 112
      present citra fuel 192
      OK
      """

    send_all("after", ["KM toboli 54"])
    expect send("after", "STATUS")
      .ends_with("present ayu fuel 246\npresent budi fuel 126\npresent citra fuel 206\nOK")
    expect send("after", "KM parigi 161")
      == "short budi fuel 126 reserve 20\nERR out-of-range 1 bike can't cover the 107 km to parigi"
    send_all("after", ["KM parigi 160"])
  })
}

// ## Teams

test "teams survive a power failure, and then depart together" {
  with_server(() => {
    gather_club("before")
    send_all("before", ["TEAM citra gita fajar budi", "TEAM ayu hadi dewi"])

    reconnect_after_power_loss("after")
    expect send("after", "DEPART") == """
      leg palu poso 220 finish
      group 1 citra gita fajar budi
      group 2 ayu hadi eko dewi
      OK
      """
    for request in ["TEAM ayu eko", "UNTEAM ayu"] {
      expect send("after", request).starts_with("ERR riding ")
    }

    expect send("after", "KEEP").starts_with("ERR no-roll-call ")
    expect send("after", "TEAMS") == "team citra gita fajar budi\nteam ayu hadi dewi\nOK"
  })
}

test "a team that races with a departure either rides together or is refused" {
  with_server(() => {
    gather_club("setup")
    (to_departure, to_team) = race("DEPART", "TEAM fajar hadi")
    if to_team == "OK" {
      expect to_departure.contains("group 1 ayu fajar hadi budi\n")
    } else {
      expect to_team.starts_with("ERR riding ") and send("setup", "TEAMS") == "OK"
      expect to_departure.contains("group 1 ayu fajar gita budi\n")
    }
  })
}

test "when two captains put one rider in a team at once, only one of the teams is left" {
  with_server(() => {
    gather_club("setup")
    expect send_together(["TEAM ayu budi", "TEAM ayu dewi"]) == ["OK", "OK"]
    expect send("setup", "TEAMS") is "team ayu budi\nOK" | "team ayu dewi\nOK"
  })
}

// ## A slow or failing disk

test "a departure that can't be saved doesn't happen" {
  with_server(() => {
    prepare("captain")
    set_disk_fault(:full)
    expect send("captain", "DEPART") == "ERR not-saved nothing was changed, so try again later"
    expect send("captain", "STATUS").starts_with("halted palu 0\n")

    set_disk_fault(:ok)
    expect send("captain", "DEPART") == departure
  })
}

test "nobody is told of a departure until it's on disk" {
  with_server(() => {
    prepare("writer")
    sign_in("reader")
    set_disk_fault(:slow(3s))
    expect write_bytes("writer", "DEPART\n", 1s).bytes().is_empty()
    expect send("reader", "STATUS").starts_with("halted palu 0\n")

    expect write_bytes("writer", "", 10s).bytes() == "{departure}\n"
    expect send("reader", "STATUS").starts_with("leg palu poso ")
  })
}

test "a reply isn't kept waiting while the next request is saved" {
  with_server(() => {
    prepare("captain")
    set_disk_fault(:slow(3s))
    (connection, request, reply) = each(
      ("captain", "DEPART", departure),
      ("captain", "PLAN", departure),
      ("captain", "RUOTE", "ERR unknown-command try HELP"),
      ("newcomer", "AUTH {token}", "OK"),
    )
    expect write_bytes(connection, "{request}\nSTOP toboli 65 dry\n", 10s).bytes() == "{reply}\n"
    expect write_bytes(connection, "", 10s).bytes() == "OK\n"
  })
}

test "a shutdown partway through several requests answers each one that it began" {
  with_server(() => {
    prepare("captain")
    set_disk_fault(:slow(3s))
    expect write_bytes("captain", "DEPART\nSEEN citra hotel\n", 1s).bytes().is_empty()
    send_sigterm()
    expect write_bytes("captain", "", 10s).bytes()
      == "{departure}\nERR maybe-saved check before you send that again\n"
  })
}

// This runs many times, with a crash, a power loss or a bad disk at each write in turn.
test "whatever fails, a departure happens whole or not at all, as its reply says" {
  with_server(() => {
    prepare("writer")
    reply = simulate(() => send("writer", "DEPART"))

    sign_in("reader")
    riders = "present ayu fuel 300\npresent budi fuel 250\npresent citra fuel 260\nOK"
    status = send("reader", "STATUS")
    has_left = status == "{departure.trim_suffix("OK")}{riders}"
    has_stayed = status == "halted palu 0\n{riders}"
    expect (has_left and not reply.starts_with("ERR not-saved"))
      or (has_stayed and reply != departure)
  })
}
