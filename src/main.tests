// These tests run the real main on a simulated network, disk and clock.
import time
import server/scenarios { checkpoint, power_loss, send_sigterm, start, wait, write_bytes }

with scenarios

const token = "0123456789abcdef0123456789abcdef"

fn with_server(scenario: fn()) {
  scenarios.run(main, settings: ["--listen", "127.0.0.1:8090", "CAPTAINS=ayu:{token}"], scenario)
}

// Sends a request on the named connection, which stays open. Returns the reply, which is empty if
// there wasn't one.
fn send(connection: Str, request: Str) -> Text {
  write_bytes(connection, "{request}\n", 10s).bytes().utf8_lossy().trim_end()
}

fn sign_in(connection: Str) { expect send(connection, "AUTH {token}") == "OK" }

test "a client without a captain's token is closed, and its later lines aren't run" {
  with_server(() => {
    (first_line, refusal) = each(
      ("ROUTE", "ERR sign-in begin with AUTH token\n"),
      ("AUTH", "ERR sign-in begin with AUTH token\n"),
      ("AUTH guess", "ERR wrong-token that isn't a captain's token\n"),
    )
    reply = write_bytes("stranger", "{first_line}\nSTOP palu 0 fuel\n", 10s)
    expect reply.bytes() == refusal
    expect reply.is_closed()

    sign_in("captain")
    expect send("captain", "ROUTE") == "OK"
  })
}

test "a captain's typo doesn't close the connection" {
  with_server(() => {
    sign_in("captain")
    expect send("captain", "RUOTE\r\nROUTE\r") == "ERR unknown-command try HELP\nOK"
  })
}

test "a confirmed stop survives a power failure" {
  with_server(() => {
    sign_in("before")
    expect send("before", "STOP palu 0 fuel") == "OK"
    power_loss()
    start([])
    sign_in("after")
    expect send("after", "ROUTE") == "stop palu 0 fuel\nOK"
  })
}

test "a list of arrivals with one wrong name records none of them" {
  with_server(() => {
    sign_in("captain")
    for request in ["STOP palu 0 fuel", "RIDER ayu 300 30", "ROLLCALL palu"] {
      expect send("captain", request) == "OK"
    }

    expect send("captain", "HERE ayu bdui") == "ERR no-such-rider bdui isn't on the roster"
    expect send("captain", "MISSING") == "missing ayu never seen\nOK"
  })
}

test "a sighting keeps the time at which it was reported" {
  with_server(() => {
    sign_in("captain")
    for request in ["STOP palu 0 fuel", "RIDER ayu 300 30", "ROLLCALL palu"] {
      expect send("captain", request) == "OK"
    }

    wait(1m)
    reported = Clock.now()
    expect send("captain", "SEEN ayu hotel") == "OK"
    wait(1m)
    reply = send("captain", "MISSING")
    expect reply.words().list() is ["missing", "ayu", "seen", stamp, "at", "hotel", "OK"]
      and time.parse(stamp) is some(seen)
      and reported - 1s <= seen <= reported + 1s
  })
}

test "a line that's too long closes the connection" {
  with_server(() => {
    sign_in("captain")
    reply = write_bytes("captain", "{"x".repeat(5_000)}\nROUTE\n", 10s)
    expect reply.bytes() == "ERR too-long the line is too long\n"
    expect reply.is_closed()
  })
}

test "a shutdown doesn't wait for an idle client" {
  with_server(() => {
    sign_in("captain")
    since = checkpoint()
    send_sigterm()
    expect since.exit_codes() == [0]
    expect checkpoint().at - since.at < 1000
  })
}
