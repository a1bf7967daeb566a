// These tests run the real main on a simulated network, disk and clock.
import server/scenarios { checkpoint, power_loss, send_sigterm, start, write_bytes }

with scenarios

fn with_server(scenario: fn()) {
  scenarios.run(main, settings: ["--listen", "127.0.0.1:8090"], scenario)
}

// Sends a request on the named connection, which stays open. Returns the reply, which is empty if
// there wasn't one.
fn send(connection: Str, request: Str) -> Text {
  write_bytes(connection, "{request}\n", 10s).bytes().utf8_lossy().trim_end()
}

test "a confirmed stop survives a power failure" {
  with_server(() => {
    expect send("before", "STOP palu 0 fuel") == "OK"
    power_loss()
    start([])
    expect send("after", "ROUTE") == "stop palu 0 fuel\nOK"
  })
}

test "a line that's too long closes the connection" {
  with_server(() => {
    reply = write_bytes("captain", "{"x".repeat(5_000)}\nROUTE\n", 10s)
    expect reply.bytes() == "ERR too-long the line is too long\n"
    expect reply.is_closed()
  })
}

test "a shutdown doesn't wait for an idle client" {
  with_server(() => {
    expect send("captain", "ROUTE") == "OK"
    since = checkpoint()
    send_sigterm()
    expect since.exit_codes() == [0]
    expect checkpoint().at - since.at < 1000
  })
}
