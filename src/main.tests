// These tests run the real main on a simulated network, disk and clock.
import server/scenarios { checkpoint, power_loss, send_sigterm, start, write_bytes }

with scenarios

fn with_server(scenario: fn()) {
  scenarios.run(main, settings: ["--listen", "127.0.0.1:8090"], scenario)
}

// Sends a request on the named connection, which stays open. Returns the reply, which is empty if
// there wasn't one.
fn send(connection: Str, request: Str) -> Text {
  write_bytes(connection, "{request}\n", 10s).bytes().utf8_lossy().trim_end()
}

test "the limit survives a power cut" {
  with_server(() => {
    expect send("before", "LIMIT") == "OK 0"
    expect send("before", "LIMIT 7000") == "OK"
    expect send("before", "LIMIT -1") == "ERR bad_watts"

    power_loss()
    start([])
    expect send("after", "LIMIT") == "OK 7000"
  })
}

test "a line that isn't a command closes the connection, and the lines after it aren't run" {
  with_server(() => {
    reply = write_bytes("confused", "HELLO\nLIMIT 5\n", 1s)
    expect reply.bytes() == "ERR unknown_command\n"
    expect reply.is_closed()
    expect send("controller", "LIMIT") == "OK 0"
  })
}

test "a line that's too long is refused" {
  with_server(() => {
    expect send("controller", "LIMIT {"0".repeat(40_000)}") == "ERR line_too_long"
  })
}

test "a shutdown doesn't wait for an idle client" {
  with_server(() => {
    expect send("controller", "LIMIT 1") == "OK"
    since = checkpoint()
    send_sigterm()
    expect since.exit_codes() == [0]
    expect checkpoint().at - since.at < 1000
  })
}
