// These tests run the real main on a simulated network, disk and clock.
import server/scenarios { power_loss, start, write_bytes }

with scenarios

const gateway_token = "gateway-0123456789abcdef"
const publisher_token = "publisher-0123456789abcdef"

// The connections named "gateway" and "publisher" are signed in before the scenario begins.
fn with_server(scenario: fn()) {
  scenarios.run(
    main,
    settings: [
      "--listen",
      "127.0.0.1:8090",
      "GATEWAY_TOKENS=seoul:{gateway_token}",
      "PUBLISHER_TOKENS=editor:{publisher_token}",
    ],
    () => {
      connect()
      scenario()
    },
  )
}

// Sends a request on the named connection, which stays open. Returns the reply, which is empty if
// there wasn't one.
fn send(connection: Str, request: Str) -> Text {
  write_bytes(connection, "{request}\n", 10s).bytes().utf8_lossy().trim_end()
}

fn connect_gateway(connection: Str) {
  expect send(connection, "AUTH gateway {gateway_token}") == "OK"
}

fn connect() {
  connect_gateway("gateway")
  expect send("publisher", "AUTH publisher {publisher_token}") == "OK"
}

fn reconnect() {
  for connection in ["gateway", "publisher"] { scenarios.close(connection) }
  connect()
}

fn cut_the_power() {
  power_loss()
  start([])
  reconnect()
}

// ## Connections

test "a connection without the right token is closed, and its lines aren't run" {
  with_server(() => {
    first_lines: List<Text> = [
      "EPISODE tower 1:1",
      "AUTH gateway {publisher_token}",
      "AUTH publisher {gateway_token}",
      "AUTH admin {gateway_token}",
      "AUTH gateway",
    ]
    for line in first_lines {
      reply = write_bytes(line, "{line}\nEPISODE tower 1:1\n", 1s)
      expect reply.bytes() == "ERR denied\n"
      expect reply.is_closed()
    }

    expect send("gateway", "EPISODE tower 2:2") == "OK"
  })
}

test "the publisher can't add data" {
  with_server(() => {
    expect send("publisher", "EPISODE tower 1:1") == "ERR denied"
    expect send("gateway", "EPISODE tower 2:2") == "OK"
  })
}

test "a line that isn't a command closes the connection, and the lines after it aren't run" {
  with_server(() => {
    reply = write_bytes("gateway", "HELLO\nEPISODE tower 1:1\n", 1s)
    expect reply.bytes() == "ERR unknown\n"
    expect reply.is_closed()
    connect_gateway("other")
    expect send("other", "EPISODE tower 2:2") == "OK"
  })
}

test "a line that's too long closes the connection" {
  with_server(() => {
    reply = write_bytes("gateway", "EPISODE tower 1:1{" ".repeat(65_536)}\n", 1s)
    expect reply.bytes() == "ERR too_long\n"
    expect reply.is_closed()
  })
}

// ## Collecting

test "an episode may be sent again but not changed, even after a power failure" {
  with_server(() => {
    expect send("gateway", "EPISODE tower 800:1000 600:2000") == "OK"
    cut_the_power()
    expect send("gateway", "EPISODE tower 800:1000 600:2001") == "ERR conflict"
    expect send("gateway", "EPISODE tower 800:1000 600:2000") == "OK"
  })
}
