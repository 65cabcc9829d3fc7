// Who may do what, and when the server closes a connection.
import server/scenarios { write_bytes }
import ../main {
  ask, connect_gateway, gateway_token, publisher_token, send, upload, upload_four_readers,
  with_server,
}

with scenarios

// ## Roles

test "a connection without the right token is closed, and its lines aren't run" {
  with_server(() => {
    first_lines: List<Text> = [
      "EPISODE tower 1:1",
      "AUTH gateway {publisher_token}",
      "AUTH publisher {gateway_token}",
      "AUTH admin {gateway_token}",
      "AUTH gateway",
    ]
    for line in first_lines {
      reply = write_bytes(line, "{line}\nEPISODE tower 1:1\n", 1s)
      expect reply.bytes() == "ERR denied\n"
      expect reply.is_closed()
    }

    expect send("gateway", "EPISODE tower 2:2") == "OK"
  })
}

test "the publisher can't add data, and a gateway can't read it" {
  with_server(() => {
    expect send("gateway", "EPISODES") == "ERR denied"
    expect send("publisher", "EPISODE tower 1:1") == "ERR denied"
    expect send("gateway", "EPISODE tower 2:2") == "OK"
  })
}

test "a gateway is refused every query, in the same words whether or not there's an answer" {
  with_server(() => {
    questions: List<Text> = [
      "EPISODES",
      "EPISODES a",
      "SESSIONS tower",
      "SESSIONS tower ann",
      "SESSION tower ann",
      "COMPARE tower",
      "COMPARE tower all",
      "SHRINK tower all 50",
    ]
    for query in questions { expect send("gateway", query) == "ERR denied" }

    upload_four_readers()
    for query in questions {
      expect ask(query).starts_with("OK ")
      expect send("gateway", query) == "ERR denied"
    }
  })
}

test "the publisher is refused every upload, and none of it is saved" {
  with_server(() => {
    // If the publisher's line were saved, the gateway's would conflict with it.
    for (refused, accepted) in [
      ("EPISODE tower 1:1", "EPISODE tower 2:2"),
      ("OPEN tower ann 1", "OPEN tower ann 2"),
      ("EVENTS tower ann 1 scroll:1:1", "EVENTS tower ann 1 scroll:2:2"),
      ("CLOSE tower ann 1 10", "CLOSE tower ann 1 20"),
    ] {
      expect ask(refused) == "ERR denied"
      upload([accepted])
    }
  })
}

test "a connection can't change its role by signing in again" {
  with_server(() => {
    reply = write_bytes("gateway", "AUTH publisher {publisher_token}\nEPISODES\n", 1s)
    expect reply.bytes() == "ERR unknown\n"
    expect reply.is_closed()
  })
}

// ## Lines

test "a connection is closed after five idle minutes" {
  with_server(() => {
    expect not write_bytes("gateway", "", 295s).is_closed()
    expect write_bytes("gateway", "", 10s).is_closed()
  })
}

test "a line that isn't a command closes the connection, and the lines after it aren't run" {
  with_server(() => {
    reply = write_bytes("gateway", "HELLO\nEPISODE tower 1:1\n", 1s)
    expect reply.bytes() == "ERR unknown\n"
    expect reply.is_closed()
    connect_gateway("other")
    expect send("other", "EPISODE tower 2:2") == "OK"
  })
}

test "a line that's empty or isn't UTF-8 closes the connection, and the next one isn't run" {
  not_utf8 = concat(["EPISODE ", [u8(0xff)], " 1:1"])
  line = each(List<u8>(), not_utf8)
  with_server(() => {
    reply = write_bytes("gateway", concat([line, "\nEPISODE never 1:1\n"]), 1s)
    expect reply.bytes() == "ERR unknown\n"
    expect reply.is_closed()
    expect ask("EPISODES") == "OK 0"
  })
}

test "a first line may have 1 KiB, and a longer one closes the connection" {
  line = "AUTH gateway {gateway_token}"
  with_server(() => {
    expect send("longest", line.pad_end(1024)) == "OK"
    reply = write_bytes("too long", "{line.pad_end(1025)}\n", 1s)
    expect reply.bytes() == "ERR too_long\n"
    expect reply.is_closed()
  })
}

test "a line may have 64 KiB" {
  with_server(() => upload(["EPISODE tower 1:1".pad_end(65_536)]))
}

test "a line that's too long closes the connection" {
  with_server(() => {
    reply = write_bytes("gateway", "EPISODE tower 1:1{" ".repeat(65_536)}\n", 1s)
    expect reply.bytes() == "ERR too_long\n"
    expect reply.is_closed()
  })
}

test "a reply doesn't wait for the requests that were sent after it" {
  with_server(() => {
    // Each upload takes three seconds to reach the disk.
    scenarios.set_disk_fault(:slow(3s))
    lines = "AUTH gateway {gateway_token}\nEPISODE a 1:1\nEPISODE b 1:1\nEPISODE c 1:1\n"
    expect write_bytes("eager", lines, 1s).bytes() == "OK\n"
    for _ in 0..3 { expect write_bytes("eager", "", 4s).bytes() == "OK\n" }
  })
}
