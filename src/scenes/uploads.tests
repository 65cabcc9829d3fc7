// Which uploads the server accepts, and that it keeps each one once, whatever races or fails.
import tasks
import server/scenarios { write_bytes }
import ../main {
  ann_events, ann_report, ask, connect_gateway, cut_the_power, open_anns_session, reconnect, send,
  upload, upload_four_readers, with_server,
}

with scenarios

// ## Order and repeats

test "an episode may be sent again but not changed, even after a power failure" {
  with_server(() => {
    expect send("gateway", "EPISODE tower 800:1000 600:2000") == "OK"
    cut_the_power()
    expect send("gateway", "EPISODE tower 800:1000 600:2001") == "ERR conflict"
    expect send("gateway", "EPISODE tower 800:1000 600:2000") == "OK"
  })
}

test "events need an open session, and have to fit its episode" {
  with_server(() => {
    expect send("gateway", "OPEN tower ann 700") == "ERR missing"
    open_anns_session()
    expect send("gateway", "OPEN tower ann 900") == "ERR conflict"
    expect send("gateway", "EVENTS tower bo 1 cached:1") == "ERR missing"
    expect send("gateway", "CLOSE tower bo 0 1") == "ERR missing"
    for event in ["cached:3", "download:3:0:1:1", "download:1:0:1:1001"] {
      expect send("gateway", "EVENTS tower ann 1 scroll:900:5 {event}") == "ERR mismatch"
    }

    upload(["EVENTS tower ann 1 cached:2 download:1:0:1:1000", "CLOSE tower ann 1 500"])
    expect send("gateway", "EVENTS tower ann 2 cached:1") == "ERR closed"
  })
}

test "a session can't skip a batch, or close without all of them" {
  with_server(() => {
    open_anns_session()
    expect send("gateway", "EVENTS tower ann 2 cached:1") == "ERR gap"
    upload(["EVENTS tower ann 1 scroll:900:5 scroll:100:1"])
    expect send("gateway", "CLOSE tower ann 2 900") == "ERR gap"
    expect send("gateway", "CLOSE tower ann 0 900") == "ERR conflict"
    expect send("gateway", "CLOSE tower ann 1 899") == "ERR early"
    upload(["CLOSE tower ann 1 900"])
  })
}

test "a session's lines may be sent again, but not changed" {
  with_server(() => {
    for _ in 0..2 {
      open_anns_session()
      upload(["EVENTS tower ann 1 cached:1", "CLOSE tower ann 1 500"])
    }

    expect send("gateway", "EVENTS tower ann 1 cached:2") == "ERR conflict"
    expect send("gateway", "CLOSE tower ann 1 501") == "ERR conflict"
    expect send("gateway", "CLOSE tower ann 2 500") == "ERR conflict"
  })
}

test "a download with no first byte is repeated by one whose first byte is its start" {
  with_server(() => {
    open_anns_session()
    upload(["EVENTS tower ann 1 download:1:100:200:5", "EVENTS tower ann 2 download:1:0:9:5:3"])
    cut_the_power()
    upload(["EVENTS tower ann 1 download:1:100:200:5:100", "EVENTS tower ann 2 download:1:0:9:5:3"])
    expect send("gateway", "EVENTS tower ann 1 download:1:100:200:5:101") == "ERR conflict"
    expect send("gateway", "EVENTS tower ann 2 download:1:0:9:5") == "ERR conflict"
  })
}

test "a closed session takes no batch, whatever its number, and its report stays the same" {
  with_server(() => {
    open_anns_session()
    upload(["EVENTS tower ann 1 {ann_events}", "CLOSE tower ann 1 4000"])
    for number in [2, 3, 1000] {
      expect send("gateway", "EVENTS tower ann {number} cached:2") == "ERR closed"
    }

    expect ask("SESSION tower ann") == ann_report
  })
}

// ## Races

test "when a batch races with the session's end, only one of them is accepted" {
  with_server(() => {
    open_anns_session()
    connect_gateway("other")
    replies = simulate(
      only: [],
      () => tasks.all(
        () => send("gateway", "EVENTS tower ann 1 cached:1"),
        () => send("other", "CLOSE tower ann 0 500"),
      ),
    )
    expect replies is ("OK", "ERR conflict") | ("ERR closed", "OK")
  })
}

test "a batch that two gateways send at once counts once" {
  with_server(() => {
    open_anns_session()
    connect_gateway("other")
    line = "EVENTS tower ann 1 {ann_events}"
    replies = simulate(only: [], () => tasks.map(["gateway", "other"], name => send(name, line)))
    expect replies == ["OK", "OK"]
    upload(["CLOSE tower ann 1 4000"])
    expect ask("SESSION tower ann") == ann_report
  })
}

// ## Faults

// This runs many times, with a crash, a power loss or a bad disk at each write and sync in turn.
test "whatever fails, a confirmed batch is kept, and one that's sent again counts once" {
  with_server(() => {
    open_anns_session()
    line = "EVENTS tower ann 1 {ann_events}"
    reply = simulate(() => send("gateway", line))

    reconnect()
    if reply != "OK" { upload([line]) }
    upload(["CLOSE tower ann 1 4000"])
    cut_the_power()
    expect ask("SESSION tower ann") == ann_report
  })
}

// Sends Ann's whole session, with faults during one of its lines. That line is sent again only if
// it wasn't confirmed, and what follows depends on it, so a confirmed line that's lost is noticed.
fn check_faults_during(command: Str) {
  with_server(() => {
    lines: List<Text> = [
      "EPISODE tower 800:1000 600:2000",
      "OPEN tower ann 700",
      "EVENTS tower ann 1 {ann_events}",
      "CLOSE tower ann 1 4000",
    ]
    at = lines.find_where(line => line.starts_with(command)) else panic("no such line")
    for line in lines[..at] { upload([line]) }

    reply = simulate(() => send("gateway", lines[at]))
    expect reply is "OK" | "ERR down" | ""

    reconnect()
    if reply != "OK" { upload([lines[at]]) }
    upload(["EPISODE other 1:1"])  // A write that follows a failed sync mustn't build on its bytes.
    cut_the_power()
    for line in lines[at + 1..] { upload([line]) }

    expect ask("SESSION tower ann") == ann_report
    expect ask("EPISODES") == "OK 2\nother\ntower"
    expect ask("SESSIONS tower") == "OK 1\nann closed"
  })
}

test "whatever fails, a confirmed episode is kept" { check_faults_during("EPISODE") }
test "whatever fails, a session that was confirmed open is kept" { check_faults_during("OPEN") }
test "whatever fails, a session that was confirmed closed stays so" { check_faults_during("CLOSE") }

test "on a full disk, an upload is refused and ends its connection, and reports go on" {
  with_server(() => {
    upload_four_readers()
    report = ask("COMPARE tower")
    scenarios.set_disk_fault(:full)
    reply = write_bytes("gateway", "EVENTS tower di 1 cached:1\nCLOSE tower di 0 50\n", 10s)
    expect reply.bytes() == "ERR down\n"
    expect reply.is_closed()
    expect ask("COMPARE tower") == report

    scenarios.set_disk_fault(:ok)
    reconnect()
    upload(["EVENTS tower di 1 cached:2", "CLOSE tower di 1 50"])
  })
}
