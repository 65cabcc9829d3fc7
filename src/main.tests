// These tests run the real main on a simulated network, disk and clock.
import tasks
import server/scenarios { power_loss, start, write_bytes }
import ./reports
import ./loading { Plan }
import ./samples { Sample, Small }
import ./slow_replay { SmallPlan, step_by_step }
import ./timeline { Timeline }
import ./usage

with scenarios

const gateway_token = "gateway-0123456789abcdef"
const publisher_token = "publisher-0123456789abcdef"

// The connections named "gateway" and "publisher" are signed in before the scenario begins.
fn with_server(scenario: fn()) {
  scenarios.run(
    main,
    settings: [
      "--listen",
      "127.0.0.1:8090",
      "GATEWAY_TOKENS=seoul:{gateway_token}",
      "PUBLISHER_TOKENS=editor:{publisher_token}",
    ],
    () => {
      connect()
      scenario()
    },
  )
}

// Sends a request on the named connection, which stays open. Returns the reply, which is empty if
// there wasn't one.
fn send(connection: Str, request: Str) -> Text {
  write_bytes(connection, "{request}\n", 10s).bytes().utf8_lossy().trim_end()
}

fn connect_gateway(connection: Str) {
  expect send(connection, "AUTH gateway {gateway_token}") == "OK"
}

fn connect() {
  connect_gateway("gateway")
  expect send("publisher", "AUTH publisher {publisher_token}") == "OK"
}

fn reconnect() {
  for connection in ["gateway", "publisher"] { scenarios.close(connection) }
  connect()
}

fn cut_the_power() {
  power_loss()
  start([])
  reconnect()
}

// ## Connections

test "a connection without the right token is closed, and its lines aren't run" {
  with_server(() => {
    first_lines: List<Text> = [
      "EPISODE tower 1:1",
      "AUTH gateway {publisher_token}",
      "AUTH publisher {gateway_token}",
      "AUTH admin {gateway_token}",
      "AUTH gateway",
    ]
    for line in first_lines {
      reply = write_bytes(line, "{line}\nEPISODE tower 1:1\n", 1s)
      expect reply.bytes() == "ERR denied\n"
      expect reply.is_closed()
    }

    expect send("gateway", "EPISODE tower 2:2") == "OK"
  })
}

test "the publisher can't add data, and a gateway can't read it" {
  with_server(() => {
    expect send("gateway", "EPISODES") == "ERR denied"
    expect send("publisher", "EPISODE tower 1:1") == "ERR denied"
    expect send("gateway", "EPISODE tower 2:2") == "OK"
  })
}

test "a gateway is refused every query, in the same words whether or not there's an answer" {
  with_server(() => {
    questions: List<Text> = [
      "EPISODES",
      "EPISODES a",
      "SESSIONS tower",
      "SESSIONS tower ann",
      "SESSION tower ann",
      "COMPARE tower",
      "COMPARE tower all",
      "SHRINK tower all 50",
    ]
    for query in questions { expect send("gateway", query) == "ERR denied" }

    upload_four_readers()
    for query in questions {
      expect ask(query).starts_with("OK ")
      expect send("gateway", query) == "ERR denied"
    }
  })
}

test "the publisher is refused every upload, and none of it is saved" {
  with_server(() => {
    // If the publisher's line were saved, the gateway's would conflict with it.
    for (refused, accepted) in [
      ("EPISODE tower 1:1", "EPISODE tower 2:2"),
      ("OPEN tower ann 1", "OPEN tower ann 2"),
      ("EVENTS tower ann 1 scroll:1:1", "EVENTS tower ann 1 scroll:2:2"),
      ("CLOSE tower ann 1 10", "CLOSE tower ann 1 20"),
    ] {
      expect ask(refused) == "ERR denied"
      upload([accepted])
    }
  })
}

test "a connection can't change its role by signing in again" {
  with_server(() => {
    reply = write_bytes("gateway", "AUTH publisher {publisher_token}\nEPISODES\n", 1s)
    expect reply.bytes() == "ERR unknown\n"
    expect reply.is_closed()
  })
}

test "a connection is closed after five idle minutes" {
  with_server(() => {
    expect not write_bytes("gateway", "", 295s).is_closed()
    expect write_bytes("gateway", "", 10s).is_closed()
  })
}

test "a line that isn't a command closes the connection, and the lines after it aren't run" {
  with_server(() => {
    reply = write_bytes("gateway", "HELLO\nEPISODE tower 1:1\n", 1s)
    expect reply.bytes() == "ERR unknown\n"
    expect reply.is_closed()
    connect_gateway("other")
    expect send("other", "EPISODE tower 2:2") == "OK"
  })
}

test "a line may have 64 KiB" {
  with_server(() => upload(["EPISODE tower 1:1".pad_end(65_536)]))
}

test "a line that's too long closes the connection" {
  with_server(() => {
    reply = write_bytes("gateway", "EPISODE tower 1:1{" ".repeat(65_536)}\n", 1s)
    expect reply.bytes() == "ERR too_long\n"
    expect reply.is_closed()
  })
}

test "a reply doesn't wait for the requests that were sent after it" {
  with_server(() => {
    // Each upload takes three seconds to reach the disk.
    scenarios.set_disk_fault(:slow(3s))
    lines = "AUTH gateway {gateway_token}\nEPISODE a 1:1\nEPISODE b 1:1\nEPISODE c 1:1\n"
    expect write_bytes("eager", lines, 1s).bytes() == "OK\n"
    for _ in 0..3 { expect write_bytes("eager", "", 4s).bytes() == "OK\n" }
  })
}

// ## Collecting

test "an episode may be sent again but not changed, even after a power failure" {
  with_server(() => {
    expect send("gateway", "EPISODE tower 800:1000 600:2000") == "OK"
    cut_the_power()
    expect send("gateway", "EPISODE tower 800:1000 600:2001") == "ERR conflict"
    expect send("gateway", "EPISODE tower 800:1000 600:2000") == "OK"
  })
}

fn upload(lines: [Str]) {
  for line in lines { expect send("gateway", line) == "OK" }
}

fn open_a_session() {
  upload(["EPISODE tower 800:1000 600:2000", "OPEN tower ann 1000"])
}

test "events need an open session, and have to fit its episode" {
  with_server(() => {
    expect send("gateway", "OPEN tower ann 1000") == "ERR missing"
    open_a_session()
    expect send("gateway", "OPEN tower ann 900") == "ERR conflict"
    expect send("gateway", "EVENTS tower bo 1 cached:1") == "ERR missing"
    expect send("gateway", "CLOSE tower bo 0 1") == "ERR missing"
    for event in ["cached:3", "download:3:0:1:1", "download:1:0:1:1001"] {
      expect send("gateway", "EVENTS tower ann 1 scroll:900:5 {event}") == "ERR mismatch"
    }

    upload(["EVENTS tower ann 1 cached:2 download:1:0:1:1000", "CLOSE tower ann 1 500"])
    expect send("gateway", "EVENTS tower ann 2 cached:1") == "ERR closed"
  })
}

test "a session can't skip a batch, or close without all of them" {
  with_server(() => {
    open_a_session()
    expect send("gateway", "EVENTS tower ann 2 cached:1") == "ERR gap"
    upload(["EVENTS tower ann 1 scroll:900:5 scroll:100:1"])
    expect send("gateway", "CLOSE tower ann 2 900") == "ERR gap"
    expect send("gateway", "CLOSE tower ann 0 900") == "ERR conflict"
    expect send("gateway", "CLOSE tower ann 1 899") == "ERR early"
    upload(["CLOSE tower ann 1 900"])
  })
}

test "a session's lines may be sent again, but not changed" {
  with_server(() => {
    for _ in 0..2 {
      open_a_session()
      upload(["EVENTS tower ann 1 cached:1", "CLOSE tower ann 1 500"])
    }

    expect send("gateway", "EVENTS tower ann 1 cached:2") == "ERR conflict"
    expect send("gateway", "CLOSE tower ann 1 501") == "ERR conflict"
    expect send("gateway", "CLOSE tower ann 2 500") == "ERR conflict"
  })
}

test "a download with no first byte is repeated by one whose first byte is its start" {
  with_server(() => {
    open_a_session()
    upload(["EVENTS tower ann 1 download:1:100:200:5", "EVENTS tower ann 2 download:1:0:9:5:3"])
    cut_the_power()
    upload(["EVENTS tower ann 1 download:1:100:200:5:100", "EVENTS tower ann 2 download:1:0:9:5:3"])
    expect send("gateway", "EVENTS tower ann 1 download:1:100:200:5:101") == "ERR conflict"
    expect send("gateway", "EVENTS tower ann 2 download:1:0:9:5") == "ERR conflict"
  })
}

test "when a batch races with the session's end, only one of them is accepted" {
  with_server(() => {
    open_a_session()
    connect_gateway("other")
    replies = simulate(
      only: [],
      () => tasks.all(
        () => send("gateway", "EVENTS tower ann 1 cached:1"),
        () => send("other", "CLOSE tower ann 0 500"),
      ),
    )
    expect replies is ("OK", "ERR conflict") | ("ERR closed", "OK")
  })
}

// ## Reports

fn ask(query: Str) -> Text { send("publisher", query) }

const ann_events = "download:1:0:1000:1000 scroll:3000:700 download:2:3000:3500:500"

const ann_report = """
  OK 6
  time total_ms=4000 wait_ms=2000
  data viewed_bytes=1000 wasted_bytes=500
  speed bytes_per_s=1000
  pace pixels_per_s=350
  blank from_ms=0 to_ms=1000 panel=1
  blank from_ms=3000 to_ms=4000 panel=2
  """

fn open_anns_session() {
  upload(["EPISODE tower 800:1000 600:2000", "OPEN tower ann 700"])
}

test "a session has a report once it's closed, whatever order its events came in" {
  with_server(() => {
    expect ask("SESSION tower ann") == "ERR missing"
    open_anns_session()
    for at, event in ann_events.words().list().reversed() {
      upload(["EVENTS tower ann {at + 1} {event}"])
    }

    expect ask("SESSION tower ann") == "ERR open"
    upload(["CLOSE tower ann 3 4000"])
    expect ask("SESSION tower ann") == ann_report
  })
}

test "a closed session takes no batch, whatever its number, and its report stays the same" {
  with_server(() => {
    open_anns_session()
    upload(["EVENTS tower ann 1 {ann_events}", "CLOSE tower ann 1 4000"])
    for number in [2, 3, 1000] {
      expect send("gateway", "EVENTS tower ann {number} cached:2") == "ERR closed"
    }

    expect ask("SESSION tower ann") == ann_report
  })
}

test "of scrolls in one millisecond, the last batch's wins" {
  with_server(() => {
    // As text, 9 would sort after 11. Only the last scroll goes to the panel that's missing.
    open_anns_session()
    for number in 1..=10 {
      upload(["EVENTS tower ann {number} cached:1 scroll:100:{number}"])
    }

    upload(["EVENTS tower ann 11 scroll:100:800", "CLOSE tower ann 11 300"])
    expect ask("SESSION tower ann").lines()[5..] == ["blank from_ms=100 to_ms=300 panel=2"]
  })
}

test "episodes and sessions are listed by name" {
  with_server(() => {
    expect ask("EPISODES") == "OK 0"
    expect ask("SESSIONS 탑") == "ERR missing"
    upload(["EPISODE 탑 1:1", "EPISODE 탑2 1:1", "OPEN 탑 bo 1", "OPEN 탑 ann 1", "OPEN 탑2 cy 1"])
    upload(["CLOSE 탑 bo 0 0"])
    expect ask("EPISODES") == "OK 2\n탑\n탑2"
    expect ask("EPISODES 탑") == "OK 1\n탑2"
    expect ask("SESSIONS 탑") == "OK 2\nann open\nbo closed"
    expect ask("SESSIONS 탑 ann") == "OK 1\nbo closed"
    expect ask("SESSIONS 탑 bo") == "OK 0"
  })
}

test "a batch that two gateways send at once counts once" {
  with_server(() => {
    open_anns_session()
    connect_gateway("other")
    line = "EVENTS tower ann 1 {ann_events}"
    replies = simulate(only: [], () => tasks.map(["gateway", "other"], name => send(name, line)))
    expect replies == ["OK", "OK"]
    upload(["CLOSE tower ann 1 4000"])
    expect ask("SESSION tower ann") == ann_report
  })
}

// This runs many times, with a crash, a power loss or a bad disk at each write and sync in turn.
test "whatever fails, a confirmed batch is kept, and one that's sent again counts once" {
  with_server(() => {
    open_anns_session()
    line = "EVENTS tower ann 1 {ann_events}"
    reply = simulate(() => send("gateway", line))

    reconnect()
    if reply != "OK" { upload([line]) }
    upload(["CLOSE tower ann 1 4000"])
    cut_the_power()
    expect ask("SESSION tower ann") == ann_report
  })
}

// Sends Ann's whole session, with faults during one of its lines. That line is sent again only if
// it wasn't confirmed, and what follows depends on it, so a confirmed line that's lost is noticed.
fn check_faults_during(command: Str) {
  with_server(() => {
    lines: List<Text> = [
      "EPISODE tower 800:1000 600:2000",
      "OPEN tower ann 700",
      "EVENTS tower ann 1 {ann_events}",
      "CLOSE tower ann 1 4000",
    ]
    at = lines.find_where(line => line.starts_with(command)) else panic("no such line")
    for line in lines[..at] { upload([line]) }

    reply = simulate(() => send("gateway", lines[at]))
    expect reply is "OK" | "ERR down" | ""

    reconnect()
    if reply != "OK" { upload([lines[at]]) }
    upload(["EPISODE other 1:1"])  // A write that follows a failed sync mustn't build on its bytes.
    cut_the_power()
    for line in lines[at + 1..] { upload([line]) }

    expect ask("SESSION tower ann") == ann_report
    expect ask("EPISODES") == "OK 2\nother\ntower"
    expect ask("SESSIONS tower") == "OK 1\nann closed"
  })
}

test "whatever fails, a confirmed episode is kept" { check_faults_during("EPISODE") }
test "whatever fails, a session that was confirmed open is kept" { check_faults_during("OPEN") }
test "whatever fails, a session that was confirmed closed stays so" { check_faults_during("CLOSE") }

test "on a full disk, an upload is refused and ends its connection, and reports go on" {
  with_server(() => {
    upload_four_readers()
    report = ask("COMPARE tower")
    scenarios.set_disk_fault(:full)
    reply = write_bytes("gateway", "EVENTS tower di 1 cached:1\nCLOSE tower di 0 50\n", 10s)
    expect reply.bytes() == "ERR down\n"
    expect reply.is_closed()
    expect ask("COMPARE tower") == report

    scenarios.set_disk_fault(:ok)
    reconnect()
    upload(["EVENTS tower di 1 cached:2", "CLOSE tower di 1 50"])
  })
}

// ## Replays

// Each panel fills the screen. Ann and Bo take two seconds to read one, and download 1,000 and 500
// bytes a second. Cy's pictures never came, and Di is still reading.
fn upload_four_readers() {
  upload(["EPISODE tower 1000:1000 1000:4000 1000:1000"])
  for name in ["ann", "bo", "cy", "di"] { upload(["OPEN tower {name} 1000"]) }

  upload([
    "EVENTS tower ann 1 download:1:0:1000:1000 scroll:3000:1000 download:2:3000:7000:4000",
    "CLOSE tower ann 1 9000",
    "EVENTS tower bo 1 download:1:0:2000:1000",
    "CLOSE tower bo 1 4000",
    "CLOSE tower cy 0 700",
  ])
}

test "rules are compared over the sessions that can be replayed" {
  with_server(() => {
    expect ask("COMPARE tower") == "ERR missing"
    upload_four_readers()
    expect ask("COMPARE tower visible panels:1").lines() == [
      "OK 4",
      "sessions replayed=2 open=1 no_speed=1 no_speed_wait_ms=700",
      "recorded wait_ms=7000 median_wait_ms=2000 viewed_bytes=6000 wasted_bytes=0",
      "visible wait_ms=7000 median_wait_ms=2000 viewed_bytes=6000 wasted_bytes=0 saved_ms=0 extra_wasted_bytes=0",
      "panels:1 wait_ms=5000 median_wait_ms=2000 viewed_bytes=6000 wasted_bytes=2000 saved_ms=2000 extra_wasted_bytes=2000",
    ]
    expect ask("COMPARE tower").lines().map(line => line.cut(' ').0)[3..]
      == ["visible", "panels:1", "panels:3", "screens:5", "seconds:10", "all"]
  })
}

test "the publisher is told which panels to shrink" {
  with_server(() => {
    expect ask("SHRINK tower all 50") == "ERR missing"
    upload_four_readers()
    expect ask("SHRINK tower panels:1 25").lines() == [
      "OK 4",
      "sessions replayed=2 open=1 no_speed=1 no_speed_wait_ms=700",
      "baseline wait_ms=5000",
      "shrink panel=1 bytes=1000 shrunk_bytes=250 saved_ms=2250",
      "shrink panel=2 bytes=4000 shrunk_bytes=1000 saved_ms=2000",
    ]
  })
}

test "a report that races with a session's end counts it once, as open or as closed" {
  with_server(() => {
    upload_four_readers()
    (report, _) = simulate(
      only: [],
      () => tasks.all(() => ask("COMPARE tower visible"), () => upload(["CLOSE tower di 0 50"])),
    )
    expect report.lines()[1] is "sessions replayed=2 open=1 no_speed=1 no_speed_wait_ms=700"
      | "sessions replayed=2 open=0 no_speed=2 no_speed_wait_ms=750"
  })
}

// ## Speed and pace

// Uploads README.md's episode, with one closed session.
fn upload_alone(sent: Str, end: Int = 9000) {
  upload([
    "EPISODE tower 1000:100000 1000:400000 1000:100000",
    "OPEN tower ann 1000",
    "EVENTS tower ann 1 {sent}",
    "CLOSE tower ann 1 {end}",
  ])
}

const readme_events = "download:1:0:1000:100000 scroll:3000:1000 download:2:3000:7000:400000"

test "README.md's example has the same answers with a request that hangs for ten minutes" {
  with_server(() => {
    upload_alone(each("{readme_events}", "{readme_events} download:3:8000:600000:0"))
    expect answer_lines("SESSION tower ann") == [
      "time total_ms=9000 wait_ms=5000",
      "data viewed_bytes=500000 wasted_bytes=0",
      "speed bytes_per_s=100000",
      "pace pixels_per_s=500",
      "blank from_ms=0 to_ms=1000 panel=1",
      "blank from_ms=3000 to_ms=7000 panel=2",
    ]
    expect answer_lines("COMPARE tower visible panels:1") == [
      "sessions replayed=1 open=0 no_speed=0 no_speed_wait_ms=0",
      "recorded wait_ms=5000 median_wait_ms=5000 viewed_bytes=500000 wasted_bytes=0",
      "visible wait_ms=5000 median_wait_ms=5000 viewed_bytes=500000 wasted_bytes=0 saved_ms=0 extra_wasted_bytes=0",
      "panels:1 wait_ms=3000 median_wait_ms=3000 viewed_bytes=500000 wasted_bytes=100000 saved_ms=2000 extra_wasted_bytes=100000",
    ]
    expect answer_lines("SHRINK tower panels:1 50") == [
      "sessions replayed=1 open=0 no_speed=0 no_speed_wait_ms=0",
      "baseline wait_ms=3000",
      "shrink panel=2 bytes=400000 shrunk_bytes=200000 saved_ms=2000",
      "shrink panel=1 bytes=100000 shrunk_bytes=50000 saved_ms=500",
    ]
  })
}

test "a download that trickles for the whole session is wasted, and doesn't slow its replay" {
  with_server(() => {
    upload_alone("{readme_events} download:3:0:300000:1400", 300_000)
    expect answer_lines("SESSION tower ann")[..3] == [
      "time total_ms=300000 wait_ms=5000",
      "data viewed_bytes=500000 wasted_bytes=1400",
      "speed bytes_per_s=100000",
    ]
    compared = answer_lines("COMPARE tower visible panels:1")
    expect compared[2].starts_with("visible wait_ms=5000 ")
    expect compared[3].starts_with("panels:1 wait_ms=3000 ")
  })
}

test "a whole picture counts toward speed only if it came by the session's end" {
  (arrival, speed, wait_ms) = each((9001, 100_000, 5000), (9000, 85_715, 5834))
  with_server(() => {
    upload_alone("{readme_events} download:3:7000:{arrival}:100000")
    expect answer_lines("SESSION tower ann")[1..3]
      == ["data viewed_bytes=500000 wasted_bytes=100000", "speed bytes_per_s={speed}"]
    expect answer_lines("COMPARE tower visible")[2].starts_with("visible wait_ms={wait_ms} ")
  })
}

test "a session that never got a whole picture is replayed at the speed of what it did get" {
  with_server(() => {
    upload_alone("download:1:0:4000:20000", 4000)
    expect answer_lines("SESSION tower ann")[2] == "speed bytes_per_s=5000"
    expect answer_lines("COMPARE tower visible") == [
      "sessions replayed=1 open=0 no_speed=0 no_speed_wait_ms=0",
      "recorded wait_ms=4000 median_wait_ms=4000 viewed_bytes=0 wasted_bytes=20000",
      "visible wait_ms=4000 median_wait_ms=4000 viewed_bytes=0 wasted_bytes=20000 saved_ms=0 extra_wasted_bytes=0",
    ]
  })
}

fn check_pace(scrolls: Str, pace: Str) {
  with_server(() => {
    upload_alone("cached:1 cached:2 cached:3 {scrolls}")
    expect answer_lines("SESSION tower ann")[3] == "pace pixels_per_s={pace}"
  })
}

test "a look that ends in a thumb's wobble counts toward pace" {
  check_pace("scroll:3100:-1 scroll:3200:800 scroll:6300:799 scroll:6400:1600", "251")
}

test "a wobble is a move back of at most a tenth of the screen" {
  (top, pace) = each((400, "167"), (399, "334"))
  check_pace("scroll:2000:500 scroll:5000:{top} scroll:6000:900", pace)
}

test "a reader who only wobbled has no pace" { check_pace("scroll:2000:-1", "unknown") }

test "a wobble doesn't make a replayed reader outrun the downloads" {
  with_server(() => {
    // At 250 pixels a second, she'd still be reading panel 2 when panel 3 came.
    upload_alone("download:1:0:1000:100000 scroll:4100:-1 scroll:4200:799 scroll:9000:1599", 12_000)
    expect answer_lines("COMPARE tower panels:1")[2].starts_with("panels:1 wait_ms=1800 ")
    expect answer_lines("SHRINK tower panels:1 50")[1..] == [
      "baseline wait_ms=1800",
      "shrink panel=2 bytes=400000 shrunk_bytes=200000 saved_ms=800",
      "shrink panel=1 bytes=100000 shrunk_bytes=50000 saved_ms=500",
    ]
  })
}

// ## First bytes

// One number from each rule's line of COMPARE.
fn field_under(rules: Str, name: Str) -> List<Int> {
  answer_lines("COMPARE tower {rules}")[2..].map(line => {
    line.words().filter_map(word => word.strip_prefix("{name}="))[0].to_int()
      else panic("no number")
  })
}

fn waits_under(rules: Str) -> List<Int> { field_under(rules, "wait_ms") }

const slow_start_events = "download:1:0:1500:100000:1000 scroll:2000:1000 download:2:2000:5000:400000:3000 scroll:5500:2000 download:3:5500:7000:100000:6500"

test "a session's speed leaves out its latency, which is reported beside it" {
  with_server(() => {
    upload_alone(slow_start_events, 7500)
    lines = answer_lines("SESSION tower ann")
    expect lines[0] == "time total_ms=7500 wait_ms=6000"
    expect lines[2] == "speed bytes_per_s=200000 latency_ms=1000"
    expect waits_under("visible panels:1") == [6000, 5000]
  })
}

test "latency is the lower median, and a request that hangs doesn't change it" {
  hung = each("", "download:3:0:600000:0:600000")
  with_server(() => {
    upload_alone(
      "download:1:0:1200:100000:200 scroll:3000:1000 download:2:3000:7600:400000:3600 {hung}"
    )
    lines = answer_lines("SESSION tower ann")
    expect lines[0] == "time total_ms=9000 wait_ms=5800"
    expect lines[2] == "speed bytes_per_s=100000 latency_ms=200"
    expect waits_under("visible") == [5400]
  })
}

test "a session with no speed can still have a latency" {
  with_server(() => {
    upload_alone("download:1:0:500:0:400")
    expect answer_lines("SESSION tower ann")[2] == "speed bytes_per_s=unknown latency_ms=400"
  })
}

// Uploads an episode whose panels each fill the screen, with one closed session.
fn upload_even(sent: Str, end: Int, panels: Int = 40) {
  upload([
    "EPISODE tower{" 1000:100000".repeat(panels)}",
    "OPEN tower ann 1000",
    "EVENTS tower ann 1 {sent}",
    "CLOSE tower ann 1 {end}",
  ])
}

test "pictures that are asked for at once and come in turn have no latency" {
  downloads = List.filled_by(40, at => "download:{at + 1}:0:{(at + 1) * 500}:100000:{at * 500}")
  scrolls = List.filled_by(39, at => "scroll:{3500 + at * 3000}:{(at + 1) * 1000}")
  with_server(() => {
    upload_even((downloads + scrolls).join(" "), 120_500)
    lines = answer_lines("SESSION tower ann")
    expect lines[0] == "time total_ms=120500 wait_ms=500"
    expect lines[2] == "speed bytes_per_s=200000"
    expect waits_under("all") == [500]
  })
}

test "the first picture in a queue gives the latency" {
  first_two = "download:1:0:600:100000:100 download:2:0:1100:100000:600"
  with_server(() => {
    upload_even("{first_two} download:3:0:1600:100000:1100 download:4:0:2100:100000:1600", 3000)
    expect answer_lines("SESSION tower ann")[2] == "speed bytes_per_s=200000 latency_ms=100"
    expect waits_under("visible") == [600]
  })
}

test "a wait counts if it only touches another's receiving, or if that one was cut off" {
  together = "download:1:0:1400:100000:400 download:2:100:1400:100000:400"
  later = "download:3:1400:2900:100000:1900 download:4:2000:2900:100000:2050"
  cut_off = each("", "download:5:0:1500:99999:0")
  with_server(() => {
    upload_even("{together} {later} {cut_off}", 3000)
    expect answer_lines("SESSION tower ann")[2] == "speed bytes_per_s=200000 latency_ms=400"
    expect waits_under("visible") == [900]
  })
}

// ## Options

test "with no latency to hide, fetching several at once only delays the first picture" {
  with_server(() => {
    upload_alone(readme_events)
    expect answer_lines(
      "COMPARE tower all all+parallel:2 all+cancel+parallel:3 all+parallel:1"
    )[2..]
      == [
        "all wait_ms=3000 median_wait_ms=3000 viewed_bytes=500000 wasted_bytes=100000 saved_ms=0 extra_wasted_bytes=0",
        "all+parallel:2 wait_ms=4000 median_wait_ms=4000 viewed_bytes=500000 wasted_bytes=100000 saved_ms=-1000 extra_wasted_bytes=0",
        "all+parallel:3+cancel wait_ms=4001 median_wait_ms=4001 viewed_bytes=500000 wasted_bytes=100000 saved_ms=-1001 extra_wasted_bytes=0",
        "all wait_ms=3000 median_wait_ms=3000 viewed_bytes=500000 wasted_bytes=100000 saved_ms=0 extra_wasted_bytes=0",
      ]
  })
}

test "fetching several at once hides latency" {
  with_server(() => {
    upload_alone(slow_start_events, 7500)
    expect waits_under("panels:1 panels:1+parallel:2") == [5000, 3000]
    expect answer_lines("SHRINK tower panels:1+parallel:2 50")[1..] == ["baseline wait_ms=3000"]
  })
}

const skipping_events = "download:1:0:1000:100000 scroll:3000:2000 download:3:3000:4000:100000"

test "dropping a panel that was scrolled past saves both waiting and data" {
  with_server(() => {
    upload_alone(skipping_events, 6000)
    rules = "panels:1 panels:1+cancel"
    expect waits_under(rules) == [4000, 2000]
    expect field_under(rules, "wasted_bytes") == [400_000, 200_000]
    expect field_under(rules, "viewed_bytes") == [200_000, 200_000]
  })
}

test "a dropped panel that's wanted again begins from nothing" {
  with_server(() => {
    upload_alone("{skipping_events} scroll:6000:1000 download:2:6000:10000:400000", 11_000)
    rules = "panels:1 panels:1+cancel"
    expect waits_under(rules) == [4000, 6000]
    expect field_under(rules, "wasted_bytes") == [0, 200_000]
    expect field_under(rules, "viewed_bytes") == [600_000, 600_000]
    expect answer_lines("SHRINK tower panels:1+cancel 50")[1..] == [
      "baseline wait_ms=6000",
      "shrink panel=2 bytes=400000 shrunk_bytes=200000 saved_ms=4000",
      "shrink panel=1 bytes=100000 shrunk_bytes=50000 saved_ms=500",
      "shrink panel=3 bytes=100000 shrunk_bytes=50000 saved_ms=500",
    ]
  })
}

test "a picture that arrives just as the reader scrolls past it is kept" {
  with_server(() => {
    skip = "download:1:0:1000:100000 scroll:5000:2000 download:3:5000:6000:100000"
    upload_alone("{skip} scroll:8000:1000 download:2:8000:12000:400000", 13_000)
    expect waits_under("panels:1 panels:1+cancel") == [2000, 2000]
    expect field_under("panels:1 panels:1+cancel", "wasted_bytes") == [0, 0]
  })
}

// ## Loading by pace

// The first two pictures take a second each, and the second is three screens tall.
fn upload_paced(sent: Str, end: Int) {
  upload([
    "EPISODE tower 1000:100000 3000:100000 1000:100000 1000:400000 1000:100000",
    "OPEN tower ann 1000",
    "EVENTS tower ann 1 download:1:0:1000:100000 download:2:1000:2000:100000 {sent}",
    "CLOSE tower ann 1 {end}",
  ])
}

const steady_events = "scroll:3000:1000 scroll:5000:2000 scroll:7000:3000 download:3:7000:8000:100000 scroll:9000:4000 download:4:9000:13000:400000 scroll:11000:5000"

test "keeping more seconds of reading ready hides a large panel" {
  with_server(() => {
    upload_paced(steady_events, 15_000)
    expect answer_lines("SESSION tower ann")[3] == "pace pixels_per_s=500"
    rules = "pace:1 pace:2 pace:6"
    expect waits_under(rules) == [3000, 3000, 1000]
    expect field_under(rules, "viewed_bytes") == [700_000, 700_000, 700_000]
    expect field_under(rules, "wasted_bytes") == [100_000, 100_000, 100_000]
  })
}

test "a rule by pace takes options, and works in SHRINK" {
  with_server(() => {
    upload_paced(steady_events, 15_000)
    expect answer_lines("COMPARE tower pace:6+cancel+parallel:2")[2]
      .starts_with("pace:6+parallel:2+cancel wait_ms=2000 ")
    expect answer_lines("SHRINK tower pace:2 50")[1..] == [
      "baseline wait_ms=3000",
      "shrink panel=4 bytes=400000 shrunk_bytes=200000 saved_ms=2000",
      "shrink panel=1 bytes=100000 shrunk_bytes=50000 saved_ms=500",
    ]
  })
}

test "a reader who's half as fast needs twice the seconds to reach the same panels" {
  (sent, end, pace, rules) = each(
    ("scroll:3000:1000 scroll:5000:2000", 6000, 500, "pace:2 pace:3 pace:4 pace:5"),
    ("scroll:5000:1000 scroll:9000:2000", 10_000, 250, "pace:4 pace:5 pace:8 pace:9"),
  )
  with_server(() => {
    upload_paced(sent, end)
    expect answer_lines("SESSION tower ann")[3] == "pace pixels_per_s={pace}"
    expect field_under(rules, "wasted_bytes") == [0, 100_000, 100_000, 200_000]
    expect waits_under(rules) == [1000, 1000, 1000, 1000]
  })
}

test "a jump stretches a rule in seconds, and not one by pace" {
  with_server(() => {
    upload_paced("scroll:3000:1000 scroll:5000:2500", 11_000)
    expect answer_lines("SESSION tower ann")[3] == "pace pixels_per_s=500"
    expect field_under("seconds:3 pace:3", "wasted_bytes") == [500_000, 100_000]
    expect waits_under("seconds:3 pace:3") == [1000, 1000]
  })
}

test "with no pace to go by, a rule by pace loads one screen ahead" {
  with_server(() => {
    upload_paced("scroll:3000:2500", 9000)
    expect answer_lines("SESSION tower ann")[3] == "pace pixels_per_s=unknown"
    expect field_under("pace:1000 screens:1", "wasted_bytes") == [100_000, 100_000]
    expect waits_under("pace:1000 screens:1") == [1000, 1000]
  })
}

test "a scroll just before the end doesn't change what a rule by pace had loaded" {
  last_top = each(1100, 2000)
  with_server(() => {
    first_screen = "cached:2 cached:3 download:1:10000:10100:100000 scroll:10000:1000"
    upload_even("{first_screen} scroll:11000:{last_top}", 11_001)
    expect waits_under("pace:10") == [100]
    expect field_under("pace:10", "wasted_bytes") == [1000]
  })
}

test "a rule by pace doesn't take a screen that stayed blank for reading, however long" {
  ms = each(3000, 20_000)
  with_server(() => {
    upload_even("cached:2 download:1:{ms}:{ms + 100}:100000 scroll:{ms}:1000", ms + 9000)
    expect waits_under("pace:20 screens:1") == [100, 100]
    expect field_under("pace:20 screens:1", "wasted_bytes") == [100_000, 100_000]
  })
}

// ## A scroll at the very end

test "a scroll at the very end counts toward pace, and its own screen adds no waiting" {
  with_server(() => {
    upload_even("cached:1 cached:2 scroll:1000:1000 scroll:9000:2000", 9000)
    lines = answer_lines("SESSION tower ann")
    expect lines[0] == "time total_ms=9000 wait_ms=0"
    expect lines[3..] == ["pace pixels_per_s=223"]
  })
}

test "a scroll at the very end can give the pace at which a blank screen is read" {
  with_server(() => {
    first_screen = "cached:2 cached:3 download:1:15000:16000:100000 scroll:15000:1000"
    upload_even("{first_screen} scroll:19000:2000", 19_000)
    expect answer_lines("SESSION tower ann")[3] == "pace pixels_per_s=250"
    expect field_under("all", "wasted_bytes") == [800_000]
  })
}

test "a scroll at the very end says how much of a blank screen is read" {
  with_server(() => {
    upload_even("download:1:0:1000:100000 scroll:5000:1000 scroll:9000:1500", 9000)
    expect field_under("all", "viewed_bytes") == [200_000]
    expect field_under("all", "wasted_bytes") == [500_000]
  })
}

// ## Beyond the episode

const first_of_two = "download:1:0:1000:100000 download:2:1000:2000:100000 scroll:5000:1000"

test "flicking through the comments below the last panel isn't reading" {
  flicks = List.filled_by(10, at => "scroll:{9200 + at * 200}:{3000 + at * 1000}").join(" ")
  with_server(() => {
    upload_even("{first_of_two} scroll:9000:2000 {flicks}", 12_000, panels: 2)
    expect answer_lines("SESSION tower ann")[3] == "pace pixels_per_s=250"
  })
}

test "a look counts toward pace with just one row of a panel on screen" {
  with_server(() => {
    upload_even("{first_of_two} scroll:9000:1999 scroll:10000:2999", 12_000, panels: 2)
    expect answer_lines("SESSION tower ann")[3] == "pace pixels_per_s=334"
  })
}

test "a look above the episode doesn't stretch a rule by pace, and still takes its time" {
  // A picture takes a second, so `all` has 2.1 seconds, and the others get as far as panel 2.
  with_server(() => {
    upload_even("cached:1 download:1:0:1000:100000 scroll:0:-1000 scroll:100:0", 2100)
    expect answer_lines("SESSION tower ann")[3] == "pace pixels_per_s=unknown"
    expect field_under("pace:10 screens:1 all", "wasted_bytes") == [100_000, 100_000, 210_000]
  })
}

// ## Uploads in any order

// One name begins the other, so that their rows lie side by side.
type Reader = ann | anna

// `last_scroll` is the time of the batch's latest scroll.
table Payload | words: Str                | last_scroll: Int {
  stay        | "scroll:10:0"             | 10
  leave       | "scroll:10:900"           | 10
  later       | "scroll:30:50 scroll:5:1" | 30
  fetch       | "download:1:0:20:1000"    | 0
  too_large   | "download:1:0:20:1001"    | 0
}

// How far a batch's number, or a count of batches, is from the right one.
type Slip = Int where -1 <= it <= 1

type Action =
  | open(Reader, is_tall: Bool)
  | next_batch(Reader, Payload)
  | any_batch(Reader, Slip, Payload)
  | close(Reader, Slip, is_late: Bool)
  | power_cut

type Actions = List<Action> where it.size <= 12

// A plain model of one session. Each method returns the reply that the server should give.
type Model { screen: Int? = none, batches: List<Payload> = [], end: Int? = none }

fn Model.open(edit self, screen: Int) -> Text {
  if @screen is none { @screen = screen }
  if @screen == screen { "OK" } else { "ERR conflict" }
}

fn Model.add(edit self, number: Int, payload: Payload) -> Text {
  if number < 1 { return "ERR bad_number" }
  if @screen is none { return "ERR missing" }
  if @batches.get(number - 1) is some(known) {
    return if known == payload { "OK" } else { "ERR conflict" }
  }

  if @end is not none { return "ERR closed" }
  if number > @batches.size + 1 { return "ERR gap" }
  if payload is :too_large { return "ERR mismatch" }
  @batches.push(payload)
  "OK"
}

fn Model.close(edit self, count: Int, end: Int) -> Text {
  if count < 0 { return "ERR bad_number" }
  if @screen is none { return "ERR missing" }
  if @end is not none {
    return if @end == end and count == @batches.size { "OK" } else { "ERR conflict" }
  }

  if count != @batches.size {
    return if count > @batches.size { "ERR gap" } else { "ERR conflict" }
  }

  if @batches.any(payload => payload.last_scroll > end) { return "ERR early" }
  @end = end
  "OK"
}

// The report for the confirmed batches, joined in order without going through the store.
fn Model.report(self) -> Text {
  screen = @screen else return "ERR missing"
  end = @end else return "ERR open"
  var sent = "scroll:0:0"
  for payload in @batches { sent.add(" {payload.words}") }

  lines = reports.session(samples.session("800:1000 600:2000", screen, sent, end))
  "OK {lines.size}\n{lines.join("\n")}"
}

fn send_batch(edit model: Model, reader: Reader, slip: Slip, payload: Payload) {
  number = model.batches.size + 1 + slip
  reply = send("gateway", "EVENTS tower {reader.name} {number} {payload.words}")
  expect reply == model.add(number, payload)
}

fn send_close(edit model: Model, reader: Reader, slip: Slip, end: Int) {
  count = model.batches.size + slip
  expect send("gateway", "CLOSE tower {reader.name} {count} {end}") == model.close(count, end)
}

test "every reply and report agrees with a plain list of the confirmed batches" (actions: Actions) {
  with_server(() => {
    upload(["EPISODE tower 800:1000 600:2000", "OPEN tower ann 700"])
    var models = [Model { screen: 700 }, Model {}]
    for action in actions {
      match action {
        :open(reader, is_tall) => {
          screen = if is_tall { 1000 } else { 700 }
          reply = send("gateway", "OPEN tower {reader.name} {screen}")
          expect reply == models[Int(reader)].open(screen)
        }
        :next_batch(reader, payload) => send_batch(edit models[Int(reader)], reader, 0, payload)
        :any_batch(reader, slip, payload) =>
          send_batch(edit models[Int(reader)], reader, slip, payload)
        :close(reader, slip, is_late) => {
          send_close(edit models[Int(reader)], reader, slip, if is_late { 40 } else { 20 })
        }
        :power_cut => cut_the_power()
      }
    }

    for reader in Reader.all {
      edit model = models[Int(reader)]
      expect ask("SESSION tower {reader.name}") == model.report()
      send_close(edit model, reader, 0, 40)
      expect ask("SESSION tower {reader.name}") == model.report()
    }
  })
}

// ## Reports on generated sessions

fn upload_sample(name: Str, sample: Sample, is_closed: Bool) {
  upload(["OPEN tower {name} {sample.screen}"])
  words = sample.events().map(event => match event {
    :scroll(scroll) => "scroll:{scroll.at}:{scroll.top}"
    :download(sent) => {
      first_byte = sent.start + sent.latency_ms
      "download:{sent.panel + 1}:{sent.start}:{sent.end}:{sent.bytes}:{first_byte}"
    }
    :cached(panel) => "cached:{panel + 1}"
  })

  var batches = 0
  for batch in words.chunks(8) {
    batches += 1
    upload(["EVENTS tower {name} {batches} {batch.join(" ")}"])
  }

  if is_closed { upload(["CLOSE tower {name} {batches} {sample.end()}"]) }
}

// The waits come from the models, and the bytes from the proved measure.
data Measured { wait_ms: Int, used: usage.Usage }

fn as_recorded(sample: Sample) -> Measured {
  wait_ms = sample.looks(1).sum(look => look.ms - look.clear_ms)
  Measured { wait_ms, used: usage.measure(sample.recorded()) }
}

fn as_replayed(sample: Sample, plan: Plan) -> Measured { replay_resized(sample, sample, plan) }

// The reader and the connection are the recording's, and the files are those of `resized`.
fn replay_resized(sample: Sample, resized: Sample, plan: Plan) -> Measured {
  speed = sample.speed(1) else panic("no speed")
  (stays, downloads, wait_ms) =
    step_by_step(resized, sample.visits(1), sample.looks(1), speed, sample.latency(1), plan)
  Measured { wait_ms, used: usage.measure(Timeline { ..resized.recorded(), stays, downloads }) }
}

fn total_wait(sessions: [Measured]) -> Int { sessions.sum(session => session.wait_ms) }
fn total_waste(sessions: [Measured]) -> Int { sessions.sum(session => session.used.wasted) }
fn known(number: Int?) -> Text { number.map(it => "{it}") else "unknown" }

fn total_fields(sessions: [Measured]) -> Text {
  waits = sessions.map(session => session.wait_ms)
  median = waits.filter(ms => 2 * waits.count(other => other <= ms) >= waits.size).min()
  viewed = sessions.sum(session => session.used.viewed)
  bytes = "viewed_bytes={viewed} wasted_bytes={total_waste(sessions)}"
  "wait_ms={waits.sum()} median_wait_ms={known(median)} {bytes}"
}

fn expected_session(sample: Sample) -> List<Text> {
  Measured { wait_ms, used } = as_recorded(sample)
  latency = if sample.latency(1) > 0 { " latency_ms={sample.latency(1)}" } else { "" }
  [
    "time total_ms={sample.end()} wait_ms={wait_ms}",
    "data viewed_bytes={used.viewed} wasted_bytes={used.wasted}",
    "speed bytes_per_s={known(sample.speed(1))}{latency}",
    "pace pixels_per_s={known(sample.pace(1))}",
  ]
}

fn expected_comparison(replayed: [Sample], plans: [Plan]) -> List<Text> {
  first = replayed.map(sample => as_replayed(sample, plans[0]))
  var lines: List<Text> = ["recorded {total_fields(replayed.map(as_recorded))}"]
  for plan in plans {
    these = replayed.map(sample => as_replayed(sample, plan))
    saved_ms = total_wait(first) - total_wait(these)
    extra = total_waste(these) - total_waste(first)
    lines.push("{plan} {total_fields(these)} saved_ms={saved_ms} extra_wasted_bytes={extra}")
  }

  lines
}

// Each panel is cut to 40% in turn.
fn expected_ranking(replayed: [Sample], panels: [(Small, Small); 5], plan: Plan) -> List<Text> {
  baseline = total_wait(replayed.map(sample => as_replayed(sample, plan)))
  var ranked = List<(Int, Int, Text)>()
  for at, (_, bytes) in panels {
    var smaller = copy panels
    smaller[at].1 = (2 * bytes + 4) / 5
    trials =
      replayed.map(sample => replay_resized(sample, Sample { ..sample, panels: smaller }, plan))
    saved_ms = baseline - total_wait(trials)
    line = "shrink panel={at + 1} bytes={bytes} shrunk_bytes={smaller[at].1} saved_ms={saved_ms}"
    if saved_ms > 0 { ranked.push((-saved_ms, at, line)) }
  }

  ["baseline wait_ms={baseline}"] + ranked.sorted().map(row => row.2)
}

fn answer_lines(query: Str) -> List<Text> {
  reply = ask(query)
  lines = reply.lines()
  expect lines[0] == "OK {lines.size - 1}"
  lines[1..].map(line => "{line}")
}

type Ending = closed | closed_with_no_downloads | left_open

test "every report agrees with the models" (
  sessions: [(Sample, Ending); 6],
  first: SmallPlan,
  second: SmallPlan,
) {
  with_server(() => {
    panels = sessions[0].0.panels
    upload(["EPISODE tower {panels.map(((height, bytes)) => "{height}:{bytes}").join(" ")}"])
    var replayed = List<Sample>(), no_speed = List<Measured>()
    for at, (drawn, ending) in sessions {
      var sample = Sample { ..drawn, panels }
      if ending is :closed_with_no_downloads {
        sample.steps.retain(step => step is :scroll(_, _) | :cache(_))
      }

      upload_sample("{at}", sample, ending is not :left_open)
      if ending is :left_open { continue }
      expect answer_lines("SESSION tower {at}")[..4] == expected_session(sample)
      if sample.speed(1) is none {
        no_speed.push(as_recorded(sample))
      } else {
        replayed.push(sample)
      }
    }

    open = sessions.size - replayed.size - no_speed.size
    left_out = "open={open} no_speed={no_speed.size} no_speed_wait_ms={total_wait(no_speed)}"
    coverage: List<Text> = ["sessions replayed={replayed.size} {left_out}"]
    expect answer_lines("COMPARE tower {first.plan()} {second.plan()}")
      == coverage + expected_comparison(replayed, [first.plan(), second.plan()])
    expect answer_lines("SHRINK tower {first.plan()} 40")
      == coverage + expected_ranking(replayed, panels, first.plan())
  })
}
