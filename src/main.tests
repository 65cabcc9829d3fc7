// What the tests in scenes/ share. They run the real main on a simulated network, disk and clock,
// and there's a file of them for each subject.
import server/scenarios { power_loss, start, write_bytes }

pub const gateway_token = "gateway-0123456789abcdef"
pub const publisher_token = "publisher-0123456789abcdef"

// The connections named "gateway" and "publisher" are signed in before the scenario begins.
pub fn with_server(scenario: fn()) {
  scenarios.run(
    main,
    settings: [
      "--listen",
      "127.0.0.1:8090",
      "GATEWAY_TOKENS=seoul:{gateway_token}",
      "PUBLISHER_TOKENS=editor:{publisher_token}",
    ],
    () => {
      connect()
      scenario()
    },
  )
}

// Sends a request on the named connection, which stays open. Returns the reply, which is empty if
// there wasn't one.
pub fn send(connection: Str, request: Str) -> Text {
  write_bytes(connection, "{request}\n", 10s).bytes().utf8_lossy().trim_end()
}

pub fn connect_gateway(connection: Str) {
  expect send(connection, "AUTH gateway {gateway_token}") == "OK"
}

fn connect() {
  connect_gateway("gateway")
  expect send("publisher", "AUTH publisher {publisher_token}") == "OK"
}

pub fn reconnect() {
  for connection in ["gateway", "publisher"] { scenarios.close(connection) }
  connect()
}

pub fn cut_the_power() {
  power_loss()
  start([])
  reconnect()
}

// Sends lines that have to be accepted.
pub fn upload(lines: [Str]) {
  for line in lines { expect send("gateway", line) == "OK" }
}

pub fn ask(query: Str) -> Text { send("publisher", query) }

// The lines of an answer that follow its `OK n`.
pub fn answer_lines(query: Str) -> List<Text> {
  reply = ask(query)
  lines = reply.lines()
  expect lines[0] == "OK {lines.size - 1}"
  lines[1..].map(line => "{line}")
}

// One number from each rule's line of COMPARE.
pub fn field_under(rules: Str, name: Str) -> List<Int> {
  answer_lines("COMPARE tower {rules}")[2..].map(line => {
    line.words().filter_map(word => word.strip_prefix("{name}="))[0].to_int()
      else panic("no number")
  })
}

pub fn waits_under(rules: Str) -> List<Int> { field_under(rules, "wait_ms") }

// ## Sessions that several subjects use

// With `ann_events` and an end at 4000, this session gives `ann_report`.
pub fn open_anns_session() {
  upload(["EPISODE tower 800:1000 600:2000", "OPEN tower ann 700"])
}

pub const ann_events = "download:1:0:1000:1000 scroll:3000:700 download:2:3000:3500:500"

pub const ann_report = """
  OK 6
  time total_ms=4000 wait_ms=2000
  data viewed_bytes=1000 wasted_bytes=500
  speed bytes_per_s=1000
  pace pixels_per_s=350
  blank from_ms=0 to_ms=1000 panel=1
  blank from_ms=3000 to_ms=4000 panel=2
  """

// Each panel fills the screen. Ann and Bo take two seconds to read one, and download 1,000 and 500
// bytes a second. Cy's pictures never came, and Di is still reading.
pub fn upload_four_readers() {
  upload(["EPISODE tower 1000:1000 1000:4000 1000:1000"])
  for name in ["ann", "bo", "cy", "di"] { upload(["OPEN tower {name} 1000"]) }

  upload([
    "EVENTS tower ann 1 download:1:0:1000:1000 scroll:3000:1000 download:2:3000:7000:4000",
    "CLOSE tower ann 1 9000",
    "EVENTS tower bo 1 download:1:0:2000:1000",
    "CLOSE tower bo 1 4000",
    "CLOSE tower cy 0 700",
  ])
}

// Uploads the episode "tower" with these panels, and one closed session, "ann", on a screen of
// 1000.
pub fn upload_session(panels: Str, sent: Str, end: Int) {
  upload([
    "EPISODE tower {panels}",
    "OPEN tower ann 1000",
    "EVENTS tower ann 1 {sent}",
    "CLOSE tower ann 1 {end}",
  ])
}

// Each of these fills the screen.
pub fn even_panels(count: Int) -> Text { "1000:100000 ".repeat(count) }

// README.md's example.
pub const readme_panels = "1000:100000 1000:400000 1000:100000"
pub const readme_events = "download:1:0:1000:100000 scroll:3000:1000 download:2:3000:7000:400000"

// A session on README.md's panels, in which each first byte takes a second.
pub const slow_start_events = "download:1:0:1500:100000:1000 scroll:2000:1000 download:2:2000:5000:400000:3000 scroll:5500:2000 download:3:5500:7000:100000:6500"
