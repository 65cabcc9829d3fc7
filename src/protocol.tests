test "an episode lists each panel's height and bytes" {
  panels: List<Panel> = [Panel { height: 800, bytes: 50_000 }, Panel { height: 1, bytes: 1 }]
  expect parse("EPISODE 신의탑-1화 800:50000 1:1")
    == :upload(:episode("신의탑-1화", Episode { panels }))
}

test "a panel that's malformed or out of range is rejected" {
  panel = each("800", "800:", "800:1:1", "0:1", "1:0", "-5:1", "1000001:1", "1:100000001", "a:1")
  expect parse("EPISODE e 1:1 {panel}") fails Rejection.bad_panel
}

test "an episode has from one panel to a thousand" {
  expect parse("EPISODE e") fails Rejection.args
  _ = parse("EPISODE e{" 1000000:100000000".repeat(1000)}")
  expect parse("EPISODE e{" 1:1".repeat(1001)}") fails Rejection.args
}

test "a name is short and printable" {
  name: Text = each("x".repeat(129), "a\u{1b}b", "a\u{202e}b", "a\u{2028}b")
  expect parse("EPISODE {name} 1:1") fails Rejection.bad_name
}

test "a batch has scrolls, downloads and cached panels, which are numbered from 1" {
  batch: List<Event> = [
    :scroll(Scroll { at: 5, top: -40 }),
    :download(Attempt { panel: 1, start: 10, end: 10, bytes: 0 }),
    :cached(0),
  ]
  expect parse("EVENTS e s 7 scroll:5:-40 download:2:10:10:0 cached:1")
    == :upload(:events(SessionId { episode: "e", session: "s" }, 7, batch))
}

test "a download's first byte is from its start to its end, and is its start if it's left off" {
  (ending, latency_ms) = each(("", 0), (":100", 0), (":101", 1), (":200", 100))
  expect parse_event("download:1:100:200:5{ending}")
    == Event.download(Attempt { panel: 0, start: 100, end: 200, bytes: 5, latency_ms })
}

test "an event that's malformed or out of range is rejected" {
  event = each(
    "tap:1",
    "scroll:1",
    "scroll:-1:0",
    "scroll:86400001:0",
    "scroll:1:1000000001",
    "download:1:9:8:1",
    "download:0:1:2:1",
    "download:1:1:2:-1",
    "download:1:100:200:5:99",
    "download:1:100:200:5:201",
    "download:1:100:200:5:",
    "download:1:100:200:5:150:150",
    "cached:1001",
    "cached:-9223372036854775808",
  )
  expect parse("EVENTS e s 1 cached:1 {event}") fails Rejection.bad_event
}

test "a number that's out of range is rejected" {
  line = each(
    "OPEN e s 0",
    "EVENTS e s 0 cached:1",
    "CLOSE e s -1 5",
    "CLOSE e s 1 86400001",
    "SHRINK e all 0",
    "SHRINK e all 100",
    "CLOSE e s 1 soon",
  )
  expect parse(line) fails Rejection.bad_number
}

expect parse("EVENTS e s 1") fails Rejection.args

test "a rule reads back as it's printed" (plan: Plan) { expect parse_plan("{plan}") == plan }

test "options may come in either order" {
  plan = parse_plan(each("all+cancel+parallel:3", "all+parallel:3+cancel"))
  expect "{plan}" == "all+parallel:3+cancel"
}

test "a rule's numbers may have a sign, as every number may" {
  expect parse_plan("panels:+3") == Plan { rule: :panels(3) }
  expect parse_plan("panels:+3+parallel:+16") == Plan { rule: :panels(3), places: 16 }
}

test "an option that's unknown, out of range or repeated is rejected" {
  rule = each(
    "all+parallel:0",
    "all+parallel:17",
    "all+parallel",
    "all+parallel:2:2",
    "all+parallel:2+parallel:2",
    "all+parallel:1+parallel:1",
    "all+cancel+cancel",
    "all+cancel+parallel:2+cancel",
    "all+cancel:1",
    "+cancel",
    "all:+cancel",
    "all+",
    "all+fast",
    "+parallel:2",
    "panels:++3",
  )
  expect parse("COMPARE e {rule}") fails Rejection.bad_rule
  expect parse("SHRINK e {rule} 50") fails Rejection.bad_rule
}

test "a rule that's unknown or out of range is rejected" {
  rule = each("psychic", "all:1", "panels", "panels:0", "screens:1001", "seconds:1.5")
  expect parse("COMPARE e visible {rule}") fails Rejection.bad_rule
}

test "a rule by pace takes from 1 to 1,000 seconds" {
  expect parse_plan("pace:1").rule == :pace(1) and parse_plan("pace:1000").rule == :pace(1000)

  rule = each("pace", "pace:0", "pace:1001", "pace:1.5")
  expect parse("COMPARE e {rule}") fails Rejection.bad_rule
  expect parse("SHRINK e {rule} 50") fails Rejection.bad_rule
}

test "up to 32 rules can be compared" {
  expect parse("COMPARE e{" all".repeat(32)}")
    == :query(:compare("e", List.filled(32, Plan { rule: :all })))
  expect parse("COMPARE e{" all".repeat(33)}") fails Rejection.args
}

test "no line makes the parser panic" (line: List<u8>) {
  _ = parse(line) catch _ { return }
}
