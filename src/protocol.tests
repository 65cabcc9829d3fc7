test "an episode lists each panel's height and bytes" {
  panels: List<Panel> = [Panel { height: 800, bytes: 50_000 }, Panel { height: 1, bytes: 1 }]
  expect parse("EPISODE 신의탑-1화 800:50000 1:1") == :episode("신의탑-1화", Episode { panels })
}

test "a panel that's malformed or out of range is rejected" {
  panel = each("800", "800:", "800:1:1", "0:1", "1:0", "-5:1", "1000001:1", "1:100000001", "a:1")
  expect parse("EPISODE e 1:1 {panel}") fails Rejection.bad_panel
}

test "an episode has from one panel to a thousand" {
  expect parse("EPISODE e") fails Rejection.args
  _ = parse("EPISODE e{" 1000000:100000000".repeat(1000)}")
  expect parse("EPISODE e{" 1:1".repeat(1001)}") fails Rejection.args
}

test "a name is short and printable" {
  name: Text = each("x".repeat(129), "a\u{1b}b", "a\u{202e}b", "a\u{2028}b")
  expect parse("EPISODE {name} 1:1") fails Rejection.bad_name
}

test "no line makes the parser panic" (line: List<u8>) {
  _ = parse(line) catch _ { return }
}
