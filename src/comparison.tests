fn with_waits(waits: [Int]) -> Text {
  var tally = Tally {}
  for wait_ms in waits {
    tally.add(Cost { wait_ms, used: Usage { viewed: 2, wasted: 1 } })
  }

  tally.fields()
}

expect with_waits([]) == "wait_ms=0 median_wait_ms=unknown viewed_bytes=0 wasted_bytes=0"
expect with_waits([900, 1, 5]) == "wait_ms=906 median_wait_ms=5 viewed_bytes=6 wasted_bytes=3"
expect with_waits([9, 7, 1, 5]) == "wait_ms=22 median_wait_ms=5 viewed_bytes=8 wasted_bytes=4"
expect with_waits([Int.max_value(), Int.max_value()]).starts_with("wait_ms=18446744073709551614 ")
