// What `+parallel:N` and `+cancel` do to a replay.
import server/scenarios
import ../main {
  answer_lines, even_panels, field_under, readme_events, readme_panels, slow_start_events,
  upload_session, waits_under, with_server,
}

with scenarios

// ## Several at once

test "with no latency to hide, fetching several at once only delays the first picture" {
  with_server(() => {
    upload_session(readme_panels, readme_events, 9000)
    expect answer_lines(
      "COMPARE tower all all+parallel:2 all+cancel+parallel:3 all+parallel:1"
    )[2..]
      == [
        "all wait_ms=3000 median_wait_ms=3000 viewed_bytes=500000 wasted_bytes=100000 saved_ms=0 extra_wasted_bytes=0",
        "all+parallel:2 wait_ms=4000 median_wait_ms=4000 viewed_bytes=500000 wasted_bytes=100000 saved_ms=-1000 extra_wasted_bytes=0",
        "all+parallel:3+cancel wait_ms=4001 median_wait_ms=4001 viewed_bytes=500000 wasted_bytes=100000 saved_ms=-1001 extra_wasted_bytes=0",
        "all wait_ms=3000 median_wait_ms=3000 viewed_bytes=500000 wasted_bytes=100000 saved_ms=0 extra_wasted_bytes=0",
      ]
  })
}

test "fetching several at once hides latency" {
  with_server(() => {
    upload_session(readme_panels, slow_start_events, 7500)
    expect waits_under("panels:1 panels:1+parallel:2") == [5000, 3000]
    expect answer_lines("SHRINK tower panels:1+parallel:2 50")[1..] == ["baseline wait_ms=3000"]
  })
}

test "the more downloads share the speed, the later the picture on screen comes" {
  with_server(() => {
    upload_session(even_panels(40), "download:1:0:1500:100000:1000", 3000)
    expect answer_lines("SESSION tower ann")[2] == "speed bytes_per_s=200000 latency_ms=1000"
    rules = "all+parallel:16 all+parallel:8"
    expect waits_under(rules) == [9000, 5000]
    expect field_under(rules, "viewed_bytes") == [100_000, 100_000]
    expect field_under(rules, "wasted_bytes") == [1_600_000, 800_000]
  })
}

// ## Cancelling

const skipping_events = "download:1:0:1000:100000 scroll:3000:2000 download:3:3000:4000:100000"

test "dropping a panel that was scrolled past saves both waiting and data" {
  with_server(() => {
    upload_session(readme_panels, skipping_events, 6000)
    rules = "panels:1 panels:1+cancel"
    expect waits_under(rules) == [4000, 2000]
    expect field_under(rules, "wasted_bytes") == [400_000, 200_000]
    expect field_under(rules, "viewed_bytes") == [200_000, 200_000]
  })
}

test "a dropped panel that's wanted again begins from nothing" {
  with_server(() => {
    upload_session(
      readme_panels,
      "{skipping_events} scroll:6000:1000 download:2:6000:10000:400000",
      11_000,
    )
    rules = "panels:1 panels:1+cancel"
    expect waits_under(rules) == [4000, 6000]
    expect field_under(rules, "wasted_bytes") == [0, 200_000]
    expect field_under(rules, "viewed_bytes") == [600_000, 600_000]
    expect answer_lines("SHRINK tower panels:1+cancel 50")[1..] == [
      "baseline wait_ms=6000",
      "shrink panel=2 bytes=400000 shrunk_bytes=200000 saved_ms=4000",
      "shrink panel=1 bytes=100000 shrunk_bytes=50000 saved_ms=500",
      "shrink panel=3 bytes=100000 shrunk_bytes=50000 saved_ms=500",
    ]
  })
}

test "a picture that arrives just as the reader scrolls past it is kept" {
  with_server(() => {
    skip = "download:1:0:1000:100000 scroll:5000:2000 download:3:5000:6000:100000"
    upload_session(readme_panels, "{skip} scroll:8000:1000 download:2:8000:12000:400000", 13_000)
    expect waits_under("panels:1 panels:1+cancel") == [2000, 2000]
    expect field_under("panels:1 panels:1+cancel", "wasted_bytes") == [0, 0]
  })
}
