// A session's speed and latency, and what they do to its replays.
import server/scenarios
import ../main {
  answer_lines, even_panels, readme_events, readme_panels, slow_start_events, upload_session,
  waits_under, with_server,
}

with scenarios

// ## Which downloads count

test "a download that trickles for the whole session is wasted, and doesn't slow its replay" {
  with_server(() => {
    upload_session(readme_panels, "{readme_events} download:3:0:300000:1400", 300_000)
    expect answer_lines("SESSION tower ann")[..3] == [
      "time total_ms=300000 wait_ms=5000",
      "data viewed_bytes=500000 wasted_bytes=1400",
      "speed bytes_per_s=100000",
    ]
    compared = answer_lines("COMPARE tower visible panels:1")
    expect compared[2].starts_with("visible wait_ms=5000 ")
    expect compared[3].starts_with("panels:1 wait_ms=3000 ")
  })
}

test "a whole picture counts toward speed only if it came by the session's end" {
  (arrival, speed, wait_ms) = each((9001, 100_000, 5000), (9000, 85_715, 5834))
  with_server(() => {
    upload_session(readme_panels, "{readme_events} download:3:7000:{arrival}:100000", 9000)
    expect answer_lines("SESSION tower ann")[1..3]
      == ["data viewed_bytes=500000 wasted_bytes=100000", "speed bytes_per_s={speed}"]
    expect answer_lines("COMPARE tower visible")[2].starts_with("visible wait_ms={wait_ms} ")
  })
}

test "a session that never got a whole picture is replayed at the speed of what it did get" {
  with_server(() => {
    upload_session(readme_panels, "download:1:0:4000:20000", 4000)
    expect answer_lines("SESSION tower ann")[2] == "speed bytes_per_s=5000"
    expect answer_lines("COMPARE tower visible") == [
      "sessions replayed=1 open=0 no_speed=0 no_speed_wait_ms=0",
      "recorded wait_ms=4000 median_wait_ms=4000 viewed_bytes=0 wasted_bytes=20000",
      "visible wait_ms=4000 median_wait_ms=4000 viewed_bytes=0 wasted_bytes=20000 saved_ms=0 extra_wasted_bytes=0",
    ]
  })
}

// This is one of the limits that README.md gives.
test "cut-off downloads that shared the connection make the forecast waiting too high" {
  cut_off = "download:2:0:3000:366666 download:3:0:3000:366666 download:4:0:3000:366666"
  panels = "1000:100000 1000:400000 1000:400000 1000:400000"
  with_server(() => {
    upload_session(panels, "download:1:0:1000:100000 {cut_off}", 3000)
    lines = answer_lines("SESSION tower ann")
    expect lines[0] == "time total_ms=3000 wait_ms=1000"
    expect lines[2] == "speed bytes_per_s=100000"
    expect waits_under("all+parallel:4") == [4000]
  })
}

// ## First bytes

test "a session's speed leaves out its latency, which is reported beside it" {
  with_server(() => {
    upload_session(readme_panels, slow_start_events, 7500)
    lines = answer_lines("SESSION tower ann")
    expect lines[0] == "time total_ms=7500 wait_ms=6000"
    expect lines[2] == "speed bytes_per_s=200000 latency_ms=1000"
    expect waits_under("visible panels:1") == [6000, 5000]
  })
}

test "latency is the lower median, and a request that hangs doesn't change it" {
  hung = each("", "download:3:0:600000:0:600000")
  with_server(() => {
    upload_session(
      readme_panels,
      "download:1:0:1200:100000:200 scroll:3000:1000 download:2:3000:7600:400000:3600 {hung}",
      9000,
    )
    lines = answer_lines("SESSION tower ann")
    expect lines[0] == "time total_ms=9000 wait_ms=5800"
    expect lines[2] == "speed bytes_per_s=100000 latency_ms=200"
    expect waits_under("visible") == [5400]
  })
}

test "a session with no speed can still have a latency" {
  with_server(() => {
    upload_session(readme_panels, "download:1:0:500:0:400", 9000)
    expect answer_lines("SESSION tower ann")[2] == "speed bytes_per_s=unknown latency_ms=400"
  })
}

// ## Queues

test "pictures that are asked for at once and come in turn have no latency" {
  downloads = List.filled_by(40, at => "download:{at + 1}:0:{(at + 1) * 500}:100000:{at * 500}")
  scrolls = List.filled_by(39, at => "scroll:{3500 + at * 3000}:{(at + 1) * 1000}")
  with_server(() => {
    upload_session(even_panels(40), (downloads + scrolls).join(" "), 120_500)
    lines = answer_lines("SESSION tower ann")
    expect lines[0] == "time total_ms=120500 wait_ms=500"
    expect lines[2] == "speed bytes_per_s=200000"
    expect waits_under("all") == [500]
  })
}

test "the first picture in a queue gives the latency" {
  first_two = "download:1:0:600:100000:100 download:2:0:1100:100000:600"
  with_server(() => {
    upload_session(
      even_panels(40),
      "{first_two} download:3:0:1600:100000:1100 download:4:0:2100:100000:1600",
      3000,
    )
    expect answer_lines("SESSION tower ann")[2] == "speed bytes_per_s=200000 latency_ms=100"
    expect waits_under("visible") == [600]
  })
}

test "a wait counts if it only touches another's receiving, or if that one was cut off" {
  together = "download:1:0:1400:100000:400 download:2:100:1400:100000:400"
  later = "download:3:1400:2900:100000:1900 download:4:2000:2900:100000:2050"
  cut_off = each("", "download:5:0:1500:99999:0")
  with_server(() => {
    upload_session(even_panels(40), "{together} {later} {cut_off}", 3000)
    expect answer_lines("SESSION tower ann")[2] == "speed bytes_per_s=200000 latency_ms=400"
    expect waits_under("visible") == [900]
  })
}
