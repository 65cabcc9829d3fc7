// What each of the publisher's commands answers.
import tasks
import server/scenarios
import ../main {
  ann_events, ann_report, answer_lines, ask, even_panels, open_anns_session, readme_events,
  readme_panels, upload, upload_four_readers, upload_session, with_server,
}

with scenarios

test "README.md's example has the same answers with a request that hangs for ten minutes" {
  with_server(() => {
    upload_session(
      readme_panels,
      each("{readme_events}", "{readme_events} download:3:8000:600000:0"),
      9000,
    )
    expect answer_lines("SESSION tower ann") == [
      "time total_ms=9000 wait_ms=5000",
      "data viewed_bytes=500000 wasted_bytes=0",
      "speed bytes_per_s=100000",
      "pace pixels_per_s=500",
      "blank from_ms=0 to_ms=1000 panel=1",
      "blank from_ms=3000 to_ms=7000 panel=2",
    ]
    expect answer_lines("COMPARE tower visible panels:1") == [
      "sessions replayed=1 open=0 no_speed=0 no_speed_wait_ms=0",
      "recorded wait_ms=5000 median_wait_ms=5000 viewed_bytes=500000 wasted_bytes=0",
      "visible wait_ms=5000 median_wait_ms=5000 viewed_bytes=500000 wasted_bytes=0 saved_ms=0 extra_wasted_bytes=0",
      "panels:1 wait_ms=3000 median_wait_ms=3000 viewed_bytes=500000 wasted_bytes=100000 saved_ms=2000 extra_wasted_bytes=100000",
    ]
    expect answer_lines("SHRINK tower panels:1 50") == [
      "sessions replayed=1 open=0 no_speed=0 no_speed_wait_ms=0",
      "baseline wait_ms=3000",
      "shrink panel=2 bytes=400000 shrunk_bytes=200000 saved_ms=2000",
      "shrink panel=1 bytes=100000 shrunk_bytes=50000 saved_ms=500",
    ]
  })
}

// ## EPISODES and SESSIONS

test "episodes and sessions are listed by name" {
  with_server(() => {
    expect ask("EPISODES") == "OK 0"
    expect ask("SESSIONS 탑") == "ERR missing"
    upload(["EPISODE 탑 1:1", "EPISODE 탑2 1:1", "OPEN 탑 bo 1", "OPEN 탑 ann 1", "OPEN 탑2 cy 1"])
    upload(["CLOSE 탑 bo 0 0"])
    expect ask("EPISODES") == "OK 2\n탑\n탑2"
    expect ask("EPISODES 탑") == "OK 1\n탑2"
    expect ask("SESSIONS 탑") == "OK 2\nann open\nbo closed"
    expect ask("SESSIONS 탑 ann") == "OK 1\nbo closed"
    expect ask("SESSIONS 탑 bo") == "OK 0"
  })
}

test "names are compared and listed byte for byte" {
  // These two look the same, as do many names that come from different keyboards.
  composed = "\u{d55c}"
  decomposed = "\u{1112}\u{1161}\u{11ab}"
  with_server(() => {
    upload(["EPISODE {composed} 1:1", "EPISODE {decomposed} 2:2"])
    upload(["EPISODE tower 3:3", "EPISODE Tower 4:4"])
    expect ask("EPISODES") == "OK 4\nTower\ntower\n{decomposed}\n{composed}"
  })
}

test "episodes are listed 1,000 at a time, after any name" {
  names = List.filled_by(1001, number => number.zero_pad(4))
  with_server(() => {
    for name in names { upload(["EPISODE {name} 1:1"]) }

    expect answer_lines("EPISODES") == names[..1000]
    expect ask("EPISODES 0999") == "OK 1\n1000"
    expect ask("EPISODES 0999x") == "OK 1\n1000"
    expect ask("EPISODES 1000") == "OK 0"
  })
}

// ## SESSION

test "a session has a report once it's closed, whatever order its events came in" {
  with_server(() => {
    expect ask("SESSION tower ann") == "ERR missing"
    open_anns_session()
    for at, event in ann_events.words().list().reversed() {
      upload(["EVENTS tower ann {at + 1} {event}"])
    }

    expect ask("SESSION tower ann") == "ERR open"
    upload(["CLOSE tower ann 3 4000"])
    expect ask("SESSION tower ann") == ann_report
  })
}

test "of scrolls in one millisecond, the last batch's wins" {
  with_server(() => {
    // As text, 9 would sort after 11. Only the last scroll goes to the panel that's missing.
    open_anns_session()
    for number in 1..=10 {
      upload(["EVENTS tower ann {number} cached:1 scroll:100:{number}"])
    }

    upload(["EVENTS tower ann 11 scroll:100:800", "CLOSE tower ann 11 300"])
    expect ask("SESSION tower ann").lines()[5..] == ["blank from_ms=100 to_ms=300 panel=2"]
  })
}

// ## COMPARE and SHRINK

test "rules are compared over the sessions that can be replayed" {
  with_server(() => {
    expect ask("COMPARE tower") == "ERR missing"
    upload_four_readers()
    expect ask("COMPARE tower visible panels:1").lines() == [
      "OK 4",
      "sessions replayed=2 open=1 no_speed=1 no_speed_wait_ms=700",
      "recorded wait_ms=7000 median_wait_ms=2000 viewed_bytes=6000 wasted_bytes=0",
      "visible wait_ms=7000 median_wait_ms=2000 viewed_bytes=6000 wasted_bytes=0 saved_ms=0 extra_wasted_bytes=0",
      "panels:1 wait_ms=5000 median_wait_ms=2000 viewed_bytes=6000 wasted_bytes=2000 saved_ms=2000 extra_wasted_bytes=2000",
    ]
    expect ask("COMPARE tower").lines().map(line => line.cut(' ').0)[3..]
      == ["visible", "panels:1", "panels:3", "screens:5", "seconds:10", "all"]
  })
}

test "the publisher is told which panels to shrink" {
  with_server(() => {
    expect ask("SHRINK tower all 50") == "ERR missing"
    upload_four_readers()
    expect ask("SHRINK tower panels:1 25").lines() == [
      "OK 4",
      "sessions replayed=2 open=1 no_speed=1 no_speed_wait_ms=700",
      "baseline wait_ms=5000",
      "shrink panel=1 bytes=1000 shrunk_bytes=250 saved_ms=2250",
      "shrink panel=2 bytes=4000 shrunk_bytes=1000 saved_ms=2000",
    ]
  })
}

test "a session with no length has a speed, and is replayed at no cost" {
  with_server(() => {
    upload_session(even_panels(40), "download:1:0:0:100000", 0)
    expect answer_lines("SESSION tower ann") == [
      "time total_ms=0 wait_ms=0",
      "data viewed_bytes=0 wasted_bytes=100000",
      "speed bytes_per_s=100000000",
      "pace pixels_per_s=unknown",
    ]
    expect answer_lines("COMPARE tower all") == [
      "sessions replayed=1 open=0 no_speed=0 no_speed_wait_ms=0",
      "recorded wait_ms=0 median_wait_ms=0 viewed_bytes=0 wasted_bytes=100000",
      "all wait_ms=0 median_wait_ms=0 viewed_bytes=0 wasted_bytes=0 saved_ms=0 extra_wasted_bytes=0",
    ]
  })
}

test "a report that races with a session's end counts it once, as open or as closed" {
  with_server(() => {
    upload_four_readers()
    (report, _) = simulate(
      only: [],
      () => tasks.all(() => ask("COMPARE tower visible"), () => upload(["CLOSE tower di 0 50"])),
    )
    expect report.lines()[1] is "sessions replayed=2 open=1 no_speed=1 no_speed_wait_ms=700"
      | "sessions replayed=2 open=0 no_speed=2 no_speed_wait_ms=750"
  })
}
