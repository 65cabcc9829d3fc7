// Which looks count toward a reader's pace, and what it does to their replays.
import server/scenarios
import ../main {
  answer_lines, even_panels, field_under, readme_panels, upload_session, waits_under, with_server,
}

with scenarios

// The first two pictures take a second each.
const two_pictures = "download:1:0:1000:100000 download:2:1000:2000:100000"

// ## Wobbles

fn check_pace(scrolls: Str, pace: Str) {
  with_server(() => {
    upload_session(readme_panels, "cached:1 cached:2 cached:3 {scrolls}", 9000)
    expect answer_lines("SESSION tower ann")[3] == "pace pixels_per_s={pace}"
  })
}

test "a look that ends in a thumb's wobble counts toward pace" {
  check_pace("scroll:3100:-1 scroll:3200:800 scroll:6300:799 scroll:6400:1600", "251")
}

test "a wobble is a move back of at most a tenth of the screen" {
  (top, pace) = each((400, "167"), (399, "334"))
  check_pace("scroll:2000:500 scroll:5000:{top} scroll:6000:900", pace)
}

test "a reader who only wobbled has no pace" { check_pace("scroll:2000:-1", "unknown") }

test "a wobble doesn't make a replayed reader outrun the downloads" {
  with_server(() => {
    // At 250 pixels a second, she'd still be reading panel 2 when panel 3 came.
    upload_session(
      readme_panels,
      "download:1:0:1000:100000 scroll:4100:-1 scroll:4200:799 scroll:9000:1599",
      12_000,
    )
    expect answer_lines("COMPARE tower panels:1")[2].starts_with("panels:1 wait_ms=1800 ")
    expect answer_lines("SHRINK tower panels:1 50")[1..] == [
      "baseline wait_ms=1800",
      "shrink panel=2 bytes=400000 shrunk_bytes=200000 saved_ms=800",
      "shrink panel=1 bytes=100000 shrunk_bytes=50000 saved_ms=500",
    ]
  })
}

// ## A scroll at the very end

test "a scroll at the very end counts toward pace, and its own screen adds no waiting" {
  with_server(() => {
    upload_session(even_panels(40), "cached:1 cached:2 scroll:1000:1000 scroll:9000:2000", 9000)
    lines = answer_lines("SESSION tower ann")
    expect lines[0] == "time total_ms=9000 wait_ms=0"
    expect lines[3..] == ["pace pixels_per_s=223"]
  })
}

test "a scroll at the very end may be a wobble, a move back or a jump" {
  (top, pace) = each((900, 167), (899, 500), (2001, 500))
  with_server(() => {
    upload_session(even_panels(40), "cached:1 cached:2 scroll:2000:1000 scroll:6000:{top}", 6000)
    expect answer_lines("SESSION tower ann")[3] == "pace pixels_per_s={pace}"
  })
}

test "a scroll at the very end can give the pace at which a blank screen is read" {
  with_server(() => {
    first_screen = "cached:2 cached:3 download:1:15000:16000:100000 scroll:15000:1000"
    upload_session(even_panels(40), "{first_screen} scroll:19000:2000", 19_000)
    expect answer_lines("SESSION tower ann")[3] == "pace pixels_per_s=250"
    expect field_under("all", "wasted_bytes") == [800_000]
  })
}

test "a scroll at the very end says how much of a blank screen is read" {
  with_server(() => {
    upload_session(
      even_panels(40),
      "download:1:0:1000:100000 scroll:5000:1000 scroll:9000:1500",
      9000,
    )
    expect field_under("all", "viewed_bytes") == [200_000]
    expect field_under("all", "wasted_bytes") == [500_000]
  })
}

// ## Beyond the episode

test "flicking through the comments below the last panel isn't reading" {
  flicks = List.filled_by(10, at => "scroll:{9200 + at * 200}:{3000 + at * 1000}").join(" ")
  with_server(() => {
    upload_session(
      even_panels(2),
      "{two_pictures} scroll:5000:1000 scroll:9000:2000 {flicks}",
      12_000,
    )
    expect answer_lines("SESSION tower ann")[3] == "pace pixels_per_s=250"
  })
}

test "a look counts toward pace with just one row of a panel on screen" {
  with_server(() => {
    upload_session(
      even_panels(2),
      "{two_pictures} scroll:5000:1000 scroll:9000:1999 scroll:10000:2999",
      12_000,
    )
    expect answer_lines("SESSION tower ann")[3] == "pace pixels_per_s=334"
  })
}

test "a look above the episode doesn't stretch a rule by pace, and still takes its time" {
  // A picture takes a second, so `all` has 2.1 seconds, and the others get as far as panel 2.
  with_server(() => {
    upload_session(
      even_panels(40),
      "cached:1 download:1:0:1000:100000 scroll:0:-1000 scroll:100:0",
      2100,
    )
    expect answer_lines("SESSION tower ann")[3] == "pace pixels_per_s=unknown"
    expect field_under("pace:10 screens:1 all", "wasted_bytes") == [100_000, 100_000, 210_000]
  })
}

// ## Loading by pace

// The second panel is three screens tall, and the fourth is large.
const uneven_panels = "1000:100000 3000:100000 1000:100000 1000:400000 1000:100000"

const steady_events = "scroll:3000:1000 scroll:5000:2000 scroll:7000:3000 download:3:7000:8000:100000 scroll:9000:4000 download:4:9000:13000:400000 scroll:11000:5000"

test "keeping more seconds of reading ready hides a large panel" {
  with_server(() => {
    upload_session(uneven_panels, "{two_pictures} {steady_events}", 15_000)
    expect answer_lines("SESSION tower ann")[3] == "pace pixels_per_s=500"
    rules = "pace:1 pace:2 pace:6"
    expect waits_under(rules) == [3000, 3000, 1000]
    expect field_under(rules, "viewed_bytes") == [700_000, 700_000, 700_000]
    expect field_under(rules, "wasted_bytes") == [100_000, 100_000, 100_000]
  })
}

test "a rule by pace takes options, and works in SHRINK" {
  with_server(() => {
    upload_session(uneven_panels, "{two_pictures} {steady_events}", 15_000)
    expect answer_lines("COMPARE tower pace:6+cancel+parallel:2")[2]
      .starts_with("pace:6+parallel:2+cancel wait_ms=2000 ")
    expect answer_lines("SHRINK tower pace:2 50")[1..] == [
      "baseline wait_ms=3000",
      "shrink panel=4 bytes=400000 shrunk_bytes=200000 saved_ms=2000",
      "shrink panel=1 bytes=100000 shrunk_bytes=50000 saved_ms=500",
    ]
  })
}

test "a reader who's half as fast needs twice the seconds to reach the same panels" {
  (sent, end, pace, rules) = each(
    ("scroll:3000:1000 scroll:5000:2000", 6000, 500, "pace:2 pace:3 pace:4 pace:5"),
    ("scroll:5000:1000 scroll:9000:2000", 10_000, 250, "pace:4 pace:5 pace:8 pace:9"),
  )
  with_server(() => {
    upload_session(uneven_panels, "{two_pictures} {sent}", end)
    expect answer_lines("SESSION tower ann")[3] == "pace pixels_per_s={pace}"
    expect field_under(rules, "wasted_bytes") == [0, 100_000, 100_000, 200_000]
    expect waits_under(rules) == [1000, 1000, 1000, 1000]
  })
}

test "a jump stretches a rule in seconds, and not one by pace" {
  with_server(() => {
    upload_session(uneven_panels, "{two_pictures} scroll:3000:1000 scroll:5000:2500", 11_000)
    expect answer_lines("SESSION tower ann")[3] == "pace pixels_per_s=500"
    expect field_under("seconds:3 pace:3", "wasted_bytes") == [500_000, 100_000]
    expect waits_under("seconds:3 pace:3") == [1000, 1000]
  })
}

// This is one of the limits that README.md gives.
test "one missing row of pixels stretches a rule by pace, and multiplies its waste" {
  sent = "cached:1 scroll:1:1 download:2:2800:2900:100000 scroll:3000:1000"
  with_server(() => {
    upload_session(even_panels(40), sent, 9000)
    expect answer_lines("SESSION tower ann")[3] == "pace pixels_per_s=9901"
    expect waits_under("pace:2 screens:1") == [99, 99]
    expect field_under("pace:2 screens:1", "wasted_bytes") == [2_000_000, 100_000]
  })
}

test "with no pace to go by, a rule by pace loads one screen ahead" {
  with_server(() => {
    upload_session(uneven_panels, "{two_pictures} scroll:3000:2500", 9000)
    expect answer_lines("SESSION tower ann")[3] == "pace pixels_per_s=unknown"
    expect field_under("pace:1000 screens:1", "wasted_bytes") == [100_000, 100_000]
    expect waits_under("pace:1000 screens:1") == [1000, 1000]
  })
}

test "a scroll just before the end doesn't change what a rule by pace had loaded" {
  last_top = each(1100, 2000)
  with_server(() => {
    first_screen = "cached:2 cached:3 download:1:10000:10100:100000 scroll:10000:1000"
    upload_session(even_panels(40), "{first_screen} scroll:11000:{last_top}", 11_001)
    expect waits_under("pace:10") == [100]
    expect field_under("pace:10", "wasted_bytes") == [1000]
  })
}

test "a rule by pace doesn't take a screen that stayed blank for reading, however long" {
  ms = each(3000, 20_000)
  with_server(() => {
    upload_session(
      even_panels(40),
      "cached:2 download:1:{ms}:{ms + 100}:100000 scroll:{ms}:1000",
      ms + 9000,
    )
    expect waits_under("pace:20 screens:1") == [100, 100]
    expect field_under("pace:20 screens:1", "wasted_bytes") == [100_000, 100_000]
  })
}
