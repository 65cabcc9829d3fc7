import ./samples { Sample, session }

const three_panels = "1000:100 1000:100 1000:100"

test "a slow download counts only while its panel is on screen" {
  // Panel 2 takes 9 seconds, and is on screen for the last 2 of them.
  recorded = session(three_panels, 1000, "cached:1 download:2:0:9000:100 scroll:7000:1", 20_000)
  expect blanks(recorded) == [Blank { from: 7000, to: 9000, panel: 1 }]
  expect total_ms(recorded) == 2000
}

test "blanks that overlap count once" {
  recorded = session(three_panels, 2000, "download:1:0:3000:100 download:2:0:5000:100", 20_000)
  expect blanks(recorded) == [Blank { from: 0, to: 5000, panel: 1 }]
}

test "of panels that arrive together or never, a blank names the topmost" {
  sent = each("download:2:0:100:100 download:1:0:100:100", "cached:3")
  expect blanks(session(three_panels, 2000, sent, 100)) == [Blank { from: 0, to: 100, panel: 0 }]
}

test "a picture that never comes is waited for until the reader scrolls away or leaves" {
  sent = "download:1:0:50:99 cached:2 scroll:100:10 scroll:300:1000 scroll:900:0"
  expect blanks(session(three_panels, 1000, sent, 1000))
    == [Blank { from: 0, to: 300, panel: 0 }, Blank { from: 900, to: 1000, panel: 0 }]
}

test "nobody waits beyond the ends of the episode, or in a session with no length" {
  expect total_ms(session(three_panels, 1000, "scroll:0:-1000 scroll:50:3000", 100)) == 0
  expect total_ms(session(three_panels, 1000, "scroll:0:0", 0)) == 0
}

test "waiting matches a look at every millisecond" (sample: Sample) {
  recorded = sample.recorded()
  found = blanks(recorded)
  var blank_ms = 0
  for time in 0..sample.end() {
    lacking = [0, 1, 2, 3, 4].filter(panel => {
      sample.shows(panel, time) and not sample.has_picture(panel, time)
    })

    covering = found.filter(blank => blank.from <= time < blank.to)
    expect covering.size == min(lacking.size, 1)
    expect covering.all(blank => lacking.has(blank.panel))
    if not lacking.is_empty() { blank_ms += 1 }
  }

  expect total_ms(recorded) == blank_ms
  expect found.sum(blank => blank.to - blank.from) == blank_ms
}
