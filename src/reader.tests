import ./samples { Sample, SmallPosition, Tick, Visit, session }
import ./usage

// Each stop's reading time and patience. Panel 2 never arrives.
fn times(sent: Str, end: Int) -> List<(Int, Int?)> {
  found = stops(session("2000:10 9000:10", 1000, sent, end))
  found.map(stop => (Int(stop.reading_ms), stop.patience_ms.map(ms => Int(ms))))
}

test "a reader who waited reads for as long as they did after the wait" {
  expect times("download:1:0:9000:10 scroll:11000:500", 12_000) == [(2000, none), (1000, none)]
}

test "a reader who left a blank screen would have read it at their natural pace" {
  // The pace is 500 pixels a second. They go on by 100 pixels, jump, and leave.
  sent = "cached:1 scroll:2000:1000 scroll:4000:2000 scroll:9000:2100 scroll:15000:7000"
  expect times(sent, 22_000)[2..] == [(200, some(5000)), (2000, some(6000)), (2000, some(7000))]
}

test "going back from a blank screen counts by its distance, as going on does" {
  // The pace is 500 pixels a second. They go back by 300 pixels, and then by over a screen.
  sent = "cached:1 scroll:2000:1000 scroll:4000:2000 scroll:4001:7000"
  expect times("{sent} scroll:9000:6700 scroll:15000:3000", 15_001)[3..5]
    == [(600, some(4999)), (2000, some(6000))]
}

test "a position that's reported again at the very end is no scroll" {
  sent = "cached:1 scroll:2000:1000 scroll:4000:2000"
  last = each("scroll:9000:2000", "scroll:9000:2100 scroll:9000:2000")
  expect times("{sent} {last}", 9000)[2] == (2000, some(5000))
}

test "a reader who flicked past a blank screen is no slower for it" {
  expect times("cached:1 scroll:2000:1000 scroll:4000:2000 scroll:4050:3000", 4060)[2]
    == (50, some(50))
}

test "a reader who never saw a picture keeps their real timing" {
  expect times("scroll:3000:500", 4000) == [(3000, some(3000)), (1000, some(1000))]
}

test "there's a stop for each stay, and none is read for longer than it lasted" (sample: Sample) {
  recorded = sample.recorded()
  found = stops(recorded)
  expect found.size == recorded.stays.size
  for at, stay in recorded.stays {
    expect found[at].top == stay.top and found[at].reading_ms <= stay.to - stay.from
  }
}

test "a scroll at the very end tells as much as if the session had gone on, and shows nothing" (
  drawn: Sample,
  tick: Tick,
  top: SmallPosition,
) {
  unscrolled = Sample {
    ..drawn,
    steps: drawn.steps.filter(step => step is not :scroll(20, _)),
    extra: 0,
  }

  sample = Sample { ..unscrolled, steps: unscrolled.steps + [:scroll(20, top)] }
  closed = sample.recorded(tick.ms)
  longer = timeline.from_events(closed.layout, sample.events(tick.ms), closed.duration() + 1)
  ended = longer.stays.size - 1
  expect estimates.pace(closed) == estimates.pace(longer)
  expect stops(closed)[..ended] == stops(longer)[..ended]

  expect waiting.blanks(closed) == waiting.blanks(unscrolled.recorded(tick.ms))
  expect usage.measure(closed) == usage.measure(unscrolled.recorded(tick.ms))
}

test "the stops match a look at every tick" (sample: Sample, tick: Tick) {
  found = stops(sample.recorded(tick.ms)).map(stop => Visit {
    top: stop.top,
    reading_ms: stop.reading_ms,
    patience_ms: stop.patience_ms.map(ms => Int(ms)),
  })

  expect found == sample.visits(tick.ms)
}
