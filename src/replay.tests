import ./estimates
import ./events { Attempt, Event, Time }
import ./samples { Lag, Sample, Small, SmallTime, Tick, session }
import ./script { script_of }
import ./slow_replay { Link, SmallPlan, as_begun, step_by_step }
import ./usage { Usage }
import ./waiting

fn replayed_under(plan: Plan, recorded: Timeline) -> Outcome {
  run(script_of(recorded) else panic("no speed"), recorded.layout, plan)
}

fn requests_before(time: Int, outcome: Outcome) -> List<(Int, Int)> {
  begun = as_begun(outcome.timeline.downloads).filter(download => download.start < time)
  begun.map(download => (Int(download.panel), Int(download.start)))
}

fn ends_before(time: Int, outcome: Outcome) -> List<Download> {
  as_begun(outcome.timeline.downloads).filter(download => download.end < time)
}

// ## Examples

// Each panel fills the screen, takes a second to download, and is read for two. The reader leaves
// after the second of four.
fn replay_short_visit(rule: Rule) -> Outcome {
  sent = "download:1:0:1000:500 scroll:3000:1000 download:2:3000:4000:500"
  recorded = session("1000:500 1000:500 1000:500 1000:5000", 1000, sent, 6000)
  replayed_under(Plan { rule }, recorded)
}

test "loading ahead trades waiting for wasted data" {
  lazy = replay_short_visit(:visible)
  expect lazy.wait_ms == 2000 and usage.measure(lazy.timeline) == Usage { viewed: 1000, wasted: 0 }

  ahead = replay_short_visit(:panels(1))
  expect ahead.wait_ms == 1000
  expect usage.measure(ahead.timeline) == Usage { viewed: 1000, wasted: 500 }

  // The last panel is cut off after two of its ten seconds.
  eager = replay_short_visit(:all)
  expect eager.wait_ms == 1000
  expect usage.measure(eager.timeline) == Usage { viewed: 1000, wasted: 1500 }
}

test "a download that's cut off has only the bytes that came after its latency" {
  (end, wasted) = each((2499, 0), (2500, 0), (2502, 1), (3000, 250))
  recorded = session("1000:500 1000:5000", 1000, "download:1:0:1750:500:750", end)
  used = usage.measure(replayed_under(Plan { rule: :all }, recorded).timeline)
  expect used == Usage { viewed: 500, wasted }
}

test "a download beyond the rule's reach is dropped too, and waits out the latency again" {
  // A byte takes a millisecond, after a latency of 100. The reader goes down, back and down again.
  sent = "cached:1 cached:2 download:1:0:200:100:100 scroll:50:1000 scroll:400:0 scroll:500:1000"
  recorded = session("1000:100 1000:100 1000:300", 1000, sent, 2000)
  downloads = replayed_under(Plan { rule: :panels(1), cancels: true }, recorded).timeline.downloads
  expect downloads.map(each => (Int(each.start), Int(each.end), Int(each.bytes)))
    == [(50, 400, 250), (500, 900, 300)]
}

test "a rule in seconds forgets a jump once it's out of the window" {
  // Each panel fills the screen. The reader jumps by three, and moves on by a pixel after a pause.
  (pause_ms, requested) = each((1999, 8), (2000, 7), (2001, 7))
  sent = "download:1:0:0:1 scroll:1000:3000 scroll:{1000 + pause_ms}:3001"
  recorded = session("1000:1 ".repeat(12), 1000, "{sent} cached:1 cached:4 cached:5", 9000)
  outcome = replayed_under(Plan { rule: :seconds(2) }, recorded)
  expect outcome.timeline.downloads.last()?.panel == requested - 1
}

// ## Generated sessions

// Every sample has a speed here, at which a byte takes from 1 to 5 ms.
data Network { slowness: Small, latency_ms: Lag }

fn script_for(sample: Sample, network: Network) -> Script {
  recorded = sample.recorded()
  Script {
    stops: reader.stops(recorded),
    cached: recorded.cached,
    speed: 1000 / network.slowness,
    latency_ms: network.latency_ms,
  }
}

fn check_against_model(sample: Sample, tick: Tick, script: Script, plan: Plan) {
  layout = sample.recorded().layout
  outcome = run(script, layout, plan)
  model =
    step_by_step(sample, tick, Link { speed: script.speed, latency_ms: script.latency_ms }, plan)
  expect Timeline { ..outcome.timeline, downloads: as_begun(outcome.timeline.downloads) }
    == Timeline { layout, stays: model.stays, downloads: model.downloads, cached: script.cached }
  expect outcome.wait_ms == model.wait_ms
  expect outcome.wait_ms == waiting.total_ms(outcome.timeline)
}

test "a replay matches the model" (sample: Sample, network: Network, small: SmallPlan) {
  check_against_model(sample, :instant, script_for(sample, network), small.plan())
}

// These last five to ten seconds, so the window of a rule in seconds moves, and often begins just
// at a scroll. Their readers are also slow enough that a rule by pace stops short of the end.
test "a long session's replay matches the model" (
  sample: Sample,
  seconds: Small,
  small: SmallPlan,
) {
  script = script_of(sample.recorded(Tick.brief.ms))
  expect script.map(found => Int(found.speed)) == sample.speed(Tick.brief.ms)
  if script is some(found) {
    expect found.latency_ms == sample.latency(Tick.brief.ms)
    for rule in [Rule.seconds(seconds), Rule.pace(seconds), small.plan().rule] {
      check_against_model(sample, :brief, found, Plan { ..small.plan(), rule })
    }
  }
}

// The second reader is the same until they arrive at one stop, and then stays for another length of
// time and goes elsewhere.
test "until two readers part, a rule begins and drops the same for both" (
  sample: Sample,
  other: Sample,
  network: Network,
  small: SmallPlan,
) {
  layout = sample.recorded().layout
  first = script_for(sample, network)
  future =
    script_for(Sample { ..other, panels: sample.panels, screen: sample.screen }, network).stops
  for at, stop in first.stops {
    last_shared = Stop {
      ..future[0],
      top: stop.top,
      visible: stop.visible,
      pace_so_far: stop.pace_so_far,
    }

    second = Script { ..first, stops: first.stops[..at] + [last_shared] + future[1..] }
    one = run(first, layout, small.plan())
    two = run(second, layout, small.plan())
    parting = min(one.timeline.stays[at].to, two.timeline.stays[at].to)
    expect requests_before(parting, one) == requests_before(parting, two)
    expect ends_before(parting, one) == ends_before(parting, two)
  }
}

test "a session that loaded by a rule replays under it just as it was" (
  sample: Sample,
  network: Network,
  small: SmallPlan,
) {
  // The real app goes by the pace of its own session, and not the sample's, one scroll at a time.
  layout = sample.recorded().layout
  var script = script_for(sample, network)
  for at in 0..script.stops.size {
    script.stops[at].pace_so_far =
      estimates.paces(run(script, layout, small.plan()).timeline).so_far[at]
  }

  real = run(script, layout, small.plan()).timeline
  again = run(Script { ..script, stops: reader.stops(real) }, real.layout, small.plan())
  expect again.timeline == real
}

test "no stretch of a replay has too many downloads, or more bytes than its speed allows" (
  sample: Sample,
  network: Network,
  small: SmallPlan,
) {
  script = script_for(sample, network)
  downloads = run(script, sample.recorded().layout, small.plan()).timeline.downloads
  for first in downloads {
    under_way = downloads.filter(each => each.start <= first.start < each.end)
    expect under_way.size <= small.places
    expect under_way.count(each => each.panel == first.panel) == 1

    from = first.start + network.latency_ms
    for last in downloads {
      within = downloads.filter(each => first.start <= each.start and each.end <= last.end)
      expect 1000 * within.sum(each => each.bytes) <= script.speed * max(last.end - from, 0)
    }
  }
}

// A download that was cut off at any time of the day, or that ended after the session.
type Stray = cut_off(lacking: Small, end: Time) | late(by_ms: Time)

fn Stray.attempt(self, recorded: Timeline, panel: Int, start: Time, lag: Time) -> Attempt {
  size = recorded.layout.panels[panel].bytes
  (bytes, end) = match self {
    :cut_off(lacking, end) => (max(size - lacking, 0), end)
    :late(by_ms) => (size, min(recorded.duration() + 1 + by_ms, events.max_session_ms))
  }

  began = min(start, end)
  Attempt { panel, start: began, end, bytes, latency_ms: min(lag, end - began) }
}

test "once a picture has come, a download that's cut off or late only adds to the waste" (
  drawn: Sample,
  tick: Tick,
  first: (Small, SmallTime, Lag),
  strays: List<(Stray, Small, Time, Time, Bool)>,
  small: SmallPlan,
) {
  sample = Sample { ..drawn, steps: drawn.steps + [:whole(first.0, 0, first.1, first.2)] }
  clean = sample.recorded(tick.ms)
  var sent = sample.events(tick.ms), used = usage.measure(clean)
  for (stray, number, start, lag, is_sent_first) in strays {
    attempt = stray.attempt(clean, number - 1, start, lag)
    sent.insert(if is_sent_first { 0 } else { sent.size }, Event.download(attempt))
    used.wasted += attempt.bytes
  }

  noisy = timeline.from_events(clean.layout, sent, clean.duration())
  expect usage.measure(noisy) == used
  expect estimates.speed(noisy) == estimates.speed(clean)
  expect estimates.latency(noisy) == estimates.latency(clean)
  expect replayed_under(small.plan(), noisy) == replayed_under(small.plan(), clean)
}

// ## Loading by pace

// There are forty panels that each fill the screen. The recorded app had them all at once, and the
// replayed one takes a millisecond for each.
fn with_no_blanks(scrolls: Str, end: Int) -> Timeline {
  downloads = List.filled_by(40, panel => "download:{panel + 1}:0:0:1").join(" ")
  session("1000:1 ".repeat(40), 1000, "{downloads} {scrolls}", end)
}

test "a rule by pace doesn't know how fast the reader will go on" {
  // They read at 500 pixels a second until 4000 ms, and then race, dawdle or leave.
  later = each("scroll:4100:3000 scroll:4200:4000", "scroll:30000:2001", "")
  recorded = with_no_blanks("scroll:2000:1000 scroll:4000:2000 {later}", 31_000)
  expect requests_before(4100, replayed_under(Plan { rule: :pace(4) }, recorded))
    == [(0, 0), (1, 1), (2, 2001), (3, 2002), (4, 4001)]
}

// A scroll, in tenths of the screen. It may be a wobble, a move back or a jump.
type Stride = Int where -4 <= it <= 12

// The session is also closed at each scroll, so that its pace can't know of any later one.
// There are forty panels of 200 pixels, which the recorded app gets at any time, and the replayed
// one almost at once. A look lasts up to 32.5 seconds.
test "at each scroll, a rule by pace goes by the pace of the session if it had ended there" (
  arrivals: [SmallTime; 5],
  moves: List<(SmallTime, Stride)>,
  seconds: Small,
) {
  panels = "200:1 ".repeat(40)
  var sent = "", now = 0, top = 0
  for panel in 0..40 {
    arrival = arrivals[panel / 3 % 5] * 1600
    sent.add(" download:{panel + 1}:{arrival}:{arrival}:1")
  }

  var reaches: List<(Int, Int)> = [(0, 2000)]
  for (ticks, stride) in moves.filter(move => move.1 != 0) {
    now += 500 + ticks * 1600
    top += 100 * stride
    sent.add(" scroll:{now}:{top}")
    pace: Int = estimates.pace(session(panels, 1000, sent, now)) else 0
    reaches.push((top, top + 1000 + max(10 * seconds * pace, 1000)))
  }

  outcome =
    replayed_under(Plan { rule: :pace(10 * seconds) }, session(panels, 1000, sent, now + 500))
  var wanted = Set<Int>()
  for at, (from, to) in reaches {
    for panel in 0..40 {
      if from < 200 * (panel + 1) and 200 * panel < to { wanted.add(panel) }
    }

    requests = requests_before(outcome.timeline.stays[at].to, outcome)
    expect Set.of(requests.map(request => request.0)) == wanted
  }
}

test "a rule by pace counts a wobble's look, and no move back, jump or break" {
  // Each reader has one odd look, and then takes a second over the screen that brings them to 5000.
  (scrolls, pace) = each(
    ("scroll:100:4000 scroll:1100:5000", 1000),
    ("scroll:0:4101 scroll:1000:4000 scroll:2000:5000", 1000),
    ("scroll:0:4100 scroll:1000:4000 scroll:2000:5000", 500),
    ("scroll:0:3999 scroll:30001:4000 scroll:31001:5000", 1000),
  )
  replayed = replayed_under(Plan { rule: :pace(10) }, with_no_blanks(scrolls, 40_000)).timeline
  expect replayed.downloads.last()?.panel == 5 + 10 * pace / 1000
}

test "a pace is rounded up before it's multiplied" {
  // That's 1 or 2 pixels a second, so the rule reaches 1000 or 2000 pixels below the screen.
  (pixels, last_panel) = each((30, 2), (31, 3))
  recorded = with_no_blanks("scroll:30000:{pixels}", 31_000)
  replayed = replayed_under(Plan { rule: :pace(1000) }, recorded).timeline
  expect replayed.downloads.last()?.panel == last_panel
}

test "a rule by pace isn't shortened by a wait, however long it was in the recording" {
  // A picture takes a second. Either way, the reader has the first for two before they scroll.
  sent = each("download:1:0:1000:1 scroll:3000:1000", "download:1:8000:9000:1 scroll:11000:1000")
  recorded = session("1000:1 ".repeat(40), 1000, "{sent} cached:2", 30_000)
  expect replayed_under(Plan { rule: :pace(10) }, recorded).timeline.downloads.last()?.panel == 6
}

test "a rule by pace learns nothing from a screen that stayed blank in the recording" {
  // The reader gives up on the first screen, which would have taken ten seconds.
  sent = "scroll:1000:1000 cached:2 download:3:1000:2000:1"
  recorded = session("1000:10 {"1000:1 ".repeat(39)}", 1000, sent, 60_000)
  expect replayed_under(Plan { rule: :pace(10) }, recorded).timeline.downloads.last()?.panel == 2
}

test "an app that cancels drops a download when the reader slows down" {
  // A byte takes a millisecond. At 1000 pixels a second panel 4 is in reach, and at 334 it isn't.
  sent = "cached:1 cached:2 cached:3 download:1:0:1:1 scroll:1000:1000 scroll:3000:1001"
  recorded = session("1000:1 1000:1 1500:1 1000:9000", 1000, sent, 20_000)
  downloads = replayed_under(Plan { rule: :pace(2), cancels: true }, recorded).timeline.downloads
  expect downloads.map(each => (Int(each.start), Int(each.end), Int(each.bytes)))
    == [(1000, 3000, 2000)]
}
