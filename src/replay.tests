import ./samples { Sample, Small, Tick, Visit, session }
import ./usage { Usage }
import ./waiting

// Each panel fills the screen, takes a second to download, and is read for two. The reader leaves
// after the second of four.
fn replay_short_visit(rule: Rule) -> Outcome {
  sent = "download:1:0:1000:500 scroll:3000:1000 download:2:3000:4000:500"
  recorded = session("1000:500 1000:500 1000:500 1000:5000", 1000, sent, 6000)
  run(script_of(recorded) else panic("no speed"), recorded.layout, rule)
}

test "loading ahead trades waiting for wasted data" {
  lazy = replay_short_visit(:visible)
  expect lazy.wait_ms == 2000 and usage.measure(lazy.timeline) == Usage { viewed: 1000, wasted: 0 }

  ahead = replay_short_visit(:panels(1))
  expect ahead.wait_ms == 1000
  expect usage.measure(ahead.timeline) == Usage { viewed: 1000, wasted: 500 }

  // The last panel is cut off after two of its ten seconds.
  eager = replay_short_visit(:all)
  expect eager.wait_ms == 1000
  expect usage.measure(eager.timeline) == Usage { viewed: 1000, wasted: 1500 }
}

// ## Generated sessions

// A rule whose amount is small enough to matter in a sample.
type SmallRule = visible | panels(Small) | screens(Small) | seconds(Small) | all

fn SmallRule.rule(self) -> Rule {
  match self {
    :visible => :visible
    :panels(count) => :panels(count)
    :screens(count) => :screens(count)
    :seconds(count) => :seconds(count)
    :all => :all
  }
}

// Every sample has a speed here, at which a byte takes from 1 to 5 ms.
fn script_for(sample: Sample, slowness: Small) -> Script {
  recorded = sample.recorded()
  Script { stops: reader.stops(recorded), cached: recorded.cached, speed: 1000 / slowness }
}

// The panels that have some row of pixels from `top` down to just above `bottom`.
fn panels_between(sample: Sample, top: Int, bottom: Int) -> List<Int> {
  [0, 1, 2, 3, 4].filter(panel => {
    first_row = sample.panels[..panel].sum(above => Int(above.0))
    first_row < bottom and top < first_row + sample.panels[panel].0
  })
}

// README.md's table of rules. `history` is where the screen was in each millisecond so far.
fn wanted_panels(sample: Sample, rule: Rule, history: [Int], top: Int) -> List<Int> {
  bottom = top + sample.screen
  match rule {
    :visible => panels_between(sample, top, bottom)
    :panels(count) => {
      on_screen = panels_between(sample, top, bottom)
      below = panels_between(sample, top, 1000).filter(panel => not on_screen.has(panel))
      on_screen + below.first_items(count)
    }
    :screens(count) => panels_between(sample, top, bottom + count * sample.screen)
    :seconds(count) => {
      then = history.last_items(count * 1000).first() else top
      panels_between(sample, top, bottom + max(top - then, sample.screen))
    }
    :all => panels_between(sample, top, 1000)
  }
}

// A slow model, which moves the reader and the connection on by one millisecond at a time. It calls
// none of the program's code.
fn step_by_step(
  sample: Sample,
  visits: [Visit],
  speed: Int,
  rule: Rule,
) -> (List<Stay>, List<Download>, Int) {
  var has = List.filled_by(5, panel => sample.steps.has(:cache(panel + 1)))
  var stays = List<Stay>(), downloads = List<Download>(), now = 0, wait_ms = 0
  var history = List<Int>(), is_busy = false
  for visit in visits {
    from = now
    on_screen = panels_between(sample, visit.top, visit.top + sample.screen)
    wanted = wanted_panels(sample, rule, history, visit.top)
    var read_ms = 0
    while read_ms < visit.reading_ms and visit.patience_ms != now - from {
      if on_screen.all(panel => has[panel]) { read_ms += 1 } else { wait_ms += 1 }
      for panel in wanted {
        if not is_busy and not has[panel] {
          downloads.push(Download { panel, start: now, end: now, bytes: 0 })
          is_busy = true
        }
      }

      history.push(visit.top)
      now += 1
      if is_busy {
        edit download = downloads[downloads.size - 1]
        size = sample.bytes(download.panel)
        download.end = now
        download.bytes = min((now - download.start) * speed / 1000, size)
        has[download.panel] = download.bytes == size
        is_busy = download.bytes < size
      }
    }

    stays.push(Stay { top: visit.top, from, to: now })
  }

  (stays, downloads, wait_ms)
}

fn check_against_model(sample: Sample, tick: Tick, script: Script, rule: Rule) {
  layout = sample.recorded().layout
  outcome = run(script, layout, rule)
  (stays, downloads, wait_ms) = step_by_step(sample, sample.visits(tick.ms), script.speed, rule)
  expect outcome.timeline == Timeline { layout, stays, downloads, cached: script.cached }
  expect outcome.wait_ms == wait_ms
  expect outcome.wait_ms == waiting.total_ms(outcome.timeline)
}

test "a replay matches the model" (sample: Sample, slowness: Small, small: SmallRule) {
  check_against_model(sample, :instant, script_for(sample, slowness), small.rule())
}

// These last five to ten seconds, so the window of a rule in seconds moves, and often begins just
// at a scroll.
test "a long session's replay matches the model" (
  sample: Sample,
  seconds: Small,
  small: SmallRule,
) {
  script = script_of(sample.recorded(Tick.brief.ms))
  expect script.map(found => Int(found.speed)) == sample.speed(Tick.brief.ms)
  if script is some(found) {
    for rule in [Rule.seconds(seconds), small.rule()] {
      check_against_model(sample, :brief, found, rule)
    }
  }
}

fn requests_before(time: Int, outcome: Outcome) -> List<(Int, Int)> {
  begun = outcome.timeline.downloads.filter(download => download.start < time)
  begun.map(download => (Int(download.panel), Int(download.start)))
}

// The second reader is the same until they arrive at one stop, and then stays for another length of
// time and goes elsewhere.
test "until two readers part, a rule requests the same for both" (
  sample: Sample,
  other: Sample,
  slowness: Small,
  small: SmallRule,
) {
  layout = sample.recorded().layout
  first = script_for(sample, slowness)
  future = script_for(Sample { ..other, panels: sample.panels, screen: sample.screen }, 1).stops
  for at, stop in first.stops {
    last_shared = Stop { ..future[0], top: stop.top, visible: stop.visible }
    second = Script { ..first, stops: first.stops[..at] + [last_shared] + future[1..] }
    one = run(first, layout, small.rule())
    two = run(second, layout, small.rule())
    parting = min(one.timeline.stays[at].to, two.timeline.stays[at].to)
    expect requests_before(parting, one) == requests_before(parting, two)
  }
}

test "a session that loaded by a rule replays under it just as it was" (
  sample: Sample,
  slowness: Small,
  small: SmallRule,
) {
  script = script_for(sample, slowness)
  real = run(script, sample.recorded().layout, small.rule()).timeline
  again = run(Script { ..script, stops: reader.stops(real) }, real.layout, small.rule())
  expect again.timeline == real
}

test "a rule in seconds forgets a jump once it's out of the window" {
  // Each panel fills the screen. The reader jumps by three, and moves on by a pixel after a pause.
  (pause_ms, requested) = each((1999, 8), (2000, 7), (2001, 7))
  sent = "download:1:0:0:1 scroll:1000:3000 scroll:{1000 + pause_ms}:3001"
  recorded = session("1000:1 ".repeat(12), 1000, "{sent} cached:1 cached:4 cached:5", 9000)
  outcome = run(script_of(recorded) else panic("no speed"), recorded.layout, :seconds(2))
  expect outcome.timeline.downloads.last()?.panel == requested - 1
}
