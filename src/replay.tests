import ./samples { Sample, Small, session }
import ./usage { Usage }
import ./waiting

// Each panel fills the screen, takes a second to download, and is read for two. The reader leaves
// after the second of four.
fn replay_short_visit(rule: Rule) -> Outcome {
  sent = "download:1:0:1000:500 scroll:3000:1000 download:2:3000:4000:500"
  recorded = session("1000:500 1000:500 1000:500 1000:5000", 1000, sent, 6000)
  run(script_of(recorded) else panic("no speed"), recorded.layout, rule)
}

test "loading ahead trades waiting for wasted data" {
  lazy = replay_short_visit(:visible)
  expect lazy.wait_ms == 2000 and usage.measure(lazy.timeline) == Usage { viewed: 1000, wasted: 0 }

  ahead = replay_short_visit(:panels(1))
  expect ahead.wait_ms == 1000
  expect usage.measure(ahead.timeline) == Usage { viewed: 1000, wasted: 500 }

  // The last panel is cut off after two of its ten seconds.
  eager = replay_short_visit(:all)
  expect eager.wait_ms == 1000
  expect usage.measure(eager.timeline) == Usage { viewed: 1000, wasted: 1500 }
}

// ## Generated sessions

// A rule whose amount is small enough to matter in a sample.
type SmallRule = visible | panels(Small) | screens(Small) | seconds(Small) | all

fn SmallRule.rule(self) -> Rule {
  match self {
    :visible => :visible
    :panels(count) => :panels(count)
    :screens(count) => :screens(count)
    :seconds(count) => :seconds(count)
    :all => :all
  }
}

// Every sample has a speed here, at which a byte takes from 1 to 5 ms.
fn script_for(sample: Sample, slowness: Small) -> Script {
  recorded = sample.recorded()
  Script { stops: reader.stops(recorded), cached: recorded.cached, speed: 1000 / slowness }
}

// A slow model, which moves the reader and the connection on by one millisecond at a time.
fn tick_by_tick(script: Script, layout: Layout, rule: Rule) -> Outcome {
  var has = List.filled_by(layout.panels.size, panel => script.cached.has(panel))
  var stays = List<Stay>(), downloads = List<Download>(), now = 0, wait_ms = 0
  var is_busy = false
  for stop in script.stops {
    from = now
    reach = rule.reach(layout, stays, stop.top)
    var read_ms = 0
    while read_ms < stop.reading_ms and stop.patience_ms != now - from {
      if has[stop.visible.first..stop.visible.end].has(false) { wait_ms += 1 } else { read_ms += 1 }
      for panel in stop.visible.first..reach {
        if not is_busy and not has[panel] {
          downloads.push(Download { panel, start: now, end: now, bytes: 0 })
          is_busy = true
        }
      }

      now += 1
      if is_busy {
        edit download = downloads[downloads.size - 1]
        size = layout.panels[download.panel].bytes
        download.end = now
        download.bytes = min((now - download.start) * script.speed / 1000, size)
        has[download.panel] = download.bytes == size
        is_busy = download.bytes < size
      }
    }

    stays.push(Stay { top: stop.top, from, to: now })
  }

  Outcome { timeline: Timeline { layout, stays, downloads, cached: script.cached }, wait_ms }
}

test "a replay matches the model" (sample: Sample, slowness: Small, small: SmallRule) {
  script = script_for(sample, slowness)
  layout = sample.recorded().layout
  outcome = run(script, layout, small.rule())
  expect outcome == tick_by_tick(script, layout, small.rule())
  expect outcome.wait_ms == waiting.total_ms(outcome.timeline)
}

fn requests_before(time: Int, outcome: Outcome) -> List<(Int, Int)> {
  begun = outcome.timeline.downloads.filter(download => download.start < time)
  begun.map(download => (Int(download.panel), Int(download.start)))
}

// The second reader is the same until they arrive at one stop, and then stays for another length of
// time and goes elsewhere.
test "until two readers part, a rule requests the same for both" (
  sample: Sample,
  other: Sample,
  slowness: Small,
  small: SmallRule,
) {
  layout = sample.recorded().layout
  first = script_for(sample, slowness)
  future = script_for(Sample { ..other, panels: sample.panels, screen: sample.screen }, 1).stops
  for at, stop in first.stops {
    last_shared = Stop { ..future[0], top: stop.top, visible: stop.visible }
    second = Script { ..first, stops: first.stops[..at] + [last_shared] + future[1..] }
    one = run(first, layout, small.rule())
    two = run(second, layout, small.rule())
    parting = min(one.timeline.stays[at].to, two.timeline.stays[at].to)
    expect requests_before(parting, one) == requests_before(parting, two)
  }
}

test "a session that loaded by a rule replays under it just as it was" (
  sample: Sample,
  slowness: Small,
  small: SmallRule,
) {
  script = script_for(sample, slowness)
  real = run(script, sample.recorded().layout, small.rule()).timeline
  again = run(Script { ..script, stops: reader.stops(real) }, real.layout, small.rule())
  expect again.timeline == real
}
