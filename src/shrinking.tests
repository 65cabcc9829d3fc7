import ./loading { Rule }
import ./reader
import ./samples { Sample, Small, Tick, session }
import ./script { script_of }
import ./waiting

expect shrunk_size(1001, 50) == 501 and shrunk_size(1, 1) == 1

test "a panel that the reader skips is worth shrinking if it holds up the next one" {
  sent = "cached:1 scroll:1000:2000 download:3:1000:1100:100"
  recorded = session("1000:100 1000:8000 1000:100", 1000, sent, 2000)
  script = script_of(recorded) else panic("no speed")
  expect savings(script, recorded.layout, Plan { rule: :all }, 50)
    == Savings { wait_ms: 7100, by_panel: [0, 4000, 50] }
  expect savings(script, recorded.layout, Plan { rule: :visible }, 50)
    == Savings { wait_ms: 100, by_panel: [0, 0, 50] }
}

test "each saving is what a smaller file would really have saved" (
  sample: Sample,
  places: Small,
  cancels: Bool,
) {
  rule =
    each(Rule.visible, Rule.panels(1), Rule.screens(1), Rule.seconds(1), Rule.pace(1), Rule.all)
  plan = Plan { rule, places, cancels }
  (tick, speed) = each((Tick.instant, 300), (Tick.brief, 3))
  recorded = sample.recorded(tick.ms)
  latency_ms = sample.latency(tick.ms)
  script = Script { stops: reader.stops(recorded), cached: recorded.cached, speed, latency_ms }
  found = savings(script, recorded.layout, plan, 50)
  for panel in 0..5 {
    var panels = recorded.layout.panels
    panels[panel].bytes = (panels[panel].bytes + 1) / 2
    trial = replay.run(script, Layout(Episode { panels }, sample.screen), plan)
    expect found.wait_ms - found.by_panel[panel] == waiting.total_ms(trial.timeline)
  }
}

test "a panel whose shrinking would add to the waiting is left out" {
  var ranking = Ranking(Episode { panels: [Panel { height: 1, bytes: 10 }] }, 30)
  ranking.add(Savings { wait_ms: 50, by_panel: [-1] })
  expect ranking.lines() == ["baseline wait_ms=50"]
}

test "panels are ranked by their total saving, and those that don't help are left out" {
  var ranking = Ranking(Episode { panels: List.filled(4, Panel { height: 1, bytes: 10 }) }, 30)
  ranking.add(Savings { wait_ms: 50, by_panel: [5, 4, 2, 0] })
  ranking.add(Savings { wait_ms: 40, by_panel: [0, -4, 7, 5] })
  expect ranking.lines() == [
    "baseline wait_ms=90",
    "shrink panel=3 bytes=10 shrunk_bytes=3 saved_ms=9",
    "shrink panel=1 bytes=10 shrunk_bytes=3 saved_ms=5",
    "shrink panel=4 bytes=10 shrunk_bytes=3 saved_ms=5",
  ]
}
