// Plays a session again under a loading rule, one scroll at a time.
part replay/app, replay/promises, proofs/replay

import ./connection { Connection, Transfer, are_same_requests, keeps_to_speed }
import ./events { PanelIndex }
import ./layout { Layout, Span }
import ./loading { Places, Plan, Rule, Told }
import ./reader { Stop }
import ./script { Script }
import ./timeline { Download, Stay, Timeline, end_of, is_unbroken, lists }
import ./waiting

// The replayed session is a timeline like a recorded one, and is measured by the same code. The
// wait is also added up along the way, which is much faster than measuring it.
pub data Outcome { timeline: Timeline, wait_ms: Int }

pub fn run(script: Script, layout: Layout, plan: Plan) -> Outcome {
  proved require script.fits(layout)
  claim is_unbroken(result.timeline.stays)
  claim result.timeline.stays.map(stay => stay.top) == script.stops.map(stop => stop.top)
  claim every download in result.timeline.downloads {
    needs_no_foresight(download, result.timeline, script.stops, plan.rule)
  }

  claim skips_nothing(result.timeline, script.stops, plan)

  // The running total is just what measuring the replay would give.
  claim result.wait_ms == waiting.all_blank_ms(result.timeline)
  claim identical(result.timeline.layout, layout) and result.timeline.cached == script.cached

  // What's under way never exceeds the app's places, or together the session's speed.
  claim every time: Int {
    count_under_way(result.timeline.downloads, time) <= plan.places
  }

  claim keeps_to_speed(result.timeline.downloads, script.speed)

  claim repeats_nothing(result.timeline.downloads, script.cached, layout, plan)
  claim drops_just_the_unwanted(result.timeline, script.stops, plan)
  claim every download in result.timeline.downloads {
    download.start < download.end <= end_of(result.timeline.stays)
      and download.latency_ms == script.latency_ms
  }

  var app = App(script, layout, plan), wait_ms = 0
  var replayed = Timeline { layout, stays: [], downloads: [], cached: script.cached }
  spec var spans = List<Span>()
  for stop in script.stops {
    invariant app.is_set_up(script, plan)

    // The stays so far are settled: the app followed its plan in them, and their waiting is
    // counted.
    invariant are_wanted(spans, replayed, script.stops, plan.rule)
      and app.has_followed(replayed.stays, spans, layout)
    invariant wait_ms == app.waited(replayed.stays, layout)

    spec before = app
    from = app.now()
    reach = plan.rule.reach(stop.told(layout, replayed.stays))
    wanted = Span { first: stop.visible.first, end: reach }
    blank_ms = app.visit(stop, wanted, layout)
    wait_ms += blank_ms
    stay = Stay { top: stop.top, from, to: app.now() }

    proof one_more_stay(before, app, replayed.stays, spans, stay, wanted, layout)
    proof one_more_wait(before, app, replayed.stays, stay, blank_ms, layout)
    spec earlier = replayed
    replayed.stays.push(stay)
    proof one_more_span(earlier, replayed, script.stops, spans, wanted, plan.rule)
    spec spans = spans + [wanted]
  }

  // When the reader leaves, the downloads that are under way are cut off.
  spec leaving = app
  app.keep_only(Span { first: 0, end: 0 }, layout)
  proof past_stands(leaving, app, replayed.stays, spans, layout)
  spec left = app
  replayed.downloads = app.connection.into_ended()
  proof measured_alike(left, replayed)
  proof never_too_many(left, replayed, script.stops, spans)
  proof begun_when_wanted(left, replayed, script.stops, spans)
  proof always_in_line(left, replayed, script.stops, spans)
  proof dropped_when_unwanted(left, replayed, script.stops, spans)
  Outcome { timeline: replayed, wait_ms }
}
