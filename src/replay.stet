// Plays a session again under a loading rule. Whenever the app has a free place, it begins the
// topmost picture that its rule wants, and it completes each one unless its plan is to cancel.
part proofs/replay

import ./connection { Connection, Transfer, are_same_requests, keeps_to_speed }
import ./events { PanelIndex }
import ./layout { Layout, Span }
import ./loading { Places, Plan, Rule }
import ./reader { Stop }
import ./script { Script }
import ./timeline { Download, Stay, Timeline, end_of, is_unbroken, lists }
import ./waiting

// The replayed session is a timeline like a recorded one, and is measured by the same code. The
// wait is also added up along the way, which is much faster than measuring it.
pub data Outcome { timeline: Timeline, wait_ms: Int }

// Whether the rule asks for this panel when it's told only where the screen was as the download
// began, the stays that were over by then, and the reader's pace so far.
spec fn needs_no_foresight(
  download: Download,
  replayed: Timeline,
  stops: [Stop],
  rule: Rule,
) -> Bool {
  any at, stay in replayed.stays {
    stay.from <= download.start < stay.to
      and is_wanted(download.panel, at, replayed.stays, stops, replayed.layout, rule)
  }
}

spec fn is_under_way(download: Download, time: Int) -> Bool {
  download.start <= time < download.end
}

spec fn count_under_way(downloads: [Download], time: Int) -> Int {
  downloads.count(download => is_under_way(download, time))
}

// Whether the app has the panel or is fetching it, or else has filled all of its places with
// downloads that began earlier or are higher up.
spec fn is_in_line(panel: Int, time: Int, replayed: Timeline, places: Places) -> Bool {
  replayed.has_picture(panel, time)
    or (any download in replayed.downloads {
      download.panel == panel and is_under_way(download, time)
    })
    or (count_under_way(replayed.downloads, time) == places
      and every download in replayed.downloads { download.start != time or download.panel < panel })
}

// Whether the rule wants the panel during this stay, going by the stays before it and the pace so
// far.
spec fn is_wanted(
  panel: Int,
  at: Int,
  stays: [Stay],
  stops: [Stop],
  layout: Layout,
  rule: Rule,
) -> Bool {
  0 <= at < stays.size
    and at < stops.size
    and 0 <= panel < layout.panels.size
    and layout.edges[panel + 1] > stays[at].top
    and rule.covers(layout, stays[..at], stops[at].pace_so_far else 0, stays[at].top, panel)
}

// A rule could also use the future by passing over the panels that the reader won't get to.
spec fn skips_nothing(replayed: Timeline, stops: [Stop], plan: Plan) -> Bool {
  every at, stay in replayed.stays {
    every panel in 0..replayed.layout.panels.size {
      if is_wanted(panel, at, replayed.stays, stops, replayed.layout, plan.rule) {
        every time in stay.from..stay.to { is_in_line(panel, time, replayed, plan.places) }
      }
    }
  }
}

// No download is of a cached panel, and a panel is begun again only after it was dropped.
spec fn repeats_nothing(
  downloads: [Download],
  cached: [PanelIndex],
  layout: Layout,
  plan: Plan,
) -> Bool {
  every at, download in downloads {
    not lists(cached, download.panel) and every before in 0..at {
      earlier = downloads[before]
      if earlier.panel == download.panel {
        plan.cancels and earlier.end <= download.start and not earlier.has_every_byte(layout)
      }
    }
  }
}

// An app that cancels keeps just the downloads that its rule wants, going by the scrolling so far.
// Nothing else is cut off before the reader leaves.
spec fn drops_just_the_unwanted(replayed: Timeline, stops: [Stop], plan: Plan) -> Bool {
  every at, stay in replayed.stays {
    every download in replayed.downloads {
      is_still_wanted =
        is_wanted(download.panel, at, replayed.stays, stops, replayed.layout, plan.rule)
      is_kept = download.start < stay.to and stay.from < download.end
      is_cut_off =
        stay.from <= download.end < stay.to and not download.has_every_byte(replayed.layout)
      (if is_kept and plan.cancels { is_still_wanted })
        and if is_cut_off {
          plan.cancels and download.end == stay.from and not is_still_wanted
        }
    }
  }
}

pub fn run(script: Script, layout: Layout, plan: Plan) -> Outcome {
  proved require script.fits(layout)
  claim is_unbroken(result.timeline.stays)
  claim result.timeline.stays.map(stay => stay.top) == script.stops.map(stop => stop.top)
  claim every download in result.timeline.downloads {
    needs_no_foresight(download, result.timeline, script.stops, plan.rule)
  }

  claim skips_nothing(result.timeline, script.stops, plan)

  // The running total is just what measuring the replay would give.
  claim result.wait_ms == waiting.all_blank_ms(result.timeline)
  claim identical(result.timeline.layout, layout) and result.timeline.cached == script.cached

  // What's under way never exceeds the app's places, or together the session's speed.
  claim every time: Int {
    count_under_way(result.timeline.downloads, time) <= plan.places
  }

  claim keeps_to_speed(result.timeline.downloads, script.speed)

  claim repeats_nothing(result.timeline.downloads, script.cached, layout, plan)
  claim drops_just_the_unwanted(result.timeline, script.stops, plan)
  claim every download in result.timeline.downloads {
    download.start < download.end <= end_of(result.timeline.stays)
      and download.latency_ms == script.latency_ms
  }

  var app = App(script, layout, plan), stays = List<Stay>(), wait_ms = 0
  spec var spans = List<Span>()
  for stop in script.stops {
    invariant app.is_set_up(script, plan)

    // The stays so far are settled: the app followed its plan in them, and their waiting is
    // counted.
    invariant are_wanted(spans, stays, script.stops, layout, plan.rule)
      and app.has_followed(stays, spans, layout)
    invariant wait_ms == app.waited(stays, layout)

    spec before = app
    from = app.now()
    reach = plan.rule.reach(layout, stays, stop.pace_so_far, stop.top)
    wanted = Span { first: stop.visible.first, end: reach }
    blank_ms = app.visit(stop, wanted, layout)
    wait_ms += blank_ms
    stay = Stay { top: stop.top, from, to: app.now() }

    proof one_more_stay(before, app, stays, spans, stay, wanted, layout)
    proof one_more_wait(before, app, stays, stay, blank_ms, layout)
    stays.push(stay)
    spec spans = spans + [wanted]
  }

  // When the reader leaves, the downloads that are under way are cut off.
  spec leaving = app
  app.keep_only(Span { first: 0, end: 0 }, layout)
  proof past_stands(leaving, app, stays, spans, layout)
  spec left = app
  downloads = app.connection.into_ended()
  replayed = Timeline { layout, stays, downloads, cached: script.cached }
  proof measured_alike(left, replayed)
  proof never_too_many(left, replayed, script.stops, spans)
  proof begun_when_wanted(left, replayed, script.stops, spans)
  proof always_in_line(left, replayed, script.stops, spans)
  proof dropped_when_unwanted(left, replayed, script.stops, spans)
  Outcome { timeline: replayed, wait_ms }
}

type App {
  plan: Plan,
  connection: Connection,
  lacking: List<PanelIndex>,  // These are in order, and include those that are being fetched.
  cached: ProofOnly<List<PanelIndex>>,
}

fn App.new(script: Script, layout: Layout, plan: Plan) -> App {
  claim result.is_set_up(script, plan) and result.is_sound(layout) and result.connection.now == 0
  claim result.connection.transfers.is_empty() and result.connection.ended.is_empty()

  var is_cached = List.filled(layout.panels.size, false)
  for at, panel in script.cached {
    invariant every each, is_marked in is_cached { is_marked == lists(script.cached[..at], each) }

    is_cached[panel] = true
  }

  var lacking = List<PanelIndex>()
  for panel in 0..layout.panels.size {
    invariant is_rising(lacking) and every each in lacking { each < panel }
    invariant every each in 0..panel { lists(lacking, each) == not is_cached[each] }

    if not is_cached[panel] { lacking.push(panel) }
  }

  App {
    plan,
    connection: Connection(script.speed, script.latency_ms),
    lacking,
    cached: proof_only(script.cached),
  }
}

fn App.now(self) -> Size { @connection.now }

// Runs from the reader's scroll to this stop until they leave it. Returns how long they waited.
fn App.visit(edit self, stop: Stop, wanted: Span, layout: Layout) -> Int {
  proved require @is_sound(layout) and @is_settled() and @has_just_cut_off_nothing(layout)
  proved require layout.shows_just(stop.visible, stop.top)
  claim @is_sound(layout) and @is_settled() and @has_just_cut_off_nothing(layout)
  claim @continues(old self, layout) and old @connection.now < @connection.now
  claim 0 <= result <= @connection.now - old @connection.now
  claim every time in old @connection.now..@connection.now { @follows_plan(time, wanted, layout) }
  claim every time in old @connection.now..@connection.now {
    @is_blank(stop.top, time, layout) == (time < old @connection.now + result)
  }

  from = @now()
  limit = if stop.patience_ms is some(patience) { from + patience } else { Int.max_value() }
  if @plan.cancels { @keep_only(wanted, layout) }
  while @now() < limit and @lacks_any(stop.visible) {
    // The reader has been waiting ever since the scroll.
    invariant every time in from..@connection.now { @is_blank(stop.top, time, layout) }

    spec before = self
    proof blank_if_lacking(before, stop, layout)
    @load(wanted, limit, layout)
  }

  blank_until = @now()
  leave = min(blank_until + stop.reading_ms, limit)
  while @now() < leave {
    invariant @continues(old self, layout) and blank_until <= @connection.now
    invariant @connection.now == from or @has_just_cut_off_nothing(layout)

    // A picture never goes away, so the screen stays finished while the app loads ahead.
    invariant blank_until == limit or not @is_blank(stop.top, @connection.now, layout)

    spec before = self
    @load(wanted, leave, layout)
    proof blank_as_before(before, self, stop.top, layout)
  }

  blank_until - from
}

// Where this panel is in `lacking`, or would be.
fn App.position_of(self, panel: Int) -> Size {
  claim result <= @lacking.size
  claim if is_rising(@lacking) {
    every at, each in @lacking { (at < result) == (each < panel) }
  }

  @lacking.partition_point(each => each < panel)
}

fn App.lacks_any(self, span: Span) -> Bool {
  claim if is_rising(@lacking) {
    result == any panel in @lacking { span.has(panel) }
  }

  @lacking.get(@position_of(span.first)) is some(panel) and panel < span.end
}

// Fills the free places, and lets time pass until something changes, but not past `until`.
fn App.load(edit self, wanted: Span, until: Int, layout: Layout) {
  proved require @is_sound(layout) and @is_settled() and @is_ready_for(wanted, layout)
  proved require @connection.now < until
  claim @is_sound(layout)
    and @is_settled()
    and @is_ready_for(wanted, layout)
    and @has_just_cut_off_nothing(layout)
  claim @continues(old self, layout) and old @connection.now < @connection.now <= until
  claim every time in old @connection.now..@connection.now { @follows_plan(time, wanted, layout) }
  claim every time in old @connection.now..@connection.now {
    every panel: Int {
      @has_come(panel, time, layout) == (old self).has_come(panel, old @connection.now, layout)
    }
  }

  spec before = self
  @fill_places(wanted, layout)
  spec filled = self
  @connection.advance(until)
  spec advanced = self
  proof filling_follows_plan(before, filled, wanted, layout)
  proof advancing_changes_nothing(filled, advanced, layout)
  @take_arrivals(layout)
}

fn App.fill_places(edit self, wanted: Span, layout: Layout) {
  proved require @is_sound(layout) and @is_settled() and @cuts_off_only_to_cancel(layout)
  claim @is_sound(layout) and @adds_to(old self, wanted)
  claim every panel in @lacking {
    if wanted.has(panel) { @has_in_line(panel) }
  }

  if @connection.transfers.size >= @plan.places { return }
  first = @position_of(wanted.first)
  for at in first..@lacking.size {
    invariant every transfer in @connection.transfers {
      transfer.start < @connection.now
        or every rest in at..@lacking.size { transfer.panel < @lacking[rest] }
    }

    panel = @lacking[at]
    if panel >= wanted.end or @connection.transfers.size >= @plan.places { return }
    if not @connection.transfers.any(transfer => transfer.panel == panel) {
      @connection.begin(panel, layout.panels[panel].bytes)
    }
  }
}

fn App.take_arrivals(edit self, layout: Layout) {
  proved require @is_sound(layout)
    and @has_just_begun_nothing()
    and @has_just_cut_off_nothing(layout)
  claim @is_sound(layout) and @is_settled() and @has_just_cut_off_nothing(layout)
  claim @takes_from(old self, layout)

  while @connection.transfers.find_where(transfer => transfer.is_complete()) is some(at) {
    @end(at, layout)
  }
}

// Drops the other downloads.
fn App.keep_only(edit self, wanted: Span, layout: Layout) {
  proved require @is_sound(layout) and @is_settled() and @has_just_cut_off_nothing(layout)
  claim @is_sound(layout) and @is_settled() and @takes_from(old self, layout)
  claim every transfer in @connection.transfers { wanted.has(transfer.panel) }
  claim @has_just_cut_off_none_of(wanted, layout)

  while @connection.transfers.find_where(transfer => not wanted.has(transfer.panel)) is some(at) {
    @end(at, layout)
  }
}

fn App.end(edit self, at: Size, layout: Layout) {
  proved require @is_sound(layout) and @has_just_begun_nothing() and at < @connection.transfers.size
  claim @is_sound(layout) and @takes_from(old self, layout) and @ends(old self, at, layout)

  spec before = self
  download = @connection.end(at)
  if download.is_whole(layout) {
    position = @position_of(download.panel)
    proof removing_one(@lacking, position, download.panel)
    @lacking.remove(position)
  }

  proof ending_keeps_past(before, self, at, layout)
}
