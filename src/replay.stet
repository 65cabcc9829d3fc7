// Plays a session again under a loading rule. Whenever the app has a free place, it begins the
// topmost picture that its rule wants, and it finishes each one unless its plan is to cancel.
import ./connection { Connection }
import ./estimates { Rate }
import ./events { PanelIndex, Time }
import ./layout { Layout, Span }
import ./loading { Places, Plan, Rule }
import ./reader { Stop }
import ./timeline { Download, Stay, Timeline, is_unbroken }
import ./waiting

// What stays the same whichever rule is tried. A rule never gets to see this.
pub data Script { stops: List<Stop>, cached: List<PanelIndex>, speed: Rate, latency_ms: Time }

// Each stop keeps the panels that its screen shows, so a script is only right for some layouts.
pub spec fn Script.fits(self, layout: Layout) -> Bool {
  every stop in @stops { layout.shows_just(stop.visible, stop.top) }
}

// Returns none if the session downloaded nothing, since its speed is then unknown.
pub fn script_of(recorded: Timeline) -> Script? {
  claim if result is some(script) { script.fits(recorded.layout) }
  claim if result is some(script) {
    script.stops == reader.stops(recorded)
      and every panel: PanelIndex { script.cached.has(panel) == recorded.cached.has(panel) }
  }

  speed = try estimates.speed(recorded)
  cached = Set.of(recorded.cached).keys()
  Script { stops: reader.stops(recorded), cached, speed, latency_ms: estimates.latency(recorded) }
}

// Once a whole picture has come by a session's end, no download that was cut off or ended later
// changes its script, which is all that a replay knows of it besides the layout.
pub proof fn script_ignores_unfinished(one: Timeline, other: Timeline) {
  require identical(one, Timeline { ..other, downloads: one.downloads }) and is_unbroken(one.stays)
  require one.finished() == other.finished() and not one.finished().is_empty()
  require estimates.pace(one) returns _, estimates.pace(other) returns _
  claim if script_of(one) returns first and script_of(other) returns second { first == second }

  // The other downloads bring no picture while the reader is there, so the blanks are the same.
  prove every panel: Int, time: Int {
    if time <= (one.stays.last()?.to else 0) {
      one.has_picture(panel, time) == other.has_picture(panel, time)
    }
  }

  prove one.stays.map(stay => waiting.blank_ms(one, stay))
    == other.stays.map(stay => waiting.blank_ms(other, stay))
}

// The replayed session is a timeline like a recorded one, and is measured by the same code. The
// wait is also added up along the way, which is much faster than measuring it.
pub data Outcome { timeline: Timeline, wait_ms: Int }

// Whether the rule asks for this panel when it's told only where the screen was as the download
// began, and the stays that were over by then.
spec fn needs_no_foresight(download: Download, stays: [Stay], layout: Layout, rule: Rule) -> Bool {
  download.panel < layout.panels.size and any at, stay in stays {
    stay.from <= download.start < stay.to
      and layout.edges[download.panel + 1] > stay.top
      and rule.covers(layout, stays[..at], stay.top, download.panel)
  }
}

spec fn is_under_way(download: Download, time: Int) -> Bool {
  download.start <= time < download.end
}

spec fn count_under_way(downloads: [Download], time: Int) -> Int {
  downloads.count(download => is_under_way(download, time))
}

// Whether the app has the panel or is fetching it, or else has filled all of its places with
// downloads that began earlier or are higher up.
spec fn is_in_line(panel: Int, time: Int, replayed: Timeline, places: Places) -> Bool {
  replayed.has_picture(panel, time)
    or (any download in replayed.downloads {
      download.panel == panel and is_under_way(download, time)
    })
    or (count_under_way(replayed.downloads, time) == places
      and every download in replayed.downloads { download.start != time or download.panel < panel })
}

// Whether the rule wants the panel during this stay, going by the stays before it.
spec fn is_wanted(panel: Int, at: Int, stays: [Stay], layout: Layout, rule: Rule) -> Bool {
  0 <= at < stays.size
    and 0 <= panel < layout.panels.size
    and layout.edges[panel + 1] > stays[at].top
    and rule.covers(layout, stays[..at], stays[at].top, panel)
}

// A rule could also use the future by passing over the panels that the reader won't get to.
spec fn skips_nothing(replayed: Timeline, plan: Plan) -> Bool {
  every at, stay in replayed.stays {
    every panel in 0..replayed.layout.panels.size {
      if is_wanted(panel, at, replayed.stays, replayed.layout, plan.rule) {
        every time in stay.from..stay.to { is_in_line(panel, time, replayed, plan.places) }
      }
    }
  }
}

spec fn lists(panels: [PanelIndex], panel: Int) -> Bool { panels.any(each => each == panel) }

spec fn is_whole(download: Download, layout: Layout) -> Bool {
  layout.panels.get(download.panel)?.bytes == download.bytes
}

// No download is of a cached panel, and a panel is begun again only after it was dropped.
spec fn repeats_nothing(replayed: Timeline, plan: Plan) -> Bool {
  every at, download in replayed.downloads {
    not lists(replayed.cached, download.panel) and every earlier in replayed.downloads[..at] {
      if earlier.panel == download.panel {
        plan.cancels and earlier.end <= download.start and not is_whole(earlier, replayed.layout)
      }
    }
  }
}

// An app that cancels keeps just the downloads that its rule wants, going by the scrolling so far.
// Nothing else is cut off before the reader leaves.
spec fn drops_just_the_unwanted(replayed: Timeline, plan: Plan) -> Bool {
  every at, stay in replayed.stays {
    every download in replayed.downloads {
      is_still_wanted = is_wanted(download.panel, at, replayed.stays, replayed.layout, plan.rule)
      is_kept = download.start < stay.to and stay.from < download.end
      is_cut_off = stay.from <= download.end < stay.to and not is_whole(download, replayed.layout)
      (if is_kept and plan.cancels { is_still_wanted })
        and if is_cut_off {
          plan.cancels and download.end == stay.from and not is_still_wanted
        }
    }
  }
}

pub fn run(script: Script, layout: Layout, plan: Plan) -> Outcome {
  proved require script.fits(layout)
  claim is_unbroken(result.timeline.stays)
  claim result.timeline.stays.map(stay => stay.top) == script.stops.map(stop => stop.top)
  claim every download in result.timeline.downloads {
    needs_no_foresight(download, result.timeline.stays, layout, plan.rule)
  }

  claim skips_nothing(result.timeline, plan)

  // The running total is just what measuring the replay would give.
  claim result.wait_ms == waiting.all_blank_ms(result.timeline)
  claim identical(result.timeline.layout, layout) and result.timeline.cached == script.cached
  claim every time: Int {
    count_under_way(result.timeline.downloads, time) <= plan.places
  }

  claim repeats_nothing(result.timeline, plan)
  claim drops_just_the_unwanted(result.timeline, plan)

  var app = App(script, layout), stays = List<Stay>(), wait_ms = 0
  for stop in script.stops {
    from = app.now()
    wanted = Span { first: stop.visible.first, end: plan.rule.reach(layout, stays, stop.top) }
    limit = if stop.patience_ms is some(patience) { from + patience } else { Int.max_value() }

    if plan.cancels { app.keep_only(wanted, layout) }
    while app.now() < limit and app.lacks_any(stop.visible) {
      app.load(layout, plan, wanted, limit)
    }

    wait_ms += app.now() - from
    leave = min(app.now() + stop.reading_ms, limit)
    while app.now() < leave { app.load(layout, plan, wanted, leave) }

    stays.push(Stay { top: stop.top, from, to: leave })
  }

  // When the reader leaves, the downloads that are under way are cut off.
  app.keep_only(Span { first: 0, end: 0 }, layout)
  downloads = app.connection.into_ended()
  replayed = Timeline { layout, stays, downloads, cached: script.cached }
  Outcome { timeline: replayed, wait_ms }
}

type App {
  connection: Connection,
  lacking: List<PanelIndex>,  // These are in order, and include those that are being fetched.
}

fn App.new(script: Script, layout: Layout) -> App {
  var is_cached = List.filled(layout.panels.size, false)
  for panel in script.cached { is_cached[panel] = true }

  var lacking = List<PanelIndex>()
  for panel in 0..layout.panels.size {
    if not is_cached[panel] { lacking.push(panel) }
  }

  App { connection: Connection(script.speed, script.latency_ms), lacking }
}

fn App.now(self) -> Size { @connection.now }

// Where this panel is in `lacking`, or would be.
fn App.position_of(self, panel: Int) -> Size { @lacking.partition_point(each => each < panel) }

fn App.lacks_any(self, span: Span) -> Bool {
  @lacking.get(@position_of(span.first)) is some(panel) and panel < span.end
}

// Fills the free places, and lets time pass until something changes, but not past `until`.
fn App.load(edit self, layout: Layout, plan: Plan, wanted: Span, until: Int) {
  @fill_places(layout, plan.places, wanted)
  @connection.advance(until)
  while @connection.transfers.find_where(transfer => transfer.is_complete()) is some(at) {
    @end(at, layout)
  }
}

fn App.fill_places(edit self, layout: Layout, places: Places, wanted: Span) {
  if @connection.transfers.size >= places { return }
  for at in @position_of(wanted.first)..@lacking.size {
    panel = @lacking[at]
    if panel >= wanted.end or @connection.transfers.size >= places { return }
    if not @connection.transfers.any(transfer => transfer.panel == panel) {
      @connection.begin(panel, layout.panels[panel].bytes)
    }
  }
}

fn App.keep_only(edit self, wanted: Span, layout: Layout) {
  while @connection.transfers.find_where(transfer => not wanted.has(transfer.panel)) is some(at) {
    @end(at, layout)
  }
}

fn App.end(edit self, at: Size, layout: Layout) {
  download = @connection.end(at)
  if download.bytes == layout.panels[download.panel].bytes {
    @lacking.remove(@position_of(download.panel))
  }
}
