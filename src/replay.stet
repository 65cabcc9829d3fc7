// Plays a session again under a loading rule. The app fetches one picture at a time at the
// session's speed, always the topmost one that its rule wants, and finishes each one that it
// begins.
part proofs/replay

import ./estimates { Rate }
import ./events { PanelIndex, Time }
import ./layout { Layout, Span }
import ./loading { Rule }
import ./reader { Stop }
import ./timeline { Download, Stay, Timeline, is_unbroken }
import ./waiting

// What stays the same whichever rule is tried. A rule never gets to see this.
pub data Script { stops: List<Stop>, cached: List<PanelIndex>, speed: Rate, latency_ms: Time }

// Each stop keeps the panels that its screen shows, so a script is only right for some layouts.
pub spec fn Script.fits(self, layout: Layout) -> Bool {
  every stop in @stops { layout.shows_just(stop.visible, stop.top) }
}

// Returns none if the session downloaded nothing, since its speed is then unknown.
pub fn script_of(recorded: Timeline) -> Script? {
  claim if result is some(script) { script.fits(recorded.layout) }
  claim if result is some(script) {
    script.stops == reader.stops(recorded)
      and every panel: PanelIndex { script.cached.has(panel) == recorded.cached.has(panel) }
  }

  speed = try estimates.speed(recorded)
  cached = Set.of(recorded.cached).keys()
  Script { stops: reader.stops(recorded), cached, speed, latency_ms: estimates.latency(recorded) }
}

// Once a whole picture has come by a session's end, no download that was cut off or ended later
// changes its script, which is all that a replay knows of it besides the layout.
pub proof fn script_ignores_unfinished(one: Timeline, other: Timeline) {
  require identical(one, Timeline { ..other, downloads: one.downloads }) and is_unbroken(one.stays)
  require one.finished() == other.finished() and not one.finished().is_empty()
  require estimates.pace(one) returns _, estimates.pace(other) returns _
  claim if script_of(one) returns first and script_of(other) returns second { first == second }

  // The other downloads bring no picture while the reader is there, so the blanks are the same.
  prove every panel: Int, time: Int {
    if time <= (one.stays.last()?.to else 0) {
      one.has_picture(panel, time) == other.has_picture(panel, time)
    }
  }

  prove one.stays.map(stay => waiting.blank_ms(one, stay))
    == other.stays.map(stay => waiting.blank_ms(other, stay))
}

// The replayed session is a timeline like a recorded one, and is measured by the same code. The
// wait is also added up along the way, which is much faster than measuring it.
pub data Outcome { timeline: Timeline, wait_ms: Int }

// Whether the rule asks for this panel when it's told only where the screen was as the download
// began, and the stays that were over by then.
spec fn needs_no_foresight(download: Download, stays: [Stay], layout: Layout, rule: Rule) -> Bool {
  download.panel < layout.panels.size and any at, stay in stays {
    stay.from <= download.start < stay.to
      and layout.edges[download.panel + 1] > stay.top
      and rule.covers(layout, stays[..at], stay.top, download.panel)
  }
}

// Whether the app has the panel or has asked for it by this time, or else is busy with a download
// that began earlier or is higher up.
spec fn is_in_line(panel: Int, time: Int, downloads: [Download], cached: [PanelIndex]) -> Bool {
  lists(cached, panel) or any download in downloads {
    download.start <= time
      and (download.panel == panel
        or (time < download.end and (download.start < time or download.panel < panel)))
  }
}

// A rule could also use the future by passing over the panels that the reader won't get to.
spec fn skips_nothing(
  downloads: [Download],
  cached: [PanelIndex],
  stays: [Stay],
  layout: Layout,
  rule: Rule,
) -> Bool {
  every at, stay in stays {
    every panel in 0..layout.panels.size {
      if layout.edges[panel + 1] > stay.top and rule.covers(layout, stays[..at], stay.top, panel) {
        every time in stay.from..stay.to { is_in_line(panel, time, downloads, cached) }
      }
    }
  }
}

spec fn lists(panels: [PanelIndex], panel: Int) -> Bool { panels.any(each => each == panel) }

// Each download is over before the next begins, and is of a panel that the app hasn't had.
spec fn fetches_singly(downloads: [Download], cached: [PanelIndex]) -> Bool {
  every at, download in downloads {
    not lists(cached, download.panel) and every before in 0..at {
      downloads[before].end <= download.start and downloads[before].panel != download.panel
    }
  }
}

pub fn run(script: Script, layout: Layout, rule: Rule) -> Outcome {
  proved require script.fits(layout)
  claim is_unbroken(result.timeline.stays)
  claim result.timeline.stays.map(stay => stay.top) == script.stops.map(stop => stop.top)
  claim every download in result.timeline.downloads {
    needs_no_foresight(download, result.timeline.stays, layout, rule)
  }

  claim skips_nothing(result.timeline.downloads, script.cached, result.timeline.stays, layout, rule)

  // The running total is just what measuring the replay would give.
  claim result.wait_ms == waiting.all_blank_ms(result.timeline)
  claim identical(result.timeline.layout, layout) and result.timeline.cached == script.cached
  claim fetches_singly(result.timeline.downloads, script.cached)

  var link = Link(script, layout), stays = List<Stay>(), wait_ms = 0
  for stop in script.stops {
    invariant is_unbroken(stays)
    invariant every download in link.downloads { needs_no_foresight(download, stays, layout, rule) }
    invariant link.is_sound(layout, script.cached)

    // The stays so far are settled: their downloads have all begun, and their waiting is counted.
    invariant skips_nothing(link.downloads, script.cached, stays, layout, rule)
    invariant every download in link.downloads { download.start < (stays.last()?.to else 0) }
    invariant wait_ms == waited(stays, link.downloads, script.cached, layout)

    now = stays.last()?.to else 0
    wanted = Span { first: stop.visible.first, end: rule.reach(layout, stays, stop.top) }
    limit = if stop.patience_ms is some(patience) { now + patience } else { Int.max_value() }

    spec earlier = link.downloads
    spec before = link
    link.load(layout, stop.visible, now, limit)
    spec shown = link
    blank_until = min(max(link.ready_time(stop.visible), now), limit)
    leave = min(blank_until + stop.reading_ms, limit)
    link.load(layout, wanted, now, leave)

    wait_ms += blank_until - now
    spec past = stays
    stays.push(Stay { top: stop.top, from: now, to: leave })

    // The rule was told just the earlier stays, and each new download began during this one.
    prove every download in link.downloads[earlier.size..] {
      now <= download.start < leave and wanted.first <= download.panel < wanted.end
    }

    proof one_more_stay(earlier, link.downloads, past, stays[past.size], layout, rule)
    proof in_line_throughout(before, shown, link, script.cached, stop.visible, wanted, now, leave)
    proof one_more_line(
      earlier,
      link.downloads,
      script.cached,
      past,
      stays[past.size],
      layout,
      rule,
    )

    proof blank_while_loading(earlier, shown, script.cached, layout, stop, now, limit, blank_until)
    proof one_more_wait(
      earlier,
      shown.downloads,
      link.downloads,
      script.cached,
      layout,
      past,
      stays[past.size],
      blank_until,
    )
  }

  spec begun = link.downloads
  downloads = link.hang_up(stays.last()?.to else 0)
  replayed = Timeline { layout, stays, downloads, cached: script.cached }
  proof measured_alike(replayed, begun)
  proof still_in_line(replayed, begun, rule)
  Outcome { timeline: replayed, wait_ms }
}

// The app's connection. Its last download may still be under way.
type Link {
  speed: Rate,
  latency_ms: Time,
  unrequested: List<PanelIndex>,  // These are in order.
  downloads: List<Download> = [],
}

fn Link.new(script: Script, layout: Layout) -> Link {
  claim result.downloads.is_empty() and result.is_sound(layout, script.cached)

  var is_cached = List.filled(layout.panels.size, false)
  for at, panel in script.cached {
    invariant every each, is_marked in is_cached { is_marked == lists(script.cached[..at], each) }

    is_cached[panel] = true
  }

  var unrequested = List<PanelIndex>()
  for panel in 0..layout.panels.size {
    invariant is_rising(unrequested) and every each in unrequested { each < panel }

    if not is_cached[panel] { unrequested.push(panel) }
  }

  Link { speed: script.speed, latency_ms: script.latency_ms, unrequested }
}

spec fn Link.free_at(self) -> Int { @downloads.last()?.end else 0 }

// Finds the topmost of these panels in `unrequested`.
fn Link.find_unrequested(self, span: Span) -> Size? {
  claim if result is some(at) {
    at < @unrequested.size and span.first <= @unrequested[at] < span.end
  }

  claim if is_rising(@unrequested) { (result is none) == @has_requested(span) }
  claim if is_rising(@unrequested) and result is some(at) {
    every panel in @unrequested { panel < span.first or panel >= @unrequested[at] }
  }

  at = @unrequested.partition_point(panel => panel < span.first)
  if @unrequested.get(at) is some(panel) and panel < span.end { at } else { none }
}

// Begins as many of the wanted downloads as there's time to begin from `now` until before `until`.
fn Link.load(edit self, layout: Layout, wanted: Span, now: Size, until: Int) {
  claim @downloads.starts_with(old @downloads)
  claim every download in @downloads[old @downloads.size..] {
    now <= download.start < until and wanted.first <= download.panel < wanted.end
  }

  claim every download in @downloads[old @downloads.size..] {
    download.start < download.end <= @free_at()
  }

  claim every download in @downloads[old @downloads.size..] {
    download.start >= (old self).free_at()
  }

  claim if is_rising(old @unrequested) { max(@free_at(), now) >= until or @has_requested(wanted) }
  claim every cached: List<PanelIndex> {
    if (old self).is_sound(layout, cached) { @is_sound(layout, cached) }
  }

  claim @is_busy(old @downloads.size, max((old self).free_at(), now))
  claim every cached: List<PanelIndex> {
    if (old self).is_sound(layout, cached) and wanted.end <= layout.panels.size {
      @has_in_line(wanted, max((old self).free_at(), now), until, cached)
    }
  }

  loop {
    invariant if is_rising(old @unrequested) { is_rising(@unrequested) }
    invariant @is_busy(old @downloads.size, max((old self).free_at(), now))
    invariant every cached: List<PanelIndex> {
      if (old self).is_sound(layout, cached) and wanted.end <= layout.panels.size {
        @is_sound(layout, cached)
          and @has_in_line(wanted, max((old self).free_at(), now), @free_at(), cached)
      }
    }

    start = max(@downloads.last()?.end else 0, now)
    if start >= until { return }
    panel = @unrequested.remove(@find_unrequested(wanted) else return)
    bytes = layout.panels[panel].bytes
    @downloads.push(Download {
      panel,
      start,
      end: start + @latency_ms + (bytes * 1000).ceil_div(@speed),
      bytes,
      latency_ms: @latency_ms,
    })
  }
}

// When these panels will all have arrived, or some time in the past if they have. Call `load` for
// them first. After that, the last download is the only one that they can be waiting for.
fn Link.ready_time(self, span: Span) -> Int {
  if @find_unrequested(span) is not none { return timeline.no_arrival }
  if @downloads.last() is some(last) and span.first <= last.panel < span.end { last.end } else { 0 }
}

// When the reader leaves, a download that's under way is cut off, with the bytes that it has so
// far.
fn Link.hang_up(take self, now: Size) -> List<Download> {
  claim is_cut_at(now, result, old @downloads)

  var downloads = take @downloads
  if downloads.last() is some(last) and last.end > now {
    bytes = max(now - last.first_byte(), 0) * @speed / 1000
    downloads[downloads.size - 1] = Download { ..last, end: now, bytes }
  }

  downloads
}
