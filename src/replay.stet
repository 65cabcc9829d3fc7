// Plays a session again under a loading rule. The app fetches one picture at a time at the
// session's speed, always the topmost one that its rule wants, and finishes each one that it
// begins.
import ./estimates { Rate }
import ./events { PanelIndex }
import ./layout { Layout, Span }
import ./loading { Rule }
import ./reader { Stop }
import ./timeline { Download, Stay, Timeline, is_unbroken }

// What stays the same whichever rule is tried. A rule never gets to see this.
pub data Script { stops: List<Stop>, cached: List<PanelIndex>, speed: Rate }

// Returns none if the session downloaded nothing, since its speed is then unknown.
pub fn script_of(recorded: Timeline) -> Script? {
  speed = try estimates.speed(recorded)
  Script { stops: reader.stops(recorded), cached: Set.of(recorded.cached).keys(), speed }
}

// The replayed session is a timeline like a recorded one, and is measured by the same code. The
// wait is also added up along the way, which is much faster than measuring it.
pub data Outcome { timeline: Timeline, wait_ms: Int }

// Whether the rule asks for this panel when it's told only where the screen was as the download
// began, and the stays that were over by then.
spec fn needs_no_foresight(download: Download, stays: [Stay], layout: Layout, rule: Rule) -> Bool {
  any at, stay in stays {
    stay.from <= download.start < stay.to
      and download.panel < rule.reach(layout, stays[..at], stay.top)
  }
}

pub fn run(script: Script, layout: Layout, rule: Rule) -> Outcome {
  claim is_unbroken(result.timeline.stays)
  claim if script.stops.all(stop => stop.visible == layout.visible(stop.top)) {
    every download in result.timeline.downloads {
      needs_no_foresight(download, result.timeline.stays, layout, rule)
    }
  }

  var link = Link(script, layout), stays = List<Stay>(), wait_ms = 0
  for stop in script.stops {
    now = stays.last()?.to else 0
    wanted = Span { first: stop.visible.first, end: rule.reach(layout, stays, stop.top) }
    limit = if stop.patience_ms is some(patience) { now + patience } else { Int.max_value() }

    spec earlier = link.downloads
    link.load(layout, stop.visible, now, limit)
    blank_until = min(max(link.ready_time(stop.visible), now), limit)
    leave = min(blank_until + stop.reading_ms, limit)
    link.load(layout, wanted, now, leave)

    wait_ms += blank_until - now
    spec past = stays
    stays.push(Stay { top: stop.top, from: now, to: leave })

    // The rule was told just the earlier stays, and each new download began during this one.
    prove identical(stays[..past.size], past)
    prove every download in link.downloads[earlier.size..] {
      stays[past.size].from <= download.start < stays[past.size].to
        and download.panel < max(stop.visible.end, wanted.end)
    }
  }

  downloads = link.hang_up(stays.last()?.to else 0)
  Outcome { timeline: Timeline { layout, stays, downloads, cached: script.cached }, wait_ms }
}

// The app's connection. Its last download may still be under way.
type Link {
  speed: Rate,
  unrequested: List<PanelIndex>,  // These are in order.
  downloads: List<Download> = [],
}

fn Link.new(script: Script, layout: Layout) -> Link {
  claim result.downloads.is_empty()

  var is_cached = List.filled(layout.panels.size, false)
  for panel in script.cached { is_cached[panel] = true }

  var unrequested = List<PanelIndex>()
  for panel in 0..layout.panels.size {
    if not is_cached[panel] { unrequested.push(panel) }
  }

  Link { speed: script.speed, unrequested }
}

// Finds the topmost of these panels in `unrequested`.
fn Link.find_unrequested(self, span: Span) -> Size? {
  at = @unrequested.partition_point(panel => panel < span.first)
  if @unrequested.get(at) is some(panel) and panel < span.end { at } else { none }
}

// Begins as many of the wanted downloads as there's time to begin from `now` until before `until`.
fn Link.load(edit self, layout: Layout, wanted: Span, now: Size, until: Int) {
  claim @downloads.starts_with(old @downloads)
  claim every download in @downloads[old @downloads.size..] {
    now <= download.start < until and wanted.first <= download.panel < wanted.end
  }

  loop {
    start = max(@downloads.last()?.end else 0, now)
    if start >= until { return }
    panel = @unrequested.remove(@find_unrequested(wanted) else return)
    bytes = layout.panels[panel].bytes
    @downloads.push(Download { panel, start, end: start + (bytes * 1000).ceil_div(@speed), bytes })
  }
}

// When these panels will all have arrived, or some time in the past if they have. Call `load` for
// them first. After that, the last download is the only one that they can be waiting for.
fn Link.ready_time(self, span: Span) -> Int {
  if @find_unrequested(span) is not none { return timeline.no_arrival }
  if @downloads.last() is some(last) and span.first <= last.panel < span.end { last.end } else { 0 }
}

// When the reader leaves, a download that's under way is cut off, with the bytes that it has so
// far.
fn Link.hang_up(take self, now: Size) -> List<Download> {
  var downloads = take @downloads
  if downloads.last() is some(last) and last.end > now {
    bytes = (now - last.start) * @speed / 1000
    downloads[downloads.size - 1] = Download { ..last, end: now, bytes }
  }

  downloads
}
