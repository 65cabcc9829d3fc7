// One session from start to end: where the screen was at each moment, and what was downloaded.
import ./events { ByteCount, Event, PanelIndex, Position, Scroll, Time }
import ./layout { Layout }

// The arrival time of a picture that never came.
pub const no_arrival = Int.max_value()

// The screen stood at `top` from `from` until just before `to`.
pub data Stay { top: Position, from: Size, to: Size } where from < to

// A recorded or replayed download, which receives nothing for its first `latency_ms`. It has the
// fields of an `Attempt` without its limits, since a replay can last for over 24 hours, and can
// drop a download before its first byte.
pub data Download { panel: PanelIndex, start: Size, end: Size, bytes: ByteCount, latency_ms: Time }

pub fn Download.first_byte(self) -> Int { @start + @latency_ms }

pub fn Download.is_whole(self, layout: Layout) -> Bool { @bytes == layout.panels[@panel].bytes }

// What claims say for `is_whole`, so that a slip in the code can't change them too.
pub spec fn Download.has_every_byte(self, layout: Layout) -> Bool {
  layout.panels.get(@panel)?.bytes == @bytes
}

pub data Timeline {
  layout: Layout,
  stays: List<Stay>,
  downloads: List<Download>,
  cached: List<PanelIndex>,  // The panels that the app already had when the session began.

  // Where a scroll at the very end moved the screen. That's shown for no time, so it has no stay.
  final_top: Position? = none,
}

// The first stay begins at 0, and each of the others where the last one ended.
pub spec fn is_unbroken(stays: [Stay]) -> Bool {
  every at, stay in stays {
    stay.from == if at == 0 { 0 } else { stays[at - 1].to }
  }
}

// When the last of these stays ended, or 0 if there are none. The code has `duration_of`.
pub spec fn end_of(stays: [Stay]) -> Int { stays.last()?.to else 0 }

// Claims use this for any list of panels, such as the cached ones. Unlike `has`, it takes any Int.
pub spec fn lists(panels: [PanelIndex], panel: Int) -> Bool { panels.any(each => each == panel) }

pub spec fn Timeline.has_picture(self, panel: Int, time: Int) -> Bool {
  lists(@cached, panel) or @delivers(@downloads, panel, time)
}

// Whether one of these downloads had brought all of the panel by this time.
pub spec fn Timeline.delivers(self, downloads: [Download], panel: Int, time: Int) -> Bool {
  any each in downloads {
    each.panel == panel and each.end <= time and each.has_every_byte(@layout)
  }
}

// The downloads that brought all of their picture, and ended no later than the session did.
pub spec fn Timeline.deliveries(self) -> [Download] {
  @downloads.filter(each => each.has_every_byte(@layout) and each.end <= end_of(@stays))
}

spec fn scroll_in(event: Event) -> Scroll? {
  if event is :scroll(scroll) { scroll } else { none }
}

spec fn download_in(event: Event) -> Download? {
  :download(sent) = event else return none
  Download {
    panel: sent.panel,
    start: sent.start,
    end: sent.end,
    bytes: sent.bytes,
    latency_ms: sent.latency_ms,
  }
}

spec fn cached_in(event: Event) -> PanelIndex? {
  if event is :cached(panel) { panel } else { none }
}

// Whether `top` is that of the latest scroll by this time, and of several, the last in the list.
spec fn is_latest(top: Int, time: Int, scrolls: [Scroll]) -> Bool {
  (top == 0 and every scroll in scrolls { scroll.at > time }) or any at, scroll in scrolls {
    scroll.top == top and scroll.at <= time and every other_at, other in scrolls {
      other.at > time or other.at < scroll.at or (other.at == scroll.at and other_at <= at)
    }
  }
}

spec fn follows(stays: [Stay], scrolls: [Scroll]) -> Bool {
  every stay in stays {
    every time in stay.from..stay.to { is_latest(stay.top, time, scrolls) }
  }
}

// Events may be in any order. The reader is at the top of the episode until a scroll says
// otherwise.
pub fn from_events(take layout: Layout, events: [Event], end: Time) -> Timeline {
  claim is_unbroken(result.stays)
  claim identical(result.layout, old layout)

  // No download is lost or repeated, and the screen is always where the latest scroll put it.
  claim result.downloads == events.filter_map(download_in)
  claim result.cached == events.filter_map(cached_in)
  claim follows(result.stays, events.filter_map(scroll_in))
  claim if events.filter_map(scroll_in).all(scroll => scroll.at <= end) { result.duration() == end }

  // A scroll at the very end moves the screen too.
  claim is_latest(
    result.final_top else (result.stays.last()?.top else 0),
    result.duration(),
    events.filter_map(scroll_in),
  )

  // A position that's only reported again is no move, so it doesn't end a stay.
  claim every at in 1..result.stays.size { result.stays[at].top != result.stays[at - 1].top }
  claim if result.stays.last() is some(last) { result.final_top != last.top }

  var scrolls = List<Scroll>(), downloads = List<Download>(), cached = List<PanelIndex>()
  for at, event in events {
    invariant scrolls == events[..at].filter_map(scroll_in)

    match event {
      :scroll(scroll) => scrolls.push(scroll)
      :download(sent) => downloads.push(Download {
        panel: sent.panel,
        start: sent.start,
        end: sent.end,
        bytes: sent.bytes,
        latency_ms: sent.latency_ms,
      })
      :cached(panel) => cached.push(panel)
    }
  }

  // The sort is stable, so of two scrolls in one millisecond, the one that was sent later wins.
  spec as_sent = scrolls
  scrolls.sort_by_int(scroll => scroll.at)
  var stays = List<Stay>(), top: Position = 0
  for at, scroll in scrolls {
    invariant follows(stays, scrolls)
    invariant top == if at == 0 { 0 } else { scrolls[at - 1].top }
    invariant end_of(stays) == if at == 0 { 0 } else { scrolls[at - 1].at }

    stay_until(edit stays, top, scroll.at)
    top = scroll.top
  }

  prove every time in end_of(stays)..end { is_latest(top, time, scrolls) }
  stay_until(edit stays, top, end)
  prove every stay in stays {
    every time in stay.from..stay.to {
      if is_latest(stay.top, time, scrolls) { is_latest(stay.top, time, as_sent) }
    }
  }

  prove is_latest(top, end_of(stays), as_sent)
  final_top: Position? = if stays.last()?.top == top { none } else { top }
  Timeline { layout, stays, downloads, cached, final_top }
}

// A position that's reported again lengthens its stay, so results don't depend on how often an idle
// app reports.
fn stay_until(edit stays: List<Stay>, top: Position, to: Size) {
  claim if is_unbroken(old stays) { is_unbroken(stays) }

  from = duration_of(stays)
  if to <= from { return }
  if stays.last()?.top == top {
    stays[stays.size - 1].to = to
  } else {
    stays.push(Stay { top, from, to })
  }
}

fn duration_of(stays: [Stay]) -> Size { stays.last()?.to else 0 }

pub fn Timeline.duration(self) -> Size { duration_of(@stays) }

// How far down the scroll that ended this stay went, or none if the reader left without one.
pub fn Timeline.scroll_after(self, at: Size) -> Int? {
  next_top = @stays.get(at + 1)?.top else try @final_top
  next_top - @stays[at].top
}

// When each panel's picture was first there to show.
pub fn Timeline.arrivals(self) -> List<Int> {
  claim result.size == @layout.panels.size
  claim every panel in 0..result.size {
    every time: Size { (result[panel] <= time) == @has_picture(panel, time) }
  }

  var times = List.filled(@layout.panels.size, no_arrival)
  for cached in @cached { times[cached] = 0 }

  for at, download in @downloads {
    invariant every panel in 0..times.size {
      every time: Size {
        (times[panel] <= time)
          == (lists(@cached, panel) or @delivers(@downloads[..at], panel, time))
      }
    }

    if download.is_whole(@layout) {
      times[download.panel] = min(times[download.panel], download.end)
    }
  }

  times
}
