// Why a replay has no foresight, and why its running total of waiting is right.
part of replay

// The downloads that began earlier are still explained by the same stays, and the new ones by this.
proof fn one_more_stay(
  earlier: [Download],
  downloads: [Download],
  past: [Stay],
  stay: Stay,
  layout: Layout,
  rule: Rule,
) {
  require downloads.starts_with(earlier)
  require every download in earlier { needs_no_foresight(download, past, layout, rule) }
  require every download in downloads[earlier.size..] {
    stay.from <= download.start < stay.to
      and download.panel < layout.panels.size
      and layout.edges[download.panel + 1] > stay.top
      and rule.covers(layout, past, stay.top, download.panel)
  }

  claim every download in downloads { needs_no_foresight(download, past + [stay], layout, rule) }
}

// ## The connection

spec fn is_rising(panels: [PanelIndex]) -> Bool {
  every at, panel in panels {
    every before in 0..at { panels[before] < panel }
  }
}

spec fn are_whole(downloads: [Download], layout: Layout) -> Bool {
  every download in downloads {
    download.start < download.end and layout.panels.get(download.panel)?.bytes == download.bytes
  }
}

// Each panel is just one of cached, requested and unrequested.
spec fn Link.is_sound(self, layout: Layout, cached: [PanelIndex]) -> Bool {
  is_rising(@unrequested)
    and are_whole(@downloads, layout)
    and fetches_singly(@downloads, cached)
    and (every panel in @unrequested {
      not lists(cached, panel) and every download in @downloads { download.panel != panel }
    })
    and every panel in 0..layout.panels.size {
      lists(@unrequested, panel)
        or lists(cached, panel)
        or any download in @downloads { download.panel == panel }
    }
}

spec fn Link.has_requested(self, span: Span) -> Bool {
  every panel in @unrequested { panel < span.first or panel >= span.end }
}

// The same downloads, except that the last one may have been stopped at `now`.
spec fn is_cut_at(now: Int, downloads: [Download], begun: [Download]) -> Bool {
  downloads.size == begun.size and every at, download in downloads {
    download == begun[at]
      or (download.panel == begun[at].panel
        and download.start == begun[at].start
        and download.end == now
        and now < begun[at].end)
  }
}

// ## Skipping nothing

// From this time until the connection is free, it's running a download after the first `skipped`.
spec fn Link.is_busy(self, skipped: Int, from: Int) -> Bool {
  every time in from..@free_at() {
    any at, download in @downloads { at >= skipped and download.start <= time < download.end }
  }
}

spec fn Link.has_in_line(self, span: Span, from: Int, to: Int, cached: [PanelIndex]) -> Bool {
  every panel in span.first..span.end {
    every time in from..to { is_in_line(panel, time, @downloads, cached) }
  }
}

// A stay begins with what's left of an earlier download. Then come the panels on screen, which are
// above the others that the rule wants, and then those others.
proof fn in_line_throughout(
  before: Link,
  shown: Link,
  link: Link,
  cached: [PanelIndex],
  visible: Span,
  wanted: Span,
  now: Size,
  leave: Int,
) {
  require visible.first == wanted.first
  require shown.downloads.starts_with(before.downloads)
  require link.downloads.starts_with(shown.downloads)
  require every download in before.downloads { download.start < now }
  require every download in shown.downloads[before.downloads.size..] {
    download.panel < visible.end
  }

  require shown.is_busy(before.downloads.size, max(before.free_at(), now))
  require shown.has_in_line(visible, max(before.free_at(), now), leave, cached)
  require link.has_in_line(wanted, max(shown.free_at(), now), leave, cached)
  claim link.has_in_line(wanted, now, leave, cached)
}

proof fn one_more_line(
  earlier: [Download],
  downloads: [Download],
  cached: [PanelIndex],
  past: [Stay],
  stay: Stay,
  layout: Layout,
  rule: Rule,
) {
  require downloads.starts_with(earlier) and skips_nothing(earlier, cached, past, layout, rule)
  require every panel in 0..layout.panels.size {
    if layout.edges[panel + 1] > stay.top and rule.covers(layout, past, stay.top, panel) {
      every time in stay.from..stay.to { is_in_line(panel, time, downloads, cached) }
    }
  }

  claim skips_nothing(downloads, cached, past + [stay], layout, rule)
}

// A download that's cut off still ran until the reader left.
proof fn still_in_line(replayed: Timeline, begun: [Download], rule: Rule) {
  require is_unbroken(replayed.stays)
  require is_cut_at(replayed.stays.last()?.to else 0, replayed.downloads, begun)
  require skips_nothing(begun, replayed.cached, replayed.stays, replayed.layout, rule)
  claim skips_nothing(replayed.downloads, replayed.cached, replayed.stays, replayed.layout, rule)
}

// ## Waiting
// While a replay runs, every download is whole, so these needn't look at its bytes.

spec fn has_come(panel: Int, time: Int, downloads: [Download], cached: [PanelIndex]) -> Bool {
  lists(cached, panel)
    or any download in downloads { download.panel == panel and download.end <= time }
}

spec fn lacks(
  top: Int,
  time: Int,
  downloads: [Download],
  cached: [PanelIndex],
  layout: Layout,
) -> Bool {
  any panel in 0..layout.panels.size {
    layout.shows(panel, top) and not has_come(panel, time, downloads, cached)
  }
}

spec fn waited_in(stay: Stay, downloads: [Download], cached: [PanelIndex], layout: Layout) -> Int {
  range_list(stay.from, stay.to).count(time => lacks(stay.top, time, downloads, cached, layout))
}

spec fn waited(stays: [Stay], downloads: [Download], cached: [PanelIndex], layout: Layout) -> Int {
  stays.sum(stay => waited_in(stay, downloads, cached, layout))
}

// Once the app has asked for what's on screen, it's blank until just when `ready_time` says.
proof fn blank_while_loading(
  earlier: [Download],
  link: Link,
  cached: [PanelIndex],
  layout: Layout,
  stop: Stop,
  now: Int,
  limit: Int,
  until: Int,
) {
  require link.is_sound(layout, cached) and layout.shows_just(stop.visible, stop.top)
  require link.downloads.starts_with(earlier) and 0 <= now < limit
  require every download in earlier { download.start < now }
  require every download in link.downloads[earlier.size..] {
    stop.visible.first <= download.panel < stop.visible.end
  }

  require if not link.has_requested(stop.visible) {
    until == limit and link.free_at() >= limit
  } else if link.downloads.last() is some(last)
      and stop.visible.first <= last.panel < stop.visible.end {
    until == min(max(last.end, now), limit)
  } else {
    until == now
  }

  claim every time in now..limit {
    lacks(stop.top, time, link.downloads, cached, layout) == (time < until)
  }

  // This is why `ready_time` only looks at the last download. If that isn't of a panel on screen,
  // none was begun during this stay, and all the others were over before it began.
  prove every download in link.downloads {
    download.end <= now
      or (link.downloads.last() is some(last)
        and (download == last or (layout.shows(last.panel, stop.top) and download.end <= last.end)))
  }
}

proof fn stays_end_in_order(stays: [Stay]) {
  require is_unbroken(stays)
  claim every stay in stays { stay.to <= (stays.last()?.to else 0) }
}

// What's requested during a stay comes too late to change the earlier ones, and what's loaded ahead
// comes after this one's blank has ended. `shown` is the downloads before it began to load ahead.
proof fn one_more_wait(
  earlier: [Download],
  shown: [Download],
  downloads: [Download],
  cached: [PanelIndex],
  layout: Layout,
  past: [Stay],
  stay: Stay,
  until: Int,
) {
  require is_unbroken(past)
    and stay.from == (past.last()?.to else 0)
    and stay.from <= until <= stay.to
  require downloads.starts_with(earlier) and downloads.starts_with(shown)
  require every download in downloads[earlier.size..] { stay.from < download.end }
  require every download in downloads[shown.size..] { until < download.end }
  require every time in stay.from..stay.to {
    lacks(stay.top, time, shown, cached, layout) == (time < until)
  }

  claim waited(past + [stay], downloads, cached, layout)
    == waited(past, earlier, cached, layout) + until - stay.from

  prove every each in past {
    waited_in(each, downloads, cached, layout) == waited_in(each, earlier, cached, layout)
  } by {
    prove every time in each.from..each.to {
      lacks(each.top, time, downloads, cached, layout)
        == lacks(each.top, time, earlier, cached, layout)
    }
  }

  waiting.count_of_beginning(
    stay.from,
    until,
    stay.to,
    time => lacks(stay.top, time, downloads, cached, layout),
  )
}

// Cutting off the last download changes nothing about the time before the reader left.
proof fn measured_alike(replayed: Timeline, begun: [Download]) {
  require is_unbroken(replayed.stays) and are_whole(begun, replayed.layout)
  require is_cut_at(replayed.stays.last()?.to else 0, replayed.downloads, begun)
  claim waiting.all_blank_ms(replayed)
    == waited(replayed.stays, begun, replayed.cached, replayed.layout)

  stays_end_in_order(replayed.stays)
  prove every stay in replayed.stays {
    waiting.blank_ms(replayed, stay) == waited_in(stay, begun, replayed.cached, replayed.layout)
  } by {
    prove every time in stay.from..stay.to {
      waiting.is_blank(replayed, stay.top, time)
        == lacks(stay.top, time, begun, replayed.cached, replayed.layout)
    }
  }
}
