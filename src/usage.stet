// Divides a session's downloaded bytes into those that the reader saw and those that were wasted.
import ./timeline { Stay, Timeline, lists }

pub data Usage { viewed: Int, wasted: Int }

// Whether the panel was on screen with its picture, at least in the last millisecond of a stay.
spec fn was_seen(timeline: Timeline, stays: [Stay], panel: Int) -> Bool {
  any stay in stays {
    timeline.layout.shows(panel, stay.top) and timeline.has_picture(panel, stay.to - 1)
  }
}

// A panel's whole size if the reader saw it, and it had to be downloaded for that.
spec fn viewed_of(timeline: Timeline, panel: Int) -> Int {
  size = timeline.layout.panels.get(panel)?.bytes else 0
  is_cached = lists(timeline.cached, panel)
  if was_seen(timeline, timeline.stays, panel) and not is_cached { size } else { 0 }
}

pub spec fn all_viewed(timeline: Timeline) -> Int {
  range_list(0, timeline.layout.panels.size).sum(panel => viewed_of(timeline, panel))
}

// A picture's bytes are viewed once at most. A download that was cut off, that repeated another, or
// whose picture was never on screen is wasted.
pub fn measure(timeline: Timeline) -> Usage {
  claim result.viewed + result.wasted == timeline.downloads.sum(download => download.bytes)
  claim result.viewed >= 0 and result.wasted >= 0

  // Each downloaded picture that the reader saw is viewed, once, and nothing else is.
  claim result.viewed == all_viewed(timeline)

  var is_uncounted = seen_panels(timeline)
  for panel in timeline.cached { is_uncounted[panel] = false }

  var viewed = 0, wasted = 0
  for at, download in timeline.downloads {
    invariant viewed == counted(timeline, is_uncounted)
    invariant every panel, is_marked in is_uncounted {
      not is_marked
        or (not lists(timeline.cached, panel) and every done in timeline.downloads[..at] {
          done.panel != panel or not done.has_every_byte(timeline.layout)
        })
    }

    invariant every panel, is_marked in is_uncounted {
      not is_marked or was_seen(timeline, timeline.stays, panel)
    }

    if download.is_whole(timeline.layout) and is_uncounted[download.panel] {
      is_uncounted[download.panel] = false
      viewed += download.bytes
    } else {
      wasted += download.bytes
    }
  }

  Usage { viewed, wasted }
}

// The viewed bytes of the panels that have been counted so far.
spec fn counted(timeline: Timeline, is_uncounted: [Bool]) -> Int {
  range_list(0, is_uncounted.size)
    .sum(panel => if is_uncounted[panel] { 0 } else { viewed_of(timeline, panel) })
}

// For each panel, whether it was ever on screen with its picture.
fn seen_panels(timeline: Timeline) -> List<Bool> {
  claim result.size == timeline.layout.panels.size
  claim every panel, is_marked in result { is_marked == was_seen(timeline, timeline.stays, panel) }

  arrivals = timeline.arrivals()
  var is_seen = List.filled(arrivals.size, false)
  for stay in timeline.stays {
    visible = timeline.layout.visible(stay.top)
    for panel in visible.first..visible.end {
      if arrivals[panel] < stay.to { is_seen[panel] = true }
    }
  }

  is_seen
}
