// Divides a session's downloaded bytes into those that the reader saw and those that were wasted.
import ./timeline { Timeline }

pub data Usage { viewed: Int, wasted: Int }

// A picture's bytes are viewed once at most. A download that was cut off, that repeated another, or
// whose picture was never on screen is wasted.
pub fn measure(timeline: Timeline) -> Usage {
  claim result.viewed + result.wasted == timeline.downloads.sum(download => download.bytes)
  claim result.viewed >= 0 and result.wasted >= 0

  var is_uncounted = seen_panels(timeline)
  for panel in timeline.cached { is_uncounted[panel] = false }

  var viewed = 0, wasted = 0
  for download in timeline.downloads {
    if timeline.is_whole(download) and is_uncounted[download.panel] {
      is_uncounted[download.panel] = false
      viewed += download.bytes
    } else {
      wasted += download.bytes
    }
  }

  Usage { viewed, wasted }
}

// For each panel, whether it was ever on screen with its picture.
fn seen_panels(timeline: Timeline) -> List<Bool> {
  arrivals = timeline.arrivals()
  var is_seen = List.filled(arrivals.size, false)
  for stay in timeline.stays {
    visible = timeline.layout.visible(stay.top)
    for panel in visible.first..visible.end {
      if arrivals[panel] < stay.to { is_seen[panel] = true }
    }
  }

  is_seen
}
