// Estimates a session's connection speed and latency, and its reader's natural pace.
import ./events { Time }
import ./timeline { Download, Timeline }
import ./waiting

// An amount per second, of bytes or of pixels.
pub type Rate = Int where it >= 1

// Rounds up, so that anything that moved has a rate. Returns none if there's nothing to go on.
fn rate(amount: Int, ms: Int) -> Rate? {
  if ms == 0 { none } else { Rate.of((amount * 1000).ceil_div(ms)) }
}

// ## The downloads that speed and latency go by

// A download that didn't deliver its picture may have hung for minutes, and so counts only if
// there's nothing else.
spec fn counted(timeline: Timeline) -> [Download] {
  if timeline.deliveries().is_empty() { timeline.downloads } else { timeline.deliveries() }
}

fn counted_downloads(timeline: Timeline) -> List<Download> {
  claim result == counted(timeline)

  end = timeline.duration()
  deliveries = timeline.downloads.filter(each => each.is_whole(timeline.layout) and each.end <= end)
  if deliveries.is_empty() { timeline.downloads } else { deliveries }
}

// ## Speed

// The counted downloads' bytes, over the time in which they were receiving.
pub fn speed(timeline: Timeline) -> Rate? {
  claim result == throughput(counted(timeline))

  throughput(counted_downloads(timeline))
}

fn throughput(downloads: [Download]) -> Rate? {
  // If every download was too quick for the app's clock, together they count as a millisecond.
  busy_ms = max(busy_time(downloads), 1)
  rate(downloads.sum(download => download.bytes), busy_ms)
}

// Each download counts from its first byte. Those that run together share the connection, so the
// time that they overlap counts once.
fn busy_time(downloads: [Download]) -> Int {
  var total = 0, busy_until = 0
  for download in downloads.sorted_by(download => download.first_byte()) {
    if download.end <= busy_until { continue }
    total += download.end - max(download.first_byte(), busy_until)
    busy_until = download.end
  }

  total
}

// ## Latency

// Whether one of the downloads was receiving in some millisecond of this one's wait for a first
// byte.
spec fn is_queued(download: Download, downloads: [Download]) -> Bool {
  any other in downloads {
    max(download.start, other.first_byte()) < min(download.first_byte(), other.end)
  }
}

spec fn unqueued(downloads: [Download]) -> [Download] {
  downloads.filter(download => not is_queued(download, downloads))
}

// The median of the counted downloads' waits for a first byte, where they can't have been queued.
pub fn latency(timeline: Timeline) -> Time {
  claim result == median_latency(unqueued(counted(timeline)))

  median_latency(without_queued(counted_downloads(timeline)))
}

// An app that asks for several pictures at once may get them in turn, so a wait says nothing about
// latency if another download was receiving during it.
fn without_queued(downloads: [Download]) -> List<Download> {
  claim result == unqueued(downloads)

  // There's always a wait to go by, since nothing receives before the earliest first byte.
  claim result.is_empty() == downloads.is_empty()

  var receivers = downloads.filter(download => download.first_byte() < download.end)
  receivers.sort_by_int(download => download.first_byte())

  // The first n receivers have all ended by `ended_by[n]`.
  var ended_by: List<Int> = [0]
  for at, receiver in receivers {
    invariant every count, end in ended_by {
      every time: Size {
        (end <= time) == receivers[..count].all(each => each.end <= time)
      }
    }

    ended_by.push(max(ended_by[at], receiver.end))
  }

  var kept = List<Download>()
  for at, download in downloads {
    invariant kept == downloads[..at].filter(each => not is_queued(each, downloads))

    // A wait is clear if all the receivers that began before it was over had ended by its start.
    prove is_queued(download, downloads) == is_queued(download, receivers)
    earlier = receivers.partition_point(other => other.first_byte() < download.first_byte())
    if download.latency_ms == 0 or ended_by[earlier] <= download.start { kept.push(download) }
  }

  spec first = downloads.min_by(download => download.first_byte())
  prove if first is some(download) {
    not is_queued(download, downloads) and downloads.has(download)
  }

  kept
}

fn median_latency(downloads: [Download]) -> Time {
  // It's the shortest wait that was enough for half of them, so the lower one of an even number.
  claim if downloads.is_empty() {
    result == 0
  } else {
    2 * downloads.count(each => each.latency_ms < result) < downloads.size
      and downloads.size <= 2 * downloads.count(each => each.latency_ms <= result)
  }

  if downloads.is_empty() { return 0 }
  waits = downloads.map(download => download.latency_ms).sorted()
  middle = (waits.size - 1) / 2
  spec median = waits[middle]

  // No wait from the middle on is shorter than the median, and none up to it is longer.
  prove waits[middle..].count(ms => ms < median) == 0
  prove waits[..middle + 1].count(ms => ms <= median) == middle + 1
  prove waits.count(ms => ms < median) <= middle < waits.count(ms => ms <= median)

  // Sorting changes neither count.
  prove waits.count(ms => ms < median) == downloads.count(each => each.latency_ms < median)
  prove waits.count(ms => ms <= median) == downloads.count(each => each.latency_ms <= median)
  waits[middle]
}

// ## Pace

// A reader who looks at one finished screen for longer than this has put the phone down.
const longest_look_ms = 30_000

// A stay that had a finished screen for `clear_ms`, and ended in a scroll of `distance`, if in any.
pub spec data Look { has_panel: Bool, clear_ms: Int, distance: Int? }

pub spec fn looks_in(timeline: Timeline) -> [Look] {
  stays = timeline.stays
  range_list(0, stays.size).map(at => Look {
    has_panel: any panel in 0..timeline.layout.panels.size {
      timeline.layout.shows(panel, stays[at].top)
    },
    clear_ms: stays[at].to - stays[at].from - waiting.blank_ms(timeline, stays[at]),
    distance: if at + 1 < stays.size {
      stays[at + 1].top - stays[at].top
    } else if timeline.final_top is some(top) {
      top - stays[at].top
    } else {
      none
    },
  })
}

spec fn Look.is_reading(self, screen: Int) -> Bool {
  @has_panel
    and 0 < @clear_ms <= 30_000
    and @distance is some(pixels)
    and pixels <= screen
    and -10 * pixels <= screen
}

spec fn pixels_read(looks: [Look], screen: Int) -> Int {
  looks.sum(look => if look.is_reading(screen) { max(look.distance else 0, 0) } else { 0 })
}

spec fn ms_read(looks: [Look], screen: Int) -> Int {
  looks.sum(look => if look.is_reading(screen) { look.clear_ms } else { 0 })
}

// The rule for pace, which gives 0 here if there's none.
pub spec fn pace_of(looks: [Look], screen: Int) -> Int {
  ms = ms_read(looks, screen)
  if ms > 0 { (1000 * pixels_read(looks, screen)).ceil_div(ms) } else { 0 }
}

// A pace is the pixels that the reader scrolled down, over the time that they had a finished screen
// to read.
pub data Paces {
  so_far: List<Rate?>,  // There's one for each stay, which goes by the looks before it.
  overall: Rate?,
}

pub fn paces(timeline: Timeline) -> Paces {
  claim result.so_far.size == timeline.stays.size
  claim every at, known in result.so_far {
    (known else 0) == pace_of(looks_in(timeline)[..at], timeline.layout.screen)
  }

  claim (result.overall else 0) == pace_of(looks_in(timeline), timeline.layout.screen)

  screen = timeline.layout.screen
  blank_ms = waiting.by_stay(timeline)
  spec looks = looks_in(timeline)
  var so_far = List<Rate?>(), pixels = 0, ms = 0
  for at, stay in timeline.stays {
    invariant pixels == pixels_read(looks[..at], screen) and ms == ms_read(looks[..at], screen)

    so_far.push(rate(pixels, ms))

    // Scrolling over blanks or beyond the episode, going back, skipping more than a screen and
    // taking a break aren't reading. But a move back of up to a tenth of the screen is a thumb's
    // wobble, so the look before it counts.
    clear_ms = stay.to - stay.from - blank_ms[at]
    if timeline.scroll_after(at) is some(distance)
        and -(screen / 10) <= distance <= screen
        and 0 < clear_ms <= longest_look_ms
        and timeline.layout.shows_any(stay.top) {
      pixels += max(distance, 0)
      ms += clear_ms
    }
  }

  Paces { so_far, overall: rate(pixels, ms) }
}

// The reader's pace over a whole session.
pub fn pace(timeline: Timeline) -> Rate? {
  claim (result else 0) == pace_of(looks_in(timeline), timeline.layout.screen)

  paces(timeline).overall
}
