// Estimates a session's connection speed and its reader's natural pace.
import ./timeline { Download, Stay, Timeline }
import ./waiting

// A reader who looks at one finished screen for longer than this has put the phone down.
const longest_look_ms = 30_000

// An amount per second, of bytes or of pixels.
pub type Rate = Int where it >= 1

// Rounds up, so that anything that moved has a rate. Returns none if there's nothing to go on.
fn rate(amount: Int, ms: Int) -> Rate? {
  if ms == 0 { none } else { Rate.of((amount * 1000).ceil_div(ms)) }
}

// The bytes of the pictures that came by the session's end, over the time that it took to fetch
// them. Other downloads may have hung for minutes, so they count only if there's nothing else.
pub fn speed(timeline: Timeline) -> Rate? {
  claim if timeline.finished().is_empty() {
    result == throughput(timeline.downloads)
  } else {
    result == throughput(timeline.finished())
  }

  end = timeline.duration()
  finished = timeline.downloads.filter(each => timeline.is_whole(each) and each.end <= end)
  throughput(if finished.is_empty() { timeline.downloads } else { finished })
}

fn throughput(downloads: [Download]) -> Rate? {
  // If every download was too quick for the app's clock, together they count as a millisecond.
  busy_ms = max(busy_time(downloads), 1)
  rate(downloads.sum(download => download.bytes), busy_ms)
}

// Downloads that run together share the connection, so the time that they overlap counts once.
fn busy_time(downloads: [Download]) -> Int {
  var total = 0, busy_until = 0
  for download in downloads.sorted_by(download => download.start) {
    if download.end <= busy_until { continue }
    total += download.end - max(download.start, busy_until)
    busy_until = download.end
  }

  total
}

// The pixels that the reader scrolled down, over the time that they had a finished screen to read.
// Scrolling over blanks, going back, skipping more than a screen and taking a break aren't reading.
// But a move back of up to a tenth of the screen is a thumb's wobble, so the look before it counts.
pub fn pace(timeline: Timeline) -> Rate? {
  pace_over(timeline.stays, waiting.by_stay(timeline), timeline.layout.screen)
}

fn pace_over(stays: [Stay], blank_ms: [Int], screen: Int) -> Rate? {
  var pixels = 0, ms = 0
  for at, stay in stays {
    next = stays.get(at + 1) else break
    distance = next.top - stay.top
    clear_ms = stay.to - stay.from - blank_ms[at]
    if -(screen / 10) <= distance <= screen and 0 < clear_ms <= longest_look_ms {
      pixels += max(distance, 0)
      ms += clear_ms
    }
  }

  rate(pixels, ms)
}
