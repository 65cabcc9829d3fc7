// Finds when a reader faced blank space, which is whenever a panel on screen had no picture yet.
import ./layout { Layout }
import ./timeline { Stay, Timeline, is_unbroken }

// `panel` is the one that the reader had to wait longest for.
pub data Blank { from: Size, to: Size, panel: Size }

// Whether any panel on the screen lacks its picture, however many do.
pub spec fn is_blank(timeline: Timeline, top: Int, time: Int) -> Bool {
  any panel in 0..timeline.layout.panels.size {
    timeline.layout.shows(panel, top) and not timeline.has_picture(panel, time)
  }
}

pub spec fn blank_ms(timeline: Timeline, stay: Stay) -> Int {
  range_list(stay.from, stay.to).count(time => is_blank(timeline, stay.top, time))
}

// The milliseconds in which a panel on screen lacked its picture, each counted once.
pub spec fn all_blank_ms(timeline: Timeline) -> Int {
  timeline.stays.sum(stay => blank_ms(timeline, stay))
}

// A picture never goes away again, so the blank part of a stay is always its beginning.
fn blank_in(stay: Stay, layout: Layout, arrivals: [Int]) -> Blank? {
  claim if result is some(blank) { stay.from == blank.from < blank.to <= stay.to }
  claim every time in stay.from..stay.to {
    (result is some(blank) and time < blank.to) == any panel in 0..layout.panels.size {
      layout.shows(panel, stay.top) and time < arrivals[panel]
    }
  }

  visible = layout.visible(stay.top)
  offset = try arrivals[visible.first..visible.end].find_max_by(arrival => arrival)
  slowest = visible.first + offset
  if arrivals[slowest] <= stay.from { return none }
  Blank { from: stay.from, to: min(arrivals[slowest], stay.to), panel: slowest }
}

// How many milliseconds of each stay were blank.
pub fn by_stay(timeline: Timeline) -> List<Int> {
  claim result == timeline.stays.map(stay => blank_ms(timeline, stay))

  arrivals = timeline.arrivals()
  var lengths = List<Int>()
  for stay in timeline.stays {
    until = blank_in(stay, timeline.layout, arrivals)?.to else stay.from
    proof count_of_beginning(stay.from, until, stay.to, time => is_blank(timeline, stay.top, time))
    lengths.push(until - stay.from)
  }

  lengths
}

pub proof fn count_of_beginning(from: Int, until: Int, to: Int, holds: fn(Int) -> Bool) {
  require from <= until <= to
  require every time in from..to { holds(time) == (time < until) }
  claim range_list(from, to).count(holds) == until - from
  decreases to - from

  if from < to { count_of_beginning(from, min(until, to - 1), to - 1, holds) }
}

pub fn total_ms(timeline: Timeline) -> Int {
  // A millisecond counts exactly when a panel on screen lacks its picture, and then counts once.
  claim result == all_blank_ms(timeline)

  // Nobody waits for longer than their session lasts.
  claim if is_unbroken(timeline.stays) { 0 <= result <= timeline.duration() }

  by_stay(timeline).sum()
}

// The blanks in order. One goes on through a scroll, if the reader is still waiting for that panel.
pub fn blanks(timeline: Timeline) -> List<Blank> {
  claim result.sum(blank => blank.to - blank.from) == all_blank_ms(timeline)

  arrivals = timeline.arrivals()
  var found = List<Blank>()
  for at, stay in timeline.stays {
    invariant found.sum(each => each.to - each.from)
      == timeline.stays[..at].sum(done => blank_ms(timeline, done))

    spec until = blank_in(stay, timeline.layout, arrivals)?.to else stay.from
    proof count_of_beginning(stay.from, until, stay.to, time => is_blank(timeline, stay.top, time))
    blank = blank_in(stay, timeline.layout, arrivals) else continue
    if found.last() is some(last) and last.to == blank.from and last.panel == blank.panel {
      found[found.size - 1].to = blank.to
    } else {
      found.push(blank)
    }
  }

  found
}
