// Finds when a reader faced blank space, which is whenever a panel on screen had no picture yet.
import ./layout { Layout }
import ./timeline { Stay, Timeline }

// `panel` is the one that the reader had to wait longest for.
pub data Blank { from: Size, to: Size, panel: Size }

// A picture never goes away again, so the blank part of a stay is always its beginning.
fn blank_in(stay: Stay, layout: Layout, arrivals: [Int]) -> Blank? {
  visible = layout.visible(stay.top)
  offset = try arrivals[visible.first..visible.end].find_max_by(arrival => arrival)
  slowest = visible.first + offset
  if arrivals[slowest] <= stay.from { return none }
  Blank { from: stay.from, to: min(arrivals[slowest], stay.to), panel: slowest }
}

// How many milliseconds of each stay were blank.
pub fn by_stay(timeline: Timeline) -> List<Int> {
  arrivals = timeline.arrivals()
  timeline.stays.map(stay => match blank_in(stay, timeline.layout, arrivals) {
    some(blank) => blank.to - blank.from
    none => 0
  })
}

pub fn total_ms(timeline: Timeline) -> Int { by_stay(timeline).sum() }

// The blanks in order. One goes on through a scroll, if the reader is still waiting for that panel.
pub fn blanks(timeline: Timeline) -> List<Blank> {
  arrivals = timeline.arrivals()
  var found = List<Blank>()
  for stay in timeline.stays {
    blank = blank_in(stay, timeline.layout, arrivals) else continue
    if found.last() is some(last) and last.to == blank.from and last.panel == blank.panel {
      found[found.size - 1].to = blank.to
    } else {
      found.push(blank)
    }
  }

  found
}
