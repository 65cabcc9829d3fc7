// Reduces a recorded session to what its replays need, and proves what that doesn't depend on.
import ./estimates { Rate, looks_in }
import ./events { PanelIndex, Time }
import ./layout { Layout }
import ./loading { Amount, Rule }
import ./reader { Stop }
import ./timeline { Stay, Timeline, end_of, is_unbroken, lists }
import ./waiting

// What stays the same whichever rule is tried. It holds the future, so a rule is given only one
// stop at a time, and of that only what `Stop.told` passes on.
pub data Script { stops: List<Stop>, cached: List<PanelIndex>, speed: Rate, latency_ms: Time }

// Each stop keeps the panels that its screen shows, so a script is only right for some layouts.
pub spec fn Script.fits(self, layout: Layout) -> Bool {
  every stop in @stops { layout.shows_just(stop.visible, stop.top) }
}

// Returns none if the session downloaded nothing, since its speed is then unknown.
pub fn script_of(recorded: Timeline) -> Script? {
  claim if result is some(script) { script.fits(recorded.layout) }
  claim if result is some(script) {
    script.stops == reader.stops(recorded)
      and estimates.speed(recorded) == script.speed
      and estimates.latency(recorded) == script.latency_ms
      and every panel: Int { lists(script.cached, panel) == lists(recorded.cached, panel) }
  }

  speed = try estimates.speed(recorded)
  cached = Set.of(recorded.cached).keys()
  Script { stops: reader.stops(recorded), cached, speed, latency_ms: estimates.latency(recorded) }
}

// A stray is a download that was cut off, or ended after the session. Once a picture has been
// delivered, no stray changes a session's script, which is all that a replay knows of it besides
// the layout.
pub proof fn script_ignores_strays(one: Timeline, other: Timeline) {
  require identical(one, Timeline { ..other, downloads: one.downloads }) and is_unbroken(one.stays)
  require one.deliveries() == other.deliveries() and not one.deliveries().is_empty()
  require estimates.pace(one) returns _, estimates.pace(other) returns _
  claim if script_of(one) returns first and script_of(other) returns second { first == second }

  // Strays bring no picture while the reader is there, so the blanks are the same.
  prove every panel: Int, time: Int {
    if time <= end_of(one.stays) {
      one.has_picture(panel, time) == other.has_picture(panel, time)
    }
  }

  prove one.stays.map(stay => waiting.blank_ms(one, stay))
    == other.stays.map(stay => waiting.blank_ms(other, stay))

  // So the looks are too, and the pace.
  prove looks_in(one) == looks_in(other)
  prove estimates.pace(one) == estimates.pace(other)
}

// If two recordings are alike up to a scroll, `pace:N` reaches just as far at that scroll in both
// replays, however their readers went on, and however long the replays took to get there.
pub proof fn pace_ignores_later_scrolling(
  one: Timeline,
  other: Timeline,
  at: Size,
  count: Amount,
  past: [Stay],
  other_past: [Stay],
) {
  require identical(one.layout, other.layout) and at < one.stays.size and at < other.stays.size
  require one.stays[..at] == other.stays[..at] and one.stays[at].top == other.stays[at].top
  require every stay in one.stays[..at] {
    every panel: Int, time: Int {
      if time < stay.to {
        one.has_picture(panel, time) == other.has_picture(panel, time)
      }
    }
  }

  claim if reader.stops(one) returns first and reader.stops(other) returns second {
    Rule.pace(count).reach(first[at].told(one.layout, past))
      == Rule.pace(count).reach(second[at].told(other.layout, other_past))
  }

  prove every before in 0..at {
    waiting.blank_ms(one, one.stays[before]) == waiting.blank_ms(other, other.stays[before])
  }

  prove looks_in(one)[..at] == looks_in(other)[..at]
}
