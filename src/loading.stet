// The rules for loading ahead. A rule is given only what an app would know as the reader scrolls.
import ./estimates { Rate }
import ./events { Position }
import ./layout { Layout }
import ./timeline { Stay, end_of, is_unbroken }

pub type Amount = Int where 1 <= it <= 1_000

pub type Rule =
  | visible          // Load only what's on screen.
  | panels(Amount)   // Also load this many panels below the screen.
  | screens(Amount)  // Also load this many screens' worth below it.
  | seconds(Amount)  // Also load as far as the reader came in this time, and at least a screen.
  | pace(Amount)     // Also load as far as they read in this many seconds, and at least a screen.
  | all              // Load to the end of the episode.

pub Rule is Shown {
  fn text(self) -> Text {
    match self {
      :visible => "visible"
      :panels(count) => "panels:{count}"
      :screens(count) => "screens:{count}"
      :seconds(count) => "seconds:{count}"
      :pace(count) => "pace:{count}"
      :all => "all"
    }
  }
}

pub type Places = Int where 1 <= it <= 16

// A rule with its options.
pub data Plan {
  rule: Rule,
  places: Places = 1,     // How many downloads may be under way at once.
  cancels: Bool = false,  // Whether each scroll drops the downloads that the rule no longer wants.
}

pub Plan is Shown {
  fn text(self) -> Text {
    parallel = if @places == 1 { "" } else { "+parallel:{@places}" }
    cancel = if @cancels { "+cancel" } else { "" }
    "{@rule}{parallel}{cancel}"
  }
}

// All that a rule is told, at the moment of a scroll. Nothing here may depend on later scrolling,
// apart from the one limit in rule 3 of NOTES.md.
pub data Told {
  layout: read Layout,
  top: Position,  // The reader has just scrolled here.
  past: [Stay],   // These are the replay's stays before this scroll.
  pace: Rate?,    // This is the recording's pace up to this scroll.
}

// Whether the rule asks for this panel. None looks above the screen.
pub spec fn Rule.wants(self, panel: Int, told: Told) -> Bool {
  0 <= panel < told.layout.panels.size
    and told.layout.edges[panel + 1] > told.top
    and @covers(panel, told)
}

// README.md's table of rules, for a panel that isn't above the screen.
spec fn Rule.covers(self, panel: Int, told: Told) -> Bool {
  require 0 <= panel < told.layout.panels.size

  Told { layout, top, past, pace } = told
  bottom = top + layout.screen
  match self {
    :visible => layout.edges[panel] < bottom
    :panels(count) => panel < count or layout.edges[panel - count] < bottom
    :screens(count) => layout.edges[panel] < bottom + count * layout.screen
    :seconds(count) => {
      layout.edges[panel] < bottom + max(distance_in(past, top, count * 1000), layout.screen)
    }
    :pace(count) => layout.edges[panel] < bottom + max(count * (pace else 0), layout.screen)
    :all => true
  }
}

spec fn distance_in(past: [Stay], top: Int, ms: Int) -> Int {
  then = max(end_of(past) - ms, 0)
  if past.first_where(stay => then < stay.to) is some(stay) { top - stay.top } else { 0 }
}

// The app wants the panels from the top of the screen up to the result, not including it.
pub fn Rule.reach(self, told: Told) -> Size {
  // Every rule loads what's on screen.
  claim result >= told.layout.visible(told.top).end

  // However slowly the reader reads, going by their pace loads at least what `screens:1` does.
  claim if self is :pace(_) {
    result >= told.layout.visible(told.top + told.layout.screen).end
  }

  claim result <= told.layout.panels.size
  claim if is_unbroken(told.past) {
    every panel in 0..told.layout.panels.size { (panel < result) == @covers(panel, told) }
  }

  Told { layout, top, past, pace } = told
  bottom = top + layout.screen
  match self {
    :visible => layout.count_above(bottom)
    :panels(count) => min(layout.count_above(bottom) + count, layout.panels.size)
    :screens(count) => layout.count_above(bottom + count * layout.screen)
    :seconds(count) => {
      layout.count_above(bottom + max(recent_distance(past, top, count * 1000), layout.screen))
    }
    :pace(count) => layout.count_above(bottom + max(count * (pace else 0), layout.screen))
    :all => layout.panels.size
  }
}

// How far down the reader has come in the last `ms`, or since the start if that's more recent.
fn recent_distance(past: [Stay], top: Position, ms: Size) -> Int {
  claim if is_unbroken(past) and ms > 0 { result == distance_in(past, top, ms) }

  latest = past.last() else return 0
  then = past[..past.size - 1].partition_point(stay => stay.to <= latest.to - ms)
  top - past[then].top
}
