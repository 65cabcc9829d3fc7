// The rules for loading ahead. A rule is given only what an app would know as the reader scrolls.
import ./events { Position }
import ./layout { Layout }
import ./timeline { Stay }

pub type Amount = Int where 1 <= it <= 1_000

pub type Rule =
  | visible          // Load only what's on screen.
  | panels(Amount)   // Also load this many panels below the screen.
  | screens(Amount)  // Also load this many screens' worth below it.
  | seconds(Amount)  // Also load as far as the reader came in this time, and at least a screen.
  | all              // Load to the end of the episode.

pub Rule is Shown {
  fn text(self) -> Text {
    match self {
      :visible => "visible"
      :panels(count) => "panels:{count}"
      :screens(count) => "screens:{count}"
      :seconds(count) => "seconds:{count}"
      :all => "all"
    }
  }
}

// The reader has just scrolled to `top`, after the stays in `past`. The app then wants the panels
// from the top of the screen up to the result, not including it.
pub fn Rule.reach(self, layout: Layout, past: [Stay], top: Position) -> Size {
  // Every rule loads what's on screen.
  claim result >= layout.visible(top).end

  bottom = top + layout.screen
  match self {
    :visible => layout.count_above(bottom)
    :panels(count) => min(layout.count_above(bottom) + count, layout.panels.size)
    :screens(count) => layout.count_above(bottom + count * layout.screen)
    :seconds(count) => {
      layout.count_above(bottom + max(recent_distance(past, top, count * 1000), layout.screen))
    }
    :all => layout.panels.size
  }
}

// How far down the reader has come in the last `ms`, or since the start if that's more recent.
fn recent_distance(past: [Stay], top: Position, ms: Size) -> Int {
  latest = past.last() else return 0
  then = past[..past.size - 1].partition_point(stay => stay.to <= latest.to - ms)
  top - past[then].top
}
