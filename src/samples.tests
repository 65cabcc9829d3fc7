// Sessions for the other tests, and a slow model of them that looks at one millisecond at a time.
import ./episode { Episode, Panel }
import ./events { Attempt, Event, Scroll }
import ./layout { Layout }
import ./protocol
import ./timeline { Timeline }

// Builds a session from panels and events that are written as in the protocol.
pub fn session(panels: Str, screen: Int, sent: Str, end: Int) -> Timeline {
  :upload(:episode(_, episode)) = protocol.parse("EPISODE e {panels}") else panic("not an episode")
  :upload(:events(_, _, batch)) = protocol.parse("EVENTS e s 1 {sent}") else panic("not events")
  timeline.from_events(Layout(episode, screen), batch, end)
}

// The numbers are small, so that times tie and screens end exactly at the edges of panels.
pub type Small = Int where 1 <= it <= 5
pub type SmallTime = Int where 0 <= it <= 20
pub type SmallPosition = Int where -4 <= it <= 16

pub type Step =
  | scroll(at: SmallTime, top: SmallPosition)
  | finish(panel: Small, start: SmallTime, length: SmallTime)
  | cut_off(panel: Small, start: SmallTime, length: SmallTime, lacking: Small)
  | cache(panel: Small)

pub data Sample { panels: [(Small, Small); 5], screen: Small, steps: List<Step>, extra: SmallTime }

pub fn Sample.end(self) -> Int { 20 + @extra }

pub fn Sample.bytes(self, panel: Int) -> Int { @panels[panel].1 }

pub fn Sample.events(self) -> List<Event> {
  @steps.map(step => match step {
    :scroll(at, top) => Event.scroll(Scroll { at, top })
    :finish(number, start, length) => @attempt(number - 1, start, length, 0)
    :cut_off(number, start, length, lacking) => @attempt(number - 1, start, length, lacking)
    :cache(number) => Event.cached(number - 1)
  })
}

fn Sample.attempt(self, panel: Int, start: Int, length: Int, lacking: Int) -> Event {
  :download(Attempt { panel, start, end: start + length, bytes: max(@bytes(panel) - lacking, 0) })
}

pub fn Sample.recorded(self) -> Timeline {
  panels = @panels.map(((height, bytes)) => Panel { height, bytes })
  timeline.from_events(Layout(Episode { panels }, @screen), @events(), @end())
}

// ## The model

pub fn Sample.top_at(self, time: Int) -> Int {
  var top = 0, since = 0
  for step in @steps {
    if step is :scroll(at, position) and since <= at <= time {
      top = position
      since = at
    }
  }

  top
}

pub fn Sample.shows(self, panel: Int, time: Int) -> Bool {
  top = @top_at(time)
  first_row = @panels[..panel].sum(above => Int(above.0))
  for row in first_row..first_row + @panels[panel].0 {
    if top <= row < top + @screen { return true }
  }

  false
}

pub fn Sample.has_picture(self, panel: Int, time: Int) -> Bool {
  @steps.any(step => match step {
    :finish(number, start, length) => number == panel + 1 and start + length <= time
    :cache(number) => number == panel + 1
    :scroll(_, _) | :cut_off(_, _, _, _) => false
  })
}
