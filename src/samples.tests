// Sessions for the other tests, and a slow model of them that looks at one tick at a time.
import ./episode { Episode, Panel }
import ./events { Attempt, Event, Scroll }
import ./layout { Layout }
import ./protocol
import ./timeline { Timeline }

// Builds a session from panels and events that are written as in the protocol.
pub fn session(panels: Str, screen: Int, sent: Str, end: Int) -> Timeline {
  :upload(:episode(_, episode)) = protocol.parse("EPISODE e {panels}") else panic("not an episode")
  :upload(:events(_, _, batch)) = protocol.parse("EVENTS e s 1 {sent}") else panic("not events")
  timeline.from_events(Layout(episode, screen), batch, end)
}

// The numbers are small, so that times tie and screens end exactly at the edges of panels.
pub type Small = Int where 1 <= it <= 5
pub type SmallTime = Int where 0 <= it <= 20
pub type SmallPosition = Int where -4 <= it <= 16

// A download's first byte comes this long after its start, or at its end if that's sooner.
pub type Lag = Int where 0 <= it <= 4

pub type Step =
  | scroll(at: SmallTime, top: SmallPosition)
  | whole(panel: Small, start: SmallTime, length: SmallTime, lag: Lag)
  | cut_off(panel: Small, start: SmallTime, length: SmallTime, lag: Lag, lacking: Small)
  | cache(panel: Small)

pub data Sample { panels: [(Small, Small); 5], screen: Small, steps: List<Step>, extra: SmallTime }

pub fn Sample.end(self) -> Int { 20 + @extra }

pub fn Sample.bytes(self, panel: Int) -> Int { @panels[panel].1 }

// A sample's times are in ticks. With longer ones, it reaches the rules that are about seconds.
pub table Tick | ms: Int {
  instant      | 1
  brief        | 250
  long         | 2000
}

pub fn Sample.events(self, tick_ms: Int = 1) -> List<Event> {
  @steps.map(step => match step {
    :scroll(at, top) => Event.scroll(Scroll { at: at * tick_ms, top })
    :whole(number, start, length, lag) => {
      @attempt(number - 1, start * tick_ms, length * tick_ms, lag * tick_ms, 0)
    }
    :cut_off(number, start, length, lag, lacking) => {
      @attempt(number - 1, start * tick_ms, length * tick_ms, lag * tick_ms, lacking)
    }
    :cache(number) => Event.cached(number - 1)
  })
}

fn Sample.attempt(self, panel: Int, start: Int, length: Int, lag: Int, lacking: Int) -> Event {
  bytes = max(@bytes(panel) - lacking, 0)
  :download(Attempt { panel, start, end: start + length, bytes, latency_ms: min(lag, length) })
}

pub fn Sample.recorded(self, tick_ms: Int = 1) -> Timeline {
  panels = @panels.map(((height, bytes)) => Panel { height, bytes })
  timeline.from_events(Layout(Episode { panels }, @screen), @events(tick_ms), @end() * tick_ms)
}

// ## The model

pub fn Sample.top_at(self, time: Int) -> Int {
  var top = 0, since = 0
  for step in @steps {
    if step is :scroll(at, position) and since <= at <= time {
      top = position
      since = at
    }
  }

  top
}

pub fn Sample.shows(self, panel: Int, time: Int) -> Bool {
  top = @top_at(time)
  first_row = @panels[..panel].sum(above => Int(above.0))
  for row in first_row..first_row + @panels[panel].0 {
    if top <= row < top + @screen { return true }
  }

  false
}

pub fn Sample.has_picture(self, panel: Int, time: Int) -> Bool {
  @steps.any(step => match step {
    :whole(number, start, length, _) => number == panel + 1 and start + length <= time
    :cache(number) => number == panel + 1
    :scroll(_, _) | :cut_off(_, _, _, _, _) => false
  })
}

// A run of ticks at one position. `clear_ms` is the part of it in which nothing was missing.
// A scroll at the very end begins a look that has no ticks.
pub data Look { top: Int, has_panel: Bool = true, ms: Int = 0, clear_ms: Int = 0 }

pub fn Sample.looks(self, tick_ms: Int) -> List<Look> {
  var looks = List<Look>()
  for time in 0..=@end() {
    top = @top_at(time)
    has_panel = [0, 1, 2, 3, 4].any(panel => @shows(panel, time))
    if looks.last()?.top != top { looks.push(Look { top, has_panel }) }
    if time == @end() { break }
    edit look = looks[looks.size - 1]
    look.ms += tick_ms
    if [0, 1, 2, 3, 4].all(panel => @has_picture(panel, time) or not @shows(panel, time)) {
      look.clear_ms += tick_ms
    }
  }

  looks
}

fn divide_up(amount: Int, divisor: Int) -> Int { (amount + divisor - 1) / divisor }

pub fn Sample.pace(self, tick_ms: Int) -> Int? { pace_of_looks(@looks(tick_ms), @screen) }

pub fn pace_of_looks(looks: [Look], screen: Int) -> Int? {
  var pixels = 0, ms = 0
  for at in 1..looks.size {
    look = looks[at - 1]
    if not look.has_panel or look.clear_ms == 0 or look.clear_ms > 30_000 { continue }
    if looks[at].top < look.top {
      if 10 * (look.top - looks[at].top) <= screen { ms += look.clear_ms }
    } else if looks[at].top <= look.top + screen {
      pixels += looks[at].top - look.top
      ms += look.clear_ms
    }
  }

  if pixels == 0 { none } else { divide_up(pixels * 1000, ms) }
}

// The downloads that speed and latency go by, in ticks.
fn Sample.counted(self) -> List<Attempt> {
  in_time = @steps.filter(step => step is :whole(_, start, length, _) and start + length <= @end())
  counted = Sample { ..self, steps: if in_time.is_empty() { @steps } else { in_time } }
  counted.events().filter_map(event => if event is :download(sent) { some(sent) } else { none })
}

pub fn Sample.speed(self, tick_ms: Int) -> Int? {
  attempts = @counted()
  bytes = attempts.sum(sent => sent.bytes)
  busy_ticks = List.filled_by(40, time => time).count(time => {
    attempts.any(sent => sent.start + sent.latency_ms <= time < sent.end)
  })

  if bytes == 0 { none } else { divide_up(bytes * 1000, max(busy_ticks * tick_ms, 1)) }
}

// The shortest wait for a first byte that's enough for half of the downloads, leaving out those
// that waited through a tick in which one was receiving.
pub fn Sample.latency(self, tick_ms: Int) -> Int {
  counted = @counted()
  attempts = counted.filter(sent => {
    waiting_ticks = List.filled_by(sent.latency_ms, waited => sent.start + waited)
    not waiting_ticks.any(time => {
      counted.any(other => other.start + other.latency_ms <= time < other.end)
    })
  })

  var ticks = 0
  while 2 * attempts.count(sent => sent.latency_ms <= ticks) < attempts.size { ticks += 1 }

  ticks * tick_ms
}

// What a replayed reader does at one position, as NOTES.md describes it.
pub data Visit { top: Int, reading_ms: Int, patience_ms: Int? }

pub fn Sample.visits(self, tick_ms: Int) -> List<Visit> {
  looks = @looks(tick_ms)
  pace = @pace(tick_ms)
  List.filled_by(looks.count(look => look.ms > 0), at => {
    Look { top, ms, clear_ms, .. } = looks[at]
    if clear_ms > 0 {
      return Visit { top, reading_ms: clear_ms, patience_ms: none }
    }

    // These are the screen's rows that the next look doesn't show.
    next = looks.get(at + 1)?.top
    rows = List.filled_by(@screen, row => top + row)
    passed = rows.count(row => not (next is some(then) and then <= row < then + @screen))
    needed_ms = if pace is some(known) { divide_up(passed * 1000, known) } else { ms }
    Visit { top, reading_ms: min(needed_ms, ms), patience_ms: ms }
  })
}
