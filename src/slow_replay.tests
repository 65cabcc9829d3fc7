// A model of a replay, for the other tests to compare with.
import ./loading { Plan, Rule }
import ./samples { Look, Sample, Small, Tick, pace_of_looks }
import ./timeline { Download, Stay }

// A rule whose amount is small enough to matter in a sample.
type SmallRule = visible | panels(Small) | screens(Small) | seconds(Small) | pace(Small) | all

fn SmallRule.rule(self) -> Rule {
  match self {
    :visible => :visible
    :panels(count) => :panels(count)
    :screens(count) => :screens(count)
    :seconds(count) => :seconds(count)
    :pace(count) => :pace(count)
    :all => :all
  }
}

// A sample has five panels, so more places than that make no difference.
pub data SmallPlan { rule: SmallRule, places: Small, cancels: Bool }

pub fn SmallPlan.plan(self) -> Plan {
  Plan { rule: @rule.rule(), places: @places, cancels: @cancels }
}

// The panels that have some row of pixels from `top` down to just above `bottom`.
fn panels_between(sample: Sample, top: Int, bottom: Int) -> List<Int> {
  [0, 1, 2, 3, 4].filter(panel => {
    first_row = sample.panels[..panel].sum(above => Int(above.0))
    first_row < bottom and top < first_row + sample.panels[panel].0
  })
}

// README.md's table of rules. `history` is where the screen was in each millisecond so far, and
// `looks` are the recording's, up to the one that has just ended.
fn wanted_panels(sample: Sample, rule: Rule, history: [Int], looks: [Look], top: Int) -> List<Int> {
  bottom = top + sample.screen
  match rule {
    :visible => panels_between(sample, top, bottom)
    :panels(count) => {
      on_screen = panels_between(sample, top, bottom)
      below = panels_between(sample, top, 1000).filter(panel => not on_screen.has(panel))
      on_screen + below.first_items(count)
    }
    :screens(count) => panels_between(sample, top, bottom + count * sample.screen)
    :seconds(count) => {
      then = history.last_items(count * 1000).first() else top
      panels_between(sample, top, bottom + max(top - then, sample.screen))
    }
    :pace(count) => {
      pace = pace_of_looks(looks + [Look { top }], sample.screen) else 0
      panels_between(sample, top, bottom + max(count * pace, sample.screen))
    }
    :all => panels_between(sample, top, 1000)
  }
}

// The connection that a sample is replayed on.
pub data Link { speed: Int, latency_ms: Int }

// A download that's under way, with the thousandths of a byte that it has received.
data Fetch { panel: Int, start: Int, received: Int = 0 }

// The app's downloads, which move on by one millisecond at a time.
type Phone {
  sample: Sample,
  link: Link,
  has: List<Bool>,
  fetches: List<Fetch> = [],
  ended: List<Download> = [],
  now: Int = 0,
}

fn Phone.begin_some(edit self, wanted: [Int], places: Int) {
  for panel in wanted {
    if @fetches.size < places and not @has[panel] and @fetches.all(fetch => fetch.panel != panel) {
      @fetches.push(Fetch { panel, start: @now })
    }
  }
}

fn Phone.tick(edit self) {
  receiving =
    @fetches.filter(fetch => @now - fetch.start >= @link.latency_ms).map(fetch => fetch.panel)
  for edit fetch in @fetches {
    if not receiving.has(fetch.panel) { continue }
    fetch.received += @link.speed / receiving.size
    if receiving.min() == fetch.panel { fetch.received += @link.speed % receiving.size }
    @has[fetch.panel] = fetch.received >= 1000 * @sample.bytes(fetch.panel)
  }

  @now += 1
  if receiving.any(panel => @has[panel]) {
    @keep_only([0, 1, 2, 3, 4].filter(panel => not @has[panel]))
  }
}

fn Phone.keep_only(edit self, panels: [Int]) {
  for fetch in @fetches.filter(fetch => not panels.has(fetch.panel)) {
    Fetch { panel, start, received } = fetch
    bytes = if @has[panel] { @sample.bytes(panel) } else { received / 1000 }
    @ended.push(Download { panel, start, end: @now, bytes, latency_ms: @link.latency_ms })
  }

  @fetches.retain(fetch => panels.has(fetch.panel))
}

pub fn as_begun(downloads: [Download]) -> List<Download> {
  downloads.sorted_by(download => (download.start, download.panel))
}

pub data SlowOutcome { stays: List<Stay>, downloads: List<Download>, wait_ms: Int }

// A slow model, which moves the reader and the connection on by one millisecond at a time. It calls
// none of the program's code.
pub fn step_by_step(sample: Sample, tick: Tick, link: Link, plan: Plan) -> SlowOutcome {
  looks = sample.looks(tick.ms)
  has = List.filled_by(5, panel => sample.steps.has(:cache(panel + 1)))
  var phone = Phone { sample, link, has }
  var stays = List<Stay>(), history = List<Int>(), wait_ms = 0
  for at, visit in sample.visits(tick.ms) {
    from = phone.now
    on_screen = panels_between(sample, visit.top, visit.top + sample.screen)
    wanted = wanted_panels(sample, plan.rule, history, looks[..at], visit.top)
    if plan.cancels { phone.keep_only(wanted) }
    var read_ms = 0
    while read_ms < visit.reading_ms and visit.patience_ms != phone.now - from {
      if on_screen.all(panel => phone.has[panel]) { read_ms += 1 } else { wait_ms += 1 }
      phone.begin_some(wanted, plan.places)
      phone.tick()
      history.push(visit.top)
    }

    stays.push(Stay { top: visit.top, from, to: phone.now })
  }

  phone.keep_only([])
  SlowOutcome { stays, downloads: as_begun(phone.ended), wait_ms }
}
