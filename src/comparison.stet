// Compares loading rules over an episode's sessions, by how much waiting and wasted data each
// causes.
import ./loading { Plan }
import ./replay
import ./script { Script }
import ./timeline { Timeline }
import ./usage { Usage }
import ./waiting

// What one session cost, as it was recorded or under one rule.
pub data Cost { wait_ms: Int, used: Usage }

pub data Costs { recorded: Cost, by_plan: List<Cost> }

spec fn is_cost_of(found: Cost, session: Timeline) -> Bool {
  found.wait_ms == waiting.all_blank_ms(session)
    and found.used.viewed == usage.all_viewed(session)
    and found.used.viewed + found.used.wasted == session.downloads.sum(download => download.bytes)
}

pub fn costs(recorded: Timeline, script: Script, plans: [Plan]) -> Costs {
  proved require script.fits(recorded.layout)

  // Each rule is charged for its own replay, by the same measures as the recording.
  claim is_cost_of(result.recorded, recorded) and result.by_plan.size == plans.size
  claim every at, plan in plans {
    is_cost_of(result.by_plan[at], replay.run(script, recorded.layout, plan).timeline)
  }

  by_plan = plans.map(plan => cost(replay.run(script, recorded.layout, plan).timeline))
  Costs { recorded: cost(recorded), by_plan }
}

fn cost(session: Timeline) -> Cost {
  Cost { wait_ms: waiting.total_ms(session), used: usage.measure(session) }
}

type Tally { waits: List<Int> = [], wait_ms: i128 = 0, viewed: i128 = 0, wasted: i128 = 0 }

fn Tally.add(edit self, session: Cost) {
  @waits.push(session.wait_ms)
  @wait_ms += session.wait_ms
  @viewed += session.used.viewed
  @wasted += session.used.wasted
}

// A few very slow sessions can make up most of the total, so the median is given too.
fn Tally.fields(self) -> Text {
  median = if @waits.is_empty() { "unknown" } else { "{@waits.sorted()[(@waits.size - 1) / 2]}" }
  "wait_ms={@wait_ms} median_wait_ms={median} viewed_bytes={@viewed} wasted_bytes={@wasted}"
}

pub type Comparison { plans: List<Plan>, recorded: Tally = Tally {}, by_plan: List<Tally> }

pub fn Comparison.new(plans: [Plan]) -> Comparison {
  Comparison { plans, by_plan: plans.map(_ => Tally {}) }
}

pub fn Comparison.add(edit self, session: Costs) {
  @recorded.add(session.recorded)
  for at, replayed in session.by_plan { @by_plan[at].add(replayed) }
}

// Each rule's trade is against the first rule and not the recording, since a replay simplifies the
// connection, and that difference isn't any rule's doing.
pub fn Comparison.lines(self) -> List<Text> {
  var lines: List<Text> = ["recorded {@recorded.fields()}"]
  for at, tally in @by_plan {
    saved_ms = @by_plan[0].wait_ms - tally.wait_ms
    extra = tally.wasted - @by_plan[0].wasted
    lines.push("{@plans[at]} {tally.fields()} saved_ms={saved_ms} extra_wasted_bytes={extra}")
  }

  lines
}
