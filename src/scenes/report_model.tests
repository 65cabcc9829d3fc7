// Compares the reports on generated sessions with those that the slow models give.
import server/scenarios
import ../loading { Plan }
import ../samples { Sample, Small }
import ../slow_replay { Link, SlowOutcome, SmallPlan, step_by_step }
import ../timeline { Timeline }
import ../usage
import ../main { answer_lines, upload, with_server }

with scenarios

fn upload_sample(name: Str, sample: Sample, is_closed: Bool) {
  upload(["OPEN tower {name} {sample.screen}"])
  words = sample.events().map(event => match event {
    :scroll(scroll) => "scroll:{scroll.at}:{scroll.top}"
    :download(sent) => {
      first_byte = sent.start + sent.latency_ms
      "download:{sent.panel + 1}:{sent.start}:{sent.end}:{sent.bytes}:{first_byte}"
    }
    :cached(panel) => "cached:{panel + 1}"
  })

  var batches = 0
  for batch in words.chunks(8) {
    batches += 1
    upload(["EVENTS tower {name} {batches} {batch.join(" ")}"])
  }

  if is_closed { upload(["CLOSE tower {name} {batches} {sample.end()}"]) }
}

// The waits come from the models, and the bytes from the proved measure.
data Measured { wait_ms: Int, used: usage.Usage }

fn as_recorded(sample: Sample) -> Measured {
  wait_ms = sample.looks(1).sum(look => look.ms - look.clear_ms)
  Measured { wait_ms, used: usage.measure(sample.recorded()) }
}

fn as_replayed(sample: Sample, plan: Plan) -> Measured { replay_resized(sample, sample, plan) }

// The connection is the recording's. `resized` is the same session, with other sizes of file.
fn replay_resized(sample: Sample, resized: Sample, plan: Plan) -> Measured {
  link = Link { speed: sample.speed(1) else panic("no speed"), latency_ms: sample.latency(1) }
  SlowOutcome { stays, downloads, wait_ms } = step_by_step(resized, :instant, link, plan)
  Measured { wait_ms, used: usage.measure(Timeline { ..resized.recorded(), stays, downloads }) }
}

fn total_wait(sessions: [Measured]) -> Int { sessions.sum(session => session.wait_ms) }
fn total_waste(sessions: [Measured]) -> Int { sessions.sum(session => session.used.wasted) }
fn known(number: Int?) -> Text { number.map(it => "{it}") else "unknown" }

fn total_fields(sessions: [Measured]) -> Text {
  waits = sessions.map(session => session.wait_ms)
  median = waits.filter(ms => 2 * waits.count(other => other <= ms) >= waits.size).min()
  viewed = sessions.sum(session => session.used.viewed)
  bytes = "viewed_bytes={viewed} wasted_bytes={total_waste(sessions)}"
  "wait_ms={waits.sum()} median_wait_ms={known(median)} {bytes}"
}

fn expected_session(sample: Sample) -> List<Text> {
  Measured { wait_ms, used } = as_recorded(sample)
  latency = if sample.latency(1) > 0 { " latency_ms={sample.latency(1)}" } else { "" }
  [
    "time total_ms={sample.end()} wait_ms={wait_ms}",
    "data viewed_bytes={used.viewed} wasted_bytes={used.wasted}",
    "speed bytes_per_s={known(sample.speed(1))}{latency}",
    "pace pixels_per_s={known(sample.pace(1))}",
  ]
}

fn expected_comparison(replayed: [Sample], plans: [Plan]) -> List<Text> {
  first = replayed.map(sample => as_replayed(sample, plans[0]))
  var lines: List<Text> = ["recorded {total_fields(replayed.map(as_recorded))}"]
  for plan in plans {
    these = replayed.map(sample => as_replayed(sample, plan))
    saved_ms = total_wait(first) - total_wait(these)
    extra = total_waste(these) - total_waste(first)
    lines.push("{plan} {total_fields(these)} saved_ms={saved_ms} extra_wasted_bytes={extra}")
  }

  lines
}

// Each panel is cut to 40% in turn.
fn expected_ranking(replayed: [Sample], panels: [(Small, Small); 5], plan: Plan) -> List<Text> {
  baseline = total_wait(replayed.map(sample => as_replayed(sample, plan)))
  var ranked = List<(Int, Int, Text)>()
  for at, (_, bytes) in panels {
    var smaller = copy panels
    smaller[at].1 = (2 * bytes + 4) / 5
    trials =
      replayed.map(sample => replay_resized(sample, Sample { ..sample, panels: smaller }, plan))
    saved_ms = baseline - total_wait(trials)
    line = "shrink panel={at + 1} bytes={bytes} shrunk_bytes={smaller[at].1} saved_ms={saved_ms}"
    if saved_ms > 0 { ranked.push((-saved_ms, at, line)) }
  }

  ["baseline wait_ms={baseline}"] + ranked.sorted().map(row => row.2)
}

type Ending = closed | closed_with_no_downloads | left_open

test "every report agrees with the models" (
  sessions: [(Sample, Ending); 6],
  first: SmallPlan,
  second: SmallPlan,
) {
  with_server(() => {
    panels = sessions[0].0.panels
    upload(["EPISODE tower {panels.map(((height, bytes)) => "{height}:{bytes}").join(" ")}"])
    var replayed = List<Sample>(), no_speed = List<Measured>()
    for at, (drawn, ending) in sessions {
      var sample = Sample { ..drawn, panels }
      if ending is :closed_with_no_downloads {
        sample.steps.retain(step => step is :scroll(_, _) | :cache(_))
      }

      upload_sample("{at}", sample, ending is not :left_open)
      if ending is :left_open { continue }
      expect answer_lines("SESSION tower {at}")[..4] == expected_session(sample)
      if sample.speed(1) is none {
        no_speed.push(as_recorded(sample))
      } else {
        replayed.push(sample)
      }
    }

    open = sessions.size - replayed.size - no_speed.size
    left_out = "open={open} no_speed={no_speed.size} no_speed_wait_ms={total_wait(no_speed)}"
    coverage: List<Text> = ["sessions replayed={replayed.size} {left_out}"]
    expect answer_lines("COMPARE tower {first.plan()} {second.plan()}")
      == coverage + expected_comparison(replayed, [first.plan(), second.plan()])
    expect answer_lines("SHRINK tower {first.plan()} 40")
      == coverage + expected_ranking(replayed, panels, first.plan())
  })
}
