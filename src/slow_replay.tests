// A model of a replay, for the other tests to compare with.
import ./loading { Rule }
import ./samples { Sample, Small, Visit }
import ./timeline { Download, Stay }

// A rule whose amount is small enough to matter in a sample.
pub type SmallRule = visible | panels(Small) | screens(Small) | seconds(Small) | all

pub fn SmallRule.rule(self) -> Rule {
  match self {
    :visible => :visible
    :panels(count) => :panels(count)
    :screens(count) => :screens(count)
    :seconds(count) => :seconds(count)
    :all => :all
  }
}

// The panels that have some row of pixels from `top` down to just above `bottom`.
fn panels_between(sample: Sample, top: Int, bottom: Int) -> List<Int> {
  [0, 1, 2, 3, 4].filter(panel => {
    first_row = sample.panels[..panel].sum(above => Int(above.0))
    first_row < bottom and top < first_row + sample.panels[panel].0
  })
}

// README.md's table of rules. `history` is where the screen was in each millisecond so far.
fn wanted_panels(sample: Sample, rule: Rule, history: [Int], top: Int) -> List<Int> {
  bottom = top + sample.screen
  match rule {
    :visible => panels_between(sample, top, bottom)
    :panels(count) => {
      on_screen = panels_between(sample, top, bottom)
      below = panels_between(sample, top, 1000).filter(panel => not on_screen.has(panel))
      on_screen + below.first_items(count)
    }
    :screens(count) => panels_between(sample, top, bottom + count * sample.screen)
    :seconds(count) => {
      then = history.last_items(count * 1000).first() else top
      panels_between(sample, top, bottom + max(top - then, sample.screen))
    }
    :all => panels_between(sample, top, 1000)
  }
}

// A slow model, which moves the reader and the connection on by one millisecond at a time. It calls
// none of the program's code.
pub fn step_by_step(
  sample: Sample,
  visits: [Visit],
  speed: Int,
  latency_ms: Int,
  rule: Rule,
) -> (List<Stay>, List<Download>, Int) {
  var has = List.filled_by(5, panel => sample.steps.has(:cache(panel + 1)))
  var stays = List<Stay>(), downloads = List<Download>(), now = 0, wait_ms = 0
  var history = List<Int>(), is_busy = false
  for visit in visits {
    from = now
    on_screen = panels_between(sample, visit.top, visit.top + sample.screen)
    wanted = wanted_panels(sample, rule, history, visit.top)
    var read_ms = 0
    while read_ms < visit.reading_ms and visit.patience_ms != now - from {
      if on_screen.all(panel => has[panel]) { read_ms += 1 } else { wait_ms += 1 }
      for panel in wanted {
        if not is_busy and not has[panel] {
          downloads.push(Download { panel, start: now, end: now, bytes: 0, latency_ms })
          is_busy = true
        }
      }

      history.push(visit.top)
      now += 1
      if is_busy {
        edit download = downloads[downloads.size - 1]
        size = sample.bytes(download.panel)
        download.end = now
        download.bytes = min(max(now - download.start - latency_ms, 0) * speed / 1000, size)
        has[download.panel] = download.bytes == size
        is_busy = download.bytes < size
      }
    }

    stays.push(Stay { top: visit.top, from, to: now })
  }

  (stays, downloads, wait_ms)
}
