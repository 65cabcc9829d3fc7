// Finds the panels that are worth shrinking, by replaying each session with one panel made smaller.
// Blaming the panel that was blank isn't enough, since a large one may come in time and delay
// others.
import ./episode { Episode, FileSize, Panel }
import ./layout { Layout }
import ./loading { Plan }
import ./replay
import ./script { Script }
import ./timeline { Download, Timeline }
import ./waiting

// How much of its file a shrunk panel keeps.
pub type Percent = Int where 1 <= it <= 99

fn shrunk_size(bytes: FileSize, percent: Percent) -> FileSize {
  claim 100 * (result - 1) < bytes * percent <= 100 * result

  (bytes * percent).ceil_div(100)
}

fn with_shrunk(layout: Layout, panel: Size, percent: Percent) -> Layout {
  claim result.edges == layout.edges and result.screen == layout.screen
  claim result.panels.size == layout.panels.size
  claim every at, was in layout.panels {
    result.panels[at].bytes == if at == panel { shrunk_size(was.bytes, percent) } else { was.bytes }
  }

  (copy layout).with_size(panel, shrunk_size(layout.panels[panel].bytes, percent))
}

spec fn was_requested(panel: Int, downloads: [Download]) -> Bool {
  downloads.any(download => download.panel == panel)
}

// For each panel, whether the app ever asked for it.
fn requested_panels(replayed: Timeline) -> List<Bool> {
  claim result.size == replayed.layout.panels.size
  claim every panel, is_marked in result { is_marked == was_requested(panel, replayed.downloads) }

  var is_requested = List.filled(replayed.layout.panels.size, false)
  for download in replayed.downloads { is_requested[download.panel] = true }

  is_requested
}

// One session's waiting under a rule, and how much less there'd be with each panel shrunk alone.
pub data Savings { wait_ms: Int, by_panel: List<Int> }

pub fn savings(script: Script, layout: Layout, plan: Plan, percent: Percent) -> Savings {
  proved require script.fits(layout)

  // Each number is by the same measure as a recorded session's waiting.
  claim result.wait_ms == waiting.all_blank_ms(replay.run(script, layout, plan).timeline)
  claim result.by_panel.size == layout.panels.size
  claim every panel, saved_ms in result.by_panel {
    if was_requested(panel, replay.run(script, layout, plan).timeline.downloads) {
      trial = replay.run(script, with_shrunk(layout, panel, percent), plan)
      saved_ms == result.wait_ms - waiting.all_blank_ms(trial.timeline)
    } else {
      saved_ms == 0
    }
  }

  baseline = replay.run(script, layout, plan)
  var by_panel = List<Int>()
  for panel, is_requested in requested_panels(baseline.timeline) {
    // The size of a panel that was never requested makes no difference.
    trial_ms = if is_requested {
      replay.run(script, with_shrunk(layout, panel, percent), plan).wait_ms
    } else {
      baseline.wait_ms
    }

    by_panel.push(baseline.wait_ms - trial_ms)
  }

  Savings { wait_ms: baseline.wait_ms, by_panel }
}

pub type Ranking { panels: List<Panel>, percent: Percent, wait_ms: i128 = 0, saved_ms: List<i128> }

pub fn Ranking.new(episode: Episode, percent: Percent) -> Ranking {
  Ranking { panels: episode.panels, percent, saved_ms: List.filled(episode.panels.size, i128(0)) }
}

pub fn Ranking.add(edit self, session: Savings) {
  @wait_ms += session.wait_ms
  for panel, saved_ms in session.by_panel { @saved_ms[panel] += saved_ms }
}

// Lists the panels whose shrinking would help, with the most helpful first.
pub fn Ranking.lines(self) -> List<Text> {
  helpful = List.filled_by(@panels.size, panel => panel).filter(panel => @saved_ms[panel] > 0)
  var lines: List<Text> = ["baseline wait_ms={@wait_ms}"]
  for panel in helpful.sorted_by(panel => -@saved_ms[panel]) {
    bytes = @panels[panel].bytes
    sizes = "bytes={bytes} shrunk_bytes={shrunk_size(bytes, @percent)}"
    lines.push("shrink panel={panel + 1} {sizes} saved_ms={@saved_ms[panel]}")
  }

  lines
}
