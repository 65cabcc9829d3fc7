// Finds the panels that are worth shrinking, by replaying each session with one panel made smaller.
// Blaming the panel that was blank isn't enough, since a large one may come in time and delay
// others.
import ./episode { Episode, FileSize, Panel }
import ./layout { Layout }
import ./loading { Plan }
import ./replay
import ./script { Script }
import ./waiting

// How much of its file a shrunk panel keeps.
pub type Percent = Int where 1 <= it <= 99

fn shrunk_size(bytes: FileSize, percent: Percent) -> FileSize {
  claim 100 * (result - 1) < bytes * percent <= 100 * result

  (bytes * percent).ceil_div(100)
}

fn with_shrunk(layout: Layout, panel: Size, percent: Percent) -> Layout {
  claim result.edges == layout.edges and result.screen == layout.screen
  claim result.panels.size == layout.panels.size
  claim every at, was in layout.panels {
    result.panels[at].bytes == if at == panel { shrunk_size(was.bytes, percent) } else { was.bytes }
  }

  (copy layout).with_size(panel, shrunk_size(layout.panels[panel].bytes, percent))
}

// One session's waiting under a rule, and how much less there'd be with each panel shrunk alone.
pub data Savings { wait_ms: Int, by_panel: List<Int> }

pub fn savings(script: Script, layout: Layout, plan: Plan, percent: Percent) -> Savings {
  proved require script.fits(layout)

  // Each number is by the same measure as a recorded session's waiting.
  claim result.wait_ms == waiting.all_blank_ms(replay.run(script, layout, plan).timeline)
  claim result.by_panel.size == layout.panels.size
  claim every panel, saved_ms in result.by_panel {
    if replay.run(script, layout, plan).timeline.downloads
        .any(download => download.panel == panel) {
      trial = replay.run(script, with_shrunk(layout, panel, percent), plan)
      saved_ms == result.wait_ms - waiting.all_blank_ms(trial.timeline)
    } else {
      saved_ms == 0
    }
  }

  baseline = replay.run(script, layout, plan)
  var by_panel = List.filled(layout.panels.size, 0)

  // The size of a panel that was never requested makes no difference. One that's dropped may be
  // requested at every other scroll, and is still tried only once.
  var is_tried = List.filled(layout.panels.size, false)
  for at, download in baseline.timeline.downloads {
    invariant every panel, was_tried in is_tried {
      was_tried == baseline.timeline.downloads[..at].any(each => each.panel == panel)
    }

    invariant every panel, saved_ms in by_panel {
      if baseline.timeline.downloads[..at].any(each => each.panel == panel) {
        again = replay.run(script, with_shrunk(layout, panel, percent), plan)
        saved_ms == baseline.wait_ms - waiting.all_blank_ms(again.timeline)
      } else {
        saved_ms == 0
      }
    }

    if is_tried[download.panel] { continue }
    is_tried[download.panel] = true
    trial = replay.run(script, with_shrunk(layout, download.panel, percent), plan)
    by_panel[download.panel] = baseline.wait_ms - trial.wait_ms
  }

  Savings { wait_ms: baseline.wait_ms, by_panel }
}

pub type Ranking { panels: List<Panel>, percent: Percent, wait_ms: i128 = 0, saved_ms: List<i128> }

pub fn Ranking.new(episode: Episode, percent: Percent) -> Ranking {
  Ranking { panels: episode.panels, percent, saved_ms: List.filled(episode.panels.size, i128(0)) }
}

pub fn Ranking.add(edit self, session: Savings) {
  @wait_ms += session.wait_ms
  for panel, saved_ms in session.by_panel { @saved_ms[panel] += saved_ms }
}

// Lists the panels whose shrinking would help, with the most helpful first.
pub fn Ranking.lines(self) -> List<Text> {
  helpful = List.filled_by(@panels.size, panel => panel).filter(panel => @saved_ms[panel] > 0)
  var lines: List<Text> = ["baseline wait_ms={@wait_ms}"]
  for panel in helpful.sorted_by(panel => -@saved_ms[panel]) {
    bytes = @panels[panel].bytes
    sizes = "bytes={bytes} shrunk_bytes={shrunk_size(bytes, @percent)}"
    lines.push("shrink panel={panel + 1} {sizes} saved_ms={@saved_ms[panel]}")
  }

  lines
}
