// Where an episode's panels lie, and which of them a reader's screen shows.
import ./episode { Episode, FileSize, Height, Panel }

pub type Layout {
  pub readonly panels: List<Panel>,
  pub readonly edges: List<Int>,  // Panel i runs from edges[i] down to edges[i + 1].
  pub readonly screen: Height,
}
  claim @edges.size == @panels.size + 1 and @edges[0] == 0
  claim every at, panel in @panels { @edges[at + 1] == @edges[at] + panel.height }
  claim @edges.is_sorted()

// Whether some row of this panel's pixels is on the screen.
pub spec fn Layout.shows(self, panel: Int, top: Int) -> Bool {
  0 <= panel < @panels.size and @edges[panel] < top + @screen and top < @edges[panel + 1]
}

// The panels from `first` up to `end`, not including `end`.
pub data Span { first: Size, end: Size }

pub fn Span.has(self, panel: Int) -> Bool { @first <= panel < @end }

// Whether the span runs from the first panel that isn't above the screen to the first below it.
pub spec fn Layout.shows_just(self, span: Span, top: Int) -> Bool {
  span.first <= span.end <= @panels.size and every panel in 0..@panels.size {
    (panel < span.first) == (@edges[panel + 1] <= top)
      and (panel < span.end) == (@edges[panel] < top + @screen)
  }
}

pub fn Layout.new(episode: Episode, screen: Height) -> Layout {
  claim result.panels == episode.panels and result.screen == screen

  var edges: List<Int> = [0]
  for at, panel in episode.panels { edges.push(edges[at] + panel.height) }

  Layout { panels: episode.panels, edges, screen }
}

// The same layout, with another file size for one panel.
pub fn Layout.with_size(take self, panel: Size, bytes: FileSize) -> Layout {
  claim result.edges == old @edges and result.screen == old @screen
  claim result.panels == (old @panels).with_item_at(panel, Panel { ..(old @panels)[panel], bytes })

  @panels[panel].bytes = bytes
  self
}

// Counts the panels that begin above this position.
pub fn Layout.count_above(self, position: Int) -> Size {
  claim result <= @panels.size
  claim every panel in 0..@panels.size { (panel < result) == (@edges[panel] < position) }

  @edges[..@panels.size].partition_point(edge => edge < position)
}

// A phone can scroll so far past either end of the episode that no panel is on its screen.
pub fn Layout.shows_any(self, top: Int) -> Bool {
  claim result == any panel in 0..@panels.size { @shows(panel, top) }

  max(top, 0) < min(top + @screen, @edges[@panels.size])
}

pub fn Layout.visible(self, top: Int) -> Span {
  claim @shows_just(result, top)

  Span { first: @edges[1..].partition_point(edge => edge <= top), end: @count_above(top + @screen) }
}
