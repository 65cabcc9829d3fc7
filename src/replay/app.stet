// The replayed app. Whenever it has a free place, it begins the topmost picture that its rule
// wants, and it completes each one unless its plan is to cancel.
part of replay

type App {
  plan: Plan,
  connection: Connection,
  lacking: List<PanelIndex>,  // These are in order, and include those that are being fetched.
  cached: ProofOnly<List<PanelIndex>>,
}

fn App.new(script: Script, layout: Layout, plan: Plan) -> App {
  claim result.is_set_up(script, plan) and result.is_sound(layout) and result.connection.now == 0
  claim result.connection.transfers.is_empty() and result.connection.ended.is_empty()

  var is_cached = List.filled(layout.panels.size, false)
  for at, panel in script.cached {
    invariant every each, is_marked in is_cached { is_marked == lists(script.cached[..at], each) }

    is_cached[panel] = true
  }

  var lacking = List<PanelIndex>()
  for panel in 0..layout.panels.size {
    invariant is_rising(lacking) and every each in lacking { each < panel }
    invariant every each in 0..panel { lists(lacking, each) == not is_cached[each] }

    if not is_cached[panel] { lacking.push(panel) }
  }

  App {
    plan,
    connection: Connection(script.speed, script.latency_ms),
    lacking,
    cached: proof_only(script.cached),
  }
}

fn App.now(self) -> Size { @connection.now }

// Runs from the reader's scroll to this stop until they leave it. Returns how long they waited.
fn App.visit(edit self, stop: Stop, wanted: Span, layout: Layout) -> Int {
  proved require @is_sound(layout) and @is_settled() and @has_just_cut_off_nothing(layout)
  proved require layout.shows_just(stop.visible, stop.top)
  claim @is_sound(layout) and @is_settled() and @has_just_cut_off_nothing(layout)
  claim @continues(old self, layout) and old @connection.now < @connection.now
  claim 0 <= result <= @connection.now - old @connection.now
  claim every time in old @connection.now..@connection.now { @follows_plan(time, wanted, layout) }
  claim every time in old @connection.now..@connection.now {
    @is_blank(stop.top, time, layout) == (time < old @connection.now + result)
  }

  from = @now()
  limit = if stop.patience_ms is some(patience) { from + patience } else { Int.max_value() }
  if @plan.cancels { @keep_only(wanted, layout) }
  while @now() < limit and @lacks_any(stop.visible) {
    // The reader has been waiting ever since the scroll.
    invariant every time in from..@connection.now { @is_blank(stop.top, time, layout) }

    spec before = self
    proof blank_if_lacking(before, stop, layout)
    @load(wanted, limit, layout)
  }

  blank_until = @now()
  leave = min(blank_until + stop.reading_ms, limit)
  while @now() < leave {
    invariant @continues(old self, layout) and blank_until <= @connection.now
    invariant @connection.now == from or @has_just_cut_off_nothing(layout)

    // A picture never goes away, so the screen stays finished while the app loads ahead.
    invariant blank_until == limit or not @is_blank(stop.top, @connection.now, layout)

    spec before = self
    @load(wanted, leave, layout)
    proof blank_as_before(before, self, stop.top, layout)
  }

  blank_until - from
}

// Where this panel is in `lacking`, or would be.
fn App.position_of(self, panel: Int) -> Size {
  claim result <= @lacking.size
  claim if is_rising(@lacking) {
    every at, each in @lacking { (at < result) == (each < panel) }
  }

  @lacking.partition_point(each => each < panel)
}

fn App.lacks_any(self, span: Span) -> Bool {
  claim if is_rising(@lacking) {
    result == any panel in @lacking { span.has(panel) }
  }

  @lacking.get(@position_of(span.first)) is some(panel) and panel < span.end
}

// Fills the free places, and lets time pass until something changes, but not past `until`.
fn App.load(edit self, wanted: Span, until: Int, layout: Layout) {
  proved require @is_sound(layout) and @is_settled() and @is_ready_for(wanted, layout)
  proved require @connection.now < until
  claim @is_sound(layout)
    and @is_settled()
    and @is_ready_for(wanted, layout)
    and @has_just_cut_off_nothing(layout)
  claim @continues(old self, layout) and old @connection.now < @connection.now <= until
  claim every time in old @connection.now..@connection.now { @follows_plan(time, wanted, layout) }
  claim every time in old @connection.now..@connection.now {
    every panel: Int {
      @has_come(panel, time, layout) == (old self).has_come(panel, old @connection.now, layout)
    }
  }

  spec before = self
  @fill_places(wanted, layout)
  spec filled = self
  @connection.advance(until)
  spec advanced = self
  proof filling_follows_plan(before, filled, wanted, layout)
  proof advancing_changes_nothing(filled, advanced, layout)
  @take_arrivals(layout)
}

fn App.fill_places(edit self, wanted: Span, layout: Layout) {
  proved require @is_sound(layout) and @is_settled() and @cuts_off_only_to_cancel(layout)
  claim @is_sound(layout) and @adds_to(old self, wanted)
  claim every panel in @lacking {
    if wanted.has(panel) { @has_in_line(panel) }
  }

  if @connection.transfers.size >= @plan.places { return }
  first = @position_of(wanted.first)
  for at in first..@lacking.size {
    invariant every transfer in @connection.transfers {
      transfer.start < @connection.now
        or every rest in at..@lacking.size { transfer.panel < @lacking[rest] }
    }

    panel = @lacking[at]
    if panel >= wanted.end or @connection.transfers.size >= @plan.places { return }
    if not @connection.transfers.any(transfer => transfer.panel == panel) {
      @connection.begin(panel, layout.panels[panel].bytes)
    }
  }
}

fn App.take_arrivals(edit self, layout: Layout) {
  proved require @is_sound(layout)
    and @has_just_begun_nothing()
    and @has_just_cut_off_nothing(layout)
  claim @is_sound(layout) and @is_settled() and @has_just_cut_off_nothing(layout)
  claim @takes_from(old self, layout)

  while @connection.transfers.find_where(transfer => transfer.is_complete()) is some(at) {
    @end(at, layout)
  }
}

// Drops the other downloads.
fn App.keep_only(edit self, wanted: Span, layout: Layout) {
  proved require @is_sound(layout) and @is_settled() and @has_just_cut_off_nothing(layout)
  claim @is_sound(layout) and @is_settled() and @takes_from(old self, layout)
  claim every transfer in @connection.transfers { wanted.has(transfer.panel) }
  claim @has_just_cut_off_none_of(wanted, layout)

  while @connection.transfers.find_where(transfer => not wanted.has(transfer.panel)) is some(at) {
    @end(at, layout)
  }
}

fn App.end(edit self, at: Size, layout: Layout) {
  proved require @is_sound(layout) and @has_just_begun_nothing() and at < @connection.transfers.size
  claim @is_sound(layout) and @takes_from(old self, layout) and @ends(old self, at, layout)

  spec before = self
  download = @connection.end(at)
  if download.is_whole(layout) {
    position = @position_of(download.panel)
    proof removing_one(@lacking, position, download.panel)
    @lacking.remove(position)
  }

  proof ending_keeps_past(before, self, at, layout)
}
