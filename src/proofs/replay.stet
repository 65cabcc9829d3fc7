// Why a replay follows its plan with no foresight, and why its running total of waiting is right.
// Each step of the app follows the plan for the milliseconds that it covers, and leaves the earlier
// ones as they were.
part of replay

// ## What the app was doing at some time

spec fn App.places_taken(self, time: Int) -> Int {
  count_under_way(@connection.ended, time)
    + @connection.transfers.count(transfer => transfer.start <= time)
}

spec fn App.is_fetching(self, panel: Int, time: Int) -> Bool {
  (any download in @connection.ended { download.panel == panel and is_under_way(download, time) })
    or any transfer in @connection.transfers { transfer.panel == panel and transfer.start <= time }
}

spec fn App.begins(self, panel: Int, time: Int) -> Bool {
  (any download in @connection.ended { download.panel == panel and download.start == time })
    or any transfer in @connection.transfers { transfer.panel == panel and transfer.start == time }
}

spec fn App.cuts_off(self, panel: Int, time: Int, layout: Layout) -> Bool {
  any download in @connection.ended {
    download.panel == panel and download.end == time and not download.has_every_byte(layout)
  }
}

spec fn App.has_come(self, panel: Int, time: Int, layout: Layout) -> Bool {
  lists(@cached, panel) or any download in @connection.ended {
    download.panel == panel and download.end <= time and download.has_every_byte(layout)
  }
}

spec fn App.is_blank(self, top: Int, time: Int, layout: Layout) -> Bool {
  any panel in 0..layout.panels.size {
    layout.shows(panel, top) and not @has_come(panel, time, layout)
  }
}

// Whether it did just what it should in this millisecond, when its rule wanted these panels.
spec fn App.follows_plan(self, time: Int, wanted: Span, layout: Layout) -> Bool {
  opaque

  @places_taken(time) <= @plan.places and every panel in 0..layout.panels.size {
    if wanted.has(panel) {
      not @cuts_off(panel, time, layout)
        and (@has_come(panel, time, layout)
          or @is_fetching(panel, time)
          or (@places_taken(time) == @plan.places
            and every other: Int { other < panel or not @begins(other, time) }))
    } else {
      not @begins(panel, time)
        and if @plan.cancels {
          not @is_fetching(panel, time)
        } else {
          not @cuts_off(panel, time, layout)
        }
    }
  }
}

spec fn App.is_alike_at(self, other: App, time: Int, layout: Layout) -> Bool {
  @places_taken(time) == other.places_taken(time) and every panel: Int {
    @is_fetching(panel, time) == other.is_fetching(panel, time)
      and @begins(panel, time) == other.begins(panel, time)
      and @cuts_off(panel, time, layout) == other.cuts_off(panel, time, layout)
      and @has_come(panel, time, layout) == other.has_come(panel, time, layout)
  }
}

// Whether it's the same app, and nothing has changed about the time that had passed for `before`.
spec fn App.continues(self, before: App, layout: Layout) -> Bool {
  @is_same_app(before)
    and before.connection.now <= @connection.now
    and @keeps_past(before, before.connection.now, layout)
}

spec fn App.keeps_past(self, before: App, until: Int, layout: Layout) -> Bool {
  every time in 0..until {
    (every wanted: Span {
      if before.follows_plan(time, wanted, layout) { @follows_plan(time, wanted, layout) }
    })
      and every panel: Int {
        @has_come(panel, time, layout) == before.has_come(panel, time, layout)
      }
  }
}

spec fn App.is_same_app(self, other: App) -> Bool {
  @plan == other.plan
    and identical(@cached, other.cached)
    and @connection.speed == other.connection.speed
    and @connection.latency_ms == other.connection.latency_ms
}

spec fn App.is_set_up(self, script: Script, plan: Plan) -> Bool {
  @plan == plan
    and @cached == script.cached
    and @connection.speed == script.speed
    and @connection.latency_ms == script.latency_ms
}

// ## How it stands now

spec fn is_rising(panels: [PanelIndex]) -> Bool {
  every at, panel in panels {
    every before in 0..at { panels[before] < panel }
  }
}

spec fn App.knows_what_it_lacks(self, layout: Layout) -> Bool {
  is_rising(@lacking)
    and (every panel in @lacking { panel < layout.panels.size })
    and every panel in 0..layout.panels.size {
      lists(@lacking, panel) == not @has_come(panel, @connection.now, layout)
    }
}

spec fn App.has_sound_transfers(self, layout: Layout) -> Bool {
  transfers = @connection.transfers
  transfers.size <= @plan.places and every at, transfer in transfers {
    layout.panels.get(transfer.panel)?.bytes == transfer.size
      and not @has_come(transfer.panel, @connection.now, layout)
      and (every other, each in transfers { other == at or each.panel != transfer.panel })
      and every download in @connection.ended {
        download.panel != transfer.panel or (@plan.cancels and download.end <= transfer.start)
      }
  }
}

spec fn App.is_sound(self, layout: Layout) -> Bool {
  opaque

  @knows_what_it_lacks(layout)
    and @has_sound_transfers(layout)
    and repeats_nothing(@connection.ended, @cached, layout, @plan)
    and every download in @connection.ended {
      download.start < download.end and download.panel < layout.panels.size
    }
}

spec fn App.has_just_begun_nothing(self) -> Bool {
  every transfer in @connection.transfers { transfer.start < @connection.now }
}

spec fn App.is_settled(self) -> Bool {
  @has_just_begun_nothing()
    and every transfer in @connection.transfers { not transfer.is_complete() }
}

spec fn App.has_just_cut_off_nothing(self, layout: Layout) -> Bool {
  every download in @connection.ended {
    download.has_every_byte(layout) or (@plan.cancels and download.end < @connection.now)
  }
}

spec fn App.cuts_off_only_to_cancel(self, layout: Layout) -> Bool {
  @plan.cancels or every download in @connection.ended { download.has_every_byte(layout) }
}

spec fn App.has_just_cut_off_none_of(self, wanted: Span, layout: Layout) -> Bool {
  every download in @connection.ended {
    download.end < @connection.now
      or download.has_every_byte(layout)
      or not wanted.has(download.panel)
  }
}

// Whether it has dropped all that it should at the last scroll, and no more.
spec fn App.is_ready_for(self, wanted: Span, layout: Layout) -> Bool {
  if @plan.cancels {
    @has_just_cut_off_none_of(wanted, layout)
      and every transfer in @connection.transfers { wanted.has(transfer.panel) }
  } else {
    @has_just_cut_off_nothing(layout)
  }
}

// ## Beginning downloads

spec fn App.adds_to(self, before: App, wanted: Span) -> Bool {
  @is_same_app(before)
    and @lacking == before.lacking
    and @connection.now == before.connection.now
    and @connection.ended == before.connection.ended
    and @connection.transfers.starts_with(before.connection.transfers)
    and every at, transfer in @connection.transfers {
      at < before.connection.transfers.size
        or (transfer.start == @connection.now
          and wanted.has(transfer.panel)
          and not transfer.is_complete())
    }
}

spec fn App.has_in_line(self, panel: Int) -> Bool {
  (any transfer in @connection.transfers { transfer.panel == panel })
    or (@connection.transfers.size == @plan.places and every transfer in @connection.transfers {
      transfer.start < @connection.now or transfer.panel < panel
    })
}

proof fn filling_follows_plan(before: App, app: App, wanted: Span, layout: Layout) {
  require before.is_settled() and before.is_ready_for(wanted, layout)
  require app.is_sound(layout) and app.adds_to(before, wanted)
  require every panel in app.lacking {
    if wanted.has(panel) { app.has_in_line(panel) }
  }

  claim app.continues(before, layout)
  claim every time: Int {
    if time >= app.connection.now { app.follows_plan(time, wanted, layout) }
  }

  prove every time in 0..app.connection.now { app.is_alike_at(before, time, layout) } by {
    prove app.connection.transfers
      == before.connection.transfers + app.connection.transfers[before.connection.transfers.size..]
  }

  prove every time: Int {
    if time >= app.connection.now { app.follows_plan(time, wanted, layout) }
  } by {
    prove count_under_way(app.connection.ended, time) == 0
  }
}

// What the app did is told by when its downloads began and ended, and not by their progress.
proof fn advancing_changes_nothing(before: App, app: App, layout: Layout) {
  require before.is_sound(layout) and app.is_same_app(before) and app.lacking == before.lacking
  require app.connection.now > before.connection.now
    and app.connection.ended == before.connection.ended
  require are_same_requests(app.connection.transfers, before.connection.transfers)
  claim app.is_sound(layout) and app.keeps_past(before, app.connection.now, layout)

  prove every time in 0..app.connection.now { app.is_alike_at(before, time, layout) }
}

// ## Ending downloads

spec fn App.takes_from(self, before: App, layout: Layout) -> Bool {
  @continues(before, layout)
    and @connection.now == before.connection.now
    and (every transfer in @connection.transfers {
      any was in before.connection.transfers { was == transfer }
    })
    and every panel: Int {
      if before.has_come(panel, @connection.now, layout) {
        @has_come(panel, @connection.now, layout)
      }
    }
}

spec fn App.ends(self, before: App, at: Int, layout: Layout) -> Bool {
  0 <= at < before.connection.transfers.size
    and @is_same_app(before)
    and @connection.now == before.connection.now
    and @connection.transfers == before.connection.transfers.swap_removed(at)
    and @connection.ended.last() is some(download)
    and @connection.ended == before.connection.ended + [download]
    and download.panel == before.connection.transfers[at].panel
    and download.start == before.connection.transfers[at].start
    and download.end == @connection.now
    and download.has_every_byte(layout) == before.connection.transfers[at].is_complete()
}

proof fn removing_one(panels: [PanelIndex], at: Int, panel: Int) {
  require is_rising(panels) and lists(panels, panel) and 0 <= at <= panels.size
  require every other, each in panels { (other < at) == (each < panel) }
  claim at < panels.size and is_rising(panels.without(at))
  claim every other: Int {
    lists(panels.without(at), other) == (lists(panels, other) and other != panel)
  }
}

proof fn ending_keeps_past(before: App, app: App, at: Int, layout: Layout) {
  require app.ends(before, at, layout)
  claim app.takes_from(before, layout)

  prove every time in 0..app.connection.now { app.is_alike_at(before, time, layout) }
}

// ## Waiting

proof fn blank_if_lacking(app: App, stop: Stop, layout: Layout) {
  require app.is_sound(layout) and layout.shows_just(stop.visible, stop.top)
  claim is_rising(app.lacking)
  claim app.is_blank(stop.top, app.connection.now, layout)
    == any panel in app.lacking { stop.visible.has(panel) }

  prove every panel in app.lacking {
    if stop.visible.has(panel) {
      layout.shows(panel, stop.top) and not app.has_come(panel, app.connection.now, layout)
    }
  }
}

proof fn blank_as_before(before: App, app: App, top: Int, layout: Layout) {
  require app.continues(before, layout) and before.connection.now < app.connection.now
  require every time in before.connection.now..app.connection.now {
    every panel: Int {
      app.has_come(panel, time, layout) == before.has_come(panel, before.connection.now, layout)
    }
  }

  claim every time in 0..app.connection.now {
    app.is_blank(top, time, layout)
      == before.is_blank(top, min(time, before.connection.now), layout)
  }

  claim if app.is_blank(top, app.connection.now, layout) {
    before.is_blank(top, before.connection.now, layout)
  }
}

spec fn App.waited_in(self, stay: Stay, layout: Layout) -> Int {
  range_list(stay.from, stay.to).count(time => @is_blank(stay.top, time, layout))
}

spec fn App.waited(self, stays: [Stay], layout: Layout) -> Int {
  stays.sum(stay => @waited_in(stay, layout))
}

proof fn stays_end_in_order(stays: [Stay]) {
  require is_unbroken(stays)
  claim every stay in stays { stay.to <= end_of(stays) }
}

proof fn waiting_stands(before: App, app: App, stays: [Stay], layout: Layout) {
  require is_unbroken(stays)
    and before.connection.now == end_of(stays)
    and app.continues(before, layout)
  claim app.waited(stays, layout) == before.waited(stays, layout)

  stays_end_in_order(stays)
  prove every stay in stays {
    app.waited_in(stay, layout) == before.waited_in(stay, layout)
  } by {
    prove every time in stay.from..stay.to {
      app.is_blank(stay.top, time, layout) == before.is_blank(stay.top, time, layout)
    }
  }
}

proof fn one_more_wait(
  before: App,
  app: App,
  past: [Stay],
  stay: Stay,
  blank_ms: Int,
  layout: Layout,
) {
  require is_unbroken(past)
    and before.connection.now == end_of(past)
    and app.continues(before, layout)
  require 0 <= blank_ms <= stay.to - stay.from
  require every time in stay.from..stay.to {
    app.is_blank(stay.top, time, layout) == (time < stay.from + blank_ms)
  }

  claim app.waited(past + [stay], layout) == before.waited(past, layout) + blank_ms

  waiting_stands(before, app, past, layout)
  waiting.count_of_beginning(
    stay.from,
    stay.from + blank_ms,
    stay.to,
    time => app.is_blank(stay.top, time, layout),
  )
}

// ## The stays so far

// Whether each span holds the panels that the rule wanted during that stay.
spec fn are_wanted(spans: [Span], replayed: Timeline, stops: [Stop], rule: Rule) -> Bool {
  spans.size == replayed.stays.size and every at, span in spans {
    every panel in 0..replayed.layout.panels.size {
      span.has(panel) == rule.wants(panel, told_at(at, replayed, stops))
    }
  }
}

// What a rule was told during a stay doesn't change when another follows it.
proof fn one_more_span(
  before: Timeline,
  replayed: Timeline,
  stops: [Stop],
  spans: [Span],
  wanted: Span,
  rule: Rule,
) {
  require are_wanted(spans, before, stops, rule) and identical(replayed.layout, before.layout)
  require replayed.stays.size == spans.size + 1 and replayed.stays[..spans.size] == before.stays
  require every panel in 0..replayed.layout.panels.size {
    wanted.has(panel) == rule.wants(panel, told_at(spans.size, replayed, stops))
  }

  claim are_wanted(spans + [wanted], replayed, stops, rule)

  prove every at in 0..spans.size {
    identical(told_at(at, replayed, stops), told_at(at, before, stops))
  }
}

spec fn App.has_followed(self, stays: [Stay], spans: [Span], layout: Layout) -> Bool {
  spans.size == stays.size and every at, stay in stays {
    every time in stay.from..stay.to { @follows_plan(time, spans[at], layout) }
  }
}

proof fn past_stands(before: App, app: App, stays: [Stay], spans: [Span], layout: Layout) {
  require is_unbroken(stays)
    and before.connection.now == end_of(stays)
    and app.continues(before, layout)
  require before.has_followed(stays, spans, layout)
  claim app.has_followed(stays, spans, layout)
    and app.waited(stays, layout) == before.waited(stays, layout)

  waiting_stands(before, app, stays, layout)
}

proof fn one_more_stay(
  before: App,
  app: App,
  past: [Stay],
  spans: [Span],
  stay: Stay,
  wanted: Span,
  layout: Layout,
) {
  require is_unbroken(past)
    and before.connection.now == end_of(past)
    and app.continues(before, layout)
  require before.has_followed(past, spans, layout)
  require every time in stay.from..stay.to { app.follows_plan(time, wanted, layout) }
  claim app.has_followed(past + [stay], spans + [wanted], layout)
}

// ## The whole replay

spec fn App.has_left(self, replayed: Timeline) -> Bool {
  @connection.transfers.is_empty()
    and @connection.ended == replayed.downloads
    and @cached == replayed.cached
    and is_unbroken(replayed.stays)
    and @connection.now == end_of(replayed.stays)
    and every download in replayed.downloads {
      download.start < download.end and download.panel < replayed.layout.panels.size
    }
}

spec fn App.has_replayed(self, replayed: Timeline, stops: [Stop], spans: [Span]) -> Bool {
  @has_left(replayed)
    and @has_followed(replayed.stays, spans, replayed.layout)
    and are_wanted(spans, replayed, stops, @plan.rule)
}

proof fn measured_alike(app: App, replayed: Timeline) {
  require app.has_left(replayed)
  claim waiting.all_blank_ms(replayed) == app.waited(replayed.stays, replayed.layout)

  prove every panel: Int, time: Int {
    replayed.has_picture(panel, time) == app.has_come(panel, time, replayed.layout)
  }

  prove every stay in replayed.stays {
    waiting.blank_ms(replayed, stay) == app.waited_in(stay, replayed.layout)
  }
}

proof fn some_stay_has(stays: [Stay], time: Int) {
  require is_unbroken(stays) and 0 <= time < end_of(stays)
  claim any stay in stays { stay.from <= time < stay.to }
  decreases stays.size

  if time < stays[stays.size - 1].from { some_stay_has(stays[..stays.size - 1], time) }
}

proof fn never_too_many(app: App, replayed: Timeline, stops: [Stop], spans: [Span]) {
  require app.has_replayed(replayed, stops, spans)
  claim every time: Int { count_under_way(replayed.downloads, time) <= app.plan.places } by {
    if 0 <= time < app.connection.now { some_stay_has(replayed.stays, time) }
  }
}

proof fn begun_when_wanted(app: App, replayed: Timeline, stops: [Stop], spans: [Span]) {
  require app.has_replayed(replayed, stops, spans)
  claim every download in replayed.downloads {
    needs_no_foresight(download, replayed, stops, app.plan.rule)
  } by {
    some_stay_has(replayed.stays, download.start)
    prove app.begins(download.panel, download.start)
    prove every at, stay in replayed.stays {
      if stay.from <= download.start < stay.to { spans[at].has(download.panel) }
    } by {
      prove app.follows_plan(download.start, spans[at], replayed.layout)
    }
  }
}

proof fn in_line_at(app: App, replayed: Timeline, wanted: Span, panel: Int, time: Int) {
  require app.has_left(replayed) and app.follows_plan(time, wanted, replayed.layout)
  require 0 <= panel < replayed.layout.panels.size and wanted.has(panel)
  claim is_in_line(panel, time, replayed, app.plan.places)

  prove every download in replayed.downloads { app.begins(download.panel, download.start) }
}

proof fn always_in_line(app: App, replayed: Timeline, stops: [Stop], spans: [Span]) {
  require app.has_replayed(replayed, stops, spans)
  claim skips_nothing(replayed, stops, app.plan)

  prove every at, stay in replayed.stays {
    every panel in 0..replayed.layout.panels.size {
      every time in stay.from..stay.to {
        if spans[at].has(panel) { is_in_line(panel, time, replayed, app.plan.places) }
      }
    }
  } by {
    in_line_at(app, replayed, spans[at], panel, time)
  }
}

proof fn dropped_when_unwanted(app: App, replayed: Timeline, stops: [Stop], spans: [Span]) {
  require app.has_replayed(replayed, stops, spans)
  claim drops_just_the_unwanted(replayed, stops, app.plan)

  prove every at, stay in replayed.stays {
    every download in replayed.downloads {
      if download.start < stay.to and stay.from < download.end and app.plan.cancels {
        spans[at].has(download.panel)
      }
    }
  } by {
    time = max(download.start, stay.from)
    prove app.follows_plan(time, spans[at], replayed.layout)
      and app.is_fetching(download.panel, time)
  }

  prove every at, stay in replayed.stays {
    every download in replayed.downloads {
      if stay.from <= download.end < stay.to and not download.has_every_byte(replayed.layout) {
        app.plan.cancels and download.end == stay.from and not spans[at].has(download.panel)
      }
    }
  } by {
    prove app.follows_plan(download.end, spans[at], replayed.layout)
      and app.cuts_off(download.panel, download.end, replayed.layout)
  }
}
