// The terms in which `run` claims that a replayed app follows its plan.
part of replay

// What the rule may know during this stay: where the screen is, the stays before it, and the
// reader's pace so far.
spec fn told_at(at: Int, replayed: Timeline, stops: [Stop]) -> Told {
  require 0 <= at < replayed.stays.size

  Told {
    layout: replayed.layout,
    top: replayed.stays[at].top,
    past: replayed.stays[..at],
    pace: stops.get(at)?.pace_so_far,
  }
}

// Whether the rule asked for this panel, going by just what it was told as the download began.
spec fn needs_no_foresight(
  download: Download,
  replayed: Timeline,
  stops: [Stop],
  rule: Rule,
) -> Bool {
  any at, stay in replayed.stays {
    stay.from <= download.start < stay.to
      and rule.wants(download.panel, told_at(at, replayed, stops))
  }
}

spec fn is_under_way(download: Download, time: Int) -> Bool {
  download.start <= time < download.end
}

spec fn count_under_way(downloads: [Download], time: Int) -> Int {
  downloads.count(download => is_under_way(download, time))
}

// Whether the app has the panel or is fetching it, or else has filled all of its places with
// downloads that began earlier or are higher up.
spec fn is_in_line(panel: Int, time: Int, replayed: Timeline, places: Places) -> Bool {
  replayed.has_picture(panel, time)
    or (any download in replayed.downloads {
      download.panel == panel and is_under_way(download, time)
    })
    or (count_under_way(replayed.downloads, time) == places
      and every download in replayed.downloads { download.start != time or download.panel < panel })
}

// A rule could also use the future by passing over the panels that the reader won't get to.
spec fn skips_nothing(replayed: Timeline, stops: [Stop], plan: Plan) -> Bool {
  every at, stay in replayed.stays {
    every panel in 0..replayed.layout.panels.size {
      if plan.rule.wants(panel, told_at(at, replayed, stops)) {
        every time in stay.from..stay.to { is_in_line(panel, time, replayed, plan.places) }
      }
    }
  }
}

// No download is of a cached panel, and a panel is begun again only after it was dropped.
spec fn repeats_nothing(
  downloads: [Download],
  cached: [PanelIndex],
  layout: Layout,
  plan: Plan,
) -> Bool {
  every at, download in downloads {
    not lists(cached, download.panel) and every before in 0..at {
      earlier = downloads[before]
      if earlier.panel == download.panel {
        plan.cancels and earlier.end <= download.start and not earlier.has_every_byte(layout)
      }
    }
  }
}

// An app that cancels keeps just the downloads that its rule wants, going by the scrolling so far.
// Nothing else is cut off before the reader leaves.
spec fn drops_just_the_unwanted(replayed: Timeline, stops: [Stop], plan: Plan) -> Bool {
  every at, stay in replayed.stays {
    every download in replayed.downloads {
      is_still_wanted = plan.rule.wants(download.panel, told_at(at, replayed, stops))
      is_kept = download.start < stay.to and stay.from < download.end
      is_cut_off =
        stay.from <= download.end < stay.to and not download.has_every_byte(replayed.layout)
      (if is_kept and plan.cancels { is_still_wanted })
        and if is_cut_off {
          plan.cancels and download.end == stay.from and not is_still_wanted
        }
    }
  }
}
