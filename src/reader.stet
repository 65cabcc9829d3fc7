// Takes the waiting out of a recorded session, which leaves what its reader would do in a replay.
import ./estimates { Rate, looks_in, pace_of }
import ./events { Position }
import ./layout { Layout, Span }
import ./loading { Told }
import ./timeline { Stay, Timeline }
import ./waiting

pub type Length = Int where it >= 1

// The reader scrolls to `top`, waits for its pictures, and then reads. If they really moved on
// while it was still blank, they have `patience_ms`, and never stay for longer than that.
pub data Stop {
  top: Position,
  visible: Span,
  pace_so_far: Rate?,  // This is the recording's, since `reading_ms` may be an estimate.
  reading_ms: Length,
  patience_ms: Length?,
}

// What a rule is told as the replayed reader arrives here, after the stays in `past`. How long they
// will stay is left out.
pub fn Stop.told(self, layout: Layout, past: [Stay]) -> Told {
  Told { layout, top: @top, past, pace: @pace_so_far }
}

spec fn is_stop_for(stop: Stop, stay: Stay, recorded: Timeline) -> Bool {
  stay_ms = stay.to - stay.from
  clear_ms = stay_ms - waiting.blank_ms(recorded, stay)
  stop.top == stay.top
    and stop.reading_ms <= stay_ms
    and if clear_ms > 0 {
      stop.reading_ms == clear_ms and stop.patience_ms is none
    } else {
      stop.patience_ms is some(patience) and patience == stay_ms
    }
}

pub fn stops(recorded: Timeline) -> List<Stop> {
  claim result.all(stop => stop.visible == recorded.layout.visible(stop.top))
  claim every stop in result { recorded.layout.shows_just(stop.visible, stop.top) }

  // The reader visits the same positions, and never reads for longer than they really stayed. If
  // they saw the finished screen, they read it for just as long again.
  claim result.size == recorded.stays.size
  claim every at, stay in recorded.stays { is_stop_for(result[at], stay, recorded) }

  // The pace at a stop goes by the looks before it, and no others.
  claim every at, stop in result {
    (stop.pace_so_far else 0) == pace_of(looks_in(recorded)[..at], recorded.layout.screen)
  }

  // For a screen that stayed blank, the downloads matter only through the pace.
  claim every at, stop in result {
    if stop.patience_ms is not none {
      stop.reading_ms == time_to_read(
        recorded.stays[at],
        recorded.scroll_after(at),
        recorded.layout.screen,
        estimates.pace(recorded),
      )
    }
  }

  blank_ms = waiting.by_stay(recorded)
  paces = estimates.paces(recorded)
  screen = recorded.layout.screen
  var found = List<Stop>()
  for at, stay in recorded.stays {
    stay_ms = stay.to - stay.from
    stayed_blank = blank_ms[at] == stay_ms
    reading_ms = if stayed_blank {
      time_to_read(stay, recorded.scroll_after(at), screen, paces.overall)
    } else {
      stay_ms - blank_ms[at]
    }

    found.push(Stop {
      top: stay.top,
      visible: recorded.layout.visible(stay.top),
      pace_so_far: paces.so_far[at],
      reading_ms,
      patience_ms: if stayed_blank { stay_ms } else { none },
    })
  }

  found
}

// Taking a wait away never makes a reader slower. With no pace to go by, they keep their real time.
fn time_to_read(stay: Stay, scrolled: Int?, screen: Int, pace: Rate?) -> Int {
  recorded_ms = stay.to - stay.from

  // They would have read what their next scroll took off the screen, or with none, all of it.
  pixels = min((scrolled else screen).abs(), screen)
  min((pixels * 1000).ceil_div(pace else return recorded_ms), recorded_ms)
}
