import ./samples { Look, Sample, Small, SmallTime, Tick, pace_of_looks, session }

fn recorded(sent: Str) -> Timeline { session("5000:1000 5000:3000", 1000, sent, 100_000) }

test "speed, latency and pace match a look at every tick" (sample: Sample, tick: Tick) {
  timeline = sample.recorded(tick.ms)
  expect speed(timeline).map(known => Int(known)) == sample.speed(tick.ms)
  expect latency(timeline) == sample.latency(tick.ms)
  expect pace(timeline).map(known => Int(known)) == sample.pace(tick.ms)
}

// ## Speed

test "speed leaves out idle time, and counts downloads that overlap once" {
  expect speed(recorded("download:1:0:1000:1000 download:2:9000:10000:3000")) == 2000
  expect speed(recorded("download:2:500:1000:3000 download:1:0:1000:1000")) == 4000
}

test "a repeat counts toward speed, and so does a download of a cached panel" {
  expect speed(recorded("download:1:0:1000:1000 download:1:2000:5000:1000")) == 500
  expect speed(recorded("cached:1 download:1:0:1000:1000 download:2:0:9000:1")) == 1000
}

test "every download counts toward speed until a whole picture has come in time" {
  expect speed(recorded("download:1:0:2000:500")) == 250
  expect speed(recorded("download:1:0:86400000:1")) == 1
  expect speed(recorded("cached:1 download:2:0:2000:1000 download:2:98001:100001:3000")) == 1000
}

test "a download that took no time counts toward speed" {
  expect speed(recorded("download:1:7:7:1000")) == 1_000_000
}

test "a session that received no bytes has no speed" {
  expect speed(recorded(each("cached:1", "download:1:0:500:0"))) is none
}

test "a download counts toward speed only from its first byte" {
  expect speed(recorded("download:1:0:1500:1000:1000")) == 2000
  expect speed(recorded("download:1:0:1500:1000:1500")) == 1_000_000

  // The one that began later is the first to receive.
  expect speed(recorded("download:1:0:3000:1000:2000 download:2:100:1500:3000:500")) == 2000
}

test "a download whose first byte is at its end adds its bytes to speed, and no time" {
  expect speed(recorded("download:1:0:1000:1000 download:2:2000:5000:3000:5000")) == 4000
}

test "busy time matches a look at every millisecond" (sample: Sample) {
  downloads = sample.recorded().downloads
  times = List.filled_by(40, time => time)
  expect busy_time(downloads)
    == times.count(time => downloads.any(d => d.start + d.latency_ms <= time < d.end))
}

// ## Latency

test "latency is the median wait for a first byte, and the lower one of an even number" {
  two = "download:1:0:900:1000:700 download:2:1000:2000:3000:1020"
  expect latency(recorded(two)) == 20
  expect latency(recorded("{two} download:1:3000:4000:1000:3300")) == 300
  expect latency(recorded("cached:1")) == 0
}

test "every download counts toward latency until a whole picture has come in time" {
  strays = "download:2:0:9000:0:9000 download:2:0:100001:3000:8000"
  expect latency(recorded(strays)) == 8000
  expect latency(recorded("{strays} download:1:0:100000:1000:5")) == 5
}

test "a wait is left out if another download was receiving in even one millisecond of it" {
  // The second download waits from 1000 until 1050, and the first waits for longer.
  (first, latency_ms) = each(
    ("0:1000:1000:900", 50),
    ("0:1001:1000:900", 900),
    ("0:2000:1000:1049", 1049),
    ("0:2000:1000:1050", 50),
    ("0:1020:1000:1020", 50),
  )
  expect latency(recorded("download:1:{first} download:2:1000:2000:3000:1050")) == latency_ms
}

test "a wait of 0 counts, whatever else is receiving" {
  expect latency(recorded("download:1:0:2000:1000:100 download:2:500:900:3000")) == 0
}

test "however many pictures queue behind the first, they add nothing to its latency" (
  first_wait: SmallTime,
  queue: List<(SmallTime, Small)>,
) {
  // Each is asked for while the first is under way, and begins to come as the one before it ends.
  var now = first_wait + 21
  var sent = "download:1:0:{now}:1000:{first_wait}"
  for (start, length) in queue {
    sent.add(" download:2:{start}:{now + length}:3000:{now}")
    now += length
  }

  expect latency(recorded(sent)) == first_wait
}

// ## Pace

test "waiting doesn't slow a reader's natural pace" {
  expect pace(recorded("cached:1 scroll:2000:500 scroll:4000:1000")) == 250
  expect pace(recorded("download:1:0:9000:1000 scroll:11000:500 scroll:13000:1000")) == 250
}

test "blanks, going back, jumps and breaks aren't reading" {
  first_look = "cached:1 scroll:2000:500"
  expect pace(recorded("{first_look} scroll:2100:5000 scroll:2200:5900 scroll:2300:6800")) == 250
  expect pace(recorded("{first_look} scroll:2100:100")) == 250
  expect pace(recorded("{first_look} scroll:2100:1501")) == 250
  expect pace(recorded("{first_look} scroll:20000:500 scroll:32001:600")) == 250
  expect pace(recorded("{first_look} scroll:32000:1500")) == 47
}

test "a reader who never scrolled on from a finished screen has no pace" {
  expect pace(recorded(each("cached:1", "scroll:1000:500 scroll:2000:900"))) is none
}

// ## Pace with wobbles
// A sample's screen is too short for a tenth of it to be a pixel, so these draw their own sessions.

type LookMs = Int where 1 <= it <= 30_000
type Move = flick(pixels: Flick) | wobble(pixels: Wobble)
type Flick = Int where 1 <= it <= 1000
type Wobble = Int where 1 <= it <= 100

test "however a reader's thumb wobbles, none of their reading time is lost" (
  moves: List<(LookMs, Move)>,
) {
  var sent = "cached:1", now = 0, top = 0, scrolled_down = 0, read_ms = 0
  for (ms, move) in moves {
    // Enough wobbles take the screen above the episode, where there's nothing to read.
    is_reading = top > -1000
    now += ms
    if is_reading { read_ms += ms }
    match move {
      :flick(pixels) => {
        top += pixels
        if is_reading { scrolled_down += pixels }
      }
      :wobble(pixels) => top -= pixels
    }

    sent.add(" scroll:{now}:{top}")
  }

  found = pace(session("1000000:1", 1000, sent, now + 1)).map(known => Int(known))
  expect found == if scrolled_down == 0 { none } else { (scrolled_down * 1000).ceil_div(read_ms) }
}

type TallScreen = Int where 9 <= it <= 31
type Distance = Int where 1 <= it <= 32
type AnyMove = back(Small) | on(Distance)

// The one panel is always on screen, and arrives at some point. A look lasts up to 40 seconds.
test "pace matches the model where some moves back are wobbles" (
  screen: TallScreen,
  arrival: SmallTime,
  moves: List<(SmallTime, AnyMove)>,
) {
  arrival_ms = arrival * Tick.long.ms
  var sent = "download:1:0:{arrival_ms}:1 scroll:0:10000"
  var looks = List<Look>()
  var now = 0
  var top = 10_000
  for (ticks, move) in moves {
    ms = max(ticks * Tick.long.ms, 1)
    now += ms
    looks.push(Look { top, ms, clear_ms: (now - arrival_ms).clamp(0, ms) })
    top += match move {
      :back(pixels) => -pixels
      :on(pixels) => pixels
    }

    sent.add(" scroll:{now}:{top}")
  }

  found = pace(session("1000000:1", screen, sent, now + 1)).map(known => Int(known))
  expect found == pace_of_looks(looks + [Look { top }], screen)
}
