// The lines of SESSION's answer. COMPARE's are in comparison.stet, and SHRINK's in shrinking.stet.
import ./estimates { Rate }
import ./timeline { Timeline }
import ./usage
import ./waiting

pub fn lines(recorded: Timeline) -> List<Text> {
  used = usage.measure(recorded)
  latency_ms = estimates.latency(recorded)
  latency = if latency_ms == 0 { "" } else { " latency_ms={latency_ms}" }
  var found: List<Text> = [
    "time total_ms={recorded.duration()} wait_ms={waiting.total_ms(recorded)}",
    "data viewed_bytes={used.viewed} wasted_bytes={used.wasted}",
    "speed bytes_per_s={rate_text(estimates.speed(recorded))}{latency}",
    "pace pixels_per_s={rate_text(estimates.pace(recorded))}",
  ]
  for blank in waiting.blanks(recorded) {
    found.push("blank from_ms={blank.from} to_ms={blank.to} panel={blank.panel + 1}")
  }

  found
}

fn rate_text(rate: Rate?) -> Text {
  if rate is some(known) { "{known}" } else { "unknown" }
}
