// The lines of the publisher's reports.
import ./estimates { Rate }
import ./timeline { Timeline }
import ./usage
import ./waiting

pub fn session(recorded: Timeline) -> List<Text> {
  used = usage.measure(recorded)
  latency_ms = estimates.latency(recorded)
  latency = if latency_ms == 0 { "" } else { " latency_ms={latency_ms}" }
  var lines: List<Text> = [
    "time total_ms={recorded.duration()} wait_ms={waiting.total_ms(recorded)}",
    "data viewed_bytes={used.viewed} wasted_bytes={used.wasted}",
    "speed bytes_per_s={rate_text(estimates.speed(recorded))}{latency}",
    "pace pixels_per_s={rate_text(estimates.pace(recorded))}",
  ]
  for blank in waiting.blanks(recorded) {
    lines.push("blank from_ms={blank.from} to_ms={blank.to} panel={blank.panel + 1}")
  }

  lines
}

fn rate_text(rate: Rate?) -> Text {
  if rate is some(known) { "{known}" } else { "unknown" }
}
