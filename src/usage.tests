import ./samples { Sample, session }

fn usage_of(sent: Str) -> Usage { measure(session("1000:100 1000:20", 1000, sent, 5000)) }

test "a picture that the reader never reached is wasted" {
  expect usage_of("download:1:0:10:100 download:2:10:20:20") == Usage { viewed: 100, wasted: 20 }
}

test "a picture that comes as the reader scrolls away is wasted, unless they come back" {
  sent = "download:1:0:700:100 scroll:700:1000"
  expect usage_of(sent) == Usage { viewed: 0, wasted: 100 }
  expect usage_of("{sent} scroll:4999:999") == Usage { viewed: 100, wasted: 0 }
}

test "a download that was cut off, repeated, needless or later than the session is wasted" {
  expect usage_of("download:1:0:5:60 download:1:5:9:100") == Usage { viewed: 100, wasted: 60 }
  expect usage_of("download:1:0:5:100 download:1:0:5:100") == Usage { viewed: 100, wasted: 100 }
  expect usage_of("download:1:0:5:100 cached:1") == Usage { viewed: 0, wasted: 100 }
  expect usage_of("download:1:0:6000:100") == Usage { viewed: 0, wasted: 100 }
}

test "usage matches a look at every millisecond" (sample: Sample) {
  var viewed = 0
  for panel in 0..5 {
    if sample.steps.has(:cache(panel + 1)) { continue }
    for time in 0..sample.end() {
      if sample.shows(panel, time) and sample.has_picture(panel, time) {
        viewed += sample.bytes(panel)
        break
      }
    }
  }

  downloaded = sample.events().sum(event => if event is :download(sent) { sent.bytes } else { 0 })
  expect measure(sample.recorded()) == Usage { viewed, wasted: downloaded - viewed }
}
