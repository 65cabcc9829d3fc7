// Runs until the given time, and returns each picture that arrived, with when it did.
fn Connection.arrivals_until(edit self, until: Int) -> List<(Int, Int)> {
  var arrivals = List<(Int, Int)>()
  while @now < until {
    @advance(until)
    while @transfers.find_where(transfer => transfer.is_complete()) is some(at) {
      arrivals.push((@end(at).panel, @now))
    }
  }

  arrivals.sorted()
}

test "downloads share the speed equally, and the others speed up when one arrives" {
  var connection = Connection(1000, 0)
  connection.begin(0, 300)
  connection.begin(1, 100)
  expect connection.arrivals_until(9000) == [(0, 400), (1, 200)]
}

test "a download that's waiting out the latency takes none of the speed" {
  var connection = Connection(1000, 100)
  connection.begin(1, 200)
  expect connection.arrivals_until(150).is_empty()
  connection.begin(0, 500)
  expect connection.arrivals_until(9000) == [(0, 800), (1, 350)]
}

test "the topmost download that's receiving gets all of the remainder" {
  var connection = Connection(5, 1000)
  for panel in [3, 1, 2] { connection.begin(panel, 100) }

  _ = connection.arrivals_until(1000)
  connection.begin(0, 100)
  _ = connection.arrivals_until(2000)
  expect connection.transfers.map(transfer => transfer.received) == [1000, 3000, 1000, 0]
}

test "at less than a byte a second each, only the topmost download receives" {
  var connection = Connection(1, 0)
  for panel in [1, 0] { connection.begin(panel, 2) }

  expect connection.arrivals_until(9000) == [(0, 2000), (1, 4000)]
}

test "what's left of a share in a picture's last millisecond is lost" {
  var connection = Connection(20_000, 0)
  connection.begin(0, 1)
  connection.begin(1, 11)
  expect connection.arrivals_until(9000) == [(0, 1), (1, 2)]
}

test "a download that's ended early has its whole bytes so far" {
  var connection = Connection(999, 10)
  connection.begin(4, 100)
  _ = connection.arrivals_until(20)
  expect connection.end(0) == Download { panel: 4, start: 0, end: 20, bytes: 9, latency_ms: 10 }
}
