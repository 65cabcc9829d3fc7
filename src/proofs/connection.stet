// Why a connection's downloads never receive faster than its speed.
part of connection

// The thousandths of a byte that have come for the transfers that began at this time or later.
spec fn received_since(transfers: [Transfer], start: Int) -> Int {
  transfers.sum(transfer => if transfer.start >= start { transfer.received } else { 0 })
}

spec fn is_after(transfer: Transfer, was: Transfer, ms: Int) -> Bool {
  transfer.panel == was.panel
    and transfer.size == was.size
    and transfer.start == was.start
    and transfer.share == was.share
    and transfer.received == was.received + was.share * ms
}

proof fn one_more_ended(was: Connection, at: Int, download: Download) {
  require 0 <= at < was.transfers.size
  require download.start == was.transfers[at].start and download.end == was.now
  require download.latency_ms == was.latency_ms
    and 1000 * download.bytes <= was.transfers[at].received
  claim keeps_to_speed(was.ended + [download], was.speed)
  claim every from: Int {
    1000 * bytes_between(was.ended + [download], from, was.now)
        + received_since(was.transfers.swap_removed(at), from - was.latency_ms)
      <= was.speed * max(was.now - from, 0)
  }

  prove every from: Int {
    received_since(was.transfers.swap_removed(at), from - was.latency_ms) >= 0
  }
}

proof fn gain_is_bounded(was: [Transfer], transfers: [Transfer], ms: Int, start: Int) {
  require ms >= 0 and transfers.size == was.size
  require every at, transfer in transfers {
    is_after(transfer, was[at], ms) and transfer.share >= 0
  }

  claim transfers.sum(transfer => transfer.share) == was.sum(transfer => transfer.share)
  claim received_since(transfers, start)
    <= received_since(was, start) + was.sum(transfer => transfer.share) * ms
  claim if every transfer in was { transfer.start < start or transfer.share == 0 } {
    received_since(transfers, start) == received_since(was, start)
  }

  decreases was.size

  if was.size > 0 {
    gain_is_bounded(was[..was.size - 1], transfers[..was.size - 1], ms, start)
  }
}

proof fn time_passes(was: Connection, transfers: [Transfer], ms: Int) {
  require ms >= 0 and transfers.size == was.transfers.size
  require every at, transfer in transfers { is_after(transfer, was.transfers[at], ms) }
  claim transfers.sum(transfer => transfer.share) <= was.speed
  claim every from: Int {
    1000 * bytes_between(was.ended, from, was.now + ms)
        + received_since(transfers, from - was.latency_ms)
      <= was.speed * max(was.now + ms - from, 0)
  } by {
    gain_is_bounded(was.transfers, transfers, ms, from - was.latency_ms)
    prove bytes_between(was.ended, from, was.now + ms) == bytes_between(was.ended, from, was.now)
  }
}

proof fn shares_add_up(
  was: [Transfer],
  transfers: [Transfer],
  latest_start: Int,
  equal: Int,
  extra: Int,
  topmost: Size?,
) {
  require transfers.size == was.size and extra >= 0
  require every at, transfer in transfers {
    transfer.share
      == if was[at].start > latest_start {
        0
      } else {
        equal + if topmost == at { extra } else { 0 }
      }
  }

  claim transfers.sum(transfer => transfer.share)
    <= was.count(transfer => transfer.start <= latest_start) * equal
      + if topmost is some(at) and at < was.size { extra } else { 0 }
  decreases was.size

  if was.size > 0 {
    shares_add_up(
      was[..was.size - 1],
      transfers[..was.size - 1],
      latest_start,
      equal,
      extra,
      topmost,
    )
  }
}

proof fn shares_fit(
  was: [Transfer],
  transfers: [Transfer],
  latest_start: Int,
  speed: Rate,
  topmost: Size?,
) {
  require transfers.size == was.size
  require every at, transfer in transfers {
    receiving = was.count(each => each.start <= latest_start)
    transfer.share
      == if was[at].start > latest_start {
        0
      } else {
        speed / receiving + if topmost == at { speed % receiving } else { 0 }
      }
  }

  claim transfers.sum(transfer => transfer.share) <= speed

  receiving = was.count(each => each.start <= latest_start)
  if receiving > 0 {
    shares_add_up(was, transfers, latest_start, speed / receiving, speed % receiving, topmost)
  }
}
