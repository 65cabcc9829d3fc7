// A replayed phone's connection, whose speed is shared by the downloads that are under way.
part proofs/connection

import ./episode { FileSize }
import ./estimates { Rate }
import ./events { PanelIndex, Time }
import ./timeline { Download }

// A download that's under way.
pub data Transfer {
  panel: PanelIndex,
  size: FileSize,
  start: Size,
  share: Int = 0,     // in bytes a second
  received: Int = 0,  // in thousandths of a byte, which is `share` for each millisecond
}

pub fn Transfer.is_complete(self) -> Bool { @received >= @size * 1000 }

// The bytes of the downloads that did all of their receiving between these times.
pub spec fn bytes_between(downloads: [Download], from: Int, to: Int) -> Int {
  downloads.sum(each => if from <= each.start + each.latency_ms and each.end <= to {
    each.bytes
  } else {
    0
  })
}

// Whether no stretch of time, however short, has more bytes than this speed could bring.
pub spec fn keeps_to_speed(downloads: [Download], speed: Int) -> Bool {
  every from: Int, to: Int {
    1000 * bytes_between(downloads, from, to) <= speed * max(to - from, 0)
  }
}

pub type Connection {
  pub readonly speed: Rate,
  pub readonly latency_ms: Time,
  pub readonly now: Size = 0,
  pub readonly transfers: List<Transfer> = [],  // These are in no order.
  pub readonly ended: List<Download> = [],

  // The shares are right until this time. Most scrolls change none, so they're kept between calls.
  shares_expire: Int = 0,
}
  claim keeps_to_speed(@ended, @speed)
  claim every download in @ended { download.end <= @now and download.latency_ms == @latency_ms }
  claim @transfers.sum(transfer => transfer.share) <= @speed
  claim every transfer in @transfers {
    transfer.start <= @now
      and transfer.share >= 0
      and transfer.received >= 0
      and (transfer.share == 0 or transfer.start + @latency_ms <= @now)
  }

  // Counting the transfers' bytes too means that any of them can be ended at any time.
  claim every from: Int {
    1000 * bytes_between(@ended, from, @now) + received_since(@transfers, from - @latency_ms)
      <= @speed * max(@now - from, 0)
  }

pub fn Connection.new(speed: Rate, latency_ms: Time) -> Connection {
  claim result.speed == speed and result.latency_ms == latency_ms and result.now == 0
  claim result.transfers.is_empty() and result.ended.is_empty()

  Connection { speed, latency_ms }
}

pub fn Connection.begin(edit self, panel: PanelIndex, size: FileSize) {
  claim @transfers == old @transfers + [Transfer { panel, size, start: @now }]
  claim @now == old @now
    and @ended == old @ended
    and @speed == old @speed
    and @latency_ms == old @latency_ms

  @transfers.push(Transfer { panel, size, start: @now })
  @shares_expire = @now
}

// Ends a transfer, whether or not it's complete, with the whole bytes that it has so far.
pub fn Connection.end(edit self, at: Size) -> Download {
  claim at < old @transfers.size and @transfers == (old @transfers).swap_removed(at)
  claim @ended == old @ended + [result]
  claim @now == old @now and @speed == old @speed and @latency_ms == old @latency_ms
  claim result.panel == (old @transfers)[at].panel
    and result.start == (old @transfers)[at].start
    and result.end == @now
  claim (result.bytes == (old @transfers)[at].size) == (old @transfers)[at].is_complete()

  spec was = self
  Transfer { panel, size, start, received, .. } = @transfers.swap_remove(at)
  @shares_expire = @now
  download = Download {
    panel,
    start,
    end: @now,
    bytes: min(received / 1000, size),
    latency_ms: @latency_ms,
  }

  @ended.push(download)
  proof one_more_ended(was, at, download)
  download
}

pub fn Connection.into_ended(take self) -> List<Download> { take @ended }

pub spec fn are_same_requests(transfers: [Transfer], others: [Transfer]) -> Bool {
  transfers.size == others.size and every at, transfer in transfers {
    transfer.panel == others[at].panel
      and transfer.size == others[at].size
      and transfer.start == others[at].start
  }
}

// Lets time pass until a transfer is complete or has waited out the latency, but not past `until`.
pub fn Connection.advance(edit self, until: Int) {
  proved require @now < until and every transfer in @transfers { not transfer.is_complete() }
  claim old @now < @now <= until and are_same_requests(@transfers, old @transfers)
  claim @ended == old @ended and @speed == old @speed and @latency_ms == old @latency_ms

  if @shares_expire <= @now { @share_out() }
  ms = min(@shares_expire, until) - @now
  spec was = self
  for edit transfer in @transfers { transfer.received += transfer.share * ms }

  proof time_passes(was, @transfers, ms)
  @now += ms
}

// Those that are receiving get equal shares, and the topmost of them also gets the remainder.
fn Connection.share_out(edit self) {
  proved require every transfer in @transfers { not transfer.is_complete() }
  claim @shares_expire > @now and are_same_requests(@transfers, old @transfers)
  claim @now == old @now
    and @ended == old @ended
    and @speed == old @speed
    and @latency_ms == old @latency_ms

  latest_start = @now - @latency_ms
  receiving = @transfers.count(transfer => transfer.start <= latest_start)
  topmost = @transfers.find_min_by(transfer => (transfer.start > latest_start, transfer.panel))
  @shares_expire = Int.max_value()
  spec was = @transfers
  for at, edit transfer in @transfers {
    invariant @shares_expire > @now

    if transfer.start > latest_start {
      transfer.share = 0
      @shares_expire = min(@shares_expire, transfer.start + @latency_ms)
      continue
    }

    transfer.share = @speed / receiving + if topmost == at { @speed % receiving } else { 0 }
    if transfer.share > 0 {
      needed_ms = (transfer.size * 1000 - transfer.received).ceil_div(transfer.share)
      @shares_expire = min(@shares_expire, @now + needed_ms)
    }
  }

  proof shares_fit(was, @transfers, latest_start, @speed, topmost)
}
