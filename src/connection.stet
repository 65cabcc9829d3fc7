// A replayed phone's connection, whose speed is shared by the downloads that are under way.
import ./episode { FileSize }
import ./estimates { Rate }
import ./events { PanelIndex, Time }
import ./timeline { Download }

// A download that's under way.
pub data Transfer {
  panel: PanelIndex,
  size: FileSize,
  start: Size,
  share: Int = 0,     // in bytes a second
  received: Int = 0,  // in thousandths of a byte, which is `share` for each millisecond
}

pub fn Transfer.is_complete(self) -> Bool { @received >= @size * 1000 }

pub type Connection {
  pub readonly speed: Rate,
  pub readonly latency_ms: Time,
  pub readonly now: Size = 0,
  pub readonly transfers: List<Transfer> = [],  // These are in no order.

  // The shares are right until this time. Most scrolls change none, so they're kept between calls.
  shares_expire: Int = 0,
}

pub fn Connection.new(speed: Rate, latency_ms: Time) -> Connection {
  Connection { speed, latency_ms }
}

pub fn Connection.begin(edit self, panel: PanelIndex, size: FileSize) {
  @transfers.push(Transfer { panel, size, start: @now })
  @shares_expire = @now
}

// Ends a transfer, whether or not it's complete, with the whole bytes that it has so far.
pub fn Connection.end(edit self, at: Size) -> Download {
  Transfer { panel, size, start, received, .. } = @transfers.swap_remove(at)
  @shares_expire = @now
  Download { panel, start, end: @now, bytes: min(received / 1000, size), latency_ms: @latency_ms }
}

// Lets time pass until a transfer is complete or has waited out the latency, but not past `until`.
// End the complete ones before calling this again.
pub fn Connection.advance(edit self, until: Int) {
  if @shares_expire <= @now { @share_out() }
  ms = min(@shares_expire, until) - @now
  for edit transfer in @transfers { transfer.received += transfer.share * ms }

  @now += ms
}

// Those that are receiving get equal shares, and the topmost of them also gets the remainder.
fn Connection.share_out(edit self) {
  latest_start = @now - @latency_ms
  receiving = @transfers.count(transfer => transfer.start <= latest_start)
  topmost = @transfers.find_min_by(transfer => (transfer.start > latest_start, transfer.panel))
  @shares_expire = Int.max_value()
  for at, edit transfer in @transfers {
    if transfer.start > latest_start {
      transfer.share = 0
      @shares_expire = min(@shares_expire, transfer.start + @latency_ms)
      continue
    }

    transfer.share = @speed / receiving + if topmost == at { @speed % receiving } else { 0 }
    if transfer.share > 0 {
      needed_ms = (transfer.size * 1000 - transfer.received).ceil_div(transfer.share)
      @shares_expire = min(@shares_expire, @now + needed_ms)
    }
  }
}
