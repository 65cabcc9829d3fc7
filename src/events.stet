// What an app reports about one session.
import ./episode { Episode, max_bytes, max_panels, max_pixels }

pub const max_session_ms = 24 * 60 * 60 * 1000
const max_position = max_panels * max_pixels

// Milliseconds since the reader opened the episode, by the app's own clock.
pub type Time = Int where 0 <= it <= max_session_ms

// Pixels from the top of the episode to the top of the screen. A phone can scroll past either end.
pub type Position = Int where -max_position <= it <= max_position

// This counts from 0, though the protocol numbers panels from 1.
pub type PanelIndex = Int where 0 <= it < max_panels

pub type ByteCount = Int where 0 <= it <= max_bytes

pub data Scroll { at: Time, top: Position }

// One attempt to fetch a picture. If `bytes` is less than the panel's size, it was cut off.
// Its first byte came `latency_ms` after its start. Batches that were saved before apps could
// report that read as 0, so they still equal their repeats.
// This is what apps send and the store saves. Measuring and replaying use the looser `Download`.
pub data Attempt {
  panel: PanelIndex,
  start: Time,
  end: Time,
  bytes: ByteCount,
  latency_ms: Time = 0,
} where start + latency_ms <= end

pub type Event = scroll(Scroll) | download(Attempt) | cached(PanelIndex)

pub fn Event.fits(self, episode: Episode) -> Bool {
  match self {
    :scroll(_) => true
    :download(attempt) => {
      episode.panels.get(attempt.panel) is some(panel) and attempt.bytes <= panel.bytes
    }
    :cached(panel) => panel < episode.panels.size
  }
}
