// An episode is one tall strip of panels, which the reader scrolls down.

pub const max_panels = 1_000
pub const max_pixels = 1_000_000
pub const max_bytes = 100_000_000

pub type Height = Int where 1 <= it <= max_pixels
pub type FileSize = Int where 1 <= it <= max_bytes

pub data Panel { height: Height, bytes: FileSize }

pub data Episode { panels: List<Panel> } where 1 <= panels.size <= max_panels
