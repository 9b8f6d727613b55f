// A file that only holds room on the store's disk. A split has to write a few pages there before it
// can free any, and this lets it do so when the disk is already full.
import io

// This is enough for the pages along a cut, and a new catalog.
const spare_size = 256 * 1024

// Holds as much of the room as the disk has.
pub fn reserve(store: Path) {
  {
    file = io.open_to_write("{store}/spare", durable: false)
    missing = spare_size - file.size()
    if missing > 0 { file.add(List.filled(missing, u8(0))) }
  } catch io.Error { reason: :full, .. } {}
}

pub fn release(store: Path) { io.remove("{store}/spare", durable: false) }
