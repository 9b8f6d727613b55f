// A file that only holds room on the store's disk. A split has to write a few pages there before it
// can free any, and this lets it do so when the disk is already full.
import io
import ./catalog { catalog_path }
import ./page_file { is_lack_of_room }

// This is enough for the pages along a cut, and a new catalog.
const spare_size = 256 * 1024

pub fn path(store: Path) -> Path { "{store}/spare" }

// Holds as much of the room as the disk has. Whoever may write the catalog may write this too.
pub fn reserve(store: Path) {
  {
    file = if io.exists(path(store)) {
      io.open_to_write(path(store), create: false)
    } else {
      io.create_new(path(store), replacing: catalog_path(store))
    }

    missing = spare_size - file.size()
    if missing > 0 { file.add(List.filled(missing, u8(0))) }
  } catch e {
    if not is_lack_of_room(e) { fail e }
  }
}

pub fn release(store: Path) { io.remove(path(store), durable: false) }
