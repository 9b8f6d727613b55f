// A file that only holds room on a disk. A split has to write a few pages to its old file before it
// can free any, and this lets it do so when that disk is already full. A store has a spare in its
// own folder, and in each other one where it has a file.
import io
import ./catalog { catalog_path }
import ./editor_lock { EditorLock }
import ./page_file { catch_lack_of_room }

// This is enough for the pages along a cut, and a new catalog.
const spare_size = 256 * 1024

pub fn path(store: Path) -> Path { "{store}/spare" }

pub fn path_in(store: Path, folder: Str, tag: u32) -> Path {
  name = "spare-{tag.hex(8)}"
  "{store}/{folder}/{name}"
}

pub fn is_whole(spare: Path) -> Bool { io.stat(spare)?.size == spare_size }

// Holds as much of the room as the disk has. Whoever may write the catalog may write this too.
pub fn reserve(lock: EditorLock, spare: Path) {
  catch_lack_of_room(() => {
    file = if io.exists(spare) {
      lock.open_to_write(spare)
    } else {
      lock.create_new(spare, replacing: catalog_path(lock.folder))
    }

    missing = spare_size - file.size()
    if missing > 0 { file.add(List.filled(missing, u8(0))) }
  })
}

pub fn release(lock: EditorLock, spare: Path) { lock.remove(spare, durable: false) }
