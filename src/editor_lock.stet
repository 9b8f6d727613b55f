// The lock that lets one editor at a time change a store. It and the editor's open files follow the
// store's folder if that's moved, but a path then leads to whatever took its place. So each change
// that's made by a path goes through here.
import file_details
import io
import ./catalog { Catalog, saved_checksum }

pub data FolderMoved { store: Text }

pub FolderMoved is Shown {
  fn text(self) -> LogLine { "{@store} was moved or replaced while it was being edited" }
}

pub type EditorLock {
  pub readonly folder: Path,
  pub readonly place: Text,  // the folder's full path when the lock was asked for
  held: io.Lock,
  checksum: u32? = none,  // of the catalog that's on the disk, if that's known
}

pub fn EditorLock.wait_for(folder: Path) -> EditorLock {
  opened = io.Folder.open_to_edit("{folder}/")
  lock = EditorLock { folder, place: io.real_path(folder), held: opened.lock() }
  lock.check()
  lock
}

// Fails if the folder has been moved or replaced, or another catalog has been put in it.
pub fn EditorLock.check(self) {
  is_there = @is_in_place() catch io.Error { reason: :missing | :not_folder, .. } { false }
  if not is_there { fail FolderMoved { store: @folder.display() } }
}

fn EditorLock.is_in_place(self) -> Bool {
  locked = file_details.metadata_of(@held.file)
  found = io.stat(@folder) else return false
  (found.device, found.inode) == (locked.device, locked.inode)
    and io.real_path(@folder) == @place
    and (@checksum is none or saved_checksum(@folder) == @checksum)
}

pub fn EditorLock.load_catalog(edit self) -> Catalog {
  @check()
  @checksum = saved_checksum(@folder)
  Catalog.load(@folder)
}

pub fn EditorLock.save_catalog(edit self, catalog: Catalog) {
  claim before io.save(_, _) { EditorLock.check returned _ }

  @check()
  @checksum = none  // A save that fails may still have replaced the catalog.
  @checksum = catalog.save(@folder)
}

pub fn EditorLock.open_to_write(self, path: Path) -> io.File {
  claim before io.open_to_write(_) { EditorLock.check returned _ }

  @check()
  io.open_to_write(path, create: false)
}

pub fn EditorLock.create_new(self, path: Path, replacing: Path) -> io.File {
  claim before io.create_new(_, _) { EditorLock.check returned _ }

  @check()
  io.create_new(path, replacing)
}

pub fn EditorLock.remove(self, path: Path, durable: Bool = true) {
  claim before io.remove(_) { EditorLock.check returned _ }

  @check()
  io.remove(path, durable)
}
