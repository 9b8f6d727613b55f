// An editor's turn at a store. Its lock and its open files follow the store's folder if that's
// moved, but a path then leads to whatever took its place. So each change that's made by a path
// goes through here.
import file_details
import io
import ./catalog { Catalog, saved_checksum }

pub data Moved { store: Text }

pub Moved is Shown {
  fn text(self) -> LogLine { "{@store} was moved or replaced while it was being edited" }
}

pub type Turn {
  pub readonly folder: Path,
  pub readonly place: Text,  // the folder's full path when the turn was asked for
  lock: io.Lock,
  checksum: u32? = none,  // of the catalog that's on the disk, if that's known
}

pub fn Turn.wait_for(folder: Path) -> Turn {
  opened = io.Folder.open_to_edit("{folder}/")
  turn = Turn { folder, place: io.real_path(folder), lock: opened.lock() }
  turn.check()
  turn
}

// Fails if the folder has been moved or replaced, or another catalog has been put in it.
pub fn Turn.check(self) {
  is_own = @is_in_place() catch io.Error { reason: :missing | :not_folder, .. } { false }
  if not is_own { fail Moved { store: @folder.display() } }
}

fn Turn.is_in_place(self) -> Bool {
  locked = file_details.metadata_of(@lock.file)
  found = io.stat(@folder) else return false
  (found.device, found.inode) == (locked.device, locked.inode)
    and io.real_path(@folder) == @place
    and (@checksum is none or saved_checksum(@folder) == @checksum)
}

pub fn Turn.load_catalog(edit self) -> Catalog {
  @check()
  @checksum = saved_checksum(@folder)
  Catalog.load(@folder)
}

pub fn Turn.save_catalog(edit self, catalog: Catalog) {
  claim before io.save(_, _) { Turn.check returned _ }

  @check()
  @checksum = none  // A save that fails may still have replaced the catalog.
  @checksum = catalog.save(@folder)
}

pub fn Turn.open_to_write(self, path: Path) -> io.File {
  claim before io.open_to_write(_) { Turn.check returned _ }

  @check()
  io.open_to_write(path, create: false)
}

pub fn Turn.create_new(self, path: Path, replacing: Path) -> io.File {
  claim before io.create_new(_, _) { Turn.check returned _ }

  @check()
  io.create_new(path, replacing)
}

pub fn Turn.remove(self, path: Path, durable: Bool = true) {
  claim before io.remove(_) { Turn.check returned _ }

  @check()
  io.remove(path, durable)
}
