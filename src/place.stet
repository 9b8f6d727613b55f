// Keeps a copy of a store away from the files that it shares with the original. `cp -a` copies a
// link and not what's behind it, and such a copy can't be told from a store that was moved.
import io
import ./catalog { Catalog, catalog_path }
import ./spare

pub data Displaced { store: Text, from: Text }

pub Displaced is Shown {
  fn text(self) -> LogLine {
    advice: LogLine = "If no other store uses those now, run: stock adopt {@store}"
    "{@store} was copied or moved from {@from}, and links to files outside its folder. {advice}"
  }
}

// Fails if the store was last edited somewhere else, and may share files with one that's there.
pub fn check(store: Path, catalog: Catalog) {
  from = catalog.place else return
  if from != io.real_path(store) and has_file_outside(store, catalog) {
    fail Displaced { store: store.display(), from }
  }
}

fn has_file_outside(store: Path, catalog: Catalog) -> Bool {
  for file, entry in catalog.files {
    if entry.folder is some(name) and leads_outside(store, "{store}/{name}") { return true }
    if leads_outside(store, entry.path(store, file)) { return true }
  }

  leads_outside(store, catalog_path(store))
    or leads_outside(store, spare.path(store))
    or catalog.spares.any((folder, tag) => leads_outside(store, spare.path_in(store, folder, tag)))
}

// A link counts even if it can't be followed now, since its disk may be mounted or allowed later.
fn leads_outside(store: Path, path: Path) -> Bool {
  if not io.exists(path) { return false }

  (io.stat(path) is none or not io.is_within(path, store)) catch io.Error { reason: :denied, .. } {
    true
  }
}
