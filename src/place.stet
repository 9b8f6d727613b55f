// Keeps a copy of a store away from the files that it shares with the original. `cp -a` copies a
// link and not what's behind it, and such a copy can't be told from a store that was moved.
import io
import ./catalog { Catalog, catalog_path }
import ./spare

pub data Displaced { store: Text, from: Text }

pub Displaced is Shown {
  fn text(self) -> LogLine {
    advice: LogLine = "If no other store uses those now, run: stock adopt {@store}"
    "{@store} was copied or moved from {@from}, and reaches files through a link. {advice}"
  }
}

// Fails if the store was last edited somewhere else, and may share files with one that's there.
pub fn check(store: Path, catalog: Catalog) {
  from = catalog.place else return
  if from != io.real_path(store) and has_linked_file(store, catalog) {
    fail Displaced { store: store.display(), from }
  }
}

fn has_linked_file(store: Path, catalog: Catalog) -> Bool {
  for file, entry in catalog.files {
    if entry.folder is some(name) and is_link("{store}/{name}") { return true }
    if is_link(entry.path(store, file)) { return true }
  }

  is_link(catalog_path(store))
    or is_link(spare.path(store))
    or catalog.spares.any((folder, tag) => is_link(spare.path_in(store, folder, tag)))
}

// Where a link leads doesn't matter. The original may reach even a place inside the copy's folder,
// and a link that can't be followed now may lead to a disk that's mounted or allowed later.
fn is_link(path: Path) -> Bool { io.stat_no_follow(path)?.kind == :link }
