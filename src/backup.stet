// Making a store of its own from a reader's view. The catalog comes last, so until the backup is
// whole, no command reads it as stock.
import file_details
import io
import ./catalog { Catalog, FileEntry, catalog_path }
import ./page_file { PageFile }
import ./store { GaveWay, Store }

pub fn write(edit store: Store, folder: Path) {
  is_new = not io.exists(folder)
  if not is_new { require_empty(folder) }

  // Of two backups into one folder, the one that doesn't get this far leaves it alone.
  io.make_folders(folder)
  _lock = io.lock("{folder}/", 0s)
  require_empty(folder)

  var made = List<Path>()
  fill(edit store, folder, edit made) catch e {
    if is_new { made.insert(0, folder) }
    remove_all(made) catch cause { Log.line("couldn't remove an unfinished backup: {cause}") }
    fail e
  }
}

fn require_empty(folder: Path) {
  if not io.list_names(folder).is_empty() { fail io.error(folder, :not_empty) }
}

// Adds each file that it makes to `made`.
fn fill(edit store: Store, folder: Path, edit made: List<Path>) {
  // The catalog gets its name only after the check, and once all else has been synced.
  claim before io.rename(_, _) { Store.check returned _ }
  claim before io.rename(_, _) {
    after Store.copy_file returned _ { PageFile.sync returned _ }
  }

  claim before io.rename(_, _) {
    after create_like returned _ { io.sync(folder) returned _ }
  }

  claim if succeeds { io.rename returned _ }

  store.check()
  var catalog = Catalog {
    page_size: store.catalog.page_size,
    period: store.catalog.period,
    ownership: store.catalog.ownership,
    files: Map(),
    place: io.real_path(folder),
    spares: Map(),
    commits: 0,
    replaced: [],
  }

  for range in catalog.ownership.ranges {
    path = FileEntry {}.path(folder, range.file)
    file = create_like(store.catalog.path(store.folder, range.file), path, edit made)
    var pages = PageFile(file, catalog.page_size)
    catalog.files[range.file] = FileEntry { root: store.copy_file(range.file, edit pages) }
    pages.sync()
  }

  draft: Path = "{folder}/catalog.new"
  file = create_like(catalog_path(store.folder), draft, edit made)
  file.add(catalog.encode())
  file.sync()
  io.sync(folder)
  made.push(catalog_path(folder))
  io.rename(draft, catalog_path(folder))
}

// Makes an empty file with the permissions of `original`.
fn create_like(original: Path, path: Path, edit made: List<Path>) -> io.File {
  if io.stat_no_follow(original)?.kind != :link {
    file = io.create_new(path, replacing: original)
    made.push(path)
    if not io.exists(original) { fail GaveWay {} }  // Its permissions have gone with it.
    return file
  }

  // `create_new` won't follow a link. If this user can't give the file its group, it stays private.
  io.save_new_private(path, [])
  made.push(path)
  file = io.open_to_write(path, create: false)
  _ = file_details.copy_permissions(io.open(original), file)
  file
}

// The newest goes first, so a catalog never outlasts its files.
fn remove_all(made: [Path]) {
  for path in reverse made { io.remove(path) }
}
