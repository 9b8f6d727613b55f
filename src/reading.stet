// Reading the store as it was at one commit, while an editor may go on to others.
part of store

// An editor looks for pins after it has replaced the catalog, and before it frees any page. So the
// pins were in time if their catalog is still the latest once they're all there.
fn Store.open_view(folder: Path) -> Store {
  loop {
    readers = Readers(folder)
    catalog = Catalog.load(folder)
    for range in catalog.ownership.ranges { readers.add(catalog.pin(range.file)) }
    if Catalog.load(folder).commits == catalog.commits {
      return Store { folder, access: :reading, readers, catalog }
    }
  }
}
