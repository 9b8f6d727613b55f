// Keeping a spare in the store's folder, and in each other folder that has one of its files.
part of store

fn Store.reserve_own_spare(self) { spare.reserve(@lock(), spare.path(@folder)) }

fn Store.reserve_spares(edit self) {
  @reserve_own_spare()
  for range in copy @catalog.ownership.ranges { @reserve_spare_beside(range.file) }
}

// The spare of a file that's in another folder.
fn Store.spare_beside(self, file: FileNumber) -> Path? {
  folder = try @catalog.entry(file).folder
  spare.path_in(@folder, folder, try @catalog.spares.get(folder))
}

// A disk that's out of reach or broken mustn't stop edits to the others.
fn Store.reserve_spare_beside(edit self, file: FileNumber) {
  folder = @catalog.entry(file).folder else return
  if not @is_mounted(file) { return }

  {
    path = @spare_beside(file) else @list_spare(folder)
    if spare.is_whole(path) { return }

    // The disk may fill before the next run, so the room has to outlast a power cut.
    spare.reserve(@lock(), path)
    io.sync(path)
    io.sync_parent(path)
  } catch io.Error(e) {
    if not is_lack_of_room(e) { Log.line("couldn't set room aside for a split: {e}") }
  }
}

fn Store.list_spare(edit self, folder: Str) -> Path {
  tag = new_tag()
  @catalog.spares[folder] = tag
  @save_catalog() catch e {
    @catalog.spares.swap_remove(folder)
    fail e
  }

  spare.path_in(@folder, folder, tag)
}

// Removes the spare beside a file that's leaving, unless another file stays in that folder.
fn Store.remove_unneeded_spare(self, leaving: FileNumber) {
  path = @spare_beside(leaving) else return
  folder = @catalog.entry(leaving).folder
  if not @catalog.files.any((file, entry) => entry.folder == folder and @is_needed(file)) {
    @lock().remove(path)
  }
}
