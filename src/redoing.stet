// Carrying on after a write has failed. That leaves its tree half changed, so the store goes back
// to its last commit, as after a crash, and then makes the uncommitted edits again.
part of store

// Forgets all that isn't committed, and frees the room that it took. A job keeps its copies, and
// can go on once the same edits have been made again.
fn Store.roll_back(edit self) {
  open_files = @trees.keys()
  @trees.clear()
  @catalog = Catalog { ..@lock().load_catalog(), place: @catalog.place }
  @has_changes = false

  // Opening a file cuts off the pages that were added to its end.
  for file in open_files {
    if not @is_needed(file) { continue }

    // One that can't be opened now only stops whoever asked for it.
    @trees[file] = @open_tree(file) catch e {
      if e is FolderMoved(_) { fail e }
      if @is_in_job(file) { @drop_job_or_fail(e, :one_file) }
      continue
    }
  }

  @remove_unowned_files()
  @reserve_spares()
}

// Commits edits whose commit lacked room, making some in one way after another until they fit.
fn Store.redo_with_more_room(edit self, edits: [Assignment], cause: io.Error) {
  claim if succeeds { io.save returned _ }
  claim if succeeds {
    after Store.roll_back returned _ { Store.redo(edits: edits) returned _ }
  }

  var latest = cause
  loop {
    @make_room(latest)
    latest = catch_lack_of_room(() => @redo(edits)) else return
  }
}

// Commits edits that were rolled back.
fn Store.redo(edit self, edits: [Assignment]) {
  // Each key is given the outcome that it had, and then the catalog is saved.
  claim if succeeds {
    every assigned in edits {
      Tree.set(key: assigned.key, value: assigned.value) returned _
    }
  }

  claim if succeeds {
    after Tree.set returned _ { io.save returned _ }
  }

  claim if succeeds { io.save returned _ }

  period = @catalog.period.number
  for assigned in edits {
    file = @catalog.ownership.owner(assigned.key)
    @tree_beside_others(file).set(assigned.key, assigned.value, period)
  }

  // A job that has started again hasn't counted these edits.
  if @job?.pace.admits_edit() == true { @record_setback() }
  @has_changes = true
  @write_changes()
}
