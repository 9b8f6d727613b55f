// Keeping room for splits, and carrying on when a split or a join lacks it. A write that fails
// leaves its tree half changed, so the store goes back to its last commit, as after a crash.
part of store

// How many pages are moved for each commit, when room is given back at once.
const urgent_budget = 1024

// Forgets all that isn't committed, and frees the room that it took. A job keeps its copies, and
// can go on once the same edits have been made again.
fn Store.roll_back(edit self) {
  open_files = @trees.keys()
  @trees.clear()
  @catalog = Catalog { ..@lock().load_catalog(), place: @catalog.place }
  @has_changes = false

  // Opening a file cuts off the pages that were added to its end.
  for file in open_files {
    if not @is_needed(file) { continue }

    // One that can't be opened now only stops whoever asked for it.
    @trees[file] = @open_tree(file) catch e {
      if e is FolderMoved(_) { fail e }
      if @is_in_job(file) { @drop_job_or_fail(e, :one_file) }
      continue
    }
  }

  @remove_unowned_files()
  @reserve_spares()
}

// Commits edits whose commit lacked room, making some in one way after another until they fit.
fn Store.redo_with_more_room(edit self, edits: [Assignment], cause: io.Error) {
  claim if succeeds { io.save returned _ }
  claim if succeeds {
    after Store.roll_back returned _ { Store.redo(edits: edits) returned _ }
  }

  var latest = cause
  loop {
    @make_room(latest)
    latest = catch_lack_of_room(() => @redo(edits)) else return
  }
}

// Rolls back a commit that failed, and finds it more room. If there's none, it fails with `cause`.
fn Store.make_room(edit self, cause: io.Error) {
  if @costliest_pin(cause) is some(pin) {
    @dismissed.add(pin)
    @roll_back()
  } else if cause.reason is :full and not @files_grown_for_readers().is_empty() {
    @take_room_from_readers()
  } else if @job is not none {
    @restart_or_give_way(cause)
  } else if @is_shrinking() {
    @roll_back()
    @finish_shrinking()
  } else {
    fail cause
  }
}

// Rolls back when room runs out during a job. That starts again if readers that have ended left
// some, and otherwise gives way.
fn Store.restart_or_give_way(edit self, cause: io.Error) {
  if cause.reason is not :full or (@files_to_pack().is_empty() and not @has_delayed_work()) {
    return @give_way(cause)
  }

  // Packing moves the source's pages, so their copies would be of no use.
  stopped = @job.take() else panic("a job is under way")
  @job = Job { ..stopped, mirror: Mirror(stopped.mirror.from) }
  @roll_back()
  @take_room_from_ended_readers()
  if @job is none { return }  // It was automatic, and has met trouble.

  // Each new start needs more room than the last had, so readers can't keep a job from ending.
  size = @size_of_files()
  if stopped.size_at_restart is some(earlier) and size >= earlier { return @give_way(cause) }

  @start(stopped.plan, Mirror(stopped.mirror.from)) catch Damaged(damage) {
    @drop_job_or_fail(damage, :one_file)
  }

  edit job = @job else return
  job.size_at_restart = size
  job.target_length = min(job.target_length, stopped.target_length)
}

fn Store.size_of_files(self) -> Int {
  paths = @catalog.files.keys().map(file => @catalog.path(@folder, file))
  paths.sum(path => (io.stat(path)?.size else 0) catch _ { 0 })  // A disk may be out of reach.
}

// Drops the job for lack of room, rolls back, and gives back all the room that jobs have taken.
fn Store.give_way(edit self, cause: io.Error) {
  job = @drop_job(:no_room(cause))
  @roll_back()
  @stalled.clear()

  // Edits may have put pages after a join's copies. The free pages that its target began with
  // stay, since on a full disk they're all the room that edits have.
  while @can_shrink(job.plan.target) {
    @shrink_step(job.plan.target, urgent_budget, floor: job.target_length)
  }

  @finish_shrinking()
}

fn Store.finish_shrinking(edit self) {
  while @file_to_shrink() is some(file) { @shrink_step(file, urgent_budget) }
}

// Commits edits that were rolled back.
fn Store.redo(edit self, edits: [Assignment]) {
  // Each key is given the outcome that it had, and then the catalog is saved.
  claim if succeeds {
    every assigned in edits {
      Tree.set(key: assigned.key, value: assigned.value) returned _
    }
  }

  claim if succeeds {
    after Tree.set returned _ { io.save returned _ }
  }

  claim if succeeds { io.save returned _ }

  period = @catalog.period.number
  for assigned in edits {
    file = @catalog.ownership.owner(assigned.key)
    @tree_beside_others(file).set(assigned.key, assigned.value, period)
  }

  // A job that has started again hasn't counted these edits.
  if @job?.pace.admits_edit() == true { @record_setback() }
  @has_changes = true
  @write_changes()
}

fn Store.reserve_own_spare(self) { spare.reserve(@lock(), spare.path(@folder)) }

fn Store.reserve_spares(edit self) {
  @reserve_own_spare()
  for range in copy @catalog.ownership.ranges { @reserve_spare_beside(range.file) }
}

// The spare of a file that's in another folder.
fn Store.spare_beside(self, file: FileNumber) -> Path? {
  folder = try @catalog.entry(file).folder
  spare.path_in(@folder, folder, try @catalog.spares.get(folder))
}

fn Store.is_mounted(self, file: FileNumber) -> Bool {
  io.exists(@catalog.path(@folder, file)) catch _ { false }
}

// A disk that's out of reach or broken mustn't stop edits to the others.
fn Store.reserve_spare_beside(edit self, file: FileNumber) {
  folder = @catalog.entry(file).folder else return
  if not @is_mounted(file) { return }

  {
    path = @spare_beside(file) else @list_spare(folder)
    if spare.is_whole(path) { return }

    // The disk may fill before the next run, so the room has to outlast a power cut.
    spare.reserve(@lock(), path)
    io.sync(path)
    io.sync_parent(path)
  } catch io.Error(e) {
    if not is_lack_of_room(e) { Log.line("couldn't set room aside for a split: {e}") }
  }
}

fn Store.list_spare(edit self, folder: Str) -> Path {
  tag = new_tag()
  @catalog.spares[folder] = tag
  @save_catalog() catch e {
    @catalog.spares.swap_remove(folder)
    fail e
  }

  spare.path_in(@folder, folder, tag)
}

// Removes the spare beside a file that's leaving, unless another file stays in that folder.
fn Store.remove_unneeded_spare(self, leaving: FileNumber) {
  path = @spare_beside(leaving) else return
  folder = @catalog.entry(leaving).folder
  if not @catalog.files.any((file, entry) => entry.folder == folder and @is_needed(file)) {
    @lock().remove(path)
  }
}
