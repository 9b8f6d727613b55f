// Carrying on when a split or a join lacks room. A write that fails leaves its tree half changed,
// so the store goes back to its last commit, as it would after a crash.
part of store

// How many pages are moved for each commit, when room is given back at once.
const urgent_budget = 1024

// Returns what a move lacked room for, if one has been dropped since the last call.
pub fn Store.take_shortage(edit self) -> io.Error? { @shortage.take() }

// Forgets all that isn't committed, and frees the room that it took.
fn Store.roll_back(edit self) {
  // A save that failed may still have put its catalog in place.
  claim before Catalog.load(folder) { io.sync(folder) returned _ }

  open_files = @trees.keys()
  @trees.clear()
  io.sync(@folder)
  @catalog = Catalog { ..Catalog.load(@folder), place: @catalog.place }
  @has_changes = false

  // Opening a file cuts off the pages that were added to its end.
  for file in open_files {
    if @catalog.is_owner(file) { @trees[file] = @open_tree(file) }
  }

  @remove_unowned_files()
  spare.reserve(@folder)
}

// Drops any move, and gives back all the room that jobs have taken. Call `roll_back` first.
fn Store.give_way(edit self, cause: io.Error) {
  if @move.take() is some(move) {
    @shortage = cause

    // Edits may have put pages after a join's copies. The free pages that its target began with
    // stay, since on a full disk they're all the room that edits have.
    while @can_shrink(move.plan.target) {
      @shrink_step(move.plan.target, urgent_budget, floor: move.target_length)
    }
  }

  while @file_to_shrink() is some(file) { @shrink_step(file, urgent_budget) }
}

// Commits edits that were rolled back.
fn Store.redo(edit self, edits: [Assignment]) {
  period = @catalog.period.number
  for assigned in edits {
    file = @catalog.ownership.owner(assigned.key)
    @tree_beside_others(file).set(assigned.key, assigned.value, period)
  }

  @has_changes = true
  @write_changes()
}
