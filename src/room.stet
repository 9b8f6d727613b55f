// Getting room back, by shrinking files and by having readers and jobs give way.
//
// The catalog has three marks for each file, so these outlast a run:
// - `needs_shrinking` is set by `schedule_shrinking`, and stays until the shrinking is done, or is
//   given up because of damage.
// - `is_shrinking_automatic` is set along with it, and says whether trouble in that ends the run.
// - `is_swollen` says that the file may have grown for readers. That alone doesn't get it shrunk,
//   since edits reuse its free pages. It's only scheduled once the disk is full.
//
// A run may put off shrinking that's scheduled. That isn't saved, so the next run tries again.
// - A file is in `delayed_shrinks` if readers were in the way, until one of them ends or gives way.
// - It's in `failed_shrinks` if a step lacked room or couldn't use the file. That lasts until a job
//   makes its switch or gives way, or a commit lacks room.
part of store

// How many pages are moved for each commit, when room is given back at once.
const urgent_budget = 1024

// Rolls back a commit that lacked room, and finds it more. If there's none, it fails with `cause`.
fn Store.make_room(edit self, cause: io.Error) {
  if @costliest_pin(cause) is some(pin) {
    @dismissed.add(pin)
    @roll_back()
  } else if cause.reason is :full and @has_room_to_take() {
    @take_room_from_readers()
  } else if @job is not none {
    @restart_or_give_way(cause)
  } else if @is_shrinking() {
    @roll_back()
    @finish_shrinking()
  } else {
    fail cause
  }
}

// The pin that keeps the most room in the file that lacked it.
fn Store.costliest_pin(self, cause: io.Error) -> Pin? {
  file = try @failed_file(cause)
  Pin { file, root: try @trees.get(file)?.costliest_root() }
}

// Whether readers have made or kept a file too large, and shrinking it can be tried now.
fn Store.is_grown(self, file: FileNumber) -> Bool {
  (@delayed_shrinks.has(file) or @catalog.entry(file).is_swollen)
    and not @failed_shrinks.has(file)
    and @is_mounted(file)
}

fn Store.grown_files(self) -> List<FileNumber> { @catalog.owners().filter(file => @is_grown(file)) }

// The files that may give an edit room if readers give way. A job goes on through that, so its own
// files can't be shrunk, and only count while a reader is keeping pages there.
fn Store.files_to_take_from(self) -> List<FileNumber> {
  @catalog.owners().filter(file => {
    is_pinned = @trees.get(file)?.costliest_root() is not none
    is_pinned or (@is_grown(file) and not @is_in_job(file))
  })
}

fn Store.has_room_to_take(self) -> Bool {
  not @files_to_take_from().is_empty() or not @files_to_remove().is_empty()
}

// For an edit: rolls back, and gives the disks all the room that readers keep or have left behind.
fn Store.take_room_from_readers(edit self) {
  files = @files_to_take_from()
  for file in files + @files_to_remove() { @dismissed.extend(@earlier_pins(file)) }
  @roll_back()  // This does the removing.
  for file in files {
    @delayed_shrinks.swap_remove(file)

    // The mark stays as it was, so that shrinking which was asked for doesn't become automatic.
    is_automatic = @catalog.entry(file).is_shrinking_automatic
    @catalog.entry(file).schedule_shrinking(is_automatic)
  }

  @finish_shrinking()
}

// For a job: gives the disks the room that only ended readers kept. This shrinks the job's own
// files too, so it must have no copies.
fn Store.take_room_from_ended_readers(edit self) {
  files = @grown_files()
  @resume_removals()
  @resume_shrinking()
  for file in files {
    var floor: Size = 0
    if not @catalog.entry(file).needs_shrinking {
      // Moving a running reader's pages would gain nothing, and make it keep more.
      floor = @length_for_readers(file) catch Damaged(_) | io.Error(_) { continue }
      @catalog.entry(file).schedule_shrinking(is_automatic: true)
    }

    @shrink_at_once(file, floor)
    if @trees.size > max_open_files and not @is_in_job(file) { _ = @trees.swap_remove(file) }
  }
}

// How many pages a file can't go below for the readers that haven't given way.
fn Store.length_for_readers(edit self, file: FileNumber) -> Size {
  roots = roots_of(@readers.pins(file).filter(pin => not @dismissed.has(pin)))
  @tree_beside_others(file).length_for(roots)
}

// Rolls back when room runs out during a job. That starts again if readers that have ended left
// some, and otherwise gives way.
fn Store.restart_or_give_way(edit self, cause: io.Error) {
  if cause.reason is not :full or (@grown_files().is_empty() and not @has_delayed_work()) {
    return @give_way(cause)
  }

  // Packing moves the source's pages, so their copies would be of no use.
  stopped = @job.take() else panic("a job is under way")
  @job = Job { ..stopped, mirror: Mirror(stopped.mirror.from) }
  @roll_back()
  @take_room_from_ended_readers()
  if @job is none { return }  // It was automatic, and has met trouble.

  // Each new start needs more room than the last had, so readers can't keep a job from ending.
  size = @size_of_files()
  if stopped.size_at_restart is some(earlier) and size >= earlier { return @give_way(cause) }

  // A read error here is passed on, and ends the run in a commit. README.md lists that as a limit.
  @start(stopped.plan, Mirror(stopped.mirror.from)) catch Damaged(damage) {
    @drop_job_or_fail(damage, :one_file)
  }

  edit job = @job else return
  job.size_at_restart = size
  job.target_length = min(job.target_length, stopped.target_length)
}

fn Store.size_of_files(self) -> Int {
  paths = @catalog.files.keys().map(file => @catalog.path(@folder, file))
  paths.sum(path => (io.stat(path)?.size else 0) catch _ { 0 })  // A disk may be out of reach.
}

// Drops the job for lack of room, rolls back, and gives back all the room that jobs have taken.
fn Store.give_way(edit self, cause: io.Error) {
  job = @drop_job(:no_room(cause))
  @roll_back()
  @failed_shrinks.clear()

  // Edits may have put pages after a join's copies. The free pages that its target began with
  // stay, since on a full disk they're all the room that edits have.
  @shrink_at_once(job.plan.target, floor: job.target_length)
  @finish_shrinking()
}

pub fn Store.is_shrinking(self) -> Bool { @file_to_shrink() is not none }

fn Store.file_to_shrink(self) -> FileNumber? {
  @catalog.ownership.ranges.first_where(range => @can_shrink(range.file))?.file
}

// Shrinking moves pages, which would spoil a job's copies.
fn Store.can_shrink(self, file: FileNumber) -> Bool {
  @is_due_to_shrink(file) and not @is_in_job(file)
}

fn Store.is_due_to_shrink(self, file: FileNumber) -> Bool {
  @catalog.files.get(file)?.needs_shrinking == true and not @is_put_off(file)
}

fn Store.is_put_off(self, file: FileNumber) -> Bool {
  @failed_shrinks.has(file) or @delayed_shrinks.has(file)
}

pub fn Store.resume_shrinking(edit self) {
  for file, pins in copy @delayed_shrinks {
    // There are no pins if the readers that hindered the shrinking ended before it did.
    if pins.is_empty() or @is_any_released(pins) { @delayed_shrinks.swap_remove(file) }
  }
}

fn Store.finish_shrinking(edit self) {
  while @file_to_shrink() is some(file) { @shrink_at_once(file) }
}

// Does any shrinking that's due in a file, with no edits between the steps.
fn Store.shrink_at_once(edit self, file: FileNumber, floor: Size = 0) {
  while @is_due_to_shrink(file) { @shrink_step(file, urgent_budget, floor) }
}

// Takes one step of shrinking, and deals with its failure.
fn Store.shrink_step(edit self, file: FileNumber, budget: Size, floor: Size = 0) {
  @move_pages_down(file, budget, floor) catch e {
    match e {
      Damaged(damage) => @give_up_shrinking(file, damage)
      io.Error(cause) => @leave_shrinking_for_later(file, cause)
      FolderMoved(_) => fail e
    }
  }
}

// Moves up to `budget` pages, and commits. The file needn't go below `floor` pages.
fn Store.move_pages_down(edit self, file: FileNumber, budget: Size, floor: Size) {
  @ensure_open_beside_others(file)
  @free_unpinned(file)
  var is_done = @opened(file).shrink_step(budget, floor)
  if is_done and @opened(file).was_hindered and @opened(file).pages.length > floor {
    @delayed_shrinks[file] = @opened(file).kept_roots().map(root => Pin { file, root })
    is_done = false
  }

  @catalog.entry(file).needs_shrinking = not is_done
  if is_done and floor == 0 { @catalog.entry(file).is_swollen = false }
  @commit_with_spare_room()
  if is_done { @reserve_spare_beside(file) }  // The switch may have used some of it.
}

// This is saved first, or every later run would meet the damage too.
fn Store.give_up_shrinking(edit self, file: FileNumber, damage: Damaged) {
  _ = @trees.swap_remove(file)  // The tree has no edits but the step's.
  @catalog.entry(file).needs_shrinking = false
  @catalog.entry(file).is_swollen = false
  @commit_with_spare_room()
  if ends_run(:one_file, @catalog.entry(file).is_shrinking_automatic) { fail damage }

  Log.line("couldn't shrink {@catalog.name(file)}: {damage}")
}

fn Store.leave_shrinking_for_later(edit self, file: FileNumber, cause: io.Error) {
  problem: LogLine = if is_lack_of_room(cause) {
    "no room to"
  } else if ends_run(@fault_of(() => fail cause), @catalog.entry(file).is_shrinking_automatic) {
    fail cause
  } else {
    "couldn't"
  }

  Log.line("{problem} shrink {@catalog.name(file)}, so that's left for later: {cause}")
  @failed_shrinks.add(file)
  @roll_back()
}
