// Getting room back, by shrinking files and by having readers and jobs give way.
part of store

// How many pages are moved for each commit, when room is given back at once.
const urgent_budget = 1024

// Rolls back a commit that failed, and finds it more room. If there's none, it fails with `cause`.
fn Store.make_room(edit self, cause: io.Error) {
  if @costliest_pin(cause) is some(pin) {
    @dismissed.add(pin)
    @roll_back()
  } else if cause.reason is :full and not @files_grown_for_readers().is_empty() {
    @take_room_from_readers()
  } else if @job is not none {
    @restart_or_give_way(cause)
  } else if @is_shrinking() {
    @roll_back()
    @finish_shrinking()
  } else {
    fail cause
  }
}

// The pin that keeps the most room in the file that lacked it.
fn Store.costliest_pin(self, cause: io.Error) -> Pin? {
  file = try @failed_file(cause)
  Pin { file, root: try @trees.get(file)?.costliest_root() }
}

// The files that may take more of their disks than they would have without readers.
fn Store.files_grown_for_readers(self) -> List<FileNumber> {
  @catalog.files.keys().filter(file => {
    if not @catalog.is_owner(file) {
      return @delayed_removals.has(file) or @abandoned_files.has(file)
    }

    if @trees.get(file)?.costliest_root() is not none { return true }
    @needs_packing(file) and not @is_in_job(file)
  })
}

fn Store.needs_packing(self, file: FileNumber) -> Bool {
  is_grown = @delayed_shrinks.has(file) or @catalog.entry(file).is_swollen
  is_grown and not @stalled.has(file) and @is_mounted(file)
}

fn Store.files_to_pack(self) -> List<FileNumber> {
  @catalog.ownership.ranges.map(range => range.file).filter(file => @needs_packing(file))
}

// Rolls back, and gives the disks all the room that readers are keeping, or have left behind.
fn Store.take_room_from_readers(edit self) {
  grown = @files_grown_for_readers()
  for file in grown { @dismissed.extend(@earlier_pins(file)) }
  @roll_back()
  for file in grown {
    @delayed_shrinks.swap_remove(file)
    if @catalog.is_owner(file) { @catalog.entry(file).needs_shrinking = true }
  }

  @finish_shrinking()
}

// Gives the disks the room that only ended readers kept. Any job must have no copies.
fn Store.take_room_from_ended_readers(edit self) {
  files = @files_to_pack()
  @resume_removals()
  @resume_shrinking()
  for file in files {
    var floor: Size = 0
    if not @catalog.entry(file).needs_shrinking {
      // Moving a running reader's pages would gain nothing, and make it keep more.
      roots = roots_of(@readers.pins(file).filter(pin => not @dismissed.has(pin)))
      floor = @tree_beside_others(file).length_for(roots) catch Damaged(_) | io.Error(_) {
        continue
      }

      @catalog.entry(file).schedule_shrinking(is_automatic: true)
    }

    while @catalog.entry(file).needs_shrinking and not @is_put_off(file) {
      @shrink_step(file, urgent_budget, floor)
    }

    if @trees.size > max_open_files and not @is_in_job(file) { _ = @trees.swap_remove(file) }
  }
}

// Rolls back when room runs out during a job. That starts again if readers that have ended left
// some, and otherwise gives way.
fn Store.restart_or_give_way(edit self, cause: io.Error) {
  if cause.reason is not :full or (@files_to_pack().is_empty() and not @has_delayed_work()) {
    return @give_way(cause)
  }

  // Packing moves the source's pages, so their copies would be of no use.
  stopped = @job.take() else panic("a job is under way")
  @job = Job { ..stopped, mirror: Mirror(stopped.mirror.from) }
  @roll_back()
  @take_room_from_ended_readers()
  if @job is none { return }  // It was automatic, and has met trouble.

  // Each new start needs more room than the last had, so readers can't keep a job from ending.
  size = @size_of_files()
  if stopped.size_at_restart is some(earlier) and size >= earlier { return @give_way(cause) }

  @start(stopped.plan, Mirror(stopped.mirror.from)) catch Damaged(damage) {
    @drop_job_or_fail(damage, :one_file)
  }

  edit job = @job else return
  job.size_at_restart = size
  job.target_length = min(job.target_length, stopped.target_length)
}

fn Store.size_of_files(self) -> Int {
  paths = @catalog.files.keys().map(file => @catalog.path(@folder, file))
  paths.sum(path => (io.stat(path)?.size else 0) catch _ { 0 })  // A disk may be out of reach.
}

// Drops the job for lack of room, rolls back, and gives back all the room that jobs have taken.
fn Store.give_way(edit self, cause: io.Error) {
  job = @drop_job(:no_room(cause))
  @roll_back()
  @stalled.clear()

  // Edits may have put pages after a join's copies. The free pages that its target began with
  // stay, since on a full disk they're all the room that edits have.
  while @can_shrink(job.plan.target) {
    @shrink_step(job.plan.target, urgent_budget, floor: job.target_length)
  }

  @finish_shrinking()
}

pub fn Store.is_shrinking(self) -> Bool { @file_to_shrink() is not none }

fn Store.file_to_shrink(self) -> FileNumber? {
  @catalog.ownership.ranges.first_where(range => @can_shrink(range.file))?.file
}

fn Store.can_shrink(self, file: FileNumber) -> Bool {
  @catalog.files.get(file)?.needs_shrinking == true
    and not @is_put_off(file)
    and not @is_in_job(file)
}

fn Store.is_put_off(self, file: FileNumber) -> Bool {
  @stalled.has(file) or @delayed_shrinks.has(file)
}

pub fn Store.resume_shrinking(edit self) {
  for file, pins in copy @delayed_shrinks {
    // There are no pins if the readers that hindered the shrinking ended before it did.
    if pins.is_empty() or @is_any_released(pins) { @delayed_shrinks.swap_remove(file) }
  }
}

fn Store.finish_shrinking(edit self) {
  while @file_to_shrink() is some(file) { @shrink_step(file, urgent_budget) }
}

fn Store.shrink_step(edit self, file: FileNumber, budget: Size, floor: Size = 0) {
  is_automatic = @catalog.entry(file).is_shrinking_automatic
  {
    @ensure_open_beside_others(file)
    @free_unpinned(file)
    var is_done = @opened(file).shrink_step(budget, floor)
    if is_done and @opened(file).was_hindered and @opened(file).pages.length > floor {
      @delayed_shrinks[file] = @opened(file).kept_roots().map(root => Pin { file, root })
      is_done = false
    }

    @catalog.entry(file).needs_shrinking = not is_done
    if is_done and floor == 0 { @catalog.entry(file).is_swollen = false }
    @commit_with_spare_room()
    if is_done { @reserve_spare_beside(file) }  // The switch may have used some of it.
  } catch e {
    match e {
      Damaged(damage) => {
        // Give up, or every later run would end here too. The tree has no edits but this step's.
        _ = @trees.swap_remove(file)
        @catalog.entry(file).needs_shrinking = false
        @catalog.entry(file).is_swollen = false
        @commit_with_spare_room()
        if not is_automatic { fail damage }
        Log.line("couldn't shrink {@catalog.name(file)}: {damage}")
      }
      io.Error(cause) => {
        if not is_lack_of_room(cause) and not (is_automatic and @failed_file(cause) is not none) {
          fail cause
        }

        problem: LogLine = if is_lack_of_room(cause) { "no room to" } else { "couldn't" }
        Log.line("{problem} shrink {@catalog.name(file)}, so that's left for later: {cause}")
        @stalled.add(file)
        @roll_back()
      }
      FolderMoved(_) => fail e
    }
  }
}
