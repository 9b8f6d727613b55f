// A job is a split or a join, which takes keys from one file to another while edits go on. The
// caller starts one, and then calls `step` between its edits for as long as `has_work`.
//
// The source owns the keys, and takes their edits, until one commit switches them to the target.
part of store

// A split moves the source's keys from `boundary` on to a new file. A join moves all of them to the
// neighbor on the other side of `boundary`.
pub type Kind = split | join

// If nobody asked for a job, it's automatic, and trouble with its files only drops it.
pub data Plan {
  kind: Kind,
  source: FileNumber,
  target: FileNumber,
  boundary: List<u8>,
  is_automatic: Bool,
}

// `target_length` is how many pages the target's file goes back to if the job is dropped.
type Job {
  plan: Plan,
  mirror: Mirror,
  pace: Pace,
  target_length: Size,
  size_at_restart: Int? = none,  // of all the files, if it has started again for lack of room
}

// A finished job. The counts are of pages.
pub data Switch { copied: Int, outdated: Int }

pub table Obstacle | message: Str {
  too_few_items    | "the file has fewer than two items"
  already_split    | "a range already begins at that key"
  only_file        | "the store has only one file"
}

// A split couldn't make its new file. The store is as it was, and can still be used.
pub data NoNewFile { cause: io.Error }

pub fn Store.has_work(self) -> Bool { @job is not none or @is_shrinking() }

fn Store.is_in_job(self, file: FileNumber) -> Bool {
  @job is some(job) and (file == job.plan.source or file == job.plan.target)
}

// If this is false, edits have outpaced the copy, and this one has to wait for more steps.
pub fn Store.admits_edit(self, key: [u8]) -> Bool {
  // An edit waits just when its own file is being copied, and the pacer says so.
  claim (not result)
    == (@job is some(job)
      and @catalog.ownership.owner(key) == job.plan.source
      and not job.pace.admits_edit())

  job = @job else return true
  job.pace.admits_edit() or @catalog.ownership.owner(key) != job.plan.source
}

pub fn Store.dividing_key(edit self, file: FileNumber) -> List<u8> {
  divide.dividing_key(edit @tree(file)) else fail Obstacle.too_few_items
}

// Starts to split the file that owns `cut`. The new file goes in `folder`, inside the store's, or
// by default beside the old one.
pub fn Store.start_split(
  edit self,
  cut: [u8],
  folder: Str? = none,
  is_automatic: Bool = false,
) -> ignorable Plan {
  require @access is :editing, not @has_work()

  if @catalog.ownership.ranges.any(range => range.from == cut) { fail Obstacle.already_split }

  @prepare_for_job()
  source = @catalog.ownership.owner(cut)
  _ = Mirror(cut).backlog(edit @tree(source))  // If this can't be read, no file is left behind.
  destination: Text? = if folder is some(name) { name } else { @catalog.entry(source).folder }
  target = @create_file(source, destination) catch NoNewFile(failure) {
    if failure.cause.reason is not :full { fail failure }
    @take_room_from_ended_readers()
    @create_file(source, destination)
  }

  plan = Plan { kind: :split, source, target, boundary: cut, is_automatic }
  @reserve_spare_beside(target)
  @start(plan, Mirror(cut))
  plan
}

// Starts to join the file that owns `key` with the one before it, or if it's the first, with the
// next. The smaller is copied into the larger.
pub fn Store.start_join(edit self, key: [u8], is_automatic: Bool = false) -> ignorable Plan {
  require @access is :editing, not @has_work()

  @prepare_for_job()
  index = max(@catalog.ownership.index_of(key), 1)
  upper = @catalog.ownership.ranges.get(index) else fail Obstacle.only_file
  lower = @catalog.ownership.ranges[index - 1]
  is_lower_smaller = @catalog.size(lower.file) < @catalog.size(upper.file)
  (source, target) = if is_lower_smaller {
    (lower.file, upper.file)
  } else {
    (upper.file, lower.file)
  }

  // Without the spare, there may be no room even to save the catalog.
  if not spare.is_whole(spare.path(@folder)) { @take_room_from_ended_readers() }

  plan = Plan { kind: :join, source, target, boundary: upper.from, is_automatic }
  @start(plan, Mirror([]))
  plan
}

// The new file gets the permissions of `source`.
fn Store.create_file(edit self, source: FileNumber, folder: Str?) -> FileNumber {
  // The catalog is saved first, and the file's name is durable on its own disk before it's used.
  claim before io.create_new(_, _) { Catalog.save returned _ }
  claim if succeeds {
    after io.create_new(made, _) returned _ {
      made == spare.path(@folder) or io.sync_parent(made) returned _
    }
  }

  // A file that isn't listed isn't ours, so it mustn't be listed and later removed.
  entry = FileEntry(folder)
  var file = 1 + (@catalog.files.keys().max() else panic("a store has a file"))
  while (io.exists(entry.path(@folder, file)) catch cause { fail NoNewFile { cause } }) {
    file += 1
  }

  @catalog.files[file] = entry
  if catch_lack_of_room(() => @save_catalog()) is some(cause) {
    @forget_file(file)
    fail NoNewFile { cause }
  }

  path = @catalog.path(@folder, file)
  _ = @lock().create_new(path, replacing: @catalog.path(@folder, source)) catch io.Error(cause) {
    @forget_file(file)  // Nothing was made, so later runs needn't look for it.
    fail NoNewFile { cause }
  }

  io.sync_parent(path) catch cause {
    @remove_unowned_files()
    fail NoNewFile { cause }
  }

  file
}

// Commits, and makes way for a job's two trees.
fn Store.prepare_for_job(edit self) {
  if @trees.size + 2 > max_open_files { @close_idle_trees() } else { @commit() }
}

// Both trees stay open from here on.
fn Store.start(edit self, plan: Plan, take mirror: Mirror) {
  backlog = mirror.backlog(edit @tree_beside_others(plan.source))
  length = @tree_beside_others(plan.target).pages.length
  target_length = if @is_put_off(plan.target) { 0 } else { length }
  for file in [plan.source, plan.target] { @delayed_shrinks.swap_remove(file) }
  @job = Job { plan, mirror, pace: Pace(backlog), target_length }
  @drop_reason = none  // Nobody asks for it if the last job's start went on to fail.
  if plan.kind is :split { return }

  // This is saved before the first copy, so that the target is packed even if the join is stopped.
  @catalog.entry(plan.target).schedule_shrinking(plan.is_automatic)
  if catch_lack_of_room(() => @save_catalog()) is some(cause) { @give_way(cause) }
}

// Calls `work` with the job, its source and its target.
fn Store.with_job<E>(edit self, work: fn(edit Job, edit Tree, edit Tree) fails E) {
  edit job = @job else panic("a job is under way")
  var source = @trees.swap_remove(job.plan.source) else panic("a job's source is open")
  edit target = @trees.get(job.plan.target) else panic("a job's target is open")
  work(edit job, edit source, edit target)
  @trees[job.plan.source] = source
}

fn Store.set_in_source(edit self, key: [u8], value: Int?) {
  period = @catalog.period.number
  @with_job((edit job, edit source, edit target) => {
    released_before = source.pages.released.size
    source.set(key, value, period)
    job.mirror.forget(source.pages.released[released_before..], edit target)
  })
}

// Call this once for each edit of the source, since the pacer might not let in a second part of it.
fn Store.record_setback(edit self) {
  edit job = @job else panic("a job is under way")
  edit source = @trees.get(job.plan.source) else panic("a job's source is open")

  // Only a split reads pages for this, and they may be ones that the edit didn't need.
  backlog = job.mirror.backlog(edit source) catch e { return @drop_job_or_fail(e, :one_file) }

  job.pace.record_edit(backlog)
}

// Commits, and then copies or moves up to `budget` pages. If the copy catches up, the same step
// switches owners, so that no edit can come between. A job that lacks room is dropped, and so is
// an automatic one that can't use its files.
pub fn Store.step(edit self, budget: Size) -> ignorable Switch? {
  require @access is :editing, budget > 0

  @commit()
  @check_folder()

  // Shrinking that a reader delayed doesn't wait for a job, which may take a long time.
  if @file_to_shrink() is some(file) { @shrink_step(file, budget) }
  if @job is none { return none }

  var switch: Switch? = none
  {
    shortage = catch_lack_of_room(() => { switch = @copy_step(budget) })
    if shortage is some(cause) { @restart_or_give_way(cause) }
  } catch e {
    @drop_job_or_fail(e, @fault_of(() => fail e))
    @roll_back()
  }

  switch
}

fn Store.copy_step(edit self, budget: Size) -> Switch? {
  if @job?.plan.target is some(target) { @free_unpinned(target) }
  @with_job((edit job, edit source, edit target) => {
    job.pace.record_copies(job.mirror.step(edit source, edit target, budget))
  })

  if @job is some(job) and job.pace.backlog == 0 { @switch_owner(job.plan) } else { none }
}

fn Store.switch_owner(edit self, plan: Plan) -> Switch {
  @with_job((edit job, edit source, edit target) => {
    job.mirror.attach(edit source, edit target)
    if plan.kind is :split { source.trim(plan.boundary) }
  })

  match plan.kind {
    :split => {
      // allow(slow-guard): it's one pass over the ranges for each split.
      @catalog.ownership.split(plan.boundary, plan.target)
      @catalog.entry(plan.source).schedule_shrinking(plan.is_automatic)

      // If the spare can't be removed, the trimmed pages may still fit.
      if @spare_beside(plan.source) is some(path) {
        spare.release(@lock(), path) catch io.Error(_) {}
      }
    }
    :join => {
      // A join from another disk frees nothing on this one, so it has to fit without the spare.
      if @catalog.entry(plan.source).folder != @catalog.entry(plan.target).folder {
        @tree_beside_others(plan.target).flush()
      }

      @catalog.ownership.join(@catalog.ownership.index_of(plan.boundary) - 1, plan.target)
      _ = @trees.swap_remove(plan.source)
    }
  }

  @commit_with_spare_room()

  // The job can't be dropped now, and the rest doesn't fail for lack of room.
  job = @job.take() else panic("a job is under way")
  @failed_shrinks.clear()
  @remove_unowned_files()
  @reserve_spares()
  Switch { copied: job.pace.copied, outdated: job.mirror.outdated }
}
