// The engine: a folder of page trees that act as one sorted map.
//
// Edits are durable once `commit` returns. After a failure, drop the Store and open it again.
part dropping, jobs, reading, redoing, removing, reserving, room, sharing

import io
import ./catalog { Catalog, FileEntry, catalog_path, first_file, new_tag }
import ./divide
import ./editor_lock { FolderMoved, EditorLock }
import ./mirror { Mirror }
import ./ownership { FileNumber }
import ./pace { Pace }
import ./page { Address, Link, PageSize, max_key_size }
import ./page_file { Damaged, PageFile, catch_lack_of_room, is_lack_of_room }
import ./place
import ./readers { Pin, Readers, any_length }
import ./spare
import ./tree { Tree }

// This bounds memory and file handles. A store may have more files.
const max_open_files = 128

pub type Access = reading | editing

// An edit's outcome for one key, which is the same however often it's applied.
pub data Assignment { key: List<u8>, value: Int? }

pub type Store {
  pub readonly folder: Path,
  access: Access,
  editor_lock: EditorLock? = none,
  readers: Readers,
  pub readonly catalog: Catalog,  // Its roots are those of the last commit.
  trees: Map<FileNumber, Tree> = Map(),
  has_changes: Bool = false,
  uncommitted: List<Assignment> = [],
  job: Job? = none,
  drop_reason: DropReason? = none,  // of the latest job, until the caller asks
  dismissed: Set<Pin> = Set(),      // of readers that have given way

  // These files are still to be removed (removing.stet).
  abandoned_files: Set<FileNumber> = Set(),              // the new files of dropped splits
  delayed_removals: Map<FileNumber, List<Pin>> = Map(),  // each with the pins that were in its way

  // The shrinking of these is put off (room.stet).
  failed_shrinks: Set<FileNumber> = Set(),
  delayed_shrinks: Map<FileNumber, List<Pin>> = Map(),
}

pub fn Store.create(folder: Path, page_size: PageSize) {
  io.make_folders(folder)
  var lock = EditorLock.wait_for(folder)
  if io.exists(catalog_path(folder)) {
    io.sync(folder)  // The run that made it may have been killed first.
    fail io.error(catalog_path(folder), :exists)
  }

  // Editors would write to this file and remove it.
  if io.exists(spare.path(folder)) { fail io.error(spare.path(folder), :exists) }

  // An empty file is from a run that was stopped here. Any other may be somebody's stock.
  catalog = Catalog { ..Catalog(page_size, Clock.now()), place: lock.place }
  file = io.open_to_write(catalog.path(folder, first_file))
  if file.size() > 0 { fail file.error(:exists) }

  lock.save_catalog(catalog)
}

// A store has one editor, which waits for its lock, and any number of readers, which don't.
pub fn Store.open(folder: Path, access: Access) -> Store {
  // Nobody gets to edit a store that hasn't passed the check for a copy, and nor does this.
  claim if succeeds and access is :editing { place.check(folder) returned _ }
  claim before Store.prepare_to_edit(_) { place.check(folder) returned _ }
  claim never uses files except [
    files.read,
    io.Folder.open_to_edit,
    io.Folder.lock,
    io.sync,
    Readers.lock,
    Store.prepare_to_edit,
  ]

  if access is :reading { return Store.open_view(folder) }

  var store = Store.lock_and_load(folder)
  place.check(folder, store.catalog)
  store.prepare_to_edit()
  store
}

// Takes the user's word that no other store uses this one's files.
pub fn Store.adopt(folder: Path) {
  var store = Store.lock_and_load(folder)
  store.record_place()
}

fn Store.lock_and_load(folder: Path) -> Store {
  // An editor builds only on a catalog that's durable.
  claim before Catalog.load(_) { io.sync(folder) returned _ }

  var lock = EditorLock.wait_for(folder)

  // A run may have been killed before its last catalog was durable. A power cut would then bring
  // back the one before, whose pages this run is about to reuse.
  io.sync(folder)

  readers = Readers(folder)
  catalog = lock.load_catalog()
  Store { folder, access: :editing, editor_lock: lock, readers, catalog }
}

fn Store.lock(self) -> edit EditorLock { @editor_lock else panic("only an editor writes") }

// Fails if this editor's folder has been moved or replaced.
pub fn Store.check_folder(self) { @lock().check() }

fn Store.prepare_to_edit(edit self) {
  // If there's no room to save the place now, the next commit does.
  catch_lack_of_room(() => @record_place())

  @remove_unowned_files()
  @reserve_spares()

  // This cuts a stopped join's copies off its target, since the first edit may need the room.
  if @has_work() { @step(1) }
}

fn Store.record_place(edit self) {
  if @catalog.place == @lock().place { return }

  @catalog.place = @lock().place
  @save_catalog()
}

// A file that has no tree can't be known by its root. So before its pages are given up, this makes
// sure that it isn't another of the store's files, under the wrong name.
fn Store.rule_out_mix_up(self, file: FileNumber) {
  opened = io.open(@catalog.path(@folder, file)) catch io.Error { reason: :missing, .. } { return }
  var pages = PageFile(opened, @catalog.page_size)
  if pages.length == 0 { return }

  for range in @catalog.ownership.ranges {
    root = @catalog.entry(range.file).root else continue
    pages.verify(root) catch Damaged(_) { continue }

    // A split or a join may have left a copy of that page here.
    @open_pages(range.file).verify(root) catch Damaged(_) | io.Error(_) {
      fail pages.damaged("it has the stock of {@catalog.name(range.file)}")
    }
  }
}

// Opens a file's tree, unless it's open. If too many are, it commits and closes the idle ones
// first.
fn Store.ensure_open(edit self, file: FileNumber) {
  if @trees.size >= max_open_files and not @trees.has(file) { @close_idle_trees() }
  @ensure_open_beside_others(file)
}

// Like `ensure_open`, but it closes no others. That takes a commit, and one may be under way.
fn Store.ensure_open_beside_others(edit self, file: FileNumber) {
  if not @trees.has(file) { @trees[file] = @open_tree(file) }
}

fn Store.tree(edit self, file: FileNumber) -> edit Tree fails io.Error | Damaged | FolderMoved {
  @ensure_open(file)
  @opened(file)
}

fn Store.tree_beside_others(edit self, file: FileNumber) -> edit Tree
    fails io.Error | Damaged | FolderMoved {
  @ensure_open_beside_others(file)
  @opened(file)
}

fn Store.opened(self, file: FileNumber) -> edit Tree {
  @trees.get(file) else panic("the tree is open")
}

fn Store.is_mounted(self, file: FileNumber) -> Bool {
  io.exists(@catalog.path(@folder, file)) catch _ { false }
}

// The file of pages that a call failed on. It's none for the catalog, a spare or a folder.
pub fn Store.failed_file(self, failure: io.Error) -> FileNumber? {
  @catalog.files.keys().first_where(file => @catalog.path(@folder, file).display() == failure.path)
}

fn Store.open_pages(self, file: FileNumber) -> PageFile {
  path = @catalog.path(@folder, file)
  opened = if @access is :reading { io.open(path) } else { @lock().open_to_write(path) }
  PageFile(opened, @catalog.page_size)
}

fn Store.open_tree(self, file: FileNumber) -> Tree {
  pages = @open_pages(file)
  root = @catalog.entry(file).root
  match @access {
    :reading => Tree.open_to_read(pages, root)
    :editing => {
      if root is none { @rule_out_mix_up(file) }
      pins = @earlier_pins(file, pages.length)
      copies = if @job is some(job) and file == job.plan.target { job.mirror.pages() } else { [] }

      Tree.open_to_edit(pages, root, roots_of(pins), copies)
    }
  }
}

fn Store.close_idle_trees(edit self) {
  @commit()
  for file in @trees.keys() {
    is_busy = @is_in_job(file) or @can_shrink(file)
    if @access is :reading or not is_busy { _ = @trees.swap_remove(file) }
  }
}

pub fn Store.get(edit self, key: [u8]) -> Int? {
  @read_tree(@catalog.ownership.owner(key), (edit tree) => tree.get(key))
}

// Sets a key's value, or removes the key if `value` is none.
pub fn Store.set(edit self, key: [u8], value: Int?) {
  claim if succeeds {
    @has_changes and @uncommitted.last() == Assignment { key, value }
  }

  // allow(slow-guard): it's a binary search of the ranges.
  @set_together([Assignment { key, value }])
}

// Sets several keys as one edit, so that a commit has all of them or none.
pub fn Store.set_together(edit self, assignments: [Assignment]) {
  require @access is :editing
  require assignments.all(assigned => assigned.key.size <= max_key_size)
  require assignments.all(assigned => @admits_edit(assigned.key))

  // So the next commit isn't skipped, and can make this edit again.
  claim if succeeds {
    @has_changes and @uncommitted.last_items(assignments.size) == assignments
  }

  // They're set once, and no catalog is saved between the first key and the last.
  claim if succeeds { Store.assign(assignments: assignments) returned _ }
  claim Store.assign.calls.size <= 1
  claim never uses Tree.set except [Store.assign, Store.commit]

  // Making way for another file takes a commit, which has to come before the first key is set.
  if @trees.size + assignments.size > max_open_files {
    for assigned in assignments { @ensure_open(@catalog.ownership.owner(assigned.key)) }
  }

  @assign(assignments)
}

fn Store.assign(edit self, assignments: [Assignment]) {
  claim never uses io.save
  claim if succeeds {
    every assigned in assignments {
      Tree.set(key: assigned.key, value: assigned.value) returned _
    }
  }

  period = @catalog.period.number
  var is_paced = false
  for assigned in assignments {
    file = @catalog.ownership.owner(assigned.key)
    if @job?.plan.source == file {
      @set_in_source(assigned.key, assigned.value)
      is_paced = true
    } else {
      @tree_beside_others(file).set(assigned.key, assigned.value, period)
    }
  }

  if is_paced { @record_setback() }
  @uncommitted.extend(assignments)
  @has_changes = true
}

// Lets traffic fade. Call it now and then while the store stays open.
pub fn Store.advance_to(edit self, now: Moment) { @catalog.period.advance_to(now) }

// If the edits lack room, readers give way to them, and then any split or join does.
pub fn Store.commit(edit self) {
  claim if succeeds and old @has_changes { io.save returned _ }

  // Edits that were rolled back are never passed off as committed.
  claim if succeeds {
    after Store.roll_back returned _ { Store.redo(edits: old @uncommitted) returned _ }
  }

  edits = @uncommitted.take()
  if catch_lack_of_room(() => @write_changes()) is some(cause) {
    @failed_shrinks.clear()
    @redo_with_more_room(edits, cause)
  }
}

fn Store.write_changes(edit self) {
  // The last commit's pages aren't freed until the new catalog is saved.
  claim before PageFile.finish_commit(_) { io.save returned _ }
  claim if succeeds and old @has_changes { io.save returned _ }

  // Nor are they freed until the pins on each changed file have been looked for after that.
  claim before PageFile.finish_commit(_) {
    after io.save returned _ {
      Store.keep_replaced(_, (old self).changed_files()) returned _
    }
  }

  if not @has_changes { return }

  @check_folder()
  changed = @changed_files()
  var replaced = changed.map(file => @catalog.pin(file))
  if @job?.plan.source is some(source) and not @catalog.is_owner(source) {
    replaced.push(@catalog.pin(source))  // This is a join's switch.
  }

  for file in changed { @free_unpinned(file) }
  for file, edit tree in @trees {
    tree.flush()
    @catalog.entry(file).root = tree.root
    if not tree.pages.held.is_empty() { @catalog.entry(file).is_swollen = true }
  }

  @count_commit(replaced)
  @save_commit()
  @keep_replaced(changed)
  for _, edit tree in @trees { tree.finish_commit() }
  @has_changes = false
}

fn Store.changed_files(self) -> List<FileNumber> { @trees.keys().filter(file => @is_changed(file)) }

fn Store.is_changed(self, file: FileNumber) -> Bool {
  tree = @opened(file)
  tree.root != @catalog.entry(file).root or not tree.pages.released.is_empty()
}

// Commits a step of a split or a join, which has to get through even if the disk is full.
fn Store.commit_with_spare_room(edit self) {
  spare.release(@lock(), spare.path(@folder))
  @has_changes = true
  @write_changes()
  @reserve_own_spare()
}

// Saves a change that's only to the catalog. No tree is harmed if this fails.
fn Store.save_catalog(edit self) {
  spare.release(@lock(), spare.path(@folder))
  @lock().save_catalog(@catalog)
  @reserve_own_spare()
}

// Visits the items in key order.
pub fn Store.each_item<E>(edit self, visit: fn([u8], Int) fails E) {
  for range in copy @catalog.ownership.ranges {
    @read_tree(range.file, (edit tree) => tree.each_item(visit))
  }
}

// Reads every page, and fails unless each file is sound and has only keys that it owns.
pub fn Store.check(edit self) {
  @commit()
  ownership = copy @catalog.ownership
  for range in ownership.ranges {
    @read_tree(range.file, (edit tree) => tree.check(key => ownership.owner(key) == range.file))
  }
}

// Writes a file's tree to `target`, and returns the copy's root.
pub fn Store.copy_file(edit self, file: FileNumber, edit target: PageFile) -> Link? {
  @read_tree(file, (edit tree) => tree.copy_to(edit target))
}
