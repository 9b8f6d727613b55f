// Sharing the store with readers. An editor never waits for one, and keeps what they've pinned
// unless an edit lacks room.
part of store

// The trees in a file that are being read, other than the last commit's.
fn Store.earlier_pins(self, file: FileNumber, length: Size = any_length) -> List<Pin> {
  // A reader makes its pins before it settles, so looking in this order can't miss both.
  awaited = @awaited_pins().filter(pin => pin.file == file)
  pins = Set.of(awaited + @readers.pins(file, length)).keys()
  pins.filter(pin => not @catalog.is_current(pin) and not @dismissed.has(pin))
}

// The pins that arriving readers may be about to make.
fn Store.awaited_pins(self) -> List<Pin> {
  if @catalog.replaced.is_empty() or not @readers.is_arriving(0) { return [] }
  @catalog.replaced.flat_map(pins => copy pins)
}

// Counts a commit in the catalog, and lists as many as arriving readers have asked for.
fn Store.count_commit(edit self, take replaced: List<Pin>) {
  @catalog.commits += 1
  edit listed = @catalog.replaced
  listed.push(replaced)
  while not listed.is_empty() and not @readers.is_arriving(listed.size) { _ = listed.remove(0) }
}

// An arriving reader makes the catalog longer, and keeps an old one's room while it has that open.
fn Store.save_commit(edit self) {
  if catch_lack_of_room(() => @lock().save_catalog(@catalog)) is not none {
    @catalog.replaced.clear()
    if @readers.is_arriving(0) { @save_catalog() } else { @lock().save_catalog(@catalog) }
  }
}

fn roots_of(pins: [Pin]) -> List<Size> { pins.filter_map(pin => pin.root) }

// Tells an open tree which of its earlier ones are being read now.
fn Store.keep_pinned(edit self, file: FileNumber) {
  pins = @earlier_pins(file, @opened(file).pages.length)
  @opened(file).keep(roots_of(pins))
}

// Call this once the catalog is saved, with the files that the commit has changed.
fn Store.keep_replaced(edit self, changed: [FileNumber]) {
  claim if succeeds {
    every file in changed { Readers.pins(file: file) returned _ }
  }

  for file in changed {
    @dismissed.swap_remove(@catalog.pin(file))  // New readers may pin this page now.
    @keep_pinned(file)
  }
}

// Call this before writing to an open file, so that it doesn't grow for a reader that has ended.
fn Store.free_unpinned(edit self, file: FileNumber) {
  if not @opened(file).pages.held.is_empty() { @keep_pinned(file) }
}

// Returns whether readers need a file that owns no range. If so, it's cut down to what they need.
fn Store.is_left_for_readers(edit self, file: FileNumber) -> Bool {
  pins = @earlier_pins(file)

  // A reader that has given way may have the file open, so just removing it would free nothing.
  has_readers = not pins.is_empty() or not @readers.pins(file).is_empty()
  if not has_readers or not @is_mounted(file) { return false }

  _ = Tree.open_to_edit(@open_pages(file), none, roots_of(pins))
  if not pins.is_empty() { @delayed_removals[file] = pins }
  not pins.is_empty()
}

// Whether there's work that's left until a reader ends. It doesn't count for `has_work`.
pub fn Store.has_delayed_work(self) -> Bool {
  not @delayed_removals.is_empty() or not @delayed_shrinks.is_empty()
}

// Whether one of these pins is no longer in the way, so that the work they delayed may get further.
fn Store.is_any_released(self, pins: [Pin]) -> Bool {
  awaited = @awaited_pins()
  pins.any(pin => @dismissed.has(pin) or not (awaited.has(pin) or @readers.has(pin)))
}

// Whether a dropped split has left a file for `resume_removals`. It doesn't count for `has_work`.
pub fn Store.has_abandoned_files(self) -> Bool { not @abandoned_files.is_empty() }

pub fn Store.resume_removals(edit self) {
  if @has_abandoned_files() or @delayed_removals.any((_, pins) => @is_any_released(pins)) {
    @remove_unowned_files()
  }
}

pub fn Store.resume_shrinking(edit self) {
  for file, pins in copy @delayed_shrinks {
    // There are no pins if the readers that hindered the shrinking ended before it did.
    if pins.is_empty() or @is_any_released(pins) { @delayed_shrinks.swap_remove(file) }
  }
}

// The pin that keeps the most room in the file that lacked it.
fn Store.costliest_pin(self, cause: io.Error) -> Pin? {
  file = try @failed_file(cause)
  Pin { file, root: try @trees.get(file)?.costliest_root() }
}

// The files that may take more of their disks than they would have without readers.
fn Store.files_grown_for_readers(self) -> List<FileNumber> {
  @catalog.files.keys().filter(file => {
    if not @catalog.is_owner(file) {
      return @delayed_removals.has(file) or @abandoned_files.has(file)
    }

    if @trees.get(file)?.costliest_root() is not none { return true }
    @needs_packing(file) and not @is_in_job(file)
  })
}

fn Store.needs_packing(self, file: FileNumber) -> Bool {
  is_grown = @delayed_shrinks.has(file) or @catalog.entry(file).is_swollen
  is_grown and not @stalled.has(file) and @is_mounted(file)
}

// Rolls back, and gives the disks all the room that readers are keeping, or have left behind.
fn Store.take_room_from_readers(edit self) {
  grown = @files_grown_for_readers()
  for file in grown { @dismissed.extend(@earlier_pins(file)) }
  @roll_back()
  for file in grown {
    @delayed_shrinks.swap_remove(file)
    if @catalog.is_owner(file) { @catalog.entry(file).needs_shrinking = true }
  }

  @finish_shrinking()
}

fn Store.files_to_pack(self) -> List<FileNumber> {
  @catalog.ownership.ranges.map(range => range.file).filter(file => @needs_packing(file))
}

// Gives the disks the room that only ended readers kept. Any job must have no copies.
fn Store.take_room_from_ended_readers(edit self) {
  files = @files_to_pack()
  @resume_removals()
  @resume_shrinking()
  for file in files {
    var floor: Size = 0
    if not @catalog.entry(file).needs_shrinking {
      // Moving a running reader's pages would gain nothing, and make it keep more.
      roots = roots_of(@readers.pins(file).filter(pin => not @dismissed.has(pin)))
      floor = @tree_beside_others(file).length_for(roots) catch Damaged(_) | io.Error(_) {
        continue
      }

      @catalog.entry(file).schedule_shrinking(is_automatic: true)
    }

    while @catalog.entry(file).needs_shrinking and not @is_put_off(file) {
      @shrink_step(file, urgent_budget, floor)
    }

    if @trees.size > max_open_files and not @is_in_job(file) { _ = @trees.swap_remove(file) }
  }
}
