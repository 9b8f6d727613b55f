// Sharing the store with readers. An editor never waits for one, and keeps what they've pinned
// unless an edit lacks room.
part of store

// The trees in a file that are being read, other than the last commit's.
fn Store.earlier_pins(self, file: FileNumber, length: Size = any_length) -> List<Pin> {
  // A reader makes its pins before it settles, so looking in this order can't miss both.
  awaited = @awaited_pins().filter(pin => pin.file == file)
  pins = Set.of(awaited + @readers.pins(file, length)).keys()
  pins.filter(pin => not @catalog.is_current(pin) and not @dismissed.has(pin))
}

// The pins that arriving readers may be about to make.
fn Store.awaited_pins(self) -> List<Pin> {
  if @catalog.replaced.is_empty() or not @readers.is_arriving(0) { return [] }
  @catalog.replaced.flat_map(pins => copy pins)
}

// Counts a commit in the catalog, and lists as many as arriving readers have asked for.
fn Store.count_commit(edit self, take replaced: List<Pin>) {
  @catalog.commits += 1
  edit listed = @catalog.replaced
  listed.push(replaced)
  while not listed.is_empty() and not @readers.is_arriving(listed.size) { _ = listed.remove(0) }
}

// An arriving reader makes the catalog longer, and keeps an old one's room while it has that open.
fn Store.save_commit(edit self) {
  if catch_lack_of_room(() => @lock().save_catalog(@catalog)) is not none {
    @catalog.replaced.clear()
    if @readers.is_arriving(0) { @save_catalog() } else { @lock().save_catalog(@catalog) }
  }
}

fn roots_of(pins: [Pin]) -> List<Size> { pins.filter_map(pin => pin.root) }

// Tells an open tree which of its earlier ones are being read now.
fn Store.keep_pinned(edit self, file: FileNumber) {
  pins = @earlier_pins(file, @opened(file).pages.length)
  @opened(file).keep(roots_of(pins))
}

// Call this once the catalog is saved, with the files that the commit has changed.
fn Store.keep_replaced(edit self, changed: [FileNumber]) {
  claim if succeeds {
    every file in changed { Readers.pins(file: file) returned _ }
  }

  for file in changed {
    @dismissed.swap_remove(@catalog.pin(file))  // New readers may pin this page now.
    @keep_pinned(file)
  }
}

// Call this before writing to an open file, so that it doesn't grow for a reader that has ended.
fn Store.free_unpinned(edit self, file: FileNumber) {
  if not @opened(file).pages.held.is_empty() { @keep_pinned(file) }
}

// Whether there's work that's left until a reader ends. It doesn't count for `has_work`.
pub fn Store.has_delayed_work(self) -> Bool {
  not @delayed_removals.is_empty() or not @delayed_shrinks.is_empty()
}

// Whether one of these pins is no longer in the way, so that the work they delayed may get further.
fn Store.is_any_released(self, pins: [Pin]) -> Bool {
  awaited = @awaited_pins()
  pins.any(pin => @dismissed.has(pin) or not (awaited.has(pin) or @readers.has(pin)))
}
