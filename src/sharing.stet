// Sharing the store with readers. An editor never waits for one, and keeps what they've pinned.
part of store

// The trees in a file that are being read, other than the last commit's.
fn Store.earlier_pins(self, file: FileNumber, length: Size = any_length) -> List<Pin> {
  @readers.pins(file, length).filter(pin => not @catalog.is_current(pin))
}

fn roots_of(pins: [Pin]) -> List<Size> { pins.filter_map(pin => pin.root) }

// Tells an open tree which of its earlier ones are being read now.
fn Store.keep_pinned(edit self, file: FileNumber) {
  pins = @earlier_pins(file, @opened(file).pages.length)
  @opened(file).keep(roots_of(pins))
}

// Call this before writing to an open file, so that it doesn't grow for a reader that has ended.
fn Store.free_unpinned(edit self, file: FileNumber) {
  if not @opened(file).pages.held.is_empty() { @keep_pinned(file) }
}
