// Reading the store as it was at one commit, while an editor may go on to others.
part of store

// An edit lacked room, and took some that this reader needed.
pub data GaveWay {}

pub GaveWay is Shown {
  fn text(self) -> LogLine {
    "this reader gave way to an edit that lacked room, and can't finish"
  }
}

// If commits come faster than a reader can pin one, it asks for more and more of them to be kept.
// So it catches up, and yet keeps only so much if it stalls here.
fn Store.open_view(folder: Path) -> Store {
  claim if succeeds { last Store.settle returned true }
  claim never uses files except [files.read, Readers.lock]

  var lag: Size = 0
  loop {
    view = Store.arrive(folder, lag)
    if view.settle() { return view }
    lag = 2 * lag + 1
  }
}

fn Store.arrive(folder: Path, lag: Size) -> Store {
  readers = Readers(folder)
  readers.arrive(lag)
  Store { folder, access: :reading, readers, catalog: Catalog.load(folder) }
}

// Pins the catalog's roots, and returns whether that was in time. An editor looks for pins after it
// has replaced the catalog, and before it frees any page, so it was if the latest still keeps them.
fn Store.settle(self) -> Bool {
  claim before Catalog.load(_) {
    every range in @catalog.ownership.ranges {
      Readers.add(pin: @catalog.pin(range.file)) returned _
    }
  }

  claim if succeeds and result {
    any Catalog.load(_) returned latest {
      latest.commits <= @catalog.commits + latest.replaced.size
    }
  }

  for range in @catalog.ownership.ranges { @readers.add(@catalog.pin(range.file)) }
  latest = Catalog.load(@folder)
  @readers.settle()
  latest.commits - @catalog.commits <= latest.replaced.size
}

// A reader isn't told when it gives way, since there may be no room for that. It finds that a file
// is gone, or that a page doesn't match its link, which may also be damage.
fn Store.read_tree<T: Owned, E>(
  edit self,
  file: FileNumber,
  work: fn(edit Tree) -> T fails E | Damaged | io.Error,
) -> T {
  if @access is :editing { return work(edit @tree(file)) }

  @ensure_open(file) catch io.Error { reason: :missing, .. } {
    rule_out_damage(@folder, file, none)
    fail GaveWay {}
  }

  work(edit @opened(file)) catch Damaged { link: some(link), .. } {
    rule_out_damage(@folder, file, link.address)
    fail GaveWay {}
  }
}

// Fails if the store still uses a file or a page that couldn't be read, and it still can't be.
fn rule_out_damage(folder: Path, file: FileNumber, unreadable: Address?) {
  var suspect = unreadable
  loop {
    var latest = Store.open_view(folder)
    if not latest.catalog.is_owner(file) { return }

    // This view may give way too, so no page is called damaged until it has failed in two.
    return latest.tree(file).check_page(suspect) catch Damaged(damage) {
      if damage.link?.address == suspect { fail damage }
      suspect = damage.link?.address
      continue
    }
  }
}
