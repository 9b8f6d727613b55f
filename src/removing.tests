// Which files a store may change or remove, and that it removes those it no longer needs.
import file_details
import system { FakeDisk }
import ./samples { model_of, sample_key }
import ./stores {
  checked_items, disk_after_kill, finish_work, items_after_opening, most_changes,
  open_without_annex, page_files, reopened, spares_in, split_store, start_job, store_of,
}

with Fs, Disk, FileInfo, FileControl = FakeDisk.new()

// Returns the disk after a kill at each point of a split to the folder "annex", or of a join back
// from it. The store has the items below 6.
fn each_killed_job() -> FakeDisk {
  kind = each(Kind.all)
  var store = split_store(6, if kind is :split { [] } else { [4] }, "annex")
  changes = each(0..=most_changes)
  disk = disk_after_kill(changes, () => {
    start_job(edit store, kind, cut: 4, folder: "annex")
    finish_work(edit store)
  })

  expect not Disk.has_snapshot() or changes < most_changes
  disk
}

// ---- A store leaves alone the files that aren't its own

test "whatever name a store would use, a file that had it first is left as it was" {
  var sample = store_of(0, 9, "sample")
  sample.start_split(sample_key(4))
  names = io.list_names("sample")
  path: Path = "store/{names[each(0..names.size)]}"
  io.make_folders("store")
  io.save(path, "somebody's")

  {
    var store = split_store(9, [4])
    store.start_join("a")
    finish_work(edit store)
  } catch io.Error { reason: :exists, .. } {}

  is_unchanged = io.read(path) == "somebody's".bytes
  expect is_unchanged
}

test "a split leaves alone a file that isn't the store's" {
  var store = store_of(0, 4)
  io.save("store/0002.pages", "somebody's")
  expect store.start_split(sample_key(2)).target == 3
  _ = take store
  expect items_after_opening().size == 4 and page_files() == ["0001.pages", "0002.pages"]
}

test "a file that has been removed is forgotten, so that its name may be somebody else's" {
  var store = split_store(9, [8])
  store.start_join("a")
  while store.step(5) is none {}
  _ = take store
  removed = if io.exists("store/0001.pages") { "0002.pages" } else { "0001.pages" }
  expect page_files().size == 1

  io.save("store/{removed}", "somebody's")
  expect items_after_opening() == model_of(0, 9).sorted() and page_files().size == 2
}

test "wherever a job is killed, tidying up after it costs another store in that folder nothing" {
  // The annex is the other store's own folder, or the one that it splits to.
  destination: Text? = each(none, "annex")
  io.make_folders("store/other/annex")
  file_details.make_symlink(
    if destination is none { "other" } else { "other/annex" },
    "store/annex",
  )

  disk = each_killed_job()
  with Fs, Disk, FileInfo, FileControl = take disk {
    var other = store_of(10, 16, "store/other")
    other.start_split(sample_key(12), destination)
    finish_work(edit other)

    expect items_after_opening() == model_of(0, 6).sorted()
    var next = reopened(other)
    expect checked_items(edit next) == model_of(10, 16).sorted()
  }
}

test "an emptied file that still has a copy of another's root isn't taken for that one" {
  _ = split_store(2, [0])
  io.copy_file("store/0002.pages", "store/0001.pages")
  expect items_after_opening() == model_of(0, 2).sorted()
  expect Fs.files["store/0001.pages"].is_empty()
}

// ---- A stopped job leaves no file behind for good

test "a stopped split's file that can't be removed doesn't stop the store" {
  var store = store_of(0, 9)
  store.start_split(sample_key(4))
  _ = take store

  Fs.denied = ["store/0002.pages"]
  expect items_after_opening() == model_of(0, 9).sorted() and page_files().size == 2
  Fs.denied = []
  expect items_after_opening() == model_of(0, 9).sorted() and page_files().size == 1
}

test "a stopped split's file is removed once its disk is mounted again" {
  var store = store_of(0, 9)
  io.make_folders("store/annex")
  store.start_split(sample_key(4), "annex")
  _ = take store

  open_without_annex(leaves_folder: true)
  expect items_after_opening() == model_of(0, 9).sorted() and page_files() == ["0001.pages"]
}

test "wherever a job is killed, and however its disk is missing, no file stays behind for good" {
  io.make_folders("store/annex")
  disk = each_killed_job()
  with Fs, Disk, FileInfo, FileControl = take disk {
    open_without_annex(leaves_folder: each(true, false))

    var store = Store.open("store", :editing)
    owners = store.catalog.ownership.ranges.map(range => store.catalog.name(range.file))
    expect page_files() == owners.sorted() and checked_items(edit store) == model_of(0, 6).sorted()
    expect spares_in("annex").size == owners.count(name => name.starts_with("annex/"))
  }
}

test "splits that can't make their file don't pile up in the catalog" {
  var store = store_of(0, 9)
  expect store.start_split(sample_key(4), "nowhere") fails NoNewFile {
    cause: io.Error { reason: :missing, .. },
  }

  expect reopened(store).catalog.files.keys() == [first_file]
}
