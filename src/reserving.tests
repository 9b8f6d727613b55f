// The spares, which let a file be split once its disk is full.
import random
import system { FakeDisk }
import ./samples { model_of, sample_key }
import ./stores {
  annex_name, checked_items, finish_work, item_counts, items_after_opening, open_without_annex,
  page_files, reopened, spares_in, split_store, store_of, take_shortage, unused_pages,
}

with Fs, Disk, FileInfo, FileControl = FakeDisk.new()

// The room that the rest of the job's copy will take.
fn Store.room_for_copy(self) -> Int { 1024 * (@job?.pace.backlog else panic("it has started")) }

test "a split gets through when the old file's disk is full" {
  var store = store_of(0, 60)
  io.make_folders("store/annex")
  size_before = io.read("store/0001.pages").size

  // The fake has just one disk, so it's given room only for the copy.
  Fs.free_bytes = 0
  store.start_split(sample_key(20), "annex")
  Fs.free_bytes = store.room_for_copy()
  finish_work(edit store)

  expect 2 * io.read("store/0001.pages").size < size_before
  expect page_files() == ["0001.pages", annex_name(store, 2)]
  expect checked_items(edit store) == model_of(0, 60).sorted()
}

// Splits to the folder "third" while the source's disk is full. The fake has one count of free
// bytes, so each step is given room for a catalog and a copied page, and none from other folders.
fn Store.split_off_full_disk(edit self, cut: Str) {
  source = @catalog.ownership.owner(cut)
  beside = spares_in(@catalog.entry(source).folder)
  io.make_folders("store/third")
  @start_split(cut, "third")
  while @has_work() {
    for path in Fs.files.keys() {
      if path.contains("spare") and not beside.has(path) { Fs.write_file(path, []) }
    }

    Fs.free_bytes = Fs.files["store/catalog"].size + 100 + if @job is none { 0 } else { 1024 }
    @step(1)
  }

  expect take_shortage(edit self) is none
  expect unused_pages(self, source) <= @tree(source).height()
}

test "a packed file on another full disk can be split" {
  io.make_folders("store/annex")
  var store = split_store(60, [10], "annex")
  store.split_off_full_disk(sample_key(30))
  expect item_counts(store) == [10, 20, 30]
  expect checked_items(edit store) == model_of(0, 60).sorted()
}

test "however a file came to its folder, it can be split once that disk is full" (seed: u32) {
  var rng = random.new(seed), store = store_of(0, 60)
  folders: List<Text?> = [none, "annex", "shed"]
  for name in ["annex", "shed"] { io.make_folders("store/{name}") }
  for _ in 0..6 {
    key = sample_key(10 + 10 * rng.below(5))
    {
      if rng.below(3) == 0 {
        store.start_join(key)
      } else {
        store.start_split(key, folders[rng.below(3)])
      }
    } catch Obstacle(_) {
      continue
    }

    if rng.below(4) == 0 { store = reopened(store) }
    finish_work(edit store)
  }

  store.split_off_full_disk(sample_key(5 + 10 * rng.below(6)))
  expect checked_items(edit store) == model_of(0, 60).sorted()
}

fn has_whole_spare_in_annex() -> Bool {
  spares_in("annex") is [path] and Fs.files[path].size == 256 * 1024
}

test "a folder has one whole spare from when the first file comes until the last one leaves" {
  io.make_folders("store/annex")
  Fs.mount("store/annex")
  var store = split_store(150, [50], "annex")
  _ = take store
  Disk.restart(0)
  expect has_whole_spare_in_annex()

  // This switch uses some of the spare, and shrinking gives that back.
  store = Store.open("store", :editing)
  io.make_folders("store/third")
  store.start_split(sample_key(60), "third")
  Fs.free_bytes = store.room_for_copy()
  finish_work(edit store)
  expect has_whole_spare_in_annex()

  Fs.free_bytes = 1 << 30
  store.start_split(sample_key(55))
  for number in [50, 55] {
    finish_work(edit store)
    expect has_whole_spare_in_annex()
    store.start_join(sample_key(number))
  }

  finish_work(edit store)
  expect io.list_names("store/annex") == [] and store.catalog.spares.keys() == ["third"]
}

test "a split whose old file may not grow is dropped, and leaves the spares as they were" {
  for name in ["annex", "third"] { io.make_folders("store/{name}") }
  var store = split_store(1500, [10], "annex")
  Fs.max_file_size = 260 * 1024
  store.start_split(sample_key(1400), "third")
  finish_work(edit store)
  expect take_shortage(edit store)?.path == "store/{annex_name(store, 2)}"
  expect has_whole_spare_in_annex() and io.list_names("store/third") == []
}

test "a folder that an earlier version used gets its spare, once its disk is mounted" {
  io.make_folders("store/annex")
  Catalog { ..split_store(9, [4], "annex").catalog, spares: Map() }.save("store")
  io.remove(system.any_path(spares_in("annex")[0]))
  open_without_annex(leaves_folder: each(true, false))
  expect spares_in("annex") == []
  expect items_after_opening() == model_of(0, 9).sorted() and has_whole_spare_in_annex()
}

test "a join from another folder doesn't use up the spare to get through its switch" {
  io.make_folders("store/annex")
  var store = split_store(200, [120], "annex")
  store.start_join("a")
  Fs.free_bytes = store.room_for_copy() - 1024 * unused_pages(store, first_file)
  finish_work(edit store)
  expect take_shortage(edit store) is not none and item_counts(store) == [120, 80]
}
