// Helpers for the tests that drive a Store on a fake disk. It's in the folder "store".
import io
import random
import system { FakeDisk }
import ./ownership { FileNumber }
import ./samples { Model, model_of, sample_key }
import ./store { Assignment, GaveWay, Kind, Plan, Store }

with Fs, Disk, FileInfo, FileControl = FakeDisk.new()

// A store with the items that `tree_of` has.
pub fn store_of(from: Int, to: Int, folder: Path = "store") -> Store {
  Store.create(folder, 1024)
  var store = Store.open(folder, :editing)
  for number in from..to { store.set(sample_key(number), number) }
  store.commit()
  store
}

// A store with the items below `count`, and a file that begins at each of `cuts`.
pub fn split_store(count: Int, cuts: [Int], folder: Str? = none) -> Store {
  var store = store_of(0, count)
  for cut in cuts {
    store.start_split(sample_key(cut), folder)
    finish_work(edit store)
  }

  store
}

// Starts a split at the item `cut`, or else a join, which by default is of the first two files.
pub fn start_job(
  edit store: Store,
  kind: Kind,
  cut: Int,
  folder: Str? = none,
  join_key: Str = "a",
  is_automatic: Bool = false,
) -> ignorable Plan {
  match kind {
    :split => store.start_split(sample_key(cut), folder, is_automatic)
    :join => store.start_join(join_key, is_automatic)
  }
}

// A split, or a join that copies the upper file or the lower one.
pub type Direction = split | join_down | join_up

// A store with the items below `count`, which has started to move two fifths of them or more.
// Returns it with the number of the first key above the boundary.
pub fn store_with_job(direction: Direction, count: Int) -> (Store, Int) {
  cut = if direction is :join_down { 3 * count / 5 } else { 2 * count / 5 }
  var store = split_store(count, if direction is :split { [] } else { [cut] })
  plan = start_job(edit store, if direction is :split { :split } else { :join }, cut)
  expect plan.source == if direction is :join_down { 2 } else { 1 }
  (store, cut)
}

// Where a split puts its new file: beside the old one, or on another disk, which this mounts.
pub fn each_destination() -> Text? {
  if each(true, false) { return none }

  io.make_folders("store/annex")
  Fs.mount("store/annex")
  "annex"
}

pub fn reopened(take store: Store) -> Store {
  folder = copy store.folder
  _ = take store
  Store.open(folder, :editing)
}

// Opens the store while the disk at "annex" isn't mounted, and then mounts it again.
pub fn open_without_annex(leaves_folder: Bool) {
  io.rename("store/annex", "store/away")
  if leaves_folder { io.make_folders("store/annex") }
  _ = Store.open("store", :editing)
  io.remove("store/annex")
  io.rename("store/away", "store/annex")
}

pub fn finish_work(edit store: Store) {
  while store.has_work() { store.step(1000) }
}

pub fn resume(edit store: Store) {
  store.resume_removals()
  store.resume_shrinking()
  finish_work(edit store)
}

// Gives the items with these numbers this value, as one edit.
pub fn set_items(edit store: Store, numbers: [Int], value: Int, edit model: Model) {
  store.set_together(numbers.map(number => Assignment {
    key: sample_key(number).into_bytes(),
    value,
  }))

  for number in numbers { model.set(sample_key(number), value) }
}

// Gives each of the items below `count` this value, in one commit.
pub fn rewrite(edit store: Store, count: Int, value: Int) {
  for number in 0..count { store.set(sample_key(number), value) }
  store.commit()
}

// What the latest job lacked room for, if it has been dropped. It mustn't have met other trouble.
pub fn take_shortage(edit store: Store) -> io.Error? {
  match try store.take_drop_reason() {
    :no_room(cause) => cause
    :trouble(_) => panic("the job met trouble")
  }
}

// Checks the store, and returns its items. It doesn't take `check`'s word for who owns them: a key
// that's in two files is listed twice, and `get` misses one that's only in the wrong file.
pub fn checked_items(edit store: Store) -> List<(Text, Int)> {
  var items = List<(Text, Int)>()
  store.check()
  store.each_item((key, value) => items.push((key.utf8_lossy(), value)))
  for (key, value) in items { expect store.get(key) == value }
  items
}

pub fn items_after_opening() -> List<(Text, Int)> {
  var store = Store.open("store", :editing)
  checked_items(edit store)
}

pub fn item_counts(store: Store) -> List<Int> {
  store.catalog.ownership.ranges.map(range => Int(store.catalog.summary(range.file).items))
}

pub fn unused_pages(store: Store, file: FileNumber) -> Int {
  (io.read(store.catalog.path(store.folder, file)).size - store.catalog.size(file)) / 1024
}

// Whether the store has no files but its owners, and they have next to no free pages.
pub fn is_packed(store: Store) -> Bool {
  files = store.catalog.ownership.ranges.map(range => range.file)
  page_files().size == files.size and files.all(file => {
    height = store.catalog.entry(file).root.map(root => Int(root.level) + 1) else 0
    unused_pages(store, file) <= height
  })
}

pub fn annex_name(store: Store, file: FileNumber) -> Text {
  tag = store.catalog.entry(file).tag else panic("a file in another folder has a tag")
  "annex/000{file}-{tag.hex(8)}.pages"
}

pub fn page_files() -> List<Text> {
  paths = Fs.files.keys().filter(path => path.ends_with(".pages"))
  paths.map(path => copy path.trim_prefix("store/")).sorted()
}

pub fn spares_in(folder: Str?) -> List<Text> {
  prefix = if folder is some(name) { "store/{name}/spare" } else { "store/spare" }
  Fs.files.keys().filter(path => path.starts_with(prefix))
}

pub fn size_on_disk() -> Int { page_files().sum(name => Fs.files["store/{name}"].size) }

// Returns whether the reader gave way. Either way, all that it lists has to be as in `model`.
pub fn gave_way(edit store: Store, model: Model) -> Bool {
  var items = List<(Text, Int)>()
  store.each_item((key, value) => items.push((key.utf8_lossy(), value))) catch GaveWay(_) {
    expect items == model.sorted()[..items.size]
    expect store.check() fails GaveWay {}
    return true
  }

  expect checked_items(edit store) == model.sorted()
  false
}

// What has been committed, and what would be if the commit that's under way got through.
pub data History { confirmed: Model, attempted: Model }

pub fn finish_work_with_edits(edit store: Store, edit history: History) {
  var rng = random.new(7)
  while store.has_work() {
    for _ in 0..2 {
      key = sample_key(rng.below(30))
      value: Int? = if rng.below(4) == 0 { none } else { rng.below(1000) }
      if not store.admits_edit(key) { break }
      store.set(key, value)
      history.attempted.set(key, value)
    }

    store.commit()
    history.confirmed = history.attempted
    store.step(5)
  }
}

// Cuts the power after that many changes to the disk, and checks what the next run finds. Returns
// whether the work had finished by then.
pub fn survives_power_cut<E>(changes: Int, work: fn(edit History) fails E) -> Bool {
  var history = History { confirmed: model_of(0, 24), attempted: model_of(0, 24) }
  var has_finished = true
  Disk.garbles_torn_writes = true
  Disk.power_loss_after = changes
  work(edit history) catch _ { has_finished = false }
  Disk.restart(each(0, changes + 1))  // All that wasn't synced is lost, or some of it.

  var store = Store.open("store", :editing)
  items = checked_items(edit store)
  expect items == history.confirmed.sorted() or items == history.attempted.sorted()
  expect page_files().size == store.catalog.ownership.ranges.size

  finish_work(edit store)
  expect checked_items(edit store) == items
  has_finished
}

pub const most_changes = 130

// Kills the program after that many changes to the disk, and returns the disk. What wasn't synced
// is still there, but a power cut may yet lose it.
pub fn disk_after_kill<E>(changes: Int, work: fn() fails E) -> FakeDisk {
  Disk.snapshot_at = changes
  work()
  Disk.at_snapshot()
}
