// Shrinking files, and what a job may have of the room that readers keep.
import random
import system { FakeDisk }
import ./samples { model_of, sample_key }
import ./stores {
  Direction, checked_items, disk_after_kill, finish_work, finish_work_with_edits, gave_way,
  is_packed, item_counts, most_changes, page_files, reopened, resume, rewrite, size_on_disk,
  split_store, start_job, store_of, store_with_job, survives_power_cut, take_shortage, unused_pages,
}

with Fs, Disk, FileInfo, FileControl = FakeDisk.new()

// ---- A job gives its room back

test "a split or a join packs the file that stays, even if its run stops at the switch" {
  var store = split_store(90, [80])

  // This writes every page again, and so leaves half of the file free.
  for number in 0..80 { store.set(sample_key(number), number) }
  start_job(edit store, each(Kind.all), cut: 70)
  while store.step(5) is none {}
  expect unused_pages(store, first_file) > 3 * store.tree(first_file).height()

  var next = if each(true, false) { store } else { reopened(store) }
  finish_work(edit next)
  expect unused_pages(next, first_file) <= next.tree(first_file).height()
  expect checked_items(edit next) == model_of(0, 90).sorted()

  // A power cut doesn't take the space back.
  packed_size = io.read("store/0001.pages").size
  Disk.restart(0)
  expect io.read("store/0001.pages").size == packed_size
}

test "wherever a job is killed, the next run gives back the room that it took" {
  direction = each(Direction.all)
  changes = 2 * each(0..=50)
  var (store, _) = store_with_job(direction, 60)
  disk = disk_after_kill(changes, () => {
    while store.step(4) is none {
      // A join's target is edited too, which leaves pages in use after the copies.
      if direction is :join_down { store.set(sample_key(0), 0) }
    }
  })

  expect not Disk.has_snapshot() or changes < 100
  with Fs, Disk, FileInfo, FileControl = take disk {
    var next = Store.open("store", :editing)
    finish_work(edit next)
    files = next.catalog.ownership.ranges.map(range => range.file)
    expect page_files().size == files.size
    for file in files {
      unused_pages = unused_pages(next, file)
      expect unused_pages <= next.tree(file).height()
    }

    expect checked_items(edit next) == model_of(0, 60).sorted()
  }
}

test "a join that's stopped with the disk full doesn't leave it full" {
  var store = split_store(200, [120])
  store.start_join("a")
  expect store.step(12) is none
  Fs.free_bytes = 0

  var next = reopened(store)
  next.set(sample_key(199), 0)
  expect next.commit() succeeds
}

test "a file that's shrinking stays open, so that it doesn't lose its place" {
  var store = store_of(0, 60)
  store.start_split(sample_key(20))
  while store.step(5) is none {}
  store.close_idle_trees()
  expect store.trees.keys() == [first_file]
}

test "a file that lacks the room to shrink stops no edit, and is shrunk by a later run" {
  var store = store_of(0, 90)
  for number in 0..20 { store.set(sample_key(number), number) }
  store.start_split(sample_key(85))
  while store.step(5) is none {}
  Fs.max_file_size = 10 * 1024

  var next = if each(true, false) { store } else { reopened(store) }
  finish_work(edit next)
  next.set(sample_key(89), 89)
  expect checked_items(edit next) == model_of(0, 90).sorted() and take_shortage(edit next) is none
  expect unused_pages(next, first_file) > next.tree(first_file).height()

  Fs.max_file_size = 1 << 30
  var last = reopened(next)
  finish_work(edit last)
  expect unused_pages(last, first_file) <= last.tree(first_file).height()
}

// ---- Readers only delay that

test "a job ends beside a reader, and gives its room back once that has ended" {
  var (store, _) = store_with_job(each(Direction.all), 60)
  var reader = Store.open("store", :reading)
  finish_work(edit store)
  if each(true, false) { store = reopened(store) }
  resume(edit store)
  expect store.has_delayed_work() and not is_packed(store)
  expect checked_items(edit reader) == model_of(0, 60).sorted()

  _ = take reader
  if each(true, false) { store = reopened(store) }
  resume(edit store)
  expect is_packed(store) and not store.has_delayed_work()
}

test "a split gives its room back even if there's always a reader" {
  var store = store_of(0, 200), reader = Store.open("store", :reading)
  size = size_on_disk()
  store.start_split(sample_key(50))
  finish_work(edit store)
  for value in 0..5 {
    reader = Store.open("store", :reading)
    rewrite(edit store, 3, value)
    resume(edit store)
  }

  expect 2 * Fs.files["store/0001.pages"].size < size
  expect checked_items(edit reader).size == 200
}

test "shrinking isn't left waiting for a reader that ended in the middle of it" {
  var store = store_of(0, 200), reader: Store? = Store.open("store", :reading)
  for value in 0..2 { rewrite(edit store, 200, value) }
  store.start_split(sample_key(100))
  while store.step(1000) is none {}
  while not store.tree(first_file).was_hindered { store.step(1) }
  expect store.is_shrinking()

  reader = none
  finish_work(edit store)
  expect store.delayed_shrinks[first_file].is_empty()
  resume(edit store)
  expect is_packed(store) and not store.has_delayed_work()
}

test "delayed shrinking doesn't wait for a job, or harm it by lacking room" {
  var store = store_of(0, 200)
  reader = Store.open("store", :reading)
  store.start_split(sample_key(20))
  finish_work(edit store)
  store.start_split(sample_key(40))
  store.step(5)

  _ = take reader
  store.resume_shrinking()
  lacks_room = each(true, false)
  if lacks_room { Disk.write_at.answer_next(:failed(:full)) }
  while store.is_shrinking() { expect store.step(2) is none }
  expect store.failed_shrinks.has(first_file) == lacks_room

  finish_work(edit store)
  expect item_counts(store) == [20, 20, 160] and is_packed(store)
  expect checked_items(edit store) == model_of(0, 200).sorted()
}

// ---- A reader doesn't give way to a job

test "a reader gives way neither to a job, nor to an edit that its room is of no use to" {
  var store = split_store(200, [150]), reader = Store.open("store", :reading)
  store.set(sample_key(199), -1)
  store.commit()
  Fs.max_file_size = Fs.files["store/0001.pages"].size
  store.start_join("a")
  finish_work(edit store)
  expect take_shortage(edit store) is not none
  expect rewrite(edit store, 1, -1) fails io.Error { reason: :too_large, .. }
  expect store.dismissed.is_empty() and not gave_way(edit reader, model_of(0, 200))
}

test "a job that lacks the room which a reader keeps is refused, and can be asked for again" {
  var store = split_store(200, [150]), reader = Store.open("store", :reading)
  for number in 0..150 { store.set(sample_key(number), number) }
  store.commit()
  Fs.max_file_size = Fs.files["store/0001.pages"].size
  kind = each(Kind.all)
  for is_being_read in [true, false] {
    start_job(edit store, kind, cut: 140)
    finish_work(edit store)
    expect (take_shortage(edit store) is not none) == is_being_read
    expect checked_items(edit reader) == model_of(0, 200).sorted()
    reader = Store.open("store", :reading)  // This one keeps no room.
  }

  expect item_counts(store) == if kind is :split { [140, 10, 50] } else { [200] }
}

// ---- Room that only ended readers kept stops no job

// How a reader comes to keep room: in a file that's edited, that's split, or that's joined away.
type Keeping = edited(from: Int) | split | joined

fn each_keeping() -> Keeping { each(:edited(0), :edited(90), :edited(170), :split, :joined) }

// A store of three files on a disk with `room` to spare, in which `reader` may be keeping some.
fn store_after(keeping: Keeping, room: Int, edit reader: Store?, is_read: Bool) -> Store {
  Fs.free_bytes = 1 << 30
  var store = split_store(240, [90, 160])
  if is_read { reader = Store.open("store", :reading) }
  size = size_on_disk()
  match keeping {
    :edited(from) => for number in from..from + 70 {
      store.set(sample_key(number), number)
      if number % 5 == 4 { store.commit() }
    }
    :split => store.start_split(sample_key(170))
    :joined => store.start_join(sample_key(160))
  }

  finish_work(edit store)
  Fs.free_bytes = max(room + size - size_on_disk(), 0)
  store
}

// Starts a split of the first file, or a join of it, which may only get as far as one step.
fn Store.take_first_step(edit self, kind: Kind) {
  start_job(edit self, kind, cut: 20)
  @step(1)
}

type Ending = before_the_run | before_the_job | during_the_job

test "however little room there is, a job that fits without readers fits once they've ended" {
  (keeping, kind, room) = (each_keeping(), each(Kind.all), 1024 * 4 * each(4..12))
  var reader: Store? = none, store = store_after(keeping, room, edit reader, is_read: false)
  store.take_first_step(kind)
  finish_work(edit store)
  if take_shortage(edit store) is not none {
    expect room < 40 * 1024
    return
  }

  counts = item_counts(store)
  _ = take store
  io.remove_tree("store")
  store = store_after(keeping, room, edit reader, is_read: true)
  ending = each(Ending.all)
  if ending is not :during_the_job { reader = none }
  if ending is :before_the_run { store = reopened(store) }
  finish_work(edit store)
  store.take_first_step(kind)
  reader = none

  // Even its first step may have lacked the room that the reader was still keeping.
  if ending is :during_the_job and take_shortage(edit store) is not none {
    store.take_first_step(kind)
  }

  finish_work(edit store)
  expect take_shortage(edit store) is none and item_counts(store) == counts
  expect checked_items(edit store) == model_of(0, 240).sorted()
}

test "a job that takes an ended reader's room costs a running reader nothing" {
  var ended: Store? = none
  var store = store_after(each_keeping(), 1024 * 4 * each(4..12), edit ended, is_read: true)
  var running = Store.open("store", :reading)
  ended = none
  store.take_first_step(each(Kind.all))
  finish_work(edit store)
  expect store.dismissed.is_empty() and not gave_way(edit running, model_of(0, 240))
}

test "a job gets an ended reader's room even if there's none to start it" {
  var reader: Store? = none, store = store_after(:joined, 0, edit reader, is_read: true)
  io.remove("store/spare")
  Fs.free_bytes = 0
  reader = none
  kind = each(Kind.all)
  start_job(edit store, kind, cut: 85)
  expect take_shortage(edit store) is none and not store.has_delayed_work()
}

test "readers that come and go can't keep a job that doesn't fit from ending" {
  var store = split_store(240, [90]), steps = 0
  Fs.free_bytes = 20 * 1024
  store.start_split(sample_key(100))
  while store.job is not none {
    reader = Store.open("store", :reading)
    for _ in 0..2 { rewrite(edit store, 5, steps) }
    _ = take reader
    store.step(30)
    steps += 1
    expect steps < 10
  }

  expect take_shortage(edit store) is not none and steps > 1
}

test "a power cut while a job takes an ended reader's room loses no confirmed edit" {
  var store = split_store(24, [15])
  reader = Store.open("store", :reading)
  for _ in 0..2 {
    for number in 0..24 { store.set(sample_key(number), number) }
    store.commit()
  }

  _ = take reader
  start_job(edit store, each(Kind.all), cut: 2)
  changes = 2 * each(0..=most_changes)
  has_finished = survives_power_cut(changes, (edit history) => {
    Disk.write_at.answer_next(:failed(:full))
    store.step(1)
    expect store.job is not none
    finish_work_with_edits(edit store, edit history)
    expect take_shortage(edit store) is none
  })

  expect has_finished or changes < 2 * most_changes
}

test "a job doesn't give way to an edit while its own file has an ended reader's room" {
  var reader: Store? = none, store = store_after(:edited(0), 1 << 20, edit reader, is_read: true)
  var model = model_of(0, 240)
  reader = none
  store = reopened(store)

  // This makes the second file small, so that a join of it needs little of that room.
  for number in 100..160 {
    store.set(sample_key(number), none)
    model.set(sample_key(number), none)
  }

  kind = each(Kind.all)
  start_job(edit store, kind, cut: 80)
  store.step(1)
  Fs.free_bytes = 0

  // These need more pages, in the swollen file and in one that has none free.
  for key in ["k0085a", "k0085b", "k0085c", "k0085d", "z"].map(key => key.pad_end(255, 'x')) {
    if not store.admits_edit(key) { continue }
    store.set(key, 1)
    model.set(key, 1)
  }

  finish_work(edit store)
  expect take_shortage(edit store) is none
    and item_counts(store).size == if kind is :split { 4 } else { 2 }
  expect checked_items(edit store) == model.sorted()
}

test "a store agrees with a map as jobs begin again on a full disk, beside readers" (seed: u32) {
  var rng = random.new(seed), store = split_store(90, [30, 60]), model = model_of(0, 90)
  var reader: Store? = none
  for round in 0..120 {
    key = sample_key(rng.below(100))
    match rng.below(10) {
      0 if not store.has_work() => _ = store.start_split(key) catch Obstacle(_) { continue }
      1 if not store.has_work() => _ = store.start_join(key) catch Obstacle(_) { continue }
      2 => reader = if reader is none { Store.open("store", :reading) } else { none }
      3 | 4 => {
        store.commit()
        if store.job is not none { Fs.free_bytes = 1024 * rng.below(4) }
        store.step(1 + rng.below(8))
        Fs.free_bytes = 1 << 30
      }
      else => if store.admits_edit(key) {
        store.set(key, round)
        model.set(key, round)
        if store.job is not none and rng.below(4) == 0 {
          Disk.write_at.answer_next(:failed(:full))
          store.commit()
        }
      }
    }
  }

  reader = none
  for _ in 0..2 { resume(edit store) }
  expect page_files().size == item_counts(store).size
  expect checked_items(edit store) == model.sorted()
}
