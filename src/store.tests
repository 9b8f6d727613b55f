import file_details
import random
import system { FakeDisk }
import ./samples { Model, model_of, sample_key }
import ./stores {
  Direction, annex_name, checked_items, disk_after_kill, each_destination, finish_work,
  finish_work_with_edits, item_counts, items_after_opening, most_changes, open_without_annex,
  page_files, reopened, set_items, spares_in, split_store, start_job, store_of, store_with_job,
  survives_power_cut, take_shortage, unused_pages,
}

with Fs, Disk, FileInfo, FileControl = FakeDisk.new()

test "a commit is kept whole or not at all, wherever the power fails" {
  var store = store_of(0, 20), is_committed = true
  for number in 20..40 { store.set(sample_key(number), number) }
  Disk.power_loss_after = each(0..12)
  store.commit() catch _ { is_committed = false }
  _ = take store
  Disk.restart(each(0..4))

  items = items_after_opening()
  expect items == model_of(0, 40).sorted()
    or (not is_committed and items == model_of(0, 20).sorted())
}

test "a store isn't made over another, even if its catalog is gone" {
  _ = store_of(0, 5)
  expect Store.create("store", 1024) fails io.Error { reason: :exists, .. }
  expect items_after_opening() == model_of(0, 5).sorted()

  io.remove("store/catalog")
  expect Store.create("store", 1024) fails io.Error { reason: :exists, .. }
}

test "a store isn't made in a folder that has somebody's file named spare" {
  io.make_folders("store")
  io.save("store/spare", "parts")
  expect Store.create("store", 1024) fails io.Error { reason: :exists, .. }
}

test "a changed byte in the catalog is reported" (position: u16) {
  _ = store_of(0, 5)
  var saved = io.read("store/catalog")
  saved[Int(position) % saved.size] ^= 1
  io.save("store/catalog", saved)
  expect items_after_opening() fails Damaged { file: "store/catalog", .. }
}

test "a catalog that gives a range to a file which it doesn't list is reported" {
  var catalog = copy store_of(0, 5).catalog
  catalog.ownership.split("m", 2)
  catalog.save("store")
  expect items_after_opening() fails Damaged { file: "store/catalog", .. }
}

test "a file that's missing or out of date is reported" {
  var store = store_of(0, 3)
  older = io.read("store/0001.pages")
  for value in 0..2 {
    store.set(sample_key(0), 100 + value)
    store.commit()
  }

  _ = take store
  io.save("store/0001.pages", older)
  expect items_after_opening() fails Damaged { problem: "page 0 has the wrong checksum", .. }

  io.remove("store/0001.pages")
  expect items_after_opening() fails io.Error { reason: :missing, .. }
}

test "a split moves one side to a new file, and shrinks the old one" {
  var store = store_of(0, 60)
  size_before = io.read("store/0001.pages").size
  store.start_split(sample_key(20))
  finish_work(edit store)

  expect item_counts(store) == [20, 40] and page_files() == ["0001.pages", "0002.pages"]
  expect checked_items(edit store) == model_of(0, 60).sorted()
  expect 2 * io.read("store/0001.pages").size < size_before
  expect store.start_split(sample_key(20)) fails Obstacle.already_split
}

test "whatever name a store would use, a file that had it first is left as it was" {
  var sample = store_of(0, 9, "sample")
  sample.start_split(sample_key(4))
  names = io.list_names("sample")
  path: Path = "store/{names[each(0..names.size)]}"
  io.make_folders("store")
  io.save(path, "somebody's")

  {
    var store = split_store(9, [4])
    store.start_join("a")
    finish_work(edit store)
  } catch io.Error { reason: :exists, .. } {}

  is_unchanged = io.read(path) == "somebody's".bytes
  expect is_unchanged
}

test "a split leaves alone a file that isn't the store's" {
  var store = store_of(0, 4)
  io.save("store/0002.pages", "somebody's")
  expect store.start_split(sample_key(2)).target == 3
  _ = take store
  expect items_after_opening().size == 4 and page_files() == ["0001.pages", "0002.pages"]
}

fn Store.current_job(self) -> read Job { @job else panic("it has started") }

type Flood = scattered | one_key | new_keys | beside_the_cut

test "a split or a join finishes however fast the edits come" {
  direction = each(Direction.all)
  var (store, cut) = store_with_job(direction, 50)
  var rng = random.new(1), model = model_of(0, 50), edits = 0, waits = 0

  // A join copies every page of its source, and the last edit may undo one more on each level.
  source = store.tree(store.current_job().plan.source)
  most_steps = 2 * (source.summary().pages + if direction is :split { 0 } else { source.height() })
  is_upward = direction is :join_up
  flood = each(Flood.all)
  for steps in 1..=most_steps {
    // Each step copies one page, while the edits would like to change a hundred.
    for _ in 0..25 {
      (key, value) = match flood {
        :scattered => (sample_key(rng.below(50)), some(edits))
        :one_key => (sample_key(if is_upward { cut - 5 } else { cut + 5 }), some(edits))
        :new_keys if is_upward => (sample_key(edits).replace("k", "a"), some(edits))
        :new_keys => (sample_key(50 + edits), some(edits))
        :beside_the_cut => {
          (sample_key(cut - 4 + edits % 4), if edits % 8 < 4 { none } else { some(1) })
        }
      }

      if not store.admits_edit(key) {
        waits += 1
        break
      }

      store.set(key, value)
      model.set(key, value)
      edits += 1
    }

    if store.step(1) is not none { break }
    expect steps < most_steps
  }

  expect edits > 10 and (waits > 0 or flood is :one_key | :beside_the_cut)
  expect checked_items(edit store) == model.sorted()
}

test "only edits to the file that's being copied have to wait" {
  var store = split_store(90, [40, 60]), model = model_of(0, 90)
  plan = start_job(edit store, each(Kind.all), cut: 45, join_key: sample_key(each(40, 60)))
  expect plan.source == 2

  // These edits undo all that has been copied.
  store.step(3)
  for number in 40..60 {
    if store.admits_edit(sample_key(number)) { store.set(sample_key(number), number) }
  }

  for number in 0..90 {
    key = sample_key(number)
    expect store.admits_edit(key) == (number < 40 or number >= 60)
    if not store.admits_edit(key) { continue }
    store.set(key, -1)
    model.set(key, -1)
  }

  finish_work(edit store)
  expect store.admits_edit(sample_key(50)) and checked_items(edit store) == model.sorted()
}

test "a power cut anywhere in a split loses no confirmed edit, and leaves each key one owner" {
  _ = store_of(0, 24)
  folder = each_destination()
  changes = each(0..=most_changes)
  has_finished = survives_power_cut(changes, (edit history) => {
    var store = Store.open("store", :editing)
    store.start_split(sample_key(9), folder)
    finish_work_with_edits(edit store, edit history)
  })

  expect has_finished or changes < most_changes
}

test "check accepts a key in the file that owns it, and in no other" {
  var store = split_store(30, [10, 20])
  (number, owner) = each((0, 1), (9, 1), (10, 2), (19, 2), (20, 3), (99, 3))
  file = each(1, 2, 3)
  store.tree(file).set(sample_key(number), 1, 0)
  store.has_changes = true

  if file == owner {
    expect store.check() succeeds
  } else {
    expect store.check() fails Damaged {
      file: "store/000{file}.pages",
      problem: "it has a key that belongs to another file",
      link: none,
    }
  }
}

test "a join copies the smaller file into the larger, and removes it" {
  (cut, kept) = each((10, "0002.pages"), (50, "0001.pages"), (0, "0002.pages"), (99, "0001.pages"))
  var store = split_store(60, [cut])
  store.start_join(each("a", "z"))
  finish_work(edit store)

  expect page_files() == [kept] and checked_items(edit store) == model_of(0, 60).sorted()
  expect store.start_join("a") fails Obstacle.only_file
}

test "a split or a join packs the file that stays, even if its run stops at the switch" {
  var store = split_store(90, [80])

  // This writes every page again, and so leaves half of the file free.
  for number in 0..80 { store.set(sample_key(number), number) }
  start_job(edit store, each(Kind.all), cut: 70)
  while store.step(5) is none {}
  expect unused_pages(store, first_file) > 3 * store.tree(first_file).height()

  var next = if each(true, false) { store } else { reopened(store) }
  finish_work(edit next)
  expect unused_pages(next, first_file) <= next.tree(first_file).height()
  expect checked_items(edit next) == model_of(0, 90).sorted()

  // A power cut doesn't take the space back.
  packed_size = io.read("store/0001.pages").size
  Disk.restart(0)
  expect io.read("store/0001.pages").size == packed_size
}

test "a power cut anywhere in a join loses no confirmed edit, and leaves each key one owner" {
  _ = split_store(24, [each(9, 15)], each_destination())
  changes = each(0..=most_changes)
  has_finished = survives_power_cut(changes, (edit history) => {
    var store = Store.open("store", :editing)
    store.start_join("a")
    finish_work_with_edits(edit store, edit history)
  })

  expect has_finished or changes < most_changes
}

// The next run writes over every free page, so nothing may bring back a catalog that uses one.
fn next_run_survives_power_cut() {
  changes = 3 * each(0..=14)
  has_finished = survives_power_cut(changes, (edit history) => {
    var store = Store.open("store", :editing)
    for number in 0..24 {
      store.set(sample_key(number), -1)
      history.attempted.set(sample_key(number), -1)
    }

    store.commit()
    history.confirmed = history.attempted
  })

  expect has_finished or changes < 42
}

test "a kill anywhere in a split or a join, and then a power cut in the next run, loses nothing" {
  kind = each(Kind.all)
  var store = split_store(24, if kind is :split { [] } else { [9] })
  changes = each(0..=most_changes)
  disk = disk_after_kill(changes, () => {
    start_job(edit store, kind, cut: 9)
    finish_work(edit store)
  })

  expect not Disk.has_snapshot() or changes < most_changes
  with Fs, Disk, FileInfo, FileControl = take disk { next_run_survives_power_cut() }
}

// Returns the disk after a kill at each point of a split to the folder "annex", or of a join back
// from it. The store has the items below 6.
fn each_killed_job() -> FakeDisk {
  kind = each(Kind.all)
  var store = split_store(6, if kind is :split { [] } else { [4] }, "annex")
  changes = each(0..=most_changes)
  disk = disk_after_kill(changes, () => {
    start_job(edit store, kind, cut: 4, folder: "annex")
    finish_work(edit store)
  })

  expect not Disk.has_snapshot() or changes < most_changes
  disk
}

test "wherever a job is killed, tidying up after it costs another store in that folder nothing" {
  // The annex is the other store's own folder, or the one that it splits to.
  destination: Text? = each(none, "annex")
  io.make_folders("store/other/annex")
  file_details.make_symlink(
    if destination is none { "other" } else { "other/annex" },
    "store/annex",
  )

  disk = each_killed_job()
  with Fs, Disk, FileInfo, FileControl = take disk {
    var other = store_of(10, 16, "store/other")
    other.start_split(sample_key(12), destination)
    finish_work(edit other)

    expect items_after_opening() == model_of(0, 6).sorted()
    var next = reopened(other)
    expect checked_items(edit next) == model_of(10, 16).sorted()
  }
}

test "wherever a job is killed, the next run gives back the room that it took" {
  direction = each(Direction.all)
  changes = 2 * each(0..=50)
  var (store, _) = store_with_job(direction, 60)
  disk = disk_after_kill(changes, () => {
    while store.step(4) is none {
      // A join's target is edited too, which leaves pages in use after the copies.
      if direction is :join_down { store.set(sample_key(0), 0) }
    }
  })

  expect not Disk.has_snapshot() or changes < 100
  with Fs, Disk, FileInfo, FileControl = take disk {
    var next = Store.open("store", :editing)
    finish_work(edit next)
    files = next.catalog.ownership.ranges.map(range => range.file)
    expect page_files().size == files.size
    for file in files {
      unused_pages = unused_pages(next, file)
      expect unused_pages <= next.tree(file).height()
    }

    expect checked_items(edit next) == model_of(0, 60).sorted()
  }
}

test "a store that's said to exist lasts, even if the run that made it was killed" {
  changes = each(0..=15)
  disk = disk_after_kill(changes, () => Store.create("store", 1024))
  expect not Disk.has_snapshot() or changes < 15
  with Fs, Disk, FileInfo, FileControl = take disk {
    Store.create("store", 1024) catch io.Error { reason: :exists, .. } {}
    Disk.restart(0)
    expect items_after_opening().is_empty()
  }
}

test "a split or a join never passes a damaged page off as stock" (position: u16) {
  _ = split_store(60, [40])
  path = each("store/0001.pages", "store/0002.pages")
  var bytes = copy Fs.files[path]
  bytes[Int(position) * 1031 % bytes.size] ^= 1  // This spreads small numbers over the pages.
  Fs.write_file(path, bytes)
  was_in_use = { items_after_opening() != model_of(0, 60).sorted() } catch Damaged(_) { true }

  {
    var store = Store.open("store", :editing)
    start_job(edit store, each(Kind.all), cut: 15)
    finish_work(edit store)
  } catch Damaged(_) {
    expect was_in_use
  }

  var store = Store.open("store", :reading)
  if was_in_use { expect store.check() fails Damaged { .. } } else { store.check() }
  for number in 0..60 {
    value = store.get(sample_key(number)) catch Damaged(_) { continue }
    expect value == number
  }
}

// Splits the store and returns whether damage was reported.
fn split_finds_damage(cut: Str) -> Bool {
  {
    var store = Store.open("store", :editing)
    store.start_split(cut)
    finish_work(edit store)
    false
  } catch Damaged(_) {
    true
  }
}

test "a damaged leaf that keeps a file from shrinking is reported, and doesn't stop later runs" {
  var store = store_of(0, 60)
  store.set(sample_key(0), 0)  // This puts the first leaf at the end of the file.
  store.commit()
  _ = take store

  // One byte is in the leaf's first key, and the other is in its value.
  var bytes = copy Fs.files["store/0001.pages"]
  leaf =
    bytes.chunks(1024).list().find_last_where(page => page.le16(0) == 0) else panic("it has one")
  bytes[1024 * leaf + each(5, 260)] ^= 4
  Fs.write_file("store/0001.pages", bytes)
  expect split_finds_damage(sample_key(20))

  var next = Store.open("store", :editing)
  expect finish_work(edit next) succeeds
}

test "whatever page is damaged, a split gives its space back or says why, and later runs go on" {
  var store = store_of(0, 40)
  for number in 0..15 { store.set(sample_key(number), 0) }  // This puts the lower side at the end.
  store.commit()
  _ = take store

  // The byte is in a page's level, its count, its first key, or further in.
  var bytes = copy Fs.files["store/0001.pages"]
  bytes[1024 * each(0..bytes.size / 1024) + each(0, 2, 5, 8, 260, 1023)] ^= each(1, 4)
  Fs.write_file("store/0001.pages", bytes)
  is_reported = split_finds_damage(sample_key(15))

  var next = Store.open("store", :editing)
  finish_work(edit next)
  expect is_reported or unused_pages(next, first_file) <= next.tree(first_file).height()
}

test "a store agrees with a map through edits, splits, joins and restarts" (seed: u32) {
  var rng = random.new(seed), model = model_of(0, 30)
  _ = store_of(0, 30)
  for percent_removed in [10, 50, 100, 20] {
    var store = Store.open("store", :editing)
    for _ in 0..150 {
      key = sample_key(rng.below(60))
      expect store.get(key) == model.items.get(key)
      match rng.below(8) {
        0 if not store.has_work() => _ = store.start_split(key) catch :already_split { continue }
        1 if not store.has_work() => _ = store.start_join(key) catch :only_file { continue }
        2 | 3 => _ = store.step(1 + rng.below(5))
        else => if store.admits_edit(key) {
          value: Int? = if rng.below(100) < percent_removed { none } else { rng.below(1000) }
          store.set(key, value)
          model.set(key, value)
        }
      }
    }

    expect checked_items(edit store) == model.sorted()
  }
}

test "a split goes on while edits reach more files than are kept open" {
  set_time_limit(120s)
  count = max_open_files + 30
  var store = split_store(count, List.filled_by(max_open_files + 5, index => index + 1))
  var model = model_of(0, count)
  store.start_split(sample_key(count - 20))
  store.step(4)
  for number in 0..max_open_files + 5 {
    store.set(sample_key(number), -1)
    model.set(sample_key(number), -1)
    expect store.trees.size <= max_open_files
  }

  finish_work(edit store)
  expect item_counts(store).last() == 20 and checked_items(edit store) == model.sorted()
}

test "a job gives way to edits even in the commit that closing files takes" {
  set_time_limit(120s)
  count = max_open_files + 200
  var store =
    split_store(count, List.filled_by(max_open_files + 5, index => max_open_files + 5 - index))
  var model = model_of(0, count)

  // This gives each file a free page, so that only the catalog needs the job's room.
  for number in 0..max_open_files + 5 { store.set(sample_key(number), 0) }
  store.start_split(sample_key(count - 190))
  expect store.step(40) is none
  Fs.free_bytes = 0
  for number in 0..max_open_files + 5 {
    store.set(sample_key(number), -1)
    model.set(sample_key(number), -1)
  }

  expect take_shortage(edit store) is not none and checked_items(edit store) == model.sorted()
}

test "closing files never commits part of an edit" {
  set_time_limit(120s)
  count = max_open_files + 5
  var store = split_store(count, List.filled_by(count - 1, index => index + 1))

  // The limit is met at the edit's first file, at its second, or by neither.
  for open_count in max_open_files - 2..=max_open_files {
    for pair in [[0, count - 1], [count - 1, 0], [count - 2, count - 1]] {
      store = reopened(store)
      for number in 0..open_count { store.set(sample_key(number), number) }
      var model = Model {}
      set_items(edit store, pair, -1, edit model)
      expect store.trees.size <= max_open_files

      var reader = Store.open("store", :reading)
      expect pair.all(number => reader.get(sample_key(number)) == number)
      store.commit()
      reader = Store.open("store", :reading)
      expect pair.all(number => reader.get(sample_key(number)) == -1)

      for number in pair { store.set(sample_key(number), number) }
      store.commit()
    }
  }
}

test "an edit of two keys gets through whole, even if its first key undoes too much copying" {
  var (store, _) = store_with_job(each(Direction.all), 100)
  var rng = random.new(each(0..5)), model = model_of(0, 100), waits = 0
  while store.step(1) is none {
    for value in 0..25 {
      pair = [rng.below(100), rng.below(100)]
      if not pair.all(number => store.admits_edit(sample_key(number))) {
        waits += 1
        break
      }

      set_items(edit store, pair, value, edit model)
    }
  }

  expect waits > 0 and checked_items(edit store) == model.sorted()
}

test "an edit of two files is kept whole or not at all, wherever the power fails or room runs out" {
  var store = split_store(24, [15], each_destination())
  start_job(edit store, each(Kind.all), cut: 2)
  expect store.step(1) is none
  lacks_room = each(true, false)
  changes = each(0..=90)
  has_finished = survives_power_cut(changes, (edit history) => {
    set_items(edit store, [0, 23], -1, edit history.attempted)
    if lacks_room { Disk.write_at.answer_next(:failed(:full)) }
    store.commit()
    history.confirmed = history.attempted
    expect (take_shortage(edit store) is not none) == lacks_room
  })

  expect has_finished or changes < 90
}

test "a file that's shrinking stays open, so that it doesn't lose its place" {
  var store = store_of(0, 60)
  store.start_split(sample_key(20))
  while store.step(5) is none {}
  store.close_idle_trees()
  expect store.trees.keys() == [first_file]
}

test "a split gets through when the old file's disk is full" {
  var store = store_of(0, 60)
  io.make_folders("store/annex")
  size_before = io.read("store/0001.pages").size

  // The fake has just one disk, so it's given room only for the copy.
  Fs.free_bytes = 0
  store.start_split(sample_key(20), "annex")
  Fs.free_bytes = 1024 * store.current_job().pace.backlog
  finish_work(edit store)

  expect 2 * io.read("store/0001.pages").size < size_before
  expect page_files() == ["0001.pages", annex_name(store, 2)]
  expect checked_items(edit store) == model_of(0, 60).sorted()
}

test "a join that fills the disk doesn't leave it full" {
  var store = split_store(200, [120])
  Fs.free_bytes = 12 * 1024
  store.start_join("a")
  finish_work(edit store)
  expect take_shortage(edit store)?.reason == :full and Fs.free_bytes == 12 * 1024

  var next = if each(true, false) { store } else { reopened(store) }
  next.set(sample_key(199), 0)
  expect next.commit() succeeds
}

test "a join that's stopped with the disk full doesn't leave it full" {
  var store = split_store(200, [120])
  store.start_join("a")
  expect store.step(12) is none
  Fs.free_bytes = 0

  var next = reopened(store)
  next.set(sample_key(199), 0)
  expect next.commit() succeeds
}

test "a dropped join leaves its target the free pages that it had" {
  var store = split_store(200, [120])
  for number in 0..20 { store.set(sample_key(number), number) }
  store.start_join("a")
  size_before = io.read("store/0001.pages").size
  Fs.free_bytes = 0
  finish_work(edit store)
  expect take_shortage(edit store) is not none and io.read("store/0001.pages").size == size_before
  expect not reopened(store).has_work()
}

test "a file that lacks the room to shrink stops no edit, and is shrunk by a later run" {
  var store = store_of(0, 90)
  for number in 0..20 { store.set(sample_key(number), number) }
  store.start_split(sample_key(85))
  while store.step(5) is none {}
  Fs.max_file_size = 10 * 1024

  var next = if each(true, false) { store } else { reopened(store) }
  finish_work(edit next)
  next.set(sample_key(89), 89)
  expect checked_items(edit next) == model_of(0, 90).sorted() and take_shortage(edit next) is none
  expect unused_pages(next, first_file) > next.tree(first_file).height()

  Fs.max_file_size = 1 << 30
  var last = reopened(next)
  finish_work(edit last)
  expect unused_pages(last, first_file) <= last.tree(first_file).height()
}

test "a split or a join doesn't change who may read and write a store's files" {
  var store = store_of(0, 9)
  mode = each(0o600, 0o664)
  for path in Fs.files.keys() { file_details.chmod(system.any_path(path), mode) }

  store.start_split(sample_key(4), each_destination())
  finish_work(edit store)
  if each(Kind.all) is :join {
    store.start_join("a")
    finish_work(edit store)
  }

  for path in Fs.files.keys() {
    details = file_details.metadata(system.any_path(path), follow: true) else panic("it's there")
    expect (path, details.mode & 0o777) == (path, mode)
  }
}

test "a new file goes beside the old one by default" {
  var store = store_of(0, 4)
  io.make_folders("store/annex")
  store.start_split(sample_key(1), "annex")
  finish_work(edit store)
  plan = store.start_split(sample_key(2))
  expect store.catalog.name(plan.target) == annex_name(store, 3)
}

test "a file that an earlier version put in another folder keeps its name, which has no tag" {
  io.make_folders("store/annex")
  var store = split_store(9, [4], "annex")
  io.rename(store.catalog.path("store", 2), "store/annex/0002.pages")
  var catalog = copy store.catalog
  _ = take store
  catalog.entry(2).tag = none
  catalog.save("store")
  expect items_after_opening() == model_of(0, 9).sorted()
}

test "the final step of a split or a join reads and writes only a few pages for each level" {
  var (store, _) = store_with_job(each(Direction.all), 1000)
  var writes_before = 0, reads_before = 0
  height = max(store.tree(1).height(), store.tree(2).height())
  loop {
    (writes_before, reads_before) = (Disk.write_at.calls.size, Disk.read_at.calls.size)
    if store.step(1) is some(switch) {
      expect switch.copied > 100
      break
    }
  }

  // The spare room is written as zeros.
  writes = Disk.write_at.calls.map(call => if call.args.data.any(byte => byte != 0) {
    call.args.data.size
  } else {
    0
  })

  expect 0 < writes[writes_before..].sum() <= 1024 * (2 * height + 2)
  expect 0 < reads_before and Disk.read_at.calls.size - reads_before <= 2 * height + 2
}

test "a stopped split's file that can't be removed doesn't stop the store" {
  var store = store_of(0, 9)
  store.start_split(sample_key(4))
  _ = take store

  Fs.denied = ["store/0002.pages"]
  expect items_after_opening() == model_of(0, 9).sorted() and page_files().size == 2
  Fs.denied = []
  expect items_after_opening() == model_of(0, 9).sorted() and page_files().size == 1
}

test "a stopped split's file is removed once its disk is mounted again" {
  var store = store_of(0, 9)
  io.make_folders("store/annex")
  store.start_split(sample_key(4), "annex")
  _ = take store

  open_without_annex(leaves_folder: true)
  expect items_after_opening() == model_of(0, 9).sorted() and page_files() == ["0001.pages"]
}

test "wherever a job is killed, and however its disk is missing, no file stays behind for good" {
  io.make_folders("store/annex")
  disk = each_killed_job()
  with Fs, Disk, FileInfo, FileControl = take disk {
    open_without_annex(leaves_folder: each(true, false))

    var store = Store.open("store", :editing)
    owners = store.catalog.ownership.ranges.map(range => store.catalog.name(range.file))
    expect page_files() == owners.sorted() and checked_items(edit store) == model_of(0, 6).sorted()
    expect spares_in("annex").size == owners.count(name => name.starts_with("annex/"))
  }
}

test "splits that can't make their file don't pile up in the catalog" {
  var store = store_of(0, 9)
  expect store.start_split(sample_key(4), "nowhere") fails NoNewFile {
    cause: io.Error { reason: :missing, .. },
  }

  expect reopened(store).catalog.files.keys() == [first_file]
}

test "a file that has been removed is forgotten, so that its name may be somebody else's" {
  var store = split_store(9, [8])
  store.start_join("a")
  while store.step(5) is none {}
  _ = take store
  removed = if io.exists("store/0001.pages") { "0002.pages" } else { "0001.pages" }
  expect page_files().size == 1

  io.save("store/{removed}", "somebody's")
  expect items_after_opening() == model_of(0, 9).sorted() and page_files().size == 2
}

test "a new edit counts in full as traffic, even during a copy" {
  var store = store_of(0, 8)
  store.advance_to(Clock.now() + 21m)
  if each(true, false) { store.start_split(sample_key(4)) }
  store.set(sample_key(0), 1)
  store.commit()
  expect store.catalog.recent_edits(first_file) == 8 / 4 + 1
}

test "readers don't wait for each other, and write nothing" {
  _ = split_store(9, [4])
  changes_before = Disk.changes_tried
  var first = Store.open("store", :reading), second = Store.open("store", :reading)
  expect checked_items(edit first) == model_of(0, 9).sorted()
  expect checked_items(edit second) == model_of(0, 9).sorted()
  expect Disk.changes_tried == changes_before
}

test "a job gives way to edits that meet the disk which it has filled" {
  var (store, _) = store_with_job(each(Direction.all), 400)
  var model = model_of(0, 400)
  counts = item_counts(store)
  expect store.step(30) is none
  Fs.free_bytes = 0
  for (number, value) in [(0, some(7)), (399, none), (0, some(8)), (400, some(1))] {
    store.set(sample_key(number), value)
    model.set(sample_key(number), value)
  }

  store.commit()
  expect take_shortage(edit store)?.reason == :full and not store.has_work()
  expect item_counts(store) == counts and page_files().size == counts.size
  _ = take store
  Disk.restart(0)
  expect items_after_opening() == model.sorted()
}

test "a power cut while a job gives way loses no confirmed edit, and leaves each key one owner" {
  kind = each(Kind.all)
  var store = split_store(24, if kind is :split { [] } else { [each(6, 15)] })
  start_job(edit store, kind, cut: 9)
  expect store.step(1) is none
  changes = each(0..=90)
  has_finished = survives_power_cut(changes, (edit history) => {
    for number in [0, 23] {
      store.set(sample_key(number), -1)
      history.attempted.set(sample_key(number), -1)
      if number == 23 { Disk.write_at.answer_next(:failed(:full)) }
      store.commit()
      history.confirmed = history.attempted
    }

    expect take_shortage(edit store) is not none
  })

  expect has_finished or changes < 90
}

// Splits to the folder "third" while the source's disk is full. The fake has one count of free
// bytes, so each step is given room for a catalog and a copied page, and none from other folders.
fn Store.split_off_full_disk(edit self, cut: Str) {
  source = @catalog.ownership.owner(cut)
  beside = spares_in(@catalog.entry(source).folder)
  io.make_folders("store/third")
  @start_split(cut, "third")
  while @has_work() {
    for path in Fs.files.keys() {
      if path.contains("spare") and not beside.has(path) { Fs.write_file(path, []) }
    }

    Fs.free_bytes = Fs.files["store/catalog"].size + 100 + if @job is none { 0 } else { 1024 }
    @step(1)
  }

  expect take_shortage(edit self) is none
  expect unused_pages(self, source) <= @tree(source).height()
}

test "a packed file on another full disk can be split" {
  io.make_folders("store/annex")
  var store = split_store(60, [10], "annex")
  store.split_off_full_disk(sample_key(30))
  expect item_counts(store) == [10, 20, 30]
  expect checked_items(edit store) == model_of(0, 60).sorted()
}

test "however a file came to its folder, it can be split once that disk is full" (seed: u32) {
  var rng = random.new(seed), store = store_of(0, 60)
  folders: List<Text?> = [none, "annex", "shed"]
  for name in ["annex", "shed"] { io.make_folders("store/{name}") }
  for _ in 0..6 {
    key = sample_key(10 + 10 * rng.below(5))
    {
      if rng.below(3) == 0 {
        store.start_join(key)
      } else {
        store.start_split(key, folders[rng.below(3)])
      }
    } catch Obstacle(_) {
      continue
    }

    if rng.below(4) == 0 { store = reopened(store) }
    finish_work(edit store)
  }

  store.split_off_full_disk(sample_key(5 + 10 * rng.below(6)))
  expect checked_items(edit store) == model_of(0, 60).sorted()
}

fn has_whole_spare_in_annex() -> Bool {
  spares_in("annex") is [path] and Fs.files[path].size == 256 * 1024
}

test "a folder has one whole spare from when the first file comes until the last one leaves" {
  io.make_folders("store/annex")
  Fs.mount("store/annex")
  var store = split_store(150, [50], "annex")
  _ = take store
  Disk.restart(0)
  expect has_whole_spare_in_annex()

  // This switch uses some of the spare, and shrinking gives that back.
  store = Store.open("store", :editing)
  io.make_folders("store/third")
  store.start_split(sample_key(60), "third")
  Fs.free_bytes = 1024 * store.current_job().pace.backlog
  finish_work(edit store)
  expect has_whole_spare_in_annex()

  Fs.free_bytes = 1 << 30
  store.start_split(sample_key(55))
  for number in [50, 55] {
    finish_work(edit store)
    expect has_whole_spare_in_annex()
    store.start_join(sample_key(number))
  }

  finish_work(edit store)
  expect io.list_names("store/annex") == [] and store.catalog.spares.keys() == ["third"]
}

test "a split whose old file may not grow is dropped, and leaves the spares as they were" {
  for name in ["annex", "third"] { io.make_folders("store/{name}") }
  var store = split_store(1500, [10], "annex")
  Fs.max_file_size = 260 * 1024
  store.start_split(sample_key(1400), "third")
  finish_work(edit store)
  expect take_shortage(edit store)?.path == "store/{annex_name(store, 2)}"
  expect has_whole_spare_in_annex() and io.list_names("store/third") == []
}

test "a folder that an earlier version used gets its spare, once its disk is mounted" {
  io.make_folders("store/annex")
  Catalog { ..split_store(9, [4], "annex").catalog, spares: Map() }.save("store")
  io.remove(system.any_path(spares_in("annex")[0]))
  open_without_annex(leaves_folder: each(true, false))
  expect spares_in("annex") == []
  expect items_after_opening() == model_of(0, 9).sorted() and has_whole_spare_in_annex()
}

test "a join from another folder doesn't use up the spare to get through its switch" {
  io.make_folders("store/annex")
  var store = split_store(200, [120], "annex")
  store.start_join("a")
  Fs.free_bytes = 1024 * (store.current_job().pace.backlog - unused_pages(store, first_file))
  finish_work(edit store)
  expect take_shortage(edit store) is not none and item_counts(store) == [120, 80]
}

test "an emptied file that still has a copy of another's root isn't taken for that one" {
  _ = split_store(2, [0])
  io.copy_file("store/0002.pages", "store/0001.pages")
  expect items_after_opening() == model_of(0, 2).sorted()
  expect Fs.files["store/0001.pages"].is_empty()
}
