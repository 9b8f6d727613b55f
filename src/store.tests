// Making a store, committing to it, and finding damage in it.
import random
import system { FakeDisk }
import ./samples { Model, model_of, sample_key }
import ./stores {
  Direction, checked_items, disk_after_kill, each_destination, finish_work, items_after_opening,
  reopened, set_items, split_store, start_job, store_of, store_with_job, survives_power_cut,
  take_shortage, unused_pages,
}

with Fs, Disk, FileInfo, FileControl = FakeDisk.new()

// ---- Making a store

test "a store isn't made over another, even if its catalog is gone" {
  _ = store_of(0, 5)
  expect Store.create("store", 1024) fails io.Error { reason: :exists, .. }
  expect items_after_opening() == model_of(0, 5).sorted()

  io.remove("store/catalog")
  expect Store.create("store", 1024) fails io.Error { reason: :exists, .. }
}

test "a store isn't made in a folder that has somebody's file named spare" {
  io.make_folders("store")
  io.save("store/spare", "parts")
  expect Store.create("store", 1024) fails io.Error { reason: :exists, .. }
}

test "a store that's said to exist lasts, even if the run that made it was killed" {
  changes = each(0..=15)
  disk = disk_after_kill(changes, () => Store.create("store", 1024))
  expect not Disk.has_snapshot() or changes < 15
  with Fs, Disk, FileInfo, FileControl = take disk {
    Store.create("store", 1024) catch io.Error { reason: :exists, .. } {}
    Disk.restart(0)
    expect items_after_opening().is_empty()
  }
}

// ---- A commit is whole, and so is an edit of several keys

test "a commit is kept whole or not at all, wherever the power fails" {
  var store = store_of(0, 20), is_committed = true
  for number in 20..40 { store.set(sample_key(number), number) }
  Disk.power_loss_after = each(0..12)
  store.commit() catch _ { is_committed = false }
  _ = take store
  Disk.restart(each(0..4))

  items = items_after_opening()
  expect items == model_of(0, 40).sorted()
    or (not is_committed and items == model_of(0, 20).sorted())
}

test "an edit of two files is kept whole or not at all, wherever the power fails or room runs out" {
  var store = split_store(24, [15], each_destination())
  start_job(edit store, each(Kind.all), cut: 2)
  expect store.step(1) is none
  lacks_room = each(true, false)
  changes = each(0..=90)
  has_finished = survives_power_cut(changes, (edit history) => {
    set_items(edit store, [0, 23], -1, edit history.attempted)
    if lacks_room { Disk.write_at.answer_next(:failed(:full)) }
    store.commit()
    history.confirmed = history.attempted
    expect (take_shortage(edit store) is not none) == lacks_room
  })

  expect has_finished or changes < 90
}

test "closing files never commits part of an edit" {
  set_time_limit(120s)
  count = max_open_files + 5
  var store = split_store(count, List.filled_by(count - 1, index => index + 1))

  // The limit is met at the edit's first file, at its second, or by neither.
  for open_count in max_open_files - 2..=max_open_files {
    for pair in [[0, count - 1], [count - 1, 0], [count - 2, count - 1]] {
      store = reopened(store)
      for number in 0..open_count { store.set(sample_key(number), number) }
      var model = Model {}
      set_items(edit store, pair, -1, edit model)
      expect store.trees.size <= max_open_files

      var reader = Store.open("store", :reading)
      expect pair.all(number => reader.get(sample_key(number)) == number)
      store.commit()
      reader = Store.open("store", :reading)
      expect pair.all(number => reader.get(sample_key(number)) == -1)

      for number in pair { store.set(sample_key(number), number) }
      store.commit()
    }
  }
}

test "an edit of two keys gets through whole, even if its first key undoes too much copying" {
  var (store, _) = store_with_job(each(Direction.all), 100)
  var rng = random.new(each(0..5)), model = model_of(0, 100), waits = 0
  while store.step(1) is none {
    for value in 0..25 {
      pair = [rng.below(100), rng.below(100)]
      if not pair.all(number => store.admits_edit(sample_key(number))) {
        waits += 1
        break
      }

      set_items(edit store, pair, value, edit model)
    }
  }

  expect waits > 0 and checked_items(edit store) == model.sorted()
}

// ---- Damage is reported, and never read as stock

test "a changed byte in the catalog is reported" (position: u16) {
  _ = store_of(0, 5)
  var saved = io.read("store/catalog")
  saved[Int(position) % saved.size] ^= 1
  io.save("store/catalog", saved)
  expect items_after_opening() fails Damaged { file: "store/catalog", .. }
}

test "a catalog that gives a range to a file which it doesn't list is reported" {
  var catalog = copy store_of(0, 5).catalog
  catalog.ownership.split("m", 2)
  catalog.save("store")
  expect items_after_opening() fails Damaged { file: "store/catalog", .. }
}

test "a file that's missing or out of date is reported" {
  var store = store_of(0, 3)
  older = io.read("store/0001.pages")
  for value in 0..2 {
    store.set(sample_key(0), 100 + value)
    store.commit()
  }

  _ = take store
  io.save("store/0001.pages", older)
  expect items_after_opening() fails Damaged { problem: "page 0 has the wrong checksum", .. }

  io.remove("store/0001.pages")
  expect items_after_opening() fails io.Error { reason: :missing, .. }
}

test "check accepts a key in the file that owns it, and in no other" {
  var store = split_store(30, [10, 20])
  (number, owner) = each((0, 1), (9, 1), (10, 2), (19, 2), (20, 3), (99, 3))
  file = each(1, 2, 3)
  store.tree(file).set(sample_key(number), 1, 0)
  store.has_changes = true

  if file == owner {
    expect store.check() succeeds
  } else {
    expect store.check() fails Damaged {
      file: "store/000{file}.pages",
      problem: "it has a key that belongs to another file",
      link: none,
    }
  }
}

test "a split or a join never passes a damaged page off as stock" (position: u16) {
  _ = split_store(60, [40])
  path = each("store/0001.pages", "store/0002.pages")
  var bytes = copy Fs.files[path]
  bytes[Int(position) * 1031 % bytes.size] ^= 1  // This spreads small numbers over the pages.
  Fs.write_file(path, bytes)
  was_in_use = { items_after_opening() != model_of(0, 60).sorted() } catch Damaged(_) { true }

  {
    var store = Store.open("store", :editing)
    start_job(edit store, each(Kind.all), cut: 15)
    finish_work(edit store)
  } catch Damaged(_) {
    expect was_in_use
  }

  var store = Store.open("store", :reading)
  if was_in_use { expect store.check() fails Damaged { .. } } else { store.check() }
  for number in 0..60 {
    value = store.get(sample_key(number)) catch Damaged(_) { continue }
    expect value == number
  }
}

// Splits the store and returns whether damage was reported.
fn split_finds_damage(cut: Str) -> Bool {
  {
    var store = Store.open("store", :editing)
    store.start_split(cut)
    finish_work(edit store)
    false
  } catch Damaged(_) {
    true
  }
}

test "a damaged leaf that keeps a file from shrinking is reported, and doesn't stop later runs" {
  var store = store_of(0, 60)
  store.set(sample_key(0), 0)  // This puts the first leaf at the end of the file.
  store.commit()
  _ = take store

  // One byte is in the leaf's first key, and the other is in its value.
  var bytes = copy Fs.files["store/0001.pages"]
  leaf =
    bytes.chunks(1024).list().find_last_where(page => page.le16(0) == 0) else panic("it has one")
  bytes[1024 * leaf + each(5, 260)] ^= 4
  Fs.write_file("store/0001.pages", bytes)
  expect split_finds_damage(sample_key(20))

  var next = Store.open("store", :editing)
  expect finish_work(edit next) succeeds
}

test "whatever page is damaged, a split gives its space back or says why, and later runs go on" {
  var store = store_of(0, 40)
  for number in 0..15 { store.set(sample_key(number), 0) }  // This puts the lower side at the end.
  store.commit()
  _ = take store

  // The byte is in a page's level, its count, its first key, or further in.
  var bytes = copy Fs.files["store/0001.pages"]
  bytes[1024 * each(0..bytes.size / 1024) + each(0, 2, 5, 8, 260, 1023)] ^= each(1, 4)
  Fs.write_file("store/0001.pages", bytes)
  is_reported = split_finds_damage(sample_key(15))

  var next = Store.open("store", :editing)
  finish_work(edit next)
  expect is_reported or unused_pages(next, first_file) <= next.tree(first_file).height()
}
