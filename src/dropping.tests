// A job is dropped so that edits can go on, and its room comes back.
import system { FakeDisk }
import ./samples { model_of, sample_key }
import ./stores {
  Direction, checked_items, finish_work, item_counts, items_after_opening, page_files, reopened,
  resume, rewrite, set_items, split_store, start_job, store_with_job, survives_power_cut,
  take_shortage,
}

with Fs, Disk, FileInfo, FileControl = FakeDisk.new()

test "a join that fills the disk doesn't leave it full" {
  var store = split_store(200, [120])
  Fs.free_bytes = 12 * 1024
  store.start_join("a")
  finish_work(edit store)
  expect take_shortage(edit store)?.reason == :full and Fs.free_bytes == 12 * 1024

  var next = if each(true, false) { store } else { reopened(store) }
  next.set(sample_key(199), 0)
  expect next.commit() succeeds
}

test "a dropped join leaves its target the free pages that it had" {
  var store = split_store(200, [120])
  for number in 0..20 { store.set(sample_key(number), number) }
  store.start_join("a")
  size_before = io.read("store/0001.pages").size
  Fs.free_bytes = 0
  finish_work(edit store)
  expect take_shortage(edit store) is not none and io.read("store/0001.pages").size == size_before
  expect not reopened(store).has_work()
}

test "a job gives way to edits that meet the disk which it has filled" {
  var (store, _) = store_with_job(each(Direction.all), 400)
  var model = model_of(0, 400)
  counts = item_counts(store)
  expect store.step(30) is none
  Fs.free_bytes = 0
  for (number, value) in [(0, some(7)), (399, none), (0, some(8)), (400, some(1))] {
    store.set(sample_key(number), value)
    model.set(sample_key(number), value)
  }

  store.commit()
  expect take_shortage(edit store)?.reason == :full and not store.has_work()
  expect item_counts(store) == counts and page_files().size == counts.size
  _ = take store
  Disk.restart(0)
  expect items_after_opening() == model.sorted()
}

test "a job gives way to edits even in the commit that closing files takes" {
  set_time_limit(120s)
  count = max_open_files + 200
  var store =
    split_store(count, List.filled_by(max_open_files + 5, index => max_open_files + 5 - index))
  var model = model_of(0, count)

  // This gives each file a free page, so that only the catalog needs the job's room.
  for number in 0..max_open_files + 5 { store.set(sample_key(number), 0) }
  store.start_split(sample_key(count - 190))
  expect store.step(40) is none
  Fs.free_bytes = 0
  for number in 0..max_open_files + 5 {
    store.set(sample_key(number), -1)
    model.set(sample_key(number), -1)
  }

  expect take_shortage(edit store) is not none and checked_items(edit store) == model.sorted()
}

test "a power cut while a job gives way loses no confirmed edit, and leaves each key one owner" {
  kind = each(Kind.all)
  var store = split_store(24, if kind is :split { [] } else { [each(6, 15)] })
  start_job(edit store, kind, cut: 9)
  expect store.step(1) is none
  changes = each(0..=90)
  has_finished = survives_power_cut(changes, (edit history) => {
    for number in [0, 23] {
      store.set(sample_key(number), -1)
      history.attempted.set(sample_key(number), -1)
      if number == 23 { Disk.write_at.answer_next(:failed(:full)) }
      store.commit()
      history.confirmed = history.attempted
    }

    expect take_shortage(edit store) is not none
  })

  expect has_finished or changes < 90
}

test "an edit that takes a reader's room isn't stopped by an automatic job's broken file" {
  var store = split_store(90, [20, 60]), model = model_of(0, 90)
  _reader = Store.open("store", :reading)
  rewrite(edit store, 20, 0)
  plan =
    start_job(edit store, each(Kind.all), cut: 70, join_key: sample_key(60), is_automatic: true)
  expect store.step(3) is none
  path = store.catalog.path("store", each(plan.source, plan.target)).display()
  Fs.denied = [path]
  Disk.write_at.answer_next(:failed(:full))
  for number in 0..20 { set_items(edit store, [number], -1, edit model) }
  store.commit()
  expect store.take_drop_reason() == :trouble("\"{path}\": access is denied")

  Fs.denied = []
  store = reopened(store)
  resume(edit store)
  expect page_files().size == 3 and checked_items(edit store) == model.sorted()
}
