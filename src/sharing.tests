// What readers cost an editor.
import system { FakeDisk }
import ./samples { model_of, sample_key }
import ./stores {
  Direction, checked_items, finish_work, gave_way, is_packed, page_files, reopened, resume, rewrite,
  size_on_disk, split_store, store_of, store_with_job, survives_power_cut, take_shortage,
}

with Fs, Disk, FileInfo, FileControl = FakeDisk.new()

// ---- A reader keeps only the pages of its moment

test "readers that always overlap each keep only the store's size" {
  var store = store_of(0, 30), readers = Deque<Store>()
  size = size_on_disk()
  for value in 0..12 {
    for _ in 0..3 { rewrite(edit store, 30, value) }
    readers.push_back(Store.open("store", :reading))
    if readers.size > 2 {
      var oldest = readers.pop_front() else panic("there are three")
      expect checked_items(edit oldest).all(((_, seen)) => seen == value - 2)
    }
  }

  // The editor needs twice the size by itself.
  expect size_on_disk() == 4 * size
}

test "the first commit after a reader has ended reuses its room" {
  var store = store_of(0, 30)
  reader = Store.open("store", :reading)
  rewrite(edit store, 30, 1)
  size = size_on_disk()
  _ = take reader
  rewrite(edit store, 30, 2)
  expect size_on_disk() == size
}

test "a reader keeps only as much of a joined file as it saw, even if that's nothing" {
  var store = split_store(200, [each(195, 200)]), reader = Store.open("store", :reading)
  size = Fs.files["store/0002.pages"].size
  for number in 195..280 { store.set(sample_key(number), -1) }
  store.start_join("a")
  finish_work(edit store)
  expect Fs.files["store/0002.pages"].size == size
  expect checked_items(edit reader) == model_of(0, 200).sorted()
}

// ---- Reading never stops, loses or repeats an edit

test "a reader gives way to an edit that lacks its room, and one that keeps less doesn't" {
  var store = store_of(0, 60), stalled = Store.open("store", :reading), model = model_of(0, 60)
  rewrite(edit store, 60, -1)
  for number in 0..60 { model.set(sample_key(number), -1) }
  var recent = Store.open("store", :reading)
  rewrite(edit store, 3, -2)
  if each(true, false) { Fs.free_bytes = 500 } else { Fs.max_file_size = size_on_disk() }

  for value in 0..4 {
    if each(true, false) { store = reopened(store) }
    rewrite(edit store, 20, value)
  }

  expect gave_way(edit stalled, model_of(0, 60)) and not gave_way(edit recent, model)
}

test "an edit gets the room that a reader has kept in another file" {
  var store = split_store(200, [10, 120]), reader = Store.open("store", :reading)
  reader.check()  // It has each file open.
  match each(Kind.split, Kind.join, none) {
    some(:split) => store.start_split(sample_key(20))
    some(:join) => store.start_join(sample_key(120))
    none => for number in 120..200 {
      store.set(sample_key(number), number)
      store.commit()
    }
  }

  finish_work(edit store)
  Fs.free_bytes = 0

  // The reader may have ended by now, and so may the editor.
  if each(true, false) { reader = Store.open("store", :reading) }
  if each(true, false) { store = reopened(store) }

  var model = model_of(0, 200)
  for number in 0..30 {
    store.set(sample_key(number).replace("k", "a"), 1)
    model.set(sample_key(number).replace("k", "a"), 1)
  }

  expect checked_items(edit store) == model.sorted()
  _ = gave_way(edit reader, model_of(0, 200))
}

test "a job goes on when a reader gives way" {
  var (store, _) = store_with_job(each(Direction.all), 200)
  var reader = Store.open("store", :reading), model = model_of(0, 200)
  for number in [0, 199, 100] { store.set(sample_key(number), number) }
  store.step(20)
  for number in [1, 198, 81] {
    store.set(sample_key(number), -1)
    model.set(sample_key(number), -1)
  }

  Disk.write_at.answer_next(:failed(each(:full, :too_large)))
  finish_work(edit store)
  expect take_shortage(edit store) is none and gave_way(edit reader, model_of(0, 200))

  // Until it ends, its pin may fall on a later root that has the same address.
  _ = take reader
  resume(edit store)
  expect is_packed(store) and checked_items(edit store) == model.sorted()
}

test "a reader that's stalled with the catalog open stops no sale on a full disk" {
  var store = store_of(0, 3)
  rewrite(edit store, 3, 0)
  _reader = (Store.arrive("store", 0), io.open("store/catalog"))
  Fs.free_bytes = Fs.files["store/catalog"].size + 20
  for value in 1..4 { expect rewrite(edit store, 3, value) succeeds }
}

test "a reader that gave way doesn't cost a later one the file that takes the same number" {
  var store = split_store(9, [9])
  _stalled = Store.open("store", :reading)
  store.start_join("a")
  finish_work(edit store)
  Disk.write_at.answer_next(:failed(:full))
  store.set(sample_key(0), 0)
  store.start_split(sample_key(9))
  finish_work(edit store)
  expect page_files() == ["0001.pages", "0002.pages"]

  var reader = Store.open("store", :reading)
  store.start_join("a")
  finish_work(edit store)
  expect not gave_way(edit reader, model_of(0, 9))
}

test "a power cut while readers give way loses no confirmed edit, and leaves each key one owner" {
  var store = split_store(24, [12, 20])
  _reader = Store.open("store", :reading)
  store.start_join(sample_key(20))
  finish_work(edit store)
  changes = each(0..=90)
  has_finished = survives_power_cut(changes, (edit history) => {
    store.set(sample_key(0), -1)
    history.attempted.set(sample_key(0), -1)
    Disk.write_at.answer_next(:failed(:full))
    store.commit()
    history.confirmed = history.attempted
    expect not store.has_delayed_work()
  })

  expect has_finished or changes < 90
}

// Makes scattered edits beside that many readers, and returns whether they all had room.
fn Store.trade(edit self, edit readers: Deque<Store>, reader_count: Int) -> Bool {
  for round in 0..30 {
    if round % 6 == 0 {
      readers.push_back(Store.open(@folder, :reading))
      if readers.size > reader_count { _ = readers.pop_front() }
    }

    @resume_removals()
    for number in [round * 37 % 90, round * 53 % 90] { @set(sample_key(number), number) }
    @step(10) catch io.Error { reason: :full, .. } { return false }
    @resume_shrinking()
  }

  true
}

test "however little room there is, edits that fit without readers fit beside them" {
  var store = split_store(90, [30, 60]), readers = Deque<Store>()
  Fs.free_bytes = 1024 * (24 + 4 * each(0..20))
  expect store.trade(edit readers, each(0, 1, 3))
  expect checked_items(edit store) == model_of(0, 90).sorted()
  for edit reader in readers { _ = gave_way(edit reader, model_of(0, 90)) }
}
