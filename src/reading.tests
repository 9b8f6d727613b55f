import file_details
import system { FakeDisk }
import ./samples { Model, checked_items, model_of, sample_key, store_of }

with Fs, Disk, FileInfo, FileControl = FakeDisk.new()

test "a reader keeps its view of every file while editors come and go" {
  var store = split_store(30, [10, 20]), reader = Store.open("store", :reading)
  is_reopened = each(true, false)
  for value in 0..6 {
    store.rewrite(30, value)
    if is_reopened { store = reopened(store) }
  }

  expect checked_items(edit reader) == model_of(0, 30).sorted()
}

// Gives each of the items below `count` this value, in one commit.
fn Store.rewrite(edit self, count: Int, value: Int) {
  for number in 0..count { @set(sample_key(number), value) }
  @commit()
}

fn size_on_disk() -> Int { page_files().sum(name => Fs.files["store/{name}"].size) }

test "readers that always overlap each keep only the store's size" {
  var store = store_of(0, 30), readers = Deque<Store>()
  size = size_on_disk()
  for value in 0..12 {
    for _ in 0..3 { store.rewrite(30, value) }
    readers.push_back(Store.open("store", :reading))
    if readers.size > 2 {
      var oldest = readers.pop_front() else panic("there are three")
      expect checked_items(edit oldest).all(((_, seen)) => seen == value - 2)
    }
  }

  // The editor needs twice the size by itself.
  expect size_on_disk() == 4 * size
}

test "the first commit after a reader has ended reuses its room" {
  var store = store_of(0, 30)
  reader = Store.open("store", :reading)
  store.rewrite(30, 1)
  size = size_on_disk()
  _ = take reader
  store.rewrite(30, 2)
  expect size_on_disk() == size
}

test "reading needs no room, and no right to write" {
  _ = split_store(9, [4])
  for path in Fs.files.keys() { file_details.chmod(system.any_path(path), 0o444) }
  file_details.chmod("store", 0o555)
  Fs.free_bytes = 0
  var reader = Store.open("store", :reading)
  expect checked_items(edit reader) == model_of(0, 9).sorted()
}

fn Store.resume(edit self) {
  @resume_removals()
  @resume_shrinking()
  @finish_work()
}

// Whether the store has no files but its owners, and they have next to no free pages.
fn Store.is_packed(edit self) -> Bool {
  files = @catalog.ownership.ranges.map(range => range.file)
  page_files().size == files.size and files.all(file => {
    height = @tree(file).height()
    @unused_pages(file) <= height
  })
}

test "a move ends beside a reader, and gives its room back once that has ended" {
  var (store, _) = moving_store(each(Direction.all), 60)
  var reader = Store.open("store", :reading)
  store.finish_work()
  if each(true, false) { store = reopened(store) }
  store.resume()
  expect store.has_delayed_work() and not store.is_packed()
  expect checked_items(edit reader) == model_of(0, 60).sorted()

  _ = take reader
  if each(true, false) { store = reopened(store) }
  store.resume()
  expect store.is_packed() and not store.has_delayed_work()
}

test "a reader keeps only as much of a joined file as it saw, even if that's nothing" {
  var store = split_store(200, [each(195, 200)]), reader = Store.open("store", :reading)
  size = Fs.files["store/0002.pages"].size
  for number in 195..280 { store.set(sample_key(number), -1) }
  store.start_join("a")
  store.finish_work()
  expect Fs.files["store/0002.pages"].size == size
  expect checked_items(edit reader) == model_of(0, 200).sorted()
}

test "a split gives its room back even if there's always a reader" {
  var store = store_of(0, 200), reader = Store.open("store", :reading)
  size = size_on_disk()
  store.start_split(sample_key(50))
  store.finish_work()
  for value in 0..5 {
    reader = Store.open("store", :reading)
    store.rewrite(3, value)
    store.resume()
  }

  expect 2 * Fs.files["store/0001.pages"].size < size
  expect checked_items(edit reader).size == 200
}

test "delayed shrinking doesn't wait for a move, or harm it by lacking room" {
  var store = store_of(0, 200)
  reader = Store.open("store", :reading)
  store.start_split(sample_key(20))
  store.finish_work()
  store.start_split(sample_key(40))
  store.step(5)

  _ = take reader
  store.resume_shrinking()
  lacks_room = each(true, false)
  if lacks_room { Disk.write_at.answer_next(:failed(:full)) }
  while store.is_shrinking() { expect store.step(2) is none }
  expect store.stalled.has(first_file) == lacks_room

  store.finish_work()
  expect store.item_counts() == [20, 20, 160] and store.is_packed()
  expect checked_items(edit store) == model_of(0, 200).sorted()
}
