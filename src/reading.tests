import file_details
import system { FakeDisk }
import ./samples { Model, checked_items, model_of, sample_key, store_of }

with Fs, Disk, FileInfo, FileControl = FakeDisk.new()

test "a reader keeps its view of every file while editors come and go" {
  var store = split_store(30, [10, 20]), reader = Store.open("store", :reading)
  is_reopened = each(true, false)
  for value in 0..6 {
    store.rewrite(30, value)
    if is_reopened { store = reopened(store) }
  }

  expect checked_items(edit reader) == model_of(0, 30).sorted()
}

// Gives each of the items below `count` this value, in one commit.
fn Store.rewrite(edit self, count: Int, value: Int) {
  for number in 0..count { @set(sample_key(number), value) }
  @commit()
}

fn size_on_disk() -> Int { page_files().sum(name => Fs.files["store/{name}"].size) }

test "readers that always overlap each keep only the store's size" {
  var store = store_of(0, 30), readers = Deque<Store>()
  size = size_on_disk()
  for value in 0..12 {
    for _ in 0..3 { store.rewrite(30, value) }
    readers.push_back(Store.open("store", :reading))
    if readers.size > 2 {
      var oldest = readers.pop_front() else panic("there are three")
      expect checked_items(edit oldest).all(((_, seen)) => seen == value - 2)
    }
  }

  // The editor needs twice the size by itself.
  expect size_on_disk() == 4 * size
}

test "the first commit after a reader has ended reuses its room" {
  var store = store_of(0, 30)
  reader = Store.open("store", :reading)
  store.rewrite(30, 1)
  size = size_on_disk()
  _ = take reader
  store.rewrite(30, 2)
  expect size_on_disk() == size
}

test "reading needs no room, and no right to write" {
  _ = split_store(9, [4])
  for path in Fs.files.keys() { file_details.chmod(system.any_path(path), 0o444) }
  file_details.chmod("store", 0o555)
  Fs.free_bytes = 0
  var reader = Store.open("store", :reading)
  expect checked_items(edit reader) == model_of(0, 9).sorted()
}
