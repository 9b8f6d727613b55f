// What a reader sees.
import file_details
import random
import system { FakeDisk }
import ./samples { Model, model_of, sample_key }
import ./stores {
  checked_items, gave_way, item_counts, page_files, reopened, resume, rewrite, size_on_disk,
  split_store, store_of,
}

with Fs, Disk, FileInfo, FileControl = FakeDisk.new()

// ---- Reading writes nothing

test "readers don't wait for each other, and write nothing" {
  _ = split_store(9, [4])
  changes_before = Disk.changes_tried
  var first = Store.open("store", :reading), second = Store.open("store", :reading)
  expect checked_items(edit first) == model_of(0, 9).sorted()
  expect checked_items(edit second) == model_of(0, 9).sorted()
  expect Disk.changes_tried == changes_before
}

test "reading needs no room, and no right to write" {
  _ = split_store(9, [4])
  for path in Fs.files.keys() { file_details.chmod(system.any_path(path), 0o444) }
  file_details.chmod("store", 0o555)
  Fs.free_bytes = 0
  var reader = Store.open("store", :reading)
  expect checked_items(edit reader) == model_of(0, 9).sorted()
}

// ---- A reader sees the stock of one moment

test "a reader keeps its view of every file while editors come and go" {
  var store = split_store(30, [10, 20]), reader = Store.open("store", :reading)
  is_reopened = each(true, false)
  for value in 0..6 {
    rewrite(edit store, 30, value)
    if is_reopened { store = reopened(store) }
  }

  expect checked_items(edit reader) == model_of(0, 30).sorted()
}

test "a reader that's behind the edits still reports real damage" {
  var store = store_of(0, 60), reader = Store.open("store", :reading)
  store.set(sample_key(59), -1)
  store.commit()
  if each(true, false) {
    io.remove("store/0001.pages")
    expect reader.check() fails io.Error { reason: :missing, .. }
  } else {
    junk = List.filled(each(10, size_on_disk()), u8(7))
    io.open_to_write("store/0001.pages").write_at(0, junk)
    expect reader.check() fails Damaged { .. }
  }
}

test "a reader is in time if it's no more commits behind than it asked for" {
  var store = store_of(0, 30)
  size = size_on_disk()
  (lag, commits) = (each(0, 1, 3), each(0, 1, 2, 3, 4, 9))
  var reader = Store.arrive("store", lag)
  is_reopened = each(true, false)
  for value in 0..commits {
    rewrite(edit store, 30, value)
    if is_reopened { store = reopened(store) }
  }

  expect size_on_disk() <= (2 + lag) * size
  expect reader.settle() == (commits <= lag)
  for value in 0..5 { rewrite(edit store, 30, value) }
  if commits <= lag {
    expect checked_items(edit reader) == model_of(0, 30).sorted()
  }

  expect store.catalog.replaced.is_empty()
}

test "a commit that's listed for one arriving reader is kept for any other that relies on it" {
  var store = store_of(0, 30), reader = Store.arrive("store", 0)
  other = Store.arrive("store", 1)
  rewrite(edit store, 30, -1)
  _ = take other

  // The next editor writes over every free page, and hasn't yet saved its catalog.
  store = reopened(store)
  for number in 0..30 { store.set(sample_key(number), -2) }
  store.tree(first_file).flush()
  expect reader.settle() and not gave_way(edit reader, model_of(0, 30))
}

// A reader, with what was committed when it arrived.
type Witness { reader: Store, model: Model, is_settled: Bool = false }

test "each reader sees its own moment through edits, jobs, restarts and lack of room" (seed: u32) {
  var rng = random.new(seed), store = split_store(30, [15]), model = model_of(0, 30)
  var witnesses = List<Witness>()
  is_cramped = rng.below(3) == 0
  for _ in 0..250 {
    key = sample_key(rng.below(40))
    match rng.below(12) {
      0 if not store.has_work() => _ = store.start_split(key) catch Obstacle(_) { continue }
      1 if not store.has_work() => _ = store.start_join(key) catch Obstacle(_) { continue }
      2 | 3 => _ = store.step(1 + rng.below(20))
      4 if rng.below(3) == 0 => store = reopened(store)
      4 => {
        store.resume_removals()
        store.resume_shrinking()
      }
      5 => witnesses.push(Witness { reader: Store.arrive("store", rng.below(12)), model })
      6 | 7 if not witnesses.is_empty() => {
        var witness = witnesses.swap_remove(rng.below(witnesses.size))
        if witness.is_settled {
          expect not gave_way(edit witness.reader, witness.model) or is_cramped
        } else if witness.reader.settle() {
          witness.is_settled = true
          witnesses.push(witness)
        }
      }
      else => if store.admits_edit(key) {
        value: Int? = if rng.below(3) == 0 { none } else { rng.below(1000) }
        store.set(key, value)
        model.set(key, value)
        file = store.catalog.ownership.owner(key)
        if is_cramped { store.keep_pinned(file) }
        is_kept = not store.tree(file).kept_roots().is_empty()
        if is_cramped and is_kept and value is not none {
          Disk.write_at.answer_next(:failed(:full))
        }

        store.commit()
      }
    }
  }

  // Shrinking that was under way beside a reader is followed by one more pass.
  witnesses.clear()
  for _ in 0..2 { resume(edit store) }
  expect not store.has_delayed_work() and page_files().size == item_counts(store).size
  expect checked_items(edit store) == model.sorted()
}
