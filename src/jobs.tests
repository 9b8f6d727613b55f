// Splits and joins that have all the room they need.
import file_details
import random
import system { FakeDisk }
import ./samples { model_of, sample_key }
import ./stores {
  Direction, annex_name, checked_items, disk_after_kill, each_destination, finish_work,
  finish_work_with_edits, item_counts, items_after_opening, most_changes, page_files, split_store,
  start_job, store_of, store_with_job, survives_power_cut,
}

with Fs, Disk, FileInfo, FileControl = FakeDisk.new()

// ---- What a job does, and that it changes no stock

test "a split moves one side to a new file, and shrinks the old one" {
  var store = store_of(0, 60)
  size_before = io.read("store/0001.pages").size
  store.start_split(sample_key(20))
  finish_work(edit store)

  expect item_counts(store) == [20, 40] and page_files() == ["0001.pages", "0002.pages"]
  expect checked_items(edit store) == model_of(0, 60).sorted()
  expect 2 * io.read("store/0001.pages").size < size_before
  expect store.start_split(sample_key(20)) fails Obstacle.already_split
}

test "a join copies the smaller file into the larger, and removes it" {
  (cut, kept) = each((10, "0002.pages"), (50, "0001.pages"), (0, "0002.pages"), (99, "0001.pages"))
  var store = split_store(60, [cut])
  store.start_join(each("a", "z"))
  finish_work(edit store)

  expect page_files() == [kept] and checked_items(edit store) == model_of(0, 60).sorted()
  expect store.start_join("a") fails Obstacle.only_file
}

test "a new file goes beside the old one by default" {
  var store = store_of(0, 4)
  io.make_folders("store/annex")
  store.start_split(sample_key(1), "annex")
  finish_work(edit store)
  plan = store.start_split(sample_key(2))
  expect store.catalog.name(plan.target) == annex_name(store, 3)
}

test "a file that an earlier version put in another folder keeps its name, which has no tag" {
  io.make_folders("store/annex")
  var store = split_store(9, [4], "annex")
  io.rename(store.catalog.path("store", 2), "store/annex/0002.pages")
  var catalog = copy store.catalog
  _ = take store
  catalog.entry(2).tag = none
  catalog.save("store")
  expect items_after_opening() == model_of(0, 9).sorted()
}

test "a split or a join doesn't change who may read and write a store's files" {
  var store = store_of(0, 9)
  mode = each(0o600, 0o664)
  for path in Fs.files.keys() { file_details.chmod(system.any_path(path), mode) }

  store.start_split(sample_key(4), each_destination())
  finish_work(edit store)
  if each(Kind.all) is :join {
    store.start_join("a")
    finish_work(edit store)
  }

  for path in Fs.files.keys() {
    details = file_details.metadata(system.any_path(path), follow: true) else panic("it's there")
    expect (path, details.mode & 0o777) == (path, mode)
  }
}

test "a new edit counts in full as traffic, even during a copy" {
  var store = store_of(0, 8)
  store.advance_to(Clock.now() + 21m)
  if each(true, false) { store.start_split(sample_key(4)) }
  store.set(sample_key(0), 1)
  store.commit()
  expect store.catalog.recent_edits(first_file) == 8 / 4 + 1
}

test "a store agrees with a map through edits, splits, joins and restarts" (seed: u32) {
  var rng = random.new(seed), model = model_of(0, 30)
  _ = store_of(0, 30)
  for percent_removed in [10, 50, 100, 20] {
    var store = Store.open("store", :editing)
    for _ in 0..150 {
      key = sample_key(rng.below(60))
      expect store.get(key) == model.items.get(key)
      match rng.below(8) {
        0 if not store.has_work() => _ = store.start_split(key) catch :already_split { continue }
        1 if not store.has_work() => _ = store.start_join(key) catch :only_file { continue }
        2 | 3 => _ = store.step(1 + rng.below(5))
        else => if store.admits_edit(key) {
          value: Int? = if rng.below(100) < percent_removed { none } else { rng.below(1000) }
          store.set(key, value)
          model.set(key, value)
        }
      }
    }

    expect checked_items(edit store) == model.sorted()
  }
}

test "a split goes on while edits reach more files than are kept open" {
  set_time_limit(120s)
  count = max_open_files + 30
  var store = split_store(count, List.filled_by(max_open_files + 5, index => index + 1))
  var model = model_of(0, count)
  store.start_split(sample_key(count - 20))
  store.step(4)
  for number in 0..max_open_files + 5 {
    store.set(sample_key(number), -1)
    model.set(sample_key(number), -1)
    expect store.trees.size <= max_open_files
  }

  finish_work(edit store)
  expect item_counts(store).last() == 20 and checked_items(edit store) == model.sorted()
}

// ---- A job finishes however fast the edits come, and its final step is short

type Flood = scattered | one_key | new_keys | beside_the_cut

test "a split or a join finishes however fast the edits come" {
  direction = each(Direction.all)
  var (store, cut) = store_with_job(direction, 50)
  var rng = random.new(1), model = model_of(0, 50), edits = 0, waits = 0

  // A join copies every page of its source, and the last edit may undo one more on each level.
  source = store.tree(try store.job?.plan.source)
  most_steps = 2 * (source.summary().pages + if direction is :split { 0 } else { source.height() })
  is_upward = direction is :join_up
  flood = each(Flood.all)
  for steps in 1..=most_steps {
    // Each step copies one page, while the edits would like to change a hundred.
    for _ in 0..25 {
      (key, value) = match flood {
        :scattered => (sample_key(rng.below(50)), some(edits))
        :one_key => (sample_key(if is_upward { cut - 5 } else { cut + 5 }), some(edits))
        :new_keys if is_upward => (sample_key(edits).replace("k", "a"), some(edits))
        :new_keys => (sample_key(50 + edits), some(edits))
        :beside_the_cut => {
          (sample_key(cut - 4 + edits % 4), if edits % 8 < 4 { none } else { some(1) })
        }
      }

      if not store.admits_edit(key) {
        waits += 1
        break
      }

      store.set(key, value)
      model.set(key, value)
      edits += 1
    }

    if store.step(1) is not none { break }
    expect steps < most_steps
  }

  expect edits > 10 and (waits > 0 or flood is :one_key | :beside_the_cut)
  expect checked_items(edit store) == model.sorted()
}

test "only edits to the file that's being copied have to wait" {
  var store = split_store(90, [40, 60]), model = model_of(0, 90)
  plan = start_job(edit store, each(Kind.all), cut: 45, join_key: sample_key(each(40, 60)))
  expect plan.source == 2

  // These edits undo all that has been copied.
  store.step(3)
  for number in 40..60 {
    if store.admits_edit(sample_key(number)) { store.set(sample_key(number), number) }
  }

  for number in 0..90 {
    key = sample_key(number)
    expect store.admits_edit(key) == (number < 40 or number >= 60)
    if not store.admits_edit(key) { continue }
    store.set(key, -1)
    model.set(key, -1)
  }

  finish_work(edit store)
  expect store.admits_edit(sample_key(50)) and checked_items(edit store) == model.sorted()
}

test "the final step of a split or a join reads and writes only a few pages for each level" {
  var (store, _) = store_with_job(each(Direction.all), 1000)
  var writes_before = 0, reads_before = 0
  height = max(store.tree(1).height(), store.tree(2).height())
  loop {
    (writes_before, reads_before) = (Disk.write_at.calls.size, Disk.read_at.calls.size)
    if store.step(1) is some(switch) {
      expect switch.copied > 100
      break
    }
  }

  // The spare room is written as zeros.
  writes = Disk.write_at.calls.map(call => if call.args.data.any(byte => byte != 0) {
    call.args.data.size
  } else {
    0
  })

  expect 0 < writes[writes_before..].sum() <= 1024 * (2 * height + 2)
  expect 0 < reads_before and Disk.read_at.calls.size - reads_before <= 2 * height + 2
}

// ---- A crash loses no confirmed edit, and leaves each key one owner

test "a power cut anywhere in a split loses no confirmed edit, and leaves each key one owner" {
  _ = store_of(0, 24)
  folder = each_destination()
  changes = each(0..=most_changes)
  has_finished = survives_power_cut(changes, (edit history) => {
    var store = Store.open("store", :editing)
    store.start_split(sample_key(9), folder)
    finish_work_with_edits(edit store, edit history)
  })

  expect has_finished or changes < most_changes
}

test "a power cut anywhere in a join loses no confirmed edit, and leaves each key one owner" {
  _ = split_store(24, [each(9, 15)], each_destination())
  changes = each(0..=most_changes)
  has_finished = survives_power_cut(changes, (edit history) => {
    var store = Store.open("store", :editing)
    store.start_join("a")
    finish_work_with_edits(edit store, edit history)
  })

  expect has_finished or changes < most_changes
}

// The next run writes over every free page, so nothing may bring back a catalog that uses one.
fn next_run_survives_power_cut() {
  changes = 3 * each(0..=14)
  has_finished = survives_power_cut(changes, (edit history) => {
    var store = Store.open("store", :editing)
    for number in 0..24 {
      store.set(sample_key(number), -1)
      history.attempted.set(sample_key(number), -1)
    }

    store.commit()
    history.confirmed = history.attempted
  })

  expect has_finished or changes < 42
}

test "a kill anywhere in a split or a join, and then a power cut in the next run, loses nothing" {
  kind = each(Kind.all)
  var store = split_store(24, if kind is :split { [] } else { [9] })
  changes = each(0..=most_changes)
  disk = disk_after_kill(changes, () => {
    start_job(edit store, kind, cut: 9)
    finish_work(edit store)
  })

  expect not Disk.has_snapshot() or changes < most_changes
  with Fs, Disk, FileInfo, FileControl = take disk { next_run_survives_power_cut() }
}
