import file_details
import random
import system { FakeDisk }
import ./samples { Model, model_of, sample_key }
import ./stores {
  Direction, checked_items, finish_work, finish_work_with_edits, gave_way, is_packed, item_counts,
  most_changes, page_files, reopened, resume, rewrite, set_items, size_on_disk, split_store,
  start_job, store_of, store_with_job, survives_power_cut, take_shortage,
}

with Fs, Disk, FileInfo, FileControl = FakeDisk.new()

test "a reader keeps its view of every file while editors come and go" {
  var store = split_store(30, [10, 20]), reader = Store.open("store", :reading)
  is_reopened = each(true, false)
  for value in 0..6 {
    rewrite(edit store, 30, value)
    if is_reopened { store = reopened(store) }
  }

  expect checked_items(edit reader) == model_of(0, 30).sorted()
}

test "readers that always overlap each keep only the store's size" {
  var store = store_of(0, 30), readers = Deque<Store>()
  size = size_on_disk()
  for value in 0..12 {
    for _ in 0..3 { rewrite(edit store, 30, value) }
    readers.push_back(Store.open("store", :reading))
    if readers.size > 2 {
      var oldest = readers.pop_front() else panic("there are three")
      expect checked_items(edit oldest).all(((_, seen)) => seen == value - 2)
    }
  }

  // The editor needs twice the size by itself.
  expect size_on_disk() == 4 * size
}

test "the first commit after a reader has ended reuses its room" {
  var store = store_of(0, 30)
  reader = Store.open("store", :reading)
  rewrite(edit store, 30, 1)
  size = size_on_disk()
  _ = take reader
  rewrite(edit store, 30, 2)
  expect size_on_disk() == size
}

test "reading needs no room, and no right to write" {
  _ = split_store(9, [4])
  for path in Fs.files.keys() { file_details.chmod(system.any_path(path), 0o444) }
  file_details.chmod("store", 0o555)
  Fs.free_bytes = 0
  var reader = Store.open("store", :reading)
  expect checked_items(edit reader) == model_of(0, 9).sorted()
}

test "a job ends beside a reader, and gives its room back once that has ended" {
  var (store, _) = store_with_job(each(Direction.all), 60)
  var reader = Store.open("store", :reading)
  finish_work(edit store)
  if each(true, false) { store = reopened(store) }
  resume(edit store)
  expect store.has_delayed_work() and not is_packed(store)
  expect checked_items(edit reader) == model_of(0, 60).sorted()

  _ = take reader
  if each(true, false) { store = reopened(store) }
  resume(edit store)
  expect is_packed(store) and not store.has_delayed_work()
}

test "a reader keeps only as much of a joined file as it saw, even if that's nothing" {
  var store = split_store(200, [each(195, 200)]), reader = Store.open("store", :reading)
  size = Fs.files["store/0002.pages"].size
  for number in 195..280 { store.set(sample_key(number), -1) }
  store.start_join("a")
  finish_work(edit store)
  expect Fs.files["store/0002.pages"].size == size
  expect checked_items(edit reader) == model_of(0, 200).sorted()
}

test "a split gives its room back even if there's always a reader" {
  var store = store_of(0, 200), reader = Store.open("store", :reading)
  size = size_on_disk()
  store.start_split(sample_key(50))
  finish_work(edit store)
  for value in 0..5 {
    reader = Store.open("store", :reading)
    rewrite(edit store, 3, value)
    resume(edit store)
  }

  expect 2 * Fs.files["store/0001.pages"].size < size
  expect checked_items(edit reader).size == 200
}

test "shrinking isn't left waiting for a reader that ended in the middle of it" {
  var store = store_of(0, 200), reader: Store? = Store.open("store", :reading)
  for value in 0..2 { rewrite(edit store, 200, value) }
  store.start_split(sample_key(100))
  while store.step(1000) is none {}
  while not store.tree(first_file).was_hindered { store.step(1) }
  expect store.is_shrinking()

  reader = none
  finish_work(edit store)
  expect store.delayed_shrinks[first_file].is_empty()
  resume(edit store)
  expect is_packed(store) and not store.has_delayed_work()
}

test "delayed shrinking doesn't wait for a job, or harm it by lacking room" {
  var store = store_of(0, 200)
  reader = Store.open("store", :reading)
  store.start_split(sample_key(20))
  finish_work(edit store)
  store.start_split(sample_key(40))
  store.step(5)

  _ = take reader
  store.resume_shrinking()
  lacks_room = each(true, false)
  if lacks_room { Disk.write_at.answer_next(:failed(:full)) }
  while store.is_shrinking() { expect store.step(2) is none }
  expect store.failed_shrinks.has(first_file) == lacks_room

  finish_work(edit store)
  expect item_counts(store) == [20, 20, 160] and is_packed(store)
  expect checked_items(edit store) == model_of(0, 200).sorted()
}

test "a reader gives way to an edit that lacks its room, and one that keeps less doesn't" {
  var store = store_of(0, 60), stalled = Store.open("store", :reading), model = model_of(0, 60)
  rewrite(edit store, 60, -1)
  for number in 0..60 { model.set(sample_key(number), -1) }
  var recent = Store.open("store", :reading)
  rewrite(edit store, 3, -2)
  if each(true, false) { Fs.free_bytes = 500 } else { Fs.max_file_size = size_on_disk() }

  for value in 0..4 {
    if each(true, false) { store = reopened(store) }
    rewrite(edit store, 20, value)
  }

  expect gave_way(edit stalled, model_of(0, 60)) and not gave_way(edit recent, model)
}

test "an edit gets the room that a reader has kept in another file" {
  var store = split_store(200, [10, 120]), reader = Store.open("store", :reading)
  reader.check()  // It has each file open.
  match each(Kind.split, Kind.join, none) {
    some(:split) => store.start_split(sample_key(20))
    some(:join) => store.start_join(sample_key(120))
    none => for number in 120..200 {
      store.set(sample_key(number), number)
      store.commit()
    }
  }

  finish_work(edit store)
  Fs.free_bytes = 0

  // The reader may have ended by now, and so may the editor.
  if each(true, false) { reader = Store.open("store", :reading) }
  if each(true, false) { store = reopened(store) }

  var model = model_of(0, 200)
  for number in 0..30 {
    store.set(sample_key(number).replace("k", "a"), 1)
    model.set(sample_key(number).replace("k", "a"), 1)
  }

  expect checked_items(edit store) == model.sorted()
  _ = gave_way(edit reader, model_of(0, 200))
}

test "a job goes on when a reader gives way" {
  var (store, _) = store_with_job(each(Direction.all), 200)
  var reader = Store.open("store", :reading), model = model_of(0, 200)
  for number in [0, 199, 100] { store.set(sample_key(number), number) }
  store.step(20)
  for number in [1, 198, 81] {
    store.set(sample_key(number), -1)
    model.set(sample_key(number), -1)
  }

  Disk.write_at.answer_next(:failed(each(:full, :too_large)))
  finish_work(edit store)
  expect take_shortage(edit store) is none and gave_way(edit reader, model_of(0, 200))

  // Until it ends, its pin may fall on a later root that has the same address.
  _ = take reader
  resume(edit store)
  expect is_packed(store) and checked_items(edit store) == model.sorted()
}

test "a reader gives way neither to a job, nor to an edit that its room is of no use to" {
  var store = split_store(200, [150]), reader = Store.open("store", :reading)
  store.set(sample_key(199), -1)
  store.commit()
  Fs.max_file_size = Fs.files["store/0001.pages"].size
  store.start_join("a")
  finish_work(edit store)
  expect take_shortage(edit store) is not none
  expect rewrite(edit store, 1, -1) fails io.Error { reason: :too_large, .. }
  expect store.dismissed.is_empty() and not gave_way(edit reader, model_of(0, 200))
}

test "a job that lacks the room which a reader keeps is refused, and can be asked for again" {
  var store = split_store(200, [150]), reader = Store.open("store", :reading)
  for number in 0..150 { store.set(sample_key(number), number) }
  store.commit()
  Fs.max_file_size = Fs.files["store/0001.pages"].size
  kind = each(Kind.all)
  for is_being_read in [true, false] {
    start_job(edit store, kind, cut: 140)
    finish_work(edit store)
    expect (take_shortage(edit store) is not none) == is_being_read
    expect checked_items(edit reader) == model_of(0, 200).sorted()
    reader = Store.open("store", :reading)  // This one keeps no room.
  }

  expect item_counts(store) == if kind is :split { [140, 10, 50] } else { [200] }
}

test "a reader that's behind the edits still reports real damage" {
  var store = store_of(0, 60), reader = Store.open("store", :reading)
  store.set(sample_key(59), -1)
  store.commit()
  if each(true, false) {
    io.remove("store/0001.pages")
    expect reader.check() fails io.Error { reason: :missing, .. }
  } else {
    junk = List.filled(each(10, size_on_disk()), u8(7))
    io.open_to_write("store/0001.pages").write_at(0, junk)
    expect reader.check() fails Damaged { .. }
  }
}

test "a reader is in time if it's no more commits behind than it asked for" {
  var store = store_of(0, 30)
  size = size_on_disk()
  (lag, commits) = (each(0, 1, 3), each(0, 1, 2, 3, 4, 9))
  var reader = Store.arrive("store", lag)
  is_reopened = each(true, false)
  for value in 0..commits {
    rewrite(edit store, 30, value)
    if is_reopened { store = reopened(store) }
  }

  expect size_on_disk() <= (2 + lag) * size
  expect reader.settle() == (commits <= lag)
  for value in 0..5 { rewrite(edit store, 30, value) }
  if commits <= lag {
    expect checked_items(edit reader) == model_of(0, 30).sorted()
  }

  expect store.catalog.replaced.is_empty()
}

test "a commit that's listed for one arriving reader is kept for any other that relies on it" {
  var store = store_of(0, 30), reader = Store.arrive("store", 0)
  other = Store.arrive("store", 1)
  rewrite(edit store, 30, -1)
  _ = take other

  // The next editor writes over every free page, and hasn't yet saved its catalog.
  store = reopened(store)
  for number in 0..30 { store.set(sample_key(number), -2) }
  store.tree(first_file).flush()
  expect reader.settle() and not gave_way(edit reader, model_of(0, 30))
}

test "a reader that's stalled with the catalog open stops no sale on a full disk" {
  var store = store_of(0, 3)
  rewrite(edit store, 3, 0)
  _reader = (Store.arrive("store", 0), io.open("store/catalog"))
  Fs.free_bytes = Fs.files["store/catalog"].size + 20
  for value in 1..4 { expect rewrite(edit store, 3, value) succeeds }
}

// A reader, with what was committed when it arrived.
type Witness { reader: Store, model: Model, is_settled: Bool = false }

test "each reader sees its own moment through edits, jobs, restarts and lack of room" (seed: u32) {
  var rng = random.new(seed), store = split_store(30, [15]), model = model_of(0, 30)
  var witnesses = List<Witness>()
  is_cramped = rng.below(3) == 0
  for _ in 0..250 {
    key = sample_key(rng.below(40))
    match rng.below(12) {
      0 if not store.has_work() => _ = store.start_split(key) catch Obstacle(_) { continue }
      1 if not store.has_work() => _ = store.start_join(key) catch Obstacle(_) { continue }
      2 | 3 => _ = store.step(1 + rng.below(20))
      4 if rng.below(3) == 0 => store = reopened(store)
      4 => {
        store.resume_removals()
        store.resume_shrinking()
      }
      5 => witnesses.push(Witness { reader: Store.arrive("store", rng.below(12)), model })
      6 | 7 if not witnesses.is_empty() => {
        var witness = witnesses.swap_remove(rng.below(witnesses.size))
        if witness.is_settled {
          expect not gave_way(edit witness.reader, witness.model) or is_cramped
        } else if witness.reader.settle() {
          witness.is_settled = true
          witnesses.push(witness)
        }
      }
      else => if store.admits_edit(key) {
        value: Int? = if rng.below(3) == 0 { none } else { rng.below(1000) }
        store.set(key, value)
        model.set(key, value)
        file = store.catalog.ownership.owner(key)
        if is_cramped { store.keep_pinned(file) }
        is_kept = not store.tree(file).kept_roots().is_empty()
        if is_cramped and is_kept and value is not none {
          Disk.write_at.answer_next(:failed(:full))
        }

        store.commit()
      }
    }
  }

  // Shrinking that was under way beside a reader is followed by one more pass.
  witnesses.clear()
  for _ in 0..2 { resume(edit store) }
  expect not store.has_delayed_work() and page_files().size == item_counts(store).size
  expect checked_items(edit store) == model.sorted()
}

test "a reader that gave way doesn't cost a later one the file that takes the same number" {
  var store = split_store(9, [9])
  _stalled = Store.open("store", :reading)
  store.start_join("a")
  finish_work(edit store)
  Disk.write_at.answer_next(:failed(:full))
  store.set(sample_key(0), 0)
  store.start_split(sample_key(9))
  finish_work(edit store)
  expect page_files() == ["0001.pages", "0002.pages"]

  var reader = Store.open("store", :reading)
  store.start_join("a")
  finish_work(edit store)
  expect not gave_way(edit reader, model_of(0, 9))
}

test "a power cut while readers give way loses no confirmed edit, and leaves each key one owner" {
  var store = split_store(24, [12, 20])
  _reader = Store.open("store", :reading)
  store.start_join(sample_key(20))
  finish_work(edit store)
  changes = each(0..=90)
  has_finished = survives_power_cut(changes, (edit history) => {
    store.set(sample_key(0), -1)
    history.attempted.set(sample_key(0), -1)
    Disk.write_at.answer_next(:failed(:full))
    store.commit()
    history.confirmed = history.attempted
    expect not store.has_delayed_work()
  })

  expect has_finished or changes < 90
}

// Makes scattered edits beside that many readers, and returns whether they all had room.
fn Store.trade(edit self, edit readers: Deque<Store>, reader_count: Int) -> Bool {
  for round in 0..30 {
    if round % 6 == 0 {
      readers.push_back(Store.open(@folder, :reading))
      if readers.size > reader_count { _ = readers.pop_front() }
    }

    @resume_removals()
    for number in [round * 37 % 90, round * 53 % 90] { @set(sample_key(number), number) }
    @step(10) catch io.Error { reason: :full, .. } { return false }
    @resume_shrinking()
  }

  true
}

test "however little room there is, edits that fit without readers fit beside them" {
  var store = split_store(90, [30, 60]), readers = Deque<Store>()
  Fs.free_bytes = 1024 * (24 + 4 * each(0..20))
  expect store.trade(edit readers, each(0, 1, 3))
  expect checked_items(edit store) == model_of(0, 90).sorted()
  for edit reader in readers { _ = gave_way(edit reader, model_of(0, 90)) }
}

test "an edit that takes a reader's room isn't stopped by an automatic job's broken file" {
  var store = split_store(90, [20, 60]), model = model_of(0, 90)
  _reader = Store.open("store", :reading)
  rewrite(edit store, 20, 0)
  plan =
    start_job(edit store, each(Kind.all), cut: 70, join_key: sample_key(60), is_automatic: true)
  expect store.step(3) is none
  path = store.catalog.path("store", each(plan.source, plan.target)).display()
  Fs.denied = [path]
  Disk.write_at.answer_next(:failed(:full))
  for number in 0..20 { set_items(edit store, [number], -1, edit model) }
  store.commit()
  expect store.take_drop_reason() == :trouble("\"{path}\": access is denied")

  Fs.denied = []
  store = reopened(store)
  resume(edit store)
  expect page_files().size == 3 and checked_items(edit store) == model.sorted()
}

// How a reader comes to keep room: in a file that's edited, that's split, or that's joined away.
type Keeping = edited(from: Int) | split | joined

// A store of three files on a disk with `room` to spare, in which `reader` may be keeping some.
fn store_after(keeping: Keeping, room: Int, edit reader: Store?, is_read: Bool) -> Store {
  Fs.free_bytes = 1 << 30
  var store = split_store(240, [90, 160])
  if is_read { reader = Store.open("store", :reading) }
  size = size_on_disk()
  match keeping {
    :edited(from) => for number in from..from + 70 {
      store.set(sample_key(number), number)
      if number % 5 == 4 { store.commit() }
    }
    :split => store.start_split(sample_key(170))
    :joined => store.start_join(sample_key(160))
  }

  finish_work(edit store)
  Fs.free_bytes = max(room + size - size_on_disk(), 0)
  store
}

// Starts a split of the first file, or a join of it, which may only get as far as one step.
fn Store.take_first_step(edit self, kind: Kind) {
  start_job(edit self, kind, cut: 20)
  @step(1)
}

fn each_keeping() -> Keeping { each(:edited(0), :edited(90), :edited(170), :split, :joined) }

type Ending = before_the_run | before_the_job | during_the_job

test "however little room there is, a job that fits without readers fits once they've ended" {
  (keeping, kind, room) = (each_keeping(), each(Kind.all), 1024 * 4 * each(4..12))
  var reader: Store? = none, store = store_after(keeping, room, edit reader, is_read: false)
  store.take_first_step(kind)
  finish_work(edit store)
  if take_shortage(edit store) is not none {
    expect room < 40 * 1024
    return
  }

  counts = item_counts(store)
  _ = take store
  io.remove_tree("store")
  store = store_after(keeping, room, edit reader, is_read: true)
  ending = each(Ending.all)
  if ending is not :during_the_job { reader = none }
  if ending is :before_the_run { store = reopened(store) }
  finish_work(edit store)
  store.take_first_step(kind)
  reader = none

  // Even its first step may have lacked the room that the reader was still keeping.
  if ending is :during_the_job and take_shortage(edit store) is not none {
    store.take_first_step(kind)
  }

  finish_work(edit store)
  expect take_shortage(edit store) is none and item_counts(store) == counts
  expect checked_items(edit store) == model_of(0, 240).sorted()
}

test "a job that takes an ended reader's room costs a running reader nothing" {
  var ended: Store? = none
  var store = store_after(each_keeping(), 1024 * 4 * each(4..12), edit ended, is_read: true)
  var running = Store.open("store", :reading)
  ended = none
  store.take_first_step(each(Kind.all))
  finish_work(edit store)
  expect store.dismissed.is_empty() and not gave_way(edit running, model_of(0, 240))
}

test "a job gets an ended reader's room even if there's none to start it" {
  var reader: Store? = none, store = store_after(:joined, 0, edit reader, is_read: true)
  io.remove("store/spare")
  Fs.free_bytes = 0
  reader = none
  kind = each(Kind.all)
  start_job(edit store, kind, cut: 85)
  expect take_shortage(edit store) is none and not store.has_delayed_work()
}

test "readers that come and go can't keep a job that doesn't fit from ending" {
  var store = split_store(240, [90]), steps = 0
  Fs.free_bytes = 20 * 1024
  store.start_split(sample_key(100))
  while store.job is not none {
    reader = Store.open("store", :reading)
    for _ in 0..2 { rewrite(edit store, 5, steps) }
    _ = take reader
    store.step(30)
    steps += 1
    expect steps < 10
  }

  expect take_shortage(edit store) is not none and steps > 1
}

test "a power cut while a job takes an ended reader's room loses no confirmed edit" {
  var store = split_store(24, [15])
  reader = Store.open("store", :reading)
  for _ in 0..2 {
    for number in 0..24 { store.set(sample_key(number), number) }
    store.commit()
  }

  _ = take reader
  start_job(edit store, each(Kind.all), cut: 2)
  changes = 2 * each(0..=most_changes)
  has_finished = survives_power_cut(changes, (edit history) => {
    Disk.write_at.answer_next(:failed(:full))
    store.step(1)
    expect store.job is not none
    finish_work_with_edits(edit store, edit history)
    expect take_shortage(edit store) is none
  })

  expect has_finished or changes < 2 * most_changes
}

test "a job doesn't give way to an edit while its own file has an ended reader's room" {
  var reader: Store? = none, store = store_after(:edited(0), 1 << 20, edit reader, is_read: true)
  var model = model_of(0, 240)
  reader = none
  store = reopened(store)

  // This makes the second file small, so that a join of it needs little of that room.
  for number in 100..160 {
    store.set(sample_key(number), none)
    model.set(sample_key(number), none)
  }

  kind = each(Kind.all)
  start_job(edit store, kind, cut: 80)
  store.step(1)
  Fs.free_bytes = 0

  // These need more pages, in the swollen file and in one that has none free.
  for key in ["k0085a", "k0085b", "k0085c", "k0085d", "z"].map(key => key.pad_end(255, 'x')) {
    if not store.admits_edit(key) { continue }
    store.set(key, 1)
    model.set(key, 1)
  }

  finish_work(edit store)
  expect take_shortage(edit store) is none
    and item_counts(store).size == if kind is :split { 4 } else { 2 }
  expect checked_items(edit store) == model.sorted()
}

test "a store agrees with a map as jobs begin again on a full disk, beside readers" (seed: u32) {
  var rng = random.new(seed), store = split_store(90, [30, 60]), model = model_of(0, 90)
  var reader: Store? = none
  for round in 0..120 {
    key = sample_key(rng.below(100))
    match rng.below(10) {
      0 if not store.has_work() => _ = store.start_split(key) catch Obstacle(_) { continue }
      1 if not store.has_work() => _ = store.start_join(key) catch Obstacle(_) { continue }
      2 => reader = if reader is none { Store.open("store", :reading) } else { none }
      3 | 4 => {
        store.commit()
        if store.job is not none { Fs.free_bytes = 1024 * rng.below(4) }
        store.step(1 + rng.below(8))
        Fs.free_bytes = 1 << 30
      }
      else => if store.admits_edit(key) {
        store.set(key, round)
        model.set(key, round)
        if store.job is not none and rng.below(4) == 0 {
          Disk.write_at.answer_next(:failed(:full))
          store.commit()
        }
      }
    }
  }

  reader = none
  for _ in 0..2 { resume(edit store) }
  expect page_files().size == item_counts(store).size
  expect checked_items(edit store) == model.sorted()
}
