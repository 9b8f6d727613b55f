import io
import random
import system { FakeDisk }
import ./page_file { Damaged }
import ./samples {
  Model, commit, empty_tree, leaked_pages, model_of, sample_key, saved_items, tree_of,
}

with Fs, Disk, FileInfo, FileControl = FakeDisk.new()

test "a tree agrees with a map as it grows and shrinks" (seed: u32) {
  var rng = random.new(seed), tree = empty_tree("tree"), model = Model {}
  for percent_removed in [10, 10, 50, 95, 100, 30] {
    for _ in 0..80 {
      key = sample_key(rng.below(100))
      value: Int? = if rng.below(100) < percent_removed { none } else { rng.below(1000) }
      expect tree.get(key) == model.items.get(key)
      tree.set(key, value, 0)
      model.set(key, value)
    }

    commit(edit tree)
    expect saved_items("tree", tree.root) == model.sorted()
    expect tree.summary().items == model.items.size
  }
}

test "the last commit is whole until the next one is finished" {
  var tree = tree_of("tree", 0, 60)
  committed = tree.root
  for number in 0..90 { tree.set(sample_key(number), -1, 0) }
  tree.flush()
  expect saved_items("tree", committed) == model_of(0, 60).sorted()
}

test "steady edits reuse pages, even after the file is opened again" {
  var root = tree_of("tree", 0, 60).root
  first_size = io.read("tree").size
  for number in 0..60 {
    var tree = Tree.open_to_edit(PageFile(io.open_to_write("tree"), 1024), root)
    tree.set(sample_key(number), 0, 0)
    commit(edit tree)
    root = tree.root
  }

  expect root is some(link) and io.read("tree").size <= first_size + 1024 * (Int(link.level) + 1)
}

test "sparse pages are merged, and an emptied tree has none" {
  var tree = empty_tree("tree")
  for number in 0..1000 { tree.set(number.zero_pad(4), number, 0) }
  for number in 0..1000 {
    if number % 100 != 0 { tree.set(number.zero_pad(4), none, 0) }
  }

  expect tree.summary() is Summary { items: 10, pages: 1, .. }

  for number in 0..1000 by 100 { tree.set(number.zero_pad(4), none, 0) }
  expect tree.root is none
}

test "check finds a key that's out of range" {
  var tree = tree_of("tree", 0, 20)
  expect tree.check(key => key < sample_key(19).bytes) fails Damaged {
    problem: "it has a key that belongs to another file",
    ..,
  }
}

table Fault | problem: Str {
  order     | "its keys are out of order"
  key       | "a branch has the wrong key for a page"
  totals    | "a page's totals are wrong"
  repeat    | "page 0 is used twice"
}

test "check finds a wrong branch whose checksum is right" {
  var tree = tree_of("tree", 0, 7)
  var root = tree.pages.take_page(tree.root else panic("it has items"))
  var link = root.link(0)
  fault = each(Fault.all)
  if fault is not :repeat { root.remove(0) }
  if fault is :totals { link.summary.items += 1 }
  index = if fault is :order { root.count() } else { 0 }
  root.insert_link(index, if fault is :key { "a" } else { sample_key(0) }, link)
  tree.set_root(root)
  commit(edit tree)

  expect tree.check(_ => true) fails Damaged { file: "tree", problem: fault.problem, link: none }
}

test "check finds a key that's in two leaves" {
  var tree = empty_tree("tree"), root = Page(1), leaf = Page(0)
  leaf.set("masa", 1, 0)
  for index in 0..2 { tree.add_child(edit root, index, leaf) }
  tree.set_root(root)
  commit(edit tree)

  expect tree.check(_ => true) fails Damaged { problem: "its keys are out of order", .. }
}

test "a trim changes one page on each level, and later releases the rest" {
  var tree = tree_of("tree", 0, 40)
  (height, pages) = (tree.height(), tree.summary().pages)
  cut = each(0..=40)
  tree.trim(sample_key(cut))
  expect height >= 3 and tree.pages.released.size <= height + (height - tree.height())

  commit(edit tree)
  expect saved_items("tree", tree.root) == model_of(0, cut).sorted()

  for _ in 0..pages { tree.release_trimmed(1) }
  commit(edit tree)
  expect leaked_pages(tree) == 0
}

test "trees of any heights are grafted, on either side" {
  (middle, extra) = (each(0, 1, 6, 40), each(1, 6, 40))
  (own, other) =
    each(((0, middle), (middle, middle + extra)), ((extra, middle + extra), (0, extra)))
  var tree = tree_of("tree", other.0, other.1)
  other_root = tree.root.take() else panic("it has items")
  for number in own.0..own.1 { tree.set(sample_key(number), number, 0) }

  tree.graft(tree.pages.take_page(other_root))
  commit(edit tree)
  expect saved_items("tree", tree.root) == model_of(0, middle + extra).sorted()
}

test "a trimmed file shrinks to its tree's size, even on a full disk" {
  var tree = tree_of("tree", 0, 90)
  for number in 0..each(0, 70) { tree.set(sample_key(number), number, 0) }  // These go to the end.
  commit(edit tree)
  cut = each(0, 1, 45, 80)
  tree.trim(sample_key(cut))
  commit(edit tree)

  Fs.free_bytes = 0
  budget = each(1, 1000)
  while not tree.shrink_step(budget) { commit(edit tree) }
  expect io.read("tree").size <= 1024 * (tree.summary().pages + tree.height())
  expect saved_items("tree", tree.root) == model_of(0, cut).sorted()
}

test "a step of shrinking does no more than its budget allows" {
  var tree = tree_of("tree", 0, 200)
  for number in 0..200 { tree.set(sample_key(number), number, 0) }  // These go to the end.
  commit(edit tree)
  tree.trim(sample_key(100))
  commit(edit tree)

  // A step drops one branch and its leaves, which are at most 17, or moves a page on each level.
  loop {
    most_pages = if tree.trimmed.is_empty() { tree.height() } else { 1 + 17 }
    if tree.shrink_step(1) { break }
    expect tree.pages.released.size <= most_pages
    commit(edit tree)
  }
}

test "shrinking ends although edits go on" (seed: u32) {
  var rng = random.new(seed), tree = tree_of("tree", 0, 90), model = model_of(0, 40), steps = 0
  most_steps = 2 * tree.pages.length
  tree.trim(sample_key(40))
  commit(edit tree)
  while not tree.shrink_step(1) {
    steps += 1
    expect steps <= most_steps
    for _ in 0..5 {
      key = sample_key(rng.below(40))
      tree.set(key, steps, 0)
      model.set(key, steps)
    }

    commit(edit tree)
  }

  expect saved_items("tree", tree.root) == model.sorted()
}

test "keys that are loaded in order fill their pages" {
  var tree = empty_tree("tree")
  for number in 0..5000 { tree.set(number.zero_pad(4), number, 0) }
  expect 100 * tree.summary().bytes > 85 * 1024 * tree.summary().pages
}

fn Tree.root_number(self) -> Size { @root?.number() else panic("it has items") }

// Gives each of the items below 60 this value.
fn Tree.rewrite(edit self, value: Int) {
  for number in 0..60 { @set(sample_key(number), value, 0) }
  commit(edit self)
}

test "a kept tree stays whole, takes only its own size, and is then reused" {
  var tree = tree_of("tree", 0, 60)
  (first, pinned, size) = (copy tree.root, tree.root_number(), tree.summary().pages)
  is_reopened = each(true, false)
  tree.keep([pinned])
  for value in 0..8 {
    tree.rewrite(value)
    if is_reopened {
      tree = Tree.open_to_edit(PageFile(io.open_to_write("tree"), 1024), tree.root, [pinned])
    }

    expect leaked_pages(tree) == size and tree.pages.length <= 3 * size
  }

  expect saved_items("tree", first) == model_of(0, 60).sorted()
  tree.keep([])
  expect leaked_pages(tree) == 0
}

test "whatever page is pinned, and whatever is in it, edits go on" (
  number: u8,
  level: u8,
  junk: List<u8>,
) {
  var tree = tree_of("tree", 0, 60)
  tree.rewrite(1)
  pinned = Int(number) % (tree.pages.length + 1)
  if tree.pages.is_free(pinned) {
    io.open_to_write("tree")
      .write_at(1024 * pinned, concat([[level, 0, 2, 0], junk.first_items(1020)]))
  }

  tree.keep([pinned])
  for value in 2..5 { tree.rewrite(value) }
  tree.keep([])
  expect saved_items("tree", tree.root).count(((_, value)) => value == 4) == 60
  expect leaked_pages(tree) == 0
}

test "shrinking goes around a kept tree, and says so even if that has gone by the end" {
  var tree = tree_of("tree", 0, 60)
  for value in 0..each(0, 1, 2) { tree.rewrite(value) }
  (earlier, items) = (copy tree.root, saved_items("tree", tree.root))
  tree.keep([tree.root_number()])
  for value in 0..each(0, 1, 2) { tree.rewrite(10 + value) }
  tree.trim(sample_key(30))
  commit(edit tree)
  while not tree.trimmed.is_empty() { _ = tree.shrink_step(1) }
  commit(edit tree)

  Fs.free_bytes = 0
  leaves_early = each(true, false)
  while not tree.shrink_step(2) {
    commit(edit tree)
    if leaves_early { tree.keep([]) }
  }

  expect tree.was_hindered and (leaves_early or saved_items("tree", earlier) == items)
  tree.keep([])
  while not tree.shrink_step(2) { commit(edit tree) }
  expect not tree.was_hindered and tree.pages.length <= tree.summary().pages + tree.height()
}
