import system { FakeDisk }
import ./samples { empty_tree, sample_key, tree_of }

with Fs, Disk, FileInfo, FileControl = FakeDisk.new()

// Divides 1,000 equal items, after old traffic has faded and these items have been edited.
fn cut_after_edits(edited: [Int]) -> Int {
  var tree = empty_tree("tree")
  for number in 0..1000 { tree.set(number.zero_pad(4), 0, 0) }
  for number in edited { tree.set(number.zero_pad(4), 1, 100) }
  dividing_key(edit tree)?.to_int() else panic("there's a cut, and the keys are numbers")
}

test "with even traffic, the cut halves the bytes" { expect cut_after_edits([]) == 500 }

test "the busy side gets fewer bytes, but at least a quarter" {
  expect cut_after_edits([0, 1, 2]) == 250
  expect cut_after_edits([999]) == 750
  expect cut_after_edits([0, 999]) == 500
}

test "it takes two items to divide a tree" {
  var empty = tree_of("none", 0, 0), one = tree_of("one", 0, 1), two = tree_of("two", 1, 3)
  expect dividing_key(edit empty) is none and dividing_key(edit one) is none
  expect dividing_key(edit two) == sample_key(2).bytes
}

test "each side has an item, and is within an item of a quarter of the bytes" (
  edits: List<(u8, u8)>,
) {
  var tree = tree_of("tree", 0, 2), below = 0
  for (number, period) in edits { tree.set(sample_key(number), 0, period % 16) }
  cut = dividing_key(edit tree) else panic("there are two items")
  tree.each_item((key, _) => if key < cut { below += 9 + key.size })

  total = tree.summary().bytes
  expect 0 < below < total
  expect 4 * (min(below, total - below) + 9 + 255) >= total
}
