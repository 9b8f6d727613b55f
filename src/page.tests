fn Page.items(self) -> List<(Text, Int)> {
  List.filled_by(@count(), index => (@key(index).utf8_lossy(), @value(index)))
}

fn leaf_of(keys: [Str]) -> Page {
  var leaf = Page(0)
  for index, key in keys { leaf.set(key, index, 0) }
  leaf
}

test "a leaf agrees with a map" (edits: List<(u8, Int?)>) {
  var leaf = Page(0), model = Map<Text, Int>()
  for (number, value) in edits {
    key = "k{number % 12}"
    leaf.set(key, value, 0)
    if value is some(kept) { model[key] = kept } else { model.swap_remove(key) }

    expect leaf.get(key) == value
    expect leaf.items() == model.map((name, kept) => (copy name, kept)).sorted()
  }
}

test "a page that's split and put together again is the same" {
  whole = leaf_of(["arroz", "chile", "frijol", "masa"])
  var lower = copy whole
  index = each(0..=4)
  upper = lower.split_off(index)
  expect lower.count() == index and lower.summary().traffic.edits_in(0) == index

  lower.append(upper)
  expect lower == whole
}

test "the middle goes by bytes, and not by cells" {
  expect leaf_of(["a", "b", "c", "d"]).middle() == 2
  expect leaf_of(["a", "b", "c", "d".repeat(200)]).middle() == 3
}

test "a branch finds each key's child, and adds up its children" {
  summary = leaf_of(["a", "b"]).summary()
  saved = Link { address: :saved(7, 99), level: 0, summary }
  draft = Link { address: :draft(3), level: 0, summary }
  var branch = Page(1)
  branch.insert_link(0, "m", draft)
  branch.insert_link(0, "c", saved)

  expect branch.link(0) == saved and branch.link(1) == draft
  expect ["a", "c", "d", "m", "z"].map(key => branch.child_index(key)) == [0, 0, 0, 1, 1]
  expect branch.summary() is Summary { items: 4, bytes: 40, pages: 3, .. }
  expect branch.summary().traffic.edits_in(0) == 4
}

test "a page reads back as it was written, unless it's cut short" {
  leaf = leaf_of(["arroz", "piñata", "z".repeat(max_key_size)])
  var bytes = List<u8>()
  leaf.encode_to(edit bytes, 1024)

  expect bytes.size == 1024
  expect Page.decode(bytes, leaf.summary().traffic) == leaf
  expect Page.decode(bytes[..leaf.used_bytes() - 1], Traffic {}) is none
  expect Page.decode([0; 1024], Traffic {}) is none
}
