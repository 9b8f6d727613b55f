import system { FakeDisk }
import ./samples { checked_items, model_of, sample_key, store_of }

with Fs, Disk, FileInfo, FileControl = FakeDisk.new()

fn items_after_opening() -> List<(Text, Int)> {
  var store = Store.open("store", :editing)
  checked_items(edit store)
}

test "a commit is kept whole or not at all, wherever the power fails" {
  var store = store_of(0, 20), is_committed = true
  for number in 20..40 { store.set(sample_key(number), number) }
  Disk.power_loss_after = each(0..12)
  store.commit() catch _ { is_committed = false }
  _ = take store
  Disk.restart(each(0..4))

  items = items_after_opening()
  expect items == model_of(0, 40).sorted()
    or (not is_committed and items == model_of(0, 20).sorted())
}

test "a store isn't made over another, even if its catalog is gone" {
  _ = store_of(0, 5)
  expect Store.create("store", 1024) fails io.Error { reason: :exists, .. }
  expect items_after_opening() == model_of(0, 5).sorted()

  io.remove("store/catalog")
  expect Store.create("store", 1024) fails io.Error { reason: :exists, .. }
}

test "a changed byte in the catalog is reported" (position: u16) {
  _ = store_of(0, 5)
  var saved = io.read("store/catalog")
  saved[Int(position) % saved.size] ^= 1
  io.save("store/catalog", saved)
  expect items_after_opening() fails Damaged { file: "store/catalog", .. }
}

test "a file that's missing or out of date is reported" {
  var store = store_of(0, 3)
  older = io.read("store/0001.pages")
  for value in 0..2 {
    store.set(sample_key(0), 100 + value)
    store.commit()
  }

  _ = take store
  io.save("store/0001.pages", older)
  expect items_after_opening() fails Damaged { problem: "page 0 has the wrong checksum", .. }

  io.remove("store/0001.pages")
  expect items_after_opening() fails io.Error { reason: :missing, .. }
}
