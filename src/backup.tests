import system { FakeDisk }
import ./samples { sample_key, store_of }

with Fs, Disk, FileInfo, FileControl = FakeDisk.new()

test "a backup whose file has been taken away gives way, even if it has all of the pages" {
  count = each(4, 200)
  var editor = store_of(0, count)
  for cut in [1, count - 1] {
    editor.start_split(sample_key(cut))
    while editor.has_work() { editor.step(1000) }
  }

  var reader = Store.open("store", :reading)
  reader.check()

  editor.start_join("z")
  while editor.has_work() { editor.step(1000) }
  Disk.write_at.answer_next(:failed(:full))
  editor.set(sample_key(0), 0)
  editor.commit()

  expect write(edit reader, "night") fails GaveWay {}
  expect not io.exists("night")
}
