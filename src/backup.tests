import system { FakeDisk }
import ./samples { sample_key }
import ./stores { finish_work, split_store }

with Fs, Disk, FileInfo, FileControl = FakeDisk.new()

test "a backup whose file has been taken away gives way, even if it has all of the pages" {
  count = each(4, 200)
  var editor = split_store(count, [1, count - 1])
  var reader = Store.open("store", :reading)
  reader.check()

  editor.start_join("z")
  finish_work(edit editor)
  Disk.write_at.answer_next(:failed(:full))
  editor.set(sample_key(0), 0)
  editor.commit()

  expect write(edit reader, "night") fails GaveWay {}
  expect not io.exists("night")
}
