import system { FakeDisk }

with Fs, Disk, FileInfo, FileControl = FakeDisk.new()

fn reader_of(pin: Pin) -> Readers {
  reader = Readers(".")
  reader.add(pin)
  reader
}

test "an editor finds just the pins that are held" (roots: List<(Bool, u32?)>) {
  pins = roots.map(((is_second, root)) => {
    Pin { file: 1 + Int(is_second), root: root.map(number => Size(number)) }
  })

  editor = Readers(".")
  var readers = pins.map(reader_of)
  for count in [pins.size, pins.size / 2, 0] {
    readers.truncate(count)
    for file in 1..=3 {
      expect Set.of(editor.pins(file)) == Set.of(pins[..count].filter(pin => pin.file == file))
    }
  }
}

test "a pin on a file's last page is found" {
  length = each(1..=9)
  pin = Pin { file: 1, root: length - 1 }
  _reader = reader_of(pin)
  expect Readers(".").pins(1, length) == [pin]
}
