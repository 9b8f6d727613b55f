fn Ownership.owners(self) -> List<Int> {
  ["", "a", "g", "ga", "p", "z"].map(key => Int(@owner(key)))
}

test "keys follow splits and joins" {
  var ownership = Ownership(1)
  ownership.split("p", 2)
  ownership.split("g", 3)
  expect ownership.owners() == [1, 1, 3, 3, 2, 2]

  ownership.join(0, 3)
  expect ownership.owners() == [3, 3, 3, 3, 2, 2]
}

data Unchecked is Bytes { ranges: List<Range> }

fn can_be_read(pairs: [(Str, FileNumber)]) -> Bool {
  saved = bytes.encode(Unchecked {
    ranges: pairs.map(((from, file)) => Range { from: from.bytes, file }),
  })

  bytes.try_decode<Ownership>(saved) is not none
}

test "saved ranges with a gap, an overlap or a repeated file can't be read" {
  expect can_be_read([("", 1), ("m", 2)])
  expect not can_be_read([])
  expect not can_be_read([("a", 1), ("m", 2)])
  expect not can_be_read([("", 1), ("m", 2), ("m", 3)])
  expect not can_be_read([("", 1), ("m", 2), ("t", 1)])
}
