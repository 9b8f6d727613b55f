fn edits(count: Size, period: Size) -> Traffic {
  var traffic = Traffic {}
  for _ in 0..count { traffic.add(Traffic.of_one_edit(period)) }
  traffic
}

test "traffic halves in each period" {
  expect [3, 4, 5, 66, 1000].map(period => edits(8, 3).edits_in(period)) == [8, 4, 2, 0, 0]
}

test "older traffic counts for less in a sum, in either order" {
  var first = edits(8, 3), second = edits(1, 5)
  first.add(edits(1, 5))
  second.add(edits(8, 3))
  expect first.edits_in(5) == 3 and first == second
}

test "a share is taken out of the whole" {
  var traffic = edits(8, 0)
  expect traffic.take_share(1, 4) == edits(2, 0)
  expect traffic == edits(6, 0)
}

test "periods go on passing after the date is set back" {
  start = Moment.epoch() + 1000h
  var period = Period { number: 0, began: start }
  period.advance_to(start + 25m)
  expect period == Period { number: 2, began: start + 20m }

  period.advance_to(start - 100h)
  expect period.number == 2
  period.advance_to(start - 100h + 10m)
  expect period.number == 3
}
