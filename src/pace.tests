test "edits that undo nothing never wait" {
  var pace = Pace(100)
  for _ in 0..1000 { pace.record_edit(100) }
  expect pace.admits_edit()
}

test "the greediest edits get half of the copying" {
  var pace = Pace(100), edits = 0
  while pace.backlog > 0 {
    while pace.admits_edit() {
      pace.record_edit(pace.backlog + 1)
      edits += 1
    }

    pace.record_copies(1)
  }

  expect edits == 100 and pace.copied == 200
}
