test "edits at their limits" {
  expect Edit.sell(5).apply(5) == 0
  expect Edit.sell(6).apply(5) fails :not_enough(5)
  expect Edit.sell(0).apply(none) fails :unknown_item
  expect Edit.receive(1).apply(Int.max_value() - 1) == Int.max_value()
  expect Edit.receive(1).apply(Int.max_value()) fails :too_many
  expect Edit.remove.apply(0) is none
}

test is_sku {
  "piñata-07"     => true
  "x".repeat(255) => true
  "x".repeat(256) => false
  ""              => false
  "two words"     => false
  "bell\u{7}"     => false
}
