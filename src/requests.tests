test "edits and lookups are read" {
  expect parse("set masa 12\n") == :change("masa", :set(12))
  expect parse("  receive\tmaíz 0\r\n") == :change("maíz", :receive(0))
  expect parse("sell masa 3\n") == :change("masa", :sell(3))
  expect parse("remove masa\n") == :change("masa", :remove)
  expect parse("transfer a b 3\n") == :transfer(Transfer { from: "a", to: "b", count: 3 })
  expect parse("get masa\n") == :get("masa")
  expect parse("\n") is none and parse("# Monday's delivery\n") is none
}

test "each mistake is named" {
  expect parse([0xff, '\n']) fails :not_utf8
  expect parse("sell masa\n") fails :unknown
  expect parse("get {"x".repeat(256)}\n") fails :bad_key
  expect parse("sell masa -3\n") fails :bad_quantity
  expect parse("set masa 9223372036854775808\n") fails :bad_quantity
  expect parse("set masa 12") fails :unfinished
  expect parse("transfer masa masa 1\n") fails :same_keys
  expect parse("transfer {"x".repeat(256)} {"x".repeat(256)} -1\n") fails :bad_key
}
