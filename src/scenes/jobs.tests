// Splits and joins that are asked for end beside the edits, and lose none of them.
import server/scenarios { CommandResult, becomes_true, run_command, start_command }
import ./helpers {
  add_stock, current_layout, expect_confirmed_edits_kept, layout, lines, sales_of, sku, with_store,
}

with scenarios

test "the commands split and join, and ranges shows the result" {
  with_store(() => {
    expect run_command("split s")
      == CommandResult { exit_code: 1, stdout: "1: refused: the file has fewer than two items\n" }
    expect run_command("join s a")
      == CommandResult { exit_code: 1, stdout: "1: refused: the store has only one file\n" }
    expect run_command("split s --at a --holding b").exit_code == 2

    add_stock(400)
    items = run_command("list s")
    for command in ["split s", "split s --holding sku-0399", "split s --at sku-0010"] {
      expect run_command(command).exit_code == 0
    }

    expect current_layout() == [
      "(start) 0001.pages 10",
      "sku-0010 0004.pages 190",
      "sku-0200 0002.pages 100",
      "sku-0300 0003.pages 100",
    ]

    expect run_command("join s sku-0010").stdout == lines([
      "1: started join 0001.pages into 0004.pages",
      "1: ok join 0001.pages into 0004.pages: copied 1 page, 0 went stale, edits waited 0 times",
    ])
    expect current_layout()[0] == "(start) 0004.pages 200" and run_command("list s") == items
  })
}

test "jobs go on while no input comes, and wait holds later lines back" {
  with_store(() => {
    add_stock(400)
    process = start_command("run s --step 1")
    process.type_text(lines([
      "split at sku-0100", "split holding a", "join sku-0100", "wait", "ranges",
    ]))
    expect becomes_true(1m, () => process.stdout().contains("5: ok"))
    expect layout(process.stdout()) == ["(start) 0001.pages 50", "sku-0050 0002.pages 350"]
  })
}

test "edits are confirmed during a split, and slowed so that it ends before they do" {
  with_store(() => {
    add_stock(1000)
    sales = List.filled_by(500, number => "sell {sku(500 + number * 37 % 500)} 1")
    replies =
      run_command("run s --batch 20 --step 2", input: "split\n{lines(sales)}").stdout.lines()

    started = replies.find("1: started split 0001.pages at sku-0500 into 0002.pages")
    finished = replies.find_where(reply => reply.starts_with("1: ok split"))
    expect started == 0 and finished is some(index) and 5 < index < 400
    expect not replies.any(reply => reply.contains(" 0 went stale") or reply.contains("waited 0"))
    expect run_command("list s").stdout == lines(
      List.filled_by(1000, number => "{sku(number)} {if number < 500 { 100 } else { 99 }}")
    )
  })
}

test "edits are confirmed during a join, and slowed only if they're to the file that's copied" {
  with_store(() => {
    add_stock(1000)
    expect run_command("split s --at sku-0600").exit_code == 0
    first = each(0, 600)
    sales = List.filled_by(400, number => "sell {sku(first + number * 37 % 400)} 1")
    replies =
      run_command("run s --batch 20 --step 2", input: "join a\n{lines(sales)}").stdout.lines()

    finished = replies.find_where(reply => reply.starts_with("1: ok join")) else panic("it ends")
    expect 5 < finished < 300 and replies[finished].contains("waited 0 times") == (first == 0)
    expect run_command("list s").stdout == lines(
      List.filled_by(1000, number => "{sku(number)} {100 - Int(first <= number < first + 400)}")
    )
  })
}

type Verb = set | receive | sell | remove | transfer | get | split | join
data Line { verb: Verb, item: u8, other_item: u8, count: u8 }

// Returns the reply that an edit or a `get` should have, from a plain map.
fn Line.reply(self, key: Str, other: Str, edit stock: Map<Text, Int>) -> Text {
  held = copy stock.get(key)
  match (@verb, held) {
    (:transfer, _) if key == other => return "refused: the two keys are the same"
    (:sell | :remove | :transfer, none) => return "refused: no such item"
    (:sell | :transfer, some(quantity)) if quantity < @count => {
      return "refused: only {quantity} in stock"
    }
    (:transfer, some(quantity)) => {
      stock[key] = quantity - @count
      stock.get_or_insert(other, 0) += @count
      return "ok {key} {stock[key]} {other} {stock[other]}"
    }
    (:sell, some(quantity)) => stock[key] = quantity - @count
    (:receive, _) => stock[key] = (held else 0) + @count
    (:set, _) => stock[key] = @count
    (:remove, _) => _ = stock.swap_remove(key)
    (:get | :split | :join, _) => {}
  }

  if stock.get(key) is some(quantity) { "ok {key} {quantity}" } else { "ok {key} none" }
}

test "splits and joins change no reply, and no item" (script: List<Line>) {
  with_store(() => {
    add_stock(200)
    var stock = Map.of_pairs(List.filled_by(200, number => (sku(number), 100)))
    var input = "", expected = List<Text>()
    for index, line in script {
      key = sku(Int(line.item) % 8 * 30)
      other = sku(Int(line.other_item) % 8 * 30)
      input.add(match line.verb {
        :set | :receive | :sell => "{line.verb.name} {key} {line.count}\n"
        :remove | :get | :join => "{line.verb.name} {key}\n"
        :transfer => "transfer {key} {other} {line.count}\n"
        :split => "split at {key}\n"
      })

      if line.verb is :split | :join { continue }
      expected.push("{index + 1}: {line.reply(key, other, edit stock)}")
    }

    run = run_command("run s --batch 3 --step 1", input: input)
    replies = run.stdout.lines().filter(reply => {
      number = reply.cut(':').0.to_int() else panic("a reply begins with its line's number")
      script[number - 1].verb is not :split | :join
    })

    expect run.stderr == "" and replies.join("\n") == expected.join("\n")
    expect run_command("list s").stdout == lines(stock.map((key, held) => "{key} {held}").sorted())
  })
}

test "whatever fails during a split or a join, every confirmed edit is kept" {
  set_time_limit(120s)
  with_store(() => {
    add_stock(200)
    job = each("split at sku-0100", "join sku-0100")
    if job.starts_with("join") { expect run_command("split s --at sku-0100").exit_code == 0 }

    sales = sales_of([110, 20, 111, 190, 99, 100, 21, 112])
    expect_confirmed_edits_kept("--step 2", [job], sales, edits_again: true)
  })
}
