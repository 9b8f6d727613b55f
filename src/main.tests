// These tests run the real main on a simulated machine.
import file_details
import io
import sim
import system
import server/scenarios {
  CommandResult, becomes_true, check_all_or_nothing, check_concurrent, read_file_bytes, run_command,
  main_host, power_loss, start_command, wait, write_file,
}
import ./catalog { Catalog }
import ./samples { copy_folder }

// Runs a scene on a machine that has an empty store in the folder s.
fn with_store(scene: fn()) {
  scenarios.run(main, autostart: false, () => {
    expect run_command("init s --page-size 1024") == CommandResult {}
    scene()
  })
}

fn lines(texts: [Text]) -> Text { texts.map(text => "{text}\n").join("") }

test "edits are confirmed or refused, line by line" with scenarios {
  with_store(() => {
    input = lines([
      "set masa 10", "receive maíz 4", "sell masa 3", "sell masa 8", "", "set sal 1", "remove sal",
      "get sal", "sell sal 1", "steal masa",
    ])
    stdout = lines([
      "1: ok masa 10",
      "2: ok maíz 4",
      "3: ok masa 7",
      "4: refused: only 7 in stock",
      "6: ok sal 1",
      "7: ok sal none",
      "8: ok sal none",
      "9: refused: no such item",
      "10: refused: not a request",
      "11: refused: the input ends in the middle of a line",
    ])
    expect run_command("run s", input: input + "set masa 1")
      == CommandResult { exit_code: 1, stdout }

    expect run_command("list s") == CommandResult { stdout: "masa 7\nmaíz 4\n" }
    expect run_command("get s masa") == CommandResult { stdout: "7\n" }
    expect run_command("get s sal")
      == CommandResult { exit_code: 1, stderr: "stock: no such item\n" }
    expect run_command("check s") == CommandResult { stdout: "ok: 2 items in 1 file\n" }
    expect run_command("ranges s").stdout == lines([
      "FROM     BELOW  FILE        ITEMS     SIZE  TRAFFIC",
      "(start)  (end)  0001.pages      2  1.0 KiB        5",
    ])
  })
}

test "stock with odd keys and quantities goes through a split and an automatic join"
    with scenarios {
  with_store(() => {
    most = Int.max_value()
    input = lines([
      "# delivery",
      "",
      "receive maíz 4",
      "set Masa {most}",
      "receive Masa 1",
      "set masa 10",
      "set sal 2",
      "sell sal 2",
      "remove chile",
      "get chile",
    ])
    stdout = lines([
      "3: ok maíz 4",
      "4: ok Masa {most}",
      "5: refused: the quantity would be too large",
      "6: ok masa 10",
      "7: ok sal 2",
      "8: ok sal 0",
      "9: refused: no such item",
      "10: ok chile none",
      "11: refused: the input ends in the middle of a line",
    ])
    expect run_command("run s", input: input + "set sal 1")
      == CommandResult { exit_code: 1, stdout }

    split = "split 0001.pages at sal into 0002.pages"
    expect run_command("split s --at sal") == CommandResult {
      stdout: lines([
        "1: started {split}",
        "1: ok {split}: copied 0 pages, 0 went stale, edits waited 0 times",
      ]),
    }

    expect run_command("split s --holding sal")
      == CommandResult { exit_code: 1, stdout: "1: refused: the file has fewer than two items\n" }
    expect run_command("get s sal") == CommandResult { stdout: "0\n" }
    expect run_command("get s SAL")
      == CommandResult { exit_code: 1, stderr: "stock: no such item\n" }

    join = "join 0002.pages into 0001.pages"
    expect run_command("run s --max-size 1M", input: "wait\n") == CommandResult {
      stdout: lines([
        "auto: started {join}",
        "auto: ok {join}: copied 1 page, 0 went stale, edits waited 0 times",
        "1: ok",
      ]),
    }

    expect run_command("list s")
      == CommandResult { stdout: "Masa {most}\nmasa 10\nmaíz 4\nsal 0\n" }
  })
}

// Runs each request, and expects its reply.
fn expect_replies(exit_code: u8, exchanges: [(Text, Text)]) {
  input = lines(exchanges.map(((request, _)) => copy request))
  stdout = lines(List.filled_by(exchanges.size, index => "{index + 1}: {exchanges[index].1}"))
  expect run_command("run s", input: input) == CommandResult { exit_code, stdout }
}

test "a transfer is made or refused as one edit, within a file or between two" with scenarios {
  scenarios.run(main, autostart: false, () => {
    expect run_command("init s") == CommandResult {}
    ranges = [
      "ok",
      "  FROM     BELOW  FILE        ITEMS     SIZE  TRAFFIC",
      "  (start)  (end)  0001.pages      3  4.0 KiB        6",
    ]
    expect_replies(0, [
      ("set bodega/masa 10", "ok bodega/masa 10"),
      ("set tienda/masa 1", "ok tienda/masa 1"),
      ("transfer bodega/masa tienda/masa 4", "ok bodega/masa 6 tienda/masa 5"),
      ("transfer bodega/masa centro/masa 6", "ok bodega/masa 0 centro/masa 6"),
      ("get bodega/masa", "ok bodega/masa 0"),
      ("ranges", ranges.join("\n")),
    ])
    expect_replies(1, [
      ("transfer tienda/masa centro/masa 6", "refused: only 5 in stock"),
      ("transfer sur/masa centro/masa 1", "refused: no such item"),
      ("transfer tienda/masa tienda/masa 2", "refused: the two keys are the same"),
      ("transfer sur/masa sur/masa 1", "refused: the two keys are the same"),
    ])
    expect_replies(1, [
      ("transfer tienda/masa 2", "refused: not a request"),
      ("transfer tienda/masa centro/masa 1 2", "refused: not a request"),
      (
        "transfer tienda/masa tienda/masa -1",
        "refused: a quantity is a whole number from 0 to 9223372036854775807",
      ),
      (
        "transfer sur/masa {"x".repeat(256)} 1",
        "refused: a key is one printable word of at most 255 bytes",
      ),
      ("transfer bodega/masa norte/masa 0", "ok bodega/masa 0 norte/masa 0"),
    ])

    input = "split at tienda\nwait\ntransfer tienda/masa bodega/masa 5\nsell bodega/masa 2\n"
    title = "split 0001.pages at tienda into 0002.pages"
    stdout = lines([
      "1: started {title}",
      "1: ok {title}: copied 0 pages, 0 went stale, edits waited 0 times",
      "2: ok",
      "3: ok tienda/masa 0 bodega/masa 5",
      "4: ok bodega/masa 3",
    ])
    expect run_command("run s", input: input) == CommandResult { stdout }
    expect run_command("list s")
      == CommandResult { stdout: "bodega/masa 3\ncentro/masa 6\nnorte/masa 0\ntienda/masa 0\n" }
  })
}

test "a transfer that either item refuses changes neither, and isn't traffic" with scenarios {
  with_store(() => {
    most = Int.max_value()
    _ = run_command("run s", input: "set a 3\nset z {most - 1}\nsplit at m\n")
    before = (Catalog.load("s").recent_edits(1), Catalog.load("s").recent_edits(2))
    expect_replies(1, [
      ("transfer a z 2", "refused: the quantity would be too large"),
      ("transfer a z 4", "refused: only 3 in stock"),
      ("transfer a new 4", "refused: only 3 in stock"),
      ("transfer unknown new 0", "refused: no such item"),
      ("transfer a z 1", "ok a 2 z {most}"),
    ])

    expect run_command("list s").stdout == "a 2\nz {most}\n"
    catalog = Catalog.load("s")
    expect (catalog.recent_edits(1), catalog.recent_edits(2)) == (before.0 + 1, before.1 + 1)
  })
}

test "a missing or damaged store exits with 2" with scenarios {
  with_store(() => {
    expect run_command("list elsewhere").exit_code == 2
    expect run_command("init s").exit_code == 2

    _ = run_command("run s", input: "set masa 10\n")
    damage_page("s/0001.pages", 0)
    stderr = "stock: \"s/0001.pages\" is damaged: page 0 has the wrong checksum\n"
    for command in ["get s masa", "list s", "check s", "run s"] {
      expect run_command(command, input: "sell masa 1\n") == CommandResult { exit_code: 2, stderr }
    }
  })
}

test "an edit is confirmed without waiting for more input" with scenarios {
  with_store(() => {
    process = start_command("run s")
    process.type_text("set masa 10\nsell ma")
    expect becomes_true(1s, () => process.stdout() == "1: ok masa 10\n")
    expect run_command("ranges s").exit_code == 0

    process.type_text("sa 1\n")
    expect becomes_true(1s, () => process.stdout().ends_with("2: ok masa 9\n"))
    process.signal(:kill)
    expect run_command("get s masa").stdout == "9\n"
  })
}

test "whatever fails, a batch is kept whole or not at all" with scenarios {
  with_store(() => {
    _ = run_command("run s", input: "set masa 1\n")
    check_all_or_nothing("run s", input: "set masa 2\nset sal 3\n", reads: ["list s"])
  })
}

table Concurrent | arguments: Str | input: Str {
  sell           | "run s"        | "sell masa 7\n"
  list           | "list s"       | ""
  split          | "split s"      | ""
  adopt          | "adopt s"      | ""
}

test "two commands at once act as if one ran after the other" (
  first: Concurrent,
  second: Concurrent,
) with scenarios {
  with_store(() => {
    _ = run_command("run s", input: "set masa 10\nset sal 3\n")
    check_concurrent(
      first.arguments,
      second.arguments,
      reads: ["list s", "check s"],
      first_input: first.input,
      second_input: second.input,
    )
  })
}

fn sku(number: Int) -> Text { "sku-{number.zero_pad(4)}" }

// Adds the items below `count`, with 100 of each.
fn add_stock(count: Size) {
  input = lines(List.filled_by(count, number => "set {sku(number)} 100"))
  expect run_command("run s", input: input).exit_code == 0
}

// The first key, the file and the number of items in each row of a table of ranges.
fn layout(table: Str) -> List<Text> {
  rows = table.lines().filter(row => row.contains(".pages ") and not row.contains(":"))
  rows.map(row => {
    cells = row.words().list()
    "{cells[0]} {cells[2]} {cells[3]}"
  })
}

fn current_layout() -> List<Text> { layout(run_command("ranges s").stdout) }

fn page_files() -> List<Text> {
  main_host().edit_disk(disk => disk.files.keys()).filter(name => name.ends_with(".pages")).sorted()
}

test "the commands split and join, and ranges shows the result" with scenarios {
  with_store(() => {
    expect run_command("split s")
      == CommandResult { exit_code: 1, stdout: "1: refused: the file has fewer than two items\n" }
    expect run_command("join s a")
      == CommandResult { exit_code: 1, stdout: "1: refused: the store has only one file\n" }
    expect run_command("split s --at a --holding b").exit_code == 2

    add_stock(400)
    items = run_command("list s")
    for command in ["split s", "split s --holding sku-0399", "split s --at sku-0010"] {
      expect run_command(command).exit_code == 0
    }

    expect current_layout() == [
      "(start) 0001.pages 10",
      "sku-0010 0004.pages 190",
      "sku-0200 0002.pages 100",
      "sku-0300 0003.pages 100",
    ]

    expect run_command("join s sku-0010").stdout == lines([
      "1: started join 0001.pages into 0004.pages",
      "1: ok join 0001.pages into 0004.pages: copied 1 page, 0 went stale, edits waited 0 times",
    ])
    expect current_layout()[0] == "(start) 0004.pages 200" and run_command("list s") == items
  })
}

test "two stores that split onto one disk at the same time both keep their stock" with scenarios {
  with_store(() => {
    expect run_command("init t") == CommandResult {}
    io.make_folders("big")
    stores = ["s", "t"]
    for name in stores {
      file_details.make_symlink("../big", "./{name}/annex")
      _ = run_command("run {name}", input: "set masa 10\nset sal 3\n")
    }

    splits = stores.map(name => start_command("STOCK_DISKS=big split {name} --to annex"))
    exit_codes = splits.map(process => process.wait_for_exit(1m))
    for name in stores {
      expect run_command("STOCK_DISKS=big run {name}") == CommandResult {}
    }

    for name in stores {
      expect run_command("STOCK_DISKS=big list {name}")
        == CommandResult { stdout: "masa 10\nsal 3\n" }
    }

    expect exit_codes.all(code => code == 0)
  })
}

test "edits are confirmed during a split, and slowed so that it ends before they do"
    with scenarios {
  with_store(() => {
    add_stock(1000)
    sales = List.filled_by(500, number => "sell {sku(500 + number * 37 % 500)} 1")
    replies =
      run_command("run s --batch 20 --step 2", input: "split\n{lines(sales)}").stdout.lines()

    started = replies.find("1: started split 0001.pages at sku-0500 into 0002.pages")
    finished = replies.find_where(reply => reply.starts_with("1: ok split"))
    expect started == 0 and finished is some(index) and 5 < index < 400
    expect not replies.any(reply => reply.contains(" 0 went stale") or reply.contains("waited 0"))
    expect run_command("list s").stdout == lines(
      List.filled_by(1000, number => "{sku(number)} {if number < 500 { 100 } else { 99 }}")
    )
  })
}

test "edits are confirmed during a join, and slowed only if they're to the file that's copied"
    with scenarios {
  with_store(() => {
    add_stock(1000)
    expect run_command("split s --at sku-0600").exit_code == 0
    first = each(0, 600)
    sales = List.filled_by(400, number => "sell {sku(first + number * 37 % 400)} 1")
    replies =
      run_command("run s --batch 20 --step 2", input: "join a\n{lines(sales)}").stdout.lines()

    finished = replies.find_where(reply => reply.starts_with("1: ok join")) else panic("it ends")
    expect 5 < finished < 300 and replies[finished].contains("waited 0 times") == (first == 0)
    expect run_command("list s").stdout == lines(
      List.filled_by(1000, number => "{sku(number)} {100 - Int(first <= number < first + 400)}")
    )
  })
}

test "a transfer is slowed during a join just if either of its items is in the file that's copied"
    with scenarios {
  with_store(() => {
    add_stock(1000)
    expect run_command("split s --at sku-0600").exit_code == 0
    (from, to) = each((0, 200), (0, 600), (600, 0), (600, 800))
    offsets = List.filled_by(400, number => number * 37 % 200)
    transfers = offsets.map(offset => "transfer {sku(from + offset)} {sku(to + offset)} 1")
    run = run_command("run s --batch 20 --step 2", input: "join a\n{lines(transfers)}")

    replies = run.stdout.lines()
    finished = replies.find_where(reply => reply.starts_with("1: ok join")) else panic("it ends")
    expect run.exit_code == 0 and 5 < finished < 300
    expect replies[finished].contains("waited 0 times") == (max(from, to) < 600)
    expect run_command("list s").stdout == lines(List.filled_by(1000, number => {
      change = Int(to <= number < to + 200) - Int(from <= number < from + 200)
      "{sku(number)} {100 + 2 * change}"
    }))
  })
}

test "ranges counts the edits before it, and their traffic fades between runs" with scenarios {
  with_store(() => {
    shown = run_command("run s", input: "set masa 1\n".repeat(8) + "ranges\n").stdout
    expect layout(shown) == ["(start) 0001.pages 1"] and shown.ends_with(" 8\n")
    wait(21m)
    expect run_command("ranges s").stdout.ends_with(" 2\n")
  })
}

test "jobs go on while no input comes, and wait holds later lines back" with scenarios {
  with_store(() => {
    add_stock(400)
    process = start_command("run s --step 1")
    process.type_text(lines([
      "split at sku-0100", "split holding a", "join sku-0100", "wait", "ranges",
    ]))
    expect becomes_true(1m, () => process.stdout().contains("5: ok"))
    expect layout(process.stdout()) == ["(start) 0001.pages 50", "sku-0050 0002.pages 350"]
  })
}

type Verb = set | receive | sell | remove | transfer | get | split | join
data Line { verb: Verb, item: u8, other_item: u8, count: u8 }

// Returns the reply that an edit or a `get` should have, from a plain map.
fn Line.reply(self, key: Str, other: Str, edit stock: Map<Text, Int>) -> Text {
  held = copy stock.get(key)
  match (@verb, held) {
    (:transfer, _) if key == other => return "refused: the two keys are the same"
    (:sell | :remove | :transfer, none) => return "refused: no such item"
    (:sell | :transfer, some(quantity)) if quantity < @count => {
      return "refused: only {quantity} in stock"
    }
    (:transfer, some(quantity)) => {
      stock[key] = quantity - @count
      stock.get_or_insert(other, 0) += @count
      return "ok {key} {stock[key]} {other} {stock[other]}"
    }
    (:sell, some(quantity)) => stock[key] = quantity - @count
    (:receive, _) => stock[key] = (held else 0) + @count
    (:set, _) => stock[key] = @count
    (:remove, _) => _ = stock.swap_remove(key)
    (:get | :split | :join, _) => {}
  }

  if stock.get(key) is some(quantity) { "ok {key} {quantity}" } else { "ok {key} none" }
}

test "splits and joins change no reply, and no item" (script: List<Line>) with scenarios {
  with_store(() => {
    add_stock(200)
    var stock = Map.of_pairs(List.filled_by(200, number => (sku(number), 100)))
    var input = "", expected = List<Text>()
    for index, line in script {
      key = sku(Int(line.item) % 8 * 30)
      other = sku(Int(line.other_item) % 8 * 30)
      input.add(match line.verb {
        :set | :receive | :sell => "{line.verb.name} {key} {line.count}\n"
        :remove | :get | :join => "{line.verb.name} {key}\n"
        :transfer => "transfer {key} {other} {line.count}\n"
        :split => "split at {key}\n"
      })

      if line.verb is :split | :join { continue }
      expected.push("{index + 1}: {line.reply(key, other, edit stock)}")
    }

    run = run_command("run s --batch 3 --step 1", input: input)
    replies = run.stdout.lines().filter(reply => {
      number = reply.cut(':').0.to_int() else panic("a reply begins with its line's number")
      script[number - 1].verb is not :split | :join
    })

    expect run.stderr == "" and replies.join("\n") == expected.join("\n")
    expect run_command("list s").stdout == lines(stock.map((key, held) => "{key} {held}").sorted())
  })
}

// One unit of the item `from` is sold, or else transferred to the item `to`.
data Withdrawal { from: Int, to: Int? }

fn sales_of(numbers: [Int]) -> List<Withdrawal> {
  numbers.map(from => Withdrawal { from, to: none })
}

// What `list` prints after `add_stock(count)` and these edits.
fn items_after(count: Size, edits: [Withdrawal]) -> Text {
  lines(List.filled_by(count, number => {
    change = edits.count(made => made.to == number) - edits.count(made => made.from == number)
    "{sku(number)} {100 + change}"
  }))
}

// Runs `jobs` and then `edits` on 200 items, with every kind of fault. No item may be in two edits.
// If `edits_again`, the next run adds an item.
fn expect_confirmed_edits_kept(
  options: Str,
  jobs: [Text],
  edits: [Withdrawal],
  edits_again: Bool = false,
) {
  requests = edits.map(made => match made.to {
    some(to) => "transfer {sku(made.from)} {sku(to)} 1"
    none => "sell {sku(made.from)} 1"
  })

  input = lines(jobs) + lines(requests)
  replies = simulate(() => run_command("run s --batch 2 {options}", input: input)).stdout

  // The next run builds on whatever was left, and that has to last too.
  (next_input, added) = if edits_again { ("set z 1\n", "z 1\n") } else { ("", "") }
  expect run_command("run s", input: next_input).exit_code == 0
  power_loss()

  // The edits that were kept are the first ones, and include all that were confirmed.
  items = run_command("list s").stdout
  kept = items.count(" 99\n")
  expect kept >= replies.count(": ok sku-") and items == items_after(200, edits[..kept]) + added
  expect run_command("check s").exit_code == 0 and page_files().size == current_layout().size
}

test "whatever fails during a split or a join, every confirmed edit is kept" with scenarios {
  set_time_limit(120s)
  with_store(() => {
    add_stock(200)
    job = each("split at sku-0100", "join sku-0100")
    if job.starts_with("join") { expect run_command("split s --at sku-0100").exit_code == 0 }

    sales = sales_of([110, 20, 111, 190, 99, 100, 21, 112])
    expect_confirmed_edits_kept("--step 2", [job], sales, edits_again: true)
  })
}

test "a run splits files as they grow, and joins them again once they're quiet" with scenarios {
  with_store(() => {
    process = start_command("run s --max-size 8K")
    process.type_text(lines(List.filled_by(1000, number => "set {sku(number)} 100")))
    wait(1m)
    grown = current_layout().size
    expect grown >= 4 and process.stdout().count("auto: ok split") == grown - 1

    // Each file keeps an item, and with it a page that remembers these edits.
    removed = List.filled_by(1000, number => number).filter(number => number % 50 != 0)
    process.type_text(lines(removed.map(number => "remove {sku(number)}")))
    wait(1m)
    expect current_layout().size == grown

    wait(1h)
    process.close_input()
    expect process.wait_for_exit(1m) == 0
    expect process.stdout().count("auto: ok join") == grown - 1 and page_files().size == 1
    expect run_command("list s").stdout
      == lines(List.filled_by(20, index => "{sku(50 * index)} 100"))
  })
}

test "a run that empties a file which was too large refuses nothing" with scenarios {
  sim.set_max_delay(0ms)  // The input is there for the first round, as a file's is.
  with_store(() => {
    add_stock(200)
    input = lines(List.filled_by(200, number => "remove {sku(number)}"))
    run = run_command("run s --max-size 4K", input: input)
    expect run.stdout.lines().filter(reply => not reply.contains(": ok sku-")) == []
    expect run.exit_code == 0
  })
}

fn automatic_replies(run: CommandResult) -> List<Str> {
  run.stdout.lines().filter(reply => reply.starts_with("auto:"))
}

test "a run splits and joins by itself just as the stock after its edits calls for" with scenarios {
  sim.set_max_delay(0ms)  // The edits are all in the first batch.
  with_store(() => {
    expect run_command("init t --page-size 1024") == CommandResult {}
    count = each(20, 300)
    for name in ["s", "t"] {
      stock = List.filled_by(count, number => "set {sku(number)} 100")
      _ = run_command("run {name}", input: lines(stock + ["split at sku-0010"]))
    }

    // This batch may leave a file small, or make one large or busy.
    edits = lines(match each(Verb.remove, Verb.set, Verb.sell) {
      :remove => List.filled_by(count - each(0, 15), number => "remove {sku(count - 1 - number)}")
      :set => List.filled_by(each(5, 70, 400), number => "set {sku(number)} 1")
      else => List.filled(each(5, 100), "sell {sku(0)} 1")
    })

    expect run_command("run t", input: edits).exit_code == 0
    afterward = run_command("run t --max-size 4K")
    together = run_command("run s --max-size 4K", input: edits)
    expect automatic_replies(together) == automatic_replies(afterward) and together.exit_code == 0
  })
}

test "options are explained, and wrong ones are refused" with scenarios {
  with_store(() => {
    expect run_command("run --help").stdout.contains("split files over this size")
    for options in ["--max-size 0", "--max-size big", "--step 0", "--to ..", "--to nowhere"] {
      expect run_command("run s {options}").exit_code == 2
    }

    expect run_command("init t --page-size 1500").exit_code == 2
  })
}

// Like `with_store`, with 100 items, and with s/annex as a link to the folder big.
fn with_annex(scene: fn()) {
  with_store(() => {
    add_stock(100)
    io.make_folders("big")
    file_details.make_symlink("../big", "s/annex")
    scene()
  })
}

fn run_linked(arguments: Str, input: Str = "") -> CommandResult {
  run_command("STOCK_DISKS=big {arguments}", input: input)
}

test "sales or a join in a copy leave the original's stock alone" with scenarios {
  with_annex(() => {
    expect run_linked("split s --at sku-0090 --to annex").exit_code == 0
    copy_folder("s", "trial")
    input = each("sell sku-0095 1\n", "join a\n")
    for _ in 0..2 { _ = run_linked("run trial", input) }
    expect run_linked("check s") == CommandResult { stdout: "ok: 100 items in 2 files\n" }
  })
}

// Each file on the machine, with its bytes.
fn all_files() -> List<(Text, List<u8>?)> {
  paths = main_host().edit_disk(disk => disk.files.keys()).sorted()
  paths.map(path => (path, read_file_bytes(path)))
}

fn files_outside(folder: Str) -> List<(Text, List<u8>?)> {
  all_files().filter(((path, _)) => not path.starts_with("{folder}/"))
}

// Copies the store, and edits, splits and joins the copy, if that's allowed.
fn expect_harmless_copy() {
  copy_folder("s", "trial")
  before = files_outside("trial")

  // The copy is first used while it can't reach the other disk, in each way.
  _ = run_command("run trial")
  io.rename("big", "away")
  _ = run_linked("run trial")
  io.make_folders("big")
  _ = run_linked("run trial")
  io.rename("away", "big")

  _ = run_linked("run trial", "sell sku-0001 1\nsell sku-0095 1\nsplit at sku-0097\njoin a\n")
  is_unchanged = files_outside("trial") == before
  expect is_unchanged
}

// Cuts the power at each point of a split to the annex, or of a join back from it.
fn stop_each_job() {
  var command = "split s --at sku-0090 --to annex"
  if each(false, true) {
    expect run_linked(command).exit_code == 0
    command = "join s a"
  }

  changes = 2 * each(0..=50)
  main_host().edit_disk(disk => disk.power_loss_after = changes)
  expect run_linked(command).exit_code == 0 or changes < 100
  power_loss()
}

test "wherever a job stops, a copy of the store changes nothing outside its own folder"
    with scenarios {
  with_annex(() => {
    stop_each_job()
    expect_harmless_copy()
  })
}

test "whichever of a store's names is a link, a copy changes nothing outside its own folder"
    with scenarios {
  with_annex(() => {
    io.make_folders("s/shelf")
    expect run_command("split s --at sku-0090 --to shelf").exit_code == 0
    entries = io.walk("s", _ => true)
    path = entries[each(0..entries.size)].path
    io.rename(path, "big/moved")
    file_details.make_symlink("/here/big/moved", path)
    expect_harmless_copy()
  })
}

fn is_displaced(result: CommandResult) -> Bool {
  result.exit_code == 2
    and result.stdout == ""
    and result.stderr.contains("was copied or moved")
    and result.stderr.contains("adopt")
}

test "a copied or moved store that links to a file can be read, and isn't changed" with scenarios {
  with_annex(() => {
    expect run_linked("split s --to annex").exit_code == 0
    reads = ["list", "check", "ranges"]
    answers = reads.map(command => run_linked("{command} s"))
    if each(true, false) { copy_folder("s", "t") } else { io.rename("s", "t") }

    before = all_files()
    for command in ["run t", "split t", "join t a"] {
      expect is_displaced(run_linked(command, "sell sku-0001 1\n"))
      expect is_displaced(run_command(command))
    }

    expect reads.map(command => run_linked("{command} t")) == answers
    expect all_files() == before
  })
}

test "a store is in the same place however its path is spelled" with scenarios {
  with_annex(() => {
    expect run_linked("split s --to annex").exit_code == 0
    file_details.make_symlink("s", "shop")
    for path in ["./s", "s/", "/here/s", "big/../s", "shop"] {
      expect run_linked("run {path}", "sell sku-0099 1\n").exit_code == 0
    }
  })
}

test "a copy that reaches no file through a link can be edited, and remembers its own place"
    with scenarios {
  with_annex(() => {
    // The copy has the annex's files themselves, or a link that's unused.
    follows_links = each(true, false)
    io.make_folders("s/shelf")
    expect run_linked("split s --to {if follows_links { "annex" } else { "shelf" }}").exit_code == 0
    copy_folder("s", "t", follows_links)
    expect run_linked("run t", "sell sku-0099 1\n").stdout == "1: ok sku-0099 99\n"
    expect run_linked("get s sku-0099").stdout == "100\n"

    file_details.make_symlink("../big", "t/far")
    expect run_linked("split t --to far").exit_code == 0
    expect run_linked("run t") == CommandResult {}
  })
}

test "a moved store needs adopting even if its link stays inside its folder" with scenarios {
  with_store(() => {
    add_stock(100)
    io.make_folders("s/shelf")
    file_details.make_symlink("shelf", "s/near")
    expect run_command("split s --to near").exit_code == 0
    io.rename("s", "t")
    expect is_displaced(run_command("run t"))
    expect run_command("adopt t").exit_code == 0
    expect run_command("run t", input: "sell sku-0099 1\n").stdout == "1: ok sku-0099 99\n"
  })
}

test "a store that an earlier version wrote learns its place, even from a run with no edits"
    with scenarios {
  with_annex(() => {
    expect run_linked("split s --to annex").exit_code == 0
    Catalog { ..Catalog.load("s"), place: none }.save("s")
    io.rename("s", "t")
    expect run_linked("run t") == CommandResult {}
    io.rename("t", "s")
    expect is_displaced(run_linked("run s"))
  })
}

test "adopting a moved store lets it be edited there, and changes no stock" with scenarios {
  with_annex(() => {
    expect run_linked("split s --to annex").exit_code == 0
    items = run_linked("list s")
    io.rename("s", "t")
    for _ in 0..2 {
      expect run_command("adopt t") == CommandResult { stdout: "ok\n" }
    }

    power_loss()

    expect run_linked("list t") == items
    expect run_linked("run t", "sell sku-0099 1\n").stdout == "1: ok sku-0099 99\n"
    io.rename("t", "s")
    expect is_displaced(run_linked("run s"))
  })
}

test "adopt waits for an editor" with scenarios {
  with_store(() => {
    editor = start_command("run s")
    wait(1s)
    adopter = start_command("adopt s")
    expect adopter.wait_for_exit(5s) is none
    editor.close_input()
    expect adopter.wait_for_exit(5s) == 0 and adopter.stdout() == "ok\n"
  })
}

fn is_failure(result: CommandResult, named: Str) -> Bool {
  result.exit_code == 2 and result.stdout == "" and result.stderr.contains(named)
}

test "adopt is harmless where it isn't needed, and fails without a whole catalog" with scenarios {
  with_store(() => {
    input = "set arroz 5\nset masa 10\nset sal 4\njoin masa\nwait\nsell masa 3\n"
    stdout = lines([
      "1: ok arroz 5",
      "2: ok masa 10",
      "3: ok sal 4",
      "4: refused: the store has only one file",
      "5: ok",
      "6: ok masa 7",
    ])
    expect run_command("run s", input: input) == CommandResult { exit_code: 1, stdout }
    expect run_command("adopt s") == CommandResult { stdout: "ok\n" }
    expect run_command("run ./s", input: "sell sal 1\n")
      == CommandResult { stdout: "1: ok sal 3\n" }
    expect is_failure(run_command("run s --to annex", input: "sell sal 1\n"), "annex")
    expect run_command("list s") == CommandResult { stdout: "arroz 5\nmasa 7\nsal 3\n" }

    expect is_failure(run_command("adopt nowhere"), "nowhere")
    write_file("s/catalog", "this is no catalog\n")
    expect is_failure(run_command("adopt s"), "damaged")
    io.remove("s/catalog")
    expect is_failure(run_command("adopt s"), "catalog")
  })
}

fn limit_file_size(bytes: Int) { main_host().edit_disk(disk => disk.max_file_size = bytes) }

test "a join that meets a file size limit is refused, and the sale after it is made"
    with scenarios {
  with_store(() => {
    add_stock(2000)
    expect run_command("split s").exit_code == 0
    limit_file_size(28 * 1024)
    run = run_command("run s", input: "join sku-0001\nwait\nsell sku-0001 1\n")
    stdout = lines([
      "1: started join 0002.pages into 0001.pages",
      "1: refused: no room to join 0002.pages into 0001.pages: s/0001.pages: it's too large",
      "2: ok",
      "3: ok sku-0001 99",
    ])
    expect run == CommandResult { exit_code: 1, stdout }
  })
}

fn leave_room(bytes: Int) { main_host().edit_disk(disk => disk.free_bytes = bytes) }
fn room_left() -> Int { main_host().edit_disk(disk => disk.free_bytes) }

test "however little room a job has, its lack stops, loses and repeats no sale" with scenarios {
  sim.set_max_delay(0ms)  // Each batch is whole, so that the sales alone always need the same room.
  with_store(() => {
    add_stock(1500)
    job = each("split at sku-0300", "join a")
    if job == "join a" { expect run_command("split s --at sku-0800").exit_code == 0 }
    before = current_layout()

    // The sales fit in the least of these, and the job fits beside them in the most.
    room = 1024 * (10 + 2 * each(0..=15))
    if each(true, false) {
      leave_room(room)
    } else {
      limit_file_size(io.read("s/0001.pages").size + room)
    }

    room_before = room_left()
    sold = List.filled_by(16, index => index * 677 % 1500)
    sales = sold.map(number => "sell {sku(number)} 1")
    run = run_command("run s --batch 2 --step {each(4, 100)}", input: lines([job] + sales))

    replies = run.stdout.lines().filter(reply => not reply.starts_with("1: "))
    made = sold[..replies.size]
    expect replies.join("\n")
      == List.filled_by(made.size, index => "{index + 2}: ok {sku(made[index])} 99").join("\n")
    expect run_command("list s").stdout == items_after(1500, sales_of(made))
    expect run_command("check s").exit_code == 0 and page_files().size == current_layout().size

    // A job that just fits may leave too little for a sale, which then fails in any run.
    if made.size < sold.size {
      expect run.stdout.contains("1: ok ") and run.exit_code == 2
      expect is_failure(run_command("run s --batch 2", input: lines(sales[made.size..])), "s/")
      return
    }

    is_refused = run.stdout.contains("1: refused: ")
    expect run.exit_code == Int(is_refused) and (current_layout() == before) == is_refused
    if is_refused {
      expect room < 40 * 1024 and room_left() >= room_before - 10 * 1024
    }
  })
}

test "the commands split and join exit with 1 if they lack room, and give it back" with scenarios {
  with_store(() => {
    add_stock(2000)
    expect run_command("split s").exit_code == 0
    before = current_layout()
    leave_room(2048)
    run = run_command(each("split s", "join s a"))
    expect run.exit_code == 1 and run.stdout.ends_with(".pages: the disk is full\n")
    expect current_layout() == before and room_left() == 2048
  })
}

test "an automatic job that failed holds up no line, no other job and no exit" with scenarios {
  with_store(() => {
    add_stock(3000)
    _ = run_command("run s", input: "split at sku-1400\nsplit at sku-2900\n")
    limit_file_size(36 * 1024)
    started = Clock.now()
    run = run_command(
      "run s --max-size 10M --quiet-traffic 1000000",
      input: "wait\nsell sku-0001 1\n",
    )
    expect run.exit_code == 1 and Clock.now() - started < 1m
    expect run.stdout.count("auto: refused: ") == 1 and run.stdout.count("auto: ok join") == 1
    expect run.stdout.ends_with("1: ok\n2: ok sku-0001 99\n")
  })
}

test "an automatic job that failed is tried again after ten minutes, whatever the date does"
    with scenarios {
  with_store(() => {
    add_stock(2000)
    leave_room(8 * 1024)
    process = start_command("run s --max-size 30K")
    expect becomes_true(5s, () => process.stdout().contains("auto: refused: "))
    leave_room(1 << 20)
    scenarios.move_clock(each(0s, 1h, -1h))

    wait(590s)
    process.type_text("sell sku-0001 1\nwait\n")
    expect becomes_true(5s, () => process.stdout().ends_with("1: ok sku-0001 99\n2: ok\n"))
    expect process.stdout().count("auto: started") == 1

    wait(20s)
    expect process.stdout().contains("auto: ok split")
    process.close_input()
    expect process.wait_for_exit(5s) == 1
  })
}

test "an edit that has no room even without the job ends the run, and isn't made" with scenarios {
  with_store(() => {
    add_stock(2000)
    leave_room(1024)
    run = run_command("run s", input: "split\nsell sku-0001 1\nsell sku-1999 1\n")
    expect run.exit_code == 2 and run.stderr.contains("the disk is full")
    expect not run.stdout.contains("ok") and run_command("get s sku-0001").stdout == "100\n"
    expect page_files().size == 1
  })
}

test "a split that can't make its file is refused, and the run goes on" with scenarios {
  with_annex(() => {
    process = start_command("STOCK_DISKS=big run s --to annex")
    wait(1s)
    match each(none, 0o555, 0) {
      some(mode) => file_details.chmod("big", mode)
      none => io.remove("big")
    }

    process.type_text("split\nwait\nsell sku-0001 1\n")
    process.close_input()
    expect process.wait_for_exit(1m) == 1
    expect process.stdout().starts_with("1: refused: can't make the new file: s/annex/0002-")
    expect process.stdout().ends_with("\n2: ok\n3: ok sku-0001 99\n")
    expect Catalog.load("s").files.size == 1
  })
}

test "a job is refused even if there's no room for a catalog" with scenarios {
  with_store(() => {
    add_stock(100)
    expect run_command("split s").exit_code == 0
    if each(true, false) { Catalog { ..Catalog.load("s"), place: none }.save("s") }
    limit_file_size(0)
    run = run_command("run s", input: "split\njoin a\nwait\nget sku-0001\n")
    expect run.exit_code == 1 and run.stdout.count("s/catalog: it's too large\n") == 2
    expect run.stdout.ends_with("3: ok\n4: ok sku-0001 100\n") and page_files().size == 2
  })
}

test "a split of a file that's missing or damaged exits with 2" with scenarios {
  with_annex(() => {
    expect run_linked("split s --to annex").exit_code == 0
    if each(true, false) { io.rename("big", "away") } else { write_file(page_files()[0], "junk") }
    expect is_failure(run_linked("split s --at sku-0090"), "s/annex/0002-")
  })
}

test "a store and its copy each have their own spare on a disk that they share" with scenarios {
  with_annex(() => {
    expect run_linked("run s --to annex", "split at sku-0090\njoin a\n").exit_code == 0
    copy_folder("s", "t")
    expect run_linked("split s --at sku-0090 --to annex").exit_code == 0
    before = files_outside("t")
    expect run_linked("split t --at sku-0090 --to annex").exit_code == 0
    expect io.list_names("big").size == 4
    expect run_linked("join t a").exit_code == 0 and files_outside("t") == before
  })
}

test "automatic jobs that take over ten minutes to fail hold up neither wait nor the exit"
    with scenarios {
  input = each("", "wait\n")

  // If the input's end came later than its last line, a retry could rightly start in between.
  if input != "" { sim.set_max_delay(0ms) }

  with_store(() => {
    add_stock(6000)
    expect run_command("split s").exit_code == 0
    limit_file_size(22 * 1024)
    scenarios.set_disk_fault(:slow(25s))
    process = start_command("run s --max-size 20K --step 1")
    process.type_text(input)
    process.close_input()
    wait(11m)
    expect not process.stdout().contains("auto: refused: ")
    expect process.wait_for_exit(5h) == 1
    expect process.stdout().count("auto: refused: ") == 2
    expect process.stdout().ends_with("1: ok\n") == (input != "")
  })
}

test "readers answer beside an open run, with every edit that it has confirmed" with scenarios {
  with_store(() => {
    process = start_command("run s")
    process.type_text("set masa 10\nsell masa 3\n")
    expect becomes_true(1s, () => process.stdout().ends_with("2: ok masa 7\n"))
    expect run_command("get s masa") == CommandResult { stdout: "7\n" }
    expect run_command("list s") == CommandResult { stdout: "masa 7\n" }
    expect run_command("check s") == CommandResult { stdout: "ok: 1 item in 1 file\n" }
  })
}

fn first_file_size() -> Int { io.read("s/0001.pages").size }

test "no job waits for a reader, and an idle run or the next one finishes what that delayed"
    with scenarios {
  with_store(() => {
    add_stock(2000)
    expect run_command("split s --at sku-1900").exit_code == 0
    size = first_file_size()
    reader = Store.open("s", :reading)
    process = start_command("run s")
    process.type_text("split at sku-0200\njoin sku-1900\nwait\n")
    expect becomes_true(10s, () => process.stdout().ends_with("3: ok\n"))
    stays_open = each(true, false)
    if not stays_open {
      process.close_input()
      expect process.wait_for_exit(1s) == 0
    }

    wait(5s)
    expect page_files().size == 3 and first_file_size() >= size
    _ = take reader
    if stays_open { wait(5s) } else { expect run_command("run s") == CommandResult {} }
    expect page_files() == ["s/0001.pages", "s/0003.pages"] and 4 * first_file_size() < size
  })
}

test "a backup is a store of its own, and isn't made over another" with scenarios {
  with_store(() => {
    input = "set arroz 5\nset masa 10\nset sal 4\nset frijol 0\nsplit at masa\nwait\nsell masa 3\n"
    expect run_command("run s", input: input).exit_code == 0
    expect run_command("backup s night") == CommandResult { stdout: "ok: 4 items in 2 files\n" }
    expect run_command("run night", input: "sell masa 7\nremove arroz\n")
      == CommandResult { stdout: "1: ok masa 0\n2: ok arroz none\n" }

    before = all_files()
    for taken in ["night", "s", "s/catalog"] {
      expect is_failure(run_command("backup s {taken}"), taken)
    }

    expect all_files() == before
    expect run_command("list night").stdout == "frijol 0\nmasa 0\nsal 4\n"
    expect run_command("list s").stdout == "arroz 5\nfrijol 0\nmasa 7\nsal 4\n"

    write_file("s/catalog", "this is no catalog\n")
    expect is_failure(run_command("backup s noon"), "damaged") and not io.exists("noon")
  })
}

test "a backup's files are in its folder, packed, and have their numbers and permissions"
    with scenarios {
  with_annex(() => {
    expect run_linked("run s --to annex", "split\nsplit at z\n").exit_code == 0
    expect run_linked("run s", "sell sku-0001 1\nsell sku-0099 1\n").exit_code == 0
    catalog = Catalog.load("s")
    modes = [0o600, 0o664, 0o640, 0o660]
    for index, name in [catalog.name(1), catalog.name(2), catalog.name(3), "catalog"] {
      file_details.chmod(system.any_path("s/{name}"), modes[index])
    }

    if each(true, false) {
      for name in ["0001.pages", "catalog"] { io.rename("s/{name}", "big/{name}") }
      file_details.make_symlink("../big/0001.pages", "s/0001.pages")
      file_details.make_symlink("../big/catalog", "s/catalog")
    }

    file_details.chmod("s", each(0o755, 0o555))
    expect run_linked("backup s night") == run_linked("check s")
    names = io.list_names("night")
    expect names == ["0001.pages", "0002.pages", "0003.pages", "catalog"]
    for index, name in names {
      expect file_details.metadata("night/{name}", follow: false)?.mode == modes[index]
      expect name == "catalog" or io.read("night/{name}").size == catalog.size(index + 1)
    }

    io.rename("night", "restored")
    expect run_command("list restored") == run_linked("list s")
    expect Catalog.load("restored").recent_edits(2) == catalog.recent_edits(2)
    before = files_outside("restored")
    expect run_command("run restored", input: "sell sku-0099 1\njoin a\n").exit_code == 0
    expect files_outside("restored") == before
  })
}

test "a backup that meets damage or lacks room removes what it wrote" with scenarios {
  with_store(() => {
    add_stock(200)
    expect run_command("split s").exit_code == 0
    was_there = each(true, false)
    if was_there { io.make_folders("night") }

    catalog = Catalog.load("s")
    size = catalog.size(1) + catalog.size(2)
    room = each(none, some(0), some(size - 1), some(size))
    if room is some(bytes) { leave_room(bytes) } else { write_file("s/0002.pages", "junk") }
    expect is_failure(run_command("backup s night"), if room is none { "damaged" } else { "full" })
    expect if was_there { io.list_names("night").is_empty() } else { not io.exists("night") }
  })
}

test "whatever fails, a backup is whole or can't be read, and it's whole if it said so"
    with scenarios {
  with_store(() => {
    add_stock(200)
    expect run_command("split s").exit_code == 0
    result = simulate(() => run_command("backup s night"))
    for is_after_power_loss in [false, true] {
      if is_after_power_loss { power_loss() }
      if result.stdout != "" or io.exists("night/catalog") {
        expect run_command("list night") == run_command("list s")
      } else {
        for command in ["list night", "get night sku-0001", "check night", "run night"] {
          expect is_failure(run_command(command), "night")
        }
      }
    }
  })
}

test "of two backups into one folder at once, one succeeds and the other leaves it whole"
    with scenarios {
  with_store(() => {
    add_stock(100)
    expect run_command("init t") == CommandResult {}
    check_concurrent("backup s night", "backup t night", reads: ["list night"], busy: ["busy"])
  })
}

test "wherever a reader pauses for a whole run, it shows the stock from before or after that"
    with scenarios {
  set_time_limit(120s)
  with_store(() => {
    _ = run_command("run s", input: "set masa 10\nset sal 10\nsplit at n\n")
    sales = "sell masa 1\nsell sal 1\n"
    check_concurrent(
      each("list s", "check s", "backup s night"),
      "run s --batch 1",
      reads: ["list s"],
      second_input: "{sales}join a\nwait\n{sales}split at o\nwait\n{sales}",
    )
  })
}

test "whatever fails during a job, each transfer is whole or isn't made, and none is repeated"
    with scenarios {
  set_time_limit(120s)
  with_store(() => {
    add_stock(200)
    expect run_command("split s --at sku-0120").exit_code == 0
    pairs = [(110, 190), (191, 20), (21, 111), (130, 199), (119, 120)]
    transfers = pairs.map(((from, to)) => Withdrawal { from, to })
    expect_confirmed_edits_kept("--step 1", [each("split at sku-0030", "join a")], transfers)
  })
}

test "a transfer that meets a damaged file, or lacks room in one, changes neither item"
    with scenarios {
  with_store(() => {
    add_stock(200)
    expect run_command("split s --at sku-0010").exit_code == 0
    sound = io.read("s/0002.pages")
    if each(true, false) { write_file("s/0002.pages", "junk") } else { limit_file_size(sound.size) }

    (from, to) = each((0, 199), (199, 0))
    run = run_command("run s", input: "transfer {sku(from)} {sku(to)} 1\n")
    write_file("s/0002.pages", sound)
    expect is_failure(run, "s/0002.pages")
    expect run_command("list s").stdout == items_after(200, [])
  })
}

test "a reader or another run sees both halves of a transfer, or neither" with scenarios {
  with_store(() => {
    _ = run_command("run s", input: "set masa 10\nset sal 10\nsplit at n\n")
    check_concurrent(
      each("list s", "backup s night", "run s"),
      "run s",
      reads: ["list s", "list night"],
      first_input: "transfer masa sal 6\n",
      second_input: "transfer masa sal 7\n",
    )
  })
}

test "a run whose store is restored beside it stops, and harms neither store" with scenarios {
  with_store(() => {
    add_stock(2000)
    expect run_command("backup s night").exit_code == 0
    process = start_command("run s")
    process.type_text("sell sku-0001 1\n")
    expect becomes_true(1s, () => process.stdout() == "1: ok sku-0001 99\n")

    io.rename("s", "broken")
    copy_folder("night", "s")
    before = all_files()
    process.type_text("sell sku-0001 1\nsell sku-1000 1\nsell sku-1999 1\n")
    process.close_input()
    expect process.wait_for_exit(1m) == 2 and process.stderr().contains("was moved or replaced")
    expect process.stdout() == "1: ok sku-0001 99\n" and all_files() == before
    expect run_command("get broken sku-0001").stdout == "99\n"
    expect run_command("list s") == run_command("list night")
  })
}

fn files_in(folder: Str) -> List<(Text, List<u8>?)> {
  all_files().filter(((path, _)) => path.starts_with("{folder}/"))
}

// What takes the place of the store s, once that has been moved to the folder aside.
type Successor = nothing | empty_folder | backup | link_to_it

fn move_store_aside(successor: Successor) {
  io.rename("s", "aside", durable: false)
  match successor {
    :nothing => {}
    :empty_folder => io.make_folders("s", durable: false)
    :backup => io.rename("night", "s", durable: false)
    :link_to_it => file_details.make_symlink("aside", "s")
  }
}

test "whatever a run is doing when its folder is moved, it stops and changes no other store"
    with scenarios {
  sim.set_max_delay(0ms)
  with_annex(() => {
    expect run_linked("split s --at sku-0050").exit_code == 0
    expect run_linked("backup s night").exit_code == 0
    sold = [60, 10, 99, 40]
    job = each("split at sku-0020", "join a")
    process = start_command("STOCK_DISKS=big run s --batch 1 --step 1 --to annex")
    wait(1s)

    // Each sync takes a second, so the folder is moved during each of them in turn.
    scenarios.set_disk_fault(:slow(1s))
    process.type_text(lines([job] + sold.map(number => "sell {sku(number)} 1") + ["wait"]))
    syncs = each(0..=45)
    wait(1s * syncs + 500ms)
    expect process.stdout().ends_with("6: ok\n") or syncs < 45
    move_store_aside(each(Successor.all))
    (confirmed, in_its_place) = (process.stdout(), files_in("s"))

    process.type_text("sell sku-0001 1\n")
    expect process.wait_for_exit(1m) == 2 and process.stderr().contains("was moved or replaced")
    is_unchanged = files_in("s") == in_its_place
    expect is_unchanged and process.stdout() == confirmed

    items = run_linked("list aside").stdout
    kept = items.count(" 99\n")
    expect kept >= confirmed.count(" 99\n") and run_linked("check aside").exit_code == 0
    expect items == items_after(100, sales_of(sold[..kept]))
  })
}

test "an editor whose folder is moved while it waits for its lock changes nothing" with scenarios {
  with_store(() => {
    add_stock(100)
    expect run_command("backup s night").exit_code == 0
    lock = io.lock("s/")
    process = start_command(each("run s", "split s", "join s a", "adopt s", "init s"))
    wait(1s)
    move_store_aside(each(Successor.all))
    before = all_files()
    _ = take lock
    expect process.wait_for_exit(1m) == 2 and process.stderr().contains("was moved or replaced")
    expect process.stdout() == "" and all_files() == before
  })
}

test "a run stops if a backup is restored into its own folder" with scenarios {
  with_store(() => {
    add_stock(100)
    expect run_command("backup s night").exit_code == 0
    process = start_command("run s")
    process.type_text("sell sku-0001 1\n")
    expect becomes_true(1s, () => process.stdout() == "1: ok sku-0001 99\n")

    if each(true, false) {
      for name in io.list_names("s") { io.remove("s/{name}") }
    }

    for name in io.list_names("night") { write_file("s/{name}", io.read("night/{name}")) }
    before = all_files()
    process.type_text(each("sell sku-0001 1\n", "get sku-0001\n", "split\n"))
    expect process.wait_for_exit(1m) == 2 and process.stderr().contains("was moved or replaced")
    expect process.stdout() == "1: ok sku-0001 99\n" and all_files() == before
  })
}

fn swap_files(first: Path, second: Path) {
  io.rename(first, "x")
  io.rename(second, first)
  io.rename("x", second)
}

test "a run reports two files whose names were swapped, and leaves both as they were"
    with scenarios {
  with_store(() => {
    add_stock(2000)
    expect run_command("split s --at sku-1990").exit_code == 0
    swap_files("s/0001.pages", "s/0002.pages")
    before = files_in("s")
    expect is_failure(run_command("run s", input: "get sku-1999\n"), "damaged")
    is_unchanged = files_in("s") == before
    expect is_unchanged

    swap_files("s/0001.pages", "s/0002.pages")
    expect run_command("check s") == CommandResult { stdout: "ok: 2,000 items in 2 files\n" }
  })
}

// Gives the store a file of each kind: a tall tree, a short one, two single pages, one that was
// emptied, one that was never used, and what a stopped split left. Returns their paths.
fn add_each_kind_of_file() -> List<Path> {
  add_stock(1500)
  splits = [1300, 1470, 1480, 1490, 1500].map(number => "split at {sku(number)}")
  removals = List.filled_by(10, index => "remove {sku(1490 + index)}")
  expect run_command("run s", input: lines(splits + ["wait"] + removals)).exit_code == 0

  var store = Store.open("s", :editing)
  store.start_split(sku(500))
  expect store.step(5) is none
  store.catalog.files.keys().sorted().map(file => store.catalog.path("s", file))
}

// Runs an editor for each range, and expects that none changes or removes these files.
fn expect_left_alone(paths: [Path]) {
  before = paths.map(path => io.read(path))
  for number in [0, 1300, 1470, 1480, 1490, 1500] {
    key = sku(number)
    catalog = Catalog.load("s")
    name = catalog.path("s", catalog.ownership.owner(key)).display()
    if not paths.any(path => path.display() == name) { continue }

    for request in ["get {key}", "set {key} 1", "split at {key}x", "join {key}"] {
      result = run_command("run s", input: "{request}\n")
      is_unchanged = paths.map(path => read_file_bytes(path.display()) else []) == before
      expect is_unchanged and result.exit_code == 2 and result.stderr.contains("is damaged")
    }
  }
}

test "whichever file a file of stock is mistaken for, no editor changes it" with scenarios {
  with_store(() => {
    paths = add_each_kind_of_file()
    stock = each(0..4)
    other = each(stock + 1..paths.size)
    swap_files(paths[stock], paths[other])
    expect_left_alone([paths[stock], paths[other]])

    swap_files(paths[stock], paths[other])
    expect run_command("check s") == CommandResult { stdout: "ok: 1,490 items in 6 files\n" }
  })
}

test "whichever file of stock another store's file replaces, no editor changes that"
    with scenarios {
  with_store(() => {
    path = add_each_kind_of_file()[each(0..4)]
    expect run_command("init t --page-size 1024") == CommandResult {}
    _ = run_command("run t", input: lines(List.filled_by(3000, number => "set {sku(number)} 7")))
    io.rename("t/0001.pages", path)
    expect_left_alone([path])
  })
}

test "a copy that's made around the original's other disk is refused until it's adopted"
    with scenarios {
  with_store(() => {
    add_stock(200)
    (target, trial): (Path, Path) = each(("/here/big/s/data", "big/s"), ("/here/big", "big"))
    io.make_folders(target)
    file_details.make_symlink(target, "s/annex")
    expect run_linked("split s --to annex").exit_code == 0
    copy_folder("s", trial)

    expect is_displaced(run_linked("join {trial} sku-0001"))
    expect is_displaced(run_linked("run {trial} --batch 1", "sell sku-0199 1\n".repeat(3)))
    expect run_linked("check s") == CommandResult { stdout: "ok: 200 items in 2 files\n" }

    expect run_linked("adopt {trial}").exit_code == 0
    expect run_linked("run {trial}", "sell sku-0199 1\n").stdout == "1: ok sku-0199 99\n"
  })
}

test "whichever name is a link, and wherever that leads, a copy leaves the original's files alone"
    with scenarios {
  with_store(() => {
    add_stock(100)
    io.make_folders("s/shelf")
    expect run_command("split s --at sku-0090 --to shelf").exit_code == 0
    entries = io.walk("s", _ => true)
    entry = entries[each(0..entries.size)]

    // The link leads beside the copy, into its folder, or further down.
    io.make_folders("big/inner")
    target = each("big/moved", "big/inner/moved")
    start = each("/here/", "../".repeat(1 + entry.name.count("/")))
    io.rename(entry.path, system.any_path(target))
    file_details.make_symlink(system.any_path("{start}{target}"), entry.path)
    originals = all_files()
    trial: Path = each("big", "big/inner", "big/trial")
    copy_folder("s", trial)

    _ = run_linked("run {trial}", "sell sku-0001 1\nsell sku-0095 1\nsplit at sku-0097\njoin a\n")
    is_unchanged = originals.all(((path, bytes)) => read_file_bytes(path) == bytes)
    expect is_unchanged
  })
}

fn damage_page(path: Str, number: Int) {
  var bytes = read_file_bytes(path) else panic("the file is there")
  bytes[1024 * number + 10] ^= 1
  write_file(path, bytes)
}

test "an automatic split that meets a damaged page is put off, and a sound item is sold"
    with scenarios {
  with_store(() => {
    add_stock(2000)
    damage_page("s/0001.pages", 30)
    for (cut, left) in [(1000, 99), (999, 98)] {
      stdout = lines([
        "auto: started split 0001.pages at {sku(cut)} into 0002.pages",
        "auto: refused: \"s/0001.pages\" is damaged: page 30 has the wrong checksum",
        "1: ok",
        "2: ok sku-0001 {left}",
      ])
      run = run_command("run s --max-size 20K", input: "wait\nsell sku-0001 1\n")
      expect run == CommandResult { exit_code: 1, stdout } and page_files().size == 1
    }

    expect run_command("split s").exit_code == 2
  })
}

test "an automatic split of a file on a missing disk is tried again after ten minutes"
    with scenarios {
  with_annex(() => {
    expect run_linked("split s --at sku-0010 --to annex").exit_code == 0
    io.rename("big", "away")
    process = start_command("STOCK_DISKS=big run s --max-size 2K")
    process.type_text("wait\nsell sku-0001 1\n")
    stdout = lines([
      "auto: refused: \"s/{Catalog.load("s").name(2)}\": no such file or folder",
      "1: ok",
      "2: ok sku-0001 99",
    ])
    expect becomes_true(5s, () => process.stdout() == stdout)

    io.rename("away", "big")
    wait(590s)
    expect process.stdout() == stdout
    wait(20s)
    process.close_input()
    expect process.stdout().contains("auto: ok split") and process.wait_for_exit(5s) == 1
  })
}

test "a damaged file is a refusal for an automatic join, and a failure for any request"
    with scenarios {
  scenarios.run(main, autostart: false, () => {
    expect run_command("init shop") == CommandResult {}
    input = "set arroz 5\nset masa 10\nset sal 4\nsplit at masa\nwait\n"
    expect run_command("run shop", input: input).exit_code == 0
    write_file("shop/0002.pages", "this is no stock\n")

    refusal = "auto: refused: \"shop/0002.pages\" is damaged: it's cut short\n"
    expect run_command("run shop --max-size 1M", input: "wait\nsell arroz 1\n")
      == CommandResult { exit_code: 1, stdout: "{refusal}1: ok\n2: ok arroz 4\n" }
    expect run_command("run shop --max-size 1M", input: "wait\ntransfer arroz frijol 3\nwait\n")
      == CommandResult { exit_code: 1, stdout: "{refusal}1: ok\n2: ok arroz 1 frijol 3\n3: ok\n" }

    expect is_failure(run_command("run shop", input: "sell sal 1\n"), "damaged")
    expect is_failure(run_command("join shop masa"), "damaged")
    expect run_command("run shop", input: "get arroz\nget frijol\n")
      == CommandResult { stdout: "1: ok arroz 1\n2: ok frijol 3\n" }
    expect is_failure(run_command("check shop"), "0002.pages")
  })
}

// Sells one of each item that can be read beside automatic jobs, and expects each sale to be made.
fn expect_sound_items_sold(count: Size, options: Str) {
  var reader = Store.open("s", :reading), sound = List<(Text, Int)>()
  for number in 0..count by 13 {
    held = reader.get(sku(number)) catch _ { continue }
    if held is some(quantity) { sound.push((sku(number), quantity)) }
  }

  _ = take reader
  sales = sound.map(((key, _)) => "sell {key} 1")
  run = run_command("run s {options}", input: lines(sales + ["wait"] + sales))
  replies = run.stdout.lines().filter(reply => reply.contains(": ok sku-"))
  expected = [1, 2].flat_map(sold => sound.map(((key, held)) => "ok {key} {held - sold}"))
  expect replies.map(reply => copy reply.cut(':').1?.trim() else "") == expected
  expect run.exit_code == Int(run.stdout.contains("auto: refused: "))
  expect Catalog.load("s").files.size == current_layout().size
}

test "whichever page is damaged or file is missing, no automatic job stops a sound item's sale"
    with scenarios {
  with_store(() => {
    add_stock(500)
    expect run_command("split s --at {each("sku-0150", "sku-0350")}").exit_code == 0

    // This puts a low page at the end of its file, where shrinking meets it.
    expect run_command("run s", input: "sell sku-0001 1\n").exit_code == 0
    path = page_files()[each(0, 1)]
    page_count = io.read(system.any_path(path)).size / 1024
    page = each(0..=page_count)
    if page < page_count { damage_page(path, page) } else { scenarios.remove_file(path) }

    jobs = each("--max-size 5K", "--max-size 1M --quiet-traffic 1000000")
    for _ in 0..2 { expect_sound_items_sold(500, "{jobs} --batch 4 --step 1") }
  })
}

test "an edit isn't stopped by a damaged page that it brings to an automatic split's cut"
    with scenarios {
  sim.set_max_delay(0ms)  // The split starts after the first batch, and the second has the edits.
  with_store(() => {
    add_stock(2000)
    position = io.read("s/0001.pages").find_bytes(sku(989)) else panic("it's in stock")
    damage_page("s/0001.pages", position / 1024)

    // These are all the items between that page and the cut.
    removals = List.filled_by(10, index => "remove {sku(990 + index)}")
    input = lines(List.filled(50, "get a") + removals + ["sell sku-1999 1"])
    run = run_command("run s --max-size 30K --batch 50 --step 1", input: input)
    expect run.stdout.contains("auto: started split 0001.pages at sku-1000 ")
    expect run.stdout.contains("61: ok sku-1999 99\n") and run.exit_code == 1
    expect run.stdout.ends_with("has the wrong checksum\n") and page_files().size == 1
  })
}

test "trouble in shrinking ends a later run just if the job that left it to do was asked for"
    with scenarios {
  with_store(() => {
    add_stock(2000)
    expect run_command("run s", input: "sell sku-0001 1\n").exit_code == 0
    reader = Store.open("s", :reading)
    was_asked_for = each(true, false)
    expect run_command(if was_asked_for { "split s" } else { "run s --max-size 30K" }).exit_code
      == 0
    _ = take reader

    if each(true, false) { io.remove("s/0001.pages") } else { write_file("s/0001.pages", "junk") }
    run = run_command("run s", input: "wait\nsell sku-1999 1\n")
    if was_asked_for {
      expect is_failure(run, "s/0001.pages")
    } else {
      expect run.exit_code == 0 and run.stdout == "1: ok\n2: ok sku-1999 99\n"
      expect run.stderr.contains("s/0001.pages")
    }
  })
}

test "an automatic split that meets damage only after its switch is done, and the run goes on"
    with scenarios {
  with_store(() => {
    add_stock(2000)
    expect run_command("run s", input: "sell sku-0001 1\n").exit_code == 0

    // That sale has put the first leaf near the end of the file, where shrinking meets it.
    leaf = io.read("s/0001.pages").chunks(1024).list().find_last_where(page => page.le16(0) == 0)
    damage_page("s/0001.pages", leaf else panic("it has leaves"))

    run = run_command("run s --max-size 30K", input: "wait\nsell sku-0100 1\n")
    expect run.exit_code == 0 and run.stdout.contains("auto: ok split")
    expect run.stdout.ends_with("1: ok\n2: ok sku-0100 99\n")
    expect run.stderr.contains("\"s/0001.pages\" is damaged: ")
  })
}

test "whatever fails during an automatic job, every confirmed edit is kept" with scenarios {
  set_time_limit(120s)
  with_store(() => {
    add_stock(200)
    expect run_command("split s --at sku-0020").exit_code == 0
    limits = each("--max-size 3K", "--max-size 1M --quiet-traffic 1000000")
    expect_confirmed_edits_kept("--step 1 {limits}", [], sales_of([110, 10, 111, 190, 99, 11]))
  })
}

test "a split that lacked the room which a reader kept is made once that reader has ended"
    with scenarios {
  with_store(() => {
    add_stock(6000)
    leave_room(140 * 1024)
    reader = Store.open("s", :reading)
    sales = List.filled_by(200, index => "sell {sku(30 * index)} 1")
    expect run_command("run s --batch 5", input: lines(sales)).exit_code == 0
    refused = run_command("split s")
    expect refused.exit_code == 1 and refused.stdout.ends_with("the disk is full\n")

    _ = take reader
    expect run_command("run s", input: "sell sku-0001 1\n").exit_code == 0
    split = run_command("split s")
    expect split.exit_code == 0
      and split.stdout.lines() is [_, reply]
      and reply.starts_with("1: ok ")
    expect run_command("check s") == CommandResult { stdout: "ok: 6,000 items in 2 files\n" }
  })
}
