// What a transfer takes from one item is just what it gives to the other.
import io
import server/scenarios { CommandResult, check_concurrent, run_command, write_file }
import ../catalog { Catalog }
import ../main { with_machine }
import ./helpers {
  Withdrawal, add_stock, expect_confirmed_edits_kept, is_failure, items_after, limit_file_size,
  lines, sku, with_store,
}

with scenarios

// Runs each request, and expects its reply.
fn expect_replies(exit_code: u8, exchanges: [(Text, Text)]) {
  input = lines(exchanges.map(((request, _)) => copy request))
  stdout = lines(List.filled_by(exchanges.size, index => "{index + 1}: {exchanges[index].1}"))
  expect run_command("run s", input: input) == CommandResult { exit_code, stdout }
}

test "a transfer is made or refused as one edit, within a file or between two" {
  with_machine(() => {
    expect run_command("init s") == CommandResult {}
    ranges = [
      "ok",
      "  FROM     BELOW  FILE        ITEMS     SIZE  TRAFFIC",
      "  (start)  (end)  0001.pages      3  4.0 KiB        6",
    ]
    expect_replies(0, [
      ("set bodega/masa 10", "ok bodega/masa 10"),
      ("set tienda/masa 1", "ok tienda/masa 1"),
      ("transfer bodega/masa tienda/masa 4", "ok bodega/masa 6 tienda/masa 5"),
      ("transfer bodega/masa centro/masa 6", "ok bodega/masa 0 centro/masa 6"),
      ("get bodega/masa", "ok bodega/masa 0"),
      ("ranges", ranges.join("\n")),
    ])
    expect_replies(1, [
      ("transfer tienda/masa centro/masa 6", "refused: only 5 in stock"),
      ("transfer sur/masa centro/masa 1", "refused: no such item"),
      ("transfer tienda/masa tienda/masa 2", "refused: the two keys are the same"),
      ("transfer sur/masa sur/masa 1", "refused: the two keys are the same"),
    ])
    expect_replies(1, [
      ("transfer tienda/masa 2", "refused: not a request"),
      ("transfer tienda/masa centro/masa 1 2", "refused: not a request"),
      (
        "transfer tienda/masa tienda/masa -1",
        "refused: a quantity is a whole number from 0 to 9223372036854775807",
      ),
      (
        "transfer sur/masa {"x".repeat(256)} 1",
        "refused: a key is one printable word of at most 255 bytes",
      ),
      ("transfer bodega/masa norte/masa 0", "ok bodega/masa 0 norte/masa 0"),
    ])

    input = "split at tienda\nwait\ntransfer tienda/masa bodega/masa 5\nsell bodega/masa 2\n"
    title = "split 0001.pages at tienda into 0002.pages"
    stdout = lines([
      "1: started {title}",
      "1: ok {title}: copied 0 pages, 0 went stale, edits waited 0 times",
      "2: ok",
      "3: ok tienda/masa 0 bodega/masa 5",
      "4: ok bodega/masa 3",
    ])
    expect run_command("run s", input: input) == CommandResult { stdout }
    expect run_command("list s")
      == CommandResult { stdout: "bodega/masa 3\ncentro/masa 6\nnorte/masa 0\ntienda/masa 0\n" }
  })
}

test "a transfer that either item refuses changes neither, and isn't traffic" {
  with_store(() => {
    most = Int.max_value()
    _ = run_command("run s", input: "set a 3\nset z {most - 1}\nsplit at m\n")
    before = (Catalog.load("s").recent_edits(1), Catalog.load("s").recent_edits(2))
    expect_replies(1, [
      ("transfer a z 2", "refused: the quantity would be too large"),
      ("transfer a z 4", "refused: only 3 in stock"),
      ("transfer a new 4", "refused: only 3 in stock"),
      ("transfer unknown new 0", "refused: no such item"),
      ("transfer a z 1", "ok a 2 z {most}"),
    ])

    expect run_command("list s").stdout == "a 2\nz {most}\n"
    catalog = Catalog.load("s")
    expect (catalog.recent_edits(1), catalog.recent_edits(2)) == (before.0 + 1, before.1 + 1)
  })
}

test "a transfer is slowed during a join just if either of its items is in the file that's copied" {
  with_store(() => {
    add_stock(1000)
    expect run_command("split s --at sku-0600").exit_code == 0
    (from, to) = each((0, 200), (0, 600), (600, 0), (600, 800))
    offsets = List.filled_by(400, number => number * 37 % 200)
    transfers = offsets.map(offset => "transfer {sku(from + offset)} {sku(to + offset)} 1")
    run = run_command("run s --batch 20 --step 2", input: "join a\n{lines(transfers)}")

    replies = run.stdout.lines()
    finished = replies.find_where(reply => reply.starts_with("1: ok join")) else panic("it ends")
    expect run.exit_code == 0 and 5 < finished < 300
    expect replies[finished].contains("waited 0 times") == (max(from, to) < 600)
    expect run_command("list s").stdout == lines(List.filled_by(1000, number => {
      change = Int(to <= number < to + 200) - Int(from <= number < from + 200)
      "{sku(number)} {100 + 2 * change}"
    }))
  })
}

test "whatever fails during a job, each transfer is whole or isn't made, and none is repeated" {
  set_time_limit(120s)
  with_store(() => {
    add_stock(200)
    expect run_command("split s --at sku-0120").exit_code == 0
    pairs = [(110, 190), (191, 20), (21, 111), (130, 199), (119, 120)]
    transfers = pairs.map(((from, to)) => Withdrawal { from, to })
    expect_confirmed_edits_kept("--step 1", [each("split at sku-0030", "join a")], transfers)
  })
}

test "a transfer that meets a damaged file, or lacks room in one, changes neither item" {
  with_store(() => {
    add_stock(200)
    expect run_command("split s --at sku-0010").exit_code == 0
    sound = io.read("s/0002.pages")
    if each(true, false) { write_file("s/0002.pages", "junk") } else { limit_file_size(sound.size) }

    (from, to) = each((0, 199), (199, 0))
    run = run_command("run s", input: "transfer {sku(from)} {sku(to)} 1\n")
    write_file("s/0002.pages", sound)
    expect is_failure(run, "s/0002.pages")
    expect run_command("list s").stdout == items_after(200, [])
  })
}

test "a reader or another run sees both halves of a transfer, or neither" {
  with_store(() => {
    _ = run_command("run s", input: "set masa 10\nset sal 10\nsplit at n\n")
    check_concurrent(
      each("list s", "backup s night", "run s"),
      "run s",
      reads: ["list s", "list night"],
      first_input: "transfer masa sal 6\n",
      second_input: "transfer masa sal 7\n",
    )
  })
}
