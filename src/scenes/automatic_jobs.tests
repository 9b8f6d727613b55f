// The splits and joins that a run starts because of --max-size.
import io
import sim
import system
import server/scenarios {
  CommandResult, becomes_true, run_command, start_command, wait, write_file,
}
import ../catalog { Catalog }
import ../main { with_machine }
import ../store { Store }
import ./helpers {
  add_stock, current_layout, damage_page, expect_confirmed_edits_kept, is_failure, leave_room,
  limit_file_size, lines, page_files, run_linked, sales_of, sku, with_annex, with_store,
}

with scenarios

// ---- When they start, and that they lose no edit

test "a run splits files as they grow, and joins them again once they're quiet" {
  with_store(() => {
    process = start_command("run s --max-size 8K")
    process.type_text(lines(List.filled_by(1000, number => "set {sku(number)} 100")))
    wait(1m)
    grown = current_layout().size
    expect grown >= 4 and process.stdout().count("auto: ok split") == grown - 1

    // Each file keeps an item, and with it a page that remembers these edits.
    removed = List.filled_by(1000, number => number).filter(number => number % 50 != 0)
    process.type_text(lines(removed.map(number => "remove {sku(number)}")))
    wait(1m)
    expect current_layout().size == grown

    wait(1h)
    process.close_input()
    expect process.wait_for_exit(1m) == 0
    expect process.stdout().count("auto: ok join") == grown - 1 and page_files().size == 1
    expect run_command("list s").stdout
      == lines(List.filled_by(20, index => "{sku(50 * index)} 100"))
  })
}

test "a run that empties a file which was too large refuses nothing" {
  sim.set_max_delay(0ms)  // The input is there for the first round, as a file's is.
  with_store(() => {
    add_stock(200)
    input = lines(List.filled_by(200, number => "remove {sku(number)}"))
    run = run_command("run s --max-size 4K", input: input)
    expect run.stdout.lines().filter(reply => not reply.contains(": ok sku-")) == []
    expect run.exit_code == 0
  })
}

fn automatic_replies(run: CommandResult) -> List<Str> {
  run.stdout.lines().filter(reply => reply.starts_with("auto:"))
}

type Batch = removals | deliveries | sales

test "a run splits and joins by itself just as the stock after its edits calls for" {
  sim.set_max_delay(0ms)  // The edits are all in the first batch.
  with_store(() => {
    expect run_command("init t --page-size 1024") == CommandResult {}
    count = each(20, 300)
    for name in ["s", "t"] {
      stock = List.filled_by(count, number => "set {sku(number)} 100")
      _ = run_command("run {name}", input: lines(stock + ["split at sku-0010"]))
    }

    // This batch may leave a file small, or make one large or busy.
    edits = lines(match each(Batch.all) {
      :removals => List.filled_by(count - each(0, 15), number => "remove {sku(count - 1 - number)}")
      :deliveries => List.filled_by(each(5, 70, 400), number => "set {sku(number)} 1")
      :sales => List.filled(each(5, 100), "sell {sku(0)} 1")
    })

    expect run_command("run t", input: edits).exit_code == 0
    afterward = run_command("run t --max-size 4K")
    together = run_command("run s --max-size 4K", input: edits)
    expect automatic_replies(together) == automatic_replies(afterward) and together.exit_code == 0
  })
}

test "whatever fails during an automatic job, every confirmed edit is kept" {
  set_time_limit(120s)
  with_store(() => {
    add_stock(200)
    expect run_command("split s --at sku-0020").exit_code == 0
    limits = each("--max-size 3K", "--max-size 1M --quiet-traffic 1000000")
    expect_confirmed_edits_kept("--step 1 {limits}", [], sales_of([110, 10, 111, 190, 99, 11]))
  })
}

// ---- One that lacks room is put off, and holds nothing up

test "an automatic job that failed holds up no line, no other job and no exit" {
  with_store(() => {
    add_stock(3000)
    _ = run_command("run s", input: "split at sku-1400\nsplit at sku-2900\n")
    limit_file_size(36 * 1024)
    started = Clock.now()
    run = run_command(
      "run s --max-size 10M --quiet-traffic 1000000",
      input: "wait\nsell sku-0001 1\n",
    )
    expect run.exit_code == 1 and Clock.now() - started < 1m
    expect run.stdout.count("auto: refused: ") == 1 and run.stdout.count("auto: ok join") == 1
    expect run.stdout.ends_with("1: ok\n2: ok sku-0001 99\n")
  })
}

test "an automatic job that failed is tried again after ten minutes, whatever the date does" {
  with_store(() => {
    add_stock(2000)
    leave_room(8 * 1024)
    process = start_command("run s --max-size 30K")
    expect becomes_true(5s, () => process.stdout().contains("auto: refused: "))
    leave_room(1 << 20)
    scenarios.move_clock(each(0s, 1h, -1h))

    wait(590s)
    process.type_text("sell sku-0001 1\nwait\n")
    expect becomes_true(5s, () => process.stdout().ends_with("1: ok sku-0001 99\n2: ok\n"))
    expect process.stdout().count("auto: started") == 1

    wait(20s)
    expect process.stdout().contains("auto: ok split")
    process.close_input()
    expect process.wait_for_exit(5s) == 1
  })
}

test "automatic jobs that take over ten minutes to fail hold up neither wait nor the exit" {
  input = each("", "wait\n")

  // If the input's end came later than its last line, a retry could rightly start in between.
  if input != "" { sim.set_max_delay(0ms) }

  with_store(() => {
    add_stock(6000)
    expect run_command("split s").exit_code == 0
    limit_file_size(22 * 1024)
    scenarios.set_disk_fault(:slow(25s))
    process = start_command("run s --max-size 20K --step 1")
    process.type_text(input)
    process.close_input()
    wait(11m)
    expect not process.stdout().contains("auto: refused: ")
    expect process.wait_for_exit(5h) == 1
    expect process.stdout().count("auto: refused: ") == 2
    expect process.stdout().ends_with("1: ok\n") == (input != "")
  })
}

// ---- One that meets damage or a missing file stops no sound item's sale

test "an automatic split that meets a damaged page is put off, and a sound item is sold" {
  with_store(() => {
    add_stock(2000)
    damage_page("s/0001.pages", 30)
    for (cut, left) in [(1000, 99), (999, 98)] {
      stdout = lines([
        "auto: started split 0001.pages at {sku(cut)} into 0002.pages",
        "auto: refused: \"s/0001.pages\" is damaged: page 30 has the wrong checksum",
        "1: ok",
        "2: ok sku-0001 {left}",
      ])
      run = run_command("run s --max-size 20K", input: "wait\nsell sku-0001 1\n")
      expect run == CommandResult { exit_code: 1, stdout } and page_files().size == 1
    }

    expect run_command("split s").exit_code == 2
  })
}

test "an automatic split of a file on a missing disk is tried again after ten minutes" {
  with_annex(() => {
    expect run_linked("split s --at sku-0010 --to annex").exit_code == 0
    io.rename("big", "away")
    process = start_command("STOCK_DISKS=big run s --max-size 2K")
    process.type_text("wait\nsell sku-0001 1\n")
    stdout = lines([
      "auto: refused: \"s/{Catalog.load("s").name(2)}\": no such file or folder",
      "1: ok",
      "2: ok sku-0001 99",
    ])
    expect becomes_true(5s, () => process.stdout() == stdout)

    io.rename("away", "big")
    wait(590s)
    expect process.stdout() == stdout
    wait(20s)
    process.close_input()
    expect process.stdout().contains("auto: ok split") and process.wait_for_exit(5s) == 1
  })
}

test "a damaged file is a refusal for an automatic join, and a failure for any request" {
  with_machine(() => {
    expect run_command("init shop") == CommandResult {}
    input = "set arroz 5\nset masa 10\nset sal 4\nsplit at masa\nwait\n"
    expect run_command("run shop", input: input).exit_code == 0
    write_file("shop/0002.pages", "this is no stock\n")

    refusal = "auto: refused: \"shop/0002.pages\" is damaged: it's cut short\n"
    expect run_command("run shop --max-size 1M", input: "wait\nsell arroz 1\n")
      == CommandResult { exit_code: 1, stdout: "{refusal}1: ok\n2: ok arroz 4\n" }
    expect run_command("run shop --max-size 1M", input: "wait\ntransfer arroz frijol 3\nwait\n")
      == CommandResult { exit_code: 1, stdout: "{refusal}1: ok\n2: ok arroz 1 frijol 3\n3: ok\n" }

    expect is_failure(run_command("run shop", input: "sell sal 1\n"), "damaged")
    expect is_failure(run_command("join shop masa"), "damaged")
    expect run_command("run shop", input: "get arroz\nget frijol\n")
      == CommandResult { stdout: "1: ok arroz 1\n2: ok frijol 3\n" }
    expect is_failure(run_command("check shop"), "0002.pages")
  })
}

// Sells one of each item that can be read beside automatic jobs, and expects each sale to be made.
fn expect_sound_items_sold(count: Size, options: Str) {
  var reader = Store.open("s", :reading), sound = List<(Text, Int)>()
  for number in 0..count by 13 {
    held = reader.get(sku(number)) catch _ { continue }
    if held is some(quantity) { sound.push((sku(number), quantity)) }
  }

  _ = take reader
  sales = sound.map(((key, _)) => "sell {key} 1")
  run = run_command("run s {options}", input: lines(sales + ["wait"] + sales))
  replies = run.stdout.lines().filter(reply => reply.contains(": ok sku-"))
  expected = [1, 2].flat_map(sold => sound.map(((key, held)) => "ok {key} {held - sold}"))
  expect replies.map(reply => copy reply.cut(':').1?.trim() else "") == expected
  expect run.exit_code == Int(run.stdout.contains("auto: refused: "))
  expect Catalog.load("s").files.size == current_layout().size
}

test "whichever page is damaged or file is missing, no automatic job stops a sound item's sale" {
  with_store(() => {
    add_stock(500)
    expect run_command("split s --at {each("sku-0150", "sku-0350")}").exit_code == 0

    // This puts a low page at the end of its file, where shrinking meets it.
    expect run_command("run s", input: "sell sku-0001 1\n").exit_code == 0
    path = page_files()[each(0, 1)]
    page_count = io.read(system.any_path(path)).size / 1024
    page = each(0..=page_count)
    if page < page_count { damage_page(path, page) } else { scenarios.remove_file(path) }

    jobs = each("--max-size 5K", "--max-size 1M --quiet-traffic 1000000")
    for _ in 0..2 { expect_sound_items_sold(500, "{jobs} --batch 4 --step 1") }
  })
}

test "an edit isn't stopped by a damaged page that it brings to an automatic split's cut" {
  sim.set_max_delay(0ms)  // The split starts after the first batch, and the second has the edits.
  with_store(() => {
    add_stock(2000)
    position = io.read("s/0001.pages").find_bytes(sku(989)) else panic("it's in stock")
    damage_page("s/0001.pages", position / 1024)

    // These are all the items between that page and the cut.
    removals = List.filled_by(10, index => "remove {sku(990 + index)}")
    input = lines(List.filled(50, "get a") + removals + ["sell sku-1999 1"])
    run = run_command("run s --max-size 30K --batch 50 --step 1", input: input)
    expect run.stdout.contains("auto: started split 0001.pages at sku-1000 ")
    expect run.stdout.contains("61: ok sku-1999 99\n") and run.exit_code == 1
    expect run.stdout.ends_with("has the wrong checksum\n") and page_files().size == 1
  })
}

test "an automatic split that meets damage only after its switch is done, and the run goes on" {
  with_store(() => {
    add_stock(2000)
    expect run_command("run s", input: "sell sku-0001 1\n").exit_code == 0

    // That sale has put the first leaf near the end of the file, where shrinking meets it.
    leaf = io.read("s/0001.pages").chunks(1024).list().find_last_where(page => page.le16(0) == 0)
    damage_page("s/0001.pages", leaf else panic("it has leaves"))

    run = run_command("run s --max-size 30K", input: "wait\nsell sku-0100 1\n")
    expect run.exit_code == 0 and run.stdout.contains("auto: ok split")
    expect run.stdout.ends_with("1: ok\n2: ok sku-0100 99\n")
    expect run.stderr.contains("\"s/0001.pages\" is damaged: ")
  })
}

test "trouble in shrinking ends a later run just if the job that left it to do was asked for" {
  with_store(() => {
    add_stock(2000)
    expect run_command("run s", input: "sell sku-0001 1\n").exit_code == 0
    reader = Store.open("s", :reading)
    was_asked_for = each(true, false)
    expect run_command(if was_asked_for { "split s" } else { "run s --max-size 30K" }).exit_code
      == 0
    _ = take reader

    if each(true, false) { io.remove("s/0001.pages") } else { write_file("s/0001.pages", "junk") }
    run = run_command("run s", input: "wait\nsell sku-1999 1\n")
    if was_asked_for {
      expect is_failure(run, "s/0001.pages")
    } else {
      expect run.exit_code == 0 and run.stdout == "1: ok\n2: ok sku-1999 99\n"
      expect run.stderr.contains("s/0001.pages")
    }
  })
}
