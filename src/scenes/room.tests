// A split or a join that lacks room never stops, loses or repeats a sale.
import file_details
import io
import sim
import server/scenarios { CommandResult, run_command, start_command, wait }
import ../catalog { Catalog }
import ../store { Store }
import ./helpers {
  add_stock, current_layout, is_failure, items_after, leave_room, limit_file_size, lines,
  page_files, room_left, sales_of, sku, with_annex, with_store,
}

with scenarios

test "a join that meets a file size limit is refused, and the sale after it is made" {
  with_store(() => {
    add_stock(2000)
    expect run_command("split s").exit_code == 0
    limit_file_size(28 * 1024)
    run = run_command("run s", input: "join sku-0001\nwait\nsell sku-0001 1\n")
    stdout = lines([
      "1: started join 0002.pages into 0001.pages",
      "1: refused: no room to join 0002.pages into 0001.pages: s/0001.pages: it's too large",
      "2: ok",
      "3: ok sku-0001 99",
    ])
    expect run == CommandResult { exit_code: 1, stdout }
  })
}

test "however little room a job has, its lack stops, loses and repeats no sale" {
  sim.set_max_delay(0ms)  // Each batch is whole, so that the sales alone always need the same room.
  with_store(() => {
    add_stock(1500)
    job = each("split at sku-0300", "join a")
    if job == "join a" { expect run_command("split s --at sku-0800").exit_code == 0 }
    before = current_layout()

    // The sales fit in the least of these, and the job fits beside them in the most.
    room = 1024 * (10 + 2 * each(0..=15))
    if each(true, false) {
      leave_room(room)
    } else {
      limit_file_size(io.read("s/0001.pages").size + room)
    }

    room_before = room_left()
    sold = List.filled_by(16, index => index * 677 % 1500)
    sales = sold.map(number => "sell {sku(number)} 1")
    run = run_command("run s --batch 2 --step {each(4, 100)}", input: lines([job] + sales))

    replies = run.stdout.lines().filter(reply => not reply.starts_with("1: "))
    made = sold[..replies.size]
    expect replies.join("\n")
      == List.filled_by(made.size, index => "{index + 2}: ok {sku(made[index])} 99").join("\n")
    expect run_command("list s").stdout == items_after(1500, sales_of(made))
    expect run_command("check s").exit_code == 0 and page_files().size == current_layout().size

    // A job that just fits may leave too little for a sale, which then fails in any run.
    if made.size < sold.size {
      expect run.stdout.contains("1: ok ") and run.exit_code == 2
      expect is_failure(run_command("run s --batch 2", input: lines(sales[made.size..])), "s/")
      return
    }

    is_refused = run.stdout.contains("1: refused: ")
    expect run.exit_code == Int(is_refused) and (current_layout() == before) == is_refused
    if is_refused {
      expect room < 40 * 1024 and room_left() >= room_before - 10 * 1024
    }
  })
}

test "the commands split and join exit with 1 if they lack room, and give it back" {
  with_store(() => {
    add_stock(2000)
    expect run_command("split s").exit_code == 0
    before = current_layout()
    leave_room(2048)
    run = run_command(each("split s", "join s a"))
    expect run.exit_code == 1 and run.stdout.ends_with(".pages: the disk is full\n")
    expect current_layout() == before and room_left() == 2048
  })
}

test "an edit that has no room even without the job ends the run, and isn't made" {
  with_store(() => {
    add_stock(2000)
    leave_room(1024)
    run = run_command("run s", input: "split\nsell sku-0001 1\nsell sku-1999 1\n")
    expect run.exit_code == 2 and run.stderr.contains("the disk is full")
    expect not run.stdout.contains("ok") and run_command("get s sku-0001").stdout == "100\n"
    expect page_files().size == 1
  })
}

test "a split that can't make its file is refused, and the run goes on" {
  with_annex(() => {
    process = start_command("STOCK_DISKS=big run s --to annex")
    wait(1s)
    match each(none, 0o555, 0) {
      some(mode) => file_details.chmod("big", mode)
      none => io.remove("big")
    }

    process.type_text("split\nwait\nsell sku-0001 1\n")
    process.close_input()
    expect process.wait_for_exit(1m) == 1
    expect process.stdout().starts_with("1: refused: can't make the new file: s/annex/0002-")
    expect process.stdout().ends_with("\n2: ok\n3: ok sku-0001 99\n")
    expect Catalog.load("s").files.size == 1
  })
}

test "a job is refused even if there's no room for a catalog" {
  with_store(() => {
    add_stock(100)
    expect run_command("split s").exit_code == 0
    if each(true, false) { Catalog { ..Catalog.load("s"), place: none }.save("s") }
    limit_file_size(0)
    run = run_command("run s", input: "split\njoin a\nwait\nget sku-0001\n")
    expect run.exit_code == 1 and run.stdout.count("s/catalog: it's too large\n") == 2
    expect run.stdout.ends_with("3: ok\n4: ok sku-0001 100\n") and page_files().size == 2
  })
}

test "a split that lacked the room which a reader kept is made once that reader has ended" {
  with_store(() => {
    add_stock(6000)
    leave_room(140 * 1024)
    reader = Store.open("s", :reading)
    sales = List.filled_by(200, index => "sell {sku(30 * index)} 1")
    expect run_command("run s --batch 5", input: lines(sales)).exit_code == 0
    refused = run_command("split s")
    expect refused.exit_code == 1 and refused.stdout.ends_with("the disk is full\n")

    _ = take reader
    expect run_command("run s", input: "sell sku-0001 1\n").exit_code == 0
    split = run_command("split s")
    expect split.exit_code == 0
      and split.stdout.lines() is [_, reply]
      and reply.starts_with("1: ok ")
    expect run_command("check s") == CommandResult { stdout: "ok: 6,000 items in 2 files\n" }
  })
}
