// An editor whose folder is moved or replaced under it stops, and changes no other store.
import file_details
import io
import sim
import server/scenarios { becomes_true, run_command, start_command, wait, write_file }
import ../samples { copy_folder }
import ./helpers {
  add_stock, all_files, files_in, items_after, lines, run_linked, sales_of, sku, with_annex,
  with_store,
}

with scenarios

test "a run whose store is restored beside it stops, and harms neither store" {
  with_store(() => {
    add_stock(2000)
    expect run_command("backup s night").exit_code == 0
    process = start_command("run s")
    process.type_text("sell sku-0001 1\n")
    expect becomes_true(1s, () => process.stdout() == "1: ok sku-0001 99\n")

    io.rename("s", "broken")
    copy_folder("night", "s")
    before = all_files()
    process.type_text("sell sku-0001 1\nsell sku-1000 1\nsell sku-1999 1\n")
    process.close_input()
    expect process.wait_for_exit(1m) == 2 and process.stderr().contains("was moved or replaced")
    expect process.stdout() == "1: ok sku-0001 99\n" and all_files() == before
    expect run_command("get broken sku-0001").stdout == "99\n"
    expect run_command("list s") == run_command("list night")
  })
}

test "a run stops if a backup is restored into its own folder" {
  with_store(() => {
    add_stock(100)
    expect run_command("backup s night").exit_code == 0
    process = start_command("run s")
    process.type_text("sell sku-0001 1\n")
    expect becomes_true(1s, () => process.stdout() == "1: ok sku-0001 99\n")

    if each(true, false) {
      for name in io.list_names("s") { io.remove("s/{name}") }
    }

    for name in io.list_names("night") { write_file("s/{name}", io.read("night/{name}")) }
    before = all_files()
    process.type_text(each("sell sku-0001 1\n", "get sku-0001\n", "split\n"))
    expect process.wait_for_exit(1m) == 2 and process.stderr().contains("was moved or replaced")
    expect process.stdout() == "1: ok sku-0001 99\n" and all_files() == before
  })
}

// What takes the place of the store s, once that has been moved to the folder aside.
type Successor = nothing | empty_folder | backup | link_to_it

fn move_store_aside(successor: Successor) {
  io.rename("s", "aside", durable: false)
  match successor {
    :nothing => {}
    :empty_folder => io.make_folders("s", durable: false)
    :backup => io.rename("night", "s", durable: false)
    :link_to_it => file_details.make_symlink("aside", "s")
  }
}

test "whatever a run is doing when its folder is moved, it stops and changes no other store" {
  sim.set_max_delay(0ms)
  with_annex(() => {
    expect run_linked("split s --at sku-0050").exit_code == 0
    expect run_linked("backup s night").exit_code == 0
    sold = [60, 10, 99, 40]
    job = each("split at sku-0020", "join a")
    process = start_command("STOCK_DISKS=big run s --batch 1 --step 1 --to annex")
    wait(1s)

    // Each sync takes a second, so the folder is moved during each of them in turn.
    scenarios.set_disk_fault(:slow(1s))
    process.type_text(lines([job] + sold.map(number => "sell {sku(number)} 1") + ["wait"]))
    syncs = each(0..=45)
    wait(1s * syncs + 500ms)
    expect process.stdout().ends_with("6: ok\n") or syncs < 45
    move_store_aside(each(Successor.all))
    (confirmed, in_its_place) = (process.stdout(), files_in("s"))

    process.type_text("sell sku-0001 1\n")
    expect process.wait_for_exit(1m) == 2 and process.stderr().contains("was moved or replaced")
    is_unchanged = files_in("s") == in_its_place
    expect is_unchanged and process.stdout() == confirmed

    items = run_linked("list aside").stdout
    kept = items.count(" 99\n")
    expect kept >= confirmed.count(" 99\n") and run_linked("check aside").exit_code == 0
    expect items == items_after(100, sales_of(sold[..kept]))
  })
}

test "an editor whose folder is moved while it waits for its lock changes nothing" {
  with_store(() => {
    add_stock(100)
    expect run_command("backup s night").exit_code == 0
    lock = io.lock("s/")
    process = start_command(each("run s", "split s", "join s a", "adopt s", "init s"))
    wait(1s)
    move_store_aside(each(Successor.all))
    before = all_files()
    _ = take lock
    expect process.wait_for_exit(1m) == 2 and process.stderr().contains("was moved or replaced")
    expect process.stdout() == "" and all_files() == before
  })
}
