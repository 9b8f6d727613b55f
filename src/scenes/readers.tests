// Readers and editors don't wait for each other, and a report shows the stock of one moment.
import io
import server/scenarios {
  CommandResult, becomes_true, check_concurrent, run_command, start_command, wait,
}
import ../store { Store }
import ./helpers { add_stock, page_files, with_store }

with scenarios

test "readers answer beside an open run, with every edit that it has confirmed" {
  with_store(() => {
    process = start_command("run s")
    process.type_text("set masa 10\nsell masa 3\n")
    expect becomes_true(1s, () => process.stdout().ends_with("2: ok masa 7\n"))
    expect run_command("get s masa") == CommandResult { stdout: "7\n" }
    expect run_command("list s") == CommandResult { stdout: "masa 7\n" }
    expect run_command("check s") == CommandResult { stdout: "ok: 1 item in 1 file\n" }
  })
}

test "wherever a reader pauses for a whole run, it shows the stock from before or after that" {
  set_time_limit(120s)
  with_store(() => {
    _ = run_command("run s", input: "set masa 10\nset sal 10\nsplit at n\n")
    sales = "sell masa 1\nsell sal 1\n"
    check_concurrent(
      each("list s", "check s", "backup s night"),
      "run s --batch 1",
      reads: ["list s"],
      second_input: "{sales}join a\nwait\n{sales}split at o\nwait\n{sales}",
    )
  })
}

fn first_file_size() -> Int { io.read("s/0001.pages").size }

test "no job waits for a reader, and an idle run or the next one finishes what that delayed" {
  with_store(() => {
    add_stock(2000)
    expect run_command("split s --at sku-1900").exit_code == 0
    size = first_file_size()
    reader = Store.open("s", :reading)
    process = start_command("run s")
    process.type_text("split at sku-0200\njoin sku-1900\nwait\n")
    expect becomes_true(10s, () => process.stdout().ends_with("3: ok\n"))
    stays_open = each(true, false)
    if not stays_open {
      process.close_input()
      expect process.wait_for_exit(1s) == 0
    }

    wait(5s)
    expect page_files().size == 3 and first_file_size() >= size
    _ = take reader
    if stays_open { wait(5s) } else { expect run_command("run s") == CommandResult {} }
    expect page_files() == ["s/0001.pages", "s/0003.pages"] and 4 * first_file_size() < size
  })
}
