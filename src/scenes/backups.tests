// A backup is a whole store of its own, or else can't be read.
import file_details
import io
import system
import server/scenarios { CommandResult, check_concurrent, power_loss, run_command, write_file }
import ../catalog { Catalog }
import ./helpers {
  add_stock, all_files, files_outside, is_failure, leave_room, run_linked, with_annex, with_store,
}

with scenarios

test "a backup is a store of its own, and isn't made over another" {
  with_store(() => {
    input = "set arroz 5\nset masa 10\nset sal 4\nset frijol 0\nsplit at masa\nwait\nsell masa 3\n"
    expect run_command("run s", input: input).exit_code == 0
    expect run_command("backup s night") == CommandResult { stdout: "ok: 4 items in 2 files\n" }
    expect run_command("run night", input: "sell masa 7\nremove arroz\n")
      == CommandResult { stdout: "1: ok masa 0\n2: ok arroz none\n" }

    before = all_files()
    for taken in ["night", "s", "s/catalog"] {
      expect is_failure(run_command("backup s {taken}"), taken)
    }

    expect all_files() == before
    expect run_command("list night").stdout == "frijol 0\nmasa 0\nsal 4\n"
    expect run_command("list s").stdout == "arroz 5\nfrijol 0\nmasa 7\nsal 4\n"

    write_file("s/catalog", "this is no catalog\n")
    expect is_failure(run_command("backup s noon"), "damaged") and not io.exists("noon")
  })
}

test "a backup's files are in its folder, packed, and have their numbers and permissions" {
  with_annex(() => {
    expect run_linked("run s --to annex", "split\nsplit at z\n").exit_code == 0
    expect run_linked("run s", "sell sku-0001 1\nsell sku-0099 1\n").exit_code == 0
    catalog = Catalog.load("s")
    modes = [0o600, 0o664, 0o640, 0o660]
    for index, name in [catalog.name(1), catalog.name(2), catalog.name(3), "catalog"] {
      file_details.chmod(system.any_path("s/{name}"), modes[index])
    }

    if each(true, false) {
      for name in ["0001.pages", "catalog"] { io.rename("s/{name}", "big/{name}") }
      file_details.make_symlink("../big/0001.pages", "s/0001.pages")
      file_details.make_symlink("../big/catalog", "s/catalog")
    }

    file_details.chmod("s", each(0o755, 0o555))
    expect run_linked("backup s night") == run_linked("check s")
    names = io.list_names("night")
    expect names == ["0001.pages", "0002.pages", "0003.pages", "catalog"]
    for index, name in names {
      expect file_details.metadata("night/{name}", follow: false)?.mode == modes[index]
      expect name == "catalog" or io.read("night/{name}").size == catalog.size(index + 1)
    }

    io.rename("night", "restored")
    expect run_command("list restored") == run_linked("list s")
    expect Catalog.load("restored").recent_edits(2) == catalog.recent_edits(2)
    before = files_outside("restored")
    expect run_command("run restored", input: "sell sku-0099 1\njoin a\n").exit_code == 0
    expect files_outside("restored") == before
  })
}

test "a backup that meets damage or lacks room removes what it wrote" {
  with_store(() => {
    add_stock(200)
    expect run_command("split s").exit_code == 0
    was_there = each(true, false)
    if was_there { io.make_folders("night") }

    catalog = Catalog.load("s")
    size = catalog.size(1) + catalog.size(2)
    room = each(none, some(0), some(size - 1), some(size))
    if room is some(bytes) { leave_room(bytes) } else { write_file("s/0002.pages", "junk") }
    expect is_failure(run_command("backup s night"), if room is none { "damaged" } else { "full" })
    expect if was_there { io.list_names("night").is_empty() } else { not io.exists("night") }
  })
}

test "whatever fails, a backup is whole or can't be read, and it's whole if it said so" {
  with_store(() => {
    add_stock(200)
    expect run_command("split s").exit_code == 0
    result = simulate(() => run_command("backup s night"))
    for is_after_power_loss in [false, true] {
      if is_after_power_loss { power_loss() }
      if result.stdout != "" or io.exists("night/catalog") {
        expect run_command("list night") == run_command("list s")
      } else {
        for command in ["list night", "get night sku-0001", "check night", "run night"] {
          expect is_failure(run_command(command), "night")
        }
      }
    }
  })
}

test "of two backups into one folder at once, one succeeds and the other leaves it whole" {
  with_store(() => {
    add_stock(100)
    expect run_command("init t") == CommandResult {}
    check_concurrent("backup s night", "backup t night", reads: ["list night"], busy: ["busy"])
  })
}
