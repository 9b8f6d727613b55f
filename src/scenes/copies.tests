// Stores that have been copied or moved, or that share a disk.
import file_details
import io
import system
import server/scenarios {
  CommandResult, main_host, power_loss, read_file_bytes, run_command, start_command, wait,
  write_file,
}
import ../catalog { Catalog }
import ../samples { copy_folder }
import ./helpers {
  add_stock, all_files, files_outside, is_failure, lines, run_linked, with_annex, with_store,
}

with scenarios

// ---- A copy never changes the original's files until it's adopted

fn is_displaced(result: CommandResult) -> Bool {
  result.exit_code == 2
    and result.stdout == ""
    and result.stderr.contains("was copied or moved")
    and result.stderr.contains("adopt")
}

test "sales or a join in a copy leave the original's stock alone" {
  with_annex(() => {
    expect run_linked("split s --at sku-0090 --to annex").exit_code == 0
    copy_folder("s", "trial")
    input = each("sell sku-0095 1\n", "join a\n")
    for _ in 0..2 { _ = run_linked("run trial", input) }
    expect run_linked("check s") == CommandResult { stdout: "ok: 100 items in 2 files\n" }
  })
}

// Copies the store, and edits, splits and joins the copy, if that's allowed.
fn expect_harmless_copy() {
  copy_folder("s", "trial")
  before = files_outside("trial")

  // The copy is first used while it can't reach the other disk, in each way.
  _ = run_command("run trial")
  io.rename("big", "away")
  _ = run_linked("run trial")
  io.make_folders("big")
  _ = run_linked("run trial")
  io.rename("away", "big")

  _ = run_linked("run trial", "sell sku-0001 1\nsell sku-0095 1\nsplit at sku-0097\njoin a\n")
  is_unchanged = files_outside("trial") == before
  expect is_unchanged
}

// Cuts the power at each point of a split to the annex, or of a join back from it.
fn stop_each_job() {
  var command = "split s --at sku-0090 --to annex"
  if each(false, true) {
    expect run_linked(command).exit_code == 0
    command = "join s a"
  }

  changes = 2 * each(0..=50)
  main_host().edit_disk(disk => disk.power_loss_after = changes)
  expect run_linked(command).exit_code == 0 or changes < 100
  power_loss()
}

test "wherever a job stops, a copy of the store changes nothing outside its own folder" {
  with_annex(() => {
    stop_each_job()
    expect_harmless_copy()
  })
}

test "whichever of a store's names is a link, a copy changes nothing outside its own folder" {
  with_annex(() => {
    io.make_folders("s/shelf")
    expect run_command("split s --at sku-0090 --to shelf").exit_code == 0
    entries = io.walk("s", _ => true)
    path = entries[each(0..entries.size)].path
    io.rename(path, "big/moved")
    file_details.make_symlink("/here/big/moved", path)
    expect_harmless_copy()
  })
}

test "whichever name is a link, and wherever that leads, a copy leaves the original's files alone" {
  with_store(() => {
    add_stock(100)
    io.make_folders("s/shelf")
    expect run_command("split s --at sku-0090 --to shelf").exit_code == 0
    entries = io.walk("s", _ => true)
    entry = entries[each(0..entries.size)]

    // The link leads beside the copy, into its folder, or further down.
    io.make_folders("big/inner")
    target = each("big/moved", "big/inner/moved")
    start = each("/here/", "../".repeat(1 + entry.name.count("/")))
    io.rename(entry.path, system.any_path(target))
    file_details.make_symlink(system.any_path("{start}{target}"), entry.path)
    originals = all_files()
    trial: Path = each("big", "big/inner", "big/trial")
    copy_folder("s", trial)

    _ = run_linked("run {trial}", "sell sku-0001 1\nsell sku-0095 1\nsplit at sku-0097\njoin a\n")
    is_unchanged = originals.all(((path, bytes)) => read_file_bytes(path) == bytes)
    expect is_unchanged
  })
}

test "a copy that's made around the original's other disk is refused until it's adopted" {
  with_store(() => {
    add_stock(200)
    (target, trial): (Path, Path) = each(("/here/big/s/data", "big/s"), ("/here/big", "big"))
    io.make_folders(target)
    file_details.make_symlink(target, "s/annex")
    expect run_linked("split s --to annex").exit_code == 0
    copy_folder("s", trial)

    expect is_displaced(run_linked("join {trial} sku-0001"))
    expect is_displaced(run_linked("run {trial} --batch 1", "sell sku-0199 1\n".repeat(3)))
    expect run_linked("check s") == CommandResult { stdout: "ok: 200 items in 2 files\n" }

    expect run_linked("adopt {trial}").exit_code == 0
    expect run_linked("run {trial}", "sell sku-0199 1\n").stdout == "1: ok sku-0199 99\n"
  })
}

test "a copied or moved store that links to a file can be read, and isn't changed" {
  with_annex(() => {
    expect run_linked("split s --to annex").exit_code == 0
    reads = ["list", "check", "ranges"]
    answers = reads.map(command => run_linked("{command} s"))
    if each(true, false) { copy_folder("s", "t") } else { io.rename("s", "t") }

    before = all_files()
    for command in ["run t", "split t", "join t a"] {
      expect is_displaced(run_linked(command, "sell sku-0001 1\n"))
      expect is_displaced(run_command(command))
    }

    expect reads.map(command => run_linked("{command} t")) == answers
    expect all_files() == before
  })
}

// ---- Which stores need adopting

test "a store is in the same place however its path is spelled" {
  with_annex(() => {
    expect run_linked("split s --to annex").exit_code == 0
    file_details.make_symlink("s", "shop")
    for path in ["./s", "s/", "/here/s", "big/../s", "shop"] {
      expect run_linked("run {path}", "sell sku-0099 1\n").exit_code == 0
    }
  })
}

test "a copy that reaches no file through a link can be edited, and remembers its own place" {
  with_annex(() => {
    // The copy has the annex's files themselves, or a link that's unused.
    follows_links = each(true, false)
    io.make_folders("s/shelf")
    expect run_linked("split s --to {if follows_links { "annex" } else { "shelf" }}").exit_code == 0
    copy_folder("s", "t", follows_links)
    expect run_linked("run t", "sell sku-0099 1\n").stdout == "1: ok sku-0099 99\n"
    expect run_linked("get s sku-0099").stdout == "100\n"

    file_details.make_symlink("../big", "t/far")
    expect run_linked("split t --to far").exit_code == 0
    expect run_linked("run t") == CommandResult {}
  })
}

test "a moved store needs adopting even if its link stays inside its folder" {
  with_store(() => {
    add_stock(100)
    io.make_folders("s/shelf")
    file_details.make_symlink("shelf", "s/near")
    expect run_command("split s --to near").exit_code == 0
    io.rename("s", "t")
    expect is_displaced(run_command("run t"))
    expect run_command("adopt t").exit_code == 0
    expect run_command("run t", input: "sell sku-0099 1\n").stdout == "1: ok sku-0099 99\n"
  })
}

test "a store that an earlier version wrote learns its place, even from a run with no edits" {
  with_annex(() => {
    expect run_linked("split s --to annex").exit_code == 0
    Catalog { ..Catalog.load("s"), place: none }.save("s")
    io.rename("s", "t")
    expect run_linked("run t") == CommandResult {}
    io.rename("t", "s")
    expect is_displaced(run_linked("run s"))
  })
}

// ---- Adopting

test "adopting a moved store lets it be edited there, and changes no stock" {
  with_annex(() => {
    expect run_linked("split s --to annex").exit_code == 0
    items = run_linked("list s")
    io.rename("s", "t")
    for _ in 0..2 {
      expect run_command("adopt t") == CommandResult { stdout: "ok\n" }
    }

    power_loss()

    expect run_linked("list t") == items
    expect run_linked("run t", "sell sku-0099 1\n").stdout == "1: ok sku-0099 99\n"
    io.rename("t", "s")
    expect is_displaced(run_linked("run s"))
  })
}

test "adopt waits for an editor" {
  with_store(() => {
    editor = start_command("run s")
    wait(1s)
    adopter = start_command("adopt s")
    expect adopter.wait_for_exit(5s) is none
    editor.close_input()
    expect adopter.wait_for_exit(5s) == 0 and adopter.stdout() == "ok\n"
  })
}

test "adopt is harmless where it isn't needed, and fails without a whole catalog" {
  with_store(() => {
    input = "set arroz 5\nset masa 10\nset sal 4\njoin masa\nwait\nsell masa 3\n"
    stdout = lines([
      "1: ok arroz 5",
      "2: ok masa 10",
      "3: ok sal 4",
      "4: refused: the store has only one file",
      "5: ok",
      "6: ok masa 7",
    ])
    expect run_command("run s", input: input) == CommandResult { exit_code: 1, stdout }
    expect run_command("adopt s") == CommandResult { stdout: "ok\n" }
    expect run_command("run ./s", input: "sell sal 1\n")
      == CommandResult { stdout: "1: ok sal 3\n" }
    expect is_failure(run_command("run s --to annex", input: "sell sal 1\n"), "annex")
    expect run_command("list s") == CommandResult { stdout: "arroz 5\nmasa 7\nsal 3\n" }

    expect is_failure(run_command("adopt nowhere"), "nowhere")
    write_file("s/catalog", "this is no catalog\n")
    expect is_failure(run_command("adopt s"), "damaged")
    io.remove("s/catalog")
    expect is_failure(run_command("adopt s"), "catalog")
  })
}

// ---- Stores that share a disk leave each other's files alone

test "two stores that split onto one disk at the same time both keep their stock" {
  with_store(() => {
    expect run_command("init t") == CommandResult {}
    io.make_folders("big")
    stores = ["s", "t"]
    for name in stores {
      file_details.make_symlink("../big", "./{name}/annex")
      _ = run_command("run {name}", input: "set masa 10\nset sal 3\n")
    }

    splits = stores.map(name => start_command("STOCK_DISKS=big split {name} --to annex"))
    exit_codes = splits.map(process => process.wait_for_exit(1m))
    for name in stores {
      expect run_command("STOCK_DISKS=big run {name}") == CommandResult {}
    }

    for name in stores {
      expect run_command("STOCK_DISKS=big list {name}")
        == CommandResult { stdout: "masa 10\nsal 3\n" }
    }

    expect exit_codes.all(code => code == 0)
  })
}

test "a store and its copy each have their own spare on a disk that they share" {
  with_annex(() => {
    expect run_linked("run s --to annex", "split at sku-0090\njoin a\n").exit_code == 0
    copy_folder("s", "t")
    expect run_linked("split s --at sku-0090 --to annex").exit_code == 0
    before = files_outside("t")
    expect run_linked("split t --at sku-0090 --to annex").exit_code == 0
    expect io.list_names("big").size == 4
    expect run_linked("join t a").exit_code == 0 and files_outside("t") == before
  })
}
