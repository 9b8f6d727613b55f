// A file that's damaged, missing or under the wrong name is reported, and isn't changed.
import io
import server/scenarios { CommandResult, read_file_bytes, run_command, write_file }
import ../catalog { Catalog }
import ../store { Store }
import ./helpers {
  add_stock, damage_page, files_in, is_failure, lines, page_files, run_linked, sku, with_annex,
  with_store,
}

with scenarios

test "a missing or damaged store exits with 2" {
  with_store(() => {
    expect run_command("list elsewhere").exit_code == 2
    expect run_command("init s").exit_code == 2

    _ = run_command("run s", input: "set masa 10\n")
    damage_page("s/0001.pages", 0)
    stderr = "stock: \"s/0001.pages\" is damaged: page 0 has the wrong checksum\n"
    for command in ["get s masa", "list s", "check s", "run s"] {
      expect run_command(command, input: "sell masa 1\n") == CommandResult { exit_code: 2, stderr }
    }
  })
}

test "a split of a file that's missing or damaged exits with 2" {
  with_annex(() => {
    expect run_linked("split s --to annex").exit_code == 0
    if each(true, false) { io.rename("big", "away") } else { write_file(page_files()[0], "junk") }
    expect is_failure(run_linked("split s --at sku-0090"), "s/annex/0002-")
  })
}

fn swap_files(first: Path, second: Path) {
  io.rename(first, "x")
  io.rename(second, first)
  io.rename("x", second)
}

test "a run reports two files whose names were swapped, and leaves both as they were" {
  with_store(() => {
    add_stock(2000)
    expect run_command("split s --at sku-1990").exit_code == 0
    swap_files("s/0001.pages", "s/0002.pages")
    before = files_in("s")
    expect is_failure(run_command("run s", input: "get sku-1999\n"), "damaged")
    is_unchanged = files_in("s") == before
    expect is_unchanged

    swap_files("s/0001.pages", "s/0002.pages")
    expect run_command("check s") == CommandResult { stdout: "ok: 2,000 items in 2 files\n" }
  })
}

// Gives the store a file of each kind: a tall tree, a short one, two single pages, one that was
// emptied, one that was never used, and what a stopped split left. Returns their paths.
fn add_each_kind_of_file() -> List<Path> {
  add_stock(1500)
  splits = [1300, 1470, 1480, 1490, 1500].map(number => "split at {sku(number)}")
  removals = List.filled_by(10, index => "remove {sku(1490 + index)}")
  expect run_command("run s", input: lines(splits + ["wait"] + removals)).exit_code == 0

  var store = Store.open("s", :editing)
  store.start_split(sku(500))
  expect store.step(5) is none
  store.catalog.files.keys().sorted().map(file => store.catalog.path("s", file))
}

// Runs an editor for each range, and expects that none changes or removes these files.
fn expect_left_alone(paths: [Path]) {
  before = paths.map(path => io.read(path))
  for number in [0, 1300, 1470, 1480, 1490, 1500] {
    key = sku(number)
    catalog = Catalog.load("s")
    name = catalog.path("s", catalog.ownership.owner(key)).display()
    if not paths.any(path => path.display() == name) { continue }

    for request in ["get {key}", "set {key} 1", "split at {key}x", "join {key}"] {
      result = run_command("run s", input: "{request}\n")
      is_unchanged = paths.map(path => read_file_bytes(path.display()) else []) == before
      expect is_unchanged and result.exit_code == 2 and result.stderr.contains("is damaged")
    }
  }
}

test "whichever file a file of stock is mistaken for, no editor changes it" {
  with_store(() => {
    paths = add_each_kind_of_file()
    stock = each(0..4)
    other = each(stock + 1..paths.size)
    swap_files(paths[stock], paths[other])
    expect_left_alone([paths[stock], paths[other]])

    swap_files(paths[stock], paths[other])
    expect run_command("check s") == CommandResult { stdout: "ok: 1,490 items in 6 files\n" }
  })
}

test "whichever file of stock another store's file replaces, no editor changes that" {
  with_store(() => {
    path = add_each_kind_of_file()[each(0..4)]
    expect run_command("init t --page-size 1024") == CommandResult {}
    _ = run_command("run t", input: lines(List.filled_by(3000, number => "set {sku(number)} 7")))
    io.rename("t/0001.pages", path)
    expect_left_alone([path])
  })
}
