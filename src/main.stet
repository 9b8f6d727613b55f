import cli
import io
import ./backup
import ./catalog { Catalog }
import ./editor_lock { EditorLock }
import ./options { FolderName, Options }
import ./page { PageSize }
import ./page_file { PageFile }
import ./report
import ./requests { JobRequest }
import ./session
import ./stock { Sku }
import ./store { Store }
import ./tree { Tree }

// The claims on these functions would be of no use if there were ways around them.
claim never uses io.File.write_at except [PageFile.write, PageFile.sync]
claim never uses io.File.resize except [PageFile.truncate]
claim never uses PageFile.finish_commit except [Store.write_changes]
claim never uses PageFile.reclaim except [Tree.open_to_edit]
claim never uses PageFile.keep except [Tree.keep]

claim never uses PageFile.read_bytes except [
  PageFile.load,
  Tree.shrink_step,
  Tree.keep,
  Tree.length_for,
]

claim never uses Store.set except [session.Session.change_item]
claim never uses Store.set_together except [Store.set, session.Session.transfer]
claim never uses io.save except [EditorLock.save_catalog]
claim never uses io.open_to_write except [EditorLock.open_to_write, Store.create, backup.write]
claim never uses io.create_new except [EditorLock.create_new, backup.write]
claim never uses io.remove except [EditorLock.remove, backup.write]

// Keeps stock in files that can be split and joined while edits go on.
type Command =
  | init(store: cli.File, Layout)  // make an empty store in a folder
  | run(store: cli.File, Options)  // run the requests on standard input
  | split(store: cli.File, Split)  // divide a file in two, by default the largest
  | join(store: cli.File, key: Sku)  // join the file that holds a key with the one before it
  | get(store: cli.File, key: Sku)  // print an item's quantity
  | list(store: cli.File)  // print every item, in key order
  | ranges(store: cli.File)  // show which file holds each range of keys
  | check(store: cli.File)  // read every page, and report any damage
  | backup(store: cli.File, folder: cli.File)  // copy the stock to an empty folder, as a store
  | adopt(store: cli.File)  // say that no other store uses a moved one's files

data Layout {
  page_size: PageSize = 4096,  // in bytes
}

data Split {
  holding: Sku?,    // split the file that holds this key
  at: Sku?,         // divide at exactly this key
  to: FolderName?,  // put the new file in this folder of the store
} where holding is none or at is none, "give --holding or --at, but not both"

Command is cli.Cli

Split is cli.Cli {
  holding as "--holding KEY", at as "--at KEY", to as "--to FOLDER"
}

fn Split.job(self) -> JobRequest {
  if @at is some(key) { return :split_at(key.bytes) }
  if @holding is some(key) { :split_holding(key.bytes) } else { :split_largest }
}

// Returns false if a request was refused, or an item wasn't found.
fn perform(command: Command) -> Bool {
  match command {
    :init(folder, layout) => Store.create(folder.path(), layout.page_size)
    :run(folder, options) => return session.run(open_for_run(folder.path(), options), options)
    :split(folder, split) => return run_job(folder.path(), split.job(), Options { to: split.to })
    :join(folder, key) => return run_job(folder.path(), :join(key.bytes))
    :get(folder, key) => return print_quantity(folder.path(), key)
    :list(folder) => print_items(folder.path())
    :check(folder) => check(folder.path())
    :backup(folder, target) => back_up(folder.path(), target.path())
    :adopt(folder) => {
      Store.adopt(folder.path())
      io.write_stdout("ok\n")
    }

    // This reads only the catalog, so it needs no pins.
    :ranges(folder) => io.write_stdout(report.ranges(Catalog.load(folder.path())))
  }

  true
}

fn run_job(folder: Path, job: JobRequest, options: Options = Options {}) -> Bool {
  session.run_job(open_for_run(folder, options), options, job)
}

// A wrong --to fails now, and not hours later at the first split.
fn open_for_run(folder: Path, options: Options) -> Store {
  if options.to is some(name) { _ = io.list_names("{folder}/{name}") }
  Store.open(folder, :editing)
}

fn print_quantity(folder: Path, key: Sku) -> Bool {
  var store = Store.open(folder, :reading)
  quantity = store.get(key) else {
    io.print_error("stock: no such item")
    return false
  }

  io.write_stdout("{quantity}\n")
  true
}

fn print_items(folder: Path) {
  var store = Store.open(folder, :reading)
  io.with_stdout(print => store.each_item((key, quantity) => {
    print(key)
    print(" {quantity}\n")
  }))
}

fn check(folder: Path) {
  var store = Store.open(folder, :reading)
  store.check()
  print_totals(store.catalog)
}

fn back_up(folder: Path, target: Path) {
  var store = Store.open(folder, :reading)
  backup.write(edit store, target)
  print_totals(store.catalog)
}

fn print_totals(catalog: Catalog) {
  ranges = catalog.ownership.ranges
  items = ranges.sum(range => Int(catalog.summary(range.file).items))
  io.write_stdout(
    "ok: {items.with_noun("item", "items")} in {ranges.size.with_noun("file", "files")}\n"
  )
}

fn main() -> u8 {
  command = cli.read<Command>("stock") catch e { return cli.report(e) }
  is_done = perform(command) catch e { return io.report(2, "stock: {e}") }
  if is_done { 0 } else { 1 }
}
