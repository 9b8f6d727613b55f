// What the scenes share. A scene runs the real main on a simulated machine.
import file_details
import io
import server/scenarios {
  CommandResult, main_host, power_loss, read_file_bytes, run_command, write_file,
}
import ../main { with_machine }

with scenarios

// Runs a scene on a machine that has an empty store in the folder s.
pub fn with_store(scene: fn()) {
  with_machine(() => {
    expect run_command("init s --page-size 1024") == CommandResult {}
    scene()
  })
}

// Like `with_store`, with 100 items, and with s/annex as a link to the folder big.
pub fn with_annex(scene: fn()) {
  with_store(() => {
    add_stock(100)
    io.make_folders("big")
    file_details.make_symlink("../big", "s/annex")
    scene()
  })
}

pub fn run_linked(arguments: Str, input: Str = "") -> CommandResult {
  run_command("STOCK_DISKS=big {arguments}", input: input)
}

pub fn is_failure(result: CommandResult, named: Str) -> Bool {
  result.exit_code == 2 and result.stdout == "" and result.stderr.contains(named)
}

pub fn lines(texts: [Text]) -> Text { texts.map(text => "{text}\n").join("") }

pub fn sku(number: Int) -> Text { "sku-{number.zero_pad(4)}" }

// Adds the items below `count`, with 100 of each.
pub fn add_stock(count: Size) {
  input = lines(List.filled_by(count, number => "set {sku(number)} 100"))
  expect run_command("run s", input: input).exit_code == 0
}

// The first key, the file and the number of items in each row of a table of ranges.
pub fn layout(table: Str) -> List<Text> {
  rows = table.lines().filter(row => row.contains(".pages ") and not row.contains(":"))
  rows.map(row => {
    cells = row.words().list()
    "{cells[0]} {cells[2]} {cells[3]}"
  })
}

pub fn current_layout() -> List<Text> { layout(run_command("ranges s").stdout) }

pub fn page_files() -> List<Text> {
  main_host().edit_disk(disk => disk.files.keys()).filter(name => name.ends_with(".pages")).sorted()
}

// Each file on the machine, with its bytes.
pub fn all_files() -> List<(Text, List<u8>?)> {
  paths = main_host().edit_disk(disk => disk.files.keys()).sorted()
  paths.map(path => (path, read_file_bytes(path)))
}

pub fn files_in(folder: Str) -> List<(Text, List<u8>?)> {
  all_files().filter(((path, _)) => path.starts_with("{folder}/"))
}

pub fn files_outside(folder: Str) -> List<(Text, List<u8>?)> {
  all_files().filter(((path, _)) => not path.starts_with("{folder}/"))
}

pub fn limit_file_size(bytes: Int) { main_host().edit_disk(disk => disk.max_file_size = bytes) }

pub fn leave_room(bytes: Int) { main_host().edit_disk(disk => disk.free_bytes = bytes) }
pub fn room_left() -> Int { main_host().edit_disk(disk => disk.free_bytes) }

pub fn damage_page(path: Str, number: Int) {
  var bytes = read_file_bytes(path) else panic("the file is there")
  bytes[1024 * number + 10] ^= 1
  write_file(path, bytes)
}

// One unit of the item `from` is sold, or else transferred to the item `to`.
pub data Withdrawal { from: Int, to: Int? }

pub fn sales_of(numbers: [Int]) -> List<Withdrawal> {
  numbers.map(from => Withdrawal { from, to: none })
}

// What `list` prints after `add_stock(count)` and these edits.
pub fn items_after(count: Size, edits: [Withdrawal]) -> Text {
  lines(List.filled_by(count, number => {
    change = edits.count(made => made.to == number) - edits.count(made => made.from == number)
    "{sku(number)} {100 + change}"
  }))
}

// Runs `jobs` and then `edits` on 200 items, with every kind of fault. No item may be in two edits.
// If `edits_again`, the next run adds an item.
pub fn expect_confirmed_edits_kept(
  options: Str,
  jobs: [Text],
  edits: [Withdrawal],
  edits_again: Bool = false,
) {
  requests = edits.map(made => match made.to {
    some(to) => "transfer {sku(made.from)} {sku(to)} 1"
    none => "sell {sku(made.from)} 1"
  })

  input = lines(jobs) + lines(requests)
  replies = simulate(() => run_command("run s --batch 2 {options}", input: input)).stdout

  // The next run builds on whatever was left, and that has to last too.
  (next_input, added) = if edits_again { ("set z 1\n", "z 1\n") } else { ("", "") }
  expect run_command("run s", input: next_input).exit_code == 0
  power_loss()

  // The edits that were kept are the first ones, and include all that were confirmed.
  items = run_command("list s").stdout
  kept = items.count(" 99\n")
  expect kept >= replies.count(": ok sku-") and items == items_after(200, edits[..kept]) + added
  expect run_command("check s").exit_code == 0 and page_files().size == current_layout().size
}
