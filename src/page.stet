// One page of a tree. It's kept in memory as the bytes that go to the disk.
//
// A page is a header (level: u16, cell count: u16), cells in key order, and zeros. A cell is a
// key's size (u8), the key and a payload. A leaf has level 0, and its payloads are values. A
// branch's payloads are links, and each of its keys is the lowest key under that link. Numbers are
// little-endian.
import bytes { Bytes }
import ./traffic { Traffic }

pub const max_key_size = 255
const header_size = 4
const value_size = 8
const link_size = 52

// The smallest page holds three of the largest cells, so a branch can always be split. A power of
// two keeps pages from sharing a sector, which a torn write could spoil for both.
pub type PageSize = Int
  where 1024 <= it <= 32768 and it.is_power_of_two(), "must be a power of two from 1024 to 32768"

// The totals of a page and all that's under it. `bytes` counts the leaves' cells.
pub data Summary {
  items: Size = 0,
  bytes: Size = 0,
  pages: Size = 0,
  traffic: Traffic = Traffic {},
}

// A page is in the file, or else it's a draft, which has changed and is still only in memory.
pub type Address = saved(number: Size, checksum: u32) | draft(slot: Size)
pub data Link { address: Address, level: u16, summary: Summary }

// Catalogs save the address under its earlier name.
pub Link is Bytes { address as "place" }

pub fn Link.number(self) -> Size {
  :saved(number, _) = @address else panic("a draft has no page number")
  number
}

const draft_flag: u64 = 1 << 63

fn Link.decode(bytes: [u8], level: u16) -> Link {
  require bytes.size == link_size

  word = bytes.load_le64(0)
  address: Address = if word < draft_flag {
    :saved(Int(word), bytes.load_le32(8))
  } else {
    :draft(Int(word - draft_flag))
  }

  summary = Summary {
    items: Int(bytes.load_le64(12)),
    bytes: Int(bytes.load_le64(20)),
    pages: Int(bytes.load_le64(28)),
    traffic: Traffic { units: Int(bytes.load_le64(36)), period: Int(bytes.load_le64(44)) },
  }

  Link { address, level, summary }
}

fn Link.encode(self) -> [u8; link_size] {
  claim Link.decode(result, @level) == self

  var bytes = [u8(0); link_size]
  match @address {
    :saved(number, checksum) => {
      bytes.store_le64(0, u64(number))
      bytes.store_le32(8, checksum)
    }
    :draft(slot) => bytes.store_le64(0, draft_flag + u64(slot))
  }

  bytes.store_le64(12, u64(@summary.items))
  bytes.store_le64(20, u64(@summary.bytes))
  bytes.store_le64(28, u64(@summary.pages))
  bytes.store_le64(36, u64(@summary.traffic.units))
  bytes.store_le64(44, u64(@summary.traffic.period))
  bytes
}

// While it's being changed, a page may be empty, or too large to save.
pub type Page {
  pub readonly level: u16,
  cells: List<u8> = [],
  bounds: List<u32> = [0],             // Cell i is `cells[bounds[i]..bounds[i + 1]]`.
  leaf_traffic: Traffic = Traffic {},  // This is saved in the link to the leaf.
}
  // The cells lie end to end, and each has room for its key's size and its payload.
  claim @bounds.size > 0 and @bounds[0] == 0 and @bounds[@bounds.size - 1] == @cells.size
  claim every j in 0..@bounds.size {
    every i in 0..j { @bounds[i] + payload_size_at(@level) < @bounds[j] }
  }
  // Each cell begins with its key's size, which is how `decode` finds the next.
  claim every i in 0..@bounds.size - 1 {
    @cells.get(@bounds[i]) is some(size)
      and @bounds[i] + 1 + size + payload_size_at(@level) == @bounds[i + 1]
  }

pub fn Page.new(level: u16) -> Page { Page { level } }
pub fn Page.is_leaf(self) -> Bool { @level == 0 }
pub fn Page.count(self) -> Size { @bounds.size - 1 }
pub fn Page.used_bytes(self) -> Int { header_size + @cells.size }

fn payload_size_at(level: u16) -> Size {
  if level == 0 { value_size } else { link_size }
}

fn Page.payload_size(self) -> Size { payload_size_at(@level) }

pub fn Page.cell_size(self, index: Int) -> u32 { @bounds[index + 1] - @bounds[index] }

pub fn Page.key(self, index: Int) -> [u8] {
  claim result == @entries()[index].key

  @cells[Int(@bounds[index]) + 1..Int(@bounds[index + 1]) - @payload_size()]
}

fn Page.payload(self, index: Int) -> edit [u8] {
  @cells[Int(@bounds[index + 1]) - @payload_size()..Int(@bounds[index + 1])]
}

pub fn Page.value(self, index: Int) -> Int { Int.wrap(@payload(index).load_le64(0)) }
pub fn Page.link(self, index: Int) -> Link { Link.decode(@payload(index), @level - 1) }

// The links that lead to one of the first `length` pages, without their totals. Unlike `link`, this
// is safe on a page whose checksum is unknown.
pub fn Page.saved_links(self, length: Size) -> List<Link> {
  var links = List<Link>()
  if @is_leaf() { return links }

  for index in 0..@count() {
    bytes = @payload(index)
    if bytes.load_le64(0) >= u64(length) { continue }

    address = Address.saved(Int(bytes.load_le64(0)), bytes.load_le32(8))
    links.push(Link { address, level: @level - 1, summary: Summary {} })
  }

  links
}

pub spec data Entry { key: List<u8>, payload: List<u8> }

spec fn Page.entry(self, index: Int) -> Entry {
  if index < 0 or index + 1 >= @bounds.size { return Entry { key: [], payload: [] } }

  (start, end) = (@bounds[index] + 1, @bounds[index + 1])
  middle = end - payload_size_at(@level)
  if not (start <= middle and end <= @cells.size) { return Entry { key: [], payload: [] } }

  Entry { key: @cells[start..middle], payload: @cells[middle..end] }
}

// What the page holds, however that's laid out in bytes.
pub spec fn Page.entries(self) -> [Entry] {
  claim result.size == max(@bounds.size - 1, 0)
  claim every index, entry in result { entry == @entry(index) }

  range_list(0, max(@bounds.size - 1, 0)).map(index => @entry(index))
}

// The keys rise, so none is there twice.
pub spec fn is_ordered(entries: [Entry]) -> Bool {
  every j in 0..entries.size {
    every i in 0..j { entries[i].key < entries[j].key }
  }
}

// Each is in order, and the lower one ends before the upper one begins.
pub spec fn are_neighbors(lower: [Entry], upper: [Entry]) -> Bool {
  is_ordered(lower)
    and is_ordered(upper)
    and (lower.size == 0 or upper.size == 0 or lower[lower.size - 1].key < upper[0].key)
}

// Whether a leaf with these entries gives the key this value. None means that it lacks the key.
pub spec fn has_value(entries: [Entry], key: [u8], value: Int?) -> Bool {
  match value {
    some(number) => any entry in entries { entry.key == key and entry.value() == number }
    none => every entry in entries { entry.key != key }
  }
}

spec fn Entry.value(self) -> Int {
  if @payload.size < value_size { 0 } else { Int.wrap(@payload[..value_size].load_le64(0)) }
}

// The number of cells whose keys are below `key`.
pub fn Page.count_below(self, key: [u8]) -> Size {
  claim result <= @count()
  claim if is_ordered(@entries()) {
    every index, entry in @entries() { (index < result) == (entry.key < key) }
  }

  var low = 0, high = Int(@count())
  while low < high {
    invariant low == 0 or @entries()[low - 1].key < key
    invariant high == @count() or key <= @entries()[high].key

    middle = (low + high) / 2
    if @key(middle) < key { low = middle + 1 } else { high = middle }
  }

  low
}

fn Page.has_key_at(self, index: Size, key: [u8]) -> Bool { index < @count() and @key(index) == key }

// The child of this branch that holds `key`, or would hold it.
pub fn Page.child_index(self, key: [u8]) -> Size {
  // It's the last child whose keys don't begin above `key`, or else the first.
  claim result == 0 or result < @count()
  claim if is_ordered(@entries()) {
    every child in 1..@count() { (child <= result) == (@entries()[child].key <= key) }
  }

  index = @count_below(key)
  if index == 0 or @has_key_at(index, key) { index } else { index - 1 }
}

pub fn Page.get(self, key: [u8]) -> Int? {
  claim if is_ordered(@entries()) { has_value(@entries(), key, result) }

  index = @count_below(key)
  if @has_key_at(index, key) { @value(index) } else { none }
}

// Sets a key's value in this leaf, or removes the key if `value` is none, and counts the edit.
pub fn Page.set(edit self, key: [u8], value: Int?, period: Size) {
  spec before = old @entries()
  claim @level == old @level
  claim if is_ordered(before) { is_ordered(@entries()) and has_value(@entries(), key, value) }

  // No other item is lost, changed or added.
  claim every entry in before { entry.key == key or @entries().has(entry) }
  claim every entry in @entries() { entry.key == key or before.has(entry) }

  @leaf_traffic.add(Traffic.of_one_edit(period))
  index = @count_below(key)
  match (@has_key_at(index, key), value) {
    (true, some(number)) => @set_payload(index, u64.wrap(number).le_bytes())
    (false, some(number)) => @insert(index, key, u64.wrap(number).le_bytes())
    (true, none) => @remove(index)
    (false, none) => {}
  }
}

pub fn Page.set_link(edit self, index: Int, link: Link) { @set_payload(index, link.encode()) }

fn Page.set_payload(edit self, index: Int, payload: [u8]) {
  spec before = old @entries()
  claim @level == old @level
  claim @entries() == before.with_item_at(index, Entry { key: before[index].key, payload })

  @payload(index).copy_from(payload)
}

pub fn Page.insert_link(edit self, index: Int, first_key: [u8], link: Link) {
  require link.level + 1 == @level

  @insert(index, first_key, link.encode())
}

fn Page.insert(edit self, index: Int, key: [u8], payload: [u8]) {
  require key.size <= max_key_size, payload.size == @payload_size()
  spec before = old @entries()
  claim @level == old @level
  claim @entries() == before[..index] + [Entry { key, payload }] + before[index..]

  start = Int(@bounds[index])
  size = 1 + key.size + payload.size
  following = @cells.size - start
  @cells.grow_by(size, 0)
  @cells.copy_items(start, start + size, following)

  @cells[start] = u8(key.size)
  @cells[start + 1..start + 1 + key.size].copy_from(key)
  @cells[start + 1 + key.size..start + size].copy_from(payload)
  @bounds.insert(index, u32(start))
  for edit bound in @bounds[index + 1..] { bound += u32(size) }
}

pub fn Page.remove(edit self, index: Int) {
  claim @level == old @level and @entries() == (old @entries()).without(index)

  size = @cell_size(index)
  @cells.remove_range(@bounds[index], @bounds[index + 1])
  @bounds.remove(index)
  for edit bound in @bounds[index..] { bound -= size }
}

// Moves the cells from `index` on to a new page, with their share of the traffic.
pub fn Page.split_off(edit self, index: Size) -> Page {
  claim @level == old @level and result.level == @level
  claim @count() == index and @entries() + result.entries() == old @entries()

  start = @bounds[index]
  leaf_traffic = @leaf_traffic.take_share(@count() - index, @count())
  bounds = @bounds[index..].map(bound => bound - start)
  @bounds.truncate(index + 1)
  Page { level: @level, cells: @cells.split_off(start), bounds, leaf_traffic }
}

// Moves the cells whose keys are `cut` or above to a new page.
pub fn Page.cut_off(edit self, cut: [u8]) -> Page {
  // No cell is lost, repeated or changed.
  claim @level == old @level and result.level == @level
  claim @entries() + result.entries() == old @entries()

  // Each key ends up on its own side of the cut, and only once.
  claim if is_ordered(old @entries()) {
    is_ordered(@entries()) and every entry in @entries() { entry.key < cut }
  }

  claim if is_ordered(old @entries()) {
    is_ordered(result.entries()) and every entry in result.entries() { entry.key >= cut }
  }

  @split_off(@count_below(cut))
}

// Adds the cells of `upper`, whose keys are all above this page's.
pub fn Page.append(edit self, upper: Page) {
  require upper.level == @level
  claim @level == old @level and @entries() == old @entries() + upper.entries()

  // Pooling two neighbors keeps the keys in order, and so repeats none.
  claim if are_neighbors(old @entries(), upper.entries()) { is_ordered(@entries()) }

  start = u32(@cells.size)
  @cells.extend(upper.cells)
  for bound in upper.bounds[1..] { @bounds.push(start + bound) }
  @leaf_traffic.add(upper.leaf_traffic)
}

// The index that divides the page's bytes most evenly, and leaves a cell on each side.
pub fn Page.middle(self) -> Size {
  nearest = @bounds[1..@count()].find_min_by(bound => (2 * Int(bound) - @cells.size).abs())
  1 + (nearest else panic("a page that's divided has two cells"))
}

pub fn Page.summary(self) -> Summary {
  if @is_leaf() {
    return Summary { items: @count(), bytes: @cells.size, pages: 1, traffic: @leaf_traffic }
  }

  var total = Summary { pages: 1 }
  for index in 0..@count() {
    child = @link(index).summary
    total.items += child.items
    total.bytes += child.bytes
    total.pages += child.pages
    total.traffic.add(child.traffic)
  }

  total
}

pub spec fn Page.is_encoded_in(self, bytes: [u8]) -> Bool {
  bytes.le16(0) == @level
    and bytes.le16(2) is some(count)
    and count == @bounds.size - 1
    and appears_at(bytes, @cells, header_size)
}

pub fn Page.encode_to(self, edit out: List<u8>, page_size: PageSize) {
  require @used_bytes() <= page_size
  claim out.size == old out.size + page_size and (old out).is_prefix_of(out)
  claim @is_encoded_in(out[old out.size..])

  out.put_le16(@level)
  out.put_le16(u16(@count()))
  out.extend(@cells)
  out.grow_by(page_size - @used_bytes(), 0)
}

// Returns none unless the bytes have a page's form. `traffic` comes from the link to the page.
pub fn Page.decode(bytes: [u8], traffic: Traffic) -> Page? {
  // A page that isn't empty reads back as it was written.
  claim every page: Page {
    if page.is_encoded_in(bytes) and page.count() > 0 {
      result is some(found)
        and found.level == page.level
        and found.cells == page.cells
        and found.bounds == page.bounds
    }
  }

  level = try bytes.le16(0)
  count = try bytes.le16(2)
  cells = bytes[header_size..]
  var bounds: List<u32> = [0], end = 0
  bounds.reserve(count)
  for index in 0..count {
    invariant every page: Page {
      if page.is_encoded_in(bytes) {
        bounds == page.bounds[..index + 1] and end == page.bounds[index]
      }
    }

    end += 1 + Int(try cells.get(end)) + payload_size_at(level)
    bounds.push(u32(end))
  }

  if count == 0 or end > cells.size { return none }

  leaf_traffic = if level == 0 { traffic } else { Traffic {} }
  Page { level, cells: cells[..end], bounds, leaf_traffic }
}
