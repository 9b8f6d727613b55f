// A file of pages that never writes over a page which the last commit uses.
//
// To change a page, take it out and add it again as a draft. It gets a new address when it's
// written, and its old one is only reused after `finish_commit`. So a crash needs no repair. If a
// reader still needs the old page, it's held until none does.
import bitset { BitSet }
import crc
import io
import lru { Lru }
import system
import ./page { Link, Page, PageSize }
import ./traffic { Traffic }

const cached_branches = 8192

// The system caches the file too, so this only has to bridge a read and the edit that follows it.
const cached_leaves = 8

// Neighboring pages are written together, up to this many bytes.
const max_write_size = 1 << 20

// `link` is the one whose page couldn't be read, if that's the problem.
pub data Damaged { file: Text, problem: Text, link: Link? = none }

pub Damaged is Shown {
  fn text(self) -> LogLine { "{@file} is damaged: {system.unquoted_line(@problem)}" }
}

// Whether a call failed because of a full disk or a limit on the size of files.
pub fn is_lack_of_room(failure: io.Error) -> Bool { failure.reason is :full | :too_large }

// Runs `work`, and returns its failure if that's a lack of room. Any other failure is passed on.
pub inline fn catch_lack_of_room<E>(work: fn() fails E | io.Error) -> ignorable io.Error? {
  work() catch io.Error(cause) {
    if is_lack_of_room(cause) { return cause }
    fail cause
  }

  none
}

pub type PageFile {
  file: io.File,
  pub readonly page_size: PageSize,
  pub readonly length: Size,  // in pages, whether they're used or free
  free: BitSet = BitSet.new(),
  free_floor: Size = 0,                      // No page below this is free.
  pub readonly released: List<Size> = [],    // These will be free after the next commit.
  kept: BitSet = BitSet.new(),               // Readers need these.
  pub readonly held: BitSet = BitSet.new(),  // These would be free, but for readers.
  drafts: List<Page?> = [],
  empty_slots: List<Size> = [],
  branches: Lru<Size, Page>,
  leaves: Lru<Size, Page>,
  unwritten: List<u8> = [],
  unwritten_offset: Size = 0,
  needs_sync: Bool = false,
}
  claim every number: Size {
    if @free.has(number) { @free_floor <= number < @length }
  }
  claim every number in @released { number < @length and not @free.has(number) }
  claim every number in @released { not @held.has(number) }
  claim every number: Size {
    if @held.has(number) { number < @length and not @free.has(number) }
  }

  // Only the first three of these give up a page that's stored, or hold one. The others lend a page
  // in memory.
  claim every method except [reclaim, finish_commit, keep, cache, read] {
    every number: Size {
      if (old self).is_stored(number) { @is_stored(number) }
    }
  }

  claim every method except [reclaim, finish_commit, keep, cache, read] {
    every number: Size { @held.has(number) == (old @held).has(number) }
  }

  // A page that a reader needs stays stored, until `keep` is told that none does.
  claim every method except [keep, cache, read] {
    every number: Size {
      if (old self).is_kept(number) { @is_kept(number) }
    }
  }

  // No byte of a page that's stored is written over.
  claim every method except [cache, read] {
    before io.File.write_at(_, offset, bytes) {
      every number: Size {
        if (old self).is_stored(number) { not (old self).overlaps(number, offset, bytes.size) }
      }
    }
  }

pub fn PageFile.is_free(self, number: Size) -> Bool { @free.has(number) }
fn PageFile.is_in_use(self, number: Size) -> Bool { number < @length and not @free.has(number) }

// Whether a page has any of the `size` bytes of the file from `offset` on.
spec fn PageFile.overlaps(self, number: Int, offset: Int, size: Int) -> Bool {
  size > 0 and offset < (number + 1) * @page_size and number * @page_size < offset + size
}

// Whether a page is in use, and is no longer waiting to be written. No write may touch it.
spec fn PageFile.is_stored(self, number: Size) -> Bool {
  @is_in_use(number) and not @overlaps(number, @unwritten_offset, @unwritten.size)
}

spec fn PageFile.is_kept(self, number: Size) -> Bool { @kept.has(number) and @is_stored(number) }

// No page is free until `reclaim` is called.
pub fn PageFile.new(take file: io.File, page_size: PageSize) -> PageFile {
  claim if succeeds {
    any io.File.size(_) returned size {
      every number: Size {
        if number * page_size < size { result.is_stored(number) }
      }
    }
  }

  length = file.size().ceil_div(page_size)
  PageFile {
    file,
    page_size,
    length,
    branches: Lru.new(cached_branches, 0),
    leaves: Lru.new(cached_leaves, 0),
  }
}

pub fn PageFile.damaged(self, problem: Str) -> Damaged { Damaged { file: @file.name, problem } }

// Frees every page that isn't in use or kept, and cuts off whatever an earlier run left after them.
pub fn PageFile.reclaim(edit self, in_use: BitSet) {
  require @released.is_empty()
  claim every number: Size {
    if in_use.has(number) and (old self).is_stored(number) { @is_stored(number) }
  }

  claim every number: Size {
    if succeeds and @is_in_use(number) { in_use.has(number) or @kept.has(number) }
  }

  claim every number: Size {
    if succeeds and @held.has(number) { not in_use.has(number) }
  }

  if in_use.last() is some(last) and last >= @length { fail @damaged("it's cut short") }

  @free = in_use.complement(@length)
  @free_floor = 0
  @held = @free
  @held.retain_all(@kept)
  @free.remove_all(@kept)

  // Some disks need room even for this, and the file can be used without it.
  catch_lack_of_room(() => @truncate())
}

// Says which pages readers need from now on, and frees the others that were held.
pub fn PageFile.keep(edit self, wanted: BitSet) {
  claim every number: Size { @kept.has(number) == wanted.has(number) }
  claim every number: Size {
    @held.has(number) == ((old @held).has(number) and wanted.has(number))
  }

  claim every number: Size {
    is_freed = (old @held).has(number) and not wanted.has(number)
    @is_stored(number) == ((old self).is_stored(number) and not is_freed)
  }

  var unwanted = copy @held
  unwanted.remove_all(wanted)
  @free.add_all(unwanted)
  @free_floor = 0
  @held.retain_all(wanted)
  @kept = wanted
}

// Gives the free pages at the end of the file back to the disk.
pub fn PageFile.truncate(edit self) {
  claim every number: Size { @is_in_use(number) == (old self).is_in_use(number) }

  // No part of a page that's in use is cut off.
  claim before io.File.resize(_, size) {
    every number: Size {
      if (old self).is_in_use(number) { (number + 1) * old @page_size <= size }
    }
  }

  before = @length
  while @free.remove(@length - 1) {
    invariant every number: Size { @is_in_use(number) == (old self).is_in_use(number) }

    @length -= 1
  }

  if @length < before {
    @file.resize(@length * @page_size)
    @needs_sync = true
  }
}

fn PageFile.cache(self, level: u16) -> edit Lru<Size, Page> {
  if level == 0 { @leaves } else { @branches }
}

fn PageFile.read_bytes(self, number: Size) -> List<u8> {
  @file.read_exact(number * @page_size, @page_size) else fail @damaged("it's cut short")
}

// Reads a page without its link, and so without its checksum. No stock may be read this way. It's
// for finding the link to a page that shrinking moves, and the pages under a pinned root, since a
// pin has only that root's number.
pub fn PageFile.read_unchecked(self, number: Size) -> Page {
  Page.decode(@read_bytes(number), Traffic {}) else fail @damaged("page {number} is malformed")
}

// The links in a page whose checksum is unknown. They may lead to pages that don't match them.
pub fn PageFile.links_in(self, number: Size) -> List<Link> {
  @read_unchecked(number).saved_links(@length)
}

// Reads a page from the file. Its checksum is in the link, so that a page which is whole but out of
// date, as in a file that was restored by itself, is caught too.
fn PageFile.load(self, link: Link) -> Page {
  // The page comes from its link's address, and from bytes that have its link's checksum.
  claim if succeeds {
    any PageFile.read_bytes(_, from) returned found {
      link.address == :saved(from, crc.crc32c(0, found))
        and Page.decode(found, link.summary.traffic) == result
        and result.level == link.level
    }
  }

  :saved(number, checksum) = link.address else panic("a draft isn't in the file")
  bytes = @read_bytes(number)
  if crc.crc32c(0, bytes) != checksum { fail @damaged("page {number} has the wrong checksum") }

  if Page.decode(bytes, link.summary.traffic) is some(page) and page.level == link.level {
    return page
  }

  fail @damaged("page {number} is malformed")
}

// Fails unless the file itself has the page that a saved link names, and then caches that.
pub fn PageFile.verify(edit self, link: Link) {
  page = @load(link)
  _ = @cache(link.level).put(link.number(), page, 0)
}

// The result is only for reading. To change a page, use `take_page`.
pub fn PageFile.read(edit self, link: Link) -> edit Page fails Damaged | io.Error {
  match link.address {
    :draft(slot) => @drafts[slot] else panic("a draft's link is dropped when it's taken")
    :saved(number, _) => {
      if @cache(link.level).peek_index(number) is none {
        page = @load(link) catch Damaged(damage) { fail Damaged { ..damage, link } }
        _ = @cache(link.level).put(number, page, 0)
      }

      @cache(link.level).lookup(number) else panic("the page was just cached")
    }
  }
}

// Takes a page out, in order to change it or drop it. The link can't be used again.
pub fn PageFile.take_page(edit self, link: Link) -> Page {
  match link.address {
    :draft(slot) => {
      @empty_slots.push(slot)
      @drafts[slot].take() else panic("a draft is taken only once")
    }
    :saved(_, _) => {
      @release(link)
      copy @read(link)
    }
  }
}

// Drops a saved page without reading it.
pub fn PageFile.release(edit self, link: Link) {
  number = link.number()
  if not @is_in_use(number) or @held.has(number) { panic("only a page that's in use is released") }
  @released.push(number)
}

pub fn PageFile.add_draft(edit self, take page: Page) -> Link {
  slot = @empty_slots.pop() else @drafts.size
  link = Link { address: :draft(slot), level: page.level, summary: page.summary() }
  if slot == @drafts.size { @drafts.push(page) } else { @drafts[slot] = page }
  link
}

// Where the next page will be written.
fn PageFile.lowest_free(edit self) -> Size {
  @free_floor = @free.first_from(@free_floor) else @length
  @free_floor
}

// Writes a page whose children are all saved. It can't be read until after `sync`.
pub fn PageFile.write(edit self, take page: Page) -> Link {
  // The page takes the lowest address that wasn't in use, so the file only grows when it's full.
  claim if succeeds {
    result.address is :saved(taken, _)
      and not (old self).is_in_use(taken)
      and @is_in_use(taken)
      and every lower in 0..taken { (old self).is_in_use(lower) }
  }

  number = @lowest_free()
  if not @free.remove(number) { @length += 1 }

  offset = number * @page_size
  if offset != @unwritten_offset + @unwritten.size or @unwritten.size >= max_write_size {
    @write_out()
    @unwritten_offset = offset
  }

  page.encode_to(edit @unwritten, @page_size)
  checksum = crc.crc32c(0, @unwritten.last_items(@page_size))
  link = Link { address: :saved(number, checksum), level: page.level, summary: page.summary() }
  _ = @cache(link.level).put(number, page, 0)
  link
}

fn PageFile.write_out(edit self) {
  if @unwritten.is_empty() { return }

  @needs_sync = true
  @file.write_at(@unwritten_offset, @unwritten)
  @unwritten.clear()
}

pub fn PageFile.sync(edit self) {
  claim every number: Size {
    if succeeds and (old self).is_in_use(number) { @is_stored(number) }
  }

  claim if succeeds and old @needs_sync { io.File.sync returned _ }
  claim if succeeds {
    after io.File.write_at returned _ { io.File.sync returned _ }
  }

  @write_out()
  if @needs_sync { @file.sync() }
  @needs_sync = false
}

// Call this once it's durable that nothing links to the released pages.
pub fn PageFile.finish_commit(edit self) {
  // It holds the released pages that readers need, and gives up the rest, and no others.
  claim every number: Size {
    is_freed = (old @released).has(number) and not @kept.has(number)
    @is_stored(number) == ((old self).is_stored(number) and not is_freed)
  }

  claim every number: Size {
    is_needed = (old @released).has(number) and @kept.has(number)
    @held.has(number) == ((old @held).has(number) or is_needed)
  }

  released = @released.take()
  for done, number in released {
    invariant every page: Size {
      is_released = released[..done].has(page)
      @held.has(page) == ((old @held).has(page) or (is_released and @kept.has(page)))
        and @free.has(page) == ((old @free).has(page) or (is_released and not @kept.has(page)))
    }

    is_new = if @kept.has(number) { @held.add(number) } else { @free.add(number) }
    if not is_new { panic("a page was released twice") }
    @free_floor = min(@free_floor, number)
  }
}
