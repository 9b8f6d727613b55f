import system { FakeDisk }

with Fs, Disk, FileInfo, FileControl = FakeDisk.new()

fn open_pages() -> PageFile { PageFile(io.open_to_write("pages"), 1024) }

fn leaf_with(value: Int) -> Page {
  var leaf = Page(0)
  leaf.set("masa", value, 0)
  leaf
}

// Makes a file with a leaf for each number below `count`.
fn write_leaves(count: Size) -> List<Link> {
  var pages = open_pages()
  links = List.filled_by(count, value => pages.write(leaf_with(value)))
  pages.sync()
  links
}

test "synced pages survive a power cut" {
  links = write_leaves(20)
  Disk.restart(0)
  var pages = open_pages()
  for value, link in links { expect pages.read(link) == leaf_with(value) }
}

test "a draft stays in memory" {
  var pages = open_pages()
  link = pages.add_draft(leaf_with(1))
  pages.sync()
  expect pages.read(link) == leaf_with(1) and io.read("pages").is_empty()
  expect pages.take_page(link) == leaf_with(1) and pages.released.is_empty()
}

test "a page's address is reused only after the commit" {
  links = write_leaves(2)
  var pages = open_pages()
  page = pages.take_page(links[0])
  expect pages.write(page).address is :saved(2, _)

  pages.finish_commit()
  expect pages.write(page).address is :saved(0, _)
}

test "reclaiming frees unused pages, and cuts off those at the end" {
  _ = write_leaves(5)
  var pages = open_pages()
  expect pages.reclaim(BitSet.of([5])) fails Damaged { problem: "it's cut short", .. }

  pages.reclaim(BitSet.of([0, 2]))
  expect pages.lowest_free() == 1 and io.read("pages").size == 3 * 1024
}

test "a changed byte is reported" (position: u16) {
  links = write_leaves(1)
  var bytes = io.read("pages")
  bytes[position % 1024] ^= 1
  io.save("pages", bytes)

  var pages = open_pages()
  expect pages.read(links[0]) fails Damaged { problem: "page 0 has the wrong checksum", .. }
}

test "a page on the wrong level, or one that's cut short, is reported" {
  link = write_leaves(1)[0]
  var pages = open_pages()
  expect pages.read(Link { ..link, level: 1 }) fails Damaged { problem: "page 0 is malformed", .. }

  pages.file.resize(1023)
  expect pages.read(link) fails Damaged { problem: "it's cut short", .. }
}
