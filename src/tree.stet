// A copy-on-write B+ tree in one file. Its root is kept elsewhere, so a commit has three steps:
// `flush`, saving `root` durably, and `finish_commit`. After any failure, open the tree again.
part cutting, keeping, shrinking

import bitset { BitSet }
import ./page { Address, Link, Page, Summary }
import ./page_file { Damaged, PageFile }

// An empty tree has no root, and no page in a tree is empty.
pub type Tree {
  pub pages: PageFile,
  pub readonly root: Link?,
  trimmed: List<Link> = [],  // subtrees that were cut off, and whose pages aren't released yet
  ceiling: Size? = none,  // While the file shrinks, the pages from here on have been moved down.
  pub readonly was_hindered: Bool = false,  // Readers held pages during the latest shrinking.
  views: Map<Size, BitSet> = Map(),  // the pages of each earlier tree that's kept, by its root
}

pub fn Tree.open_to_read(take pages: PageFile, root: Link?) -> Tree { Tree { pages, root } }

// There's no saved list of free pages for a crash to spoil. They're the ones that no branch names.
// `pinned` has the roots of the earlier trees that are being read, and `copies` has the pages of
// any mirror that isn't attached yet.
pub fn Tree.open_to_edit(
  take pages: PageFile,
  root: Link?,
  pinned: [Size] = [],
  copies: [Size] = [],
) -> Tree {
  // Nothing is freed or cut off until the file has been found to have this root.
  claim before PageFile.reclaim(_, _) {
    root is none or any PageFile.load(_, link) returned _ { root == link }
  }

  var tree = Tree { pages, root }, in_use = BitSet.of(copies)
  if root is some(link) {
    tree.pages.verify(link)
    tree.mark_pages(link, edit in_use)
  }

  tree.keep(pinned)
  tree.pages.reclaim(in_use)
  tree
}

fn Tree.mark_pages(edit self, link: Link, edit in_use: BitSet) {
  :saved(number, _) = link.address else fail @pages.damaged("it links to a page that wasn't saved")
  if not in_use.add(number) { fail @pages.damaged("page {number} is used twice") }
  if link.level == 0 { return }

  branch = copy @pages.read(link)
  for index in 0..branch.count() { @mark_pages(branch.link(index), edit in_use) }
}

pub fn Tree.summary(self) -> Summary { @root?.summary else Summary {} }

pub fn Tree.height(self) -> Int {
  if @root is some(link) { Int(link.level) + 1 } else { 0 }
}

pub fn Tree.get(edit self, key: [u8]) -> Int? {
  var link = try @root
  while link.level > 0 {
    branch = @pages.read(link)
    link = branch.link(branch.child_index(key))
  }

  @pages.read(link).get(key)
}

// Visits the items in key order.
pub fn Tree.each_item<E>(edit self, visit: fn([u8], Int) fails E) {
  var pending: List<Link> = [@root else return]
  while pending.pop() is some(link) {
    page = @pages.read(link)
    if page.is_leaf() {
      for index in 0..page.count() { visit(page.key(index), page.value(index)) }
    } else {
      for index in reverse 0..page.count() { pending.push(page.link(index)) }
    }
  }
}

// Sets a key's value, or removes the key if `value` is none. The edit counts as traffic in
// `period`.
pub fn Tree.set(edit self, key: [u8], value: Int?, period: Size) {
  var root = if @root is some(link) { @pages.take_page(link) } else { Page(0) }
  @set_under(edit root, key, value, period, is_rightmost: true)
  @set_root(root)
}

fn Tree.set_under(
  edit self,
  edit page: Page,
  key: [u8],
  value: Int?,
  period: Size,
  is_rightmost: Bool,
) {
  if page.is_leaf() { return page.set(key, value, period) }

  index = page.child_index(key)
  is_child_rightmost = is_rightmost and index == page.count() - 1
  var child = @take_child(edit page, index)
  @set_under(edit child, key, value, period, is_child_rightmost)

  // A new highest key starts its own page, so that keys loaded in order leave full pages behind.
  last = child.count() - 1
  if is_child_rightmost and child.used_bytes() > @pages.page_size and child.key(last) == key {
    @add_child(edit page, index, child.split_off(last))
  }

  is_sparse = 4 * child.used_bytes() < @pages.page_size
  if value is none and is_sparse and child.count() > 0 and page.count() > 0 {
    @merge_child(edit page, index, child)
  } else {
    @add_child(edit page, index, child)
  }
}

fn Tree.take_child(edit self, edit parent: Page, index: Int) -> Page {
  link = parent.link(index)
  parent.remove(index)
  @pages.take_page(link)
}

// Links a page into its parent at `index`, as however many pages it needs, which may be none.
pub fn Tree.add_child(edit self, edit parent: Page, index: Int, take child: Page) {
  if child.used_bytes() > @pages.page_size {
    @add_child(edit parent, index, child.split_off(child.middle()))
    @add_child(edit parent, index, child)
  } else if child.count() > 0 {
    first_key = copy child.key(0)
    parent.insert_link(index, first_key, @pages.add_draft(child))
  }
}

// Like `add_child`, but first pools the page's cells with a neighbor's.
fn Tree.merge_child(edit self, edit parent: Page, index: Int, take child: Page) {
  if index == 0 {
    child.append(@take_child(edit parent, 0))
    @add_child(edit parent, 0, child)
  } else {
    var neighbor = @take_child(edit parent, index - 1)
    neighbor.append(child)
    @add_child(edit parent, index - 1, neighbor)
  }
}

// Makes a page the root. The tree gains a level if it's too large, and loses one if it has a single
// child.
fn Tree.set_root(edit self, take page: Page) {
  if page.count() == 0 {
    @root = none
  } else if page.used_bytes() > @pages.page_size {
    var parent = Page(page.level + 1)
    @add_child(edit parent, 0, page)
    @set_root(parent)
  } else if page.count() == 1 and not page.is_leaf() {
    @set_root(@pages.take_page(page.link(0)))
  } else {
    @root = @pages.add_draft(page)
  }
}

// Writes and syncs the changed pages. The last committed tree is still whole afterward.
pub fn Tree.flush(edit self) {
  if @root is some(link) { @root = @write_drafts(link) }
  @pages.sync()
}

fn Tree.write_drafts(edit self, link: Link) -> Link {
  if link.address is :saved(_, _) { return link }

  var page = @pages.take_page(link)
  if not page.is_leaf() {
    for index in 0..page.count() { page.set_link(index, @write_drafts(page.link(index))) }
  }

  @pages.write(page)
}

pub fn Tree.finish_commit(edit self) { @pages.finish_commit() }

// Writes each page to another file, with none free between them, and returns the copy's root.
pub fn Tree.copy_to(edit self, edit target: PageFile) -> Link? {
  @copy_under(try @root, edit target)
}

fn Tree.copy_under(edit self, link: Link, edit target: PageFile) -> Link {
  var page = copy @pages.read(link)
  if not page.is_leaf() {
    for index in 0..page.count() {
      page.set_link(index, @copy_under(page.link(index), edit target))
    }
  }

  target.write(page)
}

// Reads every page, and fails unless the keys rise, each link is true to its page, and `owns`
// accepts every key.
pub fn Tree.check(edit self, owns: fn([u8]) -> Bool) {
  root = @root else return
  var in_use = BitSet.new()
  @mark_pages(root, edit in_use)
  _ = @check_links(root)

  var previous: List<u8>? = none, is_ordered = true, is_in_range = true
  @each_item((key, _) => {
    if previous is some(before) and before >= key { is_ordered = false }
    if not owns(key) { is_in_range = false }
    previous = copy key
  })

  if not is_ordered { fail @pages.damaged("its keys are out of order") }
  if not is_in_range {
    fail @pages.damaged("it has a key that belongs to another file")
  }
}

// Reads the branches, and the leaf at `suspect` if the tree has that one.
pub fn Tree.check_page(edit self, suspect: Address?) {
  var pending: List<Link> = [@root else return]
  while pending.pop() is some(link) {
    if link.level == 0 and link.address != suspect { continue }

    page = @pages.read(link)
    if page.is_leaf() { continue }
    for index in 0..page.count() { pending.push(page.link(index)) }
  }
}

// Returns the lowest key under the link.
fn Tree.check_links(edit self, link: Link) -> List<u8> {
  page = copy @pages.read(link)
  if page.summary() != link.summary { fail @pages.damaged("a page's totals are wrong") }

  if not page.is_leaf() {
    for index in 0..page.count() {
      if @check_links(page.link(index)) != page.key(index) {
        fail @pages.damaged("a branch has the wrong key for a page")
      }
    }
  }

  page.key(0)
}
