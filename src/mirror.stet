// A copy of one side of a live tree, which is built up page by page in another tree's file.
//
// An edit replaces every page from its leaf to the root, and `forget` then drops their copies. So
// a page that has a copy is unchanged, along with all that's under it. Nothing links to the copies
// until `attach`, so after a crash they're just free pages.
import ./page { Link, Page }
import ./tree { Tree }

pub type Mirror {
  pub readonly from: List<u8>,  // The keys from this one on are copied.
  copies: Map<Size, Link> = Map(),  // by the number of the original page
  cursor: List<u8>,  // Each step goes on from here, so a busy page is copied once in each pass.
  pub readonly outdated: Int = 0,  // how many copies have been dropped
}

pub fn Mirror.new(from: [u8]) -> Mirror { Mirror { from, cursor: from } }

// The pages that the copies take in the target's file.
pub fn Mirror.pages(self) -> List<Size> { @copies.map((_, link) => link.number()) }

// Call this with the pages that each edit of the source releases.
pub fn Mirror.forget(edit self, changed: [Size], edit target: Tree) {
  for number in changed {
    target.pages.release(@copies.swap_remove(number) else continue)
    @outdated += 1
  }
}

// How many pages still need copying. Those that the cut runs through are left for `attach`.
pub fn Mirror.backlog(self, edit source: Tree) -> Size {
  var link = source.root else return 0
  var side_pages = 0
  loop {
    page = source.pages.read(link)
    below = page.count_below(@from)
    if below == 0 { side_pages += link.summary.pages }
    if below == 0 or page.is_leaf() { return side_pages - @copies.size }

    for index in below..page.count() { side_pages += page.link(index).summary.pages }
    link = page.link(below - 1)
  }
}

// Copies `budget` pages, or the whole backlog if that's less, and returns how many. The source must
// have no drafts.
pub fn Mirror.step(edit self, edit source: Tree, edit target: Tree, budget: Size) -> Size {
  root = source.root else return 0
  var left = budget
  @copy_under(root, edit source, edit target, edit left)
  if left > 0 {
    @cursor = @from
    @copy_under(root, edit source, edit target, edit left)
  }

  target.pages.sync()  // This keeps the final step's sync short.
  budget - left
}

fn Mirror.copy_under(edit self, link: Link, edit source: Tree, edit target: Tree, edit left: Size) {
  if left == 0 or @copies.has(link.number()) { return }

  var page = copy source.pages.read(link)
  if not page.is_leaf() {
    for index in page.child_index(@cursor)..page.count() {
      @copy_under(page.link(index), edit source, edit target, edit left)
    }
  }

  if left == 0 or page.key(0) < @from or not @link_to_copies(edit page) { return }

  if page.is_leaf() {
    if page.key(0) < @cursor { return }
    @cursor = page.key(0) + [0]  // That's the very next key, so this pass is done with the leaf.
  }

  @copies[link.number()] = target.pages.write(page)
  left -= 1
}

// Points a branch at its children's copies. Returns false if one of them has none yet.
fn Mirror.link_to_copies(self, edit page: Page) -> Bool {
  if page.is_leaf() { return true }

  for index in 0..page.count() {
    page.set_link(index, @copies.get(page.link(index).number()) else return false)
  }

  true
}

// Once there's no backlog, makes the copy a part of the target's tree.
pub fn Mirror.attach(self, edit source: Tree, edit target: Tree) {
  root = source.root else return
  copied_root = match @copies.get(root.number()) {
    some(link) => target.pages.take_page(link)
    none => @copy_along_cut(root, edit source, edit target)
  }

  target.graft(copied_root)
}

// Returns the upper part of a page that the cut runs through.
fn Mirror.copy_along_cut(self, link: Link, edit source: Tree, edit target: Tree) -> Page {
  var lower = copy source.pages.read(link)
  var upper = lower.cut_off(@from)
  if not @link_to_copies(edit upper) { panic("the copy is attached only when it has no backlog") }

  if not lower.is_leaf() and lower.count() > 0 {
    child = @copy_along_cut(lower.link(lower.count() - 1), edit source, edit target)
    target.add_child(edit upper, 0, child)
  }

  upper
}
