// Keeping the pages of earlier trees in the file, for as long as they're being read. Only their own
// pages are kept, so each costs at most the size that it had, however many edits follow.
part of tree

pub fn Tree.kept_roots(self) -> List<Size> { @views.keys() }

// The root of the kept tree that has the most pages which would otherwise be free.
pub fn Tree.costliest_root(self) -> Size? {
  @views.map((root, view) => (view.count_shared(@pages.held), root)).max()?.1
}

// Keeps the earlier trees whose roots are these pages, and frees what only others needed.
pub fn Tree.keep(edit self, roots: [Size]) {
  if roots == @kept_roots() { return }

  var earlier = replace(edit @views, Map()), wanted = BitSet.new()
  for root in roots {
    view = earlier.swap_remove(root) else @pages_under(root)
    wanted.add_all(view)
    @views[root] = view
  }

  @pages.keep(wanted)
}

// How many pages the file can't go below while the trees with these roots are being read.
pub fn Tree.length_for(edit self, roots: [Size]) -> Size {
  roots.filter_map(root => @pages_under(root).last()).max().map(last => last + 1) else 0
}

// A reader that has given way still has its pin, so this may be any page, or part of one. Whatever
// it holds mustn't stop an editor.
fn Tree.pages_under(edit self, root: Size) -> BitSet {
  var found = BitSet.of([root])
  var pending = @pages.links_in(root) catch Damaged(_) { return found }
  while pending.pop() is some(link) {
    if not found.add(link.number()) or link.level == 0 { continue }

    branch = @pages.read(link) catch Damaged(_) { continue }
    pending.append(branch.saved_links(@pages.length))
  }

  found
}
