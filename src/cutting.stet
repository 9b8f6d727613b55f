// Cutting a side off a tree, and joining one on. Each changes only the pages along the seam.
part of tree

// Removes every key from `cut` on. The tree must have no drafts.
pub fn Tree.trim(edit self, cut: [u8]) {
  var root = @pages.take_page(@root else return)
  @trim_under(edit root, cut)
  @set_root(root)
}

fn Tree.trim_under(edit self, edit page: Page, cut: [u8]) {
  upper = page.cut_off(cut)
  if page.is_leaf() { return }

  for index in 0..upper.count() { @trimmed.push(upper.link(index)) }

  if page.count() > 0 {
    last = page.count() - 1
    var child = @take_child(edit page, last)
    @trim_under(edit child, cut)
    @add_child(edit page, last, child)
  }
}

// Releases pages that `trim` cut off. It reads at most `budget` branches to find them.
fn Tree.release_trimmed(edit self, budget: Int) {
  var branches_read = 0
  while branches_read < budget and @trimmed.pop() is some(link) {
    @pages.release(link)
    if link.level > 0 {
      branch = @pages.read(link)
      for index in 0..branch.count() { @trimmed.push(branch.link(index)) }
      branches_read += 1
    }
  }
}

// Joins on another tree in the same file, whose keys are all below this one's or all above them.
pub fn Tree.graft(edit self, take other_root: Page) {
  if other_root.count() == 0 { return }

  root = @pages.take_page(@root else return @set_root(other_root))
  if root.key(0) < other_root.key(0) {
    @set_root(@concatenate(root, other_root))
  } else {
    @set_root(@concatenate(other_root, root))
  }
}

// Goes down the taller tree's edge until the levels match, and pools the two pages there.
fn Tree.concatenate(edit self, take lower: Page, take upper: Page) -> Page {
  if lower.level < upper.level {
    child = @take_child(edit upper, 0)
    @add_child(edit upper, 0, @concatenate(lower, child))
    return upper
  }

  if lower.level > upper.level {
    last = lower.count() - 1
    child = @take_child(edit lower, last)
    @add_child(edit lower, last, @concatenate(child, upper))
  } else {
    lower.append(upper)
  }

  lower
}
