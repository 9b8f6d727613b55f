// Giving a file's free pages back to the disk, by moving the pages at its end down into them.
part of tree

// Moves at most `budget` pages, and returns true once there's no more to gain, or the file has only
// `floor` pages. It takes no new room on the disk. Commit before each step.
pub fn Tree.shrink_step(edit self, budget: Size, floor: Size = 0) -> Bool {
  require budget > 0

  if not @trimmed.is_empty() {
    @release_trimmed(budget)
    return false
  }

  @pages.truncate()
  @was_hindered = not @pages.held.is_empty() or (@was_hindered and @ceiling is not none)

  // The ceiling only falls, so edits between the steps can't keep this going.
  top = min(@ceiling else @pages.length, @pages.length)
  var ceiling = top, moved = 0, held_below = @pages.held.count_in(0, top)

  // A page moves along with its ancestors, and they all need free pages under the ceiling.
  while moved < budget
      and ceiling > floor
      and ceiling - held_below - @summary().pages > (moved + 1) * @height() {
    ceiling -= 1
    if @pages.is_free(ceiling) { continue }
    if @pages.held.has(ceiling) {
      held_below -= 1
      continue
    }

    page = @pages.read_unchecked(ceiling)
    @root = @redraft_path(@root else panic("a page is in use"), page)
    moved += 1
  }

  // A page that was read unchecked may be damaged, and then its key leads to some other page.
  if @pages.released.count(number => ceiling <= number < top) < moved {
    fail @pages.damaged("a page isn't where its keys belong")
  }

  @ceiling = if moved == 0 { none } else { ceiling }
  moved == 0
}

// Makes drafts of the pages from `link` down to `wanted`, so that they get new addresses.
fn Tree.redraft_path(edit self, link: Link, wanted: Page) -> Link {
  var page = @pages.take_page(link)
  if page.level > wanted.level {
    index = page.child_index(wanted.key(0))
    page.set_link(index, @redraft_path(page.link(index), wanted))
  }

  @pages.add_draft(page)
}
