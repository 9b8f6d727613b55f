// Picks the key at which to split a tree, from the sizes and traffic of its pages. Each link has
// the totals of all that's under it, so this reads just one page on each level.
import ./page { Page, Summary }
import ./tree { Tree }

data Load { bytes: Size = 0, traffic: Size = 0 }

fn Load.of(summary: Summary, period: Size) -> Load {
  Load { bytes: summary.bytes, traffic: summary.traffic.units_in(period) }
}

fn Load.plus(self, other: Load) -> Load {
  Load { bytes: @bytes + other.bytes, traffic: @traffic + other.traffic }
}

// A part's share of the bytes counts twice as much as its share of the traffic.
fn Load.is_over_half_of(self, whole: Load) -> Bool {
  require @traffic <= whole.traffic, whole.bytes > 0

  // However lopsided the traffic is, the halfway point is in the middle half of the bytes.
  claim if 4 * @bytes <= whole.bytes { not result }
  claim if 4 * @bytes > 3 * whole.bytes { result }

  if whole.traffic == 0 { return 2 * @bytes > whole.bytes }

  // Both shares are scaled by the product of the totals.
  size_share = i128(@bytes) * whole.traffic
  traffic_share = i128(@traffic) * whole.bytes
  2 * (2 * size_share + traffic_share) > 3 * i128(whole.bytes) * whole.traffic
}

// Returns the first key of the upper side, or none if there aren't two items to divide.
pub fn dividing_key(edit tree: Tree) -> List<u8>? {
  var link = try tree.root
  period = link.summary.traffic.period
  whole = Load.of(link.summary, period)
  var below = Load {}, next_key: List<u8>? = none
  loop {
    page = tree.pages.read(link)
    var index = 0
    while index + 1 < page.count() {
      through = below.plus(cell_load(page, index, period))
      if through.is_over_half_of(whole) { break }
      below = through
      index += 1
    }

    if index + 1 < page.count() { next_key = copy page.key(index + 1) }

    // The lower side keeps the first item, even if that's over half by itself.
    if page.is_leaf() {
      return if below.bytes == 0 { next_key } else { copy page.key(index) }
    }

    link = page.link(index)
  }
}

// A leaf's traffic is taken to be spread evenly over its items.
fn cell_load(page: Page, index: Int, period: Size) -> Load {
  if not page.is_leaf() { return Load.of(page.link(index).summary, period) }

  traffic = Load.of(page.summary(), period).traffic / page.count()
  Load { bytes: page.cell_size(index), traffic }
}
