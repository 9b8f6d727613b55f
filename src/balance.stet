// When the engine splits and joins files by itself.
import ./catalog { Catalog }
import ./ownership { FileNumber }
import ./requests { Job }

pub data Limits { max_size: Int, quiet_traffic: Int }

// Splits come first, since a file that's too large can fill its disk.
pub fn Limits.next_job(self, catalog: Catalog) -> Job? {
  largest = catalog.largest_file()
  if catalog.size(largest) > @max_size and catalog.summary(largest).pages > 1 {
    return :split_largest
  }

  ranges = catalog.ownership.ranges
  for index in 1..ranges.size {
    if @should_join(catalog, ranges[index - 1].file, ranges[index].file) {
      return :join(ranges[index].from)
    }
  }

  none
}

// The joined file has room to double, so it isn't split again at once. Files in different folders
// stay apart, since somebody put them on different disks for lack of room.
fn Limits.should_join(self, catalog: Catalog, lower: FileNumber, upper: FileNumber) -> Bool {
  catalog.size(lower) + catalog.size(upper) <= @max_size / 2
    and catalog.recent_edits(lower) + catalog.recent_edits(upper) <= @quiet_traffic
    and catalog.entry(lower).folder == catalog.entry(upper).folder
}
