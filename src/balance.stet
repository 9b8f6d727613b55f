// Which automatic job the files call for. A job is automatic if nobody asked for it.
import ./catalog { Catalog }
import ./ownership { FileNumber }
import ./requests { JobRequest }

pub data Limits { max_size: Int, quiet_traffic: Int }

// Splits come first, since a file that's too large can fill its disk. The `postponed` jobs are
// passed over, so that they hold up no others.
pub fn Limits.next_job(self, catalog: Catalog, postponed: [JobRequest] = []) -> JobRequest? {
  claim if result is some(job) { not postponed.has(job) }

  ranges = catalog.ownership.ranges
  too_large = ranges.filter(range => {
    @should_split(catalog, range.file) and not postponed.has(:split_holding(range.from))
  })

  if too_large.max_by(range => catalog.bulk(range.file)) is some(largest) {
    return :split_holding(largest.from)
  }

  for index in 1..ranges.size {
    upper = ranges[index]
    if not @should_join(catalog, ranges[index - 1].file, upper.file) { continue }
    if not postponed.has(:join(upper.from)) { return :join(upper.from) }
  }

  none
}

fn Limits.should_split(self, catalog: Catalog, file: FileNumber) -> Bool {
  catalog.size(file) > @max_size and catalog.summary(file).pages > 1
}

// The joined file has room to double, so it isn't split again at once. Files in different folders
// stay apart, since somebody put them on different disks for lack of room.
fn Limits.should_join(self, catalog: Catalog, lower: FileNumber, upper: FileNumber) -> Bool {
  catalog.size(lower) + catalog.size(upper) <= @max_size / 2
    and catalog.recent_edits(lower) + catalog.recent_edits(upper) <= @quiet_traffic
    and catalog.entry(lower).folder == catalog.entry(upper).folder
}
