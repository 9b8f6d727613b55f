// How the store is shown to people.
import printf
import unicode
import ./catalog { Catalog }
import ./store { Plan, Switch }

// A table of which file holds each range.
pub fn ranges(catalog: Catalog) -> Text {
  var rows: List<List<Text>> = [["FROM", "BELOW", "FILE", "ITEMS", "SIZE", "TRAFFIC"]]
  for index, range in catalog.ownership.ranges {
    next = catalog.ownership.ranges.get(index + 1)
    rows.push([
      if index == 0 { "(start)" } else { range.from.utf8_lossy() },
      next?.from.utf8_lossy() else "(end)",
      catalog.name(range.file),
      "{catalog.summary(range.file).items}",
      printf.format_size(catalog.size(range.file), :binary),
      "{catalog.recent_edits(range.file)}",
    ])
  }

  unicode.format_table(rows, [:left, :left, :left, :right, :right, :right])
}

// Call this when the job starts, since the catalog forgets a join's source at its end.
pub fn plan(catalog: Catalog, planned: Plan) -> Text {
  source = catalog.name(planned.source)
  target = catalog.name(planned.target)
  match planned.kind {
    :split => "split {source} at {planned.boundary.utf8_lossy()} into {target}"
    :join => "join {source} into {target}"
  }
}

pub fn effort(switch: Switch, waits: Int) -> Text {
  pages = switch.copied.with_noun("page", "pages")
  "copied {pages}, {switch.outdated} went stale, edits waited {waits.with_noun("time", "times")}"
}
