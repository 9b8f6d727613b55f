import ./catalog { FileEntry }
import ./page { Link, Summary }
import ./traffic { Traffic }

// Files 1, 2 and so on, each with that many pages and recent edits. File n begins at the key "n".
fn catalog_of(files: [(Size, Size)]) -> Catalog {
  var catalog = Catalog(1024, Moment.epoch())
  for index, (pages, edits) in files {
    if index > 0 { catalog.ownership.split("{index + 1}", index + 1) }
    var summary = Summary { pages }
    for _ in 0..edits { summary.traffic.add(Traffic.of_one_edit(0)) }
    catalog.files[index + 1] = FileEntry { root: Link { address: :saved(0, 0), level: 0, summary } }
  }

  catalog
}

const limits = Limits { max_size: 100 * 1024, quiet_traffic: 10 }

fn job_for(files: [(Size, Size)]) -> JobRequest? { limits.next_job(catalog_of(files)) }

test "a file over the limit is split, unless it's a single page" {
  expect job_for([(100, 0)]) is none
  expect job_for([(1, 0), (1, 0), (101, 0)]) == :split_holding("3".bytes)
  expect Limits { ..limits, max_size: 1 }.next_job(catalog_of([(1, 0)])) is none
}

test "neighbors are joined if they're small, quiet and in one folder" {
  expect job_for([(90, 0), (25, 5), (25, 5)]) == :join("3".bytes)
  expect job_for([(25, 5), (26, 5)]) is none
  expect job_for([(25, 5), (25, 6)]) is none
  expect job_for([(1, 0), (90, 0), (1, 0)]) is none

  var apart = catalog_of([(1, 0), (1, 0)])
  apart.entry(2).folder = "annex"
  expect limits.next_job(apart) is none
}

test "a job that's postponed gives its turn to the next" {
  catalog = catalog_of([(101, 0), (102, 0), (1, 0), (1, 0), (1, 0)])
  jobs: List<JobRequest> = [
    :split_holding("2".bytes),
    :split_holding([]),
    :join("4".bytes),
    :join("5".bytes),
  ]
  for index, job in jobs { expect limits.next_job(catalog, jobs[..index]) == job }
  expect limits.next_job(catalog, jobs) is none
}
