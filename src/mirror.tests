import random
import system { FakeDisk }
import ./samples { commit, empty_tree, leaked_pages, model_of, sample_key, saved_items, tree_of }

with Fs, Disk, FileInfo, FileControl = FakeDisk.new()

fn Mirror.edit_source(edit self, edit source: Tree, edit target: Tree, key: Str, value: Int?) {
  source.set(key, value, 0)
  @forget(source.pages.released, edit target)
  commit(edit source)
  commit(edit target)
}

test "the copy has every edit that was made meanwhile, and leaks no page" (seed: u32) {
  var rng = random.new(seed), model = model_of(10, 60)
  var source = tree_of("source", 10, 60), target = empty_tree("target")
  cut = sample_key(rng.below(70))
  var mirror = Mirror(cut)
  for _ in 0..30 {
    (backlog, budget) = (mirror.backlog(edit source), rng.below(8))
    expect mirror.step(edit source, edit target, budget) == min(budget, backlog)
    expect mirror.backlog(edit source) == max(backlog - budget, 0)

    key = sample_key(rng.below(70))
    value: Int? = if rng.below(2) == 0 { none } else { rng.below(1000) }
    mirror.edit_source(edit source, edit target, key, value)
    model.set(key, value)
  }

  _ = mirror.step(edit source, edit target, 1000)
  mirror.attach(edit source, edit target)
  commit(edit target)
  expect saved_items("target", target.root) == model.sorted().filter(((key, _)) => key >= cut)
  expect leaked_pages(target) == 0
}

test "only the pages that changed are copied again" {
  var source = tree_of("source", 0, 60), target = empty_tree("target"), mirror = Mirror("")
  expect mirror.step(edit source, edit target, 1000) == source.summary().pages

  mirror.edit_source(edit source, edit target, sample_key(30), 0)
  height = source.height()
  expect mirror.outdated == height and mirror.step(edit source, edit target, 1000) == height
}

test "a page that's always busy doesn't hold up the others" {
  var source = tree_of("source", 0, 60), target = empty_tree("target"), mirror = Mirror("")
  for value in 0..source.summary().pages {
    _ = mirror.step(edit source, edit target, 1)
    mirror.edit_source(edit source, edit target, sample_key(0), value)
  }

  expect mirror.backlog(edit source) == source.height()
}
