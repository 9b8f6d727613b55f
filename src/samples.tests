// Keys, trees and a plain model that several modules' tests share.
import file_details
import io
import system
import ./page { Link }
import ./page_file { PageFile }
import ./tree { Tree }

// A key that sorts by its number. Most are long, so that a few dozen make a tall tree.
pub fn sample_key(number: Int) -> Text {
  "k{number.zero_pad(4)}".pad_end([255, 255, 5, 200, 90][number % 5], 'x')
}

// What should be stored.
pub data Model { items: Map<Text, Int> = Map() }

pub fn Model.set(edit self, key: Str, value: Int?) {
  if value is some(number) { @items[key] = number } else { @items.swap_remove(key) }
}

pub fn Model.sorted(self) -> List<(Text, Int)> {
  @items.map((key, value) => (copy key, value)).sorted()
}

pub fn empty_tree(path: Path) -> Tree {
  Tree.open_to_edit(PageFile(io.open_to_write(path), 1024), none)
}

// A committed tree, which maps the key of each number in `from..to` to that number.
pub fn tree_of(path: Path, from: Int, to: Int) -> Tree {
  var tree = empty_tree(path)
  for number in from..to { tree.set(sample_key(number), number, 0) }
  commit(edit tree)
  tree
}

pub fn model_of(from: Int, to: Int) -> Model {
  var model = Model {}
  for number in from..to { model.set(sample_key(number), number) }
  model
}

pub fn commit(edit tree: Tree) {
  tree.flush()
  tree.finish_commit()
}

// The pages that are neither free nor in the tree.
pub fn leaked_pages(tree: Tree) -> Int {
  is_free = List.filled_by(tree.pages.length, number => tree.pages.is_free(number))
  is_free.count(free => not free) - tree.summary().pages
}

// Opens the file afresh, checks the tree at `root`, and returns its items.
pub fn saved_items(path: Path, root: Link?) -> List<(Text, Int)> {
  var tree = Tree.open_to_read(PageFile(io.open(path), 1024), root), items = List<(Text, Int)>()
  tree.check(_ => true)
  tree.each_item((key, value) => items.push((key.utf8_lossy(), value)))
  items
}

// Copies a folder as `cp -a` does, or with `follows_links`, as `cp -aL` does.
pub fn copy_folder(from: Path, to: Path, follows_links: Bool = false) fails io.Error {
  io.make_folders(to)
  for entry in io.list(from) {
    source = system.any_path("{from.display()}/{entry.name}")
    target: Path = "{to}/{entry.name}"
    if entry.stat.kind is :link and not follows_links {
      leads_to = file_details.link_target(source).utf8_lossy()
      file_details.make_symlink(system.any_path(leads_to), target)
    } else if io.stat(source)?.kind == :folder {
      copy_folder(source, target, follows_links)
    } else {
      io.copy_file(source, target)
    }
  }
}
