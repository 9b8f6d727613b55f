// The one small file that says what the store is: who owns each range, and each file's root.
// Replacing it commits edits to any number of files, or a change of owner, all at once.
import bytes { Bytes }
import crc
import io
import ./ownership { FileNumber, Ownership }
import ./page { Link, PageSize, Summary }
import ./page_file { Damaged }
import ./readers { Pin }
import ./traffic { Period }

// The top of room.stet says how the three marks about shrinking fit together.
pub data FileEntry {
  folder: Text? = none,  // a folder inside the store's, which may be on another disk
  root: Link? = none,
  needs_shrinking: Bool = false,

  // A random part of the file's name, so that no other store which uses its folder has that name.
  tag: u32? = none,

  // Readers have kept pages in the file since it was last packed, so it may have grown for them.
  is_swollen: Bool = false,

  // Its latest shrinking is automatic, so trouble in that stops no command.
  is_shrinking_automatic: Bool = false,
}

// Catalogs save that field under its earlier name.
pub FileEntry is Bytes { is_shrinking_automatic as "shrinks_unasked" }

// The store's own folder is locked, so only a file in another one needs a tag.
pub fn FileEntry.new(folder: Str?) -> FileEntry {
  name = folder else return FileEntry {}
  FileEntry { folder: name, tag: new_tag() }
}

pub fn FileEntry.schedule_shrinking(edit self, is_automatic: Bool) {
  @needs_shrinking = true
  @is_shrinking_automatic = is_automatic
}

pub fn new_tag() -> u32 { u32(Random.below(1 << 32)) }

pub data Catalog {
  page_size: PageSize,
  period: Period,
  ownership: Ownership,

  // This lists a new file before it's made, and a retired one until it's removed. So after a crash,
  // those that own no range are the ones to remove.
  files: Map<FileNumber, FileEntry>,

  // The full path of the folder in which the store was last edited. Earlier versions kept none.
  place: Text? = none,

  // The tag of the spare in each other folder. It's listed before it's made, as a file is.
  spares: Map<Text, u32> = Map(),

  // This rises whenever a root or an owner changes.
  commits: Size = 0,

  // The roots that each of the last few commits replaced, oldest first. Their trees are kept while
  // a reader is arriving, since it may be about to pin them.
  replaced: List<List<Pin>> = [],
}

Catalog is Bytes { is_saved = true }

pub const first_file: FileNumber = 1

pub fn Catalog.new(page_size: PageSize, now: Moment) -> Catalog {
  Catalog {
    page_size,
    period: Period { number: 0, began: now },
    ownership: Ownership(first_file),
    files: Map.of_pairs([(first_file, FileEntry {})]),
  }
}

pub fn Catalog.entry(self, file: FileNumber) -> edit FileEntry {
  @files.get(file) else panic("every file in use is listed")
}

// A folder's spare is forgotten along with its last file.
pub fn Catalog.forget(edit self, file: FileNumber) {
  folder = @files.swap_remove(file)?.folder else return
  if @files.all((_, entry) => entry.folder != folder) { @spares.swap_remove(folder) }
}

// The files that own a range, in key order.
pub fn Catalog.owners(self) -> List<FileNumber> { @ownership.ranges.map(range => range.file) }

pub fn Catalog.is_owner(self, file: FileNumber) -> Bool {
  @ownership.ranges.any(range => range.file == file)
}

pub fn Catalog.pin(self, file: FileNumber) -> Pin { Pin(file, @entry(file).root) }

pub fn Catalog.is_current(self, pin: Pin) -> Bool { @is_owner(pin.file) and pin == @pin(pin.file) }

pub fn Catalog.summary(self, file: FileNumber) -> Summary {
  @entry(file).root?.summary else Summary {}
}

// The size of the pages that are in use. The file also has some free ones.
pub fn Catalog.size(self, file: FileNumber) -> Int { @summary(file).pages * @page_size }

// Files are ranked by this when the largest is wanted.
pub fn Catalog.bulk(self, file: FileNumber) -> (Int, Size) { (@size(file), @summary(file).items) }

pub fn Catalog.largest_file(self) -> FileNumber {
  largest = @ownership.ranges.max_by(range => @bulk(range.file))
  largest?.file else panic("a store has a file")
}

pub fn Catalog.recent_edits(self, file: FileNumber) -> Size {
  @summary(file).traffic.edits_in(@period.number)
}

fn FileEntry.base_name(self, file: FileNumber) -> Text {
  number = file.zero_pad(4)
  if @tag is some(tag) { "{number}-{tag.hex(8)}.pages" } else { "{number}.pages" }
}

pub fn FileEntry.path(self, store: Path, file: FileNumber) -> Path {
  match @folder {
    some(name) => "{store}/{name}/{@base_name(file)}"
    none => "{store}/{@base_name(file)}"
  }
}

pub fn Catalog.name(self, file: FileNumber) -> Text {
  name = @entry(file).base_name(file)
  if @entry(file).folder is some(folder) { "{folder}/{name}" } else { name }
}

pub fn Catalog.path(self, store: Path, file: FileNumber) -> Path { @entry(file).path(store, file) }

pub fn catalog_path(store: Path) -> Path { "{store}/catalog" }

pub fn Catalog.encode(self) -> List<u8> {
  body = bytes.encode(self)
  concat([crc.crc32c(0, body).le_bytes(), body])
}

// Returns the checksum that it was saved with.
pub fn Catalog.save(self, store: Path) -> ignorable u32? {
  saved = @encode()
  io.save(catalog_path(store), saved)
  saved.le32(0)
}

// This tells one catalog from another, without reading the rest.
pub fn saved_checksum(store: Path) -> u32? {
  io.open(catalog_path(store)).read_exact(0, 4)?.le32(0)
}

pub fn Catalog.load(store: Path) -> Catalog {
  path = catalog_path(store)

  // `io.read` gives up on a file that keeps being replaced, as this one is by a busy editor.
  var catalog = decode(io.open(path).read_all())
    else fail Damaged { file: path.display(), problem: "it isn't a whole catalog" }
  catalog.period.advance_to(Clock.now())
  catalog
}

fn decode(saved: [u8]) -> Catalog? {
  checksum = try saved.le32(0)
  if checksum != crc.crc32c(0, saved[4..]) { return none }

  catalog = try bytes.try_decode<Catalog>(saved[4..])
  if catalog.ownership.ranges.all(range => catalog.files.has(range.file)) { catalog } else { none }
}
