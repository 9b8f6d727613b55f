// How readers tell an editor what they're reading.
//
// A reader locks one byte of the store's folder for each file, and the byte's offset names that
// file's root. This writes nothing, so it needs neither room nor the right to write, and it ends
// with the reader, however that ends. The locks are all shared, so nobody ever waits for one.
import io
import system { Disk }
import ./ownership { FileNumber }
import ./page { Link }

// A tree that's being read. `root` is its root's page number, and an empty tree has none.
pub data Pin { file: FileNumber, root: Size? }

pub fn Pin.new(file: FileNumber, root: Link?) -> Pin { Pin { file, root: root?.number() } }

// Each file has a zone of offsets. Files whose numbers are a million apart share one, which at
// worst keeps pages that nobody needs.
const zone_count = 1 << 20
const zone_size = 1 << 41

pub const any_length = zone_size - 1

// A reader that's still making its pins locks a range that begins here, after the last zone.
const arrivals = zone_count * zone_size

fn zone_of(file: FileNumber) -> Int { file % zone_count * zone_size }

fn Pin.offset(self) -> Int {
  zone_of(@file) + if @root is some(number) { number + 1 } else { 0 }
}

fn Pin.at(file: FileNumber, offset: Int) -> Pin {
  Pin { file, root: Size.of(offset - zone_of(file) - 1) }
}

pub type Readers { folder: io.File }

pub fn Readers.new(store: Path) -> Readers { Readers { folder: io.open("{store}/") } }

// The pin lasts until this value is dropped.
pub fn Readers.add(self, pin: Pin) { @lock(pin.offset(), 1, :shared) }

// Asks the editor to keep the trees of the last `lag` commits too, until `settle`.
pub fn Readers.arrive(self, lag: Size) { @lock(arrivals, lag + 1, :shared) }
pub fn Readers.settle(self) { @lock(arrivals, zone_size, :unlock) }

// Whether a reader is arriving, and has asked for at least this lag.
pub fn Readers.is_arriving(self, lag: Size) -> Bool { @is_locked(arrivals + lag, 1) }

pub fn Readers.has(self, pin: Pin) -> Bool { @is_locked(pin.offset(), 1) }

// Finds every pin on a file that's held for the whole of this call. It's quicker if it's told how
// many pages the file has.
pub fn Readers.pins(self, file: FileNumber, length: Size = any_length) -> List<Pin> {
  @locked_offsets(zone_of(file), length + 1).map(offset => Pin.at(file, offset))
}

// The system only says whether a range has a lock, so this halves the ranges that do.
fn Readers.locked_offsets(self, from: Int, count: Int) -> List<Int> fails io.Error {
  if not @is_locked(from, count) { return [] }
  if count == 1 { return [from] }

  half = count / 2
  @locked_offsets(from, half) + @locked_offsets(from + half, count - half)
}

fn Readers.lock(self, from: Int, count: Int, mode: system.Lock) {
  if Disk.lock(@folder.handle, from, count, mode) is :failed(reason) { fail @folder.error(reason) }
}

fn Readers.is_locked(self, from: Int, count: Int) -> Bool {
  match Disk.is_locked(@folder.handle, from, count) {
    :locked => true
    :unlocked => false
    :failed(reason) => fail @folder.error(reason)
  }
}
