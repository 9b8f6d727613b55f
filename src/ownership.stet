// Which file owns which keys. A value of this type can't leave a key without an owner, or give it
// two, and one that's read from the disk is tested against the same claims.
import bytes { Bytes }

pub type FileNumber = Size

// A range runs from its key up to the next range's, which it doesn't include.
pub data Range { from: List<u8>, file: FileNumber }

pub type Ownership { pub readonly ranges: List<Range> }
  claim @ranges.size > 0 and @ranges[0].from.size == 0
  // allow(slow-guard): there's one range for each file, and a thousand take milliseconds.
  claim every j in 0..@ranges.size {
    every i in 0..j {
      @ranges[i].from < @ranges[j].from and @ranges[i].file != @ranges[j].file
    }
  }

pub Ownership is Bytes

pub fn Ownership.new(file: FileNumber) -> Ownership {
  Ownership { ranges: [Range { from: [], file }] }
}

pub spec fn Ownership.covers(self, index: Int, key: [u8]) -> Bool {
  0 <= index < @ranges.size
    and @ranges[index].from <= key
    and (index + 1 == @ranges.size or key < @ranges[index + 1].from)
}

pub fn Ownership.index_of(self, key: [u8]) -> Size {
  // Every key is in exactly one range, and this is it.
  claim @covers(result, key)
  claim every index in 0..@ranges.size {
    if @covers(index, key) { index == result }
  }

  @ranges.partition_point(range => range.from <= key) - 1
}

pub fn Ownership.owner(self, key: [u8]) -> FileNumber { @ranges[@index_of(key)].file }

// Gives a new file the keys from `cut` to the end of the range that `cut` is in.
pub fn Ownership.split(edit self, cut: [u8], file: FileNumber) {
  require @ranges.all(range => range.from != cut and range.file != file)

  // Those keys move, and no other key does.
  claim every key: List<u8> {
    was = (old self).owner(key)
    @owner(key) == if cut <= key and was == (old self).owner(cut) { file } else { was }
  }

  @ranges.insert(@index_of(cut) + 1, Range { from: cut, file })
}

// Makes one range of the one at `lower` and the next. `keeper` is the file of either.
pub fn Ownership.join(edit self, lower: Size, keeper: FileNumber) {
  require lower + 1 < @ranges.size
  require keeper == @ranges[lower].file or keeper == @ranges[lower + 1].file

  // The keeper gets the keys of both, and no other key moves.
  claim every key: List<u8> {
    was = (old self).index_of(key)
    @owner(key) == if was == lower or was == lower + 1 { keeper } else { (old self).owner(key) }
  }

  @ranges.remove(lower + 1)
  @ranges[lower].file = keeper
}
