// A slab allocator that runs a design in a real block of memory.
//
// Each byte says what it's being used for, so the waste can be counted from the memory alone. As a
// debugging allocator does, this one fills each block with junk as it hands it out. The caller
// overwrites what it asked for, so the junk that's left was lost to rounding.
import ./design { Design, Totals }

const untouched: u8 = 0
const junk: u8 = 0xa5
const written: u8 = 0xff

// The part of a class's newest slab that hasn't been handed out.
data Cursor { next: Int = 0, end: Int = 0 }

pub type Region {
  plan: read Design,
  memory: List<u8>,
  carved: Int = 0,  // The slabs lie end to end, up to here.
  cursors: List<Cursor>,
}

pub fn Region.new(plan: Design, bytes: Size) -> Region {
  Region {
    plan,
    memory: List.filled(bytes, untouched),
    cursors: List.filled(plan.classes.size, Cursor {}),
  }
}

// Returns the block's offset, or none if it needs a new slab and there's no room for one.
pub fn Region.allocate(edit self, size: Int) -> Int? {
  index = @plan.lookup.class_of(size)
  class = @plan.classes[index]
  edit cursor = @cursors[index]
  if cursor.end - cursor.next < class.size {
    slab_bytes = @plan.slab_bytes(class)
    if @memory.size - @carved < slab_bytes { return none }

    cursor = Cursor { next: @carved, end: @carved + slab_bytes }
    @carved += slab_bytes
  }

  block = cursor.next
  cursor.next += class.size
  @memory[block..cursor.next].fill(junk)
  block
}

pub fn Region.write(edit self, block: Int, size: Int) { @memory[block..block + size].fill(written) }

// Counts the bytes in the slabs. If two blocks overlapped, too few would be marked.
pub fn Region.measure(self) -> Totals {
  var totals = Totals {}

  // A chunk stays in the cache for all three counts.
  for chunk in @memory[..@carved].chunks(chunk_bytes) {
    totals.requested += count_bytes(chunk, written)
    totals.rounding += count_bytes(chunk, junk)
    totals.unused += count_bytes(chunk, untouched)
  }

  totals
}

pub fn Region.free_all(edit self) {
  @memory[..@carved].fill(untouched)
  @cursors.fill(Cursor {})
  @carved = 0
}

// A count of this many bytes fits in a u16, which keeps the vector lanes narrow.
const chunk_bytes = 1 << 14

simd fn count_bytes(chunk: [u8], mark: u8) -> Int {
  require chunk.size <= chunk_bytes

  var count = u16(0)
  for byte in chunk { count +%= u16(byte == mark) }

  count
}
