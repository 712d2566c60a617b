// A slab allocator that runs a design in a real block of memory.
//
// Each byte says what it's being used for, so the waste can be counted from the memory alone. As a
// debugging allocator does, this one fills each block with junk as it hands it out. The caller
// overwrites what it asked for, so the junk that's left was lost to rounding.
part proofs/region

import ./design { Design, Totals }

const untouched: u8 = 0
const junk: u8 = 0xa5
const written: u8 = 0xff

// The part of a class's newest slab that hasn't been handed out.
data Cursor { next: Int = 0, end: Int = 0 }

// The bytes in `start..end`, which are a block or a slab of the class with that number.
pub data Span { class: Int, start: Int, end: Int }

pub spec fn are_apart(spans: [Span]) -> Bool {
  every j in 0..spans.size {
    every i in 0..j {
      spans[i].end <= spans[j].start or spans[j].end <= spans[i].start
    }
  }
}

pub spec fn is_in_a_slab(span: Span, slabs: [Span]) -> Bool {
  any slab in slabs {
    slab.class == span.class and slab.start <= span.start and span.end <= slab.end
  }
}

pub type Region {
  plan: read Design,
  memory: List<u8>,
  carved: Int = 0,  // The slabs lie end to end, up to here.
  cursors: List<Cursor>,
  blocks: ProofOnly<List<Span>> = proof_only([]),  // All that are live.
  slabs: ProofOnly<List<Span>> = proof_only([]),
}
  claim @plan.can_be_carved()
  claim are_apart(@blocks) and are_apart(@slabs)
  claim every block in @blocks {
    block.start % @plan.constraints.rules.alignment == 0 and is_in_a_slab(block, @slabs)
  }
  claim every slab in @slabs {
    is_slab_of(@plan, slab) and 0 <= slab.start and slab.end <= @carved
  }
  claim 0 <= @carved <= @memory.size

  // These keep the claims above true of the next block.
  claim @carved % @plan.constraints.rules.alignment == 0
  claim cursors_are_free(@cursors, @blocks, @carved)
  claim cursors_are_in_slabs(@cursors, @slabs, @plan.constraints.rules.alignment)

pub fn Region.new(plan: Design, bytes: Int) -> Region {
  proved require plan.can_be_carved(), bytes <= Size.max_items()

  Region {
    plan,
    memory: List.filled(bytes, untouched),
    cursors: List.filled(plan.classes.size, Cursor {}),
  }
}

// Returns the block's offset, or none if it needs a new slab and there's no room for one.
pub fn Region.allocate(edit self, size: Int) -> Int? {
  // A block is of the smallest class that holds the request, and is live until `free_all`.
  claim if result is some(start) {
    class = @plan.lookup.class_of(size)
    @blocks == old @blocks + [Span { class, start, end: start + @plan.classes[class].size }]
      and @plan.classes[class].size >= size
  }

  claim if result is none { @blocks == old @blocks }

  index = @plan.lookup.class_of(size)
  class = @plan.classes[index]
  edit cursor = @cursors[index]
  if cursor.end - cursor.next < class.size {
    slab_bytes = @plan.slab_bytes(class)
    if @memory.size - @carved < slab_bytes { return none }

    cursor = Cursor { next: @carved, end: @carved + slab_bytes }
    @carved += slab_bytes
    @slabs = proof_only(@slabs + [Span { class: index, start: cursor.next, end: cursor.end }])
  }

  block = cursor.next
  cursor.next += class.size
  @blocks = proof_only(@blocks + [Span { class: index, start: block, end: cursor.next }])
  @memory[block..cursor.next].fill(junk)
  block
}

// Whether a live block starts there and has that many bytes.
pub spec fn Region.has_block(self, start: Int, size: Int) -> Bool {
  any block in @blocks { block.start == start and start + size <= block.end }
}

pub fn Region.write(edit self, block: Int, size: Int) {
  proved require @has_block(block, size)

  @memory[block..block + size].fill(written)
}

// Counts the bytes in the slabs. If two blocks overlapped, too few would be marked.
pub fn Region.measure(self) -> Totals {
  var totals = Totals {}

  // A chunk stays in the cache for all three counts.
  for chunk in @memory[..@carved].chunks(chunk_bytes) {
    totals.requested += count_bytes(chunk, written)
    totals.rounding += count_bytes(chunk, junk)
    totals.unused += count_bytes(chunk, untouched)
  }

  totals
}

pub fn Region.free_all(edit self) {
  @memory[..@carved].fill(untouched)
  @cursors.fill(Cursor {})
  @carved = 0
  (@blocks, @slabs) = (proof_only([]), proof_only([]))
}

// A count of this many bytes fits in a u16, which keeps the vector lanes narrow.
const chunk_bytes = 1 << 14

simd fn count_bytes(chunk: [u8], mark: u8) -> Int {
  require chunk.size <= chunk_bytes

  var count = u16(0)
  for byte in chunk { count +%= u16(byte == mark) }

  count
}
