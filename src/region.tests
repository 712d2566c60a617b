import ./samples { design_for, histogram_of, random_histogram }

fn small_plan() -> Design {
  design_for(histogram_of([(3, 4), (20, 2)]), alignment: 8, budget: 2)
}

test "the memory shows what was written, what was rounded up and what's unused" {
  plan = small_plan()
  var region = Region.new(plan, 128)
  expect [region.allocate(3), region.allocate(20), region.allocate(0)] == [0, 64, 8]

  region.write(0, 3)
  region.write(64, 20)
  expect region.memory[..17] == List.filled(3, written) + List.filled(13, junk) + [untouched]
  expect region.measure() == Totals { requested: 23, rounding: 17, unused: 88 }
}

test "a full region has no block to give until it's emptied" {
  plan = small_plan()
  var region = Region.new(plan, 127)
  expect [region.allocate(20), region.allocate(20)] == [0, 24]
  expect region.allocate(20) is none and region.allocate(3) is none

  region.free_all()
  expect region.allocate(3) == 0 and region.measure() == Totals { rounding: 8, unused: 56 }
}

test "in any order, blocks are aligned, apart and inside a slab of their class" (
  seed: u32,
  sizes: List<u8>,
) {
  plan = design_for(random_histogram(seed, 20, 256, 50), alignment: 8, budget: 5)
  var region = Region.new(plan, 1 << 13)
  var blocks = List<(Int, Int)>(), slabs = List<(Int, Int, Int)>()
  for size in sizes {
    class = plan.sizes().filter(each => each >= size).min() else continue
    carved = region.carved
    block = region.allocate(size) else break
    if region.carved > carved { slabs.push((class, carved, region.carved)) }

    expect block % 8 == 0 and region.carved % 64 == 0
    expect blocks.all(((start, end)) => end <= block or block + class <= start)
    expect slabs.any(((owner, start, end)) => owner == class and start <= block <= end - class)
    blocks.push((block, block + class))
  }
}

test "a block is measured whole, across the edges of chunks" {
  size = each(chunk_bytes - 1, chunk_bytes, chunk_bytes + 1, 100_000)
  plan = design_for(histogram_of([(100_000, 1)]), alignment: 8, budget: 1)
  var region = Region.new(plan, 1 << 17)
  expect region.allocate(size) == 0

  region.write(0, size)
  expect region.measure() == Totals { requested: size, rounding: 100_000 - size, unused: 32 }
}
