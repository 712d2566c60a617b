// Tests a design by making every request in a real region.
import ./design { Design, Totals }
import ./histogram { Histogram }
import ./region { Region }

pub data Trial { measured: Totals, region_bytes: Int, rounds: Int }

pub data SlabTooLarge { bytes: Int }
pub data RegionTooLarge { bytes: Int }

// The design didn't do in the region what it should have. That's a bug in this program.
pub type Discrepancy = misaligned(Int) | totals_differ(Totals)

// If the requests don't all fit at once, the region is measured and emptied each time that it
// fills. They're made in order of size, so by then every slab is either full or the last of its
// class, and the rounds use the same slabs as one large region would.
//
// `on_start` is called once the test can't be refused, and before any of its slow work.
pub fn run(plan: Design, requests: Histogram, max_region_bytes: Int, on_start: fn()) -> Trial {
  proved require plan.can_be_carved()
  claim if succeeds { result.measured == plan.predicted() }

  for class in reverse plan.classes {
    bytes = plan.slab_bytes(class)
    if class.slabs.count > 0 and bytes > max_region_bytes { fail SlabTooLarge { bytes } }
  }

  region_bytes = min(plan.predicted().all(), max_region_bytes)
  if region_bytes > Size.max_items() { fail RegionTooLarge { bytes: region_bytes } }

  on_start()

  var heap = Region.new(plan, region_bytes), measured = Totals {}, rounds = 1
  for bin in requests.bins {
    for _ in 0..bin.count {
      block = heap.allocate(bin.size) else {
        measured.add(heap.measure())
        heap.free_all()
        rounds += 1
        heap.allocate(bin.size) else panic("an empty region has room for any slab")
      }

      if block & (plan.constraints.rules.alignment - 1) != 0 { fail Discrepancy.misaligned(block) }
      heap.write(block, bin.size)
    }
  }

  measured.add(heap.measure())
  if measured != plan.predicted() { fail Discrepancy.totals_differ(measured) }

  Trial { measured, region_bytes, rounds }
}
