// Tests the design in a region, and first says so if that will take long.
import ../design { Design }
import ../histogram { Histogram }
import ../trial { Trial }
import ./messages { Stop, refusal, say }
import ./options { Options }

pub fn test_design(plan: Design, requests: Histogram, options: Options) -> Trial {
  proved require plan.can_be_carved()

  trial.run(plan, requests, options.region.bytes, () => announce_if_long(plan, requests)) catch e {
    fail match e {
      trial.SlabTooLarge(slab) =>
        refusal("a slab of {slab.bytes} bytes doesn't fit in the region: raise --region")
      trial.RegionTooLarge(region) =>
        refusal("a region of {region.bytes} bytes can't be addressed: lower --region")
      trial.Discrepancy(found) => Stop {
        exit_code: 1,
        reasons: ["the test failed: {found}, where {plan.predicted()} was predicted"],
      }
    }
  }
}

// A test is long if it has more than either of these.
const long_test_requests = 100_000_000
const long_test_slab_bytes = 2 << 30

fn announce_if_long(plan: Design, requests: Histogram) {
  slab_bytes = plan.predicted().all()
  if requests.requests > long_test_requests or slab_bytes > long_test_slab_bytes {
    announce(requests.requests, slab_bytes)
  }
}

fn announce(requests: Int, slab_bytes: Int) {
  claim Log.line.calls.size == 1

  say(
    "a long test is starting (requests: {requests}, bytes of slabs: {slab_bytes}); --no-test skips it"
  )
}

// Whether a long test has been announced once, with its own numbers, or a short one not at all.
pub spec fn is_announced_if_long(plan: Design, requests: Histogram) -> Bool {
  slab_bytes =
    plan.classes.sum(class => class.slabs.count * class.slabs.pages) * plan.constraints.page_size
  if requests.requests > 100_000_000 or slab_bytes > 2_147_483_648 {
    announce.calls.size == 1 and any announce(count, bytes) returned _ {
      count == requests.requests and bytes == slab_bytes
    }
  } else {
    announce never called
  }
}
