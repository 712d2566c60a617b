// Leaves out the requests that a page allocator is to serve, by --max-size and then by --trim, and
// says what was left out.
import ../histogram { Bin, Histogram }
import ./messages { refusal, say }
import ./options { Options, is_required, requires_none_above }

// The requests to design for. Those that were left out are all above the cutoff, which is
// --max-size unless --trim lowered it.
pub data Kept { requests: Histogram, cutoff: Int? }

pub fn without_large(requests: Histogram, options: Options) -> Histogram {
  claim if succeeds {
    result.bins == requests.bins.filter(
      bin => options.max_size is not some(max_size) or bin.size <= max_size.bytes
    )
  }

  claim if succeeds {
    is_said_once("--max-size", requests.requests - result.requests)
  }

  max_size = options.max_size else return requests
  kept = requests.up_to(max_size.bytes) else fail refusal("every request is above --max-size")
  left_out = requests.requests - kept.requests
  if left_out > 0 { say_left_out("--max-size", left_out) }

  kept
}

pub fn trim(take requests: Histogram, options: Options) -> Kept {
  claim fails == (options.trim >= requests.requests)

  // A size is kept, whole, just if it and the larger ones have too many requests to spare.
  claim if succeeds {
    result.requests.bins
      == requests.bins.filter(bin => requests.requests_above(bin.size - 1) > options.trim)
  }

  // No more than were allowed are left out, and each is larger than all that are kept.
  claim if succeeds {
    0 <= requests.requests - result.requests.requests <= options.trim
  }

  claim if succeeds {
    every bin in requests.bins {
      result.requests.bins.has(bin) or every kept in result.requests.bins { kept.size < bin.size }
    }
  }

  claim if succeeds {
    is_said_once("--trim", requests.requests - result.requests.requests)
  }

  // The cutoff is one below the smallest size that was trimmed, or else is --max-size.
  claim if succeeds {
    if result.requests == requests {
      result.cutoff == options.max_size?.bytes
    } else {
      result.cutoff is some(cutoff)
        and requests.bins.any(bin => bin.size == cutoff + 1)
        and result.requests.bins == requests.bins.filter(bin => bin.size <= cutoff)
    }
  }

  // A trim that takes nothing gives the largest size, and all the requests that have it.
  claim if succeeds and options.trim >= 1 and result.requests == requests {
    say_nothing_trimmed.calls.size == 1 and any say_nothing_trimmed(named) returned _ {
      named.size == requests.largest() and named.count == requests.requests_for(named.size)
    }
  } else {
    say_nothing_trimmed never called
  }

  claim if succeeds and result.requests != requests {
    result.cutoff is some(cutoff) and is_told_if_cut_short(cutoff, options)
  } else {
    say_limit_lowered never called
  }

  if options.trim >= requests.requests { fail refusal("--trim would leave no requests") }

  cutoff = cutoff_for_trim(requests, options.trim) else {
    if options.trim > 0 { say_nothing_trimmed(requests.bins[requests.bins.size - 1]) }

    return Kept { requests, cutoff: options.max_size?.bytes }
  }

  kept = requests.up_to(cutoff) else panic("the largest size that remains has requests")
  say_left_out("--trim", requests.requests - kept.requests)
  warn_if_cut_short(cutoff, options)
  Kept { requests: kept, cutoff }
}

// Returns one less than the smallest size that can be left out, or none if no size can. An
// allocator tells requests apart only by size, so all of a size goes or none of it does.
fn cutoff_for_trim(requests: Histogram, spare: Int) -> Int? {
  require 0 <= spare < requests.requests
  claim every bin in requests.bins {
    (result is not some(cutoff) or bin.size <= cutoff)
      == (requests.requests_above(bin.size - 1) > spare)
  }

  claim if result is some(cutoff) {
    requests.bins.any(bin => bin.size == cutoff + 1) and requests.requests_above(cutoff) <= spare
  }

  largest = requests.largest_after_trim(spare)

  // The larger a size is, the fewer requests are above it, so that one size divides them all.
  prove every bin in requests.bins {
    (bin.size <= largest) == (requests.requests_above(bin.size - 1) > spare)
  } by {
    histogram.fewer_above_a_larger_size(requests, bin.size - 1, largest - 1)
    histogram.fewer_above_a_larger_size(requests, largest, bin.size - 1)
  }

  first_stray = try requests.bins.first_where(bin => bin.size > largest)
  first_stray.size - 1
}

// A required size is a class, so if one is above the cutoff, the design's limit will be the cutoff.
fn warn_if_cut_short(cutoff: Int, options: Options) {
  claim is_told_if_cut_short(cutoff, options)

  if options.required_sizes().max() is some(required) and cutoff < required {
    say_limit_lowered(cutoff, required)
  }
}

fn say_left_out(option: Str, count: Int) {
  claim Log.line.calls.size == 1

  say("requests left out by {option}: {count}")
}

fn say_nothing_trimmed(largest: Bin) {
  claim Log.line.calls.size == 1

  say("--trim took nothing: {largest.count} requests have the largest size, {largest.size}")
}

fn say_limit_lowered(limit: Int, required: Int) {
  claim Log.line.calls.size == 1

  say("--trim lowered the limit to {limit}, below the required size {required}")
}

// Whether just one line has given that number for the option, or none has if it's 0.
spec fn is_said_once(option: Str, left_out: Int) -> Bool {
  if left_out == 0 {
    say_left_out never called
  } else {
    say_left_out.calls.size == 1
      and any say_left_out(name, count) returned _ { name == option and count == left_out }
  }
}

// Whether just one line has given the limit and the largest required size, or none has if every
// required size is within the limit.
pub spec fn is_told_if_cut_short(limit: Int, options: Options) -> Bool {
  if requires_none_above(limit, options) {
    say_limit_lowered never called
  } else {
    say_limit_lowered.calls.size == 1 and any say_limit_lowered(said, size) returned _ {
      said == limit and is_required(size, options) and requires_none_above(size, options)
    }
  }
}
