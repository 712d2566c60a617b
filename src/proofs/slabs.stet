part of slabs

// Each try has more blocks and fewer slabs than the last. Once the blocks are past the square root
// of the requests, the slabs are down to it.
spec fn tries_left(tried: Slabs, root: Int) -> Int {
  if tried.blocks <= root { 2 * root + 2 - tried.blocks } else { tried.count }
}

proof fn fewer_tries_left(
  tried: Slabs,
  next: Slabs,
  class: Int,
  requests: Int,
  page_size: Int,
  root: Int,
) {
  require holds(tried, class, requests, page_size), holds(next, class, requests, page_size)
  require next.blocks > tried.blocks, next.count < tried.count
  require root >= 0, 1 <= requests < (root + 1) * (root + 1)
  claim 0 <= tries_left(next, root) < tries_left(tried, root)
}

// A larger slab takes more pages in all, unless it has room for enough blocks to do without one
// slab.
proof fn too_small_to_save(
  slabs: Slabs,
  class: Int,
  requests: Int,
  page_size: Int,
  pages: Int,
  blocks: Int,
) {
  require class >= 1, page_size >= 1, slabs.count > 1, holds(slabs, class, requests, page_size)
  require blocks == requests.ceil_div(slabs.count - 1)
  require slabs.pages < pages < (blocks * class).ceil_div(page_size)
  claim pages_used(class, requests, page_size, pages) > slabs.pages * slabs.count

  spec fit = pages * page_size / class
  prove fit * (slabs.count - 1) < requests
  prove requests.ceil_div(fit) >= slabs.count
}

proof fn full_enough_wins(class: Int, page_size: Int, chosen: Int, rival: Int) {
  require class >= 1, page_size >= 1, 1 <= chosen <= rival
  require 8 * unused(class, page_size, chosen) <= chosen * page_size
  claim is_preferred(class, page_size, chosen, rival)
}

// Until a slab is full enough, the one that leaves the smallest share unused is the best so far.
proof fn one_more_try(class: Int, page_size: Int, fewest: Int, best: Int, tried: Int) {
  require class >= 1, page_size >= 1, 1 <= fewest <= best <= tried
  require 8 * unused(class, page_size, best) > best * page_size
  require every pages in fewest..=tried { is_preferred(class, page_size, best, pages) }

  spec next = tried + 1
  spec wins = unused(class, page_size, next) * best < unused(class, page_size, best) * next
  claim every pages in fewest..=next {
    is_preferred(class, page_size, if wins { next } else { best }, pages)
  } by {
    prove 8 * unused(class, page_size, best) * next > best * page_size * next
  }
}
