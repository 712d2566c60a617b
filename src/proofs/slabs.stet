part of slabs

// Each try has more blocks and fewer slabs than the last. Once the blocks are past the square root
// of the requests, the slabs are down to it.
spec fn tries_left(tried: Slabs, root: Int) -> Int {
  if tried.blocks <= root { 2 * root + 2 - tried.blocks } else { tried.count }
}

proof fn fewer_tries_left(
  tried: Slabs,
  next: Slabs,
  class: Int,
  requests: Int,
  page_size: Int,
  root: Int,
) {
  require holds(tried, class, requests, page_size), holds(next, class, requests, page_size)
  require next.blocks > tried.blocks, next.count < tried.count
  require root >= 0, 1 <= requests < (root + 1) * (root + 1)
  claim 0 <= tries_left(next, root) < tries_left(tried, root)
}

// A larger slab takes more pages in all, unless it has room for enough blocks to do without one
// slab.
proof fn too_small_to_save(
  slabs: Slabs,
  class: Int,
  requests: Int,
  page_size: Int,
  pages: Int,
  blocks: Int,
) {
  require class >= 1, page_size >= 1, slabs.count > 1, holds(slabs, class, requests, page_size)
  require blocks == requests.ceil_div(slabs.count - 1)
  require slabs.pages < pages < (blocks * class).ceil_div(page_size)
  claim pages_used(class, requests, page_size, pages) > slabs.pages * slabs.count

  spec fit = pages * page_size / class
  prove fit * (slabs.count - 1) < requests
  prove requests.ceil_div(fit) >= slabs.count
}
