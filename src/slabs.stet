// Chooses how many pages to carve up at a time for a class.
part proofs/slabs

// Each slab has `pages` pages and holds `blocks` blocks, and the live requests take `count` slabs.
pub data Slabs { pages: Int, blocks: Int, count: Int }

pub fn Slabs.total_pages(self) -> Int { @pages * @count }

// The pages that the requests take up, in slabs of `pages` pages.
pub spec fn pages_used(class: Int, requests: Int, page_size: Int, pages: Int) -> Int {
  if class < 1 or pages * page_size < class { return 0 }

  pages * requests.ceil_div(pages * page_size / class)
}

// Whether a slab has all the blocks that fit in it, and there are just enough slabs.
pub spec fn holds(slabs: Slabs, class: Int, requests: Int, page_size: Int) -> Bool {
  slabs.blocks >= 1
    and slabs.blocks * class <= slabs.pages * page_size < (slabs.blocks + 1) * class
    and (slabs.count - 1) * slabs.blocks < requests <= slabs.count * slabs.blocks
}

// Whether the slabs are of an allowed size that holds the requests in the fewest pages, and of the
// smallest if several do. That counts both the tail of each slab and the spare blocks of the last.
pub spec fn is_best(
  slabs: Slabs,
  class: Int,
  requests: Int,
  page_size: Int,
  max_pages: Int,
) -> Bool {
  total = slabs.pages * slabs.count
  holds(slabs, class, requests, page_size)
    and (slabs.pages <= max_pages or (slabs.pages - 1) * page_size < class)
    and every pages in 1..=max_pages {
      rival = pages_used(class, requests, page_size, pages)
      if pages * page_size >= class { total < rival or (total == rival and slabs.pages <= pages) }
    }
}

pub fn choose(class: Int, requests: Int, page_size: Int, max_pages: Int) -> Slabs {
  require class >= 1, requests >= 1, page_size >= 1
  claim is_best(result, class, requests, page_size, max_pages)
  claim terminates

  fewest = class.ceil_div(page_size)
  var best = carve(class, requests, page_size, fewest), tried = best
  spec root = requests.isqrt()
  spec var tries = 0

  // A larger slab can only do better if fewer of them are needed, so the other sizes are skipped.
  while tried.count > 1 {
    invariant fewest <= best.pages <= tried.pages <= max(max_pages, fewest)
    invariant best.pages * best.count <= tried.pages * tried.count
    invariant is_best(best, class, requests, page_size, tried.pages)
    invariant tries + tries_left(tried, root) <= 2 * root + 2
    decreases tries_left(tried, root)

    spec tries += 1
    next = with_fewer(tried, class, requests, page_size)
    if next.pages > max_pages { break }

    proof fewer_tries_left(tried, next, class, requests, page_size, root)
    tried = next
    if tried.total_pages() < best.total_pages() { best = tried }
  }

  // However large `max_pages` is, even a huge heap takes few tries. Keep this if you prune.
  prove tries <= 2 * requests.isqrt() + 2

  best
}

// Returns the smallest size of slab at which the requests need fewer slabs than these.
fn with_fewer(slabs: Slabs, class: Int, requests: Int, page_size: Int) -> Slabs {
  proved require class >= 1, page_size >= 1, slabs.count > 1
  proved require holds(slabs, class, requests, page_size)
  claim holds(result, class, requests, page_size)
  claim result.pages * result.count == pages_used(class, requests, page_size, result.pages)
  claim result.pages > slabs.pages and result.blocks > slabs.blocks and result.count < slabs.count
  claim every pages in slabs.pages + 1..result.pages {
    pages_used(class, requests, page_size, pages) > slabs.pages * slabs.count
  }

  blocks = requests.ceil_div(slabs.count - 1)
  enough = (blocks * class).ceil_div(page_size)
  prove every pages in slabs.pages + 1..enough {
    pages_used(class, requests, page_size, pages) > slabs.pages * slabs.count
  } by {
    too_small_to_save(slabs, class, requests, page_size, pages, blocks)
  }

  carve(class, requests, page_size, enough)
}

// The bytes of a full slab that no block covers.
pub spec fn unused(class: Int, page_size: Int, pages: Int) -> Int {
  if class < 1 { 0 } else { pages * page_size % class }
}

// Whether the slab is of an allowed size, and the smallest that leaves at most an eighth unused. If
// none does, it has to leave the smallest share unused, and be the smallest that does.
pub spec fn is_best_empty(slabs: Slabs, class: Int, page_size: Int, max_pages: Int) -> Bool {
  holds(slabs, class, 0, page_size)
    and (slabs.pages <= max_pages or (slabs.pages - 1) * page_size < class)
    and every pages in 1..=max_pages {
      if pages * page_size >= class { is_preferred(class, page_size, slabs.pages, pages) }
    }
}

pub spec fn is_preferred(class: Int, page_size: Int, chosen: Int, rival: Int) -> Bool {
  ours = unused(class, page_size, chosen)
  theirs = unused(class, page_size, rival)
  if 8 * theirs <= rival * page_size { return 8 * ours <= chosen * page_size and chosen <= rival }

  ours * rival < theirs * chosen or (ours * rival == theirs * chosen and chosen <= rival)
}

// Chooses for a class with no requests. This ends by 64 pages or at the first try, since a slab is
// full enough once it has eight blocks, or one block and eight pages.
pub fn choose_empty(class: Int, page_size: Int, max_pages: Int) -> Slabs {
  require class >= 1, page_size >= 1
  claim is_best_empty(result, class, page_size, max_pages)

  fewest = class.ceil_div(page_size)
  var best = fewest, tried = fewest
  while tried < max_pages and best * page_size % class > best * page_size / 8 {
    invariant fewest <= best <= tried <= max(max_pages, fewest)

    // None of the sizes so far beats the best. Keep this if you prune.
    invariant every pages in fewest..=tried { is_preferred(class, page_size, best, pages) }

    proof one_more_try(class, page_size, fewest, best, tried)
    tried += 1
    if tried * page_size % class * best < best * page_size % class * tried { best = tried }
  }

  prove every pages in fewest..=max_pages { is_preferred(class, page_size, best, pages) } by {
    if pages > tried { full_enough_wins(class, page_size, best, pages) }
  }

  carve(class, 0, page_size, best)
}

fn carve(class: Int, requests: Int, page_size: Int, pages: Int) -> Slabs {
  blocks = pages * page_size / class
  Slabs { pages, blocks, count: requests.ceil_div(blocks) }
}
