// Chooses how many pages to carve up at a time for a class.

// Each slab has `pages` pages and holds `blocks` blocks, and the live requests take `count` slabs.
pub data Slabs { pages: Int, blocks: Int, count: Int }

pub fn Slabs.total_pages(self) -> Int { @pages * @count }

// The pages that the requests take up, in slabs of `pages` pages.
pub spec fn pages_used(class: Int, requests: Int, page_size: Int, pages: Int) -> Int {
  if class < 1 or pages * page_size < class { return 0 }

  pages * requests.ceil_div(pages * page_size / class)
}

// Takes the slab size that holds the requests in the fewest pages, and the smallest if several do.
// That counts both the tail of each slab and the spare blocks of the last.
pub fn choose(class: Int, requests: Int, page_size: Int, max_pages: Int) -> Slabs {
  require class >= 1, requests >= 1, page_size >= 1
  claim result.blocks >= 1 and result.blocks * class <= result.pages * page_size
  claim result.count * result.blocks >= requests
  claim result.pages <= max(max_pages, class.ceil_div(page_size))
  claim every pages in 1..=max_pages {
    if pages * page_size >= class {
      result.total_pages() <= pages_used(class, requests, page_size, pages)
    }
  }

  fewest = class.ceil_div(page_size)
  var best = carve(class, requests, page_size, fewest), tried = fewest

  // A slab that's as large as the best total can't improve on it.
  while tried < min(max_pages, best.total_pages()) {
    invariant fewest <= best.pages <= tried <= max(max_pages, fewest)
    invariant every pages in fewest..=tried {
      best.pages * best.count <= pages_used(class, requests, page_size, pages)
    }

    tried += 1
    slabs = carve(class, requests, page_size, tried)
    if slabs.total_pages() < best.total_pages() { best = slabs }
  }

  best
}

fn carve(class: Int, requests: Int, page_size: Int, pages: Int) -> Slabs {
  blocks = pages * page_size / class
  Slabs { pages, blocks, count: requests.ceil_div(blocks) }
}
