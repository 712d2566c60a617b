// A slow model of what the command prints. It takes one request at a time, and shares no code with
// the program.

// The report's columns for one class.
pub data Row {
  class: Int,
  size: Int,
  requests: Int,
  rounding: Int,
  pages: Int,
  blocks: Int,
  slabs: Int,
}

pub data Totals { requested: Int, lost: Int, unused: Int, all: Int }

pub data PlainDesign { rows: List<Row>, totals: Totals, shift: Int, table: List<Int> }

// `requests` has the size of each request, and `classes` ascends.
pub fn design(requests: [Int], classes: [Int], page: Int, max_pages: Int) -> PlainDesign {
  var rows = List<Row>(), lost = 0, carved = 0
  for index, class in classes {
    served = requests.filter(size => class_of(classes, size) == index)
    waste = served.sum(size => class - size)
    (total, pages) = if served.is_empty() {
      (0, empty_slab(class, page, max_pages))
    } else {
      best_slabs(class, served.size, page, max_pages)
    }

    rows.push(Row {
      class: index,
      size: class,
      requests: served.size,
      rounding: waste,
      pages,
      blocks: pages * page / class,
      slabs: total / pages,
    })

    lost += waste
    carved += total * page
  }

  var shift = 0
  while classes.all(class => class % (2 << shift) == 0) { shift += 1 }

  var table = List<Int>()
  for size in 0..=classes[classes.size - 1] by 1 << shift { table.push(class_of(classes, size)) }

  requested = requests.sum()
  totals = Totals { requested, lost, unused: carved - requested - lost, all: carved }
  PlainDesign { rows, totals, shift, table }
}

fn class_of(classes: [Int], size: Int) -> Int {
  classes.find_where(class => class >= size) else panic("no class holds {size}")
}

// Lays the blocks out in slabs of each size. Returns the fewest pages in all, and those in a slab.
pub fn best_slabs(class: Int, blocks: Int, page: Int, max_pages: Int) -> (Int, Int) {
  var choices = List<(Int, Int)>(), pages = 0
  while pages < max_pages or choices.is_empty() {
    pages += 1
    if pages * page < class { continue }

    var total = 0, room = 0
    for _ in 0..blocks {
      if room < class { (total, room) = (total + pages, pages * page) }
      room -= class
    }

    choices.push((total, pages))
  }

  choices.min() else panic("the loop found a choice")
}

// The pages in a slab of a class that has no requests.
pub fn empty_slab(class: Int, page: Int, max_pages: Int) -> Int {
  var shares = List<(F64, Int)>(), pages = 0
  while pages < max_pages or shares.is_empty() {
    pages += 1
    var room = pages * page
    if room < class { continue }

    while room >= class { room -= class }

    share = F64(room) / F64(pages * page)
    if share <= 0.125 { return pages }

    shares.push((share, pages))
  }

  (shares.min_by(choice => choice.0) else panic("the loop found a choice")).1
}

// The requests that --trim keeps. One goes only if all that are at least as large can be spared.
pub fn trim(requests: [Int], spare: Int) -> List<Int> {
  requests.filter(size => requests.count(other => other >= size) > spare)
}
