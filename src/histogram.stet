// The live requests that the classes are designed for, and the text that they're read from.

// No amount of bytes or requests may be above an exbibyte, so that a few of them add up in an Int.
pub const max_amount = 1 << 60

pub type Amount = Int where 0 <= it <= max_amount

// `count` live requests, each for `size` bytes.
pub data Bin { size: Amount, count: Amount }

pub type Histogram { pub readonly bins: List<Bin>, pub readonly requests: Amount }
  where bins.size > 0
  claim sizes_ascend(@bins)
  claim @requests == @bins.sum(bin => bin.count)
  claim every bin in @bins { bin.count >= 1 }

pub spec fn Histogram.requests_for(self, size: Int) -> Int {
  @bins.sum(bin => if bin.size == size { bin.count } else { 0 })
}

pub spec fn Histogram.requests_above(self, size: Int) -> Int {
  @bins.sum(bin => if bin.size > size { bin.count } else { 0 })
}

// Whether the sizes ascend, with one bin for each.
pub spec fn sizes_ascend(bins: [Bin]) -> Bool {
  every j in 0..bins.size {
    every i in 0..j { bins[i].size < bins[j].size }
  }
}

pub type BadLine = malformed | stray_return | too_large | too_many_requests

BadLine is Shown {
  fn text(self) -> LogLine {
    match self {
      :malformed => "expected SIZE or SIZE COUNT, in decimal digits"
      :stray_return => "a carriage return is inside it: end lines with LF or CR LF"
      :too_large => "a number is above 2^60"
      :too_many_requests => "the counts add up to more than 2^60"
    }
  }
}

// Collects requests in any order, and adds up those of the same size.
pub type Builder { counts: Map<Amount, Amount> = Map(), requests: Amount = 0 }
  claim @requests == @counts.values().sum()
  claim every _, count in @counts { count >= 1 }

pub spec fn Builder.requests_for(self, size: Amount) -> Int { @counts.get(size) else 0 }

pub fn Builder.new() -> Builder {
  claim every size: Amount { result.requests_for(size) == 0 }

  Builder {}
}

// A line is either refused, or adds just the requests that it spells.
pub fn Builder.add_line(edit self, line: [u8]) {
  claim succeeds == (is_readable(line) and old @requests + count_on(line) <= 1 << 60)
  claim if succeeds {
    every size: Amount {
      @requests_for(size) == (old self).requests_for(size) + asks_for(line, size)
    }
  }

  if parse_line(line) is some(bin) { @add(bin) }
}

pub fn Builder.add(edit self, bin: Bin) {
  claim fails == (old @requests + bin.count > 1 << 60)
  claim if succeeds {
    every size: Amount {
      @requests_for(size)
        == (old self).requests_for(size) + if size == bin.size { bin.count } else { 0 }
    }
  }

  if bin.count == 0 { return }

  @requests = Amount.of(@requests + bin.count) else fail BadLine.too_many_requests
  @counts.get_or_insert(bin.size, 0) += bin.count
}

// Returns none if there are no requests.
pub fn Builder.finish(self) -> Histogram? {
  claim (result is none) == (@requests == 0)
  claim if result is some(all) {
    every size: Amount { all.requests_for(size) == @requests_for(size) }
  }

  if @counts.is_empty() { return none }

  var bins = @counts.map((size, count) => Bin { size, count })
  bins.sort_by_int(bin => bin.size)
  Histogram { bins, requests: @requests }
}

pub fn Histogram.largest(self) -> Amount {
  claim @bins.any(bin => bin.size == result) and @bins.all(bin => bin.size <= result)

  @bins[@bins.size - 1].size
}

// The requests for at most `cutoff` bytes, or none if there aren't any.
pub fn Histogram.up_to(self, cutoff: Int) -> Histogram? {
  claim (result is none) == @bins.all(bin => bin.size > cutoff)
  claim if result is some(kept) { kept.bins == @bins.filter(bin => bin.size <= cutoff) }

  bins = @bins.filter(bin => bin.size <= cutoff)
  if bins.is_empty() { return none }

  Histogram { bins, requests: bins.sum(bin => bin.count) }
}

// The largest size that remains when whole sizes are left out, largest first, for as long as that
// takes at most `spare` requests.
pub fn Histogram.largest_after_trim(self, spare: Int) -> Amount {
  require 0 <= spare < @requests
  claim @bins.any(bin => bin.size == result)
  claim @requests_above(result) <= spare < @requests_above(result - 1)

  var passed = 0
  for at, bin in reverse @bins {
    invariant passed == @bins[at..].sum(later => later.count) and passed <= spare

    proof above_by_position(self, at)
    passed += bin.count
    if passed > spare { return bin.size }
  }

  panic("there are more requests than can be spared")
}

// The requests above a bin's size all come after it, and none that comes after it is smaller.
proof fn above_by_position(all: Histogram, at: Int) {
  require 0 <= at < all.bins.size
  claim all.requests_above(all.bins[at].size) <= all.bins[at + 1..].sum(bin => bin.count)
  claim all.requests_above(all.bins[at].size - 1) >= all.bins[at..].sum(bin => bin.count)
}

pub proof fn fewer_above_a_larger_size(all: Histogram, low: Int, high: Int) {
  claim if low <= high { all.requests_above(high) <= all.requests_above(low) }
}

// The words before any comment.
pub spec fn fields(line: [u8]) -> List<List<u8>> { line.cut('#').0.word_list() }

pub spec fn is_amount(word: [u8]) -> Bool {
  word.size > 0
    and (every byte in word { '0' <= byte <= '9' })
    and value_of_digits(word, 10) <= 1 << 60
}

pub spec fn is_readable(line: [u8]) -> Bool {
  not line.trim().has('\r')
    and fields(line).size <= 2
    and every word in fields(line) { is_amount(word) }
}

// How many requests for `size` bytes a readable line stands for.
pub spec fn asks_for(line: [u8], size: Int) -> Int {
  words = fields(line)
  if words.size == 0 or value_of_digits(words[0], 10) != size { return 0 }

  if words.size == 1 { 1 } else { value_of_digits(words[1], 10) }
}

// How many requests a readable line stands for in all.
pub spec fn count_on(line: [u8]) -> Int {
  words = fields(line)
  if words.size == 0 { 0 } else { asks_for(line, value_of_digits(words[0], 10)) }
}

// Reads `SIZE COUNT`, or `SIZE` for one request. Returns none for a blank line or a # comment.
pub fn parse_line(line: [u8]) -> Bin? {
  claim succeeds == is_readable(line)
  claim if succeeds { (result is none) == (fields(line).size == 0) }
  claim if succeeds and result is some(bin) {
    bin.size == value_of_digits(fields(line)[0], 10) and bin.count == asks_for(line, bin.size)
  }

  // If lines end with CR alone, they all arrive as one, and a comment would hide those after it.
  if line.trim().has('\r') { fail BadLine.stray_return }

  var words = line.cut('#').0.words()
  size = parse_amount(try words.next())
  count = if words.next() is some(word) { parse_amount(word) } else { 1 }
  if words.next() is not none { fail BadLine.malformed }

  Bin { size, count }
}

fn parse_amount(word: [u8]) -> Amount {
  claim succeeds == is_amount(word)
  claim if succeeds { result == value_of_digits(word, 10) }

  if not word.all(byte => byte.is_digit()) { fail BadLine.malformed }

  number = word.parse_digits(10) else fail BadLine.too_large
  Amount.of(number) else fail BadLine.too_large
}
