// The live requests that the classes are designed for, and the text that they're read from.

// No amount of bytes or requests may be above an exbibyte, so that a few of them add up in an Int.
pub const max_amount = 1 << 60

pub type Amount = Int where 0 <= it <= max_amount

// `count` live requests, each for `size` bytes.
pub data Bin { size: Amount, count: Amount }

pub type Histogram { pub readonly bins: List<Bin>, pub readonly requests: Amount }
  where bins.size > 0
  claim is_sorted(@bins)

pub spec fn is_sorted(bins: [Bin]) -> Bool {
  every j in 0..bins.size {
    every i in 0..j { bins[i].size <= bins[j].size }
  }
}

pub type BadLine = malformed | stray_return | too_large | too_many_requests

BadLine is Shown {
  fn text(self) -> LogLine {
    match self {
      :malformed => "expected SIZE or SIZE COUNT, in decimal digits"
      :stray_return => "a carriage return is inside it: end lines with LF or CR LF"
      :too_large => "a number is above 2^60"
      :too_many_requests => "the counts add up to more than 2^60"
    }
  }
}

// Collects requests in any order, and adds up those of the same size.
pub type Builder { counts: Map<Amount, Amount> = Map(), requests: Amount = 0 }

pub fn Builder.new() -> Builder { Builder {} }

pub fn Builder.add(edit self, bin: Bin) {
  if bin.count == 0 { return }

  @requests = Amount.of(@requests + bin.count) else fail BadLine.too_many_requests
  @counts.get_or_insert(bin.size, 0) += bin.count
}

// Returns none if there are no requests.
pub fn Builder.finish(self) -> Histogram? {
  if @counts.is_empty() { return none }

  var bins = @counts.map((size, count) => Bin { size, count })
  bins.sort_by_int(bin => bin.size)
  Histogram { bins, requests: @requests }
}

pub fn Histogram.largest(self) -> Amount { @bins[@bins.size - 1].size }

// The requests for at most `max_size` bytes, or none if there aren't any.
pub fn Histogram.up_to(self, max_size: Int) -> Histogram? {
  bins = @bins.filter(bin => bin.size <= max_size)
  if bins.is_empty() { return none }

  Histogram { bins, requests: bins.sum(bin => bin.count) }
}

// Reads `SIZE COUNT`, or `SIZE` for one request. Returns none for a blank line or a # comment.
pub fn parse_line(line: [u8]) -> Bin? {
  // If lines end with CR alone, they all arrive as one, and a comment would hide those after it.
  if line.trim().has('\r') { fail BadLine.stray_return }

  var words = line.cut('#').0.words()
  size = parse_amount(try words.next())
  count = if words.next() is some(word) { parse_amount(word) } else { 1 }
  if words.next() is not none { fail BadLine.malformed }

  Bin { size, count }
}

fn parse_amount(word: [u8]) -> Amount {
  if not word.all(byte => byte.is_digit()) { fail BadLine.malformed }

  number = word.parse_digits(10) else fail BadLine.too_large
  Amount.of(number) else fail BadLine.too_large
}
