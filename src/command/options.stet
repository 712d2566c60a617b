// The command line. The comments on Options and its fields are the text of --help.
import cli
import ../byte_count { ByteCount, SizeList }
import ../percent { Percent }

// Designs an allocator's size classes from a histogram of its live requests.
// Each line of FILE, or of standard input, is SIZE COUNT, or just SIZE for one request.
pub data Options {
  file: cli.FileOrDash?,
  align: PowerOfTwo = ByteCount { bytes: 16 },  // make every class a multiple of this
  classes: Positive = 32,  // use at most this many classes
  required: List<SizeList>,  // make these sizes classes, such as 64,4K,32K
  max_step: Percent?,  // put each class at most this far above the one before, such as 12.5
  max_size: ByteCount?,  // leave out larger requests, for a page allocator to serve
  trim: Whole = 0,  // leave out up to this many requests, largest first, in whole sizes
  page: PowerOfTwo = ByteCount { bytes: 4096 },  // the size of a page
  max_pages: Positive = 16,  // the most pages in a slab, unless one block needs more
  max_table: ByteCount = ByteCount { bytes: 64 << 10 },  // the largest lookup table to accept
  region: ByteCount = ByteCount { bytes: 256 << 20 },  // the most memory to test in
  no_test: Bool,  // skip the test, which writes every byte of every request
  format: Format = :report,  // print a report, or a header for C
}
  where align.bytes <= page.bytes, "--align is above --page",
    required.all(list => list.sizes.all(size => size > 0 and size % align.bytes == 0)),
    "each size in --require must be a positive multiple of the alignment"

pub Options is cli.Cli {
  file as "FILE",
  align as "-a --align BYTES",
  classes as "-n --classes N",
  required as "--require LIST",
  max_step as "--max-step PERCENT",
  max_size as "--max-size BYTES",
  trim as "--trim N",
  page as "--page BYTES",
  max_table as "--max-table BYTES",
  region as "--region BYTES",
  format as "--format"
}

pub fn Options.required_sizes(self) -> List<Int> {
  claim every size: Int { result.has(size) == is_required(size, self) }

  @required.flat_map(list => list.sizes)
}

pub type Format = report | c
pub type Whole = Int where it >= 0, "must be at least 0"
pub type Positive = Int where it >= 1, "must be at least 1"

// A page of 1 GiB is the largest in common use, and leaves room to add up the slabs in an Int.
pub type PowerOfTwo = ByteCount
  where it.bytes <= 1 << 30 and it.bytes.is_power_of_two(), "must be a power of two, up to 1G"

pub spec fn is_required(size: Int, options: Options) -> Bool {
  any list in options.required { list.sizes.has(size) }
}

pub spec fn requires_none_above(most: Int, options: Options) -> Bool {
  every size: Int { size <= most or not is_required(size, options) }
}
