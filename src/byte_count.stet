// A number of bytes on the command line, such as 4096 or 64K.
import settings

pub data ByteCount { bytes: Int }

pub ByteCount is Shown {
  fn text(self) -> Text {
    for (unit, shift) in [("G", 30), ("M", 20), ("K", 10)] {
      if @bytes > 0 and @bytes % (1 << shift) == 0 { return "{@bytes >> shift}{unit}" }
    }

    "{@bytes}"
  }
}

pub ByteCount is FromText {
  misfit = "must be a size, such as 4096 or 64K"

  fn read(text: Str) -> ByteCount? {
    ByteCount { bytes: try settings.SizeBase.binary.parse_size(text) }
  }
}

// Sizes with commas between them, such as 64,4K. None is rounded to a whole number of bytes.
pub data SizeList { sizes: List<Int> }

pub SizeList is Shown {
  fn text(self) -> Text { @sizes.map(bytes => "{ByteCount { bytes }}").join(",") }
}

pub SizeList is FromText {
  misfit = "must be sizes in whole bytes, such as 64,4K,32K"

  fn read(text: Str) -> SizeList? {
    var sizes = List<Int>()
    for item in text.split(',') { sizes.push(try read_exact(item)) }

    SizeList { sizes }
  }
}

const digits = ascii_set("0123456789")

// A ByteCount drops any fraction of a byte, as in 1.1K or 1e-3K. This returns none for those.
fn read_exact(text: Str) -> Int? {
  if text.has('-') { return none }

  if text.cut('.').1 is some(rest) and rest.skip(0, digits) > 0 {
    places = rest.skip(0, digits)
    unit = try ByteCount.read("1{rest[places..]}")
    fraction = try rest[..places].to_int()
    if i128(fraction) * unit.bytes % (try Int(10).checked_pow(places)) != 0 { return none }
  }

  ByteCount.read(text)?.bytes
}

test "a list has only sizes that need no rounding" {
  expect SizeList.read("64,4K,1.5K,64,0.25M") == SizeList { sizes: [64, 4096, 1536, 64, 1 << 18] }
  expect SizeList.read(each("", "64,", ",64", "64,,128", "1.1K", "1e-3K", "64.5", "-64", "x"))
    is none
}

test "a size reads back from its text" {
  for (text, bytes) in [
    ("0", 0),
    ("1000", 1000),
    ("64K", 65_536),
    ("3M", 3 << 20),
    ("1G", 1 << 30),
  ] {
    expect ByteCount.read(text) == ByteCount { bytes } and "{ByteCount { bytes }}" == text
  }
}
