// A number of bytes on the command line, such as 4096 or 64K.
import settings

pub data ByteCount { bytes: Int }

pub ByteCount is Shown {
  fn text(self) -> Text {
    for (unit, shift) in [("G", 30), ("M", 20), ("K", 10)] {
      if @bytes > 0 and @bytes % (1 << shift) == 0 { return "{@bytes >> shift}{unit}" }
    }

    "{@bytes}"
  }
}

pub ByteCount is FromText {
  misfit = "must be a size, such as 4096 or 64K"

  fn read(text: Str) -> ByteCount? {
    ByteCount { bytes: try settings.SizeBase.binary.parse_size(text) }
  }
}

test "a size reads back from its text" {
  for (text, bytes) in [
    ("0", 0),
    ("1000", 1000),
    ("64K", 65_536),
    ("3M", 3 << 20),
    ("1G", 1 << 30),
  ] {
    expect ByteCount.read(text) == ByteCount { bytes } and "{ByteCount { bytes }}" == text
  }
}
