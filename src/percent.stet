// A percentage from 0 to 100 with at most two decimals, such as 25 or 12.5.

pub type Hundredths = Int where 0 <= it <= 10_000

pub data Percent { hundredths: Hundredths }

pub Percent is Shown {
  fn text(self) -> Text { "{@hundredths / 100}.{(@hundredths % 100).zero_pad(2)}" }
}

pub Percent is FromText {
  misfit = "must be from 0 to 100, with at most two decimals, such as 25 or 12.5"

  fn read(text: Str) -> Percent? {
    (whole, after_point) = text.cut('.')
    decimals = after_point else "0"
    if whole.is_empty() or not (1 <= decimals.size <= 2) { return none }

    digits = "{whole}{decimals.pad_end(2, '0')}"
    Percent { hundredths: try Hundredths.of(try digits.parse_digits(10)) }
  }
}

// That share of `amount`, rounded down.
pub fn Percent.of(self, amount: Int) -> Int {
  require amount >= 0
  claim result * 10_000 <= amount * @hundredths < (result + 1) * 10_000

  amount.mul_div(@hundredths, 10_000, :floor) else never
}

// The least amount that reaches `total` when this share of it is added.
pub fn Percent.base_for(self, total: Int) -> Int {
  require total >= 0

  total.mul_div(10_000, 10_000 + @hundredths, :ceiling) else never
}

expect Percent { hundredths: 1250 }.of(1031) == 128
expect [1152, 1153].map(total => Percent { hundredths: 1250 }.base_for(total)) == [1024, 1025]

test "a percentage is from 0 to 100, with at most two decimals" {
  for (text, hundredths) in [
    ("0", 0),
    ("0.01", 1),
    ("12.5", 1250),
    ("25", 2500),
    ("100.00", 10_000),
  ] {
    percent = Percent { hundredths }
    expect Percent.read(text) == percent and Percent.read("{percent}") == percent
  }

  for text in ["", "100.01", "-1", "+1", "1.-1", "12.500", ".5", "5.", "1e1", "25%", "1.2.3"] {
    expect Percent.read(text) is none
  }
}
