// A percentage from 0 to 100 with at most two decimals, such as 25 or 12.5.

pub type Hundredths = Int where 0 <= it <= 10_000

pub data Percent { hundredths: Hundredths }

// That share of `amount`, rounded down.
pub fn Percent.of(self, amount: Int) -> Int {
  require amount >= 0

  amount.mul_div(@hundredths, 10_000, :floor) else never
}

// The least amount that reaches `total` when this share of it is added.
pub fn Percent.base_for(self, total: Int) -> Int {
  require total >= 0

  total.mul_div(10_000, 10_000 + @hundredths, :ceiling) else never
}

expect Percent { hundredths: 1250 }.of(1031) == 128
expect [1152, 1153].map(total => Percent { hundredths: 1250 }.base_for(total)) == [1024, 1025]
