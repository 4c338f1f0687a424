// The drawing's distances and tallies. They have a limit so that a few can be added without
// overflow. No chart that fits in memory comes near it, but the proofs don't show that, so
// `too_large` is the one panic that they allow.

pub const limit = 1 << 58

pub type Amount = Int where -limit <= it <= limit

pub fn too_large() -> never { panic("the chart is too large to measure") }

pub fn of(number: Int) -> Amount { Amount.of(number) else too_large() }

pub fn sum(numbers: [Int]) -> Amount {
  var total = 0
  for number in numbers { total = total.checked_add(number) else too_large() }
  of(total)
}

expect sum([3, -5, limit]) == limit - 2
