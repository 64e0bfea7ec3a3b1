// A row of numbers, in which changing one and adding up a range both take logarithmic time.

// A Fenwick tree. `sums[end - 1]` is the total of the `span(end)` numbers that stop at `end`.
pub type Totals { sums: List<Int> }

// Every number starts at 0.
pub fn Totals.new(size: Size) -> Totals { Totals { sums: List.filled(size, 0) } }

fn span(end: Int) -> Int { end & -end }

pub fn Totals.add(edit self, at: Int, amount: Int) {
  require 0 <= at < @sums.size

  var end = at + 1
  while end <= @sums.size {
    @sums[end - 1] += amount
    end += span(end)
  }
}

// The total of the numbers in `start..end`.
pub fn Totals.between(self, start: Int, end: Int) -> Int {
  require 0 <= start <= end <= @sums.size

  // This is the total below `end` less the total below `start`, without the sums that they share.
  var total = 0, low = start, high = end
  while high > low {
    total += @sums[high - 1]
    high -= span(high)
  }

  while low > high {
    total -= @sums[low - 1]
    low -= span(low)
  }

  total
}
