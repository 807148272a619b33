// A list of amounts that can be changed, and added up over any range, in logarithmic time. It's a
// Fenwick tree: `sums[i]` is the total of the `lowest_bit(i)` amounts before position i.
pub type Totals { sums: List<Int> }

fn lowest_bit(i: Int) -> Int { i & -i }

// No amount may be negative, now or later.
pub fn Totals.new(amounts: [Int]) -> Totals {
  var sums: List<Int> = [0]
  sums.extend(amounts)
  for i in 1..sums.size {
    above = i + lowest_bit(i)
    if above < sums.size { sums[above] += sums[i] }
  }

  Totals { sums }
}

pub fn Totals.subtract(edit self, at: Int, amount: Int) {
  var i = at + 1
  while i < @sums.size {
    @sums[i] -= amount
    i += lowest_bit(i)
  }
}

// Returns the total of the amounts from `start` up to `end`, which is left out.
pub fn Totals.between(self, start: Int, end: Int) -> Int { @before(end) - @before(start) }

fn Totals.before(self, end: Int) -> Int {
  var total = 0, i = end
  while i > 0 {
    total += @sums[i]
    i -= lowest_bit(i)
  }

  total
}

// Returns the last position before `end` whose amount isn't 0.
pub fn Totals.last_nonzero(self, end: Int) -> Int? {
  var wanted = @before(end)
  if wanted == 0 { return none }

  var step = 1, at = 0
  while step * 2 < @sums.size { step *= 2 }
  while step > 0 {
    if at + step < @sums.size and @sums[at + step] < wanted {
      at += step
      wanted -= @sums[at]
    }

    step /= 2
  }

  at
}
