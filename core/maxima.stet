// A list of numbers that start at 0 and only rise, with the largest in any range found in
// logarithmic time. The numbers are the second half of `peaks`, and each entry before is the larger
// of two.
pub type Maxima { peaks: List<Int> }

pub fn Maxima.new(size: Size) -> Maxima { Maxima { peaks: List.filled(2 * size, 0) } }

pub fn Maxima.raise(edit self, at: Int, number: Int) {
  var i = @peaks.size / 2 + at
  while i > 0 and @peaks[i] < number {
    @peaks[i] = number
    i /= 2
  }
}

// Returns the largest from `start` up to `end`, which is left out.
pub fn Maxima.between(self, start: Int, end: Int) -> Int {
  var low = @peaks.size / 2 + start, high = @peaks.size / 2 + end, largest = 0
  while low < high {
    if low % 2 == 1 { largest = max(largest, @peaks[low]) }
    if high % 2 == 1 { largest = max(largest, @peaks[high - 1]) }
    (low, high) = ((low + 1) / 2, high / 2)
  }

  largest
}
