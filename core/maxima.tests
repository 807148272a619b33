type Length = u8 where 1 <= it <= 20

test "maxima agree with a plain list" (size: Length, raises: List<(u8, u8)>) {
  var numbers = List.filled(size, 0), maxima = Maxima(size)
  for (choice, number) in raises {
    at = Int(choice % size)
    maxima.raise(at, number)
    numbers[at] = max(numbers[at], number)
  }

  for end in 0..=numbers.size {
    for start in 0..=end {
      expect maxima.between(start, end) == (numbers[start..end].max() else 0)
    }
  }
}
