test "totals agree with a plain list" (start: List<u8>, cleared: List<u8>) {
  var amounts = start.map(amount => Int(amount))
  var totals = Totals(amounts)
  for choice in cleared {
    if amounts.is_empty() { break }
    at = Int(choice) % amounts.size
    totals.subtract(at, amounts[at])
    amounts[at] = 0
  }

  for at in 0..=amounts.size {
    expect totals.last_nonzero(at) == amounts[..at].find_last_where(amount => amount > 0)
    expect totals.between(0, at) == amounts[..at].sum()
    expect totals.between(at, amounts.size) == amounts[at..].sum()
  }
}
