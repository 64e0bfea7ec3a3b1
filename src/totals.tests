type Position = Int where 0 <= it < 20

test "every range adds up as a plain list does" (changes: List<(Position, i8)>) {
  var totals = Totals.new(20), model = List.filled(20, 0)
  for (at, amount) in changes {
    totals.add(at, amount)
    model[at] += amount
  }

  for end in 0..=20 {
    for start in 0..=end { expect totals.between(start, end) == model[start..end].sum() }
  }
}
