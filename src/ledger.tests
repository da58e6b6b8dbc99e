type Small = Int where 0 <= it <= 12

fn ledger_with(positions: [Small]) -> Ledger {
  var ledger = Ledger()
  for position in positions { ledger.record(position, :lost) }
  ledger
}

test "the first fate written is the one that stays" {
  var ledger = Ledger()
  ledger.record(0, :stored(value: 7, heard_by: 1))
  ledger.record(0, each(Fate.lost, Fate.stored(value: 8, heard_by: 0)))
  expect ledger.fates.get(0) == :stored(value: 7, heard_by: 1)
}

test "settled stops at the first gap, and passes all that's behind it once it's filled" {
  expect ledger_with([0, 2, 3, 5]).settled == 1
  expect ledger_with([0, 2, 3, 5, 1]).settled == 4
}

test "neighboring gaps are one range" {
  expect ledger_with([0, 3, 4]).gaps(Span { first: 0, before: 6 })
    == [Span { first: 1, before: 3 }, Span { first: 5, before: 6 }]
}

test "the gaps are exactly what's missing" (positions: List<Small>, first: Small, before: Small) {
  gaps = ledger_with(positions).gaps(Span { first, before })
  for position in 0..=12 {
    is_missing = first <= position < before and not positions.has(position)
    expect gaps.any(gap => gap.has(position)) == is_missing
  }
}
