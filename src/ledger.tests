type Small = Int where 0 <= it <= 12

fn ledger_with(positions: [Small]) -> Ledger {
  var ledger = Ledger()
  for position in positions { ledger.record(position, :lost) }
  ledger
}

test "the first fate written is the one that stays" {
  var ledger = Ledger()
  ledger.record(0, :stored(value: 7, heard_by: 1))
  ledger.record(0, each(Fate.lost, Fate.stored(value: 8, heard_by: 0)))
  expect ledger.fates.get(0) == :stored(value: 7, heard_by: 1)
}

test "settled stops at the first gap, and passes all that's behind it once it's filled" {
  expect ledger_with([0, 2, 3, 5]).settled == 1
  expect ledger_with([0, 2, 3, 5, 1]).settled == 4
}

test "neighboring gaps are one range" {
  expect ledger_with([0, 3, 4]).gaps(Span { first: 0, before: 6 })
    == [Span { first: 1, before: 3 }, Span { first: 5, before: 6 }]
}

test "the gaps are exactly what's missing" (positions: List<Small>, first: Small, before: Small) {
  gaps = ledger_with(positions).gaps(Span { first, before })
  for position in 0..=12 {
    is_missing = first <= position < before and not positions.has(position)
    expect gaps.any(gap => gap.has(position)) == is_missing
  }
}

test "only the part of a gap from the floor on is open" {
  var ledger = ledger_with([1, 5])
  ledger.raise_floor(3)
  expect ledger.open_gaps(8) == [Span { first: 3, before: 5 }, Span { first: 6, before: 8 }]
}

test "open gaps are found without looking at each position" {
  far = 1_000_000_000_000
  var ledger = Ledger()
  ledger.record(far, :lost)
  expect ledger.open_gaps(2 * far)
    == [Span { first: 0, before: far }, Span { first: far + 1, before: 2 * far }]
}

test "pruning keeps only the edges past both the floor and the first gap" {
  var ledger = ledger_with([1, 4, 7, 0])
  ledger.prune_edges()
  expect ledger.edges.keys().sorted() == [4, 5, 7, 8]
  ledger.raise_floor(5)
  ledger.prune_edges()
  expect ledger.edges.keys().sorted() == [7, 8]
}

type Change = record(Small) | raise_floor(Small) | prune_edges

test "the open gaps are exactly what's missing from the floor on, in the fewest ranges" (
  changes: List<Change>,
  before: Small,
) {
  var ledger = Ledger(), recorded = List<Int>(), floor = 0
  for change in changes {
    match change {
      :record(position) => {
        ledger.record(position, :lost)
        recorded.push(position)
      }
      :raise_floor(to) => {
        ledger.raise_floor(to)
        floor = max(floor, to)
      }
      :prune_edges => ledger.prune_edges()
    }

    gaps = ledger.open_gaps(before)
    for position in 0..=12 {
      is_open = floor <= position < before and not recorded.has(position)
      expect gaps.any(gap => gap.has(position)) == is_open
    }

    for at, gap in gaps {
      expect gap.first < gap.before and (at == 0 or gaps[at - 1].before < gap.first)
    }
  }
}
