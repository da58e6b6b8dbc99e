test "the number wraps to zero as the lap goes up" {
  counter = Counter { size: 4 }
  expect [0, 3, 4, 9].map(position => "{counter.stamp(position)}") == ["0:0", "0:3", "1:0", "2:1"]
}

test "a counter with one number starts a lap with every reading" {
  expect Counter { size: 1 }.stamp(7) == Stamp { lap: 7, number: 0 }
}

test "a stamp gives its position back" (counter: Counter, position: Position) {
  expect counter.position(counter.stamp(position)) == position
}
