fn written(stretches: [Stretch], capacity: Size) -> List<i8> {
  var soft = List.filled(capacity, i8(99))
  write(stretches, edit soft)
  soft
}

const two_stretches: List<Stretch> = [
  Stretch { first_bit: 1, bits: [5, -6] },
  Stretch { first_bit: 5, bits: [-7, 8] },
]

test "stretches keep their places, with zeros around them" {
  expect written(two_stretches, 8) == [0, 5, -6, 0, 0, -7, 8, 0]
}

test "what doesn't fit is left out" {
  expect written(two_stretches, 6) == [0, 5, -6, 0, 0, -7]
  expect written(two_stretches, 4) == [0, 5, -6, 0]
  expect written(two_stretches, 0).is_empty()
}

test "each run of zeros is one gap" {
  expect find_gaps([0, 5, -6, 0, 0, -7, 0])
    == [Gap { start: 0, end: 1 }, Gap { start: 3, end: 5 }, Gap { start: 6, end: 7 }]
  expect find_gaps([1, -1]).is_empty()
  expect find_gaps([]).is_empty()
}
