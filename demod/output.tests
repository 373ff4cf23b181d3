fn written(stretches: [Stretch], capacity: Size) -> List<i8> {
  var soft = List.filled(capacity, i8(99))
  write(stretches, edit soft)
  soft
}

const two_stretches: List<Stretch> = [
  Stretch { first_bit: 1, bits: [5, -6] },
  Stretch { first_bit: 5, bits: [-7, 8] },
]

test "stretches keep their places, with zeros around them" {
  expect written(two_stretches, 8) == [0, 5, -6, 0, 0, -7, 8, 0]
}

test "what doesn't fit is left out" {
  expect written(two_stretches, 6) == [0, 5, -6, 0, 0, -7]
  expect written(two_stretches, 4) == [0, 5, -6, 0]
  expect written(two_stretches, 0).is_empty()
}

fn with_pattern(take soft: List<i8>, frame_length: Int) -> List<i8> {
  write_pattern([1, 0], frame_length, edit soft)
  soft
}

test "the pattern ends each frame, as far as there's room" {
  size = each(0..=9)
  whole: List<i8> = [-5, -5, 127, -127, -5, -5, 127, -127, -5]
  expect with_pattern(List.filled(size, i8(-5)), 4) == whole[..size]
}

test "the pattern isn't written over a zero" {
  expect with_pattern([0, 5, 0, 5, 5, 0, 5, 0], 4) == [0, 5, 0, -127, 5, 0, 127, 0]
}

test "the longest frame has no places within reach" {
  expect with_pattern([5, 5, 5], Int.max_value()) == [5, 5, 5]
}

test "each run of zeros is one gap" {
  expect find_gaps([0, 5, -6, 0, 0, -7, 0])
    == [Gap { start: 0, end: 1 }, Gap { start: 3, end: 5 }, Gap { start: 6, end: 7 }]
  expect find_gaps([1, -1]).is_empty()
  expect find_gaps([]).is_empty()
}
