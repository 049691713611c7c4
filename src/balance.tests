fn split(top: Width, bottom: Width, is_at_space: Bool = false) -> Split {
  Split { top, bottom, is_at_space }
}

expect best_split([]) is none
expect best_split([split(2.0, 8.0), split(6.0, 4.0), split(9.0, 1.0)]) == 1

test "a tie goes to a space, then to the narrower top line, and then to the first" {
  expect best_split([split(4.0, 6.0), split(6.0, 3.0, true)]) == 1
  expect best_split([split(6.0, 4.0), split(4.0, 6.0)]) == 1
  expect best_split([split(4.0, 6.0), split(4.0, 6.0)]) == 0
}

test "a line that's exactly as wide as the limit fits" {
  splits = [split(2.0, 8.0), split(6.0, 4.0)]
  expect choose(10.0, splits, 10.0) == Choice { fit: :one_line, split_index: 1 }
  expect choose(10.0, splits, 6.0) == Choice { fit: :two_lines, split_index: 1 }
  expect choose(10.0, splits, 5.99) == Choice { fit: :too_wide, split_index: 1 }
  expect choose(10.0, [], 9.0) == Choice { fit: :too_wide, split_index: none }
}
