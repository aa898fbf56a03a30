fn sown(take pits: Pits, from: Pit) -> Pits {
  sow(edit pits, from)
  pits
}

test "sowing goes counterclockwise, and around the end of the board" {
  expect sown([4; 12], 3) == [4, 4, 4, 0, 5, 5, 5, 5, 4, 4, 4, 4]
  expect sown([4; 12], 10) == [5, 5, 5, 4, 4, 4, 4, 4, 4, 4, 0, 5]
}

test "a long sowing skips the pit that it came from, on every lap" {
  expect sown([0, 0, 12, 0, 0, 0, 0, 0, 0, 0, 0, 0], 2) == [1, 1, 0, 2, 1, 1, 1, 1, 1, 1, 1, 1]
  expect sown([0, 0, 0, 0, 0, 0, 0, 0, 0, 0, 0, 48], 11) == [5, 5, 5, 5, 4, 4, 4, 4, 4, 4, 4, 0]
}

test "a capture runs back through twos and threes, and stops at any other pit" {
  var pits: Pits = [0, 0, 0, 0, 0, 0, 2, 4, 3, 2, 2, 1]
  expect capture(edit pits, 9, :toy) == 5
  expect pits == [0, 0, 0, 0, 0, 0, 2, 4, 0, 0, 2, 1]
}

test "a capture stays in the victim's row" {
  var pits: Pits = [0, 0, 0, 0, 2, 2, 2, 3, 1, 0, 0, 0]
  expect capture(edit pits, 5, :toy) == 0
  expect capture(edit pits, 7, :toy) == 5
  expect pits == [0, 0, 0, 0, 2, 2, 0, 0, 1, 0, 0, 0]
}

test "a grand slam captures nothing" {
  var pits: Pits = [2, 3, 0, 0, 0, 0, 1, 0, 0, 0, 0, 0]
  expect capture(edit pits, 1, :child) == 0
  expect pits == [2, 3, 0, 0, 0, 0, 1, 0, 0, 0, 0, 0]
}
