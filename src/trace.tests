import ./board { capture_at_5, set_up }

test "a trace has each seed's pit, and what was captured" {
  (move, _) = trace_move(set_up([1, 0, 0, 0, 0, 3, 4, 1, 2, 0, 0, 1], 18, :child), 5)
  expect move.player == :child and move.from == 5 and move.path[..move.seeds] == [6, 7, 8]
  expect move.captured == [0, 0, 0, 0, 0, 0, 0, 2, 3, 0, 0, 0] and move.swept == [0; 12]
}

test "a path of two laps steps over its own pit" {
  (move, _) = trace_move(set_up([0, 0, 0, 0, 0, 0, 0, 0, 0, 0, 13, 0], 18, :toy), 4)
  expect move.path[..move.seeds] == [11, 0, 1, 2, 3, 4, 5, 6, 7, 8, 9, 11, 0]
}

test "a path has room for every seed" {
  (move, _) = trace_move(set_up([48, 0, 0, 0, 0, 0, 0, 0, 0, 0, 0, 0], 0, :child), 0)
  expect move.seeds == 48 and move.path[44..] == [1, 2, 3, 4]
}

test "the last move shows the rest of the seeds going home" {
  (move, _) = trace_move(set_up(capture_at_5, 23, :child), 5)
  expect move.captured == [0, 0, 0, 0, 0, 0, 2, 0, 0, 0, 0, 0]
  expect move.swept == [3, 0, 0, 0, 0, 0, 0, 0, 0, 0, 0, 9]
}
