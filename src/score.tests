import ./board { capture_at_5, set_up }

test "a lead counts for the mover, and against the other player" {
  expect score(Board.new(each(:child, :toy)), 0) == 0
  pits: [u8; 12] = [3, 3, 3, 3, 3, 3, 3, 3, 3, 3, 3, 3]
  expect score(set_up(pits, 8, :child), 0) == 4 * seed_worth
  expect score(set_up(pits, 8, :toy), 5) == -4 * seed_worth + 5
}

test "no lean hides a win, a loss or a draw" (lean: Lean) {
  expect score(set_up(capture_at_5, 23, :child).after(5), lean) == -win
  expect score(set_up([0, 0, 0, 0, 0, 1, 0, 2, 1, 0, 0, 0], 22, :child).after(5), lean) == win
  expect score(set_up([0, 0, 0, 0, 0, 1, 0, 0, 0, 0, 0, 0], 24, :child).after(5), lean) == 0
}

test "luck spreads the whims evenly" {
  board = Board.new(:toy).after(0)
  var counts = [0; 5]
  for luck in 0..1000 { counts[Taste { whim: 4, luck: u32(luck) }.lean(board)] += 1 }
  expect counts.all(count => 150 < count < 250)
}

test "greed likes a capture, and kindness likes to leave one" {
  taste = Taste { greed: 1, kindness: 10 }
  board = set_up([1, 0, 0, 0, 0, 2, 0, 4, 0, 0, 1, 1], 20, :toy)
  expect taste.lean(board.after(5)) == 1
  expect taste.lean(board.after(4)) == 0
  expect taste.lean(set_up([1, 0, 0, 0, 0, 2, 4, 0, 0, 0, 1, 1], 20, :toy).after(0)) == 10
}

test "a seed in a player's own row counts for an eighth of a captured one" {
  pits: [u8; 12] = [3, 3, 3, 3, 3, 11, 3, 3, 3, 3, 3, 3]
  expect score(set_up(pits, 2, :child), 0) == seed_worth
  expect score(set_up(pits, 2, :toy), 0) == -seed_worth
}

// Scores the toy's move and the child's reply, with large captures avoided and then without.
fn line_scores(start: Board, column: Column, reply: Column) -> (Score, Score) {
  last = start.after(column).outcome(reply)
  (Taste { avoids_large_captures: true }.line_score(7, start, last), score(last.board, 7))
}

test "a capture of more than 5 seeds is large, unless the move before took as many" {
  // The toy plays pit 11, and then the child's pit 5 captures pits 6 and 7.
  gave_5 = set_up([4, 4, 4, 4, 4, 2, 1, 2, 4, 4, 4, 2], 4, :toy)
  gave_6 = set_up([4, 4, 4, 4, 4, 2, 2, 2, 4, 4, 4, 2], 4, :toy)
  traded_6 = set_up([2, 2, 4, 4, 4, 2, 2, 2, 4, 4, 4, 2], 4, :toy)
  traded_5_for_6 = set_up([1, 2, 4, 4, 4, 2, 2, 2, 4, 4, 4, 2], 4, :toy)
  (avoiding, usual) = line_scores(each(gave_5, traded_6), 5, 5)
  expect avoiding == usual
  expect line_scores(gave_6, 5, 5).0 == large_capture_score - 6
  expect line_scores(traded_5_for_6, 5, 5).0 == large_capture_score - 1
}

test "in a draw, a cost counts the seeds that are captured, and not those that are kept" {
  // The child captures 6, and the toy keeps 7.
  captured = set_up([0, 0, 0, 0, 0, 6, 2, 1, 0, 0, 2, 2], 18, :toy)
  expect captured.after(0).after(5).stores == [24, 24]
  expect line_scores(captured, 0, 5).0 == large_capture_score - 6

  // On the 60th move with no capture, the child keeps 8, and the toy 1.
  kept = set_up([1, 7, 0, 0, 0, 0, 1, 0, 0, 0, 0, 0], 16, :toy, 58)
  expect kept.after(0).after(0).stores == [24, 24]
  expect line_scores(kept, 0, 0).0 == 0
}
