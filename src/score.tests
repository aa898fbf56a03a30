import ./board { set_up }

test "a lead counts for the mover, and against the other player" {
  expect score(Board.new(each(:child, :toy)), 0) == 0
  pits: [u8; 12] = [3, 3, 3, 3, 3, 3, 3, 3, 3, 3, 3, 3]
  expect score(set_up(pits, 8, :child), 0) == 4 * seed_worth
  expect score(set_up(pits, 8, :toy), 5) == -4 * seed_worth + 5
}

test "no lean hides a win, a loss or a draw" (lean: Lean) {
  expect score(set_up([3, 0, 0, 0, 0, 1, 1, 0, 0, 0, 0, 9], 23, :child).after(5), lean) == -win
  expect score(set_up([0, 0, 0, 0, 0, 1, 0, 2, 1, 0, 0, 0], 22, :child).after(5), lean) == win
  expect score(set_up([0, 0, 0, 0, 0, 1, 0, 0, 0, 0, 0, 0], 24, :child).after(5), lean) == 0
}

test "luck spreads the whims evenly" {
  board = Board.new(:toy).after(0)
  var counts = [0; 5]
  for luck in 0..1000 { counts[Taste { whim: 4, luck: u32(luck) }.lean(board)] += 1 }
  expect counts.all(count => 150 < count < 250)
}

test "greed likes a capture, and kindness likes to leave one" {
  taste = Taste { greed: 1, kindness: 10 }
  board = set_up([1, 0, 0, 0, 0, 2, 0, 4, 0, 0, 1, 1], 20, :toy)
  expect taste.lean(board.after(5)) == 1
  expect taste.lean(board.after(4)) == 0
  expect taste.lean(set_up([1, 0, 0, 0, 0, 2, 4, 0, 0, 0, 1, 1], 20, :toy).after(0)) == 10
}

test "a seed in a player's own row counts for an eighth of a captured one" {
  pits: [u8; 12] = [3, 3, 3, 3, 3, 11, 3, 3, 3, 3, 3, 3]
  expect score(set_up(pits, 2, :child), 0) == seed_worth
  expect score(set_up(pits, 2, :toy), 0) == -seed_worth
}

// Returns a wary toy's score for its move and the child's reply, and then the usual one.
fn wary_scores(start: Board, column: Column, reply: Column) -> (Score, Score) {
  last = start.after(column).outcome(reply)
  (Taste { is_wary: true }.line_score(7, start, last), score(last.board, 7))
}

test "a wary player minds losing more than 5 seeds, unless they won as many" {
  // The toy plays pit 11, and then the child's pit 5 captures pits 6 and 7.
  lost_5 = set_up([4, 4, 4, 4, 4, 2, 1, 2, 4, 4, 4, 2], 4, :toy)
  lost_6 = set_up([4, 4, 4, 4, 4, 2, 2, 2, 4, 4, 4, 2], 4, :toy)
  traded_6 = set_up([2, 2, 4, 4, 4, 2, 2, 2, 4, 4, 4, 2], 4, :toy)
  traded_5_for_6 = set_up([1, 2, 4, 4, 4, 2, 2, 2, 4, 4, 4, 2], 4, :toy)
  (wary, usual) = wary_scores(each(lost_5, traded_6), 5, 5)
  expect wary == usual
  expect wary_scores(lost_6, 5, 5).0 == careless - 6
  expect wary_scores(traded_5_for_6, 5, 5).0 == careless - 1
}

test "in a draw, a wary player counts the seeds that are captured, and not those that are kept" {
  // The child captures 6, and the toy keeps 7.
  captured = set_up([0, 0, 0, 0, 0, 6, 2, 1, 0, 0, 2, 2], 18, :toy)
  expect captured.after(0).after(5).stores == [24, 24]
  expect wary_scores(captured, 0, 5).0 == careless - 6

  // On the 60th move with no capture, the child keeps 8, and the toy 1.
  kept = set_up([1, 7, 0, 0, 0, 0, 1, 0, 0, 0, 0, 0], 16, :toy, 58)
  expect kept.after(0).after(0).stores == [24, 24]
  expect wary_scores(kept, 0, 0).0 == 0
}
