import ./board { set_up }

test "a lead counts for the mover, and against the other player" {
  expect score(Board.new(each(:child, :toy)), 0) == 0
  pits: [u8; 12] = [3, 3, 3, 3, 3, 3, 3, 3, 3, 3, 3, 3]
  expect score(set_up(pits, 8, :child), 0) == 4 * seed_worth
  expect score(set_up(pits, 8, :toy), 5) == -4 * seed_worth + 5
}

test "no lean hides a win, a loss or a draw" (lean: Lean) {
  expect score(set_up([3, 0, 0, 0, 0, 1, 1, 0, 0, 0, 0, 9], 23, :child).after(5), lean) == -win
  expect score(set_up([0, 0, 0, 0, 0, 1, 0, 2, 1, 0, 0, 0], 22, :child).after(5), lean) == win
  expect score(set_up([0, 0, 0, 0, 0, 1, 0, 0, 0, 0, 0, 0], 24, :child).after(5), lean) == 0
}

test "luck spreads the whims evenly" {
  board = Board.new(:toy).after(0)
  var counts = [0; 5]
  for luck in 0..1000 { counts[Taste { whim: 4, luck: u32(luck) }.lean(board)] += 1 }
  expect counts.all(count => 150 < count < 250)
}

test "greed likes a capture, and kindness likes to leave one" {
  taste = Taste { greed: 1, kindness: 10 }
  board = set_up([1, 0, 0, 0, 0, 2, 0, 4, 0, 0, 1, 1], 20, :toy)
  expect taste.lean(board.after(5)) == 1
  expect taste.lean(board.after(4)) == 0
  expect taste.lean(set_up([1, 0, 0, 0, 0, 2, 4, 0, 0, 0, 1, 1], 20, :toy).after(0)) == 10
}

test "a seed in a player's own row counts for an eighth of a captured one" {
  pits: [u8; 12] = [3, 3, 3, 3, 3, 11, 3, 3, 3, 3, 3, 3]
  expect score(set_up(pits, 2, :child), 0) == seed_worth
  expect score(set_up(pits, 2, :toy), 0) == -seed_worth
}

test "a wary player minds losing more than 5 seeds, unless they won as many" {
  wary = Taste { is_wary: true }
  start = set_up([4, 4, 4, 4, 4, 4, 4, 4, 4, 4, 4, 4], 0, :toy)
  lost_5 = set_up([4, 4, 4, 4, 4, 4, 0, 3, 4, 4, 4, 4], 5, :toy)
  lost_6 = set_up([4, 4, 4, 4, 4, 4, 0, 2, 4, 4, 4, 4], 6, :toy)
  traded_6 = set_up([0, 2, 4, 4, 4, 4, 0, 2, 4, 4, 4, 4], 6, :toy)
  for end in [lost_5, traded_6] { expect wary.line_score(7, start, end) == score(end, 7) }
  expect wary.line_score(7, start, lost_6) == careless - 6
}
