import ./board { legal_moves, set_up }
import ./drawn_boards { board_near_end }
import ./score { score }

// The plain version, which prunes nothing and never pauses. It scores a move for the player who
// makes it. The searcher was to move at `start`, and `lean` is for their first move.
fn leaning_minimax(
  board: Board,
  column: Column,
  depth: Int,
  start: Board,
  taste: Taste,
  lean: Lean,
) -> Int {
  outcome = board.outcome(column)
  next = outcome.board
  if depth == 1 or next.is_over() { return -taste.line_score(lean, start, outcome) }

  scores =
    legal_moves(next).map(reply => -leaning_minimax(next, reply, depth - 1, start, taste, lean))
  scores.min() else panic("a game that isn't over has a legal move")
}

fn move_score(board: Board, column: Column, depth: Int, taste: Taste) -> Int {
  leaning_minimax(board, column, depth, board, taste, taste.lean(board.after(column)))
}

fn minimax(board: Board, depth: Int) -> Int {
  if depth == 0 or board.is_over() { return score(board, 0) }

  scores = legal_moves(board).map(column => -minimax(board.after(column), depth - 1))
  scores.max() else panic("a game that isn't over has a legal move")
}

fn to_depth(board: Board, depth: Depth, taste: Taste = Taste {}) -> Search {
  var search = Search.new(board, Plan { min_depth: depth, max_depth: depth, allowance: 0, taste })
  _ = search.run(u32.max_value())
  search
}

type Shallow = u8 where 1 <= it <= 5

test "the search picks a move that minimax ranks first" (
  seed: u32,
  back: u8,
  depth: Shallow,
  taste: Taste,
) {
  board = board_near_end(seed, back % 64)
  search = to_depth(board, depth, taste)
  best_score = move_score(board, search.best(), depth, taste)
  expect search.is_done() and board.is_legal(search.best())
  expect legal_moves(board).all(column => move_score(board, column, depth, taste) <= best_score)
  expect search.has_seen_win() == (best_score == win)
}

test "any slicing leaves the search as one slice does" (seed: u32, back: u8, slices: List<u8>) {
  plan = Plan { min_depth: 2, max_depth: 6, allowance: 900, taste: Taste {} }
  var sliced = Search.new(board_near_end(seed, back), plan), whole = copy sliced, steps = 0
  for budget in slices {
    taken = sliced.run(budget)
    expect taken == budget or (taken < budget and sliced.is_done())
    steps += taken
  }

  expect whole.run(u32(slices.sum(budget => Int(budget)))) == steps
  expect sliced == whole
}

test "the search stops at its allowance, but not before its least depth" {
  plan = Plan { min_depth: 2, max_depth: deepest, allowance: 5000, taste: Taste {} }
  var search = Search.new(Board.new(:toy), plan)
  expect search.run(0) == 0 and not search.has_move()
  expect search.run(9000) == 5000 and search.is_done() and search.run(1) == 0

  search = Search.new(Board.new(:toy), Plan { ..plan, allowance: 1 })
  expect search.run(9000) > 1 and search.searched == 2
}

test "the search can reach its greatest depth" {
  search = to_depth(set_up([1, 0, 0, 0, 0, 0, 1, 0, 0, 0, 0, 0], 23, :toy), deepest)
  expect search.searched == deepest and search.best() == 0
}

test "a win is the quickest one, and a loss is the slowest" (seed: u32, back: Shallow) {
  board = board_near_end(seed, back)
  search = to_depth(board, 5)
  for depth in 1..=5 {
    best_score = minimax(board, depth)
    chosen_score = -minimax(board.after(search.best()), depth - 1)
    if best_score == win { expect chosen_score == win }
    if chosen_score == -win { expect best_score == -win }
  }
}

test "the search stops once it sees that every move loses" {
  plan = Plan { min_depth: 2, max_depth: deepest, allowance: 5000, taste: Taste {} }
  var lost_games = 0
  for seed in 0..400 {
    board = board_near_end(u32(seed), 1)
    if legal_moves(board).size == 1 or minimax(board, 2) != -win { continue }

    var search = Search.new(board, plan)
    expect search.run(5000) < 60 and search.searched == 2
    lost_games += 1
  }

  expect lost_games >= 10
}

test "a pass that's cut short only ever improves the move" (seed: u32, back: u8, taste: Taste) {
  board = board_near_end(seed, back % 64)
  var search = Search.new(board, Plan { min_depth: 4, max_depth: 4, allowance: 0, taste })
  while not search.is_done() {
    (before, depth) = (search.best(), search.searched + 1)
    _ = search.run(1)
    if search.best() != before {
      expect move_score(board, search.best(), depth, taste)
        > move_score(board, before, depth, taste)
    }
  }
}
