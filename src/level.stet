// How each level plays.

import ./board { Board }
import ./score { Taste, seed_worth }
import ./search { Depth, Plan, deepest }

must not panic

pub type Level = beginner | easy | medium | hardest

// A whim that only decides between moves that are nearly equal.
const tie_breaker = 3

// The easy levels never blunder at random, which is what looks silly. They play as a kind teacher
// would: they take their own captures, and like to leave one for the child.
pub fn Level.plan(self, luck: u32) -> Plan {
  claim result.taste.luck == luck and result.taste.avoids_large_captures == (self == :easy)
  claim if self is :medium | :hardest { result.taste.kindness == 0 }
  claim if self == :hardest { result.taste.most_lean() < seed_worth }

  match self {
    // Its greed outweighs its whim and kindness, even if a capture sows 18 seeds across.
    :beginner => {
      taste = Taste { whim: seed_worth, greed: 5 * seed_worth, kindness: 2 * seed_worth, luck }
      Plan { min_depth: 1, max_depth: 1, allowance: 0, taste }
    }
    // This sees the child's reply, and its kindness is only worth a small capture. Its greed has to
    // outweigh that reply too, and the heaps that either player sows, so only a large capture
    // curbs it.
    :easy => {
      taste = Taste {
        whim: seed_worth,
        greed: u8.max_value(),
        kindness: 4 * seed_worth,
        avoids_large_captures: true,
        luck,
      }

      Plan { min_depth: 2, max_depth: 2, allowance: 0, taste }
    }
    :medium => {
      taste = Taste { whim: seed_worth, greed: seed_worth, luck }
      Plan { min_depth: 2, max_depth: 2, allowance: 0, taste }
    }
    :hardest => Plan {
      min_depth: 2,
      max_depth: deepest,
      allowance: 200_000,
      taste: Taste { whim: tie_breaker, luck },
    }
  }
}

// Says whether a toy on this level could have seen that it wins from `board` within `moves` moves,
// as far as can be told without a search.
pub fn Level.could_see_win(self, board: Board, moves: Depth) -> Bool {
  reach = @plan(0).max_depth
  if board.is_over() { return board.is_won_by(:toy) and moves < reach }

  // On the child's turn, the toy has already played one of the moves that it saw.
  moves > 0 and if board.turn == :toy { moves <= reach } else { moves < reach }
}

// A hint is the same on every level. It's stronger than `medium`, and quicker than `hardest`.
pub fn hint_plan(luck: u32) -> Plan {
  claim result.taste.luck == luck and result.taste.kindness == 0
  claim result.taste.most_lean() < seed_worth and not result.taste.avoids_large_captures

  Plan { min_depth: 2, max_depth: 8, allowance: 20_000, taste: Taste { whim: tie_breaker, luck } }
}
