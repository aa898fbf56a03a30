// Why a win or a loss that the search sees is real, and why it misses none. Nothing here depends on
// how an unfinished game is scored.
part of search

// Says that a frame's scores are true of its board, looking `depth` moves ahead. Its alpha started
// at `floor`.
spec fn Frame.is_sound(self, depth: Int, floor: Int) -> Bool {
  mover = @board.turn
  not @board.is_over()
    and floor <= @alpha
    and floor < @beta
    and every column in 0..row_size {
      if @untried[column] { @board.is_legal(column) }
    }
    // A move that raised alpha doesn't lose, and if it scored a win, it wins.
    and if @alpha > floor {
      @board.is_legal(@favorite)
        and not can_force(@board.after(@favorite), mover.other(), depth - 1)
        and if @alpha == win { can_force(@board.after(@favorite), mover, depth - 1) }
    }
    // Until there's a cutoff, no move that was tried wins, and if none raised alpha from a loss,
    // they all lose.
    and every column in 0..row_size {
      if @alpha < @beta and @board.is_legal(column) and not @untried[column] {
        not can_force(@board.after(column), mover, depth - 1)
          and if @alpha == -win { can_force(@board.after(column), mover.other(), depth - 1) }
      }
    }
}

// Says that `next` is exploring the move that this frame is trying.
spec fn Frame.leads_to(self, next: Frame) -> Bool {
  @alpha < @beta
    and @untried[@trying]
    and @board.is_legal(@trying)
    and next.board == @board.after(@trying)
    and next.beta == -@alpha
}

// Says that `score` is true of the move that this frame is trying, as far as its window can tell.
spec fn Frame.fits(self, depth: Int, score: Int) -> Bool {
  mover = @board.turn
  @board.is_legal(@trying)
    and if score > @alpha {
      not can_force(@board.after(@trying), mover.other(), depth - 1)
    }
    and if score < @beta { not can_force(@board.after(@trying), mover, depth - 1) }
    and if score == win { can_force(@board.after(@trying), mover, depth - 1) }
    and if score == -win { can_force(@board.after(@trying), mover.other(), depth - 1) }
}

spec fn floor_of(frames: [Frame], at: Int) -> Int {
  if 0 < at <= frames.size { -frames[at - 1].beta } else { -win }
}

spec fn Frame.is_finished(self) -> Bool {
  @alpha >= @beta or every column in 0..row_size { not @untried[column] }
}
