import ./board { set_up }

const clear = Eye { blur: 0, luck: 0 }

test "a lead counts for the mover, and against the other player" {
  expect score(Board.new(each(:child, :toy)), clear) == 0
  pits: [u8; 12] = [3, 3, 3, 3, 3, 3, 3, 3, 3, 3, 3, 3]
  expect score(set_up(pits, 8, :child), clear) == 4 * seed_worth
  expect score(set_up(pits, 8, :toy), clear) == -4 * seed_worth
}

test "no blur hides a win, a loss or a draw" (eye: Eye) {
  expect score(set_up([3, 0, 0, 0, 0, 1, 1, 0, 0, 0, 0, 9], 23, :child).after(5), eye) == -win
  expect score(set_up([0, 0, 0, 0, 0, 1, 0, 2, 1, 0, 0, 0], 22, :child).after(5), eye) == win
  expect score(set_up([0, 0, 0, 0, 0, 1, 0, 0, 0, 0, 0, 0], 24, :child).after(5), eye) == 0
}

test "luck spreads the error evenly over the blur" {
  var counts = [0; 5]
  for luck in 0..1000 {
    counts[score(Board.new(:toy), Eye { blur: 2, luck: u32(luck) }) + 2] += 1
  }

  expect counts.all(count => 150 < count < 250)
}
