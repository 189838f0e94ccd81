import ../../share/marks

test "the sample is a game that could be played" {
  for done, move in moves {
    expect marks.board_after(game.chart, moves[..done]).allows(move)
  }

  expect marks.fits(marks.replay(game.chart, moves), track) and game.can_land(track)
}
