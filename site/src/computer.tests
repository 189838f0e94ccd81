import ../../share/board { Side }

fn winner(chart: Chart, seed: Int) -> Side? {
  var truth = Truth { play: Play { chart } }, rng = random.new(seed)
  while not truth.play.is_over() { truth = move(truth, edit rng) }
  expect truth.is_lawful()
  truth.play.winner()
}

test "the computer finishes its games by the rules, and each side wins some on every chart" {
  chart = each(Chart.open_water, Chart.skerries, Chart.gull_rock, Chart.narrows)
  winners = List.filled_by(20, seed => winner(chart, seed))
  expect winners.has(Side.smugglers) and winners.has(Side.patrol)
}
