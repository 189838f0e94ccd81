import random { Rng }
import ./play { Ending, Stage }
import ./sea { Chart, all_squares, at }

pub fn drift(bank: Bank, label: Str) -> Order { :drift(bank, at(label)) }

// A whole turn of the smugglers'.
pub fn drifts(haar: Str, murk: Str, wisp: Str) -> List<Order> {
  [drift(:haar, haar), drift(:murk, murk), drift(:wisp, wisp), :end_turn]
}

// On Open Water, the banks come down to B3, D3 and F3, and the cutter is beside Murk, at D4.
pub const approach: List<Order> = drifts("B2", "D2", "F2")
  + [:sail(at("D5")), :end_turn]
  + drifts("B3", "D3", "F3")
  + [:sail(at("D4"))]

// From there, Haar runs for the cove at B7 while the cutter sits still. It's then the patrol's
// turn.
pub const haars_run: List<Order> = [Order.end_turn]
  + drifts("B4", "D2", "F2")
  + [:end_turn]
  + drifts("B5", "D1", "F1")
  + [:end_turn]
  + drifts("B6", "D2", "F2")
  + [:end_turn]
  + drifts("B7", "D1", "F1")

// From there, Haar leaves its cove and comes back. It's then the patrol's last turn before dawn.
pub const last_hours: List<Order> =
  [Order.end_turn] + drifts("A7", "D2", "F2") + [:end_turn] + drifts("B7", "D1", "F1")

// Has the side whose turn it is give each order.
fn after(truth: Truth, orders: [Order]) -> Truth {
  var current = copy truth
  for order in orders { current = decide(current, current.play.board().turn, order) }
  current
}

pub fn hidden_in(bank: Bank, orders: [Order], chart: Chart = :open_water) -> Truth {
  after(after(Truth { play: Play { chart } }, [:hide(bank)]), orders)
}

test "the smugglers hide the boat first, and only once" {
  fresh = Truth { play: Play { chart: :open_water } }
  expect decide(fresh, :smugglers, drift(:haar, "B2")) fails :not_hidden
  expect decide(fresh, :patrol, :hide(:haar)) fails :not_your_turn
  expect hidden_in(:haar, [:hide(:wisp)]) fails :is_hidden
}

test "a search finds the boat if it's there, and otherwise uses up a search" {
  expect hidden_in(:murk, approach + [:search(:murk)]).play.stage == :over(:found(:murk))
  missed = hidden_in(:haar, approach + [:search(:murk)]).play
  expect missed.turn() == :smugglers and missed.board().searches_left == 2
  expect hidden_in(:haar, approach + [:search(:haar)]) fails :bad_search
}

test "neither side can give the other's orders" {
  expect hidden_in(:haar, approach + [each(:land, :slip(:murk), :hide(:murk))]) fails :not_your_job
  expect hidden_in(:haar, [each(:search(:haar), :sail(at("D5")))]) fails :not_your_job
}

test "the boat slips between banks while they touch, and not once they've parted" {
  touching = hidden_in(:haar, [drift(:haar, "C1")])
  expect after(touching, [:slip(:murk)]).boat() is :murk
  expect after(touching, [:slip(each(:haar, :wisp))]) fails :bad_slip
  expect after(touching, [drift(:murk, "D2"), :slip(:murk)]) fails :bad_slip
  expect after(touching, [drift(:wisp, "E1"), :slip(:murk), :slip(:wisp)]).boat() is :wisp
}

test "taking a drift back also takes back the slip that it allowed" {
  expect hidden_in(:haar, [drift(:haar, "C1"), :slip(:murk), :take_back]) == hidden_in(:haar, [])
}

test "slips before the first drift leave the hiding place as it was" {
  slipped = hidden_in(:haar, [:slip(:murk), :slip(:wisp)], chart: :narrows)
  expect slipped.secret.hiding_place() == :haar and slipped.boat() is :wisp
  expect after(slipped, [drift(:haar, "C2"), :slip(:murk), :take_back]) == slipped
  expect after(slipped, [:slip(:murk), :slip(:haar)]) == hidden_in(:haar, [], chart: :narrows)
}

test "neither a search nor the other side's move can be taken back" {
  expect hidden_in(:haar, approach + [:search(:murk), :take_back]) fails :nothing_moved
  expect hidden_in(:haar, approach + [:take_back, :take_back]) fails :nothing_moved
}

test "the boat lands from a cove, once the patrol has had its turn" {
  waiting = hidden_in(:haar, approach + haars_run + [:end_turn])
  expect after(waiting, [:land]).play.stage == :over(:landed)
  expect after(waiting, [drift(:murk, "D2"), :land]) fails :bad_landing
  expect hidden_in(:haar, approach + haars_run[..haars_run.size - 1] + [:land]) fails :bad_landing
  expect hidden_in(:murk, approach + haars_run + [:end_turn, :land]) fails :bad_landing
}

// In the Narrows, the cutter gets out of the way, and the banks come down side by side. The boat is
// in Haar, and Murk is beside it in a cove.
fn abreast_at_the_shore() -> Truth {
  var truth = hidden_in(:haar, [], chart: :narrows)
  for row, cutter in ["C6", "B6", "A6", "A5", "A6", "A5"] {
    next = row + 2
    truth = after(truth, drifts("C{next}", "D{next}", "E{next}") + [:sail(at(cutter)), :end_turn])
  }

  truth
}

test "the boat can't slip into a cove and land at once" {
  truth = abreast_at_the_shore()
  expect truth.play.board().is_in_cove(:murk)
  expect after(truth, [:slip(:murk), :land]) fails :bad_landing
}

test "at dawn a boat in a cove lands, and any other is caught in the open" {
  night = approach + haars_run + last_hours
  expect not hidden_in(:haar, night).play.is_over()
  expect hidden_in(:haar, night + [:end_turn]).play.stage == :over(:landed)
  expect hidden_in(:wisp, night + [:end_turn]).play.stage == :over(:dawn)
  expect hidden_in(:wisp, night + [:end_turn, each(:end_turn, :take_back)]) fails :game_is_over
}

// Any game can be left in these ways, until dawn.
const walkouts: List<Stage> = [
  :over(:gave_up(:smugglers)), :over(:gave_up(:patrol)), :over(:called_off),
]

// The stages that a saved game could have, with these moves and this track.
fn lawful_stages(truth: Truth) -> List<Stage> {
  results: List<Ending> = [:landed, :found(:haar), :found(:murk), :found(:wisp), :dawn]
  stages = [Stage.hiding, :under_way] + results.map(ending => Stage.over(ending)) + walkouts
  stages.filter(stage => Truth { ..truth, play: Play { ..truth.play, stage } }.is_lawful())
}

const undecided: List<Stage> = [Stage.under_way] + walkouts

test "a game that has hardly begun can't have been won" {
  expect lawful_stages(Truth { play: Play { chart: :open_water } }) == [Stage.hiding] + walkouts
  expect lawful_stages(hidden_in(:haar, [])) == undecided
}

test "a boat can only have been found in its own bank, by a search that the patrol could make" {
  expect lawful_stages(hidden_in(:murk, approach))
    == [Stage.under_way, :over(:found(:murk))] + walkouts
  expect lawful_stages(hidden_in(:haar, approach)) == undecided
  expect lawful_stages(hidden_in(:murk, approach + [:end_turn])) == undecided
}

test "a boat can only have landed after a patrol's turn in a cove" {
  run = approach + haars_run
  expect lawful_stages(hidden_in(:haar, run + [:end_turn]))
    == [Stage.under_way, :over(:landed)] + walkouts
  expect lawful_stages(hidden_in(:murk, run + [:end_turn])) == undecided
  expect lawful_stages(hidden_in(:haar, run)) == undecided
  expect lawful_stages(hidden_in(:haar, run[..run.size - 1])) == undecided
  expect lawful_stages(after(abreast_at_the_shore(), [:slip(:murk)])) == undecided
}

test "a game that has reached dawn has just one ending" {
  night = approach + haars_run + last_hours + [:end_turn]
  expect lawful_stages(hidden_in(:haar, night)) == [:over(:landed)]
  expect lawful_stages(hidden_in(:wisp, night)) == [:over(:dawn)]
}

pub fn allowed_orders(truth: Truth) -> List<Order> {
  board = truth.play.board()
  var orders: List<Order> = [:land, :end_turn, :take_back]
  for bank in Bank.all {
    orders.extend([:hide(bank), :slip(bank), :search(bank)])
    for to in board.drifts(bank) { orders.push(:drift(bank, to)) }
  }

  for to in all_squares.filter(square => square.touches(board.cutter)) { orders.push(:sail(to)) }
  orders.filter(order => not (decide(truth, board.turn, order) fails _))
}

pub fn after_any_order(truth: Truth, edit rng: Rng) -> Truth {
  after(truth, [rng.choice(allowed_orders(truth)) else panic("someone can always move")])
}

test "in any game, someone can always move, and the boat's bank is always marked" (
  chart: Chart,
  seed: u32,
) {
  var truth = Truth { play: Play { chart } }, rng = random.new(seed)
  while not truth.play.is_over() {
    orders = allowed_orders(truth)
    expect orders.any(order => order is not :take_back | :slip(_))
    truth = after(truth, [orders[rng.below(orders.size)]])
    expect truth.play.marked().of(truth.boat())
  }

  expect truth.is_lawful()
}

// Every game that the smugglers could turn these into, by slips alone.
fn with_any_slips(take games: List<Truth>) -> List<Truth> {
  var next = 0
  while next < games.size {
    for bank in Bank.all {
      slipped = decide(games[next], :smugglers, :slip(bank)) catch _ { continue }
      if not games.any(game => game.boat() == bank) { games.push(slipped) }
    }

    next += 1
  }

  games
}

// The marks are proved against `fits`, and this checks them against the referee itself. It keeps a
// real game for each bank that the boat could be in, and gives them all the same public orders.
test "a bank is marked just when the referee would have let the boat be there" (seed: u32) {
  var rng = random.new(seed)
  crowded = drifts("B2", "C1", "E1")
    + [:sail(at("D5")), :end_turn]
    + drifts("C2", "B1", "E2")
    + [:sail(at("D4")), :end_turn]
    + drifts("C3", "B2", "E3")
    + [:sail(at("D3"))]
  var games = Bank.all.map(bank => hidden_in(bank, crowded))
  loop {
    games = with_any_slips(games)
    marked = games[0].play.marked()
    for bank in Bank.all {
      expect marked.of(bank) == games.any(game => game.boat() == bank)
    }

    public = allowed_orders(games[0]).filter(order => order is not :slip(_) | :land | :take_back)
    searches = public.filter(order => order is :search(_))
    order = rng.choice(if searches.is_empty() { public } else { searches }) else never
    games = games.map(game => after(game, [order])).filter(game => not game.play.is_over())
    if games.is_empty() { break }
  }
}
