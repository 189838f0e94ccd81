import ../share/banks { Bank }

fn hiding_in(bank: Bank) -> List<Order> { [:hide(bank)] }

// The votes come a second apart, from the epoch on.
fn after_votes(votes: [(Str, Bank?)]) -> Huddle {
  var huddle = Huddle {}
  for second, (id, bank) in votes {
    huddle = huddle.with_vote(id, bank.map(hiding_in), Moment.epoch() + 1s * second)
  }

  huddle
}

test "a majority is more than half of the side" {
  side: List<Text> = ["a", "b", "c", "d", "e"]
  for (size, needed) in [(2, 2), (3, 2), (4, 3), (5, 3)] {
    expect is_majority(side[..needed], side[..size])
    expect not is_majority(side[..needed - 1].list() + ["a", "stranger"], side[..size])
  }
}

test "the plan with most backers leads, and a tie goes to the oldest that's still listed" {
  (votes, leader): (List<(Str, Bank?)>, Bank) = each(
    ([("ann", :haar), ("bo", :murk)], :haar),
    ([("ann", :haar), ("bo", :murk), ("cy", :murk)], :murk),
    ([("ann", :haar), ("bo", :murk), ("ann", :haar)], :haar),
    ([("ann", :haar), ("bo", :murk), ("ann", :wisp)], :murk),
    ([("ann", :haar), ("bo", :murk), ("ann", none), ("ann", :haar)], :murk),
    ([("ann", :haar), ("bo", :murk), ("cy", :haar), ("ann", none)], :haar),
  )

  expect after_votes(votes).leader()?.orders == hiding_in(leader)
}

test "a lone backer's switch doesn't restart the countdown, but a withdrawal cancels it" {
  switched = after_votes([("ann", :haar), ("ann", :murk)])
  expect not switched.has_run_out(Moment.epoch() + 89999ms)
  expect switched.has_run_out(Moment.epoch() + 90s)
  expect after_votes([("ann", :haar), ("ann", none)]) == Huddle {}
}

type Voter = ann | bo | cy | di

// The model keeps only each voter's choice, and the second at which each plan got its first backer.
test "the plans, the countdown and the leader match a plain model" (votes: List<(Voter, Bank?)>) {
  var chosen: List<Bank?> = [none, none, none, none], since = [0, 0, 0], started = 0
  for second, (voter, choice) in votes {
    if chosen.all(it => it is none) { started = second }
    if choice is some(bank) and not chosen.has(bank) { since[Int(bank)] = second }
    chosen[Int(voter)] = choice
  }

  huddle = after_votes(votes.map(((voter, choice)) => (voter.name, choice)))
  listed = Bank.all.filter(bank => chosen.has(bank)).sorted_by(bank => since[Int(bank)])
  expect huddle.plans.map(plan => plan.orders) == listed.map(hiding_in)
  for place, bank in listed {
    backers = Voter.all.filter(voter => chosen[Int(voter)] == bank)
    expect huddle.plans[place].backers.sorted() == backers.map(voter => Text(voter.name))
  }

  ranked = listed.sorted_by(bank => (-chosen.count(it => it == bank), since[Int(bank)]))
  expect huddle.leader()?.orders == ranked.first().map(hiding_in)
  expect huddle.deadline == listed.first().map(_ => Moment.epoch() + 1s * (started + 90))
}
