import ../../share/referee { hidden_in }

const not_the_winner = "a voting side's turn is one whole plan that has won"

fn objection_to_turn(user_id: Str, huddle: Huddle, to: Truth, kept: Huddle = Huddle {}) -> Text? {
  broken_rule(voting_on(huddle), user_id, db => {
    put_truth(edit db, 2, to)
    db.put_huddle(("room", 2), :smugglers, kept)
    if to.play.is_over() { db.huddles.remove(("room", 2, "smugglers")) }
  })
}

fn objection_to_vote(user_id: Str, was: Huddle, now: Huddle) -> Text? {
  broken_rule(voting_on(was), user_id, db => db.put_huddle(("room", 2), :smugglers, now))
}

test "before the countdown runs out, a plan needs more than half of the side" {
  (huddle, played) = (split(["ann", "cy"], ["di"]), hidden_in(:haar, south))
  for user_id in ["di", "ed"] { expect objection_to_turn(user_id, huddle, played) is none }
  expect objection_to_turn(each("ann", "bo", ""), huddle, played) == not_the_winner
  expect objection_to_turn("ed", huddle, hidden_in(:haar, west)) == not_the_winner
  expect objection_to_turn("ed", Huddle {}, played) == not_the_winner
}

test "once it has run out, only the leader can be played" {
  (huddle, leader, other) = each(
    (split(["ann"], ["cy", "di"], left: 0s), west, south),
    (split(["ann", "ed"], ["cy", "di"], left: 0s), south, west),
  )
  expect objection_to_turn("", huddle, hidden_in(:haar, leader)) is none
  expect objection_to_turn(each("", "ed"), huddle, hidden_in(:haar, other)) == not_the_winner
}

test "a plan that has won is played whole, with nothing more, and doesn't stay listed" {
  (huddle, played) = (split(["ann", "cy"], ["di"]), hidden_in(:haar, south))
  wrong = each(
    cut_to(played, 1),
    with_move(played, :end_turn),
    hidden_in(:wisp, south),
    hidden_in(:wisp, []),
    ended(played, :called_off),
  )
  expect objection_to_turn("ed", huddle, wrong) == not_the_winner
  expect objection_to_turn("ed", huddle, played, kept: huddle) == not_the_winner
}

test "a voting side gives up only if most of it offer to" {
  (huddle, conceded) =
    (Huddle { offers: ["ann", "cy"] }, ended(hidden_in(:haar, []), :gave_up(:smugglers)))
  expect objection_to_turn("di", huddle, conceded) is none
  expect objection_to_turn("cy", huddle, conceded)
    == "a voting side gives up only if most of it offer to"
}

test "a player only changes their own vote or offer" {
  was = Huddle { ..split(["ann", "cy"], ["di"]), offers: ["cy"] }
  now = each(
    Huddle { ..was, plans: split(["ann"], ["di", "cy"]).plans },
    Huddle { ..was, plans: split(["ann"], ["di"]).plans },
    Huddle { ..was, offers: [] },
  )

  rule = "a player only changes their own vote or offer"
  expect objection_to_vote("cy", was, now) is none and objection_to_vote("cy", now, was) is none
  expect objection_to_vote("di", was, now) == rule and objection_to_vote("di", now, was) == rule
  expect objection_to_vote("bo", Huddle {}, Huddle { offers: ["bo"] }) == rule
}

test "voting closes 90 seconds after the first plan" {
  rule = "voting closes 90 seconds after the first plan"
  first = Huddle {}.with_vote("ann", south, Moment.epoch())
  expect objection_to_vote("ann", Huddle {}, first) is none
  hurried = Huddle { ..first, deadline: Moment.epoch() + 89s }
  expect objection_to_vote("ann", Huddle {}, hurried) == rule
  expect objection_to_vote("ann", hurried, first) == rule
  expect objection_to_vote(
    "ed",
    split(["ann"], ["di"], left: 0s),
    split(["ann"], ["di", "ed"], left: 0s),
  ) == rule
}

test "only a voting side of a game that's under way has a huddle" {
  rule = "only a voting side of a game that's under way has a huddle"
  saved = voting_on(split(["ann"], ["di"]))
  expect broken_rule(saved, "bo", db => db.put_huddle(("room", each(1, 2, 3)), :patrol, Huddle {}))
    == rule
  called_off = ended(hidden_in(:haar, []), :called_off)
  expect broken_rule(saved, "ann", db => put_truth(edit db, 2, called_off)) == rule
}
