import ../../share/referee { drift, hidden_in }

const not_done = "an action is noted as it's done, under whoever did it"
const indiscreet = "outside a side, its slips and its voters aren't noted"

fn note(edit db: State, audience: Side?, actor: Actor, at: Moment = Moment.epoch()) {
  db.last_actions.put(action_key(("room", 2), audience), Private("room", Action { actor, at }))
}

// Ann drifts a bank, and that's noted for the watchers.
fn objection_to_note(actor: Actor, at: Moment = Moment.epoch()) -> Text? {
  broken_rule(saved_with(), "ann", db => {
    put_truth(edit db, 2, hidden_in(:haar, [drift(:haar, "C1")]))
    note(edit db, none, actor, at: at)
  })
}

test "an action is noted as it's done, under whoever did it" {
  expect objection_to_note(:player("ann")) is none
  expect objection_to_note(each(:player("bo"), :side(:smugglers), :side(:patrol))) == not_done
  expect objection_to_note(:player("ann"), at: Moment.epoch() + each(1ms, -1ms)) == not_done

  // Zed only watches, and no plan has been played.
  expect broken_rule(saved_with(), "zed", db => note(edit db, none, :player("zed"))) == not_done
  expect broken_rule(
    voting_on(Huddle {}),
    "ann",
    db => note(edit db, :smugglers, :side(:smugglers)),
  ) == not_done
}

test "a slip is only noted for the smugglers" {
  touching = hidden_in(:haar, [drift(:haar, "C1")])
  audience = each(audiences)
  objected = broken_rule(saved_with(touching), "ann", db => {
    put_truth(edit db, 2, with_boat_in(touching, :murk))
    note(edit db, audience, :player("ann"))
  })

  expect objected == if audience == :smugglers { none } else { some(indiscreet) }
}

// Ed's vote carries a plan.
fn objection_to_credit(audience: Side?, actor: Actor) -> Text? {
  broken_rule(voting_on(split(["ann", "cy"], ["di"])), "ed", db => {
    put_truth(edit db, 2, hidden_in(:haar, south))
    db.put_huddle(("room", 2), :smugglers, Huddle {})
    note(edit db, audience, actor)
  })
}

test "a voter is only named to their own side, even if their vote plays a plan" {
  outsiders: Side? = each(some(:patrol), none)
  expect objection_to_credit(:smugglers, :player("ed")) is none
  expect objection_to_credit(outsiders, :side(:smugglers)) is none
  expect objection_to_credit(outsiders, :side(:patrol)) == not_done
  expect objection_to_credit(outsiders, :player("ed")) == indiscreet

  // Nor can a vote show by taking their line away.
  var saved = voting_on(Huddle {})
  note(edit saved, outsiders, :player("bo"))
  expect broken_rule(saved, "ed", db => db.last_actions.remove(action_key(("room", 2), outsiders)))
    == indiscreet
}

test "only a game that's under way has a last action" {
  var saved = saved_with()
  note(edit saved, each(audiences), :player("ann"))
  called_off = ended(hidden_in(:haar, []), :called_off)
  expect broken_rule(saved, "ann", db => put_truth(edit db, 2, called_off))
    == "only a game that's under way has a last action"
}
