// README.md's example, step by step.
import test_tabs { css, open_tab }
import server/scenarios
import ../helpers/accounts { join_by_form }
import ../helpers/pages { pieces, press, take_turn }
import ../main { with_server }

with scenarios, test_tabs

test "two newcomers get from the first screen to their first moves" {
  with_server(() => {
    (ann, bo) = (open_tab("/"), open_tab("/", browser: "private window"))
    join_by_form(ann, "Ann")
    ann.type("Room name", "Friday")
    ann.click("Open a room")

    join_by_form(bo, "Bo")
    bo.type("Room code", ann.texts(css(".room-code"))[0])
    bo.click("Join the room")
    press(ann, ["Move Bo to the smugglers", "Move Ann to the patrol", "Start the game"])

    take_turn(bo, [
      "Hide in Haar", "Drift Haar to B2", "Drift Murk to D2", "Drift Wisp to F2", "End turn",
    ])
    take_turn(ann, ["Sail to D5", "End turn"])
    expect bo.is_visible("Your turn") and bo.name_of(css(".boat")) == "The boat, in Haar"
    expect ann.is_visible("Haar, Murk and Wisp could hold the boat")
      and ann.count(css(".boat")) == 0
    expect pieces(ann)[3] == "The cutter, at D5"
  })
}
