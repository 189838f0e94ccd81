#!/usr/bin/env python3
"""Has a full room play the longest possible game on the built server, which is killed halfway.

Its host then changes the code and asks for a rematch, in which the sides vote on every turn.
"""
from helpers.players import Player, start_server


def start_game(host):
    """Returns six smugglers, and six players on patrol."""
    players = [host] + [Player(f"Player {number}") for number in range(1, 12)]
    room_id = host.call("rooms/open", name="Full house")
    code = host.call("rooms/show", id=room_id)["code"]
    for player in players:
        player.room_id = player.call("invitations/accept", code=code)

    host.call("setup/shuffle_sides", room_id=room_id)
    host.call("games/start", room_id=room_id)
    return [[it for it in players if it.game()["my_side"] == side] for side in ("smugglers", "patrol")]


def play_hour(hour, smugglers, patrol):
    """Every piece goes one square forward, and comes back in the next hour."""
    step = (hour + 1) % 2
    for smuggler, bank, column in zip(smugglers, ("haar", "murk", "wisp"), (1, 3, 5)):
        smuggler.give({"drift": [bank, {"column": column, "row": step}]})

    smugglers[-1].give("end_turn")
    assert all(player.game().get("track") is None for player in patrol)
    patrol[0].give({"sail": {"column": 3, "row": 5 - step}})
    patrol[-1].give("end_turn")


def agree_on(side, plan, detour):
    """All six propose the plan, each after more detours than the last. The first then gets four votes."""
    for count, player in enumerate(side):
        player.vote("propose", detour * count + plan)

    for player, listed in zip(side[1:], (6, 5, 4)):
        assert len(player.game()["huddle"]["plans"]) == listed
        player.vote("back", plan)

    game = side[0].game()
    if game["play"]["stage"] == {"over": "dawn"}:
        assert "huddle" not in game and side[0].last_actor() is None
    else:
        assert game["huddle"]["plans"] == [] and side[0].last_actor() == side[3].name


def vote_through_hour(hour, smugglers, patrol):
    step = (hour + 1) % 2
    banks = zip(("haar", "murk", "wisp"), (1, 3, 5))
    drifts = [{"drift": [bank, {"column": column, "row": step}]} for bank, column in banks]
    sail = {"sail": {"column": 3, "row": 5 - step}}
    agree_on(smugglers, drifts + ["end_turn"], [drifts[0], "take_back"])
    assert all(player.last_actor() == "the smugglers" for player in patrol)
    agree_on(patrol, [sail, "end_turn"], [sail, "take_back"])


server = start_server()
try:
    host = Player("Player 0")
    smugglers, patrol = start_game(host)
    assert len(smugglers) == len(patrol) == 6
    smugglers[0].give({"hide": "wisp"})
    for hour in range(8):
        if hour == 4:
            server.kill()
            server.wait()
            server = start_server()
            assert all(player.last_actor() == patrol[-1].name for player in smugglers + patrol)
        play_hour(hour, smugglers, patrol)

    game = patrol[0].game()
    assert game["play"]["stage"] == {"over": "dawn"}, game
    assert game["track"] == ["wisp"] * 49

    room = host.call("rooms/show", id=host.room_id)
    host.call("invitations/change_code", room_id=host.room_id)
    recoded = host.call("rooms/show", id=host.room_id)
    assert recoded["code"] != room["code"] and recoded["players"] == room["players"]

    host.call("setup/set_mode", room_id=host.room_id, mode="sides_vote")
    number = host.call("games/rematch", room_id=host.room_id, number=1)
    rematch = host.call("games/show", room_id=host.room_id, number=number)
    assert (rematch["smugglers"], rematch["patrol"]) == (game["patrol"], game["smugglers"])

    smugglers, patrol = patrol, smugglers
    for player in smugglers + patrol:
        player.number = number
    for smuggler in smugglers[:4]:
        smuggler.vote("propose", [{"hide": "wisp"}])
    for hour in range(8):
        vote_through_hour(hour, smugglers, patrol)

    assert (host.game()["play"], host.game()["track"]) == (game["play"], game["track"])
finally:
    server.kill()
