#!/usr/bin/env python3
"""Measures every word on every screen. None may be split or spill out, and no page may scroll sideways.

This is a script because a scene can't measure a single word, or change the typeface.
"""
import itertools
import os
import pathlib
import sys

from helpers.chromium import Tab
from helpers.players import Player, start_server

FIND_FAULTS = (pathlib.Path(__file__).parent / "helpers/layout_faults.js").read_text()

# The layout gains columns at 600, 704, 800 and 992, so that's where those are narrowest.
SIZES = [(360, 740), (390, 800), (600, 360), (704, 800), (800, 1024), (992, 800), (1024, 768), (1280, 800)]

# Spacing the letters stands in for a wider typeface on a machine that has none of these.
TYPEFACES = {
    "usual": "",
    "wider": ':root { --font-sans: "DejaVu Sans", Verdana; --font-heading: "DejaVu Serif", Georgia }',
    "spaced": "* { letter-spacing: .08em }",
}

# Each is as long as it's allowed to be, and the letter Ǆ is wider even than W.
WIDEST_NAME, WIDEST_ROOM, WIDEST_MESSAGE = TOO_LONG = ["Ǆ" * 20, "W" * 40, "W" * 300]

faults = {}


def check(screen, showing):
    """Measures what's in the tab, on each device, as soon as it's showing that text."""
    tab.wait_for(showing)
    for is_touch, (width, height) in itertools.product((True, False), SIZES):
        tab.set_device(width, height, is_touch)
        for typeface, rules in TYPEFACES.items():
            device = f"{width} {'touch' if is_touch else 'mouse'} {typeface}"
            for fault in set(tab.run(FIND_FAULTS, rules, TOO_LONG)):
                faults.setdefault(f"{screen}, showing {showing!r}: {fault}", []).append(device)


def visit(player, path, showing):
    tab.visit(os.environ["URL"] + path, player.cookies if player else [])
    check(f"{player.name if player else 'A visitor'} at {path}", showing)


def click(label, showing):
    tab.click(label)
    check(f"After {label!r}", showing)


def tour_as_visitor():
    visit(None, "/", "Come aboard")
    click("Create an account", "Pick a name")
    visit(None, "/rules", "Replay")
    visit(None, "/nowhere", "Go to your rooms")
    visit(None, "/practice/smugglers?chart=narrows", "Hide your boat")
    click("Hide in Murk", "Slip into Wisp")


def open_room(name, host, guests):
    room_id = host.room_id = host.call("rooms/open", name=name)
    code = host.call("rooms/show", id=room_id)["code"]
    visit(guests[0], "/", "Your rooms")
    visit(guests[0], f"/join/{code}", "Take a seat")
    for guest in guests:
        guest.room_id = guest.call("invitations/accept", code=code)

    return room_id


def start_game(host, smugglers, patrol, mode):
    sides = {it.name: "smugglers" for it in smugglers} | {it.name: "patrol" for it in patrol}
    for player in host.call("rooms/show", id=host.room_id)["players"]:
        host.call("setup/set_side", room_id=host.room_id, player_id=player["id"], side=sides.get(player["name"]))

    host.call("setup/set_chart", room_id=host.room_id, chart="narrows")
    host.call("setup/set_mode", room_id=host.room_id, mode=mode)
    visit(host, f"/rooms/{host.room_id}", "Start the game")
    host.call("games/start", room_id=host.room_id)


def drifts_to(row):
    return [{"drift": [bank, {"column": 2 + i, "row": row}]} for i, bank in enumerate(("haar", "murk", "wisp"))]


def tour_a_landing(smuggler, patroller, watcher):
    room = "/rooms/" + open_room(WIDEST_ROOM, smuggler, [patroller, watcher])
    game = f"{room}/games/1"
    start_game(smuggler, [smuggler], [patroller], "anyone_moves")
    smuggler.give({"hide": "murk"})
    for row in range(1, 7):
        for order in drifts_to(row) + ["end_turn"]:
            smuggler.give(order)
        if row <= 2:
            patroller.give({"sail": {"column": 3 + row, "row": 5}})
        if row == 5:
            visit(patroller, game, "Search Wisp")
            click("Search Wisp", "Cancel")
        patroller.give("end_turn")

    for text in (WIDEST_MESSAGE, "Make for the westernmost cove"):
        watcher.call("chat/send", room_id=watcher.room_id, game=None, text=text)

    visit(watcher, game, "Last action")
    visit(smuggler, "/", "Your turn")
    visit(smuggler, game, "Land the boat")
    click("Room chat", "westernmost")
    click("Call off", "End the game")
    smuggler.give("land")
    visit(smuggler, game, "Swap sides")
    visit(patroller, room, "Waiting for the host")
    click("Leave room", "Cancel")
    visit(smuggler, "/account", "Change password")


def tour_a_vote(smugglers, host):
    room_id = open_room("Friday night run", host, smugglers)
    game = f"/rooms/{room_id}/games/1"
    start_game(host, smugglers, [host], "sides_vote")

    # Five of eleven are no majority.
    for player in smugglers[-5:]:
        player.vote("propose", [{"hide": "murk"}])
        player.call("orders/give_up", room_id=room_id, number=1)
        for number in (1, 1, 1, None, None, None):
            player.call("chat/send", room_id=room_id, game=number, text="Murk, surely")

    visit(smugglers[0], game, "Back plan")
    visit(smugglers[-1], game, "Withdraw my offer")
    click("Look at plan 1", "Withdraw my vote")
    visit(host, "/", "Under way")
    visit(host, game, "hiding the boat")
    smugglers[0].vote("back", [{"hide": "murk"}])
    smugglers[0].vote("propose", drifts_to(1) + [{"slip": "wisp"}, "end_turn"])
    visit(smugglers[0], game, "Propose: end turn")
    host.call("orders/call_off", room_id=room_id, number=1)
    visit(smugglers[0], game, "See the standings")
    visit(host, f"/rooms/{room_id}", "Latest games")
    host.call("games/rematch", room_id=room_id, number=1)
    visit(host, game, "Game 2 has begun")
    visit(host, f"/rooms/{room_id}", "Game 2 is under way")


server = start_server()
try:
    with Tab() as tab:
        names = ["Ann", "Bo", "Cy", "Di", "Ed", "Flo", "Gus", "Alexander", "Konstantina", "Bartholomew", "Christopher"]
        ann, *others = [Player(name) for name in names + [WIDEST_NAME]]
        tour_as_visitor()
        tour_a_landing(others[-1], ann, others[0])
        tour_a_vote(others, ann)
finally:
    server.kill()

sys.exit("\n".join(f"{fault} ({', '.join(devices)})" for fault, devices in faults.items()) or None)
