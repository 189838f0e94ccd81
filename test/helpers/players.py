"""The built server, and players who call it as their pages would."""
import http.cookiejar
import json
import os
import subprocess
import urllib.request


def start_server():
    server = subprocess.Popen([os.environ["PROGRAM"]], stdout=subprocess.PIPE, text=True)
    assert server.stdout.readline().startswith("ready")
    return server


class Player:
    def __init__(self, name):
        self.cookies = http.cookiejar.CookieJar()
        keeper = urllib.request.HTTPCookieProcessor(self.cookies)
        self.browser = urllib.request.build_opener(keeper, urllib.request.ProxyHandler({}))
        self.name, self.number = name, 1
        self.call("account/join", name=name, password="a-password")

    def call(self, route, **arguments):
        address = f"{os.environ['URL']}/_calls/{route}"
        body, headers = json.dumps(arguments).encode(), {"content-type": "application/json"}
        with self.browser.open(urllib.request.Request(address, body, headers), timeout=30) as reply:
            return json.load(reply)

    def game(self):
        return self.call("games/show", room_id=self.room_id, number=self.number)

    def last_actor(self):
        action = self.game().get("last_action")
        assert self.call("rooms/mine")[0].get("last_action") == action
        return action and action["who"]

    def give(self, order):
        game = self.game()
        seen = {"revision": game["revision"], "boat": (game.get("track") or [None])[-1]}
        self.call("orders/give", room_id=self.room_id, number=1, seen=seen, order=order)

    def vote(self, route, plan):
        seen = {"revision": self.game()["revision"]}
        self.call(f"votes/{route}", room_id=self.room_id, number=self.number, seen=seen, plan=plan)
