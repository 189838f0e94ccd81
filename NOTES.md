# Notes

## Rules that must always hold
The game:
- Before the end, nobody but the smugglers can tell where the boat is, where it hid, or whether it has slipped. That goes for the patrol, whatever it drafts, proposes or looks at, and for anyone who only watches, even the host.
- A bank is marked exactly when the public moves and failed searches allow the boat to be in it, whatever the smugglers really did.
- Only the side whose turn it is can move. Each bank that can move goes one square a turn, and the cutter goes one square at most.
- The boat only passes between banks that touch, and only in the smugglers' turn.
- The patrol has three searches, each of a bank beside the cutter, and a search tells the truth.
- A game's ending agrees with its board and its boat. The smugglers win only by bringing the boat ashore or if the patrol gives up, and a player only gives up for their own side.
- Nobody is on both sides of a game, or changes sides during it.
- A game's chart, its boat's hiding place, its finished turns and its spent searches are never rewritten. A game that has ended never changes, and is only deleted with its room.
- An order that was given on an out-of-date screen does nothing, even if all that's new is the player's own last order. Nor does a proposal or a vote that was meant for an earlier decision.

Voting:
- A voting side's turn is only ever one plan, played whole and once, that had a majority or led when its countdown ran out.
- Nobody outside a side is ever sent anything of its plans, votes, countdown or offers, beyond the public result.
- Nobody casts or withdraws another's vote or offer, and a voting side only gives up once more than half of it have offered.

The "Last action" line:
- It never names a player who didn't act, or gives a time at which nothing happened in that game. Anything that's refused leaves it as it was.
- It and the countdown go by the server's clock, whatever the device's does, within the limit that README.md gives.

The people:
- A visitor can read how to play, practice against the computer, and create an account. Nobody is in charge of the site.
- Anyone who is signed in can open a room, and is its host. Only the room's present code lets anyone else in.
- Only a room's players can see the room, its games and its chat. Only a side's own players can read or write its chat, even after the game.
- Only the host changes the room's code, divides the sides, picks the chart and whether sides vote, starts or calls off a game, and removes a player.
- A rematch never deals in a player who is set to watch, and never changes the room's chart.
- Nobody can write in someone else's name.
- Unsent words stay in their chat's field, with no notice, through every move around the app and every reload, until the player sends or changes them, signs out or closes the tab. Those last two discard them. They're never shown to anyone else, even whoever signs in next in that browser.

The screens:
- None of the app's own words is split across two lines, on any screen that's at least 360 pixels wide, even in a somewhat wider typeface.
- On a phone, no page scrolls sideways as a whole, however long the players' names are.

## Other rules that a player would notice
Playing:
- The sea is 7 squares by 7. Pieces move and touch along a square's sides, and never by a corner. A bank with no free square beside it stays where it is.
- The boat may slip before, between or after the drifts, as often as the smugglers like. So a bank that was just searched is marked again at once if it touches a marked one.
- A drift or a sail can be taken back until the turn ends. Taking back a drift also undoes any slip made since.
- A search ends the patrol's turn, and may be spent on a bank that's been ruled out.
- To come ashore, the boat has to lie in a cove through one patrol turn, and the smugglers then choose to land. If landing were automatic, not landing would be a clue.
- The patrol wins by finding the boat, or when dawn comes after eight turns with the boat outside a cove. A boat that's in a cove at dawn lands.
- Anyone on a side that doesn't vote can give its orders, or give up for it. Its turns have no time limit.
- The host may call a game off at any time, even while playing in it, since nothing else ends a game fairly when the other side has gone home. It has no winner and isn't counted in the standings, and the room's list of games shows that it was called off.
- The log and the replay name the bank that the boat hid in. Slips between two moves, or before the first, are told as one, from where they began to where they ended, so a slip that's reversed isn't told. A game that was saved without its hiding place says that the boat hid where it was then, or at the first drift if there had been one.
- A practice game is played in the browser alone, and a reload starts it again.

Rooms:
- A room has one game at a time. Changes to the sides, the chart or whether sides vote apply to the next one, even if it's a rematch.
- A newcomer watches until the host gives them a side. A shuffle deals everyone in, and gives the smugglers any odd player.
- In a rematch, a player who is still on the side that they played on swaps. Everyone else stays where they now are, on a side or watching. If that leaves a side empty, it's refused as a start is, and the room doesn't change.
- The host can ask for a new code at any time, even during a game, and has to confirm it. The old code and its link are then refused like any unknown code. Everyone keeps their seat and side, and sees the new code without reloading.
- Nobody can leave or be removed while they're playing in a game. Removing someone changes the room's code.
- If the host leaves, whoever joined earliest takes over. When the last player leaves, the room, its games and its chats are deleted.
- The standings list a room's current players and count all its games. The latest 20 games are listed for replay.
- A person can be in 30 rooms.

Accounts and chat:
- An account has a name and a password, and no email address, so nobody can reset a forgotten password.
- A new name can't have two spaces in a row, or any of the letters A to Z, in either case, together with a Cyrillic or Greek letter. That's only asked when an account is created, and never at sign-in.
- A chat keeps its last 200 messages, of up to 300 characters each.
- A message stays in its field until it's answered, and sending it again meanwhile does nothing. The reply clears the field, unless it has been changed since, even to the same words. If a reload comes first, the words are back in the field, and a notice says that they may not have been saved.
- Enter sends a message and selects it, so that typing on replaces it. It does nothing in an empty field.

When sides vote:
- A room or a game has "Anyone moves" unless the host has picked "Sides vote", even if it was saved before there was a choice. A side of one never votes, and nor does a practice game.
- A direct order is refused. A draft stays after it's proposed, so that it can be changed and proposed again. It goes when a plan is played, at a reload, or on leaving the game's screen.
- A plan is one whole turn, ending in "End turn", a search or a landing. Hiding the boat is a plan by itself. Any other is refused whole, with the reason.
- What's taken back in a draft is left out of its plan. Two plans are the same only if they have the same orders in the same order.
- Proposing a plan backs it, and proposing a search asks first, with the usual warning. Backing one doesn't ask.
- A player may switch or withdraw their vote. A vote for a plan that's been dropped is refused, and that plan is the newest if it's proposed again.
- Looking at a plan doesn't back it or touch the draft. A planned search shows only which bank would be searched.
- Only playing a plan, or everyone's withdrawing, cancels the countdown. From its 90th second on, a proposal, a vote or a withdrawal is refused as too late. The plan with most backers is then played, or the oldest of those that tie, even if no page is open or the server only comes back later.
- "Give up" is an offer, in either side's turn. It stands from turn to turn until it's withdrawn.

The last action:
- A game that's under way has a line such as "Last action: Bo, 4 minutes ago", under the players' names and on its room's card in "Your rooms". A practice game has none.
- Starting a game or a rematch is the host's action. After that, an action is whatever a player does in that game and the server accepts, including a take-back and what it takes back. Of two in the same instant, the one that was accepted later counts.
- Chat, drafting, opening a page, changing the room's setup or code, and joining or leaving aren't actions. Nor is withdrawing an offer on a side that doesn't vote, which has no offers.
- A slip, a proposal, a vote, an offer to give up, and withdrawing a vote or an offer only change the line for the player's own side.
- When a plan is played, everyone outside its side sees "the smugglers" or "the patrol", and the time at which it was played, whether it had a majority or its countdown ran out. The side itself still sees which of them acted last, since a countdown is nobody's action.
- A game that was saved under way before there was such a line has none, until something changes it for that reader.

The screens:
- On a phone of 390 by 800, the whole sea, every button of the turn and any countdown show without scrolling, for either side. The plans, the offers, the hour, the searches left, the list of marked banks and the last action come below them.
- "Look" and "My draft" scroll the sea to the top of the window, clear of the site's header. If the window is too short for all of it, as on a phone that's on its side, it shows from the top row.
- In a game's list of who's playing, both sides' names start at the same distance from the left. There, and among a plan's backers, a name is only split if it's too long for a line. "Your side", or the plan's buttons, go under the names if one of them wouldn't fit beside.
- A very wide name is cut short with "…" in the site's header.
- A name that's written from right to left, as in Hebrew or Arabic, doesn't change the order of the words or the names around it.
