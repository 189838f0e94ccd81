# Which Bank of Fog

This is a hidden-movement game for 2 to 12 friends, who play it in their browsers. The smugglers steer three banks of fog in plain sight, with their boat hidden in one, and may slip it into another whenever the two touch. They win by bringing it ashore. The harbor patrol has one cutter, three searches, and until dawn. The app marks every bank that could hold the boat, so nobody has to keep notes.

Friends meet in a room. Its host divides the sides, picks one of four charts, and can change the room's code to shut out an old link. The host also picks "Anyone moves" or "Sides vote". On a side that votes, each player drafts the turn in private and proposes it, and a plan is played once it has a majority or leads 90 seconds after the first was proposed.

Each side has a private chat. A game that's under way says who last acted and when, as far as the reader's side may know. A finished game can be replayed with the boat in view, and the room keeps standings. The page at /rules explains the game, and anyone can practice either side against the computer.

## Play a first game
You need Stet, and Node 22.15 or later. Start the server from this folder. It needs no settings, and saves its games in data/.

    stet run

When it prints `ready 8080`, you can play both Ann and Bo:

1. Open http://127.0.0.1:8080 and press "Create an account". Enter the name `Ann` and the password `a-password`, and press "Join".
2. Enter `Friday` as the room name, and press "Open a room". The room shows its code, under "Invite friends".
3. Open the same address in a private window, and create an account for `Bo`. Enter the room's code, and press "Join the room".
4. As Ann, press "To smugglers" beside Bo and "To patrol" beside Ann, and then "Start the game". Both windows go to the sea.
5. As Bo, press "Hide in Haar". Arrows appear around one bank at a time. Press the one that points down for each of the three, and then press "End turn".
6. As Ann, press the arrow above the cutter, and then "End turn".

It's now Bo's turn again, and he sees his boat in Haar. Ann sees no boat, and is told "Haar, Murk and Wisp could hold the boat". To play from other devices, see [Putting it online](#putting-it-online).

## What's proved, and what's only tested
`stet prove` proves the claims, and `stet test --scripts` runs the tests, some of which need Chromium and Python. What's *proved* holds for every input. What's *checked* is verified by the server as it runs, and nothing is saved if the check fails. What's *only tested* has held in the cases that the tests try.

The proofs cover the game's rules and the server, and not what a page draws. They're about calls that return, so they don't rule out a panic, and they trust Stet's store and sign-in. Whoever can read the server's data folder can see where a boat is, and each side's plans and last action.

Below, the *board* is the code that says which public moves are allowed, and the *referee* is the code that takes or refuses each player's order. A *query* is a call that reads from the server, and there are eight. A *change* is anything that the server saves, whether a player or a countdown caused it. A test *in two worlds* plays a scene twice, with different secrets, and compares what outsiders are sent.

### The marks and the moves
These are proved:
- After any series of moves, a bank is marked exactly when the public moves and failed searches allow the boat to be in it, going by share/marks.stet's definition of where a boat can go.
- In every game that the referee runs, the bank that the boat is really in is marked.
- The referee puts the boat in the bank that the smugglers name, and only lets it slip between banks that touch. A take-back returns it to where it was as that move was made, and no other order moves it.
- The referee keeps the hiding place as the bank that the smugglers named, even if the boat slips before the first drift. That's also checked at every change.
- The referee's searches tell the truth. No order wins for the smugglers unless the boat has lain in a cove through the patrol's turn, and only a landing, a find or dawn makes an order end the game.
- The board only lets a piece move one square, once in its side's turn, onto a free square. Every bank that can move has to. There are at most three searches, each of a bank beside the cutter.
- The referee takes every slip and landing that's fair, and every move that the board allows. It makes no other move.

It's only tested that the referee would really let the boat reach each marked bank, that the board allows every fair move, and that each ending counts for the right side.

### The boat's secret
These are proved:
- Before the end, no query shows the patrol or a watcher the boat or its hiding place. Each reply is the same wherever the boat is, and so is whether their order is refused, and why. A script fails the tests if a new query is left out of that proof, which is in src/secrecy.stet.
- The referee gives the patrol's order the same outcome wherever the boat is, unless it's a search that finds the boat or the move that brings dawn.
- The patrol's proposals and votes are taken or refused alike wherever the boat is.
- An order to slip only changes the boat's secret and the smugglers' own last action. Any other order of theirs looks the same from every bank that it could be given from.

Other replies, and all that goes over the network, are only tested, in two worlds. It's also only tested that a plan looks the same from outside with a slip or without, that a slip sends nothing to an open page, and that the patrol's proposal saves the same wherever the boat is. How long a turn or a reply takes isn't hidden.

### Orders and saved games
These are proved for every change:
- Only the side whose turn it is can move, and only one move at a time unless it votes.
- Nobody changes sides during a game. A game that has ended isn't edited, and a game is only deleted with its room.
- A game's chart, finished turns and spent searches stay as they were.
- A hidden boat only moves by a slip or a take-back. For a turn that's voted on, it's only proved that the boat ends up where the plan leaves it.
- A player only gives up for their own side, and only the host calls a game off. Any other ending comes from the side whose turn it is, or from its plan.

It's proved that an order from an out-of-date screen is refused. It's also proved that, unless their side votes, a player's fair order from an up-to-date screen is taken, and saves just what the referee decided. It's only tested that the page tells the server truly what it was showing. Giving up and calling off work from any screen of that game, however old.

In the referee's games, every move, slip and ending is proved to be one that the rules allow. That's checked for every game as it's saved, and for all of them when a release changes the check.

### Sides that vote
These are proved:
- A voting side's turn is only ever one plan, played whole and once, that had a majority or led when its countdown ran out.
- A player only changes their own vote or offer, and voting closes 90 seconds after the first plan.
- A voting side only gives up once more than half of it have offered.
- The function that records a vote leaves a player backing one plan at most, and drops a plan that has no backers.
- No waiting plan is played once a game has ended. That its plans and offers are then discarded is checked at every change.
- No query shows a side's plans, votes, countdown or offers to anyone outside it. Nor does the refusal of an outsider's proposal, vote or withdrawal of a vote.

The vote or offer that completes a majority is acted on at once, and never saved, so those proofs take that last player to be in favor. It's only tested that they really asked for it, and weren't backing another plan or withdrawing.

These are only tested too:
- Playing a plan comes to the same as giving its orders one by one.
- Every fair plan is taken, and a plan that has won does get played, even after a restart.
- Plans stay oldest first, and a vote for an earlier decision is refused.
- No other reply gives a side's voting away, and outsiders' open pages are sent nothing of it.

### Rooms, names and chat
These are proved:
- The queries that send a room, a game, the results or a chat only answer that room's players. Whoever has a room's code can still see its name, its host and how many are in it.
- Showing or accepting an invitation takes the room's present code. "New code" gives the room a different one, and changes nothing else.
- Only the host changes a room's setup or its code, removes a player, or starts a game.
- No game, even a rematch, deals in a player who is set to watch, or changes the room's chart as it starts.
- Messages are only opened for the reader's own side or room, and nobody writes in another's chat. A message is always saved under the account that sent it.

These are only tested:
- A person's list of rooms has only their own, and no call but accepting an invitation seats a stranger.
- The right code is accepted however it's typed, and open pages show a new one.
- Nobody loses their seat while they're playing, and a room is only deleted when its last player leaves.
- The right players swap sides in a rematch.
- No reply hints at another side's messages, which is tested in two worlds.
- The chat gives each message its account's name. Case or blanks don't make a second name, and a new name can't mix A to Z with Cyrillic or Greek letters. Other look-alikes remain possible, such as "BiII" beside "Bill", or a name that's all in Cyrillic.

### The "Last action" line
These are proved:
- An action is always saved with the time at which it happened, under the player who acted or the side whose plan was played. It's read back as it was saved.
- On a side that doesn't vote, every order that's taken counts, unless it ends the game, and one that's refused leaves the line as it was.
- Outside a player's own side, the line only changes when the game does for all to see, and never names a voter. No query's reply depends on another side's line.

It's checked at every change that a game that has ended has no line.

These are only tested:
- Starts, votes and offers count unless they're refused, and the line outlasts a restart.
- Chat and the room's setup don't count, and each game gets its own line.
- A majority and a countdown look alike from outside.

### Times
The line, the countdown and the age of a past game go by the server's clock. The compiler checks that the page reads the device's date in just one function, in site/src/server_clock.stet. That the times come right is only tested.

They may be out for up to ten seconds after the device wakes, after its clock is changed, or after the server answers again. They're then right to within two seconds, with no reload. A page that has just opened or woken may be out for as long as it can't reach the server. On a slow connection it may be out by as long as a reply takes, and it doesn't use a reply that takes over eight seconds.

### Everything else
The rest is only tested. That includes the standings, the computer player, lost replies, races and restarts. It also includes all that a page draws, such as the marks, the wording of times, a practice game, and what the log and the replay tell of the hiding place and of each slip.

Unsent chat is kept under the account in the tab's session storage, and never goes to the server. Tests show that whoever signs in next in that browser doesn't see it. Others compare the field with a model, through slow replies, changes of screen and reloads, to see that a reply only clears the words that were sent.

test/whole_words.py measures that the app's words stay whole and that no page scrolls sideways. It does so in Chromium for each screen, at eight sizes from 360 pixels wide, with touch and a mouse, and in wider typefaces too.

## Finding your way
NOTES.md has the rules that must always hold, and what was decided where SPEC.md is silent. While you work, `stet run --watch` serves the app at http://127.0.0.1:8081, and takes each edit as you make it.

- share/ is the game itself, as plain functions. Start with board.stet, marks.stet and referee.stet. secret.stet has the boat's secret, known.stet has a game as one player knows it, and plans.stet says what makes a whole turn. The referee's longer proof is in share/proofs/.
- src/ is the server. state.stet has the saved types, rules/ has the rules on them by subject, and access.stet says who may see and do what. A voting side's plans, countdown and offers are its *huddle*, which huddle.stet tallies and votes.stet acts on. actions.stet keeps a game's last action three times over, for each side and for the watchers.
- site/src/ is the page, which starts in app.stet.
- A file's tests are beside it. The tests of what whole screens do are in src/screens/, and the helpers that tests share are in src/helpers/. The scripts in test/ run the built server.

The page uses Stet's look, data_table, dialog, tabs, toasts, avatar and icons. It leaves out widgets/relative_time, which goes by the device's clock. It leaves out extra/sortable for dividing the sides, since a side has no order and a button takes one tap. It leaves out extra/zoomable and extra/panes, since the whole sea fits on a phone, and widgets/shortcuts, since every move is a button that Tab reaches and the arrow keys are needed for the tabs and the replay. Unsent chat is kept by storage.slot and not by drafts.Autosave, which would leave it on the device after a sign-out.

## Putting it online
The app is meant for friends. It doesn't limit games, calls or guesses at a room's code, and a plan can be as long as a request's 2 MB, so a server that's open to strangers needs such limits in front of it.

For a hosting service, run `stet release --verify --target x86_64-linux-gnu` and then `stet deploy docker`, which adds a Dockerfile and out/backup. Ship everything in out/, and give it these settings. `stet doc DEPLOY BACKUPS` has the rest.
- HOST=0.0.0.0 serves other machines, and PORT is 8080 by default. HOSTS lists the names that people call it by, separated by commas, such as fog.example.com or a router's nas.lan or nas.fritz.box. The server refuses any other, apart from an address or a local name such as localhost.
- STET_BEHIND_PROXY=https says that a proxy in front of it handles TLS. With no proxy, as on a local network, set it to `none`. Passwords and cookies then travel unencrypted.
- DATA is the folder that it saves in, which has to be on a disk that lasts. After the first start, set DATA_THERE=1, so that it won't start empty if that disk is missing. Back it up with `out/backup --from FOLDER --to NEW_FOLDER`, and never with cp.
