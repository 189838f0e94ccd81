# Which Bank of Fog

A hidden-movement game for 2 to 12 friends. Smugglers steer three banks of fog in plain sight, and slip their boat between them whenever they touch. The harbor patrol has one cutter, three searches, and until dawn. The app marks every bank that could hold the boat.

    stet run --watch    # serves it at http://127.0.0.1:8081, and needs no settings
    stet test           # runs the tests, which need Node 22.15 or later
    stet prove          # proves the claims

Create an account, open a room, and send your friends its link. The host divides the sides, picks one of four charts, and can change the room's code to shut out an old link. The host also picks "Anyone moves" or "Sides vote". On a side that votes, each player drafts the turn in private and proposes it, and a plan is played once it has a majority or leads after 90 seconds. A game that's under way says who last acted and when, as far as the reader's side may know. Each side has a private chat, a finished game can be replayed with the boat in view, and the room keeps standings. /rules explains the game, and anyone can practice either side against the computer. NOTES.md has the rules that must hold, and what was decided where the brief is silent.

## What's proved, and what's only tested
The *board* says which public moves are allowed, and the *referee* takes or refuses each player's order. A *query* is a call that reads from the server, and a *change* is anything that the server saves, whether a player or a countdown caused it. A test *in two worlds* plays a scene twice, with different secrets, and compares what outsiders are sent.

The proofs cover the game's rules and the server. What a page draws, including the marks and the wording of times, is only tested. That includes keeping the app's words whole and its pages from scrolling sideways, which test/whole_words.py measures in Chromium for each screen, at eight sizes from 360 pixels wide, with touch and a mouse, and in wider typefaces too.

The game itself, in share/:

| Rule | How sure it is |
|-|-|
| A bank is marked exactly when the public moves and failed searches allow the boat to be in it | Proved for any series of moves, against marks.stet's definition of where a boat can go. It's only tested that the referee would really let the boat reach each marked bank |
| The bank that the boat is really in is always marked | Proved for every game that the referee runs, whatever the players order |
| The boat goes to the bank that the smugglers name, and only slips between banks that touch. A take-back returns it to where it was as that move was made, and no other order moves it | Proved for the referee |
| The hiding place stays the bank that the smugglers named, even if the boat slips before the first drift | Proved for the referee, and checked at every change. That the log and the replay tell of it, and of each slip, is only tested |
| A search tells the truth. No order wins for the smugglers unless the boat has lain in a cove through the patrol's turn. Only a landing, a find or dawn makes an order end the game | Proved for the referee. Which side an ending counts for is only tested |
| A piece moves one square, once in its side's turn, onto a free square. Every bank that can move has to. There are at most three searches, each of a bank beside the cutter | Proved for the moves that the board allows, and that the referee makes no others |
| A fair order is accepted | Proved for the referee, which takes every slip and landing that's fair, and every move that the board allows. That the board allows every fair move is tested |

The secret:

| Rule | How sure it is |
|-|-|
| The patrol and watchers aren't shown the boat or its hiding place before the end | Proved for all eight queries, and for whether an order is refused and why: each reply is the same wherever the boat is (src/secrecy.stet). A script fails the tests if a new query isn't added there. Other replies, and all that goes over the network, are tested in two worlds |
| The patrol learns nothing from its own orders, except that a search missed | Proved for the referee: an order has the same outcome wherever the boat is, unless it's a search that finds the boat or the move that brings dawn |
| Nobody else can tell that the boat has slipped | Proved that an order to slip only changes the boat's secret record and the smugglers' own last action, and that any other order of theirs looks the same from every bank that it could be given from. It's only tested that a side's plan looks the same from outside with a slip or without, and that an open page is sent nothing. How long a turn or a reply takes isn't hidden |
| A side's chat is its own | Proved that messages are only opened for the reader's own side or room, and that nobody writes in another's. That no reply hints at them is tested in two worlds |
| Unsent words are shown to nobody else | Only tested, for whoever signs in next in the same browser. They're kept under the account in the tab's session storage, and never go to the server |
| Unsent words stay in their field, and a reply only clears the ones that were sent | Only tested, against a model, with slow replies, changes of screen and reloads |
| Only a room's players can see it | Proved for the queries that send a room, a game, the results or a chat. The list of someone's rooms is tested. Whoever has a room's code can see its name, its host and how many are in it |

Sides that vote:

| Rule | How sure it is |
|-|-|
| A voting side's turn is only ever one plan, played whole and once, that had a majority or led when its countdown ran out | Proved for every change, apart from the deciding vote (see below). It's only tested that playing a plan comes to the same as giving its orders one by one, that every fair plan is taken, and that a plan that has won does get played, even after a restart |
| A player only changes their own vote or offer. Voting closes 90 seconds after the first plan. A voting side only gives up once more than half have offered | Proved for every change, apart from the deciding offer (see below) |
| A player backs one plan at most, and a plan with no backers is dropped | Proved for the function that records a vote. It's only tested that plans stay oldest first, and that a vote for an earlier decision is refused |
| No waiting plan is played once a game has ended | Proved, since a game that has ended isn't edited. That its plans and offers are discarded is checked at every change |
| Nobody outside a side is sent its plans, votes, countdown or offers | Proved for all eight queries, and for whether a proposal, a vote or its withdrawal is refused and why: each reply is the same whatever that side has in hand. Other replies, and that open pages are sent nothing, are only tested |
| Drafting, proposing or looking at a plan tells the patrol nothing about the boat | Proved that its proposals and votes are taken or refused alike wherever the boat is, and, as above, that no query shows it. It's only tested that a proposal saves the same either way |

The vote or offer that completes a majority is acted on at once, and never saved. So the proofs take that last player to be in favor. It's only tested that they really asked for it, and weren't backing another plan or withdrawing.

The "Last action" line:

| Rule | How sure it is |
|-|-|
| It never names a player who didn't act, or gives a time at which nothing happened | Proved that an action is always saved with the time at which it happened, under the player who acted or the side whose plan was played, and is read back as it was saved. It's only tested that chat and the room's setup don't count, and that each game gets its own line |
| Every action counts, and anything that's refused leaves the line as it was | Proved for the orders of a side that doesn't vote. Only tested for starts, votes and offers, and after a restart |
| It doesn't give away a slip, a vote or an offer | Proved that outside a player's own side, the line only changes when the game does for all to see, and never names a voter. Proved for all eight queries that no reply depends on another side's line. It's only tested that a majority and a countdown look alike from outside |
| A game that has ended has no line | Checked at every change |

The line, the countdown and the age of a past game go by the server's clock. They may be out for up to ten seconds after the device wakes, after its clock is changed, or after the server answers again, and are then right to within two seconds, with no reload. A page that has just opened or woken may be out for as long as it can't reach the server. On a slow connection it may be out by as long as a reply takes, and it doesn't use one that takes over eight seconds. The compiler checks that the page reads the device's date in just one function, in site/src/server_clock.stet. That the times come right is only tested.

The saved data, in `State.rules` and `State.invariants`:

| Rule | How sure it is |
|-|-|
| Only the side whose turn it is can move, one move at a time unless it votes. Nobody changes sides during a game, and a game that has ended isn't edited | Proved for every change |
| A game's chart, finished turns and spent searches stay as they were. A hidden boat only moves by a slip or a take-back, and a game is only deleted with its room | Proved for every change. For a turn that's voted on, it's only proved that the boat ends up where the plan leaves it |
| Only the host changes a room's setup or its code, removes a player, or starts or calls off a game. A player only gives up for their own side, and any other ending comes from the side whose turn it is, or its plan | Proved for every change. It's only tested that nobody loses their seat while they're playing, and that a room is only deleted when its last player leaves |
| Only a room's present code lets anyone in. "New code" gives the room a different one, and changes nothing else | Proved for the calls that show an invitation, accept one and change the code. It's only tested that no other call seats a stranger, that the right code is accepted however it's typed, and that open pages show the new one |
| A rematch never deals in a player who is set to watch, and never changes the room's chart | Proved for every change that starts a game. Who swaps sides is only tested |
| Nobody writes in another's name | Proved that a message is always saved under the account that sent it. It's only tested that the chat then gives that account's name, that case or blanks don't make a second name, and that a new name can't mix A to Z with Cyrillic or Greek letters. Other look-alikes remain possible, such as "BiII" beside "Bill", or a name that's all in Cyrillic |
| An order from an out-of-date screen is refused. Unless their side votes, a player's fair order from an up-to-date one is taken, and saves just what the referee decided | Proved for the call that takes orders. It's only tested that the page tells the server truly what it was showing. Giving up and calling off work from any screen of that game, however old |
| A saved game's moves, slips and ending are ones that the rules allow | Proved for the referee's games. Checked for every game as it's saved, and for all of them when a release changes that check |

The proofs are about calls that return, so they don't rule out a panic, and they trust Stet's store and sign-in. The rest is only tested: the log, the standings, the computer player and what a practice game shows, lost replies, races and restarts. Whoever can read the server's data folder can see where a boat is, and each side's plans and last action.

## Finding your way
- share/ is the game itself, as plain functions. Start with board.stet, marks.stet and referee.stet. plans.stet says what makes a whole turn. The referee's longer proof is in share/proofs/.
- src/ is the server. state.stet has the saved data and its rules, and access.stet says who may see and do what. A voting side's plans, countdown and offers are its *huddle*, which huddle.stet tallies and votes.stet acts on. actions.stet keeps a game's last action three times over, for each side and for the watchers.
- site/src/ is the page, which starts in app.stet.

The page uses Stet's look, data_table, dialog, tabs, toasts, avatar and icons. It leaves out widgets/relative_time, which goes by the device's clock. It leaves out extra/sortable for dividing the sides, since a side has no order and a button takes one tap. It leaves out extra/zoomable and extra/panes, since the whole sea fits on a phone, and widgets/shortcuts, since every move is a button that Tab reaches and the arrow keys are needed for the tabs and the replay. Unsent chat is kept by storage.slot and not by drafts.Autosave, which would leave it on the device after a sign-out.

## Putting it online
The app is meant for friends. It doesn't limit games, calls or guesses at a room's code, and a plan can be as long as a request's 2 MB, so a server that's open to strangers needs such limits in front of it.

For a hosting service, run `stet release --verify --target x86_64-linux-gnu` and then `stet deploy docker`, which adds a Dockerfile and out/backup. Ship everything in out/, and give it these settings. `stet doc DEPLOY BACKUPS` has the rest.
- HOST=0.0.0.0 serves other machines, and PORT is 8080 by default. HOSTS lists the names that people call it by, separated by commas, such as fog.example.com or a router's nas.lan or nas.fritz.box. The server refuses any other, apart from an address or a local name such as localhost.
- STET_BEHIND_PROXY=https says that a proxy in front of it handles TLS. With no proxy, as on a local network, set it to `none`. Passwords and cookies then travel unencrypted.
- DATA is the folder that it saves in, which has to be on a disk that lasts. After the first start, set DATA_THERE=1, so that it won't start empty if that disk is missing. Back it up with `out/backup --from FOLDER --to NEW_FOLDER`, and never with cp.
