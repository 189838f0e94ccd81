# Which Bank of Fog

A hidden-movement game for 2 to 12 friends. Smugglers steer three banks of fog in plain sight, and slip their boat between them whenever they touch. The harbor patrol has one cutter, three searches, and until dawn. The app marks every bank that could hold the boat.

    stet run --watch    # serves it at http://127.0.0.1:8081, and needs no settings
    stet test           # runs the tests, which need Node 22.15 or later
    stet prove          # proves the claims

Create an account, open a room, and send your friends its link. The host divides the sides and picks one of four charts. Each side has a private chat, a finished game can be replayed with the boat in view, and the room keeps standings. /rules explains the game, and anyone can practice either side against the computer. NOTES.md has the rules that must hold, and what was decided where the brief is silent.

## What's proved, and what's only tested
| Rule | How sure it is |
|-|-|
| A bank is marked exactly when the public moves and failed searches allow the boat to be in it | Proved for any series of moves, in share/marks.stet. So is that the boat's real bank is always marked, given that it kept to the rules. Drawing the marks is only tested |
| The patrol and watchers aren't shown the boat before the end | Proved for the query that sends a game: its reply is the same wherever the boat is (src/secrecy.stet). That no other reply gives it away is tested, by playing each scene in two worlds |
| The patrol learns nothing from its own orders, except that a search missed | Proved for the referee: an order gets the same answer wherever the boat is, unless it would end the game in one of those places |
| Nobody else can tell that the boat has slipped | Proved that the referee leaves the public game as it was. The server's replies are tested. How long a turn or a reply takes isn't hidden |
| The boat only slips between banks that touch, a search tells the truth, and no order wins for the smugglers unless the boat is in a cove | Proved for the referee. That it accepts fair orders, and that the boat has to wait a turn to land, are tested |
| A piece moves one square at a time, in its side's turn, onto a free square, and there's no fourth search | Proved for each move that the board allows. That every bank has to move, and only once in a turn, is tested. Each save also checks the game's whole history against the rules |
| Only the side whose turn it is can move, nobody changes sides during a game, and a game that has ended isn't edited | Proved for every mutation, in `State.rules` |
| Only the host sets up a room, and nobody writes in another's name | Checked on every save |
| A side's chat is its own | Proved that messages are only opened for the channel of the reader's own side or room. The replies are tested in two worlds |

The rest is only tested: the screens, the log, the standings, the computer player, out-of-date screens, lost replies, races and restarts. Whoever can read the server's data folder can see where a boat is.

## Finding your way
- share/ is the game itself, as plain functions. Start with board.stet, marks.stet and referee.stet.
- src/ is the server. state.stet has the saved data and its rules, and access.stet says who may see and do what.
- site/src/ is the page, which starts in app.stet.

The page uses Stet's look, data_table, dialog, tabs, toasts, avatar, relative_time and icons. It leaves out extra/sortable for dividing the sides, since a side has no order and a button takes one tap. It leaves out extra/zoomable and extra/panes, since the whole sea fits on a phone, and widgets/shortcuts, since every move is a button that Tab reaches and the arrow keys are needed for the tabs and the replay.

## Putting it online
For a hosting service, run `stet release --verify --target x86_64-linux-gnu` and then `stet deploy docker`, which adds a Dockerfile and out/backup. Ship everything in out/, and give it these settings. `stet doc DEPLOY BACKUPS` has the rest.
- HOST=0.0.0.0 serves other machines, and PORT is 8080 by default. HOSTS lists the names that people call it by, separated by commas, such as fog.example.com or a router's nas.lan or nas.fritz.box. The server refuses any other, apart from an address or a local name such as localhost.
- STET_BEHIND_PROXY=https says that a proxy in front of it handles TLS. With no proxy, as on a local network, set it to `none`. Passwords and cookies then travel unencrypted.
- DATA is the folder that it saves in, which has to be on a disk that lasts. After the first start, set DATA_THERE=1, so that it won't start empty if that disk is missing. Back it up with `out/backup --from FOLDER --to NEW_FOLDER`, and never with cp.
