# Reviews

## 2027-01-09, at ad956c1
Three bugs, all in the page. I found no way for the patrol or a watcher to learn of the boat, a slip or a vote, no wrong mark, and no lost game.

### Bugs, worst first
1. **Unsent chat is erased when an earlier message is answered.**
   - Input: in a game, Bo opens "Side chat", types "one" and presses Send. The reply takes five seconds (`tab.set_network(:late_reply(5s))`). Meanwhile he clicks "Log" and then "Side chat", and replaces what's in the field with "Make for the west cove", which he doesn't send.
   - Right: those words stay. NOTES.md says "Unsent words stay in their chat's field as a player moves around the app, and after a reload". They do stay if he types them without the look at the log.
   - Seen, in Chromium: when the reply to "one" arrives, the field goes empty, with no notice. The words weren't sent, and a reload doesn't bring them back.
2. **A Hebrew or Arabic name scrambles the "Last action" line.**
   - Input: a player signs up as "דני" or "محمد", and hides the boat. Four minutes later, Ann opens "Your rooms".
   - Right: from left to right, "Last action:", the name, a comma and "4 minutes ago", as in the ticket.
   - Seen, in a screenshot from Chromium: from left to right, "Last action:", "4", a comma, the name and "minutes ago". The page's text is in the right order, so only a picture or the layout shows it.
3. **The log and the replay name the wrong hiding place, and leave out a slip.**
   - Input: on The Narrows, Bo clicks "Hide in Murk" and then "Slip into Wisp", before any bank drifts.
   - Right: the boat hid in Murk and slipped into Wisp. NOTES.md allows a slip before the drifts, and the log tells of one that comes after the first drift.
   - Seen: the log's "The boat hides in Murk." turns into "The boat hides in Wisp.", with no slip. After the game, the patrol's log and replay say the same. The marks and the result aren't affected.

### Known gaps that could hurt, for the owner to decide
- **A host who is losing can wipe out the loss.** With Bo's boat in a cove and his turn to land, Ann, on patrol, called the game off. The standings then gave Bo no win, and neither of them a game played.
- **A game can trap its players if the host goes away.** Ann, the host and only smuggler, never hides the boat. Cy and Di patrol and vote, and Di has gone too. Cy's offer to give up isn't a majority, and he's refused both calling off and leaving, so the room stays among his 30 until one of them is back.
- **A name can pass for someone else's.** "Во" in Cyrillic was accepted beside "Bo", "Aոո" with Armenian letters beside "Ann", and "BiII" beside "Bill". So was "the smugglers": when that player, on patrol, started a game, its last action was put down to "the smugglers".
- **Guesses at a room's code aren't slowed.** One account made 3,000 in under a second. At that rate, finding one of 100 rooms would take about a month, so it only matters on a server that's open to strangers.

### Tried, with nothing found
- On the built server: the patrol's replies, headers and waiting connection across a slip; following the `time` query to spot one; and timing replies around 40 slips, which showed no difference.
- Also there: `kill -9` during a countdown; huge, negative and odd ids; and names that differ by case, by how an accent is encoded, or by an invisible character.
- Three plans of about 2 MB at once. Each took 0.2 s, the countdown played one, and chat in another room waited 0.4 s at most. A page could also look at a plan of 10,000 slips.
- In scenes: a draft or a running replay as the next game starts; Back and Forward; lost, late and repeated replies to a rematch, and lost and repeated ones to a proposal; a countdown across a restart and in a hidden tab; signing out in another tab; being removed while watching; and 450 random steps in a voting game and a practice game.
- Not counted: a scene that skipped several days with a tab open failed with "more than 1000 requests with no time passing". The 503s before it came with the scene's jumps of the clock, and a page that was opened after ten days was fine. I didn't leave a real page open that long.

## 2027-01-09, at bc3a114
A second look, mostly at the built server with Chromium in real time. Two more bugs, both in the page. Again I found no leak, no wrong mark and no lost game. The code hasn't changed since the review above, so its three bugs still stand.

### Bugs, worst first
1. **On a phone, "Look" hides the top row of the sea, where every bank starts.**
   - Input: at 390 by 800, under "Sides vote", four players smuggle on Open Water. Bo, Di and Ed propose hiding in Murk, Haar and Wisp. Cy scrolls down to the plans, by 150 pixels or more, and taps "Look" on the third.
   - Right: the whole sea, with the boat in Wisp. NOTES.md says that at this size "the whole sea, every button of the turn and any countdown show without scrolling", and seeing the plan is all that "Look" is for.
   - Seen, in a screenshot: the page scrolls itself so that the site's header covers all of row 1. Under "This is how it would leave the sea" there's no fog and no boat, only the cutter. "My draft" leaves it so, and Cy has to scroll up by hand while the countdown runs. At 1280 by 800, the header covers over half of that row. A page that hasn't been scrolled is fine.
2. **The "Last action" line can give a time at which nothing happened, and go on doing so for later actions.**
   - Input: Ann's clock is right. She opens a game that has just started, on a connection with 0.4 s of delay, and her phone suspends the page before the reply to `votes/time` has come. It wakes three minutes later. Bo then hides the boat, and 70 seconds pass. (I suspended it with Chromium's `Page.setWebLifecycleState`.)
   - Right: "Ann, 3 minutes ago" and then "Bo, 1 minute ago", as a second page showed. NOTES.md says that the line goes by the server's clock, and never "gives a time at which nothing happened".
   - Seen: "Ann, now" and then "Bo, now", with no notice. The time behind Bo's line was three minutes after he acted, and still in the future.
   - There are two other ways in, for which I shifted the page's `Date`. In one, the device is 10 minutes slow and is put right while the game is open. In the other, it's 10 minutes fast, and `votes/time` can't be reached for the page's first few seconds. Both gave "Ann, 13 minutes ago" and then "Bo, 11 minutes ago".
   - The countdown has it too. When a clock that was 10 minutes fast was put right, it showed "685 s" with 85 left, and was still 600 out 20 seconds later. The server played the plan on time.

### Noticed, and not counted
- After a reload, side chat that has already been read is flagged again, as "1 new".
- A replay's last step gives the ending in place of the last move. So the sample on /rules goes from "Cutter to D6." to "The boat came ashore.", and never tells of the third search.
- Each drift that's made by keyboard drops the focus to the page's body.
- "O’Brien" was accepted beside "O'Brien", and the full-width "Ｂｏ" beside "Bo". That's the gap on look-alike names above.

### Tried, with nothing found
- 24 random games over all four charts, with slips, take-backs and searches, against a model that I wrote from the rules. At 940 points, the patrol's page and a watcher's drew the model's marks and no boat. Every ending matched.
- Saved data: games under way, a chat, a plan and an offer, carried from the builds at 77fdcc7 and 263f49a to this one, with an old page left open. A journal that was cut short, a second server on the same folder and a downgrade were each refused with a reason.
- Size: 28 countdowns at once in rooms of 12, each with a three-way tie. A room with 2,000 games, whose standings took 4 ms, and then closing it and restarting. A full chat, which went on scrolling to each new message.
- Accounts: 27 odd names, in several scripts and with emoji, and a change of password, which shut out a page that was open on a game. Also playing over plain http under a local network's name.
- The page: a draft through a 40-second outage, typing while a message is being sent, a game that ends or starts under a dialog, Back after a start, bad addresses, and the patrol's fullest turn on a phone in game 10.
- Not tried: README.md's Dockerfile and out/backup, since this machine's toolchain lacks the tool that writes them.
