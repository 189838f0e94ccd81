# Reviews

## 2027-01-09, at ad956c1
Three bugs, all in the page. I found no way for the patrol or a watcher to learn of the boat, a slip or a vote, no wrong mark, and no lost game.

### Bugs, worst first
1. **Unsent chat is erased when an earlier message is answered.**
   - Input: in a game, Bo opens "Side chat", types "one" and presses Send. The reply takes five seconds (`tab.set_network(:late_reply(5s))`). Meanwhile he clicks "Log" and then "Side chat", and replaces what's in the field with "Make for the west cove", which he doesn't send.
   - Right: those words stay. NOTES.md says "Unsent words stay in their chat's field as a player moves around the app, and after a reload". They do stay if he types them without the look at the log.
   - Seen, in Chromium: when the reply to "one" arrives, the field goes empty, with no notice. The words weren't sent, and a reload doesn't bring them back.
2. **A Hebrew or Arabic name scrambles the "Last action" line.**
   - Input: a player signs up as "דני" or "محمد", and hides the boat. Four minutes later, Ann opens "Your rooms".
   - Right: from left to right, "Last action:", the name, a comma and "4 minutes ago", as in the ticket.
   - Seen, in a screenshot from Chromium: from left to right, "Last action:", "4", a comma, the name and "minutes ago". The page's text is in the right order, so only a picture or the layout shows it.
3. **The log and the replay name the wrong hiding place, and leave out a slip.**
   - Input: on The Narrows, Bo clicks "Hide in Murk" and then "Slip into Wisp", before any bank drifts.
   - Right: the boat hid in Murk and slipped into Wisp. NOTES.md allows a slip before the drifts, and the log tells of one that comes after the first drift.
   - Seen: the log's "The boat hides in Murk." turns into "The boat hides in Wisp.", with no slip. After the game, the patrol's log and replay say the same. The marks and the result aren't affected.

### Known gaps that could hurt, for the owner to decide
- **A host who is losing can wipe out the loss.** With Bo's boat in a cove and his turn to land, Ann, on patrol, called the game off. The standings then gave Bo no win, and neither of them a game played.
- **A game can trap its players if the host goes away.** Ann, the host and only smuggler, never hides the boat. Cy and Di patrol and vote, and Di has gone too. Cy's offer to give up isn't a majority, and he's refused both calling off and leaving, so the room stays among his 30 until one of them is back.
- **A name can pass for someone else's.** "Во" in Cyrillic was accepted beside "Bo", "Aոո" with Armenian letters beside "Ann", and "BiII" beside "Bill". So was "the smugglers": when that player, on patrol, started a game, its last action was put down to "the smugglers".
- **Guesses at a room's code aren't slowed.** One account made 3,000 in under a second. At that rate, finding one of 100 rooms would take about a month, so it only matters on a server that's open to strangers.

### Tried, with nothing found
- On the built server: the patrol's replies, headers and waiting connection across a slip; following the `time` query to spot one; and timing replies around 40 slips, which showed no difference.
- Also there: `kill -9` during a countdown; huge, negative and odd ids; and names that differ by case, by how an accent is encoded, or by an invisible character.
- Three plans of about 2 MB at once. Each took 0.2 s, the countdown played one, and chat in another room waited 0.4 s at most. A page could also look at a plan of 10,000 slips.
- In scenes: a draft or a running replay as the next game starts; Back and Forward; lost, late and repeated replies to a rematch, and lost and repeated ones to a proposal; a countdown across a restart and in a hidden tab; signing out in another tab; being removed while watching; and 450 random steps in a voting game and a practice game.
- Not counted: a scene that skipped several days with a tab open failed with "more than 1000 requests with no time passing". The 503s before it came with the scene's jumps of the clock, and a page that was opened after ten days was fine. I didn't leave a real page open that long.
