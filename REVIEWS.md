# Reviews

## 2027-01-09, at bc79bf0
One bug. Everything below was tried on the built server, over real sockets.

### Bug: one player can get another disconnected, and take their name or end their game
Only `say` has a limit on how fast it can make the server write to the others.

**Between games.** Ann types `join ann`, and her client reads steadily at 1 MB a second. Eve, a
stranger, types `join eve`, and then sends `bot rex` and `dismiss rex` over and over, 100 pairs at a
time, reading her own replies.
- What happened: within a second (10,000 to 16,000 pairs), Ann was told "You fell too far behind."
  and closed, which ended her seat. Eve quit and typed `join ann`. Ann's `join ann garage CODE` then
  got "No: that name is taken." It happened in all three runs, one of them at 2.5 MB a second. A
  reader at 10 MB a second stayed, and was sent 54 MB in eight seconds.

**During a game.** With `--seed 4`, Eve joins, Ann joins and Eve types `start`, so it's Ann's turn.
Ann reads steadily at 125 KB a second (1 Mbit/s). Eve repeats `quit`, and `join eve garage CODE` on
a new connection.
- What happened: after about two seconds (13,000 returns), Ann was dropped in the same way, during
  her own turn. With Eve's next `quit`, the game was gone. It happened in all three runs, one of
  them at 250 KB a second.

**The right answer:** Ann stays connected, and keeps her seat and her turn. NOTES.md does end a
connection that's 64 KB behind, but Ann never stopped reading, and her speed is ample for any game.
Here a rival chooses when she goes. That defeats rule 7 (two minutes for each turn, unless I've left)
and the purpose of rule 8 (nobody takes my seat without my code).

### For the owner to decide
The documents or the claims allow each of these, but each could hurt a player.
- **A dropped line ends a game against bots.** Ann starts a game with a bot, has a stand-in, and is
  cut off. A tenth of a second later, her code gets her a new seat in an empty room.
- **Someone who is cut off can lose the whole game at once.** With Bob away and no stand-in, Ann
  sent 21 passes, and the game was over in a millisecond. His seat ends with it.
- **A code can still be shown.** `bot CODE`, or `join CODE ROOM` by someone who leaves out their
  name, tells the whole room "CODE joins …". `say` passes a code with a space in it, or one from
  another room. This belongs with the open question on rule 8 in NOTES.md.
- **Leaving resets the limit on talk.** Between games, joining, saying five things and quitting got
  1,000 messages to Bob in 0.05 s.
- **A message can look like the server's own line.** `say hi`, 68 spaces and `bob leaves.` is sent
  as one line, but wraps at 80 columns so that "bob leaves." stands alone.
- **A stranger can run any room between games.** Eve joined Ann's room, dismissed her bot and typed
  `start`, which shut out Bob, for whom Ann was waiting. Nobody can remove her.

### Tried, and found right
- 313 games of one to four players, with random, crowding, hoarding and hinted moves, against a
  separate model in exact fractions: 11,000 building moves, 74,000 refused ones and 611 jams, on up
  to 29 gears. Speeds, stripped gears, cars, work, hands, scores, winners and `try` all agreed.
  Every hint was legal, and the slowest took 45 ms.
- Lines of 256 and 257 bytes, CRLF, control bytes, bad UTF-8, capitals, commands as messages, half a
  line while notices arrive, and piped input that's then closed. A last line with no newline is
  ignored.
- In real time: both sides of the ten seconds for talk, the two minutes for a skip (with talk, a hint
  and a seat taken back meanwhile), and the 15 and 30 minutes of silence.
- Three connections claiming a seat while its holder talks, 300 times. 8,000 connections in 4,000
  games (116 MB). 100 players with hard stand-ins cut off at once. Stopping the server during games.
- Floods of `look`, blank lines, hints and bots' moves in other rooms, which kept a player waiting
  0.13 s at most.

### What's called proved
In a scratch copy, the claims of `Room.join`, `Room.play` and `Room.hint` were still proved with four
slips: a joiner is sent another seat's code, a new seat has a stand-in, a move marks a player as
skipped, and a hint names the wrong move. The tests catch each of them. Also, what's proved of seats
stops holding when a room's last person leaves. README.md now says which parts are only tested.
