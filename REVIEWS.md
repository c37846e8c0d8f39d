# Reviews

## 2027-01-09, at bc79bf0
One bug. Everything below was tried on the built server, over real sockets.

### Bug: one player can get another disconnected, and take their name or end their game
Only `say` has a limit on how fast it can make the server write to the others.

**Between games.** Ann types `join ann`, and her client reads steadily at 1 MB a second. Eve, a
stranger, types `join eve`, and then sends `bot rex` and `dismiss rex` over and over, 100 pairs at a
time, reading her own replies.
- What happened: within a second (10,000 to 16,000 pairs), Ann was told "You fell too far behind."
  and closed, which ended her seat. Eve quit and typed `join ann`. Ann's `join ann garage CODE` then
  got "No: that name is taken." It happened in all three runs, one of them at 2.5 MB a second. A
  reader at 10 MB a second stayed, and was sent 54 MB in eight seconds.

**During a game.** With `--seed 4`, Eve joins, Ann joins and Eve types `start`, so it's Ann's turn.
Ann reads steadily at 125 KB a second (1 Mbit/s). Eve repeats `quit`, and `join eve garage CODE` on
a new connection.
- What happened: after about two seconds (13,000 returns), Ann was dropped in the same way, during
  her own turn. With Eve's next `quit`, the game was gone. It happened in all three runs, one of
  them at 250 KB a second.

**The right answer:** Ann stays connected, and keeps her seat and her turn. NOTES.md does end a
connection that's 64 KB behind, but Ann never stopped reading, and her speed is ample for any game.
Here a rival chooses when she goes. That defeats rule 7 (two minutes for each turn, unless I've left)
and the purpose of rule 8 (nobody takes my seat without my code).

### For the owner to decide
The documents or the claims allow each of these, but each could hurt a player.
- **A dropped line ends a game against bots.** Ann starts a game with a bot, has a stand-in, and is
  cut off. A tenth of a second later, her code gets her a new seat in an empty room.
- **Someone who is cut off can lose the whole game at once.** With Bob away and no stand-in, Ann
  sent 21 passes, and the game was over in a millisecond. His seat ends with it.
- **A code can still be shown.** `bot CODE`, or `join CODE ROOM` by someone who leaves out their
  name, tells the whole room "CODE joins …". `say` passes a code with a space in it, or one from
  another room. This belongs with the open question on rule 8 in NOTES.md.
- **Leaving resets the limit on talk.** Between games, joining, saying five things and quitting got
  1,000 messages to Bob in 0.05 s.
- **A message can look like the server's own line.** `say hi`, 68 spaces and `bob leaves.` is sent
  as one line, but wraps at 80 columns so that "bob leaves." stands alone.
- **A stranger can run any room between games.** Eve joined Ann's room, dismissed her bot and typed
  `start`, which shut out Bob, for whom Ann was waiting. Nobody can remove her.

### Tried, and found right
- 313 games of one to four players, with random, crowding, hoarding and hinted moves, against a
  separate model in exact fractions: 11,000 building moves, 74,000 refused ones and 611 jams, on up
  to 29 gears. Speeds, stripped gears, cars, work, hands, scores, winners and `try` all agreed.
  Every hint was legal, and the slowest took 45 ms.
- Lines of 256 and 257 bytes, CRLF, control bytes, bad UTF-8, capitals, commands as messages, half a
  line while notices arrive, and piped input that's then closed. A last line with no newline is
  ignored.
- In real time: both sides of the ten seconds for talk, the two minutes for a skip (with talk, a hint
  and a seat taken back meanwhile), and the 15 and 30 minutes of silence.
- Three connections claiming a seat while its holder talks, 300 times. 8,000 connections in 4,000
  games (116 MB). 100 players with hard stand-ins cut off at once. Stopping the server during games.
- Floods of `look`, blank lines, hints and bots' moves in other rooms, which kept a player waiting
  0.13 s at most.

### What's called proved
In a scratch copy, the claims of `Room.join`, `Room.play` and `Room.hint` were still proved with four
slips: a joiner is sent another seat's code, a new seat has a stand-in, a move marks a player as
skipped, and a hint names the wrong move. The tests catch each of them. Also, what's proved of seats
stops holding when a room's last person leaves. README.md now says which parts are only tested.

## 2027-01-09, a second look, at 8753cbd
One more bug, a small one. The code hasn't changed since the review above, so its bug is still open.
Everything below was tried on the built server, over real sockets.

### Bug: a hard bot passes on the game's last move and loses, when one gear would win
With `--seed 13`, Ann types `join ann`, `bot bob hard`, `bot cy hard` and `start`, and then `pass` on
each of her 21 turns. At the game's last move, Bob holds three 12s, a 16 and a 24. His truck hangs on
c3, which is idle, and c4 is empty.
- What happened: "bob passes.", his truck falls, and the game ends "ann 0, bob 21 1/3, cy 27 1/5."
  and "cy wins!"
- `hint` does the same. With people in Bob's and Cy's seats, following every hint, the game is the
  same, and Bob's last hint is `pass`.
- It isn't only that seed. With `--seed 50` and a third hard bot, di, Bob passes and comes third,
  where `gear 12 d5` wins. With `--seed 175`, Ann and one hard bot, and Ann following every hint,
  the bot passes and ties at 0, where `gear 12 c4` wins by 11 1/5.
- How often: in 1,199 games of hinted and random moves, the last hint was compared by `try` with
  every legal move. Another move gave a better lead in 50. In 10 of those it won the game, and the
  hint lost or tied.

**The right answer:** a move that wins. In Bob's seat, `gear 12 c4` drives his truck again, and the
game ends "ann 0, bob 34 2/3, cy 27 1/5." and "bob wins!" README.md says that a hard bot "plays for
its lead over its best rival", and the ticket for bots says that it "plays to win". A bot may misjudge
what's to come, but here nothing is to come. A person who trusts the hint or a stand-in loses a won game.

### For the owner to decide
These are besides the six above. The documents or the server library allow each.
- **A stranger can keep a player who was cut off from coming back** (rule 9), while their turns are
  passed.
  - By keeping the server busy. Eve opened 40 connections, and each at once sent a `join`, three hard
    bots, and 300 games of `start` and 21 passes. Ann's new connection waited up to 75 seconds to
    get her seat back, while those who were already connected waited about half a second at most. It
    also happened with 32 and 50 connections, but not with 16. That's far over the waits that
    README.md gives, and seems to be the library's way of making new callers wait.
  - By filling the server. With `STET_MEMORY=256M`, 1,020 more seated connections from one local
    address left Ann only "The server is full.", even though her own old connection was still open.
- **A long message costs a player their game.** Ann, playing a bot, typed `say` and 253 letters. She
  was told "That line was too long." and closed, and her code then got a new seat in an empty room.
- **A jam's two routes can read the same.** A route doesn't say whether it goes by a low gear or a
  high one. With two gears on each of c4 and b4, players are told "d4-c4-b4 demands 4/3 cw." and
  "d4-c4-b4 demands 2/15 cw." Both are right, but they don't show where the loop is.
- **Two easy slips are taken without a warning.** `join ann CODE`, with the room left out, seats Ann
  in a new room named after her code, and the right line then gets "No: you're already in a room."
  `bot hard` seats an easy bot called hard.

### Tried, and found right
- In 1,200 games of two to four players: the order of turns, each tray against the bag, and every
  cell of 75,000 pictures against the lists under them. In 16,000 jams, made or tried, both routes
  were real and demanded the speeds that were printed.
- In 200 games, absent players' stand-ins made just the moves that bots in their seats did.
- 300 games of four that crowd the board or hoard parts. The slowest hint took 50 ms.
- Every byte but a newline, and Unicode's blanks and control characters, around `say` and its text.
  Signed, huge and odd numbers, spare words, first lines that resemble HTTP or telnet, and bad options.
- A server that's full for want of files or of memory evicted no seated player, even in mid-line.
- 60,000 connections that each started a game and then quit or were reset, and 3,000 games against
  bots on one connection. Memory stayed under 5 MB, and no files were left open.
