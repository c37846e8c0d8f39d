# Notes

## What must always hold
1. Every speed is exact. Meshed gears turn opposite ways and belted gears the same way, in the ratio
   of their teeth, and nothing turns unless the hamster drives it.
2. A loop jams only when it demands two different motions of one axle, and then it always does.
3. The cars together never receive more work than the hamster supplies.
4. My car never stalls for want of work while a car that asks for as much or more rises.
5. Nobody moves out of turn, or plays a part that they didn't draft, and a refused move costs nothing.
6. A jam, or a player who leaves or falls asleep, never stops the others from finishing the game.
7. I have two minutes for each turn, unless I've left, or have been silent since I was skipped in
   this game.
8. Nobody takes my seat without my code, and nobody else is ever sent my code, even as a name or in
   a message. But of what players type, only a code of that room, written in one piece, is caught.
9. While my seat lasts, my code always gets it back, and a seat never has two connections.
10. Taking a seat back changes nothing in the game, and wins nobody more time. But a `join` is a
    line, so by rule 7 a player who was skipped has the rest of their two minutes again.
11. A bot makes only moves that a person in its seat could make, and never holds up a game.
12. An easy bot, or an easy stand-in, never jams the machine.
13. No bot moves for me unless I've chosen a stand-in, and am away or being skipped.
14. What I say reaches only my own room, and always as one line under my own name.
15. Talking changes nothing in the game, and never restarts a turn's clock. But a `say` is a line,
    so by rule 7 a player who was skipped has the rest of their two minutes again.
16. Nothing that another player sends can disconnect me while I read 125 KB a second, or cost me my
    seat or my turn, unless they have my code. That doesn't cover a client that asks for far more
    than it reads. In a flood, one that sends `rules` 3,000 times at once can be dropped, while one
    that sends it 100 times stays.
17. On the last turn of the last lap, no legal move beats that of a hard bot, a hard stand-in or a
    hint. So it takes a win if there is one. Best means the best lead over the best rival, or the
    best score for someone who plays alone.

## Other rules that a player would notice
The `rules` command, in src/help.stet, gives the whole game. These are the finer points:
- The first builder changes each round. The draft snakes, starting from the last builder.
- A tray has three parts for each player and two over, which are discarded. Hands carry over.
- Nothing can be put on the hamster's peg, and the hamster's gear is never stripped.
- A part can go anywhere, even where nothing drives it yet. Two gears share one belt at most.
- A pulled gear returns to its owner's hand. A stripped gear is lost, and so are the belts of either.
- A peg holds one car, which stays there if the gear under it goes.
- A car asks for its full work even in the run that takes it to the shelf, and gets only what it
  uses. A falling car gives no work back.
- The least demanding cars go first, and cars that tie rise or stall together. So two cars that ask
  8 each leave all 12 work unused, and hold up a third that asks 10.
- A jam lasts one run, and strips the smallest gear that frees the hamster, even a bystander's that's
  outside the loop.
- A loop that the hamster doesn't drive doesn't jam.
- Equal top scores tie.
- A name or a room is 1 to 12 ASCII letters or digits, and case is ignored. The default room is garage.
- Nobody new can join a room during a game. A player who leaves passes each turn until they join
  again, unless they have a stand-in. One who is away can lose many turns at once. A game and its
  bots are gone when the last person leaves, whoever has a stand-in.
- A code is 8 letters or digits, and case is ignored. Any other word is a wrong code, and with no
  seat of that name, any code is ignored. A connection that has a seat can't take another.
- A person's seat ends when they leave between games, or are away when the game ends, and their
  stand-in ends with it. A bot's lasts until it's dismissed.
- A connection whose seat is taken back is told so and closed, and its remaining lines are ignored.
- After two minutes, another player may `skip` a turn. Someone who was skipped can be skipped again
  at once, until they send any line, even one that's refused, or the game ends. The two minutes
  start again only with a new turn.
- Any whole line starts a player's 30 minutes again, even a blank or refused one. Part of a line
  doesn't, and nor does anything that they're sent.
- A `join` that's refused for a full room or a running game suggests another room. A `start`, a
  `bot` or a `dismiss` doesn't.
- `try` works only on your own turn, and only for the six moves. It never suggests another command.
- `bot` is refused for a running game first, then for a name in use, and then for a full room. Both
  `bot` and `dismiss` refuse a word that can't be a name as `join` does.
- A new player's or bot's name is refused if it holds the code of a seat in that room, in either
  case, even for someone who is alone. That comes after every other refusal, and the others hear
  nothing.
- Nobody can join under a bot's name, whatever the code, even during a game.
- A bot never passes in the draft. Its choice depends only on its level and the game so far, and
  never on trays yet to be dealt, or on which of its rivals are bots.
- A stand-in plays one turn for each skip, and the skip marks its player as any other does.
- `hint` is refused just when `try pass` is, and never restarts the turn's clock. But it's a line,
  so by rule 7 a player who was skipped has the rest of their two minutes again.
- A bot's move or a hint takes a fifth of a second at most, and nonstop hints don't keep another room
  waiting a second. The longer waits that README.md gives for bots in many rooms are acceptable.
- `say` is refused for no text first, then for text that isn't printable ASCII, for no seat, for
  talking too fast, and last for a seat code. The others hear nothing of a refusal.
- The blanks that are dropped from the ends of a message are those that part any command's words:
  spaces, tabs, carriage returns and form feeds. Inside it, only spaces are allowed.
- A message counts toward its seat's five until it's ten seconds old, and a refused one never does.
  The count outlasts a game and a change of connection, but a new seat starts with none.
- A message is refused if it would show the code of a seat in the room, in either case, to anyone
  but that seat's player. So someone who is alone can say their own.
- A flood is slowed and never refused, so that after a first burst the others' commands send me at
  most 100 KB a second. Only a seat that has just told the others something has to wait, and all who
  ask for a new seat count as one. What nobody else hears isn't counted, and nobody waits for a slow
  reader.
- A seated player's line of over 256 bytes is refused once, when it ends, and none of it is obeyed.
  They hear the room meanwhile.
- A refusal begins with `No:`, and keeps the connection. Being 64 KB behind in reading ends it.
  Before joining, so does a line over 256 bytes, or 15 minutes of silence.
