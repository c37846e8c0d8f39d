# Notes

## What must always hold
1. Every speed is exact. Meshed gears turn opposite ways and belted gears the same way, in the ratio
   of their teeth, and nothing turns unless the hamster drives it.
2. A loop jams only when it demands two different motions of one axle, and then it always does.
3. The cars together never receive more work than the hamster supplies.
4. My car never stalls for want of work while a car that asks for as much or more rises.
5. Nobody moves out of turn, or plays a part that they didn't draft, and a refused move costs nothing.
6. A jam, or a player who leaves or falls asleep, never stops the others from finishing the game.
7. I have two minutes for each turn, unless I've left, or have been silent since I was skipped in
   this game. Any line ends that silence, even a refused one, and gives me the rest of my two
   minutes. Only a new turn starts them again.
8. Nobody takes my seat without my code, and nobody else is ever sent my code, even as a name or in
   a message. But of what players type, only a code of that room, written in one piece, is caught.
9. While my seat lasts, my code always gets it back, and a seat never has two connections.
10. Taking a seat back changes nothing in the game.
11. A bot makes only moves that a person in its seat could make, and never holds up a game.
12. An easy bot, or an easy stand-in, never jams the machine.
13. No bot moves for me unless I've chosen a stand-in, and am away or being skipped.
14. What I say reaches only my own room, and always as one line under my own name.
15. Talking changes nothing in the game.
16. Nothing that another player sends can disconnect me while I read 125 KB a second, or cost me my
    seat or my turn, unless they have my code. That doesn't cover a client that asks for far more
    than it reads. In a flood, one that sends `rules` 3,000 times at once can be dropped, while one
    that sends it 100 times stays.
17. On the last turn of the last lap, no legal move beats that of a hard bot, a hard stand-in or a
    hint. So it takes a win if there is one. Best means the best lead over the best rival, or the
    best score for someone who plays alone.

## Other rules that a player would notice
README.md gives most of the rules, and the `rules` command, in src/help.stet, gives the whole game.
These are the finer points.

### The game
- The first builder changes each round. The draft snakes, starting from the last builder.
- A tray has three parts for each player and two over, which are discarded. Hands carry over.
- Nothing can be put on the hamster's peg, and the hamster's gear is never stripped.
- A part can go anywhere, even where nothing drives it yet. Two gears share one belt at most.
- A stripped gear is lost, and so are its belts and those of a pulled gear.
- A peg holds one car, which stays there if the gear under it goes.
- A car asks for its full work even in the run that takes it to the shelf, and gets only what it
  uses. A falling car gives no work back.
- Cars that ask the same rise or stall together. So two cars that ask 8 each leave all 12 work
  unused, and hold up a third that asks 10.
- A jam can strip a bystander's gear that's outside the loop. A loop that the hamster doesn't drive
  doesn't jam.
- `try` works only on your own turn, and only for the six moves. It never suggests another command.

### Names and seats
- A name or a room is 1 to 12 ASCII letters or digits, and case is ignored. `join`, `bot` and
  `dismiss` refuse any other word alike.
- A code is 8 letters or digits, and case is ignored. Any other word is a wrong code, and with no
  seat of that name, any code is ignored. A connection that has a seat can't take another.
- A person's seat ends when they leave between games, or are away when the game ends.
- A connection whose seat is taken back is told so, and its remaining lines are ignored.

### Refusals
- A refusal begins with `No:`, and keeps the connection. The others hear nothing of it.
- A `join` that's refused for a full room or a running game suggests another room.
- `bot` is refused for a running game first, then for a name in use, and then for a full room.
- A name is refused for holding a code only after every other refusal, but even for someone who is
  alone.
- `say` is refused for no text first, then for text that isn't printable ASCII, for no seat, for
  talking too fast, and last for a seat code. Someone who is alone can say their own code.

### Bots
- A bot's choice never depends on which of its rivals are bots.
- A stand-in plays one turn for each skip, and its player still counts as skipped.
- A bot's move or a hint takes a fifth of a second at most, and nonstop hints don't keep another
  room waiting a second.

### Lines
- The blanks that part a command's words, and that are dropped from the ends of a message, are
  spaces, tabs, carriage returns and form feeds.
- A message counts toward its seat's five until it's ten seconds old. The count outlasts a change of
  connection, but a new seat starts with none.
- Any whole line starts a player's 30 minutes again, even a refused one. Part of a line doesn't, and
  nor does anything that they're sent.
- A seated player's line of over 256 bytes is refused when it ends, and they hear the room
  meanwhile.
- A flood is never refused. Only a seat that has just told the others something has to wait, and all
  who ask for a new seat count as one. What nobody else hears isn't counted.
