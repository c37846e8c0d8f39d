# One Hamster, Many Cars

This is a building game for one to four players, and the TCP server that they play it on. One
tireless hamster drives the axle in the middle of a pegboard. You draft gears and belts, hang them
off its wheel, and winch up your toy cars. Slower axles lift more weight, everyone draws on the same
hamster, and a loop that disagrees jams the machine and strips a gear.

## A first game
Build the server and start it. With `--seed 4` it deals the same trays every time, so your game will
match this one. Leave that option out for real games.

    stet build
    tmp/main --listen 127.0.0.1:9000 --seed 4

In another terminal, connect with any plain line client:

    nc 127.0.0.1 9000

Then type these lines. They seat you, start a game alone, draft three parts, place two gears to the
left of the hamster and hang your van on the second.

    join ann
    start
    pick 24
    pick 12
    pick belt
    gear 24 c4
    gear 12 b4
    hang van b4

The server answers the last line with what the hamster's run did, and then with the board:

    ann hangs the van on b4.
    The hamster runs. The cars get 5 1/3 of its 12 work.
      ann's van rose to 1 1/3.
          a        b        c        d        e        f        g
    1     .        .        .        .        .        .        .
    2     .        .        .        .        .        .        .
    3     .        .        .        .        .        .        .
    4     .     12/->*    24/-<   ((16))>     .        .        .
    5     .        .        .        .        .        .        .
    6     .        .        .        .        .        .        .
    7     .        .        .        .        .        .        .
    Gears are low/high.  > clockwise, which lifts   < counterclockwise   * car
      b4  4/3 cw     ann's 12 low
      c4  2/3 ccw    ann's 24 low
      d4  1 cw       the hamster's 16 low
    ann: score 5 1/3, hand belt
      kart(2) not hung; van(4) on b4 at 1 1/3, asks 5 1/3; truck(8) not hung
    Round 1/3, build 4/4: your turn. Use gear, belt, hang, pull, pass or try.

Next, `belt d4 b4` closes a loop that doesn't jam, since the belt and the gears both turn b4 at 4/3
clockwise. From there the game is yours. `rules` explains it, `help` lists the commands, `try`
before a move shows what it would do, and `quit` leaves.

## The rules in short
- There are three rounds. In each, everyone picks three parts and then has four turns to build. The
  hamster runs after every building turn.
- A peg holds a low gear and a high one, which turn together. Gears side by side at one level mesh,
  and turn opposite ways. A belt joins gears two or three steps apart, which turn the same way.
- A clockwise axle lifts a car one notch for each turn. On a backward or idle axle, the car falls.
- A car asks for its weight times its speed, and the hamster has 12 work for each run. The cars that
  ask least go first, and the rest stall.
- A jam stalls every car for one run, and strips the smallest gear whose loss frees the hamster.
  It's told as two routes such as `d4-c4=a4(high)`, where `-` is a mesh, `=` is a belt, and `(high)`
  follows a peg that's reached by high gears.
- A car scores its weight (kart 2, van 4, truck 8) times its height, up to a safe shelf at 10. The
  top score wins, and equal top scores tie.

## Playing with others
Each player connects and types `join NAME`, which seats them in a room called garage, or
`join NAME ROOM` for a game apart. When everyone is in, anyone types `start`. Nobody new can join
the room until that game is over.

You have two minutes for each turn. After that, another player can `skip` you, which passes your
turn. They can then skip you again at once, until you send a line or the game ends.

Joining gives you a seat code, which is random even under `--seed`, and lasts as long as your seat.
If you're cut off, `join NAME ROOM CODE` takes the seat back, and closes any connection that still
holds it.

`say TEXT` tells everyone who's connected in your room, you too, one line such as
`ann says: Good luck, Bob!`. It works between games and on anyone's turn, and someone who is away
isn't told later. The text arrives as you typed it, less the blanks at either end. It can hold only
printable ASCII and spaces, and a seat can say five things in any ten seconds.

## Playing with bots
- `bot NAME [easy|hard]` seats a rival between games, which is easy by default. It moves as soon as
  its turn comes, and stays from game to game. `dismiss NAME` removes it, also between games.
- `standin easy|hard|off` has a bot play each turn that you'd lose by being away or skipped. It
  starts off, can be changed at any time, and lasts as long as your seat.
- `hint`, on your own turn, tells you alone what a hard bot would play, as a line that you can type.

An easy bot looks three of its own turns ahead, winches one car at a time, and never jams the
machine. A hard bot plays for its lead over its best rival. It plays its most promising moves out to
the end of the game, and jams or starves the others when that pays. On the game's last turn it tries
every move, so it takes a win if there is one. Neither sees a tray before it's dealt, and the same
game always gets the same move.

test/bots.py measures them on seeds 1 to 100, with a person in the first seat who only passes:

| Bots in the room | Result | Required |
|-|-|-|
| Easy alone | 114.7 points on average, of a possible 140 | 80 |
| Hard alone | 139.3 points on average | 110 |
| One of each, in both orders | Hard outscores easy in 199 of 200 games | 140 |

## Limits
### Rooms and games
- Games are kept only in memory, so they end when the server stops.
- Anyone in a room can start its game or dismiss its bots, and nobody can be put out.
- A game doesn't wait for someone who is away. Unless they have a stand-in, their turns are passed
  as fast as the others move, so they can lose many at once. So can a player who has stayed silent
  since being skipped.
- When the last person leaves, the game is gone, even if someone has a stand-in. Its bots, its seats
  and their codes go with it.

### Codes and messages
- Anyone who has your code can take your seat. It travels unencrypted, like everything else, so
  whoever can watch the network can read it.
- `join NAME CODE`, with the room left out, opens a room named after the code.
- A new player's or bot's name is refused if it holds a seat code, and so is a message that would
  show one to anyone but its player. Both checks catch only a code of that room, written in one
  piece, in capitals or not. A code with a space in it, or one from another room, gets through.
- A message padded with spaces can wrap in a terminal, and look like a line from the server.

### Connections
- A seated player who sends no line for 30 minutes is disconnected, and leaves like anyone who's cut
  off. A blank line is enough to stay. A connection with no seat is closed after 15 minutes of
  silence.
- A line of over 256 bytes is refused, even if it's a message. That closes the connection only if it
  has no seat.
- Commands that tell a room more than 100 KB a second are slowed down, on however many connections,
  so no flood can cost you your seat while you read 125 KB a second. People who type by hand aren't
  delayed.
- A client that falls 64 KB behind, because it has stopped reading or has asked for far more than it
  can read, is disconnected and holds nobody up.
- A stranger who fills the server, or keeps it busy, can hold up a player who is trying to come
  back.

### Waiting for bots
A hard bot's move or a hint takes about 7 ms at a full table, and about 40 ms on the most crowded
boards that were tried. Every room waits meanwhile. A hint is worked out once for each turn, so
nonstop hints in ten rooms kept another waiting under 0.1 s. Moves are dearer: with rooms of three
hard bots playing nonstop, another room waited up to 0.05 s for one such room, 0.3 s for ten and
1.8 s for fifty.

## What's proved
The proofs are about what happens inside a game and a room. The parts around them are only tested:
reading what you type, finding your room, wording the answers and delivering them.

In every game, for every move:
- **Speeds.** When the machine turns, meshed gears go opposite ways and belted gears the same way,
  exactly in the ratio of their teeth, and only the axles that the hamster reaches turn. No speed is
  ever rounded.
- **Jams.** A move jams the machine if, and only if, two routes from the hamster then demand
  different motions of one axle. There's always a player's gear whose loss frees it, one of the
  smallest such gears is stripped, and the board turns again after every move.
- **Work.** In any turn, the cars' weights times the heights that they gain add up to no more than
  the hamster's 12. A draft moves no car, and nor does a jam. Otherwise each car moves just as far as
  the rules say, and none stalls for want of work while one that asks as much or more rises.
- **Reports.** The game records truly whether each car rose, fell or stayed, and why. For a car that
  stalls for want of work, the amounts of work are right too.
- **Moves.** Only the player whose turn it is can move, and they can make just the moves that the
  rules allow. A refused move changes nothing. Apart from the run that follows, a move changes only
  what it names: a pull takes one gear and its belts, and a moved car keeps its height. Within a
  round, only a pick changes the tray.
- **Parts.** Hands start empty. A picked part goes from the tray to the hand, a played one leaves
  the hand, a pulled one returns to it, and no hand changes in any other way. Only a pick adds to a
  player's gears, or to the belts in play.
- **The end.** Play goes in laps of one turn for each player. The game ends after 21 laps, or as soon
  as someone has shelved every car. A score is weight times height, and the winners are those whom
  nobody outscores.
- **Bots.** A bot's move is one that the rules allow its seat, and an easy bot's never jams the
  machine. For a building move, that's checked on every call, and the bot passes if the check fails.
  No bot passes in a draft while the tray has a part, or deals a tray to see what's coming.
- **The last move.** On the last turn of the last lap, no move that the rules allow gives a better
  lead over the best rival than a hard bot's, or a better score to someone who plays alone. That's
  proved with each belt named from one of its ends. That the other end does the same is only tested.
- **No crashes.** Playing a move, or choosing a bot's, never crashes or hangs. Writing out a turn's
  results, a prompt, the board or the final score never crashes. That leaves out running out of
  memory or stack, and the two steps of arithmetic under "What's checked as it runs".

The rest hold while a room lasts. When its last person leaves or is cut off, the room is gone, with
its game and all its seats, and no code brings them back.
- **Turns.** Your move is made only for your own seat. The server moves only for a bot, or for a
  player who is away or being skipped. For a player with no stand-in it only passes, and only a hard
  bot or stand-in can jam. A game never waits on a bot, or on a player who has left. Joining,
  starting, and leaving during another's turn don't touch a game that's on.
- **Seats.** Your code always takes your seat back, and nothing else can take it. That changes no
  other seat, nor the game. A seat has one connection at most, and keeps its code. Leaving gives up
  only your own seat. A seat ends only between games, once its player has left or its bot has been
  dismissed. Nobody can take a bot's seat, and only a bot can be dismissed.
- **Stand-ins.** Only you can change your stand-in. That it starts off is only tested.
- **Hints.** You get a hint only on your own turn, and it changes neither the game nor the turn's
  clock. The move that's worked out for it is a hard bot's choice in the game as it stands.
- **Codes.** The server writes out a code only in its answer to a `join`, and tells the others only
  who has come. That the answer holds your own code and nobody else's is only tested. No `say` is
  passed on if it would show someone the whole code of another seat in the room, in capitals or not.
  No new player's or bot's name holds the whole code of a seat that's already in the room, in
  capitals or not.
- **Talk.** A message goes once to each person connected to the room and to nobody else, as one line
  of printable ASCII: the speaker's name, `says:` and the text. The room refuses it only for holding
  a code, or for talking too fast. Talking changes neither the game nor the turn's clock, and a
  refused message isn't counted. Counting five in ten seconds is only tested.
- **Floods.** When a seat is charged for what it told the others, its wait is set to last until a
  reader of 100 KB a second would be within 16 KB, and no other seat's wait changes. That every
  command is charged and does wait, and that this keeps you connected, is only tested.
- **Skipping.** Each turn starts the clock afresh. A refused move, a seat taken back, or another
  player's leaving doesn't restart it. You can be skipped after two minutes, and sooner only if
  you're marked as asleep. A skip marks nobody but the player it skips, and the mark goes when they
  send a line, join again or the game ends. That nothing but a skip marks you is only tested.

## What's checked as it runs
If one of these failed, that command would be undone and its player disconnected:
- A connection whose command is sent to a room has a seat there.
- A seat that has a connection, or that's being skipped, is a person's and not a bot's.
- A room's own lookups of seats stay in range, and it never keeps a game that has ended.
- Putting a fraction in lowest terms doesn't divide by zero. The library's greatest common divisor
  is tested but not proved.
- A height or a speed can be converted to a float, for a bot to think with.
- The game accepts the move that a room makes for a bot or an absent player.

## What's only tested
`stet prove --thorough` checks the proofs, and `stet test --thorough --scripts` runs the tests.
These things are tested and not proved:
- **Commands** are read as they were meant. Generated moves are written out in each of their forms
  and read back, and every byte is tried inside a message. Lines of random sizes, split at random,
  are obeyed whole or refused once.
- **The text** that players see is right, including how fractions are written and which reason a
  refusal gives. In random games, the line for each car is compared with its heights, and its reason
  and the picture's speeds with a separate, slow model. A jam's routes are followed on the board
  from their text.
- **A jam** strips the oldest of several gears that are as small. Random boards are compared with
  that model, for speeds and jams too.
- **The schedule** has the right order of players within a lap, and the right laps for drafts. A
  tray is dealt the right parts.
- **A room** keeps its game and its players from one turn to the next, and `try` matches the move.
- **Bots** play well enough and fast enough, a tray never runs out in a draft, and a choice is the
  same whatever is dealt later. In random games, a bot's rough copy of the rules is compared with
  the exact ones, its plans never need to be overruled, and a hard bot's last move is compared with
  every move that can be typed.
- **A stand-in** does move whenever its player is away or skipped.
- **A hint** is refused in the same words as `try pass`.
- **Talk** is limited to five things from a seat in any ten seconds, which is compared with a plain
  list of times. The count outlasts a game.
- **Silence** drops a player 30 minutes after their last line, over random waits, lines and notices.
- **Floods** at random, from up to 150 connections, don't outrun a reader of 125 KB a second. A
  flood delays neither typing nor another seat's code, and someone who stops reading is dropped.
  test/flood.py floods a slow reader on real sockets.
- **Connections** are each in the right room, and a room goes only when its last person has left. A
  code is drawn afresh and reaches the right connection, and one whose seat was taken back is
  closed. The room hears of every line from a sleeper. Several players act at once, random comings
  and goings are compared with a plain model, and one player then has to finish each game alone.
  test/play.py plays 50 games at once against the built server, and takes a seat back and talks in
  each.
