# One Hamster, Many Cars

A building game for one to four players, served over TCP. One tireless hamster drives the axle in
the middle of a pegboard. Draft gears and belts, hang them off its wheel, and winch up your toy
cars. Slower axles lift more weight, everyone draws on the same hamster, and a loop that disagrees
jams the machine and strips a gear.

## Running it
    stet build
    tmp/main --listen 127.0.0.1:9000

Each player connects with a plain line client, such as `nc 127.0.0.1 9000`, and types `join NAME`,
or `join NAME ROOM` for a game apart. Anyone types `start`. `rules` explains the game, `help` lists
the commands, and `try` before a move shows what it would do. Games are kept only in memory.

With `--seed 4`, which deals the same trays every time, this is a first game alone:

    join ann
    start
    pick 24
    pick 12
    pick belt
    gear 24 c4
    gear 12 b4
    hang van b4

The last line is answered with the run, and then the board:

    ann hangs the van on b4.
    The hamster runs. The cars get 5 1/3 of its 12 work.
      ann's van rose to 1 1/3.
          a        b        c        d        e        f        g
    ...
    4     .     12/->*    24/-<   ((16))>     .        .        .

Next, `belt d4 b4` closes a loop that doesn't jam, since the belt and the gears both turn b4 at 4/3
clockwise.

## The rules in short
- There are three rounds. In each, everyone picks three parts and then has four turns to build. The
  hamster runs after every building turn.
- A peg holds a low gear and a high one, which turn together. Gears side by side at one level mesh,
  and turn opposite ways. A belt joins gears two or three steps apart, which turn the same way.
- Clockwise lifts a car one notch for each turn. On a backward or idle axle, it falls.
- A car asks for its weight times its speed, and the hamster has 12 work for each run. The cars that
  ask least go first, and the rest stall.
- A jam stalls every car for a run, and strips the smallest gear whose loss frees the hamster.
- A car scores its weight (kart 2, van 4, truck 8) times its height, up to a safe shelf at 10.

## What's proved
- **Speeds.** When the machine turns, meshed gears go opposite ways and belted gears the same way,
  exactly in the ratio of their teeth, and only the axles that the hamster reaches turn.
- **Jams.** A jam has two real routes from the hamster that demand different motions of one axle.
  If there's no jam, every route to an axle demands the same motion.
- **Work.** In a run, the cars' weights times the heights that they gain add up to no more than the
  hamster's 12. A car that rose or fell is reported as such. Unless there's a jam, each car moves
  just as far as the rules say, and none stalls for want of work while one that asks as much or more
  rises.
- **Turns.** The game takes a move only from the seat whose turn it is, and places a part only if
  that seat's hand has it. A move leaves the other hands alone, a refused one changes nothing, and a
  pass is never refused on your own turn.

## What's checked as it runs
The proofs cover calls that return. These are checked on every call, and if one failed, that move
would be undone and its player disconnected:
- No division of a speed leaves a remainder. This is also tested with a train over all 49 pegs.
- Every jam has a gear whose loss frees the hamster.

## What's only tested
- Which gear is stripped. Random boards are compared with a separate, slow model, for speeds and
  jams too.
- Where parts and cars may go, that a placed part leaves the hand, the order of turns, the trays,
  the score and the end of the game.
- Reading commands, and all the text that players see, including how fractions are written.
- Rooms: which connection has which seat, leaving, coming back, skipping, and players who act at
  once. test/play.py plays 50 games at once against the built server.
