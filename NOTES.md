# Notes

## Open questions
SPEC.md is a short brief, so these were decided here. The owner may want them otherwise.

- **Who rises when the cars ask for more work than the hamster has?** The least demanding cars go
  first, and cars that ask for the same amount rise or stall together.
- **How does a jam end?** It stalls every car for one run, and then the smallest gear whose loss
  frees the hamster is stripped. Otherwise one jam would end the game for everyone.
- **Does a disagreeing loop jam if the hamster doesn't drive it?** No. Nothing demands a motion of
  it until it's connected.
- **Who may take back an empty seat?** There are no accounts, so anyone who gives its name and room.

## What must always hold
1. Every speed is exact. Meshed gears turn opposite ways and belted gears the same way, in the ratio
   of their teeth, and nothing turns unless the hamster drives it.
2. A loop jams only when it demands two different motions of one axle, and then it always does.
3. The cars together never receive more work than the hamster supplies.
4. My car never stalls for want of work while a car that asks for as much or more rises.
5. Nobody moves out of turn, or plays a part that they didn't draft, and a refused move costs nothing.
6. A jam, or a player who leaves or falls asleep, never stops the others from finishing the game.
