// Slows a flood down, so that a room's people can read all that they make each other be told.
//
// A command is obeyed first and paid for afterward. Its sender then has to wait until a steady
// reader would have nearly caught up. So each sender is at most one command ahead of that reader,
// and someone who types by hand has finished waiting before they send again, even in a flood.
// Nobody's real reading is looked at, so someone who stops reading holds nobody up.
import ./command { Name }

// That's 100 KB a second, which leaves someone who reads 125 KB time for their own replies.
const time_per_byte = 10us

// How far the reader may be behind before anyone waits. It leaves room in an outbox for one more
// command from each sender, and for their leavings, which can't be made to wait.
const slack = time_per_byte * 16_000

// Connections and names cost nothing, so they can't be what waits. Everyone who asks for a new seat
// counts as one sender, and so does everyone who plays a seat or asks for it back.
pub type Sender = newcomer | seat(Name)

pub type Pace { caught_up_at: MonotonicTime, ready_at: Map<Sender, MonotonicTime> = Map() }

pub fn Pace.new(now: MonotonicTime) -> Pace { Pace { caught_up_at: now } }

// How long the sender has to wait before it's obeyed, or none if it needn't.
pub fn Pace.delay(self, sender: Sender, now: MonotonicTime) -> Duration? {
  left = (try @ready_at.get(sender)) - now
  if left > 0s { left } else { none }
}

// `bytes` is the most that the sender has just made any other person be told.
pub fn Pace.charge(edit self, sender: Sender, bytes: Size, now: MonotonicTime) {
  // The sender waits until a reader of 100 KB a second would be within 16 KB of all that's been
  // told.
  claim if bytes > 0 {
    @caught_up_at == max(old @caught_up_at, now) + 10us * bytes
      and (@delay(sender, now) else 0s) == max(@caught_up_at - now - 160ms, 0s)
  }

  // Nobody waits for what another sender has done.
  claim every other: Sender {
    other == sender or @delay(other, now) == (old self).delay(other, now)
  }

  if bytes == 0 { return }
  @caught_up_at = max(@caught_up_at, now) + time_per_byte * bytes
  @ready_at[sender] = @caught_up_at - slack
  @ready_at.retain((_, ready_at) => ready_at > now)
}
