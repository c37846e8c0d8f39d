// Reads a client's lines. With no seat, the listener's own limits end the connection for a long
// line or for silence. A seated player has more to lose, and is treated more gently here.
import tasks
import server/listener

const max_line_size = 256
const max_silence = 30m  // How long a seated player may go without sending a line.

pub type Line = whole(List<u8>) | overlong

pub type LineReader {
  last_line_at: MonotonicTime,
  is_seated: Bool = false,
  is_overlong: Bool = false,  // whether the start of the line that's arriving has been thrown away
}

pub fn LineReader.new() -> LineReader { LineReader { last_line_at: Clock.monotonic() } }

pub fn LineReader.note_seated(edit self, edit connection: listener.Connection) {
  // The listener's own timeout would start again for part of a line.
  connection.idle_timeout = forever
  @is_seated = true
}

// Waits for the next line. Returns none if `has_news` becomes true first, or if the line is still
// arriving. Silence for too long fails with `:idle`.
pub fn LineReader.read(
  edit self,
  edit connection: listener.Connection,
  wakeup: tasks.Notify,
  has_news: concurrent nonblocking fn() -> Bool,
) -> Line? {
  arrived = tasks.limit_waits(
    @time_left(),
    () => connection.read_line_or(max_line_size, wakeup, has_news),
  ) catch :too_long {
    @discard_overlong(edit connection)
    return none
  }

  bytes = try arrived
  @last_line_at = Clock.monotonic()
  if replace(edit @is_overlong, false) { :overlong } else { :whole(bytes) }
}

fn LineReader.time_left(self) -> Duration {
  if @is_seated { max_silence - (Clock.monotonic() - @last_line_at) } else { forever }
}

// Throws away what has arrived of a line that's too long.
fn LineReader.discard_overlong(edit self, edit connection: listener.Connection) {
  if not @is_seated { fail listener.EndReason.too_long }

  // `skip_line` would wait for the line's end, and send nothing until then.
  connection.skip(connection.buffered().find_or_end('\n'))
  @is_overlong = true
}
