// Handles one connection: it sends what's in the client's outbox, and obeys each line it reads.
import net
import shared_state
import tasks
import server/listener
import ./command { Command }
import ./help
import ./lobby { Shared }
import ./outbox { ClientId }
import ./paced_room { TooSoon }
import ./refusal { Refusal }

const max_line_size = 256
const max_silence = 30m  // How long a seated player may go without sending a line.

pub const options: listener.Options = listener.Options {
  shutdown_timeout: 4s,
  idle_timeout: 15m,  // A newcomer may be reading the rules.
  files_per_connection: 0,
  memory_per_connection: 2 * outbox.max_size,
  limits: tasks.Limits { cpu: :per_slice(10s), memory: 4 << 20 },
}

// However the connection ends, even in a panic, its Session is dropped and the cleanup runs.
unique type Session { client: ClientId } cleanup disconnect(client)

fn disconnect(client: ClientId) {
  shared_state.change(Shared, (state, tx) => state.disconnect(edit tx, client))
}

pub fn handle(edit connection: listener.Connection, fixed_seed: Int?) {
  session = Session { client: shared_state.change(Shared, (state, _) => state.outboxes.open()) }
  tell(session.client, help.greeting)
  var is_seated = false, last_line_at = Clock.monotonic()
  var is_overlong = false  // whether the start of the line that's arriving has been thrown away

  loop {
    waiting = shared_state.change(Shared, (state, _) => state.outboxes.collect(session.client))
    connection.send(waiting.text)
    if waiting.is_last { return }

    connection.mark_idle()
    time_left = if is_seated { max_silence - (Clock.monotonic() - last_line_at) } else { forever }
    arrived = tasks.limit_waits(
      time_left,
      () => connection.read_line_or(
        max_line_size,
        outbox.wakeup(session.client),
        () => shared_state.read(Shared, state => state.outboxes.has_text(session.client)),
      ),
    ) catch :too_long {
      if not is_seated { fail listener.EndReason.too_long }

      // `skip_line` would wait for the line's end, and send nothing until then.
      connection.skip(connection.buffered().find_or_end('\n'))
      is_overlong = true
      continue
    }

    line = arrived else continue
    last_line_at = Clock.monotonic()
    was_overlong = replace(edit is_overlong, false)

    // A line may still arrive after the seat was taken back, and it mustn't take the seat again.
    if shared_state.read(Shared, state => state.outboxes.is_ending(session.client)) { continue }

    // This is a change of its own, so that it stands even if the line is refused.
    shared_state.change(Shared, (state, _) => state.hear_from(session.client))

    // People make typos, so a bad line doesn't close the connection. The listener itself turns
    // away a browser that a web page has pointed here.
    after = {
      if was_overlong { fail Refusal.line_too_long }
      obey(edit connection, session.client, line, fixed_seed)
    } catch Refusal(refusal) {
      tell(session.client, "No: {refusal.message()}")
      continue
    }

    match after {
      :carry_on => {}
      :seated => {
        // The listener's own timeout would start again for part of a line.
        connection.idle_timeout = forever
        is_seated = true
      }
      :hang_up => return connection.send("Bye.\n")
    }
  }
}

type AfterLine = carry_on | seated | hang_up

// If the room isn't ready for the line, this waits and tries again until it's obeyed or refused.
fn obey(
  edit connection: listener.Connection,
  client: ClientId,
  line: [u8],
  fixed_seed: Int?,
) -> AfterLine {
  parsed = command.parse(line) else return :carry_on
  loop {
    return attempt(client, parsed, fixed_seed) catch TooSoon { delay } {
      connection.flush()
      if tasks.sleep(delay) is not :woke { fail listener.EndReason.draining }
      continue
    }
  }
}

fn attempt(client: ClientId, parsed: Command, fixed_seed: Int?) -> AfterLine {
  match parsed {
    :join(name, room, code) => {
      shared_state.change(Shared, (state, tx) => state.join(edit tx, client, name, room, code))
      return :seated
    }
    :in_room(request) => {
      seed = fixed_seed else Random.below(Int.max_value())
      shared_state.change(Shared, (state, tx) => state.request(edit tx, client, request, seed))
    }
    :help => tell(client, command.summary())
    :rules => tell(client, help.rules())
    :quit => return :hang_up
  }

  :carry_on
}

fn tell(client: ClientId, lines: Str) {
  shared_state.change(Shared, (state, tx) => state.outboxes.tell(edit tx, client, lines))
}

// The listener calls this whenever a connection ends, unless `handle` returned normally.
pub fn send_goodbye(socket: net.Conn, reason: listener.EndReason) {
  goodbye = match reason {
    :full => "The server is full.\n"
    :draining => "The server is stopping.\n"
    :idle => "You were silent for too long.\n"
    :too_long => "That line was too long.\n"
    :stopped(_) | :closed | :aborted => return
  }

  _ = Net.write(socket, goodbye)
}
