// Handles one connection: it sends what's in the client's outbox, and obeys each line it reads.
import net
import shared_state
import tasks
import server/listener
import ./command { Command }
import ./help
import ./line_reader { Line, LineReader }
import ./lobby { Shared }
import ./outbox { ClientId }
import ./paced_room { TooSoon }
import ./refusal { Refusal }

pub const options: listener.Options = listener.Options {
  shutdown_timeout: 4s,
  idle_timeout: 15m,  // A newcomer may be reading the rules.
  files_per_connection: 0,
  memory_per_connection: 2 * outbox.max_size,
  limits: tasks.Limits { cpu: :per_slice(10s), memory: 4 << 20 },
}

// However the connection ends, even in a panic, its Session is dropped and the cleanup runs.
unique type Session { client: ClientId } cleanup disconnect(client)

fn disconnect(client: ClientId) {
  shared_state.change(Shared, (state, tx) => state.disconnect(edit tx, client))
}

pub fn handle(edit connection: listener.Connection, fixed_seed: Int?) {
  session = Session { client: shared_state.change(Shared, (state, _) => state.outboxes.open()) }
  tell(session.client, help.greeting)
  var reader = LineReader()

  while send_outbox(edit connection, session.client) {
    line = await_line(edit connection, edit reader, session.client) else continue
    match answer(edit connection, session.client, line, fixed_seed) {
      :carry_on => {}
      :seated => reader.note_seated(edit connection)
      :hang_up => return connection.send("Bye.\n")
    }
  }
}

// Returns whether the connection stays open.
fn send_outbox(edit connection: listener.Connection, client: ClientId) -> Bool {
  waiting = shared_state.change(Shared, (state, _) => state.outboxes.collect(client))
  connection.send(waiting.text)
  not waiting.is_last
}

// Returns none if there's no line to answer yet, as when there's something to send first.
fn await_line(
  edit connection: listener.Connection,
  edit reader: LineReader,
  client: ClientId,
) -> Line? {
  connection.mark_idle()
  line = try reader.read(
    edit connection,
    outbox.wakeup(client),
    () => shared_state.read(Shared, state => state.outboxes.has_text(client)),
  )

  // A line may still arrive after the seat was taken back, and it mustn't take the seat again.
  if shared_state.read(Shared, state => state.outboxes.is_ending(client)) { none } else { line }
}

type AfterLine = carry_on | seated | hang_up

// People make typos, so a bad line doesn't close the connection. The listener itself turns away a
// browser that a web page has pointed here.
fn answer(
  edit connection: listener.Connection,
  client: ClientId,
  line: Line,
  fixed_seed: Int?,
) -> AfterLine {
  // This is a change of its own, so that it stands even if the line is refused.
  shared_state.change(Shared, (state, _) => state.hear_from(client))

  {
    :whole(bytes) = line else fail Refusal.line_too_long
    parsed = command.parse(bytes) else return :carry_on
    obey_when_ready(edit connection, client, parsed, fixed_seed)
  } catch Refusal(refusal) {
    tell(client, "No: {refusal.message()}")
    :carry_on
  }
}

// Repeats a command that comes too soon for its room, until it's obeyed or refused.
fn obey_when_ready(
  edit connection: listener.Connection,
  client: ClientId,
  parsed: Command,
  fixed_seed: Int?,
) -> AfterLine {
  loop {
    return obey(client, parsed, fixed_seed) catch TooSoon { delay } {
      connection.flush()
      if tasks.sleep(delay) is not :woke { fail listener.EndReason.draining }
      continue
    }
  }
}

fn obey(client: ClientId, parsed: Command, fixed_seed: Int?) -> AfterLine {
  match parsed {
    :join(name, room, code) => {
      shared_state.change(Shared, (state, tx) => state.join(edit tx, client, name, room, code))
      return :seated
    }
    :in_room(request) => {
      seed = fixed_seed else Random.below(Int.max_value())
      shared_state.change(Shared, (state, tx) => state.request(edit tx, client, request, seed))
    }
    :help => tell(client, command.summary())
    :rules => tell(client, help.rules())
    :quit => return :hang_up
  }

  :carry_on
}

fn tell(client: ClientId, lines: Str) {
  shared_state.change(Shared, (state, tx) => state.outboxes.tell(edit tx, client, lines))
}

// The listener calls this whenever a connection ends, unless `handle` returned normally.
pub fn send_goodbye(socket: net.Conn, reason: listener.EndReason) {
  goodbye = match reason {
    :full => "The server is full.\n"
    :draining => "The server is stopping.\n"
    :idle => "You were silent for too long.\n"
    :too_long => "That line was too long.\n"
    :stopped(_) | :closed | :aborted => return
  }

  _ = Net.write(socket, goodbye)
}
