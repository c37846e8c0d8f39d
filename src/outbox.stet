// What each client has yet to be sent. Only a client's own task writes to its socket, so its
// replies and notices stay in order, and a slow client delays nobody else.
import shared_state { Table, Tx, Visitor }
import tasks

pub const max_size = 64 << 10  // A client that falls further behind than this is disconnected.
const text_added = tasks.Notify.new()

pub type ClientId = Int

// If `is_last` is set, the connection ends once `text` has been sent.
pub data Outbox { text: Text = "", is_last: Bool = false }

pub type Outboxes { by_client: Table<ClientId, Outbox> = Table(), next_id: ClientId = 0 }

pub fn Outboxes.new() -> Outboxes { Outboxes {} }

pub fn Outboxes.visit(edit self, edit visitor: Visitor) { @by_client.visit(edit visitor) }

// What a client's task waits on for its outbox to fill.
pub fn wakeup(client: ClientId) -> tasks.Notify { text_added.derive(client) }

pub fn Outboxes.open(edit self) -> ClientId {
  @next_id += 1
  @by_client.put(@next_id, Outbox {})
  @next_id
}

pub fn Outboxes.close(edit self, client: ClientId) { @by_client.remove(client) }

// Queues one or more lines, and adds the final newline.
pub fn Outboxes.tell(edit self, edit tx: Tx, client: ClientId, lines: Str) {
  edit outbox = @by_client.at_to_edit(client)
  if outbox.is_last { return }

  outbox.is_last = outbox.text.size + lines.size > max_size
  outbox.text.add(if outbox.is_last { "You fell too far behind.\n" } else { "{lines}\n" })
  tx.wake_all(wakeup(client))
}

// Ends the connection once what's queued has been sent.
pub fn Outboxes.hang_up(edit self, edit tx: Tx, client: ClientId, last_line: Str) {
  @tell(edit tx, client, last_line)
  @by_client.at_to_edit(client).is_last = true
}

pub fn Outboxes.is_ending(self, client: ClientId) -> Bool { @by_client.at(client).is_last }

pub fn Outboxes.has_text(self, client: ClientId) -> Bool { @by_client.at(client).text != "" }

pub fn Outboxes.collect(edit self, client: ClientId) -> Outbox {
  replace(edit @by_client.at_to_edit(client), Outbox {})
}

test "a client that falls too far behind is told so, and nothing more" {
  var outboxes = Outboxes(), tx = Tx.for_test()
  client = outboxes.open()
  for _ in 0..100 { outboxes.tell(edit tx, client, "x".repeat(1023)) }

  outbox = outboxes.collect(client)
  expect outbox.is_last
  expect outbox.text == "{"x".repeat(1023)}\n".repeat(64) + "You fell too far behind.\n"
}
