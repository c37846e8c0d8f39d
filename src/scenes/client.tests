// What the tests in this folder do as clients of the server, and the replies that several expect.
import server/scenarios { wait, write_bytes }

pub const how_to_start = "Type `start` when everyone is in."
pub const name_taken = "No: that name is taken. If the seat is yours, type `join NAME ROOM CODE`.\n"
pub const try_another = "Type `join NAME ROOM` to play in another."
pub const taken_back = "Your seat was taken back from another connection.\n"

// Returns what has arrived on the named connection, opening it if need be.
pub fn receive(connection: Str) -> Text { write_bytes(connection, "", 1s).bytes().utf8_lossy() }

// Sends a line, and returns only what arrives after it.
pub fn send(connection: Str, line: Str) -> Text {
  _ = receive(connection)
  write_bytes(connection, "{line}\n", 1s).bytes().utf8_lossy()
}

// Sends each line on its connection, and expects none to be refused.
pub fn send_all(lines: [(Str, Str)]) {
  for (connection, line) in lines { expect not send(connection, line).starts_with("No:") }
}

// Returns all that a connection has yet to read, and expects the server to have closed it.
pub fn last_words(connection: Str) -> Text {
  reply = write_bytes(connection, "", 1s)
  expect reply.is_closed()
  reply.bytes().utf8_lossy()
}

// Sends a `join` that has to succeed, and returns the reply up to its last line, which has the
// code.
pub fn join(connection: Str, line: Str) -> Text {
  (reply, code_line) = send(connection, line).cut_text("Your seat code is ")
  expect code_line?.lines().size == 1
  reply
}

pub fn code_line(name: Str, room: Str, code: Str) -> Text {
  "Your seat code is {code}. If you're cut off, type `join {name} {room} {code}`.\n"
}

// The seat code that a reply gives.
pub fn code_in(reply: Str) -> Text {
  code = (reply.cut_text("Your seat code is ").1 else "").cut('.').0
  expect code.size == 8 and code.bytes.all(byte => byte is 'a'..='z' | '0'..='9')
  code
}

// Seats these players in the garage, each on a connection of their own name, and reads all that
// they've been sent. Returns each one's seat code.
pub fn seat(names: [Str]) -> ignorable Map<Text, Text> {
  var codes = Map<Text, Text>()
  for name in names { codes[name] = code_in(send(name, "join {name}")) }
  for name in names { _ = receive(name) }
  codes
}

// Seats the players, and has the first start their game. It's then the last one's pick.
pub fn start_game(names: [Str]) -> ignorable Map<Text, Text> {
  codes = seat(names)
  send_all([(names[0], "start")])
  codes
}

// Asks for a hint, and returns the line that it says to type.
pub fn hinted_line(client: Str) -> Text {
  reply = send(client, "hint")
  line = reply.trim_prefix("Hint: `").trim_suffix("`\n")
  expect reply == "Hint: `{line}`\n" and not line.contains("\n")
  line
}

// Plays a game out with no help from anyone else, and returns the last reply.
pub fn finish_alone(client: Str) -> Text {
  for _ in 0..21 * 3 {
    var reply = send(client, "pass")
    if reply == "No: it isn't your turn.\n" { reply = send(client, "skip") }
    if reply.ends_with(" left to think.\n") {
      wait(2m)
      reply = send(client, "skip")
    }

    expect not reply.starts_with("No:")
    if reply.contains("Game over.") { return reply }
  }

  "The game didn't end."
}
