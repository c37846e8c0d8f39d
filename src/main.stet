// Serves One Hamster, Many Cars to players with a plain line-by-line client.
import cli
import net
import tasks
import server/listener
import ./connection
import ./lobby { Shared }
import ./room { Room }
import ./seat_code { SeatCode }

// A code is put into words only for a join, whose own claims say who is sent it.
claim never uses SeatCode.reminder except [Room.add_person, Room.give_seat_back]

data Options is cli.Cli {
  listen: net.Address,  // where players connect
  seed: Int?,           // deals the same trays in every game
}

// The exit code is 2 for a bad option, and 1 for any other failure.
fn main() {
  Options { listen: address, seed } = cli.read<Options>("hamster")
  with Shared = lobby.new() {
    has_listened = listener.serve(
      address.host,
      address.port,
      connection.options,
      port => Console.line("listening on {address.line_with_port(port)}"),
      accepted => connection.handle(edit accepted, seed),
      connection.send_goodbye,
    )
    if not has_listened { tasks.quit(1) }
  }
}
