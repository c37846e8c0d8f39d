// Every reason for which a player's command can be refused. A refused command changes nothing.

pub type Refusal = unknown_command | bad_name | already_in_a_room | name_taken | room_full

pub fn Refusal.message(self) -> Text {
  match self {
    :unknown_command => "that isn't a command."
    :bad_name => "a name is 1 to 12 letters or digits."
    :already_in_a_room => "you're already in a room."
    :name_taken => "someone in that room has that name."
    :room_full => "that room is full."
  }
}
