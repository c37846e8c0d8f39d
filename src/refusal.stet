// Every reason for which a player's command can be refused. The command then has no effect.

pub type Refusal =
  // Any line
  | line_too_long
  | unknown_command
  | usage(Text)
  | not_in_a_room

  // `join`
  | already_in_a_room
  | join_name_taken
  | join_as_bot
  | join_during_game
  | join_room_full

  // Setting a game up
  | bad_name           // `join`, `bot` and `dismiss`
  | code_in_name       // `join` and `bot`
  | setup_during_game  // `start`, `bot` and `dismiss`
  | bot_name_taken     // `bot`
  | bot_room_full      // `bot`
  | no_such_bot        // `dismiss`

  // `say`
  | not_plain_text
  | talking_too_fast
  | code_in_message

  // Taking turns
  | no_game                            // a move, `try`, `hint` and `skip`
  | not_your_turn                      // a move, `try` and `hint`
  | not_a_move                         // `try`
  | own_turn                           // `skip`
  | still_thinking(seconds_left: Int)  // `skip`

  // A move, whether it's made or tried
  | still_drafting
  | draft_over
  | not_in_tray
  | not_in_hand
  | hamsters_peg
  | spot_taken
  | belt_length
  | belt_needs_gears
  | already_belted
  | not_your_gear
  | winch_taken
  | already_on_shelf

const try_another = "Type `join NAME ROOM` to play in another."

pub fn Refusal.message(self) -> Text {
  match self {
    :line_too_long => "that line is too long."
    :unknown_command => "that isn't a command. Type `help` for the list."
    :usage(form) => "write that as `{form}`."
    :not_in_a_room => "you aren't in a room. Type `join NAME` first."
    :already_in_a_room => "you're already in a room."
    :join_name_taken => "that name is taken. If the seat is yours, type `join NAME ROOM CODE`."
    :join_as_bot => "a bot has that name."
    :join_during_game => "a game is already on in that room. {try_another}"
    :join_room_full => "that room is full. {try_another}"
    :bad_name => "a name is 1 to 12 letters or digits."
    :code_in_name => "a name can't hold a seat code."
    :setup_during_game => "a game is already on in that room."
    :bot_name_taken => "that name is taken."
    :bot_room_full => "that room is full."
    :no_such_bot => "there's no bot of that name."
    :not_plain_text => "a message can hold only plain ASCII text."
    :talking_too_fast => "you're talking too fast."
    :code_in_message => "a message can't hold a seat code."
    :no_game => "there's no game on. Type `start` when everyone is here."
    :not_your_turn => "it isn't your turn."
    :not_a_move => "`try` takes a move: pick, gear, belt, hang, pull or pass."
    :own_turn => "it's your own turn. Use `pass`."
    :still_thinking(seconds) => "they have {seconds.with_noun("second", "seconds")} left to think."
    :still_drafting => "the draft isn't over. Use `pick`."
    :draft_over => "the draft is over. It's time to build."
    :not_in_tray => "that isn't in the tray."
    :not_in_hand => "that isn't in your hand."
    :hamsters_peg => "the hamster's wheel takes up all of d4."
    :spot_taken => "there's already a gear there."
    :belt_length => "a belt joins pegs that are 2 or 3 steps apart, along rows and columns."
    :belt_needs_gears => "a belt needs a gear at each end, at its own level."
    :already_belted => "those gears already share a belt."
    :not_your_gear => "you have no gear there."
    :winch_taken => "a car already hangs there."
    :already_on_shelf => "that car is already on the shelf."
  }
}
