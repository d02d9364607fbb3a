// Why a line was refused, and what the player is told. A refusal changes nothing.
pub table Refusal  | message: Str {
  unknown_command  | "That isn't a command. Type help for the list."
  unknown_keepsake | "There's no such keepsake. Type keepsakes for the list."
  bad_name         | "A name is one word of up to 20 characters, like Zoë, O'Neil or Anne-Marie."
  name_taken       | "Your partner has that name. Choose another."
  server_full      | "This server has no room for another game."
  not_seated       | "You aren't in a game yet. Type new NAME, or join CODE NAME."
  already_seated   | "You're in a game already. Connect again for another."
  no_such_game     | "No game here has that code or key."
  too_many_tries   | "There have been too many tries from your address. Come back later."
  seat_taken       | "That game already has its two players."
  no_partner       | "Your partner hasn't joined yet."
  moved_on         | "The game moved on as you typed, so that wasn't recorded."
  game_over        | "The week is over. Type week to read it again."
  partner_to_move  | "You have to wait for your partner."
  cannot_find      | "Its hiding place is empty. One of you has found it by now."
  not_mender       | "Only your partner knows how to mend that."
  cannot_mend      | "There's no way that you could have that, broken, by now."
  cannot_use       | "There's no way that you could have that, mended, by now."
  cannot_give      | "There's no way that you could have that by now."
  cannot_receive   | "There's no way that your partner could have that by now."
  hour_spent       | "Your partner has lived this hour already, and nothing changed hands."
  bad_dream        | "Type dream 1, dream 2 or dream 3."
  no_night_left    | "No night is left for a dream."
  dreamed_already  | "You've dreamed of that already."
  no_dreams_left   | "You have no dreams left."
}

// Tries a move, and returns why it was refused, if it was.
pub fn refusal_in(move: fn() fails Refusal) -> Refusal? {
  move() catch refusal { return refusal }
  none
}
