// Why a line was refused, and what the player is told. A refusal changes nothing.
pub table Refusal | message: Str {
  unknown_command | "That isn't a command. Type help for the list."
  bad_name        | "A name is one word, of up to 20 letters."
  server_full     | "This server has no room for another game."
  seat_taken      | "That game already has its two players."
}
