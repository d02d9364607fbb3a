// Proves that until the game is over, a player learns nothing of their partner's wishes and dreams
// but the dreams that have arrived. Nothing calls this code. It compares two stores, in which the
// player's rooms are twins: the partner's dreams agree up to some turn, and their wishes needn't.
part of state

// Every screen is made from a view, and news from two of them.
pub proof fn twins_look_alike(room: Room, twin: Room, reader: Traveler, turn: Int) {
  require twin.is_twin_of(room, reader, turn), room.game.ending() is none
  require room.game.turns_finished() <= turn
  claim twin.view(reader) == room.view(reader)
}

// Whoever moves, both stores give the same refusal or none, and the rooms are still twins. Only the
// partner's dream may be refused differently, which the reader isn't told.
pub fn twins_stay_alike(
  edit first: State,
  edit second: State,
  reader: Traveler,
  turn: Int,
  key: Str,
  offered: Time?,
  move: Move,
  twin_move: Move,
  now: Moment,
) -> ProofOnly<Bool> fails nothing {
  claim result

  code = rooms.code_of(key)
  room = first.rooms.get(code) else return proof_only(true)
  twin = second.rooms.get(code) else return proof_only(true)
  spec partner = reader.partner()
  spec is_partners_dream =
    room.seat_for(key) == partner and (move is :dream(_) or twin_move is :dream(_))

  // After that turn, the partner may dream of another wish in the twin, or wait instead.
  spec moves_match = if is_partners_dream {
    move.as_deed() == twin_move.as_deed()
      and (room.game.turns_finished() >= turn
        or room.wish_behind(partner, move) == twin.wish_behind(partner, twin_move))
  } else {
    move == twin_move
  }

  first_refusal = refusal_in(() => first.play(key, offered, move, now))
  second_refusal = refusal_in(() => second.play(key, offered, twin_move, now))
  proof_only(
    not (twin.is_twin_of(room, reader, turn) and moves_match)
      or (is_partners_dream and first_refusal != second_refusal)
      or (first_refusal == second_refusal
        and first.rooms.row(code) is some(played)
        and second.rooms.row(code) is some(played_twin)
        and played_twin.is_twin_of(played, reader, turn))
  )
}
