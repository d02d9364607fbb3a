// Proves that a player learns nothing from what their partner wishes, until the game is over.
// Nothing calls this code. It compares two stores, in which the player's rooms are twins.
part of state

// Every screen is made from a view, and news from two of them.
pub proof fn twins_look_alike(room: Room, twin: Room, reader: Traveler) {
  require twin.is_twin_of(room, reader), room.game.ending() is none
  claim twin.view(reader) == room.view(reader)
}

// Whoever moves, both stores give the same refusal or none, and the rooms are still twins.
pub fn twins_stay_alike(
  edit first: State,
  edit second: State,
  reader: Traveler,
  key: Str,
  offered: Time?,
  move: Move,
  now: Moment,
) -> ProofOnly<Bool> fails nothing {
  claim result

  code = rooms.code_of(key)
  room = first.rooms.get(code) else return proof_only(true)
  twin = second.rooms.get(code) else return proof_only(true)

  first_refusal = refusal_in(() => first.play(key, offered, move, now))
  second_refusal = refusal_in(() => second.play(key, offered, move, now))
  proof_only(
    not twin.is_twin_of(room, reader)
      or (first_refusal == second_refusal
        and first.rooms.row(code) is some(played)
        and second.rooms.row(code) is some(played_twin)
        and played_twin.is_twin_of(played, reader))
  )
}

fn refusal_in(move: fn() fails Refusal) -> Refusal? {
  move() catch refusal { return refusal }
  none
}
