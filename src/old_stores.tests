// Runs the real server on the data folders in test/old_stores, which earlier servers saved.
import server/scenarios { kill, power_loss, start, write_file }
import ./calendar { Pair, Traveler }
import ./game { Game }
import ./players { argument_of, receive, send, with_server }
import ./samples

with scenarios

// A player in an old store, with the key that its server gave them.
data OldSeat { name: Str, key: Str }

fn with_store(store: [(Str, [u8])], scenario: fn()) {
  with_server(() => {
    kill()
    for (name, contents) in store { write_file("data/{name}", contents) }
    start([])
    scenario()
  })
}

// ## Names that would now be refused

// The server of commit a38a3da saved this, when a name could be any letters. In its two full games,
// Monday's partner has found the flute and Sunday's the locket.
const any_letters = embed "../test/old_stores/any_letters/"

const two_sams = Pair {
  forward: OldSeat { name: "Sam", key: "c78af54cd8-e0176386c424a6aad03674eadcd752de" },
  backward: OldSeat { name: "Sam", key: "c78af54cd8-b59f0edf109f2353af6f4503ffa56313" },
}

const unseen_and_bo = Pair {
  forward: OldSeat { name: "\u{3164}", key: "9be27b01f7-3deb260bf47421250444352afd1e9935" },
  backward: OldSeat { name: "Bo", key: "9be27b01f7-3798d6c3c5f740cd1c373a845e80f533" },
}

// Nobody has joined these players.
const waiting_sam = OldSeat { name: "Sam", key: "73c9f01263-9c1c636d13a34fc143162882b71a0035" }

const waiting_unseen = OldSeat {
  name: "\u{3164}",
  key: "e84e459d72-aa5ba92640f8ca69107e12849fd460ff",
}

// The server of commit d8c7a61 saved one more such game, whose names differ only in an apostrophe.
const two_apostrophes = embed "../test/old_stores/two_apostrophes/"

const two_oneils = Pair {
  forward: OldSeat { name: "O'Neil", key: "24fc08a253-e7736c974a6b20dc7a706255688472df" },
  backward: OldSeat { name: "O\u{2bc}Neil", key: "24fc08a253-87395765db4f2568347cfdad72fd17be" },
}

test "an old game keeps its names and its record, and can be played to the end" {
  (store, seats) =
    each((any_letters, two_sams), (any_letters, unseen_and_bo), (two_apostrophes, two_oneils))
  with_store(store, () => {
    var mirror = Game()
    for (who, thing) in [(Traveler.forward, "flute"), (Traveler.backward, "locket")] {
      (own, partners) = (seats.of(who), seats.of(who.partner()))
      expect send(who.name, "resume {own.key}").contains("and {partners.name}'s on ")
      expect send(who.name, "week")
        .contains("as {own.name} lived it ===\n{who.first_day}     I found the {thing} ")
      samples.live(edit mirror, who, "find {thing}")
    }

    while mirror.ending() is none {
      who = samples.next_move(mirror, mirror.week).who
      mirror.play(who, :wait)
      _ = send(who.name, "wait")
    }

    power_loss()
    start([])
    for who in Traveler.all {
      story = send("{who.name} again", "resume {seats.of(who).key}")
      expect story.contains("=== ONE HISTORY ===")
      expect story.contains("{seats.forward.name} found the flute.")
      expect story.contains("{seats.backward.name} found the locket.")
    }
  })
}

test "an old invitation is still good" {
  waiting = each(waiting_sam, waiting_unseen)
  with_store(any_letters, () => {
    code = argument_of("join", send("ann", "resume {waiting.key}"))
    expect send("bo", "join {code} Bo").contains("and {waiting.name}'s on Monday.")
    expect receive("ann").ends_with("> Monday morning. What do you do?\n")
  })
}

test "an old invitation can't be taken under its sender's name" {
  with_store(any_letters, () => {
    code = argument_of("join", send("ann", "resume {waiting_sam.key}"))
    expect send("bo", "join {code} Sam").ends_with("Your partner has that name. Choose another.\n")
  })
}

// ## Before there were dreams

// The server of commit 68361e7 saved this on Ann's Tuesday afternoon.
const before_dreams = embed "../test/old_stores/before_dreams/"

const ann_and_bo = Pair {
  forward: OldSeat { name: "Ann", key: "f81bcefe40-341e27ce4eaf51d1010ce5f27e2334b6" },
  backward: OldSeat { name: "Bo", key: "f81bcefe40-7a2565df3efe568f18f12b58b01364f5" },
}

test "a game that was saved in turn 2 resumes with its record and wishes, and two dreams each" {
  with_store(before_dreams, () => {
    expect send("ann", "resume {ann_and_bo.forward.key}")
      .ends_with("> Tuesday afternoon. What do you do?\n")
    expect send("bo", "resume {ann_and_bo.backward.key}")
      .ends_with("> Saturday morning. What do you do?\n")
    expect send("ann", "week").lines()[2..] == [
      "Monday     I found the flute at the bottom of the linen chest. Later I watched",
      "           the ferry come in. That evening I set two cups out, by habit.",
      "Tuesday    I cut new pads for the flute.",
    ]
    expect send("bo", "week").lines()[2..] == [
      "Sunday     I lay listening to the bells. Later I found the locket behind a",
      "           drawer of the writing desk. That evening I left the lamp burning.",
    ]
    expect send("ann", "wishes").lines()[1..] == [
      "  1. to use the camera on Tuesday",
      "  2. to give Bo the harmonica, mended, on Thursday",
      "  3. to have the locket, mended, when Sunday ends",
      "Dreams left: 2.",
    ]
    expect send("bo", "wishes").lines()[1..] == [
      "  1. to use the harmonica on Saturday",
      "  2. to give Ann the locket, mended, on Saturday",
      "  3. to have the flute, mended, when Sunday ends",
      "Dreams left: 2.",
    ]

    _ = send("ann", "dream 3\nwait")
    expect send("bo", "wait\nwait\nwait").contains(
      "Friday ===\nYou dreamed that Ann ended the week with something marked with a rose, mended.\n"
    )
  })
}
