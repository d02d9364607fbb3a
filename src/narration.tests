import ./calendar { Pair, Traveler }
import ./drawn
import ./keepsakes { Keepsake }
import ./rooms { Room }
import ./samples { deed, flute_story, look, room_after, view_of }

// Plays a deed, and returns the lines that each player is shown.
fn play(edit room: Room, who: Traveler, text: Str) -> Pair<List<Text>> {
  before = copy room
  room.play(who, deed(text))
  shown = Traveler.all.map(reader => {
    told = news(view_of(before, reader), view_of(room, reader))
    told.lines().map(line => "{line}")
  })

  Pair { forward: shown[0], backward: shown[1] }
}

test "a deed is told only to its doer, and the end of a turn to both" {
  var room = room_after(0, [])
  expect play(edit room, :forward, "find flute") == Pair<List<Text>> {
    forward: [
      "You found the flute at the bottom of the linen chest.",
      "> Monday afternoon. What do you do?",
    ],
    backward: [],
  }

  for who in [Traveler.forward, :backward, :backward] { _ = play(edit room, who, "wait") }
  expect play(edit room, :forward, "wait").forward[1] == "(Waiting for Bo.)"
  expect play(edit room, :backward, "wait").forward == [
    "",
    "=== Turn 2 of 7: Tuesday ===",
    "You have the flute.",
    "> Tuesday morning. What do you do?",
  ]
}

test "a player is told of each move of their own, and of nothing if nothing has changed" (
  seed: u64,
) {
  set_time_limit(120s)
  for step in drawn.accepted(drawn.game(seed, drawn.wayward)) {
    before = view_of(step.before, step.who)
    expect news(before, view_of(step.after, step.who)) != ""
    expect news(before, before) == ""
  }
}

test "on Thursday a handover is asked for by name" {
  var room = room_after(3, ["monday morning forward: find flute"])
  expect play(edit room, :backward, "receive flute").forward
    == ["Now you must give: Bo asks for the flute.", "> Thursday morning. What do you do?"]
}

test "on the other days a handover that's owed is only hinted at" {
  (who, day, turns) = each(
    (Traveler.forward, "monday", 6),
    (Traveler.forward, "tuesday", 5),
    (Traveler.forward, "wednesday", 4),
    (Traveler.backward, "friday", 4),
    (Traveler.backward, "saturday", 5),
    (Traveler.backward, "sunday", 6),
  )
  var room = room_after(turns, [
    "{day} morning {who.name}: find flute",
    "{day} afternoon {who.name}: give flute",
  ])
  expect play(edit room, who.partner(), "wait").of(who.partner())[1]
    == `Now you must receive: "I held out something marked with a moon, and you took it."`
}

test "a deja vu only hints at the partner's event" {
  var room = room_after(4, flute_story)
  shown = play(edit room, :forward, "wait")
  expect shown.forward == [
    "Deja vu! You stop yourself just in time.",
    "It would undo what Bo wrote about Sunday evening:",
    `  "I spent a happy hour with something that smelled of lavender."`,
    "The two of you have 2 warnings left.",
    "> Friday morning. What do you do?",
  ]
  expect shown.backward[0] == "Somewhere in the week, Ann has deja vu."
}

test "a deja vu names the player's own event" {
  var room = room_after(1, ["sunday morning backward: find locket"])
  expect play(edit room, :backward, "find locket").backward[1]
    == "It would undo Sunday morning, when you found the locket."
}

test "a deja vu says when too few hours would be left, and the last one says that it's the last" {
  var room = room_after(0, [])
  for line in ["wait", "receive flute", "receive locket", "receive locket"] {
    room.play(:forward, deed(line))
  }

  expect play(edit room, :forward, "receive locket") == Pair<List<Text>> {
    forward: [
      "Deja vu! You stop yourself just in time.",
      "It would leave too few hours to prepare all that's been recorded.",
      "That was the last warning for you both.",
      "> Monday evening. What do you do?",
    ],
    backward: [
      "Somewhere in the week, Ann has deja vu.",
      "That was the last warning for you both.",
      "> Sunday morning. What do you do?",
    ],
  }
}

test "both players are told of a paradox at once" {
  var room = room_after(4, flute_story)
  for _ in 0..3 { _ = play(edit room, :forward, "wait") }
  expect play(edit room, :forward, "wait").of(each(Traveler.all)).has("=== PARADOX ===")
}

// ## Replies

// Plays those events and otherwise waits, to the end of the week. Returns each deed, with the line
// that tells its doer of it.
fn replies_to(edit room: Room, events: [Str]) -> List<(Event, Text)> {
  plan = samples.history_of(events)
  var replies = List<(Event, Text)>()
  while room.game.ending() is none {
    move = samples.next_move(room.game, plan)
    replies.push((move, play(edit room, move.who, samples.line_for(move.deed)).of(move.who)[0]))
  }

  replies
}

// The final story, with its wrapped lines joined.
fn final_story(room: Room) -> Text { look(room, :forward).words().list().join(" ") }

test "a reply says you and your, where the final story says I, my and our" {
  var room = room_after(0, [])
  replies = replies_to(edit room, [
    "saturday morning backward: find camera",
    "saturday afternoon backward: mend camera",
    "sunday evening backward: use camera",
  ])
  for (done, reply, story) in [
    (
      "wednesday evening forward: wait",
      "You thought you heard the gate.",
      "I thought I heard the gate",
    ),
    (
      "tuesday evening backward: wait",
      "You dried your shoes by the stove.",
      "I dried my shoes by the stove",
    ),
    (
      "sunday evening forward: wait",
      "You saw a lamp in your window.",
      "I saw a lamp in our window",
    ),
    (
      "sunday evening backward: use camera",
      "You photographed your two chairs with the camera.",
      "I photographed our two chairs with the camera",
    ),
  ] {
    expect replies.first_where(((move, _)) => move == samples.event(done))?.1 == reply
    expect final_story(room).contains(story)
  }
}

table as_told_to_doer(word: Str) -> Str? {
  "I" or "me" or "we" or "us" => "you"
  "my" or "our"               => "your"
  "mine" or "ours"            => "yours"
  "myself" or "ourselves"     => "yourself"
  else                        => none
}

// Each comma and full stop is an item of its own.
fn words_and_stops(text: Str) -> List<Text> {
  text.replace(",", " ,").replace(".", " .").words().map(word => "{word}")
}

// Between them, these weeks have a wait in each hour of each traveler's, and every other deed.
test "every reply says what its doer's week does, but speaks to them throughout" {
  (keepsake, day) = (each(Keepsake.all), each("monday", "saturday"))
  (thing, mender, other) = (keepsake.name, keepsake.mender.name, keepsake.mender.partner().name)
  var room = room_after(0, [])
  replies = replies_to(edit room, [
    "{day} morning {mender}: find {thing}",
    "{day} afternoon {mender}: mend {thing}",
    "{day} evening {mender}: give {thing}",
    "{day} evening {other}: receive {thing}",
    "{if day == "monday" { "tuesday" } else { "sunday" }} morning {other}: use {thing}",
  ])
  for who in Traveler.all {
    week = chronicle.point_of_view(view_of(room, who), who)
    expect words_and_stops(week).all(word => word is not "you" | "your")

    sentences = week.split('.').map(sentence => words_and_stops(sentence))
    for at, (_, reply) in replies.filter(((move, _)) => move.who == who) {
      told = sentences[at][(sentences[at].find("I") else panic("no subject")) + 1..]
      expect words_and_stops(reply)
        == ["You"] + told.map(word => "{as_told_to_doer(word) else word}") + ["."]
    }
  }
}

test "a reply gives the partner's name as it was typed, even if that's a pronoun" {
  name = each("I", "my", "our")
  var room = Room(Pair { forward: [], backward: [] })
  room.sit(:forward, name, "a")
  room.sit(:backward, "Bo", "b")
  expect play(edit room, :backward, "receive flute").backward[0]
    == "You received the flute from {name}."
}

// ## Coming back

// The number of warnings that a player believes are left, after reading all this.
fn warnings_believed(told: Str) -> Int {
  line = told.lines().last_where(line => line.contains("warning")) else return 3
  line.words().filter_map(word => word.to_int()).first() else 0
}

test "a player who comes back knows what they'd have known by staying" (
  seed: u64,
  reader: Traveler,
) {
  set_time_limit(120s)
  steps = drawn.game(seed, drawn.wayward)
  var by_staying = opening(view_of(steps[0].before, reader))
  for step in drawn.accepted(steps) {
    before = view_of(step.before, reader)
    on_return = opening(before)
    expect on_return.lines().last() == by_staying.lines().last()
    expect warnings_believed(by_staying) == 3 - step.before.game.deja_vus.size
    expect warnings_believed(on_return) == warnings_believed(by_staying)

    by_staying.add(news(before, view_of(step.after, reader)))
  }
}
