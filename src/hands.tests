// Reads who has what, from a player's screen.
import random
import server/scenarios { power_loss, start }
import ./calendar { Traveler, day_of }
import ./keepsakes { Deed, all_deeds }
import ./model
import ./players { receive, send, start_game, with_server, without_wishes }
import ./rooms { Room }
import ./samples { deed, look, room_after }

// The lines of a screen that say who has what.
fn hands_shown(room: Room, reader: Traveler) -> List<Text> {
  screen = look(room, reader)
  told = screen.lines().filter(line => line.contains(" shows you ") or line.starts_with("You have"))
  told.map(line => "{line}")
}

test "keepsakes in hand are listed in the order of the table, whichever was found first" {
  room = room_after(1, [
    "monday morning forward: find fiddle",
    "monday afternoon forward: find harmonica",
    "monday evening forward: find flute",
  ])
  expect hands_shown(room, :forward) == ["You have the harmonica, the flute and the fiddle."]
}

// ## Thursday

const gift: List<Str> = [
  "monday morning forward: find flute",
  "monday afternoon forward: mend flute",
  "monday evening forward: give flute",
]

test "on Thursday each sees what the other has and needs" {
  room = room_after(3, [
    "monday morning forward: find flute",
    "monday evening forward: find locket",
    "sunday morning backward: use flute",
  ])
  expect look(room, :forward).lines()[3..] == [
    "Bo shows you two empty hands, and is looking for the flute.",
    "You have the flute and the locket.",
    "(Waiting for Bo.)",
  ]
  expect look(room, :backward).lines()[3..] == [
    "Ann shows you the flute and the locket.",
    "For your own story to hold, you still have to:",
    "  receive the flute from Ann, mended, before Sunday morning",
    "> Thursday morning. What do you do?",
  ]
}

test "a keepsake that's been received has left the giver's hands" {
  var room = room_after(3, ["monday morning forward: find flute"])
  room.play(:backward, deed("receive flute"))
  expect hands_shown(room, :backward) == ["Ann shows you two empty hands.", "You have the flute."]
  expect hands_shown(room, :forward) == ["Bo shows you two empty hands.", "You have the flute."]
}

test "a keepsake that's found and handed over on Thursday is in one place" {
  var room = room_after(3, [])
  room.play(:backward, deed("find locket"))
  room.play(:forward, :wait)
  room.play(:forward, deed("receive locket"))
  expect hands_shown(room, :forward) == ["Bo shows you two empty hands.", "You have the locket."]
}

test "a gift is in the hands of a partner who has yet to record receiving it" {
  room = room_after(3, gift + ["sunday morning backward: use flute"])
  expect hands_shown(room, :forward) == ["Bo shows you the flute."]
  expect hands_shown(room, :backward) == ["Ann shows you two empty hands.", "You have the flute."]
  expect look(room, :backward)
    .contains("\n  receive the flute from Ann, mended, before Sunday morning\n")
}

test "a gift that's handed back on Thursday moves as each reader passes that hour" {
  var room = room_after(3, gift)
  room.play(:backward, deed("give flute"))
  expect hands_shown(room, :forward) == ["Bo shows you the flute."]
  expect look(room, :forward).contains("\nNow you must receive: Bo holds out the flute.\n")
  expect hands_shown(room, :backward) == ["Ann shows you the flute."]

  room.play(:forward, deed("receive flute"))
  expect hands_shown(room, :forward) == ["Bo shows you two empty hands.", "You have the flute."]
}

test "a gift that was taken back before Thursday is with its giver" {
  room = room_after(3, gift + ["wednesday evening forward: receive flute"])
  expect hands_shown(room, :forward) == ["Bo shows you two empty hands.", "You have the flute."]
  expect hands_shown(room, :backward) == ["Ann shows you the flute."]
}

test "a partner has the keepsake that they're using in the hour that begins" {
  var room = room_after(3, ["sunday morning backward: mend locket"])
  expect hands_shown(room, :forward)
    == ["Bo shows you two empty hands, and is looking for the locket."]
  room.play(:backward, deed("use locket"))
  expect hands_shown(room, :forward) == ["Bo shows you the locket."]
}

test "being asked for a keepsake doesn't put it in a partner's hands" {
  var room = room_after(3, [])
  room.play(:backward, :wait)
  room.play(:forward, :wait)
  room.play(:forward, deed("receive locket"))
  expect hands_shown(room, :backward) == ["Ann shows you two empty hands."]
  expect hands_shown(room, :forward) == ["Bo shows you two empty hands.", "You have the locket."]
}

test "a partner who has finished Thursday is shown no hands" {
  var room = room_after(3, gift)
  for who in [Traveler.backward, :forward, :forward, :backward, :backward] { room.play(who, :wait) }
  expect look(room, :backward) == "\n=== Turn 4 of 7: Thursday ===\n(Waiting for Ann.)\n"
  expect hands_shown(room, :forward) == ["Bo shows you the flute."]
}

test "after Thursday a gift is only hinted at again" {
  expect hands_shown(room_after(4, gift), :backward).is_empty()
  expect look(room_after(6, gift), :backward)
    .contains(`evening    "I held out something that smelled of lavender, and you took it."`)
}

fn named_in(text: Str) -> List<Keepsake> {
  Keepsake.all.filter(keepsake => text.contains(keepsake.name))
}

fn rest_of_sentence(text: Str, words: Str) -> Text? { (try text.cut_text(words).1).cut('.').0 }

// Reads a screen back. A long sentence may be wrapped over several lines.
fn expect_hands_as_in_model(room: Room, reader: Traveler, now: Time) {
  screen = look(room, reader).replace("\n", " ")
  own = rest_of_sentence(screen, "You have ") else ""
  partners = rest_of_sentence(screen, " shows you ") else panic("no hands are shown")
  (shown, sought) = partners.cut_text("looking for")

  (events, partner) = (room.game.week.events(), reader.partner())
  expect named_in(own).all(keepsake => not named_in(shown).has(keepsake))
  expect named_in(own) == Keepsake.all.filter(thing => model.has(events, reader, thing, now))
  expect named_in(shown) == Keepsake.all.filter(thing => model.has(events, partner, thing, now))
  expect named_in(sought else "")
    == Keepsake.all.filter(thing => model.is_looking_for(events, partner, thing, now))
}

test "however Thursday is reached and played, both screens show what the model says" (seed: u64) {
  set_time_limit(120s)
  var rng = random.new(seed), room = room_after(0, [])

  // With few keepsakes in play, the partners often handle the same one.
  among = List.filled_by(1 + rng.below(6), _ => Keepsake.all[rng.below(Keepsake.all.size)])
  deeds = all_deeds.filter(
    choice => choice is :wait or among.any(thing => choice.verb_for(thing) is not none)
  )
  while room.game.turns_finished() < 4 {
    who = Traveler.all[rng.below(2)]
    if room.game.hour_to_play(who) is none { continue }
    room = after_any_safe_move(edit rng, room, who, deeds) else return

    for reader in Traveler.all {
      now = room.game.now(reader) else panic("the week isn't over")
      if room.game.turns_finished() == 3 and day_of(now) is :thursday {
        expect_hands_as_in_model(room, reader, now)
      }
    }
  }
}

// Returns none if each of the deeds is refused or causes a paradox.
fn after_any_safe_move(
  edit rng: random.Rng,
  room: Room,
  who: Traveler,
  take deeds: List<Deed>,
) -> Room? {
  rng.shuffle(edit deeds)
  for choice in deeds {
    var draft = copy room
    draft.play(who, choice) catch _ { continue }
    if draft.game.ending() is none { return draft }
  }

  none
}

test "Thursday shows where a gift is as it opens, on look, and after a restart" with scenarios {
  with_server(() => {
    (ann_key, bo_key) = start_game()
    for line in ["find flute", "mend flute", "give flute"] { _ = send("ann", line) }
    for line in ["use flute", "wait", "wait"] { _ = send("bo", line) }
    for _ in 0..5 {
      for name in ["ann", "bo"] { _ = send(name, "wait") }
    }

    heading = "\n=== Turn 4 of 7: Thursday ===\n"
      + "This is the one day that you live together. You take turns to lead an hour.\n"
    for_ann = "{heading}Bo shows you the flute.\n(Waiting for Bo.)\n"
    for_bo = "{heading}Ann shows you two empty hands.\nYou have the flute.\n"
      + "For your own story to hold, you still have to:\n"
      + "  receive the flute from Ann, mended, before Sunday morning\n"
      + "> Thursday morning. What do you do?\n"

    _ = send("ann", "wait")
    expect without_wishes(send("bo", "wait")).ends_with(for_bo)
    expect without_wishes(receive("ann")) == for_ann
    expect without_wishes(send("ann", "look")) == for_ann
    expect without_wishes(send("bo", "look")) == for_bo

    power_loss()
    start([])
    expect without_wishes(send("ann again", "resume {ann_key}")).ends_with(for_ann)
    expect without_wishes(send("bo again", "resume {bo_key}")).ends_with(for_bo)
  })
}
