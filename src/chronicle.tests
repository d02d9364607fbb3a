import ./drawn
import ./model
import ./samples { flute_story, room_after, view_of }
import ./wishes

fn told_to(room: rooms.Room, who: Traveler) -> Text {
  tell(view_of(room, who), room.game.ending() else panic("the game isn't over"))
}

test "each point of view runs in the order that it was lived" {
  view = view_of(room_after(2, flute_story), :backward)
  expect point_of_view(view, :backward).lines() == [
    "",
    "=== The week as Bo lived it ===",
    "Sunday     I lay listening to the bells. Later I walked the length of the",
    "           beach. That evening I played a half-remembered lullaby on the",
    "           flute.",
    "Saturday   I chased the washing down the lane. Later I leaned into the wind.",
    "           That evening I waited out the storm.",
  ]
}

test "a consistent week is told from both sides, with its keepsakes and wishes" {
  text = told_to(room_after(7, flute_story), each(Traveler.all))
  expect text.contains("as Ann lived it ===\nMonday")
    and text.contains("as Bo lived it ===\nSunday")
  expect text.contains("""
    The flute ended the week with Bo, broken:
      Friday morning       Ann found the flute.
      Friday afternoon     Ann mended the flute.
      Friday evening       Ann gave Bo the flute.
      Sunday evening       Bo used the flute.
    The fiddle was never touched.
    """)
  expect text.contains("[x] Bo wished to use the flute on Sunday.")
  expect text.contains("[ ] Ann wished to use the locket on Wednesday.")
  expect text.contains("2 of 6 wishes came true.") and not text.contains("PARADOX")
}

// Once Ann has idled on Friday morning, she can still find and give the flute, but not mend it.
test "a paradox names its event" {
  var room = room_after(4, flute_story)
  while room.game.ending() is none { room.play(:forward, :wait) }

  text = told_to(room, each(Traveler.all))
  expect text.contains("can't happen:\n  On Sunday evening, Bo used the flute.\n")
  expect not text.contains("ONE HISTORY")
}

test "after a paradox, keepsakes are told as they were recorded, and wishes have no boxes" {
  var room = room_after(0, [])
  room.play(:backward, samples.deed("find flute"))
  for _ in 0..4 { room.play(:forward, samples.deed("find flute")) }

  expect told_to(room, :forward).cut_text("=== The keepsakes ===\n").1 == """
    The harmonica was never touched.
    The flute, as it was recorded:
      Monday morning       Ann found the flute.
      Sunday morning       Bo found the flute.
    The fiddle was never touched.
    The spyglass was never touched.
    The locket was never touched.
    The camera was never touched.

    === What you wished for ===
      Ann wished to use the locket on Wednesday.
      Ann wished to give Bo the flute, mended, on Friday.
      Ann wished to have the camera, mended, when Sunday ends.
      Bo wished to use the flute on Sunday.
      Bo wished to give Ann the spyglass, mended, on Saturday.
      Bo wished to have the fiddle, mended, when Sunday ends.

    === PARADOX ===
    This is recorded, and now it can't happen:
      On Sunday morning, Bo found the flute.
    The week comes apart, and no wish comes true.

    """
}

test "a week of waits grants no wish" {
  expect told_to(room_after(7, []), each(Traveler.all))
    .ends_with("\n0 of 6 wishes came true. You passed each other like strangers.\n")
}

test "the story's last sentence goes by the score" {
  (score, sentence) = each(
    (1, "It was a careful week, but it was yours."),
    (2, "It was a careful week, but it was yours."),
    (3, "You'll both remember it, from different ends."),
    (4, "You'll both remember it, from different ends."),
    (5, "You very nearly had it all."),
    (6, "It's perfect, whichever way it's read."),
  )

  // Monday is too short to use a keepsake that only the partner can mend.
  deal = wishes.deal(1)
  var dealt = deal.wishes
  for at in score..6 {
    dealt.of(Traveler.all[at / 3])[at % 3] = :use([Keepsake.locket, :flute][at / 3], :monday)
  }

  room = drawn.final_room(drawn.play_out(samples.seated(dealt), deal.solution, 1, drawn.careful))
  expect told_to(room, :forward).ends_with("\n{score} of 6 wishes came true. {sentence}\n")
}

expect point_of_view(view_of(room_after(0, []), :forward), :forward)
  == "\nAnn has recorded nothing.\n"

// ## Reading the story back

fn name_of(who: Traveler) -> Str {
  if who is :forward { "Ann" } else { "Bo" }
}

// The text from a heading to the next one.
fn section(story: Str, heading: Str) -> Text {
  (story.cut_text("=== {heading} ===\n").1 else panic("no such heading")).cut_text("===").0
}

// The words in small letters, with no punctuation or 's.
fn bare_words(text: Str) -> List<Text> {
  text.lower_ascii()
    .replace("'s", "")
    .replace(",", "")
    .replace(".", "")
    .words()
    .map(word => "{word}")
}

fn keepsakes_in(text: Str) -> List<Keepsake> {
  bare_words(text).filter_map(word => Keepsake.from_name(word))
}

// Reads a line such as "Friday evening  Ann gave Bo the flute."
fn read_event(line: Str) -> Event {
  [day, hour, name, done, ..] = bare_words(line) else panic("not an event")
  who = if name == "ann" { "forward" } else { "backward" }
  verb = match done {
    "found" => "find"
    "mended" => "mend"
    "used" => "use"
    "gave" => "give"
    "received" => "receive"
    else => panic("not a deed")
  }

  samples.event("{day} {hour} {who}: {verb} {keepsakes_in(line)[0].name}")
}

fn expect_point_of_view(story: Str, events: [Event], who: Traveler) {
  own = events.filter(event => event.who == who)
  if own.is_empty() {
    expect story.contains("{name_of(who)} has recorded nothing.")
    return
  }

  lived = if who is :forward { own } else { own.sorted_by(event => -(event.time / 3)) }
  var days = lived.map(event => Day.all[event.time / 3])
  days.dedup()

  told = section(story, "The week as {name_of(who)} lived it")
  expect bare_words(told).filter_map(word => Day.from_name(word)) == days
  expect told.count(".") == lived.size
  expect keepsakes_in(told)
    == lived.filter_map(event => if event.deed is :handle(_, thing) { thing } else { none })
}

// A handover is told once, by its giver, unless only the receiver recorded it.
fn expect_keepsake_histories(story: Str, events: [Event]) {
  told = section(story, "The keepsakes")
  expected = Keepsake.all.flat_map(thing => events.filter(event => {
    gift = Event { time: event.time, who: event.who.partner(), deed: :handle(:give, thing) }
    event.deed is :handle(verb, handled)
      and handled == thing
      and not (verb is :receive and events.has(gift))
  }))

  expect told.lines().filter(line => line.starts_with("  ")).map(line => read_event(line))
    == expected
}

fn expect_fates_and_score(story: Str, events: [Event], dealt: calendar.Pair<List<Wish>>) {
  var score = 0
  for who in Traveler.all {
    for thing in Keepsake.all {
      shape = if model.comes_true(events, who, :keep(thing)) { "mended" } else { "broken" }
      expect story.contains("The {thing.name} ended the week with {name_of(who)}, {shape}:")
        == model.has(events, who, thing, 21)
    }

    for wish in dealt.of(who) {
      is_granted = model.comes_true(events, who, wish)
      if is_granted { score += 1 }
      words = wording.wish(wish, name_of(who.partner()))
      expect story.contains("[{if is_granted { "x" } else { " " }}] {name_of(who)} wished {words}.")
    }
  }

  expect story.contains("\n{score} of 6 wishes came true.")
}

test "however a game ends, its story reads back as what was recorded" {
  set_time_limit(120s)
  var paradoxes = 0
  for seed in 0..90 {
    dealt = wishes.deal(u64(seed)).wishes
    plan = wishes.deal(u64(seed / 2)).solution
    habits = if seed % 3 == 0 { drawn.careful } else { drawn.wayward }
    room = drawn.final_room(drawn.play_out(samples.seated(dealt), plan, u64(seed), habits))

    (story, events) = (told_to(room, Traveler.all[seed % 2]), room.game.week.events())
    for who in Traveler.all { expect_point_of_view(story, events, who) }
    expect_keepsake_histories(story, events)
    if room.game.ending() is some(:paradox(event)) {
      paradoxes += 1
      named = section(story, "PARADOX")
      expect read_event(named.lines()[1].trim_prefix("  On ")) == event
    } else {
      expect_fates_and_score(story, events, dealt)
    }
  }

  expect 30 <= paradoxes <= 60
}
