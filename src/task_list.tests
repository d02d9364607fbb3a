// Reads the list of what a player still has to do, from their screen.
import server/scenarios
import ./drawn
import ./keepsakes { Deed }
import ./model
import ./narration
import ./players { idle, idle_day, play_turn, resume, send, with_game }
import ./rooms { Room }
import ./samples { room_after, view_of }

with scenarios

const heading = "For your own story to hold, you still have to:"

fn tasks_in(screen: Str) -> List<Text> {
  below = screen.cut_text("{heading}\n").1 else return []
  below.lines().filter_map(line => line.strip_prefix("  ")).map(task => "{task}")
}

fn tasks_of(room: Room, who: Traveler) -> List<Text> { tasks_in(samples.look(room, who)) }

fn kinds_listed(events: [Str]) -> List<TaskKind> {
  open_tasks(samples.history_of(events), :backward).map(task => task.kind)
}

test "a task is listed until an earlier deed explains it" {
  story = [
    "sunday morning backward: use locket",
    "friday morning backward: mend locket",
    "thursday morning backward: receive locket",
    "tuesday morning backward: find locket",
    "tuesday evening backward: give locket",
  ]
  expect kinds_listed(story[..1]) == [:get, :mend]
  expect kinds_listed(story[..2]) == [:get]
  expect kinds_listed(story[..3]).is_empty()
  expect kinds_listed(story[..4]) == [:part_with]
  expect kinds_listed(story).is_empty()
}

test "a keepsake that's mended twice in a row has to be used in between" {
  with_game(() => {
    _ = play_turn(bos: "mend locket\nwait\nwait")
    _ = send("bo", "mend locket")
    expect tasks_in(send("bo", "look")) == [
      "find or receive the locket before Saturday morning",
      "use the locket before Sunday morning",
    ]

    _ = send("bo", "use locket")
    expect tasks_in(send("bo", "look")) == ["find or receive the locket before Saturday morning"]
  })
}

test "a keepsake that changes hands between two mends may have been used by the partner" {
  room = room_after(2, [
    "sunday afternoon backward: receive locket",
    "sunday evening backward: mend locket",
    "saturday morning backward: mend locket",
    "saturday afternoon backward: give locket",
  ])
  expect tasks_of(room, :backward) == ["find or receive the locket before Saturday morning"]
}

test "a keepsake that only the partner can mend has to be received before it's used" {
  with_game(() => {
    (_, saturday) = play_turn(bos: "use flute\nwait\nwait")
    for screen in [saturday, send("bo", "look")] {
      expect tasks_in(screen) == ["receive the flute from Ann, mended, before Sunday morning"]
    }

    _ = send("bo", "wait\nwait\nreceive flute")
    expect not send("bo", "look").contains(heading)
    _ = send("ann", idle_day)
    expect not send("bo", "look").contains(heading)
  })
}

test "a keepsake to give, or one that the player can mend, may be found or received" {
  with_game(() => {
    _ = play_turn(bos: "give flute\nuse locket\nwait")
    expect tasks_in(send("bo", "look")) == [
      "find or receive the flute before Sunday morning",
      "find or receive the locket before Sunday afternoon",
      "mend the locket before Sunday afternoon",
    ]
  })
}

test "a keepsake that's received twice has to be given away in between" {
  with_game(() => {
    _ = play_turn(bos: "receive locket\nwait\nwait")
    _ = send("bo", "receive locket")
    screen = send("bo", "look")
    expect screen.contains("\nYou have the locket.\n")
    expect tasks_in(screen) == ["give away the locket before Sunday morning"]

    _ = send("bo", "give locket")
    expect send("bo", "look")
      == "\n=== Turn 2 of 7: Saturday ===\n> Saturday evening. What do you do?\n"
  })
}

// ## While waiting

const flute_task = "{heading}\n  receive the flute from Ann, mended, before Sunday morning\n"

test "a player who has finished the day has their list on look and on resume, unless it's empty" {
  (deed, list) = each(("use flute", flute_task[..]), ("receive flute", ""))
  with_game(() => {
    _ = send("bo", "{deed}\nwait")
    expect send("bo", "wait") == "You left the lamp burning.\n(Waiting for Ann.)\n"

    screen = "\n=== Turn 1 of 7: Sunday ===\n{list}(Waiting for Ann.)\n"
    expect send("bo", "look") == screen
    expect resume("bo again", :backward).ends_with(screen)
  })
}

test "a player who has finished Thursday has their list, and is shown nobody's hands" {
  with_game(() => {
    _ = play_turn("find flute\nmend flute\ngive flute", "use flute\nwait\nwait")
    idle(2, 3)
    for name in ["bo", "ann", "ann", "bo", "bo"] { _ = send(name, "wait") }
    expect send("bo", "look") == "\n=== Turn 4 of 7: Thursday ===\n{flute_task}(Waiting for Ann.)\n"
  })
}

// The model is told nothing of the partner's deeds, or of whose move it is.
fn expect_tasks_as_in_model(room: Room, who: Traveler) {
  expected = model.tasks(room.game.week.events().filter(event => event.who == who))
  view = view_of(room, who)
  for screen in [narration.scene(view), narration.opening(view)] {
    expect tasks_in(screen) == expected
    if room.game.hour_today(who) is none and expected.last() is some(last) {
      expect screen.ends_with("\n  {last}\n(Waiting for {view.partner_name()}.)\n")
    }
  }
}

test "until the game is over, look and resume list all that a player's own deeds call for" (
  seed: u64,
) {
  set_time_limit(120s)
  for step in drawn.accepted(drawn.game(seed, drawn.Habits { straying: 0.1 })) {
    for reader in Traveler.all { expect_tasks_as_in_model(step.before, reader) }
  }
}

// ## Following the list

// Any one of the verbs does it.
data ListedTask { verbs: List<Verb>, deadline: Time }

fn read_task(line: Str) -> ListedTask {
  [.., day, hour] = line.words().list() else panic("no deadline")
  ListedTask {
    verbs: line.words().filter_map(word => Verb.from_name(word)),
    deadline: samples.event("{day.lower_ascii()} {hour} backward: wait").time,
  }
}

// What Bo will have done with a keepsake, by the calendar, if he does just what his list says. He
// takes its first choice or its last, but knows not to look for a thing that he's had before.
fn after_following(room: Room, keepsake: Keepsake, takes_first: Bool) -> List<Verb> {
  listed = tasks_of(room, :backward).map(line => read_task(line))
  var done = List<Verb>()
  for time in 0..calendar.hours_per_week {
    for task in listed.filter(task => task.deadline == time) {
      done.push(task.verbs[if takes_first and done.is_empty() { 0 } else { task.verbs.size - 1 }])
    }

    if room.game.week.verb(time, :backward, keepsake) is some(verb) { done.push(verb) }
  }

  done
}

// Every way for Bo to spend an hour on that keepsake, or to wait, without a deja vu.
fn safe_hours(room: Room, keepsake: Keepsake) -> List<Room> {
  deeds = Verb.all.map(verb => Deed.handle(verb, keepsake)) + [:wait]
  deeds.filter_map(deed => {
    var next = copy room
    next.play(:backward, deed) catch _ { return none }
    while next.game.hour_to_play(:backward) is none { next.play(:forward, :wait) }
    if next.game.deja_vus.is_empty() { next } else { none }
  })
}

// Only the Sunday partner records a deed before those that lead up to it.
test "whatever Bo does with a keepsake for two days, doing what's listed makes his story hold" {
  set_time_limit(120s)
  keepsake = each(Keepsake.locket, Keepsake.flute)
  var reached: List<Room> = [room_after(0, [])]
  for _ in 0..6 {
    reached = reached.flat_map(room => safe_hours(room, keepsake))
    for room in reached { expect_tasks_as_in_model(room, :backward) }

    stories = reached.flat_map(
      room => [true, false].map(takes_first => after_following(room, keepsake, takes_first))
    )
    expect stories.filter(done => not model.could_do_in_order(:backward, keepsake, done)) == []
  }

  expect reached.size > 100
}
