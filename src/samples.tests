// Helpers for writing out weeks in tests.
import random
import ./calendar { Day, Hour, Pair, Traveler }
import ./game { Game }
import ./history { Event, History }
import ./keepsakes { Deed, Keepsake, Verb }
import ./narration
import ./paradox
import ./rooms { Room, View }
import ./wishes { Wish }

// Reads a deed such as "find flute" or "wait".
pub fn deed(text: Str) -> Deed {
  match text.words().list() {
    ["wait"] => :wait
    [verb, keepsake] => :handle(
      Verb.from_name(verb) else panic("not a verb"),
      Keepsake.from_name(keepsake) else panic("not a keepsake"),
    )
    else => panic("not a deed")
  }
}

// What a player types to do a deed.
pub fn line_for(done: Deed) -> Text {
  if done is :handle(verb, keepsake) { "{verb.name} {keepsake.name}" } else { "wait" }
}

// Reads an event such as "monday morning forward: find flute".
pub fn event(text: Str) -> Event {
  (heading, rest) = text.cut(':')
  [day, hour, who] = heading.words().list() else panic("not an event")
  Event {
    time: calendar.time_of(
      Day.from_name(day) else panic("not a day"),
      Hour.from_name(hour) else panic("not an hour"),
    ),
    who: Traveler.from_name(who) else panic("not a traveler"),
    deed: deed(rest else panic("no deed")),
  }
}

pub fn history_of(events: [Str]) -> History {
  var week = History()
  for text in events { week.record(event(text)) }

  week
}

// Plays a traveler's next deeds, such as "find flute, wait".
pub fn live(edit played: Game, who: Traveler, deeds: Str) {
  for text in deeds.split(',') { played.play(who, deed(text)) }
}

// Plays on to the end of a turn, doing the deeds in `plan` and otherwise waiting.
pub fn follow(edit played: Game, plan: History, turns: Int) {
  while played.turns_finished() < turns {
    move = next_move(played, plan)
    played.play(move.who, move.deed)
  }
}

pub fn next_move(played: Game, plan: History) -> Event {
  who: Traveler = if played.hour_to_play(:forward) is none { :backward } else { :forward }
  time = played.hour_to_play(who) else panic("nobody can move")
  Event { time, who, deed: plan.deed(time, who) else :wait }
}

pub fn game_after(turns: Int, events: [Str]) -> Game {
  var played = Game()
  follow(edit played, history_of(events), turns)
  played
}

// The flute is played on Sunday before anyone has found it.
pub const flute_story: [Str] = [
  "sunday evening backward: use flute",
  "friday evening backward: receive flute",
  "friday morning forward: find flute",
  "friday afternoon forward: mend flute",
  "friday evening forward: give flute",
]

// A half-written week with just these keepsakes in it. Most events that would be a paradox are left
// out, so that the week is close to the limit of what's possible, on one side or the other.
pub fn scribble(seed: Int, among: [Keepsake]) -> History {
  var rng = random.new(seed), week = History()
  for _ in 0..rng.below(30) {
    (time, who) = (rng.below(calendar.hours_per_week), Traveler.all[rng.below(2)])
    if week.deed(time, who) is not none { continue }

    busy = Deed.handle(Verb.all[rng.below(Verb.all.size)], among[rng.below(among.size)])
    var draft = week
    draft.record(Event { time, who, deed: if rng.chance(0.3) { :wait } else { busy } })
    if paradox.find(draft) is none or rng.chance(0.1) { week = draft }
  }

  week
}

// Ann goes forward and Bo goes backward.
pub fn seated(take dealt: Pair<List<Wish>>) -> Room {
  var room = Room(dealt)
  room.sit(:forward, "Ann", "ann's key")
  room.sit(:backward, "Bo", "bo's key")
  room
}

// The flute's story grants each of them one wish.
pub fn room_after(turns: Int, events: [Str]) -> Room {
  var room = seated(Pair {
    forward: [:use(:locket, :wednesday), :give(:flute, :friday), :keep(:camera)],
    backward: [:use(:flute, :sunday), :give(:spyglass, :saturday), :keep(:fiddle)],
  })

  play_on(edit room, events, turns)
  room
}

// Plays on to the end of a turn, doing those events and otherwise waiting.
pub fn play_on(edit room: Room, events: [Str], turns: Int) {
  plan = history_of(events)
  while room.game.turns_finished() < turns {
    move = next_move(room.game, plan)
    room.play(move.who, move.deed)
  }
}

pub fn view_of(room: Room, who: Traveler) -> View { room.view(who) else panic("a seat is empty") }

pub fn look(room: Room, reader: Traveler) -> Text { narration.scene(view_of(room, reader)) }
