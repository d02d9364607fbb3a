// One game: whose move it is, what a move does, and how it ends.
import bytes { Bytes }
import ./calendar { Day, Instant, Time, Traveler, day_of, hours_per_day, hours_per_week }
import ./foresight
import ./history { Event, History }
import ./keepsakes { Deed, Verb }
import ./paradox
import ./refusal { Refusal }

pub const max_deja_vus = 3

// A second chance. The attempt would have doomed the week, so it wasn't recorded. `endangered` is
// the event that couldn't have happened, or none if there would only have been too few free hours.
pub data DejaVu { attempt: Event, endangered: Event? }

pub type Game { pub readonly week: History, pub readonly deja_vus: List<DejaVu> = [] }
  where deja_vus.size <= max_deja_vus
  // **The record stands.** No move changes an event that's been recorded.
  claim every method { @week.preserves(old @week) }

pub Game is Bytes

pub fn Game.new() -> Game { Game { week: History() } }

pub type Ending = consistent | paradox(Event)

// Returns none while the game goes on.
pub fn Game.ending(self) -> Ending? {
  // A paradox is declared as soon as there is one, and only then.
  claim if any event: Event { paradox.is_impossible(@week, event) } {
    result is some(:paradox(named))
      and paradox.is_impossible(@week, named)
      and paradox.find(@week) == named
  } else {
    result is none or (result == :consistent and @week.is_complete() and @week.is_consistent())
  }

  if paradox.find(@week) is some(event) { return :paradox(event) }
  if @now(:forward) is none and @now(:backward) is none { :consistent } else { none }
}

// ## Turns

pub fn Game.hours_lived(self, who: Traveler) -> Instant {
  claim @has_lived(who, result)
  claim result == hours_per_week or @week.deed(who.time_after(result), who) is none

  for lived in 0..hours_per_week {
    if @week.deed(who.time_after(lived), who) is none { return lived }
  }

  hours_per_week
}

spec fn Game.has_lived(self, who: Traveler, hours: Int) -> Bool {
  every time: Time {
    if who.hours_before(time) < hours { @week.deed(time, who) is not none }
  }
}

// The hour that a traveler has come to, or none if they've lived the whole week.
pub fn Game.now(self, who: Traveler) -> Time? { who.time_after(try Time.of(@hours_lived(who))) }

// A turn is a day each, and neither traveler wakes until both have finished the turn before.
pub fn Game.turns_finished(self) -> Int {
  min(@hours_lived(:forward), @hours_lived(:backward)) / hours_per_day
}

// The day that a traveler lives in this turn.
pub fn Game.today(self, who: Traveler) -> Day {
  require @turns_finished() < calendar.days_per_week

  day_of(who.time_after(@turns_finished() * hours_per_day))
}

// The hour that a traveler has come to, or none if they've finished this turn's day.
pub fn Game.hour_today(self, who: Traveler) -> Time? {
  claim if result is some(time) {
    @week.deed(time, who) is none and @has_lived(who, who.hours_before(time))
  }

  claim if @turns_finished() < calendar.days_per_week {
    (result is none) == every time: Time {
      if day_of(time) == @today(who) { @week.deed(time, who) is not none }
    }
  }

  time = try @now(who)
  if day_of(time) == @today(who) { time } else { none }
}

// The last turn in which anything has been recorded, from 1 to 7, or 0 in a new game.
pub fn Game.last_turn_played(self) -> Int {
  max(@hours_lived(:forward), @hours_lived(:backward)).ceil_div(hours_per_day)
}

// The hour that a traveler may write now, unless the game has ended.
pub fn Game.hour_to_play(self, who: Traveler) -> Time? {
  claim if result is some(time) { @week.deed(time, who) is none }

  time = try @now(who)
  is_awake = @hours_lived(who) / hours_per_day == @turns_finished()
  is_next = calendar.leader(time) == who or @week.deed(time, who.partner()) is not none
  if is_awake and is_next { time } else { none }
}

// **Never stuck.**
pub proof fn someone_can_move(game: Game) {
  claim game.ending() is not none
    or game.hour_to_play(:forward) is not none
    or game.hour_to_play(:backward) is not none
}

// ## Moves

pub fn Game.deja_vus_left(self) -> Int { max_deja_vus - @deja_vus.size }

// The hour that a traveler's move would spend, if they may move at all.
pub fn Game.hour_to_spend(self, who: Traveler) -> Time {
  if @ending() is not none { fail Refusal.game_over }
  @hour_to_play(who) else fail Refusal.partner_to_move
}

pub fn Game.play(edit self, who: Traveler, deed: Deed) {
  claim if fails { identical(self, old self) }

  // **Refused only for cause.** Outside the player's own hour, every deed is refused. In it, one
  // that can be done is accepted, and one that can't is refused, unless it breaks a handover.
  claim if (old self).next_event(who, deed) is some(event) {
    fails
      == (paradox.is_impossible((old @week).with_event(event), event)
        and not breaks_handover(old @week, event))
  } else {
    fails
  }

  // A move writes nothing but the mover's own deed, in the hour that they've come to.
  claim every time: Time, writer: Traveler {
    @week.deed(time, writer) == (old @week).deed(time, writer)
      or (writer == who and (old self).hour_to_play(who) == time and @week.deed(time, who) == deed)
  }

  // **Deja vu comes exactly when it's due,** and is about the deed that was tried. Any other move
  // is recorded, so every game comes to an end. These claims say 3 rather than `max_deja_vus` on
  // purpose, to check that constant.
  claim if succeeds and (old self).next_event(who, deed) is some(event) {
    tried = (old @week).with_event(event)
    if old @deja_vus.size < 3 and not foresight.is_savable(tried) {
      @week == old @week
        and @deja_vus
          == old @deja_vus + [DejaVu { attempt: event, endangered: paradox.find(tried) }]
    } else {
      @week == tried and @deja_vus == old @deja_vus
    }
  }

  // Nobody loses while they have a second chance.
  claim if succeeds and old @deja_vus.size < 3 { @ending() is not some(:paradox(_)) }

  // The harm that must never happen: a pair has a good week in mind, and the game gets in its way.
  claim every plan: History {
    if plan.finishes(old @week)
        and (old self).hour_to_play(who) is some(time)
        and plan.deed(time, who) == deed {
      succeeds and @week.deed(time, who) == deed and @deja_vus == old @deja_vus
    }
  }

  time = @hour_to_spend(who)
  event = Event { time, who, deed }
  var draft = @week
  draft.record(event)
  if refusal_of(draft, event) is some(refusal) { fail refusal }

  if @deja_vus_left() > 0 {
    endangered = paradox.find(draft)
    if endangered is not none or not foresight.can_be_finished(draft) {
      return @deja_vus.push(DejaVu { attempt: event, endangered })
    }
  }

  @week = draft
}

// `play` as a value, so that a room and the store can claim to do just what it does.
pub spec fn Game.after_move(self, who: Traveler, deed: Deed) -> Game fails Refusal {
  var game = self
  game.play(who, deed)
  game
}

// **The hour that I've come to is the hour of my next deed.** Whoever moves, either my deed is
// recorded in that hour and no other, or nothing of mine is and I've still come to it.
pub proof fn next_deed_is_in_hour_today(game: Game, who: Traveler, mover: Traveler, deed: Deed) {
  claim if game.hour_today(who) is some(told) and game.after_move(mover, deed) returns next {
    is_recorded = mover == who and next.week.deed(told, who) == deed
    (is_recorded or next.hour_today(who) == told) and every time: Time {
      time == told or next.week.deed(time, who) == game.week.deed(time, who)
    }
  }

  // Nobody is told that they've finished the day while they have an hour to play.
  claim game.hour_to_play(who) is none or game.hour_today(who) == game.hour_to_play(who)
}

// Each traveler's hours are recorded in the order that they live them, from a new game on.
pub proof fn hours_are_lived_in_order(game: Game, who: Traveler, mover: Traveler, deed: Deed) {
  claim Game().week.is_lived_in_order(who)
  claim if game.week.is_lived_in_order(who) and game.after_move(mover, deed) returns next {
    next.week.is_lived_in_order(who)
  }
}

// What a move would record, or none if the game is over or it isn't that traveler's move.
spec fn Game.next_event(self, who: Traveler, deed: Deed) -> Event? {
  if @ending() is not none { return none }
  Event { time: try @hour_to_play(who), who, deed }
}

// The partner has recorded half of a handover in that hour, and the deed is one that the mover
// knows how to do.
spec fn breaks_handover(week: History, event: Event) -> Bool {
  week.deed(event.time, event.who.partner()) is some(:handle(:give | :receive, _))
    and not (event.deed is :handle(:mend, keepsake) and keepsake.mender != event.who)
}

// A deed that can't be done is refused at no cost. But in an hour when a handover is owed, any
// wrong deed breaks the partner's record, and refusing those would let a player guess for free.
fn refusal_of(draft: History, event: Event) -> Refusal? {
  proved require draft.deed(event.time, event.who) == event.deed
  claim (result is not none)
    == (paradox.is_impossible(draft, event) and not breaks_handover(draft, event))

  :handle(verb, keepsake) = event.deed else return none
  if verb is :mend and keepsake.mender != event.who { return :not_mender }
  if draft.deed(event.time, event.who.partner()) is some(partner_deed) {
    if partner_deed.counterpart() is not none { return none }
    if event.deed.counterpart() is not none { return :hour_spent }
  }

  if paradox.impossible_event(draft, event.time, event.who) is none { none } else { cannot(verb) }
}

table cannot(verb: Verb) -> Refusal {
  :find    => :cannot_find
  :mend    => :cannot_mend
  :use     => :cannot_use
  :give    => :cannot_give
  :receive => :cannot_receive
}
