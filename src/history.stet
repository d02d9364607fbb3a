// The record of one week. It's written out of order, but each traveler's hour is written only once.
import bytes { Bytes }
import ./calendar { Instant, Pair, Time, Traveler, hours_per_week }
import ./keepsakes { Deed, Handling, Keepsake, Standing, Verb }

pub data Event { time: Time, who: Traveler, deed: Deed }

pub type History { hours: [Pair<Deed?>; hours_per_week] }
  claim every method { @preserves(old self) }

pub History is Bytes

pub fn History.new() -> History {
  History { hours: [Pair<Deed?> { forward: none, backward: none }; hours_per_week] }
}

// Returns none if that hour is still unwritten.
pub fn History.deed(self, time: Time, who: Traveler) -> Deed? { @hours[time].of(who) }

pub fn History.event(self, time: Time, who: Traveler) -> Event? {
  Event { time, who, deed: try @deed(time, who) }
}

// All that's recorded, in the order of the calendar.
pub fn History.events(self) -> List<Event> {
  claim every event: Event {
    result.has(event) == (@deed(event.time, event.who) == event.deed)
  }

  var events = List<Event>()
  for time in 0..hours_per_week {
    invariant every event: Event {
      events.has(event) == (event.time < time and @deed(event.time, event.who) == event.deed)
    }

    for who in Traveler.all {
      if @event(time, who) is some(event) { events.push(event) }
    }
  }

  events
}

pub fn History.record(edit self, event: Event) {
  require @deed(event.time, event.who) is none
  claim @deed(event.time, event.who) == event.deed
  claim self == (old self).with_event(event)

  @hours[event.time].of(event.who) = event.deed
}

// Whether everything that `earlier` records is recorded here too, unchanged.
pub fn History.preserves(self, earlier: History) -> Bool {
  every time in 0..hours_per_week {
    Traveler.all.all(
      who => earlier.deed(time, who) is none or @deed(time, who) == earlier.deed(time, who)
    )
  }
}

pub spec fn History.is_complete(self) -> Bool {
  every time: Time, who: Traveler { @deed(time, who) is not none }
}

// The traveler has recorded each hour that they've lived, and no other.
pub spec fn History.is_lived_in_order(self, who: Traveler) -> Bool {
  every time: Time, later: Time {
    if who.hours_before(time) < who.hours_before(later) and @deed(later, who) is not none {
      @deed(time, who) is not none
    }
  }
}

// ## A keepsake's history

pub fn History.verb(self, time: Time, who: Traveler, keepsake: Keepsake) -> Verb? {
  (try @deed(time, who)).verb_for(keepsake)
}

pub fn History.handling(self, time: Time, keepsake: Keepsake) -> Handling {
  Pair { forward: @verb(time, :forward, keepsake), backward: @verb(time, :backward, keepsake) }
}

pub spec fn History.replay(self, keepsake: Keepsake, until: Instant) -> Standing {
  if until == 0 { return :hidden }
  keepsake.after(@replay(keepsake, until - 1), @handling(until - 1, keepsake))
}

// Where a keepsake is at that instant, if nothing is done in the unwritten hours.
pub fn History.standing(self, keepsake: Keepsake, at: Instant) -> Standing {
  claim result == @replay(keepsake, at)

  var standing = Standing.hidden
  for time in 0..at {
    invariant standing == @replay(keepsake, time)

    standing = keepsake.after(standing, @handling(time, keepsake))
  }

  standing
}

// Whether an event takes place when the week is played through from Monday morning.
pub spec fn History.happens(self, event: Event) -> Bool {
  :handle(_, keepsake) = event.deed else return true
  keepsake.outcome(@replay(keepsake, event.time), @handling(event.time, keepsake)) is not none
}

// Whether all that's done to a keepsake before that instant takes place.
pub spec fn History.is_sound(self, keepsake: Keepsake, until: Instant) -> Bool {
  every time in 0..until {
    keepsake.outcome(@replay(keepsake, time), @handling(time, keepsake)) is not none
  }
}

pub spec fn History.is_consistent(self) -> Bool {
  every time: Time, who: Traveler {
    if @deed(time, who) is some(deed) { @happens(Event { time, who, deed }) }
  }
}

// Whether this is a way for that week to end without a paradox.
pub spec fn History.finishes(self, week: History) -> Bool {
  @preserves(week) and @is_complete() and @is_consistent()
}

// ## Imagined weeks, for proofs that something could still happen

pub spec fn History.with_event(self, event: Event) -> History {
  claim every time: Time, who: Traveler {
    if time == event.time and who == event.who {
      result.deed(time, who) == event.deed
    } else {
      result.deed(time, who) == @deed(time, who)
    }
  }

  var hours = @hours
  hours[event.time] =
    Pair<Deed?>.from(event.who, event.deed, @deed(event.time, event.who.partner()))
  History { hours }
}

pub spec fn History.with_hour(self, time: Time, deeds: Pair<Deed>) -> History {
  claim every at: Time, who: Traveler {
    if at == time {
      result.deed(at, who) == deeds.of(who)
    } else {
      result.deed(at, who) == @deed(at, who)
    }
  }

  var hours = @hours
  hours[time] = Pair { forward: deeds.forward, backward: deeds.backward }
  History { hours }
}

// Nothing that's done in an hour changes what came before it in the calendar.
pub proof fn the_past_stands(week: History, time: Time, deeds: Pair<Deed>, keepsake: Keepsake) {
  claim every at in 0..=time {
    week.with_hour(time, deeds).replay(keepsake, at) == week.replay(keepsake, at)
  }

  claim week.with_hour(time, deeds).is_sound(keepsake, time) == week.is_sound(keepsake, time)
}

// ## One traveler's account

pub spec fn History.says_carried(self, who: Traveler, keepsake: Keepsake, at: Instant) -> Bool {
  if at == 0 { return false }
  verb = @verb(at - 1, who, keepsake) else return @says_carried(who, keepsake, at - 1)
  verb is not :give
}

// Whether a traveler has a keepsake at that instant, going by their own deeds alone.
pub fn History.carries(self, who: Traveler, keepsake: Keepsake, at: Instant) -> Bool {
  claim result == @says_carried(who, keepsake, at)

  var is_carried = false
  for time in 0..at {
    if @verb(time, who, keepsake) is some(verb) { is_carried = verb is not :give }
  }

  is_carried
}

// **One place.** The two travelers never both have a keepsake by their own accounts, and each
// account agrees with the keepsake's history.
pub proof fn is_in_one_place(history: History, keepsake: Keepsake, at: Instant) {
  require history.is_consistent()
  claim not (history.says_carried(:forward, keepsake, at)
    and history.says_carried(:backward, keepsake, at))
  claim every who: Traveler {
    history.says_carried(who, keepsake, at) == (history.replay(keepsake, at).holder() == who)
  }

  if at > 0 { is_in_one_place(history, keepsake, at - 1) }
}
