// All the keepsakes at one instant, for playing through a week that hasn't been written.
import ./calendar { Instant, Pair, Time, Traveler }
import ./history { History }
import ./keepsakes { Deed, Keepsake, Standing }

pub type World { standings: [Standing; Keepsake.all.size] }

pub fn World.new() -> World {
  claim every keepsake: Keepsake { result.standing(keepsake) == :hidden }

  World { standings: [Standing.hidden; Keepsake.all.size] }
}

pub fn World.standing(self, keepsake: Keepsake) -> Standing { @standings[Int(keepsake)] }

// Returns the world an hour later, or none if those deeds can't both be done.
pub fn World.after(self, deeds: Pair<Deed>) -> World? {
  claim if result is some(next) {
    every keepsake: Keepsake { @outcome(keepsake, deeds) == next.standing(keepsake) }
  }

  claim if result is none {
    any keepsake: Keepsake { @outcome(keepsake, deeds) is none }
  }

  var next = self
  for who in Traveler.all {
    :handle(_, keepsake) = deeds.of(who) else continue
    handling = Pair {
      forward: deeds.forward.verb_for(keepsake),
      backward: deeds.backward.verb_for(keepsake),
    }

    next.standings[Int(keepsake)] = try keepsake.outcome(@standing(keepsake), handling)
  }

  next
}

pub spec fn World.outcome(self, keepsake: Keepsake, deeds: Pair<Deed>) -> Standing? {
  keepsake.outcome(@standing(keepsake), Pair {
    forward: deeds.forward.verb_for(keepsake),
    backward: deeds.backward.verb_for(keepsake),
  })
}

// Whether a traveler could do this, if their partner were willing.
pub fn World.allows(self, who: Traveler, deed: Deed) -> Bool {
  @after(Pair.from(who, deed, deed.counterpart() else :wait)) is not none
}

// ## Playing a week through

// The week is written up to that instant, all of that takes place, and it leaves this world.
pub spec fn World.is_reached_by(self, week: History, at: Instant) -> Bool {
  is_written = every time in 0..at, who: Traveler { week.deed(time, who) is not none }
  is_written and every keepsake: Keepsake {
    week.is_sound(keepsake, at) and week.replay(keepsake, at) == @standing(keepsake)
  }
}

// Writing an hour's deeds in a history does to the keepsakes just what `World.after` says.
pub proof fn keeps_step(now: World, week: History, time: Time, deeds: Pair<Deed>) {
  require now.is_reached_by(week, time)
  claim if now.after(deeds) is some(next) {
    next.is_reached_by(week.with_hour(time, deeds), time + 1)
  }

  later = week.with_hour(time, deeds)
  if now.after(deeds) is some(next) {
    prove every keepsake: Keepsake {
      later.is_sound(keepsake, time + 1)
        and later.replay(keepsake, time + 1) == next.standing(keepsake)
    } by {
      history.the_past_stands(week, time, deeds, keepsake)
    }
  }
}

// A deed that isn't allowed is never worth pairing with another.
pub proof fn allows_both(now: World, deeds: Pair<Deed>) {
  claim if now.after(deeds) is not none {
    now.allows(:forward, deeds.forward) and now.allows(:backward, deeds.backward)
  }
}
