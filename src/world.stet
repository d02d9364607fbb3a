// All the keepsakes at one instant, for playing through a week that hasn't been written.
import ./calendar { Pair, Traveler }
import ./keepsakes { Deed, Keepsake, Standing }

pub type World { standings: [Standing; Keepsake.all.size] }

pub fn World.new() -> World { World { standings: [Standing.hidden; Keepsake.all.size] } }

pub fn World.standing(self, keepsake: Keepsake) -> Standing { @standings[Int(keepsake)] }

// Returns the world an hour later, or none if those deeds can't both be done.
pub fn World.after(self, deeds: Pair<Deed>) -> World? {
  var next = self
  for who in Traveler.all {
    :handle(_, keepsake) = deeds.of(who) else continue
    handling = Pair {
      forward: deeds.forward.verb_for(keepsake),
      backward: deeds.backward.verb_for(keepsake),
    }

    next.standings[Int(keepsake)] = try keepsake.outcome(@standing(keepsake), handling)
  }

  next
}

// Whether a traveler could do this, if their partner were willing.
pub fn World.allows(self, who: Traveler, deed: Deed) -> Bool {
  @after(Pair.from(who, deed, deed.counterpart() else :wait)) is not none
}
