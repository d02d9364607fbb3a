// The keepsakes, and what one hour's deeds do to one of them.
import ./calendar { Pair, Traveler }

// A diary gives only a material, a mark or a scent. Each fits two keepsakes, and any two fit one.
pub table Keepsake | mender: Traveler | material: Str | mark: Str | scent: Str {
  harmonica        | :forward         | "brass"       | "swallow" | "cedar"
  flute            | :forward         | "silver"      | "moon"    | "lavender"
  fiddle           | :forward         | "walnut"      | "rose"    | "salt"
  spyglass         | :backward        | "brass"       | "moon"    | "salt"
  locket           | :backward        | "silver"      | "rose"    | "cedar"
  camera           | :backward        | "walnut"      | "swallow" | "lavender"
}

pub type Verb = find | mend | use | give | receive

pub fn Verb.needs_it_in_hand(self) -> Bool { self is :mend | :use | :give }

// What one traveler does with one hour.
pub type Deed = wait | handle(Verb, Keepsake)

pub const all_deeds: List<Deed> =
  Keepsake.all.flat_map(keepsake => Verb.all.map(verb => Deed.handle(verb, keepsake))) + [:wait]

pub fn Deed.verb_for(self, keepsake: Keepsake) -> Verb? {
  if self is :handle(verb, handled) and handled == keepsake { verb } else { none }
}

// If this is half of a handover, returns the half that the partner has to do in the same hour.
pub fn Deed.counterpart(self) -> Deed? {
  match self {
    :handle(:give, keepsake) => :handle(:receive, keepsake)
    :handle(:receive, keepsake) => :handle(:give, keepsake)
    :handle(:find | :mend | :use, _) | :wait => none
  }
}

// Where a keepsake is, and what shape it's in. It's hidden until it's found.
pub type Standing = hidden | broken(Traveler) | whole(Traveler)

pub fn Standing.holder(self) -> Traveler? {
  match self {
    :hidden => none
    :broken(who) | :whole(who) => who
  }
}

// What each traveler does to one keepsake in one hour.
pub type Handling = Pair<Verb?>

// Returns what the hour leaves, or none if it can't go that way.
pub fn Keepsake.outcome(self, before: Standing, handling: Handling) -> Standing? {
  // **The whole table.** An hour can go only these ways, and each of them is allowed.
  claim every after: Standing {
    (result == after)
      == (@is_step(before, handling, :forward, after)
        or @is_step(before, handling, :backward, after))
  }

  // A keepsake comes out of hiding only by being found, and never goes back.
  claim if result is some(after) {
    (after == :hidden)
      == (before == :hidden and handling.forward != :find and handling.backward != :find)
  }

  // Nothing leaves a traveler's hands unless they give it and their partner receives it.
  claim if result is some(after) and before.holder() is some(who) and after.holder() != who {
    handling.of(who) == :give and handling.of(who.partner()) == :receive
  }

  // Only its mender makes a keepsake whole.
  claim if result is some(:whole(_)) and before is not :whole(_) { handling.of(@mender) == :mend }

  match (handling.forward, handling.backward) {
    (none, none) => before
    (some(verb), none) => @handle_alone(before, :forward, verb)
    (none, some(verb)) => @handle_alone(before, :backward, verb)
    (some(:give), some(:receive)) => hand_over(before, :forward)
    (some(:receive), some(:give)) => hand_over(before, :backward)
    (some(_), some(_)) => none
  }
}

// The deeds as README.md gives them, from the side of the one who acts or gives.
spec fn Keepsake.is_step(
  self,
  before: Standing,
  handling: Handling,
  who: Traveler,
  after: Standing,
) -> Bool {
  match (handling.of(who), handling.of(who.partner())) {
    (none, none) => after == before
    (some(:find), none) => before == :hidden and after == :broken(who)
    (some(:mend), none) => who == @mender and before == :broken(who) and after == :whole(who)
    (some(:use), none) => before == :whole(who) and after == :broken(who)
    (some(:give), some(:receive)) => (before == :broken(who) and after == :broken(who.partner()))
      or (before == :whole(who) and after == :whole(who.partner()))
    else => false
  }
}

fn Keepsake.handle_alone(self, before: Standing, who: Traveler, verb: Verb) -> Standing? {
  match verb {
    :find if before == :hidden => :broken(who)
    :mend if before == :broken(who) and who == @mender => :whole(who)
    :use if before == :whole(who) => :broken(who)
    else => none
  }
}

fn hand_over(before: Standing, giver: Traveler) -> Standing? {
  if before.holder() != giver { return none }
  if before is :whole(_) { :whole(giver.partner()) } else { :broken(giver.partner()) }
}

// Deeds that can't be done leave the keepsake as it was.
pub fn Keepsake.after(self, before: Standing, handling: Handling) -> Standing {
  @outcome(before, handling) else before
}
