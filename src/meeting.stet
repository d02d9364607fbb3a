// What the partners see of each other on Thursday, the one day that they live together.
import ./calendar { Day, Pair, Time, Traveler, day_of, hours_per_week }
import ./game { Game }
import ./history { History }
import ./keepsakes { Keepsake }

// One moment: the start of the hour that the reader has come to.
pub data Meeting {
  now: Time,
  hands: Pair<List<Keepsake>>,
  sought: List<Keepsake>,  // what the reader's partner is looking for
}

// Returns none unless the reader is living Thursday.
pub fn seen_by(game: Game, reader: Traveler) -> Meeting? {
  // Thursday follows 3 turns, and ends once 12 hours are lived. These are written out on purpose,
  // to check the calendar's arithmetic.
  claim (result is not none) == (game.turns_finished() == 3 and game.hours_lived(reader) < 12)
  claim if result is some(seen) { game.now(reader) == seen.now }

  // **Never in both partners' hands.**
  claim if result is some(seen) {
    every keepsake in seen.hands.forward { not seen.hands.backward.has(keepsake) }
  }

  // **Never in the wrong hands.**
  claim every who: Traveler, keepsake: Keepsake {
    if result is some(seen) and seen.hands.of(who).has(keepsake) {
      surely_has(game.week, who, keepsake, seen.now)
    }
  }

  // **Never lost from sight,** once either partner has recorded an earlier deed with it.
  claim every keepsake: Keepsake {
    if result is some(seen) and was_handled(game.week, keepsake, seen.now) {
      seen.hands.forward.has(keepsake) or seen.hands.backward.has(keepsake)
    }
  }

  now = try game.now(reader)
  if day_of(now) is not :thursday or game.turns_finished() != Int(Day.thursday) { return none }

  week = game.week

  // The Monday partner has written up to Wednesday, and the reader has written Thursday so far.
  prove is_half_written(week, now)

  Meeting {
    now,
    hands: Pair { forward: held(week, :forward, now), backward: held(week, :backward, now) },
    sought: Keepsake.all.filter(keepsake => is_looking_for(week, reader.partner(), keepsake, now)),
  }
}

// However the week is finished without a paradox, the traveler has the keepsake at that moment.
spec fn surely_has(week: History, who: Traveler, keepsake: Keepsake, now: Time) -> Bool {
  every finished: History {
    if finished.preserves(week) and finished.is_consistent() {
      finished.replay(keepsake, now).holder() == who
    }
  }
}

spec fn was_handled(week: History, keepsake: Keepsake, now: Time) -> Bool {
  any time in 0..now, who: Traveler { week.verb(time, who, keepsake) is not none }
}

// At least one partner has written each earlier hour.
spec fn is_half_written(week: History, now: Time) -> Bool {
  every time in 0..now {
    week.deed(time, :forward) is not none or week.deed(time, :backward) is not none
  }
}

fn held(week: History, who: Traveler, now: Time) -> List<Keepsake> {
  claim every keepsake: Keepsake { result.has(keepsake) == (holder(week, keepsake, now) == who) }

  Keepsake.all.filter(keepsake => holder(week, keepsake, now) == who)
}

// Who has a keepsake as that hour begins, going by all that either partner has recorded.
fn holder(week: History, keepsake: Keepsake, now: Time) -> Traveler? {
  claim if was_handled(week, keepsake, now) { result is not none }
  claim if result is some(who) and is_half_written(week, now) {
    surely_has(week, who, keepsake, now)
  }

  for who in Traveler.all {
    if week.verb(now, who, keepsake) is some(verb) and verb.needs_it_in_hand() { return who }
  }

  last_holder(week, keepsake, now)
}

// Whom the last deed before that hour left a keepsake with. Half a handover counts as the whole,
// since the partner may not have reached its hour yet.
fn last_holder(week: History, keepsake: Keepsake, now: Time) -> Traveler? {
  decreases now
  claim if was_handled(week, keepsake, now) { result is not none }

  // A handover takes both partners, so none can be added to an hour that either has written.
  claim if result is some(who) and is_half_written(week, now) {
    surely_has(week, who, keepsake, now)
  }

  if now == 0 { return none }
  for who in Traveler.all {
    verb = week.verb(now - 1, who, keepsake) else continue
    return if verb is :give { who.partner() } else { who }
  }

  last_holder(week, keepsake, now - 1)
}

fn is_looking_for(week: History, who: Traveler, keepsake: Keepsake, now: Time) -> Bool {
  if holder(week, keepsake, now) == who { return false }
  for time in now..hours_per_week {
    if week.verb(time, who, keepsake) is some(verb) { return verb.needs_it_in_hand() }
  }

  false
}
