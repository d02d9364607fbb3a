// What the partners see of each other on Thursday, the one day that they live together.
import ./calendar { Day, Pair, Time, Traveler, day_of }
import ./game { Game }
import ./history { History }
import ./keepsakes { Keepsake }

// One moment: the start of the hour that the reader has come to.
pub data Meeting { now: Time, hands: Pair<List<Keepsake>> }

// Returns none unless the reader is living Thursday.
pub fn seen_by(game: Game, reader: Traveler) -> Meeting? {
  claim (result is not none) == (game.turns_finished() == 3 and game.hours_lived(reader) < 12)
  claim if result is some(seen) { game.now(reader) == seen.now }

  // **Never in both partners' hands.**
  claim if result is some(seen) {
    every keepsake in seen.hands.forward { not seen.hands.backward.has(keepsake) }
  }

  // **Never in the wrong hands,** however the week is finished.
  claim every finished: History, who: Traveler, keepsake: Keepsake {
    if result is some(seen)
        and seen.hands.of(who).has(keepsake)
        and finished.preserves(game.week)
        and finished.is_consistent() {
      finished.replay(keepsake, seen.now).holder() == who
    }
  }

  // **Never lost from sight,** once either partner has recorded an earlier deed with it.
  claim every time: Time, who: Traveler, keepsake: Keepsake {
    if result is some(seen)
        and time < seen.now
        and game.week.verb(time, who, keepsake) is not none {
      seen.hands.forward.has(keepsake) or seen.hands.backward.has(keepsake)
    }
  }

  now = try game.now(reader)
  if day_of(now) is not :thursday or game.turns_finished() != Int(Day.thursday) { return none }

  week = game.week
  Meeting {
    now,
    hands: Pair { forward: held(week, :forward, now), backward: held(week, :backward, now) },
  }
}

fn held(week: History, who: Traveler, now: Time) -> List<Keepsake> {
  Keepsake.all.filter(keepsake => week.carries(who, keepsake, now))
}
