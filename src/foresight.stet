// Searches for a way to finish a week. Unlike paradox.stet, this follows all the keepsakes
// together, so it also sees when two events need the same free hour.
part proofs/foresight

import ./calendar { Instant, Pair, Time, Traveler, hours_per_week }
import ./history { Event, History }
import ./keepsakes { Deed, Keepsake, Standing, Verb, all_deeds }
import ./world { World }

// Whether the unwritten hours can be filled so that every recorded event happens.
pub fn can_be_finished(week: History) -> Bool {
  // **No false hope.**
  claim if result { is_savable(week) }

  // **No false alarm,** though the search skips most deeds, and never tries a world twice.
  claim if is_savable(week) { result }

  var search = Search { options: List.filled_by(hours_per_week, time => options_at(week, time)) }
  proof a_way_through_saves(week, search.options, 0, World(), week)
  prove every finished: History {
    if finished.finishes(week) { has_way_through(search.options, 0, World()) }
  } by {
    a_savable_week_has_a_way(week, search.options, 0, World(), finished)
  }

  search.can_finish_from(0, World())
}

pub spec fn is_savable(week: History) -> Bool {
  any finished: History { finished.finishes(week) }
}

type Search {
  options: List<Pair<List<Deed>>>,  // For each hour, the deeds that are worth trying.
  tried: Set<(Time, World)> = Set(),
}

fn Search.can_finish_from(edit self, at: Instant, now: World) -> Bool {
  proved require @options.size == hours_per_week
  proved require are_dead_ends(@tried, @options, at)
  decreases hours_per_week - at
  claim @options == old @options
  claim result == has_way_through(old @options, at, now)
  claim if not result {
    every entry in @tried {
      (old @tried).has(entry) or not has_way_through(old @options, entry.0, entry.1)
    }
  }

  time = Time.of(at) else return true
  if not @tried.add((time, now)) { return false }

  backward_choices = @choices(time, now, :backward)
  forward_choices = @choices(time, now, :forward)
  for row, forward in forward_choices {
    invariant @options == old @options
    invariant adds_only_dead_ends(@tried, old @tried, old @options, (time, now))
    invariant every first in forward_choices[..row], second in backward_choices {
      not leads_on(old @options, time, now, Pair { forward: first, backward: second })
    }

    for column, backward in backward_choices {
      invariant @options == old @options
      invariant adds_only_dead_ends(@tried, old @tried, old @options, (time, now))
      invariant every second in backward_choices[..column] {
        not leads_on(old @options, time, now, Pair { forward, backward: second })
      }

      next = now.after(Pair { forward, backward }) else continue
      if @can_finish_from(time + 1, next) { return true }
    }
  }

  prove every forward in @options[time].forward, backward in @options[time].backward {
    not leads_on(old @options, time, now, Pair { forward, backward })
  } by {
    world.allows_both(now, Pair { forward, backward })
  }

  prove not has_way_through(old @options, at, now)
  false
}

fn Search.choices(self, time: Time, now: World, who: Traveler) -> List<Deed> {
  @options[time].of(who).filter(deed => now.allows(who, deed))
}

// An unwritten hour is spent preparing for a recorded event, or else waiting.
fn options_at(week: History, time: Time) -> Pair<List<Deed>> {
  claim are_options_at(result, week, time)

  free = useful_deeds(week, time) + [:wait]
  var options = Pair { forward: free, backward: free }
  for who in Traveler.all {
    if week.deed(time, who) is some(deed) { options.of(who) = [deed] }
  }

  options
}

// The most urgent come first.
fn useful_deeds(week: History, time: Time) -> List<Deed> {
  claim every verb: Verb, keepsake: Keepsake {
    if is_useful(week, time, verb, keepsake) { result.has(:handle(verb, keepsake)) }
  }

  ahead = week.events().filter(event => event.time >= time)
  prove every at in time..hours_per_week, who: Traveler {
    if week.deed(at, who) is some(deed) { ahead.has(Event { time: at, who, deed }) }
  }

  useful = all_deeds.filter_map(
    deed => ahead.find_where(event => may_help(deed, event.deed)).map(urgency => (urgency, deed))
  )
  prove every verb: Verb, keepsake: Keepsake {
    if is_useful(week, time, verb, keepsake) {
      any entry in useful { entry.1 == :handle(verb, keepsake) }
    }
  } by {
    deed = Deed.handle(verb, keepsake)
    prove all_deeds.has(deed)
    prove any event in ahead { may_help(deed, event.deed) }
  }

  useful.sorted_by(((urgency, _)) => urgency).map(((_, deed)) => deed)
}

// Mending only helps a later use, and wearing a keepsake out only helps a later mend.
fn may_help(deed: Deed, recorded: Deed) -> Bool {
  :handle(verb, keepsake) = deed else return false
  needed = recorded.verb_for(keepsake) else return false
  match verb {
    :mend => needed is :use
    :use => needed is :mend
    :find | :give | :receive => needed is not :find
  }
}
