// Searches for a way to finish a week. Unlike paradox.stet, this follows all the keepsakes
// together, so it also sees when two events need the same free hour.
part proofs/foresight

import ./calendar { Instant, Pair, Time, Traveler, hours_per_week }
import ./history { History }
import ./keepsakes { Deed, all_deeds }
import ./world { World }

// Whether the unwritten hours can be filled so that every recorded event happens.
pub fn can_be_finished(week: History) -> Bool {
  // **No false hope.**
  claim if result { is_savable(week) }

  var search = Search { options: List.filled_by(hours_per_week, time => options_at(week, time)) }
  prove are_options_for(search.options, week)
  proof a_way_through_saves(week, search.options, 0, World(), week)
  search.can_finish_from(0, World())
}

pub spec fn is_savable(week: History) -> Bool {
  any finished: History { finished.finishes(week) }
}

type Search {
  options: List<Pair<List<Deed>>>,  // For each hour, the deeds that are worth trying.
  tried: Set<(Time, World)> = Set(),
}

fn Search.can_finish_from(edit self, at: Instant, now: World) -> Bool {
  proved require @options.size == hours_per_week
  decreases hours_per_week - at
  claim @options == old @options
  claim if result { has_way_through(old @options, at, now) }

  time = Time.of(at) else return true
  if not @tried.add((time, now)) { return false }

  backward_choices = @choices(time, now, :backward)
  for forward in @choices(time, now, :forward) {
    for backward in backward_choices {
      next = now.after(Pair { forward, backward }) else continue
      if @can_finish_from(time + 1, next) { return true }
    }
  }

  false
}

fn Search.choices(self, time: Time, now: World, who: Traveler) -> List<Deed> {
  @options[time].of(who).filter(deed => now.allows(who, deed))
}

// An unwritten hour is spent preparing for a recorded event, the most urgent first, or else
// waiting.
fn options_at(week: History, time: Time) -> Pair<List<Deed>> {
  claim are_options_at(result, week, time)

  ahead = week.events().filter(event => event.time >= time)
  useful = all_deeds.filter_map(
    deed => ahead.find_where(event => may_help(deed, event.deed)).map(urgency => (urgency, deed))
  )
  free = useful.sorted_by(((urgency, _)) => urgency).map(((_, deed)) => deed) + [:wait]

  var options = Pair { forward: free, backward: free }
  for who in Traveler.all {
    if week.deed(time, who) is some(deed) { options.of(who) = [deed] }
  }

  options
}

// Mending only helps a later use, and wearing a keepsake out only helps a later mend.
fn may_help(deed: Deed, recorded: Deed) -> Bool {
  :handle(verb, keepsake) = deed else return false
  needed = recorded.verb_for(keepsake) else return false
  match verb {
    :mend => needed is :use
    :use => needed is :mend
    :find | :give | :receive => needed is not :find
  }
}
