// What each traveler privately hopes for. No wish can come true without the partner.
import random
import ./calendar { Day, Hour, Pair, Time, Traveler, day_of, hours_per_week }
import ./history { Event, History }
import ./keepsakes { Deed, Keepsake, Standing, all_deeds }
import ./world { World }

pub type Wish =
  | use(Keepsake, Day)   // To use it on that day.
  | give(Keepsake, Day)  // To give it, mended, on that day.
  | keep(Keepsake)       // To have it, mended, when Sunday ends.

pub fn Wish.keepsake(self) -> Keepsake {
  match self {
    :use(keepsake, _) | :give(keepsake, _) | :keep(keepsake) => keepsake
  }
}

// Whether the wish came true, in a week that's complete and consistent.
pub fn Wish.is_granted(self, week: History, who: Traveler) -> Bool {
  claim if week.is_consistent() { result == @comes_true(week, who) }

  match self {
    :use(keepsake, day) => day.times().any(time => week.verb(time, who, keepsake) == :use)
    :give(keepsake, day) => day.times().any(time => {
      week.verb(time, who, keepsake) == :give and week.standing(keepsake, time) == :whole(who)
    })
    :keep(keepsake) => week.standing(keepsake, hours_per_week) == :whole(who)
  }
}

// The same, going by what became of the keepsake rather than by what the traveler wrote.
pub spec fn Wish.comes_true(self, week: History, who: Traveler) -> Bool {
  match self {
    :use(keepsake, day) => goes_from_whole(week, keepsake, day, who, :broken(who))
    :give(keepsake, day) => goes_from_whole(week, keepsake, day, who, :whole(who.partner()))
    :keep(keepsake) => week.replay(keepsake, hours_per_week) == :whole(who)
  }
}

spec fn goes_from_whole(
  week: History,
  keepsake: Keepsake,
  day: Day,
  who: Traveler,
  after: Standing,
) -> Bool {
  any time: Time {
    day_of(time) == day
      and week.replay(keepsake, time) == :whole(who)
      and week.replay(keepsake, time + 1) == after
  }
}

// Each wish takes a handover, and a traveler can only ask for one in an hour that they write first.
fn Wish.is_fair(self, who: Traveler) -> Bool {
  match self {
    :use(keepsake, day) =>
      keepsake.mender != who and Day.all[..Int(day)].any(earlier => leads_on(earlier, who))
    :give(keepsake, day) => keepsake.mender == who and leads_on(day, who)
    :keep(keepsake) => keepsake.mender != who
  }
}

fn leads_on(day: Day, who: Traveler) -> Bool {
  day.times().any(time => calendar.leader(time) == who)
}

// ## Dealing

// `solution` is one week that grants all the wishes. The players never see it.
pub data Deal { wishes: Pair<List<Wish>>, solution: History }

// Imagines weeks at random, until one grants each traveler a wish of each kind.
pub fn deal(seed: u64) -> Deal {
  // **All six wishes can come true,** in one week.
  claim grants_all(result.solution, result.wishes)

  var rng = random.new(seed)
  loop {
    solution = imagine_week(edit rng)
    forward = pick_wishes(edit rng, solution, :forward) else continue
    backward = pick_wishes(edit rng, solution, :backward) else continue
    return Deal { wishes: Pair { forward, backward }, solution }
  }
}

// The week ends without a paradox, and each traveler has three wishes that come true in it.
pub spec fn grants_all(week: History, wishes: Pair<List<Wish>>) -> Bool {
  week.is_complete() and week.is_consistent() and every who: Traveler {
    has_one_of_each_kind(wishes.of(who))
      and every wish in wishes.of(who) { wish.comes_true(week, who) }
  }
}

spec fn has_one_of_each_kind(wishes: [Wish]) -> Bool {
  wishes is [:use(_, _), :give(_, _), :keep(_)]
}

const wishes_by_kind: List<List<Wish>> = [
  Keepsake.all.flat_map(keepsake => Day.all.map(day => Wish.use(keepsake, day))),
  Keepsake.all.flat_map(keepsake => Day.all.map(day => Wish.give(keepsake, day))),
  Keepsake.all.map(keepsake => Wish.keep(keepsake)),
]

fn pick_wishes(edit rng: random.Rng, week: History, who: Traveler) -> List<Wish>? {
  claim if result is some(picked) {
    has_one_of_each_kind(picked) and every wish in picked { wish.is_granted(week, who) }
  }

  var picked = List<Wish>()
  for at, kind in wishes_by_kind {
    invariant picked.size == at
    invariant every i, wish in picked { wishes_by_kind[i].has(wish) and wish.is_granted(week, who) }

    candidates = kind.filter(wish => {
      picked.all(other => other.keepsake() != wish.keepsake())
        and wish.is_fair(who)
        and wish.is_granted(week, who)
    })

    picked.push(try rng.choice(candidates))
  }

  picked
}

fn imagine_week(edit rng: random.Rng) -> History {
  claim never panics
  claim result.is_complete() and result.is_consistent()

  var week = History(), now = World()
  for time in 0..hours_per_week {
    // The week so far is consistent, because the world has followed it hour by hour.
    invariant now.is_reached_by(week, time)
    invariant every later in time..hours_per_week, who: Traveler { week.deed(later, who) is none }

    leader = calendar.leader(time)
    follower = leader.partner()
    first = pick_deed(edit rng, deed => now.allows(leader, deed) and is_sensible(now, leader, deed))
    spec reply = first.counterpart() else :wait
    prove all_deeds.has(reply) and now.after(Pair.from(leader, first, reply)) is not none
    second = pick_deed(edit rng, deed => now.after(Pair.from(leader, first, deed)) is not none)
    proof world.keeps_step(now, week, time, Pair.from(leader, first, second))
    now = now.after(Pair.from(leader, first, second))
      else panic("the second deed was picked to fit")
    week.record(Event { time, who: leader, deed: first })
    week.record(Event { time, who: follower, deed: second })
  }

  week
}

fn pick_deed(edit rng: random.Rng, fits: fn(Deed) -> Bool) -> Deed {
  rng.choice(all_deeds.filter(fits)) else panic("one can always wait, or complete a handover")
}

// A broken keepsake goes to its mender and a whole one comes back. Other handovers seldom grant a
// wish.
fn is_sensible(now: World, who: Traveler, deed: Deed) -> Bool {
  (giver, keepsake) = match deed {
    :handle(:give, keepsake) => (who, keepsake)
    :handle(:receive, keepsake) => (who.partner(), keepsake)
    else => return true
  }

  (now.standing(keepsake) is :whole(_)) == (giver == keepsake.mender)
}
