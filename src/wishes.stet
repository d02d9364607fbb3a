// What each traveler privately hopes for. No wish can come true without the partner.
import random
import ./calendar { Day, Hour, Pair, Traveler, hours_per_week }
import ./history { Event, History }
import ./keepsakes { Deed, Keepsake, all_deeds }
import ./world { World }

pub type Wish =
  | use(Keepsake, Day)   // To use it on that day.
  | give(Keepsake, Day)  // To give it, mended, on that day.
  | keep(Keepsake)       // To have it, mended, when Sunday ends.

pub fn Wish.keepsake(self) -> Keepsake {
  match self {
    :use(keepsake, _) | :give(keepsake, _) | :keep(keepsake) => keepsake
  }
}

// Whether the wish came true, in a week that's complete and consistent.
pub fn Wish.is_granted(self, week: History, who: Traveler) -> Bool {
  match self {
    :use(keepsake, day) => day.times().any(time => week.verb(time, who, keepsake) == :use)
    :give(keepsake, day) => day.times().any(time => {
      week.verb(time, who, keepsake) == :give and week.standing(keepsake, time) == :whole(who)
    })
    :keep(keepsake) => week.standing(keepsake, hours_per_week) == :whole(who)
  }
}

// Each wish takes a handover, and a traveler can only ask for one in an hour that they write first.
fn Wish.is_fair(self, who: Traveler) -> Bool {
  match self {
    :use(keepsake, day) =>
      keepsake.mender != who and Day.all[..Int(day)].any(earlier => leads_on(earlier, who))
    :give(keepsake, day) => keepsake.mender == who and leads_on(day, who)
    :keep(keepsake) => keepsake.mender != who
  }
}

fn leads_on(day: Day, who: Traveler) -> Bool {
  day.times().any(time => calendar.leader(time) == who)
}

// ## Dealing

// `solution` is one week that grants all the wishes. The players never see it.
pub data Deal { wishes: Pair<List<Wish>>, solution: History }

// Imagines weeks at random, until one grants each traveler a wish of each kind.
pub fn deal(seed: u64) -> Deal {
  var rng = random.new(seed)
  loop {
    solution = imagine_week(edit rng)
    forward = pick_wishes(edit rng, solution, :forward) else continue
    backward = pick_wishes(edit rng, solution, :backward) else continue
    return Deal { wishes: Pair { forward, backward }, solution }
  }
}

const wishes_by_kind: List<List<Wish>> = [
  Keepsake.all.flat_map(keepsake => Day.all.map(day => Wish.use(keepsake, day))),
  Keepsake.all.flat_map(keepsake => Day.all.map(day => Wish.give(keepsake, day))),
  Keepsake.all.map(keepsake => Wish.keep(keepsake)),
]

fn pick_wishes(edit rng: random.Rng, week: History, who: Traveler) -> List<Wish>? {
  var picked = List<Wish>()
  for kind in wishes_by_kind {
    candidates = kind.filter(wish => {
      picked.all(other => other.keepsake() != wish.keepsake())
        and wish.is_fair(who)
        and wish.is_granted(week, who)
    })

    picked.push(try rng.choice(candidates))
  }

  picked
}

fn imagine_week(edit rng: random.Rng) -> History {
  var week = History(), now = World()
  for time in 0..hours_per_week {
    leader = calendar.leader(time)
    follower = leader.partner()
    first = pick_deed(edit rng, deed => now.allows(leader, deed) and is_sensible(now, leader, deed))
    second = pick_deed(edit rng, deed => now.after(Pair.from(leader, first, deed)) is not none)
    now = now.after(Pair.from(leader, first, second))
      else panic("the second deed was picked to fit")
    week.record(Event { time, who: leader, deed: first })
    week.record(Event { time, who: follower, deed: second })
  }

  week
}

fn pick_deed(edit rng: random.Rng, fits: fn(Deed) -> Bool) -> Deed {
  rng.choice(all_deeds.filter(fits)) else panic("one can always wait, or complete a handover")
}

// A broken keepsake goes to its mender and a whole one comes back. Other handovers seldom grant a
// wish.
fn is_sensible(now: World, who: Traveler, deed: Deed) -> Bool {
  (giver, keepsake) = match deed {
    :handle(:give, keepsake) => (who, keepsake)
    :handle(:receive, keepsake) => (who.partner(), keepsake)
    else => return true
  }

  (now.standing(keepsake) is :whole(_)) == (giver == keepsake.mender)
}
