// A slow model of the rules, which shares only plain types with the code. It follows every way that
// the unwritten hours could go.
import ./calendar { Day, Pair, Traveler }
import ./history { Event }
import ./keepsakes { Deed, Keepsake, Verb }
import ./wishes { Wish }

data Thing { keepsake: Keepsake, holder: Traveler? = none, is_mended: Bool = false }

// Returns the first hour that no course of events gets through, looking only at these keepsakes.
pub fn first_dead_end(events: [Event], watched: [Keepsake]) -> Int? {
  var courses = Set.of([watched.map(keepsake => Thing { keepsake })])
  for time in 0..21 {
    var next = Set<List<Thing>>()
    for forward in deeds_at(events, watched, time, :forward) {
      for backward in deeds_at(events, watched, time, :backward) {
        if not go_together(forward, backward) or not go_together(backward, forward) { continue }
        for things in courses {
          if things.all(
            thing => thing.allows(:forward, forward) and thing.allows(:backward, backward)
          ) {
            next.add(things.map(thing => thing.after(:forward, forward).after(:backward, backward)))
          }
        }
      }
    }

    if next.is_empty() { return time }
    courses = next
  }

  none
}

fn deeds_at(events: [Event], watched: [Keepsake], time: Int, who: Traveler) -> List<Deed> {
  possible =
    watched.flat_map(keepsake => Verb.all.map(verb => Deed.handle(verb, keepsake))) + [:wait]
  recorded =
    events.first_where(event => event.time == time and event.who == who) else return possible
  [if possible.has(recorded.deed) { recorded.deed } else { :wait }]
}

fn go_together(mine: Deed, theirs: Deed) -> Bool {
  match mine {
    :wait => true
    :handle(:give, keepsake) => theirs == :handle(:receive, keepsake)
    :handle(:receive, keepsake) => theirs == :handle(:give, keepsake)
    :handle(_, keepsake) => not (theirs is :handle(_, other) and other == keepsake)
  }
}

fn Thing.allows(self, who: Traveler, deed: Deed) -> Bool {
  :handle(verb, keepsake) = deed else return true
  is_instrument = keepsake is :harmonica | :flute | :fiddle
  keepsake != @keepsake or match verb {
    :find => @holder is none
    :mend => @holder == who and not @is_mended and is_instrument == (who is :forward)
    :use => @holder == who and @is_mended
    :give => @holder == who
    :receive => true
  }
}

fn Thing.after(self, who: Traveler, deed: Deed) -> Thing {
  :handle(verb, keepsake) = deed else return self
  if keepsake != @keepsake { return self }
  match verb {
    :find | :receive => Thing { ..self, holder: who }
    :mend | :use => Thing { ..self, is_mended: verb is :mend }
    :give => self
  }
}

// Whether someone could do just these things to a keepsake, in this order, if their partner had all
// the time that they needed. Two hours before a handover are enough to find or use it, and mend it.
pub fn could_do_in_order(who: Traveler, keepsake: Keepsake, verbs: [Verb]) -> Bool {
  var events = List<Event>()
  for verb in verbs {
    pause: List<Deed> = if verb is :receive { [:wait, :wait] } else { [] }
    for deed in pause + [:handle(verb, keepsake)] {
      events.push(Event { time: events.size, who, deed })
    }
  }

  first_dead_end(events, [keepsake]) is none
}

// ## Thursday

// Whether a partner is shown with a keepsake as that hour begins.
pub fn has(events: [Event], who: Traveler, keepsake: Keepsake, now: Int) -> Bool {
  told = events.filter(event => event.deed is :handle(_, handled) and handled == keepsake)
  if told.any(event => event.time == now and event.who == who and takes_having(event.deed)) {
    return true
  }

  earlier = told.filter(event => event.time < now)
  last = earlier.max_by(event => event.time) else return false
  (last.who == who) != (last.deed is :handle(:give, _))
}

pub fn is_looking_for(events: [Event], who: Traveler, keepsake: Keepsake, now: Int) -> Bool {
  told = events.filter(event => event.deed is :handle(_, handled) and handled == keepsake)
  ahead = told.filter(event => event.who == who and event.time >= now)
  next = ahead.min_by(event => event.time) else return false
  takes_having(next.deed) and not has(events, who, keepsake, now)
}

fn takes_having(deed: Deed) -> Bool { deed is :handle(:mend | :use | :give, _) }

// ## Tasks

// What Ann or Bo still has to do, given only their own deeds, in the order of the calendar.
pub fn tasks(own: [Event]) -> List<Text> {
  var lines = List<Text>()
  for at, event in own {
    :handle(verb, keepsake) = event.deed else continue
    earlier = own[..at].filter_map(other => other.deed.verb_for(keepsake))
    is_held = earlier.last() is some(last) and last != :give
    is_mender = (keepsake is :harmonica | :flute | :fiddle) == (event.who is :forward)
    since_use = earlier[(earlier.find_last_where(done => done is :use) else 0)..]
    (thing, partner) = ("the {keepsake.name}", ["Bo", "Ann"][Int(event.who)])

    hour = ["morning", "afternoon", "evening"][event.time % 3]
    for (is_due, task) in [
      (not is_held and verb is :use and not is_mender, "receive {thing} from {partner}, mended,"),
      (not is_held and verb is :use and is_mender, "find or receive {thing}"),
      (not is_held and verb is :mend | :give, "find or receive {thing}"),
      (is_held and verb is :find | :receive, "give away {thing}"),
      (verb is :use and is_mender and not since_use.has(:mend), "mend {thing}"),
      (verb is :mend and earlier.last() == :mend, "use {thing}"),
    ] {
      if is_due {
        lines.push("{task} before {Day.all[event.time / 3].title} {hour}")
      }
    }
  }

  lines
}

// ## Wishes

// Whether a wish came true, in a week that's complete and consistent. It goes by the list of deeds:
// a keepsake is mended if it has been mended more often than used.
pub fn comes_true(events: [Event], who: Traveler, wish: Wish) -> Bool {
  match wish {
    :use(keepsake, day) => not done_on(events, who, :handle(:use, keepsake), day).is_empty()
    :give(keepsake, day) => done_on(events, who, :handle(:give, keepsake), day)
      .any(event => is_mended(events, keepsake, event.time))
    :keep(keepsake) => has(events, who, keepsake, 21) and is_mended(events, keepsake, 21)
  }
}

fn done_on(events: [Event], who: Traveler, deed: Deed, day: Day) -> List<Event> {
  events.filter(event => event.who == who and event.deed == deed and event.time / 3 == Int(day))
}

fn is_mended(events: [Event], keepsake: Keepsake, now: Int) -> Bool {
  earlier = events.filter(event => event.time < now).map(event => event.deed)
  earlier.count(deed => deed == :handle(:mend, keepsake))
    > earlier.count(deed => deed == :handle(:use, keepsake))
}

// ## Dreams

// `lived` is how many hours the dreamer had lived before it.
pub data Dreamed { number: Int, lived: Int }

// What a player who could wait is told if they dream instead, or none if they may.
pub fn dream_refusal(earlier: [Dreamed], dream: Dreamed) -> Text? {
  if dream.lived >= 18 { return "No night is left for a dream." }
  if earlier.any(other => other.number == dream.number) { return "You've dreamed of that already." }
  if earlier.size == 2 { "You have no dreams left." } else { none }
}

// What the partner is told of a dream, on one line.
pub fn dream_words(dream: Dreamed, dreamer: Str, wished: [Wish]) -> Text {
  (keepsake, form) = match wished[dream.number - 1] {
    :use(keepsake, day) => (keepsake, "used CLUE on {day.title}")
    :give(keepsake, day) => (keepsake, "gave you CLUE, mended, on {day.title}")
    :keep(keepsake) => (keepsake, "ended the week with CLUE, mended")
  }

  clues = [
    "something made of {keepsake.material}",
    "something marked with a {keepsake.mark}",
    "something that smelled of {keepsake.scent}",
  ]
  "You dreamed that {dreamer} {form.replace("CLUE", clues[dream.lived % 3])}."
}

// ## Status

// The lines that Ann, who goes forward, or Bo is shown before the game is over.
pub fn status(
  events: [Event],
  dreamed: Pair<List<Dreamed>>,
  deja_vus: Int,
  reader: Traveler,
) -> List<Text> {
  lived = Traveler.all.map(who => events.count(event => event.who == who))
  turn = min(lived[0], lived[1]) / 3 + 1

  var lines: List<Text> = ["Turn {turn} of 7."]
  for who in [reader, reader.partner()] {
    day = Day.all[if who is :forward { turn - 1 } else { 7 - turn }].title
    places = ["morning", "afternoon", "evening"].map(hour => "come to {day} {hour}")
    place = places.get(lived[Int(who)] - 3 * (turn - 1)) else "finished {day}"
    known = dreamed.of(who).count(dream => who == reader or dream.lived / 3 + 1 < turn)
    dreams = ["2 dreams", "1 dream", "no dreams"][known]
    lines.push(
      if who == reader {
        "You have {place}, and have {dreams} left."
      } else {
        "{["Ann", "Bo"][Int(who)]} has {place}, and has {dreams} left."
      }
    )
  }

  warnings = ["3 warnings", "2 warnings", "1 warning", "no warnings"][deja_vus]
  lines + ["The two of you have {warnings} left."]
}
