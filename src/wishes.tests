import ./game { Game }
import ./model
import ./samples { flute_story, follow, history_of }

test "a wish is granted only to the right traveler, on the right day" {
  week = history_of(flute_story)
  granted = Traveler.all.map(
    who => wishes_by_kind.flat_map(kind => kind.filter(wish => wish.is_granted(week, who)))
  )
  expect granted == [[:give(:flute, :friday)], [:use(:flute, :sunday)]]
}

test "a keepsake has to be mended to count as given or kept" {
  is_mended = each(false, true)
  week = history_of([
    "monday morning forward: find flute",
    if is_mended {
      "monday afternoon forward: mend flute"
    } else {
      "monday afternoon forward: wait"
    },
    "monday evening forward: give flute",
    "monday evening backward: receive flute",
  ])
  expect Wish.give(:flute, :monday).is_granted(week, :forward) == is_mended
  expect Wish.keep(:flute).is_granted(week, :backward) == is_mended
}

test "every deal can be played so that all six wishes come true, with no deja vu" (seed: u64) {
  Deal { wishes, solution } = deal(seed)
  var played = Game()
  follow(edit played, solution, 7)
  expect played.ending() == :consistent and played.deja_vus.is_empty()
  expect model.first_dead_end(played.week.events(), Keepsake.all) is none
  for who in Traveler.all {
    expect wishes.of(who).count(wish => wish.is_granted(played.week, who)) == 3
    expect wishes.of(who).count(wish => model.comes_true(played.week.events(), who, wish)) == 3
  }
}

test "every wish is scored as the model says" (seed: u64, who: Traveler) {
  week = deal(seed).solution
  events = week.events()
  for kind in wishes_by_kind {
    expect kind.filter(wish => wish.is_granted(week, who))
      == kind.filter(wish => model.comes_true(events, who, wish))
  }
}
