import ./keepsakes { Verb }
import ./samples { event }

expect hint(event("friday evening backward: receive flute"), [])
  == "You put something that smelled of lavender into my hands."

expect story(event("monday morning forward: mend fiddle"), :first_person, "Bo", [])
  == "restrung the fiddle"

expect paragraph("word ".repeat(16), "- ") == "- {"word ".repeat(14)}word\n  word\n"

test "a hint says what was done, but not to which keepsake" {
  (verb, words) = each(
    (Verb.find, "I found something"),
    (Verb.mend, "mended something"),
    (Verb.use, "a happy hour with something"),
    (Verb.give, "I held out something"),
    (Verb.receive, "You put something"),
  )
  line =
    hint(Event { time: each(0..3), who: :forward, deed: :handle(verb, each(Keepsake.all)) }, [])
  expect line.contains(words)
  expect Keepsake.all.all(keepsake => not line.contains(keepsake.name))
}

// The keepsakes for which the diary would say the same.
fn lookalikes(keepsake: Keepsake, verb: Verb, time: Time) -> List<Keepsake> {
  line = hint(Event { time, who: :forward, deed: :handle(verb, keepsake) }, [])
  Keepsake.all.filter(
    other => hint(Event { time, who: :forward, deed: :handle(verb, other) }, []) == line
  )
}

test "one hint fits a keepsake of each mender, and a hint from another hour settles which" {
  (keepsake, verb, time) = (each(Keepsake.all), each(Verb.all), each(0..3))
  suspects = lookalikes(keepsake, verb, time)
  expect suspects.map(suspect => suspect.mender) == [:forward, :backward]
  expect lookalikes(keepsake, verb, time + 1).filter(other => suspects.has(other)) == [keepsake]
}
